// These tests run the real main on a simulated network and clock.
import tasks
import server/scenarios { checkpoint, close, send_sigterm, wait, write_bytes, write_bytes_until }
import ./helpers { unwrapped }

with scenarios

// ## Helpers

fn with_server(scenario: fn()) {
  scenarios.run(main, settings: ["--listen", "127.0.0.1:8090", "--seed", "1"], scenario)
}

// Types a line on the named connection, and returns what arrives next.
fn type_in(connection: Str, line: Str) -> Text {
  write_bytes(connection, "{line}\n", 1s).bytes().utf8_lossy()
}

fn receive(connection: Str) -> Text { write_bytes(connection, "", 100ms).bytes().utf8_lossy() }

// Returns all that the player is sent, up to this news.
fn wait_for(name: Str, news: Str) -> Text {
  told = write_bytes_until(name, "", 5m, heard => heard.bytes().contains(news)).bytes().utf8_lossy()
  expect told.contains(news)
  told
}

// Returns all that the player hears until the call ends.
fn hear_out(name: Str, typed: Str) -> Text {
  reply = write_bytes_until(name, typed, 30s, heard => {
    heard.bytes().contains("(click)") or heard.bytes().contains("... busy")
  })

  reply.bytes().utf8_lossy()
}

// Signs in, and returns the welcome. The connection is named after its player.
fn welcome_for(name: Str) -> Text {
  expect receive(name).contains("What's your name")
  type_in(name, name)
}

fn sign_in(name: Str) { expect welcome_for(name).starts_with("Good evening") }

// Signs Ann and Bob in, and has each line typed by its player.
fn take_turns(turns: [(Str, Str)]) {
  sign_in("ann")
  sign_in("bob")
  for (name, line) in turns { _ = type_in(name, line) }
}

// Bram and Odile become friends in night 1, and the hush of night 2 falls. Bob's lamps are off.
fn play_until_hush() {
  take_turns([("bob", "quiet"), ("ann", "swap 231 232"), ("ann", "listen bram")])
  for name in ["ann", "bob"] { _ = wait_for(name, "The Bugle is out") }
  for name in ["ann", "bob"] { _ = wait_for(name, "Midnight is 20 steps away") }
}

// ## Signing in and leaving

test "a name that's on duty is refused in any case, and the caller can give another" {
  with_server(() => {
    sign_in("ann")
    _ = receive("second")
    expect type_in("second", "ANN")
      == "Operator Ann is already on duty. What else do they call you?\n"
    expect type_in("second", "abe").starts_with("Good evening, Operator Abe.")
    expect receive("ann") == "Operator Abe pulls up a stool.\n"
    expect type_in("ann", "who") == "On duty: Abe, Ann.\n"
  })
}

test "a first line that isn't a name ends the connection, and nothing after it is run" {
  with_server(() => {
    _ = receive("stranger")
    reply = write_bytes("stranger", "HELO example\nann\nswap 2 3\n", 1s)
    expect reply.bytes().starts_with("A name is") and reply.is_closed()

    sign_in("bob")
    expect type_in("bob", "trace 213").contains("Kit")
  })
}

test "of the players who ask for a name at once, one gets it" {
  with_server(() => {
    for at in 0..3 { _ = receive("client-{at}") }
    replies = simulate(only: [], () => tasks.map_index(3, at => type_in("client-{at}", "ann")))
    expect replies.count(reply => reply.starts_with("Good evening")) == 1
    expect replies.count(reply => reply.contains("already on duty")) == 2
  })
}

test "a dropped connection frees its name" {
  with_server(() => {
    sign_in("ann")
    sign_in("bob")
    expect type_in("bob", "who") == "On duty: Ann, Bob.\n"
    close("ann")
    expect receive("bob") == "Operator Ann goes home.\n"
    sign_in("ann")
  })
}

// ## Commands and help

test "a player traces a number, is forgiven a slip, and quits" {
  with_server(() => {
    sign_in("ann")
    expect type_in("ann", "trace 213")
      == "213 goes through Old Town to 3 Market Row: Kit the chimney sweep.\n"
    expect type_in("ann", "\ntrase 213") == "That isn't a command. Type: help\n"

    reply = write_bytes("ann", "quit\r\n", 1s)
    expect reply.bytes() == "Good night, Operator Ann.\n" and reply.is_closed()
  })
}

test "there are other ways to ask for help, and each mistake gets its own advice" {
  with_server(() => {
    sign_in("ann")
    help = type_in("ann", "help")
    for line in ["?", "help swap"] { expect type_in("ann", line) == help }
    expect type_in("ann", "listen zed")
      == "Listen to whom? Give a name from the board, as in: listen bram\n"
    expect type_in("ann", "trace 214")
      == "A number has three digits from 1 to 3, as in: trace 213\n"
    expect type_in("ann", "swap 12 12") == "That's the same contact twice.\n"
  })
}

test "the help fits a terminal, and explains booked calls" {
  with_server(() => {
    sign_in("ann")
    help = type_in("ann", "help")
    expect help.lines().all(row => row.size < 80)
    expect help.contains(each("try A B", "bookings", "hush", "Midnight", "complaint", "inspector"))
    expect help.contains("ready         cut the hush short")
  })
}

test "the example in README.md works" {
  with_server(() => {
    sign_in("ann")
    expect type_in("ann", "paper").contains("Odile the lighthouse keeper is up all night")
    expect hear_out("ann", "listen bram\n").contains("ringing the weather line")
    expect type_in("ann", "notes").contains("Odile   232")
    _ = type_in("ann", "swap 231 232")
    expect hear_out("ann", "listen bram\n").contains("Odile the lighthouse keeper are friends!")
  })
}

test "the example in the help works" {
  with_server(() => {
    sign_in("ann")
    expect type_in("ann", "help")
      .contains("swap 1 2 (now at 232), swap 23 21 (at 212), swap 212 213")
    (_, wanted) = type_in("ann", "trace 132").cut(':')
    _ = type_in("ann", "swap 1 2\nswap 23 21\nswap 212 213")
    expect type_in("ann", "trace 213").ends_with(wanted else panic("132 wasn't traced"))
  })
}

// ## Swaps

test "one player's swap is announced, and redirects the numbers for everyone" {
  with_server(() => {
    sign_in("ann")
    sign_in("bob")
    expect receive("ann") == "Operator Bob pulls up a stool.\n"
    expect type_in("ann", "swap 2 3") == "You cross 2 and 3. That moves 18 numbers.\n"
    expect receive("bob") == "Operator Ann crosses 2 and 3.\n"
    expect type_in("bob", "trace 213")
      == "213 goes through Hillside to 3 Orchard Rise: Bram the baker.\n"
  })
}

test "swaps that are made at once all take effect, in the order that they're announced" {
  with_server(() => {
    swaps = [("ann", "1 2"), ("bob", "2 3"), ("cy", "11 13")]
    for (name, _) in swaps { sign_in(name) }
    sign_in("di")
    straight = type_in("di", "board")
    _ = simulate(only: [], () => tasks.map(swaps, ((name, pair)) => type_in(name, "swap {pair}")))

    // Each swap undoes itself, so making them again in reverse straightens the wires.
    announced = receive("di").lines().map(row => Text(row))
    expect announced.size == 3
    for row in announced.reversed() {
      [_, _, "crosses", one, "and", other] =
        row.trim_suffix(".").words().list() else panic("not a swap")
      _ = type_in("di", "swap {one} {other}")
    }

    expect type_in("di", "board") == straight
  })
}

test "a call that's being dialed ignores a swap, and the next call follows it" {
  with_server(() => {
    sign_in("ann")
    heard = hear_out("ann", "listen bram\nswap 231 233\n")
    expect heard.contains("You cross 231 and 233.") and heard.contains("ringing the weather line")
    expect hear_out("ann", "listen bram\n").contains("Oh! I wanted the weather line.")
  })
}

// ## Lamps and listening

test "lamps show the town's calls, except to a player who asks for quiet" {
  with_server(() => {
    wait(10m)  // The town doesn't start without an operator.
    sign_in("ann")
    sign_in("bob")
    expect type_in("bob", "quiet") == "Your lamps are off.\n"
    wait(15s)
    expect receive("ann") == """
      Operator Bob pulls up a stool.
      * Jasper the tailor dials 221 and gets Silas the undertaker.
      * Tilly the teacher dials 311 and gets Vera the vet.

      """
    expect receive("bob") == ""

    wait(3m)
    expect receive("ann").contains("* Bram the baker dials 231 and gets the weather line.\n")
    expect receive("bob") == "The Bugle is out: NOTHING HAPPENS, AGAIN. (Type: paper)\n"
  })
}

const idas_call = """
  Ida the librarian lifts the receiver and dials 332.
    3 ... Hillside
    3 ... Badger End
    2 ... ringing Ned the constable
    Ned:     Police. Hello, hello, hello.
    Ida:     Something small is eating the books. It's got through Dickens, and
             begun Eliot.
    Ned:     I can't arrest them, Ida. The handcuffs slide right off.
             I'd take a note, but my notebook's full of sonnets. It's a quiet
             beat.
    Ida:     Well, thank you for listening. Good night.
    (click)

  """

test "a listener hears a call from the first digit, even if they plug in late" {
  with_server(() => {
    sign_in("ann")
    sign_in("bob")
    _ = receive("ann")
    expect type_in("bob", "quiet") == "Your lamps are off.\n"
    opening = type_in("ann", "listen ida")
    wait(6s)

    heard = hear_out("bob", "listen ned\n")
    expect heard == idas_call
    expect opening + receive("ann") == heard
  })
}

test "a listener who moves to another call hears and notes no more of the first" {
  with_server(() => {
    sign_in("ann")
    _ = type_in("ann", "quiet\nlisten bram")
    _ = wait_for("ann", "Here is the forecast")
    expect hear_out("ann", "listen ida\n") == idas_call
    expect type_in("ann", "notes") == """
      IN NEED  DIALS  GETS  WANTS
      Ida      332    Ned   a guard against small eaters of books

      OF USE  IS AT  TALENT
      Ned     332    fills notebooks with sonnets

      """
  })
}

test "a recording can be listened to once it has answered, and not before" {
  with_server(() => {
    take_turns([("bob", "quiet"), ("ann", "listen bram")])
    expect type_in("bob", "listen weather")
      == "Nobody is calling the weather line, and a recording makes no calls.\n"

    _ = wait_for("ann", "ringing the weather line")
    expect hear_out("bob", "listen weather\n") == """
      Bram the baker lifts the receiver and dials 231.
        2 ... Old Town
        3 ... Pudding Court
        1 ... ringing the weather line
        Weather: Here is the forecast for Muddlecombe and the bay.
        Bram:    It's just me and the dough at three in the morning. I only want to
                 hear a voice.
        Weather: ...turning cold and lonely inland, with no change expected before
                 dawn.
        Bram:    Well, thank you for listening. Good night.
        (click)

      """
  })
}

test "players who plug in at once share one call" {
  with_server(() => {
    names = ["ann", "bob", "cy"]
    for name in names { sign_in(name) }
    for name in names { _ = receive(name) }
    heard = simulate(only: [], () => tasks.map(names, name => hear_out(name, "listen bram\n")))
    expect heard[0].contains("ringing the weather line") and heard.all(text => text == heard[0])
  })
}

// ## Friendships and their credit

test "two players' swaps bring the baker to the lighthouse keeper" {
  with_server(() => {
    sign_in("ann")
    sign_in("bob")
    _ = type_in("bob", "swap 231 233")
    _ = type_in("ann", "swap 231 232")
    news = """
      *** Bram the baker and Odile the lighthouse keeper are friends!
      *** Operator Ann crossed the wires. Troubles mended: 1 of 24.

      """
    heard = hear_out("ann", "listen bram\n")
    expect heard.contains("Odile:   Three? That's my teatime!") and heard.ends_with(news)
    expect receive("bob").ends_with(news)
    expect type_in("bob", "friends")
      == "Bram the baker  found Odile the lighthouse keeper  (Ann)\nTroubles mended: 1 of 24.\n"
  })
}

test "a swap during their first call gives a new friend a number that was never dialed" {
  with_server(() => {
    sign_in("ann")
    _ = type_in("ann", "swap 231 232")
    _ = write_bytes_until("ann", "listen bram\n", 30s, heard => heard.bytes().contains("ringing"))
    expect hear_out("ann", "swap 1 2\n").contains("are friends!")

    heard = hear_out("ann", "listen bram\n")
    expect heard.starts_with("Bram the baker lifts the receiver and dials 131.\n")
    expect heard.contains("ringing Odile")
  })
}

// Hears Bram's call out, and checks who is named for his friendship with Odile in the news, the
// list of friends and the next paper.
fn expect_credit(operator: Str) {
  expect hear_out("ann", "listen bram\n").ends_with("""
    *** Bram the baker and Odile the lighthouse keeper are friends!
    *** Operator {operator} crossed the wires. Troubles mended: 1 of 24.

    """)
  expect type_in("ann", "friends").contains("found Odile the lighthouse keeper  ({operator})")
  wait(190s)
  _ = receive("ann")
  paper = unwrapped(type_in("ann", "paper"))
  expect paper.contains("chat to. They are now firm friends. Operator {operator} denies")
}

test "a swap that's undone takes no credit, but both are announced and counted" {
  with_server(() => {
    take_turns([("ann", "swap 231 232"), ("bob", "swap 1 2")])
    expect type_in("bob", "swap 2 1") == "You cross 2 and 1. That moves 18 numbers.\n"
    expect receive("ann") == "Operator Bob crosses 1 and 2.\nOperator Bob crosses 2 and 1.\n"
    expect_credit("Ann")
    expect type_in("ann", "paper").contains("Engineers found 3 swaps")
  })
}

test "a third swap of the same contacts restores the credit that the first gave" {
  with_server(() => {
    take_turns([("ann", "swap 231 232"), ("bob", "swap 231 232"), ("bob", "swap 231 232")])
    expect_credit("Ann")
  })
}

test "one operator can undo another's swap" {
  with_server(() => {
    take_turns([("ann", "swap 231 232"), ("ann", "swap 23 21"), ("bob", "swap 21 23")])
    expect_credit("Ann")
  })
}

test "only the very next swap counts as an undoing" {
  with_server(() => {
    take_turns([("ann", "swap 231 232")])
    for line in ["swap 1 2", "swap 311 312", "swap 1 2"] { _ = type_in("bob", line) }
    expect_credit("Bob")
  })
}

test "other commands and a refused swap don't come between a swap and its undoing" {
  with_server(() => {
    take_turns([("ann", "swap 231 232"), ("bob", "swap 1 2"), ("bob", "board")])
    expect type_in("bob", "swap 111 333").starts_with("Those are on different switches")
    _ = type_in("bob", "swap 1 2")
    expect_credit("Ann")
  })
}

test "a try isn't announced or counted, and doesn't come between a swap and its undoing" {
  with_server(() => {
    take_turns([("ann", "swap 231 232"), ("bob", "swap 1 2")])
    _ = receive("ann")
    expect type_in("bob", "try 21 23")
      == "Suppose you cross 21 and 23. That would move 6 numbers.\n"
    expect receive("ann") == ""
    _ = type_in("bob", "swap 1 2")
    expect_credit("Ann")
    expect type_in("ann", "paper").contains("Engineers found 3 swaps")
  })
}

test "a call keeps its credit when the swap that sent it is undone" {
  with_server(() => {
    take_turns([("ann", "swap 231 232"), ("ann", "listen bram"), ("bob", "swap 231 232")])
    expect_credit("Ann")
  })
}

// ## The notebook and the paper

test "the notebook has what was overheard, follows the wiring, and drops what's settled" {
  with_server(() => {
    sign_in("ann")
    wait(5s)
    _ = receive("ann")
    expect type_in("ann", "notes").starts_with("There are no leads")

    _ = hear_out("ann", "listen ida\n")
    _ = hear_out("ann", "listen nell\n")
    expect type_in("ann", "swap 31 33") == """
      You cross 31 and 33. That moves 6 numbers.
        Ida dials 332, and will get Hugo instead of Ned.
        Nell dials 313, and will get Rosa instead of Bram.

      """
    expect type_in("ann", "notes") == """
      IN NEED  DIALS  GETS  WANTS
      Ida      332    Hugo  a guard against small eaters of books
      Nell     313    Rosa  a feast for hungry bees

      OF USE  IS AT  TALENT
      Bram    333    has six kittens that need homes
      Ned     312    fills notebooks with sonnets

      """

    expect hear_out("ann", "listen nell\n").contains("are friends")
    expect not type_in("ann", "notes").contains("Nell")
  })
}

test "a call to a friend that goes astray gives away a talent, and no need" {
  with_server(() => {
    sign_in("ann")
    expect hear_out("ann", "swap 231 232\nlisten bram\n").contains("are friends!")
    heard = hear_out("ann", "swap 1 2\nlisten bram\n")
    expect heard.ends_with("""
        Una:     It's those operators again.
                 Forgive the chattering teeth. I do the bay and back each dawn, in
                 all weathers.
        Bram:    I'll ask around for the new number. Good night!
        (click)

      """)
    expect type_in("ann", "notes") == """
      OF USE  IS AT  TALENT
      Una     231    crosses the bay each dawn, without a boat

      """
  })
}

test "a recording answers a stray plea with its message, and has no talent to note" {
  with_server(() => {
    sign_in("ann")
    expect hear_out("ann", "swap 231 233\nlisten otto\n").contains("""
        Weather: ...rain at first, and then more of it, becoming personal by
                 Thursday.
      """)
    expect type_in("ann", "notes") == """
      IN NEED  DIALS  GETS     WANTS
      Otto     233    Weather  a dinner that can't be burned

      """
  })
}

test "the paper reports the night's results, and its small ad is a lead" {
  with_server(() => {
    sign_in("ann")
    _ = type_in("ann", "quiet")
    expect type_in("ann", "paper").contains("SMALL ADS. Odile")
    expect type_in("ann", "notes").contains("Odile")

    _ = type_in("ann", "swap 231 232")
    _ = hear_out("ann", "listen bram\n")
    _ = hear_out("ann", "listen bram\n")
    _ = type_in("ann", "swap 11 12")
    wait(190s)
    expect receive("ann") == "The Bugle is out: BAKER AND BEACON TALK TILL DAWN. (Type: paper)\n"
    expect type_in("ann", "paper") == """
      ========================================================================
                               THE MUDDLECOMBE BUGLE
                             The morning after night 1
      ========================================================================
                          BAKER AND BEACON TALK TILL DAWN

      Bram the baker, who wanted a voice at three in the morning, was
      connected in error with Odile the lighthouse keeper, who is up all
      night, with nobody to chat to. They are now firm friends. Operator Ann
      denies everything.

      CROSSED LINES. Lionel asked Mabel the postmistress for a pah to go with
      the oom. Vera asked Felix the barber for some peace from a rude parrot.
      Dot asked the speaking clock for a way into a locked vault.

      SOCIETY. Heard laughing on the telephone with friends: Bram.

      AT THE EXCHANGE. Of 25 calls, 6 went astray and 1 got the busy tone.
      Engineers found 2 swaps in the wiring, and blame mice.

      BOOKED FOR MIDNIGHT. Bram to Odile at 231.

      SMALL ADS. Amos the ferryman dreams in Portuguese. Nobody ever asks.

                             Troubles mended: 1 of 24.
      ========================================================================

      """

    wait(190s)
    _ = receive("ann")
    next_day = type_in("ann", "paper")
    expect next_day.contains("after night 2") and not next_day.contains("BEACON")
  })
}

// ## Bookings, the hush and midnight

test "bookings counts the last caller of the night as one person" {
  with_server(() => {
    sign_in("ann")
    _ = type_in("ann", "swap 231 232\nlisten bram")
    _ = wait_for("ann", "The Bugle is out")
    _ = wait_for("ann", "* Nell")
    expect type_in("ann", "bookings")
      .ends_with("Before the hush and midnight: 1 person yet to call. Complaints: 0.\n")
  })
}

test "a try in the hush foretells a broken booking, and breaks nothing" {
  with_server(() => {
    play_until_hush()
    board = type_in("ann", "board")
    expect type_in("ann", "try 1 2") == """
      Suppose you cross 1 and 2. That would move 18 numbers.
        Bram's booked call to Odile at 231 would get Una.

      """
    expect type_in("ann", "board") == board
    expect type_in("ann", "try 111 333") == type_in("ann", "swap 111 333")

    midnight = "Midnight. Bookings kept: 1 of 1. Complaints: 0.\n"
    for name in ["ann", "bob"] { expect wait_for(name, "Midnight") == midnight }
    _ = wait_for("ann", "The Bugle is out")
    expect type_in("ann", "paper").contains("Engineers found 0 swaps")
  })
}

test "a booking goes by just the swaps that are announced before midnight" {
  with_server(() => {
    play_until_hush()
    sign_in("cy")
    _ = receive("ann")

    // Midnight is 30 seconds into the hush. Each swap breaks the booking, or puts it right again.
    wait(26s)
    _ = simulate(only: [], () => tasks.map(["bob", "cy"], name => {
      for _ in 0..15 {
        _ = type_in(name, "swap 1 2")
        wait(300ms)
      }
    }))

    (before, rest) = wait_for("ann", "The Bugle is out").cut_text("Midnight. ")
    after = rest else panic("midnight never came")
    expect before.contains("crosses") and after.contains("crosses")
    broken = before.count("crosses") % 2
    expect after.starts_with("Bookings kept: {1 - broken} of 1. Complaints: {broken}.")
    expect after.contains(["for a chat with Odile.", "for Odile, but gets Una."][broken])
  })
}

test "ready takes no other words, and can be typed in capitals" {
  with_server(() => {
    play_until_hush()
    expect type_in("ann", "ready now") == "That isn't a command. Type: help\n"
    expect type_in("ann", "bookings").contains("Midnight is 20 steps away.")
    expect type_in("ann", "READY") == "You're ready. Midnight is 1 step away.\n"
    wait(1.5s)
    expect receive("bob") == """
      Operator Ann is ready. Midnight is 1 step away.
      Midnight. Bookings kept: 1 of 1. Complaints: 0.

      """
  })
}

test "of the players who are ready at once, one is announced, and there's one midnight" {
  with_server(() => {
    play_until_hush()
    sign_in("cy")
    for name in ["ann", "bob"] { _ = receive(name) }
    replies = simulate(only: [], () => tasks.map(["ann", "cy"], name => {
      type_in(name, "ready") + receive(name)
    }))

    expect replies.all(reply => reply.contains("You're ready. Midnight is 1 step away.\n"))
    told = wait_for("bob", "The Bugle is out")
    expect told.count("is ready.") == 1 and told.count("Midnight. Bookings kept: 1 of 1.") == 1
  })
}

test "nothing that players do in the hush, but ready, changes how far off midnight is" {
  lines = [
    "swap 1 2",
    "swap 1 2",
    "try 1 2",
    "listen bram",
    "listen clock",
    "notes",
    "friends",
    "paper",
    "board",
    "trace 231",
    "again",
    "quiet",
    "who",
    "help",
    "swap 1 1",
  ]
  with_server(() => {
    play_until_hush()
    hush = checkpoint()

    // They go in one write, so that all of this fits in the hush's first step.
    replies = type_in("ann", lines.join("\nbookings\n") + "\nbookings")
    expect replies.count("Midnight is 20 steps away.") == lines.size

    _ = type_in("bob", "quit")
    for name in ["cy", "di"] { sign_in(name) }
    _ = type_in("cy", "quit")
    close("di")
    expect receive("ann").ends_with("Operator Di goes home.\n")
    expect type_in("ann", "bookings").contains("Midnight is 20 steps away.")

    expect wait_for("ann", "Midnight") == "Midnight. Bookings kept: 1 of 1. Complaints: 0.\n"
    expect (checkpoint().at - hush.at).ceil_div(1500) == 20  // A step is 1,500 ms.
  })
}

// ## Signing in during the hush

const welcome_ending = "Try these:  listen bram   paper   notes   board   help\n"

test "someone who signs in during the hush is told of it, in time to put the wires right" {
  with_server(() => {
    play_until_hush()
    for (name, line) in [("bob", "quit"), ("ann", "swap 1 2")] { _ = type_in(name, line) }
    while not type_in("ann", "bookings").contains("Midnight is 2 steps away.") { wait(500ms) }
    _ = type_in("ann", "quit")
    wait(10m)

    warning = "The town is hushed. Midnight is 2 steps away. (Type: bookings, or ready)\n"
    expect welcome_for("cy").ends_with(welcome_ending + warning)
    _ = type_in("cy", "swap 1 2")
    wait(3s)
    expect receive("cy") == "Midnight. Bookings kept: 1 of 1. Complaints: 0.\n"
  })
}

test "the welcome gives the count after a ready, to the newcomer alone" {
  with_server(() => {
    play_until_hush()
    _ = type_in("ann", "ready")
    warning = "The town is hushed. Midnight is 1 step away. (Type: bookings, or ready)\n"
    expect welcome_for("cy").ends_with(welcome_ending + warning)
    expect receive("ann") == "Operator Cy pulls up a stool.\n"
  })
}

test "the welcome has no warning before the hush, or between midnight and the paper" {
  with_server(() => {
    expect welcome_for("cy").ends_with(welcome_ending)
    play_until_hush()
    _ = wait_for("ann", "Midnight. ")
    expect welcome_for("di").ends_with(welcome_ending)
    _ = wait_for("di", "The Bugle is out")
    expect welcome_for("ed").ends_with(welcome_ending)
  })
}

// ## Limits and shutting down

test "a line that's too long ends only that player's connection" {
  with_server(() => {
    sign_in("ann")
    expect type_in("ann", "who".pad_end(256)) == "On duty: Ann.\n"
    expect write_bytes("ann", [0xff, 0, '\n'], 1s).bytes() == "That isn't a command. Type: help\n"
    expect type_in("ann", "who".pad_end(each(257, 300))) == "That line is too long.\n"
    sign_in("bob")
    expect type_in("bob", "who") == "On duty: Bob.\n"
  })
}

fn is_closed(connection: Str) -> Bool { write_bytes(connection, "", 100ms).is_closed() }

test "a caller has five minutes to give a free name, whatever else they send" {
  chatter = each("", "a", "ann\n")
  with_server(() => {
    sign_in("ann")
    _ = receive("stranger")
    wait(290s)
    expect not write_bytes("stranger", chatter, 1s).is_closed()
    wait(20s)
    expect is_closed("stranger")
  })
}

test "half a command is dropped with its connection after five minutes" {
  with_server(() => {
    sign_in("ann")
    _ = write_bytes("ann", "wh", 1s)
    wait(290s)
    expect not is_closed("ann")
    wait(20s)
    expect is_closed("ann")
  })
}

test "a player who only watches keeps their stool" {
  with_server(() => {
    sign_in("ann")
    _ = type_in("ann", "quiet")
    wait(20m)
    _ = receive("ann")
    expect type_in("ann", "who") == "On duty: Ann.\n"
  })
}

test "a player who takes nothing that's sent for a minute is disconnected" {
  with_server(() => {
    sign_in("ann")
    sign_in("bob")
    _ = type_in("ann", "quiet")
    for _ in 0..4 { _ = type_in("ann", "swap 211 212\n".repeat(600)) }
    wait(45s)
    expect type_in("ann", "who").ends_with("On duty: Ann, Bob.\n")
    wait(30s)
    expect receive("ann") == "Operator Bob goes home.\n"
  })
}

test "a shutdown doesn't wait for an idle player" {
  with_server(() => {
    sign_in("ann")
    since = checkpoint()
    send_sigterm()
    expect since.exit_codes() == [0]
    expect checkpoint().at - since.at < 1000
    expect receive("ann") == "The exchange is closing. Good night.\n"
  })
}
