import ./bookings { Booking }
import ./cast { Person }
import ./helpers { helper_for, swaps_to_connect, unwrapped }
import ./stories
import ./wiring { Number }

// ## Helpers for playing

// Runs a command for a player, and returns all that they have been sent.
fn Office.carry_out(edit self, command: Command, name: Name = "Ann") -> Text {
  var tx = Tx.for_test()
  @run(edit tx, name, command)
  @operators.take_output(name)
}

// The same, for a command as it's typed.
fn Office.type_in(edit self, line: Str, name: Name = "Ann") -> Text {
  @carry_out(commands.parse(line), name)
}

// Ann types these, and her replies are thrown away.
fn Office.type_all(edit self, lines: [Str]) {
  for line in lines { _ = @type_in(line) }
}

fn Office.seat_quiet_bob(edit self) {
  var tx = Tx.for_test()
  expect @join(edit tx, "Bob")
  _ = @type_in("quiet", "Bob")
  _ = @operators.take_output("Ann")
}

// Takes this many steps, and returns all that Ann has been sent.
fn Office.pass(edit self, steps: Int) -> Text {
  var tx = Tx.for_test()
  for _ in 0..steps { @step(edit tx) }
  @operators.take_output("Ann")
}

// Returns all that Ann is sent, up to the end of the step in which she's told this.
fn Office.pass_until(edit self, news: Str) -> Text {
  var told = ""
  for _ in 0..200 {
    told.add(@pass(1))
    if told.contains(news) { return told }
  }

  panic("Ann was never told: {news}")
}

// Returns the papers that come out meanwhile.
fn Office.collect_papers(edit self, steps: Int) -> Text {
  var papers = ""
  for _ in 0..steps {
    if @pass(1).contains("The Bugle is out") { papers.add("{@edition.text}\n") }
  }

  papers
}

fn Office.unwrapped_paper(edit self) -> Text { unwrapped(@carry_out(:paper)) }

// With seed 1, this starts the call that makes Bram and Odile friends.
fn Office.put_bram_through(edit self) { @type_all(["swap 231 232", "listen bram"]) }

fn Office.connect(edit self, number: Number, to: Person) {
  for swap in swaps_to_connect(@town, number, to) { _ = @carry_out(:swap(swap)) }
}

// Sends a caller to their helper, and listens until they get through. Returns the papers that come
// out meanwhile.
fn Office.mend(edit self, needer: Person) -> Text {
  helper = helper_for(needer)
  @connect(@town.usual_number(needer), helper)

  var papers = ""
  for _ in 0..20 {
    if @town.friendships.helper_of(needer) is not none { break }
    _ = @carry_out(:listen(:person(needer)))
    papers.add(@collect_papers(6))
  }

  expect @town.friendships.helper_of(needer) == helper
  papers
}

fn Office.mend_every_trouble(edit self) {
  for needer in Person.all { _ = @mend(needer) }
}

type Move = command(Command) | wait(steps: Steps)
type Steps = Int where 0 <= it <= 30

fn Office.play(edit self, move: Move) -> Text {
  match move {
    :command(command) => @carry_out(command)
    :wait(steps) => @pass(steps)
  }
}

// ## Helpers for starting partway through a game

fn office_with_ann(seed: u64) -> Office {
  town = Town(seed)
  var office = Office { town, edition: newspaper.first_edition(town) }, tx = Tx.for_test()
  expect office.join(edit tx, "Ann")
  office
}

// It's the dawn after night 1, in which Bram and Odile became friends.
fn office_with_booking() -> Office {
  var office = office_with_ann(1)
  office.put_bram_through()
  _ = office.pass_until("The Bugle is out")
  office
}

// The hush of night 2 has just been announced.
fn office_in_hush() -> Office {
  var office = office_with_booking()
  _ = office.pass_until("A hush falls on the town. Midnight is 20 steps away.")
  office
}

// ## Listening and lamps

test "a call waits where it was while nobody is signed in" {
  var office = office_with_ann(1), tx = Tx.for_test()
  office.put_bram_through()
  _ = office.pass(4)
  so_far = office.type_in("listen bram")

  office.leave(edit tx, "Ann")
  for _ in 0..200 { office.step(edit tx) }
  expect office.join(edit tx, "Ann")
  _ = office.operators.take_output("Ann")
  expect office.type_in("listen bram") == so_far
}

test "someone who rings their own number gets the busy tone, and the listener their lamps back" {
  var office = office_with_ann(1)
  office.type_all(["swap 2 3", "swap 23 21", "swap 231 233"])
  expect office.type_in("trace 231").ends_with("Bram the baker.\n")

  _ = office.type_in("listen bram")
  expect office.pass(3).ends_with("  1 ... busy. That's Bram's own telephone!\n")
  expect office.pass(10).starts_with("* ")
}

test "quiet turns the lamps off, and then on again" {
  var office = office_with_ann(1)
  expect office.type_in("quiet").ends_with("Your lamps are off.\n")
  expect office.pass(10) == ""
  expect office.type_in("quiet") == "Your lamps are on.\n"
  expect office.pass(10).starts_with("* ")
}

// ## Hints and the notebook

test "what a late listener is told goes in the notebook" {
  var office = office_with_ann(1)
  _ = office.town.plug_in(:person(:ida))
  _ = office.pass(5)
  expect office.carry_out(:notes).starts_with("There are no leads")

  _ = office.type_in("listen ida")
  notes = office.carry_out(:notes)
  expect notes.contains("small eaters of books") and notes.contains("sonnets")
}

test "a talent leaves the notebook once it has helped" {
  var office = office_with_ann(1)
  _ = office.carry_out(:paper)
  expect office.carry_out(:notes).contains("Odile")

  office.put_bram_through()
  expect office.pass(6).contains("are friends")
  expect office.carry_out(:notes).starts_with("There are no leads")
}

test "someone who has helped turns a caller down without a hint" {
  var office = office_with_ann(1)
  office.put_bram_through()
  _ = office.pass_until("are friends")
  office.type_all(["swap 231 233", "listen otto"])
  _ = office.pass(4)
  expect office.pass(1) == "  Odile:   You've got the wrong number, I'm afraid.\n"
  expect office.pass(1) == "  Otto:    Well, thank you for listening. Good night.\n  (click)\n"
}

test "someone who has helped nobody hints at their talent" {
  var office = office_with_ann(1)
  office.type_all(["swap 232 233", "listen otto"])
  _ = office.pass(4)
  expect office.pass(1) == """
      Odile:   You've got the wrong number, I'm afraid.
               Ring any hour, though. I'm up with the lamp all night, and the
               gulls don't chat.

    """
  expect office.carry_out(:notes).contains("is up all night")
}

test "someone who helped in the last town hints again in a new one" {
  var office = office_with_ann(1)
  office.mend_every_trouble()
  office.type_all(["again", "listen ida"])
  expect office.pass(6).contains("my notebook's full of sonnets")
}

// ## Trying a swap

// Bram and Odile are friends, two needs have been overheard, and the second night has begun.
fn office_with_leads() -> Office {
  var office = office_with_ann(1)
  office.put_bram_through()
  _ = office.pass(6)
  for line in ["listen ida", "listen kit"] {
    _ = office.type_in(line)
    _ = office.pass(6)
  }

  expect office.pass(100).contains("The Bugle is out")
  office
}

test "try says what the swap then says" (moves: List<Move>, swap: Swap) {
  var office = office_with_leads()
  for move in moves { _ = office.play(move) }

  foretold =
    office.carry_out(:try_swap(swap)).replace("would move", "moves").replace("would", "will")
  expect "Suppose you" + office.carry_out(:swap(swap)).trim_prefix("You") == foretold
}

test "a game goes the same way with a try before each move" (moves: List<(Swap, Move)>) {
  var plain = office_with_leads(), wary = office_with_leads()
  for (swap, move) in moves {
    _ = wary.carry_out(:try_swap(swap))
    expect wary.play(move) == plain.play(move)
  }

  expect wary.collect_papers(160) == plain.collect_papers(160)
}

// ## Announcing friendships

test "two friendships in one step each get their own count" {
  var office = office_with_ann(1)
  office.put_bram_through()
  office.type_all(["swap 1 3", "listen silas"])

  expect not office.pass(5).contains("are friends")
  expect office.pass(1).lines().filter(row => row.starts_with("***")) == [
    "*** Bram the baker and Odile the lighthouse keeper are friends!",
    "*** Operator Ann crossed the wires. Troubles mended: 1 of 24.",
    "*** Silas the undertaker and Vera the vet are friends!",
    "*** Operator Ann crossed the wires. Troubles mended: 2 of 24.",
  ]
}

// Has these people all dial their helpers at once, and returns the counts that are then announced.
fn Office.mend_together(edit self, needers: [Person]) -> List<Text> {
  for needer in needers {
    @connect(@town.usual_number(needer), helper_for(needer))
    _ = @carry_out(:listen(:person(needer)))
  }

  @pass(6).lines().filter_map(row => Text(try row.cut_text("crossed the wires. ").1))
}

test "a town's announcements count from 1 to 24, however its friendships fall together" (
  seed: u64,
  groups: List<List<Person>>,
) {
  var office = office_with_ann(seed)
  for _ in 0..2 {
    var counts = List<Text>()
    for group in groups { counts.append(office.mend_together(group)) }
    for needer in Person.all {
      while office.town.friendships.helper_of(needer) is none {
        counts.append(office.mend_together([needer]))
      }
    }

    expect counts == List.filled_by(24, at => "Troubles mended: {at + 1} of 24.")
    _ = office.carry_out(:again)
  }
}

// ## The paper

test "the paper waits for the night's last call to end" {
  var office = office_with_ann(1)
  _ = office.type_in("swap 33 32")
  expect office.type_in("trace 333").ends_with("Jasper the tailor.\n")

  // Kit is the last to dial on this town's first night, and Jasper is the one he needs.
  expect office.pass(130).contains("Kit the chimney sweep and Jasper the tailor are friends")
  paper = office.carry_out(:paper)
  expect paper.contains("after night 1") and paper.contains("SWEEP WEDS IN WHITE")
  expect paper.contains("Of 24 calls")
}

test "the paper waits for calls that were all prompted at once" {
  var office = office_with_ann(1)
  for person in Person.all { _ = office.carry_out(:listen(:person(person))) }
  expect office.pass(12).contains("The Bugle is out")
  expect office.carry_out(:paper).contains("Of 24 calls")
}

// `first` says whose troubles are mended first, and how long the player rests after each.
test "each friendship's story is printed exactly once" (seed: u64, first: List<(Person, Steps)>) {
  var office = office_with_ann(seed), papers = ""
  for (needer, steps) in first {
    papers.add(office.mend(needer))
    papers.add(office.collect_papers(steps))
  }

  for needer in Person.all { papers.add(office.mend(needer)) }
  papers.add(office.collect_papers(130))

  printed = unwrapped(papers)
  for needer in Person.all {
    expect printed.count("{needer.title()}, who wanted") == 1
    expect printed.count(stories.about(needer.needs).headline) == 1
  }
}

test "the small ad is from the person that an overheard caller needs" {
  var office = office_with_ann(1)
  _ = office.type_in("listen ida")
  expect office.pass(130).contains("The Bugle is out")
  expect office.carry_out(:paper).contains("SMALL ADS. Bram the baker has six kittens")
}

test "small ads go first to the talents that overheard callers need, while any is a secret" {
  var office = office_with_booking()
  for person in [Person.kit, Person.nell] { office.notebook.add(:need(person)) }
  expect office.notebook.best_leads(office.town, 4) == [:jasper, :rosa, :amos, :bram]

  for person in Person.all {
    if person is not :amos | :odile { office.notebook.add(:offer(person)) }
  }

  _ = office.pass_until("The Bugle is out")
  expect office.edition.advertisers == [:amos]
}

// ## Booked calls

test "the first booking is made at the dawn after the first friendship" {
  var office = office_with_ann(1)
  office.put_bram_through()
  _ = office.pass_until("are friends")
  expect office.type_in("bookings") == "No booking is waiting. Complaints: 0.\n"

  expect not office.pass_until("The Bugle is out").contains("Midnight")
  expect office.unwrapped_paper().contains("BOOKED FOR MIDNIGHT. Bram to Odile at 231. ")
}

test "a booking keeps its number, and a swap that moves it says whom the caller will get" {
  var office = office_with_booking()
  expect office.type_in("swap 21 22") == "You cross 21 and 22. That moves 6 numbers.\n"
  expect office.type_in("swap 1 2") == """
    You cross 1 and 2. That moves 18 numbers.
      Bram's booked call to Odile at 231 will get Una.

    """
  expect office.type_in("bookings") == """
    CALLER  FRIEND  BOOKED  REACHES  FRIEND IS AT
    Bram    Odile   231     Una      131
    Before the hush and midnight: 24 people yet to call. Complaints: 0.

    """
  expect office.type_in("try 2 1").ends_with("booked call to Odile at 231 would get Odile.\n")
}

test "midnight comes twenty steps after the hush, and the paper as the booked call ends" {
  var office = office_in_hush()
  _ = office.pass(6)
  expect office.pass(12) == ""
  expect office.type_in("bookings").ends_with("Midnight is 2 steps away. Complaints: 0.\n")
  expect office.pass(1) == ""
  expect office.type_in("bookings").ends_with("Midnight is 1 step away. Complaints: 0.\n")
  expect office.pass(1) == "Midnight. Bookings kept: 1 of 1. Complaints: 0.\n"
  expect office.type_in("bookings") == "No booking is waiting. Complaints: 0.\n"
  expect office.pass(5) == "* Bram the baker dials 231 for a chat with Odile.\n"
  expect office.pass(1).starts_with("The Bugle is out")
  expect office.unwrapped_paper().contains("Of 25 calls")
}

test "a swap just before midnight breaks a booking, and swapping back just after is too late" {
  var office = office_in_hush()
  _ = office.pass(19)
  _ = office.type_in("swap 1 2")
  expect office.pass(1) == "Midnight. Bookings kept: 0 of 1. Complaints: 1.\n"
  expect office.type_in("swap 1 2") == "You cross 1 and 2. That moves 18 numbers.\n"
  expect office.pass(3) == "* Bram the baker dials 231 for Odile, but gets Una.\n"
  _ = office.pass_until("The Bugle is out")
  expect office.type_in("bookings").ends_with("Complaints: 1.\n")
}

test "a swap just after midnight breaks nothing" {
  var office = office_in_hush()
  _ = office.pass_until("Midnight. Bookings kept: 1 of 1. Complaints: 0.")
  _ = office.type_in("swap 1 2")
  expect office.pass(3) == "* Bram the baker dials 231 for a chat with Odile.\n"
  _ = office.pass_until("The Bugle is out")
  expect office.type_in("bookings").ends_with("Complaints: 0.\n")
}

test "a booked call that makes a friendship is still a complaint" {
  var office = office_in_hush(), tx = Tx.for_test()
  expect office.join(edit tx, "Bob")
  for line in ["swap 1 2", "swap 231 232"] { _ = office.type_in(line, "Bob") }
  expect office.pass_until("The Bugle is out").contains("""
    Midnight. Bookings kept: 0 of 1. Complaints: 1.
    * Bram the baker dials 231 for Odile, but gets Ida.
    *** Ida the librarian and Bram the baker are friends!
    *** Operator Bob crossed the wires.
    """)
  expect office.town.waiting_bookings().size == 1
}

test "listening prompts no call from the hush until the paper" {
  var office = office_in_hush()
  refusal = "Amos the ferryman is keeping the line free for the booked calls.\n"
  _ = office.pass(10)
  expect office.type_in("listen amos") == refusal
  expect office.type_in("listen clock").starts_with("Nobody is calling the speaking clock")
  expect office.pass(10) == "Midnight. Bookings kept: 1 of 1. Complaints: 0.\n"

  expect office.type_in("listen odile").contains("keeping the line free")
  expect office.type_in("listen bram") == "Bram the baker lifts the receiver and dials 231.\n"
  expect office.pass(5).contains("ringing Odile")
  expect office.type_in("listen amos") == refusal
  expect office.pass(1).contains("(click)\nThe Bugle is out")
  expect office.type_in("listen amos").starts_with("Amos the ferryman lifts the receiver")
}

test "a kept booking earns a second small ad, and reading the paper notes both" {
  var office = office_in_hush()
  _ = office.pass_until("The Bugle is out")
  expect not office.carry_out(:notes).contains("Amos")

  paper = office.unwrapped_paper()
  expect paper.contains("BOOKINGS. Bram to Odile at 231 was kept. Complaints: 0.")
  expect paper.count("SMALL ADS") == 2
  notes = office.carry_out(:notes)
  for talent in ["dreams in Portuguese", "has six kittens"] {
    expect paper.contains(talent) and notes.contains(talent)
  }
}

test "a broken booking earns no ad, and the next is for the friend's new number" {
  var office = office_in_hush()
  _ = office.type_in("swap 1 2")
  _ = office.pass_until("The Bugle is out")
  paper = office.unwrapped_paper()
  expect paper.contains("BOOKINGS. Bram to Odile at 231 was broken. Complaints: 1.")
  expect paper.count("SMALL ADS") == 1
  expect paper.contains("BOOKED FOR MIDNIGHT. Bram to Odile at 131.")

  _ = office.pass_until("Midnight. Bookings kept: 1 of 1. Complaints: 1.")
  _ = office.pass_until("The Bugle is out")
  expect office.unwrapped_paper()
    .contains("BOOKINGS. Bram to Odile at 131 was kept. Complaints: 1.")
}

// This many troubles are mended, and the hush of a night with three bookings has just begun.
fn office_with_three_bookings(mended: Int) -> Office {
  var office = office_with_ann(1)
  for needer in Person.all[..mended] { _ = office.mend(needer) }
  _ = office.pass_until("The Bugle is out")
  _ = office.pass_until("A hush falls")
  expect office.town.waiting_bookings().size == 3
  office
}

test "each of three bookings is kept or broken by itself" {
  var office = office_with_three_bookings(8)
  booked = copy office.town.waiting_bookings()
  complaints = office.town.complaints

  // The last digit is changed for just one of them.
  Number { first, second, .. } = booked[0].number()
  other = [1, 2, 3].first_where(digit => booked.all(booking => {
    booking.number() != Number { first, second, third: digit }
  })) else panic("the street is booked up")

  reply = office.type_in("swap {booked[0].number()} {first}{second}{other}")
  expect reply.count("booked call") == 1

  _ = office.pass_until("Midnight. Bookings kept: 2 of 3. Complaints: {complaints + 1}.")
  expect office.town.exchange.calls.map(call => call.number) == booked.map(it => it.number())
  _ = office.pass_until("The Bugle is out")
  paper = office.unwrapped_paper()
  for at, Booking { caller, friend, jotting } in booked {
    number = jotting.number
    expect paper.contains("{caller} to {friend} at {number} was {["broken", "kept", "kept"][at]}.")
  }

  expect paper.count("SMALL ADS") == 3 and Set.of(office.edition.advertisers).size == 3
}

// ## Ready for midnight

const one_step_away = "You're ready. Midnight is 1 step away.\n"
const kept_news = "Midnight. Bookings kept: 1 of 1. Complaints: 0.\n"

fn Office.expect_full_hush(edit self) {
  news = "A hush falls on the town. Midnight is 20 steps away. (Type: bookings, or ready)\n"
  expect not @pass_until(news).contains("Midnight.")
  expect not @pass(19).contains("Midnight.")
  expect @pass(1) == kept_news
}

test "ready brings midnight to the next step, for that night alone" {
  var office = office_in_hush()
  office.seat_quiet_bob()
  expect office.type_in("ready") == one_step_away
  expect office.operators.take_output("Bob") == "Operator Ann is ready. Midnight is 1 step away.\n"
  expect office.type_in("bookings").ends_with("Midnight is 1 step away. Complaints: 0.\n")
  expect office.pass(1) == kept_news
  expect office.pass_until("The Bugle is out").contains("dials 231 for a chat with Odile.")
  expect office.unwrapped_paper().count("SMALL ADS") == 2
  office.expect_full_hush()
}

test "ready is accepted when a booking is wrongly wired" {
  var office = office_in_hush()
  _ = office.pass(5)
  _ = office.type_in("swap 1 2")
  expect office.type_in("ready") == one_step_away
  expect office.pass(1) == "Midnight. Bookings kept: 0 of 1. Complaints: 1.\n"
  expect office.pass(3) == "* Bram the baker dials 231 for Odile, but gets Una.\n"
}

test "a swap still counts after ready, and can undo the one before it" {
  var office = office_in_hush()
  office.seat_quiet_bob()
  office.type_all(["swap 1 2", "ready"])
  _ = office.type_in("swap 2 1", "Bob")
  expect office.pass(1) == "Operator Bob crosses 2 and 1.\n{kept_news}"
  expect office.town.plug_in(:person(:bram))?.credit_when_dialed == "Ann"
}

test "a second ready isn't announced, and there's one midnight, one booked call and one paper" {
  var office = office_in_hush()
  office.seat_quiet_bob()
  _ = office.type_in("ready")
  _ = office.operators.take_output("Bob")
  expect office.type_in("ready", "Bob") == one_step_away
  expect office.pass(6) == "{kept_news}* Bram the baker dials 231 for a chat with Odile.\n"

  later = office.pass(30)
  expect later.count("The Bugle is out") == 1 and not later.contains("Midnight")
  expect office.unwrapped_paper().contains("Of 25 calls")
}

test "a ready in the last step of a full hush isn't announced" {
  var office = office_in_hush()
  _ = office.pass(19)
  office.seat_quiet_bob()
  expect office.type_in("ready", "Bob") == one_step_away
  expect office.pass(1) == kept_news
}

fn Office.expect_ready_refused(edit self) {
  for name in @operators.names() { _ = @operators.take_output(name) }
  expect @type_in("ready") == "There's no hush to cut short.\n"
  expect not @operators.has_output("Bob")
}

test "outside the hush, ready is refused, and isn't announced or remembered" {
  var office = office_with_ann(1)
  office.seat_quiet_bob()
  office.put_bram_through()
  office.expect_ready_refused()
  _ = office.pass_until("The Bugle is out")
  office.expect_ready_refused()
  office.expect_full_hush()
  office.expect_ready_refused()
  office.expect_full_hush()
}

test "a finished town has no hush to cut short" {
  var office = office_with_ann(1)
  office.mend_every_trouble()
  office.seat_quiet_bob()
  office.expect_ready_refused()
}

test "ready gives the true count when midnight has to wait for the friend's own call" {
  var office = office_with_booking()
  _ = office.pass_until("* Nell")  // Hers is the night's last call.
  _ = office.pass(2)
  _ = office.type_in("listen odile")
  expect office.pass(1).contains("A hush falls")

  office.seat_quiet_bob()
  expect office.type_in("ready", "Bob") == "You're ready. Midnight is 3 steps away.\n"
  expect office.pass(1).starts_with("Operator Bob is ready. Midnight is 3 steps away.\n")
  expect office.type_in("ready") == "You're ready. Midnight is 2 steps away.\n"
  expect not office.operators.has_output("Bob")
  expect office.type_in("bookings").contains("Midnight is 2 steps away.")
  expect office.pass(2).ends_with(kept_news)
  expect office.pass(3).ends_with("(click)\n* Bram the baker dials 231 for a chat with Odile.\n")
}

test "ready waits for a call that's still being dialed to a booked caller" {
  var office = office_with_booking()
  _ = office.pass_until("* Nell")
  _ = office.pass(2)
  office.type_all(["swap 33 31", "swap 333 332", "listen ida"])
  expect office.pass(1).contains("A hush falls")

  expect office.type_in("ready") == "You're ready. Midnight is 5 steps away.\n"
  expect office.pass(4).contains("ringing Bram the baker")
  expect office.pass(1).ends_with("""
    *** Ida the librarian and Bram the baker are friends!
    *** Operator Ann crossed the wires. Troubles mended: 2 of 24.
    Midnight. Bookings kept: 1 of 1. Complaints: 0.

    """)
  expect office.pass(3) == "* Bram the baker dials 231 for a chat with Odile.\n"
}

// ## Warning of midnight

// What one of a few players does, after signing in if they have to.
type Turn = leave | run(Command) | ready | wait(Steps)
type Seat = Int where 0 <= it <= 2

const players: [Name; 3] = ["Ann", "Bob", "Cy"]

// Returns the last count of steps to midnight that's in the text.
fn last_countdown(told: Str) -> Int? {
  parts = told.split_text("Midnight is ").list()
  if parts.size == 1 { none } else { parts[parts.size - 1].cut(' ').0.to_int() }
}

// `counts` has how far off each player believes midnight to be, going by what they've been sent.
fn Office.expect_all_warned(edit self, edit counts: Map<Name, Int>) {
  truth: Int? = if @town.hour is :hush(steps_left) { steps_left } else { none }
  for name in @operators.names() {
    if last_countdown(@operators.take_output(name)) is some(steps) { counts[name] = steps }
    expect counts.get(name) == truth
  }
}

test "everyone on duty in the hush has been told how far off midnight is" (
  turns: List<(Seat, Turn)>,
) {
  var office = office_with_booking(), tx = Tx.for_test(), counts = Map<Name, Int>()
  _ = office.pass_until("* Nell")  // The hush is three steps off.
  for (seat, turn) in turns {
    name = players[seat]
    if office.join(edit tx, name) { office.expect_all_warned(edit counts) }
    match turn {
      :leave => {
        office.leave(edit tx, name)
        counts.swap_remove(name)
      }
      :run(command) => office.run(edit tx, name, command)
      :ready => office.run(edit tx, name, :ready)
      :wait(steps) => for _ in 0..steps {
        office.step(edit tx)
        for _, edit count in counts { count -= 1 }
        counts.retain((_, count) => count > 0)
        office.expect_all_warned(edit counts)
      }
    }

    office.expect_all_warned(edit counts)
  }
}

// ## Finishing a town

test "whatever players have done, the town can be finished" (seed: u64, moves: List<Move>) {
  var office = office_with_ann(seed)
  for move in moves { expect office.play(move).lines().all(row => row.size < 80) }

  office.mend_every_trouble()
  expect office.carry_out(:paper).contains("Souvenir edition")
}

test "the souvenir tells the story of the last friendship" {
  var office = office_with_ann(1)
  office.mend_every_trouble()
  expect office.town.friendships.all.last() == Friendship { needer: :wilf, helper: :kit }
  expect office.unwrapped_paper().contains("Wilf the fire chief, who wanted")
}

test "the souvenir begins by saying that every trouble is mended" {
  var office = office_with_ann(1)
  office.mend_every_trouble()
  opening = "For the first time on record, every trouble in Muddlecombe is mended."
  expect office.unwrapped_paper().contains("NO SUCH THING AS A WRONG NUMBER {opening} Each of us")
}

test "a finished town has no bookings" {
  var office = office_with_booking()
  office.mend_every_trouble()
  for _ in 0..3 {
    expect office.type_in("bookings").starts_with("No booking is waiting.")
    _ = office.pass(100)
  }
}

// Puts right each booked number in turn. That leaves the earlier ones alone, since the wiring at
// dawn kept them all.
fn Office.keep_bookings(edit self) {
  for booking in copy @town.waiting_bookings() { @connect(booking.number(), booking.friend) }
}

// One booking has been broken, and any others kept. It's dawn, and only Wilf still needs help.
fn office_near_the_end() -> Office {
  var office = office_in_hush()
  _ = office.type_in("swap 1 2")
  for needer in Person.all[..23] {
    _ = office.pass_until("The Bugle is out")
    _ = office.mend(needer)
    office.keep_bookings()
  }

  _ = office.pass_until("The Bugle is out")
  expect office.town.complaints == 1 and office.town.waiting_bookings().size == 3
  office
}

test "bookings lapse when the last trouble is mended, and the inspector gives a verdict" {
  var office = office_near_the_end()
  _ = office.mend(:wilf)
  expect office.type_in("bookings") == "No booking is waiting. Complaints: 1.\n"
  expect not office.pass(300).contains("Midnight")
  expect office.unwrapped_paper().contains("Complaints: 1. The service was satisfactory.")

  _ = office.type_in("again")
  expect office.type_in("bookings") == "No booking is waiting. Complaints: 0.\n"
}

test "a call that mends the last trouble in the hush ends the hush" {
  var office = office_near_the_end()
  while office.town.people_yet_to_call() > 1 { _ = office.pass(1) }
  office.connect(office.town.usual_number(:wilf), :kit)
  expect office.type_in("listen wilf").starts_with("Wilf the fire chief lifts")

  told = office.pass_until("NO SUCH THING AS A WRONG NUMBER")
  expect told.contains("A hush falls")
  expect office.type_in("bookings") == "No booking is waiting. Complaints: 1.\n"
  expect not office.type_in("listen wilf").contains("keeping the line free")
  expect not office.pass(300).contains("Midnight")
}

test "a booked call can mend the last trouble, and the souvenir counts it as broken" {
  var office = office_near_the_end()
  while not office.town.waiting_bookings().any(booking => booking.caller == :kit) {
    _ = office.pass_until("The Bugle is out")
  }

  _ = office.pass_until("A hush falls")
  booking = office.town.waiting_bookings().first_where(it => it.caller == :kit) else panic("lost")
  office.connect(booking.number(), :wilf)
  _ = office.pass_until("NO SUCH THING AS A WRONG NUMBER")
  souvenir = office.unwrapped_paper()
  expect souvenir.contains("Kit to Jasper at {booking.number()} was broken.")
  expect souvenir.contains("Complaints: {1 + souvenir.count("was broken")}.")
  expect not office.pass(300).contains("The Bugle is out")
}

// ## Starting over

test "a town can be started over once it's happy, and not before" {
  var office = office_with_ann(1)
  expect office.carry_out(:again)
    .ends_with("Not while anyone still needs you. Troubles mended: 0 of 24.\n")
  first_board = office.carry_out(:board)

  office.mend_every_trouble()
  expect office.pass(300).contains("for a chat with")
  expect office.carry_out(:paper).contains("Ann (24)")

  _ = office.carry_out(:listen(:person(:bram)))
  expect office.carry_out(:again).contains("their troubles are back")
  expect office.carry_out(:board) != first_board
  expect office.carry_out(:friends) == "Troubles mended: 0 of 24.\n"
  expect office.carry_out(:notes).starts_with("There are no leads")
  expect office.pass(130).lines().all(row => row.starts_with("* ") or row.contains("Bugle"))
}

test "starting over is announced, and the souvenir counts the swaps" {
  var office = office_with_ann(1), tx = Tx.for_test()
  expect office.join(edit tx, "Bob")
  office.mend_every_trouble()
  expect office.unwrapped_paper().contains("It took 72 swaps.")
  _ = office.operators.take_output("Bob")

  _ = office.type_in("again")
  expect office.operators.take_output("Bob") == """
    Operator Ann straightens the wires, and starts over.
    The Bugle is out: TOWN STILL DIALING WRONG NUMBERS. (Type: paper)

    """
}

// Reads the board, and returns the name that it shows at each number.
fn Office.read_board(edit self) -> Map<Text, Text> {
  page = @carry_out(:board)
  words = page.words().list()
  var names = Map<Text, Text>()
  for at, word in words {
    if word.size == 3 and word.to_int() is not none { names[word] = words[at + 1] }
  }

  expect names.size == 27
  names
}

test "starting over puts a different subscriber at every number, town after town" {
  var office = office_with_ann(each(1, 3))
  for _ in 0..2 {
    before = office.read_board()
    office.mend_every_trouble()
    expect office.type_in("again").contains("Everyone has moved house")
    stayed = office.read_board().filter((number, name) => before[number] == name)
    expect stayed == Map()
  }
}

test "a seed's first town has its own fixed layout" {
  var office = office_with_ann(1)
  names = office.read_board()
  expect names["231"] == "Weather" and names["232"] == "Odile"

  office = office_with_ann(3)
  others = office.read_board()
  expect others["121"] == "Amos" and others["213"] == "Bram" and others["312"] == "Nell"
}
