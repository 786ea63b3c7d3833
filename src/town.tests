import ./helpers { connect, introduce, swaps_to_connect }

// Returns each call that's dialed from now until the morning.
fn Town.calls_until_morning(edit self) -> List<Scene> {
  var dialed = List<Scene>()
  loop {
    for event in @tick() {
      if event is :morning(_) { return dialed }
      if event is :call(scene) and scene.stage is :lifted { dialed.push(scene) }
    }
  }
}

test "left alone, everyone rings their usual wrong number once a night" (seed: u64) {
  var town = Town(seed)
  calls = town.calls_until_morning()
  expect calls.map(scene => scene.caller.name).sorted() == Person.all.map(person => person.name)
  expect calls.all(scene => scene.answerer == cast.usually_rings(scene.caller))
  expect town.night == 2
}

test "a call that a listener prompts is that person's call for the night" (seed: u64) {
  var town = Town(seed)
  _ = town.tick()
  caller = town.yet_to_call.last() else panic("the night has only begun")
  _ = town.plug_in(:person(caller))
  calls = town.calls_until_morning()
  expect calls.size == 22 and calls.all(scene => scene.caller != caller)
}

// `prompts` says who is listened to before each step, and repeats, so the lines may never be quiet.
test "morning or the hush comes soon after everyone has finished a call, and never before" (
  seed: u64,
  swaps: List<Swap>,
  prompts: List<List<Person>>,
) {
  var town = Town(seed), finished = Set<Person>(), steps_waited = 0, mornings = 0
  var hushed_at: Int? = none
  for swap in swaps { town.swap(swap, "Ann") }

  for step in 0..300 {
    if not prompts.is_empty() {
      for person in prompts[step % prompts.size] { _ = town.plug_in(:person(person)) }
    }

    for event in town.tick() {
      if event is :call(scene) and scene.stage.is_last() { finished.add(scene.caller) }
      if event is :hush {
        expect finished.size == 24 and hushed_at is none
        hushed_at = step
      }

      if event is :morning(_) {
        expect finished.size == 24
        finished = Set()
        hushed_at = none
        mornings += 1
      }
    }

    steps_waited = if finished.size == 24 and hushed_at is none { steps_waited + 1 } else { 0 }
    expect steps_waited < 5
    if hushed_at is some(start) { expect step - start < 20 + 6 }
  }

  expect mornings >= 2
}

test "people go on dialing the same number after it's been redirected" {
  var town = Town(1)
  town.swap(Swap { at: :street(2, 3), one: 1, other: 2 }, "Ann")
  call =
    town.calls_until_morning().first_where(scene => scene.caller == :bram) else panic("no call")
  expect "{call.number}" == "231" and call.answerer == :person(:odile)
}

// Has an idle person make their call, and returns its last moment.
fn Town.finish_call(edit self, caller: Person) -> Scene {
  _ = @start_call(caller)
  loop {
    for event in @tick() {
      if event is :call(scene) and scene.caller == caller and scene.stage.is_last() { return scene }
    }
  }
}

test "a call makes a friendship whichever end is in need" {
  (caller, answerer) = each((Person.bram, Person.odile), (Person.odile, Person.bram))
  var town = Town(1)
  connect(edit town, town.usual_number(caller), answerer)
  _ = town.finish_call(caller)
  expect town.friendships.all == [Friendship { needer: :bram, helper: :odile }]
}

test "the right person's busy tone makes no friendship" {
  var town = Town(1)
  connect(edit town, town.usual_number(:bram), :odile)
  _ = town.plug_in(:person(:odile))
  expect town.finish_call(:bram).stage is :busy(_)
  expect town.friendships.all.is_empty()
}

test "a friend dials the number that they took down, and finds the new one after a miss" {
  var town = Town(1)
  introduce(edit town, :bram, :odile)
  first = town.finish_call(:bram)
  expect first.errand == :chat(:odile) and "{first.number}" == "231" and not first.is_astray()

  town.swap(Swap { at: :main, one: 2, other: 3 }, "Ann")
  second = town.finish_call(:bram)
  expect "{second.number}" == "231" and second.is_astray()

  third = town.finish_call(:bram)
  expect "{third.number}" == "331" and third.answerer == :person(:odile)
  expect town.friendships.helper_of(:bram) == :odile
}

test "a swap during a chat isn't noticed until the next call goes astray" {
  var town = Town(1)
  introduce(edit town, :bram, :odile)
  _ = town.plug_in(:person(:bram))
  town.swap(Swap { at: :main, one: 2, other: 3 }, "Ann")
  while town.call_with(:person(:bram)) is not none { _ = town.tick() }
  expect "{town.finish_call(:bram).number}" == "231"
}

test "a friend whose call strays to a busy line finds the new number too" {
  var town = Town(1)
  introduce(edit town, :bram, :odile)
  connect(edit town, town.number_of(:odile), :bram)
  expect town.finish_call(:bram).stage is :busy(_)
  expect town.finish_call(:bram).answerer == :person(:odile)
}

test "a friend's call that goes astray can make another friendship" {
  var town = Town(1)
  introduce(edit town, :bram, :odile)
  connect(edit town, town.number_of(:odile), :ida)
  expect town.finish_call(:bram).friendship == Friendship { needer: :ida, helper: :bram }
  expect town.friendships.friends_of(:bram) == [:odile, :ida]
}

test "someone with two friends rings each of them" {
  var town = Town(1)
  introduce(edit town, :bram, :odile)
  introduce(edit town, :ida, :bram)
  var errands = Set<Errand>()
  for _ in 0..10 {
    for scene in town.calls_until_morning() {
      if scene.caller == :bram { errands.add(scene.errand) }
    }
  }

  expect errands == Set.of([Errand.chat(:odile), Errand.chat(:ida)])
}

test "each new town is laid out afresh" {
  var first = Town(1), second = first.successor()
  expect second.homes != first.homes and second.successor().homes != second.homes
}

test "nobody lives where they did in the town before" (seed: u64) {
  var town = Town(seed)
  for _ in 0..3 {
    next = town.successor()
    for subscriber in cast.subscribers {
      expect next.homes.line_of(subscriber) != town.homes.line_of(subscriber)
    }

    town = next
  }
}

test "anyone can move to any other home, and no two new layouts are alike" {
  var town = Town(1)
  layouts = List.filled_by(500, _ => town.successor().homes)
  for subscriber in cast.subscribers {
    expect Set.of(layouts.map(layout => layout.line_of(subscriber))).size == 26
  }

  expect layouts.all(layout => layouts.count(other => other == layout) == 1)
}

test "the credit goes to whoever last moved the number before it was dialed" {
  var town = Town(1)
  town.swap(Swap { at: :street(2, 3), one: 1, other: 3 }, "Ann")
  town.swap(Swap { at: :street(2, 3), one: 1, other: 2 }, "Bob")
  town.swap(Swap { at: :street(2, 3), one: 2, other: 3 }, "Cy")
  _ = town.plug_in(:person(:bram))
  town.swap(Swap { at: :main, one: 1, other: 2 }, "Di")
  for _ in 0..6 { _ = town.tick() }
  expect town.credit_for(Friendship { needer: :bram, helper: :odile }) == "Bob"
}

test "a night of calls doesn't come between a swap and its undoing" {
  var town = Town(1)
  town.swap(Swap { at: :street(2, 3), one: 1, other: 2 }, "Ann")
  town.swap(Swap { at: :main, one: 1, other: 2 }, "Bob")
  _ = town.calls_until_morning()
  town.swap(Swap { at: :main, one: 2, other: 1 }, "Cy")
  _ = town.calls_until_morning()
  expect town.credit_for(Friendship { needer: :bram, helper: :odile }) == "Ann"
}

test "a new town has no swap to undo" {
  swap = Swap { at: :main, one: 1, other: 2 }
  var first = Town(1)
  first.swap(swap, "Ann")
  var second = first.successor()
  second.swap(swap, "Bob")
  expect second.credits.by_number.values() == List.filled(18, Text("Bob"))
}

// Bram takes down 132 for Odile during Bob's swap. Cy undoes it, so 132 reaches Ida, who needs him.
fn town_with_undone_number() -> Town {
  var town = Town(1)
  introduce(edit town, :bram, :odile)
  town.swap(Swap { at: :street(2, 3), one: 1, other: 2 }, "Ann")
  town.swap(Swap { at: :main, one: 1, other: 2 }, "Bob")
  expect town.finish_call(:bram).is_astray()

  town.swap(Swap { at: :main, one: 1, other: 2 }, "Cy")
  expect town.exchange.wiring == Wiring.straight() and town.credits.by_number.is_empty()
  town
}

test "a friend's number that has lost its credit goes by the credit that it was taken down with" {
  var town = town_with_undone_number()

  // Nor can Di take it by a swap and its undoing.
  swap = Swap { at: :main, one: 1, other: each(2, 3) }
  for _ in 0..each(0, 2) { town.swap(swap, "Di") }

  _ = town.finish_call(:bram)
  expect town.credit_for(Friendship { needer: :ida, helper: :bram }) == "Bob"
}

test "a number's own credit comes before the credit that it was taken down with" {
  var town = town_with_undone_number()
  town.swap(Swap { at: :main, one: 1, other: 3 }, "Di")
  town.swap(Swap { at: :district(2), one: 1, other: 2 }, "Di")
  town.swap(Swap { at: :main, one: 1, other: 3 }, "Di")
  _ = town.finish_call(:bram)
  expect town.credit_for(Friendship { needer: :ida, helper: :bram }) == "Di"
}

// ## Booked calls

fn Town.tick_until(edit self, is_awaited: fn(Event) -> Bool) {
  while not @tick().any(is_awaited) {}
}

test "a booked number that has lost its credit goes by the credit that it had at dawn" {
  var town = Town(1)
  introduce(edit town, :bram, :odile)
  town.swap(Swap { at: :street(2, 3), one: 1, other: 2 }, "Ann")
  town.swap(Swap { at: :main, one: 1, other: 2 }, "Bob")
  town.tick_until(event => event is :hush)
  town.swap(Swap { at: :main, one: 1, other: 2 }, "Cy")
  expect town.credits.by_number.is_empty() and town.friendships.helper_of(:ida) is none

  town.tick_until(event => event is :morning(_))
  expect town.credit_for(Friendship { needer: :ida, helper: :bram }) == "Bob"
}

test "a booked number stays as it was when its caller learns a newer one" {
  var town = Town(1)
  introduce(edit town, :bram, :odile)
  town.tick_until(event => event is :morning(_))
  town.swap(Swap { at: :main, one: 2, other: 3 }, "Ann")
  town.tick_until(event => event is :midnight(_))
  expect "{town.jotted_numbers[(:bram, :odile)].number}" == "331"
  expect town.exchange.calls.map(call => "{call.number}") == ["231"]
}

// Bram has booked a call to Odile. The next step ends `last`'s call, and brings the hush.
fn town_before_hush(last: Person) -> Town {
  var town = Town(1)
  introduce(edit town, :bram, :odile)
  town.tick_until(event => event is :morning(_))
  town.yet_to_call.sort_by(person => person == last)
  town.tick_until(event => event is :call(scene) and scene.caller == last)
  for _ in 0..5 { _ = town.tick() }
  town
}

test "calls that are under way at a full hush finish before midnight" {
  var town = town_before_hush(last: :nell)
  for person in Person.all { _ = town.plug_in(:person(person)) }
  expect town.tick().has(:hush) and town.exchange.calls.size == 22

  town.tick_until(event => event is :midnight(_))
  for _ in 0..3 { _ = town.tick() }
  expect town.call_with(:person(:odile))?.caller == :bram and town.complaints == 0
}

// ## Cutting the hush short

// The hush has just fallen, with the first digit of this call dialed, and the booking well wired.
fn town_hushed_during_call(caller: Person, answerer: Person) -> Town {
  var town = town_before_hush(last: :jasper)
  connect(edit town, town.usual_number(caller), answerer)
  expect town.plug_in(:person(caller))?.answerer == :person(answerer)
  connect(edit town, town.bookings[0].number(), :odile)
  expect town.tick().has(:hush)
  town
}

test "an early midnight waits just as long as a call is in the booked call's way" {
  (caller, answerer, steps) = each(
    (Person.ida, Person.ned, 1),
    (Person.bram, Person.ned, 5),
    (Person.bram, Person.odile, 5),
    (Person.odile, Person.ned, 3),
    (Person.ida, Person.odile, 3),
    (Person.ida, Person.bram, 5),
  )
  var town = town_hushed_during_call(caller, answerer)
  town.cut_hush_short()
  expect town.hour == :hush(steps)

  for _ in 0..steps + 3 { _ = town.tick() }
  expect town.call_with(:person(:odile))?.caller == :bram and town.complaints == 0
}

test "a booked caller who has answered a call finishes it before an early midnight" {
  var town = town_hushed_during_call(:ida, :bram)
  for _ in 0..2 { _ = town.tick() }
  town.cut_hush_short()
  expect town.hour == :hush(3)
  town.tick_until(event => event is :midnight(_))
  expect town.friendships.helper_of(:ida) == :bram
}

test "a call carries on through an early midnight, and the morning waits for it" {
  var town = town_hushed_during_call(:nell, :rosa)
  connect(edit town, town.bookings[0].number(), :rosa)
  town.cut_hush_short()
  town.tick_until(event => event is :call(scene) and scene.stage is :busy(_))
  expect town.hour is :after_midnight and town.complaints == 1

  events = town.tick()
  expect events.has(:friendship(Friendship { needer: :nell, helper: :rosa }))
  expect events.has(:morning(2))
}

test "once a call in the way has got the busy tone, the hush can be cut shorter still" {
  var town = town_hushed_during_call(:bram, :bram)
  town.cut_hush_short()
  for _ in 0..2 { _ = town.tick() }
  expect town.hour == :hush(3)
  town.cut_hush_short()
  expect town.hour == :hush(1)
}

// ## The town against a plain model of NOTES.md

data Dialed { answerer: Subscriber, friend: Person?, crossed_by: Text?, age: Int = 0 }
data Booked { friend: Person, number: Text, crossed_by: Text? }

// Numbers are text here, and there are no lines or switches.
type Model {
  printed: Map<Text, Subscriber>,
  directory: Map<Text, Subscriber>,
  moved_by: Map<Text, Text> = Map(),
  history: List<(Swap, Map<Text, Text>)> = [],  // each swap, and the credit just before it
  taken_down: Map<(Person, Person), (Text, Text?)> = Map(),  // a number, and its credit then
  calls: Map<Person, Dialed> = Map(),
  credits: Map<Friendship, Text> = Map(),  // oldest first
  booked: Map<Person, Booked> = Map(),     // by caller
  steps_since_hush: Int? = none,
  hush_length: Int = 20,
  complaints: Int = 0,
}

fn Model.new(town: Town) -> Model {
  printed = Map.of(wiring.all_numbers, number => ("{number}", town.reached_by(number)))
  Model { printed, directory: printed }
}

fn Model.swap(edit self, swap: Swap, operator: Str) {
  [one, _, other] = "{swap}".words().map(word => Text(word)) else panic("a swap has three words")
  before = copy @directory
  for number, subscriber in before {
    if number.strip_prefix(one) is some(rest) { @directory["{other}{rest}"] = subscriber }
    if number.strip_prefix(other) is some(rest) { @directory["{one}{rest}"] = subscriber }
  }

  @history.push((swap, @moved_by))
  if @history.last_items(2) is [(previous, credit), _]
      and ("{previous}" == "{one} and {other}" or "{previous}" == "{other} and {one}") {
    @moved_by = credit
    return
  }

  for number, subscriber in before {
    if @directory[number] != subscriber { @moved_by[number] = operator }
  }
}

fn Model.is_helped(self, person: Person) -> Bool {
  @credits.any((pair, _) => pair.needer == person)
}

fn Model.number_of(self, person: Person) -> Text {
  for number, subscriber in @directory {
    if subscriber == :person(person) { return number }
  }

  panic("everyone has a number")
}

fn Model.take_down(edit self, person: Person, friend: Person) {
  number = @number_of(friend)
  @taken_down[(person, friend)] = (number, @moved_by.get(number))
}

fn Model.dial(edit self, scene: Scene) {
  expect @steps_since_hush is none

  number = "{scene.number}"
  friend: Person? = if scene.errand is :chat(person) { person } else { none }
  expect (friend is not none) == @is_helped(scene.caller)
  var crossed_by: Text? = @moved_by.get(number)
  if friend is some(person) {
    (taken_down, credit_then) = @taken_down[(scene.caller, person)]
    expect taken_down == number
    if crossed_by is none { crossed_by = credit_then }
  } else {
    expect @printed[number] == cast.usually_rings(scene.caller)
  }

  @calls[scene.caller] = Dialed { answerer: @directory[number], friend, crossed_by }
}

fn Model.hear(edit self, scene: Scene) {
  if not @calls.has(scene.caller) { @dial(scene) }
  call = copy @calls[scene.caller]
  expect scene.answerer == call.answerer
  expect scene.credit_when_dialed == call.crossed_by
  if @is_after_midnight() and scene.stage is :busy(_) {
    expect @booked.all((_, booking) => call.answerer != :person(booking.friend))
  }

  if scene.stage is not :busy(_) | :talking(_, 3) { return }

  @calls.swap_remove(scene.caller)
  if call.friend is some(friend) and call.answerer != :person(friend) {
    @take_down(scene.caller, friend)
  }

  if scene.stage is :busy(_) { return }
  :person(answerer) = call.answerer else return
  for (needer, helper) in [(scene.caller, answerer), (answerer, scene.caller)] {
    if helper.offers == needer.needs and not @is_helped(needer) {
      @credits[Friendship { needer, helper }] = call.crossed_by else "nobody"
      @take_down(needer, helper)
      @take_down(helper, needer)
    }
  }
}

fn Model.is_after_midnight(self) -> Bool {
  @steps_since_hush is some(steps) and steps >= @hush_length
}

// No call will be from this person or for them, supposing that each ends at its sixth step.
fn Model.will_be_free(self, person: Person, after_steps: Int) -> Bool {
  @calls.all((caller, call) => {
    call.age + after_steps >= 6 or (caller != person and call.answerer != :person(person))
  })
}

fn Model.ready(edit self) {
  steps = @steps_since_hush else return
  var wait = 1
  while not @booked.all((caller, booking) => {
    @will_be_free(caller, wait) and @will_be_free(booking.friend, wait + 2)
  }) {
    wait += 1
  }

  @hush_length = min(@hush_length, steps + wait)
}

// The draw is random, so the model takes the town's pairs, and checks that the rules allow them.
fn Model.book(edit self, drawn: [Booking]) {
  @steps_since_hush = none
  @hush_length = 20
  @booked = Map()
  var people = Set<Person>()
  for Booking { caller, friend, jotting } in drawn {
    number = jotting.number
    expect @credits.has(Friendship { needer: caller, helper: friend })
    expect people.add(caller) and people.add(friend) and "{number}" == @number_of(friend)
    @booked[caller] = Booked { friend, number: "{number}", crossed_by: @moved_by.get("{number}") }
  }

  has_room = @credits.any((pair, _) => not people.has(pair.needer) and not people.has(pair.helper))
  expect drawn.size == 3 or (drawn.size < 3 and not has_room)
}

// Dials the booked calls, and returns whether each caller's booking is kept.
fn Model.strike_midnight(edit self) -> Map<Person, Bool> {
  expect @calls.is_empty() or @hush_length < 6
  expect @booked.all((caller, _) => @will_be_free(caller, 0))
  var kept = Map<Person, Bool>()
  for caller, Booked { friend, number, crossed_by: credit_at_dawn } in @booked {
    crossed_by: Text? = @moved_by.get(number) else credit_at_dawn
    @calls[caller] = Dialed { answerer: @directory[number], friend, crossed_by }
    kept[caller] = @directory[number] == :person(friend)
    if not kept[caller] { @complaints += 1 }
  }

  kept
}

fn Model.tick(edit self, edit town: Town) {
  if edit @steps_since_hush is some(steps) { steps += 1 }
  for _, edit call in @calls { call.age += 1 }
  var midnights_due = if @steps_since_hush == @hush_length { 1 } else { 0 }
  for event in town.tick() {
    match event {
      :call(scene) => @hear(scene)
      :hush => {
        expect @steps_since_hush is none and not @booked.is_empty()
        @steps_since_hush = 0
      }
      :midnight(outcomes) => {
        kept = @strike_midnight()
        expect Map.of(outcomes, it => (it.booking.caller, it.is_kept)) == kept
        midnights_due -= 1
      }
      :morning(_) => {
        expect @booked.is_empty() or (@is_after_midnight() and @calls.is_empty())
        @book(town.waiting_bookings())
      }
      :friendship(_) | :happy_ending => {}
    }
  }

  expect midnights_due == 0 and town.complaints == @complaints
  expect town.exchange.calls.size == @calls.size
  expect not (@is_after_midnight() and @calls.is_empty())
}

// Each of these is helped by the next. With so few, their calls and friendships often overlap.
const regulars: [Person; 5] = [:ida, :bram, :odile, :felix, :greta]

type Regular = Int where 0 <= it <= 3
type Ticks = Int where 1 <= it <= 8

type Move =
  | swap(Swap)
  | undo(is_reversed: Bool)
  | send_to_helper(Regular)
  | listen(Regular)
  | wait(Ticks)
  | wait_for_hush
  | ready

// Makes a move in both, and compares them.
fn Model.play(edit self, edit town: Town, move: Move, operator: Str) {
  match move {
    :swap(swap) => {
      town.swap(swap, operator)
      @swap(swap, operator)
    }
    :undo(is_reversed) => {
      (swap, _) = @history.last() else return
      reversed = Swap { ..swap, one: swap.other, other: swap.one }
      @play(edit town, :swap(if is_reversed { reversed } else { swap }), operator)
    }
    :send_to_helper(at) => {
      for swap in swaps_to_connect(town, town.usual_number(regulars[at]), regulars[at + 1]) {
        @play(edit town, :swap(swap), operator)
      }
    }
    :listen(at) => match town.plug_in(:person(regulars[at])) {
      some(scene) => @hear(scene)
      none => {
        expect @steps_since_hush is not none and not @calls.has(regulars[at])
      }
    }
    :wait(ticks) => for _ in 0..ticks { @tick(edit town) }
    :wait_for_hush => while not @credits.is_empty() and @steps_since_hush is none {
      @tick(edit town)
    }
    :ready => {
      town.cut_hush_short()
      @ready()
    }
  }

  expect town.friendships.all == @credits.keys()
  for pair, credit in @credits { expect town.credit_for(pair) == credit }
}

test "calls, bookings, friendships and credit agree with a plain model" (
  seed: u64,
  moves: List<Move>,
) {
  var town = Town(seed)
  var model = Model(town)
  for at, move in moves { model.play(edit town, move, "Operator{at}") }

  // A night lets everyone act on what the moves have left them.
  for _ in 0..20 { model.play(edit town, :wait(8), "") }
}

// `prompts` says who is listened to before each step, and repeats, so calls run on into the hush.
test "a hush that's cut short among calls agrees with the plain model" (
  seed: u64,
  prompts: List<Regular>,
  pause: Ticks,
  swaps: List<Swap>,
) {
  var town = Town(seed), model = Model(town)
  for at in 0..4 {
    for move in [Move.send_to_helper(at), Move.listen(at), Move.wait(6)] {
      model.play(edit town, move, "Ann")
    }
  }

  for step in 0..300 {
    if not prompts.is_empty() {
      model.play(edit town, :listen(prompts[step % prompts.size]), "")
    }

    if model.steps_since_hush == pause - 1 {
      model.play(edit town, :ready, "")
      for swap in swaps { model.play(edit town, :swap(swap), "Bob") }
    }

    model.play(edit town, :wait(1), "")
  }
}

// ## A hush that's cut short against one that isn't

const booked_people: [Person; 4] = [:bram, :odile, :felix, :greta]

// A call that a listener prompts this many steps before the hush, with the caller's usual number
// sent to one of those four.
data LateCall { caller: Person, answerer: BookedPerson, steps_early: Lead }
type BookedPerson = Int where 0 <= it <= 3
type Lead = Int where 1 <= it <= 3

fn Town.steps_to_hush(self) -> Int {
  var town = self, steps = 1
  while not town.tick().has(:hush) { steps += 1 }
  steps
}

// The hush has just fallen, on the night after Odile helped Bram, and Greta helped Felix.
fn town_hushed_during(seed: u64, calls: [LateCall]) -> Town {
  var town = Town(seed)
  introduce(edit town, :bram, :odile)
  introduce(edit town, :felix, :greta)
  town.tick_until(event => event is :morning(_))
  for steps_left in reverse 1..=town.steps_to_hush() {
    for LateCall { caller, answerer, steps_early } in calls {
      if steps_early != steps_left { continue }
      connect(edit town, town.usual_number(caller), booked_people[answerer])
      _ = town.plug_in(:person(caller))
    }

    _ = town.tick()
  }

  while town.hour is :evening { _ = town.tick() }
  town
}

// Returns the rest of each call that's under way: its scene at every step, by caller.
fn Town.rest_of_calls(self) -> Map<Person, List<Scene>> {
  var town = self
  var rest = Map.of(@exchange.calls, call => (@scene_of(call).caller, List<Scene>()))
  for _ in 0..6 {
    for event in town.tick() {
      :call(scene) = event else continue
      edit scenes = rest.get(scene.caller) else continue
      if not scenes.any(earlier => earlier.stage.is_last()) { scenes.push(scene) }
    }
  }

  rest
}

// `swaps` come after the ready, and may send the booked calls anywhere.
test "an ordinary call ends as it would have if nobody had typed ready" (
  seed: u64,
  calls: List<LateCall>,
  swaps: List<Swap>,
) {
  var town = town_hushed_during(seed, calls)
  while not town.exchange.calls.is_empty() {
    var patient = copy town, hasty = copy town
    hasty.cut_hush_short()
    for swap in swaps {
      patient.swap(swap, "Bob")
      hasty.swap(swap, "Bob")
    }

    expect hasty.rest_of_calls() == patient.rest_of_calls()
    _ = town.tick()
  }
}
