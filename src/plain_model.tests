// Plays the town against a slow, plain model of the rules in README.md and NOTES.md.
import ./bookings { Booking }
import ./cast { Person, Subscriber }
import ./friendships { Friendship }
import ./helpers { swaps_to_connect }
import ./town { Scene, Town }
import ./wiring { Swap }

// ## The model

data Dialed { answerer: Subscriber, friend: Person?, crossed_by: Text?, age: Int = 0 }
data Booked { friend: Person, number: Text, crossed_by: Text? }

// Numbers are text here, and there are no lines or switches.
type Model {
  printed: Map<Text, Subscriber>,
  directory: Map<Text, Subscriber>,
  moved_by: Map<Text, Text> = Map(),
  history: List<(Swap, Map<Text, Text>)> = [],  // each swap, and the credit just before it
  taken_down: Map<(Person, Person), (Text, Text?)> = Map(),  // a number, and its credit then
  calls: Map<Person, Dialed> = Map(),
  credits: Map<Friendship, Text> = Map(),  // oldest first
  booked: Map<Person, Booked> = Map(),     // by caller
  steps_since_hush: Int? = none,
  hush_length: Int = 20,
  complaints: Int = 0,
}

fn Model.new(town: Town) -> Model {
  printed = Map.of(wiring.all_numbers, number => ("{number}", town.reached_by(number)))
  Model { printed, directory: printed }
}

fn Model.swap(edit self, swap: Swap, operator: Str) {
  [one, _, other] = "{swap}".words().map(word => Text(word)) else panic("a swap has three words")
  before = copy @directory
  for number, subscriber in before {
    if number.strip_prefix(one) is some(rest) { @directory["{other}{rest}"] = subscriber }
    if number.strip_prefix(other) is some(rest) { @directory["{one}{rest}"] = subscriber }
  }

  @history.push((swap, @moved_by))
  if @history.last_items(2) is [(previous, credit), _]
      and ("{previous}" == "{one} and {other}" or "{previous}" == "{other} and {one}") {
    @moved_by = credit
    return
  }

  for number, subscriber in before {
    if @directory[number] != subscriber { @moved_by[number] = operator }
  }
}

fn Model.is_helped(self, person: Person) -> Bool {
  @credits.any((pair, _) => pair.needer == person)
}

fn Model.number_of(self, person: Person) -> Text {
  for number, subscriber in @directory {
    if subscriber == :person(person) { return number }
  }

  panic("everyone has a number")
}

fn Model.take_down(edit self, person: Person, friend: Person) {
  number = @number_of(friend)
  @taken_down[(person, friend)] = (number, @moved_by.get(number))
}

fn Model.dial(edit self, scene: Scene) {
  expect @steps_since_hush is none

  number = "{scene.number}"
  friend: Person? = if scene.errand is :chat(person) { person } else { none }
  expect (friend is not none) == @is_helped(scene.caller)
  var crossed_by: Text? = @moved_by.get(number)
  if friend is some(person) {
    (taken_down, credit_then) = @taken_down[(scene.caller, person)]
    expect taken_down == number
    if crossed_by is none { crossed_by = credit_then }
  } else {
    expect @printed[number] == cast.usually_rings(scene.caller)
  }

  @calls[scene.caller] = Dialed { answerer: @directory[number], friend, crossed_by }
}

fn Model.hear(edit self, scene: Scene) {
  if not @calls.has(scene.caller) { @dial(scene) }
  call = copy @calls[scene.caller]
  expect scene.answerer == call.answerer
  expect scene.credit_when_dialed == call.crossed_by
  if @is_after_midnight() and scene.stage is :busy(_) {
    expect @booked.all((_, booking) => call.answerer != :person(booking.friend))
  }

  if scene.stage is not :busy(_) | :talking(_, 3) { return }

  @calls.swap_remove(scene.caller)
  if call.friend is some(friend) and call.answerer != :person(friend) {
    @take_down(scene.caller, friend)
  }

  if scene.stage is :busy(_) { return }
  :person(answerer) = call.answerer else return
  for (needer, helper) in [(scene.caller, answerer), (answerer, scene.caller)] {
    if helper.offers == needer.needs and not @is_helped(needer) {
      @credits[Friendship { needer, helper }] = call.crossed_by else "nobody"
      @take_down(needer, helper)
      @take_down(helper, needer)
    }
  }
}

fn Model.is_after_midnight(self) -> Bool {
  @steps_since_hush is some(steps) and steps >= @hush_length
}

// No call will be from this person or for them, supposing that each ends at its sixth step.
fn Model.will_be_free(self, person: Person, after_steps: Int) -> Bool {
  @calls.all((caller, call) => {
    call.age + after_steps >= 6 or (caller != person and call.answerer != :person(person))
  })
}

// A booked call rings at the third step after midnight, so the friend can talk for two more.
fn Model.ready(edit self) {
  steps = @steps_since_hush else return
  var wait = 1
  while not @booked.all((caller, booking) => {
    @will_be_free(caller, wait) and @will_be_free(booking.friend, wait + 2)
  }) {
    wait += 1
  }

  @hush_length = min(@hush_length, steps + wait)
}

// The draw is random, so the model takes the town's pairs, and checks that the rules allow them.
fn Model.book(edit self, drawn: [Booking]) {
  @steps_since_hush = none
  @hush_length = 20
  @booked = Map()
  var people = Set<Person>()
  for Booking { caller, friend, jotting } in drawn {
    number = jotting.number
    expect @credits.has(Friendship { needer: caller, helper: friend })
    expect people.add(caller) and people.add(friend) and "{number}" == @number_of(friend)
    @booked[caller] = Booked { friend, number: "{number}", crossed_by: @moved_by.get("{number}") }
  }

  has_room = @credits.any((pair, _) => not people.has(pair.needer) and not people.has(pair.helper))
  expect drawn.size == 3 or (drawn.size < 3 and not has_room)
}

// Dials the booked calls, and returns whether each caller's booking is kept.
fn Model.strike_midnight(edit self) -> Map<Person, Bool> {
  expect @calls.is_empty() or @hush_length < 6
  expect @booked.all((caller, _) => @will_be_free(caller, 0))
  var kept = Map<Person, Bool>()
  for caller, Booked { friend, number, crossed_by: credit_at_dawn } in @booked {
    crossed_by: Text? = @moved_by.get(number) else credit_at_dawn
    @calls[caller] = Dialed { answerer: @directory[number], friend, crossed_by }
    kept[caller] = @directory[number] == :person(friend)
    if not kept[caller] { @complaints += 1 }
  }

  kept
}

fn Model.step(edit self, edit town: Town) {
  if edit @steps_since_hush is some(steps) { steps += 1 }
  for _, edit call in @calls { call.age += 1 }
  var midnights_due = if @steps_since_hush == @hush_length { 1 } else { 0 }
  for event in town.step() {
    match event {
      :call(scene) => @hear(scene)
      :hush => {
        expect @steps_since_hush is none and not @booked.is_empty()
        @steps_since_hush = 0
      }
      :midnight(outcomes) => {
        kept = @strike_midnight()
        expect Map.of(outcomes, it => (it.booking.caller, it.is_kept)) == kept
        midnights_due -= 1
      }
      :morning(_) => {
        expect @booked.is_empty() or (@is_after_midnight() and @calls.is_empty())
        @book(town.waiting_bookings())
      }
      :friendship(_) | :happy_ending => {}
    }
  }

  expect midnights_due == 0 and town.complaints == @complaints
  expect town.exchange.calls.size == @calls.size
  expect not (@is_after_midnight() and @calls.is_empty())
}

// ## Playing both

// Each of these is helped by the next. With so few, their calls and friendships often overlap.
const regulars: [Person; 5] = [:ida, :bram, :odile, :felix, :greta]

type Regular = Int where 0 <= it <= 3
type Steps = Int where 1 <= it <= 8

type Move =
  | swap(Swap)
  | undo(is_reversed: Bool)
  | send_to_helper(Regular)
  | listen(Regular)
  | wait(Steps)
  | wait_for_hush
  | ready

// Makes a move in both, and compares them.
fn Model.play(edit self, edit town: Town, move: Move, operator: Str) {
  match move {
    :swap(swap) => {
      town.swap(swap, operator)
      @swap(swap, operator)
    }
    :undo(is_reversed) => {
      (swap, _) = @history.last() else return
      reversed = Swap { ..swap, one: swap.other, other: swap.one }
      @play(edit town, :swap(if is_reversed { reversed } else { swap }), operator)
    }
    :send_to_helper(at) => {
      for swap in swaps_to_connect(town, town.usual_number(regulars[at]), regulars[at + 1]) {
        @play(edit town, :swap(swap), operator)
      }
    }
    :listen(at) => match town.plug_in(:person(regulars[at])) {
      some(scene) => @hear(scene)
      none => {
        expect @steps_since_hush is not none and not @calls.has(regulars[at])
      }
    }
    :wait(steps) => for _ in 0..steps { @step(edit town) }
    :wait_for_hush => while not @credits.is_empty() and @steps_since_hush is none {
      @step(edit town)
    }
    :ready => {
      town.cut_hush_short()
      @ready()
    }
  }

  expect town.friendships.all == @credits.keys()
  for pair, credit in @credits { expect town.credit_for(pair) == credit }
}

test "calls, bookings, friendships and credit agree with a plain model" (
  seed: u64,
  moves: List<Move>,
) {
  var town = Town(seed)
  var model = Model(town)
  for at, move in moves { model.play(edit town, move, "Operator{at}") }

  // A night lets everyone act on what the moves have left them.
  for _ in 0..20 { model.play(edit town, :wait(8), "") }
}

// `prompts` says who is listened to before each step, and repeats, so calls run on into the hush.
test "a hush that's cut short among calls agrees with the plain model" (
  seed: u64,
  prompts: List<Regular>,
  pause: Steps,
  swaps: List<Swap>,
) {
  var town = Town(seed), model = Model(town)
  for at in 0..4 {
    for move in [Move.send_to_helper(at), Move.listen(at), Move.wait(6)] {
      model.play(edit town, move, "Ann")
    }
  }

  for step in 0..300 {
    if not prompts.is_empty() {
      model.play(edit town, :listen(prompts[step % prompts.size]), "")
    }

    if model.steps_since_hush == pause - 1 {
      model.play(edit town, :ready, "")
      for swap in swaps { model.play(edit town, :swap(swap), "Bob") }
    }

    model.play(edit town, :wait(1), "")
  }
}
