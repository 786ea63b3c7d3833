import ../helpers { connect, introduce }

// ## The end of the evening

// `prompts` says who is listened to before each step, and repeats, so the lines may never be quiet.
test "morning or the hush comes soon after everyone has finished a call, and never before" (
  seed: u64,
  swaps: List<Swap>,
  prompts: List<List<Person>>,
) {
  var town = Town(seed), finished = Set<Person>(), steps_waited = 0, mornings = 0
  var hushed_at: Int? = none
  for swap in swaps { town.swap(swap, "Ann") }

  for step in 0..300 {
    if not prompts.is_empty() {
      for person in prompts[step % prompts.size] { _ = town.plug_in(:person(person)) }
    }

    for event in town.step() {
      if event is :call(scene) and scene.stage.is_last() { finished.add(scene.caller) }
      if event is :hush {
        expect finished.size == 24 and hushed_at is none
        hushed_at = step
      }

      if event is :morning(_) {
        expect finished.size == 24
        finished = Set()
        hushed_at = none
        mornings += 1
      }
    }

    steps_waited = if finished.size == 24 and hushed_at is none { steps_waited + 1 } else { 0 }
    expect steps_waited < 5
    if hushed_at is some(start) { expect step - start < 20 + 6 }
  }

  expect mornings >= 2
}

// Bram has booked a call to Odile. The next step ends `last`'s call, and brings the hush.
fn town_before_hush(last: Person) -> Town {
  var town = Town(1)
  introduce(edit town, :bram, :odile)
  town.step_until(event => event is :morning(_))
  town.yet_to_call.sort_by(person => person == last)
  town.step_until(event => event is :call(scene) and scene.caller == last)
  for _ in 0..5 { _ = town.step() }
  town
}

test "calls that are under way at a full hush finish before midnight" {
  var town = town_before_hush(last: :nell)
  for person in Person.all { _ = town.plug_in(:person(person)) }
  expect town.step().has(:hush) and town.exchange.calls.size == 22

  town.step_until(event => event is :midnight(_))
  for _ in 0..3 { _ = town.step() }
  expect town.call_with(:person(:odile))?.caller == :bram and town.complaints == 0
}

// ## Cutting the hush short

// The hush has just fallen, with the first digit of this call dialed, and the booking well wired.
fn town_hushed_during_call(caller: Person, answerer: Person) -> Town {
  var town = town_before_hush(last: :jasper)
  connect(edit town, town.usual_number(caller), answerer)
  expect town.plug_in(:person(caller))?.answerer == :person(answerer)
  connect(edit town, town.bookings[0].number(), :odile)
  expect town.step().has(:hush)
  town
}

test "an early midnight waits just as long as a call is in the booked call's way" {
  (caller, answerer, steps) = each(
    (Person.ida, Person.ned, 1),
    (Person.bram, Person.ned, 5),
    (Person.bram, Person.odile, 5),
    (Person.odile, Person.ned, 3),
    (Person.ida, Person.odile, 3),
    (Person.ida, Person.bram, 5),
  )
  var town = town_hushed_during_call(caller, answerer)
  town.cut_hush_short()
  expect town.hour == :hush(steps)

  for _ in 0..steps + 3 { _ = town.step() }
  expect town.call_with(:person(:odile))?.caller == :bram and town.complaints == 0
}

test "a booked caller who has answered a call finishes it before an early midnight" {
  var town = town_hushed_during_call(:ida, :bram)
  for _ in 0..2 { _ = town.step() }
  town.cut_hush_short()
  expect town.hour == :hush(3)
  town.step_until(event => event is :midnight(_))
  expect town.friendships.helper_of(:ida) == :bram
}

test "a call carries on through an early midnight, and the morning waits for it" {
  var town = town_hushed_during_call(:nell, :rosa)
  connect(edit town, town.bookings[0].number(), :rosa)
  town.cut_hush_short()
  town.step_until(event => event is :call(scene) and scene.stage is :busy(_))
  expect town.hour is :after_midnight and town.complaints == 1

  events = town.step()
  expect events.has(:friendship(Friendship { needer: :nell, helper: :rosa }))
  expect events.has(:morning(2))
}

test "once a call in the way has got the busy tone, the hush can be cut shorter still" {
  var town = town_hushed_during_call(:bram, :bram)
  town.cut_hush_short()
  for _ in 0..2 { _ = town.step() }
  expect town.hour == :hush(3)
  town.cut_hush_short()
  expect town.hour == :hush(1)
}

// ## A hush that's cut short against one that isn't

const booked_people: [Person; 4] = [:bram, :odile, :felix, :greta]

// A call that a listener prompts this many steps before the hush, with the caller's usual number
// sent to one of those four.
data LateCall { caller: Person, answerer: BookedPerson, steps_early: Lead }
type BookedPerson = Int where 0 <= it <= 3
type Lead = Int where 1 <= it <= 3

fn Town.steps_to_hush(self) -> Int {
  var town = self, steps = 1
  while not town.step().has(:hush) { steps += 1 }
  steps
}

// The hush has just fallen, on the night after Odile helped Bram, and Greta helped Felix.
fn town_hushed_during(seed: u64, calls: [LateCall]) -> Town {
  var town = Town(seed)
  introduce(edit town, :bram, :odile)
  introduce(edit town, :felix, :greta)
  town.step_until(event => event is :morning(_))
  for steps_left in reverse 1..=town.steps_to_hush() {
    for LateCall { caller, answerer, steps_early } in calls {
      if steps_early != steps_left { continue }
      connect(edit town, town.usual_number(caller), booked_people[answerer])
      _ = town.plug_in(:person(caller))
    }

    _ = town.step()
  }

  while town.hour is :evening { _ = town.step() }
  town
}

// Returns the rest of each call that's under way: its scene at every step, by caller.
fn Town.rest_of_calls(self) -> Map<Person, List<Scene>> {
  var town = self
  var rest = Map.of(@exchange.calls, call => (@scene_of(call).caller, List<Scene>()))
  for _ in 0..6 {
    for event in town.step() {
      :call(scene) = event else continue
      edit scenes = rest.get(scene.caller) else continue
      if not scenes.any(earlier => earlier.stage.is_last()) { scenes.push(scene) }
    }
  }

  rest
}

// `swaps` come after the ready, and may send the booked calls anywhere.
test "an ordinary call ends as it would have if nobody had typed ready" (
  seed: u64,
  calls: List<LateCall>,
  swaps: List<Swap>,
) {
  var town = town_hushed_during(seed, calls)
  while not town.exchange.calls.is_empty() {
    var patient = copy town, hasty = copy town
    hasty.cut_hush_short()
    for swap in swaps {
      patient.swap(swap, "Bob")
      hasty.swap(swap, "Bob")
    }

    expect hasty.rest_of_calls() == patient.rest_of_calls()
    _ = town.step()
  }
}
