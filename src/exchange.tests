const home = Line { district: 0, street: 0, house: 0 }
const next_door = Line { district: 0, street: 0, house: 1 }
const far_away = Line { district: 2, street: 1, house: 0 }

fn straight_number(line: Line) -> Number { Wiring.straight().number_of(line) }

// Returns the stage of each call after the last of the steps.
fn Exchange.stages_after(edit self, steps: Int) -> List<Stage> {
  for _ in 1..steps { _ = @step() }
  @step().map(call => call.stage)
}

test "a call moves one digit at a time, and frees both lines when it ends" {
  var exchange = Exchange()
  _ = exchange.dial(home, straight_number(far_away))
  expect exchange.stages_after(1) == [:in_district(2)]
  expect exchange.stages_after(1) == [:in_street(2, 1)]
  expect exchange.call_on(far_away) is none
  expect exchange.stages_after(1) == [:talking(far_away, 0)]
  expect exchange.dial(each(home, far_away), straight_number(next_door)) is none
  expect exchange.stages_after(3) == [:talking(far_away, 3)]
  expect exchange.calls.is_empty()
}

test "a swap in the middle of dialing only affects the next call" {
  var exchange = Exchange()
  number = straight_number(far_away)
  _ = exchange.dial(home, number)
  _ = exchange.step()
  exchange.swap(Swap { at: :street(3, 2), one: 1, other: 3 })
  _ = exchange.dial(next_door, number)
  expect exchange.stages_after(3)
    == [:talking(far_away, 1), :talking(Line { ..far_away, house: 2 }, 0)]
}

test "of two calls that arrive together, the older gets through" {
  var exchange = Exchange()
  for caller in [home, next_door] { _ = exchange.dial(caller, straight_number(far_away)) }
  expect exchange.stages_after(3) == [:talking(far_away, 0), :busy(far_away)]
}

test "calling yourself, or someone who is dialing, gets the busy tone" {
  var exchange = Exchange()
  for caller in [home, next_door] { _ = exchange.dial(caller, straight_number(home)) }
  expect exchange.stages_after(3) == [:busy(home), :busy(home)]
}

// The model is a directory from numbers to lines, as text. A swap trades prefixes in it.
type Model { directory: Map<Text, Line>, destinations: Map<Line, Line> = Map() }

fn Model.swap(edit self, swap: Swap) {
  [one, _, other] = "{swap}".words().map(word => Text(word)) else panic("a swap has three words")
  before = copy @directory
  for number, line in before {
    if number.strip_prefix(one) is some(rest) { @directory["{other}{rest}"] = line }
    if number.strip_prefix(other) is some(rest) { @directory["{one}{rest}"] = line }
  }
}

type Action = dial(Line, Number) | swap(Swap) | step

test "calls go where a plain directory said when they were dialed" (actions: List<Action>) {
  var exchange = Exchange(), model = Model { directory: Map() }
  for at in 0..27 {
    line = Line { district: at / 9, street: at / 3 % 3, house: at % 3 }
    model.directory["{line.district + 1}{line.street + 1}{line.house + 1}"] = line
  }

  for action in actions + List.filled(7, Action.step) {
    match action {
      :dial(caller, number) => if exchange.dial(caller, number) is not none {
        model.destinations[caller] = model.directory["{number}"]
      }
      :swap(swap) => {
        exchange.swap(swap)
        model.swap(swap)
      }
      :step => {
        var in_use = Set<Line>()
        for call in exchange.step() {
          expect in_use.add(call.caller)
          if call.stage is :talking(callee, _) { expect in_use.add(callee) }
          if call.stage is :talking(callee, _) | :busy(callee) {
            expect callee == model.destinations[call.caller]
          }
        }
      }
    }
  }

  expect exchange.calls.is_empty()
}
