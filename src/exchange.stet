// The calls that are passing through the exchange. It knows lines and numbers, but not people.
must not panic

import ./wiring { Branch, Line, Number, Swap, Wiring }

// A call takes a step for each digit.
pub const steps_to_dial = 3

// A conversation is four remarks long. The first comes with the last digit, and each of the others
// takes a step.
pub const last_remark = 3
pub type Remark = Int where 0 <= it <= last_remark

pub type Stage =
  | lifted
  | in_district(district: Branch)
  | in_street(district: Branch, street: Branch)
  | talking(callee: Line, remark: Remark)
  | busy(callee: Line)

pub fn Stage.is_last(self) -> Bool {
  claim result == (steps_left(self) == 0)

  self is :busy(_) or (self is :talking(_, remark) and remark == last_remark)
}

// The digits and the remarks that are still to come. A call that's still being dialed will end
// sooner if it gets the busy tone.
pub fn Stage.steps_to_go(self) -> Int {
  claim result == steps_left(self)

  match self {
    :lifted => steps_to_dial + last_remark
    :in_district(_) => steps_to_dial - 1 + last_remark
    :in_street(_, _) => steps_to_dial - 2 + last_remark
    :talking(_, remark) => last_remark - remark
    :busy(_) => 0
  }
}

// `next` is one digit or one remark after `stage`.
pub spec fn follows(next: Stage, stage: Stage) -> Bool {
  match stage {
    :lifted => next is :in_district(_)
    :in_district(_) => next is :in_street(_, _)
    :in_street(_, _) => next is :talking(_, 0) | :busy(_)
    :talking(_, remark) => next is :talking(_, next_remark) and next_remark == remark + 1
    :busy(_) => false
  }
}

// Three digits, and three remarks after the hello. This and the two functions below are for claims
// alone. They spell out their own figures, so that a slip in the constants above can't change both.
pub const longest_call = 6

// The most steps that a call can still take.
pub spec fn steps_left(stage: Stage) -> Int {
  match stage {
    :lifted => 6
    :in_district(_) => 5
    :in_street(_, _) => 4
    :talking(_, remark) => 3 - remark
    :busy(_) => 0
  }
}

// The steps until a call's last digit rings the line, which is all but its last three remarks.
pub spec fn steps_to_ring(stage: Stage) -> Int { steps_left(stage) - 3 }

// A call has its own copy of the wiring, so a swap between two of its digits can't affect it.
pub type Call {
  pub readonly caller: Line,
  pub readonly number: Number,
  pub readonly wiring: Wiring,
  pub readonly stage: Stage = :lifted,
}
  claim is_on_the_way(@stage, @wiring.route(@number))
  // A line can't be both ends of a call.
  claim if @stage is :talking(callee, _) { callee != @caller }

pub spec fn is_on_the_way(stage: Stage, to: Line) -> Bool {
  match stage {
    :lifted => true
    :in_district(district) => district == to.district
    :in_street(district, street) => district == to.district and street == to.street
    :talking(callee, _) | :busy(callee) => callee == to
  }
}

// The caller's line is held from the moment that the receiver is lifted.
pub fn Call.holds(self, line: Line) -> Bool {
  claim if line == @caller { result }
  claim if @stage is :talking(callee, _) and line == callee { result }

  // A call that's only on its way to a line, or finds it busy, doesn't tie it up.
  claim if result and line != @caller { @stage is :talking(callee, _) and line == callee }

  line == @caller or (@stage is :talking(callee, _) and line == callee)
}

// Returns the call one digit or one remark later. `calls` is every call, including this one.
fn Call.advanced(self, calls: [Call]) -> Call {
  proved require calls.has(self) and not @stage.is_last()

  claim follows(result.stage, @stage)

  // The third digit gets through exactly when the line is free.
  claim if @stage is :in_street(_, _) {
    (result.stage is :talking(_, 0)) == not calls.any(call => call.holds(@wiring.route(@number)))
  }

  stage: Stage = match @stage {
    :lifted => :in_district(@wiring.district_for(@number.first))
    :in_district(district) => :in_street(district, @wiring.street_for(district, @number.second))
    :in_street(district, street) => {
      callee = Line { district, street, house: @wiring.house_for(district, street, @number.third) }
      if calls.any(call => call.holds(callee)) { :busy(callee) } else { :talking(callee, 0) }
    }
    :talking(callee, remark) if remark < last_remark => :talking(callee, remark + 1)
    :talking(_, _) | :busy(_) => @stage
  }

  Call { ..self, stage }
}

pub spec fn is_same_call(call: Call, earlier: Call) -> Bool {
  call.caller == earlier.caller and call.number == earlier.number and call.wiring == earlier.wiring
}

pub type Exchange {
  pub readonly wiring: Wiring = Wiring.straight(),
  pub readonly calls: List<Call> = [],  // oldest first
}
  // No line carries two calls at once.
  claim every line: Line { @calls.count(call => call.holds(line)) <= 1 }
  // A call is dropped as soon as it ends, which frees its lines.
  claim every call in @calls { steps_left(call.stage) > 0 }

pub fn Exchange.new() -> Exchange { Exchange {} }

pub fn Exchange.call_on(self, line: Line) -> Call? { @calls.first_where(call => call.holds(line)) }

// Returns none if the caller's line is in use.
pub fn Exchange.dial(edit self, caller: Line, number: Number) -> Call? {
  claim (result is none) == (old @calls).any(call => call.holds(caller))
  claim if result is some(call) {
    call.caller == caller and call.number == number and call.wiring == old @wiring
  }

  claim @calls == if result is some(call) { old @calls + [call] } else { old @calls }
  claim @wiring == old @wiring

  if @calls.any(call => call.holds(caller)) { return none }
  call = Call { caller, number, wiring: @wiring }
  @calls.push(call)
  call
}

pub fn Exchange.swap(edit self, swap: Swap) {
  claim @calls == old @calls
  claim every number: Number {
    @wiring.route(number) == (old @wiring).route(wiring.counterpart(number, swap))
  }

  @wiring.swap(swap)
}

// Moves every call on, and returns them all, including those that have just ended. If two reach a
// free line at the same step, the older one gets it.
pub fn Exchange.step(edit self) -> List<Call> {
  claim result.size == old @calls.size
  claim every at in 0..result.size { is_same_call(result[at], (old @calls)[at]) }

  // Each call moves on by exactly one digit or remark, and so comes nearer to its end.
  claim every at in 0..result.size { follows(result[at].stage, (old @calls)[at].stage) }
  claim every at in 0..result.size {
    steps_left(result[at].stage) < steps_left((old @calls)[at].stage)
  }

  // One that isn't over is just one step nearer.
  claim every call in @calls {
    any earlier in old @calls {
      is_same_call(call, earlier) and steps_left(call.stage) == steps_left(earlier.stage) - 1
    }
  }

  // A third digit gets the busy tone exactly when the line was in use, or an older call has just
  // taken it.
  claim every at in 0..result.size { is_busy_if_taken(result, old @calls, at) }
  claim every at in 0..result.size {
    if has_clear_way((old @calls)[at], old @calls) { result[at].stage is not :busy(_) }
  }

  claim every line: Line { result.count(call => call.holds(line)) <= 1 }
  claim @calls == result.filter(call => not call.stage.is_last())
  claim @wiring == old @wiring

  for at in 0..@calls.size {
    invariant every other in 0..@calls.size { is_same_call(@calls[other], (old @calls)[other]) }
    invariant every other in 0..at { follows(@calls[other].stage, (old @calls)[other].stage) }
    invariant every other in 0..at { is_busy_if_taken(@calls, old @calls, other) }
    invariant every other in at..@calls.size { @calls[other] == (old @calls)[other] }
    invariant every line: Line { @calls.count(call => call.holds(line)) <= 1 }

    @calls[at] = @calls[at].advanced(@calls)
  }

  calls = copy @calls
  @calls = calls.filter(call => not call.stage.is_last())
  calls
}

// Any of these calls that comes from the line that this one is going to, and any other that's going
// there, will be over before this one's last digit.
pub spec fn has_clear_way(call: Call, calls: [Call]) -> Bool {
  line = call.wiring.route(call.number)
  every other in calls {
    if other.caller == line
        or (other.caller != call.caller and other.wiring.route(other.number) == line) {
      steps_left(other.stage) < steps_to_ring(call.stage)
    }
  }
}

// `before` and `after` are the calls on either side of one step, and `at` picks one of them.
spec fn is_busy_if_taken(after: [Call], before: [Call], at: Int) -> Bool {
  if not (0 <= at < before.size == after.size) { return false }
  if before[at].stage is not :in_street(_, _) { return true }
  line = before[at].wiring.route(before[at].number)
  was_in_use = any call in before { call.holds(line) }
  is_just_taken = any older in 0..at { after[older].holds(line) }
  (after[at].stage is :busy(_)) == (was_in_use or is_just_taken)
}

// Whatever calls are under way, six steps end them all.
pub fn six_steps_are_enough(busy: Exchange) -> Bool {
  claim result

  var exchange = busy
  for steps in 0..longest_call {
    invariant every call in exchange.calls { steps_left(call.stage) <= longest_call - steps }

    _ = exchange.step()
  }

  exchange.calls.is_empty()
}
