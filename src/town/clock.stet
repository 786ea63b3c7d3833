// The passing of a night: the evening, the hush, midnight and dawn.
part of town

const steps_between_calls = 5
pub const hush_steps = 20

// Only a night with bookings gets past the evening, which is when ordinary calls begin.
pub type Hour = evening | hush(steps_left: Countdown) | after_midnight
pub type Countdown = Int where 1 <= it <= hush_steps

// Takes one step: the calls move on, and then the night does. Returns what has happened, in order.
pub fn Town.step(edit self) -> List<Event> {
  claim shows_every_call_moving_on(old self, self, result)
  claim makes_just_the_due_friendships(old self, self, result)
  claim counts_down_to_one_midnight(old self, self, result)
  claim settles_bookings_at_midnight(old self, self, result)
  claim lets_booked_calls_finish(old self, self, result)
  claim books_only_at_dawn(old self, self, result)
  claim if @is_happy() { @waiting_bookings().is_empty() and @hour is not :hush(_) }

  events = @move_calls()
  events + @keep_time()
}

// Moves the night on by a step, after the calls have moved.
fn Town.keep_time(edit self) -> List<Event> {
  proved require if @hour is :hush(steps_left) { @is_clear_after(steps_left - 1) }

  claim only_begins_calls(old self, self, result)
  claim counts_down_to_one_midnight(old self, self, result)
  claim settles_bookings_at_midnight(old self, self, result)
  claim lets_booked_calls_finish(old self, self, result)
  claim books_only_at_dawn(old self, self, result)
  claim if @is_happy() { @waiting_bookings().is_empty() and @hour is not :hush(_) }

  // Once the last trouble is mended, waiting bookings lapse and any hush ends.
  if @is_happy() and @hour is not :after_midnight {
    @hour = :evening
    @bookings.clear()
  }

  match @hour {
    :evening => @pass_evening()
    :hush(1) => {
      @hour = :after_midnight
      @strike_midnight()
    }
    :hush(steps_left) => {
      @hour = :hush(steps_left - 1)
      []
    }
    :after_midnight => if @exchange.calls.is_empty() { @dawn() } else { [] }
  }
}

// Someone dials every few steps. Once everyone has finished a call, the hush falls instead, or the
// dawn comes if nothing is booked.
fn Town.pass_evening(edit self) -> List<Event> {
  proved require @hour is :evening

  claim only_begins_calls(old self, self, result) and books_only_at_dawn(old self, self, result)
  claim every event in result { event is not :midnight(_) }

  if @steps_to_next_call > 0 {
    @steps_to_next_call -= 1
    return []
  }

  if not @yet_to_call.is_empty() { return @start_next_call() }
  if @bookings.is_empty() { return @dawn() }
  @hour = :hush(hush_steps)
  [:hush]
}

// If everyone who has yet to call is on the telephone, the next step tries again.
fn Town.start_next_call(edit self) -> List<Event> {
  proved require @hour is :evening

  claim only_begins_calls(old self, self, result) and every event in result { event is :call(_) }

  caller = @yet_to_call.first_where(person => @call_with(:person(person)) is none) else return []
  @steps_to_next_call = steps_between_calls - 1
  [:call(@start_call(caller))]
}

// Announces that this night is over, and begins the next.
fn Town.dawn(edit self) -> List<Event> {
  claim only_begins_calls(old self, self, result) and books_only_at_dawn(old self, self, result)
  claim result.has(:morning(old @night)) and every event in result { event is not :midnight(_) }
  claim if (old @exchange.calls).is_empty() {
    every call in @exchange.calls { call.stage is :lifted }
  }

  morning: List<Event> = [:morning(@night)]
  @night = @night.saturating_add(1)
  @hour = :evening
  @yet_to_call = everyone_shuffled(edit @rng)
  @take_bookings()
  morning + @start_next_call()
}

fn everyone_shuffled(edit rng: random.Rng) -> List<Person> {
  rng.sample(Person.all, Person.all.size)
}

pub fn Town.people_yet_to_call(self) -> Int { @yet_to_call.size }

// ## Cutting the hush short

// Brings midnight to the first step at which ordinary and booked calls can't spoil each other.
pub fn Town.cut_hush_short(edit self) {
  // Only the count changes, and outside the hush, nothing does.
  claim identical(self, Town { ..old self, hour: @hour })
  claim if old @hour is not :hush(_) { identical(self, old self) }

  // Midnight is never put off, and is no further away than the longest call takes.
  claim if old @hour is :hush(before) {
    @hour is :hush(after) and after <= min(before, exchange.longest_call)
  }

  // No earlier step would do,
  claim if @hour is :hush(after) {
    every sooner in 1..after {
      any call in @exchange.calls { not clears_in_time(call, sooner, @bookings, @homes) }
    }
  }

  // and it's the very next one, unless a call is to or from someone in a booking.
  claim if old @hour is :hush(_) {
    @hour is :hush(1) or any call in @exchange.calls {
      @is_booked(call.caller) or @is_booked(call.wiring.route(call.number))
    }
  }

  :hush(steps_left) = @hour else return
  for steps in 1..steps_left {
    if not @exchange.calls.any(call => @is_in_the_way(call, steps)) {
      @hour = :hush(steps)
      return
    }
  }
}

// ## What a step does to the clock

// Midnight strikes in the step that the hush runs out, unless that step finishes the town.
spec fn strikes_midnight(before: Town, after: Town) -> Bool {
  before.hour is :hush(1) and not after.is_happy()
}

spec fn counts_down_to_one_midnight(before: Town, after: Town, events: [Event]) -> Bool {
  // The hush counts down to midnight, unless the town is finished first.
  counts_down = if before.hour is :hush(steps_left) and not after.is_happy() {
    if steps_left == 1 {
      after.hour is :after_midnight
    } else {
      after.hour is :hush(next) and next == steps_left - 1
    }
  }

  // Midnight is announced once, and there's no other hush before the morning.
  is_announced_once = events.count(event => event is :midnight(_))
    == if strikes_midnight(before, after) { 1 } else { 0 }
  waits_for_morning = if before.hour is :after_midnight {
    after.hour is :after_midnight or events.has(:morning(before.night))
  }

  counts_down and is_announced_once and waits_for_morning
}
