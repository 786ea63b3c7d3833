// The passing of a night: the evening, the hush, midnight and dawn.
part of town

const ticks_between_calls = 5
pub const hush_steps = 20

// Only a night with bookings gets past the evening, which is when ordinary calls begin.
pub type Hour = evening | hush(steps_left: Countdown) | after_midnight
pub type Countdown = Int where 1 <= it <= hush_steps

fn Hour.a_step_later(self) -> Hour {
  :hush(steps_left) = self else return self
  if steps_left == 1 { :after_midnight } else { :hush(steps_left - 1) }
}

pub fn Town.tick(edit self) -> List<Event> {
  claim every event in result { is_up_to_date(event, @exchange.calls, @homes) }
  claim every call in old @exchange.calls {
    any event in result { moves_on(event, call, @homes) }
  }

  // New friends are the two ends of a conversation that has just finished.
  claim every pair in @friendships.all {
    (old @friendships.all).has(pair)
      or any call in old @exchange.calls { is_made_by(pair, call, @homes) }
  }

  // Whenever a conversation finishes, a need that one end can meet for the other is met.
  claim every call in old @exchange.calls { has_met_needs(call, @homes, @friendships) }

  // Friendships never end.
  claim (old @friendships.all).is_prefix_of(@friendships.all)

  // Just the new ones are announced.
  claim every pair: Friendship {
    result.has(:friendship(pair))
      == (@friendships.all.has(pair) and not (old @friendships.all).has(pair))
  }

  // The hush counts down to midnight, unless the town is finished first.
  claim if old @hour is :hush(steps_left) and not @is_happy() {
    if steps_left == 1 {
      @hour is :after_midnight
    } else {
      @hour is :hush(next) and next == steps_left - 1
    }
  }

  // Midnight is announced once, as the hush runs out, and there's no other hush before the morning.
  claim result.count(event => event is :midnight(_))
    == if old @hour is :hush(1) and not @is_happy() { 1 } else { 0 }

  claim if old @hour is :after_midnight {
    @hour is :after_midnight or result.has(:morning(old @night))
  }

  // At midnight, each booked call is dialed, and goes where its number then leads.
  claim if old @hour is :hush(1) and not @is_happy() {
    every booking in old @bookings {
      any event in result { dials(event, booking, (old self).reached_by(booking.number)) }
    }
  }

  // Each that doesn't lead to its friend is one complaint, and nothing else ever is.
  claim @complaints
    == if old @hour is :hush(1) and not @is_happy() {
      (old @complaints).saturating_add((old self).count_broken())
    } else {
      old @complaints
    }

  // No call to a booked friend then gets the busy tone, and the morning waits for them all to end.
  claim if old @hour is :after_midnight {
    every event in result { not finds_friend_busy(event, old @bookings) }
  }

  claim if old @hour is :after_midnight and @hour is not :after_midnight {
    every call in @exchange.calls { call.stage is :lifted }
  }

  // Bookings change only at dawn, when their numbers reach the friends, or when they lapse.
  claim if result.has(:morning(old @night)) {
    keeps_all(@exchange.wiring, @bookings, @homes)
  } else {
    @bookings == old @bookings or (@is_happy() and @bookings.is_empty())
  }

  claim if @is_happy() { @waiting_bookings().is_empty() and @hour is not :hush(_) }

  hour_before = @hour
  events = @move_calls()

  // Once the last trouble is mended, waiting bookings lapse and any hush ends.
  if @is_happy() and hour_before is not :after_midnight {
    @hour = :evening
    @bookings.clear()
  } else if hour_before is :hush(1) {
    return events + @strike_midnight()
  }

  events + @keep_time()
}

// Counts down to whatever comes next: an ordinary call, the hush or the morning.
fn Town.keep_time(edit self) -> List<Event> {
  claim @friendships == old @friendships and (old @exchange.calls).is_prefix_of(@exchange.calls)
  claim every event in result { is_up_to_date(event, @exchange.calls, @homes) }
  claim every event in result {
    event is not :friendship(_) | :midnight(_)
      and (if event is :call(scene) { scene.stage is :lifted })
  }

  claim if result.has(:morning(old @night)) {
    keeps_all(@exchange.wiring, @bookings, @homes)
  } else {
    @bookings == old @bookings
  }

  var events = List<Event>()
  match @hour {
    :evening => {
      if @ticks_to_next_call > 0 {
        @ticks_to_next_call -= 1
        return []
      }

      if @yet_to_call.is_empty() {
        if not @bookings.is_empty() {
          @hour = :hush(hush_steps)
          return [:hush]
        }

        events.push(@dawn())
      }
    }
    :hush(_) => return []
    :after_midnight => {
      if not @exchange.calls.is_empty() { return [] }
      events.push(@dawn())
    }
  }

  if @yet_to_call.first_where(person => @call_with(:person(person)) is none) is some(caller) {
    events.push(:call(@start_call(caller)))
    @ticks_to_next_call = ticks_between_calls - 1
  }

  events
}

// Begins the next night, and returns the news that this one is over.
fn Town.dawn(edit self) -> Event {
  morning = Event.morning(@night)
  @night = @night.saturating_add(1)
  @hour = :evening
  @yet_to_call = everyone_shuffled(edit @rng)
  pairs: List<Friendship> = if @is_happy() {
    []
  } else {
    bookings.draw(@friendships.all, edit @rng)
  }

  @bookings = pairs.map(pair => @booking_for(pair))

  // The wiring as it stands is the one that keeps them all.
  prove keeps_all(@exchange.wiring, @bookings, @homes)
  morning
}

fn everyone_shuffled(edit rng: random.Rng) -> List<Person> {
  rng.sample(Person.all, Person.all.size)
}

pub fn Town.people_yet_to_call(self) -> Int { @yet_to_call.size }

// Brings midnight to the first step at which ordinary and booked calls can't spoil each other.
pub fn Town.cut_hush_short(edit self) {
  // Only the count changes, and outside the hush, nothing does.
  claim identical(self, Town { ..old self, hour: @hour })
  claim if old @hour is not :hush(_) { identical(self, old self) }

  // Midnight is never put off, and is at most six steps away.
  claim if old @hour is :hush(before) { @hour is :hush(after) and after <= min(before, 6) }

  // No earlier step would do,
  claim if @hour is :hush(after) {
    every sooner in 1..after {
      any call in @exchange.calls { not clears_in_time(call, sooner, @bookings, @homes) }
    }
  }

  // and it's the very next one, unless a call is to or from someone in a booking.
  claim if old @hour is :hush(_) {
    @hour is :hush(1) or any call in @exchange.calls {
      @is_booked(call.caller) or @is_booked(call.wiring.route(call.number))
    }
  }

  :hush(steps_left) = @hour else return
  for steps in 1..steps_left {
    if not @exchange.calls.any(call => @is_in_the_way(call, steps)) {
      @hour = :hush(steps)
      return
    }
  }
}
