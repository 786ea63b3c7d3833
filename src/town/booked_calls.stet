// The calls that are booked at dawn and dialed at midnight, and how others are kept out of their
// way.
part of town

pub fn Town.waiting_bookings(self) -> [Booking] {
  if @hour is :after_midnight { [] } else { @bookings }
}

fn Town.booking_for(self, pair: Friendship) -> Booking {
  number = @number_of(pair.helper)
  crossed_by: Text? = @number_credits.get(number)
  Booking { caller: pair.needer, friend: pair.helper, number, crossed_by }
}

spec fn keeps_all(layout: Wiring, booked: [Booking], homes: Homes) -> Bool {
  every booking in booked {
    homes.subscriber_on(layout.route(booking.number)) == :person(booking.friend)
  }
}

// ## Midnight

// Judges every booking by the wiring as it stands, and dials them all.
fn Town.strike_midnight(edit self) -> List<Event> {
  proved require @hour is :after_midnight
  proved require every call in @exchange.calls { clears_in_time(call, 0, @bookings, @homes) }

  claim (old @exchange.calls).is_prefix_of(@exchange.calls)
  claim @friendships == old @friendships and @bookings == old @bookings
  claim @hour is :after_midnight and result.count(event => event is :midnight(_)) == 1
  claim @complaints == (old @complaints).saturating_add((old self).count_broken())
  claim every event in result { is_up_to_date(event, @exchange.calls, @homes) }
  claim every event in result {
    event is :midnight(_) or (event is :call(scene) and scene.stage is :lifted)
  }

  claim every booking in old @bookings {
    any event in result { dials(event, booking, (old self).reached_by(booking.number)) }
  }

  outcomes = @bookings.map(booking => Outcome { booking, is_kept: @keeps(booking) })
  @complaints = @complaints.saturating_add(outcomes.count(outcome => not outcome.is_kept))

  var events: List<Event> = [:midnight(outcomes)]
  for at, booking in copy @bookings {
    invariant @homes == old @homes and @exchange.wiring == old @exchange.wiring
    invariant @friendships == old @friendships and @bookings == old @bookings
    invariant @hour is :after_midnight and events.count(event => event is :midnight(_)) == 1
    invariant @complaints == (old @complaints).saturating_add((old self).count_broken())
    invariant every event in events { is_up_to_date(event, @exchange.calls, @homes) }
    invariant every event in events {
      event is :midnight(_) or (event is :call(scene) and scene.stage is :lifted)
    }

    invariant every done in @bookings[..at] {
      any event in events { dials(event, done, (old self).reached_by(done.number)) }
    }

    invariant (old @exchange.calls).is_prefix_of(@exchange.calls)
    invariant every call in @exchange.calls {
      clears_in_time(call, 0, @bookings, @homes) or any done in 0..at {
        @homes.subscriber_on(call.caller) == :person(@bookings[done].caller)
          and call.number == @bookings[done].number
          and call.wiring == @exchange.wiring
          and call.stage is :lifted
      }
    }

    jotting = Jotting { number: booking.number, crossed_by: booking.crossed_by }
    events.push(:call(@dial(booking.caller, :chat(booking.friend), jotting)))
  }

  events
}

fn Town.keeps(self, booking: Booking) -> Bool {
  @reached_by(booking.number) == :person(booking.friend)
}

// The event shows the booked call being dialed, on its way to this subscriber.
spec fn dials(event: Event, booking: Booking, answerer: Subscriber) -> Bool {
  event is :call(scene)
    and scene.stage is :lifted
    and scene.caller == booking.caller
    and scene.number == booking.number
    and scene.answerer == answerer
}

spec fn finds_friend_busy(event: Event, booked: [Booking]) -> Bool {
  event is :call(scene)
    and scene.stage is :busy(_)
    and any booking in booked { scene.answerer == :person(booking.friend) }
}

spec fn Town.count_broken(self) -> Int {
  @bookings.count(booking => @reached_by(booking.number) != :person(booking.friend))
}

// ## Keeping the lines free

// The call may still need a booked caller's line at midnight, or a booked friend's when it's rung.
fn Town.is_in_the_way(self, call: Call, steps_to_midnight: Countdown) -> Bool {
  claim result == not clears_in_time(call, steps_to_midnight, @bookings, @homes)

  overrun = call.stage.steps_to_go() - steps_to_midnight
  from = @homes.subscriber_on(call.caller)
  to = @homes.subscriber_on(call.wiring.route(call.number))
  @bookings.any(booking => {
    (caller, friend) = (Subscriber.person(booking.caller), Subscriber.person(booking.friend))
    ((from == caller or to == caller) and overrun > 0)
      or ((from == friend or to == friend) and overrun >= exchange.steps_to_dial)
  })
}

// The call is over after this many steps if it's to or from a booked caller, and two steps later if
// it's to or from a booked friend.
spec fn clears_in_time(call: Call, steps: Int, booked: [Booking], homes: Homes) -> Bool {
  left = exchange.steps_left(call.stage)
  from = homes.subscriber_on(call.caller)
  to = homes.subscriber_on(call.wiring.route(call.number))
  every booking in booked {
    (if from == :person(booking.caller) or to == :person(booking.caller) { left <= steps })
      and (if from == :person(booking.friend) or to == :person(booking.friend) {
        left <= steps + 2
      })
  }
}

// A call that's still being dialed, and is going to a booked friend, will find the line free.
spec fn leave_friends_free(calls: [Call], booked: [Booking], homes: Homes) -> Bool {
  every call in calls {
    to = homes.subscriber_on(call.wiring.route(call.number))
    if exchange.steps_left(call.stage) > 3
        and any booking in booked { to == :person(booking.friend) } {
      exchange.has_clear_way(call, calls)
    }
  }
}

spec fn Town.is_booked(self, line: Line) -> Bool {
  @homes.subscriber_on(line) is :person(person)
    and any booking in @bookings { person == booking.caller or person == booking.friend }
}
