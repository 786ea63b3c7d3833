// The calls that are booked at dawn and dialed at midnight, and the lines that they need free.
part of town

pub fn Town.waiting_bookings(self) -> [Booking] {
  if @hour is :after_midnight { [] } else { @bookings }
}

// Replaces last night's bookings with tonight's. A finished town has none.
fn Town.take_bookings(edit self) {
  proved require @hour is :evening

  pairs: List<Friendship> = if @is_happy() {
    []
  } else {
    bookings.draw(@friendships.all, edit @rng)
  }

  @bookings = pairs.map(pair => {
    Booking { caller: pair.needer, friend: pair.helper, jotting: @jot_down(pair.helper) }
  })

  // The wiring as it stands is the one that keeps them all.
  prove keeps_all(@exchange.wiring, @bookings, @homes)
}

spec fn keeps_all(layout: Wiring, booked: [Booking], homes: Homes) -> Bool {
  every booking in booked {
    homes.subscriber_on(layout.route(booking.number())) == :person(booking.friend)
  }
}

// ## Midnight

// Judges every booking by the wiring as it stands, and dials them all.
fn Town.strike_midnight(edit self) -> List<Event> {
  proved require @hour is :after_midnight and @is_clear_after(0)

  claim only_begins_calls(old self, self, result) and @bookings == old @bookings
  claim @hour is :after_midnight and result.count(event => event is :midnight(_)) == 1
  claim not result.has(:morning(@night))
  claim @complaints == (old @complaints).saturating_add((old self).count_broken())
  claim dials_every_booking(old self, result)

  outcomes = @bookings.map(booking => Outcome { booking, is_kept: @keeps(booking) })
  @complaints = @complaints.saturating_add(outcomes.count(outcome => not outcome.is_kept))
  news: List<Event> = [:midnight(outcomes)]
  news + @dial_bookings()
}

fn Town.dial_bookings(edit self) -> List<Event> {
  proved require @hour is :after_midnight and @is_clear_after(0)

  claim only_begins_calls(old self, self, result) and every event in result { event is :call(_) }
  claim dials_every_booking(old self, result)

  var events = List<Event>()
  for at, booking in copy @bookings {
    invariant @homes == old @homes and @exchange.wiring == old @exchange.wiring
    invariant @friendships == old @friendships and @bookings == old @bookings
    invariant @hour is :after_midnight
    invariant every event in events { is_up_to_date(event, @exchange.calls, @homes) }
    invariant every event in events { event is :call(scene) and scene.stage is :lifted }
    invariant every done in @bookings[..at] {
      any event in events { dials(event, done, (old self).reached_by(done.number())) }
    }

    invariant (old @exchange.calls).is_prefix_of(@exchange.calls)
    invariant every call in @exchange.calls {
      clears_in_time(call, 0, @bookings, @homes) or any done in 0..at {
        @homes.subscriber_on(call.caller) == :person(@bookings[done].caller)
          and call.number == @bookings[done].number()
          and call.wiring == @exchange.wiring
          and call.stage is :lifted
      }
    }

    ticket = @ticket_to_chat(booking.friend, booking.jotting)
    events.push(:call(@dial(booking.caller, booking.number(), ticket)))
  }

  events
}

fn Town.keeps(self, booking: Booking) -> Bool {
  @reached_by(booking.number()) == :person(booking.friend)
}

// ## Keeping the lines free

// The call may still need a booked caller's line at midnight, or a booked friend's when it's rung.
fn Town.is_in_the_way(self, call: Call, steps_to_midnight: Countdown) -> Bool {
  claim result == not clears_in_time(call, steps_to_midnight, @bookings, @homes)

  overrun = call.stage.steps_to_go() - steps_to_midnight
  from = @homes.subscriber_on(call.caller)
  to = @homes.subscriber_on(call.wiring.route(call.number))
  @bookings.any(booking => {
    (caller, friend) = (Subscriber.person(booking.caller), Subscriber.person(booking.friend))
    ((from == caller or to == caller) and overrun > 0)
      or ((from == friend or to == friend) and overrun >= exchange.steps_to_dial)
  })
}

// Midnight could come after this many steps, and no call would be in the way.
spec fn Town.is_clear_after(self, steps: Int) -> Bool {
  every call in @exchange.calls { clears_in_time(call, steps, @bookings, @homes) }
}

// With midnight this many steps away, the call is over in time. A booked caller's line is needed at
// midnight, but a booked friend's only has to be free before the booked call's last digit rings it.
spec fn clears_in_time(call: Call, steps: Int, booked: [Booking], homes: Homes) -> Bool {
  left = exchange.steps_left(call.stage)
  from = homes.subscriber_on(call.caller)
  to = homes.subscriber_on(call.wiring.route(call.number))
  every booking in booked {
    (if from == :person(booking.caller) or to == :person(booking.caller) { left <= steps })
      and (if from == :person(booking.friend) or to == :person(booking.friend) {
        left < steps + exchange.steps_to_ring(:lifted)
      })
  }
}

// A call that's still being dialed, and is going to a booked friend, will find the line free.
spec fn leave_friends_free(calls: [Call], booked: [Booking], homes: Homes) -> Bool {
  every call in calls {
    to = homes.subscriber_on(call.wiring.route(call.number))
    if exchange.steps_to_ring(call.stage) > 0
        and any booking in booked { to == :person(booking.friend) } {
      exchange.has_clear_way(call, calls)
    }
  }
}

spec fn Town.is_booked(self, line: Line) -> Bool {
  @homes.subscriber_on(line) is :person(person)
    and any booking in @bookings { person == booking.caller or person == booking.friend }
}

// ## What a step does to the bookings

// Bookings change only at dawn, when their numbers reach the friends, or when they lapse.
spec fn books_only_at_dawn(before: Town, after: Town, events: [Event]) -> Bool {
  if events.has(:morning(before.night)) {
    keeps_all(after.exchange.wiring, after.bookings, after.homes)
  } else {
    after.bookings == before.bookings or (after.is_happy() and after.bookings.is_empty())
  }
}

// At midnight, each booked call is dialed, and goes where its number then leads. Each that doesn't
// lead to its friend is one complaint, and nothing else ever is.
spec fn settles_bookings_at_midnight(before: Town, after: Town, events: [Event]) -> Bool {
  if not strikes_midnight(before, after) { return after.complaints == before.complaints }
  after.complaints == before.complaints.saturating_add(before.count_broken())
    and dials_every_booking(before, events)
}

spec fn dials_every_booking(before: Town, events: [Event]) -> Bool {
  every booking in before.bookings {
    any event in events { dials(event, booking, before.reached_by(booking.number())) }
  }
}

// After midnight, no call to a booked friend gets the busy tone, and the morning waits for every
// call to end.
spec fn lets_booked_calls_finish(before: Town, after: Town, events: [Event]) -> Bool {
  if before.hour is not :after_midnight { return true }
  (every event in events { not finds_friend_busy(event, before.bookings) })
    and (after.hour is :after_midnight
      or every call in after.exchange.calls { call.stage is :lifted })
}

// The event shows the booked call being dialed, on its way to this subscriber.
spec fn dials(event: Event, booking: Booking, answerer: Subscriber) -> Bool {
  event is :call(scene)
    and scene.stage is :lifted
    and scene.caller == booking.caller
    and scene.number == booking.number()
    and scene.answerer == answerer
}

spec fn finds_friend_busy(event: Event, booked: [Booking]) -> Bool {
  event is :call(scene)
    and scene.stage is :busy(_)
    and any booking in booked { scene.answerer == :person(booking.friend) }
}

spec fn Town.count_broken(self) -> Int {
  @bookings.count(booking => @reached_by(booking.number()) != :person(booking.friend))
}
