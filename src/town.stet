// The town: its people, and the calls that they make. Time passes here only when `step` is called.
// This file has its state and the rules that the state always keeps, and each part has one subject.
must not panic

part town/numbers, town/calls, town/clock, town/booked_calls

import random
import ./bookings { Booking, Outcome }
import ./cast { Person, Subscriber }
import ./credit { Credits, Jotting }
import ./exchange { Call, Exchange, Stage }
import ./friendships { Friendship, Friendships }
import ./homes { Homes }
import ./wiring { Line, Number, Swap, Wiring }

pub type Event =
  | call(Scene)
  | friendship(Friendship)
  | happy_ending
  | hush
  | midnight(outcomes: List<Outcome>)
  | morning(after_night: Int)

pub type Town {
  pub readonly exchange: Exchange = Exchange(),
  pub readonly friendships: Friendships = Friendships(),
  pub readonly swaps_made: Int = 0,
  pub readonly complaints: Int = 0,
  pub readonly hour: Hour = :evening,
  night: Int = 1,
  bookings: List<Booking> = [],  // tonight's
  homes: Homes,
  rng: random.Rng,
  yet_to_call: List<Person>,  // who hasn't finished a call tonight, in order
  steps_to_next_call: Size = 0,
  tickets: Map<Person, Ticket> = Map(),              // of each person's latest call
  jottings: Map<(Person, Person), Jotting> = Map(),  // what one friend has down for another
  credits: Credits = Credits(),
}
  claim every call in @exchange.calls { has_ticket(call, @homes, @tickets, @friendships) }
  // Friends have a number for each other, and somebody has the credit.
  claim every pair in @friendships.all {
    @jottings.has((pair.needer, pair.helper))
      and @jottings.has((pair.helper, pair.needer))
      and @credits.by_friendship.has(pair)
  }

  // Somebody has the credit for each number that has moved.
  claim @credits.accounts_for(@exchange.wiring)

  // So a number that was taken down without credit is the one that the friend began with.
  claim (every (_, friend), jotting in @jottings { is_accounted_for(jotting, friend, @homes) })
    and every booking in @bookings { is_accounted_for(booking.jotting, booking.friend, @homes) }

  // A booking is for a call to the caller's helper, and nobody is in two.
  claim every booking in @bookings { @friendships.all.has(bookings.pair_of(booking)) }
  claim @bookings.size <= 3 and bookings.are_apart(@bookings)

  // Some wiring keeps them all at once.
  claim any layout: Wiring { keeps_all(layout, @bookings, @homes) }

  // Every call will be out of the booked calls' way by midnight,
  claim if @hour is :hush(steps_left) {
    every call in @exchange.calls { clears_in_time(call, steps_left, @bookings, @homes) }
  }

  // and after it, nothing is in a booked call's way.
  claim if @hour is :after_midnight { leave_friends_free(@exchange.calls, @bookings, @homes) }

  // Nobody moves house, only a swap changes the wiring, and only a step moves a call on or
  // changes who is friends.
  claim every method { @homes == old @homes }
  claim every method except [swap] { @exchange.wiring == old @exchange.wiring }
  claim every pub method except [step] {
    (old @exchange.calls).is_prefix_of(@exchange.calls) and @friendships == old @friendships
  }

  // No command makes or changes a booking or adds a complaint, and only one moves the clock.
  claim every pub method except [step] {
    @bookings == old @bookings and @complaints == old @complaints
  }

  claim every pub method except [step, cut_hush_short] { @hour == old @hour }

// The same seed gives the same town.
pub fn Town.new(seed: u64) -> Town {
  claim result.friendships.all.is_empty() and result.exchange.calls.is_empty()
  claim result.waiting_bookings().is_empty() and result.complaints == 0

  var rng = random.new(seed)
  homes = Homes.shuffled(edit rng)
  yet_to_call = everyone_shuffled(edit rng)
  Town { homes, rng, yet_to_call }
}

pub fn Town.is_happy(self) -> Bool { @friendships.all.size == Person.all.size }

// Returns a town of the same people, in new homes and with all their troubles back.
pub fn Town.successor(edit self) -> Town {
  claim has_everyone_moved(self, result)

  // Over a third of all layouts will do, and drawing again leaves each of them as likely.
  loop {
    next = Town(@rng.next())
    if next.homes.differs_everywhere_from(@homes) { return next }
  }
}

pub spec fn has_everyone_moved(before: Town, after: Town) -> Bool {
  every line: Line {
    after.homes.subscriber_on(line) != before.homes.subscriber_on(line)
  }
}
