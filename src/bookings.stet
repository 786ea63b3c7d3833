// Calls that are booked at dawn, to be dialed at midnight.
must not panic

import random
import ./cast { Person }
import ./credit { Jotting }
import ./friendships { Friendship }
import ./wiring { Number }

const max_per_night = 3

// The number that reached the friend at dawn is taken down for this call alone.
pub data Booking { caller: Person, friend: Person, jotting: Jotting }

pub fn Booking.number(self) -> Number { @jotting.number }

// How a booking stood at midnight.
pub data Outcome { booking: Booking, is_kept: Bool }

// Picks the friendships in which the one who was helped books a call to their helper.
pub fn draw(pairs: [Friendship], edit rng: random.Rng) -> List<Friendship> {
  claim result.size <= 3 and every pair in result { pairs.has(pair) }
  claim every later in 0..result.size {
    every earlier in 0..later { not share_someone(result[earlier], result[later]) }
  }

  // There are fewer than three only when no other pair could be added.
  claim result.size == 3 or every pair in pairs {
    any other in result { share_someone(other, pair) }
  }

  var candidates = copy pairs, chosen = List<Friendship>()
  rng.shuffle(edit candidates)
  for pair in candidates {
    is_free = not chosen.any(other => involves(other, pair.needer) or involves(other, pair.helper))
    if is_free and chosen.size < max_per_night { chosen.push(pair) }
  }

  chosen
}

spec fn share_someone(one: Friendship, other: Friendship) -> Bool {
  one.needer == other.needer
    or one.needer == other.helper
    or one.helper == other.needer
    or one.helper == other.helper
}

// Nobody is in two of these bookings, at either end.
pub spec fn are_apart(all: [Booking]) -> Bool {
  every later in 0..all.size {
    every earlier in 0..later {
      not share_someone(pair_of(all[earlier]), pair_of(all[later]))
    }
  }
}

pub spec fn pair_of(booking: Booking) -> Friendship {
  Friendship { needer: booking.caller, helper: booking.friend }
}

fn involves(pair: Friendship, person: Person) -> Bool {
  pair.needer == person or pair.helper == person
}
