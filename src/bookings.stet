// Calls that are booked at dawn, to be dialed at midnight.
must not panic

import random
import ./cast { Person }
import ./friendships { Friendship }
import ./wiring { Number }

const max_per_night = 3

pub data Booking {
  caller: Person,
  friend: Person,
  number: Number,     // what reached the friend at dawn
  crossed_by: Text?,  // who had the credit for it then
}

// How a booking stood at midnight.
pub data Outcome { booking: Booking, is_kept: Bool }

// Picks the friendships in which the one who was helped books a call to their helper.
pub fn draw(pairs: [Friendship], edit rng: random.Rng) -> List<Friendship> {
  var candidates = copy pairs, chosen = List<Friendship>()
  rng.shuffle(edit candidates)
  for pair in candidates {
    is_free = not chosen.any(other => involves(other, pair.needer) or involves(other, pair.helper))
    if is_free and chosen.size < max_per_night { chosen.push(pair) }
  }

  chosen
}

fn involves(pair: Friendship, person: Person) -> Bool {
  pair.needer == person or pair.helper == person
}
