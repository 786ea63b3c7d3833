// What players are told without asking, even with their lamps off.
must not panic

import ./bookings { Outcome }
import ./friendships { Friendship }
import ./totals
import ./town { Town }
import ./wiring { Swap }

// ## What another operator has done

pub fn arrival(name: Str) -> Text { "Operator {name} pulls up a stool." }

pub fn departure(name: Str) -> Text { "Operator {name} goes home." }

pub fn swap(name: Str, crossed: Swap) -> Text { "Operator {name} crosses {crossed}." }

pub fn ready(name: Str, steps_left: Int) -> Text {
  "Operator {name} is ready. {totals.countdown(steps_left)}"
}

pub fn new_town(name: Str) -> Text { "Operator {name} straightens the wires, and starts over." }

// ## What has happened in the town

// The count stops at this friendship, since the same step may have made later ones.
pub fn friendship(town: Town, pair: Friendship) -> Text {
  proved require town.friendships.all.has(pair)

  earlier = town.friendships.all.find(pair) else panic("the town has this friendship")
  """
    *** {pair.needer.title()} and {pair.helper.title()} are friends!
    *** Operator {town.credit_for(pair)} crossed the wires. {totals.mended(earlier + 1)}
    """
}

const hush_advice = "(Type: bookings, or ready)"

pub fn hush() -> Text {
  "A hush falls on the town. {totals.countdown(town.hush_steps)} {hush_advice}"
}

// For someone who signs in after the hush has fallen.
pub fn hush_warning(steps_left: Int) -> Text {
  "The town is hushed. {totals.countdown(steps_left)} {hush_advice}"
}

pub fn midnight(town: Town, outcomes: [Outcome]) -> Text {
  kept = outcomes.count(outcome => outcome.is_kept)
  "Midnight. Bookings kept: {kept} of {outcomes.size}. {totals.complaints(town)}"
}

pub fn paper(headline: Str) -> Text { "The Bugle is out: {headline}. (Type: paper)" }
