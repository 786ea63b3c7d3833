// What a player is told in answer to a command, unless it's a page or a call of its own.
must not panic

import unicode
import ./bookings { Booking }
import ./cast { Person, Subscriber }
import ./guide
import ./totals
import ./town { Town }
import ./wiring { Swap }

// ## Being on duty

pub fn welcome(name: Str, town: Town) -> Text {
  "Good evening, Operator {name}. {totals.progress(town)}\n\n{guide.welcome}"
}

pub fn on_duty(names: [Text]) -> Text { "On duty: {names.sorted().join(", ")}." }

pub fn lamps(are_off: Bool) -> Str {
  if are_off { "Your lamps are off." } else { "Your lamps are on." }
}

pub fn goodbye(name: Str) -> Text { "Good night, Operator {name}." }

// ## Listening and swapping

pub fn no_call(subscriber: Subscriber) -> Text {
  match subscriber {
    :person(person) => "{person.title()} is keeping the line free for the booked calls."
    :recording(_) => "Nobody is calling {subscriber.title()}, and a recording makes no calls."
  }
}

// The words for a swap that's been made, and for one that's only tried.
pub table Mood | you: Str      | moves: Str   | gets: Str {
  made         | "You"         | "moves"      | "will get"
  tried        | "Suppose you" | "would move" | "would get"
}

// Says how many numbers a swap moves, and what that means for each of these callers, and for
// the bookings that are waiting.
pub fn swap(crossed: Swap, before: Town, after: Town, callers: [Person], mood: Mood) -> Text {
  moved = wiring.all_numbers.filter(number => before.reached_by(number) != after.reached_by(number))
  var text = "{mood.you} cross {crossed}. That {mood.moves} {moved.size} numbers."
  for caller in callers {
    number = after.usual_number(caller)
    if moved.has(number) {
      text.add("\n  {caller} dials {number}, and {mood.gets} {after.reached_by(number)}")
      text.add(" instead of {before.reached_by(number)}.")
    }
  }

  for booking in after.waiting_bookings() {
    number = booking.number()
    if moved.has(number) {
      text.add("\n  {booking.caller}'s booked call to {booking.friend} at {number}")
      text.add(" {mood.gets} {after.reached_by(number)}.")
    }
  }

  text
}

// ## Bookings and the hush

pub fn bookings(town: Town) -> Text {
  rows = town.waiting_bookings().map(booking => booking_row(town, booking))
  if rows.is_empty() { return "No booking is waiting. {totals.complaints(town)}" }
  headings: List<Text> = ["CALLER", "FRIEND", "BOOKED", "REACHES", "FRIEND IS AT"]
  wait: Text = if town.hour is :hush(steps_left) {
    totals.countdown(steps_left)
  } else {
    people = town.people_yet_to_call().with_noun("person", "people")
    "Before the hush and midnight: {people} yet to call."
  }

  unicode.format_table([headings] + rows, []) + "{wait} {totals.complaints(town)}"
}

fn booking_row(town: Town, booking: Booking) -> List<Text> {
  (caller, friend, number) = (booking.caller, booking.friend, booking.number())
  ["{caller}", "{friend}", "{number}", "{town.reached_by(number)}", "{town.number_of(friend)}"]
}

pub fn ready(steps_left: Int) -> Text { "You're ready. {totals.countdown(steps_left)}" }

pub const no_hush = "There's no hush to cut short."

// ## Friendships and starting over

pub fn friends(town: Town) -> Text {
  rows: List<List<Text>> = town.friendships.all.map(pair => [
    "{pair.needer.title()}",
    "found {pair.helper.title()}",
    "({town.credit_for(pair)})",
  ])
  unicode.format_table(rows, []) + totals.progress(town)
}

pub fn unfinished(town: Town) -> Text {
  "Not while anyone still needs you. {totals.progress(town)}"
}

pub const new_town = "Everyone has moved house, and their troubles are back."
