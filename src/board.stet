// The switchboard, which shows the wiring as it stands and the calls that go through it.
must not panic

import unicode
import ./bookings { Booking }
import ./cast { Person }
import ./streets
import ./totals
import ./town { Scene, Town }
import ./wiring { Number }

// Draws the switches as a tree, with a row for each street.
pub fn draw(town: Town) -> Text {
  var rows = List<List<Text>>()
  for numbers in wiring.all_numbers.chunks(3) {
    Number { first, second, .. } = numbers[0]
    line = town.exchange.wiring.route(numbers[0])
    district: Text = if second == 1 { "{first} {streets.district_name(line.district)}" } else { "" }
    street = "{first}{second} {streets.street_name(line.district, line.street)}"
    rows.push([district, street] + numbers.map(number => "{number} {town.reached_by(number)}"))
  }

  unicode.format_table(rows, []).trim_end()
}

pub fn trace(town: Town, number: Number) -> Text {
  line = town.exchange.wiring.route(number)
  district = streets.district_name(line.district)
  "{number} goes through {district} to {streets.address(line)}: {town.reached_by(number).title()}."
}

// The words for a swap that's been made, and for one that's only tried.
pub table Mood | moves: Str   | gets: Str {
  made         | "moves"      | "will get"
  tried        | "would move" | "would get"
}

// Says how many numbers a swap moves, and what that means for each of these callers, and for
// the bookings that are waiting.
pub fn changes(before: Town, after: Town, callers: [Person], mood: Mood) -> Text {
  moved = wiring.all_numbers.filter(number => before.reached_by(number) != after.reached_by(number))
  var text = "That {mood.moves} {moved.size} numbers."
  for caller in callers {
    number = after.usual_number(caller)
    if moved.has(number) {
      text.add("\n  {caller} dials {number}, and {mood.gets} {after.reached_by(number)}")
      text.add(" instead of {before.reached_by(number)}.")
    }
  }

  for booking in after.waiting_bookings() {
    number = booking.number()
    if moved.has(number) {
      text.add("\n  {booking.caller}'s booked call to {booking.friend} at {number}")
      text.add(" {mood.gets} {after.reached_by(number)}.")
    }
  }

  text
}

pub fn list_bookings(town: Town) -> Text {
  rows = town.waiting_bookings().map(booking => booking_row(town, booking))
  if rows.is_empty() { return "No booking is waiting. {totals.complaints(town)}" }
  headings: List<Text> = ["CALLER", "FRIEND", "BOOKED", "REACHES", "FRIEND IS AT"]
  wait: Text = if town.hour is :hush(steps_left) {
    totals.countdown(steps_left)
  } else {
    people = town.people_yet_to_call().with_noun("person", "people")
    "Before the hush and midnight: {people} yet to call."
  }

  unicode.format_table([headings] + rows, []) + "{wait} {totals.complaints(town)}"
}

fn booking_row(town: Town, booking: Booking) -> List<Text> {
  (caller, friend, number) = (booking.caller, booking.friend, booking.number())
  ["{caller}", "{friend}", "{number}", "{town.reached_by(number)}", "{town.number_of(friend)}"]
}

// A lamp lights once for each call, when its last digit has been routed.
pub fn lamp(scene: Scene) -> Text? {
  dialing = "* {scene.caller.title()} dials {scene.number}"
  answerer = scene.answerer.title()
  match (scene.stage, scene.errand) {
    (:talking(_, 0), :trouble) => "{dialing} and gets {answerer}."
    (:talking(_, 0), :chat(friend)) if scene.is_astray() =>
      "{dialing} for {friend}, but gets {scene.answerer}."
    (:talking(_, 0), :chat(friend)) => "{dialing} for a chat with {friend}."
    (:busy(_), _) => "{dialing} and gets the busy tone."
    else => none
  }
}

pub fn list_friends(town: Town) -> Text {
  rows: List<List<Text>> = town.friendships.all.map(pair => [
    "{pair.needer.title()}",
    "found {pair.helper.title()}",
    "({town.credit_for(pair)})",
  ])
  unicode.format_table(rows, []) + totals.progress(town)
}
