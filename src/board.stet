// The switchboard, which shows the wiring as it stands and the calls that go through it.
must not panic

import unicode
import ./streets
import ./town { Scene, Town }
import ./wiring { Number }

// Draws the switches as a tree, with a row for each street.
pub fn draw(town: Town) -> Text {
  var rows = List<List<Text>>()
  for numbers in wiring.all_numbers.chunks(3) {
    Number { first, second, .. } = numbers[0]
    line = town.exchange.wiring.route(numbers[0])
    district: Text = if second == 1 { "{first} {streets.district_name(line.district)}" } else { "" }
    street = "{first}{second} {streets.street_name(line.district, line.street)}"
    rows.push([district, street] + numbers.map(number => "{number} {town.reached_by(number)}"))
  }

  unicode.format_table(rows, []).trim_end()
}

pub fn trace(town: Town, number: Number) -> Text {
  line = town.exchange.wiring.route(number)
  district = streets.district_name(line.district)
  "{number} goes through {district} to {streets.address(line)}: {town.reached_by(number).title()}."
}

// A lamp lights once for each call, when its last digit has been routed.
pub fn lamp(scene: Scene) -> Text? {
  dialing = "* {scene.caller.title()} dials {scene.number}"
  answerer = scene.answerer.title()
  match (scene.stage, scene.errand) {
    (:talking(_, 0), :trouble) => "{dialing} and gets {answerer}."
    (:talking(_, 0), :chat(friend)) if scene.is_astray() =>
      "{dialing} for {friend}, but gets {scene.answerer}."
    (:talking(_, 0), :chat(friend)) => "{dialing} for a chat with {friend}."
    (:busy(_), _) => "{dialing} and gets the busy tone."
    else => none
  }
}
