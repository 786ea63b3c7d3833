// The map of Muddlecombe.
import ./wiring { Branch, Line }

const district_names: [Str; 3] = ["Harbor", "Old Town", "Hillside"]

const street_names: [[Str; 3]; 3] = [
  ["Herring Quay", "Rope Walk", "Gull Lane"],
  ["Market Row", "Bell Yard", "Pudding Court"],
  ["Orchard Rise", "Windmill Way", "Badger End"],
]

pub fn district_name(district: Branch) -> Str { district_names[district] }

pub fn street_name(district: Branch, street: Branch) -> Str { street_names[district][street] }

pub fn address(line: Line) -> Text { "{line.house + 1} {street_name(line.district, line.street)}" }
