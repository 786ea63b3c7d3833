// The exchange's switches, and where a number leads through them.
//
// A number has three digits, and each picks one contact of a switch. The main switch leads to a
// district, the district's switch to a street, and the street's switch to a house.
must not panic

pub type Digit = Int where 1 <= it <= 3
pub data Number { first: Digit, second: Digit, third: Digit }

// Which of a switch's three districts, streets or houses a wire runs to.
pub type Branch = Int where 0 <= it <= 2

// The line to one telephone. It stays where it is, whichever number leads to it.
pub data Line { district: Branch, street: Branch, house: Branch }

pub Number is Shown {
  fn text(self) -> Text { "{@first}{@second}{@third}" }
}

type Switch { wires: [Branch; 3] = [0, 1, 2] }
  claim @wires[0] != @wires[1] and @wires[0] != @wires[2] and @wires[1] != @wires[2]

fn Switch.follow(self, digit: Digit) -> Branch { @wires[digit - 1] }

fn Switch.digit_for(self, branch: Branch) -> Digit {
  if @wires[0] == branch { 1 } else if @wires[1] == branch { 2 } else { 3 }
}

pub type Wiring {
  main: Switch = Switch {},
  districts: [Switch; 3] = [Switch {}; 3],
  streets: [[Switch; 3]; 3] = [[Switch {}; 3]; 3],
}

// The wiring before anyone has crossed it.
pub fn Wiring.straight() -> Wiring { Wiring {} }

pub fn Wiring.district_for(self, digit: Digit) -> Branch { @main.follow(digit) }

pub fn Wiring.street_for(self, district: Branch, digit: Digit) -> Branch {
  @districts[district].follow(digit)
}

pub fn Wiring.house_for(self, district: Branch, street: Branch, digit: Digit) -> Branch {
  @streets[district][street].follow(digit)
}

pub fn Wiring.route(self, number: Number) -> Line {
  district = @district_for(number.first)
  street = @street_for(district, number.second)
  Line { district, street, house: @house_for(district, street, number.third) }
}

pub fn Wiring.number_of(self, line: Line) -> Number {
  Number {
    first: @main.digit_for(line.district),
    second: @districts[line.district].digit_for(line.street),
    third: @streets[line.district][line.street].digit_for(line.house),
  }
}

// In any wiring, one number reaches each telephone, and no other number does.
pub proof fn one_number_reaches_each_line(wiring: Wiring, line: Line, number: Number) {
  claim (wiring.route(number) == line) == (number == wiring.number_of(line))
}
