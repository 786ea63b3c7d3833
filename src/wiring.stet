// The exchange's switches, and where a number leads through them.
//
// A number has three digits, and each picks one contact of a switch. The main switch leads to a
// district, the district's switch to a street, and the street's switch to a house.
must not panic

pub type Digit = Int where 1 <= it <= 3
pub data Number { first: Digit, second: Digit, third: Digit }

// Which of a switch's three districts, streets or houses a wire runs to.
pub type Branch = Int where 0 <= it <= 2

// The line to one telephone. It stays where it is, whichever number leads to it.
pub data Line { district: Branch, street: Branch, house: Branch }

pub Number is Shown {
  fn text(self) -> Text { "{@first}{@second}{@third}" }
}

pub const all_numbers: List<Number> =
  List.filled_by(27, at => Number { first: at / 9 + 1, second: at / 3 % 3 + 1, third: at % 3 + 1 })

pub proof fn every_number_is_listed() {
  claim every number: Number { all_numbers.has(number) }
}

// A switch, named by the digits that lead to it.
pub type Path = main | district(first: Digit) | street(first: Digit, second: Digit)

// Two contacts of one switch, whose wires change places.
pub data Swap { at: Path, one: Digit, other: Digit }

pub fn Swap.undoes(self, earlier: Swap) -> Bool {
  self == earlier or self == Swap { ..earlier, one: earlier.other, other: earlier.one }
}

pub Swap is Shown {
  fn text(self) -> Text {
    path: Text = match @at {
      :main => ""
      :district(first) => "{first}"
      :street(first, second) => "{first}{second}"
    }

    "{path}{@one} and {path}{@other}"
  }
}

type Switch { wires: [Branch; 3] = [0, 1, 2] }
  claim @wires[0] != @wires[1] and @wires[0] != @wires[2] and @wires[1] != @wires[2]

fn Switch.follow(self, digit: Digit) -> Branch { @wires[digit - 1] }

fn Switch.digit_for(self, branch: Branch) -> Digit {
  if @wires[0] == branch { 1 } else if @wires[1] == branch { 2 } else { 3 }
}

fn Switch.cross(edit self, one: Digit, other: Digit) { @wires.swap(one - 1, other - 1) }

pub type Wiring {
  main: Switch = Switch {},
  districts: [Switch; 3] = [Switch {}; 3],
  streets: [[Switch; 3]; 3] = [[Switch {}; 3]; 3],
}

// The wiring before anyone has crossed it.
pub fn Wiring.straight() -> Wiring { Wiring {} }

pub fn Wiring.district_for(self, digit: Digit) -> Branch { @main.follow(digit) }

pub fn Wiring.street_for(self, district: Branch, digit: Digit) -> Branch {
  @districts[district].follow(digit)
}

pub fn Wiring.house_for(self, district: Branch, street: Branch, digit: Digit) -> Branch {
  @streets[district][street].follow(digit)
}

pub fn Wiring.route(self, number: Number) -> Line {
  district = @district_for(number.first)
  street = @street_for(district, number.second)
  Line { district, street, house: @house_for(district, street, number.third) }
}

pub fn Wiring.number_of(self, line: Line) -> Number {
  Number {
    first: @main.digit_for(line.district),
    second: @districts[line.district].digit_for(line.street),
    third: @streets[line.district][line.street].digit_for(line.house),
  }
}

// In any wiring, one number reaches each telephone, and no other number does.
pub proof fn one_number_reaches_each_line(wiring: Wiring, line: Line, number: Number) {
  claim (wiring.route(number) == line) == (number == wiring.number_of(line))
}

pub fn Wiring.swap(edit self, swap: Swap) {
  // Each number that shares one of the two paths trades telephones with its counterpart on the
  // other path. Every other number goes where it did.
  claim every number: Number {
    @route(number) == (old self).route(counterpart(number, swap))
  }

  match swap.at {
    :main => @main.cross(swap.one, swap.other)
    :district(first) => @districts[@district_for(first)].cross(swap.one, swap.other)
    :street(first, second) => {
      district = @district_for(first)
      street = @street_for(district, second)
      @streets[district][street].cross(swap.one, swap.other)
    }
  }
}

pub spec fn counterpart(number: Number, swap: Swap) -> Number {
  match swap.at {
    :main => Number { ..number, first: traded(number.first, swap) }
    :district(first) if number.first == first => Number {
      ..number,
      second: traded(number.second, swap),
    }
    :street(first, second) if number.first == first and number.second == second => Number {
      ..number,
      third: traded(number.third, swap),
    }
    else => number
  }
}

spec fn traded(digit: Digit, swap: Swap) -> Digit {
  if digit == swap.one { swap.other } else if digit == swap.other { swap.one } else { digit }
}

// Returns the swaps that send `number` to `line`, to be made in order.
pub fn Wiring.swaps_to_send(self, number: Number, line: Line) -> [Swap; 3] {
  now = @number_of(line)
  [
    Swap { at: :main, one: number.first, other: now.first },
    Swap { at: :district(number.first), one: number.second, other: now.second },
    Swap { at: :street(number.first, number.second), one: number.third, other: now.third },
  ]
}

// However tangled the wiring is, three swaps send any number to any telephone.
pub fn three_swaps_are_enough(tangled: Wiring, number: Number, line: Line) -> Bool {
  claim result

  var wiring = tangled
  swaps = wiring.swaps_to_send(number, line)
  wiring.swap(swaps[0])
  wiring.swap(swaps[1])
  wiring.swap(swaps[2])
  wiring.route(number) == line
}
