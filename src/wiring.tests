test "straight wiring takes each digit to the branch in the same place" {
  number = Number { first: 2, second: 1, third: 3 }
  line = Line { district: 1, street: 0, house: 2 }
  expect Wiring.straight().route(number) == line
  expect Wiring.straight().number_of(line) == number
}
