test "straight wiring takes each digit to the branch in the same place" {
  number = Number { first: 2, second: 1, third: 3 }
  line = Line { district: 1, street: 0, house: 2 }
  expect Wiring.straight().route(number) == line
  expect Wiring.straight().number_of(line) == number
}

expect Set.of(all_numbers).size == 27

test "a swap moves 18, 6 or 2 numbers, and a second one moves them back" {
  (path, moved) = each((Path.main, 18), (Path.district(2), 6), (Path.street(2, 1), 2))
  swap = Swap { at: path, one: 1, other: 3 }
  straight = Wiring.straight()
  var wiring = Wiring.straight()
  wiring.swap(swap)
  expect all_numbers.count(number => wiring.route(number) != straight.route(number)) == moved

  wiring.swap(swap)
  expect wiring == straight
}

test "a swap is named by today's numbers, and not by the original ones" {
  var wiring = Wiring.straight()
  wiring.swap(Swap { at: :main, one: 1, other: 2 })
  wiring.swap(Swap { at: :district(1), one: 1, other: 3 })
  expect wiring.route(Number { first: 1, second: 1, third: 2 })
    == Line { district: 1, street: 2, house: 1 }
  expect wiring.route(Number { first: 2, second: 1, third: 2 })
    == Line { district: 0, street: 0, house: 1 }
}
