expect parse("  TRACE  213 ") == :trace(Number { first: 2, second: 1, third: 3 })
expect parse("listen Bram") == :listen(:person(:bram))
expect parse("listen weather") == :listen(:recording(:weather))
expect parse(each("listen", "listen zed", "listen bram odile")) fails :name
expect parse("juggle") fails :unknown
expect parse(each("ready", "READY")) == :ready
expect parse("ready now") fails :unknown

test "a number has three digits from 1 to 3" {
  word = each("", "21", "2131", "214", "013", "+21", "21x", "213 213")
  expect parse("trace {word}") fails :number
}

test "a swap names two contacts of one switch" {
  expect parse("swap 3 1") == :swap(Swap { at: :main, one: 3, other: 1 })
  expect parse("swap 21 23") == :swap(Swap { at: :district(2), one: 1, other: 3 })
  expect parse("swap 312 313") == :swap(Swap { at: :street(3, 1), one: 2, other: 3 })
  expect parse("swap {each("", "1", "1 2 3", "1 4", "1111 1112", "a b")}") fails :contacts
  expect parse("swap {each("11 21", "1 12", "123 223")}") fails :two_switches
  expect parse("swap 12 12") fails :same_contact
}

test "try takes what swap takes, and refuses what it refuses" {
  expect parse("TRY 21 23") == :try_swap(Swap { at: :district(2), one: 1, other: 3 })
  expect parse("try {each("", "1", "1 2 3", "1 4", "1111 1112", "a b")}") fails :contacts
  expect parse("try {each("11 21", "1 12", "111 333")}") fails :two_switches
  expect parse("try 12 12") fails :same_contact
}
