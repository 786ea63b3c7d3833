expect parse("  TRACE  213 ") == :trace(Number { first: 2, second: 1, third: 3 })
expect parse("juggle") fails :unknown

test "a number has three digits from 1 to 3" {
  word = each("", "21", "2131", "214", "013", "+21", "21x", "213 213")
  expect parse("trace {word}") fails :number
}
