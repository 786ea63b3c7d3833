expect parse_name(" aNN2 ") == "Ann2"
expect parse_name("abcdefghijklmnop") == "Abcdefghijklmnop"
expect parse_name(each("", "ann bob", "é", "a\u{1b}c", "abcdefghijklmnopq")) is none

test "an operator who falls behind is told so once, and still gets replies" {
  var operators = Operators(), tx = Tx.for_test()
  expect operators.add("Ann")
  for _ in 0..10_000 { operators.tell(edit tx, "Ann", "Some news.") }
  operators.reply("Ann", "A reply.")

  output = operators.take_output("Ann")
  expect output.size < max_outbox_size + 100
  expect output.ends_with("Some news.\n{missed_notice}A reply.\n")

  operators.tell(edit tx, "Ann", "Later news.")
  expect operators.take_output("Ann") == "Later news.\n"
}
