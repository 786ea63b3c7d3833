// What a player can type.
import ./wiring { Digit, Number }

pub type Command = trace(Number) | quit

pub table Mistake | advice: Str {
  unknown         | "That isn't a command."
  number          | "A number has three digits from 1 to 3, as in: trace 213"
}

pub fn parse(line: Str) -> Command fails Mistake {
  match line.lower_ascii().words().list() {
    ["trace", word] => :trace(parse_number(word) else fail Mistake.number)
    ["trace", ..] => fail Mistake.number
    ["quit"] => :quit
    else => fail Mistake.unknown
  }
}

fn parse_digits(word: Str) -> List<Digit>? {
  var digits = List<Digit>()
  for byte in word.bytes { digits.push(try Digit.of(try byte.to_digit(10))) }
  digits
}

fn parse_number(word: Str) -> Number? {
  [first, second, third] = try parse_digits(word) else return none
  Number { first, second, third }
}
