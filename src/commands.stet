// What a player can type.
must not panic

import ./cast { Subscriber }
import ./wiring { Digit, Number, Path, Swap }

pub type Command =
  | listen(Subscriber)
  | notes
  | friends
  | bookings
  | paper
  | board
  | trace(Number)
  | swap(Swap)
  | try_swap(Swap)
  | ready
  | again
  | quiet
  | who
  | help
  | quit

pub table Mistake | advice: Str {
  unknown         | "That isn't a command. Type: help"
  name            | "Listen to whom? Give a name from the board, as in: listen bram"
  number          | "A number has three digits from 1 to 3, as in: trace 213"
  contacts        | "Name two contacts of one switch, as in: swap 1 2, swap 21 23 or swap 211 213"
  two_switches    | "Those are on different switches. Only the last digit can differ."
  same_contact    | "That's the same contact twice."
}

pub fn parse(line: Str) -> Command fails Mistake {
  match line.lower_ascii().words().list() {
    ["listen", name] => :listen(cast.find(name) else fail Mistake.name)
    ["listen", ..] => fail Mistake.name
    ["notes"] => :notes
    ["friends"] => :friends
    ["bookings"] => :bookings
    ["paper"] => :paper
    ["board"] => :board
    ["trace", word] => :trace(parse_number(word) else fail Mistake.number)
    ["trace", ..] => fail Mistake.number
    ["swap", one, other] => :swap(parse_swap(one, other))
    ["try", one, other] => :try_swap(parse_swap(one, other))
    ["swap" | "try", ..] => fail Mistake.contacts
    ["ready"] => :ready
    ["again"] => :again
    ["quiet"] => :quiet
    ["who"] => :who
    ["help" | "?", ..] => :help
    ["quit"] => :quit
    else => fail Mistake.unknown
  }
}

fn parse_digits(word: Str) -> List<Digit>? {
  var digits = List<Digit>()
  for byte in word.bytes { digits.push(try Digit.of(try byte.to_digit(10))) }
  digits
}

fn parse_number(word: Str) -> Number? {
  [first, second, third] = try parse_digits(word) else return none
  Number { first, second, third }
}

fn parse_contact(word: Str) -> (Path, Digit)? {
  match try parse_digits(word) {
    [contact] => (Path.main, contact)
    [first, contact] => (Path.district(first), contact)
    [first, second, contact] => (Path.street(first, second), contact)
    else => none
  }
}

fn parse_swap(word: Str, other_word: Str) -> Swap fails Mistake {
  (at, one) = parse_contact(word) else fail Mistake.contacts
  (other_path, other) = parse_contact(other_word) else fail Mistake.contacts
  if at != other_path { fail Mistake.two_switches }
  if one == other { fail Mistake.same_contact }
  Swap { at, one, other }
}
