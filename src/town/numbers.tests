import ../helpers { connect, introduce }

// ## The numbers that people dial

test "people go on dialing the same number after it's been redirected" {
  var town = Town(1)
  town.swap(Swap { at: :street(2, 3), one: 1, other: 2 }, "Ann")
  call =
    town.calls_until_morning().first_where(scene => scene.caller == :bram) else panic("no call")
  expect "{call.number}" == "231" and call.answerer == :person(:odile)
}

test "a friend dials the number that they took down, and finds the new one after a miss" {
  var town = Town(1)
  introduce(edit town, :bram, :odile)
  first = town.finish_call(:bram)
  expect first.errand == :chat(:odile) and "{first.number}" == "231" and not first.is_astray()

  town.swap(Swap { at: :main, one: 2, other: 3 }, "Ann")
  second = town.finish_call(:bram)
  expect "{second.number}" == "231" and second.is_astray()

  third = town.finish_call(:bram)
  expect "{third.number}" == "331" and third.answerer == :person(:odile)
  expect town.friendships.helper_of(:bram) == :odile
}

test "a swap during a chat isn't noticed until the next call goes astray" {
  var town = Town(1)
  introduce(edit town, :bram, :odile)
  _ = town.plug_in(:person(:bram))
  town.swap(Swap { at: :main, one: 2, other: 3 }, "Ann")
  while town.call_with(:person(:bram)) is not none { _ = town.step() }
  expect "{town.finish_call(:bram).number}" == "231"
}

test "a friend whose call strays to a busy line finds the new number too" {
  var town = Town(1)
  introduce(edit town, :bram, :odile)
  connect(edit town, town.number_of(:odile), :bram)
  expect town.finish_call(:bram).stage is :busy(_)
  expect town.finish_call(:bram).answerer == :person(:odile)
}

test "a booked number stays as it was when its caller learns a newer one" {
  var town = Town(1)
  introduce(edit town, :bram, :odile)
  town.step_until(event => event is :morning(_))
  town.swap(Swap { at: :main, one: 2, other: 3 }, "Ann")
  town.step_until(event => event is :midnight(_))
  expect "{town.jottings[(:bram, :odile)].number}" == "331"
  expect town.exchange.calls.map(call => "{call.number}") == ["231"]
}

// ## Credit

test "the credit goes to whoever last moved the number before it was dialed" {
  var town = Town(1)
  town.swap(Swap { at: :street(2, 3), one: 1, other: 3 }, "Ann")
  town.swap(Swap { at: :street(2, 3), one: 1, other: 2 }, "Bob")
  town.swap(Swap { at: :street(2, 3), one: 2, other: 3 }, "Cy")
  _ = town.plug_in(:person(:bram))
  town.swap(Swap { at: :main, one: 1, other: 2 }, "Di")
  for _ in 0..6 { _ = town.step() }
  expect town.credit_for(Friendship { needer: :bram, helper: :odile }) == "Bob"
}

test "a night of calls doesn't come between a swap and its undoing" {
  var town = Town(1)
  town.swap(Swap { at: :street(2, 3), one: 1, other: 2 }, "Ann")
  town.swap(Swap { at: :main, one: 1, other: 2 }, "Bob")
  _ = town.calls_until_morning()
  town.swap(Swap { at: :main, one: 2, other: 1 }, "Cy")
  _ = town.calls_until_morning()
  expect town.credit_for(Friendship { needer: :bram, helper: :odile }) == "Ann"
}

test "a new town has no swap to undo" {
  swap = Swap { at: :main, one: 1, other: 2 }
  var first = Town(1)
  first.swap(swap, "Ann")
  var second = first.successor()
  second.swap(swap, "Bob")
  expect second.credits.by_number.values() == List.filled(18, Text("Bob"))
}

// Bram takes down 132 for Odile during Bob's swap. Cy undoes it, so 132 reaches Ida, who needs him.
fn town_with_undone_number() -> Town {
  var town = Town(1)
  introduce(edit town, :bram, :odile)
  town.swap(Swap { at: :street(2, 3), one: 1, other: 2 }, "Ann")
  town.swap(Swap { at: :main, one: 1, other: 2 }, "Bob")
  expect town.finish_call(:bram).is_astray()

  town.swap(Swap { at: :main, one: 1, other: 2 }, "Cy")
  expect town.exchange.wiring == Wiring.straight() and town.credits.by_number.is_empty()
  town
}

test "a friend's number that has lost its credit goes by the credit that it was taken down with" {
  var town = town_with_undone_number()

  // Nor can Di take it by a swap and its undoing.
  swap = Swap { at: :main, one: 1, other: each(2, 3) }
  for _ in 0..each(0, 2) { town.swap(swap, "Di") }

  _ = town.finish_call(:bram)
  expect town.credit_for(Friendship { needer: :ida, helper: :bram }) == "Bob"
}

test "a number's own credit comes before the credit that it was taken down with" {
  var town = town_with_undone_number()
  town.swap(Swap { at: :main, one: 1, other: 3 }, "Di")
  town.swap(Swap { at: :district(2), one: 1, other: 2 }, "Di")
  town.swap(Swap { at: :main, one: 1, other: 3 }, "Di")
  _ = town.finish_call(:bram)
  expect town.credit_for(Friendship { needer: :ida, helper: :bram }) == "Di"
}

test "a booked number that has lost its credit goes by the credit that it had at dawn" {
  var town = Town(1)
  introduce(edit town, :bram, :odile)
  town.swap(Swap { at: :street(2, 3), one: 1, other: 2 }, "Ann")
  town.swap(Swap { at: :main, one: 1, other: 2 }, "Bob")
  town.step_until(event => event is :hush)
  town.swap(Swap { at: :main, one: 1, other: 2 }, "Cy")
  expect town.credits.by_number.is_empty() and town.friendships.helper_of(:ida) is none

  town.step_until(event => event is :morning(_))
  expect town.credit_for(Friendship { needer: :ida, helper: :bram }) == "Bob"
}
