// Returns each call that's dialed from now until the morning.
fn Town.calls_until_morning(edit self) -> List<Scene> {
  var dialed = List<Scene>()
  loop {
    for event in @tick() {
      if event is :morning(_) { return dialed }
      if event is :call(scene) and scene.stage is :lifted { dialed.push(scene) }
    }
  }
}

test "left alone, everyone rings their usual wrong number once a night" (seed: u64) {
  var town = Town(seed)
  calls = town.calls_until_morning()
  expect calls.map(scene => scene.caller.name).sorted() == Person.all.map(person => person.name)
  expect calls.all(scene => scene.answerer == cast.usually_rings(scene.caller))
  expect town.night == 2
}

test "people go on dialing the same number after it's been redirected" {
  var town = Town(1)
  town.swap(Swap { at: :street(2, 3), one: 1, other: 2 }, "Ann")
  call =
    town.calls_until_morning().first_where(scene => scene.caller == :bram) else panic("no call")
  expect "{call.number}" == "231" and call.answerer == :person(:odile)
}

fn Town.send(edit self, number: Number, to: Person) {
  for swap in @exchange.wiring.swaps_to_send(number, @homes.line_of(:person(to))) {
    @swap(swap, "Ann")
  }
}

// Has an idle person make their call, and returns its last moment.
fn Town.finish_call(edit self, caller: Person) -> Scene {
  _ = @start_call(caller)
  loop {
    for event in @tick() {
      if event is :call(scene) and scene.caller == caller and scene.stage.is_last() { return scene }
    }
  }
}

test "a call makes a friendship whichever end is in need" {
  (caller, answerer) = each((Person.bram, Person.odile), (Person.odile, Person.bram))
  var town = Town(1)
  town.send(town.usual_number(caller), answerer)
  _ = town.finish_call(caller)
  expect town.friendships.all == [Friendship { needer: :bram, helper: :odile }]
}

test "the right person's busy tone makes no friendship" {
  var town = Town(1)
  town.send(town.usual_number(:bram), :odile)
  _ = town.plug_in(:person(:odile))
  expect town.finish_call(:bram).stage is :busy(_)
  expect town.friendships.all.is_empty()
}

fn Town.introduce(edit self, needer: Person, helper: Person) {
  @send(@usual_number(needer), helper)
  while @friendships.helper_of(needer) is none { _ = @tick() }
}

test "a friend dials the number that they took down, and finds the new one after a miss" {
  var town = Town(1)
  town.introduce(:bram, :odile)
  first = town.finish_call(:bram)
  expect first.errand == :chat(:odile) and "{first.number}" == "231" and not first.is_astray()

  town.swap(Swap { at: :main, one: 2, other: 3 }, "Ann")
  second = town.finish_call(:bram)
  expect "{second.number}" == "231" and second.is_astray()

  third = town.finish_call(:bram)
  expect "{third.number}" == "331" and third.answerer == :person(:odile)
  expect town.friendships.helper_of(:bram) == :odile
}

test "a swap during a chat isn't noticed until the next call goes astray" {
  var town = Town(1)
  town.introduce(:bram, :odile)
  _ = town.plug_in(:person(:bram))
  town.swap(Swap { at: :main, one: 2, other: 3 }, "Ann")
  while town.call_with(:person(:bram)) is not none { _ = town.tick() }
  expect "{town.finish_call(:bram).number}" == "231"
}

test "a friend whose call strays to a busy line finds the new number too" {
  var town = Town(1)
  town.introduce(:bram, :odile)
  town.send(town.number_of(:odile), :bram)
  expect town.finish_call(:bram).stage is :busy(_)
  expect town.finish_call(:bram).answerer == :person(:odile)
}

test "a friend's call that goes astray can make another friendship" {
  var town = Town(1)
  town.introduce(:bram, :odile)
  town.send(town.number_of(:odile), :ida)
  expect town.finish_call(:bram).friendship == Friendship { needer: :ida, helper: :bram }
  expect town.friendships.friends_of(:bram) == [:odile, :ida]
}

test "the credit goes to whoever last moved the number before it was dialed" {
  var town = Town(1)
  town.swap(Swap { at: :street(2, 3), one: 1, other: 3 }, "Ann")
  town.swap(Swap { at: :street(2, 3), one: 1, other: 2 }, "Bob")
  town.swap(Swap { at: :street(2, 3), one: 2, other: 3 }, "Cy")
  _ = town.plug_in(:person(:bram))
  town.swap(Swap { at: :main, one: 1, other: 2 }, "Di")
  for _ in 0..6 { _ = town.tick() }
  expect town.credit_for(Friendship { needer: :bram, helper: :odile }) == "Bob"
}
