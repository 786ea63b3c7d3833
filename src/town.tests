// Returns each call that's dialed from now until the morning.
fn Town.calls_until_morning(edit self) -> List<Scene> {
  var dialed = List<Scene>()
  loop {
    for event in @tick() {
      if event is :morning { return dialed }
      if event is :call(scene) and scene.stage is :lifted { dialed.push(scene) }
    }
  }
}

test "left alone, everyone rings their usual wrong number once a night" (seed: u64) {
  var town = Town(seed)
  calls = town.calls_until_morning()
  expect calls.map(scene => scene.caller.name).sorted() == Person.all.map(person => person.name)
  expect calls.all(scene => scene.answerer == cast.usually_rings(scene.caller))
  expect town.night == 2
}

test "people go on dialing the same number after it's been redirected" {
  var town = Town(1)
  town.swap(Swap { at: :street(2, 3), one: 1, other: 2 })
  call =
    town.calls_until_morning().first_where(scene => scene.caller == :bram) else panic("no call")
  expect "{call.number}" == "231" and call.answerer == :person(:odile)
}

fn Town.send(edit self, number: Number, to: Person) {
  for swap in @exchange.wiring.swaps_to_send(number, @homes.line_of(:person(to))) { @swap(swap) }
}

// Has an idle person make their call, and returns its last moment.
fn Town.finish_call(edit self, caller: Person) -> Scene {
  _ = @start_call(caller)
  loop {
    for event in @tick() {
      if event is :call(scene) and scene.caller == caller and scene.stage.is_last() { return scene }
    }
  }
}

test "a call makes a friendship whichever end is in need" {
  (caller, answerer) = each((Person.bram, Person.odile), (Person.odile, Person.bram))
  var town = Town(1)
  town.send(town.usual_number(caller), answerer)
  _ = town.finish_call(caller)
  expect town.friendships.all == [Friendship { needer: :bram, helper: :odile }]
}

test "the right person's busy tone makes no friendship" {
  var town = Town(1)
  town.send(town.usual_number(:bram), :odile)
  _ = town.plug_in(:person(:odile))
  expect town.finish_call(:bram).stage is :busy(_)
  expect town.friendships.all.is_empty()
}
