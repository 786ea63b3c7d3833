import ../helpers { connect, introduce }

// ## Who rings whom

test "left alone, everyone rings their usual wrong number once a night" (seed: u64) {
  var town = Town(seed)
  calls = town.calls_until_morning()
  expect calls.map(scene => scene.caller.name).sorted() == Person.all.map(person => person.name)
  expect calls.all(scene => scene.answerer == cast.usually_rings(scene.caller))
  expect town.night == 2
}

test "a call that a listener prompts is that person's call for the night" (seed: u64) {
  var town = Town(seed)
  _ = town.step()
  caller = town.yet_to_call.last() else panic("the night has only begun")
  _ = town.plug_in(:person(caller))
  calls = town.calls_until_morning()
  expect calls.size == 22 and calls.all(scene => scene.caller != caller)
}

test "someone with two friends rings each of them" {
  var town = Town(1)
  introduce(edit town, :bram, :odile)
  introduce(edit town, :ida, :bram)
  var errands = Set<Errand>()
  for _ in 0..10 {
    for scene in town.calls_until_morning() {
      if scene.caller == :bram { errands.add(scene.errand) }
    }
  }

  expect errands == Set.of([Errand.chat(:odile), Errand.chat(:ida)])
}

// ## Making friends

test "a call makes a friendship whichever end is in need" {
  (caller, answerer) = each((Person.bram, Person.odile), (Person.odile, Person.bram))
  var town = Town(1)
  connect(edit town, town.usual_number(caller), answerer)
  _ = town.finish_call(caller)
  expect town.friendships.all == [Friendship { needer: :bram, helper: :odile }]
}

test "the right person's busy tone makes no friendship" {
  var town = Town(1)
  connect(edit town, town.usual_number(:bram), :odile)
  _ = town.plug_in(:person(:odile))
  expect town.finish_call(:bram).stage is :busy(_)
  expect town.friendships.all.is_empty()
}

test "a friend's call that goes astray can make another friendship" {
  var town = Town(1)
  introduce(edit town, :bram, :odile)
  connect(edit town, town.number_of(:odile), :ida)
  expect town.finish_call(:bram).friendship == Friendship { needer: :ida, helper: :bram }
  expect town.friendships.friends_of(:bram) == [:odile, :ida]
}
