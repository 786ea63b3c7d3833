test "the baker and the lighthouse keeper become friends once, whoever rings" {
  (caller, answerer) = each((Person.bram, Person.odile), (Person.odile, Person.bram))
  var friendships = Friendships()
  expect friendships.meet(caller, answerer) == Friendship { needer: :bram, helper: :odile }
  expect friendships.meet(caller, answerer) is none
  expect friendships.helper_of(:bram) == :odile and friendships.helper_of(:odile) is none
}

test "people with nothing for each other stay strangers" {
  var friendships = Friendships()
  expect friendships.meet(:bram, each(Person.hugo, Person.bram)) is none
  expect friendships.all.is_empty()
}
