import ./helpers { helper_for }

test "somebody else offers what each person needs" {
  needer = each(Person.all)
  expect Person.all.any(helper => helper != needer and helper.offers == needer.needs)
}

test "nobody's usual number is any use to either of them" {
  caller = each(Person.all)
  if usually_rings(caller) is :person(answerer) {
    expect answerer != caller
    expect answerer.offers != caller.needs and caller.offers != answerer.needs
  }
}

// The script tells one story in each call.
test "no two people need each other" {
  (one, other) = (each(Person.all), each(Person.all))
  expect one.offers != other.needs or other.offers != one.needs
}

test "help passes round the whole town in one ring, as the souvenir edition says" {
  var person = Person.bram, met = Set<Person>()
  while met.add(person) { person = helper_for(person) }
  expect person == :bram and met.size == Person.all.size
}
