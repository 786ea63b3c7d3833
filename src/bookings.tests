import ./helpers { helper_for }

fn friendship_of(needer: Person) -> Friendship { Friendship { needer, helper: helper_for(needer) } }

test "up to three pairs are drawn, with nobody twice, and fewer only if no other would fit" (
  seed: u64,
  helped: Set<Person>,
) {
  var rng = random.new(seed)
  pairs = helped.map(friendship_of)
  drawn = draw(pairs, edit rng)
  people = Set.of(drawn.map(pair => pair.needer) + drawn.map(pair => pair.helper))
  expect drawn.size <= 3 and drawn.all(pair => pairs.has(pair)) and people.size == 2 * drawn.size
  expect drawn.size == 3 or pairs.all(pair => people.has(pair.needer) or people.has(pair.helper))
}

test "any pair can be drawn" {
  var rng = random.new(1), callers = Set<Person>()
  for _ in 0..100 {
    drawn = draw(Person.all.map(friendship_of), edit rng)
    expect drawn.size == 3
    for pair in drawn { callers.add(pair.needer) }
  }

  expect callers.size == 24
}
