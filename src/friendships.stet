// Who has become friends with whom. Nothing outside this module can make a friendship.
must not panic

import ./cast { Person }

pub data Friendship { needer: Person, helper: Person }

pub type Friendships { pub readonly all: List<Friendship> = [] }  // oldest first
  // In every friendship, one person offers what the other needs.
  claim every pair in @all { pair.helper.offers == pair.needer.needs }
  // Nobody is their own friend.
  claim every pair in @all { pair.helper != pair.needer }
  // A need is met only once.
  claim every person: Person { @all.count(pair => pair.needer == person) <= 1 }

pub fn Friendships.new() -> Friendships { Friendships {} }

pub fn Friendships.helper_of(self, needer: Person) -> Person? {
  claim every helper: Person {
    (result == helper) == @all.has(Friendship { needer, helper })
  }

  @all.first_where(pair => pair.needer == needer)?.helper
}

pub fn Friendships.has_helped(self, helper: Person) -> Bool {
  @all.any(pair => pair.helper == helper)
}

pub spec fn Friendships.are_friends(self, one: Person, other: Person) -> Bool {
  @all.has(Friendship { needer: one, helper: other })
    or @all.has(Friendship { needer: other, helper: one })
}

pub fn Friendships.friends_of(self, person: Person) -> List<Person> {
  claim every other: Person { result.has(other) == @are_friends(person, other) }

  @all.filter_map(pair => {
    if pair.needer == person {
      pair.helper
    } else if pair.helper == person {
      pair.needer
    } else {
      none
    }
  })
}

// Returns the friendship that would form if these two talked. Either can be the one in need.
pub fn Friendships.possible(self, caller: Person, answerer: Person) -> Friendship? {
  if @would_help(answerer, caller) { return Friendship { needer: caller, helper: answerer } }
  if @would_help(caller, answerer) { return Friendship { needer: answerer, helper: caller } }
  none
}

fn Friendships.would_help(self, helper: Person, needer: Person) -> Bool {
  helper.offers == needer.needs and @helper_of(needer) is none
}

// Records that two people have talked, and returns their friendship if it's new.
pub fn Friendships.meet(edit self, caller: Person, answerer: Person) -> Friendship? {
  // It's between these two, and no earlier friendship is lost.
  claim if result is some(pair) {
    (pair.needer == caller and pair.helper == answerer)
      or (pair.needer == answerer and pair.helper == caller)
  }

  claim @all == if result is some(pair) { old @all + [pair] } else { old @all }

  // Two people who suit each other never miss their chance.
  claim if answerer.offers == caller.needs { @all.any(pair => pair.needer == caller) }
  claim if caller.offers == answerer.needs { @all.any(pair => pair.needer == answerer) }

  pair = try @possible(caller, answerer)
  @all.push(pair)
  pair
}
