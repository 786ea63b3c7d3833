// Whom each number reaches, the numbers that people dial, and the swaps that move them.
part of town

pub fn Town.reached_by(self, number: Number) -> Subscriber {
  @homes.subscriber_on(@exchange.wiring.route(number))
}

// The number that someone dials about their trouble. It's from the printed directory, so it stays
// the same however the wires are crossed.
pub fn Town.usual_number(self, person: Person) -> Number {
  Wiring.straight().number_of(@homes.line_of(cast.usually_rings(person)))
}

pub fn Town.number_of(self, person: Person) -> Number {
  @exchange.wiring.number_of(@homes.line_of(:person(person)))
}

// Takes down the number that reaches the friend now, for ordinary calls or for a booked one.
fn Town.jot_down(self, friend: Person) -> Jotting { @credits.jot_down(@number_of(friend)) }

fn Town.learn_number(edit self, person: Person, friend: Person) {
  @jottings[(person, friend)] = @jot_down(friend)
}

// The jotting has a credit, or else its number is the one that the friend began with.
spec fn is_accounted_for(jotting: Jotting, friend: Person, homes: Homes) -> Bool {
  jotting.credit_when_jotted is not none
    or homes.subscriber_on(Wiring.straight().route(jotting.number)) == :person(friend)
}

pub fn Town.swap(edit self, swap: Swap, operator: Str) {
  // The numbers on the two paths trade subscribers, and calls that have been dialed are left alone.
  claim every number: Number {
    @reached_by(number) == (old self).reached_by(wiring.counterpart(number, swap))
  }

  claim @exchange.calls == old @exchange.calls

  // A call, a friendship and a number that's been taken down all keep their credit.
  claim @tickets == old @tickets and @credits.by_friendship == old @credits.by_friendship
  claim @jottings == old @jottings

  before = copy @exchange.wiring
  @exchange.swap(swap)
  @credits.note_swap(swap, operator, before, @exchange.wiring)
  @swaps_made = @swaps_made.saturating_add(1)
}

// In `after`, numbers lead where this swap would send them, and the same bookings are waiting.
pub spec fn is_swapped(before: Town, after: Town, swap: Swap) -> Bool {
  after.waiting_bookings() == before.waiting_bookings() and every number: Number {
    after.reached_by(number) == before.reached_by(wiring.counterpart(number, swap))
  }
}

// In any town, whoever makes them, a swap and its immediate undoing leave every number's
// destination and credit as they were.
pub fn undoing_changes_nothing(
  before: Town,
  swap: Swap,
  is_reversed: Bool,
  operator: Str,
  undoer: Str,
  number: Number,
) -> Bool {
  claim result

  var town = before
  town.swap(swap, operator)
  town.swap(
    if is_reversed { Swap { ..swap, one: swap.other, other: swap.one } } else { swap },
    undoer,
  )
  town.reached_by(number) == before.reached_by(number)
    and town.credits.by_number.get(number) == before.credits.by_number.get(number)
}

// The operator whose swap sent the call that made this friendship.
pub fn Town.credit_for(self, pair: Friendship) -> Str {
  proved require @friendships.all.has(pair)

  @credits.by_friendship.get(pair) else panic("every friendship is credited")
}
