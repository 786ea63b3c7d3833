// Whom each number reaches, the numbers that people dial, and the swaps that move them.
part of town

// A number that someone has taken down, and the operator who had the credit for it then.
data Jotting { number: Number, crossed_by: Text? }

// The credits are frozen because every change to the shared state copies the town.
data PastSwap { swap: Swap, credits_before: Frozen<Map<Number, Text>> }

pub fn Town.reached_by(self, number: Number) -> Subscriber {
  @homes.subscriber_on(@exchange.wiring.route(number))
}

// The number that someone dials about their trouble. It's from the printed directory, so it stays
// the same however the wires are crossed.
pub fn Town.usual_number(self, person: Person) -> Number {
  Wiring.straight().number_of(@homes.line_of(cast.usually_rings(person)))
}

pub fn Town.number_of(self, person: Person) -> Number {
  @exchange.wiring.number_of(@homes.line_of(:person(person)))
}

fn Town.jot_down(edit self, person: Person, friend: Person) {
  number = @number_of(friend)
  @jotted_numbers[(person, friend)] = Jotting { number, crossed_by: @number_credits.get(number) }
}

pub fn Town.swap(edit self, swap: Swap, operator: Str) {
  // The numbers on the two paths trade subscribers, and calls that have been dialed are left alone.
  claim every number: Number {
    @reached_by(number) == (old self).reached_by(wiring.counterpart(number, swap))
  }

  claim @exchange.calls == old @exchange.calls

  // A call, a friendship and a number that's been taken down all keep their credit.
  claim @tickets == old @tickets and @credits == old @credits
  claim @jotted_numbers == old @jotted_numbers

  before = copy @exchange.wiring
  @exchange.swap(swap)
  @swaps_made = @swaps_made.saturating_add(1)

  // An undoing is remembered like any other swap, so that it can be undone in turn.
  latest = PastSwap { swap, credits_before: Frozen.of(@number_credits) }
  if replace(edit @previous_swap, latest) is some(previous) and swap.undoes(previous.swap) {
    @number_credits = previous.credits_before
    return
  }

  for at, number in wiring.all_numbers {
    invariant every moved, _ in old @number_credits { @number_credits.has(moved) }
    invariant every done in wiring.all_numbers[..at] {
      @number_credits.has(done) or @exchange.wiring.route(done) == before.route(done)
    }

    if @exchange.wiring.route(number) != before.route(number) { @number_credits[number] = operator }
  }

  // What the loop has done for each listed number, it has done for every number.
  proof wiring.every_number_is_listed()
}

// In `after`, numbers lead where this swap would send them, and the same bookings are waiting.
pub spec fn is_swapped(before: Town, after: Town, swap: Swap) -> Bool {
  after.waiting_bookings() == before.waiting_bookings() and every number: Number {
    after.reached_by(number) == before.reached_by(wiring.counterpart(number, swap))
  }
}

// In any town, whoever makes them, a swap and its immediate undoing leave every number's
// destination and credit as they were.
pub fn undoing_changes_nothing(
  before: Town,
  swap: Swap,
  is_reversed: Bool,
  operator: Str,
  undoer: Str,
  number: Number,
) -> Bool {
  claim result

  var town = before
  town.swap(swap, operator)
  town.swap(
    if is_reversed { Swap { ..swap, one: swap.other, other: swap.one } } else { swap },
    undoer,
  )
  town.reached_by(number) == before.reached_by(number)
    and town.number_credits.get(number) == before.number_credits.get(number)
}

// The operator whose swap sent the call that made this friendship.
pub fn Town.credit_for(self, pair: Friendship) -> Str {
  proved require @friendships.all.has(pair)

  @credits.get(pair) else panic("every friendship is credited")
}
