// Which operator gets the credit for a friendship. The credit is an operator's name, and it's
// handed on from a swap to a friendship like this:
//
// 1. A swap gives its operator the credit for each number that it moves (`note_swap`).
// 2. Someone who takes a number down, for a friend or a booking, keeps the credit that it has then
//    (`jot_down`).
// 3. A call takes the credit that its number has when it's dialed (`for_number`). If there's none,
//    a number that was taken down falls back on the credit that was kept with it (`for_jotting`).
//    The town holds this on the call's ticket, out of reach of later swaps.
// 4. A friendship takes the credit of the call that made it, for good (`award`).
must not panic

import ./friendships { Friendship }
import ./wiring { Number, Swap, Wiring }

// A number that someone has taken down.
pub data Jotting { number: Number, credit_when_jotted: Text? }

// The credits are frozen because every change to the shared state copies the town.
data PastSwap { swap: Swap, by_number_before: Frozen<Map<Number, Text>> }

pub type Credits {
  pub readonly by_number: Map<Number, Text> = Map(),
  pub readonly by_friendship: Map<Friendship, Text> = Map(),
  previous_swap: PastSwap? = none,
}

pub fn Credits.new() -> Credits { Credits {} }

// A number that nobody has the credit for goes where it always did, and that would still be so if
// the previous swap were undone.
pub spec fn Credits.accounts_for(self, layout: Wiring) -> Bool {
  (every number: Number {
    @by_number.has(number) or layout.route(number) == Wiring.straight().route(number)
  })
    and if @previous_swap is some(previous) {
      every number: Number {
        previous.by_number_before.has(number)
          or layout.route(wiring.counterpart(number, previous.swap))
            == Wiring.straight().route(number)
      }
    }
}

// `before` and `after` are the wiring on either side of the swap. If it undoes the previous one,
// every number's credit goes back to what it was.
pub fn Credits.note_swap(edit self, swap: Swap, operator: Str, before: Wiring, after: Wiring) {
  proved require @accounts_for(before)
  proved require every number: Number {
    after.route(number) == before.route(wiring.counterpart(number, swap))
  }

  claim @accounts_for(after) and @by_friendship == old @by_friendship

  // An undoing is remembered like any other swap, so that it can be undone in turn.
  latest = PastSwap { swap, by_number_before: Frozen.of(@by_number) }
  if replace(edit @previous_swap, latest) is some(previous) and swap.undoes(previous.swap) {
    @by_number = previous.by_number_before
    return
  }

  for at, number in wiring.all_numbers {
    invariant every moved, _ in old @by_number { @by_number.has(moved) }
    invariant every done in wiring.all_numbers[..at] {
      @by_number.has(done) or after.route(done) == before.route(done)
    }

    if after.route(number) != before.route(number) { @by_number[number] = operator }
  }

  // What the loop has done for each listed number, it has done for every number.
  proof wiring.every_number_is_listed()
}

pub fn Credits.jot_down(self, number: Number) -> Jotting {
  Jotting { number, credit_when_jotted: @for_number(number) }
}

pub fn Credits.for_number(self, number: Number) -> Text? { @by_number.get(number) }

// A number that was taken down before its swap was undone goes astray, though it may now have no
// credit of its own.
pub fn Credits.for_jotting(self, jotting: Jotting) -> Text? {
  @for_number(jotting.number) else jotting.credit_when_jotted
}

pub fn Credits.award(edit self, pair: Friendship, take operator: Text) {
  @by_friendship[pair] = operator
}
