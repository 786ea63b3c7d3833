// The town: its people, and the calls that they make. Time passes here only when `tick` is called.
must not panic

import random
import ./bookings { Booking, Outcome }
import ./cast { Person, Subscriber }
import ./exchange { Call, Exchange, Stage }
import ./friendships { Friendship, Friendships }
import ./homes { Homes }
import ./wiring { Line, Number, Swap, Wiring }

const ticks_between_calls = 5
pub const hush_steps = 20

// Only a night with bookings gets past the evening, which is when ordinary calls begin.
pub type Hour = evening | hush(steps_left: Countdown) | after_midnight
pub type Countdown = Int where 1 <= it <= hush_steps

fn Hour.a_step_later(self) -> Hour {
  :hush(steps_left) = self else return self
  if steps_left == 1 { :after_midnight } else { :hush(steps_left - 1) }
}

// Why someone is calling: about their trouble, or to chat with a friend.
pub type Errand = trouble | chat(friend: Person)

// The parts of a call that the exchange doesn't know.
data Ticket { errand: Errand, crossed_by: Text? }

// A number that someone has taken down, and the operator who had the credit for it then.
data Jotting { number: Number, crossed_by: Text? }

// The credits are frozen because every change to the shared state copies the town.
data PastSwap { swap: Swap, credits_before: Frozen<Map<Number, Text>> }

// A call at one moment, in terms of the people on it.
pub data Scene {
  caller: Person,
  errand: Errand,
  number: Number,
  stage: Stage,
  line: Line,                 // where the call is going
  answerer: Subscriber,       // who lives there
  has_answerer_helped: Bool,  // anyone, before this call
  friendship: Friendship?,    // what comes of it, if they talk
  crossed_by: Text?,          // the operator to credit, which is fixed when it's dialed
}

pub fn Scene.intended(self) -> Subscriber {
  match @errand {
    :trouble => cast.usually_rings(@caller)
    :chat(friend) => :person(friend)
  }
}

pub fn Scene.is_astray(self) -> Bool { @answerer != @intended() }

pub type Event =
  | call(Scene)
  | friendship(Friendship)
  | happy_ending
  | hush
  | midnight(outcomes: List<Outcome>)
  | morning(after_night: Int)

pub type Town {
  pub readonly exchange: Exchange = Exchange(),
  pub readonly friendships: Friendships = Friendships(),
  pub readonly swaps_made: Int = 0,
  pub readonly complaints: Int = 0,
  pub readonly hour: Hour = :evening,
  night: Int = 1,
  bookings: List<Booking> = [],  // tonight's
  homes: Homes,
  rng: random.Rng,
  yet_to_call: List<Person>,  // who hasn't finished a call tonight, in order
  ticks_to_next_call: Size = 0,
  tickets: Map<Person, Ticket> = Map(),                    // of each person's latest call
  jotted_numbers: Map<(Person, Person), Jotting> = Map(),  // what one friend has down for another
  number_credits: Map<Number, Text> = Map(),
  previous_swap: PastSwap? = none,
  credits: Map<Friendship, Text> = Map(),
}
  claim every call in @exchange.calls { has_ticket(call, @homes, @tickets, @friendships) }
  // Friends have a number for each other, and somebody has the credit.
  claim every pair in @friendships.all {
    @jotted_numbers.has((pair.needer, pair.helper))
      and @jotted_numbers.has((pair.helper, pair.needer))
      and @credits.has(pair)
  }

  // A number that nobody has the credit for goes where it always did,
  claim every number: Number {
    @number_credits.has(number) or @exchange.wiring.route(number) == Wiring.straight().route(number)
  }

  // and that would still be so if the previous swap were undone.
  claim if @previous_swap is some(previous) {
    every number: Number {
      previous.credits_before.has(number)
        or @exchange.wiring.route(wiring.counterpart(number, previous.swap))
          == Wiring.straight().route(number)
    }
  }

  // If such a number was taken down for a friend, it's the one that they began with.
  claim every (_, friend), jotting in @jotted_numbers {
    jotting.crossed_by is not none
      or @homes.subscriber_on(Wiring.straight().route(jotting.number)) == :person(friend)
  }

  // A booking is for a call to the caller's helper, and nobody is in two.
  claim every booking in @bookings { @friendships.all.has(bookings.pair_of(booking)) }
  claim @bookings.size <= 3 and bookings.are_apart(@bookings)

  // Some wiring keeps them all at once.
  claim any layout: Wiring { keeps_all(layout, @bookings, @homes) }

  // A booked number with no credit is the one that the friend began with.
  claim every booking in @bookings {
    booking.crossed_by is not none
      or @homes.subscriber_on(Wiring.straight().route(booking.number)) == :person(booking.friend)
  }

  // Every call will be out of the booked calls' way by midnight,
  claim if @hour is :hush(steps_left) {
    every call in @exchange.calls { clears_in_time(call, steps_left, @bookings, @homes) }
  }

  // and after it, nothing is in a booked call's way.
  claim if @hour is :after_midnight { leave_friends_free(@exchange.calls, @bookings, @homes) }

  // Nobody moves house, only a swap changes the wiring, and only a tick moves a call on or
  // changes who is friends.
  claim every method { @homes == old @homes }
  claim every method except [swap] { @exchange.wiring == old @exchange.wiring }
  claim every pub method except [tick] {
    (old @exchange.calls).is_prefix_of(@exchange.calls) and @friendships == old @friendships
  }

  // No command makes or changes a booking or adds a complaint, and only one moves the clock.
  claim every pub method except [tick] {
    @bookings == old @bookings and @complaints == old @complaints
  }

  claim every pub method except [tick, cut_hush_short] { @hour == old @hour }

spec fn keeps_all(layout: Wiring, booked: [Booking], homes: Homes) -> Bool {
  every booking in booked {
    homes.subscriber_on(layout.route(booking.number)) == :person(booking.friend)
  }
}

// The call is over after this many steps if it's to or from a booked caller, and two steps later if
// it's to or from a booked friend.
spec fn clears_in_time(call: Call, steps: Int, booked: [Booking], homes: Homes) -> Bool {
  left = exchange.steps_left(call.stage)
  from = homes.subscriber_on(call.caller)
  to = homes.subscriber_on(call.wiring.route(call.number))
  every booking in booked {
    (if from == :person(booking.caller) or to == :person(booking.caller) { left <= steps })
      and (if from == :person(booking.friend) or to == :person(booking.friend) {
        left <= steps + 2
      })
  }
}

// A call that's still being dialed, and is going to a booked friend, will find the line free.
spec fn leave_friends_free(calls: [Call], booked: [Booking], homes: Homes) -> Bool {
  every call in calls {
    to = homes.subscriber_on(call.wiring.route(call.number))
    if exchange.steps_left(call.stage) > 3
        and any booking in booked { to == :person(booking.friend) } {
      exchange.has_clear_way(call, calls)
    }
  }
}

// The caller is a person with a ticket, and it names an operator if the call can make a friendship.
spec fn has_ticket(
  call: Call,
  homes: Homes,
  tickets: Map<Person, Ticket>,
  friendships: Friendships,
) -> Bool {
  :person(caller) = homes.subscriber_on(call.caller) else return false
  ticket = tickets.get(caller) else return false
  :person(answerer) = homes.subscriber_on(call.wiring.route(call.number)) else return true
  ticket.crossed_by is not none or friendships.possible(caller, answerer) is none
}

// The same seed gives the same town.
pub fn Town.new(seed: u64) -> Town {
  claim result.friendships.all.is_empty() and result.exchange.calls.is_empty()
  claim result.waiting_bookings().is_empty() and result.complaints == 0

  var rng = random.new(seed)
  homes = Homes.shuffled(edit rng)
  yet_to_call = everyone_shuffled(edit rng)
  Town { homes, rng, yet_to_call }
}

fn everyone_shuffled(edit rng: random.Rng) -> List<Person> {
  rng.sample(Person.all, Person.all.size)
}

pub fn Town.is_happy(self) -> Bool { @friendships.all.size == Person.all.size }

// Returns a town of the same people, in new homes and with all their troubles back.
pub fn Town.successor(edit self) -> Town {
  claim has_everyone_moved(self, result)

  // Over a third of all layouts will do, and drawing again leaves each of them as likely.
  loop {
    next = Town(@rng.next())
    if next.homes.differs_everywhere_from(@homes) { return next }
  }
}

pub spec fn has_everyone_moved(before: Town, after: Town) -> Bool {
  every line: Line {
    after.homes.subscriber_on(line) != before.homes.subscriber_on(line)
  }
}

// ## Numbers

pub fn Town.reached_by(self, number: Number) -> Subscriber {
  @homes.subscriber_on(@exchange.wiring.route(number))
}

// The number that someone dials about their trouble. It's from the printed directory, so it stays
// the same however the wires are crossed.
pub fn Town.usual_number(self, person: Person) -> Number {
  Wiring.straight().number_of(@homes.line_of(cast.usually_rings(person)))
}

pub fn Town.number_of(self, person: Person) -> Number {
  @exchange.wiring.number_of(@homes.line_of(:person(person)))
}

fn Town.jot_down(edit self, person: Person, friend: Person) {
  number = @number_of(friend)
  @jotted_numbers[(person, friend)] = Jotting { number, crossed_by: @number_credits.get(number) }
}

pub fn Town.swap(edit self, swap: Swap, operator: Str) {
  // The numbers on the two paths trade subscribers, and calls that have been dialed are left alone.
  claim every number: Number {
    @reached_by(number) == (old self).reached_by(wiring.counterpart(number, swap))
  }

  claim @exchange.calls == old @exchange.calls

  // A call, a friendship and a number that's been taken down all keep their credit.
  claim @tickets == old @tickets and @credits == old @credits
  claim @jotted_numbers == old @jotted_numbers

  before = copy @exchange.wiring
  @exchange.swap(swap)
  @swaps_made = @swaps_made.saturating_add(1)

  // An undoing is remembered like any other swap, so that it can be undone in turn.
  latest = PastSwap { swap, credits_before: Frozen.of(@number_credits) }
  if replace(edit @previous_swap, latest) is some(previous) and swap.undoes(previous.swap) {
    @number_credits = previous.credits_before
    return
  }

  for at, number in wiring.all_numbers {
    invariant every moved, _ in old @number_credits { @number_credits.has(moved) }
    invariant every done in wiring.all_numbers[..at] {
      @number_credits.has(done) or @exchange.wiring.route(done) == before.route(done)
    }

    if @exchange.wiring.route(number) != before.route(number) { @number_credits[number] = operator }
  }

  // What the loop has done for each listed number, it has done for every number.
  proof wiring.every_number_is_listed()
}

// In `after`, numbers lead where this swap would send them, and the same bookings are waiting.
pub spec fn is_swapped(before: Town, after: Town, swap: Swap) -> Bool {
  after.waiting_bookings() == before.waiting_bookings() and every number: Number {
    after.reached_by(number) == before.reached_by(wiring.counterpart(number, swap))
  }
}

// In any town, whoever makes them, a swap and its immediate undoing leave every number's
// destination and credit as they were.
pub fn undoing_changes_nothing(
  before: Town,
  swap: Swap,
  is_reversed: Bool,
  operator: Str,
  undoer: Str,
  number: Number,
) -> Bool {
  claim result

  var town = before
  town.swap(swap, operator)
  town.swap(
    if is_reversed { Swap { ..swap, one: swap.other, other: swap.one } } else { swap },
    undoer,
  )
  town.reached_by(number) == before.reached_by(number)
    and town.number_credits.get(number) == before.number_credits.get(number)
}

// The operator whose swap sent the call that made this friendship.
pub fn Town.credit_for(self, pair: Friendship) -> Str {
  proved require @friendships.all.has(pair)

  @credits.get(pair) else panic("every friendship is credited")
}

// ## Calls

// The call has got through, and the next step is its last remark. Returns the people at its ends.
spec fn last_words_between(call: Call, homes: Homes) -> (Person, Person)? {
  :talking(callee, remark) = call.stage else return none
  :person(caller) = homes.subscriber_on(call.caller) else return none
  :person(answerer) = homes.subscriber_on(callee) else return none
  if remark + 1 == exchange.last_remark { (caller, answerer) } else { none }
}

spec fn is_made_by(pair: Friendship, call: Call, homes: Homes) -> Bool {
  ends = last_words_between(call, homes)
  ends == (pair.needer, pair.helper) or ends == (pair.helper, pair.needer)
}

spec fn has_met_needs(call: Call, homes: Homes, friendships: Friendships) -> Bool {
  (caller, answerer) = last_words_between(call, homes) else return true
  are_needs_met(caller, answerer, friendships)
}

spec fn are_needs_met(caller: Person, answerer: Person, friendships: Friendships) -> Bool {
  (answerer.offers != caller.needs or friendships.all.any(pair => pair.needer == caller))
    and (caller.offers != answerer.needs or friendships.all.any(pair => pair.needer == answerer))
}

// The event shows the call one step later, going where its own copy of the wiring leads.
spec fn moves_on(event: Event, call: Call, homes: Homes) -> Bool {
  event is :call(scene)
    and homes.subscriber_on(call.caller) == :person(scene.caller)
    and scene.number == call.number
    and scene.answerer == homes.subscriber_on(call.wiring.route(call.number))
    and exchange.follows(scene.stage, call.stage)
}

// A call that's shown, and isn't over, is still in the exchange at just that stage.
spec fn is_up_to_date(event: Event, calls: [Call], homes: Homes) -> Bool {
  :call(scene) = event else return true
  scene.stage.is_last() or any call in calls {
    homes.subscriber_on(call.caller) == :person(scene.caller)
      and call.stage == scene.stage
      and homes.subscriber_on(call.wiring.route(call.number)) == scene.answerer
  }
}

// The event shows the booked call being dialed, on its way to this subscriber.
spec fn dials(event: Event, booking: Booking, answerer: Subscriber) -> Bool {
  event is :call(scene)
    and scene.stage is :lifted
    and scene.caller == booking.caller
    and scene.number == booking.number
    and scene.answerer == answerer
}

spec fn finds_friend_busy(event: Event, booked: [Booking]) -> Bool {
  event is :call(scene)
    and scene.stage is :busy(_)
    and any booking in booked { scene.answerer == :person(booking.friend) }
}

spec fn Town.count_broken(self) -> Int {
  @bookings.count(booking => @reached_by(booking.number) != :person(booking.friend))
}

pub fn Town.tick(edit self) -> List<Event> {
  claim every event in result { is_up_to_date(event, @exchange.calls, @homes) }
  claim every call in old @exchange.calls {
    any event in result { moves_on(event, call, @homes) }
  }

  // New friends are the two ends of a conversation that has just finished.
  claim every pair in @friendships.all {
    (old @friendships.all).has(pair)
      or any call in old @exchange.calls { is_made_by(pair, call, @homes) }
  }

  // Whenever a conversation finishes, a need that one end can meet for the other is met.
  claim every call in old @exchange.calls { has_met_needs(call, @homes, @friendships) }

  // Friendships never end.
  claim (old @friendships.all).is_prefix_of(@friendships.all)

  // Just the new ones are announced.
  claim every pair: Friendship {
    result.has(:friendship(pair))
      == (@friendships.all.has(pair) and not (old @friendships.all).has(pair))
  }

  // The hush counts down to midnight, unless the town is finished first.
  claim if old @hour is :hush(steps_left) and not @is_happy() {
    if steps_left == 1 {
      @hour is :after_midnight
    } else {
      @hour is :hush(next) and next == steps_left - 1
    }
  }

  // Midnight is announced once, as the hush runs out, and there's no other hush before the morning.
  claim result.count(event => event is :midnight(_))
    == if old @hour is :hush(1) and not @is_happy() { 1 } else { 0 }

  claim if old @hour is :after_midnight {
    @hour is :after_midnight or result.has(:morning(old @night))
  }

  // At midnight, each booked call is dialed, and goes where its number then leads.
  claim if old @hour is :hush(1) and not @is_happy() {
    every booking in old @bookings {
      any event in result { dials(event, booking, (old self).reached_by(booking.number)) }
    }
  }

  // Each that doesn't lead to its friend is one complaint, and nothing else ever is.
  claim @complaints
    == if old @hour is :hush(1) and not @is_happy() {
      (old @complaints).saturating_add((old self).count_broken())
    } else {
      old @complaints
    }

  // No call to a booked friend then gets the busy tone, and the morning waits for them all to end.
  claim if old @hour is :after_midnight {
    every event in result { not finds_friend_busy(event, old @bookings) }
  }

  claim if old @hour is :after_midnight and @hour is not :after_midnight {
    every call in @exchange.calls { call.stage is :lifted }
  }

  // Bookings change only at dawn, when their numbers reach the friends, or when they lapse.
  claim if result.has(:morning(old @night)) {
    keeps_all(@exchange.wiring, @bookings, @homes)
  } else {
    @bookings == old @bookings or (@is_happy() and @bookings.is_empty())
  }

  claim if @is_happy() { @waiting_bookings().is_empty() and @hour is not :hush(_) }

  hour_before = @hour
  events = @move_calls()

  // Once the last trouble is mended, waiting bookings lapse and any hush ends.
  if @is_happy() and hour_before is not :after_midnight {
    @hour = :evening
    @bookings.clear()
  } else if hour_before is :hush(1) {
    return events + @strike_midnight()
  }

  events + @keep_time()
}

// Moves every call on by a step, and makes the friendships that come of those that end.
// Any hush counts down at the same moment, since an early midnight is timed by these calls.
fn Town.move_calls(edit self) -> List<Event> {
  claim every event in result { is_up_to_date(event, @exchange.calls, @homes) }
  claim every call in old @exchange.calls {
    any event in result { moves_on(event, call, @homes) }
  }

  claim every pair in @friendships.all {
    (old @friendships.all).has(pair)
      or any call in old @exchange.calls { is_made_by(pair, call, @homes) }
  }

  claim every call in old @exchange.calls { has_met_needs(call, @homes, @friendships) }

  claim (old @friendships.all).is_prefix_of(@friendships.all)

  claim every pair: Friendship {
    result.has(:friendship(pair))
      == (@friendships.all.has(pair) and not (old @friendships.all).has(pair))
  }

  claim @hour == (old @hour).a_step_later() and @bookings == old @bookings
  claim @complaints == old @complaints and @night == old @night
  claim every event in result { event is not :morning(_) | :midnight(_) }
  claim if old @hour is :hush(1) {
    every call in @exchange.calls { clears_in_time(call, 0, @bookings, @homes) }
  }

  claim if old @hour is :after_midnight {
    every event in result { not finds_friend_busy(event, @bookings) }
  }

  var events = List<Event>()
  calls = @exchange.step()
  @hour = @hour.a_step_later()
  for at, call in calls {
    invariant @homes == old @homes and @exchange.wiring == old @exchange.wiring
    invariant every done in 0..at {
      any event in events { moves_on(event, (old @exchange.calls)[done], @homes) }
    }

    invariant every pair: Friendship {
      events.has(:friendship(pair))
        == (@friendships.all.has(pair) and not (old @friendships.all).has(pair))
    }

    invariant every pair in @friendships.all {
      (old @friendships.all).has(pair)
        or any earlier in old @exchange.calls { is_made_by(pair, earlier, @homes) }
    }

    invariant every done in 0..at {
      has_met_needs((old @exchange.calls)[done], @homes, @friendships)
    }

    invariant every each in calls { has_ticket(each, @homes, @tickets, @friendships) }

    scene = @scene_of(call)
    events.push(:call(scene))
    if scene.stage.is_last() and @hang_up(scene) is some(pair) {
      events.push(:friendship(pair))
      if @is_happy() { events.push(:happy_ending) }
    }
  }

  events
}

// Counts down to whatever comes next: an ordinary call, the hush or the morning.
fn Town.keep_time(edit self) -> List<Event> {
  claim @friendships == old @friendships and (old @exchange.calls).is_prefix_of(@exchange.calls)
  claim every event in result { is_up_to_date(event, @exchange.calls, @homes) }
  claim every event in result {
    event is not :friendship(_) | :midnight(_)
      and (if event is :call(scene) { scene.stage is :lifted })
  }

  claim if result.has(:morning(old @night)) {
    keeps_all(@exchange.wiring, @bookings, @homes)
  } else {
    @bookings == old @bookings
  }

  var events = List<Event>()
  match @hour {
    :evening => {
      if @ticks_to_next_call > 0 {
        @ticks_to_next_call -= 1
        return []
      }

      if @yet_to_call.is_empty() {
        if not @bookings.is_empty() {
          @hour = :hush(hush_steps)
          return [:hush]
        }

        events.push(@dawn())
      }
    }
    :hush(_) => return []
    :after_midnight => {
      if not @exchange.calls.is_empty() { return [] }
      events.push(@dawn())
    }
  }

  if @yet_to_call.first_where(person => @call_with(:person(person)) is none) is some(caller) {
    events.push(:call(@start_call(caller)))
    @ticks_to_next_call = ticks_between_calls - 1
  }

  events
}

// Brings midnight to the first step at which ordinary and booked calls can't spoil each other.
pub fn Town.cut_hush_short(edit self) {
  // Only the count changes, and outside the hush, nothing does.
  claim identical(self, Town { ..old self, hour: @hour })
  claim if old @hour is not :hush(_) { identical(self, old self) }

  // Midnight is never put off, and is at most six steps away.
  claim if old @hour is :hush(before) { @hour is :hush(after) and after <= min(before, 6) }

  // No earlier step would do,
  claim if @hour is :hush(after) {
    every sooner in 1..after {
      any call in @exchange.calls { not clears_in_time(call, sooner, @bookings, @homes) }
    }
  }

  // and it's the very next one, unless a call is to or from someone in a booking.
  claim if old @hour is :hush(_) {
    @hour is :hush(1) or any call in @exchange.calls {
      @is_booked(call.caller) or @is_booked(call.wiring.route(call.number))
    }
  }

  :hush(steps_left) = @hour else return
  for steps in 1..steps_left {
    if not @exchange.calls.any(call => @is_in_the_way(call, steps)) {
      @hour = :hush(steps)
      return
    }
  }
}

spec fn Town.is_booked(self, line: Line) -> Bool {
  @homes.subscriber_on(line) is :person(person)
    and any booking in @bookings { person == booking.caller or person == booking.friend }
}

// The call may still need a booked caller's line at midnight, or a booked friend's when it's rung.
fn Town.is_in_the_way(self, call: Call, steps_to_midnight: Countdown) -> Bool {
  claim result == not clears_in_time(call, steps_to_midnight, @bookings, @homes)

  overrun = call.stage.steps_to_go() - steps_to_midnight
  from = @homes.subscriber_on(call.caller)
  to = @homes.subscriber_on(call.wiring.route(call.number))
  @bookings.any(booking => {
    (caller, friend) = (Subscriber.person(booking.caller), Subscriber.person(booking.friend))
    ((from == caller or to == caller) and overrun > 0)
      or ((from == friend or to == friend) and overrun >= exchange.steps_to_dial)
  })
}

// Begins the next night, and returns the news that this one is over.
fn Town.dawn(edit self) -> Event {
  morning = Event.morning(@night)
  @night = @night.saturating_add(1)
  @hour = :evening
  @yet_to_call = everyone_shuffled(edit @rng)
  pairs: List<Friendship> = if @is_happy() {
    []
  } else {
    bookings.draw(@friendships.all, edit @rng)
  }

  @bookings = pairs.map(pair => @booking_for(pair))

  // The wiring as it stands is the one that keeps them all.
  prove keeps_all(@exchange.wiring, @bookings, @homes)
  morning
}

fn Town.booking_for(self, pair: Friendship) -> Booking {
  number = @number_of(pair.helper)
  crossed_by: Text? = @number_credits.get(number)
  Booking { caller: pair.needer, friend: pair.helper, number, crossed_by }
}

// Judges every booking by the wiring as it stands, and dials them all.
fn Town.strike_midnight(edit self) -> List<Event> {
  proved require @hour is :after_midnight
  proved require every call in @exchange.calls { clears_in_time(call, 0, @bookings, @homes) }

  claim (old @exchange.calls).is_prefix_of(@exchange.calls)
  claim @friendships == old @friendships and @bookings == old @bookings
  claim @hour is :after_midnight and result.count(event => event is :midnight(_)) == 1
  claim @complaints == (old @complaints).saturating_add((old self).count_broken())
  claim every event in result { is_up_to_date(event, @exchange.calls, @homes) }
  claim every event in result {
    event is :midnight(_) or (event is :call(scene) and scene.stage is :lifted)
  }

  claim every booking in old @bookings {
    any event in result { dials(event, booking, (old self).reached_by(booking.number)) }
  }

  outcomes = @bookings.map(booking => Outcome { booking, is_kept: @keeps(booking) })
  @complaints = @complaints.saturating_add(outcomes.count(outcome => not outcome.is_kept))

  var events: List<Event> = [:midnight(outcomes)]
  for at, booking in copy @bookings {
    invariant @homes == old @homes and @exchange.wiring == old @exchange.wiring
    invariant @friendships == old @friendships and @bookings == old @bookings
    invariant @hour is :after_midnight and events.count(event => event is :midnight(_)) == 1
    invariant @complaints == (old @complaints).saturating_add((old self).count_broken())
    invariant every event in events { is_up_to_date(event, @exchange.calls, @homes) }
    invariant every event in events {
      event is :midnight(_) or (event is :call(scene) and scene.stage is :lifted)
    }

    invariant every done in @bookings[..at] {
      any event in events { dials(event, done, (old self).reached_by(done.number)) }
    }

    invariant (old @exchange.calls).is_prefix_of(@exchange.calls)
    invariant every call in @exchange.calls {
      clears_in_time(call, 0, @bookings, @homes) or any done in 0..at {
        @homes.subscriber_on(call.caller) == :person(@bookings[done].caller)
          and call.number == @bookings[done].number
          and call.wiring == @exchange.wiring
          and call.stage is :lifted
      }
    }

    jotting = Jotting { number: booking.number, crossed_by: booking.crossed_by }
    events.push(:call(@dial(booking.caller, :chat(booking.friend), jotting)))
  }

  events
}

fn Town.keeps(self, booking: Booking) -> Bool {
  @reached_by(booking.number) == :person(booking.friend)
}

pub fn Town.waiting_bookings(self) -> [Booking] {
  if @hour is :after_midnight { [] } else { @bookings }
}

pub fn Town.people_yet_to_call(self) -> Int { @yet_to_call.size }

fn Town.call_with(self, subscriber: Subscriber) -> Scene? {
  @scene_of(try @exchange.call_on(@homes.line_of(subscriber)))
}

// Returns the call that's on a subscriber's line. If there's none, the click of the operator's plug
// reminds a person to make theirs, so that players needn't wait for it. From the hush until the
// morning, they keep the line free instead.
pub fn Town.plug_in(edit self, subscriber: Subscriber) -> Scene? {
  // It's that subscriber's call, and in the evening only a recording can be without one.
  claim if result is some(scene) {
    subscriber == :person(scene.caller)
      or (scene.answerer == subscriber and scene.stage is :talking(_, _))
  }

  claim if subscriber is :person(_) and old @hour is :evening { result is not none }
  claim if result is some(scene) { exchange.is_on_the_way(scene.stage, scene.line) }

  // From the hush until the morning, it starts no call.
  claim if old @hour is not :evening { @exchange.calls == old @exchange.calls }

  // The call is really in the exchange, and isn't over.
  claim if result is some(scene) {
    not scene.stage.is_last() and is_up_to_date(:call(scene), @exchange.calls, @homes)
  }

  if @call_with(subscriber) is some(scene) { return scene }
  if @hour is not :evening { return none }
  @start_call(try subscriber.as_person())
}

fn Town.start_call(edit self, caller: Person) -> Scene {
  proved require not @exchange.calls.any(call => call.holds(@homes.line_of(:person(caller))))
  proved require @hour is :evening

  // The call is for whoever the number reaches now.
  claim result.caller == caller and result.answerer == (old self).reached_by(result.number)

  errand = @choose_errand(caller)
  jotting = match errand {
    :trouble => Jotting { number: @usual_number(caller), crossed_by: none }
    :chat(friend) => @jotted_numbers.get((caller, friend)) else panic("friends trade numbers")
  }

  @dial(caller, errand, jotting)
}

// Dials a number that the caller has down, for an ordinary call or a booked one.
fn Town.dial(edit self, caller: Person, errand: Errand, jotting: Jotting) -> Scene {
  proved require not @exchange.calls.any(call => call.holds(@homes.line_of(:person(caller))))
  proved require @hour is not :hush(_)
  proved require if @hour is :after_midnight {
    (every booking in @bookings { booking.friend != caller }) and every call in @exchange.calls {
      clears_in_time(call, 0, @bookings, @homes)
        or (call.wiring == @exchange.wiring
          and call.number != jotting.number
          and every booking in @bookings {
            @homes.subscriber_on(call.caller) != :person(booking.friend)
          })
    }
  }

  proved require if errand is :chat(friend) { @friendships.are_friends(caller, friend) }
  proved require if jotting.crossed_by is none {
    @homes.subscriber_on(Wiring.straight().route(jotting.number)) == match errand {
      :trouble => cast.usually_rings(caller)
      :chat(friend) => :person(friend)
    }
  }

  claim result.caller == caller and result.number == jotting.number and result.stage is :lifted
  claim result.answerer == (old self).reached_by(jotting.number)

  // A number that was taken down before its swap was undone goes astray, though it may now have no
  // credit of its own.
  number = jotting.number
  crossed_by: Text? = @number_credits.get(number) else jotting.crossed_by

  prove if crossed_by is none {
    @reached_by(number) == match errand {
      :trouble => cast.usually_rings(caller)
      :chat(friend) => :person(friend)
    }
  }

  prove if crossed_by is none and @reached_by(number) is :person(answerer) {
    @friendships.possible(caller, answerer) is none
  }

  prove every other in @exchange.calls { @homes.subscriber_on(other.caller) != :person(caller) }

  call =
    @exchange.dial(@homes.line_of(:person(caller)), number) else panic("the caller's line is free")
  @tickets[caller] = Ticket { errand, crossed_by }
  @scene_of(call)
}

// A trouble comes first. Once it's over, a person has time for their friends.
fn Town.choose_errand(edit self, caller: Person) -> Errand {
  claim (result is :trouble) == (@friendships.helper_of(caller) is none)
  claim if result is :chat(friend) { @friendships.are_friends(caller, friend) }
  claim identical(self, Town { ..old self, rng: @rng })

  if @friendships.helper_of(caller) is none { return :trouble }
  :chat(@rng.choice(@friendships.friends_of(caller)) else panic("a helper is a friend"))
}

// Returns the friendship that the call has made.
fn Town.hang_up(edit self, scene: Scene) -> Friendship? {
  proved require if scene.answerer is :person(answerer) and scene.crossed_by is none {
    @friendships.possible(scene.caller, answerer) is none
  }

  // Nobody makes a friend through a busy tone.
  claim if scene.stage is not :talking(_, _) { @friendships.all == old @friendships.all }

  // Two people who have talked become friends if they can.
  claim if scene.stage is :talking(_, _) and scene.answerer is :person(answerer) {
    result == (old @friendships).possible(scene.caller, answerer)
      and are_needs_met(scene.caller, answerer, @friendships)
  } else {
    result is none
  }

  claim @friendships.all
    == if result is some(pair) { old @friendships.all + [pair] } else { old @friendships.all }

  @yet_to_call.retain(person => person != scene.caller)

  // Someone who misses a friend finds out the new number, so no swap parts them for good.
  if scene.errand is :chat(friend) and scene.is_astray() { @jot_down(scene.caller, friend) }

  if scene.stage is not :talking(_, _) { return none }
  answerer = try scene.answerer.as_person()

  // The credit and the numbers come first, so that no friendship is ever without them.
  pair = try @friendships.possible(scene.caller, answerer)
  @credits[pair] = scene.crossed_by else panic("only a swap sends a call to someone new")
  @jot_down(pair.needer, pair.helper)
  @jot_down(pair.helper, pair.needer)
  @friendships.meet(scene.caller, answerer)
}

fn Town.scene_of(self, call: Call) -> Scene {
  proved require has_ticket(call, @homes, @tickets, @friendships)

  caller = @homes.subscriber_on(call.caller).as_person() else panic("recordings make no calls")
  ticket = @tickets.get(caller) else panic("every call has a ticket")
  line = call.wiring.route(call.number)
  answerer = @homes.subscriber_on(line)
  Scene {
    caller,
    errand: ticket.errand,
    crossed_by: ticket.crossed_by,
    number: call.number,
    stage: call.stage,
    line,
    answerer,
    has_answerer_helped: answerer is :person(person) and @friendships.has_helped(person),
    friendship: if answerer is :person(other) {
      @friendships.possible(caller, other)
    } else {
      none
    },
  }
}
