// The town: its people, and the calls that they make. Time passes here only when `tick` is called.
import random
import ./cast { Person, Subscriber }
import ./exchange { Call, Exchange, Stage }
import ./friendships { Friendship, Friendships }
import ./homes { Homes }
import ./wiring { Line, Number, Swap, Wiring }

const ticks_between_calls = 5

// A call at one moment, in terms of the people on it.
pub data Scene {
  caller: Person,
  number: Number,
  stage: Stage,
  line: Line,               // where the call is going
  answerer: Subscriber,     // who lives there
  friendship: Friendship?,  // what comes of it, if they talk
}

pub type Event = call(Scene) | friendship(Friendship) | morning

pub type Town {
  pub readonly exchange: Exchange = Exchange(),
  pub readonly friendships: Friendships = Friendships(),
  pub readonly night: Int = 1,
  homes: Homes,
  rng: random.Rng,
  yet_to_call: List<Person>,  // tonight, in order
  ticks_to_next_call: Size = 0,
}

// The same seed gives the same town.
pub fn Town.new(seed: u64) -> Town {
  var rng = random.new(seed)
  homes = Homes.shuffled(edit rng)
  yet_to_call = everyone_shuffled(edit rng)
  Town { homes, rng, yet_to_call }
}

fn everyone_shuffled(edit rng: random.Rng) -> List<Person> {
  rng.sample(Person.all, Person.all.size)
}

// ## Numbers

pub fn Town.reached_by(self, number: Number) -> Subscriber {
  @homes.subscriber_on(@exchange.wiring.route(number))
}

// The number that someone dials about their trouble. It's from the printed directory, so it stays
// the same however the wires are crossed.
pub fn Town.usual_number(self, person: Person) -> Number {
  Wiring.straight().number_of(@homes.line_of(cast.usually_rings(person)))
}

pub fn Town.swap(edit self, swap: Swap) { @exchange.swap(swap) }

// ## Calls

pub fn Town.tick(edit self) -> List<Event> {
  var events = List<Event>()
  for call in @exchange.step() {
    scene = @scene_of(call)
    events.push(:call(scene))
    if scene.stage.is_last() and @hang_up(scene) is some(pair) { events.push(:friendship(pair)) }
  }

  if @ticks_to_next_call > 0 {
    @ticks_to_next_call -= 1
    return events
  }

  if @yet_to_call.is_empty() {
    @night += 1
    @yet_to_call = everyone_shuffled(edit @rng)
    events.push(:morning)
  }

  if @yet_to_call.first_where(person => @call_with(:person(person)) is none) is some(caller) {
    events.push(:call(@start_call(caller)))
    @ticks_to_next_call = ticks_between_calls - 1
  }

  events
}

fn Town.call_with(self, subscriber: Subscriber) -> Scene? {
  @scene_of(try @exchange.call_on(@homes.line_of(subscriber)))
}

// Returns the call that's on a subscriber's line. If there's none, the click of the operator's plug
// reminds a person to make theirs, so that players needn't wait for it.
pub fn Town.plug_in(edit self, subscriber: Subscriber) -> Scene? {
  if @call_with(subscriber) is some(scene) { return scene }
  @start_call(try subscriber.as_person())
}

// The caller's line has to be free.
fn Town.start_call(edit self, caller: Person) -> Scene {
  @yet_to_call.retain(person => person != caller)
  call = @exchange.dial(@homes.line_of(:person(caller)), @usual_number(caller))
    else panic("the caller's line is free")
  @scene_of(call)
}

// Returns the friendship that the call has made.
fn Town.hang_up(edit self, scene: Scene) -> Friendship? {
  // Nobody makes a friend through a busy tone.
  claim if scene.stage is not :talking(_, _) { @friendships.all == old @friendships.all }

  if scene.stage is not :talking(_, _) { return none }
  @friendships.meet(scene.caller, try scene.answerer.as_person())
}

fn Town.scene_of(self, call: Call) -> Scene {
  caller = @homes.subscriber_on(call.caller).as_person() else panic("recordings make no calls")
  line = call.wiring.route(call.number)
  answerer = @homes.subscriber_on(line)
  Scene {
    caller,
    number: call.number,
    stage: call.stage,
    line,
    answerer,
    friendship: if answerer is :person(other) {
      @friendships.possible(caller, other)
    } else {
      none
    },
  }
}
