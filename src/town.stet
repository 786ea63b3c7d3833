// The town: its people, and the calls that they make. Time passes here only when `tick` is called.
import random
import ./cast { Person, Subscriber }
import ./exchange { Call, Exchange, Stage }
import ./homes { Homes }
import ./wiring { Line, Number, Swap, Wiring }

const ticks_between_calls = 5

// A call at one moment, in terms of the people on it.
pub data Scene {
  caller: Person,
  number: Number,
  stage: Stage,
  line: Line,            // where the call is going
  answerer: Subscriber,  // who lives there
}

pub type Event = call(Scene) | morning

pub type Town {
  pub readonly exchange: Exchange = Exchange(),
  pub readonly night: Int = 1,
  homes: Homes,
  rng: random.Rng,
  yet_to_call: List<Person>,  // tonight, in order
  ticks_to_next_call: Size = 0,
}

// The same seed gives the same town.
pub fn Town.new(seed: u64) -> Town {
  var rng = random.new(seed)
  homes = Homes.shuffled(edit rng)
  yet_to_call = everyone_shuffled(edit rng)
  Town { homes, rng, yet_to_call }
}

fn everyone_shuffled(edit rng: random.Rng) -> List<Person> {
  rng.sample(Person.all, Person.all.size)
}

// ## Numbers

pub fn Town.reached_by(self, number: Number) -> Subscriber {
  @homes.subscriber_on(@exchange.wiring.route(number))
}

// The number that someone dials about their trouble. It's from the printed directory, so it stays
// the same however the wires are crossed.
pub fn Town.usual_number(self, person: Person) -> Number {
  Wiring.straight().number_of(@homes.line_of(cast.usually_rings(person)))
}

pub fn Town.swap(edit self, swap: Swap) { @exchange.swap(swap) }

// ## Calls

pub fn Town.tick(edit self) -> List<Event> {
  var events = @exchange.step().map(call => Event.call(@scene_of(call)))
  if @ticks_to_next_call > 0 {
    @ticks_to_next_call -= 1
    return events
  }

  if @yet_to_call.is_empty() {
    @night += 1
    @yet_to_call = everyone_shuffled(edit @rng)
    events.push(:morning)
  }

  if @yet_to_call.first_where(person => @call_with(:person(person)) is none) is some(caller) {
    events.push(:call(@start_call(caller)))
    @ticks_to_next_call = ticks_between_calls - 1
  }

  events
}

fn Town.call_with(self, subscriber: Subscriber) -> Scene? {
  @scene_of(try @exchange.call_on(@homes.line_of(subscriber)))
}

// Returns the call that's on a subscriber's line. If there's none, the click of the operator's plug
// reminds a person to make theirs, so that players needn't wait for it.
pub fn Town.plug_in(edit self, subscriber: Subscriber) -> Scene? {
  if @call_with(subscriber) is some(scene) { return scene }
  :person(caller) = subscriber else return none
  @start_call(caller)
}

// The caller's line has to be free.
fn Town.start_call(edit self, caller: Person) -> Scene {
  @yet_to_call.retain(person => person != caller)
  call = @exchange.dial(@homes.line_of(:person(caller)), @usual_number(caller))
    else panic("the caller's line is free")
  @scene_of(call)
}

fn Town.scene_of(self, call: Call) -> Scene {
  :person(caller) = @homes.subscriber_on(call.caller) else panic("recordings make no calls")
  line = call.wiring.route(call.number)
  Scene {
    caller,
    number: call.number,
    stage: call.stage,
    line,
    answerer: @homes.subscriber_on(line),
  }
}
