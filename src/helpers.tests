// What the tests of several modules share.
import ./cast { Person, Subscriber }
import ./exchange { Stage }
import ./friendships { Friendship }
import ./town { Errand, Scene, Town }
import ./wiring { Line, Number, Swap }

// Puts wrapped text on one line, so that a test can look for a whole sentence.
pub fn unwrapped(text: Str) -> Text { text.words().list().join(" ") }

// ## Bringing people together

pub fn helper_for(needer: Person) -> Person {
  Person.all.first_where(person => person.offers == needer.needs) else panic("no helper")
}

// The swaps that make a number reach a person, to be made in order.
pub fn swaps_to_connect(town: Town, number: Number, to: Person) -> [Swap; 3] {
  layout = town.exchange.wiring
  layout.swaps_to_send(number, layout.route(town.number_of(to)))
}

pub fn connect(edit town: Town, number: Number, to: Person, operator: Str = "Ann") {
  for swap in swaps_to_connect(town, number, to) { town.swap(swap, operator) }
}

// Connects someone's usual number to their helper, and waits until they're friends.
pub fn introduce(edit town: Town, needer: Person, helper: Person, operator: Str = "Ann") {
  connect(edit town, town.usual_number(needer), helper, operator)
  while town.friendships.helper_of(needer) is none { _ = town.step() }
}

// ## Made-up calls

pub const line = Line { district: 0, street: 1, house: 2 }
pub const hello = Stage.talking(line, 0)
pub const goodbye = Stage.talking(line, 3)
pub const busy = Stage.busy(line)

// A call to 123.
pub fn scene(
  caller: Person,
  errand: Errand,
  answerer: Subscriber,
  stage: Stage,
  friendship: Friendship? = none,
) -> Scene {
  number = Number { first: 1, second: 2, third: 3 }
  Scene {
    caller,
    errand,
    number,
    stage,
    line,
    answerer,
    has_answerer_helped: false,
    friendship,
    credit_when_dialed: none,
  }
}
