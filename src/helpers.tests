import ./cast { Person, Subscriber }
import ./exchange { Stage }
import ./friendships { Friendship }
import ./town { Errand, Scene }
import ./wiring { Line, Number }

pub const line = Line { district: 0, street: 1, house: 2 }
pub const hello = Stage.talking(line, 0)
pub const goodbye = Stage.talking(line, 3)
pub const busy = Stage.busy(line)

// A call to 123.
pub fn scene(
  caller: Person,
  errand: Errand,
  answerer: Subscriber,
  stage: Stage,
  friendship: Friendship? = none,
) -> Scene {
  number = Number { first: 1, second: 2, third: 3 }
  Scene {
    caller,
    errand,
    number,
    stage,
    line,
    answerer,
    has_answerer_helped: false,
    friendship,
    credit_when_dialed: none,
  }
}

pub fn helper_for(needer: Person) -> Person {
  Person.all.first_where(person => person.offers == needer.needs) else panic("no helper")
}
