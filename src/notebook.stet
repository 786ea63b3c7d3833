// What the operators have found out. They share one notebook, so a latecomer can join in at once.
import unicode
import ./cast { Person }
import ./stories
import ./town { Town }

pub type Clue = need(Person) | offer(Person)

pub type Notebook { clues: Set<Clue> = Set() }

pub fn Notebook.new() -> Notebook { Notebook {} }

pub fn Notebook.add(edit self, clue: Clue) { @clues.add(clue) }

// The people who are known to need something, and haven't found it yet.
pub fn Notebook.open_needs(self, town: Town) -> List<Person> {
  Person.all.filter(
    person => @clues.has(:need(person)) and town.friendships.helper_of(person) is none
  )
}

fn Notebook.open_offers(self, town: Town) -> List<Person> {
  Person.all.filter(
    person => @clues.has(:offer(person)) and not town.friendships.has_helped(person)
  )
}

// Picks people whose offers are still a secret, and first those that a known need is waiting for.
pub fn Notebook.best_leads(self, town: Town, count: Size) -> List<Person> {
  unknown = Person.all.filter(
    person => not @clues.has(:offer(person)) and not town.friendships.has_helped(person)
  )
  wanted = @open_needs(town).map(person => person.needs)
  unknown.sorted_by(person => not wanted.has(person.offers)).first_items(count)
}

pub fn Notebook.page(self, town: Town) -> Text {
  needs = @open_needs(town).map(person => need_row(town, person))
  offers = @open_offers(town).map(person => offer_row(town, person))
  if needs.is_empty() and offers.is_empty() {
    return "There are no leads in the notebook. Listen to some calls."
  }

  [
    section(["IN NEED", "DIALS", "GETS", "WANTS"], needs),
    section(["OF USE", "IS AT", "TALENT"], offers),
  ].join("\n").trim()
}

fn need_row(town: Town, person: Person) -> List<Text> {
  number = town.usual_number(person)
  ["{person}", "{number}", "{town.reached_by(number)}", stories.about(person.needs).wanted]
}

fn offer_row(town: Town, person: Person) -> List<Text> {
  ["{person}", "{town.number_of(person)}", stories.about(person.offers).talent]
}

fn section(headings: List<Text>, rows: [List<Text>]) -> Text {
  if rows.is_empty() { "" } else { unicode.format_table([headings] + rows, []) }
}
