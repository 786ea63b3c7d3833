import ./cast { Person }

// Runs a command for Ann, and returns all that she has been sent.
fn Office.send(edit self, command: Command) -> Text {
  var tx = Tx.for_test()
  @run(edit tx, "Ann", command)
  @operators.take_output("Ann")
}

fn Office.pass(edit self, ticks: Int) -> Text {
  var tx = Tx.for_test()
  for _ in 0..ticks { @tick(edit tx) }
  @operators.take_output("Ann")
}

fn office_with_ann(seed: u64) -> Office {
  town = Town(seed)
  var office = Office { town, edition: newspaper.first_edition(town) }, tx = Tx.for_test()
  expect office.join(edit tx, "Ann")
  office
}

// Sends each caller to their helper, and listens until they get through.
fn Office.mend_every_trouble(edit self) {
  for needer in Person.all {
    helper = Person.all.first_where(person => person.offers == needer.needs) else panic("no helper")
    wiring = copy @town.exchange.wiring
    line = wiring.route(@town.number_of(helper))
    for swap in wiring.swaps_to_send(@town.usual_number(needer), line) { _ = @send(:swap(swap)) }

    for _ in 0..20 {
      if @town.friendships.helper_of(needer) is not none { break }
      _ = @send(:listen(:person(needer)))
      _ = @pass(6)
    }

    expect @town.friendships.helper_of(needer) == helper
  }
}

type Move = command(Command) | wait(ticks: Ticks)
type Ticks = Int where 0 <= it <= 30

test "whatever players have done, the town can be finished" (seed: u64, moves: List<Move>) {
  var office = office_with_ann(seed)
  for move in moves {
    output = match move {
      :command(command) => office.send(command)
      :wait(ticks) => office.pass(ticks)
    }

    expect output.lines().all(row => row.size < 80)
  }

  office.mend_every_trouble()
  expect office.send(:paper).contains("Souvenir edition")
}

test "a town can be started over once it's happy, and not before" {
  var office = office_with_ann(1)
  expect office.send(:again)
    .ends_with("Not while anyone still needs you. Troubles mended: 0 of 24.\n")
  first_board = office.send(:board)

  office.mend_every_trouble()
  expect office.pass(300).contains("for a chat with")
  expect office.send(:paper).contains("Ann (24)")

  _ = office.send(:listen(:person(:bram)))
  expect office.send(:again).contains("their troubles are back")
  expect office.send(:board) != first_board
  expect office.send(:friends) == "Troubles mended: 0 of 24.\n"
  expect office.send(:notes).starts_with("There are no leads")
  expect office.pass(130).lines().all(row => row.starts_with("* ") or row.contains("Bugle"))
}
