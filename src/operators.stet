// The players who are connected, and what each has yet to be sent.
import shared_state { Table, Tx, Visitor }
import tasks
import ./cast { Person }

pub const max_name_size = 16
const max_outbox_size = 32 << 10
const output_added = tasks.Notify.new()
const missed_notice = "(You fell behind, and missed some of what happened.)\n"

// Other players see a name, so it has nothing that could pass for a message or move a cursor.
pub type Name = Text where is_name(it)

fn is_name(text: Str) -> Bool {
  1 <= text.size <= max_name_size and text.bytes.all(byte => byte.is_letter() or byte.is_digit())
}

// "ann" and "ANN" are both Ann.
pub fn parse_name(line: Str) -> Name? {
  typed = try Name.of(line.trim())
  Name.of(cast.capitalized(typed.lower_ascii()))
}

// This is woken when there's something to send to that operator.
pub fn bell_of(name: Name) -> tasks.Notify { output_added.derive_from_text(name) }

type Operator {
  outbox: Text = "",
  is_quiet: Bool = false,
  listening_to: Person? = none,  // the caller
}

pub type Operators { by_name: Table<Name, Operator> = Table() }

pub fn Operators.new() -> Operators { Operators {} }

pub fn Operators.visit_tables(edit self, edit visitor: Visitor) { @by_name.visit(edit visitor) }

pub fn Operators.names(self) -> List<Name> { @by_name.keys() }

// Returns false if the name is in use.
pub fn Operators.add(edit self, name: Name) -> Bool {
  if @by_name.has(name) { return false }
  @by_name.put(name, Operator {})
  true
}

pub fn Operators.remove(edit self, name: Name) { @by_name.remove(name) }

pub fn Operators.is_empty(self) -> Bool { @by_name.is_empty() }

// Returns whether the operator's lamps are now off.
pub fn Operators.toggle_quiet(edit self, name: Name) -> Bool {
  edit operator = @by_name.at_to_edit(name)
  operator.is_quiet = not operator.is_quiet
  operator.is_quiet
}

// Lamps would interrupt a conversation, so someone who is listening isn't shown them.
pub fn Operators.watching_lamps(self) -> List<Name> {
  @by_name.keys_where((_, operator) => not operator.is_quiet and operator.listening_to is none)
}

pub fn Operators.listening_to(self, caller: Person) -> List<Name> {
  @by_name.keys_where((_, operator) => operator.listening_to == caller)
}

pub fn Operators.plug_in(edit self, name: Name, caller: Person) {
  @by_name.at_to_edit(name).listening_to = caller
}

pub fn Operators.unplug(edit self, name: Name) { @by_name.at_to_edit(name).listening_to = none }

// A reply is never dropped. It needs no limit, as the outbox is emptied before each command.
pub fn Operators.reply(edit self, name: Name, text: Str) {
  @by_name.at_to_edit(name).outbox.add("{text}\n")
}

// News is dropped for an operator who is far behind. Disconnecting them would let one player throw
// the others out with a flood of swaps.
pub fn Operators.tell(edit self, edit tx: Tx, name: Name, news: Str) {
  if @by_name.at(name).outbox.size >= max_outbox_size { return }
  edit outbox = @by_name.at_to_edit(name).outbox
  outbox.add("{news}\n")
  if outbox.size >= max_outbox_size { outbox.add(missed_notice) }
  tx.wake_all(bell_of(name))
}

pub fn Operators.tell_all(edit self, edit tx: Tx, news: Str) {
  for name in @names() { @tell(edit tx, name, news) }
}

pub fn Operators.tell_others(edit self, edit tx: Tx, except: Name, news: Str) {
  for name in @names() {
    if name != except { @tell(edit tx, name, news) }
  }
}

pub fn Operators.has_output(self, name: Name) -> Bool { not @by_name.at(name).outbox.is_empty() }

pub fn Operators.take_output(edit self, name: Name) -> Text {
  replace(edit @by_name.at_to_edit(name).outbox, "")
}
