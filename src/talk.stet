// Handles one player's connection.
import net
import shared_state
import tasks
import server/listener
import ./commands
import ./office { Shared }
import ./operators { Name }

const max_line_size = 256
const max_players = 200
const time_to_sign_in = 5m

const greeting = """
  THE FORTUNATE WRONG NUMBER
  Muddlecombe Telephone Exchange, night shift.
  What's your name, operator? (One word.)

  """

pub const options: listener.Options = listener.Options {
  max_connections: max_players,
  files_per_connection: 0,
  memory_per_connection: 128 << 10,
  idle_timeout: time_to_sign_in,
  read_timeout: 5m,
  shutdown_timeout: 4s,
}

// However the connection ends, even in a panic, its Stool is dropped, which frees the name.
unique type Stool { name: Name } cleanup leave(name)

fn leave(name: Name) {
  shared_state.change(Shared, (office, tx) => office.leave(edit tx, name))
}

pub fn handle_connection(edit connection: listener.Connection) {
  // The listener's own timeouts start again at each byte, so they alone would never end a trickle.
  stool = tasks.limit_waits(time_to_sign_in, () => sign_in(edit connection)) else return
  connection.idle_timeout = forever  // A player may only watch. TCP keepalive drops a dead one.
  loop {
    send_output(edit connection, stool.name)
    connection.mark_idle()
    line = connection.read_line_or(
      max_line_size,
      operators.bell_of(stool.name),
      () => shared_state.read(Shared, office => office.operators.has_output(stool.name)),
    ) else continue

    typed = line.utf8_lossy()
    if typed.is_blank() { continue }
    command = commands.parse(typed) catch mistake {
      connection.send("{mistake.advice}\n")
      continue
    }

    shared_state.change(Shared, (office, tx) => office.run(edit tx, stool.name, command))
    if command is :quit { return send_output(edit connection, stool.name) }
  }
}

// Anything but a name ends the connection, since the client may be speaking some other protocol.
fn sign_in(edit connection: listener.Connection) -> Stool? {
  connection.send(greeting)
  loop {
    connection.mark_idle()
    name = operators.parse_name(connection.read_line(max_line_size).utf8_lossy()) else {
      connection.send("A name is 1 to {operators.max_name_size} letters or digits. Call again!\n")
      return none
    }

    if shared_state.change(Shared, (office, tx) => office.join(edit tx, name)) {
      return Stool { name }
    }

    connection.send("Operator {name} is already on duty. What else do they call you?\n")
  }
}

fn send_output(edit connection: listener.Connection, name: Name) {
  connection.send(shared_state.change(Shared, (office, _) => office.operators.take_output(name)))
}

pub fn send_goodbye(socket: net.Conn, reason: listener.EndReason) {
  match reason {
    :full => _ = Net.write(socket, "Every stool at the switchboard is taken. Try again later.\n")
    :too_long => _ = Net.write(socket, "That line is too long.\n")
    :draining => _ = Net.write(socket, "The exchange is closing. Good night.\n")
    :idle | :stopped(_) | :closed | :aborted => {}
  }
}
