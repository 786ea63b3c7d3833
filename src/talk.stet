// Handles one player's connection.
import net
import shared_state
import server/listener
import ./board
import ./commands
import ./office { Shared }

const max_line_size = 256

pub const options: listener.Options = listener.Options { shutdown_timeout: 4s }

pub fn handle_connection(edit connection: listener.Connection) {
  loop {
    connection.mark_idle()
    line = connection.read_line(max_line_size).utf8_lossy()
    command = commands.parse(line) catch mistake {
      connection.send("{mistake.advice}\n")
      continue
    }

    match command {
      :board => connection.send("{shared_state.read(Shared, office => board.draw(office.town))}\n")
      :trace(number) => {
        reply = shared_state.read(Shared, office => board.trace(office.town, number))
        connection.send("{reply}\n")
      }
      :swap(swap) => {
        reply = shared_state.change(Shared, (office, _) => office.swap(swap))
        connection.send("{reply}\n")
      }
      :quit => return connection.send("Good night.\n")
    }
  }
}

pub fn send_goodbye(socket: net.Conn, reason: listener.EndReason) {
  match reason {
    :full => _ = Net.write(socket, "Every stool at the switchboard is taken. Try again later.\n")
    :too_long => _ = Net.write(socket, "That line is too long.\n")
    :draining => _ = Net.write(socket, "The exchange is closing. Good night.\n")
    :idle | :stopped(_) | :closed | :aborted => {}
  }
}
