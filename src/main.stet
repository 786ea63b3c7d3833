// The Fortunate Wrong Number: a town's telephone exchange, which players reach over TCP.
import cli
import net
import shared_state
import tasks
import server/listener
import ./office { Shared }
import ./talk

type Pace = Duration where it >= 1ms

data Options is cli.Cli {
  listen: net.Address,  // where players connect, as HOST:PORT
  seed: u64?,           // picks the town, which is otherwise random
  pace: Pace = 1.5s,    // how long a digit or a remark takes
}

fn run_town(pace: Pace) {
  while tasks.sleep(pace) is :woke {
    shared_state.change(Shared, (office, tx) => office.step(edit tx))
  }
}

// The exit code is 2 for a bad option, and 1 for any other failure.
fn main() {
  Options { listen: address, seed, pace } = cli.read<Options>("wrong-number")
  with Shared = office.new(seed else Random.bytes(8).load_le64(0)) {
    has_listened = listener.serve(
      address.host,
      address.port,
      talk.options,
      port => Console.line("listening on {address.line_with_port(port)}"),
      connection => talk.handle_connection(edit connection),
      talk.send_goodbye,
      background: () => run_town(pace),
    )
    if not has_listened { tasks.quit(1) }
  }
}
