// These tests run the real main on a simulated network and clock.
import server/scenarios { checkpoint, send_sigterm, write_bytes }

with scenarios

fn with_server(scenario: fn()) {
  scenarios.run(main, settings: ["--listen", "127.0.0.1:8090", "--seed", "1"], scenario)
}

// Types a line on the named connection, and returns what arrives next.
fn send(connection: Str, line: Str) -> Text {
  write_bytes(connection, "{line}\n", 1s).bytes().utf8_lossy()
}

test "a player traces a number, is forgiven a slip, and quits" {
  with_server(() => {
    expect send("ann", "trace 213")
      == "213 goes through Old Town to 3 Market Row: Kit the chimney sweep.\n"
    expect send("ann", "trase 213") == "That isn't a command.\n"
    expect write_bytes("ann", "quit\r\n", 1s).is_closed()
  })
}

test "one player's swap redirects the numbers for everyone" {
  with_server(() => {
    expect send("ann", "swap 2 3") == "You cross 2 and 3.\n"
    expect send("bob", "trace 213")
      == "213 goes through Hillside to 3 Orchard Rise: Bram the baker.\n"
  })
}

test "a shutdown doesn't wait for an idle player" {
  with_server(() => {
    _ = send("ann", "trace 213")
    since = checkpoint()
    send_sigterm()
    expect since.exit_codes() == [0]
    expect checkpoint().at - since.at < 1000
  })
}
