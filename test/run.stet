// Runs the built server on real sockets, with every stool taken. One player floods it with swaps
// and then plays a whole town, while the others read nothing.
import exec
import net
import settings
import unix

const max_players = 200
const flood_size = 2_000

// Each person is helped by the next.
const ring = "bram odile felix greta ned lionel wilf kit jasper dot ezra nell rosa tilly cleo "
  + "pearl otto mabel amos una hugo silas vera ida bram"

type Player { socket: net.Conn, unread: Text = "" }

fn sign_in(port: net.Port, name: Str) -> Player {
  var player = Player { socket: net.connect("127.0.0.1", port) }
  player.say(name)
  _ = player.read_through("Try these")
  player
}

fn Player.say(self, line: Str) { @socket.add("{line}\n".bytes) }

// Returns all that comes before the marker.
fn Player.read_through(edit self, marker: Str) -> Text {
  while not @unread.contains(marker) {
    bytes = @socket.next() else panic("the connection ended early")
    @unread.add(bytes.utf8_lossy())
  }

  unread = copy @unread
  (before, after) = unread.cut_text(marker)
  @unread = after else panic("the marker was found")
  before
}

// The reply to `who` marks the end of the reply that's wanted.
fn Player.ask(edit self, line: Str) -> Text {
  @say("{line}\nwho")
  @read_through("On duty:")
}

fn Player.number_of(edit self, name: Str) -> Text {
  board = @ask("board").lower_ascii()
  words = board.words().list()
  for at in 1..words.size {
    if words[at] == name and words[at - 1].to_int() is not none { return words[at - 1] }
  }

  panic("everyone is on the board")
}

// Listens until the person is heard making a call of their own.
fn Player.number_dialed_by(edit self, name: Str) -> Text {
  loop {
    heard = @ask("listen {name}").lower_ascii()
    for row in heard.lines() {
      if row.starts_with("{name} the") and row.contains("lifts") { return row.last_bytes(4)[..3] }
    }
  }
}

fn Player.introduce(edit self, needer: Str, helper: Str) {
  dialed = @number_dialed_by(needer)
  for digits in 1..=3 {
    now = @number_of(helper)
    _ = @ask("swap {dialed[..digits]} {now[..digits]}")
  }

  while not @ask("friends").lower_ascii().lines().any(row => is_about(row, needer)) {
    _ = @ask("listen {needer}")
  }
}

fn is_about(row: Str, needer: Str) -> Bool {
  row.starts_with("{needer} the") and row.contains("  found ")
}

fn main() {
  program = Env.get("PROGRAM") else panic("PROGRAM isn't set")
  port = settings.port("PORT") else panic("PORT isn't set")
  command =
    exec.any_program(program, ["--listen", "127.0.0.1:{port}", "--seed", "7", "--pace", "5ms"])
  :started(server) = exec.start(command, exec.Start { output: :pipe, error: :inherit })
    else panic("the server didn't start")
  if Exec.stream(server, :output)?.next() is none { panic("the server didn't start") }

  var ann = sign_in(port, "ann"), idlers = List<Player>()
  for at in 1..max_players { idlers.push(sign_in(port, "idler{at}")) }

  var latecomer = Player { socket: net.connect("127.0.0.1", port) }
  _ = latecomer.read_through("Every stool")

  replies = ann.ask("swap 1 2\nswap 21 23\n".repeat(flood_size / 2))
  if replies.count("You cross") != flood_size { panic("a swap went unanswered") }

  people = ring.words().list()
  for at in 1..people.size { ann.introduce(people[at - 1], people[at]) }
  if not ann.ask("paper").contains("Souvenir edition") { panic("the town wasn't finished") }

  // The flood hasn't thrown the others out.
  _ = idlers[0].ask("")

  // On Windows, :term is a kill.
  stopped = exec.stop(server, :term, 10s)
  if stopped is not :exited(0) and Process.system() is not :windows {
    panic("the server didn't stop cleanly")
  }
}
