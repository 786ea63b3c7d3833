// Runs the built server in the ways that it can't start, and checks what it says and how it exits.
import exec
import net
import settings

fn expect_refusal(arguments: [Text], code: Int, reason: Str) {
  program = Env.get("PROGRAM") else panic("PROGRAM isn't set")
  ended = exec.run(exec.any_program(program, arguments), timeout: 30s)
  if ended.code() != code { panic("the exit code was {ended.code()}, and not {code}") }
  if not ended.error.contains(reason) { panic("standard error didn't say: {reason}") }
  if ended.unchecked_output.contains("listening on") {
    panic("the server said that it was listening")
  }
}

fn main() {
  port = settings.port("PORT") else panic("PORT isn't set")
  address = "127.0.0.1:{port}"
  expect_refusal(["--listen", address, "--pace", "0s"], 2, "--pace must be at least 1ms")
  expect_refusal([], 2, "--listen is needed")

  _occupant = net.listen("127.0.0.1", port)
  expect_refusal(["--listen", address], 1, "already in use")
}
