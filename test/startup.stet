// Tries each reason for which the built server refuses to start.
import exec
import ./helpers/program

fn main() {
  port = program.free_port()
  listen: List<Text> = ["--listen", "127.0.0.1:{port}"]
  check_refusal([], 2, "--listen")
  check_refusal(listen + ["--pause", "soon"], 2, "--pause")
  check_refusal(listen, 1, "needs at least 64 MB", megabytes: 63)

  server = program.start(port, exec.Start { error: :inherit })
  check_refusal(listen, 1, "in use")
  program.stop(server, 5s)
}

// The first line that the server logs has to contain `reason`.
fn check_refusal(arguments: [Text], code: Int, reason: Str, megabytes: Int = 64) {
  options = exec.Start { settings: [program.memory_limit(megabytes)] }
  result = exec.run(program.command(arguments), options, timeout: 20s)
  if result.code() != code or not result.error.cut('\n').0.contains(reason) {
    panic("the server didn't refuse to start with code {code} and the words: {reason}")
  }
}
