// Runs the built server for a script. PROGRAM has its path, and PORT has a free port.
import exec
import net
import settings

pub fn free_port() -> net.Port { settings.port("PORT") else panic("PORT isn't set") }

pub fn command(arguments: [Text]) -> exec.Command {
  exec.any_program(Env.get("PROGRAM") else panic("PROGRAM isn't set"), arguments)
}

pub fn memory_limit(megabytes: Int) -> exec.EnvVar { exec.any_env("STET_MEMORY", "{megabytes}M") }

// Returns once the server is listening. Its computers don't pause.
pub fn start(port: net.Port, options: exec.Start) -> exec.Child {
  arguments: List<Text> = ["--listen", "127.0.0.1:{port}", "--pause", "0s"]
  :started(server) = exec.start(command(arguments), exec.Start { ..options, output: :pipe })
    else panic("the server didn't start")
  if Exec.stream(server, :output)?.next() is none { panic("the server didn't start") }
  server
}

pub fn stop(server: exec.Child, patience: Duration) {
  if exec.stop(server, :term, patience) is not :exited(0) {
    panic("the server didn't stop cleanly within {patience}")
  }
}
