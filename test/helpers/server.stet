// Starts and stops the built server.
import exec
import io
import net
import settings

// The first of the few ports that a script may use.
pub fn free_port() -> net.Port { settings.port("PORT") else panic("PORT isn't set") }

// Runs `work` while the server is listening. It then has to have no draft, and to exit with 0.
pub fn with_server<E>(
  port: net.Port,
  folder: Str = "proofs",
  revisions: Bool = false,
  open_files: Int? = none,
  work: fn() fails E | io.Error,
) {
  program = Env.get("PROGRAM") else panic("PROGRAM isn't set")
  var arguments: List<Text> = ["--listen", "127.0.0.1:{port}", "--folder", folder]
  if revisions { arguments.push("--revisions") }

  var start = exec.Start { output: :pipe, error: :inherit }
  if open_files is some(limit) {
    start.limits = [exec.ResourceLimit { resource: :files, soft: limit, hard: limit }]
  }

  :started(server) =
    exec.start(exec.any_program(program, arguments), start) else panic("the server didn't start")
  if Exec.stream(server, :output)?.next() is none { panic("the server didn't start") }

  work()
  if not io.list_names("./{folder}/.incoming").is_empty() { panic("a draft was left") }
  if exec.stop(server, :term, 10s) is not :exited(0) { panic("the server didn't stop cleanly") }
}
