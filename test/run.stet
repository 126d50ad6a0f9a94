// Tries the built server over a real socket. Its path is in PROGRAM, and a free port in PORT.
import exec
import net
import settings

fn main() {
  program = Env.get("PROGRAM") else panic("PROGRAM isn't set")
  port = settings.port("PORT") else panic("PORT isn't set")
  command = exec.any_program(program, ["--listen", "127.0.0.1:{port}"])
  :started(server) = exec.start(command, exec.Start { output: :pipe, error: :inherit })
    else panic("the server didn't start")
  if Exec.stream(server, :output)?.next() is none { panic("the server didn't start") }

  crew = net.connect("127.0.0.1", port)
  crew.add("check rhythm=1+(4) timing=0.1 period=0.1 cycles=3 rate=50 contrast=200\n")
  if not (crew.next() else []).starts_with("ready") { panic("the check wasn't accepted") }

  if exec.stop(server, :term, 10s) is not :exited(0) { panic("the server didn't stop cleanly") }
}
