// Fills the built server with crews, which takes a real limit on its open files. The program's path
// is in PROGRAM, and a free port in PORT.
import exec
import net
import settings

const max_open_files = 128

const check_line =
  "check rhythm=0.5+(1)+0.5+(1)+0.5+(6.5) timing=0.1 period=0.2 cycles=3 rate=50 contrast=200\n"

// Returns what arrives up to the end of a line, or of the connection.
fn next_reply(crew: net.Conn) -> Text {
  var reply = List<u8>()
  while not reply.ends_with("\n") and crew.next() is some(bytes) { reply.extend(bytes) }

  reply.utf8_lossy()
}

fn expect_closed_after(crew: net.Conn, so_far: Str, expected: Str) {
  var replies = copy so_far.bytes
  while crew.next() is some(bytes) { replies.extend(bytes) }

  if replies != expected {
    panic("a crew got \"{replies.utf8_lossy()}\", not \"{expected}\"")
  }
}

// Returns the crews that found room, once the next one has been turned away.
fn fill(port: net.Port) -> List<net.Conn> {
  var crews = List<net.Conn>()
  while crews.size < max_open_files {
    crew = net.connect("127.0.0.1", port)
    crew.add(check_line)
    reply = next_reply(crew)
    if reply != "ready three flashes every 10 seconds\n" {
      expect_closed_after(crew, reply, "error the server is full\n")
      return crews
    }

    crews.push(crew)
  }

  panic("the server never filled up")
}

fn main() {
  program = Env.get("PROGRAM") else panic("PROGRAM isn't set")
  port = settings.port("PORT") else panic("PORT isn't set")
  launch = "ulimit -n {max_open_files} && exec \"$0\" --listen 127.0.0.1:{port}"
  command = exec.any_program("sh", ["-c", launch, copy Str(program)])
  :started(server) = exec.start(command, exec.Start { output: :pipe, error: :inherit })
    else panic("the server didn't start")
  if Exec.stream(server, :output)?.next() is none { panic("the server didn't start") }

  // The first crew has kept its place.
  var crews = fill(port)
  crews[0].add("end\n")
  expect_closed_after(crews[0], "", "pattern none\nverdict unclear no pattern was seen twice\n")
  crews.clear()

  if exec.stop(server, :term, 10s) is not :exited(0) { panic("the server didn't stop cleanly") }
}
