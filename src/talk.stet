// Handles one connection, which is one crew's check of one light.
import net
import tasks
import server/listener { Connection }
import ./order { Order, Refusal }

const max_line_size = 64 << 10

pub const options: listener.Options = listener.Options {
  shutdown_timeout: 4s,
  files_per_connection: 0,
  limits: tasks.Limits { cpu: :per_slice(10s), memory: 32 << 20 },
}

pub fn handle_connection(edit connection: Connection) {
  // A bad line closes the connection, since the client may be speaking some other protocol.
  check_light(edit connection) catch Refusal(refusal) {
    connection.send("error {refusal.reason}\n")
  }
}

fn check_light(edit connection: Connection) {
  _ = read_order(edit connection)
  connection.send("ready\n")
}

fn read_order(edit connection: Connection) -> Order {
  line = read_line(edit connection)
  words = line.words().list()
  ["check", ..] = words else fail Refusal { reason: "the first line must begin with check" }
  order.parse(words[1..])
}

fn read_line(edit connection: Connection) -> Text {
  connection.mark_idle()  // A shutdown doesn't wait for a connection that is between lines.
  connection.read_line(max_line_size).utf8_lossy()
}

// The listener calls this whenever a connection ends, unless handle_connection returned normally.
pub fn send_goodbye(socket: net.Conn, reason: listener.EndReason) {
  problem = match reason {
    :full => "the server is full"
    :idle => "nothing arrived for too long"
    :draining => "the server is shutting down"
    :too_long => "a line may have at most {max_line_size} bytes"
    :stopped(_) | :closed | :aborted => return
  }

  _ = Net.write(socket, "error {problem}\n")
}
