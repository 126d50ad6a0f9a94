// Handles one connection, which is one crew's check of one light.
import cores
import net
import tasks
import server/listener { Connection }
import ./detector { Brightness }
import ./listening { Listening }
import ./order { Order, Refusal, max_brightness }
import ./recording { Recording }
import ./reply
import ./stage { Stage }

const max_line_size = 64 << 10

pub const options: listener.Options = listener.Options {
  shutdown_timeout: 4s,
  files_per_connection: 0,
  memory_per_connection: 3 << 20,  // The longest listening keeps 600,000 samples of four bytes.
  limits: tasks.Limits { cpu: :per_slice(10s), memory: 32 << 20 },
}

pub fn handle_connection(edit connection: Connection) {
  // A bad line closes the connection, since the client may be speaking some other protocol.
  check_light(edit connection) catch Refusal(refusal) {
    connection.send("error {refusal.reason}\n")
  }
}

fn check_light(edit connection: Connection) {
  order = read_order(edit connection)
  connection.send("{reply.ready(order)}\n")

  var stage = Stage(order)
  while not stage.is_over() {
    line = read_line(edit connection)
    match line.trim() {
      "end" => return send_report(edit connection, order, stage)
      "report" => send_report(edit connection, order, stage)
      _ if line.words().first() == "lost" =>
        add_gap(edit connection, edit stage, read_lost(line, order))
      else => add_samples(edit connection, edit stage, line)
    }
  }

  if stage is :recording(_) {
    connection.send("full the recording has reached its limit\n")
  }

  send_report(edit connection, order, stage)
}

fn send_report(edit connection: Connection, order: Order, stage: Stage) {
  connection.flush()

  // The search runs on another thread, so that other crews go on getting their flashes.
  outcome = cores.compute(() => stage.judge(order)) else fail listener.EndReason.draining
  connection.send("{reply.report(outcome, order).join("\n")}\n")
}

// Adds a line's samples, as far as there's room, and answers each flash or round that they end.
fn add_samples(edit connection: Connection, edit stage: Stage, line: Str) {
  for word in line.words() {
    match edit stage {
      :recording(recording) => {
        if recording.is_full() { return }
        if recording.add(read_sample(word)) is some(flash) {
          connection.send("{reply.flash(flash)}\n")
        }
      }
      :listening(listening) => {
        if listening.is_over() { return }
        ends_round = listening.add(read_sample(word))
        if ends_round and end_round(edit connection, listening) is some(recording) {
          stage = :recording(recording)
        }
      }
    }
  }
}

fn add_gap(edit connection: Connection, edit stage: Stage, count: Size) {
  match edit stage {
    :recording(recording) => {
      if recording.lose(count) is some(flash) { connection.send("{reply.flash(flash)}\n") }
    }
    :listening(_) => fail Refusal { reason: "samples were lost before a contrast was chosen" }
  }
}

// Sends the choice. If there is one, sends the flashes so far too, and returns their recording.
fn end_round(edit connection: Connection, listening: Listening) -> Recording? {
  connection.flush()
  chosen = cores.compute(() => listening.choose()) else fail listener.EndReason.draining
  connection.send("{reply.contrast(chosen?.0)}\n")

  (_, recording) = try chosen
  for flash in recording.flashes { connection.send("{reply.flash(flash)}\n") }
  recording
}

fn read_sample(word: Str) -> Brightness {
  parse_sample(word)
    else fail Refusal { reason: "a sample must be a whole number from 0 to {max_brightness}" }
}

fn parse_sample(word: Str) -> Brightness? { Brightness.of(try word.to_int()) }

// Reads `lost N`, which may be for up to a minute's samples.
fn read_lost(line: Str, order: Order) -> Size {
  most = 60 * order.rate
  if line.words().list() is [_, word] and word.to_int() is some(count) and 1 <= count <= most {
    return count
  }

  fail Refusal { reason: "lost takes from 1 to {most} samples" }
}

fn read_order(edit connection: Connection) -> Order {
  line = read_line(edit connection)
  words = line.words().list()
  ["check", ..] = words else fail Refusal { reason: "the first line must begin with check" }
  order.parse(words[1..])
}

fn read_line(edit connection: Connection) -> Text {
  connection.mark_idle()  // A shutdown doesn't wait for a connection that is between lines.
  connection.read_line(max_line_size).utf8_lossy()
}

// The listener calls this whenever a connection ends, unless handle_connection returned normally.
pub fn send_goodbye(socket: net.Conn, reason: listener.EndReason) {
  problem = match reason {
    :full => "the server is full"
    :idle => "nothing arrived for too long"
    :draining => "the server is shutting down"
    :too_long => "a line may have at most {max_line_size} bytes"
    :stopped(_) | :closed | :aborted => return
  }

  _ = Net.write(socket, "error {problem}\n")
}
