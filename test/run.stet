// Tries the built server over real sockets, with the largest recordings and many crews at once.
// The program's path is in PROGRAM, and a free port in PORT.
import exec
import net
import random
import settings
import tasks

const tolerances = "timing=0.2 period=0.2 cycles=3 rate=10 contrast=200"

// One line of samples, at ten a second.
fn beat(flash_samples: Int, eclipse_samples: Int) -> Text {
  "900 ".repeat(flash_samples) + "500 ".repeat(eclipse_samples) + "\n"
}

// Sends a whole recording, which begins in the dark, and returns the server's lines.
fn check(port: net.Port, rhythm: Str, samples: Str) -> List<Text> {
  crew = net.connect("127.0.0.1", port)
  crew.add("check rhythm={rhythm} {tolerances}\n{beat(0, 20)}{samples}end\n")
  var replies = List<u8>()
  while crew.next() is some(bytes) { replies.extend(bytes) }

  replies.utf8_lossy().lines().map(line => "{line}")
}

fn expect_line(replies: [Text], start: Str) {
  if not replies.any(line => line.starts_with(start)) {
    panic("no line begins with {start}, and the last are {replies.last_items(3)}")
  }
}

fn record_for_a_whole_day(port: net.Port) {
  replies = check(port, "1+(9)", beat(10, 90).repeat(8700))
  expect_line(replies, "full ")
  expect_line(replies, "verdict pass 8639 cycles")
}

fn record_the_most_flashes_of_the_longest_rhythm(port: net.Port) {
  cycle = beat(4, 3).repeat(63) + beat(4, 30)
  replies = check(port, "0.4+(0.3)+".repeat(63) + "0.4+(3)", cycle.repeat(160))
  if replies.count(line => line.starts_with("flash ")) != 10_000 { panic("not 10,000 flashes") }
  expect_line(replies, "full ")
  expect_line(replies, "pattern 64 flashes every 47.5 seconds")
  expect_line(replies, "verdict pass 156 cycles")
}

// A light that stumbles now and then has recurring runs of every length, so it's the slowest to
// judge.
fn record_the_most_flashes_of_a_stumbling_light(port: net.Port) {
  var rng = random.new(1), samples = ""
  for _ in 0..10_000 {
    samples.add(beat(4, if rng.chance(0.02) { 12 } else { 6 }))
  }

  replies = check(port, "0.4+(0.6)", samples + beat(0, 20))
  expect_line(replies, "full ")
  expect_line(replies, "pattern one flash every second")
}

// Two quick rhythms that are nearly always hidden make surveys and a report with the most cycles,
// which take the most memory.
fn record_the_most_cycles(port: net.Port) {
  var rng = random.new(1), samples = ""
  for _ in 0..2000 {
    flash = if rng.chance(0.5) { 2 } else { 6 }
    samples.add(beat(flash, 9 - flash).repeat(5) + beat(0, 9 * rng.between(30, 62)))
  }

  replies = check(port, "0.4+(0.5)", samples)
  if replies.count(line => line.starts_with("cycle ")) < 95_000 { panic("too few cycles") }
  expect_line(replies, "full ")
  expect_line(replies, "verdict unclear ")
}

fn record_many_lights_at_once(port: net.Port) {
  _ = tasks.map_index(50, crew => {
    replies = check(port, "1+(9)", beat(10, 90 + 10 * crew).repeat(6))
    expect_line(replies, "pattern one flash every {10 + crew} seconds")
    expect_line(replies, if crew == 0 { "verdict pass" } else { "verdict fail the period" })
  })
}

fn main() {
  program = Env.get("PROGRAM") else panic("PROGRAM isn't set")
  port = settings.port("PORT") else panic("PORT isn't set")
  command = exec.any_program(program, ["--listen", "127.0.0.1:{port}"])
  :started(server) = exec.start(command, exec.Start { output: :pipe, error: :inherit })
    else panic("the server didn't start")
  if Exec.stream(server, :output)?.next() is none { panic("the server didn't start") }

  record_for_a_whole_day(port)
  record_the_most_flashes_of_the_longest_rhythm(port)
  record_the_most_flashes_of_a_stumbling_light(port)
  record_the_most_cycles(port)
  record_many_lights_at_once(port)

  if exec.stop(server, :term, 10s) is not :exited(0) { panic("the server didn't stop cleanly") }
}
