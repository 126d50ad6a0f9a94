// Tries the built server over real sockets, with the largest recordings and many crews at once.
// The program's path is in PROGRAM, and a free port in PORT.
import exec
import net
import random
import settings
import tasks

const tolerances = "timing=0.2 period=0.2 cycles=3 rate=10 contrast=200"

// One line of samples, at ten a second.
fn beat(flash_samples: Int, eclipse_samples: Int) -> Text {
  "900 ".repeat(flash_samples) + "500 ".repeat(eclipse_samples) + "\n"
}

// Sends a whole recording, which begins in the dark, and returns the server's lines.
fn check(port: net.Port, rhythm: Str, samples: Str) -> List<Text> {
  exchange(port, "check rhythm={rhythm} {tolerances}\n{beat(0, 20)}{samples}end\n")
}

fn exchange(port: net.Port, lines: Str) -> List<Text> {
  crew = net.connect("127.0.0.1", port)
  crew.add(lines)
  var replies = List<u8>()
  while crew.next() is some(bytes) { replies.extend(bytes) }

  replies.utf8_lossy().lines().map(line => "{line}")
}

fn expect_line(replies: [Text], start: Str) {
  if not replies.any(line => line.starts_with(start)) {
    panic("no line begins with {start}, and the last are {replies.last_items(3)}")
  }
}

fn record_for_a_whole_day(port: net.Port) {
  replies = check(port, "1+(9)", beat(10, 90).repeat(8700))
  expect_line(replies, "full ")
  expect_line(replies, "verdict pass 8639 cycles")
}

fn record_the_most_flashes_of_the_longest_rhythm(port: net.Port) {
  cycle = beat(4, 3).repeat(63) + beat(4, 30)
  replies = check(port, "0.4+(0.3)+".repeat(63) + "0.4+(3)", cycle.repeat(160))
  if replies.count(line => line.starts_with("flash ")) != 10_000 { panic("not 10,000 flashes") }
  expect_line(replies, "full ")
  expect_line(replies, "pattern 64 flashes every 47.5 seconds")
  expect_line(replies, "verdict pass 156 cycles")
}

// A light that stumbles now and then has recurring runs of every length, so it's the slowest to
// judge.
fn record_the_most_flashes_of_a_stumbling_light(port: net.Port) {
  var rng = random.new(1), samples = ""
  for _ in 0..10_000 {
    samples.add(beat(4, if rng.chance(0.02) { 12 } else { 6 }))
  }

  replies = check(port, "0.4+(0.6)", samples + beat(0, 20))
  expect_line(replies, "full ")
  expect_line(replies, "pattern one flash every second")
}

// Two quick rhythms that are nearly always hidden make surveys and a report with the most cycles,
// which take the most memory.
fn record_the_most_cycles(port: net.Port) {
  var rng = random.new(1), samples = ""
  for _ in 0..2000 {
    flash = if rng.chance(0.5) { 2 } else { 6 }
    samples.add(beat(flash, 9 - flash).repeat(5) + beat(0, 9 * rng.between(30, 62)))
  }

  replies = check(port, "0.4+(0.5)", samples)
  if replies.count(line => line.starts_with("cycle ")) < 95_000 { panic("too few cycles") }
  expect_line(replies, "full ")
  expect_line(replies, "verdict unclear ")
}

// Gaps that are 0.4 s apart are the most that are kept. The quick flashes before them make the most
// cycles too.
fn record_the_most_gaps(port: net.Port) {
  replies =
    check(port, "0.4+(0.5)", beat(4, 5).repeat(100) + "{beat(0, 4)}lost 1\n".repeat(172_800))
  if replies.count(line => line.starts_with("cycle ")) < 95_000 { panic("too few cycles") }
  expect_line(replies, "full ")
  expect_line(replies, "verdict pass 99 cycles")
}

// After two clear cycles each flash is alone between gaps, and could be any of the 64. That's the
// slowest to trace.
fn record_the_most_flashes_between_gaps(port: net.Port) {
  cycle = beat(4, 3).repeat(63) + beat(4, 30)
  alone = "lost 60\n{beat(0, 3)}{beat(4, 3)}"
  replies = check(port, "0.4+(0.3)+".repeat(63) + "0.4+(3)", cycle.repeat(3) + alone.repeat(10_000))
  if replies.count(line => line.starts_with("flash ")) != 10_000 { panic("not 10,000 flashes") }
  expect_line(replies, "full ")
  expect_line(replies, "verdict ")
}

// The same, but waves clip the flashes, so that each could also have begun at many times. That's
// the slowest to mend.
fn record_the_most_clipped_flashes_between_gaps(port: net.Port) {
  var rng = random.new(1), samples = (beat(8, 3).repeat(63) + beat(8, 30)).repeat(3)
  for _ in 0..10_000 {
    samples.add("lost 60\n{beat(0, 3)}{beat(rng.between(2, 4), 3)}")
  }

  replies = check(port, "0.8+(0.3)+".repeat(63) + "0.8+(3)", samples)
  if replies.count(line => line.starts_with("flash ")) != 10_000 { panic("not 10,000 flashes") }
  expect_line(replies, "full ")
  expect_line(replies, "verdict ")
}

// Sends a check of the longest period that the server chooses a contrast for, at the highest rate.
fn check_fastest(port: net.Port, contrast: Str, samples: Str) -> List<Text> {
  settings = "timing=0.1 period=0.2 cycles=2 rate=1000 contrast={contrast}"
  exchange(port, "check rhythm=1+(59) {settings}\n{samples}end\n")
}

// A light of this height shines for a second of each minute, in noise near the brightest sample.
fn noisy_minutes(minutes: Int, height: Int, edit rng: random.Rng) -> Text {
  var samples = ""
  for at in 0..minutes * 60_000 {
    light = if at / 1000 % 60 == 2 { height } else { 0 }
    samples.add(
      "{4_294_000_000 + light + rng.below(100)}{if at % 1000 == 999 { "\n" } else { " " }}"
    )
  }

  samples
}

fn listen_for_the_longest_time(port: net.Port) {
  var rng = random.new(1)
  dark = noisy_minutes(8, 0, edit rng)
  replies = check_fastest(port, "auto", dark + noisy_minutes(2, 0, edit rng))
  if replies.count(line => line == "contrast none") != 5 { panic("not five rounds") }
  expect_line(replies, "verdict unclear no light stood out from the noise")

  // The listening is part of the recording, so the light has to outnumber the eight dark minutes.
  late = dark + noisy_minutes(9, 1000, edit rng)
  _ = tasks.map_index(4, _ => {
    expect_line(expect_as_if_given(port, late, 4), "verdict pass 8 cycles")
  })
}

// The flashes that are held back fill the recording before the choice is made.
fn listen_to_the_most_flashes(port: net.Port) {
  flicker = "{beat(3, 3).replace("\n", "").repeat(1000)}\n"
  samples = flicker.repeat(11) + beat(0, 6000).repeat(88) + beat(1000, 5000)
  replies = expect_as_if_given(port, samples, 4)
  if replies.count(line => line.starts_with("flash ")) != 10_000 { panic("not 10,000 flashes") }
  expect_line(replies, "full ")
}

// Expects a choice after this many rounds without one, and returns the lines that follow it.
fn expect_as_if_given(port: net.Port, samples: Str, empty_rounds: Size) -> List<Text> {
  replies = check_fastest(port, "auto", samples)
  contrast = replies[empty_rounds + 1].trim_prefix("contrast ")
  given = check_fastest(port, contrast, samples)
  if replies[empty_rounds + 2..] != given[1..] { panic("contrast={contrast} gets other lines") }

  given[1..]
}

fn record_many_lights_at_once(port: net.Port) {
  _ = tasks.map_index(50, crew => {
    replies = check(port, "1+(9)", beat(10, 90 + 10 * crew).repeat(6))
    expect_line(replies, "pattern one flash every {10 + crew} seconds")
    expect_line(replies, if crew == 0 { "verdict pass" } else { "verdict fail the period" })
  })
}

fn main() {
  program = Env.get("PROGRAM") else panic("PROGRAM isn't set")
  port = settings.port("PORT") else panic("PORT isn't set")
  command = exec.any_program(program, ["--listen", "127.0.0.1:{port}"])
  :started(server) = exec.start(command, exec.Start { output: :pipe, error: :inherit })
    else panic("the server didn't start")
  if Exec.stream(server, :output)?.next() is none { panic("the server didn't start") }

  record_for_a_whole_day(port)
  record_the_most_flashes_of_the_longest_rhythm(port)
  record_the_most_flashes_of_a_stumbling_light(port)
  record_the_most_cycles(port)
  record_the_most_gaps(port)
  record_the_most_flashes_between_gaps(port)
  record_the_most_clipped_flashes_between_gaps(port)
  listen_for_the_longest_time(port)
  listen_to_the_most_flashes(port)
  record_many_lights_at_once(port)

  if exec.stop(server, :term, 10s) is not :exited(0) { panic("the server didn't stop cleanly") }
}
