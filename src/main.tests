// These tests run the real main on a simulated network and clock.
import random
import tasks
import server/scenarios { checkpoint, close, send_sigterm, wait, write_bytes }
import ./detector { Flash }
import ./helpers {
  behind_wave, behind_waves, calm, in_swell, quick_flashes, samples_of, shine, slow_lamp,
  three_flashes, west_cardinal, with_extra, without,
}

const check_line =
  "check rhythm={three_flashes} timing=0.1 period=0.2 cycles=3 rate=20 contrast=200\n"

const ready_line = "ready three flashes every 10 seconds\n"

fn with_server(scenario: fn()) {
  scenarios.run(main, settings: ["--listen", "127.0.0.1:8090"], scenario)
}

// Sends text on the named connection, and returns what arrives within a second.
fn send(connection: Str, text: Str) -> Text {
  write_bytes(connection, text, 1s).bytes().utf8_lossy()
}

// Sends text on the named connection, and expects this reply and then the end of the connection.
fn expect_last_reply(connection: Str, text: Text, expected: Str) {
  reply = write_bytes(connection, text, 1s)
  expect reply.bytes().utf8_lossy() == expected
  expect reply.is_closed()
}

fn begin_check(connection: Str) { expect send(connection, check_line) == ready_line }

// The samples from second `from` until second `to`, as one line without its end.
fn words(flashes: [Flash], from: Int, to: Int) -> Text {
  samples_of(flashes, to * 1000, 20)[from * 20..].map(sample => "{sample}").join(" ")
}

fn line(flashes: [Flash], from: Int, to: Int) -> Text { "{words(flashes, from, to)}\n" }

fn without_flashes(reply: Str) -> Text {
  reply.lines().filter(each => not each.starts_with("flash ")).map(each => "{each}\n").join("")
}

const no_pattern = "pattern none\nverdict unclear no pattern was seen twice\n"

const pattern_lines = "measured {three_flashes} period 10\npattern three flashes every 10 seconds\n"

// The report on the first 34 seconds of `calm`.
const passing_report = "cycle 2 good\ncycle 12 good\ncycle 22 good\n{pattern_lines}"
  + "verdict pass 3 cycles within tolerance, of 3 needed\n"

test "a check is accepted" with scenarios {
  with_server(() => { expect send("crew", check_line) == ready_line })
}

test "a bad first line closes the connection" with scenarios {
  with_server(() => {
    reply = write_bytes("a", "100 100 100\n{check_line}", 1s)
    expect reply.bytes() == "error the first line must begin with check\n"
    expect reply.is_closed()

    expect send("b", "check rate=20\n") == "error rhythm is missing\n"
    expect send("c", "check {"x".repeat(65_536)}\n")
      == "error a line may have at most 65536 bytes\n"
  })
}

test "each flash is sent as soon as it has ended" with scenarios {
  with_server(() => {
    begin_check("crew")
    expect send("crew", line(calm(100_000), 0, 2)) == ""
    expect send("crew", line(calm(100_000), 2, 3)) == "flash 2 0.5\n"

    // This line stops at the very end of the second flash, which only the next one shows.
    expect send("crew", line(calm(100_000), 3, 4)) == ""

    // Nor is a flash held back by a line that has only partly arrived.
    next = line(calm(100_000), 6, 13)
    expect send("crew", line(calm(100_000), 4, 6) + next[..7]) == "flash 3.5 0.5\nflash 5 0.5\n"
    expect send("crew", next[7..]) == "flash 12 0.5\n"
  })
}

test "the recording goes on after a report, which leaves no mark on it" with scenarios {
  with_server(() => {
    begin_check("crew")
    expect send("crew", "report\n") == no_pattern
    _ = send("crew", line(calm(100_000), 0, 24))

    // This is asked for while the flash at 23.5 s is still being measured.
    so_far = "cycle 2 good\ncycle 12 good\n{pattern_lines}"
      + "verdict unclear only 2 cycles within tolerance, of 3 needed\n"
    expect send("crew", "report\nreport\n") == so_far + so_far

    expect send("crew", line(calm(100_000), 24, 34))
      == "flash 23.5 0.5\nflash 25 0.5\nflash 32 0.5\n"
    expect send("crew", "report\n") == passing_report
    expect_last_reply("crew", "end\nreport\n", passing_report)
  })
}

test "a report names each cycle's grade" with scenarios {
  flashes = with_extra(behind_wave(calm(100_000), 13_000, 14_500), 28_000, 28_300)
  with_server(() => {
    begin_check("crew")
    expect without_flashes(send("crew", "{line(flashes, 0, 44)}end\n"))
      == "cycle 2 good\ncycle 12 hidden\ncycle 22 faulty\ncycle 32 good\n{pattern_lines}"
        + "verdict unclear 1 of 3 cycles out of tolerance\n"
  })
}

test "the replies don't depend on how the samples are split into lines or packets" with scenarios {
  samples = words(calm(100_000), 0, 34)
  (space, line_end) = each(("\n", "\n"), ("\r\n", "\r\n"), ("  ", " \n\n"))
  text = "{check_line.trim()}{line_end}{samples.replace(" ", space)}{line_end}end{line_end}"
  with_server(() => {
    expected = send("whole", "{check_line}{samples}\nend\n")
    expect without_flashes(expected) == ready_line + passing_report

    var replies = ""
    for packet in text.bytes.chunks(61) { replies.add(send("split", packet.utf8_lossy())) }
    expect replies == expected
  })
}

test "a bad sample gets an error after the flashes before it, and no verdict" with scenarios {
  bad = each("-1", "4294967296", "1.5", "1,2", "END", "report", "end", "check", "9".repeat(30))
  with_server(() => {
    begin_check("crew")
    expect_last_reply(
      "crew",
      "{words(calm(100_000), 0, 3)} {bad} {line(calm(100_000), 3, 6)}end\n",
      "flash 2 0.5\nerror a sample must be a whole number from 0 to 4294967295\n",
    )
  })
}

test "the darkest and the brightest samples are accepted" with scenarios {
  with_server(() => {
    begin_check("crew")
    dark = "0 ".repeat(10)
    expect send("crew", "{dark}{"4294967295 ".repeat(10)}{dark}\n") == "flash 0.5 0.5\n"
  })
}

test "a line of samples may have 64 KiB, and no more" with scenarios {
  longest = "7 ".repeat(32_768)
  with_server(() => {
    begin_check("crew")
    expect send("crew", "{longest}{each("\n", "\r\n")}report\n")
      == "pattern none\nverdict fail no flash was seen\n"
    expect_last_reply("crew", "{longest}7\n", "error a line may have at most 65536 bytes\n")
  })
}

test "a minute's silence ends a check, at any stage" with scenarios {
  said = each("", "check ", check_line, "{check_line}1000 1000\n", "{check_line}1000 10")
  with_server(() => {
    _ = send("crew", said)
    wait(57s)
    expect send("crew", "") == ""
    wait(3s)
    expect_last_reply("crew", "", "error nothing arrived for too long\n")
  })
}

test "a crew that keeps sending isn't cut off" with scenarios {
  with_server(() => {
    begin_check("crew")
    for second in 0..34 by 2 {
      _ = send("crew", line(calm(100_000), second, second + 2))
      wait(50s, jumps: 2)
    }

    expect_last_reply("crew", "end\n", passing_report)
  })
}

test "a shutdown tells each crew, and gives none of them a verdict" with scenarios {
  with_server(() => {
    before = checkpoint()
    for crew in ["ready", "recording", "mid-line"] { begin_check(crew) }
    _ = send("recording", line(calm(100_000), 0, 34))
    _ = send("mid-line", "1000 10")

    send_sigterm()
    for crew in ["ready", "recording", "mid-line"] {
      expect_last_reply(crew, "", "error the server is shutting down\n")
    }

    expect before.exit_codes() == [0]
  })
}

test "crews that record at once get their own flashes and verdicts" with scenarios {
  lights = [calm(100_000), shine("0.5+(1)+0.5+(8)", 2000, 34_000), List<Flash>()]
  with_server(() => {
    alone = List.filled_by(lights.size, crew => {
      send("alone {crew}", "{check_line}{line(lights[crew], 0, 34)}end\n")
    })

    expect without_flashes(alone[0]) == ready_line + passing_report
    expect alone[1].ends_with("verdict fail a cycle has 2 flashes, not 3\n")
    expect alone[2].ends_with("verdict fail no flash was seen\n")

    together = tasks.map_index(lights.size, crew => {
      var replies = send("crew {crew}", check_line)
      for second in 0..34 {
        replies.add(send("crew {crew}", line(lights[crew], second, second + 1)))
      }

      replies + send("crew {crew}", "end\n")
    })

    expect together == alone
  })
}

test "a crew that hangs up leaves nothing for the next one" with scenarios {
  with_server(() => {
    _ = send("crew", "{check_line}{line(calm(100_000), 0, 34)}1000 14")
    close("crew")
    expect_last_reply("crew", "{check_line}end\n", ready_line + no_pattern)
  })
}

fn check_for(listed: Str, timing: Str = "0.1") -> Text {
  "check rhythm={listed} timing={timing} period=0.2 cycles=3 rate=50 contrast=200\n"
}

// The samples for `check_for`, from second `from` until second `to`, with a line for each second.
// They're 3000 in the dark and 3400 in a flash.
fn stream(flashes: [Flash], from: Int, to: Int) -> Text {
  samples = samples_of(flashes, to * 1000, 50)[from * 50..].map(sample => "{sample + 2000}")
  samples.chunks(50).map(second => "{second.join(" ")}\n").join("")
}

fn last_line(reply: Str) -> Text { reply.lines().last() else panic("no reply") }

// The verdict on a whole check, which records these flashes for this many seconds.
fn verdict_after(seconds: Int, listed: Str, flashes: [Flash]) -> Text {
  reply = send("crew", "{check_for(listed)}{stream(flashes, 0, seconds)}end\n")
  close("crew")
  last_line(reply)
}

const too_brief = "verdict unclear record for at least 60 s from the first flash"

test "half a minute of a west cardinal doesn't pass as a north one" with scenarios {
  west = shine(west_cardinal, 2000, 32_000)
  with_server(() => { expect verdict_after(32, quick_flashes, west) == too_brief })
}

test "a light of one flash needs a minute, and a light of more doesn't" with scenarios {
  quick = shine(quick_flashes, 2000, 63_000)
  with_server(() => {
    expect last_line(send("quick", "{check_for(quick_flashes)}{stream(quick, 0, 61)}report\n"))
      == too_brief
    expect last_line(send("quick", "{stream(quick, 61, 63)}end\n"))
      == "verdict pass 60 cycles within tolerance, of 3 needed"
    expect verdict_after(34, three_flashes, calm(100_000))
      == "verdict pass 3 cycles within tolerance, of 3 needed"
  })
}

test "a light that loses a flash for good doesn't pass, and fails if it never had it"
    with scenarios {
  light = calm(200_000)
  thirds = List.filled_by(20, cycle => 5 + 10 * cycle)
  with_server(() => {
    expect verdict_after(200, three_flashes, without(light, thirds[11..]))
      == "verdict unclear a flash was missed 9 times in a row from 115 s"
    expect verdict_after(200, three_flashes, without(light, thirds))
      == "verdict fail a cycle has 2 flashes, not 3"
  })
}

test "a light that's dark for 10 minutes of 22 doesn't pass" with scenarios {
  flashes = behind_wave(calm(1_320_000), 360_000, 960_000)
  with_server(() => {
    expect verdict_after(1320, three_flashes, flashes)
      == "verdict unclear a flash was missed 60 times in a row from 362 s"
  })
}

test "four misses in a row may be waves, and five may not" with scenarios {
  light = calm(200_000)
  with_server(() => {
    expect verdict_after(200, three_flashes, without(light, [55, 65, 75, 85]))
      == "verdict pass 15 cycles within tolerance, of 3 needed"
    expect verdict_after(200, three_flashes, without(light, [55, 65, 75, 85, 95]))
      == "verdict unclear a flash was missed 5 times in a row from 55 s"
  })
}

test "a quick light may be hidden for 29 s, and not for 30" with scenarios {
  light = shine(quick_flashes, 2000, 200_000)
  with_server(() => {
    expect verdict_after(200, quick_flashes, behind_wave(light, 50_000, 79_000))
      == "verdict pass 167 cycles within tolerance, of 3 needed"
    expect verdict_after(200, quick_flashes, behind_wave(light, 50_000, 80_000))
      == "verdict unclear a flash was missed 30 times in a row from 50 s"
  })
}

test "a timing tolerance of over half a flash is refused" with scenarios {
  with_server(() => {
    expect send("half", check_for(three_flashes, "0.25")) == ready_line
    expect_last_reply(
      "more",
      check_for(three_flashes, each("0.251", "0.45")),
      "error timing may be at most half of the shortest flash\n",
    )
    expect_last_reply(
      "repeats",
      check_for("0.5+(1)+0.5+(1.2)", "0.3"),
      "error within this timing tolerance the rhythm repeats a shorter one\n",
    )
  })
}

fn auto_check(listed: Str = three_flashes, timing: Str = "0.1") -> Text {
  check_for(listed, timing).replace("contrast=200", "contrast=auto")
}

// The samples for `auto_check`. They're 3000 in the dark, and each list of flashes adds its height.
fn sensed(seconds: Int, lights: [(List<Flash>, Int)]) -> List<Int> {
  var samples = List.filled(seconds * 50, 3000)
  for (flashes, height) in lights {
    for at, sample in samples_of(flashes, seconds * 1000, 50) {
      if sample > 1000 { samples[at] += height }
    }
  }

  samples
}

fn as_line(samples: [Int]) -> Text { "{samples.map(sample => "{sample}").join(" ")}\n" }

// The lines that a whole check of three flashes gets after `ready`.
fn replies_with(contrast: Str, samples: [Int]) -> List<Text> {
  check = auto_check().replace("auto", contrast)
  reply = send("crew", "{check}{as_line(samples)}end\n")
  close("crew")
  reply.lines()[1..].map(line => "{line}")
}

fn expect_choice(samples: [Int], contrast: Int, verdict: Str) {
  replies = replies_with("auto", samples)
  expect replies[0] == "contrast {contrast}" and replies.last() == "verdict {verdict}"
}

fn passes(cycles: Int) -> Text { "pass {cycles} cycles within tolerance, of 3 needed" }

const no_contrast = "pattern none\nverdict unclear no contrast has been chosen yet\n"

test "the sample that completes a round brings the contrast, and the flashes so far"
    with scenarios {
  samples = sensed(34, [(calm(100_000), 400)])
  with_server(() => {
    expect send("crew", auto_check() + as_line(samples[..999])) == ready_line
    expect send("crew", as_line(samples[999..1000]))
      == "contrast 200\nflash 2 0.5\nflash 3.5 0.5\nflash 5 0.5\n"
        + "flash 12 0.5\nflash 13.5 0.5\nflash 15 0.5\n"
    expect without_flashes(send("crew", "{as_line(samples[1000..])}end\n")) == passing_report
  })
}

test "a faint light passes, where a guess at the contrast fails it" with scenarios {
  samples = sensed(34, [(calm(100_000), 100)])
  with_server(() => {
    expect_choice(samples, 50, passes(3))
    expect replies_with("200", samples).last() == "verdict fail no flash was seen"
  })
}

test "a bright light passes through noise and a steep dawn" (seed: u64) with scenarios {
  var rng = random.new(seed), samples = sensed(64, [(calm(100_000), 20_000)])
  for at in 0..samples.size { samples[at] += 20 * at + rng.between(-500, 500) }

  with_server(() => {
    replies = replies_with("auto", samples)
    contrast = replies[0].trim_prefix("contrast ")
    expect contrast.to_int() is some(number) and 6667 <= number <= 13_333
    expect replies.last() == "verdict {passes(6)}"
    expect replies[1..] == replies_with(contrast, samples)
  })
}

test "a faint extra flash is measured, and fails the light" with scenarios {
  samples = sensed(64, [(calm(100_000), 400), (shine("0.5+(9.5)", 8000, 64_000), 100)])
  with_server(() => {
    expect_choice(samples, 50, "fail a cycle has 4 flashes, not 3")
    expect replies_with("200", samples).last() == "verdict {passes(6)}"
  })
}

test "a weak listed flash is measured, and the light passes" with scenarios {
  samples = sensed(64, [(calm(100_000), 400), (shine("0.5+(9.5)", 5000, 64_000), -300)])
  with_server(() => {
    expect_choice(samples, 50, passes(6))
    expect replies_with("200", samples).last() == "verdict fail a cycle has 2 flashes, not 3"
  })
}

test "a faint glint doesn't lower the contrast" with scenarios {
  samples = sensed(34, [(calm(100_000), 400), ([Flash { start: 8000, end: 8060 }], 100)])
  with_server(() => { expect_choice(samples, 200, passes(3)) })
}

test "the server listens on until the light appears" with scenarios {
  samples = sensed(124, [(shine(three_flashes, 42_000, 124_000), 400)])
  with_server(() => {
    expect send("crew", auto_check() + as_line(samples[..999])) == ready_line
    expect send("crew", as_line(samples[999..1000])) == "contrast none\n"
    expect send("crew", "{as_line(samples[1000..1500])}report\n") == no_contrast
    expect send("crew", as_line(samples[1500..1999])) == ""
    expect send("crew", as_line(samples[1999..2000])) == "contrast none\n"
    expect send("crew", as_line(samples[2000..2999])) == ""
    expect send("crew", as_line(samples[2999..3000])).starts_with("contrast 200\nflash 42 0.5\n")
    expect last_line(send("crew", "{as_line(samples[3000..])}end\n")) == "verdict {passes(8)}"
  })
}

test "a check that ends before the choice is unclear, however good its light" with scenarios {
  samples = sensed(each(0, 19), [(calm(100_000), 400)])
  with_server(() => {
    expect_last_reply("crew", "{auto_check()}{as_line(samples)}end\n", ready_line + no_contrast)
  })
}

test "five rounds of nothing but noise and daylight end the check" (seed: u64) with scenarios {
  var rng = random.new(seed)
  samples = List.filled_by(5000, at => {
    level = 3000.0 + 800.0 * (F64(at) / 50.0 / 8.0).sin() + 60.0 * rng.float() - 30.0
    level.round().to_int_clamped(0, 4000)
  })

  with_server(() => {
    expect send("crew", auto_check()) == ready_line
    for from in 0..4000 by 1000 {
      expect send("crew", as_line(samples[from..from + 999])) == ""
      expect send("crew", as_line(samples[from + 999..from + 1000])) == "contrast none\n"
    }

    expect send("crew", as_line(samples[4000..4999])) == ""
    expect_last_reply(
      "crew",
      as_line(samples[4999..]),
      "contrast none\npattern none\nverdict unclear no light stood out from the noise\n",
    )
  })
}

test "a quick light's round is ten seconds, which count toward its minute" with scenarios {
  samples = sensed(63, [(shine(quick_flashes, 2000, 63_000), 400)])
  with_server(() => {
    expect send("crew", auto_check(quick_flashes) + as_line(samples[..499]))
      == "ready one flash every second\n"
    expect send("crew", as_line(samples[499..500]))
      == "contrast 200\n" + List.filled_by(8, at => "flash {at + 2} 0.3\n").join("")
    expect last_line(send("crew", "{as_line(samples[500..3050])}report\n")) == too_brief
    expect last_line(send("crew", "{as_line(samples[3050..])}end\n")) == "verdict {passes(60)}"
  })
}

test "the server only chooses for a period of up to a minute, and other refusals come first"
    with scenarios {
  with_server(() => {
    expect send("minute", auto_check("1+(59)")) == "ready one flash every 60 seconds\n"
    expect send("given", check_for("1+(59.1)")) == "ready one flash every 60.1 seconds\n"
    expect_last_reply(
      "longer",
      auto_check("1+(59.1)"),
      "error contrast=auto takes a period of at most 60 s\n",
    )
    expect_last_reply(
      "wide",
      auto_check("1+(59.1)", "0.6"),
      "error timing may be at most half of the shortest flash\n",
    )
    expect_last_reply(
      "high",
      auto_check().replace("auto", "high"),
      "error contrast must be a whole number or auto\n",
    )
  })
}

// Two minutes of a noisy light in a swell. It appears in any round, or too late for all five.
fn rough_samples(edit rng: random.Rng) -> List<Int> {
  flashes = in_swell(shine(three_flashes, rng.below(110_000), 120_000), 120_000, rng.next())
  height = rng.between(20, 2000)
  noise = rng.below(height / 5)
  sensed(120, [(flashes, height)]).map(sample => sample + rng.between(-noise, noise))
}

// Splits the samples into lines at random, and follows some of them with `report`.
fn with_reports(samples: [Int], edit rng: random.Rng) -> Text {
  var text = "", from = 0
  while from < samples.size {
    line = samples[from..].first_items([0, 1, 500, rng.below(1500)][rng.below(4)])
    text.add(as_line(line))
    if rng.chance(0.3) { text.add("report\n") }
    from += line.size
  }

  text
}

fn lines_that_begin(word: Str, reply: Str) -> List<Text> {
  reply.lines().filter(line => line.starts_with(word)).map(line => "{line}")
}

test "the contrast lines don't depend on the tolerances, the splitting or the reports" (seed: u64)
    with scenarios {
  var rng = random.new(seed)
  samples = rough_samples(edit rng)
  text = with_reports(samples, edit rng)

  // Only the period is the same.
  other = "check rhythm=2+(8) timing=0.9 period=3 cycles=50 rate=50 contrast=auto\n"
  with_server(() => {
    expected = lines_that_begin("contrast ", send("plain", auto_check() + as_line(samples)))
    expect not expected.is_empty()
    expect lines_that_begin("contrast ", send("other", other + text)) == expected
  })
}

test "a chosen contrast gives the flashes and reports of a given one, and none come before" (
  seed: u64,
) with scenarios {
  var rng = random.new(seed)
  text = with_reports(rough_samples(edit rng), edit rng) + "end\n"
  with_server(() => {
    reply = send("auto", auto_check() + text).replace("contrast none\n", "")
    (listening, chosen) = reply.cut_text("\ncontrast ")
    expect listening.lines()[1..]
      .all(line => line == "pattern none" or line.starts_with("verdict unclear no "))

    (contrast, some(rest)) = (chosen else return).cut('\n') else panic("a line has an end")
    given = send("given", auto_check().replace("auto", contrast) + text)
    expect lines_that_begin("flash ", rest) == lines_that_begin("flash ", given)
    expect without_flashes(given).ends_with(without_flashes(rest))
    expect lines_that_begin("verdict ", reply).size == lines_that_begin("verdict ", given).size
  })
}

test "crews that listen at once get their own contrasts" with scenarios {
  with_server(() => {
    chosen = tasks.map([400, 0, 100], height => {
      var replies = send("crew {height}", auto_check())
      for second in sensed(20, [(calm(100_000), height)]).chunks(50) {
        replies.add(send("crew {height}", as_line(second)))
      }

      lines_that_begin("contrast ", replies).join(", ")
    })

    expect chosen == ["contrast 200", "contrast none", "contrast 50"]
  })
}

// The lines after `ready`, for a check of these samples in which `lost` takes the place of those
// from `from` until `to`. Both are in tenths of a second.
fn replies_to_gap(samples: [Int], from: Int, to: Int, lost: Str, contrast: Str = "200") -> Text {
  check = auto_check().replace("auto", contrast)
  reply =
    send("crew", "{check}{as_line(samples[..5 * from])}{lost}\n{as_line(samples[5 * to..])}end\n")
  close("crew")
  reply.strip_prefix(ready_line) else panic("not ready")
}

// The lines for cycles that begin at 2 s, 12 s and so on.
fn cycle_lines(grades: Str) -> Text {
  words = grades.words().list()
  List.filled_by(words.size, at => "cycle {2 + 10 * at} {words[at]}\n").join("")
}

fn four_good(grades: Str) -> Text { "{cycle_lines(grades)}{pattern_lines}verdict {passes(4)}\n" }

test "a gap gets no reply, hides its cycle, and leaves later times as they were" with scenarios {
  samples = sensed(54, [(calm(100_000), 400)])
  with_server(() => {
    expect send("live", check_for(three_flashes) + as_line(samples[..1150]))
      .ends_with("flash 22 0.5\n")
    expect send("live", "lost 150\n") == ""
    expect send("live", as_line(samples[1300..1650])) == "flash 32 0.5\n"

    replies = replies_to_gap(samples, 230, 260, "lost 150")
    expect replies.contains("flash 22 0.5\nflash 32 0.5\n")
    expect without_flashes(replies) == four_good("good good hidden good good")
    expect replies_to_gap(samples, 230, 260, "lost 100\nlost 50") == replies
    expect replies_to_gap(samples, 230, 260, " lost  100 \r\n\nlost 50") == replies
    expect replies_to_gap(samples, 230, 260, "lost 150", "auto") == "contrast 200\n{replies}"

    unmarked = replies_to_gap(samples, 230, 260, "")
    expect unmarked.contains("cycle 22 faulty\n") and not unmarked.contains("verdict pass")
  })
}

test "the brightness may be different after a gap" with scenarios {
  steady = sensed(54, [(calm(100_000), 400)])
  samples = steady[..1450] + steady[1450..].map(sample => sample + 1000)
  with_server(() => {
    replies = replies_to_gap(samples, 280, 290, "lost 50")
    expect lines_that_begin("flash ", replies)
      == lines_that_begin("flash ", replies_to_gap(steady, 0, 0, ""))
    expect without_flashes(replies) == four_good("good good hidden good good")
  })
}

test "a gap from one flash into the next leaves both out" with scenarios {
  with_server(() => {
    replies = replies_to_gap(sensed(64, [(calm(100_000), 400)]), 222, 237, "lost 75")
    expect replies.contains("flash 15 0.5\nflash 25 0.5\n")
    expect without_flashes(replies) == four_good("good hidden hidden good good good")
  })
}

test "a flash that ended in time for a gap is sent in reply to it" with scenarios {
  with_server(() => {
    expect send(
      "crew",
      check_for(three_flashes) + as_line(sensed(3, [(calm(100_000), 400)])[..131]),
    ) == ready_line
    expect send("crew", "lost 1\n") == "flash 2 0.5\n"
  })
}

test "a lost minute isn't held against a light, as a dark one is" with scenarios {
  flashes = calm(114_000)
  with_server(() => {
    expect without_flashes(replies_to_gap(sensed(114, [(flashes, 400)]), 300, 900, "lost 3000"))
      == four_good("good good {"hidden ".repeat(7)}good good")
    expect verdict_after(114, three_flashes, behind_wave(flashes, 30_000, 90_000))
      == "verdict unclear a flash was hidden more often than it was seen"
  })
}

test "a gap doesn't excuse an extra flash in its cycle" with scenarios {
  samples = sensed(54, [(with_extra(calm(100_000), 28_000, 28_500), 400)])
  with_server(() => {
    expect without_flashes(replies_to_gap(samples, 300, 310, "lost 50"))
      == cycle_lines("good good faulty good good")
        + pattern_lines
        + "verdict unclear 1 of 5 cycles out of tolerance\n"
  })
}

test "a light that lacks a flash still fails through a gap" with scenarios {
  samples = sensed(64, [(shine("0.5+(1)+0.5+(8)", 2000, 64_000), 400)])
  with_server(() => {
    expect replies_to_gap(samples, 230, 260, "lost 150").ends_with(
      "pattern two flashes every 10 seconds\nverdict fail a cycle has 2 flashes, not 3\n"
    )
  })
}

test "a gap is of one sample to a minute's worth, with either kind of contrast" with scenarios {
  bad = each(
    "lost",
    "lost 0",
    "lost 3001",
    "lost 1.5",
    "lost 5 5",
    "lost -1",
    "lost {"9".repeat(30)}",
  )
  check = each(check_for(three_flashes), auto_check())
  with_server(() => {
    expect_last_reply(
      "crew",
      "{check}{bad}\nend\n",
      "{ready_line}error lost takes from 1 to 3000 samples\n",
    )
  })
}

test "the longest gap goes by the rate, and a check may be nothing but gaps" with scenarios {
  with_server(() => {
    begin_check("crew")
    expect send("crew", "lost 1200\nreport\n") == no_pattern
    expect_last_reply("crew", "lost 1201\n", "error lost takes from 1 to 1200 samples\n")

    begin_check("all day")
    expect send("all day", "1000\n" + "lost 1200\n".repeat(1439)) == ""
    expect_last_reply(
      "all day",
      "lost 1200\n",
      "full the recording has reached its limit\n{no_pattern}",
    )
  })
}

test "no sample may be lost until the contrast is chosen" with scenarios {
  samples = sensed(20, [(calm(100_000), 400)])
  with_server(() => {
    expect_last_reply(
      "early",
      "{auto_check()}{as_line(samples[..each(0, 999)])}lost 50\nend\n",
      "{ready_line}error samples were lost before a contrast was chosen\n",
    )
    expect send("in time", auto_check() + as_line(samples)).contains("contrast 200\n")
    expect send("in time", "lost 50\nreport\n").starts_with("pattern none\n")
  })
}

// The report on a whole check, which records these flashes for this many seconds.
fn report_after(seconds: Int, check: Str, flashes: [Flash]) -> Text {
  reply = send("crew", "{check}{stream(flashes, 0, seconds)}end\n")
  close("crew")
  without_flashes(reply.cut('\n').1 else panic("no report"))
}

const steady_pause = "verdict unclear three or more flashes in a row go missing every 15 s"

test "waves don't pass a west cardinal as a north one" with scenarios {
  with_server(() => {
    one_wave = behind_wave(shine(west_cardinal, -6000, 66_000), 23_900, 24_500)
    expect verdict_after(66, quick_flashes, one_wave) == steady_pause
    expect verdict_after(72, quick_flashes, without(shine(west_cardinal, 2000, 72_000), [
      6, 19, 38,
    ])) == steady_pause
  })
}

test "a group that's too long to be a pattern doesn't pass as continuous" with scenarios {
  check = check_for("0.1+(0.1)", "0.04").replace("period=0.2", "period=0.04")
  groups = shine("0.1+(0.1)", 2000, 66_000).filter(flash => (flash.start - 2000) % 15_000 < 13_000)
  with_server(() => {
    expect last_line(report_after(66, check, groups)) == steady_pause
  })
}

test "waves that kept time aren't a pause once its flashes have been seen" with scenarios {
  waves = [(10_900, 13_900), (25_900, 28_900), (40_900, 43_900)]
  flashes = behind_waves(shine(quick_flashes, 2000, 72_000), waves)
  with_server(() => {
    expect verdict_after(72, quick_flashes, flashes) == "verdict {passes(57)}"
  })
}

test "a short eclipse is a fault, though a gap or a wave takes another flash" with scenarios {
  flashes = with_extra(without(calm(100_000), [23]), 23_340, 23_840)
  expected = cycle_lines("good good faulty good good")
    + pattern_lines
    + "verdict unclear 1 of 5 cycles out of tolerance\n"
  with_server(() => {
    expect without_flashes(replies_to_gap(sensed(54, [(flashes, 400)]), 248, 260, "lost 60"))
      == expected
    expect report_after(54, check_for(three_flashes), behind_wave(flashes, 24_800, 26_000))
      == expected
  })
}

test "an eclipse that a wave lengthens isn't a fault" with scenarios {
  flashes = behind_waves(calm(100_000), [(23_500, 23_660), (24_800, 26_000)])
  with_server(() => {
    expect report_after(54, check_for(three_flashes), flashes)
      == four_good("good good hidden good good")
  })
}

test "a filament lamp passes in daylight that's steady, rising or falling" with scenarios {
  pace = each(0, 2, -2)
  light = slow_lamp(calm(54_000), 54_000, 50, 400.0, share: 1.0 / 8.0)
  samples = List.filled_by(light.size, at => 30_000 + pace * at + light[at])
  with_server(() => {
    replies = replies_with("200", samples)
    expect replies.count(line => line.starts_with("flash ")) == 16
    expect replies.last_items(2).join("\n")
      == "pattern three flashes every 10 seconds\nverdict {passes(5)}"
  })
}

// Expects a pass with no faulty cycle after 66 s of this light, and returns the report.
fn expect_pass_behind(waves: [(Int, Int)], light: Str, timing: Str, cycles: Int = 3) -> Text {
  check = check_for(light, timing).replace("cycles=3", "cycles={cycles}")
  report = report_after(66, check, behind_waves(shine(light, 2000, 70_000), waves))
  expect not report.contains("faulty") and last_line(report).starts_with("verdict pass ")
  report
}

test "a short wave in a long flash makes no cycle faulty, though the timing is wide"
    with scenarios {
  with_server(() => {
    expect expect_pass_behind([(16_000, 16_200)], "4.5+(0.5)", "0.5", cycles: 2)
      .contains("pattern a steady light with one eclipse every 5 seconds\n")
    _ = expect_pass_behind([(12_000, 12_600), (40_000, 40_600)], "3+(1)", "1")
  })
}

test "nor does a wave just after a flash begins" with scenarios {
  with_server(() => { _ = expect_pass_behind([(22_060, 22_200)], "2+(8)", "0.2") })
}

// Three flashes from 2 s on, in cycles whose last eclipses are this much longer than listed.
fn running_late(delays: [Int]) -> List<Flash> {
  var flashes = List<Flash>(), start = 2000
  for delay in delays {
    flashes.append(shine(three_flashes, start, start + 10_000))
    start += 10_000 + delay
  }

  flashes
}

// Expects a pass with no faulty cycle, when whole minutes are lost from 30 s on.
fn expect_pass_after_losing(minutes: Int, flashes: [Flash], seconds: Int) {
  lost = "lost 3000\n".repeat(minutes)
  samples = stream(flashes, 0, 30) + lost + stream(flashes, 30 + 60 * minutes, seconds)
  reply = send("crew", "{check_for(three_flashes)}{samples}end\n")
  close("crew")
  expect not reply.contains("faulty") and last_line(reply).starts_with("verdict pass ")
}

test "a wave doesn't stop a light from drifting through a gap" with scenarios {
  steady = running_late(List.filled(128, 2))
  slow = running_late([0, 0, 0, 60, 60, 60, 60, 60, 60, 0, 0, 0, 0, 0, 0])
  with_server(() => {
    expect_pass_after_losing(20, behind_waves(steady, [(3000, 4500), (13_000, 14_500)]), 1280)
    expect_pass_after_losing(1, behind_wave(slow, 13_000, 14_500), 144)
  })
}

test "nor from running a little slow in the cycles that it hides" with scenarios {
  slow = running_late([0, 0, 0, 0, 80, 80, 80, 0, 0, 0, 0])
  with_server(() => {
    expect_pass_after_losing(0, behind_waves(slow, [(43_000, 44_500), (61_900, 62_800)]), 104)
  })
}
