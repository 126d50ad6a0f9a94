// These tests run the real main on a simulated network and clock.
import random
import tasks
import server/scenarios { checkpoint, close, send_sigterm, wait, write_bytes }
import ./detector { Flash }
import ./helpers {
  behind_wave, behind_waves, calm, in_swell, quick_flashes, rhythm_of, shine, slow_lamp,
  three_flashes, west_cardinal, with_extra, with_flashes, without,
}
import ./wording { describe }

// What a crew sends.

// The settings of a check. A test only names those that it changes.
data Check {
  rhythm: Text = three_flashes,
  timing: Text = "0.1",
  period: Text = "0.2",
  cycles: Int = 3,
  rate: Int = 50,
  contrast: Text = "200",
}

const usual = Check {}
const quick = Check { rhythm: quick_flashes }
const auto = Check { contrast: "auto" }

fn Check.line(self) -> Text {
  "check rhythm={@rhythm} timing={@timing} period={@period} cycles={@cycles} rate={@rate} "
    + "contrast={@contrast}\n"
}

// The samples of a recording, which are 3000 in the dark and `height` more in a flash.
fn sensed(flashes: [Flash], seconds: Int, height: Int = 400, rate: Int = 50) -> List<Int> {
  with_flashes(List.filled(seconds * rate, 3000), flashes, height, rate)
}

// Puts the samples on one line, or on several if one would be too long.
fn lines(samples: [Int]) -> Text {
  samples.chunks(10_000).map(chunk => chunk.map(sample => "{sample}").join(" ")).join("\n") + "\n"
}

// The same, for the samples from second `from` until second `to`, at the usual rate.
fn during(samples: [Int], from: Int, to: Int) -> Text {
  lines(samples[from * usual.rate..to * usual.rate])
}

// Talking to the server.

fn with_server(scenario: fn()) {
  scenarios.run(main, settings: ["--listen", "127.0.0.1:8090"], scenario)
}

// Sends text on the named connection, and returns what arrives within a second.
fn send(connection: Str, text: Str) -> Text {
  write_bytes(connection, text, 1s).bytes().utf8_lossy()
}

// Sends text on the named connection, and expects this reply and then the end of the connection.
fn expect_last_reply(connection: Str, text: Text, expected: Str) {
  reply = write_bytes(connection, text, 1s)
  expect reply.bytes().utf8_lossy() == expected
  expect reply.is_closed()
}

fn begin_check(connection: Str, check: Check = usual) {
  expect send(connection, check.line()) == ready_line
}

// Runs a whole check, and returns the lines after `ready`. `lost` has the start and the end of a
// gap, and what's sent in place of its samples.
fn run_check(samples: [Int], check: Check = usual, lost: (Int, Int, Text)? = none) -> Text {
  recording = match lost {
    none => lines(samples)
    some((start, end, marks)) => {
      (before, after) = (samples[..start * check.rate / 1000], samples[end * check.rate / 1000..])
      "{lines(before)}{marks}\n{lines(after)}"
    }
  }

  (ready, rest) = send("crew", "{check.line()}{recording}end\n").cut('\n')
  close("crew")
  expect ready == "ready {describe(rhythm_of(check.rhythm))}"
  rest else panic("no report")
}

// What comes back.

const ready_line = "ready three flashes every 10 seconds\n"
const pattern_lines = "measured {three_flashes} period 10\npattern three flashes every 10 seconds\n"
const no_pattern = "pattern none\nverdict unclear no pattern was seen twice\n"
const no_contrast = "pattern none\nverdict unclear no contrast has been chosen yet\n"
const too_brief = "verdict unclear record for at least 60 s from the first flash"
const steady_pause = "verdict unclear three or more flashes in a row go missing every 15 s"

// The report on 34 seconds of `calm`.
const passing_report = "{cycle_lines("good good good")}{pattern_lines}{passes(3)}\n"

fn passes(cycles: Int) -> Text { "verdict pass {cycles} cycles within tolerance, of 3 needed" }

// The lines for cycles that begin at 2 s, 12 s and so on.
fn cycle_lines(grades: Str) -> Text {
  words = grades.words().list()
  List.filled_by(words.size, at => "cycle {2 + 10 * at} {words[at]}\n").join("")
}

fn four_good(grades: Str) -> Text { "{cycle_lines(grades)}{pattern_lines}{passes(4)}\n" }

fn last_line(reply: Str) -> Text { reply.lines().last() else panic("no reply") }

fn lines_that_begin(word: Str, reply: Str) -> List<Text> {
  reply.lines().filter(line => line.starts_with(word)).map(line => "{line}")
}

fn without_flashes(reply: Str) -> Text {
  reply.lines().filter(line => not line.starts_with("flash ")).map(line => "{line}\n").join("")
}

fn expect_faultless_pass(reply: Str) {
  expect not reply.contains("faulty") and last_line(reply).starts_with("verdict pass ")
}

// Beginning a check.

test "a check is accepted" with scenarios {
  with_server(() => { expect send("crew", usual.line()) == ready_line })
}

test "a bad first line closes the connection" with scenarios {
  with_server(() => {
    reply = write_bytes("a", "100 100 100\n{usual.line()}", 1s)
    expect reply.bytes() == "error the first line must begin with check\n"
    expect reply.is_closed()

    expect send("b", "check rate=20\n") == "error rhythm is missing\n"
    expect send("c", "check {"x".repeat(65_536)}\n")
      == "error a line may have at most 65536 bytes\n"
  })
}

test "a timing tolerance of over half a flash is refused" with scenarios {
  with_server(() => {
    expect send("half", Check { timing: "0.25" }.line()) == ready_line
    expect_last_reply(
      "more",
      Check { timing: each("0.251", "0.45") }.line(),
      "error timing may be at most half of the shortest flash\n",
    )
    expect_last_reply(
      "repeats",
      Check { rhythm: "0.5+(1)+0.5+(1.2)", timing: "0.3" }.line(),
      "error within this timing tolerance the rhythm repeats a shorter one\n",
    )
  })
}

test "the server only chooses for a period of up to a minute, and other refusals come first"
    with scenarios {
  with_server(() => {
    expect send("minute", Check { ..auto, rhythm: "1+(59)" }.line())
      == "ready one flash every 60 seconds\n"
    expect send("given", Check { rhythm: "1+(59.1)" }.line())
      == "ready one flash every 60.1 seconds\n"
    expect_last_reply(
      "longer",
      Check { ..auto, rhythm: "1+(59.1)" }.line(),
      "error contrast=auto takes a period of at most 60 s\n",
    )
    expect_last_reply(
      "wide",
      Check { ..auto, rhythm: "1+(59.1)", timing: "0.6" }.line(),
      "error timing may be at most half of the shortest flash\n",
    )
    expect_last_reply(
      "high",
      Check { contrast: "high" }.line(),
      "error contrast must be a whole number or auto\n",
    )
  })
}

// Samples, and the flashes that are measured in them.

test "each flash is sent as soon as it has ended" with scenarios {
  samples = sensed(calm(13_000), 13)
  with_server(() => {
    begin_check("crew")
    expect send("crew", during(samples, 0, 2)) == ""
    expect send("crew", during(samples, 2, 3)) == "flash 2 0.5\n"

    // This line stops at the very end of the second flash, which only the next one shows.
    expect send("crew", during(samples, 3, 4)) == ""

    // Nor is a flash held back by a line that has only partly arrived.
    next = during(samples, 6, 13)
    expect send("crew", during(samples, 4, 6) + next[..7]) == "flash 3.5 0.5\nflash 5 0.5\n"
    expect send("crew", next[7..]) == "flash 12 0.5\n"
  })
}

test "the replies don't depend on how the samples are split into lines or packets" with scenarios {
  samples = lines(sensed(calm(34_000), 34)).trim()
  (space, line_end) = each(("\n", "\n"), ("\r\n", "\r\n"), ("  ", " \n\n"))
  text = "{usual.line().trim()}{line_end}{samples.replace(" ", space)}{line_end}end{line_end}"
  with_server(() => {
    expected = send("whole", "{usual.line()}{samples}\nend\n")
    expect without_flashes(expected) == ready_line + passing_report

    var replies = ""
    for packet in text.bytes.chunks(61) { replies.add(send("split", packet.utf8_lossy())) }
    expect replies == expected
  })
}

test "a bad sample gets an error after the flashes before it, and no verdict" with scenarios {
  bad = each("-1", "4294967296", "1.5", "1,2", "END", "report", "end", "check", "9".repeat(30))
  samples = sensed(calm(6000), 6)
  with_server(() => {
    begin_check("crew")
    expect_last_reply(
      "crew",
      "{during(samples, 0, 3).trim()} {bad} {during(samples, 3, 6)}end\n",
      "flash 2 0.5\nerror a sample must be a whole number from 0 to 4294967295\n",
    )
  })
}

test "the darkest and the brightest samples are accepted" with scenarios {
  with_server(() => {
    begin_check("crew", Check { rate: 20 })
    dark = "0 ".repeat(10)
    expect send("crew", "{dark}{"4294967295 ".repeat(10)}{dark}\n") == "flash 0.5 0.5\n"
  })
}

test "a line of samples may have 64 KiB, and no more" with scenarios {
  longest = "7 ".repeat(32_768)
  with_server(() => {
    begin_check("crew")
    expect send("crew", "{longest}{each("\n", "\r\n")}report\n")
      == "pattern none\nverdict fail no flash was seen\n"
    expect_last_reply("crew", "{longest}7\n", "error a line may have at most 65536 bytes\n")
  })
}

test "a filament lamp passes in daylight that's steady, rising or falling" with scenarios {
  pace = each(0, 2, -2)
  light = slow_lamp(calm(54_000), 54_000, 50, 400.0, share: 1.0 / 8.0)
  samples = List.filled_by(light.size, at => 30_000 + pace * at + light[at])
  with_server(() => {
    replies = run_check(samples)
    expect lines_that_begin("flash ", replies).size == 16
    expect replies.ends_with("\npattern three flashes every 10 seconds\n{passes(5)}\n")
  })
}

test "a lamp that's too slow for the contrast isn't seen, and passes with a smaller one"
    with scenarios {
  samples = slow_lamp(calm(74_000), 74_000, 50, 400.0, share: 1.0 / 16.0).map(glow => 3000 + glow)
  with_server(() => {
    expect last_line(run_check(samples)) == "verdict fail no flash was seen"
    expect last_line(run_check(samples, Check { contrast: "100" })) == passes(7)
  })
}

// Reports.

test "the recording goes on after a report, which leaves no mark on it" with scenarios {
  samples = sensed(calm(34_000), 34)
  with_server(() => {
    begin_check("crew")
    expect send("crew", "report\n") == no_pattern
    _ = send("crew", during(samples, 0, 24))

    // This is asked for while the flash at 23.5 s is still being measured.
    so_far = "cycle 2 good\ncycle 12 good\n{pattern_lines}"
      + "verdict unclear only 2 cycles within tolerance, of 3 needed\n"
    expect send("crew", "report\nreport\n") == so_far + so_far

    expect send("crew", during(samples, 24, 34)) == "flash 23.5 0.5\nflash 25 0.5\nflash 32 0.5\n"
    expect send("crew", "report\n") == passing_report
    expect_last_reply("crew", "end\nreport\n", passing_report)
  })
}

test "a report names each cycle's grade" with scenarios {
  flashes = with_extra(behind_wave(calm(44_000), 13_000, 14_500), 28_000, 28_300)
  rate = each(20, 50)
  with_server(() => {
    expect without_flashes(run_check(sensed(flashes, 44, rate: rate), Check { rate }))
      == "cycle 2 good\ncycle 12 hidden\ncycle 22 faulty\ncycle 32 good\n{pattern_lines}"
        + "verdict unclear 1 of 3 cycles out of tolerance\n"
  })
}

test "a report is the same from whichever flash the rhythm is listed" with scenarios {
  samples = sensed(behind_wave(calm(54_000), 23_000, 24_500), 54)
  with_server(() => {
    replies = run_check(samples)
    expect without_flashes(replies) == four_good("good good hidden good good")
    expect run_check(samples, Check { rhythm: "0.5+(1)+0.5+(6.5)+0.5+(1)" }) == replies
  })
}

test "another pattern is unclear until it has the agreed number of cycles" with scenarios {
  samples = sensed(shine("0.5+(1)+0.5+(8)", 2000, 24_000), 24)
  with_server(() => {
    expect without_flashes(run_check(samples))
      == cycle_lines("faulty faulty")
        + "measured 0.5+(1)+0.5+(8) period 10\npattern two flashes every 10 seconds\n"
        + "verdict unclear so far a cycle has 2 flashes, not 3\n"
  })
}

test "a light fails for an eclipse that's wrong in every cycle" with scenarios {
  real = "0.5+(1.2)+0.5+(1)+0.5+(6.3)"
  with_server(() => {
    expect without_flashes(run_check(sensed(shine(real, 2000, 54_000), 54)))
      == cycle_lines("faulty ".repeat(5))
        + "measured {real} period 10\npattern three flashes every 10 seconds\n"
        + "verdict fail an eclipse lasts 1.2 s, not 1 s\n"
  })
}

// Connections, and crews that check at once.

test "a minute's silence ends a check, at any stage" with scenarios {
  said = each("", "check ", usual.line(), "{usual.line()}1000 1000\n", "{usual.line()}1000 10")
  with_server(() => {
    _ = send("crew", said)
    wait(57s)
    expect send("crew", "") == ""
    wait(3s)
    expect_last_reply("crew", "", "error nothing arrived for too long\n")
  })
}

test "a crew that keeps sending isn't cut off" with scenarios {
  samples = sensed(calm(34_000), 34)
  with_server(() => {
    begin_check("crew")
    for second in 0..34 by 2 {
      _ = send("crew", during(samples, second, second + 2))
      wait(50s, jumps: 2)
    }

    expect_last_reply("crew", "end\n", passing_report)
  })
}

test "a shutdown tells each crew, and gives none of them a verdict" with scenarios {
  with_server(() => {
    before = checkpoint()
    for crew in ["ready", "recording", "mid-line"] { begin_check(crew) }
    _ = send("recording", lines(sensed(calm(34_000), 34)))
    _ = send("mid-line", "1000 10")

    send_sigterm()
    for crew in ["ready", "recording", "mid-line"] {
      expect_last_reply(crew, "", "error the server is shutting down\n")
    }

    expect before.exit_codes() == [0]
  })
}

test "crews that record at once get their own flashes and verdicts" with scenarios {
  lights = [calm(34_000), shine("0.5+(1)+0.5+(8)", 2000, 34_000), List<Flash>()].map(
    flashes => sensed(flashes, 34)
  )
  with_server(() => {
    alone = List.filled_by(lights.size, crew => {
      send("alone {crew}", "{usual.line()}{lines(lights[crew])}end\n")
    })

    expect without_flashes(alone[0]) == ready_line + passing_report
    expect alone[1].ends_with("verdict fail a cycle has 2 flashes, not 3\n")
    expect alone[2].ends_with("verdict fail no flash was seen\n")

    together = tasks.map_index(lights.size, crew => {
      var replies = send("crew {crew}", usual.line())
      for second in 0..34 {
        replies.add(send("crew {crew}", during(lights[crew], second, second + 1)))
      }

      replies + send("crew {crew}", "end\n")
    })

    expect together == alone
  })
}

test "crews that listen at once get their own contrasts" with scenarios {
  with_server(() => {
    chosen = tasks.map([400, 0, 100], height => {
      var replies = send("crew {height}", auto.line())
      for second in sensed(calm(20_000), 20, height: height).chunks(50) {
        replies.add(send("crew {height}", lines(second)))
      }

      lines_that_begin("contrast ", replies).join(", ")
    })

    expect chosen == ["contrast 200", "contrast none", "contrast 50"]
  })
}

test "a crew that hangs up leaves nothing for the next one" with scenarios {
  with_server(() => {
    _ = send("crew", "{usual.line()}{lines(sensed(calm(34_000), 34))}1000 14")
    close("crew")
    expect_last_reply("crew", "{usual.line()}end\n", ready_line + no_pattern)
  })
}

// Waves don't count against a good light.

test "an eclipse that a wave lengthens isn't a fault" with scenarios {
  flashes = behind_waves(calm(54_000), [(23_500, 23_660), (24_800, 26_000)])
  with_server(() => {
    expect without_flashes(run_check(sensed(flashes, 54)))
      == four_good("good good hidden good good")
  })
}

test "a short wave in a long flash makes no cycle faulty, though the timing is wide"
    with scenarios {
  occulting = behind_wave(shine("4.5+(0.5)", 2000, 70_000), 16_000, 16_200)
  twice = behind_waves(shine("3+(1)", 2000, 70_000), [(12_000, 12_600), (40_000, 40_600)])
  with_server(() => {
    replies =
      run_check(sensed(occulting, 66), Check { rhythm: "4.5+(0.5)", timing: "0.5", cycles: 2 })
    expect_faultless_pass(replies)
    expect replies.contains("pattern a steady light with one eclipse every 5 seconds\n")

    expect_faultless_pass(run_check(sensed(twice, 66), Check { rhythm: "3+(1)", timing: "1" }))
  })
}

test "a wave just after a flash begins makes no cycle faulty" with scenarios {
  samples = sensed(behind_wave(shine("2+(8)", 2000, 70_000), 22_060, 22_200), 66)
  with_server(() => {
    expect_faultless_pass(run_check(samples, Check { rhythm: "2+(8)", timing: "0.2" }))
  })
}

// Three flashes from 2 s on, in cycles whose last eclipses are this much longer than listed.
fn running_late(delays: [Int]) -> List<Flash> {
  var flashes = List<Flash>(), start = 2000
  for delay in delays {
    flashes.append(shine(three_flashes, start, start + 10_000))
    start += 10_000 + delay
  }

  flashes
}

test "a wave doesn't stop a light from drifting through a gap" with scenarios {
  steady = behind_waves(running_late(List.filled(128, 2)), [(3000, 4500), (13_000, 14_500)])
  delays = [0, 0, 0, 60, 60, 60, 60, 60, 60, 0, 0, 0, 0, 0, 0]
  slow = behind_wave(running_late(delays), 13_000, 14_500)
  with_server(() => {
    twenty_minutes = (30_000, 1_230_000, "lost 3000\n".repeat(20))
    expect_faultless_pass(run_check(sensed(steady, 1280), lost: twenty_minutes))
    expect_faultless_pass(run_check(sensed(slow, 144), lost: (30_000, 90_000, "lost 3000")))
  })
}

test "a light may run a little slow in the cycles that a wave hides" with scenarios {
  slow = running_late([0, 0, 0, 0, 80, 80, 80, 0, 0, 0, 0])
  samples = sensed(behind_waves(slow, [(43_000, 44_500), (61_900, 62_800)]), 104)
  with_server(() => { expect_faultless_pass(run_check(samples)) })
}

// Neither a wave nor a gap excuses a fault.

test "a gap doesn't excuse an extra flash in its cycle" with scenarios {
  samples = sensed(with_extra(calm(54_000), 28_000, 28_500), 54)
  with_server(() => {
    expect without_flashes(run_check(samples, lost: (30_000, 31_000, "lost 50")))
      == cycle_lines("good good faulty good good")
        + pattern_lines
        + "verdict unclear 1 of 5 cycles out of tolerance\n"
  })
}

test "a short eclipse is a fault, though a gap or a wave takes another flash" with scenarios {
  flashes = with_extra(without(calm(54_000), [23]), 23_340, 23_840)
  expected = cycle_lines("good good faulty good good")
    + pattern_lines
    + "verdict unclear 1 of 5 cycles out of tolerance\n"
  with_server(() => {
    expect without_flashes(run_check(sensed(flashes, 54), lost: (24_800, 26_000, "lost 60")))
      == expected
    expect without_flashes(run_check(sensed(behind_wave(flashes, 24_800, 26_000), 54))) == expected
  })
}

test "a light that lacks a flash still fails through a gap" with scenarios {
  samples = sensed(shine("0.5+(1)+0.5+(8)", 2000, 64_000), 64)
  with_server(() => {
    expect run_check(samples, lost: (23_000, 26_000, "lost 150")).ends_with(
      "pattern two flashes every 10 seconds\nverdict fail a cycle has 2 flashes, not 3\n"
    )
  })
}

// A flash that's missed for too long.

test "a lamp that dies doesn't pass on its earlier cycles" with scenarios {
  with_server(() => {
    expect last_line(run_check(sensed(calm(46_000), 80)))
      == "verdict unclear no flash was seen after 45.5 s"
  })
}

test "a light that loses a flash for good doesn't pass, and fails if it never had it"
    with scenarios {
  light = calm(200_000)
  thirds = List.filled_by(20, cycle => 5 + 10 * cycle)
  with_server(() => {
    expect last_line(run_check(sensed(without(light, thirds[11..]), 200)))
      == "verdict unclear a flash was missed 9 times in a row from 115 s"
    expect last_line(run_check(sensed(without(light, thirds), 200)))
      == "verdict fail a cycle has 2 flashes, not 3"
  })
}

test "a light that's dark for 10 minutes of 22 doesn't pass" with scenarios {
  flashes = behind_wave(calm(1_320_000), 360_000, 960_000)
  with_server(() => {
    expect last_line(run_check(sensed(flashes, 1320)))
      == "verdict unclear a flash was missed 60 times in a row from 362 s"
  })
}

test "four misses in a row may be waves, and five may not" with scenarios {
  light = calm(200_000)
  with_server(() => {
    expect last_line(run_check(sensed(without(light, [55, 65, 75, 85]), 200))) == passes(15)
    expect last_line(run_check(sensed(without(light, [55, 65, 75, 85, 95]), 200)))
      == "verdict unclear a flash was missed 5 times in a row from 55 s"
  })
}

test "a quick light may be hidden for 29 s, and not for 30" with scenarios {
  light = shine(quick_flashes, 2000, 200_000)
  with_server(() => {
    expect last_line(run_check(sensed(behind_wave(light, 50_000, 79_000), 200), quick))
      == passes(167)
    expect last_line(run_check(sensed(behind_wave(light, 50_000, 80_000), 200), quick))
      == "verdict unclear a flash was missed 30 times in a row from 50 s"
  })
}

test "a lost minute isn't held against a light, as a dark one is" with scenarios {
  flashes = calm(114_000)
  with_server(() => {
    expect without_flashes(run_check(sensed(flashes, 114), lost: (30_000, 90_000, "lost 3000")))
      == four_good("good good {"hidden ".repeat(7)}good good")
    expect last_line(run_check(sensed(behind_wave(flashes, 30_000, 90_000), 114)))
      == "verdict unclear a flash was hidden more often than it was seen"
  })
}

// A light of one flash needs a minute, and no steady pause.

test "half a minute of a west cardinal doesn't pass as a north one" with scenarios {
  west = shine(west_cardinal, 2000, 32_000)
  with_server(() => {
    expect last_line(run_check(sensed(west, 32), quick)) == too_brief
  })
}

test "a light of one flash needs a minute, and a light of more doesn't" with scenarios {
  samples = sensed(shine(quick_flashes, 2000, 63_000), 63)
  with_server(() => {
    expect last_line(send("quick", "{quick.line()}{during(samples, 0, 61)}report\n")) == too_brief
    expect last_line(send("quick", "{during(samples, 61, 63)}end\n")) == passes(60)
    expect last_line(run_check(sensed(calm(34_000), 34))) == passes(3)
  })
}

test "waves don't pass a west cardinal as a north one" with scenarios {
  with_server(() => {
    one_wave = behind_wave(shine(west_cardinal, -6000, 66_000), 23_900, 24_500)
    expect last_line(run_check(sensed(one_wave, 66), quick)) == steady_pause

    three_waves = without(shine(west_cardinal, 2000, 72_000), [6, 19, 38])
    expect last_line(run_check(sensed(three_waves, 72), quick)) == steady_pause
  })
}

test "a group that's too long to be a pattern doesn't pass as continuous" with scenarios {
  check = Check { rhythm: "0.1+(0.1)", timing: "0.04", period: "0.04" }
  groups = shine("0.1+(0.1)", 2000, 66_000).filter(flash => (flash.start - 2000) % 15_000 < 13_000)
  with_server(() => {
    expect last_line(run_check(sensed(groups, 66), check)) == steady_pause
  })
}

test "waves that kept time aren't a pause once its flashes have been seen" with scenarios {
  waves = [(10_900, 13_900), (25_900, 28_900), (40_900, 43_900)]
  flashes = behind_waves(shine(quick_flashes, 2000, 72_000), waves)
  with_server(() => {
    expect last_line(run_check(sensed(flashes, 72), quick)) == passes(57)
  })
}

test "recording on clears a steady pause that waves made" with scenarios {
  hidden = [6, 11, 12, 13, 19, 26, 27, 28, 38, 41, 42, 43, 50, 56, 57, 58]
  samples = sensed(without(shine(quick_flashes, 2000, 80_000), hidden), 80)
  with_server(() => {
    expect last_line(send("crew", "{quick.line()}{during(samples, 0, 66)}report\n")) == steady_pause
    expect last_line(send("crew", "{during(samples, 66, 80)}end\n")) == passes(53)
  })
}

// Marking lost samples.

test "a gap gets no reply, hides its cycle, and leaves later times as they were" with scenarios {
  samples = sensed(calm(54_000), 54)
  with_server(() => {
    expect send("live", usual.line() + lines(samples[..1150])).ends_with("flash 22 0.5\n")
    expect send("live", "lost 150\n") == ""
    expect send("live", lines(samples[1300..1650])) == "flash 32 0.5\n"

    replies = run_check(samples, lost: (23_000, 26_000, "lost 150"))
    expect replies.contains("flash 22 0.5\nflash 32 0.5\n")
    expect without_flashes(replies) == four_good("good good hidden good good")
    expect run_check(samples, lost: (23_000, 26_000, "lost 100\nlost 50")) == replies
    expect run_check(samples, lost: (23_000, 26_000, " lost  100 \r\n\nlost 50")) == replies
    expect run_check(samples, auto, (23_000, 26_000, "lost 150")) == "contrast 200\n{replies}"

    unmarked = run_check(samples, lost: (23_000, 26_000, ""))
    expect unmarked.contains("cycle 22 faulty\n") and not unmarked.contains("verdict pass")
  })
}

test "the brightness may be different after a gap" with scenarios {
  steady = sensed(calm(54_000), 54)
  samples = steady[..1450] + steady[1450..].map(sample => sample + 1000)
  with_server(() => {
    replies = run_check(samples, lost: (28_000, 29_000, "lost 50"))
    expect lines_that_begin("flash ", replies) == lines_that_begin("flash ", run_check(steady))
    expect without_flashes(replies) == four_good("good good hidden good good")
  })
}

test "a gap from one flash into the next leaves both out" with scenarios {
  with_server(() => {
    replies = run_check(sensed(calm(64_000), 64), lost: (22_200, 23_700, "lost 75"))
    expect replies.contains("flash 15 0.5\nflash 25 0.5\n")
    expect without_flashes(replies) == four_good("good hidden hidden good good good")
  })
}

test "a flash that ended in time for a gap is sent in reply to it" with scenarios {
  with_server(() => {
    expect send("crew", usual.line() + lines(sensed(calm(3000), 3)[..131])) == ready_line
    expect send("crew", "lost 1\n") == "flash 2 0.5\n"
  })
}

test "a gap is of one sample to a minute's worth, with either kind of contrast" with scenarios {
  bad = each(
    "lost",
    "lost 0",
    "lost 3001",
    "lost 1.5",
    "lost 5 5",
    "lost -1",
    "lost {"9".repeat(30)}",
  )
  check = each(usual.line(), auto.line())
  with_server(() => {
    expect_last_reply(
      "crew",
      "{check}{bad}\nend\n",
      "{ready_line}error lost takes from 1 to 3000 samples\n",
    )
  })
}

test "the longest gap goes by the rate, and a check may be nothing but gaps" with scenarios {
  with_server(() => {
    begin_check("crew", Check { rate: 20 })
    expect send("crew", "lost 1200\nreport\n") == no_pattern
    expect_last_reply("crew", "lost 1201\n", "error lost takes from 1 to 1200 samples\n")

    begin_check("all day", Check { rate: 20 })
    expect send("all day", "1000\n" + "lost 1200\n".repeat(1439)) == ""
    expect_last_reply(
      "all day",
      "lost 1200\n",
      "full the recording has reached its limit\n{no_pattern}",
    )
  })
}

test "no sample may be lost until the contrast is chosen" with scenarios {
  samples = sensed(calm(20_000), 20)
  with_server(() => {
    expect_last_reply(
      "early",
      "{auto.line()}{lines(samples[..each(0, 999)])}lost 50\nend\n",
      "{ready_line}error samples were lost before a contrast was chosen\n",
    )
    expect send("in time", auto.line() + lines(samples)).contains("contrast 200\n")
    expect send("in time", "lost 50\nreport\n").starts_with("pattern none\n")
  })
}

// When the server chooses a contrast.

test "the sample that completes a round brings the contrast, and the flashes so far"
    with scenarios {
  samples = sensed(calm(34_000), 34)
  with_server(() => {
    expect send("crew", auto.line() + lines(samples[..999])) == ready_line
    expect send("crew", lines(samples[999..1000]))
      == "contrast 200\nflash 2 0.5\nflash 3.5 0.5\nflash 5 0.5\n"
        + "flash 12 0.5\nflash 13.5 0.5\nflash 15 0.5\n"
    expect without_flashes(send("crew", "{lines(samples[1000..])}end\n")) == passing_report
  })
}

test "the server listens on until the light appears" with scenarios {
  samples = sensed(shine(three_flashes, 42_000, 124_000), 124)
  with_server(() => {
    expect send("crew", auto.line() + lines(samples[..999])) == ready_line
    expect send("crew", lines(samples[999..1000])) == "contrast none\n"
    expect send("crew", "{lines(samples[1000..1500])}report\n") == no_contrast
    expect send("crew", lines(samples[1500..1999])) == ""
    expect send("crew", lines(samples[1999..2000])) == "contrast none\n"
    expect send("crew", lines(samples[2000..2999])) == ""
    expect send("crew", lines(samples[2999..3000])).starts_with("contrast 200\nflash 42 0.5\n")
    expect last_line(send("crew", "{lines(samples[3000..])}end\n")) == passes(8)
  })
}

test "a check that ends before the choice is unclear, however good its light" with scenarios {
  samples = sensed(calm(20_000), each(0, 19))
  with_server(() => {
    expect_last_reply("crew", "{auto.line()}{lines(samples)}end\n", ready_line + no_contrast)
  })
}

test "five rounds of nothing but noise and daylight end the check" (seed: u64) with scenarios {
  var rng = random.new(seed)
  samples = List.filled_by(5000, at => {
    level = 3000.0 + 800.0 * (F64(at) / 50.0 / 8.0).sin() + 60.0 * rng.float() - 30.0
    level.round().to_int_clamped(0, 4000)
  })

  with_server(() => {
    expect send("crew", auto.line()) == ready_line
    for from in 0..4000 by 1000 {
      expect send("crew", lines(samples[from..from + 999])) == ""
      expect send("crew", lines(samples[from + 999..from + 1000])) == "contrast none\n"
    }

    expect send("crew", lines(samples[4000..4999])) == ""
    expect_last_reply(
      "crew",
      lines(samples[4999..]),
      "contrast none\npattern none\nverdict unclear no light stood out from the noise\n",
    )
  })
}

test "a quick light's round is ten seconds, which count toward its minute" with scenarios {
  samples = sensed(shine(quick_flashes, 2000, 63_000), 63)
  with_server(() => {
    expect send("crew", Check { ..auto, rhythm: quick_flashes }.line() + lines(samples[..499]))
      == "ready one flash every second\n"
    expect send("crew", lines(samples[499..500]))
      == "contrast 200\n" + List.filled_by(8, at => "flash {at + 2} 0.3\n").join("")
    expect last_line(send("crew", "{lines(samples[500..3050])}report\n")) == too_brief
    expect last_line(send("crew", "{lines(samples[3050..])}end\n")) == passes(60)
  })
}

// Which contrast it chooses.

fn expect_choice(samples: [Int], contrast: Int, verdict: Str) {
  replies = run_check(samples, auto)
  expect replies.starts_with("contrast {contrast}\n") and last_line(replies) == verdict
}

test "a faint light passes, where a guess at the contrast fails it" with scenarios {
  samples = sensed(calm(34_000), 34, height: 100)
  with_server(() => {
    expect_choice(samples, 50, passes(3))
    expect last_line(run_check(samples)) == "verdict fail no flash was seen"
  })
}

test "a bright light passes through noise and a steep dawn" (seed: u64) with scenarios {
  var rng = random.new(seed), samples = sensed(calm(64_000), 64, height: 20_000)
  for at in 0..samples.size { samples[at] += 20 * at + rng.between(-500, 500) }

  with_server(() => {
    (choice, some(rest)) = run_check(samples, auto).cut('\n') else panic("no reply")
    contrast = choice.strip_prefix("contrast ") else panic("no choice")
    expect contrast.to_int() is some(number) and 6667 <= number <= 13_333
    expect last_line(rest) == passes(6)
    expect rest == run_check(samples, Check { contrast })
  })
}

test "a faint extra flash is measured, and fails the light" with scenarios {
  samples = with_flashes(sensed(calm(64_000), 64), shine("0.5+(9.5)", 8000, 64_000), 100, 50)
  with_server(() => {
    expect_choice(samples, 50, "verdict fail a cycle has 4 flashes, not 3")
    expect last_line(run_check(samples)) == passes(6)
  })
}

test "a weak listed flash is measured, and the light passes" with scenarios {
  samples = with_flashes(sensed(calm(64_000), 64), shine("0.5+(9.5)", 5000, 64_000), -300, 50)
  with_server(() => {
    expect_choice(samples, 50, passes(6))
    expect last_line(run_check(samples)) == "verdict fail a cycle has 2 flashes, not 3"
  })
}

test "a faint glint doesn't lower the contrast" with scenarios {
  samples = with_flashes(sensed(calm(34_000), 34), [Flash { start: 8000, end: 8060 }], 100, 50)
  with_server(() => { expect_choice(samples, 200, passes(3)) })
}

// A chosen contrast is as good as a given one.

// Two minutes of a noisy light in a swell. It appears in any round, or too late for all five.
fn rough_samples(edit rng: random.Rng) -> List<Int> {
  flashes = in_swell(shine(three_flashes, rng.below(110_000), 120_000), 120_000, rng.next())
  height = rng.between(20, 2000)
  noise = rng.below(height / 5)
  sensed(flashes, 120, height: height).map(sample => sample + rng.between(-noise, noise))
}

// Splits the samples into lines at random, and follows some of them with `report`.
fn with_reports(samples: [Int], edit rng: random.Rng) -> Text {
  var text = "", from = 0
  while from < samples.size {
    line = samples[from..].first_items([0, 1, 500, rng.below(1500)][rng.below(4)])
    text.add(lines(line))
    if rng.chance(0.3) { text.add("report\n") }
    from += line.size
  }

  text
}

test "the contrast lines don't depend on the tolerances, the splitting or the reports" (seed: u64)
    with scenarios {
  var rng = random.new(seed)
  samples = rough_samples(edit rng)
  text = with_reports(samples, edit rng)

  // Only the period is the same.
  other = Check { ..auto, rhythm: "2+(8)", timing: "0.9", period: "3", cycles: 50 }
  with_server(() => {
    expected = lines_that_begin("contrast ", send("plain", auto.line() + lines(samples)))
    expect not expected.is_empty()
    expect lines_that_begin("contrast ", send("other", other.line() + text)) == expected
  })
}

test "a chosen contrast gives the flashes and reports of a given one, and none come before" (
  seed: u64,
) with scenarios {
  var rng = random.new(seed)
  text = with_reports(rough_samples(edit rng), edit rng) + "end\n"
  with_server(() => {
    reply = send("auto", auto.line() + text).replace("contrast none\n", "")
    (listening, chosen) = reply.cut_text("\ncontrast ")
    expect listening.lines()[1..]
      .all(line => line == "pattern none" or line.starts_with("verdict unclear no "))

    (contrast, some(rest)) = (chosen else return).cut('\n') else panic("a line has an end")
    given = send("given", Check { contrast }.line() + text)
    expect lines_that_begin("flash ", rest) == lines_that_begin("flash ", given)
    expect without_flashes(given).ends_with(without_flashes(rest))
    expect lines_that_begin("verdict ", reply).size == lines_that_begin("verdict ", given).size
  })
}
