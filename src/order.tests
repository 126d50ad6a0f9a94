import ./helpers { rhythm_of }

const settings = "rhythm=0.5+(1)+0.5+(8) timing=0.1 period=0.2 cycles=3 rate=50 contrast=200"

// Returns why the settings are refused once `before` is replaced in them.
fn refusal(before: Str, after: Str) -> Text {
  _ = parse(settings.replace(before, after).words().list()) catch e { return e.reason }
  "accepted"
}

test "the settings may come in any order" {
  expected = Order {
    listed: rhythm_of("0.5+(1)+0.5+(8)"),
    tolerance: Tolerance { timing: 100, period: 200 },
    cycles: 3,
    rate: 50,
    contrast: 200,
  }

  expect parse(settings.words().list()) == expected
  expect parse(settings.words().list().reversed()) == expected
}

test "each setting is needed, once" {
  expect refusal("cycles=3", "") == "cycles is missing"
  expect refusal("cycles=3", "cycles=3 cycles=4") == "cycles is given twice"
  expect refusal("cycles=3", "cycles 3") == "each setting must be NAME=VALUE"
  expect refusal("cycles=3", "colour=red")
    == "the settings are rhythm, timing, period, cycles, rate, contrast"
}

test "a value that's out of range is refused" {
  expect refusal("+(8)", "") == "rhythm must be like 0.5+(1)+0.5+(8), with at most 64 flashes"
  expect refusal("timing=0.1", "timing=0") == "timing must be in seconds, like 0.1"
  expect refusal("period=0.2", "period=2%") == "period must be in seconds, like 0.1"
  expect refusal("cycles=3", each("cycles=1", "cycles=1001")) == "cycles must be from 2 to 1000"
  expect refusal("rate=50", each("rate=9", "rate=1001")) == "rate must be from 10 to 1000"
  expect refusal("rate=50", "rate=fast") == "rate must be a whole number"
  expect refusal("contrast=200", "contrast=0") == "contrast must be from 1 to 4294967295"
}

test "what the sensor is too slow to measure is refused" {
  too_fine = "at this rate a tolerance must be at least 0.04 s"
  expect refusal("timing=0.1", "timing=0.04") == "accepted"
  expect refusal("timing=0.1", "timing=0.039") == too_fine
  expect refusal("period=0.2", "period=0.039") == too_fine
  expect refusal("(1)", "(0.06)") == "accepted"
  expect refusal("(1)", "(0.059)")
    == "at this rate each flash and eclipse must last at least 0.06 s"
}

test "timing may be half of the shortest flash, wherever that comes, and no more" {
  (before, after) = each(("=0.5+(1)", "=X+(1)"), ("0.5+(8)", "X+(8)"))
  expect refusal(before, after.replace("X", "0.2")) == "accepted"
  expect refusal(before, after.replace("X", "0.199"))
    == "timing may be at most half of the shortest flash"

  // A flash that's too short to measure is refused for that.
  expect refusal(before, after.replace("X", "0.059"))
    == "at this rate each flash and eclipse must last at least 0.06 s"
}

test "a rhythm that can't be told from a shorter one is refused" {
  expect refusal("(8)", "(1.241)") == "accepted"
  expect refusal("(8)", each("(1)", "(1.2)", "(1.24)"))
    == "within this timing tolerance the rhythm repeats a shorter one"
}

test "the contrast may be left to the server, for a period of up to a minute" {
  expect parse(settings.replace("200", "auto").words().list()).contrast is none
  expect refusal("200", each("high", "AUTO", "")) == "contrast must be a whole number or auto"

  rest = "(8) timing=0.1 period=0.2 cycles=3 rate=50 contrast=200"
  auto = rest.replace("200", "auto")
  expect refusal(rest, auto.replace("(8)", "(58)")) == "accepted"
  expect refusal(rest, auto.replace("(8)", "(58.001)"))
    == "contrast=auto takes a period of at most 60 s"
}
