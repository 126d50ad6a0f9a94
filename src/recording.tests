// These tests go all the way from samples to the lines of a report.
import random
import ./helpers { rhythm_of, samples_of, shine }
import ./order { Rate }
import ./reply
import ./rhythm { Beat, Rhythm, notation, period, seconds }
import ./verdict

// Returns none if the server would refuse the check.
fn accepted_order(light: Str, timing: Int, rate: Rate) -> Order? {
  settings = "rhythm={light} timing={seconds(timing)} period={seconds(timing)} cycles=3 "
    + "rate={rate} contrast=200"
  order.parse(settings.words().list()) catch _ { none }
}

// The report on a perfect light, recorded from `start` milliseconds into its cycle. That may be in
// the middle of a flash.
fn report_from(start: Int, light: Str, asked: Order) -> List<Text> {
  duration = 5 * period(rhythm_of(light)) + 2000
  flashes = shine(light, 1, start + duration + 1)
    .filter(flash => flash.end > start + 1)
    .map(flash => Flash { start: max(flash.start - 1 - start, 0), end: flash.end - 1 - start })

  var recording = Recording(asked)
  for sample in samples_of(flashes, duration, asked.rate) { _ = recording.add(sample) }
  reply.report(verdict.judge(asked, recording.flashes, recording.duration()), asked)
}

fn verdict_line(report: [Text]) -> Text { report[report.size - 1] }

fn expect_pass_from_every_start(light: Str, asked: Order) {
  for start in 0..period(rhythm_of(light)) by 137 {
    expect verdict_line(report_from(start, light, asked)).starts_with("verdict pass ")
  }
}

// From most starts, each of these once failed as a light with a single flash.
test "a light whose beats the samples can't tell apart is refused, until they can" {
  (light, timing, rate) =
    each(("0.25+(1.95)+0.25+(2.1)", 67, 30), ("0.953+(1.883)+0.953+(1.376)", 253, 10))
  expect accepted_order(light, timing, rate) is none
  expect_pass_from_every_start(light, accepted_order(light, 40, 50) else panic("refused"))
}

test "a perfect light that only just differs from a shorter one passes from every start" (
  seed: u64,
) {
  var rng = random.new(seed)
  rate: Rate = rng.between(10, 60)
  timing = 2000.ceil_div(rate) + rng.below(60)
  beat = Beat { flash: rng.between(300, 900), eclipse: rng.between(300, 900) }
  for longer in 1..1000 {
    light = notation([beat, Beat { ..beat, eclipse: beat.eclipse + longer }])
    if accepted_order(light, timing, rate) is some(asked) {
      return expect_pass_from_every_start(light, asked)
    }
  }

  panic("every check was refused")
}

// From some starts, each of these once failed as a light with a single flash.
test "an uneven rhythm isn't taken for a steady one whose flashes are early or late" {
  (light, timing, rate) = each(
    ("0.65+(0.15)+0.65+(0.5)+0.65+(0.5)+0.65+(0.5)+0.65+(1)", 192, 20),
    ("0.95+(0.65)+0.95+(0.9)+0.95+(0.65)+1.2+(0.65)+1+(1.6)", 200, 10),
    ("0.4+(0.452)+0.4+(0.598)+0.4+(0.521)", 40, 50),
  )
  expect_pass_from_every_start(light, accepted_order(light, timing, rate) else panic("refused"))
}

test "a perfect light passes, however near its beats are to being steady" (seed: u64) {
  var rng = random.new(seed)
  rate: Rate = rng.between(10, 30)
  timing = 2000.ceil_div(rate) + rng.below(100)
  beats = List.filled_by(rng.between(2, 8), _ => Beat {
    flash: 400 + rng.below(2) * rng.below(2 * timing),
    eclipse: 300 + rng.below(4 * timing),
  })

  light = notation(beats)
  asked = accepted_order(light, timing, rate) else return
  expect verdict_line(report_from(rng.below(period(beats)), light, asked))
    .starts_with("verdict pass ")
}
