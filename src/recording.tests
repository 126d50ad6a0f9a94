// These tests go all the way from samples to the lines of a report.
import random
import ./detector { Flash }
import ./helpers {
  behind_wave, behind_waves, gaps_at, lights, recorded, rhythm_of, samples_of, shine, slow_lamp,
}
import ./grading
import ./order { Order }
import ./reply
import ./rhythm { Beat, Rhythm, notation, period, seconds }
import ./rotation { canonical }
import ./survey
import ./verdict
import ./wording

// Returns none if the server would refuse the check.
fn accepted_order(light: Str, timing: Int, rate: Rate) -> Order? {
  settings = "rhythm={light} timing={seconds(timing)} period={seconds(timing)} cycles=3 "
    + "rate={rate} contrast=200"
  order.parse(settings.words().list()) catch _ { none }
}

// The report on a perfect light, recorded from `start` milliseconds into its cycle. That may be in
// the middle of a flash.
fn report_from(start: Int, light: Str, asked: Order) -> List<Text> {
  duration = 5 * period(rhythm_of(light)) + 2000
  flashes = shine(light, 1, start + duration + 1)
    .filter(flash => flash.end > start + 1)
    .map(flash => Flash { start: max(flash.start - 1 - start, 0), end: flash.end - 1 - start })

  var recording = Recording(asked.rate, 200)
  for sample in samples_of(flashes, duration, asked.rate) { _ = recording.add(sample) }
  reply.report(verdict.judge(asked, recording.flashes, recording.duration()), asked)
}

fn verdict_line(report: [Text]) -> Text { report[report.size - 1] }

fn expect_pass_from_every_start(light: Str, asked: Order) {
  for start in 0..period(rhythm_of(light)) by 137 {
    expect verdict_line(report_from(start, light, asked)).starts_with("verdict pass ")
  }
}

// From most starts, each of these once failed as a light with a single flash.
test "a light whose beats the samples can't tell apart is refused, until they can" {
  (light, timing, rate) =
    each(("0.25+(1.95)+0.25+(2.1)", 67, 30), ("0.953+(1.883)+0.953+(1.376)", 253, 10))
  expect accepted_order(light, timing, rate) is none
  expect_pass_from_every_start(light, accepted_order(light, 40, 50) else panic("refused"))
}

test "a perfect light that only just differs from a shorter one passes from every start" (
  seed: u64,
) {
  var rng = random.new(seed)
  rate: Rate = rng.between(10, 60)
  timing = 2000.ceil_div(rate) + rng.below(60)
  beat = Beat { flash: rng.between(max(300, 2 * timing), 900), eclipse: rng.between(300, 900) }
  for longer in 1..1000 {
    light = notation([beat, Beat { ..beat, eclipse: beat.eclipse + longer }])
    if accepted_order(light, timing, rate) is some(asked) {
      return expect_pass_from_every_start(light, asked)
    }
  }

  panic("every check was refused")
}

// From some starts, each of these once failed as a light with a single flash.
test "an uneven rhythm isn't taken for a steady one whose flashes are early or late" {
  (light, timing, rate) = each(
    ("0.65+(0.15)+0.65+(0.5)+0.65+(0.5)+0.65+(0.5)+0.65+(1)", 192, 20),
    ("0.95+(0.65)+0.95+(0.9)+0.95+(0.65)+1.2+(0.65)+1+(1.6)", 200, 10),
    ("0.4+(0.452)+0.4+(0.598)+0.4+(0.521)", 40, 50),
  )
  expect_pass_from_every_start(light, accepted_order(light, timing, rate) else panic("refused"))
}

test "a perfect light passes, however near its beats are to being steady" (seed: u64) {
  var rng = random.new(seed)
  rate: Rate = rng.between(10, 30)
  timing = 2000.ceil_div(rate) + rng.below(100)
  beats = List.filled_by(rng.between(2, 8), _ => Beat {
    flash: max(400, 2 * timing) + rng.below(2) * rng.below(2 * timing),
    eclipse: 300 + rng.below(4 * timing),
  })

  light = notation(beats)
  asked = accepted_order(light, timing, rate) else return
  expect verdict_line(report_from(rng.below(period(beats)), light, asked))
    .starts_with("verdict pass ")
}

// Expects the words that the light would get if it were listed, and its own lengths to within a
// sample, from the same flash.
fn expect_own_pattern(report: [Text], light: Str, sample_time: Int) {
  [measured, words, _] = report.last_items(3) else panic("no pattern")
  expect words == "pattern {wording.describe(rhythm_of(light))}"
  lengths = rhythm_of(measured.words().list()[1])
  real = canonical(rhythm_of(light))
  expect lengths.size == real.size
  for at, beat in real {
    expect (lengths[at].flash - beat.flash).abs() <= sample_time
    expect (lengths[at].eclipse - beat.eclipse).abs() <= sample_time
  }
}

// The words for the first two once depended on the start, and so did the third's first flash.
const borderline_lights: List<Text> = [
  "0.5+(0.75)", "0.25+(0.7)+1.5+(0.75)", "0.65+(0.5)+0.65+(1.25)+0.65+(2.9)+0.65+(2.55)",
]

test "from samples, the pattern is the same wherever the recording starts, whatever is listed" {
  light = each(lights + borderline_lights)
  asked = accepted_order(each(light, "0.7+(0.9)"), 60, 50) else panic("refused")

  // These starts fall all through the cycle, and at each millisecond between two samples.
  step = period(rhythm_of(light)) / 400 * 20 + 1
  for at in 0..20 {
    expect_own_pattern(report_from(at * step, light, asked), light, 20)
  }
}

// Each length is a multiple of `step`. Many are equal, as a real light's are.
fn random_light(edit rng: random.Rng, step: Int) -> Text {
  lengths = List.filled_by(4, _ => step * rng.between(300 / step, 2500 / step))
  beats = List.filled_by(rng.between(1, 5), _ => Beat {
    flash: lengths[rng.below(2)],
    eclipse: lengths[rng.below(4)],
  })

  notation(beats)
}

test "any light that's as listed has its own pattern, at any rate and from any start" (seed: u64) {
  var rng = random.new(seed)
  light = random_light(edit rng, each(1, 50))
  rate: Rate = rng.between(10, 120)
  asked = accepted_order(light, 2000.ceil_div(rate) + rng.below(50), rate) else return

  report = report_from(rng.below(period(rhythm_of(light))), light, asked)
  expect_own_pattern(report, light, asked.sample_time())

  // Five periods of a light of one flash are under a minute, which is all that keeps it from
  // passing.
  expect verdict_line(report).starts_with(
    if asked.listed.size == 1 {
      "verdict unclear record for at least 60 s "
    } else {
      "verdict pass "
    }
  )
}

test "an unlisted light of round lengths has its own pattern, at 50 samples a second or more" (
  seed: u64,
) {
  var rng = random.new(seed)
  light = random_light(edit rng, 50)
  rate: Rate = rng.between(50, 120)

  // The server leaves open whether a light that nearly repeats a shorter one is that one.
  own = accepted_order(light, 40 + rng.below(50), rate) else return
  asked = Order { ..own, listed: rhythm_of("0.1+(0.1)") }

  report = report_from(rng.below(period(rhythm_of(light))), light, asked)
  expect_own_pattern(report, light, asked.sample_time())
  expect verdict_line(report).starts_with("verdict fail ")
}

// The light repeats a few steps of any size, which are now and then cut short. The tolerances run
// from the finest that's accepted to the widest, which is half a day.
test "any samples get a report, under any check" (seed: u64, rate: Rate) {
  var rng = random.new(seed)
  timing = [2000.ceil_div(rate), 200, 3000, rhythm.max_time / 2][rng.below(4)]
  flash = seconds(max(300, 2 * timing))
  light = ["{flash}+(0.3)", "{flash}+(0.3)+{flash}+(9)"][rng.below(2)]
  asked = accepted_order(light, timing, rate) else return
  steps = List.filled_by(rng.between(2, 8), _ => (rng.below(4) * 250, rng.between(1, 30)))

  var recording = Recording(asked.rate, 200)
  for turn in 0..rng.below(200) {
    (brightness, count) = steps[turn % steps.size]
    for _ in 0..(if rng.chance(0.1) { rng.below(count) } else { count }) {
      _ = recording.add(brightness + rng.below(60))
    }
  }

  outcome = verdict.judge(asked, recording.flashes, recording.duration())
  expect outcome.cycles.map(cycle => cycle.start).is_sorted()
  expect verdict_line(reply.report(outcome, asked)).starts_with("verdict ")
}

// Two flashes each have a wave or two anywhere in them, and often near an end. That's too few to
// keep time.
test "no cycle is faulty for sharp waves inside its flashes, at any tolerance that's accepted" (
  seed: u64,
) {
  var rng = random.new(seed)
  light = each(lights + ["4.5+(0.5)", "3+(1)", "2+(1)+2+(1)+7+(1)"])
  beats = rhythm_of(light)
  widest = (beats.map(beat => beat.flash).min() else panic("a rhythm has a flash")) / 2
  var asked = accepted_order(light, [widest, rng.between(40, widest)][rng.below(2)], 50) else return
  asked.tolerance.period = [40, 200, rng.between(40, period(beats))][rng.below(3)]

  duration = 12 * period(beats) + 2000
  real = shine(light, -rng.below(period(beats)), duration)
  var flashes = copy real, hit = List<Flash>()
  for _ in 0..2 {
    flash = real[rng.below(real.size)]
    hit.push(flash)
    for _ in 0..rng.between(1, 2) {
      length = rng.between(40, [flash.length() / 4, flash.length()][rng.below(2)])
      room = flash.length() - length
      near = rng.between(0, min(room, asked.tolerance.timing))
      start = flash.start + [near, room - near, rng.between(0, room)][rng.below(3)]
      flashes = behind_wave(flashes, start, start + length)
    }
  }

  recording = recorded(samples_of(flashes, duration, 50), 50, [])
  outcome = verdict.judge(asked, recording.flashes, recording.duration())

  // If nothing is left to measure of either flash, the samples may be those of a longer rhythm.
  gone =
    hit.count(flash => not recording.flashes.any(seen => flash.start < seen.end <= flash.end + 20))
  if gone == 2 and outcome.verdict is :unclear(:unconfirmed(:flash_count(_, _))) { return }

  expect verdict.faulty_count(outcome.cycles) == 0

  // If the start of one is too short to measure, it's a graze, which moves the average period.
  is_grazed =
    hit.any(flash => not recording.flashes.any(seen => (seen.start - flash.start).abs() <= 20))
  if is_grazed and outcome.verdict is :unclear(:unconfirmed(:period(_, _))) { return }

  expect outcome.verdict is :passed | :unclear(:too_brief)
}

// Returns gaps of up to `longest` each, with up to `apart` before each.
fn random_gaps(edit rng: random.Rng, duration: Int, longest: Int, apart: Int) -> List<(Int, Int)> {
  var lost = List<(Int, Int)>(), start = rng.below(apart)
  while start < duration {
    end = min(start + rng.between(1, longest), duration)
    lost.push((start, end))
    start = end + rng.below(apart)
  }

  lost
}

test "a gap only costs the flashes in it or within 0.2 s, whatever the brightness after it" (
  seed: u64,
) {
  var rng = random.new(seed)
  rate: Rate = rng.between(10, 120)
  real = shine(each("0.3+(0.3)", "0.5+(1)", "4.5+(1.5)"), 700, 29_000)
  steady = samples_of(real, 30_000, rate)
  whole = recorded(steady, rate, []).flashes

  // Each of these gaps is of whole samples.
  lost = random_gaps(edit rng, steady.size, rate, 4 * rate)
    .map(((start, end)) => (start * 1000 / rate, end * 1000 / rate))
  var samples = copy steady
  for (_, end) in lost {
    change = rng.between(-900, 5000)
    for at in (end * rate).ceil_div(1000)..samples.size { samples[at] = steady[at] + change }
  }

  recording = recorded(samples, rate, lost)
  expect recording.duration() == 30_000 and whole.size == real.size
  expect recording.flashes.all(flash => whole.has(flash))
  for at, flash in real {
    distance = lost.map(((start, end)) => max(start - flash.end, flash.start - end)).min() else 201
    if distance < 0 { expect not recording.flashes.has(whole[at]) }
    if distance > 200 { expect recording.flashes.has(whole[at]) }
  }
}

test "a slow lamp's flash is measured 0.2 s from a gap, and not if the gap cuts its rise or fall" {
  light = slow_lamp([Flash { start: 1000, end: 2000 }], 4000, 100, 50_000.0, share: 1.0 / 8.0)
  samples: List<Brightness> = light.map(glow => 1000 + glow)
  expect recorded(samples, 100, [(500, 800), (2260, 3000)]).flashes.size == 1
  expect recorded(samples, 100, [each((500, 1030), (2040, 3000))]).flashes.is_empty()
}

test "lost samples count toward the 24 hours, and no further" {
  var recording = Recording(50, 200)
  _ = recording.add(1000)
  for _ in 0..1440 { _ = recording.lose(3000) }

  expect recording.is_full() and recording.duration() == max_time
  expect recording.gaps == gaps_at([(20, max_time)])
}

// The gaps are of a sample, a few seconds or many minutes, and some come at the same point of each
// cycle. The light's lengths needn't be whole samples, so its measured period is a little off.
test "gaps alone give a light that shines as listed no fault, no miss and no other pattern" (
  seed: u64,
) {
  var rng = random.new(seed)
  light = if rng.chance(0.5) { lights[rng.below(lights.size)] } else { random_light(edit rng, 1) }
  length = period(rhythm_of(light))
  rate: Rate = rng.between(10, 60)
  asked =
    accepted_order(light, 2000.ceil_div(rate) + rng.below(2) * rng.below(200), rate) else return

  longest = [50, 2000, 2 * length, 100 * length][rng.below(4)]
  duration = rng.between(2, 6) * (longest + 3 * length) / 1000 * 1000
  var lost = random_gaps(edit rng, duration, longest, rng.between(1, 6) * length)
  if rng.chance(0.3) {
    (start, lasting) = (rng.below(length), rng.between(1, length))
    lost = List
      .filled_by(
        max(duration / length - 1, 0),
        at => (start + at * length, start + at * length + lasting),
      )
      .filter(_ => rng.chance(0.8))
  }

  real = shine(light, -rng.below(length), duration)
  recording = recorded(samples_of(real, duration, rate), rate, lost)
  if recording.gaps.is_empty() { return }

  outcome = verdict.judge(asked, recording.flashes, recording.duration(), recording.gaps)
  expect outcome.verdict is :passed | :unclear(:too_few_cycles | :too_brief | :no_pattern)
  expect verdict.faulty_count(outcome.cycles) == 0
  if outcome.pattern is some(found) { expect found.measured.size == asked.listed.size }

  for at, cycle in outcome.cycles {
    end = outcome.cycles.get(at + 1)?.start else duration
    near = recording.gaps.list.filter(gap => gap.start < end + 7000 and cycle.start - 300 < gap.end)
    if cycle.grade is :hidden { expect not near.is_empty() }
    if cycle.grade is :good(_) {
      expect near.all(gap => gap.end <= cycle.start or end <= gap.start)
    }
  }
}

// The light changes its pace in each gap, to anywhere within the period's tolerance. The gaps last
// from a sample to a hundred periods, and waves come just before and after them. Four cycles are
// left in the clear, which may be the first or the last.
test "waves and gaps together make no cycle faulty, however the light drifts" (seed: u64) {
  var rng = random.new(seed)
  light = each(lights)
  length = period(rhythm_of(light))
  asked = accepted_order(light, 100, 50) else panic("refused")

  var flashes = List<Flash>(), lost = List<(Int, Int)>(), waves = List<(Int, Int)>(), time = 2000
  stretches = rng.between(2, 4)
  calm = rng.below(stretches)
  for stretch in 0..stretches {
    start = time
    cycles = if stretch == calm { 8 } else { rng.between(2, 4) }
    flashes.append(shine(light, time, time + cycles * length))
    time += cycles * length
    for near in [start, time - length] {
      crest = near + rng.below(length)
      if rng.chance(0.7) {
        waves.push((crest, crest + rng.between(40, min(length, 1500))))
      }
    }

    if stretch == stretches - 1 { break }

    from = time - rng.below(length / 2)
    drift = rng.between(-70, 70)
    time += [0, rng.between(1, 6), rng.between(1, 100)][rng.below(3)] * (length + drift)
    lost.push((from, time + rng.between(20, length / 2)))
  }

  recording = recorded(samples_of(behind_waves(flashes, waves), time, 50), 50, lost)

  // The waves may make a better pattern than the light's own, so this doesn't search.
  found = survey.survey(
    recording.flashes,
    recording.duration(),
    asked.listed,
    asked,
    recording.gaps,
  ) else panic("no survey")
  cycles = grading.grade_cycles(found, recording.flashes, asked.listed, asked, recording.gaps)
  expect verdict.faulty_count(cycles) == 0 and verdict.good_count(cycles) >= 3
}
