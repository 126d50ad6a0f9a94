import math { tau }
import random
import ./helpers { lights, samples_of, shine, slow_lamp, three_flashes }

fn detect(samples: [Brightness], rate: Rate = 100) -> List<Flash> {
  var detector = Detector(rate, 200), flashes = List<Flash>()
  for sample in samples {
    if detector.add(sample) is some(flash) { flashes.push(flash) }
  }

  flashes
}

fn expect_within(slack: Int, found: [Flash], real: [Flash]) {
  expect found.size == real.size
  for at, flash in found {
    expect (flash.start - real[at].start).abs() <= slack
    expect (flash.end - real[at].end).abs() <= slack
  }
}

test "flashes are timed to the sample, at any rate" {
  rate = each(10, 30, 100, 1000)
  flashes = shine(each(three_flashes, "5.5+(0.5)", "0.3+(0.3)"), 713, 20_000)
  expect_within(1000 / rate, detect(samples_of(flashes, 21_000, rate), rate), flashes)
}

test "the shortest flashes and eclipses that may be listed are seen" {
  flashes = shine("0.003+(0.003)", 10, 100)
  expect detect(samples_of(flashes, 500, 1000), 1000) == flashes
}

test "a flash that the recording starts in isn't measured" {
  flashes = [Flash { start: 0, end: 300 }, Flash { start: 1000, end: 1500 }]
  expect detect(samples_of(flashes, 2000, 100)) == flashes[1..]
}

test "a glint or a dropout of one sample is ignored" {
  flashes = [Flash { start: 1000, end: 1500 }]
  var samples = samples_of(flashes, 2000, 100)
  samples[each(0, 1, 50, 170)] = 9000
  samples[120] = 0
  expect detect(samples) == flashes
}

// The daylight swings by ten times a flash's height, and a long flash has to ride out the change.
test "noise and changing daylight neither add a flash nor hide one" (seed: u64) {
  flashes = shine(each(three_flashes, "8+(2)"), 700, 60_000)
  var samples = samples_of(flashes, 61_000, 100), rng = random.new(seed)
  for at in 0..samples.size {
    daylight = 2000.0 + 2000.0 * (tau * F64(at) / 4000.0).sin()
    samples[at] += daylight.to_int_clamped(0, 4000) + rng.between(-40, 40)
  }

  expect detect(samples) == flashes
}

test "daylight alone has no flashes, however fast it rises or falls" {
  change = each(1, 5, 30, 300)
  dawn: List<Brightness> = List.filled_by(3000, at => at * change)
  expect detect(dawn).is_empty() and detect(dawn.reversed()).is_empty()
}

test "the sun coming out or going in between flashes doesn't lengthen one" {
  flashes = shine("0.5+(2)", 700, 8000)
  change = each(5000, -900)
  var samples = samples_of(flashes, 9000, 100)
  for at in 200..samples.size { samples[at] += change }

  expect detect(samples) == flashes
}

test "a slow lamp's flash has the same length whether it looks dim or bright" {
  height = each(500.0, 50_000.0)
  light = slow_lamp([Flash { start: 1000, end: 2000 }], 4000, 100, height, share: 1.0 / 8.0)
  samples: List<Brightness> = light.map(glow => 1000 + glow)
  expect_within(10, detect(samples), [Flash { start: 1050, end: 2050 }])
}

// The lamp makes three quarters of each change in 0.2 s or less. The contrast is from a tenth to a
// half of its height, and the daylight changes by up to half of the contrast each second.
test "each flash of a slow lamp is measured, in daylight that rises or falls" (seed: u64) {
  var rng = random.new(seed)
  rate: Rate = each(20, 50, 200)
  flashes = shine(each(lights), rng.between(500, 1500), 16_000)

  // In a flash of four samples the lamp only rises by about half of its height, once the peak has
  // been dropped as a glint. README.md has the crew go by the height that's reached.
  least = if flashes[0].length() * rate <= 4000 { 600.0 } else { 400.0 }
  height = [least, least + (2000.0 - least) * rng.float()][rng.below(2)]
  lag = [0.2, 0.01 + 0.19 * rng.float()][rng.below(2)]
  pace = [100, -100, rng.between(-100, 100)][rng.below(3)]

  share = 1.0 - F64.pow(0.25, 1.0 / (lag * F64(rate)))
  light = slow_lamp(flashes, 17_000, rate, height, share)
  samples: List<Brightness> =
    List.filled_by(light.size, at => 30_000 + pace * at / rate + light[at])
  found = detect(samples, rate)
  expect_within(200, found, flashes)
  for at, flash in found {
    expect (flash.length() - flashes[at].length()).abs() <= 40 + 1000 / rate
  }
}

test "any samples give flashes in order, with darkness between them" (
  levels: [(Brightness, u8)],
  rate: Rate,
) {
  samples: List<Brightness> = levels.flat_map(((level, count)) => List.filled(count % 8, level))
  flashes = detect(samples, rate)
  for at in 1..flashes.size { expect flashes[at - 1].end < flashes[at].start }
}
