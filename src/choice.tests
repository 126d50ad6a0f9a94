import random
import ./detector { Flash }
import ./helpers {
  behind_wave, in_swell, lights, rhythm_of, samples_of, shine, three_flashes, with_flashes,
}
import ./order { max_brightness }
import ./rhythm { period }

// Twenty seconds of darkness.
fn dark(rate: Rate) -> List<Int> { List.filled(20 * rate, 3000) }

// Twenty seconds of a light whose first cycle begins at 2 s.
fn lit(light: Str, height: Int, rate: Rate) -> List<Int> {
  with_flashes(dark(rate), shine(light, 2000, 20_000), height, rate)
}

fn chosen(levels: [Int], rate: Rate) -> Contrast? {
  choose(levels.map(level => u32(level)), rate, 10_000)
}

test "the contrast is half of a flash's height, rounded up" {
  rate = each(10, 50, 1000)
  (height, contrast) = each((20, 10), (21, 11), (400, 200), (20_001, 10_001))
  expect chosen(lit(three_flashes, height, rate), rate) == contrast
}

test "a flash may go from the darkest sample to the brightest" {
  flashes = shine(three_flashes, 2000, 20_000)
  expect chosen(with_flashes(List.filled(1000, 0), flashes, max_brightness, 50), 50) == 1 << 31
}

test "the dimmest flash that counts sets the contrast, however bright the others are" {
  light = lit(three_flashes, each(400, 4_000_000), 50)
  extra = [Flash { start: 8000, end: 8500 }]
  expect chosen(with_flashes(light, extra, 20, 50), 50) == 10
  expect chosen(with_flashes(light, extra, 9, 50), 50) == chosen(light, 50)
}

test "a flash needs 0.1 s and three samples" {
  (rate, samples) = each((10, 3), (25, 3), (35, 4), (50, 5), (1000, 100))
  var levels = dark(rate)
  levels[rate..rate + samples - 1].fill(3400)
  expect chosen(levels, rate) is none

  levels[rate + samples - 1] = 3400
  expect chosen(levels, rate) == 200
}

test "a flash has to be seen to switch both on and off" {
  (start, end, contrast) =
    each((0, 5000, none), (5000, 20_000, none), (0, 20_000, none), (20, 19_980, some(200)))
  expect chosen(with_flashes(dark(50), [Flash { start, end }], 400, 50), 50) == contrast
}

test "a flicker doesn't count, however long it goes on" {
  rate = each(100, 1000)
  brief = each("0.01+(0.01)", "0.05+(0.05)", "0.09+(0.02)", "0.08+(0.5)")
  expect chosen(lit(brief, 400, rate), rate) is none
}

test "glints and dropouts of a sample don't change the contrast, wherever they fall" {
  var levels = lit(three_flashes, 400, 50)
  (first, stray) = (each(0..37), each(0, 9000))
  for at in first..levels.size by 37 { levels[at] = stray }
  expect chosen(levels, 50) == 200
}

test "a light may be on for nearly all of its period" {
  (light, rate) = each(("4.7+(0.3)", 10), ("0.5+(0.06)", 50), ("2+(0.003)", 1000))
  expect chosen(lit(light, 400, rate), rate) == 200
}

test "any light gets exactly half of its height, from any start and through waves" (seed: u64) {
  var rng = random.new(seed)
  light = lights[rng.below(lights.size)]
  rate: Rate = rng.between(20, 120)
  height = rng.between(20, 20_000)

  // The recording begins anywhere in the cycle, which may be in a flash.
  skipped = rng.below(period(rhythm_of(light)))
  flashes = in_swell(shine(light, 1, 60_000), 60_000, seed)
  samples = samples_of(flashes, 60_000, rate)[skipped * rate / 1000..]
  expect chosen(samples.map(sample => if sample > 1000 { 50 + height } else { 50 }), rate)
    == height.ceil_div(2)
}

test "a wave that cuts a flash into scraps, or dims part of one, doesn't lower the contrast" {
  flashes = shine("2+(8)", 2000, 20_000)
  expect chosen(with_flashes(dark(50), behind_wave(flashes, 2040, 3940), 400, 50), 50) == 200

  (start, end) = each((2000, 3000), (2700, 3300), (3000, 4000))
  expect chosen(with_flashes(lit("2+(8)", 400, 50), [Flash { start, end }], -300, 50), 50) == 200
}

test "waves that dim a long flash twice don't make a faint flash of what's between them" {
  // The recording begins in one flash and ends in another.
  flashes = [
    Flash { start: 0, end: 5000 },
    Flash { start: 6000, end: 15_000 },
    Flash { start: 16_000, end: 20_000 },
  ]
  first = each(1000, 8000, 16_500)
  waves = [
    Flash { start: first, end: first + 500 },
    Flash { start: first + 2000, end: first + 2500 },
  ]
  light = with_flashes(dark(50), flashes, 400, 50)
  expect chosen(with_flashes(light, waves, each(-30, -200, -350), 50), 50) == 200
}

// Returns the levels of a lamp that takes this many samples to switch.
fn slowed(levels: [Int], samples: Size) -> List<Int> {
  List.filled_by(
    levels.size,
    at => levels[..at + 1].last_items(samples).sum() / min(at + 1, samples),
  )
}

test "a slow lamp is measured at its full height, and timed at half of it" {
  expect chosen(slowed(lit(three_flashes, each(400, 399), 100), each(5, 10, 20)), 100) == 200
  expect chosen(slowed(lit("0.08+(1)", 400, 100), each(4, 8)), 100) is none
}

test "the last of a slow lamp's glow isn't a faint flash when a wave uncovers it" {
  var levels = lit(three_flashes, 583, 20)
  for at, glow in [89, 48, 26, 14, 7, 4, 2, 1, 1] { levels[160 + at] += glow }
  expect chosen(levels, 20) == 292
}

// Moves each level at random, by up to half of `noise` either way.
fn noisy(levels: [Int], noise: Int, edit rng: random.Rng) -> List<Int> {
  levels.map(level => level + rng.between(-noise / 2, noise / 2))
}

fn expect_contrast_for(height: Int, levels: [Int], rate: Rate) {
  expect chosen(levels, rate) is some(contrast) and height <= 3 * contrast <= 2 * height
}

fn expect_noise_limits(seed: u64) {
  var rng = random.new(seed)
  light = lights[rng.below(lights.size)]
  rate: Rate = rng.between(20, 120)
  noise = 2 * rng.between(3, 1000)

  expect_contrast_for(4 * noise, noisy(lit(light, 4 * noise, rate), noise, edit rng), rate)
  expect chosen(noisy(lit(light, 2 * noise - 1, rate), noise, edit rng), rate) is none
  expect chosen(noisy(dark(rate), noise, edit rng), rate) is none
}

test "a flash of four times the noise counts, and one of under twice the noise doesn't" (
  seed: u64,
) {
  expect_noise_limits(seed)
}

test "the noise isn't understated when its peaks alone happen to be low" {
  expect_noise_limits(12884901897)
}

fn expect_faint_flash_found(seed: u64) {
  var rng = random.new(seed)
  light = noisy(lit(three_flashes, 2000, 50), 60, edit rng)
  glinting = with_flashes(light, [Flash { start: 9000, end: 9080 }], 1000, 50)
  expect_contrast_for(2000, glinting, 50)
  expect_contrast_for(240, with_flashes(glinting, [Flash { start: 8000, end: 8100 }], 240, 50), 50)
}

test "one faint flash is found in noise, and a glint is neither a flash nor noise" (seed: u64) {
  expect_faint_flash_found(seed)
}

test "a faint flash counts though the noise lowers each of its five samples" {
  expect_faint_flash_found(7911662047044530454)
}

test "a hum is noise, though each sample is near the last" {
  hum = List.filled_by(20_000, at => 10 * (at % 20 - 10).abs())
  (height, counts) = each((199, false), (400, true))
  var levels = lit(three_flashes, height, 1000)
  for at, level in hum { levels[at] += level }

  if counts {
    expect_contrast_for(height, levels, 1000)
  } else {
    expect chosen(levels, 1000) is none
  }
}

fn burst_of_noise(seed: u64) -> List<Int> {
  var rng = random.new(seed), levels = dark(50)
  for at in 300..400 { levels[at] += rng.between(-500, 500) }
  levels
}

// By chance, this one has five bright samples in a row, with little noise right next to them.
expect chosen(burst_of_noise(201), 50) is none

fn unsteady_lamp(seed: u64) -> List<Int> {
  var rng = random.new(seed)
  lit("2+(8)", 20_000, 50)
    .map(level => if level > 3000 { level + rng.between(-500, 500) } else { level })
}

test "noise that comes in a burst, or only with the light, isn't a flash" (seed: u64) {
  expect chosen(burst_of_noise(seed), 50) is none
  expect_contrast_for(20_000, unsteady_lamp(seed), 50)
}

test "a flash counts though its noise rises after it begins, and falls before it ends" {
  expect_contrast_for(20_000, unsteady_lamp(12336797388355709867), 50)
}

// Adds daylight that swings by `size` either way, and changes by up to `pace` a second.
fn in_daylight(levels: [Int], size: Int, pace: Int, phase: F64, rate: Rate) -> List<Int> {
  List.filled_by(levels.size, at => {
    angle = phase + F64(at * pace) / F64(size * rate)
    levels[at] + (F64(size) * (1.0 + angle.sin())).round().to_int_clamped(0, 2 * size)
  })
}

// The quickest of these swings take six seconds.
test "changing daylight never counts, with noise or without" (seed: u64) {
  var rng = random.new(seed)
  rate: Rate = rng.between(10, 120)
  size = rng.between(10, 20_000)
  noise = each(0, 6, 60, 1000)
  pace = rng.between(1, size)
  levels = in_daylight(dark(rate), size, pace, 7.0 * rng.float(), rate)
  expect chosen(noisy(levels, noise, edit rng), rate) is none
}

test "the recording's ends don't make edges of the daylight that they cut short" {
  phase = F64(each(0..70)) / 10.0
  expect chosen(in_daylight(dark(11), 9523, 8876, phase, 11), 11) is none
}

fn expect_flash_counts_in_daylight(seed: u64) {
  var rng = random.new(seed)
  rate: Rate = rng.between(30, 120)
  height = rng.between(20, 20_000)
  light = lit(lights[rng.below(lights.size)], height, rate)
  levels = in_daylight(light, 8 * height, height, 7.0 * rng.float(), rate)
  expect_contrast_for(height, noisy(levels, each(0, height / 4), edit rng), rate)
}

test "a flash counts while the daylight changes as fast as the detector follows" (seed: u64) {
  expect_flash_counts_in_daylight(seed)
}

test "what's left of a strong daylight isn't a faint flash" { expect_flash_counts_in_daylight(101) }

test "the faintest flash counts in daylight that changes by several times its height a second" {
  rate = each(10, 50, 1000)
  light = with_flashes(lit(three_flashes, 400, rate), [Flash { start: 8000, end: 8500 }], 20, rate)
  expect_contrast_for(20, in_daylight(light, 800, 100, each(0.0, 1.0, 2.0), rate), rate)
}

test "a patch of sunshine doesn't count if it takes over half a second to come and to go" {
  patch = with_flashes(dark(50), [Flash { start: 4000, end: 9000 }], each(100, 5000), 50)
  expect chosen(slowed(patch, each(35, 50, 75, 150)), 50) is none
}

test "the sun coming out or going in doesn't change the contrast" {
  from = each(1000, 2200, 3700, 8000, 15_200)
  levels = with_flashes(
    lit(three_flashes, 400, 50),
    [Flash { start: from, end: 20_000 }],
    each(-900, 100, 5000),
    50,
  )
  expect chosen(levels, 50) == 200
}

test "any samples get a choice or none" (levels: [(u32, u8)], rate: Rate) {
  samples: List<u32> = levels.flat_map(((level, count)) => List.filled(count % 16, level))
  if choose(samples, rate, 10_000) is some(contrast) { expect contrast >= 5 }
}
