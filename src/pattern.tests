import random
import ./helpers {
  behind_wave, behind_waves, calm, in_swell, lights, order_for, rhythm_of, shine, three_flashes,
  with_extra,
}
import ./rhythm { notation, period }

// None of these lights is the listed one, so the search gets no help from it.
fn unrelated() -> Order { order_for("9+(90)") }

fn is_within_20_ms(pattern: Rhythm, light: Str) -> Bool {
  real = rhythm_of(light)
  pattern.size == real.size and rotation.worst_error(pattern, real) <= 20
}

fn pattern_in(flashes: [Flash], duration: Time) -> Text {
  notation((find(flashes, duration, unrelated()) else return "none").pattern)
}

test "the pattern is the same wherever in the cycle the recording starts" {
  light = each(lights)
  length = period(rhythm_of(light))

  // This is just long enough to hold two whole cycles and the flash that closes them.
  duration = 3 * length + rhythm_of(light)[0].flash + 1
  for start in 0..length by 100 {
    expect pattern_in(shine(light, -start, duration), duration) == light
  }
}

test "the pattern is found through a swell" {
  light = each(lights)
  seed = each(0..8)
  flashes = in_swell(shine(light, -1234 * seed, 240_000), 240_000, u64(seed))
  found = find(flashes, 240_000, unrelated()) else panic("no pattern")
  expect is_within_20_ms(found.pattern, light)
}

test "the longest rhythm is found, though only one beat in it differs" {
  light = "0.1+(0.15)+".repeat(63) + "0.1+(0.4)"
  expect pattern_in(shine(light, -3000, 50_000), 50_000) == light
}

test "a wave in the first cycle, or a glint, doesn't become part of the pattern" {
  flashes = calm(55_000)
  expect pattern_in(behind_wave(flashes, 3000, 4500), 55_000) == three_flashes
  expect pattern_in(with_extra(flashes, 8000, 8200), 55_000) == three_flashes
}

test "the pattern is the average of its cycles" {
  expect pattern_in(shine("0.48+(4.5)+0.52+(4.52)", 2000, 44_000), 44_000) == "0.5+(4.51)"
}

test "flashes that don't repeat have no pattern" {
  flashes = List.filled_by(20, at => Flash { start: 200 * at * at + at, end: 200 * at * at + 100 })
  expect pattern_in(flashes, 80_000) == "none"
  expect pattern_in([], 80_000) == "none"
}

// In this swell, three beats that a wave had clipped once fitted better than the light's own one.
test "a clipped run isn't taken for a longer pattern" {
  flashes = in_swell(shine("0.3+(0.7)", 0, 240_000), 240_000, 10)
  expect pattern_in(flashes, 240_000) == "0.3+(0.7)"
}

test "two cycles that waves clipped alike don't set the pattern for the rest" {
  flashes = behind_waves(calm(125_000), [(23_940, 25_120), (83_950, 85_080)])
  found = find(flashes, 125_000, unrelated()) else panic("no pattern")
  expect is_within_20_ms(found.pattern, three_flashes)
}

// The light's clock is a little off, and each edge is timed to a sample. In a rough spell every
// flash loses its middle, and every other one may be lost altogether.
test "a light that keeps time has no irregular cycle, however far from a calm spell" (seed: u64) {
  var rng = random.new(seed)
  light = each(lights)
  listed = rhythm_of(light)
  var order = order_for(light)
  order.rate = 50
  order.tolerance.timing = rng.between(40, 100)

  cycles = 40
  calm = List.filled_by(rng.between(1, 2), _ => rng.between(1, cycles - 4))
  drift = rng.between(-19, 19)
  duration = 2000 + cycles * period(listed)
  var flashes = List<Flash>()
  for at, real in shine(light, 1000, 1000 + cycles * period(listed)) {
    cycle = at / listed.size
    flash = Flash {
      start: (real.start + cycle * drift).round_up(20),
      end: (real.end + cycle * drift).round_up(20),
    }

    if calm.any(first => first <= cycle <= first + 3) {
      flashes.push(flash)
    } else if at % 2 == 0 or rng.chance(0.5) {
      flashes.append(behind_wave([flash], flash.start + 60, flash.end - 60))
    }
  }

  // The pieces may make a better pattern than the light's own, so this doesn't search.
  found = refined_survey(flashes, duration, listed, order) else panic("no survey")
  expect found.cycles.count(cycle => cycle.kind is :irregular) == 0
}
