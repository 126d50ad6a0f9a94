// What the tests of several modules share.
import random
import ./detector { Brightness, Flash }
import ./gaps { Gaps }
import ./order { Order, Tolerance }
import ./recording { Recording }
import ./rhythm { Rhythm }

pub const three_flashes = "0.5+(1)+0.5+(1)+0.5+(6.5)"
pub const nine_quick_flashes = "0.3+(0.7)+".repeat(8) + "0.3+(1.7)"
pub const quick_flashes = "0.3+(0.7)"

// Nine quick flashes every 15 s. With its pauses taken for waves, it would be a north cardinal,
// which is `quick_flashes`.
pub const west_cardinal = "0.3+(0.7)+".repeat(8) + "0.3+(6.7)"

// A light of each common kind, each written from its first flash.
pub const lights: List<Text> = [
  "0.5+(4.5)",
  "2+(8)",
  quick_flashes,
  "0.2+(0.3)",
  "1+(2)+1+(6)",
  three_flashes,
  "0.5+(1)+0.5+(3)+0.5+(9.5)",
  "0.3+(0.7)+".repeat(6) + "2+(7)",
  nine_quick_flashes,
  "0.5+(0.5)+1.5+(5.5)",
  "2+(3)+0.5+(3)",
  "2+(2)",
  "4.5+(1.5)",
  "6+(1)+2+(1)",
]

pub fn rhythm_of(notation: Str) -> Rhythm { rhythm.parse(notation) else panic("a bad rhythm") }

// Asks for three cycles, with every tolerance at a tenth of a second.
pub fn order_for(notation: Str) -> Order {
  tolerance = Tolerance { timing: 100, period: 100 }
  Order { listed: rhythm_of(notation), tolerance, cycles: 3, rate: 100, contrast: 200 }
}

// Returns the flashes of a perfect light, whose first cycle begins at `start`, that lie wholly
// within a recording of this duration.
pub fn shine(notation: Str, start: Int, duration: Int) -> List<Flash> {
  beats = rhythm_of(notation)
  var flashes = List<Flash>(), time = start
  loop {
    for beat in beats {
      if time + beat.flash >= duration { return flashes }
      if time > 0 { flashes.push(Flash { start: time, end: time + beat.flash }) }
      time += beat.flash + beat.eclipse
    }
  }
}

// Returns `three_flashes` in calm water, with cycles that begin at 2 s, 12 s and so on.
pub fn calm(duration: Int) -> List<Flash> { shine(three_flashes, 2000, duration) }

// Returns what a sensor reads when these flashes add 400 to a steady daylight of 1,000.
pub fn samples_of(flashes: [Flash], duration: Int, rate: Int) -> List<Brightness> {
  var samples = List<Brightness>()
  samples.grow_to(duration * rate / 1000, 1000)
  for flash in flashes {
    for at in (flash.start * rate).ceil_div(1000)..(flash.end * rate).ceil_div(1000) {
      if at < samples.size { samples[at] += 400 }
    }
  }

  samples
}

// Returns the levels, with `height` added to those that are in a flash.
pub fn with_flashes(take levels: List<Int>, flashes: [Flash], height: Int, rate: Int) -> List<Int> {
  for at, sample in samples_of(flashes, levels.size * 1000 / rate, rate) {
    if sample > 1000 { levels[at] += height }
  }

  levels
}

// Returns a slow lamp's light at each sample. Each time, it moves this share of the way to `height`
// in a flash, or to nothing in an eclipse.
pub fn slow_lamp(flashes: [Flash], duration: Int, rate: Int, height: F64, share: F64) -> List<Int> {
  var light = List<Int>(), glow = 0.0
  for sample in samples_of(flashes, duration, rate) {
    aim = if sample > 1000 { height } else { 0.0 }
    glow += (aim - glow) * share
    light.push(glow.round().to_int() else panic("it's from 0 to the height"))
  }

  light
}

// Returns what is left of the flashes when a wave hides the light from `from` until `to`.
pub fn behind_wave(flashes: [Flash], from: Int, to: Int) -> List<Flash> {
  var left = List<Flash>()
  for flash in flashes {
    if flash.start < from {
      left.push(Flash { start: flash.start, end: min(flash.end, from) })
    }

    if flash.end > to {
      left.push(Flash { start: max(flash.start, to), end: flash.end })
    }
  }

  left
}

// Each pair is when a wave starts and when it ends.
pub fn behind_waves(flashes: [Flash], waves: [(Int, Int)]) -> List<Flash> {
  var left = copy flashes
  for (from, to) in waves { left = behind_wave(left, from, to) }
  left
}

// Returns the flashes without those that start in one of these seconds.
pub fn without(flashes: [Flash], seconds: [Int]) -> List<Flash> {
  flashes.filter(flash => not seconds.has(flash.start / 1000))
}

pub fn with_extra(flashes: [Flash], start: Int, end: Int) -> List<Flash> {
  (flashes + [Flash { start, end }]).sorted_by(flash => flash.start)
}

// Returns what is left after a swell of about seven seconds, in which one wave in four is high
// enough to hide the light, for up to a second and a half.
pub fn in_swell(flashes: [Flash], duration: Int, seed: u64) -> List<Flash> {
  var rng = random.new(seed), left = copy flashes, crest = rng.below(7000)
  while crest < duration {
    if rng.chance(0.25) {
      left = behind_wave(left, crest, crest + rng.between(200, 1500))
    }

    crest += rng.between(5000, 9000)
  }

  left
}

// Each pair is when a gap starts and when it ends.
pub fn gaps_at(times: [(Int, Int)]) -> Gaps {
  var gaps = Gaps()
  for (start, end) in times { gaps.add(start, end) }
  gaps
}

// Records the samples, but loses those that were taken in these gaps.
pub fn recorded(samples: [Brightness], rate: Int, lost: [(Int, Int)]) -> Recording {
  var recording = Recording(rate, 200), at = 0
  for (start, end) in lost {
    first = (start * rate).ceil_div(1000)
    for sample in samples[at..first] { _ = recording.add(sample) }

    at = (end * rate).ceil_div(1000)
    if at > first { _ = recording.lose(at - first) }
  }

  for sample in samples[at..] { _ = recording.add(sample) }
  recording
}

// Returns the flashes that are measured in spite of these gaps, which cost all those within 0.2 s.
pub fn clear_of(flashes: [Flash], gaps: Gaps) -> List<Flash> {
  flashes.filter(
    flash => gaps.list.all(gap => gap.end + 200 < flash.start or flash.end + 200 < gap.start)
  )
}
