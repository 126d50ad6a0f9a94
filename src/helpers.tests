// What the tests of several modules share.
import random
import ./detector { Brightness, Flash }
import ./gaps { Gaps }
import ./order { Order, Tolerance }
import ./recording { Recording }
import ./rhythm { Rhythm }

pub const three_flashes = "0.5+(1)+0.5+(1)+0.5+(6.5)"
pub const nine_quick_flashes = "0.3+(0.7)+".repeat(8) + "0.3+(1.7)"
pub const quick_flashes = "0.3+(0.7)"

// A light of each common kind, each written from its first flash.
pub const lights: List<Text> = [
  "0.5+(4.5)",
  "2+(8)",
  quick_flashes,
  "0.2+(0.3)",
  "1+(2)+1+(6)",
  three_flashes,
  "0.5+(1)+0.5+(3)+0.5+(9.5)",
  "0.3+(0.7)+".repeat(6) + "2+(7)",
  nine_quick_flashes,
  "0.5+(0.5)+1.5+(5.5)",
  "2+(3)+0.5+(3)",
  "2+(2)",
  "4.5+(1.5)",
  "6+(1)+2+(1)",
]

pub fn rhythm_of(notation: Str) -> Rhythm { rhythm.parse(notation) else panic("a bad rhythm") }

// Asks for three cycles, with every tolerance at a tenth of a second.
pub fn order_for(notation: Str) -> Order {
  tolerance = Tolerance { timing: 100, period: 100 }
  Order { listed: rhythm_of(notation), tolerance, cycles: 3, rate: 100, contrast: 200 }
}

// Returns the flashes of a perfect light, whose first cycle begins at `start`, that lie wholly
// within a recording of this duration.
pub fn shine(notation: Str, start: Int, duration: Int) -> List<Flash> {
  beats = rhythm_of(notation)
  var flashes = List<Flash>(), time = start
  loop {
    for beat in beats {
      if time + beat.flash >= duration { return flashes }
      if time > 0 { flashes.push(Flash { start: time, end: time + beat.flash }) }
      time += beat.flash + beat.eclipse
    }
  }
}

// Returns what a sensor reads when these flashes add 400 to a steady daylight of 1,000.
pub fn samples_of(flashes: [Flash], duration: Int, rate: Int) -> List<Brightness> {
  var samples = List<Brightness>()
  samples.grow_to(duration * rate / 1000, 1000)
  for flash in flashes {
    for at in (flash.start * rate).ceil_div(1000)..(flash.end * rate).ceil_div(1000) {
      if at < samples.size { samples[at] += 400 }
    }
  }

  samples
}

// Returns what is left of the flashes when a wave hides the light from `from` until `to`.
pub fn behind_wave(flashes: [Flash], from: Int, to: Int) -> List<Flash> {
  var left = List<Flash>()
  for flash in flashes {
    if flash.start < from {
      left.push(Flash { start: flash.start, end: min(flash.end, from) })
    }

    if flash.end > to {
      left.push(Flash { start: max(flash.start, to), end: flash.end })
    }
  }

  left
}

pub fn with_extra(flashes: [Flash], start: Int, end: Int) -> List<Flash> {
  (flashes + [Flash { start, end }]).sorted_by(flash => flash.start)
}

// Returns what is left after a swell of about seven seconds, in which one wave in four is high
// enough to hide the light, for up to a second and a half.
pub fn in_swell(flashes: [Flash], duration: Int, seed: u64) -> List<Flash> {
  var rng = random.new(seed), left = copy flashes, crest = rng.below(7000)
  while crest < duration {
    if rng.chance(0.25) {
      left = behind_wave(left, crest, crest + rng.between(200, 1500))
    }

    crest += rng.between(5000, 9000)
  }

  left
}

// Each pair is when a gap starts and when it ends.
pub fn gaps_at(times: [(Int, Int)]) -> Gaps {
  var gaps = Gaps()
  for (start, end) in times { gaps.add(start, end) }
  gaps
}

// Records the samples, but loses those that were taken in these gaps.
pub fn recorded(samples: [Brightness], rate: Int, lost: [(Int, Int)]) -> Recording {
  var recording = Recording(rate, 200), at = 0
  for (start, end) in lost {
    first = (start * rate).ceil_div(1000)
    for sample in samples[at..first] { _ = recording.add(sample) }

    at = (end * rate).ceil_div(1000)
    if at > first { _ = recording.lose(at - first) }
  }

  for sample in samples[at..] { _ = recording.add(sample) }
  recording
}

// Returns the flashes that are measured in spite of these gaps, which cost all those within 0.2 s.
pub fn clear_of(flashes: [Flash], gaps: Gaps) -> List<Flash> {
  flashes.filter(
    flash => gaps.list.all(gap => gap.end + 200 < flash.start or flash.end + 200 < gap.start)
  )
}
