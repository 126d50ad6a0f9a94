// The flashes that one crew has recorded so far.
import ./detector { Brightness, Detector, Flash, Time }
import ./gaps { Gaps }
import ./order { Contrast, Rate }
import ./rhythm { max_time }

pub const max_flashes = 10_000

pub type Recording {
  detector: Detector,
  pub readonly flashes: List<Flash> = [],
  pub readonly gaps: Gaps = Gaps(),
}

pub fn Recording.new(rate: Rate, contrast: Contrast) -> Recording {
  Recording { detector: Detector(rate, contrast) }
}

// Records these samples, as far as there's room.
pub fn of(samples: [u32], rate: Rate, contrast: Contrast) -> Recording {
  claim result == live(samples, rate, contrast)

  var recording = Recording(rate, contrast)
  for sample in samples {
    if not recording.is_full() { _ = recording.add(Int(sample)) }
  }

  recording
}

pub fn Recording.duration(self) -> Time { @detector.duration() }

pub fn Recording.is_full(self) -> Bool { @flashes.size >= max_flashes or @duration() >= max_time }

// Takes the next sample, and returns a flash if one is now known to have ended. This and the
// detector's part are inline because calls would add a tenth to the cost of each sample.
pub inline fn Recording.add(edit self, sample: Brightness) -> Flash? {
  require not @is_full()

  flash = try @detector.add(sample)
  @flashes.push(flash)
  flash
}

// Marks a gap of this many samples, as far as there's room, and returns a flash if one had ended
// just before it.
pub fn Recording.lose(edit self, count: Size) -> Flash? {
  require not @is_full(), count > 0

  // All of the time that this adds is in a gap.
  claim any gap in @gaps.list {
    gap.start <= (old self).duration() and @duration() <= gap.end
  }

  start = @duration()
  ended = @detector.lose(count)
  @gaps.add(start, @duration())

  flash = try ended
  @flashes.push(flash)
  flash
}

// What a crew that gave this contrast has recorded, after sending these samples one at a time.
pub spec fn live(samples: [u32], rate: Rate, contrast: Contrast) -> Recording {
  last = samples.last() else return Recording(rate, contrast)
  with_sample(live(samples[..samples.size - 1], rate, contrast), last)
}

fn with_sample(take recording: Recording, sample: u32) -> Recording {
  if not recording.is_full() { _ = recording.add(Int(sample)) }
  recording
}
