// Finds flashes in a stream of brightness samples.
//
// Daylight changes slowly and a lamp switches fast. So the detector follows the brightness at a
// limited pace, and whatever gets a whole `contrast` ahead of it is a step. A flash is a step up
// whose next step is down. That needs no idea of how bright "dark" is, so it doesn't matter whether
// the recording starts in a flash, or whether the light is on for most of its cycle.
//
// Following a slow lamp would use up much of its change. So whatever outruns the detector, and soon
// gets a whole `contrast` from where it set out, is a step too.
import ./gaps { blind_time }
import ./order { Contrast, Rate, max_brightness }
import ./rhythm { max_time }

pub type Brightness = Int where 0 <= it <= max_brightness

// Milliseconds since the first sample.
pub type Time = Int where 0 <= it <= max_time

pub data Flash { start: Time, end: Time } where start < end

pub fn Flash.length(self) -> Int { @end - @start }

// The fastest change of daylight that is followed, in contrasts per second.
const daylight_pace = 2

// A slow lamp has this long to change by a whole contrast. It's half of the time that this takes at
// `daylight_pace`, so no daylight that's followed comes near it.
const longest_run_up = 250

// A step is over when it hasn't gained half a contrast for this long, or has lasted `longest_step`.
const settling_time = 100
pub const longest_step = 1000

type Direction = up | down

// A jump in brightness that may not be over yet.
type Step {
  direction: Direction,
  from: Int,  // the brightness before it
  first_sample: Size,
  heights: List<Int> = [],  // how far each of its samples is from `from`, in its direction
  peak: Int = 0,            // the greatest of those
  last_gain: Size = 0,      // the position in `heights` at which it last gained half a contrast
}

pub type Detector {
  rate: Rate,
  contrast: Contrast,
  sample_count: Size = 0,  // including those that were lost
  resumed_at: Size = 0,    // the first sample after the last gap, if there was one
  last_two: (Brightness, Brightness) = (0, 0),
  level: Int = 0,                 // the brightness that is being followed, times `rate`
  set_out_from: Int = 0,          // what `level` was when the brightness last began to outrun it
  run_up: List<Brightness> = [],  // the samples since then, as far as `longest_run_up`
  step: Step? = none,
  lit_since: Time? = none,
}

pub fn Detector.new(rate: Rate, contrast: Contrast) -> Detector { Detector { rate, contrast } }

// How long the recording is so far.
pub fn Detector.duration(self) -> Time { @time_of(@sample_count) }

// Takes the next sample, and returns a flash if one is now known to have ended.
pub inline fn Detector.add(edit self, sample: Brightness) -> Flash? {
  require @sample_count < max_time / 1000 * @rate

  // The median of three drops a glint or a dropout of one sample, and leaves edges sharp.
  (older, newer) = @last_two
  median = max(min(older, newer), min(max(older, newer), sample))
  @last_two = (newer, sample)
  @sample_count += 1
  if @sample_count < @resumed_at + 3 { return none }
  if @sample_count == @resumed_at + 3 { @level = median * @rate }

  @advance(median, @sample_count - 2)
}

// Skips samples that never arrived, as far as there's room, and starts afresh after them. Returns a
// flash if one had ended in time for them not to matter.
pub fn Detector.lose(edit self, count: Size) -> Flash? {
  flash = @finish_step()
  has_settled = flash is some(ended) and ended.end + settling_time <= @duration()

  @sample_count = min(@sample_count + count, max_time / 1000 * @rate)
  @resumed_at = @sample_count
  @run_up.clear()
  @lit_since = none
  if has_settled { flash } else { none }
}

inline fn Detector.advance(edit self, brightness: Brightness, sample_number: Size) -> Flash? {
  if edit @step is some(step) {
    if step.height_of(brightness) > step.peak - @contrast {
      step.add(brightness, @contrast)
      return if step.is_over(@rate) { @finish_step() } else { none }
    }
  }

  // Either no step is under way, or this sample turns back from one, and so begins the next.
  flash = @finish_step()
  @follow(brightness, sample_number)
  flash
}

// Moves the level toward the brightness, or begins a step if it has gone too far.
fn Detector.follow(edit self, brightness: Brightness, sample_number: Size) {
  lead = brightness * @rate - @level
  pace = daylight_pace * @contrast
  if lead.abs() <= pace {
    @run_up.clear()
    @level += lead
    return
  }

  if not @continues_run_up(brightness) {
    @set_out_from = @level
    @run_up.clear()
  }

  if @run_up.size * 1000 < longest_run_up * @rate {
    @run_up.push(brightness)
    if (brightness * @rate - @set_out_from).abs() >= @contrast * @rate {
      return @begin_step(@set_out_from, @run_up, sample_number)
    }
  } else if lead.abs() >= @contrast * @rate {
    return @begin_step(@level, [brightness], sample_number)
  }

  @level += lead.sign() * pace
}

// A sample doesn't if it's on the other side of the level, or is a sharp edge by itself.
fn Detector.continues_run_up(self, brightness: Brightness) -> Bool {
  last = @run_up.last() else return false
  (brightness * @rate > @level) == (last * @rate > @set_out_from)
    and (brightness - last).abs() < @contrast
}

// Begins a step from this level, with the samples that it has had so far.
fn Detector.begin_step(edit self, level: Int, samples: [Brightness], last_sample: Size) {
  direction: Direction = if samples[samples.size - 1] * @rate > level { :up } else { :down }
  var step = Step { direction, from: level / @rate, first_sample: last_sample + 1 - samples.size }
  for sample in samples { step.add(sample, @contrast) }

  @step = step
}

fn Detector.finish_step(edit self) -> Flash? {
  step = try @step.take()
  time = @time_of(step.halfway_sample())
  @level = step.brightness_at(step.peak) * @rate

  // A slow lamp may have begun its next change since the peak.
  peak_at = step.heights.find_last_where(height => height == step.peak)
    else panic("the peak is one of them")
  @set_out_from = @level
  @run_up = step.heights[peak_at + 1..].map(height => step.brightness_at(height))

  match step.direction {
    // If the last step was up too, that one was the daylight, or its flash faded behind a wave.
    :up => {
      // Just after a gap, this may be the rest of a slow lamp's rise.
      is_blind = @resumed_at > 0 and time < @time_of(@resumed_at) + blind_time
      @lit_since = if is_blind { none } else { time }
      none
    }
    :down => Flash { start: try @lit_since.take(), end: time }
  }
}

fn Detector.time_of(self, sample_number: Size) -> Time { sample_number * 1000 / @rate }

fn Step.height_of(self, brightness: Brightness) -> Int {
  match @direction {
    :up => brightness - @from
    :down => @from - brightness
  }
}

fn Step.brightness_at(self, height: Int) -> Brightness {
  match @direction {
    :up => @from + height
    :down => @from - height
  }
}

fn Step.add(edit self, brightness: Brightness, contrast: Contrast) {
  height = @height_of(brightness)
  @heights.push(height)
  @peak = max(@peak, height)
  if 2 * (height - @heights[@last_gain]) >= contrast { @last_gain = @heights.size - 1 }
}

fn Step.is_over(self, rate: Rate) -> Bool {
  samples_since_gain = @heights.size - 1 - @last_gain
  samples_since_gain * 1000 >= settling_time * rate or @heights.size * 1000 >= longest_step * rate
}

// Timing a step at half its height gives a slow lamp the same length however bright it looks.
fn Step.halfway_sample(self) -> Size {
  at = @heights.find_where(height => 2 * height >= @peak) else panic("the peak is one of them")
  @first_sample + at
}
