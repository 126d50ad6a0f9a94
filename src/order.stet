// What a crew asks for: the listed rhythm, what counts as keeping to it, and how its sensor
// samples.
import ./rhythm { Length, Rhythm, seconds }

pub const max_brightness = 0xffff_ffff

pub type Rate = Int where 10 <= it <= 1000
pub type Contrast = Int where 1 <= it <= max_brightness

// It takes two cycles to see that anything repeats.
pub type CycleCount = Int where 2 <= it <= 1000

// The server keeps every sample until it has chosen a contrast, which can take ten periods.
const longest_auto_period = 60_000

pub data Tolerance {
  timing: Length,  // for each flash and each eclipse
  period: Length,  // for a whole cycle
}

pub data Order {
  listed: Rhythm,
  tolerance: Tolerance,
  cycles: CycleCount,  // how many complete cycles have to be within tolerance
  rate: Rate,          // samples per second

  // The smallest jump in brightness that is the light, and not noise. It's none if the server is to
  // choose it.
  contrast: Contrast?,
}

// The time between samples, rounded up. A length is measured to within this.
pub fn Order.sample_time(self) -> Length { 1000.ceil_div(@rate) }

pub data Refusal { reason: Text }

const setting_names: List<Text> = ["rhythm", "timing", "period", "cycles", "rate", "contrast"]

// Reads the settings that follow the word `check`, each of which is NAME=VALUE.
pub fn parse(words: [Str]) -> Order {
  // No accepted check counts a flash of under half its listed length as within tolerance.
  claim if succeeds {
    every beat in result.listed {
      every length in 0..beat.flash {
        if beat.flash - length <= result.tolerance.timing { 2 * length >= beat.flash }
      }
    }
  }

  // The server never listens for a period of over a minute.
  claim if succeeds and result.contrast is none {
    result.listed.sum(beat => beat.flash + beat.eclipse) <= 60_000
  }

  settings = read_settings(words)
  order = Order {
    listed: rhythm.parse(settings["rhythm"])
      else refuse("rhythm must be like 0.5+(1)+0.5+(8), with at most {rhythm.max_beats} flashes"),
    tolerance: Tolerance {
      timing: rhythm.parse_seconds(settings["timing"])
        else refuse("timing must be in seconds, like 0.1"),
      period: rhythm.parse_seconds(settings["period"])
        else refuse("period must be in seconds, like 0.1"),
    },
    cycles: CycleCount.of(whole_number(settings, "cycles"))
      else refuse("cycles must be from 2 to 1000"),
    rate: Rate.of(whole_number(settings, "rate")) else refuse("rate must be from 10 to 1000"),
    contrast: parse_contrast(settings["contrast"]),
  }

  order.refuse_if_unmeasurable()

  // With more than this, a glint could pass for a flash.
  if order.listed.any(beat => 2 * order.tolerance.timing > beat.flash) {
    refuse("timing may be at most half of the shortest flash")
  }

  if order.contrast is none and rhythm.period(order.listed) > longest_auto_period {
    refuse("contrast=auto takes a period of at most {seconds(longest_auto_period)} s")
  }

  order
}

// Returns the value of each of `setting_names`.
fn read_settings(words: [Str]) -> Map<Text, Text> {
  var settings = Map<Text, Text>()
  for word in words {
    (name, some(value)) = word.cut('=') else refuse("each setting must be NAME=VALUE")
    if not setting_names.has(name) { refuse("the settings are {setting_names.join(", ")}") }
    if settings.has(name) { refuse("{name} is given twice") }
    settings[name] = value
  }

  for name in setting_names {
    if not settings.has(name) { refuse("{name} is missing") }
  }

  settings
}

fn whole_number(settings: Map<Text, Text>, name: Str) -> Int {
  settings[name].to_int() else refuse("{name} must be a whole number")
}

fn parse_contrast(text: Str) -> Contrast? {
  if text == "auto" { return none }

  number = text.to_int() else refuse("contrast must be a whole number or auto")
  some(Contrast.of(number) else refuse("contrast must be from 1 to {max_brightness}"))
}

// Refuses an order under which a perfect light could fail.
fn Order.refuse_if_unmeasurable(self) {
  finest = (2 * 1000).ceil_div(@rate)
  if min(@tolerance.timing, @tolerance.period) < finest {
    refuse("at this rate a tolerance must be at least {seconds(finest)} s")
  }

  shortest = (3 * 1000).ceil_div(@rate)
  if @listed.any(beat => min(beat.flash, beat.eclipse) < shortest) {
    refuse("at this rate each flash and eclipse must last at least {seconds(shortest)} s")
  }

  // Two beats that are this close are both within tolerance of the one halfway between them, once
  // each has been measured a sample nearer to it.
  closeness = 2 * (@tolerance.timing + @sample_time())
  if rhythm.repeats_itself(@listed, min(closeness, rhythm.max_time)) {
    refuse("within this timing tolerance the rhythm repeats a shorter one")
  }
}

fn refuse(reason: Str) -> never { fail Refusal { reason } }
