// A light's rhythm is a list of beats that repeats. All times are in milliseconds.

pub const max_beats = 64
pub const max_time = 24 * 60 * 60 * 1000

pub type Length = Int where 1 <= it <= max_time

// A flash, and the darkness that follows it.
pub data Beat { flash: Length, eclipse: Length }
pub Beat is Ordered

pub type Rhythm = List<Beat> where 1 <= it.size <= max_beats

pub fn period(beats: [Beat]) -> Int { beats.sum(beat => beat.flash + beat.eclipse) }

// Whether the two beats' flashes are within `slack` of each other, and their eclipses too.
pub fn Beat.is_like(self, other: Beat, slack: Length) -> Bool {
  (@flash - other.flash).abs() <= slack and (@eclipse - other.eclipse).abs() <= slack
}

// Whether the beats are a shorter rhythm several times over, give or take `slack`.
pub fn repeats_itself(beats: [Beat], slack: Length) -> Bool {
  for size in 1..=beats.size / 2 {
    if beats.size % size == 0 and repeats_every(beats, size, slack) { return true }
  }

  false
}

fn repeats_every(beats: [Beat], size: Size, slack: Length) -> Bool {
  for at in size..beats.size {
    if not beats[at].is_like(beats[at % size], slack) { return false }
  }

  true
}

type Seconds = Decimal(3)

pub fn parse_seconds(text: Str) -> Length? { Length.of((try Seconds.read(text)).units) }

pub fn seconds(time: Int) -> Text { Seconds.units(time).text().without_trailing_zeros() }

// Reads a rhythm as a list of lights writes it, in seconds, with each eclipse in brackets:
// 0.5+(1)+0.5+(8).
pub fn parse(text: Str) -> Rhythm? {
  var beats = List<Beat>()
  for pair in text.split('+').list().chunks(2) {
    [flash, bracketed] = pair else return none
    eclipse = try (try bracketed.strip_prefix("(")).strip_suffix(")")
    beats.push(Beat { flash: try parse_seconds(flash), eclipse: try parse_seconds(eclipse) })
  }

  Rhythm.of(beats)
}

pub fn notation(beats: [Beat]) -> Text {
  beats.map(beat => "{seconds(beat.flash)}+({seconds(beat.eclipse)})").join("+")
}
