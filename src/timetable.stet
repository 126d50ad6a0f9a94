// A rhythm that repeats without end, which the tracer and the mender both follow.
//
// Each gives every measured flash a place, which is its number in the endless rhythm. A turn is a
// place within one cycle. Once the flashes have places, those that are missing can be filled in.
import ./detector { Flash }
import ./order { Tolerance }
import ./rhythm { Beat, Length, Rhythm, period }

pub type Timetable {
  pub readonly rhythm: Rhythm,
  pub readonly period: Int,

  // When each flash of the first two cycles begins. The second spares the searches a division in
  // their inner loops.
  starts: List<Int>,
}

pub fn Timetable.new(rhythm: Rhythm) -> Timetable {
  twice = rhythm + rhythm
  starts = List.filled_by(twice.size, place => period(twice[..place]))
  Timetable { rhythm, period: period(rhythm), starts }
}

// How long this many beats take from this place on.
pub inline fn Timetable.time_of(self, place: Size, beats: Size) -> Int {
  @start_of(place + beats) - @start_of(place)
}

fn Timetable.start_of(self, place: Size) -> Int {
  @starts.get(place) else (place / @rhythm.size * @period + @starts[place % @rhythm.size])
}

// The earliest and the latest that a flash may have begun.
pub data Window { from: Int, to: Int }

pub fn Window.at(time: Int) -> Window { Window { from: time, to: time } }

pub fn Window.after(self, time: Int) -> Window { Window { from: @from + time, to: @to + time } }

pub fn Window.distance(self, other: Window) -> Int {
  max(max(@from - other.to, other.from - @to), 0)
}

// A measured flash that begins a cycle.
pub data Opening { place: Size, start: Window }

// Whether an opening may be on time, give or take the tolerance for each cycle since the last one.
// Two pieces of one flash always are.
pub fn Timetable.keeps_period(self, last: Opening?, next: Opening, tolerance: Tolerance) -> Bool {
  before = last else return true
  cycles = (next.place - before.place) / @rhythm.size
  due = before.start.after(cycles * @period)
  cycles == 0 or due.distance(next.start) <= cycles * tolerance.period
}

// When a flash is expected.
pub data Slot { start: Int, end: Int }

// How far the flash sticks out of the slot, at whichever end is worse.
pub fn Slot.overhang(self, flash: Flash) -> Int { max(@start - flash.start, flash.end - @end) }

// Which ends of some flashes are known to be the first of a cycle.
pub data Ends { first: Bool = false, last: Bool = false }

// Returns the beats of slots that have these places, with the pattern's in the places between.
pub fn filled_in(slots: [Slot], places: [Size], ends: Ends, pattern: Rhythm) -> List<Beat>? {
  var beats = copy pattern[..places[0]]
  for at in 1..slots.size {
    due = List.filled_by(
      places[at] - places[at - 1],
      beat => pattern[(places[at - 1] + beat) % pattern.size],
    )
    beats.append(try stretched(due, slots[at - 1], slots[at]))
  }

  if not ends.last { beats.extend(pattern[beats.size % pattern.size..]) }
  beats
}

// Fits the beats from the one slot to the other, which keeps the first's length.
fn stretched(beats: [Beat], first: Slot, next: Slot) -> List<Beat>? {
  dark = next.start - first.end
  natural = period(beats) - beats[0].flash
  var fitted = List<Beat>(), start = first.start, offset = -beats[0].flash
  for beat in beats {
    end = first.end + (offset + beat.flash) * dark / natural
    offset += beat.flash + beat.eclipse
    next_start = first.end + offset * dark / natural
    fitted.push(Beat {
      flash: try Length.of(end - start),
      eclipse: try Length.of(next_start - end),
    })

    start = next_start
  }

  fitted
}
