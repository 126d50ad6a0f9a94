// Follows the listed rhythm through flashes that waves have hidden, clipped or split, with or
// without gaps among them.
//
// Each flash is given a place in the timetable, as in the tracer. But what's left of a flash
// only shows roughly when it began, so each way of placing it has a window for that.
import ./detector { Flash }
import ./gaps { Gaps }
import ./leeway
import ./order { Tolerance }
import ./rhythm { Beat, Rhythm, max_beats }
import ./timetable { Ends, Opening, Slot, Timetable, Window, filled_in }

// Only this many of the best ways to place each flash are followed up.
const max_fits = 2 * max_beats

pub type Mender {
  usual: Timetable,   // the pattern that was measured
  listed: Timetable,  // turned to line up with it
  tolerance: Tolerance,
  wander: Int,  // how far this light's cycles were seen to differ from its period
}

pub fn Mender.new(pattern: Rhythm, listed: Rhythm, tolerance: Tolerance, wander: Int) -> Mender {
  require pattern.size == listed.size

  Mender { usual: Timetable(pattern), listed: Timetable(listed), tolerance, wander }
}

fn Mender.size(self) -> Size { @usual.rhythm.size }

// One way to place a measured flash. The pieces of a flash have the same place. `error` is how far
// all the flashes so far are off, and `opening` is the latest of them that began a cycle.
type Fit { place: Size, start: Window, opening: Opening?, error: Int = 0 }

// All that the later flashes go by: a fit's turn and start, and its opening's start and how many
// beats ago that was. Only the best fit with each outlook is followed up.
type Outlook = (Size, Window, (Window, Size)?)

fn Fit.outlook(self, size: Size) -> Outlook {
  (@place % size, @start, @opening.map(opening => (opening.start, Size(@place - opening.place))))
}

// How a fit was reached: from which fit of the flash before, and by how many beats more than the
// fewest that were tried. It's small because there may be a million of them.
type Step { earlier: u8, extra_beats: u8 }

// Returns the beats of a light that's within tolerance and could have left these flashes, if there
// is one. They're filled out to whole cycles.
pub fn Mender.restore(self, flashes: [Flash], gaps: Gaps, ends: Ends) -> List<Beat>? {
  require not flashes.is_empty()

  fits = try @best_fits(flashes, gaps, ends)
  var slots = List<Slot>(), places = List<Size>()
  for at, start in @starts(flashes, fits, ends) {
    place = fits[at].place
    if places.last() == place { continue }
    slots.push(Slot { start, end: start + @usual.rhythm[place % @size()].flash })
    places.push(place)
  }

  filled_in(slots, places, ends, @usual.rhythm)
}

// Returns a fit for each flash, by the way that keeps best time.
fn Mender.best_fits(self, flashes: [Flash], gaps: Gaps, ends: Ends) -> List<Fit>? {
  firsts = @first_fits(flashes[0], ends)
  var latest = copy firsts, steps = List<List<Step>>()
  for at in 1..flashes.size {
    ways = @next_fits(latest, flashes[at - 1], flashes[at], gaps)
    if ways.is_empty() { return none }
    latest = ways.map(way => way.0)
    steps.push(ways.map(way => way.1))
  }

  var number = try latest.find_where(fit => not ends.last or fit.place % @size() == 0)
  var extra_beats = List.filled(steps.size, Size(0))
  for at, each in reverse steps {
    extra_beats[at] = Int(each[number].extra_beats)
    number = Int(each[number].earlier)
  }

  var fits: List<Fit> = [firsts[number]]
  for at, extra in extra_beats {
    beats = @fewest_beats(flashes[at], flashes[at + 1]) + extra
    has_gap = gaps.overlap(flashes[at].end, flashes[at + 1].start)
    fit = @next_fit(fits[at], beats, flashes[at + 1], has_gap) else panic("this step gave a fit")
    fits.push(fit)
  }

  fits
}

fn Mender.first_fits(self, flash: Flash, ends: Ends) -> List<Fit> {
  var fits = List<Fit>()
  for place in 0..if ends.first { 1 } else { @size() } {
    var start = @window(flash, place) else continue

    // The flash that closes a run came about on time, or that would be no run.
    if ends.first {
      start.from = max(start.from, flash.start - leeway.around_slot(@tolerance.timing))
    }

    fits.push(Fit {
      place,
      start,
      opening: if place == 0 { Opening { place, start } } else { none },
    })
  }

  fits
}

// Returns the ways to place `after` that follow from these for `before`, with the best first.
fn Mender.next_fits(
  self,
  fits: [Fit],
  before: Flash,
  after: Flash,
  gaps: Gaps,
) -> List<(Fit, Step)> {
  has_gap = gaps.overlap(before.end, after.start)
  fewest = @fewest_beats(before, after)
  var best = Map<Outlook, (Fit, Step)>()
  for earlier, so_far in fits {
    for extra in 0..=3 * @size() {
      beats = fewest + extra

      // A listed flash is at least twice the tolerance, so if these beats don't fit, no more will.
      shortest = @listed.time_of(so_far.place, beats) - leeway.for_beats(beats, @tolerance.timing)
      if shortest > after.start - so_far.start.from + @tolerance.timing { break }

      fit = @next_fit(so_far, beats, after, has_gap) else continue
      key = fit.outlook(@size())
      if best.get(key) is not some((other, _)) or fit.error < other.error {
        best[key] = (fit, Step { earlier: u8(earlier), extra_beats: u8(extra) })
      }
    }
  }

  var ways = best.values().sorted_by(way => way.0.error)
  ways.truncate(max_fits)
  ways
}

// The numbers of beats that are tried between two flashes begin a cycle short of the time.
fn Mender.fewest_beats(self, before: Flash, after: Flash) -> Size {
  max((after.start - before.start) / @usual.period - 1, 0) * @size()
}

// Returns how a flash fits, if it can come this many beats after the one before.
fn Mender.next_fit(self, before: Fit, beats: Size, flash: Flash, has_gap: Bool) -> Fit? {
  place = before.place + beats
  turn = place % @size()
  own = try @window(flash, turn)
  (time, allowed) = @time_allowed(before.place % @size(), beats, has_gap)
  due = before.start.after(time)
  error = due.distance(own)
  if error > allowed { return none }
  if turn == 0
      and not @listed.keeps_period(before.opening, Opening { place, start: own }, @tolerance) {
    return none
  }

  // A whole flash sets the timing afresh.
  start = if flash.length() >= @usual.rhythm[turn].flash - @tolerance.timing {
    own
  } else {
    Window { from: max(own.from, due.from - allowed), to: min(own.to, due.to + allowed) }
  }

  Fit {
    place,
    start,
    opening: if turn == 0 { Opening { place, start } } else { before.opening },
    error: before.error + error,
  }
}

// Returns when the pattern's flash at this turn may have begun, if this is what was seen of it.
fn Mender.window(self, flash: Flash, turn: Size) -> Window? {
  if flash.length() > @listed.rhythm[turn].flash + @tolerance.timing { return none }

  by_its_end = flash.end - @usual.rhythm[turn].flash
  Window { from: min(flash.start, by_its_end), to: max(flash.start, by_its_end) }
}

// Returns how long these beats should take from this turn on, and how far off that may be.
fn Mender.time_allowed(self, turn: Size, beats: Size, has_gap: Bool) -> (Int, Int) {
  timing = @tolerance.timing
  if beats == 0 { return (0, timing) }
  if beats == 1 {
    return (@usual.rhythm[turn].flash + @listed.rhythm[turn].eclipse, leeway.with_graze(timing))
  }

  // Through a gap the light may drift, but behind a wave it keeps its own time.
  if has_gap {
    return (@listed.time_of(turn, beats), leeway.for_beats(beats, timing))
  }

  (@usual.time_of(turn, beats), leeway.behind_wave(beats.ceil_div(@size()), @wander, timing))
}

// Returns the time in each flash's window that's most in step with the flash after it. The ends
// that are known stay where they were measured.
fn Mender.starts(self, flashes: [Flash], fits: [Fit], ends: Ends) -> List<Int> {
  last = flashes.size - 1
  var starts = List.filled(flashes.size, 0), due: Int = flashes[last].start
  for at, fit in reverse fits {
    if at < last {
      due = starts[at + 1] - @usual.time_of(fit.place, fits[at + 1].place - fit.place)
    }

    starts[at] = due.clamp(fit.start.from, fit.start.to)
  }

  if ends.first { starts[0] = flashes[0].start }
  if ends.last { starts[last] = flashes[last].start }
  starts
}
