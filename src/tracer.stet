// Follows a rhythm through flashes that only gaps have thinned out.
//
// A gap may take any number of flashes, and the light may drift meanwhile. So each flash is tried
// as each of the rhythm's, and the numbering that keeps best time wins.
import ./detector { Flash }
import ./gaps { Gap, Gaps, blind_time }
import ./leeway
import ./order { Order, Tolerance }
import ./rhythm { Beat, Rhythm }
import ./rotation { canonical }
import ./timetable { Ends, Opening, Slot, Timetable, Window, filled_in }

// Whether samples were lost, and the listed light could have given these flashes with no help from
// a wave.
pub fn is_listed_through_gaps(flashes: [Flash], gaps: Gaps, order: Order) -> Bool {
  if gaps.is_empty() or flashes.is_empty() { return false }
  Tracer(canonical(order.listed), order.tolerance).trace(flashes, gaps) is not none
}

pub type Tracer { timetable: Timetable, tolerance: Tolerance }

pub fn Tracer.new(rhythm: Rhythm, tolerance: Tolerance) -> Tracer {
  Tracer { timetable: Timetable(rhythm), tolerance }
}

// Returns the beats of these flashes with the lost ones put back, if there's a gap among them and
// it explains all that's missing. They're filled out from `pattern` to whole cycles.
pub fn Tracer.restore(
  self,
  flashes: [Flash],
  gaps: Gaps,
  ends: Ends,
  pattern: Rhythm,
) -> List<Beat>? {
  require not flashes.is_empty(), pattern.size == @timetable.rhythm.size

  if not gaps.overlap(flashes[0].end, flashes[flashes.size - 1].start) { return none }
  places = try @trace(flashes, gaps, ends)
  filled_in(
    flashes.map(flash => Slot { start: flash.start, end: flash.end }),
    places,
    ends,
    pattern,
  )
}

// The way from one measured flash to the next. `error` is how far the time between them is off.
type Link { beats: Size, error: Int }

// Returns each flash's place in the timetable, whose first cycle has the first of them.
// Returns none if a length is out of tolerance, or a flash is missing where no gap is.
fn Tracer.trace(self, flashes: [Flash], gaps: Gaps, ends: Ends = Ends {}) -> List<Size>? {
  require not flashes.is_empty()

  // For each turn that the latest flash may have, this is the least error in all the lengths so
  // far.
  size = @timetable.rhythm.size
  var errors: List<Int?> = List.filled_by(size, turn => {
    if ends.first and turn > 0 { none } else { @flash_error(flashes[0], turn) }
  })

  // For each later flash and each of its turns, this is the best turn for the flash before it.
  var earlier_turns = List<u8>()
  for at in 1..flashes.size {
    lost = gaps.span_between(flashes[at - 1].end, flashes[at].start)
    var next = List<Int?>()
    for turn in 0..size {
      best = @best_way(errors, flashes[at - 1], flashes[at], turn, lost)
      earlier_turns.push(u8(best?.0 else 0))
      next.push(best?.1)
    }

    if next.all(error => error is none) { return none }
    errors = next
  }

  if ends.last { errors.truncate(1) }
  least = try errors.filter_map(error => error).min()
  var turns: List<Size> = [errors.find(least) else panic("the least is one of them")]
  for at in reverse 0..flashes.size - 1 {
    turns.push(Int(earlier_turns[at * size + turns[turns.size - 1]]))
  }

  turns.reverse()
  places = @places(flashes, turns, gaps)
  if @are_on_time(flashes, places) { places } else { none }
}

// Returns the best turn for `before` if `after` has this one, and the error in all the lengths.
fn Tracer.best_way(
  self,
  errors: [Int?],
  before: Flash,
  after: Flash,
  turn: Size,
  lost: Gap?,
) -> (Size, Int)? {
  own = try @flash_error(after, turn)
  var best: (Size, Int)? = none
  for back in 1..=if lost is none { 1 } else { errors.size } {
    from = (turn - back).floor_mod(errors.size)

    // A listed flash is at least twice the tolerance, so if these beats don't fit, no more will.
    shortest = @time_after(from, back) - leeway.after_flash(back, @tolerance.timing)
    if shortest > after.start - before.end { break }

    so_far = errors[from] else continue
    link = @link(before, from, after, turn, lost) else continue
    total = so_far + link.error + own
    if best is not some((_, least)) or total < least { best = (from, total) }
  }

  best
}

fn Tracer.flash_error(self, flash: Flash, turn: Size) -> Int? {
  error = (flash.length() - @timetable.rhythm[turn].flash).abs()
  if error <= @tolerance.timing { error } else { none }
}

// From the end of the flash at this turn until the one that's this many beats later begins.
fn Tracer.time_after(self, turn: Size, beats: Size) -> Int {
  @timetable.time_of(turn, beats) - @timetable.rhythm[turn].flash
}

// `lost` runs from the start of the first gap between the two flashes to the end of the last. This
// is inline because it's the inner loop of the slowest reports.
inline fn Tracer.link(
  self,
  before: Flash,
  from: Size,
  after: Flash,
  to: Size,
  lost: Gap?,
) -> Link? {
  rhythm = @timetable.rhythm
  size = rhythm.size
  length = @timetable.period
  least_beats = if to > from { to - from } else { to + size - from }
  excess = after.start - before.end - @time_after(from, least_beats)
  cycles = max((excess + length / 2) / length, 0)
  link = Link { beats: least_beats + cycles * size, error: (excess - cycles * length).abs() }
  if link.error > leeway.after_flash(link.beats, @tolerance.timing) { return none }
  if link.beats == 1 { return link }

  // The first and the last of the flashes in between have to be near enough to be left out.
  span = try lost
  reach = blind_time + leeway.for_beats(1, @tolerance.timing)
  first_end = before.end + rhythm[from].eclipse + rhythm[(from + 1) % size].flash
  last = rhythm[(to + size - 1) % size]
  last_start = after.start - last.eclipse - last.flash
  if span.start <= first_end + reach and last_start - reach <= span.end { link } else { none }
}

fn Tracer.places(self, flashes: [Flash], turns: [Size], gaps: Gaps) -> List<Size> {
  var places: List<Size> = [turns[0]]
  for at in 1..flashes.size {
    lost = gaps.span_between(flashes[at - 1].end, flashes[at].start)
    link = @link(flashes[at - 1], turns[at - 1], flashes[at], turns[at], lost)
      else panic("these turns were chosen for their links")
    places.push(places[at - 1] + link.beats)
  }

  places
}

// Whether the cycles whose first flashes were measured begin on time.
fn Tracer.are_on_time(self, flashes: [Flash], places: [Size]) -> Bool {
  var last: Opening? = none
  for at, place in places {
    if place % @timetable.rhythm.size != 0 { continue }
    opening = Opening { place, start: Window.at(flashes[at].start) }
    if not @timetable.keeps_period(last, opening, @tolerance) { return false }
    last = opening
  }

  true
}
