// Cuts a recording into the cycles of a given pattern, and says what was seen of each.
//
// Wherever the flashes run through the whole pattern, that run is a cycle. The stretches between
// runs are divided into cycles by time, and each flash there is matched with a slot in which the
// pattern expects one. Every run fixes the timing afresh, and so do the flashes before the first
// run and after the last, so errors don't add up in a long recording. Where only gaps keep the
// flashes from being runs, each of them fixes the timing too, since a gap may last for hours. If
// that leaves anything odd about the listed light, so does whatever the waves left of its flashes.
import ./detector { Flash, Time }
import ./gaps { Gaps, are_clear_of }
import ./gauge { Gauge }
import ./leeway
import ./mender { Mender }
import ./order { Order }
import ./rhythm { Beat, Length, Rhythm, max_time, period }
import ./timetable { Ends, Slot }
import ./tracer { Tracer }

// A pattern that expects more flashes than this is nearly all missing from any recording.
const max_slots = 100_000

pub type Sighting =
  | whole(flash: Size)
  | missed       // no light, or clearly less than a whole flash
  | lost         // not seen whole, but due in a gap or too near one to tell
  | out_of_view  // too near the start or the end of the recording to tell

pub type CycleKind =
  | complete(first_flash: Size)     // each flash was seen whole, and so was the next cycle's first
  | interrupted(first_flash: Size)  // the same, but with a gap between two of them
  | hidden                          // some light is missing, and nothing else is wrong
  | irregular                       // something that no wave could cause
  | cut_short                       // partly out of view, and not irregular

// A cycle lasts until the next one starts.
pub data Cycle { start: Int, kind: CycleKind }

// A flash that may be all or part of what a slot expects. `lit` is the time to its end from the
// start of the slot's first piece.
pub data Piece { slot: Size, lit: Int }

pub type Survey {
  pub readonly pattern: Rhythm,
  pub readonly cycles: List<Cycle>,
  pub readonly slots: List<Slot>,          // one for each flash of the pattern, cycle after cycle
  pub readonly sightings: List<Sighting>,  // one for each slot
  pub readonly pieces: List<Piece?>,       // one for each flash, which is none if it fits no slot
  pub readonly oddities: Size,             // flashes that fit no slot, and breaks in the timing
}
  claim share_no_flash(@cycles, @pattern.size)

// Whether this flash shares its slot with another piece.
pub fn Survey.is_split(self, number: Size) -> Bool {
  slot = @pieces[number]?.slot else return false
  [number - 1, number + 1].any(
    other => @pieces.get(other) is some(some(piece)) and piece.slot == slot
  )
}

// Whether each complete cycle begins after the `size` flashes of every complete one before it.
pub spec fn share_no_flash(cycles: [Cycle], size: Int) -> Bool {
  every at in 0..cycles.size {
    if cycles[at].kind is :complete(first) {
      every before in 0..at {
        if cycles[before].kind is :complete(earlier) { earlier + size <= first }
      }
    }
  }
}

// Whether each flash is a piece of a slot, or else makes the cycle that it ends in irregular.
pub spec fn accounts_for(found: Survey, flashes: [Flash], timing: Int) -> Bool {
  are_placed(found.pieces, found.slots, flashes, timing)
    and found.pieces.size == flashes.size
    and strays_are_blamed(found.pieces, found.cycles, flashes)
}

// Whether each slot that's called whole really has a flash, none that's in view is let off, and
// none that's near a gap is a miss.
pub spec fn are_sighted(
  sightings: [Sighting],
  slots: [Slot],
  flashes: [Flash],
  duration: Int,
  gaps: Gaps,
  timing: Int,
) -> Bool {
  sightings.size == slots.size and every at in 0..slots.size {
    match sightings[at] {
      :whole(_) => is_filled(slots[at], flashes, timing)
      :missed => not is_near_gap(slots[at], gaps, timing)
      :lost => is_near_gap(slots[at], gaps, timing)
      :out_of_view => not is_in_view(slots[at], duration, timing)
    }
  }
}

// Whether some flash is where the slot expects one, and is nearly as long.
pub spec fn is_filled(slot: Slot, flashes: [Flash], timing: Int) -> Bool {
  any flash in flashes {
    slot.start - 2 * timing <= flash.start
      and flash.end <= slot.end + 2 * timing
      and flash.end - flash.start >= slot.end - slot.start - timing
  }
}

pub spec fn is_in_view(slot: Slot, duration: Int, timing: Int) -> Bool {
  slot.start >= 1000 + timing and slot.end <= duration - 1000 - timing
}

pub spec fn is_near_gap(slot: Slot, gaps: Gaps, timing: Int) -> Bool {
  not are_clear_of(gaps, slot.start - 200 - timing, slot.end + 200 + timing)
}

// Whether no sample was lost from the first flash of any complete cycle to the one that closes it.
pub spec fn are_unbroken(cycles: [Cycle], size: Int, flashes: [Flash], gaps: Gaps) -> Bool {
  every cycle in cycles {
    if cycle.kind is :complete(first) { is_unbroken(first, size, flashes, gaps) }
  }
}

pub spec fn is_unbroken(first: Int, size: Int, flashes: [Flash], gaps: Gaps) -> Bool {
  flashes.get(first) is some(opening)
    and flashes.get(first + size) is some(closing)
    and are_clear_of(gaps, opening.start, closing.end)
}

pub spec fn are_placed(pieces: [Piece?], slots: [Slot], flashes: [Flash], timing: Int) -> Bool {
  pieces.size <= flashes.size and every number in 0..pieces.size {
    if pieces[number] is some(piece) {
      piece.slot < slots.size
        and slots[piece.slot].start - 2 * timing <= flashes[number].start
        and flashes[number].end <= slots[piece.slot].end + 2 * timing
        and every earlier in 0..=number {
          if pieces[earlier] is some(other) and other.slot == piece.slot {
            flashes[number].end - flashes[earlier].start <= piece.lit
          }
        }
    }
  }
}

pub spec fn strays_are_blamed(pieces: [Piece?], cycles: [Cycle], flashes: [Flash]) -> Bool {
  pieces.size <= flashes.size and every number in 0..pieces.size {
    if pieces[number] is none {
      any at in 0..cycles.size {
        ends_in(flashes[number], cycles, at) and cycles[at].kind is :irregular
      }
    }
  }
}

pub spec fn ends_in(flash: Flash, cycles: [Cycle], at: Int) -> Bool {
  0 <= at < cycles.size
    and (at == 0 or cycles[at].start < flash.end)
    and (at == cycles.size - 1 or flash.end <= cycles[at + 1].start)
}

// Whether a later flash never has an earlier slot.
spec fn pieces_are_in_order(pieces: [Piece?]) -> Bool {
  every number in 0..pieces.size {
    if pieces[number] is some(piece) {
      every earlier in 0..number {
        if pieces[earlier] is some(other) { other.slot <= piece.slot }
      }
    }
  }
}

// Whether a later slot always has a later flash.
spec fn are_in_order(sightings: [Sighting]) -> Bool {
  every at in 0..sightings.size {
    if sightings[at] is :whole(flash) {
      every before in 0..at {
        if sightings[before] is :whole(earlier) { earlier < flash }
      }
    }
  }
}

// Returns the cycle that a flash ends in.
fn cycle_of(flash: Flash, cycles: [Cycle]) -> Size {
  require not cycles.is_empty()
  claim ends_in(flash, cycles, result)

  cycles[1..].partition_point(cycle => cycle.start < flash.end)
}

// Returns none unless the flashes run through the pattern at least twice.
pub fn survey(
  flashes: [Flash],
  duration: Time,
  pattern: Rhythm,
  order: Order,
  gaps: Gaps = Gaps(),
) -> Survey? {
  claim if result is some(found) {
    accounts_for(found, flashes, order.tolerance.timing)
      and are_sighted(found.sightings, found.slots, flashes, duration, gaps, order.tolerance.timing)
      and are_unbroken(found.cycles, found.pattern.size, flashes, gaps)
  }

  gauge = Gauge(pattern, order)
  runs = gauge.sure_runs(flashes)
  if runs.size < 2 or duration / period(pattern) * pattern.size > max_slots { return none }

  grid = best_grid(flashes, runs, gauge, order, gaps, duration)
  sightings = grid.sightings(grid.pieces, flashes, duration, gaps)
  cycles = grid.classified_cycles(sightings, flashes, gaps)
  Grid { slots, pieces, oddities, .. } = take grid
  Survey { pattern, cycles, slots, sightings, pieces, oddities }
}

// Allowing for waves is slow and forgiving, so it's only done if the listed light seems odd without
// it. That may just be because it drifted while it was partly hidden.
fn best_grid(
  flashes: [Flash],
  runs: [Size],
  gauge: Gauge,
  order: Order,
  gaps: Gaps,
  duration: Time,
) -> Grid {
  strict = Grid(flashes, runs, gauge, order, gaps, duration, allowing: :gaps)
  if strict.oddities == 0 or not gauge.is_listed { return strict }

  _ = take strict  // A day's grid takes a good part of a connection's memory.
  Grid(flashes, runs, gauge, order, gaps, duration, allowing: :gaps_and_waves)
}

// How far one of this light's cycles may differ from its period, judging by the runs. Even if
// they all agree, together they may have been measured a sample off.
fn wander(flashes: [Flash], runs: [Size], pattern: Rhythm, sample_time: Length) -> Int {
  length = period(pattern)
  total = runs.sum(run => (flashes[run + pattern.size].start - flashes[run].start - length).abs())
  (2 * (total + sample_time)).ceil_div(runs.size)
}

// What may have kept the flashes between two runs from being runs themselves, if they're still to
// fix their own timing.
type Hindrance = gaps | gaps_and_waves

type Grid {
  gauge: Gauge,
  wander: Int,
  tracer: Tracer?,
  mender: Mender?,
  slots: List<Slot> = [],
  cycles: List<Cycle> = [],  // each is :hidden until it's blamed for something
  pieces: List<Piece?> = [],
  oddities: Size = 0,
}

// Covers the recording with cycles, and matches each flash with a slot.
fn Grid.new(
  flashes: [Flash],
  runs: [Size],
  gauge: Gauge,
  order: Order,
  gaps: Gaps,
  duration: Time,
  allowing: Hindrance,
) -> Grid {
  claim result.pieces.size == flashes.size and pieces_are_in_order(result.pieces)
  claim are_placed(result.pieces, result.slots, flashes, gauge.timing)
  claim strays_are_blamed(result.pieces, result.cycles, flashes)

  light_wander = wander(flashes, runs, gauge.pattern, order.sample_time())
  var grid = Grid {
    gauge,
    wander: light_wander,

    // Tracing is slow, so it's only for the listed number of flashes.
    tracer: if gauge.pattern.size == order.listed.size {
      Tracer(gauge.reference, order.tolerance)
    } else {
      none
    },
    mender: match allowing {
      :gaps => none
      :gaps_and_waves => Mender(gauge.pattern, gauge.reference, order.tolerance, light_wander)
    },
  }

  grid.lay_out(flashes, runs, gaps, duration)
  grid.pieces = grid.match_slots(flashes)
  grid
}

fn Grid.begin_cycle(edit self, start: Int) {
  @cycles.push(Cycle { start: max(start, 0), kind: :hidden })
}

fn Grid.blame(edit self, cycle: Size) {
  @cycles[cycle].kind = :irregular
  @oddities += 1
}

// Returns the beats of these flashes with the missing ones put back, if that can be done.
//
// The tracer goes first, since it's exact: it takes each flash as whole, and leaves it where it was
// measured. But it gives up on anything that a gap doesn't explain. The mender allows for waves
// too, so it can only estimate when each flash began.
fn Grid.restore(self, flashes: [Flash], gaps: Gaps, ends: Ends) -> List<Beat>? {
  (try @tracer).restore(flashes, gaps, ends, @gauge.pattern)
    else (try @mender).restore(flashes, gaps, ends)
}

// Covers the whole recording with cycles.
fn Grid.lay_out(edit self, flashes: [Flash], runs: [Size], gaps: Gaps, duration: Time) {
  before = @restore(flashes[..=runs[0]], gaps, Ends { last: true })
  @lay_out_before(flashes, runs[0], before else @gauge.ended_with(flashes, runs[0]))
  @lay_out_runs(flashes, runs, gaps)
  closing = runs[runs.size - 1] + @gauge.pattern.size
  after = @restore(flashes[closing..], gaps, Ends { first: true })
  @lay_out_after(flashes, closing, after else @gauge.begun_with(flashes, closing), duration)
}

// Covers the recording with cycles up to flash number `first`. The last of them are `nearest`.
fn Grid.lay_out_before(edit self, flashes: [Flash], first: Size, nearest: [Beat]) {
  if flashes[first].start == 0 { return }

  length = period(@gauge.pattern)
  nearest_start = flashes[first].start - period(nearest)
  var time = nearest_start, earlier = List<Int>()
  while time > 0 {
    time = @in_step(flashes, time - length)
    earlier.push(time)
  }

  for _, start in reverse earlier { @add_cycle(@gauge.pattern, start, length) }
  @add_cycles(nearest, nearest_start)
}

// Covers the recording with cycles from the first run to the end of the last.
fn Grid.lay_out_runs(edit self, flashes: [Flash], runs: [Size], gaps: Gaps) {
  var closing = runs[0]
  for run in runs {
    time = flashes[closing].start
    if @restore(flashes[closing..=run], gaps, Ends { first: true, last: true }) is some(beats) {
      @add_cycles(beats, time)
    } else if flashes[run].start > time {
      @fill_stretch(time, flashes[run].start - time)
    }

    @begin_cycle(flashes[run].start)
    for flash in flashes[run..run + @gauge.pattern.size] {
      @slots.push(Slot { start: flash.start, end: flash.end })
    }

    closing = run + @gauge.pattern.size
  }
}

// Covers the recording with cycles from flash number `first` on. The first of them are `nearest`.
fn Grid.lay_out_after(edit self, flashes: [Flash], first: Size, nearest: [Beat], duration: Time) {
  @add_cycles(nearest, flashes[first].start)

  length = period(@gauge.pattern)
  var time = @in_step(flashes, flashes[first].start + period(nearest))
  while time < duration {
    @add_cycle(@gauge.pattern, time, length)
    time = @in_step(flashes, time + length)
  }
}

// Returns when a cycle began that was due at `start`. A wave only takes light away, so a flash that
// sticks out of its slot shows which way the period's error has taken the timing.
fn Grid.in_step(self, flashes: [Flash], start: Int) -> Int {
  reach = leeway.around_slot(@gauge.timing)
  near = within(flashes, start - reach, start + period(@gauge.pattern) + reach)
  var early = 0, late = 0, due = start, before = @gauge.pattern[@gauge.pattern.size - 1].eclipse
  for beat in @gauge.pattern {
    for flash in within(near, due - reach, due + beat.flash + reach) {
      // Light past the middle of an eclipse is a piece of the flash on its other side.
      if flash.end < due - before / 2 or flash.start > due + beat.flash + beat.eclipse / 2 {
        continue
      }

      early = max(early, due - flash.start)
      late = max(late, flash.end - due - beat.flash)
    }

    due += beat.flash + beat.eclipse
    before = beat.eclipse
  }

  // One cycle's slots must stay clear of the next one's.
  limit = min(@gauge.timing, @gauge.pattern[@gauge.pattern.size - 1].eclipse / 2)
  start + (late - early).clamp(-limit, limit)
}

// Returns the flashes that lie wholly between the two times.
fn within(flashes: [Flash], from: Int, to: Int) -> [Flash] {
  rest = flashes[flashes.partition_point(flash => flash.start < from)..]
  rest[..rest.partition_point(flash => flash.end <= to)]
}

// Divides the time between two runs into cycles.
fn Grid.fill_stretch(edit self, start: Int, stretch: Int) {
  length = period(@gauge.pattern)
  count = max((stretch + length / 2) / length, 1)
  for at in 0..count {
    @add_cycle(@gauge.pattern, start + at * stretch / count, stretch / count)
  }

  // A light keeps time behind a wave, so the stretch should be a whole number of cycles.
  allowed = leeway.behind_wave(count, @wander, @gauge.timing)
  if (stretch - count * length).abs() > allowed { @blame(@cycles.size - count) }
}

// Adds whole cycles of these beats, at their own lengths.
fn Grid.add_cycles(edit self, beats: [Beat], start: Int) {
  var time = start
  for cycle in beats.chunks(@gauge.pattern.size) {
    @add_cycle(cycle, time, period(cycle))
    time += period(cycle)
  }
}

// Adds a slot for each beat, stretched or squeezed so that they last `length`.
fn Grid.add_cycle(edit self, beats: [Beat], start: Int, length: Int) {
  @begin_cycle(start)
  natural = period(beats)
  var offset = 0
  for beat in beats {
    @slots.push(Slot {
      start: start + offset * length / natural,
      end: start + (offset + beat.flash) * length / natural,
    })

    offset += beat.flash + beat.eclipse
  }
}

// Matches each flash with the slot that fits it best. A wave may leave several pieces in one slot.
fn Grid.match_slots(edit self, flashes: [Flash]) -> List<Piece?> {
  claim result.size == flashes.size and pieces_are_in_order(result)
  claim are_placed(result, @slots, flashes, @gauge.timing)
  claim strays_are_blamed(result, @cycles, flashes)

  var pieces = List<Piece?>(), at: Size = 0, first_start: Time = max_time
  for number, flash in flashes {
    invariant pieces.size == number and pieces_are_in_order(pieces)
    invariant every earlier, placed in pieces {
      if placed is some(piece) {
        piece.slot < at or (piece.slot == at and first_start <= flashes[earlier].start)
      }
    }

    while @slots.get(at + 1) is some(next) and next.overhang(flash) <= @slots[at].overhang(flash) {
      at += 1
      first_start = max_time
    }

    slot = @slots[at]
    lit_from = min(first_start, flash.start)
    expected = max(slot.end - slot.start, @gauge.reference[at % @gauge.reference.size].flash)
    is_too_long = flash.end - lit_from > expected + @gauge.timing
    if is_too_long or slot.overhang(flash) > leeway.around_slot(@gauge.timing) {
      @blame(cycle_of(flash, @cycles))
      pieces.push(none)
    } else {
      first_start = lit_from
      pieces.push(Piece { slot: at, lit: flash.end - lit_from })
    }
  }

  pieces
}

// Returns what was seen in each slot.
fn Grid.sightings(
  self,
  pieces: [Piece?],
  flashes: [Flash],
  duration: Time,
  gaps: Gaps,
) -> List<Sighting> {
  proved require pieces_are_in_order(pieces)
  proved require are_placed(pieces, @slots, flashes, @gauge.timing)
  claim are_in_order(result)
  claim are_sighted(result, @slots, flashes, duration, gaps, @gauge.timing)

  margin = leeway.near_end(@gauge.timing)
  reach = leeway.near_gap(@gauge.timing)
  var sightings: List<Sighting> = @slots.map(slot => {
    is_recorded = slot.start >= 0 and slot.end <= duration
    if is_recorded and gaps.overlap(slot.start - reach, slot.end + reach) { return :lost }
    if slot.start < margin or slot.end > duration - margin { :out_of_view } else { :missed }
  })

  for number, placed in pieces {
    invariant every at, sighting in sightings {
      if sighting is :whole(flash) {
        flash < number and pieces[flash] is some(piece) and piece.slot == at
      }
    }

    piece = placed else continue
    slot = @slots[piece.slot]
    if flashes[number].length() >= slot.end - slot.start - @gauge.timing {
      sightings[piece.slot] = :whole(number)
    }
  }

  sightings
}

// Returns the cycles, with a kind for each of those that weren't blamed.
fn Grid.classified_cycles(
  self,
  sightings: [Sighting],
  flashes: [Flash],
  gaps: Gaps,
) -> List<Cycle> {
  proved require are_in_order(sightings)
  claim share_no_flash(result, @gauge.pattern.size)
    and are_unbroken(result, @gauge.pattern.size, flashes, gaps)
  claim result.size == @cycles.size and every at, cycle in result {
    cycle.start == @cycles[at].start
      and (cycle.kind is :irregular) == (@cycles[at].kind is :irregular)
  }

  var cycles = List<Cycle>()
  for number, cycle in @cycles {
    invariant every earlier in cycles {
      if earlier.kind is :complete(first) {
        every at in number * @gauge.pattern.size..sightings.size {
          if sightings[at] is :whole(flash) { first + @gauge.pattern.size <= flash }
        }
      }
    }

    // What was seen in the cycle's own slots, and in the one that closes it.
    seen = sightings[number * @gauge.pattern.size..].first_items(@gauge.pattern.size + 1)
    kind: CycleKind = if cycle.kind is :irregular {
      :irregular
    } else if seen.size <= @gauge.pattern.size or seen.has(:out_of_view) {
      :cut_short
    } else {
      kind_in_view(seen, flashes, gaps)
    }

    cycles.push(Cycle { start: cycle.start, kind })
  }

  cycles
}

fn kind_in_view(seen: [Sighting], flashes: [Flash], gaps: Gaps) -> CycleKind {
  claim if result is :complete(first) {
    is_unbroken(first, seen.size - 1, flashes, gaps)
      and every at, sighting in seen { sighting is :whole(flash) and flash == first + at }
  }

  claim result is not :irregular

  :whole(first) = seen[0] else return :hidden
  for at, sighting in seen {
    if sighting != :whole(first + at) { return :hidden }
  }

  is_broken = gaps.overlap(flashes[first].start, flashes[first + seen.size - 1].end)
  if is_broken { :interrupted(first) } else { :complete(first) }
}
