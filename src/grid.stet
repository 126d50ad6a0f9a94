// Lays out where a pattern expects each flash of a recording, and matches the flashes with those
// slots.
//
// Wherever the flashes run through the whole pattern, that run is a cycle. The stretches between
// runs are divided into cycles by time. Every run fixes the timing afresh, and so do the flashes
// before the first run and after the last, so errors don't add up in a long recording. Where only
// gaps keep the flashes from being runs, each of them fixes the timing too, since a gap may last
// for hours. In a grid that allows for waves, so does whatever they left of each flash.
part specs/grid

import ./detector { Flash, Time }
import ./gaps { Gaps }
import ./gauge { Gauge }
import ./leeway
import ./mender { Mender }
import ./order { Order }
import ./rhythm { Beat, Length, Rhythm, max_time, period }
import ./timetable { Ends, Slot }
import ./tracer { Tracer }

pub type CycleKind =
  | complete(first_flash: Size)     // each flash was seen whole, and so was the next cycle's first
  | interrupted(first_flash: Size)  // the same, but with a gap between two of them
  | hidden                          // some light is missing, and nothing else is wrong
  | irregular                       // something that no wave could cause
  | cut_short                       // partly out of view, and not irregular

// A cycle lasts until the next one starts.
pub data Cycle { start: Int, kind: CycleKind }

// A flash that may be all or part of what a slot expects. `lit` is the time to its end from the
// start of the slot's first piece.
pub data Piece { slot: Size, lit: Int }

// What a grid allows for when it follows the light from one run to the next.
pub type Hindrance = gaps | gaps_and_waves

pub type Grid {
  gauge: Gauge,
  wander: Int,
  tracer: Tracer?,
  mender: Mender?,
  pub readonly slots: List<Slot> = [],
  pub readonly cycles: List<Cycle> = [],  // each is :hidden until it's blamed for something
  pub readonly pieces: List<Piece?> = [],
  pub readonly oddities: Size = 0,
}

// Covers the recording with cycles, and matches each flash with a slot.
pub fn Grid.new(
  flashes: [Flash],
  runs: [Size],
  gauge: Gauge,
  order: Order,
  gaps: Gaps,
  duration: Time,
  allowing: Hindrance,
) -> Grid {
  claim result.pieces.size == flashes.size and pieces_are_in_order(result.pieces)
  claim are_placed(result.pieces, result.slots, flashes, gauge.timing)
  claim strays_are_blamed(result.pieces, result.cycles, flashes)

  light_wander = wander(flashes, runs, gauge.pattern, order.sample_time())
  var grid = Grid {
    gauge,
    wander: light_wander,

    // Tracing is slow, so it's only for the listed number of flashes.
    tracer: if gauge.pattern.size == order.listed.size {
      Tracer(gauge.reference, order.tolerance)
    } else {
      none
    },
    mender: match allowing {
      :gaps => none
      :gaps_and_waves => Mender(gauge.pattern, gauge.reference, order.tolerance, light_wander)
    },
  }

  grid.lay_out(flashes, runs, gaps, duration)
  grid.pieces = grid.match_slots(flashes)
  grid
}

// How far one of this light's cycles may differ from its period, judging by the runs. Even if
// they all agree, together they may have been measured a sample off.
fn wander(flashes: [Flash], runs: [Size], pattern: Rhythm, sample_time: Length) -> Int {
  length = period(pattern)
  total = runs.sum(run => (flashes[run + pattern.size].start - flashes[run].start - length).abs())
  (2 * (total + sample_time)).ceil_div(runs.size)
}

// Covers the whole recording with cycles.
fn Grid.lay_out(edit self, flashes: [Flash], runs: [Size], gaps: Gaps, duration: Time) {
  before = @restore(flashes[..=runs[0]], gaps, Ends { last: true })
  @lay_out_before(flashes, runs[0], before else @gauge.ended_with(flashes, runs[0]))
  @lay_out_runs(flashes, runs, gaps)
  closing = runs[runs.size - 1] + @gauge.pattern.size
  after = @restore(flashes[closing..], gaps, Ends { first: true })
  @lay_out_after(flashes, closing, after else @gauge.begun_with(flashes, closing), duration)
}

// Returns the beats of these flashes with the missing ones put back, if that can be done.
//
// The tracer goes first, since it's exact: it takes each flash as whole, and leaves it where it was
// measured. But it gives up on anything that a gap doesn't explain. The mender allows for waves
// too, so it can only estimate when each flash began.
fn Grid.restore(self, flashes: [Flash], gaps: Gaps, ends: Ends) -> List<Beat>? {
  (try @tracer).restore(flashes, gaps, ends, @gauge.pattern)
    else (try @mender).restore(flashes, gaps, ends)
}

// Covers the recording with cycles up to flash number `first`. The last of them are `nearest`.
fn Grid.lay_out_before(edit self, flashes: [Flash], first: Size, nearest: [Beat]) {
  if flashes[first].start == 0 { return }

  length = period(@gauge.pattern)
  nearest_start = flashes[first].start - period(nearest)
  var time = nearest_start, earlier = List<Int>()
  while time > 0 {
    time = @in_step(flashes, time - length)
    earlier.push(time)
  }

  for _, start in reverse earlier { @add_cycle(@gauge.pattern, start, length) }
  @add_cycles(nearest, nearest_start)
}

// Covers the recording with cycles from the first run to the end of the last.
fn Grid.lay_out_runs(edit self, flashes: [Flash], runs: [Size], gaps: Gaps) {
  var closing = runs[0]
  for run in runs {
    time = flashes[closing].start
    if @restore(flashes[closing..=run], gaps, Ends { first: true, last: true }) is some(beats) {
      @add_cycles(beats, time)
    } else if flashes[run].start > time {
      @fill_stretch(time, flashes[run].start - time)
    }

    @begin_cycle(flashes[run].start)
    for flash in flashes[run..run + @gauge.pattern.size] {
      @slots.push(Slot { start: flash.start, end: flash.end })
    }

    closing = run + @gauge.pattern.size
  }
}

// Covers the recording with cycles from flash number `first` on. The first of them are `nearest`.
fn Grid.lay_out_after(edit self, flashes: [Flash], first: Size, nearest: [Beat], duration: Time) {
  @add_cycles(nearest, flashes[first].start)

  length = period(@gauge.pattern)
  var time = @in_step(flashes, flashes[first].start + period(nearest))
  while time < duration {
    @add_cycle(@gauge.pattern, time, length)
    time = @in_step(flashes, time + length)
  }
}

// Returns when a cycle began that was due at `start`. A wave only takes light away, so a flash that
// sticks out of its slot shows which way the period's error has taken the timing.
fn Grid.in_step(self, flashes: [Flash], start: Int) -> Int {
  reach = leeway.around_slot(@gauge.timing)
  near = within(flashes, start - reach, start + period(@gauge.pattern) + reach)
  var early = 0, late = 0, due = start, before = @gauge.pattern[@gauge.pattern.size - 1].eclipse
  for beat in @gauge.pattern {
    for flash in within(near, due - reach, due + beat.flash + reach) {
      // Light past the middle of an eclipse is a piece of the flash on its other side.
      if flash.end < due - before / 2 or flash.start > due + beat.flash + beat.eclipse / 2 {
        continue
      }

      early = max(early, due - flash.start)
      late = max(late, flash.end - due - beat.flash)
    }

    due += beat.flash + beat.eclipse
    before = beat.eclipse
  }

  // One cycle's slots must stay clear of the next one's.
  limit = min(@gauge.timing, @gauge.pattern[@gauge.pattern.size - 1].eclipse / 2)
  start + (late - early).clamp(-limit, limit)
}

// Returns the flashes that lie wholly between the two times.
fn within(flashes: [Flash], from: Int, to: Int) -> [Flash] {
  rest = flashes[flashes.partition_point(flash => flash.start < from)..]
  rest[..rest.partition_point(flash => flash.end <= to)]
}

// Divides the time between two runs into cycles.
fn Grid.fill_stretch(edit self, start: Int, stretch: Int) {
  length = period(@gauge.pattern)
  count = max((stretch + length / 2) / length, 1)
  for at in 0..count {
    @add_cycle(@gauge.pattern, start + at * stretch / count, stretch / count)
  }

  // A light keeps time behind a wave, so the stretch should be a whole number of cycles.
  allowed = leeway.behind_wave(count, @wander, @gauge.timing)
  if (stretch - count * length).abs() > allowed { @blame(@cycles.size - count) }
}

// Adds whole cycles of these beats, at their own lengths.
fn Grid.add_cycles(edit self, beats: [Beat], start: Int) {
  var time = start
  for cycle in beats.chunks(@gauge.pattern.size) {
    @add_cycle(cycle, time, period(cycle))
    time += period(cycle)
  }
}

// Adds a slot for each beat, stretched or squeezed so that they last `length`.
fn Grid.add_cycle(edit self, beats: [Beat], start: Int, length: Int) {
  @begin_cycle(start)
  natural = period(beats)
  var offset = 0
  for beat in beats {
    @slots.push(Slot {
      start: start + offset * length / natural,
      end: start + (offset + beat.flash) * length / natural,
    })

    offset += beat.flash + beat.eclipse
  }
}

fn Grid.begin_cycle(edit self, start: Int) {
  @cycles.push(Cycle { start: max(start, 0), kind: :hidden })
}

// Matches each flash with the slot that fits it best. A wave may leave several pieces in one slot.
fn Grid.match_slots(edit self, flashes: [Flash]) -> List<Piece?> {
  claim result.size == flashes.size and pieces_are_in_order(result)
  claim are_placed(result, @slots, flashes, @gauge.timing)
  claim strays_are_blamed(result, @cycles, flashes)

  var pieces = List<Piece?>(), at: Size = 0, first_start: Time = max_time
  for number, flash in flashes {
    invariant pieces.size == number and pieces_are_in_order(pieces)
    invariant every earlier, placed in pieces {
      if placed is some(piece) {
        piece.slot < at or (piece.slot == at and first_start <= flashes[earlier].start)
      }
    }

    while @slots.get(at + 1) is some(next) and next.overhang(flash) <= @slots[at].overhang(flash) {
      at += 1
      first_start = max_time
    }

    slot = @slots[at]
    lit_from = min(first_start, flash.start)
    expected = max(slot.end - slot.start, @gauge.reference[at % @gauge.reference.size].flash)
    is_too_long = flash.end - lit_from > expected + @gauge.timing
    if is_too_long or slot.overhang(flash) > leeway.around_slot(@gauge.timing) {
      @blame(cycle_of(flash, @cycles))
      pieces.push(none)
    } else {
      first_start = lit_from
      pieces.push(Piece { slot: at, lit: flash.end - lit_from })
    }
  }

  pieces
}

// Returns the cycle that a flash ends in.
fn cycle_of(flash: Flash, cycles: [Cycle]) -> Size {
  require not cycles.is_empty()
  claim ends_in(flash, cycles, result)

  cycles[1..].partition_point(cycle => cycle.start < flash.end)
}

fn Grid.blame(edit self, cycle: Size) {
  @cycles[cycle].kind = :irregular
  @oddities += 1
}
