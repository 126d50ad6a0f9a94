// Cuts a recording into the cycles of a given pattern, and says what was seen of each.
//
// Wherever the flashes run through the whole pattern, that run is a cycle. The stretches between
// runs are divided into cycles by time, and each flash there is matched with a slot in which the
// pattern expects one. Every run fixes the timing afresh, so errors don't add up in a long
// recording.
import ./detector { Flash, Time, longest_step }
import ./rhythm { Beat, Length, Rhythm, period }

// A pattern that expects more flashes than this is nearly all missing from any recording.
const max_slots = 100_000

pub type Sighting =
  | whole(flash: Size)
  | missed       // no light, or clearly less than a whole flash
  | out_of_view  // too near the start or the end of the recording to tell

pub type CycleKind =
  | complete(first_flash: Size)  // each flash was seen whole, and so was the next cycle's first
  | hidden                       // some light is missing, and nothing else is wrong
  | irregular                    // something that no wave could cause

pub data Cycle { start: Int, kind: CycleKind }

pub type Survey {
  pub readonly pattern: Rhythm,

  // Without those that the recording cuts short, unless they're irregular.
  pub readonly cycles: List<Cycle>,

  // One for each flash of the pattern, cycle after cycle.
  pub readonly sightings: List<Sighting>,

  // Flashes that the pattern has no place for, and breaks in its timing.
  pub readonly oddities: Size,
}
  claim share_no_flash(@cycles, @pattern.size)

// Whether each complete cycle begins after the `size` flashes of every complete one before it.
pub spec fn share_no_flash(cycles: [Cycle], size: Int) -> Bool {
  every at in 0..cycles.size {
    if cycles[at].kind is :complete(first) {
      every before in 0..at {
        if cycles[before].kind is :complete(earlier) { earlier + size <= first }
      }
    }
  }
}

// Whether a later slot always has a later flash.
spec fn are_in_order(sightings: [Sighting]) -> Bool {
  every at in 0..sightings.size {
    if sightings[at] is :whole(flash) {
      every before in 0..at {
        if sightings[before] is :whole(earlier) { earlier < flash }
      }
    }
  }
}

// Returns a beat for each flash but the last, whose eclipse has no known end.
pub fn beats_of(flashes: [Flash]) -> List<Beat> {
  List.filled_by(max(flashes.size - 1, 0), at => Beat {
    flash: flashes[at].length(),
    eclipse: flashes[at + 1].start - flashes[at].end,
  })
}

// Returns where the beats run through the whole pattern. The runs don't overlap.
pub fn find_runs(beats: [Beat], pattern: Rhythm, slack: Length) -> List<Size> {
  var runs = List<Size>(), at: Size = 0
  while at + pattern.size <= beats.size {
    if starts_with(beats[at..], pattern, slack) {
      runs.push(at)
      at += pattern.size
    } else {
      at += 1
    }
  }

  runs
}

fn starts_with(beats: [Beat], pattern: Rhythm, slack: Length) -> Bool {
  for at, beat in pattern {
    if not beats[at].is_like(beat, slack) { return false }
  }

  true
}

// Returns none unless the flashes run through the pattern at least twice.
pub fn survey(flashes: [Flash], duration: Time, pattern: Rhythm, slack: Length) -> Survey? {
  runs = find_runs(beats_of(flashes), pattern, slack)
  if runs.size < 2 or duration / period(pattern) * pattern.size > max_slots { return none }

  var grid = Grid { pattern, slack, wander: wander(flashes, runs, pattern) }
  grid.lay_out(flashes, runs, duration)
  sightings = grid.place(flashes, duration)
  Survey { pattern, cycles: grid.cycles(sightings), sightings, oddities: grid.oddities.sum() }
}

// How far one of this light's cycles may differ from its period, judging by the runs.
fn wander(flashes: [Flash], runs: [Size], pattern: Rhythm) -> Int {
  length = period(pattern)
  total = runs.sum(run => (flashes[run + pattern.size].start - flashes[run].start - length).abs())
  (2 * total).ceil_div(runs.size)
}

// When a flash is expected.
type Slot { start: Int, end: Int }

// How far the flash sticks out of the slot, at whichever end is worse.
fn Slot.overhang(self, flash: Flash) -> Int { max(@start - flash.start, flash.end - @end) }

type Grid {
  pattern: Rhythm,
  slack: Length,
  wander: Int,
  slots: List<Slot> = [],     // one for each flash of the pattern, cycle after cycle
  oddities: List<Size> = [],  // a count for each cycle
}

// Covers the whole recording with cycles.
fn Grid.lay_out(edit self, flashes: [Flash], runs: [Size], duration: Time) {
  length = period(@pattern)
  var time: Int = flashes[runs[0]].start
  for back in reverse 1..=time.ceil_div(length) { @add_cycle(time - back * length, length) }

  for run in runs {
    if flashes[run].start > time { @fill_stretch(time, flashes[run].start - time) }
    for flash in flashes[run..run + @pattern.size] {
      @slots.push(Slot { start: flash.start, end: flash.end })
    }

    @oddities.push(0)
    time = flashes[run + @pattern.size].start
  }

  for ahead in 0..(duration - time).ceil_div(length) { @add_cycle(time + ahead * length, length) }
}

// Divides the time between two runs into cycles.
fn Grid.fill_stretch(edit self, start: Int, stretch: Int) {
  length = period(@pattern)
  count = max((stretch + length / 2) / length, 1)
  for at in 0..count { @add_cycle(start + at * stretch / count, stretch / count) }

  // A light keeps time behind a wave, so the stretch should be a whole number of cycles. Its ends
  // are flashes that a wave may have grazed.
  allowed = count * @wander + 3 * @slack / 2
  if (stretch - count * length).abs() > allowed { @oddities[@oddities.size - count] += 1 }
}

// Adds the pattern's slots, stretched or squeezed to last `length`.
fn Grid.add_cycle(edit self, start: Int, length: Int) {
  natural = period(@pattern)
  var offset = 0
  for beat in @pattern {
    @slots.push(Slot {
      start: start + offset * length / natural,
      end: start + (offset + beat.flash) * length / natural,
    })

    offset += beat.flash + beat.eclipse
  }

  @oddities.push(0)
}

// Matches each flash with the slot that fits it best, and returns what was seen in each slot. A
// wave may leave several pieces in one.
fn Grid.place(edit self, flashes: [Flash], duration: Time) -> List<Sighting> {
  claim are_in_order(result)

  margin = @slack + longest_step
  var sightings: List<Sighting> = @slots.map(slot => {
    if slot.start < margin or slot.end > duration - margin { :out_of_view } else { :missed }
  })

  var at: Size = 0, first_piece: Time? = none
  for number, flash in flashes {
    invariant every slot, sighting in sightings {
      if sighting is :whole(seen) { slot <= at and seen < number }
    }

    while @slots.get(at + 1) is some(next) and next.overhang(flash) <= @slots[at].overhang(flash) {
      at += 1
      first_piece = none
    }

    slot = @slots[at]
    lit_from = first_piece else flash.start
    is_too_long = flash.end - lit_from > slot.end - slot.start + @slack

    // The slot was timed from another flash, which may itself be out by the slack.
    if is_too_long or slot.overhang(flash) > 2 * @slack {
      is_in_eclipse_before = at > 0 and flash.end <= slot.start
      @oddities[(if is_in_eclipse_before { at - 1 } else { at }) / @pattern.size] += 1
      continue
    }

    first_piece = lit_from
    if flash.length() >= slot.end - slot.start - @slack { sightings[at] = :whole(number) }
  }

  sightings
}

fn Grid.cycles(self, sightings: [Sighting]) -> List<Cycle> {
  proved require are_in_order(sightings)
  claim share_no_flash(result, @pattern.size)

  var cycles = List<Cycle>()
  for number, oddities in @oddities {
    invariant every cycle in cycles {
      if cycle.kind is :complete(first) {
        every at in number * @pattern.size..sightings.size {
          if sightings[at] is :whole(flash) { first + @pattern.size <= flash }
        }
      }
    }

    // What was seen in the cycle's own slots, and in the one that closes it.
    seen = sightings[number * @pattern.size..].first_items(@pattern.size + 1)
    start = max(@slots[number * @pattern.size].start, 0)
    if oddities > 0 {
      cycles.push(Cycle { start, kind: :irregular })
    } else if seen.size > @pattern.size and not seen.has(:out_of_view) {
      cycles.push(Cycle { start, kind: complete_or_hidden(seen) })
    }
  }

  cycles
}

fn complete_or_hidden(seen: [Sighting]) -> CycleKind {
  claim if result is :complete(first) {
    every at, sighting in seen { sighting is :whole(flash) and flash == first + at }
  }

  :whole(first) = seen[0] else return :hidden
  for at, sighting in seen {
    if sighting != :whole(first + at) { return :hidden }
  }

  :complete(first)
}
