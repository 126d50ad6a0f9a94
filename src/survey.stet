// Cuts a recording into the cycles of a given pattern, and says what was seen of each.
import ./detector { Flash, Time }
import ./gaps { Gaps, are_clear_of }
import ./gauge { Gauge }
import ./grid { Cycle, CycleKind, Grid, Piece, are_placed, pieces_are_in_order, strays_are_blamed }
import ./leeway
import ./order { Order }
import ./rhythm { Length, Rhythm, period }
import ./timetable { Slot }

// A pattern that expects more flashes than this is nearly all missing from any recording.
const max_slots = 100_000

pub type Sighting =
  | whole(flash: Size)
  | missed       // no light, or clearly less than a whole flash
  | lost         // not seen whole, but due in a gap or too near one to tell
  | out_of_view  // too near the start or the end of the recording to tell

pub type Survey {
  pub readonly pattern: Rhythm,
  pub readonly cycles: List<Cycle>,
  pub readonly slots: List<Slot>,          // one for each flash of the pattern, cycle after cycle
  pub readonly sightings: List<Sighting>,  // one for each slot
  pub readonly pieces: List<Piece?>,       // one for each flash, which is none if it fits no slot
  pub readonly oddities: Size,             // flashes that fit no slot, and breaks in the timing
}
  claim share_no_flash(@cycles, @pattern.size)

// Whether this flash shares its slot with another piece.
pub fn Survey.is_split(self, number: Size) -> Bool {
  slot = @pieces[number]?.slot else return false
  [number - 1, number + 1].any(
    other => @pieces.get(other) is some(some(piece)) and piece.slot == slot
  )
}

// Whether each complete cycle begins after the `size` flashes of every complete one before it.
pub spec fn share_no_flash(cycles: [Cycle], size: Int) -> Bool {
  every at in 0..cycles.size {
    if cycles[at].kind is :complete(first) {
      every before in 0..at {
        if cycles[before].kind is :complete(earlier) { earlier + size <= first }
      }
    }
  }
}

// Whether each flash is a piece of a slot, or else makes the cycle that it ends in irregular.
pub spec fn accounts_for(found: Survey, flashes: [Flash], timing: Int) -> Bool {
  are_placed(found.pieces, found.slots, flashes, timing)
    and found.pieces.size == flashes.size
    and strays_are_blamed(found.pieces, found.cycles, flashes)
}

// Whether each slot that's called whole really has a flash, none that's in view is let off, and
// none that's near a gap is a miss.
pub spec fn are_sighted(
  sightings: [Sighting],
  slots: [Slot],
  flashes: [Flash],
  duration: Int,
  gaps: Gaps,
  timing: Int,
) -> Bool {
  sightings.size == slots.size and every at in 0..slots.size {
    match sightings[at] {
      :whole(_) => is_filled(slots[at], flashes, timing)
      :missed => not is_near_gap(slots[at], gaps, timing)
      :lost => is_near_gap(slots[at], gaps, timing)
      :out_of_view => not is_in_view(slots[at], duration, timing)
    }
  }
}

// Whether some flash is where the slot expects one, and is nearly as long.
pub spec fn is_filled(slot: Slot, flashes: [Flash], timing: Int) -> Bool {
  any flash in flashes {
    slot.start - 2 * timing <= flash.start
      and flash.end <= slot.end + 2 * timing
      and flash.end - flash.start >= slot.end - slot.start - timing
  }
}

pub spec fn is_in_view(slot: Slot, duration: Int, timing: Int) -> Bool {
  slot.start >= 1000 + timing and slot.end <= duration - 1000 - timing
}

pub spec fn is_near_gap(slot: Slot, gaps: Gaps, timing: Int) -> Bool {
  not are_clear_of(gaps, slot.start - 200 - timing, slot.end + 200 + timing)
}

// Whether no sample was lost from the first flash of any complete cycle to the one that closes it.
pub spec fn are_unbroken(cycles: [Cycle], size: Int, flashes: [Flash], gaps: Gaps) -> Bool {
  every cycle in cycles {
    if cycle.kind is :complete(first) { is_unbroken(first, size, flashes, gaps) }
  }
}

pub spec fn is_unbroken(first: Int, size: Int, flashes: [Flash], gaps: Gaps) -> Bool {
  flashes.get(first) is some(opening)
    and flashes.get(first + size) is some(closing)
    and are_clear_of(gaps, opening.start, closing.end)
}

// Whether a later slot always has a later flash.
spec fn are_in_order(sightings: [Sighting]) -> Bool {
  every at in 0..sightings.size {
    if sightings[at] is :whole(flash) {
      every before in 0..at {
        if sightings[before] is :whole(earlier) { earlier < flash }
      }
    }
  }
}

// Returns none unless the flashes run through the pattern at least twice.
pub fn survey(
  flashes: [Flash],
  duration: Time,
  pattern: Rhythm,
  order: Order,
  gaps: Gaps = Gaps(),
) -> Survey? {
  claim if result is some(found) {
    accounts_for(found, flashes, order.tolerance.timing)
      and are_sighted(found.sightings, found.slots, flashes, duration, gaps, order.tolerance.timing)
      and are_unbroken(found.cycles, found.pattern.size, flashes, gaps)
  }

  gauge = Gauge(pattern, order)
  runs = gauge.sure_runs(flashes)
  if runs.size < 2 or duration / period(pattern) * pattern.size > max_slots { return none }

  grid = best_grid(flashes, runs, gauge, order, gaps, duration)
  sightings = in_slots(grid.slots, grid.pieces, flashes, duration, gaps, gauge.timing)
  cycles = classify(grid.cycles, pattern.size, sightings, flashes, gaps)
  Survey {
    pattern,
    cycles,
    slots: grid.slots,
    sightings,
    pieces: grid.pieces,
    oddities: grid.oddities,
  }
}

// Allowing for waves is slow and forgiving, so it's only done if the listed light seems odd without
// it. That may just be because it drifted while it was partly hidden.
fn best_grid(
  flashes: [Flash],
  runs: [Size],
  gauge: Gauge,
  order: Order,
  gaps: Gaps,
  duration: Time,
) -> Grid {
  strict = Grid(flashes, runs, gauge, order, gaps, duration, allowing: :gaps)
  if strict.oddities == 0 or not gauge.is_listed { return strict }

  _ = take strict  // A day's grid takes a good part of a connection's memory.
  Grid(flashes, runs, gauge, order, gaps, duration, allowing: :gaps_and_waves)
}

// Returns what was seen in each slot.
fn in_slots(
  slots: [Slot],
  pieces: [Piece?],
  flashes: [Flash],
  duration: Time,
  gaps: Gaps,
  timing: Length,
) -> List<Sighting> {
  proved require pieces_are_in_order(pieces)
  proved require are_placed(pieces, slots, flashes, timing)
  claim are_in_order(result)
  claim are_sighted(result, slots, flashes, duration, gaps, timing)

  margin = leeway.near_end(timing)
  reach = leeway.near_gap(timing)
  var sightings: List<Sighting> = slots.map(slot => {
    is_recorded = slot.start >= 0 and slot.end <= duration
    if is_recorded and gaps.overlap(slot.start - reach, slot.end + reach) { return :lost }
    if slot.start < margin or slot.end > duration - margin { :out_of_view } else { :missed }
  })

  for number, placed in pieces {
    invariant every at, sighting in sightings {
      if sighting is :whole(flash) {
        flash < number and pieces[flash] is some(piece) and piece.slot == at
      }
    }

    piece = placed else continue
    slot = slots[piece.slot]
    if flashes[number].length() >= slot.end - slot.start - timing {
      sightings[piece.slot] = :whole(number)
    }
  }

  sightings
}

// Returns the cycles, with a kind for each of those that weren't blamed. Each has `size` slots.
fn classify(
  laid_out: [Cycle],
  size: Size,
  sightings: [Sighting],
  flashes: [Flash],
  gaps: Gaps,
) -> List<Cycle> {
  proved require are_in_order(sightings)
  claim share_no_flash(result, size) and are_unbroken(result, size, flashes, gaps)
  claim result.size == laid_out.size and every at, cycle in result {
    cycle.start == laid_out[at].start
      and (cycle.kind is :irregular) == (laid_out[at].kind is :irregular)
  }

  var cycles = List<Cycle>()
  for number, cycle in laid_out {
    invariant every earlier in cycles {
      if earlier.kind is :complete(first) {
        every at in number * size..sightings.size {
          if sightings[at] is :whole(flash) { first + size <= flash }
        }
      }
    }

    // What was seen in the cycle's own slots, and in the one that closes it.
    seen = sightings[number * size..].first_items(size + 1)
    kind: CycleKind = if cycle.kind is :irregular {
      :irregular
    } else if seen.size <= size or seen.has(:out_of_view) {
      :cut_short
    } else {
      kind_in_view(seen, flashes, gaps)
    }

    cycles.push(Cycle { start: cycle.start, kind })
  }

  cycles
}

fn kind_in_view(seen: [Sighting], flashes: [Flash], gaps: Gaps) -> CycleKind {
  claim if result is :complete(first) {
    is_unbroken(first, seen.size - 1, flashes, gaps)
      and every at, sighting in seen { sighting is :whole(flash) and flash == first + at }
  }

  claim result is not :irregular

  :whole(first) = seen[0] else return :hidden
  for at, sighting in seen {
    if sighting != :whole(first + at) { return :hidden }
  }

  is_broken = gaps.overlap(flashes[first].start, flashes[first + seen.size - 1].end)
  if is_broken { :interrupted(first) } else { :complete(first) }
}
