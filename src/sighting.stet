// Says what was seen in each slot of a grid, and so which of its cycles are complete.
part specs/sighting

import ./detector { Flash, Time }
import ./gaps { Gaps, are_clear_of }
import ./grid { Cycle, CycleKind, Piece, are_placed, pieces_are_in_order }
import ./leeway
import ./rhythm { Length }
import ./timetable { Slot }

pub type Sighting =
  | whole(flash: Size)
  | missed       // no light, or clearly less than a whole flash
  | lost         // not seen whole, but due in a gap or too near one to tell
  | out_of_view  // too near the start or the end of the recording to tell

// Returns what was seen in each slot.
pub fn in_slots(
  slots: [Slot],
  pieces: [Piece?],
  flashes: [Flash],
  duration: Time,
  gaps: Gaps,
  timing: Length,
) -> List<Sighting> {
  proved require pieces_are_in_order(pieces)
  proved require are_placed(pieces, slots, flashes, timing)
  claim are_in_order(result)
  claim are_sighted(result, slots, flashes, duration, gaps, timing)

  margin = leeway.near_end(timing)
  reach = leeway.near_gap(timing)
  var sightings: List<Sighting> = slots.map(slot => {
    is_recorded = slot.start >= 0 and slot.end <= duration
    if is_recorded and gaps.overlap(slot.start - reach, slot.end + reach) { return :lost }
    if slot.start < margin or slot.end > duration - margin { :out_of_view } else { :missed }
  })

  for number, placed in pieces {
    invariant every at, sighting in sightings {
      if sighting is :whole(flash) {
        flash < number and pieces[flash] is some(piece) and piece.slot == at
      }
    }

    piece = placed else continue
    slot = slots[piece.slot]
    if flashes[number].length() >= slot.end - slot.start - timing {
      sightings[piece.slot] = :whole(number)
    }
  }

  sightings
}

// Returns the cycles, with a kind for each of those that weren't blamed. Each has `size` slots.
pub fn classify(
  laid_out: [Cycle],
  size: Size,
  sightings: [Sighting],
  flashes: [Flash],
  gaps: Gaps,
) -> List<Cycle> {
  proved require are_in_order(sightings)
  claim share_no_flash(result, size) and are_unbroken(result, size, flashes, gaps)
  claim result.size == laid_out.size and every at, cycle in result {
    cycle.start == laid_out[at].start
      and (cycle.kind is :irregular) == (laid_out[at].kind is :irregular)
  }

  var cycles = List<Cycle>()
  for number, cycle in laid_out {
    invariant every earlier in cycles {
      if earlier.kind is :complete(first) {
        every at in number * size..sightings.size {
          if sightings[at] is :whole(flash) { first + size <= flash }
        }
      }
    }

    // What was seen in the cycle's own slots, and in the one that closes it.
    seen = sightings[number * size..].first_items(size + 1)
    kind: CycleKind = if cycle.kind is :irregular {
      :irregular
    } else if seen.size <= size or seen.has(:out_of_view) {
      :cut_short
    } else {
      kind_in_view(seen, flashes, gaps)
    }

    cycles.push(Cycle { start: cycle.start, kind })
  }

  cycles
}

fn kind_in_view(seen: [Sighting], flashes: [Flash], gaps: Gaps) -> CycleKind {
  claim if result is :complete(first) {
    is_unbroken(first, seen.size - 1, flashes, gaps)
      and every at, sighting in seen { sighting is :whole(flash) and flash == first + at }
  }

  claim result is not :irregular

  :whole(first) = seen[0] else return :hidden
  for at, sighting in seen {
    if sighting != :whole(first + at) { return :hidden }
  }

  is_broken = gaps.overlap(flashes[first].start, flashes[first + seen.size - 1].end)
  if is_broken { :interrupted(first) } else { :complete(first) }
}
