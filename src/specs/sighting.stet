// The terms that the claims about sightings and complete cycles are written in.
part of sighting

// Whether each slot that's called whole really has a flash, none that's in view is let off, and
// none that's near a gap is a miss.
pub spec fn are_sighted(
  sightings: [Sighting],
  slots: [Slot],
  flashes: [Flash],
  duration: Int,
  gaps: Gaps,
  timing: Int,
) -> Bool {
  sightings.size == slots.size and every at in 0..slots.size {
    match sightings[at] {
      :whole(_) => is_filled(slots[at], flashes, timing)
      :missed => not is_near_gap(slots[at], gaps, timing)
      :lost => is_near_gap(slots[at], gaps, timing)
      :out_of_view => not is_in_view(slots[at], duration, timing)
    }
  }
}

// Whether some flash is where the slot expects one, and is nearly as long.
pub spec fn is_filled(slot: Slot, flashes: [Flash], timing: Int) -> Bool {
  any flash in flashes {
    slot.start - 2 * timing <= flash.start
      and flash.end <= slot.end + 2 * timing
      and flash.end - flash.start >= slot.end - slot.start - timing
  }
}

pub spec fn is_in_view(slot: Slot, duration: Int, timing: Int) -> Bool {
  slot.start >= 1000 + timing and slot.end <= duration - 1000 - timing
}

pub spec fn is_near_gap(slot: Slot, gaps: Gaps, timing: Int) -> Bool {
  not are_clear_of(gaps, slot.start - 200 - timing, slot.end + 200 + timing)
}

// Whether a later slot always has a later flash.
pub spec fn are_in_order(sightings: [Sighting]) -> Bool {
  every at in 0..sightings.size {
    if sightings[at] is :whole(flash) {
      every before in 0..at {
        if sightings[before] is :whole(earlier) { earlier < flash }
      }
    }
  }
}

// Whether each complete cycle begins after the `size` flashes of every complete one before it.
pub spec fn share_no_flash(cycles: [Cycle], size: Int) -> Bool {
  every at in 0..cycles.size {
    if cycles[at].kind is :complete(first) {
      every before in 0..at {
        if cycles[before].kind is :complete(earlier) { earlier + size <= first }
      }
    }
  }
}

// Whether no sample was lost from the first flash of any complete cycle to the one that closes it.
pub spec fn are_unbroken(cycles: [Cycle], size: Int, flashes: [Flash], gaps: Gaps) -> Bool {
  every cycle in cycles {
    if cycle.kind is :complete(first) { is_unbroken(first, size, flashes, gaps) }
  }
}

pub spec fn is_unbroken(first: Int, size: Int, flashes: [Flash], gaps: Gaps) -> Bool {
  flashes.get(first) is some(opening)
    and flashes.get(first + size) is some(closing)
    and are_clear_of(gaps, opening.start, closing.end)
}
