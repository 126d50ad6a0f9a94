// The terms that the claims in verdict.stet are written in, and one claim that needs more than
// `judge` is given. None of this runs.
part of verdict

// Whether, of the times when this flash of the pattern is due, it's filled at least as often as
// it's in view, clear of gaps and not filled.
pub spec fn is_seen_half_the_time(
  flash: Int,
  found: Survey,
  flashes: [Flash],
  duration: Int,
  gaps: Gaps,
  timing: Int,
) -> Bool {
  size = found.pattern.size
  cycles = swell.turns(found.slots.size, flash, size)
  filled = cycles.count(
    cycle => found.slots.get(flash + cycle * size) is some(slot)
      and is_filled(slot, flashes, timing)
  )
  empty = cycles.count(
    cycle => found.slots.get(flash + cycle * size) is some(slot)
      and is_in_view(slot, duration, timing)
      and not is_near_gap(slot, gaps, timing)
      and not is_filled(slot, flashes, timing)
  )
  filled >= empty
}

pub spec fn has_no_outage(
  found: Survey,
  flashes: [Flash],
  duration: Int,
  gaps: Gaps,
  order: Order,
) -> Bool {
  every from in 0..found.slots.size {
    times = misses_running(from, found, flashes, duration, gaps, order.tolerance.timing)
    times < 5 or times * order.listed.sum(beat => beat.flash + beat.eclipse) < 30_000
  }
}

// For as long as the flash that's due in slot `from` is in view and not filled, in that cycle and
// the next ones, this counts the times that it's clear of gaps. A slot that's over before the first
// flash begins doesn't count.
pub spec fn misses_running(
  from: Int,
  found: Survey,
  flashes: [Flash],
  duration: Int,
  gaps: Gaps,
  timing: Int,
) -> Int {
  decreases found.slots.size - from

  slot = found.slots.get(from) else return 0
  is_unseen = flashes.first() is some(first)
    and slot.end > first.start
    and is_in_view(slot, duration, timing)
    and not is_filled(slot, flashes, timing)
  if not is_unseen { return 0 }

  later = misses_running(from + found.pattern.size, found, flashes, duration, gaps, timing)
  if is_near_gap(slot, gaps, timing) { later } else { later + 1 }
}

// Whether no three flashes in a row are missing at one interval of up to 20 s, at least three times
// and all through the recording. The interval is `step` slots, and the three end with slot `last`.
pub spec fn has_no_steady_pause(
  found: Survey,
  flashes: [Flash],
  duration: Int,
  gaps: Gaps,
  timing: Int,
) -> Bool {
  every step in 1..=20_000 / max(period(found.pattern), 1) {
    every last in 0..step {
      not (times_paused(last, step, found, flashes, duration, gaps, timing) is some(times)
        and times >= 3)
    }
  }
}

// Looks at the three slots that end with `last`, and at those every `step` slots later. Returns
// none if any of them is filled, or else how often all three are in view and clear of gaps.
pub spec fn times_paused(
  last: Int,
  step: Int,
  found: Survey,
  flashes: [Flash],
  duration: Int,
  gaps: Gaps,
  timing: Int,
) -> Int? {
  decreases found.slots.size + 2 - last

  if step < 1 or last - 2 >= found.slots.size { return 0 }
  is_seen = any at in last - 2..=last {
    found.slots.get(at) is some(slot) and is_filled(slot, flashes, timing)
  }

  if is_seen { return none }

  later = try times_paused(last + step, step, found, flashes, duration, gaps, timing)
  is_clear = every at in last - 2..=last {
    found.slots.get(at) is some(slot)
      and is_in_view(slot, duration, timing)
      and not is_near_gap(slot, gaps, timing)
  }

  if is_clear { later + 1 } else { later }
}

// A flash that's missing from every cycle is never excused, however wide the tolerances are. A
// glint can make up the count, but it takes one that's as long as a listed flash in each agreed
// cycle. `glints` has their positions in `flashes`.
pub proof fn missing_flash_is_never_excused(
  order: Order,
  flashes: [Flash],
  duration: Time,
  gaps: Gaps,
  glints: [Int],
) {
  require glints.size < order.cycles
  require lacks_a_flash(flashes, glints, order)

  claim if judge(order, flashes, duration, gaps) returns report { report.verdict is not :passed }

  if judge(order, flashes, duration, gaps) returns report {
    prove every turn in 0..order.listed.size {
      if are_honest(report.cycles, flashes, rotated(order.listed, turn), order.tolerance) {
        report.cycles.count(cycle => cycle.grade is :good(_)) <= glints.size
      }
    } by {
      glints_limit_good_cycles(report.cycles, flashes, glints, order, turn)
    }
  }
}

// Whether the light never seems to show all of its flashes, except with the help of a glint.
pub spec fn lacks_a_flash(flashes: [Flash], glints: [Int], order: Order) -> Bool {
  every first in 0..flashes.size {
    if looks_like_every_flash(flashes, first, order) {
      any glint in glints { first <= glint < first + order.listed.size }
    }
  }
}

// Whether the listed number of flashes come in one listed period, from `first` on, and each is as
// long as some listed flash.
pub spec fn looks_like_every_flash(flashes: [Flash], first: Int, order: Order) -> Bool {
  come_in_one_period(flashes, first, order.listed)
    and every at in first..first + order.listed.size {
      any beat in order.listed {
        (flashes[at].end - flashes[at].start - beat.flash).abs() <= order.tolerance.timing
      }
    }
}
