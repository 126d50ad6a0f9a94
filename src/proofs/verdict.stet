// The lemmas behind the claims in verdict.stet.
part of verdict

proof fn glints_limit_good_cycles(
  cycles: [GradedCycle],
  flashes: [Flash],
  glints: [Int],
  order: Order,
  turn: Size,
) {
  require turn < order.listed.size, lacks_a_flash(flashes, glints, order)
  require are_honest(cycles, flashes, rotated(order.listed, turn), order.tolerance)

  claim cycles.count(cycle => cycle.grade is :good(_)) <= glints.size

  prove every at in 0..cycles.size {
    if cycles[at].grade is :good(first) { looks_like_every_flash(flashes, first, order) }
  }

  each_good_cycle_takes_a_glint(cycles, order.listed.size, glints, flashes.size)
}

// Good cycles don't overlap, so those that end by `limit` each take a different glint before it.
proof fn each_good_cycle_takes_a_glint(
  cycles: [GradedCycle],
  size: Int,
  glints: [Int],
  limit: Int,
) {
  require every at in 0..cycles.size {
    if cycles[at].grade is :good(first) {
      first + size <= limit
        and (any glint in glints { first <= glint < first + size })
        and every before in 0..at {
          if cycles[before].grade is :good(earlier) { earlier + size <= first }
        }
    }
  }

  claim cycles.count(cycle => cycle.grade is :good(_)) <= glints.count(glint => glint < limit)

  if cycles.last() is some(last) {
    rest = cycles[..cycles.size - 1]
    if last.grade is :good(first) {
      each_good_cycle_takes_a_glint(rest, size, glints, first)
    } else {
      each_good_cycle_takes_a_glint(rest, size, glints, limit)
    }
  }
}

proof fn sightings_stand_for_flashes(
  found: Survey,
  flashes: [Flash],
  duration: Int,
  gaps: Gaps,
  timing: Int,
) {
  require are_sighted(found.sightings, found.slots, flashes, duration, gaps, timing)

  claim every flash in 0..found.pattern.size {
    if swell.times_missed(found.sightings, flash, found.pattern.size)
        <= swell.times_whole(found.sightings, flash, found.pattern.size) {
      is_seen_half_the_time(flash, found, flashes, duration, gaps, timing)
    }
  }
}

proof fn rows_count_every_miss(
  rows: [Size],
  from: Int,
  found: Survey,
  flashes: [Flash],
  duration: Int,
  gaps: Gaps,
  timing: Int,
) {
  require not flashes.is_empty(), rows.size == found.slots.size
  require every at in 0..rows.size { swell.is_counted(rows, at, found, flashes[0].start) }

  claim if are_sighted(found.sightings, found.slots, flashes, duration, gaps, timing) {
    misses_running(from, found, flashes, duration, gaps, timing) <= (rows.get(from) else 0)
  }

  decreases rows.size - from

  if 0 <= from < rows.size {
    next = from + found.pattern.size
    rows_count_every_miss(rows, next, found, flashes, duration, gaps, timing)
  }
}

proof fn sightings_show_every_pause(
  found: Survey,
  flashes: [Flash],
  duration: Int,
  gaps: Gaps,
  timing: Int,
) {
  claim if are_sighted(found.sightings, found.slots, flashes, duration, gaps, timing) {
    every step in 1..=20_000 {
      every last in 0..step {
        if times_paused(last, step, found, flashes, duration, gaps, timing) is some(times) {
          times <= pause.times_trio_missed(found.sightings, last, step)
        }
      }
    }
  } by {
    prove every step in 1..=20_000 {
      every last in 0..step {
        if times_paused(last, step, found, flashes, duration, gaps, timing) is some(times) {
          times <= pause.times_trio_missed(found.sightings, last, step)
        }
      }
    } by {
      sightings_show_a_pause(last, step, found, flashes, duration, gaps, timing)
    }
  }
}

proof fn sightings_show_a_pause(
  last: Int,
  step: Int,
  found: Survey,
  flashes: [Flash],
  duration: Int,
  gaps: Gaps,
  timing: Int,
) {
  require are_sighted(found.sightings, found.slots, flashes, duration, gaps, timing)

  claim if times_paused(last, step, found, flashes, duration, gaps, timing) is some(times) {
    0 <= times <= pause.times_trio_missed(found.sightings, last, step)
  }

  decreases found.slots.size + 2 - last

  if step >= 1 and last - 2 < found.slots.size {
    sightings_show_a_pause(last + step, step, found, flashes, duration, gaps, timing)
  }
}
