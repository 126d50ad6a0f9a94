// Compares the pattern that was found, and each of its cycles, with the listed rhythm.
import ./detector { Flash }
import ./gaps { Gaps }
import ./grid { Piece }
import ./leeway
import ./order { Order, Tolerance }
import ./rhythm { Length, Rhythm, period }
import ./rotation { rotated }
import ./survey { Survey, accounts_for }
import ./swell
import ./tracer { is_listed_through_gaps }

pub type Difference =
  | flash_count(found: Size, listed: Size)
  | period(found: Int, listed: Int)
  | flash(found: Int, listed: Int)
  | eclipse(found: Int, listed: Int)

pub type Grade =
  | good(first_flash: Size)  // complete, and within tolerance
  | hidden                   // set aside
  | faulty                   // out of tolerance in a way that a wave doesn't explain
  | cut_short                // partly out of view, and not faulty

pub data GradedCycle { start: Int, grade: Grade }

// Whether the flashes from `first` on, up to the start of the one that begins the next cycle, are
// the listed rhythm within tolerance.
pub spec fn is_in_tolerance(
  flashes: [Flash],
  first: Int,
  listed: Rhythm,
  tolerance: Tolerance,
) -> Bool {
  0 <= first
    and first + listed.size < flashes.size
    and (
      flashes[first + listed.size].start
        - flashes[first].start
        - listed.sum(beat => beat.flash + beat.eclipse)
    ).abs() <= tolerance.period
    and every at in 0..listed.size {
      (flashes[first + at].end - flashes[first + at].start - listed[at].flash).abs()
          <= tolerance.timing
        and (flashes[first + at + 1].start - flashes[first + at].end - listed[at].eclipse).abs()
          <= tolerance.timing
    }
}

// Whether one listed period is enough for the listed number of flashes, from `first` on. It never
// is for a light that lacks one, which has to begin its next cycle to make up the count.
pub spec fn come_in_one_period(flashes: [Flash], first: Int, listed: Rhythm) -> Bool {
  0 <= first
    and first + listed.size <= flashes.size
    and flashes[first + listed.size - 1].end - flashes[first].start
      < listed.sum(beat => beat.flash + beat.eclipse)
}

// Whether each length of the cycle is within tolerance, or would be if the flashes at its own ends
// were as long as usual. So no wave is blamed for too much light, or for an error elsewhere.
pub spec fn could_be_grazed(
  flashes: [Flash],
  first: Int,
  usual: [Int],
  listed: Rhythm,
  tolerance: Tolerance,
) -> Bool {
  lack = range_list(0, listed.size + 1)
    .map(at => max(usual[at % usual.size] - flashes[first + at].length(), 0))
  period_excess = flashes[first + listed.size].start - flashes[first].start - period(listed)
  -tolerance.period - lack[0] <= period_excess <= tolerance.period + lack[listed.size]
    and every at in 0..listed.size {
      flash_excess = flashes[first + at].length() - listed[at].flash
      eclipse_excess = flashes[first + at + 1].start - flashes[first + at].end - listed[at].eclipse
      -tolerance.timing - lack[at] <= flash_excess <= tolerance.timing
        and -tolerance.timing <= eclipse_excess <= tolerance.timing + lack[at] + lack[at + 1]
    }
}

// Whether each good cycle really is within tolerance and has all of its flashes, and no two of them
// share a flash.
pub spec fn are_honest(
  cycles: [GradedCycle],
  flashes: [Flash],
  listed: Rhythm,
  tolerance: Tolerance,
) -> Bool {
  every at in 0..cycles.size {
    if cycles[at].grade is :good(first) {
      is_in_tolerance(flashes, first, listed, tolerance)
        and come_in_one_period(flashes, first, listed)
        and every before in 0..at {
          if cycles[before].grade is :good(earlier) { earlier + listed.size <= first }
        }
    }
  }
}

// Whether each flash is light that the listed rhythm has a place for, or else every cycle that it
// shines in is faulty. It may begin up to twice the tolerance early without counting against the
// cycle before.
pub spec fn excuse_no_extra_light(
  cycles: [GradedCycle],
  flashes: [Flash],
  found: Survey,
  listed: Rhythm,
  timing: Int,
) -> Bool {
  every number in 0..flashes.size {
    is_listed_light(flashes, number, found, listed, timing)
      or are_faulty_throughout(cycles, flashes[number].start + 2 * timing, flashes[number].end)
  }
}

// Whether there's an unbroken row of faulty cycles that begins by `from` and lasts until `to`.
pub spec fn are_faulty_throughout(cycles: [GradedCycle], from: Int, to: Int) -> Bool {
  any last in 0..cycles.size {
    (last == 0 or cycles[last].start < to)
      and (last == cycles.size - 1 or to <= cycles[last + 1].start)
      and any first in 0..=last {
        (first == 0 or cycles[first].start <= from)
          and every at in first..=last { cycles[at].grade is :faulty }
      }
  }
}

// Whether the flash is where one is expected, and it's no longer than the listed one allows, even
// together with the other pieces before it in that place.
pub spec fn is_listed_light(
  flashes: [Flash],
  number: Int,
  found: Survey,
  listed: Rhythm,
  timing: Int,
) -> Bool {
  found.pieces.get(number) is some(some(piece))
    and found.slots.get(piece.slot) is some(slot)
    and flashes.get(number) is some(flash)
    and slot.start - 2 * timing <= flash.start
    and flash.end <= slot.end + 2 * timing
    and every earlier in 0..=number {
      if found.pieces[earlier] is some(other) and other.slot == piece.slot {
        flash.end - flashes[earlier].start <= listed[piece.slot % listed.size].flash + timing
      }
    }
}

// Whether each eclipse between two whole flashes is as long as the listed one needs, or else is in
// a faulty cycle.
pub spec fn excuse_no_short_eclipse(
  cycles: [GradedCycle],
  flashes: [Flash],
  found: Survey,
  listed: Rhythm,
  timing: Int,
) -> Bool {
  every at in 0..found.sightings.size - 1 {
    if found.sightings[at] is :whole(first)
        and found.sightings[at + 1] is :whole(next)
        and flashes.get(first) is some(before)
        and flashes.get(next) is some(after) {
      after.start - before.end >= listed[at % listed.size].eclipse - timing
        or cycles.get(at / listed.size)?.grade is some(:faulty)
    }
  }
}

// Returns the plainest way in which the pattern is out of tolerance, if it is.
pub fn difference(pattern: Rhythm, listed: Rhythm, tolerance: Tolerance) -> Difference? {
  if pattern.size != listed.size { return :flash_count(pattern.size, listed.size) }
  if (period(pattern) - period(listed)).abs() > tolerance.period {
    return :period(period(pattern), period(listed))
  }

  for at, beat in pattern {
    if (beat.flash - listed[at].flash).abs() > tolerance.timing {
      return :flash(beat.flash, listed[at].flash)
    }
  }

  for at, beat in pattern {
    if (beat.eclipse - listed[at].eclipse).abs() > tolerance.timing {
      return :eclipse(beat.eclipse, listed[at].eclipse)
    }
  }

  none
}

// `listed` is the order's rhythm, turned to line up with the pattern.
pub fn grade_cycles(
  found: Survey,
  flashes: [Flash],
  listed: Rhythm,
  order: Order,
  gaps: Gaps = Gaps(),
) -> List<GradedCycle> {
  claim are_honest(result, flashes, listed, order.tolerance)
  claim if found.pattern.size == listed.size
      and accounts_for(found, flashes, order.tolerance.timing) {
    excuse_no_extra_light(result, flashes, found, listed, order.tolerance.timing)
  }

  claim if found.pattern.size == listed.size {
    excuse_no_short_eclipse(result, flashes, found, listed, order.tolerance.timing)
  }

  // Only a complete cycle is good, so one that a gap interrupted never is.
  claim result.size == found.cycles.size and every at, cycle in result {
    cycle.start == found.cycles[at].start
      and if cycle.grade is :good(first) {
        found.cycles[at].kind == :complete(first) and found.pattern.size == listed.size
      }
  }

  claim result.size == found.cycles.size and every at, cycle in found.cycles {
    if cycle.kind is :complete(first) and result[at].grade is :hidden {
      could_be_grazed(flashes, first, swell.usual_lengths(found, flashes), listed, order.tolerance)
    }
  }

  usual = swell.usual_lengths(found, flashes)
  var graded = List<GradedCycle>()
  for at, cycle in found.cycles {
    invariant graded.size == at

    invariant every before, each in graded {
      if found.cycles[before].kind is :complete(first) and each.grade is :hidden {
        could_be_grazed(flashes, first, usual, listed, order.tolerance)
      }
    }

    grade: Grade = match cycle.kind {
      :hidden => :hidden
      :cut_short => :cut_short
      :irregular => :faulty
      :complete(_) if found.pattern.size != listed.size => :faulty
      :complete(first) => grade_complete(flashes, first, usual, listed, order)
      :interrupted(first) => {
        seen = flashes[first..=first + found.pattern.size]
        if shows_fault(seen, gaps, usual, listed, order) { :faulty } else { :hidden }
      }
    }

    graded.push(GradedCycle { start: cycle.start, grade })
  }

  if found.pattern.size == listed.size {
    blame_short_eclipses(edit graded, found, flashes, listed, order.tolerance.timing)
    blame_extra_light(edit graded, found, flashes, listed, order.tolerance.timing)
  }

  graded
}

// Whether what was measured of a cycle with a gap shows a fault. What looks like another pattern's
// cycle may be all that the gap left of the listed one's.
fn shows_fault(cycle: [Flash], gaps: Gaps, usual: [Int], listed: Rhythm, order: Order) -> Bool {
  is_wrong =
    cycle.size != listed.size + 1 or grade_complete(cycle, 0, usual, listed, order) is :faulty
  is_wrong and not is_listed_through_gaps(cycle, gaps, order)
}

// Neither a wave nor a gap shortens an eclipse, so its cycle needn't be complete.
fn blame_short_eclipses(
  edit graded: List<GradedCycle>,
  found: Survey,
  flashes: [Flash],
  listed: Rhythm,
  timing: Length,
) {
  claim only_gains_faults(old graded, graded)
  claim excuse_no_short_eclipse(graded, flashes, found, listed, timing)

  for at in 0..found.sightings.size - 1 {
    :whole(first) = found.sightings[at] else continue
    :whole(next) = found.sightings[at + 1] else continue
    if flashes[next].start - flashes[first].end < listed[at % listed.size].eclipse - timing {
      graded[at / listed.size].grade = :faulty
    }
  }
}

// The survey only held each flash to the pattern's, which may itself be longer than the listed one.
// And it only blamed the cycle that a flash ends in, though a lamp may stick on for many.
fn blame_extra_light(
  edit graded: List<GradedCycle>,
  found: Survey,
  flashes: [Flash],
  listed: Rhythm,
  timing: Length,
) {
  require found.pieces.size == flashes.size, graded.size > 0

  claim only_gains_faults(old graded, graded)
  claim every number, placed in found.pieces {
    if is_extra(placed, listed, timing) {
      are_faulty_throughout(graded, flashes[number].start + 2 * timing, flashes[number].end)
    }
  }

  for number, placed in found.pieces {
    if is_extra(placed, listed, timing) {
      from = flashes[number].start + leeway.around_slot(timing)
      blame_throughout(edit graded, from, flashes[number].end)
    }
  }
}

fn is_extra(placed: Piece?, listed: Rhythm, timing: Length) -> Bool {
  piece = placed else return true
  piece.lit > listed[piece.slot % listed.size].flash + timing
}

fn blame_throughout(edit graded: List<GradedCycle>, from: Int, to: Int) {
  require graded.size > 0

  claim only_gains_faults(old graded, graded) and are_faulty_throughout(graded, from, to)

  last = graded[1..].partition_point(cycle => cycle.start < to)
  first = graded[1..last + 1].partition_point(cycle => cycle.start <= from)
  for at in first..last + 1 { graded[at].grade = :faulty }

  prove last == 0 or graded[last].start < to
  prove first == 0 or graded[first].start <= from
}

spec fn only_gains_faults(before: [GradedCycle], after: [GradedCycle]) -> Bool {
  after.size == before.size and every at, cycle in after {
    cycle.start == before[at].start and (cycle.grade == before[at].grade or cycle.grade is :faulty)
  }
}

fn grade_complete(
  flashes: [Flash],
  first: Size,
  usual: [Int],
  listed: Rhythm,
  order: Order,
) -> Grade {
  claim (result is :good(_))
    == (is_in_tolerance(flashes, first, listed, order.tolerance)
      and come_in_one_period(flashes, first, listed))
  claim if result is :good(named) { named == first }

  claim if result is :hidden {
    could_be_grazed(flashes, first, usual, listed, order.tolerance)
  }

  cycle = flashes[first..first + listed.size + 1]

  // Wide tolerances could otherwise let the next cycle's flash stand in for a missing one.
  if cycle[listed.size - 1].end - cycle[0].start >= period(listed) { return :faulty }
  if fits(cycle, listed, order.tolerance, List.filled(cycle.size, 0)) { return :good(first) }

  // A wave that only grazes a flash leaves its cycle complete, but can tip it out of tolerance.
  lost = light_lost(cycle, usual, order.sample_time())
  if fits(cycle, listed, order.tolerance, lost) { :hidden } else { :faulty }
}

// Whether the cycle would be within tolerance if each flash got back up to its `lost` milliseconds
// of light. That can excuse a short flash or a long eclipse, but never the reverse.
fn fits(cycle: [Flash], listed: Rhythm, tolerance: Tolerance, lost: [Int]) -> Bool {
  require cycle.size == listed.size + 1, lost.size == cycle.size
  claim if lost.all(time => time == 0) { result == is_in_tolerance(cycle, 0, listed, tolerance) }

  for at, beat in listed {
    flash_excess = cycle[at].length() - beat.flash
    eclipse_excess = cycle[at + 1].start - cycle[at].end - beat.eclipse
    if not -tolerance.timing - lost[at] <= flash_excess <= tolerance.timing { return false }
    if not -tolerance.timing <= eclipse_excess <= tolerance.timing + lost[at] + lost[at + 1] {
      return false
    }
  }

  period_excess = cycle[listed.size].start - cycle[0].start - period(listed)
  -tolerance.period - lost[0] <= period_excess <= tolerance.period + lost[listed.size]
}

// How much shorter each flash is than this light's usual one, if sampling doesn't explain it.
fn light_lost(cycle: [Flash], usual: [Int], sample_time: Int) -> List<Int> {
  List.filled_by(cycle.size, at => {
    shortfall = usual[at % usual.size] - cycle[at].length()
    if shortfall > sample_time { shortfall } else { 0 }
  })
}
