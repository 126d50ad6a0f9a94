// Decides whether a light passes.
//
// `judge` states what a report promises, and sends it one of three ways: `without_pattern`,
// `with_other_pattern` or `with_listed_pattern`. Only the last can pass a light, and it gives the
// order in which the reasons against that win.
part proofs/verdict, specs/verdict

import ./detector { Flash, Time }
import ./gaps { Gaps, blind_time, time_in }
import ./grading {
  Difference, GradedCycle, are_honest, come_in_one_period, excuse_no_extra_light,
  excuse_no_short_eclipse,
}
import ./nominal { Pattern }
import ./order { Order }
import ./pattern
import ./pause
import ./rhythm { period }
import ./rotation { best_turn, rotated }
import ./sighting { are_sighted, is_filled, is_in_view, is_near_gap, is_unbroken }
import ./survey { Survey }
import ./swell
import ./tracer { is_listed_through_gaps }

// At most one in this many of the cycles that aren't set aside may be out of tolerance.
const cycles_per_fault = 10

// In less time than this, the pauses between groups of flashes could be waves over a steady beat.
pub const least_time_for_one_flash = 60_000

// Waves aren't blamed for this many misses of one flash in a row, if their periods take this long.
const outage_misses = 5
const outage_time = 30_000

pub type Fault = no_flashes | differs(Difference) | erratic

// If several of these apply, the first is the one that's reported.
pub type Doubt =
  | no_contrast_yet
  | no_light
  | no_pattern
  | unconfirmed(Difference)
  | gone_dark(since: Time)
  | mostly_hidden
  | regular_miss(every_ms: Int)
  | some_faulty
  | too_few_cycles
  | outage(misses: Size, from: Int)
  | too_brief
  | steady_pause(every_ms: Int)

pub type Verdict = passed | failed(Fault) | unclear(Doubt)

pub data Report { pattern: Pattern?, cycles: List<GradedCycle>, verdict: Verdict }

pub fn good_count(cycles: [GradedCycle]) -> Size { cycles.count(cycle => cycle.grade is :good(_)) }

pub fn faulty_count(cycles: [GradedCycle]) -> Size { cycles.count(cycle => cycle.grade is :faulty) }

pub fn judge(order: Order, flashes: [Flash], duration: Time, gaps: Gaps = Gaps()) -> Report {
  // A light passes only after the agreed number of complete cycles fall within tolerance.
  claim if result.verdict is :passed {
    result.cycles.count(cycle => cycle.grade is :good(_)) >= order.cycles
      and any turn in 0..order.listed.size {
        are_honest(result.cycles, flashes, rotated(order.listed, turn), order.tolerance)
      }
  }

  // Nor does it pass with another number of flashes, or with more than one cycle in ten faulty.
  claim if result.verdict is :passed {
    pattern.find(flashes, duration, order, gaps) is some(seen)
      and seen.pattern.size == order.listed.size
      and 9 * result.cycles.count(cycle => cycle.grade is :faulty)
        <= result.cycles.count(cycle => cycle.grade is :good(_))
  }

  // No cycle with a lost sample in it is good.
  claim every cycle in result.cycles {
    if cycle.grade is :good(first) { is_unbroken(first, order.listed.size, flashes, gaps) }
  }

  // Lost samples never fail a light whose measured flashes keep to the listed rhythm.
  claim if is_listed_through_gaps(flashes, gaps, order) { result.verdict is not :failed(_) }

  // Cycles that are set aside never fail a light, whatever they do to its average.
  claim if result.verdict is :failed(_) and not flashes.is_empty() {
    result.cycles.count(cycle => cycle.grade is :faulty) >= order.cycles
  }

  // However many glints there are, a flash that's missing more often than not is never excused.
  claim if result.verdict is :passed
      and pattern.find(flashes, duration, order, gaps) is some(seen) {
    every flash in 0..order.listed.size {
      is_seen_half_the_time(flash, seen, flashes, duration, gaps, order.tolerance.timing)
    }
  }

  // A light never passes once one of its flashes has been missed five times running, over 30 s or
  // more. A gap in between doesn't change that.
  claim if result.verdict is :passed
      and pattern.find(flashes, duration, order, gaps) is some(seen) {
    has_no_outage(seen, flashes, duration, gaps, order)
  }

  // A light that's listed with one flash per period never passes on less than a minute of it. Lost
  // time doesn't count.
  claim if result.verdict is :passed and order.listed.size == 1 {
    flashes.first() is some(first) and duration - first.start - time_in(gaps, first.start) >= 60_000
  }

  // Nor does it pass with a steady pause, whatever else waves hid.
  claim if result.verdict is :passed
      and order.listed.size == 1
      and pattern.find(flashes, duration, order, gaps) is some(seen) {
    has_no_steady_pause(seen, flashes, duration, gaps, order.tolerance.timing)
  }

  // A wave doesn't excuse an extra flash or a long one, whether or not its cycle is complete.
  claim if pattern.find(flashes, duration, order, gaps) is some(seen)
      and seen.pattern.size == order.listed.size {
    excuse_no_extra_light(
      result.cycles,
      flashes,
      seen,
      rotated(order.listed, best_turn(seen.pattern, order.listed)),
      order.tolerance.timing,
    )
  }

  // Neither a wave nor a gap excuses a short eclipse between two whole flashes.
  claim if pattern.find(flashes, duration, order, gaps) is some(seen)
      and seen.pattern.size == order.listed.size {
    excuse_no_short_eclipse(
      result.cycles,
      flashes,
      seen,
      rotated(order.listed, best_turn(seen.pattern, order.listed)),
      order.tolerance.timing,
    )
  }

  found = pattern.find(flashes, duration, order, gaps) else return Report {
    pattern: none,
    cycles: [],
    verdict: without_pattern(order, flashes, duration, gaps),
  }

  turn = best_turn(found.pattern, order.listed)
  listed = rotated(order.listed, turn)
  cycles = grading.grade_cycles(found, flashes, listed, order, gaps)

  proof sightings_stand_for_flashes(found, flashes, duration, gaps, order.tolerance.timing)

  var verdict = match grading.difference(found.pattern, listed, order.tolerance) {
    some(difference) => with_other_pattern(order, found, cycles, difference)
    none => with_listed_pattern(order, found, cycles, flashes, duration, gaps)
  }

  // No failure stands if gaps explain it. With wide tolerances, the runs on the two sides of a gap
  // may begin at different flashes.
  if verdict is :failed(_) and is_listed_through_gaps(flashes, gaps, order) {
    verdict = :unclear(:some_faulty)
  }

  Report { pattern: nominal.identify(found.pattern, order), cycles, verdict }
}

fn without_pattern(order: Order, flashes: [Flash], duration: Time, gaps: Gaps) -> Verdict {
  if flashes.is_empty()
      and time_to_show(order, duration, gaps) >= order.cycles * period(order.listed) {
    :failed(:no_flashes)
  } else {
    :unclear(:no_pattern)
  }
}

// Returns how much time the light had to show its flashes. Gaps can take every one of them, so a
// stretch only counts if it has room for a whole flash, wherever in the cycle it begins.
fn time_to_show(order: Order, duration: Time, gaps: Gaps) -> Int {
  if gaps.is_empty() { return duration }

  longest = order.listed.map(beat => beat.flash).max() else panic("a rhythm has a flash")
  least = period(order.listed) + longest + 2 * blind_time + 3 * order.tolerance.timing
  gaps.stretches(duration).sum(length => if length >= least { length } else { 0 })
}

// A swell can make a good light look like another, so it takes a steady pattern to fail one. It
// also takes a clear view of a whole listed period, or a group of flashes could look endless.
fn with_other_pattern(
  order: Order,
  found: Survey,
  cycles: [GradedCycle],
  difference: Difference,
) -> Verdict {
  claim result is not :passed
  claim if result is :failed(_) { faulty_count(cycles) >= order.cycles }

  complete = found.cycles.count(cycle => cycle.kind is :complete(_))
  irregular = found.cycles.count(cycle => cycle.kind is :irregular)
  is_confirmed = complete >= order.cycles
    and faulty_count(cycles) >= order.cycles
    and are_few(irregular, complete)
    and not swell.is_mostly_hidden(found)
    and swell.longest_clear_view(found) >= period(order.listed) - order.tolerance.period
  if is_confirmed { :failed(:differs(difference)) } else { :unclear(:unconfirmed(difference)) }
}

fn are_few(bad: Size, others: Size) -> Bool { bad * cycles_per_fault <= bad + others }

// This takes three steps, and the first reason against a pass that they find is the verdict.
fn with_listed_pattern(
  order: Order,
  found: Survey,
  cycles: [GradedCycle],
  flashes: [Flash],
  duration: Time,
  gaps: Gaps,
) -> Verdict {
  claim if result is :passed { reason_not_to_count(found, flashes, duration, gaps) is none }

  if reason_not_to_count(found, flashes, duration, gaps) is some(doubt) { return :unclear(doubt) }

  verdict = by_counting(order, cycles)
  if verdict is not :passed { return verdict }

  doubt = reason_not_to_pass(order, found, flashes, duration, gaps) else return :passed
  :unclear(doubt)
}

// Returns the first reason not to go by the cycles at all, for a pass or for a failure. Too much
// light is missing to blame on waves, and far from any complete cycle the timing is a guess.
fn reason_not_to_count(found: Survey, flashes: [Flash], duration: Time, gaps: Gaps) -> Doubt? {
  last = flashes.last() else panic("a pattern is made of flashes")
  dark = swell.time_dark(found, last.end, duration, gaps)
  if swell.is_too_long_dark(found, dark) { return :gone_dark(last.end) }
  if swell.is_mostly_hidden(found) { return :mostly_hidden }
  :regular_miss(try swell.regular_miss(found))
}

fn by_counting(order: Order, cycles: [GradedCycle]) -> Verdict {
  claim (result is :passed)
    == (good_count(cycles) >= order.cycles and 9 * faulty_count(cycles) <= good_count(cycles))

  claim if result is :failed(_) { faulty_count(cycles) >= order.cycles }

  good = good_count(cycles)
  faulty = faulty_count(cycles)
  if not are_few(faulty, good) {
    return if faulty >= order.cycles { :failed(:erratic) } else { :unclear(:some_faulty) }
  }

  if good >= order.cycles { :passed } else { :unclear(:too_few_cycles) }
}

// Returns the first reason to hold back a pass that the cycles have earned. These never replace
// another verdict.
fn reason_not_to_pass(
  order: Order,
  found: Survey,
  flashes: [Flash],
  duration: Time,
  gaps: Gaps,
) -> Doubt? {
  outage(order, found, flashes, duration, gaps)
    else too_brief(order, flashes, duration, gaps)
    else steady_pause(order, found, flashes, duration, gaps)
}

// Names the longest row of misses, or the earliest of the longest, if it's too long for waves.
fn outage(order: Order, found: Survey, flashes: [Flash], duration: Time, gaps: Gaps) -> Doubt? {
  claim if result is none
      and are_sighted(
        found.sightings, found.slots, flashes, duration, gaps, order.tolerance.timing,
      ) {
    has_no_outage(found, flashes, duration, gaps, order)
  }

  first = flashes.first() else panic("a pattern is made of flashes")
  rows = swell.rows_of_misses(found, first.start)
  prove every from in 0..found.slots.size {
    if are_sighted(found.sightings, found.slots, flashes, duration, gaps, order.tolerance.timing) {
      misses_running(from, found, flashes, duration, gaps, order.tolerance.timing) <= rows[from]
    }
  } by {
    rows_count_every_miss(rows, from, found, flashes, duration, gaps, order.tolerance.timing)
  }

  longest = rows.max() else panic("each flash of a pattern has a slot")
  if longest < outage_misses or longest * period(order.listed) < outage_time { return none }

  for at, misses in rows {
    if misses == longest and found.sightings[at] is :missed {
      return :outage(longest, found.slots[at].start)
    }
  }

  panic("a row has a first miss")
}

fn too_brief(order: Order, flashes: [Flash], duration: Time, gaps: Gaps) -> Doubt? {
  claim if result is none and order.listed.size == 1 {
    flashes.first() is some(first) and duration - first.start - time_in(gaps, first.start) >= 60_000
  }

  if order.listed.size > 1 { return none }

  first = flashes.first() else panic("a pattern is made of flashes")
  watched = duration - first.start - gaps.time_lost_since(first.start)
  if watched < least_time_for_one_flash { :too_brief } else { none }
}

fn steady_pause(
  order: Order,
  found: Survey,
  flashes: [Flash],
  duration: Time,
  gaps: Gaps,
) -> Doubt? {
  claim if result is none
      and order.listed.size == 1
      and are_sighted(
        found.sightings, found.slots, flashes, duration, gaps, order.tolerance.timing,
      ) {
    has_no_steady_pause(found, flashes, duration, gaps, order.tolerance.timing)
  }

  if order.listed.size > 1 { return none }

  proof sightings_show_every_pause(found, flashes, duration, gaps, order.tolerance.timing)
  :steady_pause(try pause.steady_interval(found, duration))
}
