// Finds the pattern that a recording repeats, which needn't be the listed rhythm.
//
// Any run of beats that recurs is a candidate. Three flashes and a pause could also be a steady
// beat that waves keep hiding, so the winner is the candidate that leaves the least to chance.
import ./detector { Flash, Time }
import ./gaps { Gaps }
import ./gauge { Gauge, beats_of, find_runs }
import ./order { Order }
import ./rhythm { Beat, Length, Rhythm, max_beats, repeats_itself }
import ./rotation { canonical }
import ./survey { Survey, is_faithful, survey }
import ./tracer { is_listed_through_gaps }

// These bound the search in a long recording. For each number of beats, runs from `max_starts`
// places are looked for in the `lookahead` beats that follow, and the commonest few are surveyed.
const max_starts = 128
const lookahead = 10 * max_beats
const candidates_per_size = 3
const max_refinements = 6

// An oddity is taken to be as unlikely as this many tosses of a coin.
const bits_per_oddity = 8.0

// A beat that's out of step is far likelier, since waves may have grazed the flashes at its ends.
// At 3 or more, a longer pattern can win just by taking in a few of those.
const bits_per_misfit = 2.0

// Returns none if no pattern is seen twice. Lengths that are within the timing tolerance count as
// the same.
pub fn find(flashes: [Flash], duration: Time, order: Order, gaps: Gaps = Gaps()) -> Survey? {
  claim if result is some(found) {
    is_faithful(found, flashes, duration, gaps, order.tolerance.timing)
  }

  // The listed rhythm is always tried, since cycles that are each within tolerance of it needn't be
  // like each other. Gaps that keep time could make a pattern of their own out of it.
  var best = refined_survey(flashes, duration, order.listed, order, gaps)
  if is_listed_through_gaps(flashes, gaps, order) { return best }

  beats = beats_of(flashes)
  var least = F64.infinity(), as_listed = List.filled(beats.size, Remnant.odd)
  if best is some(listed) {
    least = surprise(listed, misfits(flashes, listed, order))
    as_listed = remnants(listed)
  }

  // At a wide tolerance, the pieces of flashes can make a quicker rhythm that's still within it.
  is_settled = best is some(listed) and listed.oddities == 0

  // Of those that are as good, the shortest wins.
  for _, run in reverse candidates(beats, order) {
    found = refined_survey(flashes, duration, run, order, gaps) else continue
    if is_chance(found, as_listed) { continue }
    if is_settled and Gauge(found.pattern, order).is_listed { continue }
    bits = surprise(found, misfits(flashes, found, order))
    if bits <= least {
      least = bits
      best = found
    }
  }

  best
}

fn candidates(beats: [Beat], order: Order) -> List<Rhythm> {
  var runs = List<Rhythm>()
  for size in 1..=min(max_beats, beats.size / 2) { runs.append(commonest_runs(beats, size, order)) }

  runs
}

// What a measured flash is to the listed light. It's odd if it fits no slot, or if there's an empty
// one before the next flash.
type Remnant = whole | part | odd

// Returns what each flash but the last is to this survey.
fn remnants(found: Survey) -> List<Remnant> {
  List.filled_by(found.pieces.size - 1, number => {
    piece = found.pieces[number] else return :odd
    next = found.pieces[number + 1] else return :odd
    if next.slot > piece.slot + 1 { return :odd }
    is_whole = found.sightings[piece.slot] is :whole(_) and not found.is_split(number)
    if is_whole { :whole } else { :part }
  })
}

// Whether the pattern is just the listed flashes, with the marks of waves in one or two cycles.
fn is_chance(found: Survey, as_listed: [Remnant]) -> Bool {
  var marked = 0
  for first in first_flashes(found) {
    cycle = as_listed[first..first + found.pattern.size]
    if cycle.has(:odd) { return false }
    if cycle.has(:part) { marked += 1 }
  }

  1 <= marked <= 2
}

// Returns a few different rhythms of `size` beats that recur.
fn commonest_runs(beats: [Beat], size: Size, order: Order) -> List<Rhythm> {
  places = beats.size - 2 * size + 1
  starts = min(places, max_starts)
  var recurring = List<(Rhythm, Size)>()
  for number in 0..starts {
    rest = beats[number * places / starts..]
    run: Rhythm = copy rest[..size]
    if repeats_itself(run, order.tolerance.timing) { continue }
    count = find_runs(rest.first_items(lookahead), Gauge(run, order)).size
    if count >= 2 { recurring.push((run, count)) }
  }

  recurring.sort_by(((_, count)) => -count)
  var chosen = List<Rhythm>()
  for (run, _) in recurring {
    if chosen.size == candidates_per_size { break }
    if not chosen.any(other => is_same_rhythm(run, other, order)) { chosen.push(run) }
  }

  chosen
}

fn is_same_rhythm(run: Rhythm, other: Rhythm, order: Order) -> Bool {
  not find_runs(other + other, Gauge(run, order)).is_empty()
}

// Surveys the recording by one run, and then by the average of the complete cycles that were found,
// until that settles. So the pattern isn't left with the marks of a wave that clipped the run.
fn refined_survey(
  flashes: [Flash],
  duration: Time,
  run: Rhythm,
  order: Order,
  gaps: Gaps = Gaps(),
) -> Survey? {
  claim if result is some(found) {
    is_faithful(found, flashes, duration, gaps, order.tolerance.timing)
  }

  beats = beats_of(flashes)
  var found = try survey(flashes, duration, canonical(run), order, gaps)
  for _ in 0..max_refinements {
    pattern = canonical(try average(beats, found))
    if pattern == found.pattern { break }
    found = try survey(flashes, duration, pattern, order, gaps)
  }

  if repeats_itself(found.pattern, order.tolerance.timing) { none } else { found }
}

fn average(beats: [Beat], found: Survey) -> Rhythm? {
  // The later piece of a flash may be long enough to be whole, but no cycle begins or ends there.
  all = first_flashes(found)
  unsplit = all.filter(
    first => not found.is_split(first) and not found.is_split(first + found.pattern.size)
  )
  firsts = if unsplit.is_empty() { all } else { unsplit }
  if firsts.is_empty() { return none }

  // Each edge's time is rounded, and not each length, so that rounding doesn't add up in the
  // period.
  var mean = List<Beat>(), total = firsts.size / 2
  for at in 0..found.pattern.size {
    start = total / firsts.size
    total += firsts.sum(first => beats[first + at].flash)
    end = total / firsts.size
    total += firsts.sum(first => beats[first + at].eclipse)
    mean.push(Beat { flash: end - start, eclipse: total / firsts.size - end })
  }

  mean
}

// Returns the first flash of each cycle whose flashes were all seen whole.
fn first_flashes(found: Survey) -> List<Size> {
  found.cycles.filter_map(cycle => match cycle.kind {
    :complete(first) | :interrupted(first) => first
    else => none
  })
}

// How many bits it takes to describe the recording by this pattern. The pattern's own share is
// small, so that a miss which returns on time three times is part of the rhythm and not three
// waves.
fn surprise(found: Survey, misfit_count: Size) -> F64 {
  missed = found.sightings.count(sighting => sighting is :missed)
  whole = found.sightings.count(sighting => sighting is :whole(_))
  2.0 * F64(found.pattern.size).log2()
    + bits_to_name(missed, missed + whole)
    + bits_to_name(whole, missed + whole)
    + bits_per_oddity * F64(found.oddities)
    + bits_per_misfit * F64(misfit_count)
}

// Counts the beats that were seen from one whole flash to the next, and aren't like the pattern's.
// A flash may be well off its slot and still be whole, so without these a steady beat could explain
// an uneven rhythm at no cost.
fn misfits(flashes: [Flash], found: Survey, order: Order) -> Size {
  gauge = Gauge(found.pattern, order)
  var count: Size = 0
  for at in 1..found.sightings.size {
    :whole(first) = found.sightings[at - 1] else continue
    :whole(next) = found.sightings[at] else continue
    is_in_step =
      next == first + 1 and gauge.admits_grazed(flashes, first, (at - 1) % found.pattern.size)
    if not is_in_step { count += 1 }
  }

  count
}

// How many bits it takes to say `count` times that a slot is of a kind that `count` of `total` are.
fn bits_to_name(count: Size, total: Size) -> F64 {
  if count == 0 { 0.0 } else { F64(count) * (F64(total) / F64(count)).log2() }
}
