// The limits on what may be blamed on waves.
import ./detector { Flash, Time }
import ./gaps { Gaps }
import ./rhythm { max_beats, period }
import ./sighting { Sighting }
import ./survey { Survey }

// A regular miss is looked for in rhythms of up to this many flashes, counting the missing ones.
const max_span = 2 * max_beats

// Whether some flash of the pattern was missed more often than it was seen whole.
pub fn is_mostly_hidden(found: Survey) -> Bool {
  claim result == any slot in 0..found.pattern.size {
    times_missed(found.sightings, slot, found.pattern.size)
      > times_whole(found.sightings, slot, found.pattern.size)
  }

  for slot in 0..found.pattern.size {
    seen = tally(found.sightings, slot, found.pattern.size)
    if seen.missed > seen.whole { return true }
  }

  false
}

// Returns how often a flash goes missing, if it does so on time and too often to be chance. The
// light may then have a longer rhythm, of which the swell never let a complete cycle through.
pub fn regular_miss(found: Survey) -> Int? {
  all = tally(found.sightings, 0, 1)
  has_lost_flashes = found.sightings.has(:lost)
  for cycles in 2..=max_span / found.pattern.size {
    span = cycles * found.pattern.size
    tallies = List.filled_by(span, slot => tally(found.sightings, slot, span))

    // Lost flashes can break up every group of a light in calm water. Its pauses then make all the
    // misses, and mustn't pass for a rough sea.
    in_pauses =
      tallies.sum(seen => if seen.whole == 0 and seen.missed >= 2 { seen.missed } else { 0 })
    for seen in tallies {
      if seen.whole > 0 or seen.missed < 3 { continue }
      waves = all.missed - if has_lost_flashes { in_pauses } else { seen.missed }
      if is_beyond_chance(seen.missed, span, Tally { whole: all.whole, missed: waves }) {
        return cycles * period(found.pattern)
      }
    }
  }

  none
}

// Whether waves, at the rate that they hid the other flashes, would hardly hide the same one
// `misses` times running. They had `span` flashes to do it to, and about as many spans. A rhythm of
// more than ten flashes is also less likely the longer it is, so it takes more evidence.
fn is_beyond_chance(misses: Size, span: Size, others: Tally) -> Bool {
  miss_rate = F64(others.missed + 1) / F64(others.missed + others.whole + 2)
  F64(span * span) * miss_rate.pow(F64(misses)) < 5.0 / F64(max(span, 10))
}

// Returns the length that each flash of the pattern reaches at least half of the times that it's
// whole and in one piece. The pattern's own lengths are averages, which every graze pulls down.
pub fn usual_lengths(found: Survey, flashes: [Flash]) -> List<Int> {
  List.filled_by(found.pattern.size, slot => {
    var lengths = List<Int>()
    for at in slot..found.sightings.size by found.pattern.size {
      if found.sightings[at] is :whole(number) and not found.is_split(number) {
        lengths.push(flashes[number].length())
      }
    }

    lengths.sort()
    lengths.get(lengths.size / 2) else found.pattern[slot].flash
  })
}

// Returns the longest time for which every cycle was complete.
pub fn longest_clear_view(found: Survey) -> Int {
  var longest = 0, streak = 0
  for cycle in found.cycles {
    streak = if cycle.kind is :complete(_) { streak + 1 } else { 0 }
    longest = max(longest, streak)
  }

  longest * period(found.pattern)
}

// Whether it has been so long since the last flash that the light may have failed.
pub fn is_too_long_dark(found: Survey, since_last_flash: Int) -> Bool {
  since_last_flash > 2 * period(found.pattern) + 10_000
}

// Returns for how long the light was seen to stay dark after this time. That's no time at all if
// gaps took every flash that was due.
pub fn time_dark(found: Survey, since: Time, duration: Time, gaps: Gaps) -> Int {
  due = found.sightings[found.slots.partition_point(slot => slot.start < since)..]
  if due.has(:lost) and not due.has(:missed) { return 0 }
  duration - since - gaps.time_lost_since(since)
}

// Returns, for each slot, how many times in a row its flash was missed from that slot on. A slot
// that's over by `since` doesn't count. One that was lost is passed over, and doesn't end the row.
pub fn rows_of_misses(found: Survey, since: Time) -> List<Size> {
  claim result.size == found.slots.size
  claim every at in 0..result.size { is_counted(result, at, found, since) }

  var rows = List.filled(found.slots.size, Size(0))
  for at, slot in reverse found.slots {
    invariant every earlier in 0..at { rows[earlier] == 0 }

    if slot.end > since {
      later = rows.get(at + found.pattern.size) else 0
      match found.sightings[at] {
        :missed => rows[at] = 1 + later
        :lost => rows[at] = later
        :whole(_) | :out_of_view => {}
      }
    }
  }

  rows
}

// Whether the row from this slot on is empty, or else is the row from a cycle later, with one more
// if this is a miss.
pub spec fn is_counted(rows: [Size], at: Int, found: Survey, since: Int) -> Bool {
  is_in_row = found.sightings.get(at) is some(:missed | :lost)
    and found.slots.get(at) is some(slot)
    and slot.end > since
  own = if found.sightings.get(at) is some(:missed) { 1 } else { 0 }
  rows.get(at) is some(misses)
    and misses == if is_in_row { own + (rows.get(at + found.pattern.size) else 0) } else { 0 }
}

type Tally { whole: Size = 0, missed: Size = 0 }

// Counts every `step`th sighting from `first` on.
fn tally(sightings: [Sighting], first: Size, step: Size) -> Tally {
  require first < step
  claim result.whole == times_whole(sightings, first, step)
  claim result.missed == times_missed(sightings, first, step)

  var seen = Tally {}
  for turn in 0..(sightings.size - first).ceil_div(step) {
    invariant seen.whole
      == range_list(0, turn).count(each => sightings.get(first + each * step) is some(:whole(_)))
    invariant seen.missed
      == range_list(0, turn).count(each => sightings.get(first + each * step) is some(:missed))

    at = first + turn * step
    match sightings[at] {
      :whole(_) => seen.whole += 1
      :missed => seen.missed += 1
      :lost | :out_of_view => {}
    }
  }

  seen
}

pub spec fn times_whole(sightings: [Sighting], first: Int, step: Int) -> Int {
  turns(sightings.size, first, step)
    .count(each => sightings.get(first + each * step) is some(:whole(_)))
}

pub spec fn times_missed(sightings: [Sighting], first: Int, step: Int) -> Int {
  turns(sightings.size, first, step)
    .count(each => sightings.get(first + each * step) is some(:missed))
}

// The numbers of steps from `first` that stay below `size`.
pub spec fn turns(size: Int, first: Int, step: Int) -> List<Int> {
  range_list(0, (size - first).ceil_div(max(step, 1)))
}
