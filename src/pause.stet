// Looks for a steady pause in a light of one flash, which may mean that it shines in groups.
//
// Samples can't always tell a pause from waves, so this is one simple rule. It doesn't weigh how
// rough the sea is, as the limits in swell.stet do.
import ./detector { Time }
import ./rhythm { period }
import ./sighting { Sighting }
import ./survey { Survey }

const longest_interval = 20_000
const least_times = 3

// What became of three flashes in a row.
type Trio =
  | seen     // one of them was whole
  | missing  // all were due in the recording, and clear of gaps
  | unknown

// Returns the interval at which the same three flashes in a row have been missing, at least three
// times and all through the recording.
pub fn steady_interval(found: Survey, duration: Time) -> Int? {
  claim if result is none {
    every span in 1..=20_000 / max(period(found.pattern), 1) { is_never_paused(found, span) }
  }

  trios = List.filled_by(found.sightings.size + 2, last => trio(found, last, duration))

  // The limit is taken to the nearest beat, whose length was itself rounded to a millisecond.
  beat = period(found.pattern)
  var spans = List<Size>()
  for span in 1..(2 * longest_interval + beat) / (2 * beat - 1) + 1 {
    invariant if spans.is_empty() {
      every shorter in 1..span { is_never_paused(found, shorter) }
    }

    if has_pause(trios, span, found) { spans.push(span) }
  }

  // A long pause also covers three flashes at intervals that are near its own.
  shortest = try spans.first()
  span = spans.filter(each => 2 * each < 3 * shortest).min_by(each => changes(found, each))
    else panic("the shortest is one of them")
  usual_time(found, span)
}

// Whether no three flashes in a row were missed three times and never seen, every `span` slots.
pub spec fn is_never_paused(found: Survey, span: Int) -> Bool {
  every last in 0..span { times_trio_missed(found.sightings, last, span) < 3 }
}

// How often the three flashes that end with `last` were all missed, there and every `span` slots
// later. It's -1 if any of them was ever seen.
pub spec fn times_trio_missed(sightings: [Sighting], last: Int, span: Int) -> Int {
  decreases sightings.size + 2 - last

  if span < 1 or last - 2 >= sightings.size { return 0 }
  later = times_trio_missed(sightings, last + span, span)
  if later < 0 or is_any_seen(sightings, last) { return -1 }
  if are_all_missed(sightings, last) { later + 1 } else { later }
}

spec fn is_any_seen(sightings: [Sighting], last: Int) -> Bool {
  any at in last - 2..=last { sightings.get(at) is some(:whole(_)) }
}

spec fn are_all_missed(sightings: [Sighting], last: Int) -> Bool {
  every at in last - 2..=last { sightings.get(at) is some(:missed) }
}

spec fn is_true_to(kind: Trio, sightings: [Sighting], last: Int) -> Bool {
  (kind is :seen) == is_any_seen(sightings, last)
    and if are_all_missed(sightings, last) { kind is :missing }
}

// Looks at the three slots that end with `last`, or those of them that there are.
fn trio(found: Survey, last: Size, duration: Time) -> Trio {
  claim is_true_to(result, found.sightings, last)

  var kind: Trio = :missing
  for at in last - 2..last + 1 {
    match found.sightings.get(at) {
      some(:whole(_)) => return :seen
      some(:missed) => {}
      some(:out_of_view) if found.slots[at].start >= 0 and found.slots[at].end <= duration => {}
      else => kind = :unknown
    }
  }

  kind
}

// Whether some trio and those every `span` slots later were never seen, and were often missing.
fn has_pause(trios: [Trio], span: Size, found: Survey) -> Bool {
  proved require span >= 1 and trios.size == found.sightings.size + 2
  proved require every last, kind in trios { is_true_to(kind, found.sightings, last) }
  claim result or is_never_paused(found, span)

  // How many times each trio and the later ones were missing, or -1 if one of them was seen.
  var times = List.filled(trios.size + span, 0)
  for at, kind in reverse trios {
    invariant every last in at..times.size {
      times[last] >= times_trio_missed(found.sightings, last, span)
    }

    next = at + span
    var later = times[next]
    if kind is not :seen and may_be_miscounted(found, at, next) {
      later = max(later, max(times[next - 1], times[next + 1]))
    }

    times[at] = if kind is :seen or later < 0 {
      -1
    } else if kind is :missing {
      later + 1
    } else {
      later
    }
  }

  times[..span].any(count => count >= least_times)
}

// Whether there may be a slot too many or too few between these two. The light can drift through a
// gap, and a pause needn't last a whole number of beats.
fn may_be_miscounted(found: Survey, from: Size, to: Size) -> Bool {
  later = found.slots.get(to) else return false
  beat = period(found.pattern)
  error = later.start - found.slots[from].start - (to - from) * beat
  found.sightings[from] is :lost or 4 * error.abs() > beat
}

// Counts the flashes that were seen and then missed `span` slots later, or the reverse.
fn changes(found: Survey, span: Size) -> Size {
  var count: Size = 0
  for at in span..found.sightings.size {
    if (found.sightings[at - span], found.sightings[at]) is (:whole(_), :missed)
        | (:missed, :whole(_)) {
      count += 1
    }
  }

  count
}

// How long `span` slots usually take.
fn usual_time(found: Survey, span: Size) -> Int {
  slots = found.slots
  times = List.filled_by(slots.size - span, at => slots[at + span].start - slots[at].start)
  times.sorted()[times.size / 2]
}
