// Chooses a contrast from the samples themselves.
//
// The detector can't do this, since it needs a contrast to begin with. So this looks back over all
// of the samples for the edges at which a lamp switched, and measures the levels on either side.
import ./order { Contrast, Rate }
import ./outline { samples_in, shortest_flash }

// A flash of 20 has to count and one of under 10 mustn't, so this leaves room for measuring error.
const least_height = 15

// A lamp makes most of its change within this time. Anything slower is daylight, or a wave.
const switching_time = 200

// The light and the darkness are measured for up to this long on each side of an edge.
const measuring_time = 500

// `at` is the first sample that's past half of the change.
data Edge { at: Size, is_rise: Bool }

// Returns none if no flash counts.
pub fn choose(samples: [u32], rate: Rate) -> Contrast? {
  dimmest = try heights(samples, rate).min()
  Contrast.of(dimmest.ceil_div(2))
}

// Returns the height of each flash that counts.
fn heights(samples: [u32], rate: Rate) -> List<Int> {
  levels = samples.map(sample => Int(sample))
  edges = find_edges(outline.of(levels, rate), least_height / 2, rate)

  var found = List<Int>()
  for at in 1..edges.size {
    if not edges[at - 1].is_rise or edges[at].is_rise { continue }

    (start, end) = (edges[at - 1].at, edges[at].at)
    before = levels[(edges.get(at - 2)?.at else 0)..start]
    after = levels[end..(edges.get(at + 1)?.at else levels.size)]
    height = measure(before, levels[start..end], after, rate) else continue
    if height >= least_height { found.push(height) }
  }

  found
}

// Returns how far a flash stands above the darkness around it, or none if it's too short.
fn measure(before: [Int], lit: [Int], after: [Int], rate: Rate) -> Int? {
  near = samples_in(measuring_time, rate)
  dark = percentile(before.last_items(near), 50)

  // The light is taken above its median, since a slow lamp or a wave leaves part of a flash dimmer.
  rise = percentile(lit.first_items(near), 75) - dark
  fall = percentile(lit.last_items(near), 75) - percentile(after.first_items(near), 50)

  // A slow glint has a wide foot, so the length is taken at half of the peak, as in the detector.
  peak = percentile(outline.without_peaks(lit.first_items(near), 2), 100)
  stretches = lit.split_where(level => 2 * (level - dark) < max(peak - dark, rise))
  if stretches.all(stretch => stretch.size < shortest_flash(rate)) { return none }

  // A wave only takes light away, so the greater of the two is the truer.
  max(rise, fall)
}

fn percentile(levels: [Int], percent: Int) -> Int {
  levels.sorted()[(levels.size - 1) * percent / 100]
}

// Returns each quick change of `least` or more, in order.
fn find_edges(levels: [Int], least: Int, rate: Rate) -> List<Edge> {
  var edges = List<Edge>(), from = 0
  for end in 1..=levels.size {
    direction = (levels[end - 1] - levels[from]).sign()
    if end < levels.size and direction * (levels[end] - levels[end - 1]) >= 0 { continue }

    for at in switches(levels[from..end], least, samples_in(switching_time, rate)) {
      edges.push(Edge { at: from + at, is_rise: direction > 0 })
    }

    from = end - 1
  }

  edges
}

// Returns where a swing, which only rises or only falls, changes by `least` within `span` samples.
fn switches(swing: [Int], least: Int, span: Size) -> List<Size> {
  var found = List<Size>(), steepest = 0, jump = 0
  for at in 0..swing.size {
    here = change(swing, at, at + span)
    if here >= least {
      if here > jump { (steepest, jump) = (at, here) }
    } else if jump > 0 {
      // A smooth change goes on at much the same pace before and after its steepest part.
      if 2 * change(swing, steepest - span, steepest + 2 * span) <= 3 * jump {
        half =
          swing[steepest..].partition_point(level => 2 * (level - swing[steepest]).abs() < jump)
        found.push(steepest + half)
      }

      jump = 0
    }
  }

  found
}

// How far a swing goes between two positions, which may lie beyond its ends.
fn change(swing: [Int], from: Int, to: Int) -> Int {
  (swing[min(to, swing.size - 1)] - swing[max(from, 0)]).abs()
}
