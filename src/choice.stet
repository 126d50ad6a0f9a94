// Chooses a contrast from the samples themselves.
//
// The detector can't do this, since it needs a contrast to begin with. So this looks back over all
// of the samples for the edges at which a lamp switched, and measures the levels on either side.
import ./daylight
import ./order { Contrast, Rate }
import ./outline { samples_in, shortest_flash }

// A flash of 20 has to count and one of under 10 mustn't, so this leaves room for measuring error.
const least_height = 15

// The same goes for four times the noise and twice. Few samples tend to understate the noise.
fn least_height_in(noise: Int) -> Int { max(least_height, noise * 10 / 3) }

// A lamp makes most of its change within this time. Anything slower is daylight, or a wave. The
// detector's `longest_run_up` differs because it's set by the daylight's pace, and not the lamp's.
const edge_time = 200

// The light and the darkness are measured for up to this long on each side of an edge.
const measuring_time = 400

// `at` is the first sample that's past half of the change.
data Edge { at: Size, size: Int, is_rise: Bool }

// Returns none if no flash counts. `period` is the listed one.
pub fn choose(samples: [u32], rate: Rate, period: Int) -> Contrast? {
  if samples.is_empty() { return none }

  dimmest = try heights(samples, rate, period).min()
  Contrast.of(dimmest.ceil_div(2))
}

// Returns the height of each flash that counts.
fn heights(samples: [u32], rate: Rate, period: Int) -> List<Int> {
  levels = daylight.remove(samples, rate)
  ripple = outline.ripple(levels, rate)
  least = least_height_in(noise(ripple, rate))
  edges = find_edges(outline.of(levels, rate), least * 3 / 4, rate)

  var found = List<Int>()
  for on in 0..edges.size {
    off = switch_off(edges, on) else continue
    (start, end) = (edges[on].at, edges[off].at)
    before = levels[(edges.get(on - 1)?.at else 0)..start]
    after = levels[end..(edges.get(off + 1)?.at else levels.size)]
    height = measure(before, levels[start..end], after, least, rate) else continue
    stands_out = height >= max(least, least_height_in(noise_near(ripple, start, end, rate)))
      and [start, end].all(at => height > daylight.leftover(samples, levels, at, rate))
    if stands_out and not is_piece(edges, on, off, height + least / 2, samples_in(period, rate)) {
      found.push(height)
    }
  }

  found
}

// If this edge begins a flash, returns the one that ends it. Much smaller edges may come between.
fn switch_off(edges: [Edge], on: Size) -> Size? {
  if not edges[on].is_rise { return none }

  off = on + 1 + try edges[on + 1..].find_where(edge => 3 * edge.size >= 2 * edges[on].size)
  if edges[off].is_rise { none } else { off }
}

// Waves that dim a flash twice leave a piece between them, which has light around it and not
// darkness. The nearest edge that's over `height` then begins or ends the whole flash. One that's
// more than `reach` samples away, or isn't next to a dip, is the sun's.
fn is_piece(edges: [Edge], on: Size, off: Size, height: Int, reach: Size) -> Bool {
  if edges[..on].find_last_where(edge => edge.size > height) is some(at) {
    is_dimmed = edges[at].is_rise and not edges[at + 1].is_rise
    if is_dimmed and edges[off].at - edges[at].at < reach { return true }
  }

  at = off + 1 + (edges[off + 1..].find_where(edge => edge.size > height) else return false)
  edges[at - 1].is_rise and not edges[at].is_rise and edges[at].at - edges[on].at < reach
}

// Returns how far a flash stands above the darkness around it, or none if it's too short.
fn measure(before: [Int], lit: [Int], after: [Int], least: Int, rate: Rate) -> Int? {
  near = samples_in(measuring_time, rate)
  dark = percentile(before.last_items(near), 50)

  // The light is taken above its median, since a slow lamp or a wave leaves part of a flash dimmer.
  rise = percentile(lit.first_items(near), 75) - dark
  fall = percentile(lit.last_items(near), 75) - percentile(after.first_items(near), 50)

  // A slow glint has a wide foot, so the length is taken at half of the peak, as in the detector.
  // One sample is no peak, except the first, where a wave has uncovered the last of a lamp's glow.
  peak = max(percentile(outline.without_peaks(lit.first_items(near), 2), 100), lit[0])
  stretches = lit.split_where(level => 2 * (level - dark) < max(peak - dark, rise))
  if stretches.all(stretch => stretch.size < shortest_flash(rate)) { return none }

  // If the two differ by a whole flash's worth, a wave took light away from the smaller one.
  if (rise - fall).abs() < least { (rise + fall) / 2 } else { max(rise, fall) }
}

// Returns the noise from peak to peak. Noise is in most windows, unlike a glint, so a window whose
// ripple is far above the usual one is left out.
fn noise(ripple: [Int], rate: Rate) -> Int {
  peaks = ripple.chunks(noise_window(rate)).map(window => percentile(window, 100))
  usual = percentile(peaks, 50)
  percentile(peaks.filter(peak => 2 * peak <= 5 * usual), 100)
}

// Noise may come in bursts, or only with the light. So this takes the worst of what leads up to a
// flash, what surrounds it and what follows it.
fn noise_near(ripple: [Int], start: Size, end: Size, rate: Rate) -> Int {
  window = noise_window(rate)
  var worst = 0
  for (before, after) in [(4, 0), (1, 1), (0, 4)] {
    around = ripple[max(start - before * window, 0)..min(end + after * window, ripple.size)]
    worst = max(worst, noise(around, rate))
  }

  worst
}

fn noise_window(rate: Rate) -> Size { max(shortest_flash(rate), 8) }

fn percentile(levels: [Int], percent: Int) -> Int {
  levels.sorted()[(levels.size - 1) * percent / 100]
}

// Returns each quick change of `least` or more, in order.
fn find_edges(levels: [Int], least: Int, rate: Rate) -> List<Edge> {
  span = samples_in(edge_time, rate)
  var edges = List<Edge>(), from = 0
  for end in 1..=levels.size {
    direction = (levels[end - 1] - levels[from]).sign()
    if end < levels.size and direction * (levels[end] - levels[end - 1]) >= 0 { continue }

    for (at, size) in switches(levels[from..end], least, span) {
      edges.push(Edge { at: from + at, size, is_rise: direction > 0 })
    }

    from = end - 1
  }

  // The recording's ends can cut a smooth change short, so an edge there has to be abrupt.
  edges.filter(
    edge => 2 * span <= edge.at <= levels.size - 2 * span
      or 3 * (levels[edge.at] - levels[edge.at - 1]).abs() >= 2 * edge.size
  )
}

// A swing only rises or only falls. Returns where it changes by `least` within `span` samples, and
// by how much in all.
fn switches(swing: [Int], least: Int, span: Size) -> List<(Size, Int)> {
  var found = List<(Size, Int)>(), steepest = 0, jump = 0
  for at in 0..swing.size {
    here = change(swing, at, at + span)
    if here >= least {
      if here > jump { (steepest, jump) = (at, here) }
    } else if jump > 0 and at >= min(steepest + span, swing.size - 1) {
      // A smooth change goes on at much the same pace before and after its steepest part.
      size = change(swing, steepest - span, steepest + 2 * span)
      if 2 * size <= 3 * jump {
        half = swing[steepest..].find_where(level => 2 * (level - swing[steepest]).abs() >= jump)
          else panic("the jump's last sample is one")
        found.push((steepest + half, size))
      }

      jump = 0
    }
  }

  found
}

// How far a swing goes between two positions, which may lie beyond its ends.
fn change(swing: [Int], from: Int, to: Int) -> Int {
  (swing[min(to, swing.size - 1)] - swing[max(from, 0)]).abs()
}
