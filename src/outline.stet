// Separates what lasts in a list of brightness levels from what's too brief to be the lamp.
import ./order { Rate }

// No listed flash or eclipse has fewer samples than this.
const fewest_samples = 3

// How many samples it takes to cover this many milliseconds.
pub fn samples_in(time: Int, rate: Rate) -> Size { (time * rate).ceil_div(1000) }

// How many samples a flash needs in order to count.
pub fn shortest_flash(rate: Rate) -> Size { max(samples_in(100, rate), fewest_samples) }

// Returns the levels without their dropouts and glints. Every other edge stays where it was, and
// keeps its height.
pub fn of(levels: [Int], rate: Rate) -> List<Int> {
  without_peaks(without_dropouts(levels), shortest_flash(rate))
}

// Returns how much each level is changed by what's too brief to be a flash or an eclipse. That's
// nothing at an edge or on a slope, and up to the whole range of any noise.
pub fn ripple(levels: [Int], rate: Rate) -> List<Int> {
  var brief = without_dropouts(levels)
  for at, floor in without_peaks(levels, shortest_flash(rate)) { brief[at] -= floor }
  brief
}

// Fills each dip that's too short for an eclipse, unless the recording may have cut it short.
fn without_dropouts(levels: [Int]) -> List<Int> {
  List.filled_by(levels.size, at => {
    var filled = Int.max_value()
    for end in at + 1..=at + fewest_samples {
      window = levels[max(end - fewest_samples, 0)..min(end, levels.size)]
      filled = min(filled, window.max() else panic("it holds the level at `at`"))
    }

    filled
  })
}

// Lowers each level to the highest that's kept up around it for `width` samples, or until the end.
pub fn without_peaks(take levels: List<Int>, width: Size) -> List<Int> {
  // These shifts add up to every distance under `width`, so that a few passes cover a window.
  var shifts = List<Size>(), covered = 1
  while covered < width {
    shifts.push(min(covered, width - covered))
    covered *= 2
  }

  for shift in shifts {
    for at in shift..levels.size { levels[at - shift] = min(levels[at - shift], levels[at]) }
  }

  for shift in shifts {
    for at in reverse shift..levels.size { levels[at] = max(levels[at], levels[at - shift]) }
  }

  levels
}
