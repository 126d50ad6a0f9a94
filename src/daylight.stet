// Takes the slow changes of daylight out of a list of samples, so that a faint flash stands on
// level ground.
//
// It follows the daylight's pace and not its level, since the lamp may be on for most of the time.
// Whether it's on or off, it only switches now and then, so the usual change is the daylight's.
import ./order { Rate }
import ./outline { samples_in }

// The pace is taken over strides of this many milliseconds, and from this many on either side.
const stride_time = 100
const reach = 10

// Returns the samples as they'd be if the daylight had stayed as it began. In steady daylight
// they're unchanged.
pub fn remove(samples: [u32], rate: Rate) -> List<Int> {
  var levels = samples.map(sample => Int(sample))

  // A pass lags where the daylight's pace changes, and the second takes out most of what's left.
  for _ in 0..2 { flatten(edit levels, rate) }
  levels
}

// Returns about how much of the daylight `remove` may have left in `levels` near this sample.
// That's how much the change in a stride varies there, which is nothing on a steady slope.
pub fn leftover(samples: [u32], levels: [Int], near: Size, rate: Rate) -> Int {
  stride = samples_in(stride_time, rate)
  var changes = List<Int>()
  for at in max(near - reach * stride, stride)..min(near + reach * stride, levels.size) by stride {
    changes.push(Int(samples[at]) - levels[at] - (Int(samples[at - stride]) - levels[at - stride]))
  }

  (changes.max() else 0) - (changes.min() else 0)
}

fn flatten(edit levels: [Int], rate: Rate) {
  stride = samples_in(stride_time, rate)

  // The darkest of a few samples is steadier than any one of them.
  marks = List.filled_by(levels.size.ceil_div(stride), at => {
    levels[at * stride..].first_items(max(stride, 2)).min() else panic("no stride is empty")
  })

  changes = List.filled_by(max(marks.size - 1, 0), at => marks[at + 1] - marks[at])
  paces = List.filled_by(changes.size, at => usual_change(around(changes, at)))

  var daylight = 0.0
  for at in 0..marks.size {
    // Averaging keeps a sudden change of pace from leaving an edge where there was none.
    nearby = around(paces, at)
    pace = if nearby.is_empty() { 0.0 } else { F64(nearby.sum()) / F64(nearby.size * stride) }
    for edit level in levels.chunk_up_to(at, stride) {
      level -= daylight.round().to_int() else panic("no pace is far over 2^32")
      daylight += pace
    }
  }
}

fn around(items: [Int], at: Size) -> [Int] {
  items[max(at - reach, 0)..min(at + reach + 1, items.size)]
}

// The median, or whichever of its neighbors is nearest to no change. A quick light may switch in
// every stride, and then the median itself is one of its edges.
fn usual_change(changes: [Int]) -> Int {
  if changes.size < 3 { return 0 }

  sorted = changes.sorted()
  0.clamp(sorted[sorted.size / 2 - 1], sorted[sorted.size / 2 + 1])
}
