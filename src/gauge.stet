// Says which measured beats are like those of a pattern, and where they run through all of it.
import ./detector { Flash }
import ./order { Order }
import ./rhythm { Beat, Length, Rhythm }
import ./rotation { best_turn, rotated, worst_error }

// Returns a beat for each flash but the last, whose eclipse has no known end.
pub fn beats_of(flashes: [Flash]) -> List<Beat> {
  List.filled_by(max(flashes.size - 1, 0), at => beat_of(flashes, at))
}

fn beat_of(flashes: [Flash], at: Size) -> Beat {
  Beat { flash: flashes[at].length(), eclipse: flashes[at + 1].start - flashes[at].end }
}

// What counts as a beat of a pattern. A light whose average is near one end of the tolerance may
// have a cycle near the other. So if the pattern is within tolerance, a length may be like either
// the pattern's or the listed one. `is_listed` says whether it is.
pub type Gauge {
  pub readonly pattern: Rhythm,
  pub readonly reference: Rhythm,  // the listed rhythm if `is_listed`, or else the pattern again
  pub readonly timing: Length,
  pub readonly is_listed: Bool,
} where pattern.size == reference.size

pub fn Gauge.new(pattern: Rhythm, order: Order) -> Gauge {
  timing = order.tolerance.timing
  if pattern.size == order.listed.size {
    listed = rotated(order.listed, best_turn(pattern, order.listed))
    if worst_error(pattern, listed) <= timing {
      return Gauge { pattern, reference: listed, timing, is_listed: true }
    }
  }

  Gauge { pattern, reference: pattern, timing, is_listed: false }
}

// Whether the beat could be the pattern's beat at this position.
pub fn Gauge.admits(self, beat: Beat, at: Size) -> Bool {
  @is_near(beat.flash, @pattern[at].flash, @reference[at].flash)
    and @is_near(beat.eclipse, @pattern[at].eclipse, @reference[at].eclipse)
}

// The same for flash number `at`, but the listed light's eclipse may also be longer by what waves
// grazed off the flashes at its ends.
pub fn Gauge.admits_grazed(self, flashes: [Flash], at: Size, turn: Size) -> Bool {
  var beat = beat_of(flashes, at)
  if @is_listed and beat.eclipse > @pattern[turn].eclipse {
    lack = max(@pattern[turn].flash - beat.flash, 0)
      + max(@pattern[(turn + 1) % @pattern.size].flash - flashes[at + 1].length(), 0)
    beat.eclipse = max(beat.eclipse - lack, @pattern[turn].eclipse)
  }

  @admits(beat, turn)
}

fn Gauge.is_near(self, length: Length, usual: Length, reference: Length) -> Bool {
  min(usual, reference) - @timing <= length <= max(usual, reference) + @timing
}

// Whether flash number `at` and the one before or after it may be pieces of the pattern's flash at
// this turn. With a wide tolerance, a piece can be like a whole flash, and a wave like an eclipse.
fn Gauge.may_be_split(self, flashes: [Flash], at: Size, turn: Size) -> Bool {
  longest = max(@pattern[turn].flash, @reference[turn].flash) + @timing
  @is_listed
    and ((at > 0 and flashes[at].end - flashes[at - 1].start <= longest)
      or flashes[at + 1].end - flashes[at].start <= longest)
}

// Returns the beat of flash number `at`, if it can set the timing as the pattern's at this turn.
fn Gauge.sure_beat(self, flashes: [Flash], at: Size, turn: Size) -> Beat? {
  beat = beat_of(flashes, at)
  if @admits(beat, turn) and not @may_be_split(flashes, at, turn) { beat } else { none }
}

// Returns the pattern, begun with as many sure beats as there are from flash number `first` on.
pub fn Gauge.begun_with(self, flashes: [Flash], first: Size) -> Rhythm {
  var cycle = @pattern
  for turn in 0..min(flashes.size - 1 - first, cycle.size) {
    cycle[turn] = @sure_beat(flashes, first + turn, turn) else break
  }

  cycle
}

// Returns the pattern, ended with as many sure beats as lead up to flash number `next`.
pub fn Gauge.ended_with(self, flashes: [Flash], next: Size) -> Rhythm {
  var cycle = @pattern
  for back in 1..=min(next, cycle.size) {
    turn = cycle.size - back
    cycle[turn] = @sure_beat(flashes, next - back, turn) else break
  }

  cycle
}

// Returns the runs that have no piece of a split flash, and so can set the timing.
pub fn Gauge.sure_runs(self, flashes: [Flash]) -> List<Size> {
  find_runs(beats_of(flashes), self).filter(run => {
    for turn in 0..@pattern.size {
      if @may_be_split(flashes, run + turn, turn) { return false }
    }

    true
  })
}

// Returns where the beats run through the whole pattern. The runs don't overlap.
pub fn find_runs(beats: [Beat], gauge: Gauge) -> List<Size> {
  var runs = List<Size>(), at: Size = 0
  while at + gauge.pattern.size <= beats.size {
    if begins_run(beats[at..], gauge) {
      runs.push(at)
      at += gauge.pattern.size
    } else {
      at += 1
    }
  }

  runs
}

fn begins_run(beats: [Beat], gauge: Gauge) -> Bool {
  for at in 0..gauge.pattern.size {
    if not gauge.admits(beats[at], at) { return false }
  }

  true
}
