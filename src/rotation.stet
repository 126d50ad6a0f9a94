// A rhythm can be written from any of its flashes. This picks the one to write it from.
import ./rhythm { Beat, Length, Rhythm }

// Returns the same rhythm, begun `turn` beats later.
pub fn rotated(beats: Rhythm, turn: Size) -> Rhythm {
  require turn < beats.size
  claim result.size == beats.size
  claim every at in 0..beats.size { result[at] == beats[(at + turn) % beats.size] }

  beats[turn..] + beats[..turn]
}

// Returns the rhythm begun after its longest eclipse, as a list of lights would write it.
pub fn canonical(beats: Rhythm) -> Rhythm {
  claim any turn in 0..beats.size { result == rotated(beats, turn) }
  claim every turn in 0..beats.size { not is_preferred(rotated(beats, turn), result) }

  rotated(beats, first_turn(beats))
}

// Returns which beat `canonical` begins with.
pub fn first_turn(beats: Rhythm) -> Size {
  claim result < beats.size
  claim every turn in 0..beats.size {
    not is_preferred(rotated(beats, turn), rotated(beats, result))
  }

  var best: Size = 0
  for turn in 0..beats.size {
    invariant best < beats.size

    // No turn so far is preferred to the best one, which is what the step below carries forward.
    invariant every earlier in 0..turn {
      not is_preferred(rotated(beats, earlier), rotated(beats, best))
    }

    prove every earlier in 0..=turn {
      is_consistent(rotated(beats, earlier), rotated(beats, best), rotated(beats, turn))
    } by {
      preference_is_an_order(rotated(beats, earlier), rotated(beats, best), rotated(beats, turn))
    }

    if is_preferred(rotated(beats, turn), rotated(beats, best)) { best = turn }
  }

  best
}

// The ranking comes first, so that a few milliseconds of measuring error don't choose between
// eclipses that are meant to be equal. The exact lengths only break a tie.
fn is_preferred(beats: Rhythm, other: Rhythm) -> Bool {
  ours = ranking(beats)
  theirs = ranking(other)
  ours > theirs or (ours == theirs and beats > other)
}

// The rank of each eclipse, from the last to the first, and then of each flash, from the first.
fn ranking(beats: Rhythm) -> List<Int> {
  claim never panics

  ranks(beats.map(beat => beat.eclipse)).reversed() + ranks(beats.map(beat => beat.flash))
}

// Returns, for each length, how many of the others are clearly shorter.
fn ranks(lengths: [Length]) -> List<Int> {
  lengths.map(length => lengths.count(other => other + other / 8 + 40 < length))
}

// A rhythm is written the same way whichever of its flashes was seen first.
pub proof fn start_is_ignored(beats: Rhythm, turn: Size) {
  require turn < beats.size

  claim canonical(rotated(beats, turn)) == canonical(beats)

  size = beats.size
  turned = rotated(beats, turn)
  prove every more in 0..size {
    rotated(turned, more) == rotated(beats, turn_sum(turn, more, size))
  } by {
    turns_add(beats, turn, more)
  }

  prove every total in 0..size {
    rotated(beats, total) == rotated(turned, turn_difference(total, turn, size))
  } by {
    turns_add(beats, turn, turn_difference(total, turn, size))
  }

  prove not is_preferred(canonical(turned), canonical(beats))
  prove not is_preferred(canonical(beats), canonical(turned))
}

spec fn turn_sum(a: Int, b: Int, size: Int) -> Int {
  if a + b < size { a + b } else { a + b - size }
}

spec fn turn_difference(a: Int, b: Int, size: Int) -> Int {
  if a >= b { a - b } else { a - b + size }
}

proof fn turns_add(beats: Rhythm, first: Size, second: Size) {
  require first < beats.size, second < beats.size

  claim rotated(rotated(beats, first), second)
    == rotated(beats, turn_sum(first, second, beats.size))
}

spec fn is_consistent(a: Rhythm, b: Rhythm, c: Rhythm) -> Bool {
  not is_preferred(c, c)
    and (is_preferred(a, b) or not is_preferred(c, b) or not is_preferred(a, c))
}

proof fn preference_is_an_order(a: Rhythm, b: Rhythm, c: Rhythm) { claim is_consistent(a, b, c) }

// Returns which flash of the listed rhythm lines up best with the pattern's first.
pub fn best_turn(pattern: Rhythm, listed: Rhythm) -> Size {
  claim result < listed.size

  if pattern.size != listed.size { return 0 }
  errors = List.filled_by(listed.size, turn => worst_error(pattern, rotated(listed, turn)))
  errors.find_min_by(error => error) else panic("a rhythm has a beat")
}

pub fn worst_error(pattern: Rhythm, listed: Rhythm) -> Int {
  var worst = 0
  for at, beat in pattern {
    worst = max(worst, (beat.flash - listed[at].flash).abs())
    worst = max(worst, (beat.eclipse - listed[at].eclipse).abs())
  }

  worst
}
