// Cuts a recording into the cycles of a given pattern, and says what was seen of each.
import ./detector { Flash, Time }
import ./gaps { Gaps }
import ./gauge { Gauge }
import ./grid { Cycle, Grid, Piece, are_placed, strays_are_blamed }
import ./order { Order }
import ./rhythm { Rhythm, period }
import ./sighting { Sighting, are_sighted, are_unbroken, share_no_flash }
import ./timetable { Slot }

// A pattern that expects more flashes than this is nearly all missing from any recording.
const max_slots = 100_000

pub type Survey {
  pub readonly pattern: Rhythm,
  pub readonly cycles: List<Cycle>,
  pub readonly slots: List<Slot>,          // one for each flash of the pattern, cycle after cycle
  pub readonly sightings: List<Sighting>,  // one for each slot
  pub readonly pieces: List<Piece?>,       // one for each flash, which is none if it fits no slot
  pub readonly oddities: Size,             // flashes that fit no slot, and breaks in the timing
}
  claim share_no_flash(@cycles, @pattern.size)

// Whether this flash shares its slot with another piece.
pub fn Survey.is_split(self, number: Size) -> Bool {
  slot = @pieces[number]?.slot else return false
  [number - 1, number + 1].any(
    other => @pieces.get(other) is some(some(piece)) and piece.slot == slot
  )
}

// Returns none unless the flashes run through the pattern at least twice.
pub fn survey(
  flashes: [Flash],
  duration: Time,
  pattern: Rhythm,
  order: Order,
  gaps: Gaps = Gaps(),
) -> Survey? {
  claim if result is some(found) {
    is_faithful(found, flashes, duration, gaps, order.tolerance.timing)
  }

  gauge = Gauge(pattern, order)
  runs = gauge.sure_runs(flashes)
  if runs.size < 2 or duration / period(pattern) * pattern.size > max_slots { return none }

  grid = best_grid(flashes, runs, gauge, order, gaps, duration)
  sightings = sighting.in_slots(grid.slots, grid.pieces, flashes, duration, gaps, gauge.timing)
  cycles = sighting.classify(grid.cycles, pattern.size, sightings, flashes, gaps)
  Survey {
    pattern,
    cycles,
    slots: grid.slots,
    sightings,
    pieces: grid.pieces,
    oddities: grid.oddities,
  }
}

// Allowing for waves is slow and forgiving, so it's only done if the listed light seems odd without
// it. That may just be because it drifted while it was partly hidden.
fn best_grid(
  flashes: [Flash],
  runs: [Size],
  gauge: Gauge,
  order: Order,
  gaps: Gaps,
  duration: Time,
) -> Grid {
  strict = Grid(flashes, runs, gauge, order, gaps, duration, allowing: :gaps)
  if strict.oddities == 0 or not gauge.is_listed { return strict }

  _ = take strict  // A day's grid takes a good part of a connection's memory.
  Grid(flashes, runs, gauge, order, gaps, duration, allowing: :gaps_and_waves)
}

// What every survey promises: it accounts for each flash, its sightings are true, and none of its
// complete cycles has a gap.
pub spec fn is_faithful(
  found: Survey,
  flashes: [Flash],
  duration: Int,
  gaps: Gaps,
  timing: Int,
) -> Bool {
  accounts_for(found, flashes, timing)
    and are_sighted(found.sightings, found.slots, flashes, duration, gaps, timing)
    and are_unbroken(found.cycles, found.pattern.size, flashes, gaps)
}

// Whether each flash is a piece of a slot, or else makes the cycle that it ends in irregular.
pub spec fn accounts_for(found: Survey, flashes: [Flash], timing: Int) -> Bool {
  are_placed(found.pieces, found.slots, flashes, timing)
    and found.pieces.size == flashes.size
    and strays_are_blamed(found.pieces, found.cycles, flashes)
}
