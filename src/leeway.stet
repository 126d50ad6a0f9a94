// How far a good light may seem to be out, given the `timing` tolerance.
//
// The spec functions write out their own figures, so that a slip here breaks a proof.
import ./detector { longest_step }
import ./gaps { blind_time }
import ./rhythm { Length }

// How far a flash may stick out of its slot. The slot was timed from another flash, which may
// itself be out by the tolerance.
pub fn around_slot(timing: Length) -> Int { 2 * timing }

// For one eclipse, which may be off by the tolerance. A slight graze may go unnoticed too.
pub fn with_graze(timing: Length) -> Int { 3 * timing / 2 }

// For cycles that waves hid. The light keeps its own time, but the flashes at the ends may have
// been grazed. `wander` is how far one of its cycles may differ from its period.
pub fn behind_wave(cycles: Size, wander: Int, timing: Length) -> Int {
  cycles * wander + with_graze(timing)
}

// For beats in which each flash and each eclipse may be off by the tolerance, as through a gap.
pub fn for_beats(beats: Size, timing: Length) -> Int { 2 * beats * timing }

// The same, but from the end of the first flash.
pub fn after_flash(beats: Size, timing: Length) -> Int { for_beats(beats, timing) - timing }

// A flash that's due this near a gap may have been left out because of it.
pub fn near_gap(timing: Length) -> Int { blind_time + timing }

// A flash that's due this near the start or the end of the recording may not have been measured.
pub fn near_end(timing: Length) -> Int { longest_step + timing }
