// Works out which rhythm a light was most likely set to.
//
// Each length is measured up to a sample off, and which way depends on where the recording starts.
// That can tip it over a threshold in the wording, or in choosing the first flash. So both of those
// go by the nominal rhythm, which is the same from every start.
import ./order { Order }
import ./rhythm { Beat, Length, Rhythm, period }
import ./rotation { canonical, first_turn, rotated }

// Lights are set in whole multiples of this many milliseconds, as a rule.
const setting_step = 50

// Both are written from the same flash.
pub data Pattern { measured: Rhythm, nominal: Rhythm }

pub fn identify(measured: Rhythm, order: Order) -> Pattern {
  claim any turn in 0..measured.size { result.measured == rotated(measured, turn) }

  // The listed rhythm never hides more than the measuring error.
  claim is_measure_of(result.measured, result.nominal, order.sample_time())

  claim if is_measure_of_listed(measured, order) { result.nominal == canonical(order.listed) }

  nominal = as_listed(measured, order) else rounded(measured, order.sample_time()) else measured
  turn = first_turn(nominal)
  prove rotated(nominal, turn) == canonical(nominal)
  proof turning_keeps_measure(measured, nominal, order.sample_time(), turn)
  Pattern { measured: rotated(measured, turn), nominal: rotated(nominal, turn) }
}

// Whether each flash, each eclipse and the period are within `error` of the real ones.
pub fn is_measure_of(measured: Rhythm, real: Rhythm, error: Length) -> Bool {
  measured.size == real.size
    and (period(measured) - period(real)).abs() <= error
    and every at in 0..real.size { measured[at].is_like(real[at], error) }
}

pub spec fn is_measure_of_listed(measured: Rhythm, order: Order) -> Bool {
  any turn in 0..order.listed.size {
    is_measure_of(measured, rotated(order.listed, turn), order.sample_time())
  }
}

// Returns the listed rhythm, lined up with the measured one, if the samples can't tell them apart.
fn as_listed(measured: Rhythm, order: Order) -> Rhythm? {
  claim (result is not none) == is_measure_of_listed(measured, order)
  claim if result is some(listed) {
    is_measure_of(measured, listed, order.sample_time())
      and canonical(listed) == canonical(order.listed)
  }

  for turn in 0..order.listed.size {
    listed = rotated(order.listed, turn)
    proof rotation.start_is_ignored(order.listed, turn)
    if is_measure_of(measured, listed, order.sample_time()) { return listed }
  }

  none
}

// Returns the nearest rhythm of round lengths, if the samples can't tell them apart.
fn rounded(measured: Rhythm, sample_time: Length) -> Rhythm? {
  claim if result is some(beats) { is_measure_of(measured, beats, sample_time) }

  var beats = List<Beat>()
  for beat in measured {
    beats.push(Beat { flash: try round(beat.flash), eclipse: try round(beat.eclipse) })
  }

  // The period is an average of two cycles or more, so it's known better than the other lengths.
  is_period_close = (period(measured) - period(beats)).abs() <= sample_time / 2 + 1
  if is_period_close and is_measure_of(measured, beats, sample_time) { beats } else { none }
}

fn round(length: Length) -> Length? {
  Length.of((length + setting_step / 2) / setting_step * setting_step)
}

proof fn turning_keeps_measure(measured: Rhythm, real: Rhythm, error: Length, turn: Size) {
  require is_measure_of(measured, real, error), turn < real.size

  claim is_measure_of(rotated(measured, turn), rotated(real, turn), error)

  prove period(rotated(measured, turn)) == period(measured)
  prove period(rotated(real, turn)) == period(real)
}
