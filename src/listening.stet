// The samples that a crew has sent while the server has yet to choose a contrast.
//
// This is given nothing but the rate and the listed period, so nothing else can sway the choice.
import ./choice
import ./detector { Brightness }
import ./order { Contrast, Rate }
import ./recording { Recording }

const shortest_round = 10_000
const max_rounds = 5

pub type Listening {
  pub readonly rate: Rate,
  pub readonly period: Int,
  pub readonly samples: List<u32> = [],
}

pub fn Listening.new(rate: Rate, period: Int) -> Listening { Listening { rate, period } }

pub fn Listening.is_over(self) -> Bool { @complete_rounds() >= max_rounds }

// Takes the next sample, and returns whether it completes a round.
pub fn Listening.add(edit self, sample: Brightness) -> Bool {
  require not @is_over()

  // Every sample is kept, in order.
  claim @samples == old @samples + [u32(sample)]

  before = @complete_rounds()
  @samples.push(u32(sample))
  @complete_rounds() > before
}

// If some flash counts, returns the contrast, and the recording that it makes of every sample.
pub fn Listening.choose(self) -> (Contrast, Recording)? {
  // The choice is made from the samples, the rate and the listed period alone.
  claim result?.0 == choice.choose(@samples, @rate, @period)

  // The recording is the one that a crew who gave that contrast would have by now.
  claim if result is some((contrast, recorded)) {
    recorded == recording.live(@samples, @rate, contrast)
  }

  contrast = try choice.choose(@samples, @rate, @period)
  (contrast, recording.of(@samples, @rate, contrast))
}

fn Listening.complete_rounds(self) -> Size {
  @samples.size * 1000 / (@rate * max(2 * @period, shortest_round))
}
