// How far one crew's check has got.
import ./listening { Listening }
import ./order { Order }
import ./recording { Recording }
import ./rhythm { period }
import ./verdict { Doubt, Report }

// A check only listens until it has a contrast, so one that was given a number never does.
pub type Stage = listening(Listening) | recording(Recording)

pub fn Stage.new(order: Order) -> Stage {
  claim (result is :listening(_)) == (order.contrast is none)

  match order.contrast {
    some(contrast) => :recording(Recording(order.rate, contrast))
    none => :listening(Listening(order.rate, period(order.listed)))
  }
}

// Whether it takes no more samples.
pub fn Stage.is_over(self) -> Bool {
  match self {
    :listening(heard) => heard.is_over()
    :recording(recorded) => recorded.is_full()
  }
}

pub fn Stage.judge(self, order: Order) -> Report {
  // No light passes or fails before a contrast is chosen.
  claim if self is :listening(_) { result.verdict is :unclear(_) and result.pattern is none }

  // Afterwards a report goes by the recording alone, wherever its contrast came from.
  claim if self is :recording(recorded) {
    result == verdict.judge(order, recorded.flashes, recorded.duration(), recorded.gaps)
  }

  match self {
    :listening(heard) => {
      doubt: Doubt = if heard.is_over() { :no_light } else { :no_contrast_yet }
      Report { pattern: none, cycles: [], verdict: :unclear(doubt) }
    }
    :recording(recorded) =>
      verdict.judge(order, recorded.flashes, recorded.duration(), recorded.gaps)
  }
}
