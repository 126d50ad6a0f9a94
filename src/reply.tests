import ./helpers { order_for, three_flashes }
import ./verdict { Verdict }

// The verdict's line, for a recording with a cycle of each grade.
fn line(verdict: Verdict) -> Text {
  cycles = [
    GradedCycle { start: 0, grade: :good(0) },
    GradedCycle { start: 10_000, grade: :hidden },
    GradedCycle { start: 20_000, grade: :faulty },
  ]
  verdict_line(Report { pattern: none, cycles, verdict }, order_for(three_flashes))
}

test "only a pass is called a pass" (verdict: Verdict) {
  word = match verdict {
    :passed => "pass"
    :failed(_) => "fail"
    :unclear(_) => "unclear"
  }

  expect line(verdict).starts_with("verdict {word} ")
}

test "a failure says what was found, and then what was listed" {
  expect line(:failed(:differs(:period(10_500, 10_000))))
    == "verdict fail the period is 10.5 s, not 10 s"
  expect line(:failed(:differs(:flash(200, 500)))) == "verdict fail a flash lasts 0.2 s, not 0.5 s"
  expect line(:failed(:differs(:eclipse(1300, 1000))))
    == "verdict fail an eclipse lasts 1.3 s, not 1 s"
}

test "hidden cycles are left out of the counts" {
  expect line(:failed(:erratic)) == "verdict fail 1 of 2 cycles out of tolerance"
  expect line(:unclear(:too_few_cycles))
    == "verdict unclear only 1 cycle within tolerance, of 3 needed"
}
