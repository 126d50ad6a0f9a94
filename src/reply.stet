// The lines that the server sends, without their line ends. A client can go by each one's first
// word.
import ./detector { Flash }
import ./grading { Difference, GradedCycle }
import ./order { Contrast, Order }
import ./rhythm { notation, period, seconds }
import ./verdict { Report, faulty_count, good_count, least_time_for_one_flash }
import ./wording { describe }

pub fn ready(order: Order) -> Text { "ready {describe(order.listed)}" }

pub fn contrast(chosen: Contrast?) -> Text {
  if chosen is some(number) { "contrast {number}" } else { "contrast none" }
}

pub fn flash(seen: Flash) -> Text { "flash {seconds(seen.start)} {seconds(seen.length())}" }

pub fn report(outcome: Report, order: Order) -> List<Text> {
  // The verdict is always the last line, and only a pass is called a pass.
  claim result.last() is some(line)
    and line.starts_with("verdict pass ") == (outcome.verdict is :passed)

  // Nor is a doubt ever called a failure.
  claim if outcome.verdict is :unclear(_) {
    result.last() is some(line) and line.starts_with("verdict unclear ")
  }

  var lines = outcome.cycles.filter_map(cycle => cycle_line(cycle))
  if outcome.pattern is some(pattern) {
    lines.push("measured {notation(pattern.measured)} period {seconds(period(pattern.measured))}")
    lines.push("pattern {describe(pattern.nominal)}")
  } else {
    lines.push("pattern none")
  }

  lines.push(verdict_line(outcome, order))
  lines
}

fn cycle_line(cycle: GradedCycle) -> Text? {
  grade = match cycle.grade {
    :good(_) => "good"
    :hidden => "hidden"
    :faulty => "faulty"
    :cut_short => return none
  }

  "cycle {seconds(cycle.start)} {grade}"
}

fn verdict_line(outcome: Report, order: Order) -> Text {
  good = good_count(outcome.cycles)
  faulty = faulty_count(outcome.cycles)
  progress =
    "{good} {if good == 1 { "cycle" } else { "cycles" }} within tolerance, of {order.cycles} needed"
  faults = "{faulty} of {good + faulty} cycles out of tolerance"
  match outcome.verdict {
    :passed => "verdict pass {progress}"
    :failed(:no_flashes) => "verdict fail no flash was seen"
    :failed(:differs(difference)) => "verdict fail {explain(difference)}"
    :failed(:erratic) => "verdict fail {faults}"
    :unclear(:no_pattern) => "verdict unclear no pattern was seen twice"
    :unclear(:too_few_cycles) => "verdict unclear only {progress}"
    :unclear(:some_faulty) => "verdict unclear {faults}"
    :unclear(:unconfirmed(difference)) => "verdict unclear so far {explain(difference)}"
    :unclear(:mostly_hidden) => "verdict unclear a flash was hidden more often than it was seen"
    :unclear(:regular_miss(time)) => "verdict unclear a flash goes missing every {seconds(time)} s"
    :unclear(:gone_dark(time)) => "verdict unclear no flash was seen after {seconds(time)} s"
    :unclear(:outage(misses, from)) => {
      "verdict unclear a flash was missed {misses} times in a row from {seconds(from)} s"
    }
    :unclear(:too_brief) => {
      least = seconds(least_time_for_one_flash)
      "verdict unclear record for at least {least} s from the first flash"
    }
    :unclear(:steady_pause(time)) => {
      "verdict unclear three or more flashes in a row go missing every {seconds(time)} s"
    }
    :unclear(:no_contrast_yet) => "verdict unclear no contrast has been chosen yet"
    :unclear(:no_light) => "verdict unclear no light stood out from the noise"
  }
}

fn explain(difference: Difference) -> Text {
  match difference {
    :flash_count(found, listed) => "a cycle has {found.with_noun("flash", "flashes")}, not {listed}"
    :period(found, listed) => "the period is {seconds(found)} s, not {seconds(listed)} s"
    :flash(found, listed) => "a flash lasts {seconds(found)} s, not {seconds(listed)} s"
    :eclipse(found, listed) => "an eclipse lasts {seconds(found)} s, not {seconds(listed)} s"
  }
}
