import random
import ./helpers { clear_of, gaps_at, order_for, quick_flashes, shine, without }

// A quick light flashes at 0.1 s, 1.1 s and so on, except in these seconds.
fn interval_in(seconds: Int, dark: [Int], lost: [(Int, Int)] = []) -> Int? {
  (duration, gaps, order) = (1000 * seconds, gaps_at(lost), order_for(quick_flashes))
  flashes = without(shine(quick_flashes, 100, duration), dark)
  found = survey.survey(clear_of(flashes, gaps), duration, order.listed, order, gaps)
    else panic("no survey")
  steady_interval(found, duration)
}

// The seconds of a pause of this length at each of these times.
fn pauses(length: Int, starts: [Int]) -> List<Int> {
  starts.flat_map(start => List.filled_by(length, at => start + at))
}

test "a pause takes three flashes, three times, at an interval of up to 20 s" {
  expect interval_in(62, pauses(3, [10, 30, 50])) == 20_000
  expect interval_in(62, pauses(2, [10, 30, 50])) is none
  expect interval_in(52, pauses(3, [10, 30, 50])) is none
  expect interval_in(62, pauses(3, [10, 31, 52])) is none
  expect interval_in(62, pauses(3, [10, 29, 49])) is none
}

test "a pause is cleared once one of its flashes is seen, even at either end of the recording" {
  expect interval_in(62, pauses(3, [-2, 13, 28, 43, 58])) == 15_000
  expect interval_in(62, pauses(3, [13, 28, 43, 58])) is none
  expect interval_in(59, pauses(3, [-2, 13, 28, 43])) is none
}

test "a pause counts at the very start and end of the recording" {
  expect interval_in(43, pauses(3, [0, 20, 40])) == 20_000
}

test "a pause that was lost isn't counted, and doesn't end the others" {
  expect interval_in(62, pauses(3, [10, 50]), [(29_500, 32_500)]) is none
  expect interval_in(82, pauses(3, [10, 50, 70]), [(29_500, 32_500)]) == 20_000
}

test "a pause is named by its own interval, though others would fit" {
  expect interval_in(62, pauses(7, [5, 20, 35, 50])) == 15_000
  expect interval_in(62, pauses(3, List.filled_by(9, at => 7 * at))) == 7000
}

test "in any sea, a pause is found just when the rule says so" (seed: u64) {
  var rng = random.new(seed)
  (length, interval) = (rng.between(2, 4), rng.between(9, 22))
  starts = List.filled_by(9, at => at * interval + if rng.chance(0.1) { 1 } else { 0 })
  start = rng.below(interval)
  dark = pauses(length, starts.map(time => time - start)) + List.filled_by(8, _ => rng.below(62))

  var is_paused = false
  for step in 1..=20 {
    for first in -2..step - 2 {
      trios =
        List.filled_by(62, turn => pauses(3, [first + turn * step]).filter(at => 0 <= at < 62))
      if trios.all(due => due.all(at => dark.has(at))) and trios.count(due => due.size == 3) >= 3 {
        is_paused = true
      }
    }
  }

  expect (interval_in(62, dark) is not none) == is_paused
}
