import ./helpers { order_for, quick_flashes, shine, three_flashes, without }

// Surveys a minute of a light, whose flashes are hidden if they start in one of these seconds.
fn hidden_in(light: Str, seconds: [Int]) -> Survey {
  flashes = without(shine(light, 100, 60_000), seconds)
  order = order_for(light)
  survey.survey(flashes, 60_000, order.listed, order) else panic("no survey")
}

test "each flash has to be seen at least half of the time" {
  expect not is_mostly_hidden(hidden_in(three_flashes, [31, 41, 51]))
  expect is_mostly_hidden(hidden_in(three_flashes, [21, 31, 41, 51]))
  expect not is_mostly_hidden(hidden_in(three_flashes, [21, 33, 41, 53]))
}

test "a miss that keeps time is noticed among those that waves make" {
  waves = [3, 4, 12, 21, 22, 34, 45, 46, 53]
  expect regular_miss(hidden_in(quick_flashes, waves)) is none
  expect regular_miss(hidden_in(quick_flashes, waves + [7, 17, 27, 37, 47, 57])) == 10_000
}

test "a miss isn't regular if its flash shows once" {
  expect regular_miss(hidden_in(quick_flashes, [7, 17, 37, 47])) is none
}

test "a wave ends a clear view" {
  expect longest_clear_view(hidden_in(three_flashes, [])) == 50_000
  expect longest_clear_view(hidden_in(three_flashes, [11])) == 30_000
}

test "two periods and ten seconds of darkness is the most that a swell is blamed for" {
  found = hidden_in(three_flashes, [])
  expect not is_too_long_dark(found, 30_000) and is_too_long_dark(found, 30_001)
}
