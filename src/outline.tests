test shortest_flash {
  10   => 3
  30   => 3
  31   => 4
  50   => 5
  1000 => 100
}

test "glints and dropouts go, and the shortest flashes and eclipses stay" {
  expect of([0, 0, 0, 9, 9, 0, 0, 0], 10) == [0, 0, 0, 0, 0, 0, 0, 0]
  expect of([9, 9, 9, 0, 0, 9, 9, 9], 10) == [9, 9, 9, 9, 9, 9, 9, 9]

  shortest: List<Int> = [0, 0, 0, 9, 9, 9, 0, 0, 0, 5, 5, 5, 0]
  expect of(shortest, 10) == shortest
}

test "each level becomes the lowest of the best window around it" (bytes: [u8], extra: u8) {
  levels = bytes.map(byte => Int(byte))
  width = 1 + extra % 12
  expected = List.filled_by(levels.size, at => {
    var best = 0
    for from in max(at + 1 - width, 0)..=at {
      best = max(best, levels[from..].first_items(width).min() else panic("it's not empty"))
    }

    best
  })

  expect without_peaks(levels, width) == expected
}
