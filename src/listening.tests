import ./helpers { samples_of, shine, three_flashes }

// The number of each sample that completes a round, counting from one.
fn round_ends(rate: Rate, period: Int) -> List<Int> {
  var listening = Listening(rate, period), ends = List<Int>()
  while not listening.is_over() {
    if listening.add(3000) { ends.push(listening.samples.size) }
  }

  ends
}

test round_ends {
  50, 10_000 => [1000, 2000, 3000, 4000, 5000]
  50, 1000   => [500, 1000, 1500, 2000, 2500]
  50, 5010   => [501, 1002, 1503, 2004, 2505]
  10, 5020   => [101, 201, 302, 402, 502]
}

test "the recording begins with the first sample, and not with the round that had the light" {
  flashes = shine(three_flashes, 22_000, 40_000)
  var listening = Listening(50, 10_000)
  for sample in samples_of(flashes, 40_000, 50) { _ = listening.add(sample) }

  (contrast, heard) = listening.choose() else panic("no choice")
  expect contrast == 200 and heard.flashes == flashes and heard.duration() == 40_000
}
