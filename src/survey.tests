import ./helpers {
  behind_wave, behind_waves, calm, clear_of, gaps_at, order_for, rhythm_of, shine, three_flashes,
  with_extra,
}

// Returns the first letter of each cycle's kind, unless the recording cuts it short. In 55 s of
// `calm`, five cycles are complete, and the recording ends in the sixth.
fn kinds(flashes: [Flash], gaps: Gaps = Gaps()) -> Text {
  found = survey(flashes, 55_000, rhythm_of(three_flashes), order_for(three_flashes), gaps)
    else return "none"
  letters: List<Text> = found.cycles.filter_map(cycle => match cycle.kind {
    :complete(_) => "c"
    :interrupted(_) => "-"
    :hidden => "h"
    :irregular => "i"
    :cut_short => none
  })

  letters.join("")
}

test "the cycles that the recording cuts short are neither complete nor hidden" {
  found = survey(
    shine(three_flashes, -1000, 35_000),
    35_000,
    rhythm_of(three_flashes),
    order_for(three_flashes),
  )
  expect found?.cycles == [
    Cycle { start: 0, kind: :cut_short },
    Cycle { start: 9000, kind: :complete(2) },
    Cycle { start: 19_000, kind: :complete(5) },
    Cycle { start: 29_000, kind: :cut_short },
  ]
}

test "a wave that hides, clips or splits a flash hides its cycle" {
  (from, to) = each((23_000, 24_500), (23_000, 23_700), (23_800, 26_000), (23_700, 23_800))
  expect kinds(behind_wave(calm(55_000), from, to)) == "cchcc"
}

test "a wave over a cycle's first flash also hides where the cycle before it ends" {
  expect kinds(behind_wave(calm(55_000), 21_000, 23_000)) == "chhcc"
  expect kinds(behind_wave(calm(55_000), 21_000, 23_000 - 700)) == "chhcc"
}

test "cycles are hidden at the start and the end of a recording too" {
  expect kinds(behind_wave(calm(55_000), 0, 14_000)) == "hhccc"
  expect kinds(behind_wave(calm(55_000), 35_000, 55_000)) == "ccchh"
}

test "an extra flash makes its cycle irregular, even if a wave hides another" {
  start = each(22_800, 27_000, 31_500)
  expect kinds(with_extra(calm(55_000), start, start + 200)) == "ccicc"
  expect kinds(with_extra(behind_wave(calm(55_000), 23_300, 24_200), start, start + 200)) == "ccicc"
}

test "an extra flash counts in a cycle that the recording cuts short" {
  expect kinds(with_extra(calm(55_000), 500, 700)) == "iccccc"
}

test "a flash that's too long makes its cycle irregular" {
  var flashes = calm(55_000)
  flashes[7].end += 101
  expect kinds(flashes) == "ccicc"
}

test "a light that loses time behind a wave is irregular" {
  flashes = calm(23_000) + shine(three_flashes, 33_000, 55_000)
  expect kinds(flashes) == "ccicc"
}

test "a pattern has to be seen twice" {
  expect kinds(behind_wave(calm(55_000), 23_000, 55_000)) == "cchhh"
  expect kinds(behind_wave(calm(55_000), 21_000, 55_000)) == "none"
  expect kinds([]) == "none"
}

test "a wave that grazes the first complete cycle doesn't put the ones before it out of place" {
  var flashes = behind_waves(calm(55_000), [(3000, 4500), (13_000, 14_500), (21_000, 22_095)])
  flashes[0] = Flash { start: 1990, end: 2490 }
  expect kinds(flashes) == "hhccc"
}

test "a gap interrupts its cycle, or hides it if it takes a flash" {
  (from, to, expected) = each(
    (28_000, 28_020, "cc-cc"),
    (23_000, 26_000, "cchcc"),
    (22_200, 23_700, "chhcc"),
    (0, 3000, "hcccc"),
  )
  gaps = gaps_at([(from, to)])
  expect kinds(clear_of(calm(55_000), gaps), gaps) == expected
}

test "a flash is lost if it's due within 0.2 s and the tolerance of a gap, and else it's missed" {
  (from, to, expected) = each(
    (23_600, 23_620, Sighting.lost),
    (23_000, 23_201, Sighting.lost),
    (23_000, 23_200, Sighting.missed),
    (24_299, 24_500, Sighting.lost),
    (24_300, 24_500, Sighting.missed),
  )
  order = order_for(three_flashes)
  flashes = behind_wave(calm(55_000), 23_500, 24_000)
  found = survey(flashes, 55_000, order.listed, order, gaps_at([(from, to)])) else panic("none")
  expect found.slots.find_where(slot => slot.start == 23_500).map(at => found.sightings[at])
    == expected
}

// The light loses 0.9 s in a gap of a hundred cycles, so the flashes beyond it are far from their
// places by the pattern's period.
test "the flashes on both sides of a long gap fix their own timing, with or without a run" {
  (from, until) = each((0, 1_026_000), (0, 1_050_000), (23_000, 1_050_000))
  gaps = gaps_at([(26_000, 1_022_000)])
  real = calm(26_000) + shine(three_flashes, 1_022_900, until)
  flashes = behind_wave(real, 0, from)
  order = order_for(three_flashes)
  found = survey(flashes, until, order.listed, order, gaps) else panic("no survey")
  expect found.oddities == 0
  expect found.sightings.count(sighting => sighting is :whole(_)) == flashes.size
}
