import ./helpers {
  behind_wave, calm, clear_of, gaps_at, order_for, shine, three_flashes, with_extra,
}

fn places_of(flashes: [Flash], lost: [(Int, Int)]) -> List<Size>? {
  order = order_for(three_flashes)
  gaps = gaps_at(lost)
  Tracer(order.listed, order.tolerance).trace(clear_of(flashes, gaps), gaps)
}

test "each flash keeps its place, whatever the gaps take" {
  expect places_of(calm(200_000)[..7], [(0, 3000), (13_000, 14_500)]) == [1, 2, 3, 5, 6]
  expect places_of(calm(200_000), [(4500, 103_000), (104_500, 194_500)]) == [0, 1, 31, 59]
}

test "a gap explains no flash that's missing elsewhere, and no extra one" {
  lost = [(23_000, 24_500)]
  expect places_of(calm(200_000), lost) is not none
  expect places_of(behind_wave(calm(200_000), 25_000, 26_000), lost) is none
  expect places_of(behind_wave(calm(200_000), 22_000, 22_500), lost) is none
  expect places_of(with_extra(calm(200_000), 28_000, 28_500), lost + [(26_000, 27_500)]) is none
}

test "a light may drift by its tolerance for each cycle that's lost, and no more" {
  late = each(700, 701)
  flashes = calm(200_000)[..9] + shine(three_flashes, 92_000 + late, 120_000)
  expect (places_of(flashes, [(30_000, 90_000)]) is not none) == (late == 700)
}
