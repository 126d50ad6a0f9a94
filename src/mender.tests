import ./helpers {
  behind_wave, behind_waves, calm, clear_of, gaps_at, nine_quick_flashes, order_for, shine,
  three_flashes, with_extra,
}

// Returns the place of each flash, when the first and the last of them begin cycles.
fn places_of(light: Str, flashes: [Flash], lost: [(Int, Int)]) -> List<Size>? {
  order = order_for(light)
  gaps = gaps_at(lost)
  mender = Mender(order.listed, order.listed, order.tolerance, 0)
  fits = try mender.best_fits(clear_of(flashes, gaps), gaps, Ends { first: true, last: true })
  fits.map(fit => fit.place)
}

test "each flash keeps its place, whatever waves and gaps take, and so does each piece of one" {
  flashes = behind_waves(calm(33_000), [(3600, 3800), (11_000, 13_900)])
  expect places_of(three_flashes, flashes, [(21_000, 24_500)]) == [0, 1, 1, 2, 4, 5, 8, 9]
}

test "neither a wave nor a gap explains an extra flash or a long one" {
  var long = calm(33_000)
  long[4].end += 101
  flashes = each(long, with_extra(calm(33_000), 18_000, 18_200))
  expect places_of(three_flashes, behind_wave(flashes, 3000, 4500), [(23_000, 24_500)]) is none
}

test "a light may drift by its tolerance for each cycle that's lost, and no more" {
  late = each(700, 701)
  flashes =
    behind_wave(calm(33_000)[..9], 13_000, 14_500) + shine(three_flashes, 92_000 + late, 94_000)
  expect (places_of(three_flashes, flashes, [(30_000, 90_000)]) is not none) == (late == 700)
}

test "behind a wave a light keeps its own time" {
  late = each(150, 151)
  flashes = calm(33_000)[..9] + shine(three_flashes, 92_000 + late, 94_000)
  expect (places_of(three_flashes, flashes, []) is not none) == (late == 150)
}

// The best way to place the flashes up to the second gap isn't one that the later ones allow.
test "a piece between two gaps is placed by the flashes on both sides" {
  flashes = [
    Flash { start: 2000, end: 6500 },
    Flash { start: 12_260, end: 12_500 },
    Flash { start: 175_000, end: 179_500 },
  ]
  expect places_of("4.5+(1.5)", flashes, [(6900, 9560), (17_340, 170_900)]) == [0, 1, 29]
}

test "quick flashes after a gap are placed by the clipped long one that follows them" {
  light = "0.3+(0.7)+".repeat(6) + "2+(7)"
  real = shine(light, 2000, 11_000) + shine(light, 1_362_780, 1_378_500)
  flashes = behind_wave(real, 1_368_400, 1_370_000)
  expect places_of(light, flashes, [(12_000, 1_367_400)])?.last_items(3) == [642, 643, 644]
}

test "flashes between two gaps are placed so that the period can be kept across both" {
  real = shine(nine_quick_flashes, 2000, 11_000) + shine(nine_quick_flashes, 620_300, 671_000)
  flashes = behind_waves(real, [(629_960, 631_080), (633_280, 634_740)])
  places = places_of(nine_quick_flashes, flashes, [(11_760, 623_900), (637_650, 664_960)])
  expect places?.get(9) == 62 * 9 + 4
}
