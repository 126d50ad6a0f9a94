import ./helpers { behind_wave, calm, order_for, rhythm_of, shine, three_flashes, with_extra }

const tolerance = Tolerance { timing: 100, period: 200 }

fn compare(found: Str, listed: Str) -> Difference? {
  turn = rotation.best_turn(rhythm_of(found), rhythm_of(listed))
  difference(rhythm_of(found), rotated(rhythm_of(listed), turn), tolerance)
}

test "a rhythm may be listed from any of its flashes" {
  expect compare("1+(1)+2+(3)+1+(9)", each("2+(3)+1+(9)+1+(1)", "1+(9)+1+(1)+2+(3)")) is none
}

test "a tolerance includes its limit" {
  expect compare(each("1.1+(4.1)", "0.9+(3.9)"), "1+(4)") is none
  expect compare("1.101+(4)", "1+(4)") == :flash(1101, 1000)
  expect compare("1+(3.899)", "1+(4)") == :eclipse(3899, 4000)
  expect compare("1.1+(1.1)+1.001+(6)", "1+(1)+1+(6)") == :period(9201, 9000)
  expect compare("0.5+(1)+0.5+(8)", three_flashes) == :flash_count(2, 3)
}

// Returns the first letter of each cycle's grade, with the period's tolerance at 50 ms.
fn grades(flashes: [Flash], pattern: Str = three_flashes) -> Text {
  order = Order { ..order_for(three_flashes), tolerance: Tolerance { timing: 100, period: 50 } }
  found = survey.survey(flashes, 55_000, rhythm_of(pattern), order) else panic("no survey")
  letters: List<Text> = grade_cycles(found, flashes, order.listed, order)
    .filter_map(cycle => match cycle.grade {
      :good(_) => "g"
      :hidden => "h"
      :faulty => "f"
      :cut_short => none
    })

  letters.join("")
}

test "hidden cycles are set aside, and irregular ones are faulty" {
  expect grades(with_extra(behind_wave(calm(55_000), 13_000, 14_500), 38_000, 38_300)) == "ghgfg"
}

test "a wave that grazes a flash doesn't make two periods faulty" {
  expect grades(behind_wave(calm(55_000), 21_000, 22_080)) == "ghhgg"
}

test "a flash that is late, and has lost nothing, makes two periods faulty" {
  var flashes = calm(55_000)
  flashes[6] = Flash { start: 22_080, end: 22_580 }
  expect grades(flashes) == "gffgg"
}

test "lost light doesn't excuse a long flash or a short eclipse" {
  listed = rhythm_of("1+(4)")
  closing = Flash { start: 5000, end: 5100 }
  expect fits([Flash { start: 0, end: 500 }, closing], listed, tolerance, [900, 900])
  expect not fits([Flash { start: 0, end: 1101 }, closing], listed, tolerance, [900, 900])
  expect not fits([Flash { start: 500, end: 1101 }, closing], listed, tolerance, [900, 900])
}

// Each of this light's flashes is 90 ms longer than listed, which is within tolerance.
const generous = "0.59+(0.91)+0.59+(0.91)+0.59+(6.41)"

test "a flash in a hidden cycle is held to its listed length, and not to the light's usual one" {
  var flashes = behind_wave(shine(generous, 2000, 55_000), 23_000, 24_500)
  flashes[7].end = 25_600
  expect grades(flashes, generous) == "gghgg"

  flashes[7].end = 25_601
  expect grades(flashes, generous) == "ggfgg"
  expect grades(behind_wave(flashes, 25_200, 25_400), generous) == "ggfgg"
}

test "a flash in a cycle that the recording cuts short is held to its listed length" {
  var flashes = shine(generous, 2000, 55_000)
  flashes[16].end = 54_101
  expect grades(flashes, generous) == "gggggf"
}

test "the next cycle's flash doesn't stand in for a missing one, though it's within tolerance" {
  var order = order_for("0.1+(0.2)+0.1+(0.3)+0.1+(0.4)+0.1+(0.5)+0.1+(0.2)")
  order.tolerance.period = 400

  // The listed light's first flash is missing, and each eclipse is 0.1 s from the one before it.
  flashes = shine("0.1+(0.3)+0.1+(0.4)+0.1+(0.5)+0.1+(0.5)", 1000, 5000)
  expect fits(flashes[..6], order.listed, order.tolerance, [0; 6])
  expect grade_complete(flashes, 0, [100; 5], order.listed, order) == :faulty
}

test "a slow light is good while one listed period still holds all of its flashes" {
  var order = order_for("1+(1)+2+(1)")
  order.tolerance = Tolerance { timing: 400, period: 2000 }
  (light, grade) = each(("1.3+(1.3)+2.399+(1)", Grade.good(0)), ("1.3+(1.3)+2.4+(1)", Grade.faulty))
  usual: List<Int> = rhythm_of(light).map(beat => beat.flash)
  expect grade_complete(shine(light, 1000, 9000), 0, usual, order.listed, order) == grade
}

test "a long flash is a fault of each cycle that it shines in, unless it's only a little early" {
  (start, end, expected) =
    each((15_000, 32_500, "gfffg"), (21_800, 22_500, "ghfgg"), (21_799, 22_500, "gffgg"))
  expect grades(with_extra(behind_wave(calm(55_000), start, end), start, end)) == expected
}
