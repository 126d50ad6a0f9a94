import ./helpers { lights, samples_of, shine }

fn sensed(light: Str, rate: Rate) -> List<Int> {
  samples_of(shine(light, 700, 20_000), 20_000, rate).map(sample => Int(sample))
}

fn removed(levels: [Int], rate: Rate) -> List<Int> { remove(levels.map(level => u32(level)), rate) }

test "in steady daylight nothing changes, however often the lamp switches" {
  rate = each(10, 35, 200)
  levels = sensed(each(lights + ["0.1+(0.1)", "0.05+(0.05)", "0.2+(0.02)"]), rate)
  expect removed(levels, rate) == levels
}

test "a steady rise is taken out, whether the lamp is mostly on or mostly off" {
  levels = sensed(each("0.5+(4.5)", "4.5+(0.5)"), 50)
  expect removed(List.filled_by(levels.size, at => levels[at] + 20 * at), 50) == levels
}

test "a sudden change is left in" {
  levels = List.filled(500, 1000) + List.filled(500, each(100, 6000))
  expect removed(levels, 50) == levels
}
