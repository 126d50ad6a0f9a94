import random
import ./grading { Grade }
import ./helpers {
  behind_wave, behind_waves, calm, clear_of, gaps_at, in_swell, lights, nine_quick_flashes,
  order_for, quick_flashes, rhythm_of, shine, three_flashes, west_cardinal, with_extra, without,
}
import ./order { Tolerance }
import ./reply
import ./rhythm { Beat, Rhythm, notation, seconds }

fn verdict_on(listed: Str, flashes: [Flash], duration: Time) -> Verdict {
  judge(order_for(listed), flashes, duration).verdict
}

// The verdict on a light that shines as `real` says, in calm water.
fn in_calm(listed: Str, real: Str, duration: Time = 60_000) -> Verdict {
  verdict_on(listed, shine(real, 2000, duration), duration)
}

// The report on what these gaps leave of the flashes.
fn through_gaps(listed: Str, flashes: [Flash], duration: Time, lost: [(Int, Int)]) -> Report {
  gaps = gaps_at(lost)
  judge(order_for(listed), clear_of(flashes, gaps), duration, gaps)
}

// The same gap, in each of the first `count` cycles of ten seconds.
fn every_ten_seconds(from: Int, to: Int, count: Int) -> List<(Int, Int)> {
  List.filled_by(count, cycle => (from + 10_000 * cycle, to + 10_000 * cycle))
}

// What a pass takes.

test "a light passes once its third cycle is complete, and not before" {
  expect in_calm(three_flashes, three_flashes, 32_500) == :unclear(:too_few_cycles)
  expect in_calm(three_flashes, three_flashes, 32_501) == :passed
}

test "a hidden cycle doesn't count toward a pass, or against one" {
  flashes = behind_wave(calm(44_000), 13_000, 14_500)
  expect verdict_on(three_flashes, flashes[..9], 34_000) == :unclear(:too_few_cycles)
  expect verdict_on(three_flashes, flashes, 44_000) == :passed
}

test "a cycle that lost one sample isn't good, though all of its flashes were seen" {
  flashes = calm(64_000)
  report = through_gaps(three_flashes, flashes, 64_000, every_ten_seconds(8000, 8010, 6))
  expect report.cycles.count(cycle => cycle.grade is :hidden) == 6
  expect report.verdict == :unclear(:too_few_cycles)
}

test "one faulty cycle in ten is forgiven, and the agreed number of them fails a light" {
  var flashes = with_extra(calm(103_000), 18_000, 18_300)
  expect verdict_on(three_flashes, flashes, 103_000) == :passed
  expect verdict_on(three_flashes, flashes[..29], 93_000) == :unclear(:some_faulty)

  flashes = with_extra(with_extra(flashes, 37_000, 37_200), 80_500, 80_900)
  expect verdict_on(three_flashes, flashes, 103_000) == :failed(:erratic)
}

test "flashes at both ends of the tolerance are all good" {
  longer = [3, 7, 8, 14, 19, 22, 27]
  flashes = List.filled_by(30, at => Flash {
    start: 2000 + 5000 * at,
    end: 2000 + 5000 * at + if longer.has(at) { 580 } else { 420 },
  })

  report = judge(order_for("0.5+(4.5)"), flashes, 150_000)
  expect report.verdict == :passed and good_count(report.cycles) == 29
}

// Each length is usually near one end of its tolerance, and now and then anywhere within it.
test "in calm water, every cycle that's within tolerance is good, however they vary" (seed: u64) {
  var rng = random.new(seed)
  light = each(lights)
  listed = rhythm_of(light)
  var order = order_for(light)
  order.tolerance.period = 200 * listed.size

  usual = List.filled_by(2 * listed.size, _ => rng.between(-100, 100))
  cycles = rng.between(3, 12)
  var flashes = List<Flash>(), time = 200
  for at in 0..=cycles * listed.size {
    turn = at % listed.size
    (flash_error, eclipse_error) = if rng.chance(0.3) {
      (rng.between(-100, 100), rng.between(-100, 100))
    } else {
      (usual[2 * turn], usual[2 * turn + 1])
    }

    // The last flash only closes a cycle, and is of the listed length.
    end = time + listed[turn].flash + if at < cycles * listed.size { flash_error } else { 0 }
    flashes.push(Flash { start: time, end })
    time = end + listed[turn].eclipse + eclipse_error
  }

  duration = flashes[flashes.size - 1].end + 100
  report = judge(order, flashes, duration)
  is_too_brief = listed.size == 1 and duration < 60_200
  expect report.verdict == if is_too_brief { :unclear(:too_brief) } else { :passed }
  expect good_count(report.cycles) >= cycles - 1 and faulty_count(report.cycles) == 0
}

// In the last cycle or the first, each length is within tolerance, but the errors add up.
test "a cycle that the recording cuts short isn't faulty while its lengths are within tolerance" {
  slow_start = shine("0.58+(1.08)", 32_000, 36_000)
  flashes = calm(31_000) + slow_start
  expect verdict_on(three_flashes, flashes, 36_000) == :passed

  slow_end = shine("0.58+(1.08)", 500, 3000)
  late_flashes = slow_end + shine(three_flashes, 9320, 41_000)
  expect verdict_on(three_flashes, late_flashes, 41_000) == :passed
}

// A light with another pattern, or with none.

test "each light passes as itself, and fails as any other" {
  listed = each(lights)
  real = each(lights)
  verdict = in_calm(listed, real, 65_000)
  expect if listed == real { verdict is :passed } else { verdict is :failed(:differs(_)) }
}

test "a flash that is short in every cycle isn't excused" {
  expect in_calm(three_flashes, "0.5+(1)+0.2+(1.3)+0.5+(6.5)")
    == :failed(:differs(:flash(200, 500)))
}

test "a recording that ends within the first group doesn't fail a good light" {
  expect in_calm(nine_quick_flashes, nine_quick_flashes, 10_500) is :unclear(:unconfirmed(_))
}

test "a period that's out of tolerance fails through a gap, though each length is within it" {
  flashes = shine("0.56+(4.56)", 2000, 70_000)
  expect through_gaps("0.5+(4.5)", flashes, 70_000, [(20_000, 25_000)]).verdict
    == :failed(:differs(:period(5120, 5000)))
}

test "another pattern's cycle is faulty, unless its gap could have hidden the listed one" {
  (real, lost, expected) = each(
    ("0.5+(1)+0.5+(8)", (24_500, 26_000), Grade.hidden),
    ("0.5+(1)+0.5+(8)", (28_000, 29_000), Grade.faulty),
    ("0.5+(1)+0.5+(1)+0.5+(2.5)+0.5+(3.5)", (30_000, 31_000), Grade.faulty),
    ("0.5+(1)+0.5+(1)+0.5+(7)", (28_000, 29_000), Grade.faulty),
  )
  report = through_gaps(three_flashes, shine(real, 2000, 70_000), 70_000, [lost])
  expect report.cycles.last_where(cycle => cycle.start < lost.0)?.grade == expected
  expect report.verdict is :failed(:differs(_))
}

test "a light that never flashes fails, once it has had time for the agreed cycles" {
  expect verdict_on(three_flashes, [], 29_999) == :unclear(:no_pattern)
  expect verdict_on(three_flashes, [], 30_000) == :failed(:no_flashes)
}

test "a light with no flash only fails on stretches that would have shown one" {
  expect through_gaps(three_flashes, [], 89_999, [(15_000, 75_000)]).verdict
    == :unclear(:no_pattern)
  expect through_gaps(three_flashes, [], 90_000, [(15_000, 75_000)]).verdict == :failed(:no_flashes)

  // One lost sample cuts each flash.
  flashes = shine("2+(8)", 2000, 200_000)
  expect through_gaps("2+(8)", flashes, 200_000, every_ten_seconds(3000, 3010, 20)).verdict
    == :unclear(:no_pattern)
}

// Few lengths are drawn, so that patterns turn up. They range from far below the tolerance to far
// above.
type Scale = Int where 0 <= it <= 5

test "any flashes get a verdict, and their cycles come in order" (
  beats: [(Scale, Scale)],
  timing: Scale,
) {
  lengths = [1, 90, 300, 500, 1000, 60_000]
  var flashes = List<Flash>(), time = 0
  for (flash, eclipse) in beats.first_items(200)
      + beats.first_items(200).reversed()
      + beats.first_items(200) {
    flashes.push(Flash { start: time, end: time + lengths[flash] })
    time += lengths[flash] + lengths[eclipse]
  }

  var order = order_for("0.3+(0.5)")
  order.tolerance.timing = lengths[timing]
  expect judge(order, flashes, time).cycles.map(cycle => cycle.start).is_sorted()
}

// A flash that's missing from every cycle is never excused.

fn without_second_flash(beats: Rhythm) -> Text {
  dark = beats[0].eclipse + beats[1].flash + beats[1].eclipse
  notation([Beat { flash: beats[0].flash, eclipse: dark }] + beats[2..])
}

test "a light that always lacks one of its flashes fails, in calm water or a swell" {
  light = each(lights.filter(light => rhythm_of(light).size > 1))
  real = without_second_flash(rotated(rhythm_of(light), each(0..rhythm_of(light).size)))
  expect in_calm(light, real, 75_000) is :failed(:differs(:flash_count(_, _)))
  flashes = in_swell(shine(real, 500, 180_000), 180_000, 7)
  expect verdict_on(light, flashes, 180_000) is :failed(:differs(:flash_count(_, _)))
}

// Returns the flashes with one more, unless it would touch another.
fn with_glint(flashes: [Flash], start: Int, length: Int) -> List<Flash> {
  is_clear = flashes.all(flash => flash.end < start or start + length < flash.start)
  if is_clear { with_extra(flashes, start, start + length) } else { copy flashes }
}

test "a light that lacks a flash doesn't pass on wide tolerances and glints" (seed: u64) {
  var rng = random.new(seed)
  light = each(lights.filter(light => rhythm_of(light).size > 1))
  beats = rotated(rhythm_of(light), rng.below(rhythm_of(light).size))
  var order = order_for(light)
  order.tolerance.timing = rng.between(20, 450)
  order.tolerance.period = rng.between(20, 2 * period(beats))

  cycles = rng.between(4, 10)
  duration = 2000 + cycles * period(beats)
  var flashes = shine(without_second_flash(beats), 2000, duration)

  // Fewer than the agreed number of these are just like the missing flash. The others are anywhere,
  // and too short to be taken for it.
  for cycle in 0..cycles {
    start = 2000 + cycle * period(beats)
    if cycle is 1 | 2 {
      flashes = with_glint(flashes, start + beats[0].flash + beats[0].eclipse, beats[1].flash)
    } else if order.tolerance.timing < 250 {
      flashes = with_glint(flashes, start + rng.below(period(beats) - 50), rng.between(20, 50))
    }
  }

  if rng.chance(0.5) { flashes = in_swell(flashes, duration, rng.next()) }
  expect judge(order, flashes, duration).verdict is not :passed
}

test "glints that stand in for a missing flash in the agreed cycles don't make up for the rest" {
  var flashes = shine("0.5+(1)+0.5+(8)", 2000, 75_000)
  for start in [5000, 25_000, 35_000] { flashes = with_extra(flashes, start, start + 500) }
  report = judge(order_for(three_flashes), flashes, 75_000)
  expect good_count(report.cycles) == 3 and report.verdict == :unclear(:mostly_hidden)
}

// Neither a wave nor a gap excuses a fault.

// The light's flashes are up to the tolerance longer than listed. A wave then hides one flash of a
// cycle, and another in that cycle is too long, or has an extra one in the eclipse after it.
test "a wave doesn't excuse a long flash or an extra one, in any cycle of any light" (seed: u64) {
  var rng = random.new(seed)
  light = each(lights)
  listed = rhythm_of(light)
  excess = rng.between(0, 100)
  real = listed.map(beat => Beat { flash: beat.flash + excess, eclipse: beat.eclipse - excess })
  duration = 2000 + 12 * period(listed)
  var flashes = shine(notation(real), 2000, duration)

  // With one flash to a cycle, it's the one that closes the cycle that's hidden.
  first = rng.below(11) * listed.size
  wrong = first + rng.below(listed.size)
  hidden = first + (wrong - first + rng.between(1, listed.size)) % (listed.size + 1)
  beat = listed[wrong - first]
  listed_end = flashes[wrong].start + beat.flash

  // Light within twice the tolerance of the hidden flash may be a piece of that flash.
  room = beat.eclipse - 200
  var fault_time = listed_end + rng.between(101, 200)
  if room > 120 and each(false, true) {
    fault_time = listed_end + rng.between(120, room)
    flashes = with_extra(flashes, fault_time - 10, fault_time)
    flashes.remove(if hidden > wrong { hidden + 1 } else { hidden })
  } else {
    flashes[wrong].end = fault_time
    flashes.remove(hidden)
  }

  report = judge(order_for(light), flashes, duration)
  expect report.cycles.last_where(cycle => cycle.start < fault_time)?.grade == :faulty
}

test "a light doesn't pass if its flashes are too long whenever a wave hides another" {
  var flashes = shine("0.59+(0.91)+0.59+(0.91)+0.59+(6.41)", 2000, 85_000)
  for cycle in [1, 3, 6] {
    flashes = behind_wave(flashes, 10_000 * cycle + 3000, 10_000 * cycle + 4500)
    for edit flash in flashes {
      if flash.start == 10_000 * cycle + 5000 { flash.end = flash.start + 680 }
    }
  }

  expect verdict_on(three_flashes, flashes, 85_000) == :failed(:erratic)
}

test "a lamp that sticks on for eight periods isn't hidden by a wave, and doesn't pass" {
  flashes = behind_wave(calm(225_000), 62_000, 142_500)
  expect verdict_on(three_flashes, with_extra(flashes, 62_000, 142_500), 225_000)
    == :failed(:erratic)
}

// One flash comes early, or the one before it late. Waves or gaps then take any of the flashes
// around those two, and the recording may begin or end in their cycle.
test "nothing excuses a short eclipse between whole flashes, in any cycle of any light" (
  seed: u64,
) {
  var rng = random.new(seed)
  light = each(lights)
  listed = rhythm_of(light)
  var flashes = shine(light, 2000, 2000 + 12 * period(listed))
  first = rng.below(flashes.size - 1)
  error = rng.between(101, 250)
  (moved, shift) = if rng.chance(0.5) { (first, error) } else { (first + 1, -error) }
  flashes[moved] = Flash { start: flashes[moved].start + shift, end: flashes[moved].end + shift }
  (before, after) = (flashes[first], flashes[first + 1])

  var lost = List<(Int, Int)>(), left = List<Flash>()
  for at, flash in flashes {
    if at < first - listed.size or first <= at <= first + 1 or at > first + listed.size {
      left.push(flash)
    } else {
      match rng.below(3) {
        0 => left.push(flash)
        1 => lost.push((flash.start + 90, flash.start + 110))
        else => {}
      }
    }
  }

  duration = flashes[flashes.size - 1].end + 300
  cycles = judge(order_for(light), left, duration, gaps_at(lost)).cycles
  due = before.start - if moved == first { shift } else { 0 }
  expect cycles.last_where(cycle => cycle.start < (due + after.start) / 2)?.grade == :faulty
}

// Each long eclipse could be two short cycles with a hidden flash, but this light has no short
// cycles.
test "a light that stumbles isn't excused by a wide tolerance" {
  var flashes = List<Flash>(), time = 2000
  for at in 0..60 {
    flashes.push(Flash { start: time, end: time + 300 })
    time += if at is 4 | 11 | 13 | 22 | 27 | 35 | 38 | 46 | 51 | 57 { 1600 } else { 1000 }
  }

  var order = order_for(quick_flashes)
  order.tolerance.timing = 200
  order.tolerance.period = 200

  // It has no true pattern, so either of the other verdicts is fair.
  expect judge(order, flashes, time).verdict is not :passed
}

test "a light that keeps bad time isn't excused by a wave over the middle of each bad cycle" {
  var flashes = List<Flash>(), time = 2000
  for at in 0..20 {
    error = if at is 2 | 6 | 13 { 180 } else if at is 5 | 11 | 17 { -180 } else { 0 }
    flashes.push(Flash { start: time, end: time + 500 })
    flashes.push(Flash { start: time + 1500, end: time + if error == 0 { 2000 } else { 1850 } })
    flashes.push(Flash { start: time + 3000, end: time + 3500 })
    time += 10_000 + error
  }

  var order = order_for(three_flashes)
  order.tolerance.timing = 200
  expect judge(order, flashes, time).verdict == :failed(:erratic)
}

test "a gap doesn't excuse a period that's measured across it" {
  (late, lost) = each((150, (28_000, 29_000)), (300, (28_000, 29_000)), (300, (23_000, 26_000)))
  flashes = calm(30_000) + shine(three_flashes, 32_000 + late, 55_000)
  report = through_gaps(three_flashes, flashes, 55_000, [lost])
  expect report.cycles.filter(cycle => cycle.grade is :faulty).map(cycle => cycle.start) == [22_000]
}

// Waves that hide or graze flashes don't count against a good light.

test "a good light passes through a swell" {
  light = each(lights)
  seed = each(0..5)
  flashes = in_swell(shine(light, -777 * seed, 240_000), 240_000, u64(100 + seed))
  expect verdict_on(light, flashes, 240_000) == :passed
}

test "a light whose period wanders within tolerance passes through a swell" {
  var rng = random.new(u64(each(0..10))), flashes = List<Flash>(), time = 2000
  for _ in 0..60 {
    flashes.push(Flash { start: time, end: time + 500 })
    time += 3000 + rng.between(-90, 90)
  }

  expect verdict_on("0.5+(2.5)", in_swell(flashes, time, rng.next()), time) == :passed
}

// A light of one flash, which loses this many milliseconds from the start of each in turn.
fn grazed_by(light: Str, grazes: [Int]) -> List<Flash> {
  var flashes = shine(light, 2000, 2000 + grazes.size * period(rhythm_of(light)))
  for at, graze in grazes { flashes[at].start += graze }
  flashes.filter(flash => flash.length() > 1)
}

test "waves that graze a perfect light don't make it fail" {
  var order = order_for("2+(8)")
  order.tolerance = Tolerance { timing: 200, period: 20 }

  // The flash that closes each complete cycle is late, so the average period is too long.
  flashes = grazed_by("2+(8)", [0, 0, 60, 1999, 0, 60, 1999, 1999, 0, 0, 1999, 0, 60])
  expect judge(order, flashes, 130_000).verdict is not :failed(_)

  // The deep grazes shorten the average flash, so that it's no longer than a lightly grazed one.
  others = grazed_by("2+(8)", [0, 150, 0, 0, 40, 0, 150, 0, 0, 0, 40, 0, 150, 0, 0])
  expect judge(order, others, 150_000).verdict == :passed
}

// Under half of the cycles are grazed, each at either end of any of its flashes.
fn expect_no_fault_for_grazes(light: Str, seed: u64) {
  var rng = random.new(seed)
  listed = rhythm_of(light)
  var order = order_for(light)
  order.tolerance = Tolerance { timing: rng.between(50, 150), period: rng.between(20, 100) }

  cycles = rng.between(5, 20)
  duration = 2000 + cycles * period(listed)
  var flashes = shine(light, 2000, duration), numbers = List.filled_by(cycles, at => at)
  rng.shuffle(edit numbers)
  for cycle in numbers[..(cycles - 1) / 2] {
    for edit flash in flashes[cycle * listed.size..(cycle + 1) * listed.size] {
      graze = rng.below(order.tolerance.timing)
      match rng.below(3) {
        0 => flash.start += graze
        1 => flash.end -= graze
        else => {}
      }
    }
  }

  expect faulty_count(judge(order, flashes, duration).cycles) == 0
}

test "no cycle of a perfect light is faulty, however waves graze it" (seed: u64) {
  expect_no_fault_for_grazes(each(lights), seed)
}

// The drawn test of grazes found these.
test "grazes that happen to be alike don't make a longer pattern" {
  expect_no_fault_for_grazes("0.3+(0.7)+".repeat(6) + "2+(7)", 265603359701061658)
  expect_no_fault_for_grazes(nine_quick_flashes, 21474836680)
  expect_no_fault_for_grazes("4.5+(1.5)", 9818915549042735393)
}

test "a graze at the end of a calm spell doesn't put the hidden cycles after it out of step" {
  var flashes = calm(142_000)
  flashes[9].start += 90
  for number in reverse [10, 14, 17, 19, 22, 26, 28, 32, 35, 38, 40] { flashes.remove(number) }

  report = judge(order_for(three_flashes), flashes, 142_000)
  expect faulty_count(report.cycles) == 0 and report.verdict == :passed
}

// Waves that split flashes don't count against a good light.

test "a cycle that begins with the later piece of a flash doesn't shorten the measured period" {
  var order = order_for("4.5+(1.5)")
  order.tolerance.timing = 2000
  flashes = behind_wave(shine("4.5+(1.5)", 2000, 66_000), 26_880, 27_660)
  report = judge(order, flashes, 66_000)
  expect report.verdict == :passed and faulty_count(report.cycles) == 0
}

test "a cycle that ends with a piece of a flash doesn't lengthen the measured period" {
  var order = order_for("4.5+(1.5)")
  order.tolerance = Tolerance { timing: 840, period: 40 }
  flashes = behind_waves(shine("4.5+(1.5)", 2400, 74_000), [(8400, 8940), (12_520, 12_640)])
  expect judge(order, flashes, 74_000).verdict == :passed
}

test "two waves that happen to split flashes alike don't make a longer pattern" {
  var order = order_for("4.5+(0.5)")
  order.tolerance.timing = 500
  order.cycles = each(2, 3)
  flashes = behind_waves(shine("4.5+(0.5)", 2000, 70_000), [(28_600, 29_060), (58_160, 58_580)])
  report = judge(order, flashes, 70_000)
  expect report.verdict == :passed and faulty_count(report.cycles) == 0
}

// The recording ends just before a third wave would come, if they kept time.
test "no cycle is faulty for two waves in the same place in a flash" (seed: u64) {
  var rng = random.new(seed)
  light = each(lights + ["4.5+(0.5)", "3+(1)"])
  listed = rhythm_of(light)
  var order = order_for(light)
  widest = (listed.map(beat => beat.flash).min() else panic("a rhythm has a flash")) / 2
  order.tolerance.timing = rng.between(20, widest)

  apart = rng.between(4, 8) * period(listed)
  start = -rng.below(period(listed))
  flash = rng.choice(shine(light, start, apart)) else panic("no flash")
  from = rng.between(flash.start + 30, flash.end - 60)
  to = rng.between(from + 30, flash.end - 30)
  duration = from + 2 * apart
  flashes = behind_waves(shine(light, start, duration), [(from, to), (from + apart, to + apart)])
  report = judge(order, flashes, duration)
  expect faulty_count(report.cycles) == 0
}

test "three flashes that are split alike and on time are more than waves are blamed for" {
  duration = each(93_000, 100_000)
  waves = [(28_600, 29_000), (58_600, 59_000), (88_600, 89_000)]
  flashes = behind_waves(shine("4.5+(0.5)", 2000, duration), waves)
  expect verdict_on("4.5+(0.5)", flashes, duration) is not :passed
}

test "the pieces of split flashes don't make a graze a fault" {
  var order = order_for("4.5+(0.5)")
  order.tolerance.timing = 2000
  waves = [(13_060, 14_980), (19_040, 20_820), (36_660, 38_180), (42_420, 44_180), (54_380, 56_100)]
  flashes = behind_waves(shine("4.5+(0.5)", 3880, 70_000), waves)
  expect faulty_count(judge(order, flashes, 70_000).cycles) == 0
}

// Waves mark over half of the flashes, and graze three by under half of an eclipse. So many waves
// may seem to keep time, and make a longer pattern.
test "no cycle of the listed pattern is faulty, however many flashes are split" (seed: u64) {
  var rng = random.new(seed)
  light = each("4.5+(0.5)", "4.5+(1.5)", "3+(1)", "2+(8)")
  beat = rhythm_of(light)[0]
  var order = order_for(light)
  order.tolerance.timing = rng.between(beat.flash / 4, beat.flash / 2)

  // The first four flashes are left alone, so that the listed rhythm is seen.
  duration = 2000 + 20 * period(order.listed) + 1500
  real = shine(light, 2000, duration)
  var flashes = copy real, marked = copy real[4..20]
  rng.shuffle(edit marked)
  for flash in marked[..3] {
    graze = rng.between(100, min(order.tolerance.timing, beat.eclipse / 2 - 50))
    flashes = behind_wave(flashes, flash.start, flash.start + graze)
  }

  for flash in marked[3..11] {
    from = flash.start + rng.between(50, 200)
    flashes = behind_wave(flashes, from, from + rng.between(50, order.tolerance.timing / 2))
  }

  report = judge(order, flashes, duration)
  if report.pattern?.measured.size == 1 { expect faulty_count(report.cycles) == 0 }
}

// The drawn test of split flashes found this.
test "the first piece of a split flash doesn't put the cycle before it out of step" {
  var order = order_for("4.5+(1.5)")
  order.tolerance.timing = 1616
  waves = [
    (26_000, 26_351),
    (50_095, 50_179),
    (56_000, 56_634),
    (68_127, 68_727),
    (74_000, 74_511),
    (80_132, 80_289),
    (86_070, 86_465),
    (98_163, 98_432),
    (104_093, 104_823),
    (110_160, 110_226),
    (116_195, 116_570),
  ]
  flashes = behind_waves(shine("4.5+(1.5)", 2000, 123_500), waves)
  expect faulty_count(judge(order, flashes, 123_500).cycles) == 0
}

// Gaps don't count against a good light.

test "a flash may be lost more often than it's seen, and many times in a row" {
  flashes = calm(144_000)
  report = through_gaps(three_flashes, flashes, 144_000, every_ten_seconds(34_900, 35_100, 10))
  expect report.verdict == :passed and good_count(report.cycles) == 4
}

test "gaps that take the same flash of every cycle don't make another pattern" {
  flashes = calm(104_000)
  report = through_gaps(three_flashes, flashes, 104_000, every_ten_seconds(4900, 5100, each(9, 10)))
  expect report == Report { pattern: none, cycles: [], verdict: :unclear(:no_pattern) }
}

test "gaps in every pause of a group make no other pattern, however wide the period's tolerance" {
  var order = order_for(nine_quick_flashes)
  order.tolerance.period = 5000
  gaps = gaps_at(every_ten_seconds(10_600, 12_100, 6))
  flashes = clear_of(shine(nine_quick_flashes, 2000, 70_000), gaps)
  expect judge(order, flashes, 70_000, gaps).verdict == :unclear(:no_pattern)
}

// A light that has gone dark, or is mostly hidden.

test "a light that dies, or that is hidden most of the time, doesn't pass" {
  flashes = calm(200_000)
  expect verdict_on(three_flashes, flashes, 230_000) == :unclear(:gone_dark(195_500))
  expect verdict_on(three_flashes, behind_wave(flashes, 50_000, 190_000), 200_000)
    == :unclear(:mostly_hidden)
}

test "a light hasn't gone dark for the time that was lost, and has for the rest" {
  flashes = calm(200_000)
  lost = [(210_000, 270_000)]
  expect through_gaps(three_flashes, flashes, 285_500, lost).verdict == :passed
  expect through_gaps(three_flashes, flashes, 285_501, lost).verdict
    == :unclear(:gone_dark(195_500))
}

test "a light hasn't gone dark if gaps took each of its last flashes" {
  flashes = shine("2+(8)", 2000, 200_000)
  expect through_gaps("2+(8)", flashes, 200_000, every_ten_seconds(103_000, 103_010, 10)).verdict
    == :passed
}

// A flash that goes missing on time.

test "a light that skips every second or tenth flash isn't the listed one behind waves" {
  expect in_calm("0.5+(4.5)", "0.5+(9.5)") == :failed(:differs(:period(10_000, 5000)))
  expect in_calm(quick_flashes, nine_quick_flashes) == :failed(:differs(:flash_count(9, 1)))
}

test "if a wave breaks up every group of nine, the light neither passes as continuous nor fails" {
  waves = [4, 16, 23, 37, 45, 58, 64, 77]
  flashes = without(shine(nine_quick_flashes, 2000, 80_000), waves)
  expect verdict_on(quick_flashes, flashes, 80_000) == :unclear(:regular_miss(10_000))
  expect verdict_on(nine_quick_flashes, flashes, 80_000) is :unclear(:unconfirmed(_))
}

// Each gap takes one flash, and only one of the groups is whole.
test "if gaps break up the groups of a west cardinal, it doesn't pass as a north one" {
  west = shine(west_cardinal, 2000, 75_000)
  lost = [(5100, 5120), (19_100, 19_120), (53_100, 53_120), (65_100, 65_120)]
  expect through_gaps(quick_flashes, west, 75_000, lost).verdict == :unclear(:regular_miss(15_000))
}

// Misses in a row.

// Each light first shows after a long dark spell. Then it has up to three outages of about the
// length that matters, in which one of its flashes or all of them are lost, or cut to a quarter.
test "the longest row of misses decides a pass, whichever flash it's of" (seed: u64) {
  set_time_limit(120s)  // A quick light takes hundreds of flashes.

  var rng = random.new(seed)
  light = each(lights)
  listed = rhythm_of(light)
  enough = max(5, 30_000.ceil_div(period(listed)))
  start = 2000 + rng.below((enough + 2) * period(listed))
  duration = start + 9 * enough * period(listed) + 1000
  due = shine(light, start, duration)

  var is_missed = List.filled(due.size, false)
  for _ in 0..rng.between(1, 3) {
    from = rng.between(listed.size, 6 * enough * listed.size)
    step = if rng.chance(0.5) { listed.size } else { 1 }
    for at in from..from + (enough + rng.between(-2, 1)) * listed.size by step {
      is_missed[at] = true
    }
  }

  var flashes = List<Flash>(), longest = 0, longest_from = 0
  for at, flash in due {
    var row = 0
    while is_missed.get(at + row * listed.size) is some(true) { row += 1 }
    if row > longest {
      longest = row
      longest_from = flash.start
    }

    if row == 0 {
      flashes.push(flash)
    } else if rng.chance(0.2) {
      flashes.push(Flash { start: flash.start, end: flash.start + flash.length() / 4 })
    }
  }

  order = order_for(notation(rotated(listed, rng.below(listed.size))))
  report = judge(order, flashes, duration)
  if longest < enough {
    expect report.verdict == :passed
  } else {
    expect reply.report(report, order).last()
      == "verdict unclear a flash was missed {longest} times in a row from {seconds(longest_from)} s"
  }
}

test "the earliest of equal rows is named, and the darkness before the first flash isn't one" {
  var flashes = shine(three_flashes, 102_000, 400_000)
  expect verdict_on(three_flashes, flashes, 400_000) == :passed

  flashes.retain(flash => not (200_000 < flash.start < 250_000 and flash.start % 10_000 == 5000))
  flashes.retain(flash => not (300_000 < flash.start < 350_000 and flash.start % 10_000 == 2000))
  expect verdict_on(three_flashes, flashes, 400_000) == :unclear(:outage(5, 205_000))
}

test "a row of misses is timed by the listed period, though the light runs a little fast" {
  flashes = behind_wave(shine("0.3+(0.65)", 2000, 200_000), 49_500, 78_000)
  expect verdict_on(quick_flashes, flashes, 200_000) == :unclear(:outage(30, 49_500))
}

test "a row of misses may begin with what's left of the first flash" {
  flashes = behind_wave(shine("2+(8)", 2000, 200_000), 3000, 50_000)
  expect verdict_on("2+(8)", behind_wave(flashes, 0, each(0, 2500)), 200_000)
    == :unclear(:outage(5, 2000))
}

test "a lost flash neither adds to a row of misses, nor begins it, nor ends it" {
  lost = [(54_900, 55_100), (84_900, 85_100)]
  (until, expected) =
    each((110_000, Verdict.passed), (120_000, Verdict.unclear(:outage(5, 65_000))))
  flashes = calm(200_000)
    .filter(flash => not (50_000 < flash.start < until and flash.start % 10_000 == 5000))
  expect through_gaps(three_flashes, flashes, 200_000, lost).verdict == expected
}

// A light of one flash needs a minute, and no steady pause.

test "a light of one flash passes a minute after the first that was measured, and not before" {
  first = each(2000, 20_000)
  flashes = shine(quick_flashes, first, first + 59_999)
  expect verdict_on(quick_flashes, flashes, first + 59_999) == :unclear(:too_brief)
  expect verdict_on(quick_flashes, flashes, first + 60_000) == :passed
}

test "only a pass waits for the minute that a light of one flash needs" {
  expect in_calm(quick_flashes, quick_flashes, 4500) == :unclear(:too_few_cycles)
  expect in_calm(quick_flashes, "0.3+(1.2)", 20_000) == :failed(:differs(:period(1500, 1000)))
}

test "lost time isn't part of the minute that a light of one flash needs" {
  lost = [(0, 1000), (10_500, 70_500)]
  flashes = shine(quick_flashes, 2000, 122_000)
  expect through_gaps(quick_flashes, flashes, 121_999, lost).verdict == :unclear(:too_brief)
  expect through_gaps(quick_flashes, flashes, 122_000, lost).verdict == :passed
}

// The groups come every 5, 10 or 15 s, as a cardinal's do, and the pause is a whole number of
// beats.
test "a group of quick flashes never passes as continuous, from any start or at any time" (
  seed: u64,
) {
  var rng = random.new(seed)
  (listed, beat) = each((quick_flashes, 1000), ("0.2+(0.3)", 500))
  length = 5000 * rng.between(1, 3)
  count = rng.between(2, length / beat - 1)
  duration = rng.between(5000, 90_000)
  start = rng.below(length)
  flashes =
    shine(listed, -start, duration).filter(flash => (flash.start + start) % length < count * beat)
  expect verdict_on(listed, flashes, duration) is not :passed
}

// The light's clock may be a little off, and its groups needn't come a whole number of beats apart.
// Each edge is timed to a sample. Any gap comes after the first minute, and may last for minutes.
test "a light with a steady pause never passes, whatever else waves hid or gaps took" (seed: u64) {
  set_time_limit(120s)  // A quick light takes hundreds of flashes.

  var rng = random.new(seed)
  (light, timing) =
    each((quick_flashes, 100), ("0.3+(0.9)", 150), ("0.2+(0.3)", 100), ("0.1+(0.1)", 40))
  order = Order { ..order_for(light), tolerance: Tolerance { timing, period: timing }, rate: 50 }
  beat = period(order.listed) + rng.between(-3, 3)
  beats = rng.between(7, 20_000 / beat)
  interval = min(beats * beat + [0, 0, beat / 2, rng.below(beat)][rng.below(4)], 20_000)
  count = beats - rng.between(3, min(beats / 2, 7))

  lost = [0, 0, rng.between(1, 30_000), rng.between(1, 900_000)][rng.below(4)]
  duration = rng.between(68_000, 90_000) + lost
  gaps = if lost == 0 { Gaps() } else { gaps_at([(67_000, 67_000 + lost)]) }
  var flashes = List<Flash>()
  for group in -rng.below(interval)..duration by interval {
    for start in group..group + count * beat by beat {
      end = start + order.listed[0].flash
      if start > 0 and end < duration - 200 {
        flashes.push(Flash { start: start.round_up(20), end: end.round_up(20) })
      }
    }
  }

  // The waves come about as often as the groups, so that few of those are left whole.
  flashes = clear_of(flashes, gaps)
  for _ in 0..rng.below(2 * flashes.size / count) {
    crest = flashes[rng.below(flashes.size)].start - rng.below(beat)
    flashes = behind_wave(flashes, crest, crest + rng.between(beat, 2 * beat))
  }

  expect judge(order, flashes, duration, gaps).verdict is not :passed
}

// Which reason wins.

test "a light that has gone dark is unclear for that, though it's faulty and mostly hidden" {
  var flashes = calm(103_000)
  for start in [18_000, 37_000, 80_500] { flashes = with_extra(flashes, start, start + 300) }
  expect verdict_on(three_flashes, flashes, 103_000) == :failed(:erratic)
  expect verdict_on(three_flashes, flashes, 300_000) == :unclear(:gone_dark(102_500))
}

// This light runs fast, so that over half of its flashes are still seen within the minute.
test "a row of misses is named before a recording that's too brief" {
  flashes = behind_wave(shine("0.3+(0.61)", 500, 60_000), 9600, 36_900)
  expect verdict_on(quick_flashes, flashes, 60_000) == :unclear(:outage(30, 9600))
}

test "a recording that's too brief is named before a steady pause" {
  hidden = [6, 11, 12, 13, 19, 26, 27, 28, 38, 41, 42, 43, 50, 56, 57, 58]
  flashes = without(shine(quick_flashes, 2000, 61_999), hidden)
  expect verdict_on(quick_flashes, flashes, 61_999) == :unclear(:too_brief)
  expect verdict_on(quick_flashes, flashes, 62_000) == :unclear(:steady_pause(15_000))
}
