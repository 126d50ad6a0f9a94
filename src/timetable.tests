import ./helpers { rhythm_of, three_flashes }

test "the time of some beats is their sum, from any place and over any number of cycles" (
  rhythm: Rhythm,
  place: u8,
  beats: u8,
) {
  due = List.filled_by(Int(beats), at => rhythm[(Int(place) + at) % rhythm.size])
  expect Timetable(rhythm).time_of(Int(place), Int(beats)) == period(due)
}

test "an opening may be off by the tolerance for each cycle since the last, and no more" {
  (place, start, is_on_time) = each(
    (6, Window.at(22_200), true),
    (6, Window.at(22_201), false),
    (9, Window.at(31_600), true),
    (9, Window.at(31_599), false),
    (9, Window { from: 31_000, to: 31_600 }, true),
    (3, Window.at(12_300), true),
  )
  last = Opening { place: 3, start: Window.at(12_000) }
  tolerance = Tolerance { timing: 100, period: 200 }
  expect Timetable(rhythm_of(three_flashes)).keeps_period(last, Opening { place, start }, tolerance)
    == is_on_time
}
