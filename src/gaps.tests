import ./helpers { gaps_at }

test "gaps are joined if they're under 0.4 s apart" {
  expect gaps_at([(0, 1000), (1000, 1500), (1899, 2000), (2400, 2401)]).list
    == [Gap { start: 0, end: 2000 }, Gap { start: 2400, end: 2401 }]
}
