import ./helpers { rhythm_of }

expect parse("0.5+(1)+2+(6.5)")
  == [Beat { flash: 500, eclipse: 1000 }, Beat { flash: 2000, eclipse: 6500 }]

expect period(rhythm_of("0.5+(1)+2+(6.5)")) == 10_000

test "a malformed rhythm is refused" {
  expect parse(each("", "1", "1+2", "(1)+2", "1+(2)+", "1+(2)+3", "0+(1)", "1+(-1)", "0.0001+(1)"))
    is none
}

test "a rhythm has at most 64 flashes" {
  expect parse("1+(1)+".repeat(63) + "1+(5)") is not none
  expect parse("1+(1)+".repeat(64) + "1+(5)") is none
}

test "a rhythm's notation reads back" (beats: Rhythm) { expect parse(notation(beats)) == beats }

expect repeats_itself(rhythm_of("1+(1)+2+(5)+1+(1.1)+2+(5)"), 100)
expect not repeats_itself(rhythm_of("1+(1)+2+(5)+1+(1.101)+2+(5)"), 100)
expect not repeats_itself(rhythm_of("1+(1)"), 100)
