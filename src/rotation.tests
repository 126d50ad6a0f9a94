import ./helpers { rhythm_of }
import ./rhythm { notation }

fn expect_from_every_start(written: Str) {
  beats = rhythm_of(written)
  for turn in 0..beats.size { expect notation(canonical(rotated(beats, turn))) == written }
}

test "a rhythm begins after its longest eclipse" {
  expect_from_every_start(each("1+(4)", "0.5+(1)+0.5+(1)+0.5+(6.5)", "1+(1)+1+(3)+1+(9)"))
}

test "between equal eclipses, a rhythm begins with its longest flash" {
  expect_from_every_start(each("6+(1)+2+(1)", "6+(1.01)+2+(1)", "6+(1)+2+(1.01)"))
}

test "measuring error doesn't choose between two longest eclipses" {
  expect_from_every_start(each("1+(1)+1+(5.01)+1+(2)+1+(5)", "1+(1)+1+(5)+1+(2)+1+(5.01)"))
}
