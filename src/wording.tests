import ./helpers { rhythm_of, three_flashes }
import ./rotation { rotated }

fn words(notation: Str) -> Text { describe(rhythm_of(notation)) }

expect words("0.5+(4.5)") == "one flash every 5 seconds"
expect words("2+(8)") == "one long flash every 10 seconds"
expect words("0.3+(0.7)") == "one flash every second"
expect words("0.1+(0.15)") == "one flash every 0.25 seconds"
expect words(three_flashes) == "three flashes every 10 seconds"
expect words("0.5+(1)+0.5+(3)+0.5+(9.5)") == "two flashes then one flash every 15 seconds"
expect words("0.3+(0.7)+".repeat(6) + "2+(7)") == "six flashes then one long flash every 15 seconds"
expect words("0.2+(0.3)+".repeat(15) + "0.2+(4.3)") == "16 flashes every 12 seconds"
expect words("0.5+(0.5)+1.5+(5.5)") == "one flash then one long flash every 8 seconds"
expect words("2+(2)") == "equal light and dark every 4 seconds"
expect words("4.5+(1.5)") == "a steady light with one eclipse every 6 seconds"
expect words("6+(1)+2+(1)") == "a steady light with two eclipses every 10 seconds"

test "measuring error doesn't change the words" {
  expect words("1.98+(8.01)") == "one long flash every 10 seconds"
  expect words("2.02+(1.99)") == "equal light and dark every 4 seconds"
  expect words("0.48+(1.02)+0.52+(0.98)+0.5+(6.52)") == "three flashes every 10 seconds"
}

test "the words are the same from whichever flash a rhythm is written" (beats: Rhythm, turn: u8) {
  expect describe(rotated(beats, turn % beats.size)) == describe(beats)
}
