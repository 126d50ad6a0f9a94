import ./helpers { order_for, rhythm_of, three_flashes }
import ./rhythm { notation }

// The samples are 20 ms apart.
fn identified(measured: Str, listed: Str) -> Pattern {
  identify(rhythm_of(measured), Order { ..order_for(listed), rate: 50 })
}

fn nominal_of(measured: Str, listed: Str = three_flashes) -> Text {
  notation(identified(measured, listed).nominal)
}

test "a light is taken to be as listed if it's within a sample of that, and not just in tolerance" {
  listed = "0.33+(0.77)"
  expect nominal_of(each("0.31+(0.79)", "0.35+(0.75)", "0.34+(0.78)"), listed) == listed

  measured = each("0.309+(0.772)", "0.325+(0.791)", "0.34+(0.781)")
  expect nominal_of(measured, listed) == measured
}

test "another light is rounded, but only by as much as the samples leave open" {
  expect nominal_of(each("0.48+(0.77)", "0.52+(0.741)", "0.5+(0.739)")) == "0.5+(0.75)"

  measured = each("0.479+(0.77)", "0.5+(0.738)", "0.1+(0.23)", "0.02+(0.98)")
  expect nominal_of(measured) == measured
}

test "measuring error doesn't choose the flash that a pattern is written from" {
  for (measured, written) in [
    ("0.3+(0.48)+1+(0.62)", "1+(0.62)+0.3+(0.48)"),
    ("0.3+(0.52)+1+(0.58)", "1+(0.58)+0.3+(0.52)"),
  ] {
    expect notation(identified(measured, three_flashes).measured) == written
  }
}
