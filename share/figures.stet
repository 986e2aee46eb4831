// How figures that are kept in tenths of a percent are written.

pub fn number(tenths: Int) -> Text {
  sign = if tenths < 0 { "-" } else { "" }
  (whole, tenth) = (tenths.abs() / 10, tenths.abs() % 10)
  if tenth == 0 { "{sign}{whole}" } else { "{sign}{whole}.{tenth}" }
}

pub fn percent(tenths: Int) -> Text { "{number(tenths)}%" }

// For a difference of two percentages.
pub fn points(tenths: Int) -> Text {
  if tenths > 0 { "+{number(tenths)}" } else if tenths < 0 { "−{number(-tenths)}" } else { "0" }
}

expect percent(1000) == "100%" and percent(225) == "22.5%" and number(-5) == "-0.5"
expect points(108) == "+10.8" and points(-450) == "−45" and points(0) == "0"
