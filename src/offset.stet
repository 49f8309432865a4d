// The strain by which the offset line is shifted, as a user writes it.
pub data Offset { strain: F64 }

Offset is Shown {
  fn text(self) -> Text { "{(@strain * 100.0).round_to(12)}%" }
}

pub Offset is FromText {
  misfit = "has to be a strain above 0 and below 100%, such as 0.2% or 0.002"

  fn read(text: Str) -> Offset? {
    // Moving the point in the text, and not by dividing, makes 0.7% exactly the same as 0.007.
    number = if text.strip_suffix("%") is some(percent) { "{percent}e-2" } else { "{text}" }
    strain = try number.to_float()
    if 0.0 < strain < 1.0 { Offset { strain } } else { none }
  }
}

test "an offset is a fraction or a percentage" {
  offset = Offset.read(each("0.7%", "0.007", "7e-3")) else panic("these are offsets")
  expect offset.strain == 0.007 and "{offset}" == "0.7%"
  expect Offset.read(each("0", "0%", "-0.2%", "1", "100%", "%", "", "nan", "0.2%%")) is none
}
