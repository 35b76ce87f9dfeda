// How the page writes its figures.

pub fn clock(ms: Int) -> Text { "{ms / 60_000}:{(ms / 1000 % 60).zero_pad(2)}" }

expect clock(59_999) == "0:59"
expect clock(605_000) == "10:05"

pub fn fine_clock(ms: Int) -> Text {
  tenths = (ms + 50) / 100
  "{clock(tenths * 100)}.{tenths % 10}"
}

expect fine_clock(2984) == "0:03.0"
expect fine_clock(40_149) == "0:40.1"
expect fine_clock(59_950) == "1:00.0"

pub fn meters(depth: F64) -> Text { "{depth.to_fixed(1)} m" }

pub fn lift(kilograms: F64) -> Text {
  size = kilograms.abs().to_fixed(1)
  sign = if size == "0.0" { "" } else if kilograms > 0.0 { "+" } else { "−" }
  "{sign}{size} kg"
}

expect lift(1.26) == "+1.3 kg"
expect lift(-0.4) == "−0.4 kg"
expect lift(-0.04) == "0.0 kg"

// This rounds down, so it never shows a hatch as having more lift than it has.
pub fn lift_against(kilograms: F64, grams: Int) -> Text {
  "{((kilograms * 10.0).floor() / 10.0).to_fixed(1)} of {grams / 1000} kg"
}

expect lift_against(7.99, 8000) == "7.9 of 8 kg"
