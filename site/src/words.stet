// How figures are written on the screens.

// These are working hours, so they aren't carried into days.
pub fn duration(minutes: Int) -> Text {
  (hours, rest) = (minutes / 60, minutes % 60)
  if hours == 0 { return "{rest}m" }
  if rest == 0 { "{hours.with_commas()}h" } else { "{hours.with_commas()}h {rest}m" }
}

expect [0, 59, 60, 61, 60_030].map(duration) == ["0m", "59m", "1h", "1h 1m", "1,000h 30m"]
