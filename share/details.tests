// Each of these draws nothing.
table Hidden         | text: Str {
  zero_width_space   | "\u{200b}"
  word_joiner        | "\u{2060}"
  byte_order_mark    | "\u{feff}"
  soft_hyphen        | "\u{ad}"
  direction_mark     | "\u{200e}"
  isolate_end        | "\u{2069}"
  variation_selector | "\u{fe0f}"
  tag                | "\u{e0041}"
  control            | "\u{0}"
}

test "a name is changed by a letter, but not by a character that can't be seen" (
  start: Text,
  hidden: Hidden,
  end: Text,
) {
  expect name_key("{start}{hidden.text}{end}") == name_key("{start}{end}")
  expect name_key("{start}x{end}") != name_key("{start}{end}")
}
