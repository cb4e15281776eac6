// A mistake in a script, which ends it.
pub table Fault    | message: Str {
  wrong_type       | "an operand has the wrong type"
  overflow         | "the result doesn't fit in 64 bits"
  divide_by_zero   | "division by zero"
  out_of_range     | "a position or a count is out of range"
  splits_character | "a slice would split a character"
  not_published    | "no shared value has that name"
  republished      | "the shared value was replaced while the script was reading it"
}

Fault is Shown {
  fn text(self) -> Text { @message }
}
