test "a number is small if it fits in 63 bits" (number: Int) {
  value = Value.of_small(number) else {
    expect not -(1 << 62) <= number < 1 << 62
    return
  }

  expect value.is_small() and value.small() == number
  expect not value.is_cell() and not value.is_counted() and not value.is_shared()
}

test "a reference keeps its address and its reach" (at: u32, reach: Reach) {
  value = Value.of_cell(at, reach)
  expect value.is_cell() and not value.is_small() and value.address() == at
  expect Reach.all.filter(other => value.has_reach(other)) == [reach]
  expect value.is_shared() == (reach != :own) and value.is_counted() == (reach != :part)
}

test "a constant is neither a number nor a cell" {
  value = each(nil, false_value, true_value)
  expect not value.is_small() and not value.is_cell() and not value.is_counted()
}
