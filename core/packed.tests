// A word is shifted right, so that every width comes up.
type Shift = Int where 0 <= it < 64

type Step =
  | push(Int, Shift)
  | set(u8, Int, Shift)
  | insert_pair(u8, Int, Shift)
  | extend(List<(Int, Shift)>)
  | double

test "packed items behave as a list does" (expected_size: u8, steps: List<Step>) {
  var packed = Packed(expected_size), plain = List<Value>()
  for step in steps {
    match step {
      :push(bits, shift) => {
        packed.push(Value(bits >> shift))
        plain.push(Value(bits >> shift))
      }
      :extend(items) => {
        var other = Packed(0)
        for (bits, shift) in items { other.push(Value(bits >> shift)) }
        packed.extend(other, other.size / 2, other.size)
        for index in other.size / 2..other.size { plain.push(other.get(index)) }
      }
      :double => if plain.size < 100 {
        packed.repeat(2)
        plain = plain.repeat(2)
      }
      :insert_pair(index, bits, shift) => {
        at = index % (plain.size + 1)
        packed.insert_pair(at, Value(index), Value(bits >> shift))
        plain.replace_range(at, at, [Value(index), Value(bits >> shift)])
      }
      _ if plain.is_empty() => {}
      :set(index, bits, shift) => {
        packed.set(index % plain.size, Value(bits >> shift))
        plain[index % plain.size] = Value(bits >> shift)
      }
    }

    expect List.filled_by(packed.size, index => packed.get(index)) == plain
    expect not packed.has_only_small_numbers() or plain.all(value => value.is_small())
  }
}

test "a long list of small numbers takes three bytes for each" {
  var packed = Packed(0)
  for number in 0..40_000 { packed.push(Value(number)) }
  expect packed.bytes.size <= 3 * 40_000 + page_size + 8
  expect 40_000.all_below(number => Int(packed.get(number)) == number)
}
