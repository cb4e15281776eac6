import random

fn contents(items: Packed) -> List<Value> { List.filled_by(items.size, index => items.get(index)) }

test "pages behave as a list does, wherever fields are added" (seed: u32) {
  set_time_limit(120s)
  var rng = random.new(seed), flat = Packed(0)
  for number in 0..2 * (1 + rng.below(1500)) { flat.push(Value(number)) }

  var paged = Pages(flat), plain = contents(flat)
  for _ in 0..2000 {
    // The ends, and the edges of pages, come up as often as all the other places.
    edges = [0, plain.size, paged.starts[rng.below(paged.starts.size)]]
    index = edges.get(rng.below(6)) else (2 * rng.below(plain.size / 2))
    (name, value) = (Value(plain.size), Value(-rng.below(1 << rng.below(50))))
    paged.insert_field(index, name, value)
    plain.replace_range(index, index, [name, value])

    changed = rng.below(plain.size)
    paged.set(changed, value)
    plain[changed] = value
  }

  expect List.filled_by(paged.size, index => paged.get(index)) == plain
  expect paged.pages.all(page => 0 < page.size <= max_page_size(paged.size) and page.size % 2 == 0)

  cuts = [0, rng.below(plain.size), paged.starts[paged.starts.size / 2], plain.size].sorted()
  var copied = Packed(0)
  for index in 1..cuts.size { paged.copy_to(edit copied, cuts[index - 1], cuts[index]) }
  expect contents(copied) == plain
}
