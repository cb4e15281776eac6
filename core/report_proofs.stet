// Why `rank` gives each part a position of its own, and so loses no bytes.

part of report

spec fn larger_count(keys: [i32], key: i32) -> Int { keys.count(other => other > key) }

// How many of the first `end` keys have that many larger ones.
spec fn tie_count(keys: [i32], end: Int, larger: Int) -> Int {
  require 0 <= end <= keys.size

  keys[..end].count(key => larger_count(keys, key) == larger)
}

spec fn position(keys: [i32], index: Int) -> Int {
  opaque

  require 0 <= index < keys.size

  larger = larger_count(keys, keys[index])
  larger + tie_count(keys, index, larger)
}

proof fn equals_come_next(keys: [i32], high: i32, low: i32) {
  claim larger_count(keys, high) + keys.count(key => key == high) <= keys.size
  claim if high > low {
    larger_count(keys, high) + keys.count(key => key == high) <= larger_count(keys, low)
  }
}

proof fn position_among_equals(keys: [i32], index: Int) {
  require 0 <= index < keys.size

  spec earlier = keys[..index].count(key => key == keys[index])
  claim position(keys, index) == larger_count(keys, keys[index]) + earlier
  claim earlier < keys.count(key => key == keys[index])
  claim 0 <= position(keys, index) < keys.size

  prove every key in keys[..index] {
    (larger_count(keys, key) == larger_count(keys, keys[index])) == (key == keys[index])
  }
}

proof fn positions_differ(keys: [i32], first: Int, second: Int) {
  require 0 <= first < second < keys.size
  claim position(keys, first) != position(keys, second)

  position_among_equals(keys, first)
  position_among_equals(keys, second)
  equals_come_next(keys, keys[first], keys[second])
  equals_come_next(keys, keys[second], keys[first])
  if keys[first] == keys[second] { position_among_equals(keys[..second], first) }
}

spec fn is_placed(keys: [i32], order: [u8], end: Int) -> Bool {
  0 <= end <= keys.size and every index in 0..end {
    0 <= position(keys, index) < order.size and order[position(keys, index)] == index
  }
}

spec fn is_ranked(keys: [i32], order: [u8], ties: [u8], end: Int) -> Bool {
  is_placed(keys, order, end)
    and every larger, count in ties { count == tie_count(keys, end, larger) }
}

proof fn ranking_step(keys: [i32], order: [u8], ties: [u8], index: Int) {
  require is_ranked(keys, order, ties, index), index < keys.size <= max_ranked
  require order.size == max_ranked, ties.size == max_ranked

  spec larger = larger_count(keys, keys[index])
  claim 0 <= larger < max_ranked and larger + ties[larger] == position(keys, index)
  claim every earlier in 0..index { position(keys, earlier) != position(keys, index) } by {
    positions_differ(keys, earlier, index)
  }

  claim every other in 0..max_ranked {
    tie_count(keys, index + 1, other) == tie_count(keys, index, other) + Int(other == larger)
  }
}

// The bytes of the part that's at a position, if it's one of the first `end` parts.
spec fn bytes_at(parts: [Part], order: [u8], at: Int, end: Int) -> Int {
  if order.get(at) is some(index) and index < end { parts.get(index)?.bytes else 0 } else { 0 }
}

proof fn every_position_is_taken(keys: [i32], order: [u8]) {
  require is_placed(keys, order, keys.size), keys.size <= order.size
  claim every at in 0..keys.size { order[at] < keys.size and position(keys, order[at]) == at }

  prove every index in 0..keys.size { position(keys, index) < keys.size } by {
    position_among_equals(keys, index)
  }

  pigeonhole_in_range(
    range_list(0, keys.size),
    index => if 0 <= index < keys.size { position(keys, index) } else { 0 },
    0,
    keys.size,
  )
}

proof fn no_bytes_are_lost(parts: [Part], keys: [i32], order: [u8], end: Int) {
  require is_placed(keys, order, keys.size), parts.size == keys.size <= order.size
  require 0 <= end <= parts.size
  decreases end
  claim range_list(0, parts.size).sum(at => bytes_at(parts, order, at, end))
    == parts[..end].sum(part => part.bytes)

  if end > 0 {
    no_bytes_are_lost(parts, keys, order, end - 1)
    every_position_is_taken(keys, order)
    position_among_equals(keys, end - 1)
    sum_differs_at(
      range_list(0, parts.size),
      position(keys, end - 1),
      at => bytes_at(parts, order, at, end),
      at => bytes_at(parts, order, at, end - 1),
    )
  }
}
