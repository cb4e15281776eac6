// The items of a large list or record. Each takes only as many bytes as the widest of them needs.

import ./word { Value }

type Width = Int where 1 <= it <= 8
type SpareBits = Int where 0 <= it < 64

// An item is read and written as a whole word, so `bytes` goes on past the last one.
pub type Packed {
  bytes: List<u8> = [],
  width: Width = 1,
  pub readonly size: Int = 0,

  // These follow from the others: the bits that an item leaves of a word, and the next item's
  // place.
  spare_bits: SpareBits = 56,
  end: Int = 0,
  expected_size: Size,

  // The bits that every item has had, as a whole word.
  common_bits: Int = -1,
}

// Room is made for exactly `expected_size` items, and after that in steps.
pub fn Packed.new(expected_size: Size) -> Packed { Packed { expected_size } }

pub inline fn Packed.get(self, index: Int) -> Value {
  Value(narrowed(Int.wrap(@bytes.load_le64(index * @width)), @spare_bits))
}

pub inline fn Packed.push(edit self, value: Value) {
  if narrowed(Int(value), @spare_bits) != Int(value) { @widen_for(value) }
  if @end + 8 > @bytes.size { @make_room() }
  @push_in_room(value)
}

pub inline fn Packed.has_room_for(self, value: Value) -> Bool {
  narrowed(Int(value), @spare_bits) == Int(value) and @end + 8 <= @bytes.size
}

// The caller has to ask `has_room_for` first.
pub inline fn Packed.push_in_room(edit self, value: Value) {
  @bytes.store_le64(@end, u64.wrap(Int(value)))
  @common_bits &= Int(value)
  @size += 1
  @end += @width
}

pub fn Packed.set(edit self, index: Int, value: Value) {
  require 0 <= index < @size

  if narrowed(Int(value), @spare_bits) != Int(value) { @widen_for(value) }
  @common_bits &= Int(value)
  at = index * @width
  mask = u64.max_value() >> @spare_bits
  @bytes.store_le64(at, (@bytes.load_le64(at) & ~mask) | (u64.wrap(Int(value)) & mask))
}

// If this is true, no item needs to be counted or followed.
pub inline fn Packed.has_only_small_numbers(self) -> Bool { Value(@common_bits).is_small() }

pub fn Packed.extend(edit self, from: Packed, start: Int, end: Int) {
  require 0 <= start <= end <= from.size

  if from.width > @width { @widen(from.width) }
  if from.width < @width {
    for index in start..end { @push(from.get(index)) }
    return
  }

  at = @end
  @add_blank(end - start)
  @bytes[at..@end].copy_from(from.bytes[start * @width..end * @width])
  @common_bits &= from.common_bits
}

// Repeats the items until there are `count` times as many.
pub fn Packed.repeat(edit self, count: Int) {
  require count >= 1

  var filled = @end
  @add_blank(@size * (count - 1))
  while filled < @end {
    more = min(filled, @end - filled)
    @bytes.copy_items(0, filled, more)
    filled += more
  }
}

fn Packed.add_blank(edit self, count: Int) {
  @size += count
  @end += count * @width
  if @end + 8 > @bytes.size { @make_room() }
}

// Puts two items at `index`, and moves those that were there up.
pub fn Packed.insert_pair(edit self, index: Int, first: Value, second: Value) {
  @push(first)
  @push(second)
  @bytes[index * @width..@end].rotate_right(2 * @width)
}

// Keeps the low bytes of a word, and extends their sign.
inline fn narrowed(bits: Int, spare_bits: SpareBits) -> Int { (bits <<% spare_bits) >> spare_bits }

fn Packed.make_room(edit self) {
  if @size <= @expected_size {
    grow_exactly(edit @bytes, @expected_size * @width + 8)
  } else {
    grow(edit @bytes, @end + 8)
  }
}

fn Packed.widen_for(edit self, value: Value) {
  magnitude = if Int(value) < 0 { ~Int(value) } else { Int(value) }
  @widen(magnitude.bit_width() / 8 + 1)
}

// The items move in place, so the last has to go first. Each word that's written ends with the
// start of the items after it.
fn Packed.widen(edit self, width: Width) {
  (old_width, old_spare_bits) = (@width, @spare_bits)
  (@width, @spare_bits, @end) = (width, 64 - 8 * width, @size * width)
  @make_room()

  mask = u64.max_value() >> @spare_bits
  var word: u64 = 0
  for index in reverse 0..@size {
    bits = narrowed(Int.wrap(@bytes.load_le64(index * old_width)), old_spare_bits)
    word = (word.rotate_left(8 * width) & ~mask) | (u64.wrap(bits) & mask)
    @bytes.store_le64(index * width, word)
  }
}

// The most that `grow` adds beyond what it's asked for. The rest of a list's room isn't touched, so
// the system needn't provide it yet.
const page_size = 4096

// Makes `bytes` at least that long. Its room grows by up to a half, which the prices cover.
pub fn grow(edit bytes: List<u8>, size: Int) {
  room = size.round_up(1 << max(size.bit_width() - 2, 8))
  bytes.reserve_exact(max(room - bytes.size, 0))
  bytes.grow_to(min(room, size + page_size), 0)
}

fn grow_exactly(edit bytes: List<u8>, size: Int) {
  bytes.reserve_exact(max(size - bytes.size, 0))
  bytes.grow_to(size, 0)
}
