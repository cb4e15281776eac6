// Makes lists and records, adds to them, and finds fields.

part of heap

// Makes a small list or record, whose items the caller has to set.
pub inline fn Heap.new_blank_items(edit self, kind: Kind, size: Int) -> Address {
  @allocate(0, kind, class_for(8 * size), 8 * size)
}

// Makes a list or a record with no items, and room to push that many.
pub inline fn Heap.new_items(edit self, note: u32, kind: Kind, room: Int) -> Address {
  if room > max_small_items { return @new_large(note, kind, Large { items: Packed(room) }) }
  @allocate(note, kind, class_for(8 * room), 0)
}

pub inline fn Heap.push(edit self, at: Address, value: Value) {
  header = @header(at)
  if header.is_large() { return @large_at(at).items.push(value) }
  if header.used() == header.room() { panic("room is made for an item before it's pushed") }
  @set_word(at + header_size + header.used(), Int(value))
  @set_header(at, header.grown(header.note(), 8))
}

// Makes room to push that many more items. The cell may move, so it must have just one reference.
pub inline fn Heap.reserve_items(edit self, at: Address, count: Int) -> Address {
  header = @header(at)
  if header.is_large() or header.used() + 8 * count <= header.room() { return at }
  @move_items(at, count)
}

fn Heap.move_items(edit self, at: Address, extra: Int) -> Address {
  (header, size) = (@header(at), @item_count(at))
  moved = @new_items(header.note(), header.kind(), size + extra)
  for index in 0..size { @push(moved, @item(at, index)) }
  @free(at)
  moved
}

// Adds a field to a record that has room for it. `index` counts items, and not fields.
pub inline fn Heap.insert_field(edit self, at: Address, index: Int, name: Value, value: Value) {
  size = @item_count(at)
  @push(at, name)
  @push(at, value)
  if @header(at).is_large() { return @large_at(at).items.move_last(2, index) }
  @insert_small_field(at, size, index, name, value)
}

// The caller has to update the header. `size` is the number of items that the record had.
pub inline fn Heap.insert_small_field(
  edit self,
  at: Address,
  size: Int,
  index: Int,
  name: Value,
  value: Value,
) {
  start = at + header_size + 8 * index
  for field in reverse 0..(size - index) >> 1 {
    @memory.copy16(start + 16 * field, start + 16 * field + 16)
  }

  @set_word(start, Int(name))
  @set_word(start + 8, Int(value))
}

// Where a name with that prefix would go among a small record's first `size` items. Returns none if
// it takes more than prefixes to tell, or a name doesn't have the reach of this heap's cells.
pub inline fn Heap.place_for(self, record: Address, size: Int, prefix: u64, reach: Reach) -> Int? {
  var index = size
  while index >= 2 {
    other = @small_item(record, index - 2)
    if not other.has_reach(reach) { return none }
    other_prefix = @prefix(other.address())
    if other_prefix < prefix { break }
    if other_prefix == prefix { return none }
    index -= 2
  }

  index
}

// Where a name is among a record's items, or where it would go.
pub type FieldPosition = found(Int) | belongs(Int)

pub inline fn Heap.find_field(self, shared: Heap, record: Value, name: Value) -> FieldPosition {
  fields = @holder(shared, record)
  prefix = @holder(shared, name).prefix(name.address())
  var low = 0, high = fields.item_count(record.address()) >> 1
  while low < high {
    middle = (low + high) >> 1
    other = fields.item(record.address(), 2 * middle)
    other_prefix = @holder(shared, other).prefix(other.address())
    var is_before = other_prefix < prefix
    if other_prefix == prefix {
      (other_bytes, bytes) = (@bytes_of(shared, other), @bytes_of(shared, name))
      if other_bytes.size == bytes.size and (bytes.size <= 8 or other_bytes == bytes) {
        return :found(2 * middle)
      }

      is_before = other_bytes < bytes
    }

    if is_before { low = middle + 1 } else { high = middle }
  }

  :belongs(2 * low)
}
