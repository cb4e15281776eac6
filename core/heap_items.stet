// Makes lists and records, adds to them, and finds fields.

part of heap

// Makes a small list or record, whose items the caller has to set.
pub inline fn Heap.new_blank_items(edit self, kind: Kind, size: Int) -> Address {
  @allocate(0, kind, class_for(8 * size), 8 * size)
}

// Makes a list or a record with no items, and room to push that many.
pub inline fn Heap.new_items(edit self, note: u32, kind: Kind, room: Int) -> Address {
  if room > max_small_items { return @new_large(note, kind, Large { items: Packed(room) }) }
  @allocate(note, kind, class_for(8 * room), 0)
}

pub inline fn Heap.push(edit self, at: Address, value: Value) {
  header = @header(at)
  if header.is_large() { return @large_at(at).items.push(value) }
  if header.used() == header.room() { panic("room is made for an item before it's pushed") }
  @set_word(at + header_size + header.used(), Int(value))
  @set_header(at, header.grown(header.note(), 8))
}

// Makes room to push that many more items. The cell may move, so it must have just one reference.
pub inline fn Heap.reserve_items(edit self, at: Address, count: Int) -> Address {
  header = @header(at)
  if header.is_large() or header.used() + 8 * count <= header.room() { return at }
  @move_items(at, count)
}

fn Heap.move_items(edit self, at: Address, extra: Int) -> Address {
  (header, size) = (@header(at), @item_count(at))
  moved = @new_items(header.note(), header.kind(), size + extra)
  for index in 0..size { @push(moved, @item(at, index)) }
  @free(at)
  moved
}

// Adds a large cell's items from `start` to `end` to another list of them.
pub inline fn Heap.copy_large_items(self, at: Address, edit items: Packed, start: Int, end: Int) {
  large = @large_at(at)
  if large.pages is some(paged) { return paged.copy_to(edit items, start, end) }
  items.extend(large.items, start, end)
}

// Adds a field to a record that has room for it. `index` counts items, and not fields.
pub inline fn Heap.insert_field(edit self, at: Address, index: Int, name: Value, value: Value) {
  if @header(at).is_large() { return @large_at(at).insert_field(index, name, value) }
  size = @item_count(at)
  @push(at, name)
  @push(at, value)
  @insert_small_field(at, size, index, name, value)
}

// A record stays in one piece, which is quicker to read, until a field would move too many others.
fn Large.insert_field(edit self, index: Int, name: Value, value: Value) {
  if @pages is none and @items.size - index > max_page_size(@items.size) {
    @pages = Box.of(Pages(replace(edit @items, Packed(0))))
  }

  if edit @pages is some(paged) { return paged.insert_field(index, name, value) }
  @items.insert_pair(index, name, value)
}

// The caller has to update the header. `size` is the number of items that the record had.
pub inline fn Heap.insert_small_field(
  edit self,
  at: Address,
  size: Int,
  index: Int,
  name: Value,
  value: Value,
) {
  start = at + header_size + 8 * index
  for field in reverse 0..(size - index) >> 1 {
    @memory.copy16(start + 16 * field, start + 16 * field + 16)
  }

  @set_word(start, Int(name))
  @set_word(start + 8, Int(value))
}

// Where a name with that prefix would go among a small record's first `size` items. Returns none if
// it takes more than prefixes to tell, or a name doesn't have the reach of this heap's cells.
pub inline fn Heap.place_for(self, record: Address, size: Int, prefix: u64, reach: Reach) -> Int? {
  var index = size
  while index >= 2 {
    other = @small_item(record, index - 2)
    if not other.has_reach(reach) { return none }
    other_prefix = @prefix(other.address())
    if other_prefix < prefix { break }
    if other_prefix == prefix { return none }
    index -= 2
  }

  index
}

// Where a name is among a record's items, or where it would go.
pub type FieldPosition = found(Int) | belongs(Int)

pub inline fn Heap.find_field(self, shared: Heap, record: Value, name: Value) -> FieldPosition {
  (fields, at) = (@holder(shared, record), record.address())
  if fields.header(at).is_large() { return @find_large_field(shared, fields.large_at(at), name) }
  @find_name(shared, name, fields.item_count(at) >> 1, field => fields.small_item(at, 2 * field))
}

fn Heap.find_large_field(self, shared: Heap, large: Large, name: Value) -> FieldPosition {
  paged = large.pages else return @find_on_page(shared, large.items, 0, name)
  number = match @find_name(shared, name, paged.pages.size, page => paged.pages[page].get(0)) {
    :found(index) => index / 2
    :belongs(index) => max(index / 2 - 1, 0)
  }

  @find_on_page(shared, paged.pages[number], paged.starts[number], name)
}

// `start` is the position of the page's first item in its record.
fn Heap.find_on_page(self, shared: Heap, page: Packed, start: Int, name: Value) -> FieldPosition {
  match @find_name(shared, name, page.size >> 1, field => page.get(2 * field)) {
    :found(index) => :found(start + index)
    :belongs(index) => :belongs(start + index)
  }
}

// Searches that many names, which are in order, as if they were a record's.
inline fn Heap.find_name(
  self,
  shared: Heap,
  name: Value,
  count: Int,
  name_at: fn(Int) -> Value,
) -> FieldPosition {
  prefix = @holder(shared, name).prefix(name.address())
  var low = 0, high = count
  while low < high {
    middle = (low + high) >> 1
    other = name_at(middle)
    other_prefix = @holder(shared, other).prefix(other.address())
    var is_before = other_prefix < prefix
    if other_prefix == prefix {
      (other_bytes, bytes) = (@bytes_of(shared, other), @bytes_of(shared, name))
      if other_bytes.size == bytes.size and (bytes.size <= 8 or other_bytes == bytes) {
        return :found(2 * middle)
      }

      is_before = other_bytes < bytes
    }

    if is_before { low = middle + 1 } else { high = middle }
  }

  :belongs(2 * low)
}
