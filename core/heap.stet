// Stores strings, lists, records and large numbers as cells in one block of bytes.
//
// A cell starts with a header of one word:
//   bits 0..16   a count of references
//   bit  16      a flag that says that more references are counted in `carries`
//   bits 17..21  the cell's kind, and a flag that says if it's large
//   bits 21..24  its class, which gives it room for 8, 16, 32, 64 or 128 bytes of contents
//   bits 24..32  the size of its contents in bytes
//   bits 32..64  a note for the heap's owner
//
// The contents follow. If they're too large for that, they're in a list of their own, and the
// cell's second word of contents is its position. Either way, the first word of a string's contents
// has its first eight bytes, padded with zeros, which settle most comparisons.
//
// A vacant cell's first word of contents is the address of the next one of its class.
//
// A record's items are a name and then its value for each field, in the order of the names.

import hint
import ./packed { Packed }
import ./values { cell_price, list_price, string_price }
import ./word { Address, Reach, Value }

pub type Kind = distinct u8

pub const string_kind = Kind(0)
pub const list_kind = Kind(1)
pub const record_kind = Kind(2)
const number_kind = Kind(3)
const vacant_kind = Kind(4)
const moved_kind = Kind(5)

const header_size = 8
const max_count: u64 = 0xffff
const carry_flag: u64 = 1 << 16
const carry_size: u64 = 0x8000
const large_class = 1
const large_flag: u8 = 8
const no_cell = -1

pub const max_small_bytes = 128
pub const max_small_items = max_small_bytes / 8

type Class = Int where 0 <= it < 8

pub type Header { bits: u64 }

// The count starts at 1.
inline fn Header.new(note: u32, kind: Kind, class: Class, size: Int) -> Header {
  form = (u64(u8(kind)) << 17) | (u64(u8(class)) << 21) | (u64(u8(size)) << 24)
  Header { bits: (u64(note) << 32) | form | 1 }
}

pub inline fn Header.note(self) -> u32 { u32(@bits >> 32) }
pub inline fn Header.kind(self) -> Kind { Kind(u8((@bits >> 17) & 7)) }
inline fn Header.has_form(self, form: u8) -> Bool { (@bits & (15 << 17)) == u64(form) << 17 }
pub inline fn Header.is_small(self, kind: Kind) -> Bool { @has_form(u8(kind)) }
pub inline fn Header.is_large_list(self) -> Bool { @has_form(u8(list_kind) | large_flag) }
pub inline fn Header.is_string(self) -> Bool { @kind() == string_kind }
pub inline fn Header.is_number(self) -> Bool { @kind() == number_kind }
pub inline fn Header.is_vacant(self) -> Bool { @kind() == vacant_kind }
pub inline fn Header.has_items(self) -> Bool { @kind() == list_kind or @kind() == record_kind }
pub inline fn Header.is_large(self) -> Bool { (@bits & (u64(large_flag) << 17)) != 0 }
inline fn Header.class(self) -> Class { Int((@bits >> 21) & 7) }
pub inline fn Header.room(self) -> Int { 8 << @class() }
pub inline fn Header.used(self) -> Int { Int((@bits >> 24) & 0xff) }

inline fn Header.count(self) -> u64 { @bits & max_count }
pub inline fn Header.has_references(self) -> Bool { @count() != 0 }
pub inline fn Header.has_one_reference(self) -> Bool { (@bits & (carry_flag | max_count)) == 1 }

// The header of a small cell that has grown by that many bytes, and has room for them.
pub inline fn Header.grown(self, note: u32, bytes: Int) -> Header {
  Header { bits: (u64(note) << 32) | u64(u32.wrap(@bits) + (u32(u8(bytes)) << 24)) }
}

// The smallest class that has room for that many bytes.
inline fn class_for(size: Int) -> Class { Int(classes[size] & 7) }
const classes = List.filled_by(max_small_bytes + 1, size => u8((max(size - 1, 0) >> 3).bit_width()))

// The contents of the large cells of one type.
type Shelf<T> { rows: List<T> = [], vacant: List<u32> = [] }

fn Shelf.add(edit self, take row: T) -> Int {
  if @vacant.pop() is some(index) {
    @rows[index] = row
    return index
  }

  @rows.push(row)
  @rows.size - 1
}

fn Shelf.remove(edit self, index: Int, take empty: T) -> ignorable T {
  @vacant.push(u32(index))
  replace(edit @rows[index], empty)
}

// A variant would cost a test on every read.
type Large { bytes: List<u8> = [], items: Packed = Packed(0) }

// Each time that a header's count fills, `carry_size` of its references are moved to one of these.
// There are too few for a search to matter.
type Carry { at: Address, count: Int }

pub type Heap {
  memory: List<u8> = [],
  top: Int = 0,
  first_vacant: [Int; 8] = [no_cell; 8],
  large: Shelf<Large> = Shelf {},
  carries: List<Carry> = [],

  // The bytes before each cell.
  margin: Int = 0,
}

pub fn Heap.new() -> Heap { Heap {} }

// Makes a heap with a word before each cell, for its owner's use. It's 0 until it's set, and has to
// be put back to 0 before the cell is freed. Such a heap mustn't be cleared.
pub fn Heap.with_marks() -> Heap { Heap { margin: 8 } }

pub inline fn Heap.mark(self, at: Address) -> Int { @word(at - 8) }
pub inline fn Heap.set_mark(edit self, at: Address, mark: Int) { @set_word(at - 8, mark) }

// Frees every cell at once, and keeps the memory if it's no more than `max_kept` bytes.
pub inline fn Heap.clear(edit self, max_kept: Int) {
  (@top, @first_vacant) = (0, [no_cell; 8])
  if @memory.size > max_kept { @memory = [] }
  if not @large.rows.is_empty() { @large = Shelf {} }
  if not @carries.is_empty() { @carries = [] }
}

// Gives an empty heap the cells of another, which is then only fit to be cleared. Each of them has
// to have just one reference.
pub inline fn Heap.take_cells(edit self, edit from: Heap) {
  @top = from.top
  if @top > @memory.size {
    swap(edit @memory, edit from.memory)
  } else {
    @memory[..@top].copy_from(from.memory[..@top])
  }

  if not from.large.rows.is_empty() { swap(edit @large, edit from.large) }
}

// The next cell's address, vacant or not. In a heap without marks, the first is at 0.
pub inline fn Heap.after(self, at: Address) -> Address {
  at + header_size + @header(at).room() + @margin
}

pub inline fn Heap.end(self) -> Address { @top }

// The number of strings, lists and records. It visits every cell, so it's meant for tests.
pub fn Heap.cell_count(self) -> Int {
  var count = 0, at: Address = @margin
  while at < @top {
    count += Int(@header(at).is_string() or @header(at).has_items())
    at = @after(at)
  }

  count
}

inline fn Heap.word(self, at: Int) -> Int { Int.wrap(@memory.load_le64(at)) }
inline fn Heap.set_word(edit self, at: Int, bits: Int) { @memory.store_le64(at, u64.wrap(bits)) }

pub inline fn Heap.header(self, at: Address) -> Header { Header { bits: @memory.load_le64(at) } }

// A header is always written whole, since a read that spans two recent writes is slow.
pub inline fn Heap.set_header(edit self, at: Address, header: Header) {
  @memory.store_le64(at, header.bits)
}

pub inline fn Heap.set_note(edit self, at: Address, note: u32) {
  @set_header(at, @header(at).grown(note, 0))
}

pub inline fn Heap.count_up(edit self, at: Address) {
  header = @header(at)
  if header.count() == max_count {
    hint.cold_path()
    return @carry(at)
  }

  @set_header(at, Header { bits: header.bits + 1 })
}

// Takes one from a count that's above 1, and returns false if it might not be.
pub inline fn Heap.count_down_quickly(edit self, at: Address, header: Header) -> Bool {
  if header.count() <= 1 { return false }
  @set_header(at, Header { bits: header.bits - 1 })
  true
}

// Returns whether that was the last reference.
pub inline fn Heap.count_down(edit self, at: Address) -> Bool {
  header = @header(at)
  if @count_down_quickly(at, header) { return false }
  if not header.has_one_reference() {
    @take_back_carry(at)
    return false
  }

  @set_header(at, Header { bits: header.bits - 1 })
  true
}

// Adds one to a full count.
fn Heap.carry(edit self, at: Address) {
  hint.no_inline()
  @set_header(at, Header { bits: (@header(at).bits | carry_flag) - carry_size + 1 })
  if edit @carries.first_where(carry => carry.at == at) is some(carry) {
    carry.count += 1
  } else {
    @carries.push(Carry { at, count: 1 })
  }
}

// Takes one from a count of 1 that has a carry.
fn Heap.take_back_carry(edit self, at: Address) {
  hint.no_inline()
  position = @carries.find_where(carry => carry.at == at) else panic("a count is never below zero")
  var bits = @header(at).bits + carry_size - 1
  @carries[position].count -= 1
  if @carries[position].count == 0 {
    @carries.swap_remove(position)
    bits &= ~carry_flag
  }

  @set_header(at, Header { bits })
}

inline fn Heap.large_at(self, at: Address) -> edit Large {
  @large.rows[@word(at + header_size + 8)]
}

pub inline fn Heap.number(self, at: Address) -> Int { @word(at + header_size) }

pub inline fn Heap.bytes(self, at: Address) -> [u8] { @contents(at, @header(at)) }

// The bytes of a string, or of a small cell of any kind.
pub inline fn Heap.contents(self, at: Address, header: Header) -> [u8] {
  if header.is_large() { return @large_at(at).bytes }
  @memory[at + header_size..at + header_size + header.used()]
}

// If two strings' prefixes differ, they're in the same order as the strings.
pub inline fn Heap.prefix(self, at: Address) -> u64 { @memory.load_be64(at + header_size) }

pub inline fn Heap.item_count(self, at: Address) -> Int {
  header = @header(at)
  if header.is_large() { @large_at(at).items.size } else { header.used() >> 3 }
}

// The number of items that a walk has to look at, which is 0 if none of them can be a cell.
pub inline fn Heap.part_count(self, at: Address) -> Int {
  header = @header(at)
  if not header.has_items() { return 0 }
  if not header.is_large() { return header.used() >> 3 }
  items = @large_at(at).items
  if items.has_only_small_numbers() { 0 } else { items.size }
}

pub inline fn Heap.item(self, at: Address, index: Int) -> Value {
  if @header(at).is_large() { return @large_at(at).items.get(index) }
  @small_item(at, index)
}

// These three are for a caller that has looked at the header.
pub inline fn Heap.small_item(self, at: Address, index: Int) -> Value {
  Value(@word(at + header_size + 8 * index))
}

pub inline fn Heap.set_small_item(edit self, at: Address, index: Int, value: Value) {
  @set_word(at + header_size + 8 * index, Int(value))
}

pub inline fn Heap.large_items(self, at: Address) -> edit Packed { @large_at(at).items }

pub inline fn Heap.set_item(edit self, at: Address, index: Int, value: Value) {
  if @header(at).is_large() {
    @large_at(at).items.set(index, value)
  } else {
    @set_small_item(at, index, value)
  }
}

// This leaves out the cells that it refers to. A number costs only the slot or item that holds it.
pub inline fn Heap.price(self, at: Address) -> Int {
  header = @header(at)
  if header.is_string() {
    string_price(if header.is_large() { @large_at(at).bytes.size } else { header.used() })
  } else if header.has_items() {
    list_price(@item_count(at))
  } else {
    0
  }
}

// Each way to make a cell gives it a count of 1.
inline fn Heap.allocate(edit self, note: u32, kind: Kind, class: Class, size: Int) -> Address {
  var at = @top + @margin
  vacant = @first_vacant[class]
  if vacant >= 0 {
    at = vacant
    @first_vacant[class] = @word(at + header_size)
  } else {
    @top = at + header_size + (8 << class)
    if @top > @memory.size {
      hint.cold_path()
      @grow()
    }
  }

  @set_header(at, Header(note, kind, class, size))
  at
}

fn Heap.grow(edit self) {
  hint.no_inline()
  packed.grow(edit @memory, @top)
}

// Frees one cell, and not the cells that it refers to.
pub inline fn Heap.free(edit self, at: Address) {
  header = @header(at)
  if header.is_large() { _ = @take_large(at) }
  @free_small(at, header)
}

pub inline fn Heap.free_small(edit self, at: Address, header: Header) {
  @set_header(at, Header(0, vacant_kind, header.class(), 0))
  @set_word(at + header_size, @first_vacant[header.class()])
  @first_vacant[header.class()] = at
}

fn Heap.take_large(edit self, at: Address) -> Large {
  hint.no_inline()
  @large.remove(@word(at + header_size + 8), Large {})
}

fn Heap.new_large(edit self, note: u32, kind: Kind, take large: Large) -> Address {
  at = @allocate(note, Kind(u8(kind) | large_flag), large_class, 0)
  if kind == string_kind {
    @memory.store_le64(at + header_size, large.bytes.load_le64(0))
  }

  @set_word(at + header_size + 8, @large.add(large))
  at
}

pub fn Heap.new_number(edit self, number: Int) -> Address {
  at = @allocate(0, number_kind, 0, 8)
  @set_word(at + header_size, number)
  at
}

pub inline fn Heap.new_string(edit self, note: u32, bytes: [u8]) -> Address {
  if bytes.size > max_small_bytes {
    return @new_large(note, string_kind, Large { bytes: copy bytes })
  }

  at = @allocate(note, string_kind, class_for(bytes.size), bytes.size)
  if bytes.size <= 8 {
    @memory.store_le64(at + header_size, bytes.load_le64_padded())
  } else {
    @memory[at + header_size..at + header_size + bytes.size].copy_from(bytes)
  }

  at
}

// Makes a string of up to eight bytes, which are padded with zeros.
pub inline fn Heap.new_short_string(edit self, note: u32, size: u8, bytes: u64) -> Address {
  at = @allocate(note, string_kind, 0, size)
  @memory.store_le64(at + header_size, bytes)
  at
}

// Makes a small string, whose bytes the caller has to `write`.
pub inline fn Heap.new_blank_string(edit self, note: u32, size: Int) -> Address {
  at = @allocate(note, string_kind, class_for(size), size)
  @set_word(at + header_size, 0)
  at
}

// Like `new_string`, but a large string isn't copied.
pub fn Heap.keep_string(edit self, note: u32, take bytes: List<u8>) -> Address {
  if bytes.size <= max_small_bytes { return @new_string(note, bytes) }
  @new_large(note, string_kind, Large { bytes })
}

// Makes a small list or record, whose items the caller has to set.
pub inline fn Heap.new_blank_items(edit self, kind: Kind, size: Int) -> Address {
  @allocate(0, kind, class_for(8 * size), 8 * size)
}

// Makes a list or a record with no items, and room to push that many.
pub inline fn Heap.new_items(edit self, note: u32, kind: Kind, room: Int) -> Address {
  if room > max_small_items { return @new_large(note, kind, Large { items: Packed(room) }) }
  @allocate(note, kind, class_for(8 * room), 0)
}

pub inline fn Heap.push(edit self, at: Address, value: Value) {
  header = @header(at)
  if header.is_large() { return @large_at(at).items.push(value) }
  if header.used() == header.room() { panic("room is made for an item before it's pushed") }
  @set_word(at + header_size + header.used(), Int(value))
  @set_header(at, header.grown(header.note(), 8))
}

// Makes room to push that many more items. The cell may move, so it must have just one reference.
pub inline fn Heap.reserve_items(edit self, at: Address, count: Int) -> Address {
  header = @header(at)
  if header.is_large() or header.used() + 8 * count <= header.room() { return at }
  @move_items(at, count)
}

fn Heap.move_items(edit self, at: Address, extra: Int) -> Address {
  hint.no_inline()
  (header, size) = (@header(at), @item_count(at))
  moved = @new_items(header.note(), header.kind(), size + extra)
  for index in 0..size { @push(moved, @item(at, index)) }
  @free(at)
  moved
}

// Adds a field to a record that has room for it. `index` counts items, and not fields.
pub inline fn Heap.insert_field(edit self, at: Address, index: Int, name: Value, value: Value) {
  size = @item_count(at)
  @push(at, name)
  @push(at, value)
  if @header(at).is_large() { return @large_at(at).items.move_last(2, index) }
  @insert_small_field(at, size, index, name, value)
}

// The caller has to update the header. `size` is the number of items that the record had.
pub inline fn Heap.insert_small_field(
  edit self,
  at: Address,
  size: Int,
  index: Int,
  name: Value,
  value: Value,
) {
  start = at + header_size + 8 * index
  for field in reverse 0..(size - index) >> 1 {
    @memory.copy16(start + 16 * field, start + 16 * field + 16)
  }

  @set_word(start, Int(name))
  @set_word(start + 8, Int(value))
}

// Makes a string of two others. Each is in this heap or, if it's shared, in `shared`.
pub inline fn Heap.join(
  edit self,
  note: u32,
  shared: Heap,
  first: Value,
  second: Value,
) -> Address {
  first_size = @bytes_of(shared, first).size
  size = first_size + @bytes_of(shared, second).size
  if size > max_small_bytes { return @join_large(note, shared, first, second) }

  at = @new_blank_string(note, size)
  @write(at, 0, shared, first, first_size)
  @write(at, first_size, shared, second, size - first_size)
  at
}

fn Heap.join_large(edit self, note: u32, shared: Heap, first: Value, second: Value) -> Address {
  hint.no_inline()
  start = @bytes_of(shared, first)
  end = @bytes_of(shared, second)
  var bytes = List<u8>()
  bytes.reserve_exact(start.size + end.size)
  bytes.extend(start)
  bytes.extend(end)
  @new_large(note, string_kind, Large { bytes })
}

// Adds another string to the end of one. The cell may move, so it must have just one reference.
pub inline fn Heap.extend_string(edit self, at: Address, shared: Heap, more: Value) -> Address {
  header = @header(at)
  if header.is_large() {
    @extend_large(at, shared, more)
    return at
  }

  size = header.used() + @bytes_of(shared, more).size
  if size <= header.room() {
    @write(at, header.used(), shared, more, size - header.used())
    @set_header(at, header.grown(header.note(), size - header.used()))
    return at
  }

  moved = @join(header.note(), shared, Value.of_cell(at, :own), more)
  @free(at)
  moved
}

fn Heap.extend_large(edit self, at: Address, shared: Heap, more: Value) {
  hint.no_inline()
  var bytes = @large_at(at).bytes.take()
  addition = @bytes_of(shared, more)

  // Spare room isn't billed, so it's kept to an eighth of the size. That's still enough for growth
  // to take constant time on average.
  size = bytes.size + addition.size
  bytes.reserve_exact(size.round_up(1 << max(size.bit_width() - 4, 6)) - bytes.size)
  bytes.extend(addition)
  @large_at(at).bytes = bytes
}

// Copies a small string of that size into another, from `offset` on.
pub inline fn Heap.write(
  edit self,
  at: Address,
  offset: Int,
  shared: Heap,
  string: Value,
  size: Int,
) {
  (from, to) = (string.address() + header_size, at + header_size + offset)
  if string.is_shared() {
    @memory[to..to + size].copy_from(shared.memory[from..from + size])
  } else {
    @memory.copy_items(from, to, size)
  }
}

// The heap that a value's cell is in.
pub inline fn Heap.holder(self, shared: Heap, value: Value) -> read Heap {
  if value.is_shared() { shared } else { self }
}

// Where a name with that prefix would go among a small record's first `size` items. Returns none if
// it takes more than prefixes to tell, or a name doesn't have the reach of this heap's cells.
pub inline fn Heap.place_for(self, record: Address, size: Int, prefix: u64, reach: Reach) -> Int? {
  var index = size
  while index >= 2 {
    other = @small_item(record, index - 2)
    if not other.has_reach(reach) { return none }
    other_prefix = @prefix(other.address())
    if other_prefix < prefix { break }
    if other_prefix == prefix { return none }
    index -= 2
  }

  index
}

// Where a name is among a record's items, or where it would go.
pub type FieldPosition = found(Int) | belongs(Int)

pub inline fn Heap.find_field(self, shared: Heap, record: Value, name: Value) -> FieldPosition {
  fields = @holder(shared, record)
  prefix = @holder(shared, name).prefix(name.address())
  var low = 0, high = fields.item_count(record.address()) >> 1
  while low < high {
    middle = (low + high) >> 1
    other = fields.item(record.address(), 2 * middle)
    other_prefix = @holder(shared, other).prefix(other.address())
    var is_before = other_prefix < prefix
    if other_prefix == prefix {
      (other_bytes, bytes) = (@bytes_of(shared, other), @bytes_of(shared, name))
      if other_bytes.size == bytes.size and (bytes.size <= 8 or other_bytes == bytes) {
        return :found(2 * middle)
      }

      is_before = other_bytes < bytes
    }

    if is_before { low = middle + 1 } else { high = middle }
  }

  :belongs(2 * low)
}

pub inline fn Heap.bytes_of(self, shared: Heap, string: Value) -> [u8] {
  @holder(shared, string).bytes(string.address())
}

// Moves the cells that `root` reaches out of another heap, which is then only fit to be cleared.
// Returns the new root and their price. A shared cell stays where it is, and `on_shared` is told of
// each reference to one.
pub inline fn Heap.move_in(
  edit self,
  edit from: Heap,
  root: Value,
  reach: Reach,
  edit pending: List<Address>,
  on_shared: fn(Value),
) -> (Value, Int) {
  if not root.has_reach(:own) {
    if not root.is_shared() { return (root, 0) }
    on_shared(root.as_part())
    return (root.as_part(), 0)
  }

  var price = 0
  moved = @forward(edit from, root.address(), edit pending, edit price)
  while pending.pop() is some(at) {
    is_large = @header(at).is_large()
    for index in 0..@part_count(at) {
      var item = if is_large { @large_items(at).get(index) } else { @small_item(at, index) }
      if item.has_reach(:own) {
        item = Value.of_cell(@forward(edit from, item.address(), edit pending, edit price), reach)
      } else if item.is_shared() {
        item = item.as_part()
        on_shared(item)
      } else {
        continue
      }

      if is_large { @large_items(at).set(index, item) } else { @set_small_item(at, index, item) }
    }
  }

  (Value.of_cell(moved, reach), price)
}

// Moves one cell, which leaves its new address in place of its contents.
inline fn Heap.forward(
  edit self,
  edit from: Heap,
  source: Address,
  edit pending: List<Address>,
  edit price: Int,
) -> Address {
  header = from.header(source)
  if header.is_small(moved_kind) {
    moved = from.word(source + header_size)
    @count_up(moved)
    return moved
  }

  var at: Address = 0
  if header.is_large() {
    price += from.price(source)
    at = @new_large(0, header.kind(), from.take_large(source))
    if header.has_items() { pending.push(at) }
  } else {
    class = class_for(header.used())
    at = @allocate(0, header.kind(), class, header.used())
    (start, end) = (header_size, header_size + (8 << class))
    @memory[at + start..at + end].copy_from(from.memory[source + start..source + end])
    if header.is_small(string_kind) {
      price += string_price(header.used())
    } else if not header.is_small(number_kind) {
      price += list_price(header.used() >> 3)
      pending.push(at)
    }
  }

  from.set_header(source, Header(0, moved_kind, header.class(), 0))
  from.set_word(source + header_size, at)
  at
}
