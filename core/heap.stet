// Stores strings, lists, records and large numbers as cells in one block of bytes.
//
// A cell starts with a header of one word:
//   bits 0..16   a count of references
//   bit  16      a flag that says that more references are counted in `carries`
//   bits 17..21  the cell's kind, and a flag that says if it's large
//   bits 21..24  its class, which gives it room for 8, 16, 32, 64 or 128 bytes of contents
//   bits 24..32  the size of its contents in bytes
//   bits 32..64  a note for the heap's owner
//
// The contents follow. If they're too large for that, they're in a list of their own, and the
// cell's second word of contents is its position. Either way, the first word of a string's contents
// has its first eight bytes, padded with zeros, which settle most comparisons.
//
// A vacant cell's first word of contents is the address of the next one of its class.
//
// A record's items are a name and then its value for each field, in the order of the names.

part heap_items, heap_layout, heap_moves, heap_strings

import ./packed { Packed }
import ./pages { Pages, max_page_size }
import ./prices { cell_price, list_price, string_price }
import ./word { Address, Reach, Value }

pub type Kind = distinct u8

pub const string_kind = Kind(0)
pub const list_kind = Kind(1)
pub const record_kind = Kind(2)
const number_kind = Kind(3)
const vacant_kind = Kind(4)
const moved_kind = Kind(5)

const header_size = 8
const max_count: u64 = 0xffff
const carry_flag: u64 = 1 << 16
const carry_size: u64 = 0x8000
const large_class = 1
const large_flag: u8 = 8
const no_cell = -1

pub const min_cell_size = header_size + 8
pub const max_small_bytes = 128
pub const max_small_items = max_small_bytes / 8

type Class = Int where 0 <= it < 8

pub type Header { bits: u64 }

// The count starts at 1.
inline fn Header.new(note: u32, kind: Kind, class: Class, size: Int) -> Header {
  form = (u64(u8(kind)) << 17) | (u64(u8(class)) << 21) | (u64(u8(size)) << 24)
  Header { bits: (u64(note) << 32) | form | 1 }
}

// Its count is 0.
inline fn Header.vacant(class: Class) -> Header {
  Header { bits: Header(0, vacant_kind, class, 0).bits - 1 }
}

pub inline fn Header.note(self) -> u32 { u32(@bits >> 32) }
pub inline fn Header.kind(self) -> Kind { Kind(u8((@bits >> 17) & 7)) }
inline fn Header.has_form(self, form: u8) -> Bool { (@bits & (15 << 17)) == u64(form) << 17 }
pub inline fn Header.is_small(self, kind: Kind) -> Bool { @has_form(u8(kind)) }
pub inline fn Header.is_large_list(self) -> Bool { @has_form(u8(list_kind) | large_flag) }
pub inline fn Header.is_string(self) -> Bool { @kind() == string_kind }
pub inline fn Header.is_number(self) -> Bool { @kind() == number_kind }
pub inline fn Header.is_vacant(self) -> Bool { @kind() == vacant_kind }
pub inline fn Header.has_items(self) -> Bool { @kind() == list_kind or @kind() == record_kind }
pub inline fn Header.is_large(self) -> Bool { (@bits & (u64(large_flag) << 17)) != 0 }
inline fn Header.class(self) -> Class { Int((@bits >> 21) & 7) }
pub inline fn Header.room(self) -> Int { 8 << @class() }
pub inline fn Header.used(self) -> Int { Int((@bits >> 24) & 0xff) }

inline fn Header.count(self) -> u64 { @bits & max_count }

// A count that isn't full has room for two more, since a field's name can be its value too.
pub inline fn Header.is_count_full(self) -> Bool { @count() >= max_count - 1 }
pub inline fn Header.has_references(self) -> Bool { @count() != 0 }
pub inline fn Header.has_one_reference(self) -> Bool { (@bits & (carry_flag | max_count)) == 1 }

// The header of a small cell that has grown by that many bytes, and has room for them.
pub inline fn Header.grown(self, note: u32, bytes: Int) -> Header {
  Header { bits: (u64(note) << 32) | u64(u32.wrap(@bits) + (u32(u8(bytes)) << 24)) }
}

// The smallest class that has room for that many bytes.
inline fn class_for(size: Int) -> Class { Int(classes[size] & 7) }
const classes = List.filled_by(max_small_bytes + 1, size => u8((max(size - 1, 0) >> 3).bit_width()))

// The contents of the large cells of one type.
type Shelf<T> { rows: List<T> = [], vacant: List<u32> = [] }

fn Shelf.add(edit self, take row: T) -> Int {
  if @vacant.pop() is some(index) {
    @rows[index] = row
    return index
  }

  @rows.push(row)
  @rows.size - 1
}

fn Shelf.remove(edit self, index: Int, take empty: T) -> ignorable T {
  @vacant.push(u32(index))
  replace(edit @rows[index], empty)
}

// A variant would cost a test on every read of a string or a list. A record may have `pages` in
// place of `items`.
type Large { bytes: List<u8> = [], items: Packed = Packed(0), pages: Box<Pages>? = none }

inline fn Large.item_count(self) -> Int { @pages?.size else @items.size }

// Each time that a header's count fills, `carry_size` of its references are moved to one of these.
// There are too few for a search to matter.
type Carry { at: Address, count: Int }

pub type Heap {
  memory: List<u8> = [],
  top: Int = 0,
  first_vacant: [Int; 8] = [no_cell; 8],
  large: Shelf<Large> = Shelf {},
  carries: List<Carry> = [],

  // The bytes before each cell.
  margin: Int = 0,
}

pub fn Heap.new() -> Heap { Heap {} }

// Makes a heap with a word before each cell, for its owner's use. It's 0 until it's set. Such a
// heap mustn't be cleared.
pub fn Heap.with_marks() -> Heap { Heap { margin: 8 } }

pub inline fn Heap.mark(self, at: Address) -> Int { @word(at - 8) }
pub inline fn Heap.set_mark(edit self, at: Address, mark: Int) { @set_word(at - 8, mark) }

// Frees every cell at once, and keeps the memory if it's no more than `max_kept` bytes.
pub inline fn Heap.clear(edit self, max_kept: Size) {
  claim @top == 0 and @memory.size <= max_kept and @large.rows.is_empty()

  (@top, @first_vacant) = (0, [no_cell; 8])
  if @memory.size > max_kept { @memory = [] }
  if not @large.rows.is_empty() { @large = Shelf {} }
  if not @carries.is_empty() { @carries = [] }
}

// The next cell's address, vacant or not. In a heap without marks, the first is at 0.
pub inline fn Heap.after(self, at: Address) -> Address {
  at + header_size + @header(at).room() + @margin
}

pub inline fn Heap.end(self) -> Address { @top }

// The number of strings, lists and records. It visits every cell, so it's meant for tests.
pub fn Heap.cell_count(self) -> Int {
  var count = 0, at: Address = @margin
  while at < @top {
    count += Int(@header(at).is_string() or @header(at).has_items())
    at = @after(at)
  }

  count
}

// Totals for some cells: their prices, their counts, and the counted references that they hold.
pub data Tally { price: Int = 0, counts: Int = 0, references: Int = 0 }

// Visits every cell, in the order of their addresses.
pub inline fn Heap.tally(self) -> Tally {
  var tally = Tally { counts: @carries.sum(carry => carry.count) * Int(carry_size) }
  var at: Address = 0
  while at < @top {
    header = @header(at)
    tally.counts += Int(header.count())
    if header.is_small(string_kind) or header.is_vacant() {
      tally.price += Int(header.is_string()) * string_price(header.used())
    } else if header.is_large() {
      tally.price += @price(at)
      for index in 0..@part_count(at) { tally.references += Int(@item(at, index).is_counted()) }
    } else if header.has_items() {
      size = header.used() >> 3
      tally.price += list_price(size)
      for index in 0..size { tally.references += Int(@small_item(at, index).is_counted()) }
    }

    at += header_size + header.room()
  }

  tally
}

inline fn Heap.word(self, at: Int) -> Int { Int.wrap(@memory.load_le64(at)) }
inline fn Heap.set_word(edit self, at: Int, bits: Int) { @memory.store_le64(at, u64.wrap(bits)) }

pub inline fn Heap.header(self, at: Address) -> Header { Header { bits: @memory.load_le64(at) } }

// A header is always written whole, since a read that spans two recent writes is slow.
pub inline fn Heap.set_header(edit self, at: Address, header: Header) {
  @memory.store_le64(at, header.bits)
}

pub inline fn Heap.set_note(edit self, at: Address, note: u32) {
  claim recounts(old self, self, at) and @header(at).note() == note
  claim @header(at).has_references() == (old self).header(at).has_references()

  @set_header(at, @header(at).grown(note, 0))
  proof header_is_no_contents(old self, self, at)
}

// A cell's whole count, in its header and its carries.
spec fn Heap.references(self, at: Address) -> Int {
  @header(at).count()
    + carry_size * @carries.sum(carry => if carry.at == at { carry.count } else { 0 })
}

pub inline fn Heap.count_up(edit self, at: Address) {
  claim @references(at) == (old self).references(at) + 1
  claim recounts(old self, self, at) and @header(at).has_references()
  claim @header(at).note() == (old self).header(at).note()

  if @header(at).is_count_full() { @carry(at) } else { @count_up_quickly(at) }
  proof header_is_no_contents(old self, self, at)
}

// The caller has to know that the count isn't full.
pub inline fn Heap.count_up_quickly(edit self, at: Address) {
  @set_header(at, Header { bits: @header(at).bits + 1 })
}

// Takes one from a count that's above 1, and returns false if it might not be.
pub inline fn Heap.count_down_quickly(edit self, at: Address, header: Header) -> Bool {
  if header.count() <= 1 { return false }
  @set_header(at, Header { bits: header.bits - 1 })
  true
}

// Returns whether that was the last reference.
pub inline fn Heap.count_down(edit self, at: Address) -> Bool {
  claim @references(at) == (old self).references(at) - 1
  claim result == (old self).header(at).has_one_reference()
  claim recounts(old self, self, at) by { header_is_no_contents(old self, self, at) }
  claim @header(at).note() == (old self).header(at).note()

  header = @header(at)
  if @count_down_quickly(at, header) { return false }
  if not header.has_one_reference() {
    @take_back_carry(at)
    return false
  }

  @set_header(at, Header { bits: header.bits - 1 })
  true
}

// Adds one to a full count.
fn Heap.carry(edit self, at: Address) {
  proved require @header(at).is_count_full()
  claim @references(at) == (old self).references(at) + 1
  claim rewrites_header(old self, self, at) and @header(at).has_references()
  claim @header(at).note() == (old self).header(at).note()

  spec before = @header(at).bits
  prove (((before | carry_flag) - carry_size + 1) & max_count)
    == (before & max_count) - carry_size + 1 by bits
  @set_header(at, Header { bits: (@header(at).bits | carry_flag) - carry_size + 1 })
  if edit @carries.first_where(carry => carry.at == at) is some(carry) {
    carry.count += 1
  } else {
    @carries.push(Carry { at, count: 1 })
  }
}

// Takes one from a count of 1 that has a carry.
fn Heap.take_back_carry(edit self, at: Address) {
  proved require @header(at).count() <= 1
  claim @references(at) == (old self).references(at) - 1
  claim rewrites_header(old self, self, at) and @header(at).note() == (old self).header(at).note()

  position = @carries.find_where(carry => carry.at == at) else panic("a count is never below zero")
  var bits = @header(at).bits + carry_size - 1
  @carries[position].count -= 1
  if @carries[position].count == 0 {
    @carries.swap_remove(position)
    bits &= ~carry_flag
  }

  prove (bits & max_count) == @header(at).count() + carry_size - 1
  @set_header(at, Header { bits })
}

inline fn Heap.large_at(self, at: Address) -> edit Large {
  @large.rows[@word(at + header_size + 8)]
}

pub inline fn Heap.number(self, at: Address) -> Int { @word(at + header_size) }

pub inline fn Heap.bytes(self, at: Address) -> [u8] { @contents(at, @header(at)) }

// The bytes of a string, or of a small cell of any kind.
pub inline fn Heap.contents(self, at: Address, header: Header) -> [u8] {
  if header.is_large() { return @large_at(at).bytes }
  @memory[at + header_size..at + header_size + header.used()]
}

// If two strings' prefixes differ, they're in the same order as the strings.
pub inline fn Heap.prefix(self, at: Address) -> u64 { @memory.load_be64(at + header_size) }

pub inline fn Heap.item_count(self, at: Address) -> Int {
  header = @header(at)
  if header.is_large() { @large_at(at).item_count() } else { header.used() >> 3 }
}

// The number of items that a walk has to look at, which is 0 if none of them can be a cell.
pub inline fn Heap.part_count(self, at: Address) -> Int {
  header = @header(at)
  if not header.has_items() { return 0 }
  if not header.is_large() { return header.used() >> 3 }
  large = @large_at(at)
  if large.pages is none and large.items.has_only_small_numbers() { 0 } else { large.item_count() }
}

pub inline fn Heap.item(self, at: Address, index: Int) -> Value {
  if @header(at).is_large() { @large_item(at, index) } else { @small_item(at, index) }
}

// These five are for a caller that has looked at the header.
pub inline fn Heap.small_item(self, at: Address, index: Int) -> Value {
  Value(@word(at + header_size + 8 * index))
}

pub inline fn Heap.set_small_item(edit self, at: Address, index: Int, value: Value) {
  @set_word(at + header_size + 8 * index, Int(value))
}

pub inline fn Heap.large_item(self, at: Address, index: Int) -> Value {
  large = @large_at(at)
  if large.pages is some(paged) { paged.get(index) } else { large.items.get(index) }
}

pub inline fn Heap.set_large_item(edit self, at: Address, index: Int, value: Value) {
  edit large = @large_at(at)
  if edit large.pages is some(paged) {
    paged.set(index, value)
  } else {
    large.items.set(index, value)
  }
}

// It has to be a list, or a record that's still being made, since those have no pages.
pub inline fn Heap.large_items(self, at: Address) -> edit Packed { @large_at(at).items }

pub inline fn Heap.set_item(edit self, at: Address, index: Int, value: Value) {
  if @header(at).is_large() {
    @set_large_item(at, index, value)
  } else {
    @set_small_item(at, index, value)
  }
}

// This leaves out the cells that it refers to. A number costs only the slot or item that holds it.
pub inline fn Heap.price(self, at: Address) -> Int {
  header = @header(at)
  if header.is_string() {
    string_price(if header.is_large() { @large_at(at).bytes.size } else { header.used() })
  } else if header.has_items() {
    list_price(@item_count(at))
  } else {
    0
  }
}

// Each way to make a cell gives it a count of 1.
inline fn Heap.allocate(edit self, note: u32, kind: Kind, class: Class, size: Int) -> Address {
  claim @header(result) == Header(note, kind, class, size)

  var at = @top + @margin
  vacant = @first_vacant[class]
  if vacant >= 0 {
    at = vacant
    @first_vacant[class] = @word(at + header_size)
  } else {
    @top = at + header_size + (8 << class)
    if @top > @memory.size { @grow() }
  }

  @set_header(at, Header(note, kind, class, size))
  at
}

fn Heap.grow(edit self) { packed.grow(edit @memory, @top) }

// Frees one cell, and not the cells that it refers to.
pub inline fn Heap.free(edit self, at: Address) {
  header = @header(at)
  if header.is_large() { _ = @take_large(at) }
  @free_small(at, header)
}

// Frees one cell of a heap with marks.
pub inline fn Heap.free_marked(edit self, at: Address) {
  claim changes_only(old self, self, at)

  @free(at)
  @set_mark(at, 0)
  proof freeing_is_local(old self, self, at)
}

pub inline fn Heap.free_small(edit self, at: Address, header: Header) {
  @set_header(at, Header.vacant(header.class()))
  @set_word(at + header_size, @first_vacant[header.class()])
  @first_vacant[header.class()] = at
}

fn Heap.take_large(edit self, at: Address) -> Large {
  @large.remove(@word(at + header_size + 8), Large {})
}

fn Heap.new_large(edit self, note: u32, kind: Kind, take large: Large) -> Address {
  claim if kind == string_kind { @price(result) == string_price(large.bytes.size) }

  at = @allocate(note, Kind(u8(kind) | large_flag), large_class, 0)
  if kind == string_kind {
    @memory.store_le64(at + header_size, large.bytes.load_le64(0))
  }

  @set_word(at + header_size + 8, @large.add(large))
  at
}

pub fn Heap.new_number(edit self, number: Int) -> Address {
  at = @allocate(0, number_kind, 0, 8)
  @set_word(at + header_size, number)
  at
}

// The heap that a value's cell is in.
pub inline fn Heap.holder(self, shared: Heap, value: Value) -> read Heap {
  if value.is_shared() { shared } else { self }
}
