import /tests/picture { Picture, Term }
import ./word { nil, true_value }

fn own(at: Address) -> Value { Value.of_cell(at, :own) }

pub fn items_of(heap: Heap, at: Address) -> List<Value> {
  if not heap.header(at).has_items() { return [] }
  List.filled_by(heap.item_count(at), i => heap.item(at, i))
}

// Returns the cells that are in use, and expects all the other room to be ready for reuse.
pub fn cells_of(heap: Heap) -> List<Address> {
  var cells = List<Address>(), vacant = Set<Address>(), rows = copy heap.large.vacant
  var at: Address = heap.margin
  while at < heap.top {
    if heap.header(at).is_vacant() { vacant.add(at) } else { cells.push(at) }
    if heap.header(at).is_large() { rows.push(u32(heap.word(at + header_size + 8))) }
    at = heap.after(at)
  }

  for class, first in heap.first_vacant {
    var next = first
    while next != no_cell {
      expect vacant.swap_remove(next) and heap.header(next).class() == class
      next = heap.word(next + header_size)
    }
  }

  expect vacant.is_empty()
    and rows.sorted() == List.filled_by(heap.large.rows.size, row => u32(row))
  cells
}

// Returns the cells that `roots` reach without leaving this heap, whose cells have that reach.
// Expects each one's count to be the number of references to it, and no other cell to have one.
pub fn audit_heap(heap: Heap, roots: [Value], reach: Reach) -> List<Address> {
  var found = Map<Address, Int>(), unvisited = copy roots
  while unvisited.pop() is some(value) {
    if not value.has_reach(reach) { continue }
    if not found.has(value.address()) { unvisited.append(items_of(heap, value.address())) }
    found.increment(value.address())
  }

  var counts = Map<Address, Int>()
  for at in cells_of(heap) {
    if reach is :own or heap.header(at).has_references() {
      counts[at] = Int(heap.header(at).count())
    }
  }

  for carry in heap.carries { counts[carry.at] += carry.count * Int(carry_size) }
  expect counts == found
  found.keys()
}

pub fn draw(own_heap: Heap, shared: Heap, slots: [Value]) -> Picture {
  picture.draw(slots.map(value => own_heap.term(shared, value)), node => {
    (heap, at) = (own_heap.holder(shared, Value(node)), Value(node).address())
    items = items_of(heap, at).map(item => own_heap.term(shared, item))
    if heap.header(at).is_string() { return :string(heap.bytes(at).utf8_lossy()) }
    expect heap.header(at).has_items()
    if heap.header(at).kind() == list_kind { :list(items) } else { :record(items) }
  })
}

fn Heap.term(self, shared: Heap, value: Value) -> Term {
  if value.is_small() { return :int(value.small()) }
  if not value.is_cell() {
    return if value == nil { :nil } else { :bool(value == true_value) }
  }

  (heap, at) = (@holder(shared, value), value.address())
  if heap.header(at).is_number() { return :int(heap.number(at)) }
  :node(Int(if value.is_shared() { value.as_part() } else { value }))
}

test "a string that's extended has the bytes and the prefix of a new one" (parts: List<List<u8>>) {
  var heap = Heap(), shared = Heap(), whole = List<u8>()
  var at = heap.new_string(7, "")
  for index, part in parts {
    more = if index % 2 == 0 {
      own(heap.new_string(0, part))
    } else {
      Value.of_cell(shared.keep_string(0, part), :part)
    }

    joined = heap.join(0, shared, own(at), more)
    at = heap.extend_string(at, shared, more)
    whole.extend(part)
    expect heap.bytes(at) == whole and heap.bytes(joined) == whole
    expect heap.prefix(at) == whole.first_items(8).load_le64_padded().swap_bytes()
    expect heap.prefix(joined) == heap.prefix(at)
    expect heap.price(at) == cell_price + whole.size and heap.header(at).note() == 7
    heap.free(joined)
  }

  expect heap.cell_count() == 1 + (parts.size + 1) / 2
}

test "a record keeps its items as it outgrows each class" (positions: List<u8>) {
  var heap = Heap(), plain = List<Value>()
  var at = heap.new_items(0, record_kind, 0)
  for position in positions {
    index = 2 * (position % (plain.size / 2 + 1))
    name = own(position)
    at = heap.reserve_items(at, 2)
    heap.insert_field(at, index, name, nil)
    heap.set_item(at, index + 1, own(plain.size))
    plain.replace_range(index, index, [name, own(plain.size)])
    expect items_of(heap, at) == plain and heap.price(at) == list_price(plain.size)
  }

  expect heap.cell_count() == 1
}

test "a steady turnover of values needs no more room" {
  var heap = Heap()
  for _ in 0..100 {
    cells = [heap.new_string(0, "mug"), heap.new_string(0, "mug".repeat(100)), heap.new_number(1)]
    for at in cells { heap.free(at) }
  }

  expect heap.end() == 16 + 24 + 16 and heap.large.rows.size == 1 and heap.cell_count() == 0
}

test "a value that's moved keeps the parts that it repeats, and leaves the rest behind" {
  var from = Heap(), to = Heap(), pending = List<Address>(), shared = List<Value>()
  _ = from.new_string(0, "left behind")
  text = "mug".repeat(each(1, 100))
  mug = own(from.new_string(0, text))
  list = from.new_items(0, list_kind, each(3, 100))
  for item in [mug, Value.of_cell(800, :guest), mug] { from.push(list, item) }

  (moved, price) = to.move_in(edit from, own(list), :own, edit pending, item => {
    shared.push(item)
    item.as_part()
  })

  [first, second, third] = items_of(to, moved.address()) else panic("it has three items")
  expect first == third and to.bytes(first.address()) == text.bytes
  expect not to.count_down(first.address()) and to.count_down(first.address())
  expect shared == [Value.of_cell(800, :guest)] and second == Value.of_cell(800, :part)
  expect price == list_price(3) + string_price(text.size) and to.cell_count() == 2
}

test "a field is found among names that start alike" {
  names = ["", "a", "a\0", "eight by", "eight bytes", "eight bytez"]
  var heap = Heap()
  record = heap.new_items(0, record_kind, 2 * names.size)
  missing = each(0..names.size)
  for index, name in names {
    if index == missing { continue }
    heap.push(record, own(heap.new_string(0, name)))
    heap.push(record, nil)
  }

  for index, name in names {
    key = own(heap.new_string(0, name))
    at = 2 * (index - Int(index > missing))
    expect heap.find_field(Heap(), own(record), key)
      == if index == missing { :belongs(at) } else { :found(at) }
  }
}

test "a count goes on past what a header holds" {
  var heap = Heap()
  (mug, cup) = (heap.new_string(7, "mug"), heap.new_string(7, "cup"))
  extra = each(0xfffd, 0xfffe, 0xffff, 0x1_0000, 0x1_8000)
  for _ in 0..extra {
    heap.count_up(mug)
    heap.count_up(cup)
  }

  for at in [mug, cup] {
    expect extra.all_below(_ => not heap.header(at).has_one_reference() and not heap.count_down(at))
    expect heap.header(at) == Header(7, string_kind, 0, 3) and heap.count_down(at)
  }

  expect heap.carries.is_empty()
}

test "a heap that's cleared keeps only a little memory" {
  var heap = Heap()
  text = "mug".repeat(each(1, 100))
  for _ in 0..100 { _ = heap.new_string(0, text) }
  size = heap.memory.size
  heap.clear(size)
  expect heap.memory.size == size and heap.large.rows.is_empty() and heap.cell_count() == 0
  heap.clear(size - 1)
  expect heap.memory.is_empty()
}
