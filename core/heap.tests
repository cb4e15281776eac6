import ./word { nil }

fn own(at: Address) -> Value { Value.of_cell(at, :own) }

fn Heap.items(self, at: Address) -> List<Value> {
  List.filled_by(@item_count(at), i => @item(at, i))
}

test "a string that's extended has the bytes and the prefix of a new one" (parts: List<List<u8>>) {
  var heap = Heap(), shared = Heap(), whole = List<u8>()
  var at = heap.new_string(7, "")
  for index, part in parts {
    more = if index % 2 == 0 {
      own(heap.new_string(0, part))
    } else {
      Value.of_cell(shared.keep_string(0, part), :part)
    }

    joined = heap.join(0, shared, own(at), more)
    at = heap.extend_string(at, shared, more)
    whole.extend(part)
    expect heap.bytes(at) == whole and heap.bytes(joined) == whole
    expect heap.prefix(at) == whole.first_items(8).load_le64_padded().swap_bytes()
    expect heap.prefix(joined) == heap.prefix(at)
    expect heap.price(at) == cell_price + whole.size and heap.header(at).note() == 7
    heap.free(joined)
  }

  expect heap.cell_count() == 1 + (parts.size + 1) / 2
}

test "a record keeps its items as it outgrows each class" (positions: List<u8>) {
  var heap = Heap(), plain = List<Value>()
  var at = heap.new_items(0, record_kind, 0)
  for position in positions {
    index = 2 * (position % (plain.size / 2 + 1))
    name = own(position)
    at = heap.reserve_items(at, 2)
    heap.insert_field(at, index, name, nil)
    heap.set_item(at, index + 1, own(plain.size))
    plain.replace_range(index, index, [name, own(plain.size)])
    expect heap.items(at) == plain and heap.price(at) == list_price(plain.size)
  }

  expect heap.cell_count() == 1
}

test "a steady turnover of values needs no more room" {
  var heap = Heap()
  for _ in 0..100 {
    cells = [heap.new_string(0, "mug"), heap.new_string(0, "mug".repeat(100)), heap.new_number(1)]
    for at in cells { heap.free(at) }
  }

  expect heap.end() == 16 + 24 + 16 and heap.large.rows.size == 1 and heap.cell_count() == 0
}

test "a value that's moved keeps the parts that it repeats, and leaves the rest behind" {
  var from = Heap(), to = Heap(), pending = List<Address>(), shared = List<Value>()
  _ = from.new_string(0, "left behind")
  text = "mug".repeat(each(1, 100))
  mug = own(from.new_string(0, text))
  list = from.new_items(0, list_kind, each(3, 100))
  for item in [mug, Value.of_cell(800, :guest), mug] { from.push(list, item) }

  (moved, price) = to.move_in(edit from, own(list), :own, edit pending, item => {
    shared.push(item)
    item.as_part()
  })

  [first, second, third] = to.items(moved.address()) else panic("it has three items")
  expect first == third and to.bytes(first.address()) == text.bytes
  expect not to.count_down(first.address()) and to.count_down(first.address())
  expect shared == [Value.of_cell(800, :guest)] and second == Value.of_cell(800, :part)
  expect price == list_price(3) + string_price(text.size) and to.cell_count() == 2
}

test "a field is found among names that start alike" {
  names = ["", "a", "a\0", "eight by", "eight bytes", "eight bytez"]
  var heap = Heap()
  record = heap.new_items(0, record_kind, 2 * names.size)
  missing = each(0..names.size)
  for index, name in names {
    if index == missing { continue }
    heap.push(record, own(heap.new_string(0, name)))
    heap.push(record, nil)
  }

  for index, name in names {
    key = own(heap.new_string(0, name))
    at = 2 * (index - Int(index > missing))
    expect heap.find_field(Heap(), own(record), key)
      == if index == missing { :belongs(at) } else { :found(at) }
  }
}

test "a count goes on past what a header holds" {
  var heap = Heap()
  (mug, cup) = (heap.new_string(7, "mug"), heap.new_string(7, "cup"))
  extra = each(0xfffd, 0xfffe, 0xffff, 0x1_0000, 0x1_8000)
  for _ in 0..extra {
    heap.count_up(mug)
    heap.count_up(cup)
  }

  for at in [mug, cup] {
    expect extra.all_below(_ => not heap.header(at).has_one_reference() and not heap.count_down(at))
    expect heap.header(at) == Header(7, string_kind, 0, 3) and heap.count_down(at)
  }

  expect heap.carries.is_empty()
}

test "a heap that's cleared keeps only a little memory" {
  var heap = Heap()
  text = "mug".repeat(each(1, 100))
  for _ in 0..100 { _ = heap.new_string(0, text) }
  size = heap.memory.size
  heap.clear(size)
  expect heap.memory.size == size and heap.large.rows.is_empty() and heap.cell_count() == 0
  heap.clear(size - 1)
  expect heap.memory.is_empty()
}
