// Copies values between the host and a heap.

import json
import ./heap { Heap, list_kind, max_small_items, record_kind }
import ./values { list_price, record_price, string_price }
import ./word { Reach, Value, false_value, nil, true_value }

// A value as the host sees it: a plain tree, with no parts in common.
pub type Data =
  | nil
  | bool(Bool)
  | int(Int)
  | string(Text)
  | list(List<Data>)
  | record(Map<Text, Data>)

// Shows the data as JSON.
Data is Shown {
  fn text(self) -> Text {
    match self {
      :nil => "null"
      :bool(truth) => "{truth}"
      :int(number) => "{number}"
      :string(text) => json.encode(text)
      :list(items) => "[{items.map(item => item.text()).join(", ")}]"
      :record(fields) => {
        members = fields.map((name, value) => "{json.encode(name)}: {value.text()}")
        "\{{members.join(", ")}}"
      }
    }
  }
}

expect Data.record(Map.of_pairs([("a", :list([:nil, :bool(true), :int(-1), :string(`"`)]))])).text()
  == `{"a": [null, true, -1, "\""]}`

// Each case holds the limit that was passed.
pub type CopyError = too_large(Int) | too_deep(Int)

CopyError is Shown {
  fn text(self) -> Text {
    match self {
      :too_large(limit) => "a copy of the value would pass max_bytes, which is {limit}"
      :too_deep(limit) => "the value is nested deeper than max_depth, which is {limit}"
    }
  }
}

// What the data adds to a bill once it's in the machine.
pub fn Data.price(self) -> Int {
  match self {
    :nil | :bool(_) | :int(_) => 0
    :string(text) => string_price(text.size)
    :list(items) => list_price(items.size) + items.sum(item => item.price())
    :record(fields) => {
      var bytes = record_price(fields.size)
      for name, value in fields { bytes += string_price(name.size) + value.price() }
      bytes
    }
  }
}

// Returns the only reference to a copy of the data. Each of its cells has a note of 0.
pub inline fn copy_in(edit heap: Heap, reach: Reach, data: Data) -> Value {
  match data {
    :nil => nil
    :bool(truth) => Value.of_bool(truth)
    :int(number) => Value.of_small(number) else Value.of_cell(heap.new_number(number), reach)
    :string(text) => Value.of_cell(heap.new_string(0, text), reach)
    :list(items) => copy_list_in(edit heap, reach, items)
    :record(fields) => copy_record_in(edit heap, reach, fields)
  }
}

// allow(may-not-terminate): it follows a finite tree, which the host built.
pub fn copy_list_in(edit heap: Heap, reach: Reach, items: [Data]) -> Value {
  if items.size > max_small_items { return copy_large_list_in(edit heap, reach, items) }
  at = heap.new_blank_items(list_kind, items.size)
  for index, item in items {
    value = copy_in(edit heap, reach, item)
    heap.set_small_item(at, index, value)
  }

  Value.of_cell(at, reach)
}

// allow(may-not-terminate): it follows a finite tree, which the host built.
fn copy_large_list_in(edit heap: Heap, reach: Reach, items: [Data]) -> Value {
  at = heap.new_items(0, list_kind, items.size)
  for item in items {
    value = copy_in(edit heap, reach, item)
    heap.push(at, value)
  }

  Value.of_cell(at, reach)
}

// A few fields are quicker to put in order as they come.
// allow(may-not-terminate): it follows a finite tree, which the host built.
fn copy_record_in(edit heap: Heap, reach: Reach, fields: Map<Text, Data>) -> Value {
  if 2 * fields.size > max_small_items { return copy_large_record_in(edit heap, reach, fields) }
  at = heap.new_blank_items(record_kind, 2 * fields.size)
  var size = 0
  for text, data in fields {
    name = heap.new_string(0, text)
    index =
      heap.place_for(at, size, heap.prefix(name), reach) else count_before(fields, size / 2, text)
    value = copy_in(edit heap, reach, data)
    heap.insert_small_field(at, size, index, Value.of_cell(name, reach), value)
    size += 2
  }

  Value.of_cell(at, reach)
}

// The number of items that the first `count` fields put before a name.
fn count_before(fields: Map<Text, Data>, count: Int, name: Str) -> Int {
  var items = 0
  for position in 0..count {
    if fields.key_at(position) < name { items += 2 }
  }

  items
}

// allow(may-not-terminate): it follows a finite tree, which the host built.
fn copy_large_record_in(edit heap: Heap, reach: Reach, fields: Map<Text, Data>) -> Value {
  at = heap.new_items(0, record_kind, 2 * fields.size)
  positions = List.filled_by(fields.size, position => position)
  for position in positions.sorted_by(position => fields.key_at(position)[..]) {
    name = Value.of_cell(heap.new_string(0, fields.key_at(position)), reach)
    value = copy_in(edit heap, reach, fields.value_at(position))
    heap.push(at, name)
    heap.push(at, value)
  }

  Value.of_cell(at, reach)
}

// Copies a value out, with a separate copy of a part for each reference to it. A script can make
// that exponentially larger than its bill, or too deep for the host's stack, so both are limited.
pub fn copy_out(own: Heap, shared: Heap, value: Value, max_bytes: Int, max_depth: Int) -> Data
    fails CopyError {
  if max_depth < 0 { fail :too_deep(max_depth) }
  var copier = Copier { own, shared, max_bytes, max_depth }
  copier.data(value, 0)
}

type Copier { own: read Heap, shared: read Heap, max_bytes: Int, max_depth: Int, bytes: Int = 0 }

// `depth` counts the lists and records that the value is inside.
// allow(may-not-terminate): `depth` rises with each call, and is refused past `max_depth`.
inline fn Copier.data(edit self, value: Value, depth: Int) -> Data fails CopyError {
  if value.is_small() { return :int(value.small()) }
  if not value.is_cell() {
    return if value == nil { :nil } else { :bool(value == true_value) }
  }

  (heap, at) = (@own.holder(@shared, value), value.address())
  header = heap.header(at)
  if header.is_string() {
    return :string(text_of(edit @bytes, @max_bytes, heap.contents(at, header)))
  }

  if header.is_number() { return :int(heap.number(at)) }
  if header.kind() == list_kind { @list(value, depth) } else { @record(value, depth) }
}

inline fn text_of(edit total: Int, max_bytes: Int, bytes: [u8]) -> Text fails CopyError {
  total += string_price(bytes.size)
  if total > max_bytes { fail :too_large(max_bytes) }
  bytes.utf8() else panic("a script's strings are UTF-8")
}

// Counts a list or a record against both limits, and returns its number of items.
inline fn Copier.enter(edit self, value: Value, depth: Int) -> Int fails CopyError {
  size = @own.holder(@shared, value).item_count(value.address())
  @bytes += list_price(size)
  if @bytes > @max_bytes { fail :too_large(@max_bytes) }
  if size > 0 and depth >= @max_depth { fail :too_deep(@max_depth) }
  size
}

// allow(may-not-terminate): `depth` rises with each call, and is refused past `max_depth`.
fn Copier.list(edit self, list: Value, depth: Int) -> Data fails CopyError {
  size = @enter(list, depth)
  var items = List<Data>()
  items.reserve_exact(size)
  for index in 0..size { items.push(@data(@item(list, index), depth + 1)) }
  :list(items)
}

// allow(may-not-terminate): `depth` rises with each call, and is refused past `max_depth`.
fn Copier.record(edit self, record: Value, depth: Int) -> Data fails CopyError {
  size = @enter(record, depth)
  var fields = Map<Text, Data>()
  fields.reserve(size / 2)
  for index in 0..size by 2 {
    name = text_of(edit @bytes, @max_bytes, @own.bytes_of(@shared, @item(record, index)))
    fields.put(name, @data(@item(record, index + 1), depth + 1))
  }

  :record(fields)
}

inline fn Copier.item(self, value: Value, index: Int) -> Value {
  @own.holder(@shared, value).item(value.address(), index)
}
