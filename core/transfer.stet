// Copies values between the host and a heap.

part transfer_prices

import json
import ./heap { Heap, Kind, list_kind, max_small_items, record_kind }
import ./packed { Packed }
import ./prices { list_price, record_price, string_price }
import ./word { Address, Reach, Value, false_value, nil, true_value }

// A value as the host sees it: a plain tree, with no parts in common.
pub type Data =
  | nil
  | bool(Bool)
  | int(Int)
  | string(Text)
  | list(List<Data>)
  | record(Map<Text, Data>)

// Shows the data as JSON.
Data is Shown {
  fn text(self) -> Text {
    var text = "", open = List<OpenData>()
    open.push(OpenData { data: self })
    while open.pop() is some(OpenData { data, parts_shown }) {
      part = data.show_up_to(parts_shown, edit text) else continue
      open.push(OpenData { data, parts_shown: parts_shown + 1 })
      open.push(OpenData { data: part })
    }

    text
  }
}

type OpenData { data: read Data, parts_shown: Int = 0 }

// Adds the text that comes just before a part, and returns that part. If there are no more, it adds
// the text that ends the data.
fn Data.show_up_to(self, index: Int, edit text: Text) -> read Data? {
  match self {
    :nil => text.add("null")
    :bool(truth) => text.add("{truth}")
    :int(number) => text.add_int(number)
    :string(string) => text.add(json.encode(string))
    :list(items) => {
      if index == 0 { text.add("[") } else if index < items.size { text.add(", ") }
      if index < items.size { return items[index] }
      text.add("]")
    }
    :record(fields) => {
      if index == 0 { text.add(`{`) } else if index < fields.size { text.add(", ") }
      if index < fields.size {
        text.add("{json.encode(fields.key_at(index))}: ")
        return fields.value_at(index)
      }

      text.add("}")
    }
  }

  none
}

expect Data.list([:list([]), :record(Map()), :record(Map.of_pairs([("b", :nil), ("a", :int(1))]))])
    .text()
  == `[[], {}, {"b": null, "a": 1}]`

expect Data.record(Map.of_pairs([("a", :list([:nil, :bool(true), :int(-1), :string(`"`)]))])).text()
  == `{"a": [null, true, -1, "\""]}`

// Each case holds the limit that was passed.
pub type CopyError = too_large(Int) | too_deep(Int)

CopyError is Shown {
  fn text(self) -> Text {
    match self {
      :too_large(limit) => "a copy of the value would pass max_bytes, which is {limit}"
      :too_deep(limit) => "the value is nested deeper than max_depth, which is {limit}"
    }
  }
}

// The host's data can be too deep for the stack, so no recursion follows it for more levels of
// lists and records than this.
const max_levels = 64

// Returns the only reference to a copy of the data. Each of its cells has a note of 0.
pub fn copy_in(edit heap: Heap, reach: Reach, data: Data) -> Value {
  var filler = Filler { reach }
  value = filler.value(edit heap, data, max_levels)
  if not filler.unfilled.is_empty() { filler.finish(edit heap) }
  value
}

pub inline fn copy_list_in(edit heap: Heap, reach: Reach, items: [Data]) -> Value {
  var filler = Filler { reach }
  at = new_unfilled(edit heap, list_kind, items.size)
  filler.fill_list(edit heap, at, items, max_levels)
  if not filler.unfilled.is_empty() { filler.finish(edit heap) }
  Value.of_cell(at, reach)
}

// A list or a record that's too far down gets its cell at once, and its items later.
type Filler { reach: Reach, unfilled: List<Unfilled> = [] }
type Unfilled = list(Address, [Data]) | record(Address, read Map<Text, Data>)

inline fn new_unfilled(edit heap: Heap, kind: Kind, size: Int) -> Address {
  if size > max_small_items {
    heap.new_items(0, kind, size)
  } else {
    heap.new_blank_items(kind, size)
  }
}

// allow(may-not-terminate): each pass fills another cell of a finite tree, which the host built.
fn Filler.finish(edit self, edit heap: Heap) {
  while @unfilled.pop() is some(cell) {
    match cell {
      :list(at, items) => @fill_list(edit heap, at, items, max_levels)
      :record(at, fields) => @fill_record(edit heap, at, fields, max_levels)
    }
  }
}

// Fills only that many levels of lists and records.
inline fn Filler.value(edit self, edit heap: Heap, data: Data, levels: Int) -> Value {
  from data

  match data {
    :nil => nil
    :bool(truth) => Value.of_bool(truth)
    :int(number) => Value.of_small(number) else Value.of_cell(heap.new_number(number), @reach)
    :string(text) => Value.of_cell(heap.new_string(0, text), @reach)
    :list(items) => @list(edit heap, items, levels)
    :record(fields) => @record(edit heap, fields, levels)
  }
}

fn Filler.list(edit self, edit heap: Heap, items: [Data], levels: Int) -> Value {
  from items

  at = new_unfilled(edit heap, list_kind, items.size)
  if levels > 0 {
    @fill_list(edit heap, at, items, levels - 1)
  } else {
    @unfilled.push(:list(at, items))
  }

  Value.of_cell(at, @reach)
}

fn Filler.record(edit self, edit heap: Heap, fields: Map<Text, Data>, levels: Int) -> Value {
  from fields

  at = new_unfilled(edit heap, record_kind, 2 * fields.size)
  if levels > 0 {
    @fill_record(edit heap, at, fields, levels - 1)
  } else {
    @unfilled.push(:record(at, fields))
  }

  Value.of_cell(at, @reach)
}

inline fn Filler.fill_list(edit self, edit heap: Heap, at: Address, items: [Data], levels: Int) {
  from items

  if items.size > max_small_items { return @fill_large_list(edit heap, at, items, levels) }
  for index, item in items {
    value = @value(edit heap, item, levels)
    heap.set_small_item(at, index, value)
  }
}

fn Filler.fill_large_list(edit self, edit heap: Heap, at: Address, items: [Data], levels: Int) {
  from items

  var values = Packed(items.size)
  for item in items { values.push(@value(edit heap, item, levels)) }
  heap.large_items(at) = values
}

// A few fields are quicker to put in order as they come.
inline fn Filler.fill_record(
  edit self,
  edit heap: Heap,
  at: Address,
  fields: Map<Text, Data>,
  levels: Int,
) {
  from fields

  if 2 * fields.size > max_small_items { return @fill_large_record(edit heap, at, fields, levels) }
  reach = @reach  // As a local, its tag is looked up once.
  var size = 0
  for text, data in fields {
    name = heap.new_string(0, text)
    index =
      heap.place_for(at, size, heap.prefix(name), reach) else count_before(fields, size / 2, text)
    value = @value(edit heap, data, levels)
    heap.insert_small_field(at, size, index, Value.of_cell(name, reach), value)
    size += 2
  }
}

// The number of items that the first `count` fields put before a name.
fn count_before(fields: Map<Text, Data>, count: Int, name: Str) -> Int {
  var items = 0
  for position in 0..count {
    if fields.key_at(position) < name { items += 2 }
  }

  items
}

fn Filler.fill_large_record(
  edit self,
  edit heap: Heap,
  at: Address,
  fields: Map<Text, Data>,
  levels: Int,
) {
  from fields

  positions = List.filled_by(fields.size, position => position)
  for position in positions.sorted_by(position => fields.key_at(position)[..]) {
    name = Value.of_cell(heap.new_string(0, fields.key_at(position)), @reach)
    value = @value(edit heap, fields.value_at(position), levels)
    heap.push(at, name)
    heap.push(at, value)
  }
}

// Copies a value out, with a separate copy of a part for each reference to it. A script can make
// that exponentially larger than its bill, or too deep for the host's stack, so both are limited.
pub fn copy_out(own: Heap, shared: Heap, value: Value, max_bytes: Int, max_depth: Int) -> Data
    fails CopyError {
  if max_depth < 0 { fail :too_deep(max_depth) }
  var copier = Copier { own, shared, max_bytes, max_depth }
  copier.data(value, 0)
}

type Copier { own: read Heap, shared: read Heap, max_bytes: Int, max_depth: Int, bytes: Int = 0 }

// `depth` counts the lists and records that the value is inside.
// allow(may-not-terminate): `depth` rises with each call, and is refused past `max_depth`.
inline fn Copier.data(edit self, value: Value, depth: Int) -> Data fails CopyError {
  if value.is_small() { return :int(value.small()) }
  if not value.is_cell() {
    return if value == nil { :nil } else { :bool(value == true_value) }
  }

  (heap, at) = (@own.holder(@shared, value), value.address())
  header = heap.header(at)
  if header.is_string() {
    return :string(text_of(edit @bytes, @max_bytes, heap.contents(at, header)))
  }

  if header.is_number() { return :int(heap.number(at)) }
  if header.kind() == list_kind { @list(value, depth) } else { @record(value, depth) }
}

inline fn text_of(edit total: Int, max_bytes: Int, bytes: [u8]) -> Text fails CopyError {
  total += string_price(bytes.size)
  if total > max_bytes { fail :too_large(max_bytes) }
  bytes.utf8() else panic("a script's strings are UTF-8")
}

// Counts a list or a record against both limits, and returns its number of items.
inline fn Copier.enter(edit self, value: Value, depth: Int) -> Int fails CopyError {
  size = @own.holder(@shared, value).item_count(value.address())
  @bytes += list_price(size)
  if @bytes > @max_bytes { fail :too_large(@max_bytes) }
  if size > 0 and depth >= @max_depth { fail :too_deep(@max_depth) }
  size
}

// allow(may-not-terminate): `depth` rises with each call, and is refused past `max_depth`.
fn Copier.list(edit self, list: Value, depth: Int) -> Data fails CopyError {
  size = @enter(list, depth)
  var items = List<Data>()
  items.reserve_exact(size)
  for index in 0..size { items.push(@data(@item(list, index), depth + 1)) }
  :list(items)
}

// allow(may-not-terminate): `depth` rises with each call, and is refused past `max_depth`.
fn Copier.record(edit self, record: Value, depth: Int) -> Data fails CopyError {
  size = @enter(record, depth)
  var fields = Map<Text, Data>()
  fields.reserve(size / 2)
  for index in 0..size by 2 {
    name = text_of(edit @bytes, @max_bytes, @own.bytes_of(@shared, @item(record, index)))
    fields.put(name, @data(@item(record, index + 1), depth + 1))
  }

  :record(fields)
}

inline fn Copier.item(self, value: Value, index: Int) -> Value {
  @own.holder(@shared, value).item(value.address(), index)
}
