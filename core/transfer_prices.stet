// Prices the host's data, however deep it is. A refused `start` reports the whole price and mustn't
// allocate, so the parts that are left to visit have to fit in a fixed room on the stack.
//
// A walk goes down `max_levels` at a time, and a part below that may wait in one of its rows. But
// first the part is tried with just the rows before that one, and it waits only if they aren't
// enough. So a part in the first row has over 64 lists and records, one in the second has over 32
// such parts, and so on. No data that fits in memory can fill them all.
//
// A try that gives up has done only what the walk does again when it takes the part from its row.
// So each row that's needed adds a small factor to the time, and no shape makes it quadratic.

part of transfer

const row_size = 32
const max_rows = 9

type Row { parts: [read Data; row_size], size: Int = 0 }
  claim 0 <= @size <= row_size

// README.md's price for the data.
pub spec fn Data.listed_price(self) -> Int {
  match self {
    :nil | :bool(_) | :int(_) => 0
    :string(text) => 64 + text.size
    :list(items) => 64 + 16 * items.size + items.sum(item => item.listed_price())
    :record(fields) => 64 + 32 * fields.size + fields_price(fields, fields.size)
  }
}

// The names and values of a record's first `count` fields.
spec fn fields_price(fields: Map<Text, Data>, count: Int) -> Int {
  if count <= 0 or count > fields.size { return 0 }
  fields_price(fields, count - 1)
    + 64
    + fields.key_at(count - 1).size
    + fields.value_at(count - 1).listed_price()
}

spec fn waiting_price(rows: [Row]) -> Int {
  rows.sum(row => row.parts[..row.size].sum(part => part.listed_price()))
}

// What the data adds to a bill once it's in the machine.
pub inline fn Data.price(self) -> Int {
  claim result == @listed_price()
  claim never allocates

  @shallow_price()
    else @deep_price(max_rows)
    else panic("it takes over 2^51 lists and records to fill every row")
}

// Returns none if the data is deeper than `max_levels`.
inline fn Data.shallow_price(self) -> Int? {
  claim if result is some(price) { price == @listed_price() }

  var no_rows: [Row; 0] = []
  @price_top(max_levels, edit no_rows)
}

// Returns none if that many rows aren't enough.
fn Data.deep_price(self, row_count: Int) -> Int? {
  claim if result is some(price) { price == @listed_price() }

  var room = [Row { parts: [self; row_size] }; max_rows]
  edit rows = room[..row_count]
  var bytes = try @price_top(max_levels, edit rows)
  while rows.find_where(row => row.size > 0) is some(index) {
    invariant bytes + waiting_price(rows) == @listed_price()

    rows[index].size -= 1
    part = rows[index].parts[rows[index].size]
    bytes += try part.price_top(max_levels, edit rows)
  }

  bytes
}

// The price of all but the parts that it leaves in the rows, or none if they don't fit there.
// allow(may-not-terminate): `levels` falls with each call, and a try has fewer rows than its walk.
inline fn Data.price_top(self, levels: Int, edit rows: [Row]) -> Int? {
  from self
  claim if result is some(price) {
    price + waiting_price(rows) == waiting_price(old rows) + @listed_price()
  }

  // These tests are quicker than a match's jump.
  if self is :string(text) { return string_price(text.size) }
  if self is :nil | :bool(_) | :int(_) { return 0 }
  if levels > 0 and self is :list(items) { return price_list(items, levels - 1, edit rows) }
  if levels > 0 and self is :record(fields) { return price_record(fields, levels - 1, edit rows) }
  @price_or_leave(edit rows)
}

fn price_list(items: [Data], levels: Int, edit rows: [Row]) -> Int? {
  from items
  claim if result is some(price) {
    price + waiting_price(rows)
      == waiting_price(old rows) + 64 + 16 * items.size + items.sum(item => item.listed_price())
  }

  var bytes = list_price(items.size)
  for index, item in items {
    invariant bytes + waiting_price(rows)
      == waiting_price(old rows)
        + list_price(items.size)
        + items[..index].sum(each => each.listed_price())

    bytes += try item.price_top(levels, edit rows)
  }

  bytes
}

fn price_record(fields: Map<Text, Data>, levels: Int, edit rows: [Row]) -> Int? {
  from fields
  claim if result is some(price) {
    price + waiting_price(rows) == waiting_price(old rows) + Data.record(fields).listed_price()
  }

  var bytes = record_price(fields.size)
  for name, value in fields {
    invariant bytes + waiting_price(rows)
      == waiting_price(old rows)
        + record_price(fields.size)
        + fields_price(fields, fields.size - _rest.size())

    bytes += string_price(name.size) + try value.price_top(levels, edit rows)
  }

  bytes
}

fn Data.price_or_leave(self, edit rows: [Row]) -> Int? {
  from self
  claim if result is some(price) {
    price + waiting_price(rows) == waiting_price(old rows) + @listed_price()
  }

  for index, edit row in rows {
    tried = if index == 0 { @shallow_price() } else { @deep_price(index) }
    if tried is not none { return tried }
    if row.size == row_size { continue }
    row.parts[row.size] = self
    row.size += 1
    return 0
  }

  none
}
