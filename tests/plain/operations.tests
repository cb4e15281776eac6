// The instructions that work on strings, lists and records.
//
// One that makes a value works out its price from the sizes of its operands, pays, and only then
// allocates. It returns a new reference, for the caller to store.
//
// `append`, `extend` and `set_field` overwrite the slot that they read. If that slot has the only
// reference, they reuse its cell, and need room only for what they add.

import ./arena { Account, Arena }
import /core/fault { Fault }
import ./ledger { Site }
import ./values { CellId, Contents, Value, list_price, record_price, slot_price, string_price }

pub fn new_string(edit arena: Arena, edit account: Account, site: Site, bytes: [u8]) -> Value {
  payment = account.pay(site, string_price(bytes.size))
  arena.insert(edit account, take payment, :string(copy bytes))
}

pub fn new_list(
  edit arena: Arena,
  edit account: Account,
  site: Site,
  size: Size,
  item_at: fn(Int) -> Value,
) -> Value {
  payment = account.pay(site, list_price(size))
  arena.insert(edit account, take payment, :list(List.filled_by(size, item_at)))
}

pub fn to_string(edit arena: Arena, edit account: Account, site: Site, number: Int) -> Value {
  payment = account.pay(site, string_price(decimal_size(number)))
  arena.insert(edit account, take payment, :string("{number}".into_bytes()))
}

pub fn append(
  edit arena: Arena,
  edit account: Account,
  site: Site,
  list: Value,
  item: Value,
) -> Value {
  items = items_of(arena, list)
  if reusable(arena, account, list, item) is some(id) {
    arena.insert_items(edit account, site, id, items.size, [item])
    return reused(edit arena, edit account, list)
  }

  payment = account.pay(site, list_price(items.size + 1))
  arena.insert(edit account, take payment, :list(joined(items, [item])))
}

pub fn extend(
  edit arena: Arena,
  edit account: Account,
  site: Site,
  target: Value,
  more: Value,
) -> Value {
  if arena.sole_cell(account, target) is some(id) and more is :cell(source) {
    if (arena.contents(id), arena.contents(source)) is (:string(_), :string(_))
        | (:list(_), :list(_)) {
      arena.extend(edit account, site, id, source)
      return reused(edit arena, edit account, target)
    }
  }

  match (contents_of(arena, target), contents_of(arena, more)) {
    (:string(first), :string(second)) => {
      payment = account.pay(site, string_price(first.size + second.size))
      arena.insert(edit account, take payment, :string(joined(first, second)))
    }
    (:list(first), :list(second)) => {
      payment = account.pay(site, list_price(first.size + second.size))
      arena.insert(edit account, take payment, :list(joined(first, second)))
    }
    else => fail Fault.wrong_type
  }
}

pub fn repeat(
  edit arena: Arena,
  edit account: Account,
  site: Site,
  value: Value,
  count: Int,
) -> Value {
  match contents_of(arena, value) {
    :string(bytes) => {
      payment = account.pay(site, repeated_price(string_price(0), bytes.size, count))
      arena.insert(edit account, take payment, :string(repeated(bytes, count)))
    }
    :list(items) => {
      payment = account.pay(site, repeated_price(list_price(0), slot_price * items.size, count))
      arena.insert(edit account, take payment, :list(repeated(items, count)))
    }
    :record(_) => fail Fault.wrong_type
  }
}

// A slice is a copy, so that a small one can't keep a large value alive.
pub fn slice(
  edit arena: Arena,
  edit account: Account,
  site: Site,
  value: Value,
  start: Int,
  end: Int,
) -> Value {
  match contents_of(arena, value) {
    :string(bytes) => {
      part = bytes.slice(start, end) else fail Fault.out_of_range
      if is_inside_character(bytes, start) or is_inside_character(bytes, end) {
        fail Fault.splits_character
      }

      payment = account.pay(site, string_price(part.size))
      arena.insert(edit account, take payment, :string(copy part))
    }
    :list(items) => {
      part = items.slice(start, end) else fail Fault.out_of_range
      payment = account.pay(site, list_price(part.size))
      arena.insert(edit account, take payment, :list(copy part))
    }
    :record(_) => fail Fault.wrong_type
  }
}

pub fn load_slice(
  edit arena: Arena,
  edit account: Account,
  site: Site,
  part: Value,
  start: Int,
  end: Int,
) -> Value {
  all: List<Value> = match contents_of(arena, part) {
    :string(_) => return slice(edit arena, edit account, site, part, start, end)
    :list(items) => items
    :record(items) => List.filled_by(items.size / 2, i => items[2 * i])
  }

  chosen = copy (all.slice(start, end) else fail Fault.out_of_range)
  arena.acquire_list(edit account, site, chosen)
}

pub fn new_record(edit arena: Arena, edit account: Account, site: Site) -> Value {
  payment = account.pay(site, record_price(0))
  arena.insert(edit account, take payment, :record([]))
}

// A field that's replaced keeps the string that it already had for its name.
pub fn set_field(
  edit arena: Arena,
  edit account: Account,
  site: Site,
  record: Value,
  name: Value,
  value: Value,
) -> Value {
  items = fields_of(arena, record)
  position = find_field(arena, items, bytes_of(arena, name))
  if reusable(arena, account, record, value) is some(id) {
    match position {
      :found(at) => arena.replace_item(edit account, site, id, at + 1, value)
      :belongs(at) => arena.insert_items(edit account, site, id, at, [name, value])
    }

    return reused(edit arena, edit account, record)
  }

  match position {
    :found(at) => {
      payment = account.pay(site, record_price(items.size / 2))
      arena.insert(edit account, take payment, :record(spliced(items, at + 1, at + 2, [value])))
    }
    :belongs(at) => {
      payment = account.pay(site, record_price(items.size / 2 + 1))
      arena.insert(edit account, take payment, :record(spliced(items, at, at, [name, value])))
    }
  }
}

pub fn field_names(edit arena: Arena, edit account: Account, site: Site, record: Value) -> Value {
  items = fields_of(arena, record)
  count = items.size / 2
  payment = account.pay(site, list_price(count))
  arena.insert(edit account, take payment, :list(List.filled_by(count, i => items[2 * i])))
}

pub fn field(arena: Arena, record: Value, name: Value) -> Value fails Fault {
  items = fields_of(arena, record)
  if find_field(arena, items, bytes_of(arena, name)) is :found(at) { items[at + 1] } else { :nil }
}

pub fn size(arena: Arena, value: Value) -> Int fails Fault {
  match contents_of(arena, value) {
    :string(bytes) => bytes.size
    :list(items) => items.size
    :record(items) => items.size / 2
  }
}

pub fn item(arena: Arena, list: Value, index: Int) -> Value fails Fault {
  items_of(arena, list).get(index) else fail :out_of_range
}

pub fn is_equal(arena: Arena, a: Value, b: Value) -> Bool fails Fault {
  (:cell(left), :cell(right)) = (a, b) else return a == b
  match (arena.contents(left), arena.contents(right)) {
    (:string(left_bytes), :string(right_bytes)) => left_bytes == right_bytes
    (:list(_), :list(_)) | (:record(_), :record(_)) => fail :wrong_type
    else => false
  }
}

pub inline fn is_less(arena: Arena, a: Value, b: Value) -> Bool fails Fault {
  if (a, b) is (:int(left), :int(right)) { return left < right }
  bytes_of(arena, a) < bytes_of(arena, b)
}

// A value that's put inside itself is copied. Editing it would make a cycle, which no count can
// free.
fn reusable(arena: Arena, account: Account, target: Value, addition: Value) -> CellId? {
  if addition == target { none } else { arena.sole_cell(account, target) }
}

fn reused(edit arena: Arena, edit account: Account, value: Value) -> Value {
  arena.retain(edit account, value)
  value
}

fn contents_of(arena: Arena, value: Value) -> read Contents fails Fault {
  :cell(id) = value else fail :wrong_type
  arena.contents(id)
}

fn bytes_of(arena: Arena, value: Value) -> [u8] fails Fault {
  :string(bytes) = contents_of(arena, value) else fail :wrong_type
  bytes
}

fn items_of(arena: Arena, value: Value) -> [Value] fails Fault {
  :list(items) = contents_of(arena, value) else fail :wrong_type
  items
}

fn fields_of(arena: Arena, value: Value) -> [Value] fails Fault {
  :record(items) = contents_of(arena, value) else fail :wrong_type
  items
}

// Where a name is among a record's items, or where it would go.
type FieldPosition = found(Int) | belongs(Int)

fn find_field(arena: Arena, items: [Value], name: [u8]) -> FieldPosition {
  var low = 0, high = items.size / 2
  while low < high {
    middle = (low + high) / 2
    other = bytes_of(arena, items[2 * middle]) catch _ { panic("a field's name is a string") }
    if other == name { return :found(2 * middle) }
    if other < name { low = middle + 1 } else { high = middle }
  }

  :belongs(2 * low)
}

// A price that's too large for an Int is given as the largest one, which no quota allows either.
fn repeated_price(empty_price: Int, part_price: Int, count: Int) -> Int fails Fault {
  if count < 0 { fail :out_of_range }
  Int.of(i128(part_price) * count + empty_price) else Int.max_value()
}

// Repeating nothing is cheap on the bill for any count, so it mustn't take time for each.
fn repeated<T: Copy>(part: [T], count: Int) -> List<T> {
  if part.is_empty() { [] } else { part.repeat(count) }
}

fn joined<T: Copy>(first: [T], second: [T]) -> List<T> {
  spliced(first, first.size, first.size, second)
}

// Copies `items` with `start..end` replaced. Unlike `+`, this leaves no unbilled room to spare.
fn spliced<T: Copy>(items: [T], start: Int, end: Int, middle: [T]) -> List<T> {
  var all = List<T>()
  all.reserve_exact(items.size - (end - start) + middle.size)
  all.extend(items[..start])
  all.extend(middle)
  all.extend(items[end..])
  all
}

fn is_inside_character(bytes: [u8], at: Int) -> Bool { bytes.get(at) is some(0x80..=0xbf) }

fn decimal_size(number: Int) -> Int {
  var characters = if number < 0 { 2 } else { 1 }, rest = number / 10
  while rest != 0 {
    characters += 1
    rest /= 10
  }

  characters
}
