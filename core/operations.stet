// The instructions that work on strings, lists and records.
//
// One that makes a value works out its price from the sizes of its operands, pays, and only then
// allocates. It returns a new reference, for the caller to store.
//
// `append`, `extend` and `set_field` overwrite the slot that they read. If that slot has the only
// reference, they reuse its cell, and need room only for what they add.

part operations_parts

import ./account { Account }
import ./code { Local }
import ./fault { Fault }
import ./gauge { Span }
import ./heap { Kind, list_kind, record_kind, string_kind }
import ./ledger { LineId, OverQuota, Site }
import ./packed { Packed }
import ./prices { field_price, list_price, record_price, slot_price, string_price }
import ./store { Store, spares_others }
import ./word { Address, Value, nil, own }

// What to store in the slot that was read, and the reference to release after that.
pub data Change { value: Value, dropped: Value }

pub inline fn new_int(edit account: Account, number: Int) -> Value {
  Value.of_small(number) else own(account.heap.new_number(number))
}

pub inline fn int_of(account: Account, store: Store, value: Value) -> Int fails Fault {
  if value.is_small() { value.small() } else { large_int_of(account, store, value) }
}

fn large_int_of(account: Account, store: Store, value: Value) -> Int fails Fault {
  if not is_large_int(account, store, value) { fail :wrong_type }
  account.holder(store, value).number(value.address())
}

pub inline fn new_string(edit account: Account, site: Site, bytes: [u8]) -> Value {
  claim if fails { identical(account, old account) } else { account.has_paid_since(old account) }
  claim if fails OverQuota(refusal) { account.ledger.is_refused_with(refusal) }
  claim if succeeds { account.has_paid_for(result, old account) }

  note = pay(edit account, site, string_price(bytes.size))
  own(account.heap.new_string(note, bytes))
}

pub inline fn new_short_string(edit account: Account, site: Site, size: u8, bytes: u64) -> Value {
  claim if fails { identical(account, old account) } else { account.has_paid_since(old account) }
  claim if fails OverQuota(refusal) { account.ledger.is_refused_with(refusal) }
  claim if succeeds { account.has_paid_for(result, old account) }

  note = pay(edit account, site, string_price(size))
  own(account.heap.new_short_string(note, size, bytes))
}

// The number has to have no more than eight digits.
pub inline fn to_short_string(edit account: Account, site: Site, number: u32) -> Value {
  claim if fails { identical(account, old account) } else { account.has_paid_since(old account) }
  claim if fails OverQuota(refusal) { account.ledger.is_refused_with(refusal) }
  claim if succeeds { account.has_paid_for(result, old account) }

  var digits: u64 = 0, size: u8 = 0, rest = number
  loop {
    digits = (digits << 8) | u64('0' + rest % 10)
    size += 1
    rest /= 10
    if rest == 0 { return new_short_string(edit account, site, size, digits) }
  }
}

pub fn to_string(edit account: Account, site: Site, number: Int) -> Value {
  claim if fails { identical(account, old account) } else { account.has_paid_since(old account) }
  claim if fails OverQuota(refusal) { account.ledger.is_refused_with(refusal) }
  claim if succeeds { account.has_paid_for(result, old account) }

  var digits = [u8(0); 20], start = digits.size, rest = number
  while rest != 0 or start == digits.size {
    start -= 1
    digits[start] = u8('0' + (rest % 10).abs())
    rest /= 10
  }

  if number < 0 {
    start -= 1
    digits[start] = '-'
  }

  new_string(edit account, site, digits[start..])
}

pub inline fn new_list(
  edit account: Account,
  site: Site,
  size: Size,
  item_at: fn(Int) -> Value,
) -> Value {
  claim if fails { identical(account, old account) } else { account.has_paid_since(old account) }
  claim if fails OverQuota(refusal) { account.ledger.is_refused_with(refusal) }

  at = new_items(edit account, site, list_kind, size, usual_list_size)
  for index in 0..size { push(edit account, at, item_at(index)) }
  own(at)
}

// A new list or record gets room for this many items, since it's usually about to be filled.
const usual_list_size = 4
const usual_record_size = 8

pub inline fn new_record(edit account: Account, site: Site) -> Value {
  claim if fails { identical(account, old account) } else { account.has_paid_since(old account) }
  claim if fails OverQuota(refusal) { account.ledger.is_refused_with(refusal) }
  claim if succeeds { account.has_paid_for(result, old account) }

  own(new_items(edit account, site, record_kind, 0, usual_record_size))
}

pub inline fn append(
  edit account: Account,
  store: Store,
  site: Site,
  list: Value,
  item: Value,
) -> Change {
  claim if fails { identical(account, old account) } else { account.has_paid_since(old account) }
  claim if fails OverQuota(refusal) { account.ledger.is_refused_with(refusal) }

  size = item_count(account, store, list, list_kind)
  if is_reusable(account, list, item) {
    pay_for_edit(edit account, site, list, list_price(size), slot_price)
    at = account.heap.reserve_items(list.address(), 1)
    push(edit account, at, item)
    return Change { value: own(at), dropped: nil }
  }

  at = new_items(edit account, site, list_kind, size + 1)
  push_items(edit account, store, at, list, 0, size)
  push(edit account, at, item)
  Change { value: own(at), dropped: list }
}

pub inline fn extend(
  edit account: Account,
  store: Store,
  site: Site,
  target: Value,
  more: Value,
) -> Change {
  claim if fails { identical(account, old account) } else { account.has_paid_since(old account) }
  claim if fails OverQuota(refusal) { account.ledger.is_refused_with(refusal) }
  claim if succeeds
      and has_kind(old account, store, target, string_kind)
      and result.dropped != nil {
    account.has_paid_for(result.value, old account)
  }

  if not has_kind(account, store, target, string_kind) {
    return extend_list(edit account, store, site, target, more)
  }

  price = string_price(account.heap.bytes_of(store.heap, target).size)
  extra = bytes_of(account, store, more).size
  if account.is_sole(target) {
    pay_for_edit(edit account, site, target, price, extra)
    return Change {
      value: own(account.heap.extend_string(target.address(), store.heap, more)),
      dropped: nil,
    }
  }

  note = pay(edit account, site, price + extra)
  Change { value: own(account.heap.join(note, store.heap, target, more)), dropped: target }
}

fn extend_list(
  edit account: Account,
  store: Store,
  site: Site,
  target: Value,
  more: Value,
) -> Change {
  claim if fails { identical(account, old account) } else { account.has_paid_since(old account) }
  claim if fails OverQuota(refusal) { account.ledger.is_refused_with(refusal) }

  size = item_count(account, store, target, list_kind)
  extra = item_count(account, store, more, list_kind)
  if account.is_sole(target) {
    pay_for_edit(edit account, site, target, list_price(size), slot_price * extra)
    at = account.heap.reserve_items(target.address(), extra)
    if more == target {
      repeat_items(edit account, at, 2)
    } else {
      push_items(edit account, store, at, more, 0, extra)
    }

    return Change { value: own(at), dropped: nil }
  }

  at = new_items(edit account, site, list_kind, size + extra)
  push_items(edit account, store, at, target, 0, size)
  push_items(edit account, store, at, more, 0, extra)
  Change { value: own(at), dropped: target }
}

// Repeating nothing is cheap on the bill for any count, so it mustn't take time for each.
pub fn repeat(edit account: Account, store: Store, site: Site, value: Value, count: Int) -> Value {
  claim if fails { identical(account, old account) } else { account.has_paid_since(old account) }
  claim if fails OverQuota(refusal) { account.ledger.is_refused_with(refusal) }
  claim if succeeds and has_kind(old account, store, value, string_kind) {
    account.has_paid_for(result, old account)
  }

  if has_kind(account, store, value, string_kind) {
    size = account.heap.bytes_of(store.heap, value).size
    note = pay(edit account, site, repeated_price(string_price(0), size, count))
    bytes = account.heap.bytes_of(store.heap, value).repeat(if size == 0 { 0 } else { count })
    return own(account.heap.keep_string(note, bytes))
  }

  size = item_count(account, store, value, list_kind)
  note = pay(edit account, site, repeated_price(list_price(0), slot_price * size, count))
  at = account.heap.new_items(note, list_kind, size * count)
  if size * count == 0 { return own(at) }
  push_items(edit account, store, at, value, 0, size)
  repeat_items(edit account, at, count)
  own(at)
}

// A slice is a copy, so that a small one can't keep a large value alive.
pub fn slice(
  edit account: Account,
  store: Store,
  site: Site,
  value: Value,
  start: Int,
  end: Int,
) -> Value {
  claim if fails { identical(account, old account) } else { account.has_paid_since(old account) }
  claim if fails OverQuota(refusal) { account.ledger.is_refused_with(refusal) }
  claim if succeeds and has_kind(old account, store, value, string_kind) {
    account.has_paid_for(result, old account)
  }

  if has_kind(account, store, value, string_kind) {
    bytes = account.heap.bytes_of(store.heap, value)
    if not 0 <= start <= end <= bytes.size { fail Fault.out_of_range }
    if is_inside_character(bytes, start) or is_inside_character(bytes, end) {
      fail Fault.splits_character
    }

    note = pay(edit account, site, string_price(end - start))
    part = copy account.heap.bytes_of(store.heap, value)[start..end]
    return own(account.heap.keep_string(note, part))
  }

  size = item_count(account, store, value, list_kind)
  if not 0 <= start <= end <= size { fail Fault.out_of_range }
  at = new_items(edit account, site, list_kind, end - start)
  push_items(edit account, store, at, value, start, end)
  own(at)
}

// A field that's replaced keeps the string that it already had for its name.
pub inline fn set_field(
  edit account: Account,
  store: Store,
  site: Site,
  record: Value,
  name: Value,
  value: Value,
) -> Change {
  claim if fails { identical(account, old account) } else { account.has_paid_since(old account) }
  claim if fails OverQuota(refusal) { account.ledger.is_refused_with(refusal) }

  size = item_count(account, store, record, record_kind)
  if not has_kind(account, store, name, string_kind) { fail Fault.wrong_type }
  position = account.heap.find_field(store.heap, record, name)
  if not is_reusable(account, record, value) {
    (index, is_new) = match position {
      :found(index) => (index, false)
      :belongs(index) => (index, true)
    }

    at = new_items(edit account, site, record_kind, if is_new { size + 2 } else { size })
    push_items(edit account, store, at, record, 0, if is_new { index } else { index + 1 })
    if is_new { push(edit account, at, name) }
    push(edit account, at, value)
    push_items(edit account, store, at, record, if is_new { index } else { index + 2 }, size)
    return Change { value: own(at), dropped: record }
  }

  match position {
    :found(index) => {
      pay_for_edit(edit account, site, record, list_price(size), 0)
      dropped = account.heap.item(record.address(), index + 1)
      account.retain(value)
      account.heap.set_item(record.address(), index + 1, value)
      Change { value: record, dropped }
    }
    :belongs(index) => {
      pay_for_edit(edit account, site, record, list_price(size), field_price)
      at = account.heap.reserve_items(record.address(), 2)
      account.retain(name)
      account.retain(value)
      account.heap.insert_field(at, index, name, value)
      Change { value: own(at), dropped: nil }
    }
  }
}

pub fn field_names(edit account: Account, store: Store, site: Site, record: Value) -> Value {
  claim if fails { identical(account, old account) } else { account.has_paid_since(old account) }
  claim if fails OverQuota(refusal) { account.ledger.is_refused_with(refusal) }

  count = item_count(account, store, record, record_kind) / 2
  at = new_items(edit account, site, list_kind, count)
  for index in 0..count {
    push_items(edit account, store, at, record, 2 * index, 2 * index + 1)
  }

  own(at)
}

pub inline fn field(edit account: Account, store: Store, record: Value, name: Value) -> Value
    fails Fault {
  claim if fails { identical(account, old account) }
  claim identical(account.ledger, old account.ledger) and account.holds_the_same(old account)

  if not has_kind(account, store, record, record_kind) { fail :wrong_type }
  if not has_kind(account, store, name, string_kind) { fail :wrong_type }
  :found(index) = account.heap.find_field(store.heap, record, name) else return nil
  account.retain_item(store, record, index + 1)
}

pub inline fn item(edit account: Account, store: Store, list: Value, index: Int) -> Value
    fails Fault {
  claim if fails { identical(account, old account) }
  claim identical(account.ledger, old account.ledger) and account.holds_the_same(old account)

  size = item_count(account, store, list, list_kind)
  if not 0 <= index < size { fail :out_of_range }
  account.retain_item(store, list, index)
}

pub inline fn size(account: Account, store: Store, value: Value) -> Int fails Fault {
  if not value.is_cell() { fail :wrong_type }
  (heap, at) = (account.holder(store, value), value.address())
  header = heap.header(at)
  if header.is_string() { return heap.bytes(at).size }
  if not header.has_items() { fail :wrong_type }
  if header.kind() == list_kind { heap.item_count(at) } else { heap.item_count(at) >> 1 }
}

pub inline fn is_equal(account: Account, store: Store, a: Value, b: Value) -> Bool fails Fault {
  if a.is_cell() and b.is_cell() { cells_are_equal(account, store, a, b) } else { a == b }
}

fn cells_are_equal(account: Account, store: Store, a: Value, b: Value) -> Bool fails Fault {
  header = account.header(store, a)
  if header.kind() != account.header(store, b).kind() { return false }
  if header.is_number() {
    return int_of(account, store, a) == int_of(account, store, b)
  }

  bytes_of(account, store, a) == bytes_of(account, store, b)
}

pub inline fn is_less(account: Account, store: Store, a: Value, b: Value) -> Bool fails Fault {
  if a.is_small() and b.is_small() { Int(a) < Int(b) } else { is_cell_less(account, store, a, b) }
}

fn is_cell_less(account: Account, store: Store, a: Value, b: Value) -> Bool fails Fault {
  if has_kind(account, store, a, string_kind) {
    bytes_of(account, store, a) < bytes_of(account, store, b)
  } else {
    int_of(account, store, a) < int_of(account, store, b)
  }
}

// Returns the note for the new cell.
inline fn pay(edit account: Account, site: Site, bytes: Int) -> u32 {
  u32(account.ledger.charge(site, bytes))
}

// The whole cell is blamed on the site that edits it, as a copy would have been.
inline fn pay_for_edit(edit account: Account, site: Site, value: Value, price: Int, extra: Int) {
  line = LineId(account.heap.header(value.address()).note())
  account.heap.set_note(value.address(), u32(account.ledger.enlarge(line, site, price, extra)))
}

// Pays for a list or a record of `size` items, which the caller then has to push.
inline fn new_items(
  edit account: Account,
  site: Site,
  kind: Kind,
  size: Int,
  min_room: Int = 0,
) -> Address {
  note = pay(edit account, site, list_price(size))
  account.heap.new_items(note, kind, max(size, min_room))
}

inline fn push(edit account: Account, at: Address, value: Value) {
  account.retain(value)
  account.heap.push(at, value)
}

fn push_items(edit account: Account, store: Store, at: Address, from: Value, start: Int, end: Int) {
  claim account.holds_the_same(old account)

  if account.heap.header(at).is_large()
      and account.header(store, from).is_large()
      and not from.has_reach(:guest) {
    var items = replace(edit account.heap.large_items(at), Packed(0))
    first = items.size
    account.holder(store, from).copy_large_items(from.address(), edit items, start, end)
    retain_from(edit account, items, first)
    account.heap.large_items(at) = items
    return
  }

  for index in start..end {
    item = account.retain_item(store, from, index)
    account.heap.push(at, item)
  }
}

// Repeats a list's items until there are `count` times as many. It has to have room for them.
fn repeat_items(edit account: Account, at: Address, count: Int) {
  claim account.holds_the_same(old account)

  size = account.heap.item_count(at)
  if not account.heap.header(at).is_large() {
    for index in 0..size * (count - 1) {
      push(edit account, at, account.heap.small_item(at, index))
    }

    return
  }

  var items = replace(edit account.heap.large_items(at), Packed(0))
  items.repeat(count)
  retain_from(edit account, items, size)
  account.heap.large_items(at) = items
}

fn retain_from(edit account: Account, items: Packed, first: Int) {
  claim account.holds_the_same(old account)

  if items.has_only_small_numbers() { return }
  for index in first..items.size { account.retain(items.get(index)) }
}

// A value that's put inside itself is copied. Editing it would make a cycle, which no count can
// free.
inline fn is_reusable(account: Account, target: Value, addition: Value) -> Bool {
  addition != target and account.is_sole(target)
}

inline fn has_kind(account: Account, store: Store, value: Value, kind: Kind) -> Bool {
  value.is_cell() and account.header(store, value).kind() == kind
}

fn is_large_int(account: Account, store: Store, value: Value) -> Bool {
  value.is_cell() and account.header(store, value).is_number()
}

inline fn bytes_of(account: Account, store: Store, value: Value) -> [u8] fails Fault {
  if not has_kind(account, store, value, string_kind) { fail :wrong_type }
  account.heap.bytes_of(store.heap, value)
}

inline fn item_count(account: Account, store: Store, value: Value, kind: Kind) -> Int fails Fault {
  if not has_kind(account, store, value, kind) { fail :wrong_type }
  account.holder(store, value).item_count(value.address())
}

// A price that's too large for an Int is given as the largest one, which no quota allows either.
fn repeated_price(empty_price: Int, part_price: Int, count: Int) -> Int fails Fault {
  if count < 0 { fail :out_of_range }
  Int.of(i128(part_price) * count + empty_price) else Int.max_value()
}

fn is_inside_character(bytes: [u8], at: Int) -> Bool { bytes.get(at) is some(0x80..=0xbf) }
