// Random scripts that know what each slot holds, so that they seldom fault. They get deep into
// shared values, and make values of every size.

import metering { Data, Function, Slot }
import random { Rng }
import ./common { pick }

// A row is a record with a title, a price and tags, which are a list of strings. Every function
// takes two slots of each type, and returns a list of rows. No list is empty.
type Kind = number | text | tags | row | rows | anything

pub const shared_names: List<Text> = ["a", "b", "c"]
const texts: List<Text> = ["", "a", "a\0", "title", "café", "8 bytes!", "8 bytes! and", "8 bytes!!"]
const numbers = [0, 1, -1, 7, 200, 70_000, 1 << 31, 1 << 61, (1 << 62) - 1, 1 << 62, -(1 << 62) - 1]

fn any_size(edit rng: Rng) -> Size {
  1 + rng.below(if rng.below(6) == 0 { 40 } else { 3 })
}

fn any_text(edit rng: Rng) -> Text { pick(edit rng, texts).repeat(any_size(edit rng)) }

fn any_data(edit rng: Rng, kind: Kind) -> Data {
  match kind {
    :number => :int(pick(edit rng, numbers))
    :text => :string(any_text(edit rng))
    :tags => :list(List.filled_by(any_size(edit rng), _ => any_data(edit rng, :text)))
    :rows => :list(List.filled_by(any_size(edit rng), _ => any_data(edit rng, :row)))
    :anything => :list(List.filled_by(any_size(edit rng), _ => any_data(edit rng, :number)))
    :row => {
      var fields = Map<Text, Data>()
      for _ in 1..any_size(edit rng) { fields[any_text(edit rng)] = :bool(true) }
      fields["title"] = any_data(edit rng, :text)
      fields["price"] = any_data(edit rng, :number)
      fields["tags"] = any_data(edit rng, :tags)
      :record(fields)
    }
  }
}

pub fn any_rows(edit rng: Rng) -> Data { any_data(edit rng, :rows) }

// A path into some rows, and data of the type that belongs there.
pub fn any_change(edit rng: Rng) -> (List<Data>, Data) {
  row = Data.int(rng.below(any_size(edit rng)))
  (path, kind): (List<Data>, Kind) = match rng.below(6) {
    0 => ([row], :row)
    1 => ([row, :string("title")], :text)
    2 => ([row, :string("price")], :number)
    3 => ([row, :string("tags")], :tags)
    4 => ([row, :string("tags"), :int(rng.below(any_size(edit rng)))], :text)
    else => ([row, :string(any_text(edit rng))], :text)
  }

  (path, any_data(edit rng, kind))
}

pub fn any_arguments(edit rng: Rng) -> List<Data> {
  List.filled_by(2 * Kind.all.size, i => any_data(edit rng, Kind.all[i / 2]))
}

pub fn any_script(edit rng: Rng) -> List<Function> {
  List.filled_by(3, number => {
    var f = Function("f{number}", u32(2 * Kind.all.size))
    (passes, one) = (f.int(1 + rng.below(3)), f.int(1))
    again = f.here()
    for _ in 0..1 + rng.below(if number == 0 { 40 } else { 8 }) {
      add_step(edit f, edit rng, number)
    }

    f.subtract(passes, one, into: passes)
    f.jump_unless(f.less(passes, one), again)
    f.give_back(any_slot(f, edit rng, :rows))
    f
  })
}

fn any_slot(f: Function, edit rng: Rng, kind: Kind) -> Slot {
  f.parameter(if rng.below(3000) == 0 { rng.below(12) } else { 2 * Int(kind) + rng.below(2) })
}

// Leaves only numbers in the slots that it adds, so that it keeps nothing else alive.
fn any_index(edit f: Function, edit rng: Rng, list: Slot) -> Slot {
  f.remainder(f.int(rng.below(1000)), f.size(list))
}

fn any_shared_index(edit f: Function, edit rng: Rng, name: Str) -> Slot {
  f.remainder(f.int(rng.below(1000)), f.shared_size(name, []))
}

fn add_step(edit f: Function, edit rng: Rng, function_number: Int) {
  slots = Kind.all.map(kind => (any_slot(f, edit rng, kind), any_slot(f, edit rng, kind)))
  [(number, other_number), (text, other_text), (tags, _), (row, _), (rows, _), (extra, _)] =
    slots else panic("there are six kinds")
  (list, other_list) = slots[Int(pick(edit rng, [Kind.tags, :rows, :anything]))]
  (value, other_value) = pick(edit rng, slots)
  shared = pick(edit rng, shared_names)
  match rng.below(39) {
    0 => f.int(pick(edit rng, numbers), into: number)
    1 => {
      small = f.int(pick(edit rng, [1, -1, 2]))
      f.append(extra, match rng.below(5) {
        0 => f.add(number, small)
        1 => f.subtract(small, number)
        2 => f.multiply(f.divide(number, f.int(2)), small)
        3 => f.divide(number, small)
        else => f.remainder(number, small)
      })
    }
    2 => f.append(extra, f.less(number, other_number))
    3 => f.append(extra, f.less(text, other_text))
    4 => f.append(extra, f.equal(pick(edit rng, [text, number]), value))
    5 => f.string(any_text(edit rng), into: text)
    6 => f.to_string(number, into: text)
    7 | 8 => f.extend(text, other_text)
    9 => f.extend(list, other_list)
    10 => f.repeat(text, f.int(rng.below(20)), into: other_text)
    11 => f.repeat(list, f.int(any_size(edit rng)), into: other_list)
    12 => f.slice(list, any_index(edit f, edit rng, list), f.size(list), into: other_list)
    13 => f.slice(text, f.divide(f.size(text), f.int(2)), f.size(text), into: other_text)
    14 => f.assign(value, into: other_value)
    15 => f.append(tags, text)
    16 => f.append(rows, row)
    17 => f.append(extra, value)
    18 => f.list(List.filled(any_size(edit rng), value), into: extra)
    19 => f.list([row], into: rows)
    20 | 21 => f.item(rows, any_index(edit f, edit rng, rows), into: row)
    22 => f.item(tags, any_index(edit f, edit rng, tags), into: text)
    23 | 24 | 25 => {
      (name, slot) = pick(edit rng, [("title", text), ("price", number), ("tags", tags)])
      if rng.below(3) == 0 {
        f.set_field(row, f.string(name), slot)
      } else {
        f.field(row, f.string(name), into: slot)
      }
    }
    26 => {
      made = if rng.below(2) == 0 { f.record() } else { f.assign(row) }
      for _ in 0..any_size(edit rng) {
        f.set_field(made, pick(edit rng, [text, f.string(any_text(edit rng))]), value)
      }

      f.list([f.field(made, text), made, f.bool(true)], into: extra)
      f.clear(made)
    }
    27 => f.field_names(row, into: tags)
    28 if function_number < 2 => {
      f.call("f{function_number + 1}", List.filled_by(12, i => f.parameter(i)), into: rows)
    }
    29 => f.load_part(shared, [], into: rows)
    30 | 31 => f.load_part(shared, [any_shared_index(edit f, edit rng, shared)], into: row)
    32 => {
      (name, slot) = pick(edit rng, [("title", text), ("price", number), ("tags", tags)])
      f.load_part(shared, [any_shared_index(edit f, edit rng, shared), f.string(name)], into: slot)
    }
    33 | 34 => {
      start = any_shared_index(edit f, edit rng, shared)
      f.load_slice(shared, [], start, f.shared_size(shared, []), into: rows)
    }
    35 => {
      index = any_shared_index(edit f, edit rng, shared)
      (path, slot): (List<Slot>, Slot) = match rng.below(3) {
        0 => ([index], tags)
        1 => ([index, f.string("tags")], tags)
        else => ([index, f.string("title")], text)
      }

      f.load_slice(shared, path, f.int(0), f.shared_size(shared, path), into: slot)
    }
    else => f.load_shared(shared, into: rows)
  }
}
