// Copies values between the host and the arena.

import metering { CopyError, Data, Fault }
import ./arena { Account, Arena }
import ./ledger { Site }
import ./values { Contents, Value, list_price, record_price, string_price }

// What the data adds to a bill once it's in the machine.
pub fn price_of(data: Data) -> Int {
  match data {
    :nil | :bool(_) | :int(_) => 0
    :string(text) => string_price(text.size)
    :list(items) => list_price(items.size) + items.sum(item => price_of(item))
    :record(fields) => {
      var bytes = record_price(fields.size)
      for name, value in fields { bytes += string_price(name.size) + price_of(value) }
      bytes
    }
  }
}

// Returns the only reference to a copy of the data. Check that its price fits first.
// allow(may-not-terminate): it follows a finite tree, which the host built.
pub fn copy_in(edit arena: Arena, edit account: Account, site: Site, data: Data) -> Value {
  contents: Contents = match data {
    :nil => return :nil
    :bool(truth) => return :bool(truth)
    :int(number) => return :int(number)
    :string(text) => :string(copy text.bytes)
    :list(items) => :list(items.map(item => copy_in(edit arena, edit account, site, item)))
    :record(fields) => {
      var items = List<Value>()
      items.reserve_exact(2 * fields.size)
      for name in fields.keys().sorted() {
        items.push(copy_in(edit arena, edit account, site, :string(name)))
        items.push(copy_in(edit arena, edit account, site, fields[name]))
      }

      :record(items)
    }
  }

  children = copy contents.children()
  payment = account.pay(site, contents.price()) catch _ { panic("the data's price was checked") }
  value = arena.insert(edit account, take payment, contents)
  for child in children { arena.release(edit account, child) }
  value
}

// Returns the only reference to a value that's like `whole`, but has the data at the path's end.
pub fn change(
  edit arena: Arena,
  edit account: Account,
  site: Site,
  whole: Value,
  path: [Data],
  data: Data,
) -> Value fails Fault {
  step = path.first() else return copy_in(edit arena, edit account, site, data)
  :cell(id) = whole else fail :wrong_type
  var contents = copy arena.contents(id), made = List<Value>()
  match edit contents {
    :list(items) if step is :int(index) => {
      item = items.get(index) else fail :out_of_range
      items[index] = change(edit arena, edit account, site, item, path[1..], data)
      made.push(items[index])
    }
    :record(items) if step is :string(name) => {
      at = 2 * items.chunks(2).filter(field => name_of(arena, field[0]) < name.bytes).size
      is_new = at == items.size or name_of(arena, items[at]) != name.bytes
      item = if is_new { Value.nil } else { items[at + 1] }
      made.push(change(edit arena, edit account, site, item, path[1..], data))
      if is_new {
        made.push(copy_in(edit arena, edit account, site, step))
        items.replace_range(at, at, [made[1], :nil])
      }

      items[at + 1] = made[0]
    }
    else => fail :wrong_type
  }

  payment = account.pay(site, contents.price()) catch _ { panic("the marketplace has room") }
  value = arena.insert(edit account, take payment, contents)
  for part in made { arena.release(edit account, part) }
  value
}

fn name_of(arena: Arena, name: Value) -> [u8] {
  if name is :cell(id) and arena.contents(id) is :string(bytes) { return bytes }
  panic("a field's name is a string")
}

// Copies a value out, with a separate copy of a part for each reference to it. A script can make
// that exponentially larger than its bill, or too deep for the host's stack, so both are limited.
pub fn copy_out(arena: Arena, value: Value, max_bytes: Int, max_depth: Int) -> Data
    fails CopyError {
  var copier = Copier { max_bytes, max_depth }
  copier.data(arena, value, 0)
}

type Copier { max_bytes: Int, max_depth: Int, bytes: Int = 0 }

// `depth` counts the lists and records that the value is inside.
// allow(may-not-terminate): `depth` rises with each call, and is refused past `max_depth`.
fn Copier.data(edit self, arena: Arena, value: Value, depth: Int) -> Data fails CopyError {
  if depth > @max_depth { fail :too_deep(@max_depth) }
  contents = match value {
    :nil => return :nil
    :bool(truth) => return :bool(truth)
    :int(number) => return :int(number)
    :cell(id) => arena.contents(id)
  }

  @bytes += contents.price()
  if @bytes > @max_bytes { fail :too_large(@max_bytes) }

  match contents {
    :string(bytes) => :string(bytes.utf8() else panic("a script's strings are UTF-8"))
    :list(items) => :list(items.map(item => @data(arena, item, depth + 1)))
    :record(items) => {
      var fields = Map<Text, Data>()
      for field in items.chunks(2) {
        :string(name) = @data(arena, field[0], depth + 1) else panic("a field's name is a string")
        fields[name] = @data(arena, field[1], depth + 1)
      }

      :record(fields)
    }
  }
}
