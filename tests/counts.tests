// A header counts references in 16 bits. These tests take counts past that, and back.

import metering { Function, Machine, Script, Seller, Slot, audit }

type Way =
  | assign
  | list
  | append
  | append_to_large
  | append_to_copy
  | extend
  | repeat
  | slice
  | item
  | name
  | value
  | name_and_value
  | replaced_value
  | copied_record
  | field
  | field_names
  | argument

// Returns a slot that has a new reference to `mug`, or to a value that has one.
fn refer(edit f: Function, way: Way, mug: Slot, list: Slot, record: Slot) -> Slot {
  match way {
    :assign => f.assign(mug)
    :list => f.list([mug])
    :append => appended(edit f, f.list(), mug)
    :append_to_large => {
      numbers = f.repeat(f.list([f.int(0)]), f.int(20))
      appended(edit f, appended(edit f, numbers, list), mug)
    }
    :append_to_copy => appended(edit f, f.assign(list), list)
    :extend => {
      made = f.list()
      f.extend(made, list)
      made
    }
    :repeat => f.repeat(list, f.int(1))
    :slice => f.slice(list, f.int(0), f.int(1))
    :item => f.item(list, f.int(0))
    :name => with_field(edit f, f.record(), mug, list)
    :value => with_field(edit f, f.record(), f.string("a"), mug)
    :name_and_value => with_field(edit f, f.record(), mug, mug)
    :replaced_value => {
      name = f.string("a")
      with_field(edit f, with_field(edit f, f.record(), name, list), name, mug)
    }
    :copied_record => with_field(edit f, f.assign(record), f.string("a"), list)
    :field => f.field(record, mug)
    :field_names => f.field_names(record)
    :argument => f.call("identity", [mug])
  }
}

fn appended(edit f: Function, list: Slot, item: Slot) -> Slot {
  f.append(list, item)
  list
}

fn with_field(edit f: Function, record: Slot, name: Slot, value: Slot) -> Slot {
  f.set_field(record, name, value)
  record
}

// Runs a script that `build` begins, and audits it where that ends. It's left paused there.
fn run_to_end(edit machine: Machine, max_steps: Size, build: fn(edit Function)) -> Seller {
  var f = Function("main"), identity = Function("identity", 1)
  identity.give_back(identity.parameter(0))
  build(edit f)
  f.jump(f.here())

  seller = machine.add_seller(100_000_000)
  machine.start(seller, Script.link(f, [identity]))
  expect machine.run(seller, max_steps) == :paused
  _ = audit(machine)
  seller
}

test "each way to make a reference counts it, when the count is nearly full" {
  set_time_limit(120s)
  (way, head_start) = (each(Way.all), each(0, 1))
  var machine = Machine()
  ann = run_to_end(edit machine, 1000, (edit f) => {
    mug = f.string("mug")
    (list, record) = (f.list([mug]), with_field(edit f, f.record(), mug, mug))
    f.repeat(list, f.int(head_start + 65_524))
    for _ in 0..12 { _ = refer(edit f, way, mug, list, record) }
  })

  machine.cancel(ann)
  expect machine.bill(ann) == 0
}

test "70,000 records can have the same name, and be dropped" {
  set_time_limit(120s)
  var machine = Machine()
  ann = run_to_end(edit machine, 500_000, (edit f) => {
    (records, name, end) = (f.list(), f.string("title"), f.int(70_000))
    again = f.here()
    record = with_field(edit f, f.record(), name, end)
    f.append(records, record)
    f.jump_if(f.less(f.size(records), end), again)
    for slot in [records, record, name] { f.clear(slot) }
  })

  expect machine.bill(ann) == 32 + 6 * 16
}

test "a count that has been past 16 bits isn't taken for one reference" {
  set_time_limit(120s)
  (is_list, drop) = (each(false, true), each(0..3))
  var machine = Machine()
  ann = run_to_end(edit machine, 1000, (edit f) => {
    value = if is_list { f.list() } else { f.string("mug") }
    more = if is_list { f.list([f.int(1)]) } else { f.string("s") }
    row = f.list([value])
    f.repeat(row, f.int(32_760))
    copies = List.filled_by(12, _ => f.assign(value))
    f.clear(f.repeat(row, f.int(33_000)))

    // On the way down, the header's part of the count is 1 while thousands still refer to the
    // value.
    for slot in copies {
      match drop {
        0 => f.clear(slot)
        1 if is_list => f.append(slot, more)
        else => f.extend(slot, more)
      }
    }
  })

  expect audit(machine)[0]?.nodes[0] == if is_list { :list([]) } else { :string("mug") }
  machine.cancel(ann)
}

test "a full count survives when a heap is compacted, and in a result" {
  set_time_limit(120s)
  var f = Function("main"), machine = Machine()
  mugs = f.repeat(f.list([f.string("mug")]), f.int(70_000))
  f.clear(f.repeat(mugs, f.int(2)))
  f.give_back(mugs)

  ann = machine.add_seller(10_000_000)
  machine.start(ann, Script.link(f))
  expect machine.run(ann, 7) == :paused
  before = audit(machine)
  machine.set_quota(ann, machine.bill(ann))
  expect audit(machine) == before and machine.run(ann, 1) == :finished

  _ = audit(machine)
  machine.publish_result("mugs", ann)
  _ = audit(machine)
  machine.discard_result(ann)
  machine.withdraw("mugs")
  expect machine.marketplace_bill() == 0
}
