// An instruction that's refused hasn't allocated anything.

import metering { Data, Function, Machine, OverQuota, Script, Seller, Slot, audit }
import sim
import ./helpers { max_refusal_bytes }

type Maker =
  | string
  | to_string
  | list
  | append
  | append_to_copy
  | extend_string
  | extend_string_by_itself
  | extend_string_copy
  | extend_list
  | extend_list_by_itself
  | extend_list_copy
  | repeat_string
  | repeat_list
  | slice_string
  | slice_list
  | record
  | set_field
  | set_field_of_copy
  | replace_field_of_copy
  | field_names
  | call

// Each is of `size` bytes, items or fields.
data Operands { text: Slot, list: Slot, record: Slot }

fn operands(size: Size) -> List<Data> {
  [
    :string("x".repeat(size)),
    :list(List.filled(size, :int(1 << 40))),
    :record(Map.of_pairs(List<(Text, Data)>.filled_by(size, number => ("{number}", :nil)))),
  ]
}

fn add_maker(edit f: Function, maker: Maker, size: Size, given: Operands) {
  Operands { text, list, record } = given
  match maker {
    :string => f.string("x".repeat(size))
    :to_string => f.to_string(f.int(if size < 10 { 7 } else { Int.min_value() }))
    :list => f.list(List.filled(size, text))
    :append => f.append(list, text)
    :append_to_copy => f.append(f.assign(list), text)
    :extend_string => f.extend(text, f.string("x".repeat(size)))
    :extend_string_by_itself => f.extend(text, text)
    :extend_string_copy => f.extend(f.assign(text), text)
    :extend_list => f.extend(list, f.repeat(list, f.int(1)))
    :extend_list_by_itself => f.extend(list, list)
    :extend_list_copy => f.extend(f.assign(list), list)
    :repeat_string => f.repeat(text, f.int(3))
    :repeat_list => f.repeat(list, f.int(3))
    :slice_string => f.slice(text, f.int(1), f.size(text))
    :slice_list => f.slice(list, f.int(1), f.size(list))
    :record => f.record()
    :set_field => f.set_field(record, text, list)
    :set_field_of_copy => f.set_field(f.assign(record), text, list)
    :replace_field_of_copy => f.set_field(f.assign(record), f.string("0"), list)
    :field_names => f.field_names(record)
    :call => f.call("wide", [])
  }
}

test "an instruction that's one byte over the quota allocates nothing, and then fits exactly" {
  set_time_limit(120s)
  (maker, size, is_shared) = (each(Maker.all), each(3, 100, 2000), each(false, true))
  var machine = Machine(), f = Function("main", 3), wide = Function("wide")
  for _ in 0..size { _ = wide.slot() }
  slots = List.filled_by(3, index => f.parameter(index))
  for index, operand in operands(size) {
    machine.publish("{index}", operand)
    if is_shared { f.load_shared("{index}", into: slots[index]) }
  }

  add_maker(edit f, maker, size, Operands { text: slots[0], list: slots[1], record: slots[2] })
  ann = machine.add_seller(1_000_000)
  machine.start(ann, Script.link(f, [wide]), operands(size))
  expect machine.run(ann, if is_shared { 3 } else { 0 }) == :paused

  var refusals = 0
  while machine.is_running(ann) {
    machine.set_quota(ann, machine.bill(ann))
    if machine.run(ann, 1) is :over_quota(_, refusal) {
      refuse_and_accept(edit machine, ann, refusal.needed)
      refusals += 1
    }
  }

  expect refusals > 0 and machine.result(ann) == :nil
}

fn refuse_and_accept(edit machine: Machine, ann: Seller, needed: Int) {
  machine.set_quota(ann, machine.bill(ann) + needed - 1)

  // A copy has no spare room, so whatever the instruction made would need more.
  var refused = copy machine
  allocated = sim.bytes_allocated(() => expect refused.run(ann, 1) is :over_quota(_, _))
  expect allocated <= max_refusal_bytes and refused == machine

  machine.set_quota(ann, machine.bill(ann) + needed)
  expect machine.run(ann, 1) == :paused
  _ = audit(machine)
}

test "a start that's refused doesn't copy its arguments" {
  var machine = Machine()
  (ann, script) = (machine.add_seller(1000), Script.link(Function("main", 3)))
  arguments = operands(2000)
  expect sim.bytes_allocated(() => machine.start(ann, script, arguments) catch _ {}) == 0
  expect not machine.is_running(ann)
}

test "a shared value that doesn't fit is measured without allocating" {
  var machine = Machine(), f = Function("main")
  rows =
    Data.list(List.filled(10, :list(List.filled(each(10, 10_000), each(:string(""), :list([]))))))
  machine.publish("rows", rows)
  f.load_shared("rows")
  ann = machine.add_seller(each(rows.price(), 2000))
  machine.start(ann, Script.link(f))
  expect machine.run(ann, 0) == :paused
  allocated = sim.bytes_allocated(() => expect machine.run(ann, 1) is :over_quota(_, _))
  expect allocated <= max_refusal_bytes
}

test "a part or a slice that's one byte over the quota allocates nothing, and then fits exactly" {
  var machine = Machine(), f = Function("main", 3)
  size = each(3, 2000)
  row = Data.list(List.filled(size, :list([:string("mug"), :int(1 << 62)])))
  machine.publish("rows", :list([row, row]))
  path = [f.parameter(0)]
  if each(false, true) {
    f.load_slice("rows", path, f.parameter(1), f.parameter(2))
  } else {
    f.load_part("rows", path)
  }

  ann = machine.add_seller(1000)
  machine.start(ann, Script.link(f), [:int(1), :int(0), :int(size)])
  expect machine.run(ann, 0) == :paused

  machine.set_quota(ann, machine.bill(ann) + row.price() - 1)
  before = copy machine
  allocated = sim.bytes_allocated(() => expect machine.run(ann, 1) is :over_quota(_, _))
  expect allocated <= max_refusal_bytes and machine == before

  machine.set_quota(ann, machine.quota(ann) + 1)
  expect machine.run(ann, 1) == :paused and machine.bill(ann) == machine.quota(ann)
  _ = audit(machine)
}
