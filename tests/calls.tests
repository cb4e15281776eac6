// A call whose `into` slot is one of its arguments hands that value over.

import metering { Data, Function, Location, Machine, OverQuota, Script, Seller, Slot, audit }
import ./common { ample, push }
import ./helpers { expect_bills, finish, in_main, machine_with_mugs }

fn numbers(items: [Int]) -> Data { :list(items.map(item => Data.int(item))) }

fn start_with_list(edit machine: Machine, quota: Size, f: Function) -> Seller {
  seller = machine.add_seller(quota)
  machine.start(seller, Script.link(f, [push()]), [numbers([1, 2, 3])])
  seller
}

test "a helper needs room just for what it appends, and a refused call keeps its argument" {
  var f = Function("main", 1), machine = Machine()
  list = f.parameter(0)
  f.call("push", [list, f.int(4)], into: list)
  f.give_back(list)

  ann = start_with_list(edit machine, 239, f)
  expect machine.run(ann, 100)
    == :over_quota(in_main(1, "call"), OverQuota { needed: 64, available: 63 })

  machine.set_quota(ann, 255)
  append = Location { function: "push", index: 0, operation: "append" }
  expect machine.run(ann, 100) == :over_quota(append, OverQuota { needed: 16, available: 15 })

  machine.set_quota(ann, 256)
  expect finish(edit machine, ann) == (numbers([1, 2, 3, 4]), 256)
}

test "another slot keeps the list from before a call" {
  var f = Function("main", 1), machine = Machine()
  list = f.parameter(0)
  other = f.assign(list)
  f.call("push", [list, f.int(4)], into: list)
  f.give_back(f.list([other, list]))

  ann = start_with_list(edit machine, 1000, f)
  expect finish(edit machine, ann).0 == :list([numbers([1, 2, 3]), numbers([1, 2, 3, 4])])
}

type Growth = append | extend_list | extend_string | set_field

fn Growth.operands(self, size: Size) -> List<Data> {
  (list, text) = (Data.list(List.filled(size, :string("tag"))), Data.string("x".repeat(size)))
  fields = List<(Text, Data)>.filled_by(size, number => ("{number}", :nil))
  match self {
    :append => [list, text]
    :extend_list => [list, list]
    :extend_string => [text, text]
    :set_field => [:record(Map.of_pairs(fields)), text]
  }
}

fn Growth.add_to(self, edit f: Function, value: Slot, more: Slot) {
  match self {
    :append => f.append(value, more)
    :extend_list | :extend_string => f.extend(value, more)
    :set_field => f.set_field(value, more, more)
  }
}

// Grows its first parameter at the end of that many calls, which pass it first and last in turn.
fn grower(growth: Growth, depth: Int) -> Script {
  functions = List.filled_by(depth + 1, level => {
    var f = Function("f{level}", 2)
    (value, more) = (f.parameter(level % 2), f.parameter(1 - level % 2))
    if level == depth {
      growth.add_to(edit f, value, more)
    } else {
      f.call("f{level + 1}", [f.parameter(1), f.parameter(0)], into: value)
    }

    f.give_back(value)
    f
  })

  Script.link(functions[0], copy functions[1..])
}

test "growing a value in a helper costs just the helper's frames more than in the caller" {
  (growth, size, depth) = (each(Growth.all), each(3, 200), each(1..=3))
  var machine = Machine()
  ann = machine.add_seller(ample)
  machine.start(ann, grower(growth, 0), growth.operands(size))
  (grown, peak) = finish(edit machine, ann)

  machine.start(ann, grower(growth, depth), growth.operands(size))
  expect finish(edit machine, ann) == (grown, peak + depth * 64)
}

test "a slot that's passed twice gives both parameters its value" {
  var f = Function("main", 1), machine = Machine()
  list = f.parameter(0)
  f.call("push", [list, list], into: list)
  f.give_back(list)

  ann = start_with_list(edit machine, 1000, f)
  expect machine.run(ann, 1) == :paused
  _ = audit(machine)
  expect finish(edit machine, ann).0 == :list([:int(1), :int(2), :int(3), numbers([1, 2, 3])])
}

test "a shared value is handed over too, so a helper that drops it lowers the bill" {
  var f = Function("main"), count = Function("count", 1), machine = machine_with_mugs()
  all = f.load_shared("catalog")
  f.give_back(f.call("count", [all], into: all))
  count.give_back(count.size(count.parameter(0), into: count.parameter(0)))

  ann = machine.add_seller(10_000)
  machine.start(ann, Script.link(f, [count]))
  expect_bills(edit machine, ann, [1159, 1207, 96, 48])
  expect finish(edit machine, ann) == (:int(3), 1207)
  expect machine.peak(ann)?.reached_at == in_main(1, "call")
}
