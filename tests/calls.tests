// A call whose `into` slot is one of its arguments hands that value over.

import metering { Data, Function, Location, Machine, OverQuota, Script, Seller }
import ./parts { finish, in_main }

fn push() -> Function {
  var f = Function("push", 2)
  f.append(f.parameter(0), f.parameter(1))
  f.give_back(f.parameter(0))
  f
}

fn numbers(items: [Int]) -> Data { :list(items.map(item => Data.int(item))) }

fn start_with_list(edit machine: Machine, quota: Size, f: Function) -> Seller {
  seller = machine.add_seller(quota)
  machine.start(seller, Script.link(f, [push()]), [numbers([1, 2, 3])])
  seller
}

test "a helper needs room just for what it appends, and a refused call keeps its argument" {
  var f = Function("main", 1), machine = Machine()
  list = f.parameter(0)
  f.call("push", [list, f.int(4)], into: list)
  f.give_back(list)

  ann = start_with_list(edit machine, 239, f)
  expect machine.run(ann, 100)
    == :over_quota(in_main(1, "call"), OverQuota { needed: 64, available: 63 })

  machine.set_quota(ann, 255)
  append = Location { function: "push", index: 0, operation: "append" }
  expect machine.run(ann, 100) == :over_quota(append, OverQuota { needed: 16, available: 15 })

  machine.set_quota(ann, 256)
  expect finish(edit machine, ann) == (numbers([1, 2, 3, 4]), 256)
}

test "another slot keeps the list from before a call" {
  var f = Function("main", 1), machine = Machine()
  list = f.parameter(0)
  other = f.assign(list)
  f.call("push", [list, f.int(4)], into: list)
  f.give_back(f.list([other, list]))

  ann = start_with_list(edit machine, 1000, f)
  expect finish(edit machine, ann).0 == :list([numbers([1, 2, 3]), numbers([1, 2, 3, 4])])
}
