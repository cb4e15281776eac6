// One run of a script never reads parts of two editions of a name.

import metering { Data, Fault, Function, Machine, Outcome, Script, Seller, Slot }
import ./common { ample, catalog }
import ./helpers {
  catalog_price, expect_bills, finish, in_main, machine_with_catalog, machine_with_mugs, start,
  start_lookup,
}

fn lookup_and_size() -> Script {
  var f = Function("main", 1)
  f.load_part("catalog", [f.parameter(0)])
  f.give_back(f.shared_size("catalog", []))
  Script.link(f)
}

fn pause_after_lookup(edit machine: Machine) -> Seller {
  seller = machine.add_seller(ample)
  machine.start(seller, lookup_and_size(), [:int(1234)])
  expect machine.run(seller, 1) == :paused and machine.bill(seller) == 422
  seller
}

test "a script faults if its catalog is published again, even with the same data" {
  var machine = machine_with_catalog()
  ann = pause_after_lookup(edit machine)
  machine.publish("catalog", catalog())
  expect machine.bill(ann) == 422 and machine.marketplace_bill() == catalog_price
  bo = pause_after_lookup(edit machine)

  expect machine.run(ann, 100) == :faulted(in_main(1, "shared_size"), :republished)
  expect "{Fault.republished}" == "the shared value was replaced while the script was reading it"
  expect machine.bill(ann) == 0

  machine.start(ann, lookup_and_size(), [:int(1234)])
  for seller in [ann, bo] { expect finish(edit machine, seller).0 == :int(10_000) }
}

test "a withdrawal is its own fault, and another name's editions don't matter" {
  var machine = machine_with_catalog()
  (ann, bo) = (pause_after_lookup(edit machine), pause_after_lookup(edit machine))
  machine.publish("motto", :string("café"))
  expect finish(edit machine, ann).0 == :int(10_000)
  machine.withdraw("catalog")
  expect machine.run(bo, 100) == :faulted(in_main(1, "shared_size"), :not_published)
}

test "a read that's refused ties nothing" {
  var machine = machine_with_catalog()
  ann = start_lookup(edit machine, 405, [:int(1234)])
  expect machine.run(ann, 100) is :over_quota(_, _)
  machine.publish("catalog", :list(List.filled_by(2000, number => Data.int(number))))
  expect finish(edit machine, ann) == (:int(1234), 64)
}

type Load = load_part | shared_size | load_slice | load_shared

fn add_load(edit f: Function, load: Load, zero: Slot) -> ignorable Slot {
  match load {
    :load_part => f.load_part("tags", [zero])
    :shared_size => f.shared_size("tags", [zero])
    :load_slice => f.load_slice("tags", [zero], zero, zero)
    :load_shared => f.load_shared("tags")
  }
}

test "every load but load_shared makes and checks a tie, in any of the script's functions" {
  (first, second) = (each(Load.all), each(Load.all))
  var machine = Machine(), main = Function("main", 1), helper = Function("helper", 1)
  add_load(edit helper, first, helper.parameter(0))
  main.call("helper", [main.parameter(0)])
  add_load(edit main, second, main.parameter(0))

  tags = Data.list([:string("sale")])
  maker = start(edit machine, ample, [tags], (edit _f, given) => given[0])
  _ = finish(edit machine, maker)
  machine.publish_result("tags", maker)
  ann = machine.add_seller(ample)
  machine.start(ann, Script.link(main, [helper]), [:int(0)])
  expect machine.run(ann, 3) == :paused and machine.bill(ann) == 80

  // The result is the very same value, and the data only looks like it.
  if each(false, true) { machine.withdraw("tags") }
  if each(false, true) {
    machine.publish_result("tags", maker)
  } else {
    machine.publish("tags", tags)
  }

  expect machine.run(ann, 100)
    == if first is :load_shared or second is :load_shared {
      Outcome.finished
    } else {
      :faulted(in_main(1, second.name), :republished)
    }
}

test "another edition is a fault before a bad step or a refusal is" {
  var machine = Machine()
  machine.publish("tags", :list([:nil]))
  ann = start(edit machine, 80, [:int(0)], (edit f, path) => {
    f.load_part("tags", path)
    f.load_part("tags", path)
  })

  expect machine.run(ann, 1) == :paused
  machine.publish("tags", each(Data.nil, :list([]), :list([:string("sale")])))
  expect machine.run(ann, 100) == :faulted(in_main(1, "load_part"), :republished)
}

test "a script's ties end with it, however it ends" {
  var machine = machine_with_catalog()
  ann = pause_after_lookup(edit machine)
  if each(false, true) { machine.cancel(ann) } else { _ = finish(edit machine, ann) }
  machine.publish("catalog", catalog())
  bo = pause_after_lookup(edit machine)
  expect finish(edit machine, bo).0 == :int(10_000)
}

test "a read that gives nil ties the script, whichever part then changes" {
  var machine = machine_with_mugs()
  ann = start(edit machine, 10_000, [:int(0), :string("color")], (edit f, path) => {
    f.shared_size("catalog", [], into: f.load_part("catalog", path))
  })

  expect_bills(edit machine, ann, [149])
  machine.publish_part("catalog", [:int(2), :string("price")], :int(99))
  expect machine.run(ann, 100) == :faulted(in_main(1, "shared_size"), :republished)
  expect machine.bill(ann) == 0
}

test "two names that share one value have their own editions" {
  var machine = machine_with_mugs(), f = Function("main", 2)
  ann = start(edit machine, 10_000, [], (edit g, _) => g.load_shared("catalog"))
  _ = finish(edit machine, ann)
  machine.publish_result("yesterday", ann)

  answer = f.shared_size("yesterday", [])
  f.give_back(f.load_part("yesterday", [f.parameter(0), f.parameter(1)], into: answer))
  path: List<Data> = [:int(1), :string("price")]
  machine.start(ann, Script.link(f), path)
  expect machine.run(ann, 1) == :paused
  machine.publish_part("catalog", path, :int(99))
  expect finish(edit machine, ann) == (:int(1), 149) and machine.marketplace_bill() == 1351
}
