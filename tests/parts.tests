// Reading part of a shared value, and paying for just that part.

import metering { Data, Fault, Machine, OverQuota, Seller, audit }
import ./common { ample, product }
import ./helpers {
  blame, catalog_price, expect_bills, finish, in_main, machine_with_catalog, start, start_lookup,
}

test "one product needs quota for just that product, and is the shared one" {
  var machine = machine_with_catalog()
  ann = start_lookup(edit machine, 405, [:int(1234)])
  refusal = OverQuota { needed: 342, available: 341 }
  expect machine.run(ann, 100) == :over_quota(in_main(0, "load_part"), refusal)
  expect machine.bill(ann) == 64

  machine.set_quota(ann, 406)
  expect finish(edit machine, ann) == (product(1234), 406)
  expect blame(machine, ann) == ["342 main[0] load_part", "64 main start"]
  expect machine.marketplace_bill() == catalog_price
  machine.withdraw("catalog")
  expect machine.marketplace_bill() == 342
}

test "a part is charged once, whichever paths and whole loads lead to it" {
  var machine = machine_with_catalog()
  ann = start(edit machine, ample, [:int(1234)], (edit f, path) => {
    for _ in 0..2 { f.load_part("catalog", path) }
    title = f.load_part("catalog", [path[0], f.string("title")])
    f.clear(f.load_shared("catalog"))
    title
  })

  expect machine.bill(ann) == 128
  expect_bills(edit machine, ann, [470, 470, 539, 539, 3_579_151, 539])

  expect blame(machine, ann) == [
    "3578612 main[4] load_shared",
    "342 main[0] load_part",
    "128 main start",
    "69 main[2] string",
  ]
}

test "a part of a value that's held whole needs no quota, and can replace the whole" {
  var machine = machine_with_catalog()
  ann = start(edit machine, 64 + catalog_price, [:int(1234)], (edit f, path) => {
    f.load_part("catalog", path, into: f.load_shared("catalog"))
  })

  expect machine.run(ann, 2) == :paused and machine.bill(ann) == 406
  machine.withdraw("catalog")
  _ = audit(machine)
  expect finish(edit machine, ann) == (product(1234), 64 + catalog_price)
}

test "a missing field is nil, and otherwise the first bad step is the fault" {
  var machine = machine_with_catalog()
  ann = start_lookup(edit machine, ample, [:int(1234), :string("color")])
  expect finish(edit machine, ann).0 == :nil

  cases: List<(List<Data>, Fault)> = [
    ([:int(1234), :string("color"), :int(0)], :wrong_type),
    ([:int(1234), :string("color"), :string("red")], :wrong_type),
    ([:int(1234), :string("title"), :int(0)], :wrong_type),
    ([:int(1234), :int(0)], :wrong_type),
    ([:string("title")], :wrong_type),
    ([:nil, :int(-1)], :wrong_type),
    ([:int(-1)], :out_of_range),
    ([:int(10_000), :bool(true)], :out_of_range),
    ([:int(Int.max_value())], :out_of_range),
    ([:int(Int.min_value())], :out_of_range),
  ]

  for (path, fault) in cases {
    bo = start_lookup(edit machine, ample, path)
    machine.set_quota(bo, machine.bill(bo))
    expect machine.run(bo, 100) == :faulted(in_main(0, "load_part"), fault)
  }
}

test "a path may have any length" {
  (depth, mug) = (each(0, 1, 100_000), Data.string("mug"))
  var machine = Machine(), nest = mug
  for _ in 0..depth { nest = :list([nest]) }
  machine.publish("nest", nest)
  ann = start(edit machine, 64 + 67, [:int(0)], (edit f, slots) => {
    f.load_part("nest", slots.repeat(depth))
  })

  expect finish(edit machine, ann) == (mug, 64 + 67)
}

fn start_sizing(edit machine: Machine, quota: Size, path: [Data]) -> Seller {
  start(edit machine, quota, path, (edit f, slots) => f.shared_size("catalog", slots))
}

test "a part's size needs no quota" {
  var machine = machine_with_catalog()
  cases: List<(List<Data>, Int, Size)> = [
    ([], 10_000, 48),
    ([:int(1234)], 2, 64),
    ([:int(1234), :string("title")], 12, 149),
  ]

  for (path, size, quota) in cases {
    ann = start_sizing(edit machine, quota, path)
    expect finish(edit machine, ann) == (:int(size), quota)
  }

  for name in ["price", "color"] {
    bo = start_sizing(edit machine, ample, [:int(1234), :string(name)])
    expect machine.run(bo, 100) == :faulted(in_main(0, "shared_size"), :wrong_type)
  }
}

test "a small seller adds up a catalog's prices, one product at a time" {
  var machine = machine_with_catalog()
  ann = start(edit machine, 2000, [], (edit f, _) => {
    (size, price) = (f.shared_size("catalog", []), f.string("price"))
    (total, index) = (f.int(0), f.int(0))
    again = f.here()
    f.add(total, f.field(f.load_part("catalog", [index]), price), into: total)
    f.add(index, f.int(1), into: index)
    f.jump_if(f.less(index, size), again)
    total
  })

  expect finish(edit machine, ann).0 == :int(49_995_000)
}

fn start_slicing(edit machine: Machine, quota: Size, name: Str, from: Int, to: Int) -> Seller {
  start(edit machine, quota, [:int(from), :int(to)], (edit f, bounds) => {
    f.load_slice(name, [], bounds[0], bounds[1])
  })
}

test "a page needs quota for just its list and its products" {
  var machine = machine_with_catalog()
  ann = start_slicing(edit machine, 1211, "catalog", 10, 13)
  expect machine.run(ann, 100) is :over_quota(_, _) and machine.bill(ann) == 80
  machine.set_quota(ann, 1212)
  expect finish(edit machine, ann) == (:list([10, 11, 12].map(product)), 1212)
  expect blame(machine, ann) == ["1132 main[0] load_slice", "80 main start"]

  bo = start_slicing(edit machine, ample, "catalog", 10_000, 10_000)
  expect finish(edit machine, bo) == (:list([]), 144)
  cy = start_slicing(edit machine, 80, "catalog", 9999, 10_001)
  expect machine.run(cy, 100) == :faulted(in_main(0, "load_slice"), :out_of_range)
}

test "a slice of a record has some of its names, and one of a string has some of its bytes" {
  var machine = Machine()
  rates = [("fr", "20%"), ("de", "19%"), ("at", "20%")]
  machine.publish(
    "rates",
    :record(Map<Text, Data>.of(rates, ((name, rate)) => (name, :string(rate)))),
  )
  ann = start_slicing(edit machine, each(308, ample), "rates", 1, 3)
  expect finish(edit machine, ann) == (:list([:string("de"), :string("fr")]), 308)

  machine.publish("motto", :string("café"))
  bo = start_slicing(edit machine, each(147, ample), "motto", 0, 3)
  expect finish(edit machine, bo) == (:string("caf"), 147)
  cy = start_slicing(edit machine, 80, "motto", 0, 4)
  expect machine.run(cy, 100) == :faulted(in_main(0, "load_slice"), :splits_character)
}

test "a slice's faults are its name's, then its path's, and then those of `slice`" {
  var machine = Machine()
  machine.publish("mixed", :list([product(0), :int(7), :int(1 << 62)]))

  // The arguments are one step, a start and an end.
  cases: List<(Text, List<Data>, Fault)> = [
    ("missing", [:nil, :nil, :nil], :not_published),
    ("mixed", [:int(3), :nil, :nil], :out_of_range),
    ("mixed", [:int(0), :int(-1), :nil], :wrong_type),
    ("mixed", [:int(1), :int(-1), :int(0)], :wrong_type),
    ("mixed", [:int(2), :int(0), :int(0)], :wrong_type),
    ("mixed", [:int(0), :int(0), :int(3)], :out_of_range),
    ("mixed", [:int(0), :int(2), :int(1)], :out_of_range),
    ("mixed", [:int(0), :int(Int.min_value()), :int(Int.max_value())], :out_of_range),
  ]

  for (name, arguments, fault) in cases {
    ann = start(edit machine, 96, arguments, (edit f, slots) => {
      f.load_slice(name, slots[..1], slots[1], slots[2])
    })

    expect machine.run(ann, 100) == :faulted(in_main(0, "load_slice"), fault)
  }
}

test "a slice of a published result pays once for items that repeat or contain each other" {
  var machine = Machine()
  shelf = Data.list(List.filled_by(20, product))
  machine.publish("shelf", shelf)
  maker = start(edit machine, ample, [:int(3)], (edit f, path) => {
    (one, all) = (f.load_part("shelf", path), f.load_shared("shelf"))
    f.list([one, one, all, one, all])
  })

  _ = finish(edit machine, maker)
  machine.publish_result("picks", maker)
  machine.withdraw("shelf")

  from = each(0..5)
  quota = 80 + 64 + 16 * (5 - from) + shelf.price()
  ann = start_slicing(edit machine, quota - 1, "picks", from, 5)
  expect machine.run(ann, 1) is :over_quota(_, _)
  machine.set_quota(ann, quota)
  expect machine.run(ann, 1) == :paused and machine.bill(ann) == quota
  _ = audit(machine)
}
