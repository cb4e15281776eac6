// Values that several sellers reach at once.

import metering { Data, Function, Location, Machine, OverQuota, Script }

const frame = 32 + 3 * 16
const colors_price = 96 + 67 + 68

fn machine_with_colors() -> Machine {
  var machine = Machine()
  machine.publish("colors", :list([:string("red"), :string("blue")]))
  machine
}

// Loads the colors twice, lets go of all but the first one, and returns that.
fn first_color_script() -> Script {
  var f = Function("main")
  colors = f.load_shared("colors")
  again = f.load_shared("colors")
  zero = f.int(0)
  f.item(colors, zero, into: colors)
  f.clear(again)
  f.give_back(colors)
  Script.link(f)
}

test "each seller pays once for the parts of a shared value that it reaches" {
  var machine = machine_with_colors()
  sellers = [machine.add_seller(1000), machine.add_seller(1000)]
  for seller in sellers { machine.start(seller, first_color_script()) }

  for bill in [colors_price, colors_price, colors_price, colors_price, 67] {
    for seller in sellers {
      expect machine.run(seller, 1) == :paused and machine.bill(seller) == frame + bill
    }
  }

  for seller in sellers {
    expect machine.run(seller, 1) == :finished and machine.bill(seller) == 0
    expect machine.result(seller) == :string("red")
  }

  expect machine.marketplace_bill() == colors_price
}

test "a shared value that doesn't fit is refused whole" {
  var machine = machine_with_colors()
  ann = machine.add_seller(frame + colors_price - 1)
  machine.start(ann, first_color_script())
  load = Location { function: "main", index: 0, operation: "load_shared" }
  refusal = OverQuota { needed: colors_price, available: colors_price - 1 }
  expect machine.run(ann, 100) == :over_quota(load, refusal) and machine.bill(ann) == frame
}

test "a script keeps what it loaded after it's withdrawn, and can't load it again" {
  var machine = machine_with_colors()
  (ann, bo) = (machine.add_seller(1000), machine.add_seller(1000))
  for seller in [ann, bo] { machine.start(seller, first_color_script()) }
  expect machine.run(ann, 2) == :paused

  machine.withdraw("colors")
  expect machine.marketplace_bill() == 0 and machine.bill(ann) == frame + colors_price
  expect machine.run(bo, 100) is :faulted(_, :not_published)
  expect machine.run(ann, 100) == :finished and machine.result(ann) == :string("red")
}

test "a seller's result can replace a shared value, without raising another's bill" {
  var machine = machine_with_colors(), f = Function("main")
  f.give_back(f.list([f.repeat(f.string("green"), f.int(100))]))
  (ann, bo) = (machine.add_seller(1000), machine.add_seller(1000))
  machine.start(ann, first_color_script())
  expect machine.run(ann, 2) == :paused

  machine.start(bo, Script.link(f))
  expect machine.publish_result("colors", bo) fails :no_result
  expect machine.run(bo, 100) == :finished
  machine.publish_result("colors", bo)
  expect machine.bill(ann) == frame + colors_price and machine.bill(bo) == 0
  expect machine.run(ann, 100) == :finished and machine.result(ann) == :string("red")

  machine.start(ann, first_color_script())
  expect machine.run(ann, 100) == :finished and machine.result(ann) == :string("green".repeat(100))
}

test "a result that doubles 80 times is cheap to share, and is never copied in full" {
  var machine = Machine(), f = Function("main")
  tree = f.list()
  for _ in 0..80 { f.list([tree, tree], into: tree) }
  f.give_back(tree)
  ann = machine.add_seller(10_000)
  machine.start(ann, Script.link(f))
  expect machine.run(ann, 100) == :finished
  expect machine.result(ann) fails metering.CopyError.too_large(10_000)

  machine.publish_result("colors", ann)
  bo = machine.add_seller(frame + 64 + 80 * 96)
  machine.start(bo, first_color_script())
  expect machine.run(bo, 2) == :paused and machine.bill(bo) == machine.quota(bo)
}

test "a seller can load many values, and pays for just the parts that it keeps" {
  var machine = Machine(), f = Function("main")
  (kept, zero) = (f.list(), f.int(0))
  loaded = List.filled_by(12, number => {
    machine.publish("{number}", :list([:string("mug"), :string("x".repeat(10_000))]))
    f.load_shared("{number}")
  })

  for slot in loaded { f.append(kept, f.item(slot, zero, into: slot)) }
  ann = machine.add_seller(1_000_000)
  machine.start(ann, Script.link(f))
  empty = machine.bill(ann) + 64
  expect machine.run(ann, 14) == :paused and machine.bill(ann) == empty + 12 * (96 + 67 + 10_064)
  expect machine.run(ann, 24) == :paused and machine.bill(ann) == empty + 12 * (16 + 67)
}

test "a string with 100,000 references is billed once, and freed with the last" {
  var machine = Machine(), maker = Function("main"), picker = Function("main")
  row = maker.list([maker.string("mug")])
  maker.clear(maker.repeat(row, maker.int(100_000)))
  maker.give_back(maker.repeat(row, maker.int(100_000), into: row))
  picker.give_back(picker.item(picker.load_shared("mugs"), picker.int(0)))

  ann = machine.add_seller(2_000_000)
  machine.start(ann, Script.link(maker))
  expect machine.run(ann, 100) == :finished
  machine.publish_result("mugs", ann)
  expect machine.marketplace_bill() == 64 + 16 * 100_000 + 67

  machine.start(ann, Script.link(picker))
  expect machine.run(ann, 100) == :finished
  machine.withdraw("mugs")
  expect machine.marketplace_bill() == 67 and machine.result(ann) == :string("mug")
  machine.discard_result(ann)
  expect machine.marketplace_bill() == 0
}
