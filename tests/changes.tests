// Changing one part of a published value.

import metering { Data, Fault, Function, Machine, Script, Seller, audit }
import random { Rng }
import sim
import ./common { ample, listing, product }
import ./helpers {
  blame, catalog_price, expect_bills, failure_of, finish, in_main, machine_with_catalog,
  machine_with_mugs, start, start_lookup,
}
import ./programs { random_change }
import ./twins { Twins }
import ./typed_programs { any_change, any_rows }

fn field_of(number: Int, name: Str) -> List<Data> { [:int(number), :string(name)] }

fn look_up(edit machine: Machine, path: [Data]) -> (Data, Int) {
  seller = start_lookup(edit machine, ample, path)
  finish(edit machine, seller)
}

fn start_whole_load(edit machine: Machine, quota: Size, name: Str) -> Seller {
  start(edit machine, quota, [], (edit f, _) => f.load_shared(name))
}

fn contents(edit machine: Machine, name: Str) -> Data {
  seller = start_whole_load(edit machine, ample, name)
  data = finish(edit machine, seller).0
  machine.discard_result(seller)
  data
}

test "a new price is read by a lookup and by a whole load, and the rest stays" {
  var machine = machine_with_catalog()
  machine.publish_part("catalog", field_of(1234, "price"), :int(999))
  expect machine.marketplace_bill() == catalog_price
  expect look_up(edit machine, [:int(1234)]) == (listing(999, "Product 1234"), 406)
  expect look_up(edit machine, [:int(1235)]).0 == product(1235)

  ann = start(edit machine, ample, [], (edit f, _) => {
    (all, price) = (f.load_shared("catalog"), f.string("price"))
    (total, index) = (f.int(0), f.int(0))
    again = f.here()
    f.add(total, f.field(f.item(all, index), price), into: total)
    f.add(index, f.int(1), into: index)
    f.jump_if(f.less(index, f.size(all)), again)
    total
  })

  expect finish(edit machine, ann).0 == :int(49_994_765)
}

test "a changed catalog needs quota for exactly its new price" {
  var machine = machine_with_catalog()
  machine.publish_part("catalog", field_of(1234, "title"), :string("Blue mug"))
  expect machine.marketplace_bill() == 3_578_950

  var f = Function("main")
  f.load_shared("catalog")
  ann = machine.add_seller(3_578_997)
  machine.start(ann, Script.link(f))
  expect machine.run(ann, 100) is :over_quota(_, _)
  machine.set_quota(ann, 3_578_998)
  expect finish(edit machine, ann) == (:nil, 3_578_998)

  machine.withdraw("catalog")
  expect machine.marketplace_bill() == 0
}

test "a new field is billed with its name, and nil doesn't remove it" {
  var machine = machine_with_catalog()
  machine.publish_part("catalog", field_of(1234, "color"), :string("red"))
  expect machine.marketplace_bill() == 3_579_122
  machine.publish_part("catalog", field_of(1234, "color"), :nil)
  expect machine.marketplace_bill() == 3_579_055

  ann = start(edit machine, ample, [:int(1234)], (edit f, path) => {
    f.load_slice("catalog", path, f.int(0), f.int(3))
  })

  expect finish(edit machine, ann).0
    == :list([:string("color"), :string("price"), :string("title")])
}

test "a part can change its type, and an empty path replaces the whole value" {
  var machine = machine_with_catalog()
  machine.publish_part("catalog", [:int(1234)], :int(7))
  expect machine.marketplace_bill() == 3_578_612
  ann = start(edit machine, ample, [], (edit f, _) => f.shared_size("catalog", []))
  expect finish(edit machine, ann).0 == :int(10_000)

  machine.publish_part("catalog", [], :string("closed"))
  expect machine.marketplace_bill() == 70 and contents(edit machine, "catalog") == :string("closed")
}

test "a change fails with its name's fault or its first bad step's, and changes nothing" {
  var machine = machine_with_catalog()
  before = copy machine
  cases: List<(Text, List<Data>, Fault)> = [
    ("rates", [], :not_published),
    ("rates", [:nil], :not_published),
    ("catalog", [:int(10_000)], :out_of_range),
    ("catalog", [:int(-1), :bool(true)], :out_of_range),
    ("catalog", [:int(Int.max_value())], :out_of_range),
    ("catalog", [:string("title")], :wrong_type),
    ("catalog", [:bool(true)], :wrong_type),
    ("catalog", [:int(1234), :int(0)], :wrong_type),
    ("catalog", [:int(1234), :string("title"), :int(0)], :wrong_type),
    ("catalog", [:int(1234), :string("color"), :string("name")], :wrong_type),
  ]

  for (name, path, fault) in cases {
    expect failure_of(() => machine.publish_part(name, path, :int(1))) == fault
      and machine == before
  }

  expect machine.marketplace_bill() == catalog_price
  expect look_up(edit machine, [:int(1234)]).0 == product(1234)
}

test "a thousand changes leave nothing behind" {
  var machine = machine_with_catalog()
  for number in 0..1000 {
    machine.publish_part("catalog", field_of(number, "title"), :string("Sold out"))
  }

  expect machine.marketplace_bill() == 3_576_064
  _ = audit(machine)
  machine.withdraw("catalog")
  expect machine.marketplace_bill() == 0
  _ = audit(machine)
}

test "a change is a new edition, even of the same data, and one that fails isn't" {
  var machine = machine_with_catalog()
  [ann, bo] = [0, 1].map(_ => start(edit machine, ample, [:int(7)], (edit f, path) => {
    f.load_part("catalog", path)
    f.load_part("catalog", path)
  })) else panic("there are two")

  for seller in [ann, bo] { expect machine.run(seller, 1) == :paused }

  expect machine.publish_part("catalog", [:int(-1)], :nil) fails :out_of_range
  expect finish(edit machine, ann).0 == product(7)
  machine.publish_part("catalog", each(field_of(1234, "price"), []), :int(1234))
  expect machine.run(bo, 100) == :faulted(in_main(1, "load_part"), :republished)
}

fn shelf() -> List<Data> { List.filled_by(20, product) }

test "a script keeps the value from before a change, whichever part of it it holds" {
  var machine = Machine(), changed = shelf()
  machine.publish("catalog", :list(shelf()))
  (path, held): (List<Data>, Data) = match each(0..3) {
    0 => ([], :list(shelf()))
    1 => ([:int(3)], product(3))
    else => (field_of(3, "title"), :string("Product 3"))
  }

  // Beside a large string, the whole catalog is walked and not lent.
  ballast = Data.string("x".repeat(each(0, 100_000)))
  ann = start(edit machine, ample, [ballast] + path, (edit f, given) => {
    f.load_part("catalog", given[1..])
  })

  expect machine.run(ann, 1) == :paused
  bill = machine.bill(ann)
  machine.publish_part("catalog", field_of(3, "title"), :string("Blue mug"))
  changed[3] = listing(3, "Blue mug")
  _ = audit(machine)
  expect machine.bill(ann) == bill and contents(edit machine, "catalog") == :list(changed)
  expect finish(edit machine, ann).0 == held
}

test "a script with the values from before and after a change pays once for what they share" {
  var machine = machine_with_mugs()
  ann = start(edit machine, 10_000, [], (edit f, _) => {
    (before, after) = (f.load_shared("catalog"), f.load_shared("catalog"))
    f.clear(before)
    after
  })

  for step, bill in [1175, 1415, 1175] {
    expect_bills(edit machine, ann, [bill])
    expect machine.marketplace_bill() == 1111
    if step == 0 {
      machine.publish_part("catalog", field_of(1, "price"), :int(99))
    }

    _ = audit(machine)
  }

  expect blame(machine, ann)
    == ["1111 main[0] load_shared", "240 main[1] load_shared", "64 main start"]
}

test "a result and another name keep the value from before a change" {
  var machine = Machine(), changed = shelf()
  machine.publish("catalog", :list(shelf()))
  (path, held): (List<Data>, Data) = if each(false, true) {
    ([], :list(shelf()))
  } else {
    ([:int(3)], product(3))
  }

  ann = start_lookup(edit machine, ample, path)
  _ = finish(edit machine, ann)
  is_named = each(false, true)
  if is_named {
    machine.publish_result("yesterday", ann)
    machine.discard_result(ann)
  }

  machine.publish_part("catalog", field_of(3, "title"), :string("Blue mug"))
  changed[3] = listing(3, "Blue mug")
  _ = audit(machine)
  expect contents(edit machine, "catalog") == :list(changed)
  expect held == if is_named { contents(edit machine, "yesterday") } else { machine.result(ann) }
}

test "a name and an old edition of it that's published again can each be changed" {
  var machine = Machine()
  numbers = List.filled(20, Data.int(0))
  machine.publish("catalog", :list(numbers))
  ann = start_whole_load(edit machine, ample, "catalog")
  expect machine.run(ann, 1) == :paused
  machine.publish_part("catalog", [:int(0)], :int(1))
  _ = finish(edit machine, ann)
  machine.publish_result("yesterday", ann)
  machine.discard_result(ann)

  for name in each(["catalog", "yesterday"], ["yesterday", "catalog"]) {
    machine.publish_part(name, [:int(1)], :string(name))
    _ = audit(machine)
  }

  for (name, first) in [("catalog", 1), ("yesterday", 0)] {
    expect contents(edit machine, name)
      == :list([Data.int(first), :string(name)][..] + numbers[2..])
  }
}

test "a change doesn't copy a catalog that nobody else holds" {
  var machine = machine_with_catalog()
  by_code = Map.of_pairs(List.filled_by(10_000, number => ("{number}", product(number))))
  machine.publish("by code", :record(by_code))

  // It makes no difference if a script waits with an earlier edition.
  if each(false, true) {
    ann = start_whole_load(edit machine, ample, "catalog")
    expect machine.run(ann, 1) == :paused
    machine.publish_part("catalog", field_of(0, "price"), :int(999))
  }

  allocated = sim.bytes_allocated(() => {
    for number in 0..1000 {
      machine.publish_part("catalog", field_of(number, "title"), :string("Blue mug"))
      machine.publish_part("by code", [:string("new {number}")], :nil)
    }
  })

  // This lets the heap grow. A copy of either catalog for each change would take over 30 MB.
  expect allocated < 10_000_000
}

test "a record that a published result has twice changes in just one place" {
  var machine = Machine()
  maker = start(edit machine, ample, [product(3)], (edit f, given) => f.list(given.repeat(2)))
  _ = finish(edit machine, maker)
  machine.publish_result("pair", maker)
  machine.discard_result(maker)
  price = machine.marketplace_bill()

  // The second place still has the old record, whose names and title the new one shares.
  machine.publish_part("pair", field_of(0, "price"), :int(999))
  expect machine.marketplace_bill() == price + 128
  expect contents(edit machine, "pair") == :list([listing(999, "Product 3"), product(3)])
  _ = audit(machine)

  machine.publish_part("pair", field_of(1, "price"), :int(999))
  expect machine.marketplace_bill() == price + 128
  _ = audit(machine)

  ann = start_whole_load(edit machine, 48 + price + 127, "pair")
  expect machine.run(ann, 100) is :over_quota(_, _)
  machine.set_quota(ann, 48 + price + 128)
  expect machine.run(ann, 1) == :paused and machine.bill(ann) == machine.quota(ann)
}

// What the host would do to its own copy.
fn edited(whole: Data, path: [Data], data: Data) -> Data {
  step = path.first() else return data
  match (whole, step) {
    (:list(items), :int(index)) => {
      var changed = items
      changed[index] = edited(items[index], path[1..], data)
      :list(changed)
    }
    (:record(fields), :string(name)) => {
      var changed = fields
      changed[name] = edited(fields.get(name) else Data.nil, path[1..], data)
      :record(changed)
    }
    else => panic("load_part found no fault in the path")
  }
}

fn fault_of_lookup(edit machine: Machine, path: [Data]) -> Fault? {
  seller = start_lookup(edit machine, ample, path)
  if machine.run(seller, 100) is :faulted(_, fault) { return fault }
  machine.discard_result(seller)
  none
}

test "changes have load_part's faults, or else match editing a copy and publishing it" (seed: u32) {
  set_time_limit(120s)
  var rng = random.new(seed), machine = Machine(), other = Machine(), own = any_rows(edit rng)
  machine.publish("catalog", own)
  for _ in 0..30 {
    (path, data) = if rng.below(3) == 0 { random_change(edit rng) } else { any_change(edit rng) }
    fault = fault_of_lookup(edit machine, path)
    expect failure_of(() => machine.publish_part("catalog", path, data)) == fault
    if fault is none { own = edited(own, path, data) }

    // The text shows the order of a record's fields, which == ignores.
    other.publish("catalog", own)
    expect contents(edit machine, "catalog").text() == contents(edit other, "catalog").text()
    expect machine.marketplace_bill() == other.marketplace_bill()
    _ = audit(machine)
  }
}

// Each pass loads the catalog and then keeps all of it, a row or nothing. It may still have some of
// an earlier edition when it does, and gives back whatever it has at the end.
fn edition_keeper(edit rng: Rng) -> Function {
  var f = Function("main")
  (first, second, zero) = (f.slot(), f.slot(), f.int(0))
  for _ in 0..1 + rng.below(3) {
    slot = if rng.below(2) == 0 { first } else { second }
    if rng.below(2) == 0 { f.clear(slot) }
    f.load_shared("catalog", into: slot)
    for _ in 0..rng.below(8) { f.int(0, into: zero) }
    if rng.below(3) == 0 { f.item(slot, zero, into: slot) }
  }

  f.give_back(if rng.below(2) == 0 { first } else { second })
  f
}

test "a catalog can be lent after every change, whoever has its earlier editions" (seed: u32) {
  set_time_limit(120s)
  var rng = random.new(seed), twins = Twins([ample; 6])
  twins.publish("catalog", any_rows(edit rng))
  var pictures = audit(twins.fast)
  for _ in 0..100 {
    (who, (path, data)) = (rng.below(6), any_change(edit rng))
    match rng.below(20) {
      0..=5 => twins.publish_part("catalog", path, data)
      6 | 7 => twins.publish_part("yesterday", path, data)
      8 => twins.publish_result("yesterday", who)
      9 => if rng.below(4) == 0 {
        twins.publish("catalog", any_rows(edit rng))
      } else {
        twins.cancel(who)
      }
      _ if twins.is_running(who) => twins.run(who, 1 + rng.below(6))
      else => {
        twins.start(who, [edition_keeper(edit rng)], [])
        twins.run(who, 3)
      }
    }

    before = replace(edit pictures, audit(twins.fast))
    expect 6.all_below(other => other == who or pictures[other] == before[other])
  }
}
