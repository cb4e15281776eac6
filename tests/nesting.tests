// `start` and `publish` take the host's data however it's nested.

import metering { Data, Function, Machine, OverQuota, Script, audit }
import random { Rng }
import sim
import ./plain/transfer { price_of }

fn in_lists(depth: Int) -> Data {
  var data = Data.int(1)
  for _ in 0..depth { data = :list([data]) }
  data
}

fn size_script() -> Script {
  var f = Function("main", 1)
  f.give_back(f.size(f.parameter(0)))
  Script.link(f)
}

test "an argument inside 2,000,000 lists is refused at its whole price" {
  set_time_limit(120s)
  var machine = Machine()
  ann = machine.add_seller(1000)
  machine.start(ann, size_script(), [:string("mug")])
  expect machine.run(ann, 10) == :finished

  expect machine.start(ann, size_script(), [in_lists(2_000_000)]) fails OverQuota {
    needed: 160_000_064,
    available: 1000,
  }

  expect machine.bill(ann) == 0 and machine.result(ann) == :int(3)
}

test "an argument inside 2,000,000 lists fits a quota of exactly its price" {
  set_time_limit(120s)
  var machine = Machine()
  (ann, arguments) = (machine.add_seller(160_000_063), [in_lists(2_000_000)])
  expect machine.start(ann, size_script(), arguments) fails OverQuota {
    needed: 160_000_064,
    available: 160_000_063,
  }

  machine.set_quota(ann, 160_000_064)
  machine.start(ann, size_script(), arguments)
  expect machine.bill(ann) == 160_000_064
  expect machine.run(ann, 10) == :finished and machine.result(ann) == :int(1)
  expect machine.peak(ann)?.bytes == 160_000_064 and machine.bill(ann) == 0
}

test "a value inside 1,000,000 records can be published, loaded and withdrawn" {
  set_time_limit(120s)
  var machine = Machine(), f = Function("main"), deep = Data.int(1)
  for _ in 0..1_000_000 {
    var fields = Map<Text, Data>()
    fields["a"] = deep
    deep = :record(fields)
  }

  machine.publish("deep", deep)
  expect machine.marketplace_bill() == 161_000_000

  f.give_back(f.size(f.load_shared("deep")))
  ann = machine.add_seller(161_000_064)
  machine.start(ann, Script.link(f))
  expect machine.run(ann, 10) == :finished and machine.result(ann) == :int(1)
  expect machine.peak(ann)?.bytes == 161_000_064

  machine.withdraw("deep")
  expect machine.marketplace_bill() == 0
}

// Puts the parts in a list or a record, in any order, and sometimes among many others.
fn any_holder(edit rng: Rng, take parts: List<Data>) -> Data {
  others = [Data.nil, :bool(true), :int(7), :int(Int.max_value()), :string("mug"), :list([])]
  for _ in 0..rng.below(if rng.below(16) == 0 { 30 } else { 2 }) {
    parts.push(others[rng.below(others.size)])
  }

  rng.shuffle(edit parts)
  if rng.below(2) == 0 { return :list(parts) }
  var fields = Map<Text, Data>()
  for index, part in take parts { fields["{"long name".repeat(rng.below(3))}{index}"] = part }
  :record(fields)
}

// It has that many ends, and up to 200 levels between one fork and the next.
fn any_tree(edit rng: Rng, ends: Int) -> Data {
  var branches = List<Data>(), left = if ends > 1 { ends } else { 0 }
  while left > 0 {
    share = 1 + rng.below(min(left, 1 << rng.below(7)))
    branches.push(any_tree(edit rng, share))
    left -= share
  }

  var data = any_holder(edit rng, branches)
  for _ in 0..rng.below(200) { data = any_holder(edit rng, [data]) }
  data
}

test "data with deep branches is billed exactly, or refused without a trace" (seed: u32) {
  set_time_limit(120s)
  var rng = random.new(seed)
  ends = 1 + rng.below(8)
  expect_exact(any_tree(edit rng, ends))
}

test "so is data with hundreds of them" {
  set_time_limit(120s)
  var rng = random.new(1)
  group = Data.list(List.filled_by(120, _ => any_tree(edit rng, 1)))
  var buried = group
  for _ in 0..100 { buried = any_holder(edit rng, [buried]) }
  expect_exact(:list([group, buried, buried]))
}

test "so is data of each depth up to 300" { expect_exact(in_lists(each(0..=300))) }

// The data is both an argument and a shared value, and has to come back from each as it went in.
fn expect_exact(data: Data) {
  var machine = Machine(), f = Function("main", 1)
  f.give_back(f.list([f.parameter(0), f.load_shared("data")]))
  (script, arguments, price) = (Script.link(f), [data], price_of(data))
  machine.publish("data", data)
  expect machine.marketplace_bill() == price

  ann = machine.add_seller(79 + price)
  before = copy machine
  expect machine.start(ann, script, arguments) fails OverQuota { needed: 80 + price, .. }
  expect sim.bytes_allocated(() => machine.start(ann, script, arguments) catch _ {}) == 0
  expect machine == before

  machine.set_quota(ann, 80 + 2 * price + 96)
  machine.start(ann, script, arguments)
  expect machine.bill(ann) == 80 + price
  _ = audit(machine)
  expect machine.run(ann, 10) == :finished
  expect machine.result(ann, max_depth: 10_000) == :list([data, data])
}
