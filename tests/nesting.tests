// `start` and `publish` take the host's data however it's nested.

import metering { Data, Function, Machine, OverQuota, Script }

fn in_lists(depth: Int) -> Data {
  var data = Data.int(1)
  for _ in 0..depth { data = :list([data]) }
  data
}

fn size_script() -> Script {
  var f = Function("main", 1)
  f.give_back(f.size(f.parameter(0)))
  Script.link(f)
}

test "an argument inside 2,000,000 lists is refused at its whole price" {
  set_time_limit(120s)
  var machine = Machine()
  ann = machine.add_seller(1000)
  machine.start(ann, size_script(), [:string("mug")])
  expect machine.run(ann, 10) == :finished

  expect machine.start(ann, size_script(), [in_lists(2_000_000)]) fails OverQuota {
    needed: 160_000_064,
    available: 1000,
  }

  expect machine.bill(ann) == 0 and machine.result(ann) == :int(3)
}

test "an argument inside 2,000,000 lists fits a quota of exactly its price" {
  set_time_limit(120s)
  var machine = Machine()
  (ann, arguments) = (machine.add_seller(160_000_063), [in_lists(2_000_000)])
  expect machine.start(ann, size_script(), arguments) fails OverQuota {
    needed: 160_000_064,
    available: 160_000_063,
  }

  machine.set_quota(ann, 160_000_064)
  machine.start(ann, size_script(), arguments)
  expect machine.bill(ann) == 160_000_064
  expect machine.run(ann, 10) == :finished and machine.result(ann) == :int(1)
  expect machine.peak(ann)?.bytes == 160_000_064 and machine.bill(ann) == 0
}

test "a value inside 1,000,000 records can be published, loaded and withdrawn" {
  set_time_limit(120s)
  var machine = Machine(), f = Function("main"), deep = Data.int(1)
  for _ in 0..1_000_000 {
    var fields = Map<Text, Data>()
    fields["a"] = deep
    deep = :record(fields)
  }

  machine.publish("deep", deep)
  expect machine.marketplace_bill() == 161_000_000

  f.give_back(f.size(f.load_shared("deep")))
  ann = machine.add_seller(161_000_064)
  machine.start(ann, Script.link(f))
  expect machine.run(ann, 10) == :finished and machine.result(ann) == :int(1)
  expect machine.peak(ann)?.bytes == 161_000_064

  machine.withdraw("deep")
  expect machine.marketplace_bill() == 0
}
