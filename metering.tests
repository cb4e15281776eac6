fn fibonacci_script(n: Int) -> Script {
  var main = Function("main")
  main.give_back(main.call("fibonacci", [main.int(n)]))

  var f = Function("fibonacci", 1)
  number = f.parameter(0)
  recurse = f.label()
  f.jump_unless(f.less(number, f.int(2)), recurse)
  f.give_back(number)
  f.place(recurse)
  first = f.call("fibonacci", [f.subtract(number, f.int(1))])
  second = f.call("fibonacci", [f.subtract(number, f.int(2))])
  f.give_back(f.add(first, second))
  Script.link(main, [f])
}

test "a script can be run in slices, and its bill then returns to zero" {
  var machine = Machine()
  ann = machine.add_seller(10_000)
  machine.start(ann, fibonacci_script(10))
  expect machine.bill(ann) == 32 + 2 * 16
  expect machine.run(ann, 2) == :paused and machine.bill(ann) == 64 + 32 + 10 * 16
  expect machine.start(ann, fibonacci_script(1)) fails Misuse.already_running

  expect machine.run(ann, 10_000) == :finished and machine.bill(ann) == 0
  expect machine.result(ann) == :int(55)
  expect machine.run(ann, 1) fails :not_running
}

test "runaway recursion is stopped at the call that wouldn't fit" {
  var main = Function("main"), machine = Machine()
  main.call("main", [])
  ann = machine.add_seller(1000)
  machine.start(ann, Script.link(main))
  call = Location { function: "main", index: 0, operation: "call" }
  expect machine.run(ann, 1000) == :over_quota(call, OverQuota { needed: 48, available: 40 })
  expect machine.bill(ann) == 960

  machine.cancel(ann)
  expect machine.bill(ann) == 0 and not machine.is_running(ann)
}

test "a refused script carries on once its quota is raised" {
  var machine = Machine()
  ann = machine.add_seller(63)
  expect machine.start(ann, fibonacci_script(10)) fails OverQuota { needed: 64, available: 63 }
  machine.set_quota(ann, 500)
  machine.start(ann, fibonacci_script(10))
  expect machine.run(ann, 10_000) is :over_quota(_, _)
  expect machine.set_quota(ann, 100) fails OverQuota { .. }

  machine.set_quota(ann, 10_000)
  expect machine.run(ann, 10_000) == :finished and machine.result(ann) == :int(55)
}

test "a fault ends the script, and says where it was" {
  var main = Function("main"), helper = Function("helper"), machine = Machine()
  main.call("helper", [])
  helper.divide(helper.int(1), helper.int(0))
  ann = machine.add_seller(1000)
  machine.start(ann, Script.link(main, [helper]))
  divide = Location { function: "helper", index: 2, operation: "divide" }
  expect machine.run(ann, 100) == :faulted(divide, :divide_by_zero)
  expect machine.bill(ann) == 0 and not machine.is_running(ann)
}

fn echo_script() -> Script {
  var main = Function("main", 1)
  main.give_back(main.parameter(0))
  Script.link(main)
}

test "data comes back as it went in, and moves from the seller's bill to the marketplace's" (
  data: Data,
) {
  var machine = Machine()
  ann = machine.add_seller(48 + data.price())
  machine.start(ann, echo_script(), [data])
  expect machine.bill(ann) == machine.quota(ann)
  expect machine.run(ann, 1) == :finished and machine.result(ann) == data
  expect machine.bill(ann) == 0 and machine.marketplace_bill() == data.price()

  machine.discard_result(ann)
  expect machine.result(ann) fails Misuse.no_result
  expect machine.marketplace_bill() == 0 and machine.arena.cell_count() == 0
}

test "a start that's refused stores nothing, and keeps the last result" {
  var machine = Machine()
  ann = machine.add_seller(200)
  machine.start(ann, echo_script(), [:int(7)])
  expect machine.run(ann, 1) == :finished

  listing = Data.record(Map.of_pairs([("title", :string("mug"))]))
  needed = 48 + 96 + 69 + 67
  expect machine.start(ann, echo_script(), [listing]) fails OverQuota {
    needed: needed,
    available: 200,
  }

  expect machine.start(ann, echo_script()) fails Misuse.wrong_argument_count
  expect machine.result(ann) == :int(7) and machine.arena.cell_count() == 0
}

test "a copy of a result keeps to its limits" {
  var machine = Machine()
  ann = machine.add_seller(1000)
  nested = Data.list([:list([:int(1)])])
  machine.start(ann, echo_script(), [nested])
  expect machine.run(ann, 1) == :finished
  expect machine.result(ann, max_bytes: 160, max_depth: 2) == nested
  expect machine.result(ann, max_bytes: 159) fails CopyError.too_large(159)
  expect machine.result(ann, max_depth: 1) fails CopyError.too_deep(1)
}

test "the report blames what was held at the peak, and outlasts the script" {
  var main = Function("main"), banner = Function("banner"), machine = Machine()
  early = main.string("gone before the peak")
  main.clear(early)
  main.clear(main.call("banner", []))
  main.string("made after the peak")
  banner.give_back(banner.repeat(banner.string("=-"), banner.int(1000)))

  ann = machine.add_seller(10_000)
  expect machine.peak(ann) is none
  machine.start(ann, Script.link(main, [banner]))
  expect machine.run(ann, 100) == :finished
  expect machine.peak(ann)?.text() == """
    peak of 2,290 bytes, reached at banner[2] repeat
             2,064  banner[2] repeat
                80  main[2] call
                80  main start
                66  banner[0] string
    """
}
