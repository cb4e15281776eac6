// When a value grows in place, and when it has to be copied.

import metering { Function, Machine, OverQuota, Script }

test "a runaway list fills its whole quota, and is stopped at the next item" {
  var f = Function("main"), machine = Machine()
  list = f.list()
  item = f.string("mug")
  again = f.here()
  f.append(list, item)
  f.jump(again)

  ann = machine.add_seller(64 + 67 + 64 + 16 * 10_000)
  machine.start(ann, Script.link(f))
  expect machine.run(ann, 100_000) is :over_quota(_, OverQuota { needed: 16, available: 0 })
  expect machine.peak(ann)?.blame[0].location.text() == "main[2] append"
  expect machine.peak(ann)?.blame[0].bytes == 64 + 16 * 10_000
}

test "a list or a record that's put inside itself holds its old value, and is freed" {
  var f = Function("main"), machine = Machine()
  (list, record) = (f.list(), f.record())
  f.append(list, list)
  f.extend(list, list)
  f.set_field(record, f.string("me"), record)
  f.append(list, record)
  f.give_back(list)

  ann = machine.add_seller(1000)
  machine.start(ann, Script.link(f))
  expect machine.run(ann, 100) == :finished
  expect machine.result(ann)
    == :list([:list([]), :list([]), :record(Map.of_pairs([("me", :record(Map()))]))])
}

test "a shared value is copied even if its maker is the last to hold it" {
  var maker = Function("main"), grower = Function("main"), machine = Machine()
  maker.give_back(maker.string("mug"))
  title = grower.load_shared("title")
  grower.extend(title, grower.string("s"))

  ann = machine.add_seller(1000)
  machine.start(ann, Script.link(maker))
  expect machine.run(ann, 100) == :finished
  machine.publish_result("title", ann)
  machine.start(ann, Script.link(grower))
  expect machine.run(ann, 1) == :paused
  machine.withdraw("title")
  expect machine.run(ann, 100) == :finished and machine.peak(ann)?.bytes == 64 + 67 + 65 + 68
}

test "a string that's appended 70,000 times is billed until its last reference goes" {
  set_time_limit(120s)
  var f = Function("main"), machine = Machine()
  (list, item, end) = (f.list(), f.string("mug"), f.int(70_000))
  again = f.here()
  f.append(list, item)
  f.jump_if(f.less(f.size(list), end), again)
  f.clear(list)
  f.clear(item)

  ann = machine.add_seller(2_000_000)
  machine.start(ann, Script.link(f))
  frame = machine.bill(ann)
  expect machine.run(ann, 3 + 4 * 70_000 + 1) == :paused and machine.bill(ann) == frame + 67
  expect machine.run(ann, 1) == :paused and machine.bill(ann) == frame
}
