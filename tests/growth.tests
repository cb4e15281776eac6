// When a value grows in place, and when it has to be copied.

import metering { Data, Function, Machine, OverQuota, Script, audit }
import ./common { ample }
import ./helpers { finish, in_main, start }

test "a runaway list fills its whole quota, and is stopped at the next item" {
  var f = Function("main"), machine = Machine()
  list = f.list()
  item = f.string("mug")
  again = f.here()
  f.append(list, item)
  f.jump(again)

  ann = machine.add_seller(64 + 67 + 64 + 16 * 10_000)
  machine.start(ann, Script.link(f))
  expect machine.run(ann, 100_000) is :over_quota(_, OverQuota { needed: 16, available: 0 })
  expect machine.peak(ann)?.blame[0].location.text() == "main[2] append"
  expect machine.peak(ann)?.blame[0].bytes == 64 + 16 * 10_000
}

test "a list or a record that's put inside itself holds its old value, and is freed" {
  var f = Function("main"), machine = Machine()
  (list, record) = (f.list(), f.record())
  f.append(list, list)
  f.extend(list, list)
  f.set_field(record, f.string("me"), record)
  f.append(list, record)
  f.give_back(list)

  ann = machine.add_seller(1000)
  machine.start(ann, Script.link(f))
  expect machine.run(ann, 100) == :finished
  expect machine.result(ann)
    == :list([:list([]), :list([]), :record(Map.of_pairs([("me", :record(Map()))]))])
}

test "a string that's extended by itself needs room just for what it adds" {
  var f = Function("main"), machine = Machine()
  text = f.repeat(f.string("x"), f.int(1000))
  f.extend(text, text)

  ann = machine.add_seller(2208)
  machine.start(ann, Script.link(f))
  refusal = OverQuota { needed: 1000, available: 999 }
  expect machine.run(ann, 100) == :over_quota(in_main(3, "extend"), refusal)
  machine.set_quota(ann, 2209)
  expect finish(edit machine, ann) == (:nil, 2209)
}

test "so does a list, but one that's put inside itself needs room for both" {
  var machine = Machine()
  (items, is_extended): (List<Data>, Bool) = ([:int(1), :int(2), :int(3)], each(true, false))
  (added, peak) = if is_extended { (items, 208) } else { (List.filled(1, Data.list(items)), 288) }
  ann = start(edit machine, peak - 1, [:list(items)], (edit f, given) => {
    if is_extended { f.extend(given[0], given[0]) } else { f.append(given[0], given[0]) }
    given[0]
  })

  expect machine.run(ann, 100) is :over_quota(_, _)
  machine.set_quota(ann, peak)
  expect finish(edit machine, ann) == (:list(items + added), peak)
}

// The sizes are on both sides of each class's room, and of the small size.
test "doubling a value of any size adds just its contents to the peak, unless another slot has it" {
  set_time_limit(120s)
  (size, is_list, is_kept) = (
    each(0, 1, 2, 3, 4, 5, 8, 9, 16, 17, 33, 64, 65, 128, 129, 300),
    each(false, true),
    each(false, true),
  )
  items = List.filled_by(size, i => [Data.int(i), :string("tag {i}"), :int((1 << 62) + i)][i % 3])
  text = List.filled_by(size, i => "{i % 10}").join("")
  (value, doubled): (Data, Data) = if is_list {
    (:list(items), :list(items + items))
  } else {
    (:string(text), :string(text + text))
  }

  var machine = Machine()
  ann = start(edit machine, ample, [value, :nil], (edit f, given) => {
    f.assign(given[if is_kept { 0 } else { 1 }], into: given[1])
    f.extend(given[0], given[0])
    given[0]
  })

  (before, added) = (machine.bill(ann), if is_list { 16 * size } else { size })
  expect machine.run(ann, 2) == :paused
  _ = audit(machine)
  expect finish(edit machine, ann)
    == (doubled, before + if is_kept { 64 + 2 * added } else { added })
}

fn tagged(tags: [Int]) -> Data {
  :record(Map.of_pairs([("tags", :list(tags.map(tag => Data.int(tag))))]))
}

test "appending to a record's list copies it, unless it's taken out of its field first" {
  var machine = Machine()
  (is_taken_out, peak) = each((false, 584), (true, 472))
  arguments: List<Data> = [tagged([1, 2, 3]), :string("tags"), :int(4)]
  ann = start(edit machine, 10_000, arguments, (edit f, given) => {
    (record, name) = (given[0], given[1])
    (list, nothing) = (f.field(record, name), f.slot())
    if is_taken_out { f.set_field(record, name, nothing) }
    f.append(list, given[2])
    f.set_field(record, name, list)
    record
  })

  expect finish(edit machine, ann) == (tagged([1, 2, 3, 4]), peak)
}

test "a shared value is copied even if its maker is the last to hold it" {
  var maker = Function("main"), grower = Function("main"), machine = Machine()
  maker.give_back(maker.string("mug"))
  title = grower.load_shared("title")
  grower.extend(title, grower.string("s"))

  ann = machine.add_seller(1000)
  machine.start(ann, Script.link(maker))
  expect machine.run(ann, 100) == :finished
  machine.publish_result("title", ann)
  machine.start(ann, Script.link(grower))
  expect machine.run(ann, 1) == :paused
  machine.withdraw("title")
  expect machine.run(ann, 100) == :finished and machine.peak(ann)?.bytes == 64 + 67 + 65 + 68
}

test "a string that's appended 70,000 times is billed until its last reference goes" {
  set_time_limit(120s)
  var f = Function("main"), machine = Machine()
  (list, item, end) = (f.list(), f.string("mug"), f.int(70_000))
  again = f.here()
  f.append(list, item)
  f.jump_if(f.less(f.size(list), end), again)
  f.clear(list)
  f.clear(item)

  ann = machine.add_seller(2_000_000)
  machine.start(ann, Script.link(f))
  frame = machine.bill(ann)
  expect machine.run(ann, 3 + 4 * 70_000 + 1) == :paused and machine.bill(ann) == frame + 67
  expect machine.run(ann, 1) == :paused and machine.bill(ann) == frame
}
