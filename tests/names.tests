// A report repeats a function's name in each of its parts, so names are limited.

import metering { Function, LinkError, Machine, Script }
import sim
import ./helpers { failure_of }

fn string_maker(name: Str, count: Int) -> Function {
  var f = Function(name)
  for _ in 0..count { f.string("") }
  f
}

test "a name of 255 bytes is whole in each part of a report" {
  var machine = Machine()
  (name, ann) = ("n".repeat(255), machine.add_seller(1_000_000))
  machine.start(ann, Script.link(string_maker(name, 10_000)))
  expect machine.run(ann, 20_000) == :finished
  peak = try machine.peak(ann)
  expect peak.bytes == 800_032 and peak.blame.size == 10_001
  expect peak.blame.all(part => part.location.function == name)
}

test "a longer name doesn't link" {
  name = each("n".repeat(256), "n".repeat(100_000), "é".repeat(128))
  expect failure_of(() => Script.link(string_maker(name, 10_000))) == :name_too_long(name)
  expect "{LinkError.name_too_long(name)}" == "a function's name is longer than 255 bytes"
}

test "the first name that's too long is reported, ahead of any other error" {
  (a, b) = ("a".repeat(300), "b".repeat(256))
  var main = Function("main")
  main.call("missing", [])
  expect failure_of(() => Script.link(main, [Function(a), Function(b)])) == :name_too_long(a)
  expect failure_of(() => Script.link(main, [main, Function(b)])) == :name_too_long(b)
  expect failure_of(() => Script.link(Function(b), [Function(a)])) == :name_too_long(b)
}

test "a call of a long name finds no function" {
  var main = Function("main")
  main.call("n".repeat(256), [])
  expect failure_of(() => Script.link(main)) == :unknown_function("n".repeat(256))
}

test "a field's name and a published value's have no limit" {
  var f = Function("main"), machine = Machine()
  (name, ann) = ("n".repeat(1000), machine.add_seller(10_000))
  machine.publish(name, :record(Map.of_pairs([(name, :int(7))])))
  f.give_back(f.field(f.load_shared(name), f.string(name)))
  machine.start(ann, Script.link(f))
  expect machine.run(ann, 10) == :finished and machine.result(ann) == :int(7)
}

test "a report's size is in proportion to its peak, for any names that link" {
  sizes = [1, 255, 256, 100_000]
  var main = string_maker("m".repeat(each(sizes)), each(0, 200)), machine = Machine()

  // The cheapest part is a call of a function with one slot, which holds the next call's result.
  size = each(sizes)
  names = List.filled_by(each(1, 200), number => "{number}".pad_end(size))
  main.call(names[0], [])
  var helpers = names.map(name => Function(name))
  for number in 1..names.size { helpers[number - 1].call(names[number], []) }
  script = Script.link(main, helpers) catch :name_too_long(_) { return }

  ann = machine.add_seller(1_000_000)
  machine.start(ann, script)
  expect machine.run(ann, 1000) == :finished
  var bytes = 0
  allocated = sim.bytes_allocated(() => bytes = machine.peak(ann)?.bytes else 0)
  expect 0 < allocated <= 20 * bytes
}
