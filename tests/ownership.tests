// A slot or a label is accepted only where the same calls made it.

import metering { Data, Function, Label, Machine, Script, Slot }
import runtime
import sim
import tasks

// Whether a copy of the function can make that call. Any other panic fails the test.
fn accepts(function: Function, call: concurrent fn(edit Function)) -> Bool {
  sim.allow_panics(1000)
  tasks.isolated(() => {
    var f = copy function
    call(edit f)
  }) catch _ {
    expect runtime.last_stop() is some(stop) and stop.message.contains("another function's")
    return false
  }

  true
}

fn result_of(function: Function) -> Data {
  var machine = Machine()
  ann = machine.add_seller(1000)
  machine.start(ann, Script.link(function))
  expect machine.run(ann, 100) == :finished
  machine.result(ann)
}

test "a slot or a label of another function with the same name panics" {
  var first = Function("main"), second = Function("main")
  (hundred, seven) = (first.int(100), second.int(7))
  expect accepts(second, (edit f) => f.give_back(seven))
  expect not accepts(second, (edit f) => f.give_back(hundred))
  expect not accepts(second, (edit f) => f.int(1, into: hundred))

  (theirs, ours) = (first.here(), second.here())
  expect accepts(second, (edit f) => f.jump(ours))
  expect not accepts(second, (edit f) => f.jump(theirs))
}

test "a copy of a function accepts the slots from before it was copied" {
  var original = Function("main")
  hundred = original.int(100)
  var twin = copy original
  original.int(1)
  twin.int(2)
  original.give_back(hundred)
  twin.give_back(hundred)
  expect result_of(original) == :int(100) and result_of(twin) == :int(100)
}
