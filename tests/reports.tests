// Which instructions a report blames.

import metering { Data, Machine }
import ./helpers { blame, finish, in_main, start }

test "a peak that's reached twice is reported the first time" {
  var machine = Machine()
  ann = start(edit machine, 10_000, [], (edit f, _) => {
    slot = f.string("mug")
    f.clear(slot)
    f.string("cup", into: slot)
  })

  expect finish(edit machine, ann) == (:string("cup"), 115)
  expect machine.peak(ann)?.reached_at == in_main(0, "string")
  expect blame(machine, ann) == ["67 main[0] string", "48 main start"]
}

test "a record is blamed on the instruction that last set one of its fields" {
  var machine = Machine()
  record = Data.record(Map.of_pairs([("price", :int(1))]))
  ann = start(edit machine, 10_000, [record, :string("price"), :int(2)], (edit f, given) => {
    f.set_field(given[0], given[1], given[2])
    f.string("mug")
  })

  expect finish(edit machine, ann) == (:string("mug"), 397)
  expect blame(machine, ann) == ["234 main start", "96 main[0] set_field", "67 main[1] string"]
}
