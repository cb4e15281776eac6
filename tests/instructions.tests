// What each instruction computes and costs, as a user of the package sees it.

import metering { Data, Fault, Function, Machine, Outcome, Script, Slot }

data Stopped { outcome: Outcome }

// Returns the value of the slot that `build` returns, under a quota of 10,000 bytes.
fn evaluate(build: fn(edit Function) -> Slot) -> Data {
  var main = Function("main"), machine = Machine()
  main.give_back(build(edit main))
  ann = machine.add_seller(10_000)
  machine.start(ann, Script.link(main))
  outcome = machine.run(ann, 10_000)
  if outcome is not :finished { fail Stopped { outcome } }
  machine.result(ann)
}

fn script_fault(build: fn(edit Function) -> Slot) -> Fault? {
  _ = evaluate(build) catch Stopped { outcome: :faulted(_, fault) } { return fault }
  none
}

test "each arithmetic method gives its own answer" {
  expect evaluate((edit f) => {
    (a, b) = (f.int(-7), f.int(2))
    f.list([f.add(a, b), f.subtract(a, b), f.multiply(a, b), f.divide(a, b), f.remainder(a, b)])
  }) == :list([:int(-5), :int(-9), :int(-14), :int(-3), :int(-1)])
}

test "strings are joined, repeated, sliced and compared" {
  expect evaluate((edit f) => {
    title = f.string("café ")
    f.extend(title, f.to_string(f.int(-12)))
    word = f.slice(title, f.int(0), f.int(5))
    f.list([
      title,
      f.repeat(word, f.int(2)),
      f.size(word),
      f.equal(word, f.string("café")),
      f.less(title, word),
      f.equal(word, f.list()),
    ])
  })
    == :list([
      :string("café -12"),
      :string("cafécafé"),
      :int(5),
      :bool(true),
      :bool(false),
      :bool(false),
    ])
}

test "any number can be written in decimal" (number: Int) {
  expect evaluate((edit f) => f.to_string(f.int(number))) == :string("{number}")
}

test "appending to a list leaves its other references as they were" {
  expect evaluate((edit f) => {
    first = f.list([f.int(1)])
    second = f.assign(first)
    f.append(second, f.bool(true))
    f.extend(second, first)
    f.list([first, second, f.item(second, f.int(1))])
  }) == :list([:list([:int(1)]), :list([:int(1), :bool(true), :int(1)]), :bool(true)])
}

test "a record's fields are added, replaced, read and listed" {
  fields = Map<Text, Data>.of_pairs([("price", :int(4)), ("stock", :int(2)), ("title", :int(1))])
  expect evaluate((edit f) => {
    listing = f.record()
    for index, name in ["title", "stock", "price"] {
      f.set_field(listing, f.string(name), f.int(index + 1))
    }

    earlier = f.assign(listing)
    price = f.string("price")
    f.set_field(listing, price, f.int(4))
    f.list([
      listing,
      f.field(earlier, price),
      f.field(listing, f.string("tax")),
      f.size(listing),
      f.field_names(listing),
    ])
  })
    == :list([
      :record(fields),
      :int(3),
      :nil,
      :int(3),
      :list([:string("price"), :string("stock"), :string("title")]),
    ])
}

test "an item can replace the only reference to its list" {
  expect evaluate((edit f) => {
    nest = f.string("mug")
    f.list([nest], into: nest)
    f.item(nest, f.int(0), into: nest)
  }) == :string("mug")
}

test "an oversized repeat is refused before it allocates" {
  count = each(10_000, 1 << 40, 1 << 60, Int.max_value())
  expect evaluate((edit f) => f.repeat(f.string("ab"), f.int(count))) fails Stopped {
    outcome: :over_quota(_, _),
  }

  expect evaluate((edit f) => f.repeat(f.list([f.int(0)]), f.int(count))) fails Stopped {
    outcome: :over_quota(_, _),
  }

  expect evaluate((edit f) => f.repeat(f.list(), f.int(count))) == :list([])
}

test "a bad operand is a fault" {
  expect script_fault((edit f) => f.repeat(f.string("a"), f.int(-1))) == :out_of_range
  expect script_fault((edit f) => f.item(f.list([f.int(1)]), f.int(each(-1, 1)))) == :out_of_range
  expect script_fault((edit f) => f.slice(f.string("ab"), f.int(2), f.int(1))) == :out_of_range
  expect script_fault((edit f) => f.slice(f.string("é"), f.int(0), f.int(1))) == :splits_character
  expect script_fault((edit f) => f.slice(f.string("é"), f.int(1), f.int(2))) == :splits_character
  expect script_fault((edit f) => f.equal(f.list(), f.list())) == :wrong_type
  expect script_fault((edit f) => f.field(f.record(), f.int(1))) == :wrong_type
  expect script_fault((edit f) => f.size(f.int(each(1, 1 << 62)))) == :wrong_type
}

test "a return frees and clears every slot of a large frame" {
  var main = Function("main"), helper = Function("helper"), machine = Machine()
  slots = List.filled_by(70, _ => helper.slot())
  written = slots[each(0, 15, 16, 47, 48, 63, 64, 69)]
  found = helper.assign(written)
  helper.string("mug", into: written)
  helper.give_back(found)
  main.call("helper", [])
  main.give_back(main.call("helper", []))

  ann = machine.add_seller(10_000)
  machine.start(ann, Script.link(main, [helper]))
  expect machine.run(ann, 4) == :paused and machine.bill(ann) == 32 + 2 * 16
  expect machine.run(ann, 100) == :finished and machine.result(ann) == :nil
}
