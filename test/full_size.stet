// Runs hostile and busy scripts at full size, checks their bills, and prints how long each took.

import metering { Data, Function, Machine, Outcome, OverQuota, Script, Seller, Slot }
import ../tests/common { count_to, product, verify }
import ./full_size/loads
import ./full_size/loops
import ./full_size/runaways

const quota = 256 << 20

fn main() {
  runaways.run_all()
  loops.run_all()
  loads.run_all()
  for count in [5000, 50_000, 500_000] { reads_of_parts(count) }
  for count in [10_000, 500_000] { changes_of_prices(count) }
  changes_by_a_long_path()
  additions_to_a_published_record()
  fields_in_any_order()
  loads_beside_waiting_scripts()
  list_built_by_a_helper()
  list_built_in_a_field()
  adjustments_of_a_quota()
}

// If a read took time for the rest of the value, or for what the script had collected, the largest
// of these would take minutes.
fn reads_of_parts(count: Size) {
  var machine = Machine()
  fields = List.filled_by(count, number => ("product code {number}", product(number)))
  machine.publish("by code", :record(Map.of_pairs(fields)))
  machine.publish("catalog", :list(List.filled_by(count, product)))
  machine.publish("text", :string("x".repeat(100 * count)))
  machine.publish("product", product(0))

  collect("products of a list", edit machine, count, (edit f, i) => f.load_part("catalog", [i]))
  collect("products of a record", edit machine, count, (edit f, i) => {
    code = f.string("product code ")
    f.extend(code, f.to_string(i))
    f.load_part("by code", [code])
  })

  collect("products of a result", edit machine, count, (edit f, i) => f.load_part("collected", [i]))
  collect("products, among loads that are dropped", edit machine, count, (edit f, i) => {
    f.clear(f.load_part("product", []))
    f.clear(f.load_part("collected", [i]))
    f.load_part("catalog", [i])
  })

  collect("sizes", edit machine, count, (edit f, _) => f.shared_size("by code", []))
  for name in ["catalog", "by code", "text"] {
    collect("slices of \"{name}\"", edit machine, count, (edit f, i) => {
      f.load_slice(name, [], i, f.add(i, f.int(1)))
    })
  }
}

// Makes a list of that many answers, and publishes it as "collected". It runs with room to spare,
// and then with just enough, where a part has to be measured before it's loaded.
fn collect(what: Str, edit machine: Machine, count: Size, answer: fn(edit Function, Slot) -> Slot) {
  var f = Function("main")
  answers = f.list()
  count_to(edit f, f.int(count), (edit g, i) => g.append(answers, answer(edit g, i)))
  f.give_back(answers)

  (seller, script) = (machine.add_seller(1 << 40), Script.link(f))
  for room in ["ample", "exact"] {
    name = "collecting {count.with_commas()} {what}, with an {room} quota"
    machine.start(seller, script)
    finish_soon(name, "time for just what's read", edit machine, seller)
    machine.set_quota(seller, machine.peak(seller)?.bytes else panic("it ran"))
  }

  machine.publish_result("collected", seller)
  machine.discard_result(seller)
}

// If a change or a later load took time for the whole catalog, the larger would take minutes.
fn changes_of_prices(count: Size) {
  name = "a catalog of {count.with_commas()} products"
  var machine = Machine(), f = Function("main")
  catalog = Data.list(List.filled_by(count, product))
  f.load_shared("catalog")
  (script, seller) = (Script.link(f), machine.add_seller(quota))
  load = "{name}, loaded whole"

  repeat_soon("{name}, published", 5, _ => machine.publish("catalog", catalog))
  repeat_soon(load, 100_000, _ => run_again(load, edit machine, seller, script))
  repeat_soon("{name}, changed", 100_000, i => change_price(edit machine, i * 7919 % count))
  repeat_soon("{load} after that", 100_000, _ => run_again(load, edit machine, seller, script))

  // Each of these changes has to copy the list.
  var took = 0s
  for number in 0..5 {
    machine.start(seller, script)
    verify(name, "a pause", machine.run(seller, 1) == :paused)
    start = Clock.monotonic()
    change_price(edit machine, number)
    took += Clock.monotonic() - start
    finish(name, edit machine, seller)
  }

  Console.print("{name}, changed while a script has it: {(took.micros() * 200).with_commas()} ns")
  repeat_soon("{load} after that", 100_000, _ => run_again(load, edit machine, seller, script))
  change_price(edit machine, 0)
  repeat_soon("{load} after one more", 100_000, _ => run_again(load, edit machine, seller, script))
  verify(name, "the same bill", machine.marketplace_bill() == catalog.price())
}

fn change_price(edit machine: Machine, number: Int) {
  machine.publish_part("catalog", [:int(number), :string("price")], :int(999))
}

// The first change edits the last list, and the second copies them all, since a script has them.
fn changes_by_a_long_path() {
  (name, depth) = ("two changes by a path of a million steps", 1_000_000)
  var machine = Machine(), f = Function("main"), nest = Data.nil
  for _ in 0..depth { nest = :list([nest]) }
  machine.publish("nest", nest)
  f.load_shared("nest")
  (path, seller) = (List.filled(depth, Data.int(0)), machine.add_seller(quota))

  start = Clock.monotonic()
  machine.publish_part("nest", path, :string("mug"))
  machine.start(seller, Script.link(f))
  verify(name, "a pause", machine.run(seller, 1) == :paused)
  machine.publish_part("nest", path, :string("bowl"))
  verify(name, "the old value on the seller's bill", machine.bill(seller) == 48 + 80 * depth + 67)
  verify(name, "the new one on the marketplace's", machine.marketplace_bill() == 80 * depth + 68)
  finish(name, edit machine, seller)
  took = Clock.monotonic() - start
  verify(name, "no walk for each step", took < 10s)
  Console.print("{name}: {took.ms()} ms")
}

fn additions_to_a_published_record() {
  name = "adding each of 500,000 products to a record, and reading its first name"
  var machine = Machine(), f = Function("main", 1), lookup = Function("main")
  f.give_back(f.load_slice("by code", [], f.int(0), f.parameter(0)))
  lookup.give_back(lookup.load_part("by code", [lookup.string("7919")]))
  (names, seller) = (Script.link(f), machine.add_seller(quota))

  machine.publish("by code", :record(Map()))
  repeat_soon(name, 500_000, number => {
    machine.publish_part("by code", [:string("{number * 7919 % 500_000}")], product(number))
    run_again(name, edit machine, seller, names, [:int(1)])
    verify(name, "the same first name", machine.result(seller) == :list([:string("0")]))
  })

  machine.discard_result(seller)
  verify(name, "the record's price", machine.marketplace_bill() == 222_777_844)
  run_again(name, edit machine, seller, names, [:int(4)])
  verify(name, "names in order", machine.result(seller).text() == `["0", "1", "10", "100"]`)
  run_again(name, edit machine, seller, Script.link(lookup))
  verify(name, "the right product", machine.result(seller) == product(1))
}

// Each stride visits every number below the count: upward, downward, at two fronts and all over.
// Names that start alike can't be told apart by their prefixes.
fn fields_in_any_order() {
  count = 500_000
  for stride in [1, count - 1, count / 2 + 1, 309_017] {
    for beginning in ["", "product code "] {
      name = "500,000 fields named \"{beginning}n\", by strides of {stride.with_commas()}"
      fill_by_script("{name}, from a script", count, stride, beginning)
      fill_by_host("{name}, from the host", count, stride, beginning)
    }
  }
}

// Reads each field as soon as it's set, and gives back the sum of what it read.
fn fill_by_script(name: Str, count: Int, stride: Int, beginning: Str) {
  var f = Function("main"), machine = Machine()
  (record, total) = (f.record(), f.int(0))
  count_to(edit f, f.int(count), (edit g, i) => {
    number = g.remainder(g.multiply(i, g.int(stride)), g.int(count))
    code = g.string(beginning)
    g.extend(code, g.to_string(g.add(number, g.int(count))))
    g.set_field(record, code, i)
    g.add(total, g.field(record, code), into: total)
  })

  f.give_back(total)
  seller = machine.add_seller(quota)
  machine.start(seller, Script.link(f))
  finish_soon(name, "a quick addition", edit machine, seller)
  verify(name, "the right total", machine.result(seller) == :int(count * (count - 1) / 2))
}

// A script reads each field as soon as it's published.
fn fill_by_host(name: Str, count: Int, stride: Int, beginning: Str) {
  var f = Function("main", 1), machine = Machine()
  f.give_back(f.field(f.load_shared("by code"), f.parameter(0)))
  (script, seller) = (Script.link(f), machine.add_seller(quota))
  machine.publish("by code", :record(Map()))
  repeat_soon(name, count, i => {
    code = Data.string("{beginning}{i * stride % count + count}")
    machine.publish_part("by code", [code], :int(i))
    run_again(name, edit machine, seller, script, [code])
    verify(name, "the new field", machine.result(seller) == :int(i))
  })
}

// Each round leaves another script waiting with an earlier edition, or else cancels it.
fn loads_beside_waiting_scripts() {
  name = "4,000 whole loads of a catalog that's changed while scripts wait with it"
  var machine = Machine(), hold = Function("main"), f = Function("main")
  hold.load_shared("catalog")
  f.give_back(f.field(f.item(f.load_shared("catalog"), f.int(7)), f.string("price")))
  (holder, reader, seller) = (Script.link(hold), Script.link(f), machine.add_seller(quota))
  machine.publish("catalog", :list(List.filled_by(50_000, product)))

  var waiting = List<Seller>(), took = 0s
  for round in 0..20 {
    latest = machine.add_seller(quota)
    machine.start(latest, holder)
    verify(name, "a pause", machine.run(latest, 1) == :paused)
    machine.publish_part("catalog", [:int(7), :string("price")], :int(1000 + round))
    if round % 2 == 1 { machine.cancel(latest) } else { waiting.push(latest) }

    start = Clock.monotonic()
    for _ in 0..200 {
      run_again(name, edit machine, seller, reader)
      verify(name, "the new price", machine.result(seller) == :int(1000 + round))
      verify(name, "the whole catalog at the peak", machine.peak(seller)?.bytes == 17_939_135)
    }

    took += Clock.monotonic() - start
    verify(name, "no walk for each load", took < 1s)
    verify(name, "the same waiting bills", waiting.all(each => machine.bill(each) == 17_939_002))
    verify(name, "the same marketplace bill", machine.marketplace_bill() == 17_938_954)
  }

  Console.print("{name}: {took.ms()} ms")
}

fn list_built_by_a_helper() {
  name = "a list of 250,000 strings, built by a helper"
  var f = Function("main"), push = Function("push", 2), machine = Machine()
  push.append(push.parameter(0), push.parameter(1))
  push.give_back(push.parameter(0))
  list = f.list()
  count_to(
    edit f,
    f.int(250_000),
    (edit g, i) => g.call("push", [list, g.to_string(i)], into: list),
  )
  f.give_back(f.size(list))

  seller = machine.add_seller(256_000_000)
  machine.start(seller, Script.link(f, [push]))
  finish_soon(name, "no copy for each item", edit machine, seller)
  verify(name, "every item", machine.result(seller) == :int(250_000))
  verify(name, "just one list at the peak", machine.peak(seller)?.bytes == 21_389_162)
}

// This is README.md's quick way.
fn list_built_in_a_field() {
  name = "a list of 250,000 strings, built in a record's field"
  var f = Function("main"), machine = Machine()
  (record, tags, list, nothing) = (f.record(), f.string("tags"), f.list(), f.slot())
  f.set_field(record, tags, list)
  count_to(edit f, f.int(250_000), (edit g, i) => {
    g.field(record, tags, into: list)
    g.set_field(record, tags, nothing)
    g.append(list, g.to_string(i))
    g.set_field(record, tags, list)
  })

  f.give_back(f.size(f.field(record, tags)))
  seller = machine.add_seller(quota)
  machine.start(seller, Script.link(f))
  finish_soon(name, "no copy for each item", edit machine, seller)
  verify(name, "every item", machine.result(seller) == :int(250_000))
}

// The script once held more than any of these quotas.
fn adjustments_of_a_quota() {
  name = "a slice of a waiting script, and a change of its quota"
  var f = Function("main"), machine = Machine()
  f.clear(f.repeat(f.string("x"), f.int(200_000_000)))
  strings = f.list()
  count_to(edit f, f.int(1_000_000), (edit g, i) => g.append(strings, g.to_string(i)))
  f.jump(f.here())

  seller = machine.add_seller(256_000_000)
  machine.start(seller, Script.link(f))
  verify(name, "a pause", machine.run(seller, 6_000_000) == :paused)
  (bill, peak) = (machine.bill(seller), machine.peak(seller))
  repeat_soon(name, 20_000, i => {
    change = if i < 10_000 { i % 2 * 1_000_000 } else { (10_000 - i) * 1000 }
    machine.set_quota(seller, 128_000_000 + change)
    verify(name, "a pause", machine.run(seller, 1000) == :paused)
    verify(
      name,
      "the same bill and peak",
      machine.bill(seller) == bill and machine.peak(seller) == peak,
    )
  })
}

fn run_again(
  name: Str,
  edit machine: Machine,
  seller: Seller,
  script: Script,
  arguments: [Data] = [],
) {
  machine.start(seller, script, arguments)
  finish(name, edit machine, seller)
}

// Times calls that take a second or two in all, or else far longer than this waits.
fn repeat_soon<E>(name: Str, count: Int, call: fn(Int) fails E) {
  start = Clock.monotonic()
  for number in 0..count {
    call(number)
    if number % 100 == 0 {
      verify(name, "a quick call", Clock.monotonic() - start < 10s)
    }
  }

  Console.print("{name}: {nanoseconds_each(start, count).with_commas()} ns")
}

fn finish(name: Str, edit machine: Machine, seller: Seller) {
  verify(name, "a finish", machine.run(seller, 1 << 40) == Outcome.finished)
  verify(name, "an empty bill", machine.bill(seller) == 0)
}

fn finish_soon(name: Str, what: Str, edit machine: Machine, seller: Seller) {
  verify(name, "a finish", run_soon(name, what, edit machine, seller) is :finished)
  verify(name, "an empty bill", machine.bill(seller) == 0)
}

// For a script that takes a second or two at most, or else far longer than this waits.
fn run_soon(name: Str, what: Str, edit machine: Machine, seller: Seller) -> Outcome {
  start = Clock.monotonic()
  var outcome = Outcome.paused
  while outcome is :paused {
    outcome = machine.run(seller, 1000)
    verify(name, what, Clock.monotonic() - start < 10s)
  }

  Console.print("{name}: {(Clock.monotonic() - start).ms()} ms")
  outcome
}

fn nanoseconds_each(start: MonotonicTime, count: Int) -> Int {
  (Clock.monotonic() - start).micros() * 1000 / count
}
