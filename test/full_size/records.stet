// Filling a large record, from a script or from the host. A new field mustn't move every later one.

import metering { Data, Function, Script }
import /tests/common { count_to, product }
import ./workload { Workload }

const count = 500_000

pub fn run_all() {
  published_products()

  // Each stride visits every number below the count: upward, downward, at two fronts and all over.
  // Names that start alike can't be told apart by their prefixes.
  for stride in [1, count - 1, count / 2 + 1, 309_017] {
    for beginning in ["", "product code "] {
      name = "500,000 fields named \"{beginning}n\", by strides of {stride.with_commas()}"
      fill_by_script("{name}, from a script", stride, beginning)
      fill_by_host("{name}, from the host", stride, beginning)
    }
  }
}

fn published_products() {
  name = "adding each of 500,000 products to a record, and reading its first name"
  var f = Function("main", 1), lookup = Function("main"), work = Workload(name, limit: 10s)
  f.give_back(f.load_slice("by code", [], f.int(0), f.parameter(0)))
  lookup.give_back(lookup.load_part("by code", [lookup.string("7919")]))
  names = Script.link(f)

  work.machine.publish("by code", :record(Map()))
  work.time_each(count, (edit w, number) => {
    w.machine.publish_part("by code", [:string("{number * 7919 % count}")], product(number))
    w.run(names, [:int(1)])
    w.verify("the same first name", w.result() == :list([:string("0")]))
  })

  work.machine.discard_result(work.seller)
  work.verify("the record's price", work.machine.marketplace_bill() == 222_777_844)
  work.run(names, [:int(4)])
  work.verify("names in order", work.result().text() == `["0", "1", "10", "100"]`)
  work.run(Script.link(lookup))
  work.verify("the right product", work.result() == product(1))
}

// Reads each field as soon as it's set, and gives back the sum of what it read.
fn fill_by_script(name: Str, stride: Int, beginning: Str) {
  var f = Function("main"), work = Workload(name, limit: 10s)
  (record, total) = (f.record(), f.int(0))
  count_to(edit f, f.int(count), (edit g, i) => {
    number = g.remainder(g.multiply(i, g.int(stride)), g.int(count))
    code = g.string(beginning)
    g.extend(code, g.to_string(g.add(number, g.int(count))))
    g.set_field(record, code, i)
    g.add(total, g.field(record, code), into: total)
  })

  f.give_back(total)
  work.time_script(Script.link(f))
  work.verify("the right total", work.result() == :int(count * (count - 1) / 2))
}

// A script reads each field as soon as it's published.
fn fill_by_host(name: Str, stride: Int, beginning: Str) {
  var f = Function("main", 1), work = Workload(name, limit: 10s)
  f.give_back(f.field(f.load_shared("by code"), f.parameter(0)))
  script = Script.link(f)

  work.machine.publish("by code", :record(Map()))
  work.time_each(count, (edit w, i) => {
    code = Data.string("{beginning}{i * stride % count + count}")
    w.machine.publish_part("by code", [code], :int(i))
    w.run(script, [code])
    w.verify("the new field", w.result() == :int(i))
  })
}
