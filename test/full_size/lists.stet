// Building a long list in a helper or in a field. It mustn't be copied for each item.

import metering { Function, Script }
import /tests/common { count_to, push }
import ./workload { Workload }

const count = 250_000

pub fn run_all() {
  built_by_a_helper()
  built_in_a_field()
}

fn built_by_a_helper() {
  name = "a list of 250,000 strings, built by a helper"
  var f = Function("main"), work = Workload(name, limit: 10s, quota: 256_000_000)
  list = f.list()
  count_to(edit f, f.int(count), (edit g, i) => g.call("push", [list, g.to_string(i)], into: list))
  f.give_back(f.size(list))

  work.time_script(Script.link(f, [push()]))
  work.verify("every item", work.result() == :int(count))
  work.verify("just one list at the peak", work.peak().bytes == 21_389_162)
}

// This is README.md's quick way.
fn built_in_a_field() {
  var work = Workload("a list of 250,000 strings, built in a record's field", limit: 10s)
  var f = Function("main")
  (record, tags, list, nothing) = (f.record(), f.string("tags"), f.list(), f.slot())
  f.set_field(record, tags, list)
  count_to(edit f, f.int(count), (edit g, i) => {
    g.field(record, tags, into: list)
    g.set_field(record, tags, nothing)
    g.append(list, g.to_string(i))
    g.set_field(record, tags, list)
  })

  f.give_back(f.size(f.field(record, tags)))
  work.time_script(Script.link(f))
  work.verify("every item", work.result() == :int(count))
}
