// Reading parts of shared values. If a read took time for the rest of the value, or for what the
// script had collected, the largest of these would take minutes.

import metering { Function, Script, Slot }
import /tests/common { catalog, count_to, product }
import ./workload { Workload }

pub fn run_all() {
  for count in [5000, 50_000, 500_000] { reads(count) }
}

fn reads(count: Size) {
  var work = Workload("{count.with_commas()} reads", limit: 10s)
  fields = List.filled_by(count, number => ("product code {number}", product(number)))
  work.machine.publish("by code", :record(Map.of_pairs(fields)))
  work.machine.publish("catalog", catalog(count))
  work.machine.publish("text", :string("x".repeat(100 * count)))
  work.machine.publish("product", product(0))

  collect("products of a list", edit work, count, (edit f, i) => f.load_part("catalog", [i]))
  collect("products of a record", edit work, count, (edit f, i) => {
    code = f.string("product code ")
    f.extend(code, f.to_string(i))
    f.load_part("by code", [code])
  })

  collect("products of a result", edit work, count, (edit f, i) => f.load_part("collected", [i]))
  collect("products, among loads that are dropped", edit work, count, (edit f, i) => {
    f.clear(f.load_part("product", []))
    f.clear(f.load_part("collected", [i]))
    f.load_part("catalog", [i])
  })

  collect("sizes", edit work, count, (edit f, _) => f.shared_size("by code", []))
  for name in ["catalog", "by code", "text"] {
    collect("slices of \"{name}\"", edit work, count, (edit f, i) => {
      f.load_slice(name, [], i, f.add(i, f.int(1)))
    })
  }
}

// Makes a list of that many answers, and publishes it as "collected". It runs with room to spare,
// and then with just enough, where a part has to be measured before it's loaded.
fn collect(what: Str, edit work: Workload, count: Size, answer: fn(edit Function, Slot) -> Slot) {
  var f = Function("main")
  answers = f.list()
  count_to(edit f, f.int(count), (edit g, i) => g.append(answers, answer(edit g, i)))
  f.give_back(answers)
  script = Script.link(f)

  work.phase = "collecting {what}, with an ample quota"
  work.machine.set_quota(work.seller, 1 << 40)
  work.time_script(script)

  work.phase = "collecting {what}, with an exact quota"
  work.machine.set_quota(work.seller, work.peak().bytes)
  work.time_script(script)

  work.machine.publish_result("collected", work.seller)
  work.machine.discard_result(work.seller)
}
