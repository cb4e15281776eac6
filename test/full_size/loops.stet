// The time that one pass of a short loop takes.

import metering { Function, Script, Slot }
import /tests/common { count_to, product }
import ./workload { Workload }

const passes = 5_000_000

pub fn run_all() {
  busy("arithmetic", (edit f, i) => f.remainder(f.multiply(i, i), f.int(7)))
  busy("a string made and freed", (edit f, i) => f.to_string(i))
  busy("a call", (edit f, i) => f.call("identity", [i]))
  busy("a small shared value loaded and dropped", (edit f, _) => f.clear(f.load_shared("product")))
}

fn busy(name: Str, body: fn(edit Function, Slot)) {
  var work = Workload(name, limit: none, quota: 2000)
  var f = Function("main"), identity = Function("identity", 1)
  identity.give_back(identity.parameter(0))
  count_to(edit f, f.int(passes), body)

  work.machine.publish("product", product(0))
  work.machine.start(work.seller, Script.link(f, [identity]))
  work.time((edit w) => w.finish(w.seller))
  work.report(passes)
}
