// Adjusting the quota of a large script that's waiting. Its values mustn't be copied each time.

import metering { Function, Script }
import /tests/common { count_to }
import ./workload { Workload }

// The script once held more than any of these quotas.
pub fn run_all() {
  name = "a slice of a waiting script, and a change of its quota"
  var f = Function("main"), work = Workload(name, limit: 10s, quota: 256_000_000)
  f.clear(f.repeat(f.string("x"), f.int(200_000_000)))
  strings = f.list()
  count_to(edit f, f.int(1_000_000), (edit g, i) => g.append(strings, g.to_string(i)))
  f.jump(f.here())

  work.machine.start(work.seller, Script.link(f))
  work.pause_after(work.seller, 6_000_000)
  (bill, peak) = (work.bill(), work.peak())
  work.time_each(20_000, (edit w, i) => {
    change = if i < 10_000 { i % 2 * 1_000_000 } else { (10_000 - i) * 1000 }
    w.machine.set_quota(w.seller, 128_000_000 + change)
    w.pause_after(w.seller, 1000)
    w.verify("the same bill and peak", w.bill() == bill and w.peak() == peak)
  })
}
