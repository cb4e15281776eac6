// Scripts that grow until their quota stops them.

import metering { Function, OverQuota, Script, Slot }
import ./workload { Workload, full_quota }

pub fn run_all() {
  runaway("a list that grows forever", "append", (edit f, list) => f.append(list, f.string("mug")))
  runaway("a list that nests forever", "list", (edit f, list) => f.list([list], into: list))

  // It doubles in place, so the last append sets the peak and takes the blame.
  runaway("a list that doubles forever", "append", (edit f, list) => {
    f.append(list, f.int(0))
    f.extend(list, list)
  })

  runaway("a list that's copied and doubled forever", "extend", (edit f, list) => {
    f.append(list, f.int(0))
    other = f.assign(list)
    f.extend(list, other)
    f.clear(other)
  })

  runaway("endless recursion", "call", (edit f, _) => f.call("main", []))
  runaway_record()
}

// Repeats `body` on a list until the quota stops it, and then frees it all.
fn runaway(name: Str, culprit: Str, body: fn(edit Function, Slot)) {
  var f = Function("main"), work = Workload(name, limit: none)
  list = f.list()
  again = f.here()
  body(edit f, list)
  f.jump(again)

  work.machine.start(work.seller, Script.link(f))
  work.time((edit w) => {
    outcome = w.machine.run(w.seller, 1 << 40)
    w.verify("a refusal", outcome is :over_quota(_, _))
    w.cancel()
  })

  peak = work.peak()
  is_blamed = peak.blame.first_items(2).any(part => part.location.operation == culprit)
  work.verify("a peak near the quota", full_quota / 2 <= peak.bytes <= full_quota)
  work.verify("{culprit} to be blamed", is_blamed)
  work.phase = "stopped at {peak.bytes.with_commas()} bytes and freed"
  work.report()
}

// A new field mustn't move every later one.
fn runaway_record() {
  var work = Workload("a record that grows forever", limit: 10s, quota: 256_000_000)
  var f = Function("main")
  (record, i, one) = (f.record(), f.int(0), f.int(1))
  again = f.here()
  f.set_field(record, f.to_string(i), i)
  f.add(i, one, into: i)
  f.jump(again)

  outcome = work.time_until_stopped(Script.link(f))
  work.verify("a refusal", outcome is :over_quota(_, OverQuota { needed: 32, available: 13 }))
  work.verify("2,496,222 fields on the bill", work.bill() == 255_999_987)
  work.cancel()
}
