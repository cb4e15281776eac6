// A record that's large enough to be cut into pages is read, copied, moved and billed like any
// other.

import metering { Data, Function, Slot, audit }
import ./common { ample }
import ./twins { Twins }

const count = 1500

// Each visits every number below the count, downward or all over.
fn any_stride() -> Int { each(count - 1, 929) }

fn run_and_audit(edit twins: Twins, who: Int, f: Function) {
  twins.start(who, [f], [])
  expect not twins.run(who, 1_000_000) and not twins.is_running(who)
  twins.compare_results(who, ample, 100)
  _ = audit(twins.fast)
}

// The fields' values are the shared tags, which the record keeps after the script drops their list.
fn filled_record(edit f: Function, stride: Int) -> Slot {
  (record, tags, i, end) = (f.record(), f.load_shared("tags"), f.int(0), f.int(count))
  again = f.here()
  f.set_field(record, f.to_string(f.remainder(f.multiply(i, f.int(stride)), end)), f.item(tags, i))
  f.add(i, f.int(1), into: i)
  f.jump_if(f.less(i, end), again)
  f.clear(tags)
  record
}

test "a script's large record gets the plain machine's answers" {
  set_time_limit(120s)
  var f = Function("main"), twins = Twins([ample])
  twins.publish("tags", :list(List.filled_by(count, number => Data.string("tag {number}"))))
  record = filled_record(edit f, any_stride())
  f.set_field(record, f.string("700"), f.list())
  answers = f.list([record, f.size(record), f.field_names(record)])
  for name in ["", "0", "77", "770!", "999", "z"] {
    f.append(answers, f.field(record, f.string(name)))
    changed = f.assign(record)
    f.set_field(changed, f.string(name), f.int(1))
    f.append(answers, changed)
  }

  if each(false, true) {
    for slot in [answers, record] { f.clear(slot) }
  }

  f.give_back(answers)
  run_and_audit(edit twins, 0, f)
  twins.publish_result("answers", 0)
  twins.compare_results(0, ample, 100)
  _ = audit(twins.fast)
}

test "a published record that grew large gets the plain machine's answers and refusals" {
  set_time_limit(120s)
  var twins = Twins([ample, ample]), load = Function("main"), names = Function("main")
  stride = any_stride()
  twins.publish("by code", :record(Map()))
  for i in 0..count {
    twins.publish_part("by code", [:string("{i * stride % count}")], :string("x".repeat(i % 50)))
  }

  names.give_back(names.load_slice("by code", [], names.int(200), names.int(1300)))
  run_and_audit(edit twins, 0, names)

  // What a refusal asks for depends on the order in which the fields are measured.
  load.give_back(load.load_shared("by code"))
  for quota in [1000, 60_000, 100_000, 150_000] {
    twins.set_quota(1, quota)
    twins.start(1, [load], [])
    expect twins.run(1, 1)
    twins.cancel(1)
  }

  // The result has the record, so this change copies it.
  twins.set_quota(1, ample)
  run_and_audit(edit twins, 1, load)
  twins.publish_part("by code", [:string(each("0!", "77"))], :nil)
  run_and_audit(edit twins, 0, load)
  twins.compare_results(1, ample, 100)
}
