import sim
import tasks
import ./heap { list_kind }

fn panics(call: concurrent fn()) -> Bool {
  sim.allow_panics(1)
  tasks.isolated(f: call) catch _ { return true }
  false
}

test "an account is appraised from its values, and only if their counts are right" {
  var account = Account()
  text = "mug".repeat(each(1, 100))
  mug = Value.of_cell(account.heap.new_string(0, text), :own)
  account.heap.free(account.heap.new_string(0, "gone"))
  list = account.heap.new_items(0, list_kind, each(2, 100))
  for item in [mug, Value.of_cell(account.heap.new_number(1 << 62), :own)] {
    account.heap.push(list, item)
  }

  expect account.appraise(Store(), references_in_slots: 1) == 64 + text.size + 64 + 2 * 16
  wrong = each(0, 2)
  expect panics(() => _ = account.appraise(Store(), references_in_slots: wrong))
}
