// Reads inside a shared value that the script needn't reach or pay for.

part of operations

// Returns the part of a shared value that a path of slots leads to. The reference isn't counted, so
// a script mustn't keep it without loading it.
pub fn follow(account: Account, store: Store, whole: Value, frame: [Value], path: [Local]) -> Value
    fails Fault {
  var part = whole
  for slot in path { part = step_into(account, store, part, frame[slot]) }
  part
}

inline fn step_into(account: Account, store: Store, parent: Value, step: Value) -> Value
    fails Fault {
  if has_kind(account, store, parent, record_kind) {
    if not has_kind(account, store, step, string_kind) { fail :wrong_type }
    :found(index) = account.heap.find_field(store.heap, parent, step) else return nil
    return store.heap.item(parent.address(), index + 1)
  }

  (size, index) = (item_count(account, store, parent, list_kind), int_of(account, store, step))
  if not 0 <= index < size { fail :out_of_range }
  store.heap.item(parent.address(), index)
}
