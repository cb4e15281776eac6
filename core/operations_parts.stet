// Reads inside a shared value that the script needn't reach or pay for.

part of operations

// Returns the part of a shared value that a path of slots leads to. The reference isn't counted, so
// a script mustn't keep it without loading it.
pub fn follow(account: Account, store: Store, whole: Value, frame: [Value], path: [Local]) -> Value
    fails Fault {
  var part = whole
  for slot in path { part = step_into(account, store, part, frame[slot]) }
  part
}

inline fn step_into(account: Account, store: Store, parent: Value, step: Value) -> Value
    fails Fault {
  if has_kind(account, store, parent, record_kind) {
    if not has_kind(account, store, step, string_kind) { fail :wrong_type }
    :found(index) = account.heap.find_field(store.heap, parent, step) else return nil
    return store.heap.item(parent.address(), index + 1)
  }

  (size, index) = (item_count(account, store, parent, list_kind), int_of(account, store, step))
  if not 0 <= index < size { fail :out_of_range }
  store.heap.item(parent.address(), index)
}

// Slices a part that `follow` found, or its names if it's a record. `whole_price` is the price of
// the value that it's in, if that's known.
pub fn load_slice(
  edit account: Account,
  edit store: Store,
  site: Site,
  part: Value,
  start: Int,
  end: Int,
  whole_price: Int?,
) -> Value {
  claim spares_others((old account).stake(old store), account.stake(store))
  claim if fails {
    identical(account, old account) and identical(store, old store)
  }

  claim if fails OverQuota(refusal) { account.ledger.is_refused_with(refusal) }
  claim account.ledger.peak >= old account.ledger.peak

  if has_kind(account, store, part, string_kind) {
    return slice(edit account, store, site, part, start, end)
  }

  count = size(account, store, part)
  if not 0 <= start <= end <= count { fail Fault.out_of_range }
  stride = if has_kind(account, store, part, record_kind) { 2 } else { 1 }
  span = Span { at: part.address(), start, end, stride }

  // The list and its items have to fit together, before either is paid for.
  own_price = list_price(end - start)
  is_sure_to_fit = whole_price is some(price) and account.ledger.fits(own_price + price)
  if not is_sure_to_fit {
    account.guest.check_quota(edit store, account.ledger, own_price, span)
  }

  at = new_items(edit account, site, list_kind, end - start)
  for index in start..end {
    item = span.item(store.heap, index)
    loaded = account.guest.load_checked(edit store, edit account.ledger, account.heap, site, item)
    account.heap.push(at, loaded)
  }

  own(at)
}
