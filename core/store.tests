import ./heap { list_kind }
import ./word { nil }

// Each returns a reference of the marketplace's. A list takes over those to its items.
fn Store.string(edit self, text: Str) -> Value { @added(@heap.new_string(0, text)) }

fn Store.list(edit self, items: [Value]) -> Value {
  at = @heap.new_items(0, list_kind, items.size)
  for item in items { @heap.push(at, item) }
  @added(at)
}

fn Store.added(edit self, at: Address) -> Value {
  @charge(@heap.price(at))
  Value.of_cell(at, :part)
}

test "the marketplace is charged once, until its last reference goes" {
  var store = Store()
  mug = store.string("mug")
  for _ in 0..2 { store.keep(mug) }
  pair = store.list([mug, mug])
  expect store.marketplace_bill == 67 + 96

  store.discard(pair)
  expect store.marketplace_bill == 67 and store.heap.cell_count() == 1
  store.discard(mug)
  expect store.marketplace_bill == 0 and store.heap.cell_count() == 0
}

test "a guest pays in full for a shared value, which outlives the marketplace's hold" {
  var store = Store(), bo = Guest(), ledger = Ledger(1000, 1)
  mug = store.string("mug")
  store.keep(mug)
  pair = store.list([mug, mug])
  loaded = List.filled_by(2, _ => bo.load(edit store, edit ledger, Heap(), 0, pair, 163))
  expect store.marketplace_bill == 163 and ledger.bill == 163

  store.discard(pair)
  expect store.marketplace_bill == 0 and ledger.bill == 163 and store.heap.cell_count() == 2

  store.keep(mug)
  for value in loaded { bo.release(edit store, edit ledger, value) }
  expect store.marketplace_bill == 67 and ledger.bill == 0 and store.heap.cell_count() == 1
}

test "only the new parts of a shared value have to fit, and a refusal changes nothing" {
  var store = Store(), bo = Guest(), ledger = Ledger(67 + 67 + 111, 1)
  (mug, cup) = (store.string("mug"), store.string("cup"))
  store.keep(cup)
  shelf = store.list([mug, cup, cup])
  _ = bo.load(edit store, edit ledger, Heap(), 0, mug, 67)

  before = copy (store, bo, ledger)
  expect bo.load(edit store, edit ledger, Heap(), 0, shelf, 246) fails OverQuota {
    needed: 179,
    available: 178,
  }

  expect (store, bo, ledger) == before

  ledger.set_quota(246)
  _ = bo.load(edit store, edit ledger, Heap(), 0, shelf, 246)
  expect ledger.bill == 246
}

test "deep nesting doesn't overflow the stack" {
  var store = Store(), bo = Guest(), nest = nil
  for _ in 0..100_000 { nest = store.list([nest]) }

  var ledger = Ledger(store.marketplace_bill, 1)
  loaded = bo.load(edit store, edit ledger, Heap(), 0, nest, Int.max_value())
  store.discard(nest)
  bo.release(edit store, edit ledger, loaded)
  expect ledger.bill == 0 and store.marketplace_bill == 0 and store.heap.cell_count() == 0
}

test "a loan is billed whole and counts no part, until it's due" {
  var store = Store(), bo = Guest(), ledger = Ledger(1000, 2), own = Heap()
  (mug, cup) = (store.string("mug"), store.string("cup"))
  shelf = store.list([mug, cup])
  store.bundle(shelf, 96 + 67 + 67)
  loaded = bo.load(edit store, edit ledger, Heap(), 0, shelf, 230)
  expect loaded.has_reach(:loan) and ledger.bill == 230 and bo.holdings.is_empty()

  store.discard(shelf)
  expect store.marketplace_bill == 0 and store.heap.cell_count() == 3

  var slots = [mug]
  bo.release(edit store, edit ledger, loaded)
  bo.settle(edit store, edit ledger, edit own, edit slots)
  expect slots[0].has_reach(:guest) and ledger.bill == 67 and store.heap.cell_count() == 1

  bo.leave(edit store)
  expect store.heap.cell_count() == 0 and store.vacant_bundles == [1]
}
