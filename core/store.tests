import random { Rng }
import sim
import tasks
import ./heap { audit_heap, cells_of, items_of, list_kind }
import ./word { nil }

fn Store.reach(self, roots: [Value]) -> Set<Address> {
  var reached = Set<Address>(), unvisited = copy roots
  while unvisited.pop() is some(value) {
    if value.is_shared() and reached.add(value.address()) {
      unvisited.append(items_of(@heap, value.address()))
    }
  }

  reached
}

// Expects the counts to follow from the script's references, and returns each charge.
pub fn audit_guest(guest: Guest, store: Store, references: [Value]) -> List<(LineId, Int)> {
  counted = references.filter(value => value.has_reach(:guest))
  held = store.reach(counted)
  var counts = Map<Address, Int>(), lent = Set<Address>()
  for value in counted + held.keys().flat_map(at => items_of(store.heap, at)) {
    if value.is_cell() { counts.increment(value.address()) }
  }

  for loan in guest.loans {
    root = Value.of_cell(loan.root, :loan)
    expect 0 < loan.references == references.count(value => value == root)
    var price = 0
    for at in store.reach([root]) {
      expect store.is_in(at, loan.version) and lent.add(at)
      if guest.holdings.has(at) { counts.increment(at) } else { price += store.heap.price(at) }
    }

    expect loan.price == price
  }

  // A cell that's on loan stays a holding until the loan is settled, and so do its parts.
  for at, _ in guest.holdings {
    if held.has(at) { continue }
    for item in items_of(store.heap, at) {
      if item.is_cell() { counts.increment(item.address()) }
    }
  }

  expect counts == Map.of_pairs(guest.holdings.map((at, holding) => (at, holding.references)))
  expect references.all(value => not value.is_lent() or lent.has(value.address()))
  expect guest.holdings_price == guest.holdings.keys().sum(at => store.heap.price(at))
    and guest.holdings_walk_cost == guest.holdings.keys().sum(at => store.walk_cost(at))
    and not guest.has_due_loan
  guest.holdings.map((at, holding) => (holding.line, store.heap.price(at)))
    + guest.loans.map(loan => (loan.line, loan.price))
}

// Expects the store to have just the cells that someone holds, and to know who does. Returns the
// price of those that the marketplace reaches, from published values and from results.
pub fn audit_store(store: Store, published: [Kept], in_results: [Value], guests: [Guest]) -> Int {
  kept = published.map(each => each.value) + in_results
  loans = guests.flat_map(guest => guest.loans)
  held = guests.flat_map(guest => guest.holdings.keys()) + loans.map(loan => loan.root)
  cells = cells_of(store.heap)
  expect Set.of(cells) == store.reach(kept + held.map(at => Value.of_cell(at, :guest)))

  expect store.starts.list() == cells.map(at => at / 8)

  var cell_counts = List.filled(store.batches.size, 0)
  for at in cells {
    expect store.heap.header(at).note() == guests.count(guest => guest.holdings.has(at))
    cell_counts[store.heap.mark(at)] += 1
  }

  for each in published {
    if each.kind is :host_data(_, home) { cell_counts[home] += 1 }
  }

  for id in 1..store.batches.size {
    expect store.batches[id].cell_count == cell_counts[id]
    expect store.vacant_batches.count(vacant => vacant == id) == Int(cell_counts[id] == 0)
  }

  for id in 1..store.bundles.size {
    store.audit_bundle(id, cells, loans.filter(loan => loan.version.bundle == id))
  }

  expect store.pending.is_empty()
  audit_heap(store.heap, kept, :part).sum(at => store.heap.price(at))
}

// Whether a script that holds nothing would get the value on loan.
pub fn can_lend(store: Store, value: Value) -> Bool {
  store.bundles[store.scope_of(value.address()).bundle].can_lend(value.address())
}

// Expects each version that's on loan or could be lent to have just the cells of its root, and to
// know their price.
fn Store.audit_bundle(self, id: BundleId, cells: [Address], loans: [Loan]) {
  bundle = @bundles[id]
  expect bundle.lent == loans.map(loan => loan.version.number).sorted()
  expect bundle.batch_count
    == @batches.count(batch => batch.scope.bundle == id and batch.cell_count > 0)
  expect @vacant_bundles.count(vacant => vacant == id) == Int(bundle.batch_count == 0)
  for loan in loans {
    @audit_version(loan.version, cells, loan.root, loan.whole_price)
  }

  root = bundle.root
  if not bundle.is_intact or not @has_cell(root) or @scope_of(root).bundle != id { return }
  members =
    @audit_version(Version { bundle: id, number: bundle.latest }, cells, root, bundle.cost.price)
  expect bundle.cost.walk == members.sum(at => @walk_cost(at))
}

fn Store.audit_version(
  self,
  version: Version,
  cells: [Address],
  root: Address,
  price: Int,
) -> ignorable List<Address> {
  members = cells.filter(at => @is_in(at, version))
  expect Set.of(members) == @reach([Value.of_cell(root, :part)])
  expect price == members.sum(at => @heap.price(at))
  members
}

// Each returns a reference of the marketplace's. A list takes over those to its items.
fn Store.string(edit self, text: Str) -> Value { @added(@heap.new_string(0, text)) }

fn Store.list(edit self, items: [Value]) -> Value {
  at = @heap.new_items(0, list_kind, items.size)
  for item in items { @heap.push(at, item) }
  @added(at)
}

fn Store.added(edit self, at: Address) -> Value {
  @charge(@heap.price(at))
  @starts.add(at / 8)
  @gauge.make_room(@heap)
  Value.of_cell(at, :part)
}

test "the marketplace is charged once, until its last reference goes" {
  var store = Store()
  mug = store.string("mug")
  for _ in 0..2 { store.keep(mug) }
  pair = store.list([mug, mug])
  expect store.marketplace_bill == 67 + 96

  store.discard(pair)
  expect store.marketplace_bill == 67 and store.heap.cell_count() == 1
  store.discard(mug)
  expect store.marketplace_bill == 0 and store.heap.cell_count() == 0
}

test "a guest pays in full for a shared value, which outlives the marketplace's hold" {
  var store = Store(), bo = Guest(), ledger = Ledger(1000, 1)
  mug = store.string("mug")
  store.keep(mug)
  pair = store.list([mug, mug])
  loaded = List.filled_by(2, _ => bo.load(edit store, edit ledger, Heap(), 0, pair, 163))
  expect store.marketplace_bill == 163 and ledger.bill == 163

  store.discard(pair)
  expect store.marketplace_bill == 0 and ledger.bill == 163 and store.heap.cell_count() == 2

  store.keep(mug)
  for value in loaded { bo.release(edit store, edit ledger, value) }
  expect store.marketplace_bill == 67 and ledger.bill == 0 and store.heap.cell_count() == 1
}

test "only the new parts of a shared value have to fit, and a refusal changes nothing" {
  var store = Store(), bo = Guest(), ledger = Ledger(67 + 67 + 111, 1)
  (mug, cup) = (store.string("mug"), store.string("cup"))
  store.keep(cup)
  shelf = store.list([mug, cup, cup])
  _ = bo.load(edit store, edit ledger, Heap(), 0, mug, 67)

  before = copy (store, bo, ledger)
  expect bo.load(edit store, edit ledger, Heap(), 0, shelf, 246) fails OverQuota {
    needed: 179,
    available: 178,
  }

  expect (store, bo, ledger) == before

  ledger.set_quota(246)
  _ = bo.load(edit store, edit ledger, Heap(), 0, shelf, 246)
  expect ledger.bill == 246
}

test "deep nesting doesn't overflow the stack" {
  var store = Store(), bo = Guest(), nest = nil
  for _ in 0..100_000 { nest = store.list([nest]) }

  var ledger = Ledger(store.marketplace_bill, 1)
  loaded = bo.load(edit store, edit ledger, Heap(), 0, nest, Int.max_value())
  store.discard(nest)
  bo.release(edit store, edit ledger, loaded)
  expect ledger.bill == 0 and store.marketplace_bill == 0 and store.heap.cell_count() == 0
}

test "a loan is billed whole and counts no part, until it's due" {
  var store = Store(), bo = Guest(), ledger = Ledger(1000, 2), own = Heap()
  kept = store.add(:list([:string("mug"), :string("cup")]))
  shelf = kept.value
  mug = store.heap.item(shelf.address(), 0)
  loaded = bo.load(edit store, edit ledger, Heap(), 0, shelf, 230)
  expect loaded.has_reach(:loan) and ledger.bill == 230 and bo.holdings.is_empty()

  store.withdraw(kept)
  expect store.marketplace_bill == 0 and store.heap.cell_count() == 3

  var slots = [mug]
  bo.release(edit store, edit ledger, loaded)
  bo.settle(edit store, edit ledger, edit own, edit slots)
  expect slots[0].has_reach(:guest) and ledger.bill == 67 and store.heap.cell_count() == 1

  bo.leave(edit store)
  expect store.heap.cell_count() == 0 and store.vacant_bundles == [1]
}

// Loads a value for a new guest, which then leaves.
fn Store.lends(edit self, kept: Kept) -> Bool {
  var guest = Guest(), ledger = Ledger(1000, 1)
  loaded = guest.load(edit self, edit ledger, Heap(), 0, kept.value, @known_price(kept))
  expect @known_price(kept) == ledger.bill
  guest.leave(edit self)
  loaded.has_reach(:loan)
}

fn shelves() -> Data {
  :list([:list([:string("mug"), :string("cup")]), :string("jug")])
}

test "a changed value is still lent, though a guest has the part that it replaced" {
  var store = Store(), bo = Guest(), ledger = Ledger(1000, 1)
  var kept = store.add(shelves())
  top = store.heap.item(kept.value.address(), 0)
  if each(false, true) {
    _ = bo.load(edit store, edit ledger, Heap(), 0, top, store.known_price(kept))
  }

  kept = store.change(kept, [:int(0), :int(1)], :list([:string("bowl")]))
  expect store.lends(kept)
  expect store.known_price(kept) == audit_store(store, [kept], [], [bo])
}

test "a value that's changed while it's on loan is still lent, before and after the loan ends" {
  var store = Store(), bo = Guest(), ledger = Ledger(1000, 1)
  var kept = store.add(shelves())
  _ = bo.load(edit store, edit ledger, Heap(), 0, kept.value, store.known_price(kept))
  kept = store.change(kept, [:int(1)], :string("pot"))

  // This may leave the latest version with none of the first one's cells, and another value mustn't
  // get its id.
  if each(false, true) { kept = store.change(kept, [:int(0)], :list([:nil])) }
  expect store.lends(kept)
  bo.leave(edit store)
  other = store.add(shelves())

  kept = store.change(kept, [:int(0), :int(0)], :string("pan"))
  expect store.lends(kept) and store.lends(other)
  expect audit_store(store, [kept, other], [], [])
    == (try store.known_price(kept)) + (try store.known_price(other))
}

// Its price says little about how many parts it has.
fn any_shape(edit rng: Rng, depth: Int) -> Data {
  size = rng.below(1 << rng.below(12))
  match rng.below(if depth > 0 { 4 } else { 3 }) {
    0 => :string("x".repeat(10 * size))
    1 => :list(List.filled(size, :int(7)))
    2 => :list(List.filled(size / 10, :string("tag")))
    else => :list(List.filled_by(rng.below(8), _ => any_shape(edit rng, depth - 1)))
  }
}

test "a value is lent if walking it is more work than a search, and not if it's far less" (
  seed: u32,
) {
  var rng = random.new(seed), store = Store(), bo = Guest(), own = Heap()
  var ledger = Ledger(1 << 40, 1)
  searched = rng.below(1 << rng.below(12))
  for _ in 0..searched { _ = own.new_string(u32(ledger.charge(0, 64)), "") }

  for _ in 0..3 {
    kept = store.add(any_shape(edit rng, 2))
    (value, price) = (kept.value, store.known_price(kept))
    (walked, held) = (store.steps(store.reach([value]).keys()), store.steps(bo.holdings.keys()))
    is_lent = bo.load(edit store, edit ledger, own, 0, value, price).has_reach(:loan)
    expect if is_lent { searched <= 8 * walked } else { searched + 8 * held > walked }
  }
}

fn Store.steps(self, cells: [Address]) -> Int { cells.sum(at => 1 + @heap.part_count(at)) }

test "nothing is written by an address that isn't a cell's" {
  var store = Store()
  (mug, gone) = (store.string("mug".repeat(10)), store.string("gone"))
  store.discard(gone)
  stray = Value.of_cell(each(gone.address(), mug.address() + 1, mug.address() + 8), :part)
  way = each(0..3)

  sim.allow_panics(1)
  expect tasks.isolated(f: () => {
    var same = copy store, bo = Guest()
    match way {
      0 => same.keep(stray)
      1 => same.discard(stray)
      else => _ = bo.join_from(edit same, stray.address(), LineId(0))
    }
  }) fails tasks.StopReport { .. }
}
