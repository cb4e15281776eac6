// Stores the values that any seller can reach, and counts each account's references to them.
//
// An account's count for a cell is the number of its own references to the cell, plus the number of
// times that the cell is an item of the other shared cells that it reaches. A value can't contain
// itself, so the count is above zero exactly when the account can reach the cell. The account is
// charged when the count leaves zero, and refunded when it gets back there.
//
// The marketplace's count is in the cell. A seller is a guest, and keeps its counts in a map of its
// own, and a cell's note is the number of its guests. No account changes another's counts, and a
// cell is freed once no account has one, unless it's on loan (loans.stet).

part bundles, loans, store_changes, store_isolation, store_proofs

import bitset { BitSet }
import ./fault { Fault }
import ./gauge { Gauge, Span }
import ./heap { Cell, Contents, Heap, Tally, list_kind, record_kind }
import ./ledger { Ledger, LineId, OverQuota, Site }
import ./prices { field_price, list_price }
import ./transfer { Data }
import ./word { Address, Value, nil }

// A value that the marketplace holds under a name.
pub data Kept { value: Value, kind: KeptKind }

// What a published value is, which decides where its price is and how it's changed.
pub type KeptKind =
  // Nil, a Bool or a small number, which has no cell and costs nothing.
  | immediate
  // The host's data, with its bundle and its home (bundles.stet). It has no part twice, so a change
  // can tell which cells go, and keeps the bundle up to date.
  | host_data(BundleId, BatchId)
  // A result that referred to no shared value, and so came in as a bundle.
  | bundled_result(BundleId)
  // Any other result, with the price that it was measured at.
  | measured_result(Int)
  // A result may have a replaced part elsewhere too, and only a walk of it all would tell. So once
  // it's changed, it has no known price.
  | changed_result

// One publishing of a value under a name. No two in a machine have the same number.
pub data Edition { number: Int, kept: Kept }

pub type Store {
  pub readonly heap: Heap = Heap.with_marks(),
  pub readonly marketplace_bill: Int = 0,

  // The words of the heap that a cell starts at. An address is looked up here before anything is
  // written by it, so a stray one in a seller's script can't damage what another seller holds.
  starts: BitSet = BitSet(),

  bundles: List<Bundle> = [Bundle {}],
  vacant_bundles: List<BundleId> = [],
  batches: List<Batch> = [Batch { scope: no_scope }],
  vacant_batches: List<BatchId> = [],

  // The cells that a walk has yet to visit. A script can nest values too deeply for recursion.
  pending: List<Address> = [],

  gauge: Gauge = Gauge(),
}

// A seller can choose which cells it holds, so `holdings` has to stand up to chosen keys. A table
// with a plain multiplying hash is twice as fast, but a short script can stall it for seconds.
pub type Guest {
  holdings: Map<Address, Holding> = Map(),
  holdings_price: Int = 0,
  holdings_walk_cost: Int = 0,
  loans: List<Loan> = [],
  pub readonly has_due_loan: Bool = false,
}
  claim every _, holding in @holdings { holding.references > 0 }

// One guest's hold on one cell. The line is the one that was charged, and will get the refund.
type Holding { references: Int, line: LineId }

pub fn Store.new() -> Store { Store {} }
pub fn Guest.new() -> Guest { Guest {} }

pub fn Guest.shrink_to_fit(edit self) {
  claim identical(@holds(), (old self).holds())

  @holdings.shrink_to_fit()
  @loans.shrink_to_fit()
}

// Bills the marketplace for cells that were put in the heap with its counts. A refund is negative.
pub fn Store.charge(edit self, bytes: Int) { @marketplace_bill += bytes }

// Copies in a value of the host's, and returns the marketplace's reference to it.
pub fn Store.add(edit self, data: Data) -> Kept {
  value = transfer.copy_in(edit @heap, :part, data)
  if not value.is_cell() { return Kept { value, kind: :immediate } }

  bundle = @add_bundle(value.address())
  home = @add_home(Scope { bundle })
  @charge(@admit(value, home))
  Kept { value, kind: :host_data(bundle, home) }
}

// The price of all of a published value's parts, if that's known without a walk.
pub inline fn Store.known_price(self, kept: Kept) -> Int? {
  match kept.kind {
    :immediate => 0
    :host_data(bundle, _) | :bundled_result(bundle) => @bundles[bundle].cost.price
    :measured_result(price) => price
    :changed_result => none
  }
}

// Gives up a value that was published.
pub fn Store.withdraw(edit self, kept: Kept) {
  claim spares_sellers((old self).shared(), @shared())

  if kept.kind is :host_data(_, home) { @leave_home(home) }
  @discard(kept.value)
}

// Counts a reference of the marketplace's to a shared value.
pub fn Store.keep(edit self, value: Value) {
  claim spares_sellers((old self).shared(), @shared())
    and spares_marketplace((old self).shared(), @shared())

  if not value.is_cell() { return }
  @count_up(value.address())
  while @pending.pop() is some(at) {
    @marketplace_bill += @heap.price(at)
    for index in 0..@heap.part_count(at) {
      item = @heap.item(at, index)
      if item.is_cell() { @count_up(item.address()) }
    }
  }
}

// Gives up a reference of the marketplace's.
pub fn Store.discard(edit self, value: Value) {
  claim spares_sellers((old self).shared(), @shared())

  if not value.is_cell() { return }
  @count_down(value.address())
  while @pending.pop() is some(at) {
    @marketplace_bill -= @heap.price(at)
    for index in 0..@heap.part_count(at) {
      item = @heap.item(at, index)
      if item.is_cell() { @count_down(item.address()) }
    }

    @free_if_unheld(at)
  }
}

// Moves a value in from a heap that the marketplace is billed for already. Its references to shared
// cells must have been counted, and the result is a reference in place of the caller's.
pub fn Store.move_in(edit self, edit from: Heap, root: Value, has_shared_parts: Bool) -> Kept {
  value = @heap.move_in(edit from, root, :part, edit @pending, part => part).0
  if not value.is_cell() { return Kept { value, kind: :immediate } }
  if has_shared_parts {
    @admit(value, no_batch)
    return Kept { value, kind: :measured_result(@measure(value.address())) }
  }

  bundle = @add_bundle(value.address())
  @admit(value, @add_batch(Scope { bundle }))
  Kept { value, kind: :bundled_result(bundle) }
}

fn Store.measure(edit self, root: Address) -> Int {
  @gauge.price(@heap, root, Int.max_value(), _ => false)
}

inline fn Store.has_cell(self, at: Address) -> Bool { at % 8 == 0 and @starts.has(at / 8) }

inline fn Store.count_up(edit self, at: Address) {
  require @has_cell(at)
  claim spares_sellers((old self).shared(), @shared())
    and spares_marketplace((old self).shared(), @shared())

  if not @is_kept(at) { @pending.push(at) }
  @heap.count_up(at)
  proof recounting_is_local((old self).shared(), @shared(), at)
}

inline fn Store.count_down(edit self, at: Address) {
  require @has_cell(at)
  claim spares_sellers((old self).shared(), @shared())

  if @heap.count_down(at) { @pending.push(at) }
  proof recounting_is_local((old self).shared(), @shared(), at)
}

inline fn Store.is_kept(self, at: Address) -> Bool { @heap.header(at).has_references() }

inline fn Store.is_held(self, at: Address) -> Bool { @is_kept(at) or @is_held_by_seller(at) }

inline fn Store.is_held_by_seller(self, at: Address) -> Bool {
  @heap.header(at).note() > 0 or @is_on_loan(at)
}

inline fn Store.free_if_unheld(edit self, at: Address) {
  require @has_cell(at)
  claim spares_sellers((old self).shared(), @shared())
    and spares_marketplace((old self).shared(), @shared())

  if @is_held(at) { return }
  @starts.remove(at / 8)
  @shrink_batch(@heap.mark(at))
  @heap.free_marked(at)
  proof heap.cell_is_in_heap(old @heap, at)
  proof freeing_is_local((old self).shared(), @shared(), at)
}

// Returns a reference to a shared value, and charges for the parts that the guest didn't reach yet.
// `whole_price` is the price of all its parts, or of a value that it's part of. If that's known and
// fits in the quota, the value needn't be measured first.
pub fn Guest.load(
  edit self,
  edit store: Store,
  edit ledger: Ledger,
  own: Heap,
  site: Site,
  value: Value,
  whole_price: Int?,
) -> Value fails OverQuota {
  claim spares_others((old self).stake(old store), @stake(store))
  claim if fails {
    identical(self, old self) and identical(store, old store) and identical(ledger, old ledger)
  }

  claim if fails refusal { ledger.is_refused_with(refusal) }
  claim ledger.peak >= old ledger.peak

  is_sure_to_fit = whole_price is some(price) and ledger.fits(price)
  if value.is_cell() and not is_sure_to_fit { @check_room(edit store, ledger, value.address()) }

  @load_checked(edit store, edit ledger, own, site, value)
}

// The same, for a value that's known to fit.
pub inline fn Guest.load_checked(
  edit self,
  edit store: Store,
  edit ledger: Ledger,
  own: Heap,
  site: Site,
  value: Value,
) -> Value {
  claim spares_others((old self).stake(old store), @stake(store))
  claim ledger.peak >= old ledger.peak

  if not value.is_cell() { return value }
  at = value.address()
  if @borrow(edit store, edit ledger, own, site, at) { return Value.of_cell(at, :loan) }
  if @has_on_loan(store.heap, store.batches, at) { return value.as_part() }

  line = charge_checked(edit ledger, site, 0)
  charge_checked(edit ledger, site, @join_from(edit store, at, line))
  Value.of_cell(at, :guest)
}

fn charge_checked(edit ledger: Ledger, site: Site, bytes: Int) -> ignorable LineId {
  ledger.charge(site, bytes) catch _ { panic("a value costs no more than was checked") }
}

// Counts another reference to a value that the guest already reaches, which costs it nothing.
pub fn Guest.retain(edit self, value: Value) {
  claim identical(@holds(), (old self).holds())

  if value.has_reach(:loan) {
    @loan_of(value).references += 1
    return
  }

  edit holding = @holdings.get(value.address()) else panic("a script only copies what it reaches")
  holding.references += 1
}

// Gives up a reference, and refunds everything that the guest could only reach through it. If that
// makes a loan due, the refund waits for `settle`.
pub fn Guest.release(edit self, edit store: Store, edit ledger: Ledger, value: Value) {
  claim spares_others((old self).stake(old store), @stake(store))

  if value.has_reach(:loan) {
    edit loan = @loan_of(value)
    loan.references -= 1
    if loan.references == 0 { @has_due_loan = true }
    return
  }

  @count_down(edit store, edit ledger, value.address())
  while store.pending.pop() is some(at) {
    for index in 0..store.heap.part_count(at) {
      item = store.heap.item(at, index)
      if item.is_cell() { @count_down(edit store, edit ledger, item.address()) }
    }

    store.free_if_unheld(at)
  }
}

// Totals for the guest's holdings and loans. A loan is one more reference to a holding in its
// version.
pub inline fn Guest.tally(self, store: Store) -> Tally {
  var tally = Tally {}
  for loan in @loans {
    tally.price += loan.whole_price
    tally.counts += loan.references
  }

  for at, holding in @holdings {
    is_lent = @has_on_loan(store.heap, store.batches, at)
    if is_lent { tally.references += 1 } else { tally.price += store.heap.price(at) }
    tally.counts += holding.references
    for index in 0..store.heap.part_count(at) {
      tally.references += Int(store.heap.item(at, index).is_cell())
    }
  }

  tally
}

// Gives up every reference, with no refunds.
pub inline fn Guest.leave(edit self, edit store: Store) {
  claim @holds_nothing()
  claim spares_others((old self).stake(old store), @stake(store))

  if not @holdings.is_empty() {
    spec var holds = @holds()
    for at, _ in @holdings {
      invariant spares_others(@stake(old store), Stake { shared: store.shared(), holds })
      invariant holds.versions == @holds().versions
      invariant every other: Address { holds.cells.has(other) == _rest.has(other) }

      spec before = Stake { shared: store.shared(), holds }
      store.count_guests(at, -1)
      spec holds = Holds { ..holds, cells: holds.cells.without(at) }
      proof guest_counts_itself(before, Stake { shared: store.shared(), holds }, at)
      store.free_if_unheld(at)
    }

    @holdings.clear()
    proof guest_counts_its_loans(Stake { shared: store.shared(), holds }, @stake(store))
    (@holdings_price, @holdings_walk_cost) = (0, 0)
  }

  while not @loans.is_empty() { @end_loan(edit store, @loans.size - 1) }
}

inline fn Store.count_guests(edit self, at: Address, change: Int) {
  require @has_cell(at)
  claim adds_guests((old self).shared(), @shared(), at, change)

  @heap.set_note(at, u32(Int(@heap.header(at).note()) + change))
  proof recounting_is_local((old self).shared(), @shared(), at)
}

inline fn Guest.count_down(edit self, edit store: Store, edit ledger: Ledger, at: Address) {
  claim spares_others((old self).stake(old store), @stake(store))

  edit holding = @holdings.get(at) else panic("only a held reference is released")
  holding.references -= 1
  if holding.references > 0 { return }

  ledger.refund(holding.line, store.heap.price(at))
  @holdings.swap_remove(at)
  @holdings_price -= store.heap.price(at)
  @holdings_walk_cost -= store.walk_cost(at)
  store.count_guests(at, -1)
  proof guest_counts_itself((old self).stake(old store), @stake(store), at)
  store.pending.push(at)
}

// Fails if the parts of a value that the guest doesn't reach won't fit in its quota.
fn Guest.check_room(self, edit store: Store, ledger: Ledger, root: Address) fails OverQuota {
  claim identical(store, old store)

  shared = store.heap
  batches = store.batches
  ledger.check(
    store.gauge.price(shared, root, ledger.available(), at => @reaches(shared, batches, at))
  )
}

// Fails if a new list of those items won't fit, along with their parts that the guest doesn't
// reach.
pub fn Guest.check_room_for_list(self, edit store: Store, ledger: Ledger, items: Span)
    fails OverQuota {
  claim identical(store, old store)

  shared = store.heap
  batches = store.batches
  (price, limit) = (list_price(items.end - items.start), ledger.available())
  ledger.check(
    store.gauge.price_with_items(shared, price, items, limit, at => @reaches(shared, batches, at))
  )
}

fn Guest.reaches(self, shared: Heap, batches: [Batch], at: Address) -> Bool {
  @holdings.has(at) or @has_on_loan(shared, batches, at)
}

// Counts a reference to a cell. The seller becomes a guest of each cell from there down that it
// had no count for, and the result is the price of those that it didn't reach.
fn Guest.join_from(edit self, edit store: Store, first: Address, line: LineId) -> Int {
  claim spares_others((old self).stake(old store), @stake(store))

  var bytes = @join(edit store, first, line)
  while store.pending.pop() is some(at) {
    for index in 0..store.heap.part_count(at) {
      item = store.heap.item(at, index)
      if item.is_cell() { bytes += @join(edit store, item.address(), line) }
    }
  }

  bytes
}

inline fn Guest.join(edit self, edit store: Store, at: Address, line: LineId) -> Int {
  claim spares_others((old self).stake(old store), @stake(store))

  edit holding = @holdings.get_or_insert(at, Holding { references: 0, line })
  holding.references += 1
  if holding.references > 1 { return 0 }

  store.count_guests(at, 1)
  proof guest_counts_itself((old self).stake(old store), @stake(store), at)
  if store.heap.header(at).has_items() { store.pending.push(at) }
  price = store.heap.price(at)
  @holdings_price += price
  @holdings_walk_cost += store.walk_cost(at)
  edit loan = @loans.first_where(each => store.is_in(at, each.version)) else return price

  // The cell is already paid for, as part of the loan.
  holding = Holding { references: 2, line: loan.line }
  loan.price -= price
  0
}
