// A seller's side of the store: its counts for the shared cells that it reaches, and its charges
// for them. loans.stet has the short cut for a whole value.

part of store

// A seller can choose which cells it holds, so `holdings` has to stand up to chosen keys. A table
// with a plain multiplying hash is twice as fast, but a short script can stall it for seconds.
pub type Guest {
  holdings: Map<Address, Holding> = Map(),
  holdings_price: Int = 0,
  holdings_walk_cost: Int = 0,
  loans: List<Loan> = [],
  pub readonly has_due_loan: Bool = false,
}
  claim every _, holding in @holdings { holding.references > 0 }

// One guest's hold on one cell. The line is the one that was charged, and will get the refund.
type Holding { references: Int, line: LineId }

pub fn Guest.new() -> Guest { Guest {} }

pub fn Guest.shrink_to_fit(edit self) {
  claim identical(@holds(), (old self).holds())

  @holdings.shrink_to_fit()
  @loans.shrink_to_fit()
}

// Returns a reference to a shared value, and charges for the parts that the guest didn't reach yet.
// `whole_price` is the price of all its parts, or of a value that it's part of. If that's known and
// fits in the quota, the value needn't be measured first.
pub fn Guest.load(
  edit self,
  edit store: Store,
  edit ledger: Ledger,
  own: Heap,
  site: Site,
  value: Value,
  whole_price: Int?,
) -> Value fails OverQuota {
  claim spares_others((old self).stake(old store), @stake(store))
  claim if fails {
    identical(self, old self) and identical(store, old store) and identical(ledger, old ledger)
  }

  claim if fails refusal { ledger.is_refused_with(refusal) }
  claim ledger.peak >= old ledger.peak

  if not value.is_cell() { return value }
  at = value.address()
  is_sure_to_fit = whole_price is some(price) and ledger.fits(price)
  if not is_sure_to_fit and not @reaches(store.heap, store.batches, at) {
    @check_quota(edit store, ledger, store.heap.price(at), Span.of_parts(store.heap, at))
  }

  @load_checked(edit store, edit ledger, own, site, value)
}

// The same, for a value that's known to fit.
pub inline fn Guest.load_checked(
  edit self,
  edit store: Store,
  edit ledger: Ledger,
  own: Heap,
  site: Site,
  value: Value,
) -> Value {
  claim spares_others((old self).stake(old store), @stake(store))
  claim ledger.peak >= old ledger.peak

  if not value.is_cell() { return value }
  at = value.address()
  if @borrow(edit store, edit ledger, own, site, at) { return Value.of_cell(at, :loan) }
  if @has_on_loan(store.heap, store.batches, at) { return value.as_part() }

  line = charge_checked(edit ledger, site, 0)
  charge_checked(edit ledger, site, @join_from(edit store, at, line))
  Value.of_cell(at, :guest)
}

fn charge_checked(edit ledger: Ledger, site: Site, bytes: Int) -> ignorable LineId {
  ledger.charge(site, bytes) catch _ { panic("a value costs no more than was checked") }
}

// Counts another reference to a value that the guest already reaches, which costs it nothing.
pub fn Guest.retain(edit self, value: Value) {
  claim identical(@holds(), (old self).holds())

  if value.has_reach(:loan) {
    @loan_of(value).references += 1
    return
  }

  edit holding = @holdings.get(value.address()) else panic("a script only copies what it reaches")
  holding.references += 1
}

// Gives up a reference, and refunds everything that the guest could only reach through it. If that
// makes a loan due, the refund waits for `settle`.
pub fn Guest.release(edit self, edit store: Store, edit ledger: Ledger, value: Value) {
  claim spares_others((old self).stake(old store), @stake(store))

  if value.has_reach(:loan) {
    edit loan = @loan_of(value)
    loan.references -= 1
    if loan.references == 0 { @has_due_loan = true }
    return
  }

  @count_down(edit store, edit ledger, value.address())
  while store.pending.pop() is some(at) {
    for index in 0..store.heap.part_count(at) {
      item = store.heap.item(at, index)
      if item.is_cell() { @count_down(edit store, edit ledger, item.address()) }
    }

    store.free_if_unheld(at)
  }
}

// Totals for the guest's holdings and loans. A loan is one more reference to a holding in its
// version.
pub inline fn Guest.tally(self, store: Store) -> Tally {
  var tally = Tally {}
  for loan in @loans {
    tally.price += loan.whole_price
    tally.counts += loan.references
  }

  for at, holding in @holdings {
    is_lent = @has_on_loan(store.heap, store.batches, at)
    if is_lent { tally.references += 1 } else { tally.price += store.heap.price(at) }
    tally.counts += holding.references
    for index in 0..store.heap.part_count(at) {
      tally.references += Int(store.heap.item(at, index).is_cell())
    }
  }

  tally
}

// Gives up every reference, with no refunds.
pub inline fn Guest.leave(edit self, edit store: Store) {
  claim @holds_nothing()
  claim spares_others((old self).stake(old store), @stake(store))

  if not @holdings.is_empty() {
    spec var holds = @holds()
    for at, _ in @holdings {
      invariant spares_others(@stake(old store), Stake { shared: store.shared(), holds })
      invariant holds.versions == @holds().versions
      invariant every other: Address { holds.cells.has(other) == _rest.has(other) }

      spec before = Stake { shared: store.shared(), holds }
      store.count_guests(at, -1)
      spec holds = Holds { ..holds, cells: holds.cells.without(at) }
      proof guest_counts_itself(before, Stake { shared: store.shared(), holds }, at)
      store.free_if_unheld(at)
    }

    @holdings.clear()
    proof guest_counts_its_loans(Stake { shared: store.shared(), holds }, @stake(store))
    (@holdings_price, @holdings_walk_cost) = (0, 0)
  }

  while not @loans.is_empty() { @end_loan(edit store, @loans.size - 1) }
}

inline fn Guest.count_down(edit self, edit store: Store, edit ledger: Ledger, at: Address) {
  claim spares_others((old self).stake(old store), @stake(store))

  edit holding = @holdings.get(at) else panic("only a held reference is released")
  holding.references -= 1
  if holding.references > 0 { return }

  ledger.refund(holding.line, store.heap.price(at))
  @holdings.swap_remove(at)
  @holdings_price -= store.heap.price(at)
  @holdings_walk_cost -= store.walk_cost(at)
  store.count_guests(at, -1)
  proof guest_counts_itself((old self).stake(old store), @stake(store), at)
  store.pending.push(at)
}

// Fails if a cell with that price and those items won't fit in the quota, along with their parts
// that the guest doesn't reach. The cell needn't have been made yet.
pub inline fn Guest.check_quota(self, edit store: Store, ledger: Ledger, price: Int, items: Span)
    fails OverQuota {
  claim identical(store, old store)

  shared = store.heap
  batches = store.batches
  limit = ledger.available()
  ledger.check(
    store.gauge.price_with_items(shared, price, items, limit, at => @reaches(shared, batches, at))
  )
}

fn Guest.reaches(self, shared: Heap, batches: [Batch], at: Address) -> Bool {
  @holdings.has(at) or @has_on_loan(shared, batches, at)
}

// Counts a reference to a cell. The seller becomes a guest of each cell from there down that it
// had no count for, and the result is the price of those that it didn't reach.
fn Guest.join_from(edit self, edit store: Store, first: Address, line: LineId) -> Int {
  claim spares_others((old self).stake(old store), @stake(store))

  var bytes = @join(edit store, first, line)
  while store.pending.pop() is some(at) {
    for index in 0..store.heap.part_count(at) {
      item = store.heap.item(at, index)
      if item.is_cell() { bytes += @join(edit store, item.address(), line) }
    }
  }

  bytes
}

inline fn Guest.join(edit self, edit store: Store, at: Address, line: LineId) -> Int {
  claim spares_others((old self).stake(old store), @stake(store))

  edit holding = @holdings.get_or_insert(at, Holding { references: 0, line })
  holding.references += 1
  if holding.references > 1 { return 0 }

  store.count_guests(at, 1)
  proof guest_counts_itself((old self).stake(old store), @stake(store), at)
  if store.heap.header(at).has_items() { store.pending.push(at) }
  price = store.heap.price(at)
  @holdings_price += price
  @holdings_walk_cost += store.walk_cost(at)
  edit loan = @loans.first_where(each => store.is_in(at, each.version)) else return price

  // The cell is already paid for, as part of the loan.
  holding = Holding { references: 2, line: loan.line }
  loan.price -= price
  0
}
