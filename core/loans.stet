// Bills a seller for a whole shared value without walking it.
//
// A *bundle* is a value that came into the store in one piece, with no part that was there before,
// so its price is known. A seller that loads its root gets it on *loan*: it pays that price, and
// only its references to the root are counted. Those to the other cells needn't be, since it
// reaches them all anyway.
//
// When the last reference to the root goes, the loan is *due*. The script's slots and cells are
// then searched for the parts that it has kept, and it becomes an ordinary guest of those. Most
// scripts end before that, and never count a part.
//
// A seller may also be a guest of some cells of a bundle that it has on loan. Those keep their own
// lines and are left out of the loan's price, and the loan counts as one more reference to each.

part of store

// A shared cell's mark is its bundle. Bundle 0 stands for none.
pub type BundleId = Int

// An id is free again once all its cells are. A value's home counts one extra, to keep its id.
type Bundle {
  root: Address? = none,
  price: Int = 0,
  walk_cost: Int = 0,
  cell_count: Int = 0,
  loan_count: Int = 0,

  // The cells that changes have taken out of the value, but that its loans still cover.
  departed: List<Address> = [],
}

type Loan { bundle: BundleId, root: Address, references: Int, line: LineId, price: Int }

// Beyond these, a value is walked instead. Loans are searched in order, and settling one searches
// all of a script's memory, which is about this many times faster for each byte than a walk.
const max_loans = 8
const search_speedup = 8

// Records the cells of a value that have just been put in the heap. If those are all of its cells,
// pass its price, and they become a bundle.
fn Store.admit(edit self, value: Value, whole_price: Int?) {
  if not value.is_cell() { return }
  @gauge.make_room(@heap)
  id = if whole_price is none { 0 } else { @vacant_bundles.pop() else @bundles.size }
  var bundle = Bundle { root: value.address() }
  @admit_cell(value.address(), id, edit bundle)
  while @pending.pop() is some(at) {
    for index in 0..@heap.part_count(at) {
      item = @heap.item(at, index)
      if item.is_cell() { @admit_cell(item.address(), id, edit bundle) }
    }
  }

  bundle.price = whole_price else return
  @bundles.grow_to(id + 1, Bundle {})
  @bundles[id] = bundle
}

inline fn Store.admit_cell(edit self, at: Address, id: BundleId, edit bundle: Bundle) {
  if not @starts.add(at / 8) { return }
  @heap.set_mark(at, id)
  if @heap.header(at).has_items() { @pending.push(at) }
  bundle.cell_count += 1
  bundle.walk_cost += @walk_cost(at)
}

// A cell's price, without the text and the lists of numbers that a walk doesn't read.
inline fn Store.walk_cost(self, at: Address) -> Int { list_price(@heap.part_count(at)) }

inline fn Store.bundle_of(self, at: Address) -> BundleId { @heap.mark(at) }

inline fn Store.shrink_bundle(edit self, id: BundleId) {
  claim identical(@shared(), (old self).shared())

  if id == 0 { return }
  @bundles[id].cell_count -= 1
  if @bundles[id].cell_count == 0 { @vacant_bundles.push(id) }
}

// Ends a loan, and frees the cells that only it was keeping.
inline fn Guest.end_loan(edit self, edit store: Store, position: Int) {
  claim spares_others((old self).stake(old store), @stake(store))

  id = @loans.swap_remove(position).bundle
  store.bundles[id].loan_count -= 1
  proof guest_counts_its_loans((old self).stake(old store), @stake(store))
  store.free_unheld_parts(id)
}

fn Store.free_unheld_parts(edit self, id: BundleId) {
  claim spares_sellers((old self).shared(), @shared())
    and spares_marketplace((old self).shared(), @shared())

  @pending.push(@bundles[id].root else panic("only a bundle is lent"))
  while @pending.pop() is some(at) {
    if not @has_cell(at) or @is_held(at) { continue }
    for index in 0..@heap.part_count(at) {
      item = @heap.item(at, index)
      if item.is_cell() { @pending.push(item.address()) }
    }

    @free_if_unheld(at)
  }
}

// Counts a reference to a cell as a loan, if it's a bundle's root and that's worth doing. The parts
// that the guest doesn't reach have to fit in its quota.
fn Guest.borrow(
  edit self,
  edit store: Store,
  edit ledger: Ledger,
  own: Heap,
  site: Site,
  root: Address,
) -> Bool {
  claim spares_others((old self).stake(old store), @stake(store))

  bundle = store.bundle_of(root)
  if store.bundles[bundle].root != root { return false }
  if edit @loans.first_where(each => each.bundle == bundle) is some(loan) {
    loan.references += 1
    return true
  }

  if @loans.size == max_loans { return false }
  if @settling_cost(ledger, own) > store.bundles[bundle].walk_cost { return false }

  var price = store.bundles[bundle].price
  for at, edit holding in @holdings {
    if store.bundle_of(at) != bundle { continue }
    holding.references += 1
    price -= store.heap.price(at)
  }

  store.bundles[bundle].loan_count += 1
  line = charge_checked(edit ledger, site, price)
  @loans.push(Loan { bundle, root, references: 1, line, price })
  proof guest_counts_its_loans((old self).stake(old store), @stake(store))
  true
}

// The cost of a walk that would take about as long as a loan would to make and settle. A holding
// counts twice, since a loan visits it, and a walk might have stopped there.
fn Guest.settling_cost(self, ledger: Ledger, own: Heap) -> Int {
  searched = ledger.bill - @loans.sum(loan => loan.price) - @holdings_price + own.end()
  searched / search_speedup + 2 * @holdings_walk_cost
}

inline fn Guest.has_on_loan(self, shared: Heap, at: Address) -> Bool {
  @loans.any(loan => loan.bundle == shared.mark(at))
}

fn Guest.loan_of(self, root: Value) -> edit Loan {
  @loans.first_where(loan => loan.root == root.address())
    else panic("a loan outlasts its root's references")
}

// Ends the loans that are due. `own` and `slots` have to hold all of the script's references.
pub fn Guest.settle(
  edit self,
  edit store: Store,
  edit ledger: Ledger,
  edit own: Heap,
  edit slots: [Value],
) {
  claim spares_others((old self).stake(old store), @stake(store))

  while @loans.find_where(loan => loan.references == 0) is some(position) {
    @count_kept_parts(edit store, @loans[position], edit own, edit slots)
    loan = copy @loans[position]
    ledger.refund(loan.line, loan.price)
    for at in @holdings.filter_map((at, _) => if store.bundle_of(at) == loan.bundle {
      at
    } else {
      none
    }) {
      @release(edit store, edit ledger, Value.of_cell(at, :guest))
    }

    @end_loan(edit store, position)
  }

  @has_due_loan = false
}

fn Guest.count_kept_parts(
  edit self,
  edit store: Store,
  loan: Loan,
  edit own: Heap,
  edit slots: [Value],
) {
  claim spares_others((old self).stake(old store), @stake(store))

  for edit slot in slots {
    if store.is_lent_part(slot, loan) { slot = @count_part(edit store, slot, loan) }
  }

  var at: Address = 0
  while at < own.end() {
    for index in 0..own.part_count(at) {
      item = own.item(at, index)
      if store.is_lent_part(item, loan) {
        own.set_item(at, index, @count_part(edit store, item, loan))
      }
    }

    at = own.after(at)
  }
}

inline fn Store.is_lent_part(self, value: Value, loan: Loan) -> Bool {
  value.has_reach(:part) and @bundle_of(value.address()) == loan.bundle
}

fn Guest.count_part(edit self, edit store: Store, value: Value, loan: Loan) -> Value {
  claim spares_others((old self).stake(old store), @stake(store))

  _ = @join_from(edit store, value.address(), loan.line)
  Value.of_cell(value.address(), :guest)
}

// Notes that a cell is no longer part of the value that has this home.
fn Store.depart(edit self, home: BundleId, at: Address) {
  if @bundle_of(at) != home { return }
  @bundles[home].walk_cost -= @walk_cost(at)
  @bundles[home].departed.push(at)
}

// Makes a changed value's home have just its cells, so that it can be lent again. A bundle that's
// on loan has to stay as it is, so then the value is walked until a later change finds it returned.
// Each cell that has yet to join is the root, one of `added`, or an item of another such cell.
fn Store.rebundle(edit self, kept: Kept, added: [Value]) {
  if @bundles[kept.home].loan_count > 0 { return }
  for at in @bundles[kept.home].departed.take() {
    // It may have been freed since, and its room reused.
    if not @has_cell(at) or @bundle_of(at) != kept.home { continue }
    @heap.set_mark(at, 0)
    @shrink_bundle(kept.home)
  }

  @gather(kept.home, kept.value)
  for value in added { @gather(kept.home, value) }
  while @pending.pop() is some(at) {
    for index in 0..@heap.part_count(at) { @gather(kept.home, @heap.item(at, index)) }
  }

  edit bundle = @bundles[kept.home]
  (bundle.root, bundle.price) = (kept.value.address(), kept.price)
}

inline fn Store.gather(edit self, home: BundleId, value: Value) {
  if not value.is_cell() or @bundle_of(value.address()) == home { return }
  @heap.set_mark(value.address(), home)
  @bundles[home].cell_count += 1
  @bundles[home].walk_cost += @walk_cost(value.address())
  @pending.push(value.address())
}
