// Bills a seller for a whole shared value without walking it.
//
// A seller that loads a bundle's root (bundles.stet) gets its latest version on *loan*: it pays the
// known price, and only its references to the root are counted. Those to the other cells needn't
// be, since it reaches them all anyway.
//
// When the last reference to the root goes, the loan is *due*. The script's slots and cells are
// then searched for the parts that it has kept, and it becomes an ordinary guest of those. Most
// scripts end before that, and never count a part.
//
// A seller may also be a guest of some cells of a version that it has on loan. Those keep their own
// lines and are left out of the loan's price, and the loan counts as one more reference to each.

part of store

// `whole_price` is the price of all the version's cells.
type Loan {
  version: Version,
  root: Address,
  references: Int,
  line: LineId,
  price: Int,
  whole_price: Int,
}

// Beyond these, a value is walked instead. Loans are searched in order, and settling one searches
// all of a script's memory, which is about this many times faster for each byte than a walk.
const max_loans = 8
const search_speedup = 8

// Ends a loan, and frees the cells that only it was keeping.
inline fn Guest.end_loan(edit self, edit store: Store, position: Int) {
  claim spares_others((old self).stake(old store), @stake(store))

  loan = @loans.swap_remove(position)
  store.bundles[loan.version.bundle].take_back(loan.version.number)
  proof guest_counts_its_loans((old self).stake(old store), @stake(store))
  store.free_unheld_parts(loan.root)
}

fn Store.free_unheld_parts(edit self, root: Address) {
  claim spares_sellers((old self).shared(), @shared())
    and spares_marketplace((old self).shared(), @shared())

  @pending.push(root)
  while @pending.pop() is some(at) {
    if not @has_cell(at) or @is_held(at) { continue }
    for index in 0..@heap.part_count(at) {
      item = @heap.item(at, index)
      if item.is_cell() { @pending.push(item.address()) }
    }

    @free_if_unheld(at)
  }
}

// Counts a reference to a cell as a loan, if it's a bundle's root and that's worth doing. The parts
// that the guest doesn't reach have to fit in its quota.
inline fn Guest.borrow(
  edit self,
  edit store: Store,
  edit ledger: Ledger,
  own: Heap,
  site: Site,
  root: Address,
) -> Bool {
  claim spares_others((old self).stake(old store), @stake(store))

  bundle = store.scope_of(root).bundle
  if not store.bundles[bundle].can_lend(root) { return false }
  if edit @loans.first_where(each => each.version.bundle == bundle) is some(loan) {
    // Two versions share cells, which two loans would both pay for.
    if loan.root != root { return false }
    loan.references += 1
    return true
  }

  if @loans.size == max_loans { return false }
  if @settling_cost(ledger, own) > store.bundles[bundle].cost.walk { return false }

  version = Version { bundle, number: store.bundles[bundle].latest }
  whole_price = store.bundles[bundle].cost.price
  var price = whole_price
  for at, edit holding in @holdings {
    if not store.is_in(at, version) { continue }
    holding.references += 1
    price -= store.heap.price(at)
  }

  store.bundles[bundle].lend()
  line = charge_checked(edit ledger, site, price)
  @loans.push(Loan { version, root, references: 1, line, price, whole_price })
  proof guest_counts_its_loans((old self).stake(old store), @stake(store))
  true
}

// The cost of a walk that would take about as long as a loan would to make and settle. A holding
// counts twice, since a loan visits it, and a walk might have stopped there.
fn Guest.settling_cost(self, ledger: Ledger, own: Heap) -> Int {
  searched = ledger.bill - @loans.sum(loan => loan.price) - @holdings_price + own.end()
  searched / search_speedup + 2 * @holdings_walk_cost
}

inline fn Guest.has_on_loan(self, shared: Heap, batches: [Batch], at: Address) -> Bool {
  @loans.any(loan => batches[shared.mark(at)].scope.has(loan.version))
}

fn Guest.loan_of(self, root: Value) -> edit Loan {
  @loans.first_where(loan => loan.root == root.address())
    else panic("a loan outlasts its root's references")
}

// Ends the loans that are due. `own` and `slots` have to hold all of the script's references.
pub fn Guest.settle(
  edit self,
  edit store: Store,
  edit ledger: Ledger,
  edit own: Heap,
  edit slots: [Value],
) {
  claim spares_others((old self).stake(old store), @stake(store))

  while @loans.find_where(loan => loan.references == 0) is some(position) {
    @count_kept_parts(edit store, @loans[position], edit own, edit slots)
    loan = copy @loans[position]
    ledger.refund(loan.line, loan.price)
    for at in @holdings.filter_map((at, _) => if store.is_in(at, loan.version) {
      at
    } else {
      none
    }) {
      @release(edit store, edit ledger, Value.of_cell(at, :guest))
    }

    @end_loan(edit store, position)
  }

  @has_due_loan = false
}

fn Guest.count_kept_parts(
  edit self,
  edit store: Store,
  loan: Loan,
  edit own: Heap,
  edit slots: [Value],
) {
  claim spares_others((old self).stake(old store), @stake(store))

  for edit slot in slots {
    invariant spares_others((old self).stake(old store), @stake(store))

    if store.is_lent_part(slot, loan) { slot = @count_part(edit store, slot, loan) }
  }

  var at: Address = 0
  while at < own.end() {
    invariant spares_others((old self).stake(old store), @stake(store))

    for index in 0..own.part_count(at) {
      invariant spares_others((old self).stake(old store), @stake(store))

      item = own.item(at, index)
      if store.is_lent_part(item, loan) {
        own.set_item(at, index, @count_part(edit store, item, loan))
      }
    }

    at = own.after(at)
  }
}

inline fn Store.is_lent_part(self, value: Value, loan: Loan) -> Bool {
  value.has_reach(:part) and @is_in(value.address(), loan.version)
}

fn Guest.count_part(edit self, edit store: Store, value: Value, loan: Loan) -> Value {
  claim spares_others((old self).stake(old store), @stake(store))

  _ = @join_from(edit store, value.address(), loan.line)
  Value.of_cell(value.address(), :guest)
}
