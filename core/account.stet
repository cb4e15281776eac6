// All that one running script reaches, and its bill for it.
//
// The cells that the script made are in a heap of its own. A cell's count is the number of slots
// and items that hold it, and its note is the ledger's line that was charged for it.

import ./heap { Header, Heap, string_kind }
import ./ledger { Ledger, LineId, Site }
import ./prices { string_price }
import ./store { Guest, Stake, Store, spares_others }
import ./word { Address, Value }

pub type Account {
  pub ledger: Ledger = Ledger(0, 0),
  pub heap: Heap = Heap(),
  pub guest: Guest = Guest(),

  // The cells that a walk has yet to visit. A script can nest values too deeply for recursion.
  pub pending: List<Address> = [],
}

pub fn Account.new() -> Account { Account {} }

pub spec fn Account.stake(self, store: Store) -> Stake { @guest.stake(store) }

pub spec fn Account.holds_the_same(self, before: Account) -> Bool {
  identical(@guest.holds(), before.guest.holds())
}

// Whether the ledger has had one charge and no refund, which wasn't for a shared value.
pub spec fn Account.has_paid_since(self, before: Account) -> Bool {
  @ledger.bill >= before.ledger.bill
    and @ledger.peak == max(before.ledger.peak, @ledger.bill)
    and @ledger.quota == before.ledger.quota
    and @holds_the_same(before)
}

// Whether the bill has gone up by exactly the price of a cell that the script has just made.
pub spec fn Account.has_paid_for(self, made: Value, before: Account) -> Bool {
  @ledger.bill == before.ledger.bill + @heap.price(made.address())
}

// The heap that a value's cell is in.
pub inline fn Account.holder(self, store: Store, value: Value) -> read Heap {
  @heap.holder(store.heap, value)
}

pub inline fn Account.header(self, store: Store, value: Value) -> Header {
  @holder(store, value).header(value.address())
}

// Counts another reference to a value that the account already reaches, which costs it nothing.
pub inline fn Account.retain(edit self, value: Value) {
  if value.has_reach(:own) {
    @heap.count_up(value.address())
  } else if value.is_counted() {
    @guest.retain(value)
  }
}

// Returns a new reference to an item of a list or a record.
pub inline fn Account.retain_item(edit self, store: Store, parent: Value, index: Int) -> Value {
  var item = @holder(store, parent).item(parent.address(), index)
  if parent.has_reach(:guest) and item.is_cell() { item = Value.of_cell(item.address(), :guest) }
  @retain(item)
  item
}

// Returns a new reference to a shared value, and pays for it as `Guest.load` says.
pub inline fn Account.load(
  edit self,
  edit store: Store,
  site: Site,
  value: Value,
  whole_price: Int?,
) -> Value {
  @guest.load(edit store, edit @ledger, @heap, site, value, whole_price)
}

// Whether the script made the value, and the caller has the only reference to it. Nobody can tell
// if such a cell is edited. A shared value never counts, or what one seller needed would depend on
// what the others were holding.
pub inline fn Account.is_sole(self, value: Value) -> Bool {
  value.has_reach(:own) and @heap.header(value.address()).has_one_reference()
}

// Gives up a counted reference, and refunds everything that the account could only reach through
// it.
pub fn Account.release(edit self, edit store: Store, value: Value) {
  claim spares_others((old self).stake(old store), @stake(store))

  @count_down(edit store, value)
  if not @pending.is_empty() { @free_pending(edit store) }
}

// Releases a counted reference and returns true, if that frees no more than a small string.
pub inline fn Account.release_quickly(edit self, value: Value) -> Bool {
  spec is_freed = result and (old @heap).header(value.address()).has_one_reference()
  claim if not result { identical(self, old self) }
  claim identical(@guest, old @guest) and @ledger.peak == old @ledger.peak
  claim @ledger.bill
    == old @ledger.bill - if is_freed { (old @heap).price(value.address()) } else { 0 }

  if value.is_shared() { return false }
  at = value.address()
  header = @heap.header(at)
  if @heap.count_down_quickly(at, header) { return true }
  if not header.has_one_reference() or not header.is_small(string_kind) { return false }
  @heap.free_small(at, header)
  @ledger.refund(LineId(header.note()), string_price(header.used()))
  true
}

// Works out the price of all that the account holds from the values themselves. That's its bill, if
// each payment and each refund so far was exact.
//
// It also checks that the counts add up to the references. If they didn't, the script would have
// been billed for something that it can't reach, or could have lost something that it can.
pub fn Account.appraise(self, store: Store, references_in_slots: Int) -> Int {
  (own, shared) = (@heap.tally(), @guest.tally(store))
  if own.counts + shared.counts != references_in_slots + own.references + shared.references {
    panic("a value is counted once for each reference to it")
  }

  own.price + shared.price
}

inline fn Account.count_down(edit self, edit store: Store, value: Value) {
  claim spares_others((old self).stake(old store), @stake(store))

  if value.is_shared() { return @guest.release(edit store, edit @ledger, value) }

  at = value.address()
  if not @heap.count_down(at) { return }

  header = @heap.header(at)
  if not header.is_number() { @ledger.refund(LineId(header.note()), @heap.price(at)) }
  if header.has_items() { @pending.push(at) } else { @heap.free(at) }
}

fn Account.free_pending(edit self, edit store: Store) {
  claim spares_others((old self).stake(old store), @stake(store))

  while @pending.pop() is some(at) {
    is_large = @heap.header(at).is_large()
    for index in 0..@heap.part_count(at) {
      item = if is_large { @heap.large_item(at, index) } else { @heap.small_item(at, index) }
      if item.is_counted() { @count_down(edit store, item) }
    }

    @heap.free(at)
  }
}
