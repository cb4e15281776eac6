// Stores the values that any seller can reach, and counts each account's references to them.
//
// An account's count for a cell is the number of its own references to the cell, plus the number of
// times that the cell is an item of the other shared cells that it reaches. A value can't contain
// itself, so the count is above zero exactly when the account can reach the cell. The account is
// charged when the count leaves zero, and refunded when it gets back there.
//
// The marketplace's count is in the cell. A seller is a guest, and keeps its counts in a map of its
// own (guest.stet), and a cell's note is the number of its guests. No account changes another's
// counts, and a cell is freed once no account has one, unless it's on loan (loans.stet).

part bundles, guest, loans, store_changes, store_isolation, store_proofs

import bitset { BitSet }
import ./fault { Fault }
import ./gauge { Gauge, Span }
import ./heap { Cell, Contents, Heap, Tally, list_kind, record_kind }
import ./ledger { Ledger, LineId, OverQuota, Site }
import ./prices { field_price, list_price }
import ./transfer { Data }
import ./word { Address, Value, nil }

// A value that the marketplace holds under a name.
pub data Kept { value: Value, kind: KeptKind }

// What a published value is, which decides where its price is and how it's changed.
pub type KeptKind =
  // Nil, a Bool or a small number, which has no cell and costs nothing.
  | immediate
  // The host's data, with its bundle and its home (bundles.stet). It has no part twice, so a change
  // can tell which cells go, and keeps the bundle up to date.
  | host_data(BundleId, BatchId)
  // A result that referred to no shared value, and so came in as a bundle.
  | bundled_result(BundleId)
  // Any other result, with the price that it was measured at.
  | measured_result(Int)
  // A result may have a replaced part elsewhere too, and only a walk of it all would tell. So once
  // it's changed, it has no known price.
  | changed_result

// One publishing of a value under a name. No two in a machine have the same number.
pub data Edition { number: Int, kept: Kept }

pub type Store {
  pub readonly heap: Heap = Heap.with_marks(),
  pub readonly marketplace_bill: Int = 0,

  // The words of the heap that a cell starts at. An address is looked up here before anything is
  // written by it, so a stray one in a seller's script can't damage what another seller holds.
  starts: BitSet = BitSet(),

  bundles: List<Bundle> = [Bundle {}],
  vacant_bundles: List<BundleId> = [],
  batches: List<Batch> = [Batch { scope: no_scope }],
  vacant_batches: List<BatchId> = [],

  // The cells that a walk has yet to visit. A script can nest values too deeply for recursion.
  pending: List<Address> = [],

  gauge: Gauge = Gauge(),
}

pub fn Store.new() -> Store { Store {} }

// Bills the marketplace for cells that were put in the heap with its counts. A refund is negative.
pub fn Store.charge(edit self, bytes: Int) { @marketplace_bill += bytes }

// Copies in a value of the host's, and returns the marketplace's reference to it.
pub fn Store.add(edit self, data: Data) -> Kept {
  value = transfer.copy_in(edit @heap, :part, data)
  if not value.is_cell() { return Kept { value, kind: :immediate } }

  bundle = @add_bundle(value.address())
  home = @add_home(Scope { bundle })
  @charge(@admit(value, home))
  Kept { value, kind: :host_data(bundle, home) }
}

// The price of all of a published value's parts, if that's known without a walk.
pub inline fn Store.known_price(self, kept: Kept) -> Int? {
  match kept.kind {
    :immediate => 0
    :host_data(bundle, _) | :bundled_result(bundle) => @bundles[bundle].cost.price
    :measured_result(price) => price
    :changed_result => none
  }
}

// Gives up a value that was published.
pub fn Store.withdraw(edit self, kept: Kept) {
  claim spares_sellers((old self).shared(), @shared())

  if kept.kind is :host_data(_, home) { @leave_home(home) }
  @discard(kept.value)
}

// Counts a reference of the marketplace's to a shared value.
pub fn Store.keep(edit self, value: Value) {
  claim spares_sellers((old self).shared(), @shared())
    and spares_marketplace((old self).shared(), @shared())

  if not value.is_cell() { return }
  @count_up(value.address())
  while @pending.pop() is some(at) {
    @marketplace_bill += @heap.price(at)
    for index in 0..@heap.part_count(at) {
      item = @heap.item(at, index)
      if item.is_cell() { @count_up(item.address()) }
    }
  }
}

// Gives up a reference of the marketplace's.
pub fn Store.discard(edit self, value: Value) {
  claim spares_sellers((old self).shared(), @shared())

  if not value.is_cell() { return }
  @count_down(value.address())
  while @pending.pop() is some(at) {
    @marketplace_bill -= @heap.price(at)
    for index in 0..@heap.part_count(at) {
      item = @heap.item(at, index)
      if item.is_cell() { @count_down(item.address()) }
    }

    @free_if_unheld(at)
  }
}

// Moves a value in from a heap that the marketplace is billed for already. Its references to shared
// cells must have been counted, and the result is a reference in place of the caller's.
pub fn Store.move_in(edit self, edit from: Heap, root: Value, has_shared_parts: Bool) -> Kept {
  value = @heap.move_in(edit from, root, :part, edit @pending, part => part).0
  if not value.is_cell() { return Kept { value, kind: :immediate } }
  if has_shared_parts {
    @admit(value, no_batch)
    return Kept { value, kind: :measured_result(@gauge.price(@heap, value.address())) }
  }

  bundle = @add_bundle(value.address())
  @admit(value, @add_batch(Scope { bundle }))
  Kept { value, kind: :bundled_result(bundle) }
}

inline fn Store.has_cell(self, at: Address) -> Bool { at % 8 == 0 and @starts.has(at / 8) }

inline fn Store.count_up(edit self, at: Address) {
  require @has_cell(at)
  claim spares_sellers((old self).shared(), @shared())
    and spares_marketplace((old self).shared(), @shared())

  if not @is_kept(at) { @pending.push(at) }
  @heap.count_up(at)
  proof recounting_is_local((old self).shared(), @shared(), at)
}

inline fn Store.count_down(edit self, at: Address) {
  require @has_cell(at)
  claim spares_sellers((old self).shared(), @shared())

  if @heap.count_down(at) { @pending.push(at) }
  proof recounting_is_local((old self).shared(), @shared(), at)
}

inline fn Store.count_guests(edit self, at: Address, change: Int) {
  require @has_cell(at)
  claim adds_guests((old self).shared(), @shared(), at, change)

  @heap.set_note(at, u32(Int(@heap.header(at).note()) + change))
  proof recounting_is_local((old self).shared(), @shared(), at)
}

inline fn Store.is_kept(self, at: Address) -> Bool { @heap.header(at).has_references() }

inline fn Store.is_held(self, at: Address) -> Bool { @is_kept(at) or @is_held_by_seller(at) }

inline fn Store.is_held_by_seller(self, at: Address) -> Bool {
  @heap.header(at).note() > 0 or @is_on_loan(at)
}

inline fn Store.free_if_unheld(edit self, at: Address) {
  require @has_cell(at)
  claim spares_sellers((old self).shared(), @shared())
    and spares_marketplace((old self).shared(), @shared())

  if @is_held(at) { return }
  @starts.remove(at / 8)
  @shrink_batch(@heap.mark(at))
  @heap.free_marked(at)
  proof heap.cell_is_in_heap(old @heap, at)
  proof freeing_is_local((old self).shared(), @shared(), at)
}
