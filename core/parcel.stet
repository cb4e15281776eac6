// What a seller has while no script of its own is at work: the arguments of one that's about to
// run, or the result of one that has finished. Nobody else can reach it, so it's a small heap
// that's freed all at once.

import ./heap { Heap }
import ./room { max_idle_parcel_bytes, max_idle_references }
import ./store { Kept, Store, spares_marketplace, spares_sellers }
import ./transfer { CopyError, Data }
import ./word { Address, Value, nil }

type Contents = nothing | arguments(Value) | result(Value)

pub type Parcel {
  contents: Contents = :nothing,
  heap: Heap = Heap(),

  // What the marketplace is billed for a result's own cells, and their references to shared ones.
  price: Int = 0,
  shared: List<Value> = [],
}

pub fn Parcel.new() -> Parcel { Parcel {} }

// The number of strings, lists and records, for tests. The list of arguments isn't a script's.
pub fn Parcel.cell_count(self) -> Int { @heap.cell_count() - Int(@contents is :arguments(_)) }

pub fn Parcel.put_arguments(edit self, arguments: [Data]) {
  @contents = :arguments(transfer.copy_list_in(edit @heap, :own, arguments))
}

// Moves the arguments to an empty heap, and to the first slots.
pub fn Parcel.take_arguments(edit self, edit heap: Heap, edit slots: [Value]) {
  :arguments(list) = @contents else panic("a script that hasn't run yet has its arguments")
  heap.take_cells(edit @heap)
  for index in 0..heap.item_count(list.address()) {
    slots[index] = heap.item(list.address(), index)
  }

  heap.free(list.address())
  @clear()
}

pub fn Parcel.discard_arguments(edit self) {
  if @contents is :arguments(_) { @clear() }
}

// Moves a script's result out of its heap, and onto the marketplace's bill.
pub fn Parcel.put_result(
  edit self,
  edit store: Store,
  edit from: Heap,
  edit pending: List<Address>,
  returned: Value,
) {
  claim @has_result()
  claim spares_sellers((old store).shared(), store.shared())
  claim spares_marketplace((old store).shared(), store.shared())

  edit shared = @shared
  (value, price) = @heap.move_in(edit from, returned, :own, edit pending, part => {
    shared.push(part.as_part())
    part.as_part()
  })

  for part in @shared { store.keep(part) }
  store.charge(price)
  (@contents, @price) = (:result(value), price)
}

pub fn Parcel.has_result(self) -> Bool { @contents is :result(_) }

pub fn Parcel.copy_result(self, store: Store, max_bytes: Int, max_depth: Int) -> Data
    fails CopyError {
  transfer.copy_out(@heap, store.heap, @returned(), max_bytes, max_depth)
}

// Moves the result to the shared store, and returns another reference to it.
pub fn Parcel.share_result(edit self, edit store: Store) -> Kept {
  kept = store.move_in(edit @heap, @returned(), has_shared_parts: not @shared.is_empty())
  @clear()
  @contents = :result(kept.value)
  @shared.push(kept.value)
  store.keep(kept.value)
  kept
}

pub fn Parcel.discard_result(edit self, edit store: Store) {
  claim (old self).has_result() or (identical(self, old self) and identical(store, old store))
  claim spares_sellers((old store).shared(), store.shared())

  if not @has_result() { return }
  for part in @shared { store.discard(part) }
  store.charge(-@price)
  @clear()
}

fn Parcel.returned(self) -> Value {
  :result(value) = @contents else panic("the caller has checked that there's a result")
  value
}

inline fn Parcel.clear(edit self) {
  (@contents, @price) = (:nothing, 0)
  @heap.clear(max_idle_parcel_bytes)
  if @shared.size > max_idle_references { @shared = [] } else { @shared.clear() }
}
