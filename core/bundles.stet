// Knows which cells a shared value has and what they cost, so that it can be lent (loans.stet).
//
// A *bundle* is a value that came into the store in one piece, with no part that was there before.
// What's on loan has to stay as it is, so a change that's made during a loan begins a new *version*
// of the bundle, which shares most of its cells with the last.
//
// A change only adds new cells, so each cell is in one unbroken run of versions, which is its
// *scope*. A cell's mark names a *batch* of cells that have the same scope. So a new version marks
// only the cells that come and go.

part of store

// Bundle 0 and batch 0 stand for none.
pub type BundleId = Int
pub type BatchId = Int

// The root, the price and the walk's cost are the latest version's, which is the only one that can
// be lent. An id is free again once all its batches are.
type Bundle {
  root: Address? = none,
  price: Int = 0,
  walk_cost: Int = 0,
  latest: Int = 0,
  batch_count: Int = 0,

  // The number of each loan's version, in order.
  lent: List<Int> = [],
}
  claim every i in 0..@lent.size {
    @lent[i] <= @latest and every j in 0..i { @lent[j] <= @lent[i] }
  }

pub data Version { bundle: BundleId, number: Int }
pub data Scope { bundle: BundleId, first: Int = 0, last: Int = Int.max_value() }

const no_scope = Scope { bundle: 0, last: -1 }

pub inline fn Scope.has(self, version: Version) -> Bool {
  version.bundle == @bundle and @first <= version.number <= @last
}

// An id is free again once all its cells are. A value's home counts one extra, to keep its id.
type Batch { scope: Scope, cell_count: Int = 0 }

inline fn Bundle.lend(edit self) { @lent.push(@latest) }

inline fn Bundle.take_back(edit self, number: Int) {
  if @lent.last() == number {
    @lent.pop()
    return
  }

  position = @lent.partition_point(each => each <= number) - 1
  if @lent.get(position) != number { panic("only a version that was lent comes back") }
  @lent.remove(position)
}

// Whether any version from `first` to `last` is on loan.
inline fn Bundle.has_lent(self, first: Int, last: Int) -> Bool {
  claim result == (@lent.count(number => first <= number <= last) > 0)

  if @lent.is_empty() { return false }
  @lent.get(@lent.partition_point(each => each < first)) is some(number) and number <= last
}

inline fn Store.scope_of(self, at: Address) -> Scope { @batches[@heap.mark(at)].scope }

inline fn Store.is_in(self, at: Address, version: Version) -> Bool { @scope_of(at).has(version) }

inline fn Store.is_on_loan(self, at: Address) -> Bool {
  scope = @scope_of(at)
  @bundles[scope.bundle].has_lent(scope.first, scope.last)
}

// A cell's price, without the text and the lists of numbers that a walk doesn't read.
inline fn Store.walk_cost(self, at: Address) -> Int { list_price(@heap.part_count(at)) }

// Makes a bundle of a value whose cells have all just been put in the heap, and returns its batch.
fn Store.admit_bundle(edit self, value: Value, price: Int) -> BatchId {
  if not value.is_cell() { return 0 }
  bundle = @vacant_bundles.pop() else @bundles.size
  @bundles.grow_to(bundle + 1, Bundle {})
  @bundles[bundle] = Bundle { root: value.address(), price }

  id = @add_batch(Scope { bundle })
  @admit(value, id)
  id
}

// Records the cells of a value that have just been put in the heap, and adds them to a batch.
fn Store.admit(edit self, value: Value, id: BatchId) {
  if not value.is_cell() { return }
  @gauge.make_room(@heap)
  var added = Admitted {}
  @admit_cell(value.address(), id, edit added)
  while @pending.pop() is some(at) {
    for index in 0..@heap.part_count(at) {
      item = @heap.item(at, index)
      if item.is_cell() { @admit_cell(item.address(), id, edit added) }
    }
  }

  if id == 0 { return }
  @batches[id].cell_count += added.cell_count
  @bundles[@batches[id].scope.bundle].walk_cost += added.walk_cost
}

type Admitted { cell_count: Int = 0, walk_cost: Int = 0 }

inline fn Store.admit_cell(edit self, at: Address, id: BatchId, edit added: Admitted) {
  if not @starts.add(at / 8) { return }
  @heap.set_mark(at, id)
  if @heap.header(at).has_items() { @pending.push(at) }
  added.cell_count += 1
  added.walk_cost += @walk_cost(at)
}

fn Store.add_batch(edit self, scope: Scope) -> BatchId {
  id = @vacant_batches.pop() else @batches.size
  @batches.grow_to(id + 1, Batch { scope })
  @batches[id] = Batch { scope }
  @bundles[scope.bundle].batch_count += 1
  id
}

inline fn Store.shrink_batch(edit self, id: BatchId) {
  claim identical(@shared(), (old self).shared())

  if id == 0 { return }
  @batches[id].cell_count -= 1
  if @batches[id].cell_count > 0 { return }

  @vacant_batches.push(id)
  bundle = @batches[id].scope.bundle
  @bundles[bundle].batch_count -= 1
  if @bundles[bundle].batch_count == 0 { @vacant_bundles.push(bundle) }
}

// Begins a new version if the latest is on loan, and returns the value's home from now on.
fn Store.begin_change(edit self, home: BatchId) -> BatchId {
  bundle = @batches[home].scope.bundle
  latest = @bundles[bundle].latest
  if not @bundles[bundle].has_lent(latest, latest) { return home }

  @bundles[bundle].latest += 1
  id = @add_batch(Scope { bundle, first: latest + 1 })
  @batches[id].cell_count += 1
  @shrink_batch(home)
  id
}

// Takes a cell out of its bundle's latest version. If an earlier one has it on loan, it needs a
// batch that ends there. `batch` is the last one that this change made, which usually suits.
fn Store.depart(edit self, at: Address, edit batch: BatchId) {
  (id, scope) = (@heap.mark(at), @scope_of(at))
  @bundles[scope.bundle].walk_cost -= @walk_cost(at)
  if @is_on_loan(at) {
    earlier = Scope { ..scope, last: @bundles[scope.bundle].latest - 1 }
    if @batches[batch].scope != earlier { batch = @add_batch(earlier) }
    @batches[batch].cell_count += 1
    @heap.set_mark(at, batch)
  } else {
    @heap.set_mark(at, 0)
  }

  @shrink_batch(id)
}
