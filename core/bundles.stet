// Knows which cells a shared value has and what they cost, so that it can be lent (loans.stet).
//
// A *bundle* is a value that came into the store in one piece, with no part that was there before.
// What's on loan has to stay as it is, so a change that's made during a loan begins a new *version*
// of the bundle, which shares most of its cells with the last.
//
// A change only adds new cells, so each cell is in one unbroken run of versions, which is its
// *scope*. A cell's mark names a *batch* of cells that have the same scope. So a new version marks
// only the cells that come and go. The batch that a change's new cells join is the bundle's *home*.
// Only the host's data has one, since a result's bundle doesn't follow its changes.

part of store

// Bundle 0 and batch 0 stand for none.
pub type BundleId = Int
pub type BatchId = Int

const no_batch: BatchId = 0

// The root and the cost are the latest version's, which is the only one that can be lent. An id is
// free again once all its batches are.
type Bundle {
  root: Address = 0,
  cost: Cost = Cost {},

  // Whether the latest version still has just the cells that its root reaches.
  is_intact: Bool = false,
  latest: Int = 0,
  batch_count: Int = 0,

  // The number of each loan's version, in order.
  lent: List<Int> = [],
}
  claim every i in 0..@lent.size {
    @lent[i] <= @latest and every j in 0..i { @lent[j] <= @lent[i] }
  }

// The sums of some cells' prices, and of their `walk_cost`.
type Cost { price: Int = 0, walk: Int = 0 }

inline fn Cost.add(edit self, other: Cost) {
  @price += other.price
  @walk += other.walk
}

inline fn Cost.subtract(edit self, other: Cost) {
  @price -= other.price
  @walk -= other.walk
}

pub data Version { bundle: BundleId, number: Int }
pub data Scope { bundle: BundleId, first: Int = 0, last: Int = Int.max_value() }

const no_scope = Scope { bundle: 0, last: -1 }

pub inline fn Scope.has(self, version: Version) -> Bool {
  version.bundle == @bundle and @first <= version.number <= @last
}

// An id is free again once all its cells are.
type Batch { scope: Scope, cell_count: Int = 0 }

inline fn Bundle.can_lend(self, at: Address) -> Bool { @is_intact and @root == at }

inline fn Bundle.lend(edit self) { @lent.push(@latest) }

inline fn Bundle.take_back(edit self, number: Int) {
  if @lent.last() == number {
    @lent.pop()
    return
  }

  position = @lent.partition_point(each => each <= number) - 1
  if @lent.get(position) != number { panic("only a version that was lent comes back") }
  @lent.remove(position)
}

// Whether any version from `first` to `last` is on loan.
inline fn Bundle.has_lent(self, first: Int, last: Int) -> Bool {
  claim result == (@lent.count(number => first <= number <= last) > 0)

  if @lent.is_empty() { return false }
  @lent.get(@lent.partition_point(each => each < first)) is some(number) and number <= last
}

inline fn Store.scope_of(self, at: Address) -> Scope { @batches[@heap.mark(at)].scope }

inline fn Store.is_in(self, at: Address, version: Version) -> Bool { @scope_of(at).has(version) }

inline fn Store.is_on_loan(self, at: Address) -> Bool {
  scope = @scope_of(at)
  @bundles[scope.bundle].has_lent(scope.first, scope.last)
}

// A cell's price, without the text and the lists of numbers that a walk doesn't read.
inline fn Store.walk_cost(self, at: Address) -> Int { list_price(@heap.part_count(at)) }

inline fn Store.cost_of(self, at: Address) -> Cost {
  Cost { price: @heap.price(at), walk: @walk_cost(at) }
}

// Makes a bundle, whose cells have yet to be admitted.
fn Store.add_bundle(edit self, root: Address) -> BundleId {
  id = @vacant_bundles.pop() else @bundles.size
  @bundles.grow_to(id + 1, Bundle {})
  @bundles[id] = Bundle { root, is_intact: true }
  id
}

// Records the cells of a value that have just been put in the heap, and adds them to a batch and to
// its bundle's cost. Returns their price.
fn Store.admit(edit self, value: Value, id: BatchId) -> ignorable Int {
  if not value.is_cell() { return 0 }
  @gauge.make_room(@heap)
  var added = Admitted {}
  @admit_cell(value.address(), id, edit added)
  while @pending.pop() is some(at) {
    for index in 0..@heap.part_count(at) {
      item = @heap.item(at, index)
      if item.is_cell() { @admit_cell(item.address(), id, edit added) }
    }
  }

  if id != no_batch {
    @batches[id].cell_count += added.cell_count
    @bundles[@batches[id].scope.bundle].cost.add(added.cost)
  }

  added.cost.price
}

type Admitted { cell_count: Int = 0, cost: Cost = Cost {} }

inline fn Store.admit_cell(edit self, at: Address, id: BatchId, edit added: Admitted) {
  if not @starts.add(at / 8) { return }
  @heap.set_mark(at, id)
  if @heap.header(at).has_items() { @pending.push(at) }
  added.cell_count += 1
  added.cost.add(@cost_of(at))
}

fn Store.add_batch(edit self, scope: Scope) -> BatchId {
  id = @vacant_batches.pop() else @batches.size
  @batches.grow_to(id + 1, Batch { scope })
  @batches[id] = Batch { scope }
  @bundles[scope.bundle].batch_count += 1
  id
}

inline fn Store.shrink_batch(edit self, id: BatchId) {
  claim identical(@shared(), (old self).shared())

  if id == no_batch { return }
  @batches[id].cell_count -= 1
  if @batches[id].cell_count > 0 { return }

  @vacant_batches.push(id)
  bundle = @batches[id].scope.bundle
  @bundles[bundle].batch_count -= 1
  if @bundles[bundle].batch_count == 0 { @vacant_bundles.push(bundle) }
}

// A home counts one extra cell, so that it keeps its id even while it has none.
fn Store.add_home(edit self, scope: Scope) -> BatchId {
  home = @add_batch(scope)
  @batches[home].cell_count += 1
  home
}

inline fn Store.leave_home(edit self, home: BatchId) { @shrink_batch(home) }

// Begins a new version if the latest is on loan, and returns the bundle's home from now on.
fn Store.begin_change(edit self, bundle: BundleId, home: BatchId) -> BatchId {
  latest = @bundles[bundle].latest
  if not @bundles[bundle].has_lent(latest, latest) { return home }

  @bundles[bundle].latest += 1
  new_home = @add_home(Scope { bundle, first: latest + 1 })
  @leave_home(home)
  new_home
}

// Call this for a cell that's edited without its bundle following. If it's in the latest version,
// that no longer has the bundle's cost, and mustn't be lent again.
fn Store.break_bundle(edit self, at: Address) {
  scope = @scope_of(at)
  edit bundle = @bundles[scope.bundle]
  if bundle.latest <= scope.last { bundle.is_intact = false }
}

// Takes a cell out of its bundle's latest version. If an earlier one has it on loan, it needs a
// batch that ends there. `batch` is the last one that this change made, which usually suits.
fn Store.depart(edit self, at: Address, edit batch: BatchId) {
  (id, scope) = (@heap.mark(at), @scope_of(at))
  @bundles[scope.bundle].cost.subtract(@cost_of(at))
  if @is_on_loan(at) {
    earlier = Scope { ..scope, last: @bundles[scope.bundle].latest - 1 }
    if @batches[batch].scope != earlier { batch = @add_batch(earlier) }
    @batches[batch].cell_count += 1
    @heap.set_mark(at, batch)
  } else {
    @heap.set_mark(at, no_batch)
  }

  @shrink_batch(id)
}
