// Changes one part of a value that the marketplace holds.
//
// A list or a record on the way to the part is edited in place if nobody could tell. From the first
// one that anything else refers to, they're copied, and the copies share all their other items.

part of store

// A list or a record that a path goes through, and the position of the item that it picks. If
// that's a field which the record lacks, the position is where its name would go.
type Turn { at: Address, index: Int, is_missing: Bool = false }

// Where a change goes. The turns from `first_copied` on are copied.
type Route {
  whole: Value,
  turns: List<Turn>,
  first_copied: Int,
  last_step: read Data,
  replaced: Value,
}

inline fn Route.copied(self) -> [Turn] { @turns[@first_copied..] }

// The one turn that's edited in place, unless they're all copied.
inline fn Route.edited(self) -> Turn? { @turns.get(@first_copied - 1) }

// Trades the marketplace's reference to `whole` for one to a value that has `data` at the end of
// the path, and is otherwise the same.
pub fn Store.change(edit self, whole: Kept, path: [Data], data: Data) -> Kept fails Fault {
  require not path.is_empty()
  claim if fails fault {
    identical(self, old self) and fault is :wrong_type | :out_of_range
  }

  (turns, replaced) = follow(@heap, whole.value, path)
  first_copied = turns.find_where(turn => not @can_edit(turn)) else turns.size
  route = Route {
    whole: whole.value,
    turns,
    first_copied,
    last_step: path[path.size - 1],
    replaced,
  }

  if whole.kind is :host_data(bundle, home) { return @change_host_data(bundle, home, route, data) }
  @change_result(route, data)
}

// The cells that go and come change the bundle's cost, and so may the one that's edited.
inline fn Store.change_host_data(
  edit self,
  bundle: BundleId,
  old_home: BatchId,
  route: Route,
  data: Data,
) -> Kept {
  home = @begin_change(bundle, old_home)
  @depart_all(route.copied(), route.replaced)

  edited = route.edited()
  if edited is some(turn) { @bundles[bundle].cost.subtract(@cost_of(turn.at)) }
  root = @rewrite(route, data, home)
  if edited is some(turn) { @bundles[bundle].cost.add(@cost_of(turn.at)) }

  @bundles[bundle].root = root.address()
  Kept { value: root, kind: :host_data(bundle, home) }
}

fn Store.change_result(edit self, route: Route, data: Data) -> Kept {
  if route.edited() is some(turn) { @break_bundle(turn.at) }
  Kept { value: @rewrite(route, data, no_batch), kind: :changed_result }
}

// Puts the data at the end of the route, and returns the whole value. New cells join `batch`.
inline fn Store.rewrite(edit self, route: Route, data: Data, batch: BatchId) -> Value {
  var value = @add_part(data, batch), name = nil
  if route.turns[route.turns.size - 1].is_missing { name = @add_part(route.last_step, batch) }

  for turn in reverse route.copied() {
    at = @duplicate(turn)
    @put(Turn { ..turn, at }, name, value)
    value = Value.of_cell(at, :part)
    @admit(value, batch)
  }

  if route.edited() is some(turn) {
    @put(turn, name, value)
    return route.whole
  }

  @discard(route.whole)
  value
}

// Returns the turns that a path takes, and the part that it leads to.
fn follow(shared: Heap, whole: Value, path: [Data]) -> (List<Turn>, Value) fails Fault {
  var turns = List<Turn>(), part = whole
  for step in path {
    turn = turn_into(shared, part, step)
    part = if turn.is_missing { nil } else { shared.item(turn.at, turn.index) }
    turns.push(turn)
  }

  (turns, part)
}

fn turn_into(shared: Heap, parent: Value, step: Data) -> Turn fails Fault {
  if not parent.is_cell() { fail :wrong_type }
  at = parent.address()
  match step {
    :int(index) if shared.header(at).kind() == list_kind => {
      if not 0 <= index < shared.item_count(at) { fail :out_of_range }
      Turn { at, index }
    }
    :string(_) if shared.header(at).kind() == record_kind => {
      // The name is kept out of the store, since a later step may fail.
      var scratch = Heap()
      name = transfer.copy_in(edit scratch, :own, step)
      match scratch.find_field(shared, parent, name) {
        :found(index) => Turn { at, index: index + 1 }
        :belongs(index) => Turn { at, index, is_missing: true }
      }
    }
    else => fail :wrong_type
  }
}

// Whether the cell has just the reference that the path came by. A small record may also lack the
// room for another field.
fn Store.can_edit(self, turn: Turn) -> Bool {
  header = @heap.header(turn.at)
  header.has_one_reference()
    and not @is_held_by_seller(turn.at)
    and (header.is_large() or not turn.is_missing)
}

// Calls `depart` for each copied cell, and each cell of the replaced tree.
fn Store.depart_all(edit self, copied: [Turn], replaced: Value) {
  var batch = no_batch
  for turn in copied { @depart(turn.at, edit batch) }
  if replaced.is_cell() { @pending.push(replaced.address()) }
  while @pending.pop() is some(at) {
    @depart(at, edit batch)
    for index in 0..@heap.part_count(at) {
      item = @heap.item(at, index)
      if item.is_cell() { @pending.push(item.address()) }
    }
  }
}

// Copies in data that's to be part of a value.
fn Store.add_part(edit self, data: Data, batch: BatchId) -> Value {
  value = transfer.copy_in(edit @heap, :part, data)
  @charge(@admit(value, batch))
  value
}

// Copies the turn's list or record, with room for the field if it's missing. The copy has yet to be
// admitted.
fn Store.duplicate(edit self, turn: Turn) -> Address {
  size = @heap.item_count(turn.at)
  at = @heap.new_items(0, @heap.header(turn.at).kind(), size + 2 * Int(turn.is_missing))
  for index in 0..size {
    item = @heap.item(turn.at, index)
    if item.is_cell() { @count_up(item.address()) }
    @heap.push(at, item)
  }

  @charge(@heap.price(at))
  at
}

// Gives the turn's cell the caller's reference to `value`, and to `name` if the field is missing.
fn Store.put(edit self, turn: Turn, name: Value, value: Value) {
  if turn.is_missing {
    @heap.insert_field(turn.at, turn.index, name, value)
    @charge(field_price)
  } else {
    dropped = @heap.item(turn.at, turn.index)
    @heap.set_item(turn.at, turn.index, value)
    @discard(dropped)
  }
}
