// Changes one part of a value that the marketplace holds.
//
// A list or a record on the way to the part is edited in place if nobody could tell. From the first
// one that anything else refers to, they're copied, and the copies share all their other items.

part of store

// A list or a record that a path goes through, and the position of the item that it picks. If
// that's a field which the record lacks, the position is where its name would go.
type Turn { at: Address, index: Int, is_missing: Bool = false }

// Trades the marketplace's reference to `whole` for one to a value that has `data` at the end of
// the path, and is otherwise the same.
pub fn Store.change(edit self, whole: Kept, path: [Data], data: Data) -> Kept fails Fault {
  require not path.is_empty()
  claim if fails fault {
    identical(self, old self) and fault is :wrong_type | :out_of_range
  }

  (turns, replaced) = follow(@heap, whole.value, path)
  first_copied = turns.find_where(turn => not @can_edit(turn)) else turns.size
  var price = whole.price, home = whole.home
  if home != 0 {
    home = @begin_change(home)
    price -= @depart_all(turns[first_copied..], replaced)
  }

  var value = @add_part(data, home, edit price), name = nil
  if turns[turns.size - 1].is_missing {
    name = @add_part(path[path.size - 1], home, edit price)
    price += field_price
  }

  for turn in reverse turns[first_copied..] {
    at = @duplicate(turn)
    @put(Turn { ..turn, at }, name, value)
    value = Value.of_cell(at, :part)
    @admit(value, home)
  }

  root = if first_copied == 0 { value } else { whole.value }
  if first_copied == 0 {
    @discard(whole.value)
  } else {
    @put_in_place(turns[first_copied - 1], name, value)
  }

  // A result may still have the replaced cells elsewhere, and only a walk of it all would tell.
  if home == 0 { return Kept { value: root, price: unknown_price } }
  edit bundle = @bundles[@batches[home].scope.bundle]
  (bundle.root, bundle.price) = (root.address(), price)
  Kept { value: root, price, home }
}

// Returns the turns that a path takes, and the part that it leads to.
fn follow(shared: Heap, whole: Value, path: [Data]) -> (List<Turn>, Value) fails Fault {
  var turns = List<Turn>(), part = whole
  for step in path {
    turn = turn_into(shared, part, step)
    part = if turn.is_missing { nil } else { shared.item(turn.at, turn.index) }
    turns.push(turn)
  }

  (turns, part)
}

fn turn_into(shared: Heap, parent: Value, step: Data) -> Turn fails Fault {
  if not parent.is_cell() { fail :wrong_type }
  at = parent.address()
  match step {
    :int(index) if shared.header(at).kind() == list_kind => {
      if not 0 <= index < shared.item_count(at) { fail :out_of_range }
      Turn { at, index }
    }
    :string(_) if shared.header(at).kind() == record_kind => {
      // The name is kept out of the store, since a later step may fail.
      var scratch = Heap()
      name = transfer.copy_in(edit scratch, :own, step)
      match scratch.find_field(shared, parent, name) {
        :found(index) => Turn { at, index: index + 1 }
        :belongs(index) => Turn { at, index, is_missing: true }
      }
    }
    else => fail :wrong_type
  }
}

// Whether the cell has just the reference that the path came by. A small record may also lack the
// room for another field.
fn Store.can_edit(self, turn: Turn) -> Bool {
  header = @heap.header(turn.at)
  header.has_one_reference()
    and not @is_held_by_seller(turn.at)
    and (header.is_large() or not turn.is_missing)
}

// Calls `depart` for each copied cell, and each cell of the replaced tree. Returns that tree's
// price.
fn Store.depart_all(edit self, copied: [Turn], replaced: Value) -> Int {
  var price = 0, batch: BatchId = 0
  for turn in copied { @depart(turn.at, edit batch) }
  if replaced.is_cell() { @pending.push(replaced.address()) }
  while @pending.pop() is some(at) {
    @depart(at, edit batch)
    price += @heap.price(at)
    for index in 0..@heap.part_count(at) {
      item = @heap.item(at, index)
      if item.is_cell() { @pending.push(item.address()) }
    }
  }

  price
}

// Copies in data that's to be part of a value, and adds to that value's price.
fn Store.add_part(edit self, data: Data, home: BatchId, edit whole_price: Int) -> Value {
  (value, price) = @copy_in(data)
  @admit(value, home)
  whole_price += price
  value
}

// Copies the turn's list or record, with room for the field if it's missing. The copy has yet to be
// admitted.
fn Store.duplicate(edit self, turn: Turn) -> Address {
  size = @heap.item_count(turn.at)
  at = @heap.new_items(0, @heap.header(turn.at).kind(), size + 2 * Int(turn.is_missing))
  for index in 0..size {
    item = @heap.item(turn.at, index)
    if item.is_cell() { @count_up(item.address()) }
    @heap.push(at, item)
  }

  @charge(@heap.price(at))
  at
}

// Gives the turn's cell the caller's reference to `value`, and to `name` if the field is missing.
fn Store.put(edit self, turn: Turn, name: Value, value: Value) {
  if turn.is_missing {
    @heap.insert_field(turn.at, turn.index, name, value)
    @charge(field_price)
  } else {
    dropped = @heap.item(turn.at, turn.index)
    @heap.set_item(turn.at, turn.index, value)
    @discard(dropped)
  }
}

// The same, for a cell that may be in a bundle's latest version. That then no longer has the
// bundle's price, so it can't be lent unless the caller gives it its root again.
fn Store.put_in_place(edit self, turn: Turn, name: Value, value: Value) {
  (scope, cost) = (@scope_of(turn.at), @walk_cost(turn.at))
  @put(turn, name, value)
  if scope.last < @bundles[scope.bundle].latest { return }
  @bundles[scope.bundle].root = none
  @bundles[scope.bundle].walk_cost += @walk_cost(turn.at) - cost
}
