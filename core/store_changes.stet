// Makes a shared value that differs from another in one part.
//
// Anyone may be holding the old value, so none of its items is overwritten. The lists and records
// on the way to the part are copied, and the copies refer to the same cells for everything else.

part of store

// A list or a record that a path goes through, and the position of the item that it picks. If
// that's a field which the record lacks, the position is where its name would go.
type Turn { at: Address, index: Int, missing_name: Str? = none }

// Returns the marketplace's reference to a value that has `data` at the end of the path, and is
// otherwise like `whole`.
pub fn Store.add_changed(edit self, whole: Kept, path: [Data], data: Data) -> Kept fails Fault {
  var turns = List<Turn>(), part = whole.value
  for step in path {
    turn = turn_into(@heap, part, step)
    part = if turn.missing_name is none { @heap.item(turn.at, turn.index) } else { nil }
    turns.push(turn)
  }

  bill = @marketplace_bill
  var value = @copy_in(data).0
  for turn in reverse turns { value = @copy_with(turn, value) }
  @admit(value, none)

  // A result may still have the replaced cells elsewhere, and only a walk of it all would tell.
  if not whole.is_tree { return Kept { value, price: unknown_price } }
  replaced = turns.map(turn => turn.at) + @cells_of_tree(part)
  price = whole.price + (@marketplace_bill - bill) - replaced.sum(at => @heap.price(at))
  Kept { ..whole, value, price }
}

fn Store.cells_of_tree(edit self, root: Value) -> List<Address> {
  var cells = List<Address>()
  if root.is_cell() { @pending.push(root.address()) }
  while @pending.pop() is some(at) {
    cells.push(at)
    for index in 0..@heap.part_count(at) {
      item = @heap.item(at, index)
      if item.is_cell() { @pending.push(item.address()) }
    }
  }

  cells
}

fn turn_into(shared: Heap, parent: Value, step: Data) -> Turn fails Fault {
  from step

  if not parent.is_cell() { fail :wrong_type }
  at = parent.address()
  match step {
    :int(index) if shared.header(at).kind() == list_kind => {
      if not 0 <= index < shared.item_count(at) { fail :out_of_range }
      Turn { at, index }
    }
    :string(name) if shared.header(at).kind() == record_kind => {
      // The name is kept out of the store, since a later step may fail.
      var scratch = Heap()
      key = transfer.copy_in(edit scratch, :own, step)
      match scratch.find_field(shared, parent, key) {
        :found(index) => Turn { at, index: index + 1 }
        :belongs(index) => Turn { at, index, missing_name: name }
      }
    }
    else => fail :wrong_type
  }
}

// Copies a list or a record, with `value` as the item that the turn picks. The copy takes over that
// reference.
fn Store.copy_with(edit self, turn: Turn, value: Value) -> Value {
  (size, is_added) = (@heap.item_count(turn.at), turn.missing_name is not none)
  at = @heap.new_items(0, @heap.header(turn.at).kind(), if is_added { size + 2 } else { size })
  for index in 0..size {
    if index == turn.index and not is_added {
      @heap.push(at, value)
    } else {
      item = @heap.item(turn.at, index)
      @keep(item)
      @heap.push(at, item)
    }
  }

  if turn.missing_name is some(text) {
    name = @copy_in(:string(text)).0
    @heap.insert_field(at, turn.index, name, value)
  }

  @charge(@heap.price(at))
  Value.of_cell(at, :part)
}
