// Moves cells from one heap to another.

part of heap

// Gives an empty heap the cells of another, which is then only fit to be cleared. Each of them has
// to have just one reference.
pub inline fn Heap.take_cells(edit self, edit from: Heap) {
  @top = from.top
  if @top > @memory.size {
    swap(edit @memory, edit from.memory)
  } else {
    @memory[..@top].copy_from(from.memory[..@top])
  }

  if not from.large.rows.is_empty() { swap(edit @large, edit from.large) }
}

// Moves the cells that `root` reaches out of another heap, which is then only fit to be cleared.
// Returns the new root and their price. A shared cell stays where it is, and `on_shared` says what
// each reference to one becomes. A cell keeps its note only if it's still a script's own.
pub inline fn Heap.move_in(
  edit self,
  edit from: Heap,
  root: Value,
  reach: Reach,
  edit pending: List<Address>,
  on_shared: fn(Value) -> Value,
) -> (Value, Int) {
  if not root.has_reach(:own) {
    return (if root.is_shared() { on_shared(root) } else { root }, 0)
  }

  var price = 0
  moved = @forward(edit from, root.address(), reach, edit pending, edit price)
  while pending.pop() is some(at) {
    is_large = @header(at).is_large()
    for index in 0..@part_count(at) {
      var item = if is_large { @large_item(at, index) } else { @small_item(at, index) }
      if item.has_reach(:own) {
        item =
          Value.of_cell(@forward(edit from, item.address(), reach, edit pending, edit price), reach)
      } else if item.is_shared() {
        item = on_shared(item)
      } else {
        continue
      }

      if is_large { @set_large_item(at, index, item) } else { @set_small_item(at, index, item) }
    }
  }

  (Value.of_cell(moved, reach), price)
}

// Moves one cell, which leaves its new address in place of its contents.
inline fn Heap.forward(
  edit self,
  edit from: Heap,
  source: Address,
  reach: Reach,
  edit pending: List<Address>,
  edit price: Int,
) -> Address {
  header = from.header(source)
  if header.is_small(moved_kind) {
    moved = from.word(source + header_size)
    @count_up(moved)
    return moved
  }

  note = if reach is :own { header.note() } else { 0 }
  var at: Address = 0
  if header.is_large() {
    price += from.price(source)
    at = @new_large(note, header.kind(), from.take_large(source))
    if header.has_items() { pending.push(at) }
  } else {
    class = class_for(header.used())
    at = @allocate(note, header.kind(), class, header.used())
    (start, end) = (header_size, header_size + (8 << class))
    @memory[at + start..at + end].copy_from(from.memory[source + start..source + end])
    if header.is_small(string_kind) {
      price += string_price(header.used())
    } else if not header.is_small(number_kind) {
      price += list_price(header.used() >> 3)
      pending.push(at)
    }
  }

  from.set_header(source, Header(0, moved_kind, header.class(), 0))
  from.set_word(source + header_size, at)
  at
}

// Leaves no cell vacant. `roots` has to hold every reference from outside the heap.
pub fn Heap.compact(edit self, edit roots: [Value], edit pending: List<Address>) {
  var sparse = replace(edit self, Heap())
  for edit root in roots {
    root = @move_in(edit sparse, root, :own, edit pending, value => value).0
  }
}
