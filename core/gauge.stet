// Prices a shared value without allocating, so that a load which doesn't fit takes no room.

import ./heap { Heap, min_cell_size }
import ./word { Address, Value }

// Some of a cell's items. A stride of 2 counts a record's fields, and picks their names.
pub data Span { at: Address, start: Int, end: Int, stride: Int = 1 }

pub inline fn Span.of_parts(heap: Heap, at: Address) -> Span {
  Span { at, start: 0, end: heap.part_count(at) }
}

pub inline fn Span.item(self, heap: Heap, index: Int) -> Value { heap.item(@at, index * @stride) }

// The room for a walk. It's blank between walks, so one seller's can't affect another's.
pub type Gauge {
  // There's a flag for each `min_cell_size` bytes of the heap.
  is_seen: List<Bool> = [],
  seen: List<Int> = [],
  unvisited: List<Address> = [],
}
  claim @seen.is_empty() and @unvisited.is_empty() and every flag in @is_seen { not flag }

pub fn Gauge.new() -> Gauge { Gauge {} }

// Call this whenever the heap has grown.
pub fn Gauge.make_room(edit self, heap: Heap) {
  max_cells = heap.end() / min_cell_size
  @is_seen.grow_to(max_cells, false)
  @seen.reserve(max_cells)
  @unvisited.reserve(max_cells)
}

// The price of all the cells that `root` reaches.
pub fn Gauge.price(edit self, heap: Heap, root: Address) -> Int {
  claim identical(self, old self)

  @price_with_items(heap, heap.price(root), Span.of_parts(heap, root), Int.max_value(), _ => false)
}

// The price of a cell that costs `cell_price` and has those items, and of the cells that they
// reach, without going into any that `is_paid_for`. It stops as soon as that passes `limit`, so the
// work follows the limit, however large the value is.
//
// A value can't contain itself, so the first cell needs no flag, and needn't have been made yet.
pub inline fn Gauge.price_with_items(
  edit self,
  heap: Heap,
  cell_price: Int,
  items: Span,
  limit: Int,
  is_paid_for: fn(Address) -> Bool,
) -> Int {
  claim identical(self, old self)

  var bytes = cell_price, next = some(items)
  while bytes <= limit and next is some(span) {
    invariant every place, flag in @is_seen { not flag or @seen.has(place) }

    for index in span.start..span.end {
      item = span.item(heap, index)
      if not item.is_cell() { continue }
      place = item.address() / min_cell_size
      if @is_seen[place] or is_paid_for(item.address()) { continue }

      bytes += heap.price(item.address())
      if bytes > limit { break }
      @is_seen[place] = true
      @seen.push(place)
      @unvisited.push(item.address())
    }

    next = @unvisited.pop().map(at => Span.of_parts(heap, at))
  }

  for place in @seen { @is_seen[place] = false }

  @seen.clear()
  @unvisited.clear()
  bytes
}
