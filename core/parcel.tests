import ./heap { audit_heap, items_of }

// Returns the marketplace's references to shared cells, and its bill for the parcel's own.
pub fn audit_parcel(parcel: Parcel) -> (List<Value>, Int) {
  roots: List<Value> = match parcel.contents {
    :nothing => []
    :arguments(list) => [list]
    :result(value) => [value]
  }

  cells = audit_heap(parcel.heap, roots, :own)
  references = roots + cells.flat_map(at => items_of(parcel.heap, at))
  expect addresses(references.filter(value => value.is_shared())) == addresses(parcel.shared)
  expect parcel.price
    == if parcel.has_result() { cells.sum(at => parcel.heap.price(at)) } else { 0 }
  (parcel.shared, parcel.price)
}

fn addresses(values: [Value]) -> List<Address> {
  values.filter(value => value.is_cell()).map(value => value.address()).sorted()
}
