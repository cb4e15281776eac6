// The lemmas behind store_isolation.stet. The prover applies those that say `about` by itself.

part of store

proof fn nothing_spares_other_sellers(stake: Stake) {
  about spares_other_sellers(stake, stake)
  claim spares_other_sellers(stake, stake)
}

proof fn nothing_spares_marketplace(shared: Shared) {
  about spares_marketplace(shared, shared)
  claim spares_marketplace(shared, shared)
}

proof fn nothing_spares_sellers(shared: Shared) {
  about spares_sellers(shared, shared)
  claim spares_sellers(shared, shared)
}

proof fn both_spare_other_sellers(a: Stake, b: Stake, c: Stake) {
  about spares_other_sellers(a, b), spares_other_sellers(b, c)
  claim if spares_other_sellers(a, b) and spares_other_sellers(b, c) { spares_other_sellers(a, c) }
}

proof fn both_spare_marketplace(a: Shared, b: Shared, c: Shared) {
  about spares_marketplace(a, b), spares_marketplace(b, c)
  claim if spares_marketplace(a, b) and spares_marketplace(b, c) { spares_marketplace(a, c) }
}

proof fn both_spare_sellers(a: Shared, b: Shared, c: Shared) {
  about spares_sellers(a, b), spares_sellers(b, c)
  claim if spares_sellers(a, b) and spares_sellers(b, c) { spares_sellers(a, c) }
}

proof fn others_are_sellers(earlier: Stake, stake: Stake, after: Shared) {
  about spares_other_sellers(earlier, stake), spares_sellers(stake.shared, after)
  claim if spares_other_sellers(earlier, stake) and spares_sellers(stake.shared, after) {
    spares_other_sellers(earlier, Stake { ..stake, shared: after })
  }
}

// Whether only that cell has changed. It has either been recounted or freed.
spec fn touches_only(before: Shared, after: Shared, at: Address) -> Bool {
  not before.is_laid_out()
    or (after.is_laid_out()
      and before.cell(at) is not none
      and (after.cell(at) is none or identical(after.contents(at), before.contents(at)))
      and every other: Address {
        other == at or identical(after.cell(other), before.cell(other))
      })
}

proof fn recounting_is_local(before: Shared, after: Shared, at: Address) {
  require before.has_cell(at), identical(after.starts, before.starts)
  require heap.recounts(before.heap, after.heap, at)
  claim touches_only(before, after, at)
  claim if before.is_laid_out() {
    before.cell(at) is some(was)
      and after.cell(at) is some(now)
      and was.note == before.heap.header(at).note()
      and now.note == after.heap.header(at).note()
      and was.has_references == before.heap.header(at).has_references()
      and now.has_references == after.heap.header(at).has_references()
  }

  heap.cell_is_in_heap(before.heap, at)
  heap.cell_is_in_heap(after.heap, at)
  unfold heap.recounts(before.heap, after.heap, at)
  unfold heap.changes_only(before.heap, after.heap, at)
  unfold before.is_laid_out()
  if before.is_laid_out() {
    prove every other: Address {
      other == at or identical(after.cell(other), before.cell(other))
    }

    unfold after.is_laid_out()
  }
}

proof fn freeing_is_local(before: Shared, after: Shared, at: Address) {
  require before.has_cell(at), heap.changes_only(before.heap, after.heap, at)
  require every other: Address {
    after.has_cell(other) == (other != at and before.has_cell(other))
  }

  claim touches_only(before, after, at)

  if before.is_laid_out() {
    prove every other: Address {
      other == at or identical(after.cell(other), before.cell(other))
    }
  }
}

// Whether one cell has that many more guests, and nothing else has changed.
spec fn adds_guests(before: Shared, after: Shared, at: Address, change: Int) -> Bool {
  touches_only(before, after, at)
    and after.has_loans_of(before)
    and (not before.is_laid_out()
      or (after.cell(at) is not none
        and after.guest_count(at) == before.guest_count(at) + change
        and after.is_kept(at) == before.is_kept(at)))
}

proof fn guest_counts_itself(before: Stake, after: Stake, at: Address) {
  require adds_guests(
    before.shared,
    after.shared,
    at,
    Int(after.holds.cells.has(at)) - Int(before.holds.cells.has(at)),
  )
  require after.holds.versions == before.holds.versions
  require every other: Address {
    other == at or after.holds.cells.has(other) == before.holds.cells.has(other)
  }

  claim spares_others(before, after)
}

proof fn guest_counts_its_loans(before: Stake, after: Stake) {
  require identical(after.shared.heap, before.shared.heap),
    identical(after.shared.starts, before.shared.starts)
  require every at: Address { after.holds.cells.has(at) == before.holds.cells.has(at) }
  require after.shared.scopes == before.shared.scopes
  require every scope: Scope { after.other_loans(scope) == before.other_loans(scope) }
  claim spares_others(before, after)

  unfold after.shared.is_laid_out()
}
