// Says what it means for one seller to leave alone what the others hold in the store.

part of store

// The shared cells that some seller is a guest of, and the versions that it has on loan.
pub spec data Holds { cells: SpecSet<Address> = SpecSet(), versions: List<Version> = [] }

// The number of the seller's loans that cover a cell with that scope.
pub spec fn Holds.loan_count(self, scope: Scope) -> Int {
  @versions.count(version => scope.has(version))
}

pub spec fn Guest.holds(self) -> Holds {
  claim every at: Address { result.cells.has(at) == @holdings.has(at) }

  Holds { cells: SpecSet.of(@holdings.keys()), versions: @loans.map(loan => loan.version) }
}

pub spec fn Guest.holds_nothing(self) -> Bool { @holdings.is_empty() and @loans.is_empty() }

// The store's cells, and how many hold each.
pub spec type Shared { heap: Heap, starts: BitSet, scopes: List<Scope>, lent: List<List<Int>> }

pub spec fn Store.shared(self) -> Shared {
  Shared {
    heap: @heap,
    starts: @starts,
    scopes: @batches.map(batch => batch.scope),
    lent: @bundles.map(bundle => bundle.lent),
  }
}

spec fn Shared.has_cell(self, at: Address) -> Bool { at % 8 == 0 and @starts.has(at / 8) }

spec fn Shared.cell(self, at: Address) -> Cell? {
  if @has_cell(at) { @heap.cell(at) } else { none }
}

// Returns none once the cell has been freed.
pub spec fn Shared.contents(self, at: Address) -> Contents? { @cell(at)?.contents }

pub spec fn Shared.guest_count(self, at: Address) -> Int { @cell(at)?.note else 0 }
pub spec fn Shared.is_kept(self, at: Address) -> Bool { @cell(at)?.has_references else false }

pub spec fn Shared.scope(self, mark: Int) -> Scope { @scopes.get(mark) else no_scope }

pub spec fn Shared.loan_count(self, scope: Scope) -> Int {
  numbers = @lent.get(scope.bundle) else return 0
  numbers.count(number => scope.first <= number <= scope.last)
}

spec fn Shared.has_loans_of(self, other: Shared) -> Bool {
  @scopes == other.scopes and @lent == other.lent
}

// Whether the cells are whole, and none overlaps another.
pub spec fn Shared.is_laid_out(self) -> Bool {
  opaque

  (every at: Address { not @has_cell(at) or @heap.cell(at) is not none }) and every at: Address {
    every other_at: Address {
      if at != other_at and @cell(at) is some(cell) and @cell(other_at) is some(other) {
        heap.are_apart(at, cell, other_at, other)
      }
    }
  }
}

// The store, and one seller's part in it.
pub spec data Stake { shared: Shared, holds: Holds }

pub spec fn Guest.stake(self, store: Store) -> Stake {
  Stake { shared: store.shared(), holds: @holds() }
}

// Whether the seller is a guest of a cell, or has it on loan.
pub spec fn Stake.has(self, at: Address) -> Bool {
  @holds.cells.has(at)
    or (@shared.contents(at) is some(contents)
      and @holds.loan_count(@shared.scope(contents.mark)) > 0)
}

pub spec fn Stake.other_guests(self, at: Address) -> Int {
  @shared.guest_count(at) - Int(@holds.cells.has(at))
}

pub spec fn Stake.other_loans(self, scope: Scope) -> Int {
  @shared.loan_count(scope) - @holds.loan_count(scope)
}

pub spec fn Stake.is_held_by_others(self, at: Address) -> Bool {
  @other_guests(at) > 0
    or (@shared.contents(at) is some(contents) and @other_loans(@shared.scope(contents.mark)) > 0)
}

// Whether the store has counted all that the seller holds.
pub spec fn Stake.is_counted(self) -> Bool {
  @shared.is_laid_out()
    and (every at: Address { @other_guests(at) >= 0 })
    and every scope: Scope { @other_loans(scope) >= 0 }
}

// Whether a change has left the other sellers' counts alone, and each cell that they hold.
pub spec fn spares_other_sellers(before: Stake, after: Stake) -> Bool {
  opaque

  not before.is_counted()
    or (after.shared.is_laid_out()
      and (every at: Address { after.other_guests(at) == before.other_guests(at) })
      and after.shared.scopes == before.shared.scopes
      and (every scope: Scope { after.other_loans(scope) == before.other_loans(scope) })
      and every at: Address {
        not before.is_held_by_others(at)
          or identical(after.shared.contents(at), before.shared.contents(at))
      })
}

// Whether the marketplace still has each cell that it had, unchanged.
pub spec fn spares_marketplace(before: Shared, after: Shared) -> Bool {
  opaque

  not before.is_laid_out()
    or (after.is_laid_out() and every at: Address {
      not before.is_kept(at)
        or (after.is_kept(at) and identical(after.contents(at), before.contents(at)))
    })
}

pub spec fn spares_others(before: Stake, after: Stake) -> Bool {
  spares_other_sellers(before, after) and spares_marketplace(before.shared, after.shared)
}

// The same, for a change that no seller's counts are part of.
pub spec fn spares_sellers(before: Shared, after: Shared) -> Bool {
  opaque

  not before.is_laid_out()
    or (after.is_laid_out() and after.has_loans_of(before) and every at: Address {
      after.guest_count(at) == before.guest_count(at)
        and (identical(after.contents(at), before.contents(at))
          or (before.guest_count(at) == 0
            and after.contents(at) is none
            and before.contents(at) is some(contents)
            and before.loan_count(before.scope(contents.mark)) <= 0))
    })
}
