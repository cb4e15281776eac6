// The terms of metering.stet's claims, which mostly say what a call leaves alone.

part of metering

// A seller's state has its bill, quota, report and result, and its script's arguments and frames.
spec fn all_are_untouched(before: Machine, after: Machine) -> Bool {
  after.sellers.size >= before.sellers.size
    and every index, state in before.sellers { identical(after.sellers[index], state) }
}

spec fn others_are_untouched(before: Machine, after: Machine, actor: Seller) -> Bool {
  after.sellers.size == before.sellers.size and every index, state in before.sellers {
    index == actor.index or identical(after.sellers[index], state)
  }
}

spec fn only_result_is_touched(before: Machine, after: Machine, owner: Seller) -> Bool {
  others_are_untouched(before, after, owner)
    and identical(after.sellers.get(owner.index)?.job, before.sellers.get(owner.index)?.job)
}

spec fn other_names_are_untouched(before: Machine, after: Machine, name: Str) -> Bool {
  every other: Text {
    other == name or after.published.get(other) == before.published.get(other)
  }
}

// Whether a name has an edition whose number has never been used, since the count never falls.
spec fn has_new_edition(before: Machine, after: Machine, name: Str) -> Bool {
  after.published.get(name) is some(edition)
    and before.edition_count <= edition.number < after.edition_count
}

spec fn shares_the_same(before: Machine, after: Machine) -> Bool {
  identical(after.store, before.store) and identical(after.published, before.published)
}

spec fn Machine.highest_bill(self, seller: Seller) -> Int {
  if @sellers.get(seller.index) is some(state) { state.job.highest_bill() } else { 0 }
}

spec fn keeps_result(before: Machine, after: Machine, seller: Seller) -> Bool {
  after.has_result(seller) == before.has_result(seller)
    and (not before.has_result(seller)
      or identical(
        after.sellers.get(seller.index)?.parcel,
        before.sellers.get(seller.index)?.parcel,
      ))
}

spec fn keeps_ties(before: Machine, after: Machine, seller: Seller) -> Bool {
  before.sellers.get(seller.index) is some(was)
    and after.sellers.get(seller.index) is some(now)
    and now.job.keeps_ties_of(was.job)
}

spec fn Machine.has_result(self, seller: Seller) -> Bool {
  @sellers.get(seller.index) is some(state) and state.parcel.has_result()
}

// Whether the store's cells don't overlap, and it knows how many sellers hold each. A new machine
// is like that, and each call but the three that publish is proved to keep it so.
spec fn Machine.is_counted(self) -> Bool {
  opaque

  shared = @store.shared()
  shared.is_laid_out()
    and (every at: Address {
      shared.guest_count(at) == @sellers.count(state => state.job.holds().cells.has(at))
    })
    and every scope: Scope {
      shared.loan_count(scope) == @sellers.sum(state => state.job.holds().loan_count(scope))
    }
}

// Whether each shared cell that a seller other than `actor` holds is still there, and unchanged.
spec fn keeps_held_values(before: Machine, after: Machine, actor: Seller?) -> Bool {
  opaque

  not before.is_counted()
    or (after.is_counted() and every index, state in before.sellers {
      (actor is some(seller) and seller.index == index) or every at: Address {
        not state.job.stake(before.store).has(at)
          or (after.store.shared().contents(at) is not none
            and identical(after.store.shared().contents(at), before.store.shared().contents(at)))
      }
    })
}

// Whether the same values are published, and each cell of those and of sellers' results is intact.
spec fn keeps_published_values(before: Machine, after: Machine) -> Bool {
  identical(after.published, before.published)
    and spares_marketplace(before.store.shared(), after.store.shared())
}
