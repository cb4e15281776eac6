// The lemmas behind isolation.stet, which take a fact about one seller's stake to all sellers.

part of metering

proof fn counts_leave_out(sellers: [SellerState], actor: Int, at: Address, scope: Scope) {
  require 0 <= actor < sellers.size

  spec guests = sellers.count(state => state.job.holds().cells.has(at))
  spec loans = sellers.sum(state => state.job.holds().loan_count(scope))
  claim guests >= Int(sellers[actor].job.holds().cells.has(at))
  claim loans >= sellers[actor].job.holds().loan_count(scope)
}

proof fn counts_include(sellers: [SellerState], actor: Int, other: Int, at: Address, scope: Scope) {
  require 0 <= actor < sellers.size, 0 <= other < sellers.size, actor != other

  spec (first, second) = (sellers[actor].job.holds(), sellers[other].job.holds())
  claim sellers.count(state => state.job.holds().cells.has(at))
    >= Int(first.cells.has(at)) + Int(second.cells.has(at))
  claim sellers.sum(state => state.job.holds().loan_count(scope))
    >= first.loan_count(scope) + second.loan_count(scope)
}

proof fn one_seller_acts(before: Machine, after: Machine, actor: Seller) {
  require actor.index < before.sellers.size, others_are_untouched(before, after, actor)

  spec was = before.sellers[actor.index].job.stake(before.store)
  spec now = after.sellers[actor.index].job.stake(after.store)

  require spares_other_sellers(was, now)

  claim keeps_held_values(before, after, actor)

  if before.is_counted() {
    prove every at: Address { was.other_guests(at) >= 0 }

    prove every scope: Scope { was.other_loans(scope) >= 0 }

    unfold spares_other_sellers(was, now)
    prove identical(
      after.sellers,
      before.sellers.with_item_at(actor.index, after.sellers[actor.index]),
    )
    prove after.is_counted()
    prove every index, state in before.sellers {
      index == actor.index or every at: Address {
        not state.job.stake(before.store).has(at) or was.is_held_by_others(at)
      }
    } by {
      is_held_by_another(before, actor.index, index)
    }
  }
}

proof fn is_held_by_another(machine: Machine, actor: Int, other: Int) {
  require machine.is_counted(),
    0 <= actor < machine.sellers.size,
    0 <= other < machine.sellers.size,
    actor != other
  claim every at: Address {
    not machine.sellers[other].job.stake(machine.store).has(at)
      or machine.sellers[actor].job.stake(machine.store).is_held_by_others(at)
  } by {
    counts_include(
      machine.sellers,
      actor,
      other,
      at,
      machine.store.shared().scope(machine.store.shared().contents(at)?.mark else 0),
    )
  }
}

// For a call that changes no seller's holds.
proof fn marketplace_acts(before: Machine, after: Machine) {
  require after.sellers.size >= before.sellers.size
  require every index, state in after.sellers {
    identical(
      state.job.holds(),
      if before.sellers.get(index) is some(was) { was.job.holds() } else { Holds {} },
    )
  }

  require spares_sellers(before.store.shared(), after.store.shared())
  claim keeps_held_values(before, after, none)

  if before.is_counted() {
    prove every at: Address {
      after.sellers.count(state => state.job.holds().cells.has(at))
        == before.sellers.count(state => state.job.holds().cells.has(at))
    } by {
      same_counts(before.sellers, after.sellers, at, Scope { bundle: 0 })
    }

    prove every scope: Scope {
      after.sellers.sum(state => state.job.holds().loan_count(scope))
        == before.sellers.sum(state => state.job.holds().loan_count(scope))
    } by {
      same_counts(before.sellers, after.sellers, 0, scope)
    }

    prove after.is_counted()
    prove every index in 0..before.sellers.size {
      every at: Address {
        not before.sellers[index].job.stake(before.store).has(at)
          or Stake { shared: before.store.shared(), holds: Holds {} }.is_held_by_others(at)
      }
    } by {
      is_held(before, index)
    }
  }
}

proof fn is_held(machine: Machine, holder: Int) {
  require machine.is_counted(), 0 <= holder < machine.sellers.size
  claim every at: Address {
    not machine.sellers[holder].job.stake(machine.store).has(at)
      or Stake { shared: machine.store.shared(), holds: Holds {} }.is_held_by_others(at)
  } by {
    counts_leave_out(
      machine.sellers,
      holder,
      at,
      machine.store.shared().scope(machine.store.shared().contents(at)?.mark else 0),
    )
  }
}

proof fn same_counts(before: [SellerState], after: [SellerState], at: Address, scope: Scope) {
  require after.size >= before.size
  require every index, state in after {
    identical(
      state.job.holds(),
      if before.get(index) is some(was) { was.job.holds() } else { Holds {} },
    )
  }

  decreases after.size
  claim after.count(state => state.job.holds().cells.has(at))
    == before.count(state => state.job.holds().cells.has(at))
  claim after.sum(state => state.job.holds().loan_count(scope))
    == before.sum(state => state.job.holds().loan_count(scope))

  if after.size > 0 {
    same_counts(before[..min(before.size, after.size - 1)], after[..after.size - 1], at, scope)
  }
}
