// The machine as it was before it was tuned. It counts every reference to every value, and walks a
// shared value whenever a seller loads it or lets go. The real machine has to give its answers.

import metering { CopyError, Data, Fault, Misuse, Outcome, OverQuota, Peak }
import /core/code { Code }
import ./arena { Account, Arena }
import ./interpreter { Run }
import ./ledger { Ledger }
import ./transfer
import ./values { Kept }

pub type Seller { index: u32 }

type SellerState { run: Run, kept_result: Kept? = none }

// The marketplace has an account like a seller's, for the values that outlive scripts. It has one
// site, and its quota is more than any computer's memory.
const marketplace_id = u32.max_value()
const marketplace_site = 0
const marketplace_quota = 1 << 56

pub type Machine {
  arena: Arena,
  marketplace: Account,
  published: Map<Text, Kept> = Map(),
  sellers: List<SellerState> = [],
}

pub fn Machine.new() -> Machine {
  Machine { arena: Arena(), marketplace: Account(marketplace_id, Ledger(marketplace_quota, 1)) }
}

pub fn Machine.add_seller(edit self, quota: Size) -> Seller {
  index = u32(@sellers.size)
  @sellers.push(SellerState { run: Run.idle(index, quota) })
  Seller { index }
}

pub fn Machine.set_quota(edit self, seller: Seller, quota: Size) fails OverQuota {
  @sellers[seller.index].run.set_quota(quota)
}

pub fn Machine.quota(self, seller: Seller) -> Size {
  @sellers[seller.index].run.account.ledger.quota
}

pub fn Machine.bill(self, seller: Seller) -> Int { @sellers[seller.index].run.account.ledger.bill }

pub fn Machine.peak(self, seller: Seller) -> Peak? { @sellers[seller.index].run.peak() }

pub fn Machine.is_running(self, seller: Seller) -> Bool { @sellers[seller.index].run.is_active() }

pub fn Machine.marketplace_bill(self) -> Int { @marketplace.ledger.bill }

pub fn Machine.start(edit self, seller: Seller, code: Frozen<Code>, arguments: [Data] = [])
    fails Misuse | OverQuota {
  if @is_running(seller) { fail Misuse.already_running }
  if arguments.size != code.routines[0].parameter_count { fail Misuse.wrong_argument_count }

  quota = @quota(seller)
  @sellers[seller.index].run = Run.start(edit @arena, seller.index, quota, code, arguments)
  @discard_result(seller)
}

pub fn Machine.run(edit self, seller: Seller, max_steps: Size) -> Outcome fails Misuse {
  edit state = @sellers[seller.index]
  if not state.run.is_active() { fail :not_running }

  returned = state.run.resume(edit @arena, @published, max_steps) catch e {
    match e {
      OverQuota(refusal) => return :over_quota(state.run.location(), refusal)
      Fault(mistake) => {
        state.run.end(edit @arena)
        return :faulted(state.run.location(), mistake)
      }
    }
  }

  value = returned else return :paused
  kept = Kept { value, price_limit: state.run.account.ledger.bill }
  keep(edit @arena, edit @marketplace, kept)
  state.kept_result = kept
  state.run.end(edit @arena)
  :finished
}

pub fn Machine.cancel(edit self, seller: Seller) { @sellers[seller.index].run.end(edit @arena) }

pub fn Machine.result(self, seller: Seller, max_bytes: Int? = none, max_depth: Int = 100) -> Data
    fails Misuse | CopyError {
  kept = @sellers[seller.index].kept_result else fail Misuse.no_result
  transfer.copy_out(@arena, kept.value, max_bytes else @quota(seller), max_depth)
}

pub fn Machine.discard_result(edit self, seller: Seller) {
  if @sellers[seller.index].kept_result.take() is some(kept) {
    @arena.release(edit @marketplace, kept.value)
  }
}

pub fn Machine.publish(edit self, name: Str, data: Data) {
  value = transfer.copy_in(edit @arena, edit @marketplace, marketplace_site, data)
  @bind(name, Kept { value, price_limit: transfer.price_of(data) })
}

pub fn Machine.publish_part(edit self, name: Str, path: [Data], data: Data) fails Fault {
  whole = @published.get(name) else fail :not_published
  value = transfer.change(edit @arena, edit @marketplace, marketplace_site, whole.value, path, data)
  @bind(name, Kept { value, price_limit: @marketplace_bill() })
}

pub fn Machine.publish_result(edit self, name: Str, seller: Seller) fails Misuse {
  kept = @sellers[seller.index].kept_result else fail :no_result
  keep(edit @arena, edit @marketplace, kept)
  @bind(name, kept)
}

pub fn Machine.withdraw(edit self, name: Str) {
  if @published.swap_remove(name) is some(kept) { @arena.release(edit @marketplace, kept.value) }
}

fn Machine.bind(edit self, name: Str, kept: Kept) {
  @withdraw(name)
  @published[name] = kept
  for edit state in @sellers { state.run.note_publishing(name) }
}

fn keep(edit arena: Arena, edit marketplace: Account, kept: Kept) {
  arena.acquire(edit marketplace, marketplace_site, kept.value, kept.price_limit) catch _ {
    panic("what's already in memory fits in the marketplace's quota")
  }
}

// The number of strings, lists and records that are stored.
pub fn Machine.cell_count(self) -> Int { @arena.cell_count() }
