// A script machine that bills every string, list, record and frame to a seller's memory quota.
//
// Build a script with `Function` and `Script.link`, and run it on a `Machine`. A seller pays once
// for each value that its script can reach, and an operation that wouldn't fit in its quota is
// refused before it allocates.

pub module

import ./core/arena { Account, Arena }
import ./core/builder
import ./core/code
import ./core/fault
import ./core/interpreter { Run }
import ./core/ledger { Ledger }
import ./core/report
import ./core/transfer
import ./core/values { Kept }

pub type Function = builder.Function
pub type Slot = builder.Slot
pub type Label = builder.Label
pub type Script = builder.Script
pub type LinkError = builder.LinkError
pub type Location = code.Location
pub type Fault = fault.Fault
pub type OverQuota = ledger.OverQuota
pub type Peak = report.Peak
pub type Blame = report.Blame
pub type Data = transfer.Data
pub type CopyError = transfer.CopyError

// Use a Seller only with the machine that it came from.
pub type Seller { index: u32 }

Seller is Equal

// Why `run` returned. After `paused` and `over_quota` the script still holds its memory, and you
// can run it again or cancel it. After the others it has ended, and its bill is zero.
pub type Outcome = finished | paused | over_quota(Location, OverQuota) | faulted(Location, Fault)

Outcome is Shown {
  fn text(self) -> Text {
    match self {
      :finished => "finished"
      :paused => "paused"
      :over_quota(location, refusal) => "{location} {refusal}"
      :faulted(location, mistake) => "{location} failed: {mistake}"
    }
  }
}

// A call that doesn't suit what the seller is doing.
pub table Misuse       | message: Str {
  already_running      | "the seller's last script hasn't ended"
  not_running          | "the seller has no script running"
  wrong_argument_count | "the script takes a different number of arguments"
  no_result            | "the seller has no result"
}

Misuse is Shown {
  fn text(self) -> Text { @message }
}

type SellerState { run: Run, kept_result: Kept? = none }

// The marketplace has an account like a seller's, for the values that outlive scripts. It has one
// site, and its quota is more than any computer's memory.
const marketplace_id = u32.max_value()
const marketplace_site = 0
const marketplace_quota = 1 << 56

pub type Machine {
  arena: Arena,
  marketplace: Account,
  published: Map<Text, Kept> = Map(),
  sellers: List<SellerState> = [],
}

pub fn Machine.new() -> Machine {
  Machine { arena: Arena(), marketplace: Account(marketplace_id, Ledger(marketplace_quota, 1)) }
}

// Adds a seller whose scripts may hold up to `quota` bytes.
pub fn Machine.add_seller(edit self, quota: Size) -> Seller {
  claim all_are_untouched(old self, self)

  index = u32(@sellers.size)
  @sellers.push(SellerState { run: Run.idle(index, quota) })
  Seller { index }
}

// Fails if the seller's script already holds more than that.
pub fn Machine.set_quota(edit self, seller: Seller, quota: Size) fails OverQuota {
  claim others_are_untouched(old self, self, seller)

  @sellers[seller.index].run.set_quota(quota)
}

pub fn Machine.quota(self, seller: Seller) -> Size {
  @sellers[seller.index].run.account.ledger.quota
}

// The bytes that the seller's script holds now.
pub fn Machine.bill(self, seller: Seller) -> Int {
  claim 0 <= result <= @quota(seller)

  @sellers[seller.index].run.account.ledger.bill
}

// Reports on the seller's current or latest script, or returns none if it has never started one.
pub fn Machine.peak(self, seller: Seller) -> Peak? { @sellers[seller.index].run.peak() }

pub fn Machine.is_running(self, seller: Seller) -> Bool { @sellers[seller.index].run.is_active() }

// The bytes that the marketplace holds, in published values and sellers' results.
pub fn Machine.marketplace_bill(self) -> Int { @marketplace.ledger.bill }

// Bills the seller for the script's first frame and its arguments, and leaves it ready to run. The
// seller's last result is discarded, unless this fails.
pub fn Machine.start(edit self, seller: Seller, script: Script, arguments: [Data] = [])
    fails Misuse | OverQuota {
  claim others_are_untouched(old self, self, seller)
  claim @quota(seller) == (old self).quota(seller)
  claim if fails { identical(self, old self) }

  if @is_running(seller) { fail Misuse.already_running }
  if arguments.size != script.parameter_count() { fail Misuse.wrong_argument_count }

  quota = @quota(seller)
  @sellers[seller.index].run = Run.start(edit @arena, seller.index, quota, script, arguments)
  @discard_result(seller)
}

// Runs the seller's script for at most `max_steps` instructions. One instruction can take time in
// proportion to the quota, so to limit time, run short slices and check a clock between them.
pub fn Machine.run(edit self, seller: Seller, max_steps: Size) -> Outcome fails Misuse {
  claim others_are_untouched(old self, self, seller)
  claim @quota(seller) == (old self).quota(seller)
  claim fails == not (old self).is_running(seller)
  claim if succeeds and result is :finished | :faulted(_, _) { @bill(seller) == 0 }

  edit state = @sellers[seller.index]
  if not state.run.is_active() { fail :not_running }

  returned = state.run.resume(edit @arena, @published, max_steps) catch e {
    match e {
      OverQuota(refusal) => return :over_quota(state.run.location(), refusal)
      Fault(mistake) => {
        state.run.end(edit @arena)
        return :faulted(state.run.location(), mistake)
      }
    }
  }

  value = returned else return :paused
  kept = Kept { value, price_limit: state.run.account.ledger.bill }
  keep(edit @arena, edit @marketplace, kept)
  state.kept_result = kept
  state.run.end(edit @arena)
  :finished
}

// Ends the seller's script, if it has one running.
pub fn Machine.cancel(edit self, seller: Seller) {
  claim others_are_untouched(old self, self, seller)
  claim @bill(seller) == 0

  @sellers[seller.index].run.end(edit @arena)
}

// Copies out what the seller's last script returned. The copy repeats a part for each reference to
// it, so it fails if its price would pass `max_bytes`, which is the seller's quota by default.
// `max_depth` is how many lists and records a part may be inside, and has to suit your stack.
pub fn Machine.result(self, seller: Seller, max_bytes: Int? = none, max_depth: Int = 100) -> Data
    fails Misuse | CopyError {
  kept = @sellers[seller.index].kept_result else fail Misuse.no_result
  transfer.copy_out(@arena, kept.value, max_bytes else @quota(seller), max_depth)
}

// Frees the seller's last result now, and not when its next script starts.
pub fn Machine.discard_result(edit self, seller: Seller) {
  claim all_are_untouched(old self, self)

  if @sellers[seller.index].kept_result.take() is some(kept) {
    @arena.release(edit @marketplace, kept.value)
  }
}

// Shares a value with every seller, in place of any that had that name. A script that has loaded
// the old value keeps it, so this changes no seller's bill.
pub fn Machine.publish(edit self, name: Str, data: Data) {
  claim all_are_untouched(old self, self)

  value = transfer.copy_in(edit @arena, edit @marketplace, marketplace_site, data)
  @bind(name, Kept { value, price_limit: data.price() })
}

// Publishes what the seller's last script returned, without copying it.
pub fn Machine.publish_result(edit self, name: Str, seller: Seller) fails Misuse {
  claim all_are_untouched(old self, self)

  kept = @sellers[seller.index].kept_result else fail :no_result
  keep(edit @arena, edit @marketplace, kept)
  @bind(name, kept)
}

// Stops sharing a value, if one has that name. It's freed once nobody reaches it.
pub fn Machine.withdraw(edit self, name: Str) {
  claim all_are_untouched(old self, self)

  if @published.swap_remove(name) is some(kept) { @arena.release(edit @marketplace, kept.value) }
}

fn Machine.bind(edit self, name: Str, kept: Kept) {
  @withdraw(name)
  @published[name] = kept
}

fn keep(edit arena: Arena, edit marketplace: Account, kept: Kept) {
  arena.acquire(edit marketplace, marketplace_site, kept.value, kept.price_limit) catch _ {
    panic("what's already in memory fits in the marketplace's quota")
  }
}

// A seller's run has its bill, its quota, its report and its script's frames.
spec fn all_are_untouched(before: Machine, after: Machine) -> Bool {
  after.sellers.size >= before.sellers.size
    and every index, state in before.sellers { identical(after.sellers[index].run, state.run) }
}

spec fn others_are_untouched(before: Machine, after: Machine, actor: Seller) -> Bool {
  after.sellers.size == before.sellers.size and every index, state in before.sellers {
    index == actor.index or identical(after.sellers[index], state)
  }
}
