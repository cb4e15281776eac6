// A script machine that bills every string, list, record and frame to a seller's memory quota.
//
// Build a script with `Function` and `Script.link`, and run it on a `Machine`. A seller pays once
// for each value that its script can reach, and an operation that wouldn't fit in its quota is
// refused before it allocates.

pub module

import ./core/arena { Arena }
import ./core/builder
import ./core/code
import ./core/interpreter { Run }
import ./core/ledger
import ./core/values { Value }

pub type Function = builder.Function
pub type Slot = builder.Slot
pub type Label = builder.Label
pub type Script = builder.Script
pub type LinkError = builder.LinkError
pub type Location = code.Location
pub type Fault = interpreter.Fault
pub type OverQuota = ledger.OverQuota

// Use a Seller only with the machine that it came from.
pub type Seller { index: u32 }

// Why `run` returned. After `paused` and `over_quota` the script still holds its memory, and you
// can run it again or cancel it. After the others it has ended, and its bill is zero.
pub type Outcome = finished | paused | over_quota(Location, OverQuota) | faulted(Location, Fault)

// A call that doesn't suit what the seller is doing.
pub table Misuse  | message: Str {
  already_running | "the seller's last script hasn't ended"
  not_running     | "the seller has no script running"
}

Misuse is Shown {
  fn text(self) -> Text { @message }
}

type SellerState { run: Run, returned: Value? = none }

pub type Machine { arena: Arena, sellers: List<SellerState> = [] }

pub fn Machine.new() -> Machine { Machine { arena: Arena() } }

// Adds a seller whose scripts may hold up to `quota` bytes.
pub fn Machine.add_seller(edit self, quota: Size) -> Seller {
  index = u32(@sellers.size)
  @sellers.push(SellerState { run: Run.idle(index, quota) })
  Seller { index }
}

// Fails if the seller's script already holds more than that.
pub fn Machine.set_quota(edit self, seller: Seller, quota: Size) fails OverQuota {
  @sellers[seller.index].run.set_quota(quota)
}

pub fn Machine.quota(self, seller: Seller) -> Size {
  @sellers[seller.index].run.account.ledger.quota
}

// The bytes that the seller's script holds now.
pub fn Machine.bill(self, seller: Seller) -> Int { @sellers[seller.index].run.account.ledger.bill }

pub fn Machine.is_running(self, seller: Seller) -> Bool { @sellers[seller.index].run.is_active() }

// Bills the seller for the script's first frame, and leaves the script ready to run.
pub fn Machine.start(edit self, seller: Seller, script: Script) fails Misuse | OverQuota {
  if @is_running(seller) { fail Misuse.already_running }
  @sellers[seller.index] = SellerState { run: Run.start(seller.index, @quota(seller), script) }
}

// Runs the seller's script for at most `max_steps` instructions.
pub fn Machine.run(edit self, seller: Seller, max_steps: Size) -> Outcome fails Misuse {
  edit state = @sellers[seller.index]
  if not state.run.is_active() { fail :not_running }

  returned = state.run.resume(edit @arena, max_steps) catch e {
    match e {
      OverQuota(refusal) => return :over_quota(state.run.location(), refusal)
      Fault(fault) => {
        state.run.end(edit @arena)
        return :faulted(state.run.location(), fault)
      }
    }
  }

  if returned is none { return :paused }
  state.returned = returned
  state.run.end(edit @arena)
  :finished
}

// Ends the seller's script, if it has one running.
pub fn Machine.cancel(edit self, seller: Seller) { @sellers[seller.index].run.end(edit @arena) }
