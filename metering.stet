// A script machine that bills every string, list, record and frame to a seller's memory quota.
//
// Build a script with `Function` and `Script.link`, and run it on a `Machine`. A seller pays once
// for each value that its script can reach, and an operation that wouldn't fit in its quota is
// refused before it allocates.

pub module

part isolation, isolation_proofs

import ./core/builder
import ./core/code
import ./core/fault
import ./core/interpreter { Run }
import ./core/job { Job }
import ./core/ledger
import ./core/parcel { Parcel }
import ./core/report
import ./core/store {
  Edition, Holds, Kept, Scope, Stake, Store, spares_marketplace, spares_other_sellers,
  spares_sellers,
}
import ./core/transfer
import ./core/word { Address }

pub type Function = builder.Function
pub type Slot = builder.Slot
pub type Label = builder.Label
pub type Script = builder.Script
pub type LinkError = builder.LinkError
pub type Location = code.Location
pub type Fault = fault.Fault
pub type OverQuota = ledger.OverQuota
pub type Peak = report.Peak
pub type Blame = report.Blame
pub type Data = transfer.Data
pub type CopyError = transfer.CopyError

// Use a Seller only with the machine that it came from.
pub type Seller { index: u32 }

Seller is Equal

// Why `run` returned. After `paused` and `over_quota` the script still holds its memory, and you
// can run it again or cancel it. After the others it has ended, and its bill is zero.
pub type Outcome = finished | paused | over_quota(Location, OverQuota) | faulted(Location, Fault)

Outcome is Shown {
  fn text(self) -> Text {
    match self {
      :finished => "finished"
      :paused => "paused"
      :over_quota(location, refusal) => "{location} {refusal}"
      :faulted(location, mistake) => "{location} failed: {mistake}"
    }
  }
}

// A call that doesn't suit what the seller is doing.
pub table Misuse       | message: Str {
  already_running      | "the seller's last script hasn't ended"
  not_running          | "the seller has no script running"
  wrong_argument_count | "the script takes a different number of arguments"
  no_result            | "the seller has no result"
}

Misuse is Shown {
  fn text(self) -> Text { @message }
}

type SellerState { job: Job, parcel: Parcel = Parcel() }

pub type Machine {
  store: Store = Store(),
  published: Map<Text, Edition> = Map(),
  edition_count: Int = 0,
  sellers: List<SellerState> = [],

  // The Runs of scripts that have ended, for others to use (core/room.stet).
  spare_runs: List<Box<Run>> = [],
}
  claim every run in @spare_runs { run.account.guest.holds_nothing() }
  claim every pub method { @edition_count >= old @edition_count }

pub fn Machine.new() -> Machine {
  claim result.is_counted()

  Machine {}
}

// Adds a seller whose scripts may hold up to `quota` bytes.
pub fn Machine.add_seller(edit self, quota: Size) -> Seller {
  claim keeps_held_values(old self, self, none)
  claim all_are_untouched(old self, self)
  claim result.index == old @sellers.size and @sellers.size == old @sellers.size + 1
  claim @quota(result) == quota and @bill(result) == 0 and not @is_running(result)
  claim not @has_result(result) and shares_the_same(old self, self)

  index = u32(@sellers.size)
  @sellers.push(SellerState { job: Job(quota) })
  Seller { index }
}

// Fails if the seller's script already holds more than that.
pub fn Machine.set_quota(edit self, seller: Seller, quota: Size) fails OverQuota {
  claim keeps_held_values(old self, self, none) by { marketplace_acts(old self, self) }
  claim others_are_untouched(old self, self, seller) and shares_the_same(old self, self)
  claim fails == (quota < (old self).bill(seller))
  claim if fails { identical(self, old self) } else { @quota(seller) == quota }
  claim @bill(seller) == (old self).bill(seller)
  claim @is_running(seller) == (old self).is_running(seller)
  claim @highest_bill(seller) == (old self).highest_bill(seller)
  claim keeps_result(old self, self, seller)
  claim keeps_ties(old self, self, seller)

  @sellers[seller.index].job.set_quota(quota)
}

pub fn Machine.quota(self, seller: Seller) -> Size { @sellers[seller.index].job.quota() }

// The bytes that the seller's script holds now.
pub fn Machine.bill(self, seller: Seller) -> Int {
  claim 0 <= result <= @quota(seller)

  @sellers[seller.index].job.bill()
}

// Reports on the seller's current or latest script, or returns none if it has never started one.
pub fn Machine.peak(self, seller: Seller) -> Peak? {
  claim if result is some(peak) {
    peak.blame.sum(part => part.bytes) == peak.bytes
      and peak.bytes == @highest_bill(seller) >= @bill(seller)
  } else {
    @highest_bill(seller) == 0 and not @is_running(seller)
  }

  claim if result is some(peak) {
    every part in peak.blame { part.location.function.size <= 255 }
  }

  @sellers[seller.index].job.peak()
}

pub fn Machine.is_running(self, seller: Seller) -> Bool { @sellers[seller.index].job.is_active() }

// The bytes that the marketplace holds, in published values and sellers' results.
pub fn Machine.marketplace_bill(self) -> Int { @store.marketplace_bill }

// Bills the seller for the script's first frame and its arguments, and leaves it ready to run. The
// seller's last result is discarded, unless this fails.
pub fn Machine.start(edit self, seller: Seller, script: Script, arguments: [Data] = [])
    fails Misuse | OverQuota {
  spec price = script.first_frame_price() + arguments.sum(data => data.listed_price())
  spec is_misuse = (old self).is_running(seller) or arguments.size != script.parameter_count()

  claim keeps_held_values(old self, self, none) by { marketplace_acts(old self, self) }
  claim others_are_untouched(old self, self, seller)
  claim @quota(seller) == (old self).quota(seller)
  claim identical(@published, old @published)
  claim fails == (is_misuse or price > @quota(seller))
  claim if fails OverQuota(refusal) {
    refusal.needed == price and refusal.available == @quota(seller)
  }

  claim if fails { identical(self, old self) }
  claim if succeeds {
    @is_running(seller)
      and @bill(seller) == price == @highest_bill(seller)
      and not @has_result(seller)
  }

  if @is_running(seller) { fail Misuse.already_running }
  if arguments.size != script.parameter_count() { fail Misuse.wrong_argument_count }

  edit state = @sellers[seller.index]
  state.job.start(script, arguments.sum(data => data.price()))
  state.parcel.discard_result(edit @store)
  state.parcel.put_arguments(arguments)
}

// Runs the seller's script for at most `max_steps` instructions. One instruction can take time in
// proportion to the quota, so to limit time, run short slices and check a clock between them.
pub fn Machine.run(edit self, seller: Seller, max_steps: Size) -> Outcome fails Misuse {
  claim keeps_held_values(old self, self, seller) by { one_seller_acts(old self, self, seller) }
  claim keeps_published_values(old self, self)
  claim others_are_untouched(old self, self, seller)
  claim @quota(seller) == (old self).quota(seller)
  claim fails == not (old self).is_running(seller)
  claim if fails { identical(self, old self) }
  claim if succeeds {
    @is_running(seller) == (result is :paused | :over_quota(_, _))
  }

  claim if succeeds and result is :finished | :faulted(_, _) { @bill(seller) == 0 }
  claim if succeeds and result is :finished { @has_result(seller) }
  claim @highest_bill(seller) >= (old self).highest_bill(seller)
  claim if @is_running(seller) { keeps_ties(old self, self, seller) }

  // Only what doesn't fit is refused.
  claim if succeeds and result is :over_quota(_, refusal) {
    refusal.needed > refusal.available and refusal.available == @quota(seller) - @bill(seller)
  }

  // An instruction that's refused or faults has no effect. A first slice also moves the script to
  // where it runs, and a fault ends it.
  claim if succeeds and max_steps == 1 and result is :over_quota(_, _) {
    @bill(seller) == (old self).bill(seller)
      and shares_the_same(old self, self)
      and (identical(self, old self) or not (old @sellers)[seller.index].job.has_had_a_slice())
  }

  claim if succeeds and max_steps == 1 and result is :over_quota(_, _) | :faulted(_, _) {
    @highest_bill(seller) == (old self).highest_bill(seller)
  }

  edit state = @sellers[seller.index]
  if not state.job.is_active() { fail :not_running }

  is_first_slice = state.job.take_run(edit state.parcel, edit @spare_runs)
  outcome = state.run_slice(edit @store, @published, edit @spare_runs, max_steps)
  if is_first_slice and state.job.is_active() { state.job.shed_inherited_room() }
  outcome
}

// Runs a script that has its Run, and ends it if it finishes or faults.
inline fn SellerState.run_slice(
  edit self,
  edit store: Store,
  published: Map<Text, Edition>,
  edit spare_runs: List<Box<Run>>,
  max_steps: Size,
) -> Outcome {
  returned = @job.resume(edit store, published, max_steps) catch e {
    location = @job.location()
    match e {
      OverQuota(refusal) => return :over_quota(location, refusal)
      Fault(mistake) => {
        @job.end(edit store, edit @parcel, edit spare_runs)
        return :faulted(location, mistake)
      }
    }
  }

  if returned is none { return :paused }
  @job.end(edit store, edit @parcel, edit spare_runs, returned)
  :finished
}

// Ends the seller's script, if it has one running.
pub fn Machine.cancel(edit self, seller: Seller) {
  claim keeps_held_values(old self, self, seller) by { one_seller_acts(old self, self, seller) }
  claim keeps_published_values(old self, self)
  claim others_are_untouched(old self, self, seller)
  claim @bill(seller) == 0 and not @is_running(seller)
  claim @quota(seller) == (old self).quota(seller)
  claim @highest_bill(seller) == (old self).highest_bill(seller)
  claim keeps_result(old self, self, seller)

  edit state = @sellers[seller.index]
  if state.job.is_active() { state.parcel.discard_arguments() }
  state.job.end(edit @store, edit state.parcel, edit @spare_runs)
}

// Copies out what the seller's last script returned. The copy repeats a part for each reference to
// it, so it fails if its price would pass `max_bytes`, which is the seller's quota by default.
// `max_depth` is how many lists and records a part may be inside, and has to suit your stack.
pub fn Machine.result(self, seller: Seller, max_bytes: Int? = none, max_depth: Int = 100) -> Data
    fails Misuse | CopyError {
  parcel = @sellers[seller.index].parcel
  if not parcel.has_result() { fail Misuse.no_result }
  parcel.copy_result(@store, max_bytes else @quota(seller), max_depth)
}

// Frees the seller's last result now, and not when its next script starts.
pub fn Machine.discard_result(edit self, seller: Seller) {
  claim keeps_held_values(old self, self, none) by { marketplace_acts(old self, self) }
  claim only_result_is_touched(old self, self, seller) and identical(@published, old @published)
  claim not @has_result(seller)
  claim (old self).has_result(seller) or identical(self, old self)

  @sellers[seller.index].parcel.discard_result(edit @store)
}

// Shares a value with every seller, in place of any that had that name. A script that has loaded
// the old value keeps it, so this changes no seller's bill. One that's tied to the old edition
// faults if it reads another part.
pub fn Machine.publish(edit self, name: Str, data: Data) {
  claim all_are_untouched(old self, self)
  claim has_new_edition(old self, self, name)
  claim @published.has(name) and other_names_are_untouched(old self, self, name)

  // The old value goes first, so that the new one can have its room.
  @withdraw(name)
  kept = @store.add(data)
  @add_edition(name, kept)
}

// Puts data at the end of a path in a published value. The steps are read as `load_part` reads
// them, and fail with its faults, but the last may name a new field. Like `publish`, this makes a
// new edition, and whoever has the old value keeps it.
pub fn Machine.publish_part(edit self, name: Str, path: [Data], data: Data) fails Fault {
  claim all_are_untouched(old self, self) and other_names_are_untouched(old self, self, name)
  claim if fails { identical(self, old self) } else { has_new_edition(old self, self, name) }
  claim (fails Fault.not_published) == not (old @published).has(name)
  claim if fails fault { fault is :not_published | :wrong_type | :out_of_range }
  claim if path.is_empty() and (old @published).has(name) { succeeds }

  whole = @published.get(name)?.kept else fail :not_published
  if path.is_empty() { return @publish(name, data) }

  kept = @store.change(whole, path, data)
  @add_edition(name, kept)
}

// Publishes what the seller's last script returned. The result and the published value are one
// value.
pub fn Machine.publish_result(edit self, name: Str, seller: Seller) fails Misuse {
  claim only_result_is_touched(old self, self, seller)
  claim fails == not (old self).has_result(seller)
  claim if fails { identical(self, old self) } else { @published.has(name) and @has_result(seller) }
  claim if succeeds { has_new_edition(old self, self, name) }
  claim other_names_are_untouched(old self, self, name)

  if not @sellers[seller.index].parcel.has_result() { fail :no_result }
  kept = @sellers[seller.index].parcel.share_result(edit @store)
  @withdraw(name)
  @add_edition(name, kept)
}

// Stops sharing a value, if one has that name. It's freed once nobody reaches it.
pub fn Machine.withdraw(edit self, name: Str) {
  claim keeps_held_values(old self, self, none) by { marketplace_acts(old self, self) }
  claim all_are_untouched(old self, self)
  claim not @published.has(name) and other_names_are_untouched(old self, self, name)

  if @published.swap_remove(name) is some(edition) { @store.withdraw(edition.kept) }
}

fn Machine.add_edition(edit self, name: Str, kept: Kept) {
  @published[name] = Edition { number: @edition_count, kept }
  @edition_count += 1
}
