// A seller's quota, and its current or latest script.

import ./builder { Script }
import ./code { Location }
import ./interpreter { Run }
import ./ledger { OverQuota, Summary }
import ./parcel { Parcel }
import ./prices { frame_price }
import ./program { Program }
import ./report { Peak }
import ./room
import ./store { Edition, Holds, Stake, Store, spares_others }
import ./word { Value }

// A script is billed when it starts, but gets a Run only for its first slice. While it has none,
// the job's own quota and summary are the ones that count.
pub type Job {
  quota: Size,
  program: Frozen<Program>? = none,
  summary: Summary = Summary(),
  needs_first_slice: Bool = false,
  run: Box<Run>? = none,
}
  claim 0 <= @summary.peak
  claim not @needs_first_slice or (@summary.peak <= @quota and @run is none)
  claim @program is not none or (@summary.peak == 0 and not @needs_first_slice and @run is none)

pub fn Job.new(quota: Size) -> Job { Job { quota } }

pub fn Job.is_active(self) -> Bool { @needs_first_slice or @run is not none }

pub spec fn Job.has_had_a_slice(self) -> Bool { not @needs_first_slice }

pub fn Job.quota(self) -> Size {
  if @run is some(run) { run.account.ledger.quota } else { @quota }
}

pub fn Job.bill(self) -> Int {
  claim 0 <= result <= @quota()

  if @run is some(run) { return run.account.ledger.bill }
  if @needs_first_slice { @summary.peak } else { 0 }
}

pub spec fn Job.holds(self) -> Holds {
  if @run is some(run) { run.account.guest.holds() } else { Holds {} }
}

pub spec fn Job.stake(self, store: Store) -> Stake {
  Stake { shared: store.shared(), holds: @holds() }
}

pub spec fn Job.highest_bill(self) -> Int { @run?.account.ledger.peak else @summary.peak }

pub spec fn Job.keeps_ties_of(self, before: Job) -> Bool {
  if before.run is some(earlier) { @run is some(run) and run.keeps_ties_of(earlier) } else { true }
}

// The number of strings, lists and records, for tests.
pub fn Job.cell_count(self) -> Int { @run?.account.heap.cell_count() else 0 }

// The bytes that the running script's cells take, vacant or not, for tests.
pub fn Job.heap_size(self) -> Int { @run?.account.heap.end() else 0 }

pub fn Job.set_quota(edit self, quota: Size) fails OverQuota {
  claim identical(@holds(), (old self).holds())
  claim fails == (quota < (old self).bill())
  claim if fails { identical(self, old self) } else { @quota() == quota }
  claim @bill() == (old self).bill() and @is_active() == (old self).is_active()

  if edit @run is some(run) { return run.set_quota(quota) }
  if quota < @bill() { fail OverQuota { needed: @bill(), available: quota } }
  @quota = quota
}

pub fn Job.peak(self) -> Peak? {
  claim (result is none) == (@program is none)
  claim if result is some(peak) {
    peak.bytes == @highest_bill() and peak.blame.sum(part => part.bytes) == peak.bytes
  }

  program = try @program
  run = @run else return report.describe(@summary, program)
  var summary = Summary()
  run.account.ledger.summarize(edit summary)
  report.describe(summary, program)
}

// Bills the script's first frame and its arguments.
pub fn Job.start(edit self, script: Script, arguments_price: Int) fails OverQuota {
  require not @is_active(), arguments_price >= 0
  claim identical(@holds(), (old self).holds())
  claim @quota() == (old self).quota()
  claim fails == (script.first_frame_price() + arguments_price > @quota())
  claim if fails { identical(self, old self) }
  claim if succeeds {
    @is_active() and @bill() == script.first_frame_price() + arguments_price
  }

  program = script.program
  bytes = frame_price(program.routines[0].slot_count) + arguments_price
  if bytes > @quota { fail OverQuota { needed: bytes, available: @quota } }
  @summary.restart(program.start_site(), bytes)
  @program = program
  @needs_first_slice = true
}

// Gives a script a Run and its arguments if this is its first slice, and returns whether it is.
pub fn Job.take_run(edit self, edit parcel: Parcel, edit spare_runs: List<Box<Run>>) -> Bool {
  proved require every run in spare_runs { run.account.guest.holds_nothing() }
  claim every run in spare_runs { run.account.guest.holds_nothing() }
  claim identical(@holds(), (old self).holds())
  claim @quota() == (old self).quota() and @bill() == (old self).bill()
  claim @is_active() == (old self).is_active()

  if not @needs_first_slice { return false }
  var run = spare_runs.pop() else Box.of(Run())
  run.start(@quota, @script(), @summary.peak, edit parcel)
  @run = run
  @needs_first_slice = false
  true
}

pub fn Job.shed_inherited_room(edit self) {
  claim identical(@holds(), (old self).holds())

  if edit @run is some(run) { run.shed_inherited_room() }
}

// Runs until the script returns a value or the steps run out. That value has to be passed to `end`.
pub fn Job.resume(
  edit self,
  edit store: Store,
  published: Map<Text, Edition>,
  max_steps: Size,
) -> Value? {
  claim spares_others((old self).stake(old store), @stake(store))
  claim @quota() == (old self).quota() and @is_active() and @keeps_ties_of(old self)
  claim if fails and max_steps == 1 { identical(self, old self) and identical(store, old store) }

  program = @program else panic("an active job has a script")
  edit run = @run else panic("a job takes a Run before its first slice")
  run.resume(edit store, published, program, max_steps)
}

// The instruction that runs next.
pub fn Job.location(self) -> Location {
  @script().locate(@run?.position else panic("only a script that has run can stop"))
}

// Lets go of everything that the script holds, and puts what it returned in the parcel.
pub fn Job.end(
  edit self,
  edit store: Store,
  edit parcel: Parcel,
  edit spare_runs: List<Box<Run>>,
  returned: Value? = none,
) {
  proved require every run in spare_runs { run.account.guest.holds_nothing() }
  claim every run in spare_runs { run.account.guest.holds_nothing() }
  claim spares_others((old self).stake(old store), @stake(store))
  claim not @is_active() and @bill() == 0 and @quota() == (old self).quota()

  @needs_first_slice = false
  var run = @run.take() else return
  @quota = run.account.ledger.quota
  run.account.ledger.summarize(edit @summary)
  is_reusable = room.is_worth_keeping(run.account.ledger.peak, spare_runs.size)
  run.end(edit store, edit parcel, returned)
  if is_reusable { spare_runs.push(run) }
}

fn Job.script(self) -> read Program { @program else panic("an active job has a script") }
