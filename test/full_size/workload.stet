// The setup, the clock and the limit that every workload shares.

import metering { Data, Machine, Outcome, Peak, Script, Seller }
import /tests/common

pub const full_quota = 256 << 20

// A new machine with one seller. Only the methods that begin with `time` count toward the limit.
//
// A workload takes a second or two at most, unless the machine does work that it should avoid. Then
// it takes far longer than its limit, so a noisy computer can tell the two apart.
pub type Workload {
  name: Text,
  limit: Duration?,
  pub machine: Machine,
  pub readonly seller: Seller,
  took: Duration = 0s,

  // A workload that reports more than once names each phase, and each has the whole limit.
  pub phase: Text? = none,
}

pub fn Workload.new(name: Str, limit: Duration?, quota: Size = full_quota) -> Workload {
  var machine = Machine()
  seller = machine.add_seller(quota)
  Workload { name, limit, machine, seller }
}

pub fn Workload.verify(self, what: Str, holds: Bool) { common.verify(@name, what, holds) }

pub fn Workload.bill(self) -> Int { @machine.bill(@seller) }
pub fn Workload.result(self) -> Data { @machine.result(@seller) }
pub fn Workload.peak(self) -> Peak { @machine.peak(@seller) else panic("it ran") }

// Runs a script from its start to its end.
pub fn Workload.run(edit self, script: Script, arguments: [Data] = []) {
  @machine.start(@seller, script, arguments)
  @finish(@seller)
}

pub fn Workload.pause_after(edit self, seller: Seller, steps: Size) {
  outcome = @machine.run(seller, steps)
  @verify("a pause", outcome is :paused)
}

pub fn Workload.finish(edit self, seller: Seller) {
  outcome = @machine.run(seller, 1 << 40)
  @verify_finished(seller, outcome)
}

pub fn Workload.cancel(edit self) {
  @machine.cancel(@seller)
  @verify("an empty bill", @bill() == 0)
}

// Times a script that has to finish, and reports.
pub fn Workload.time_script(edit self, script: Script) {
  outcome = @time_until_stopped(script)
  @verify_finished(@seller, outcome)
}

// Times a script until it ends or is refused, and reports. It gives up at the limit.
pub fn Workload.time_until_stopped(edit self, script: Script) -> Outcome {
  @machine.start(@seller, script)
  var outcome = Outcome.paused
  while outcome is :paused {
    @time((edit work) => outcome = work.machine.run(work.seller, 1000))
  }

  @report()
  outcome
}

// Times that many calls, and reports. It gives up at the limit.
pub fn Workload.time_each<E>(edit self, count: Size, call: fn(edit Workload, Int) fails E) {
  // Reading the clock for every call would take a good part of its time.
  for first in 0..count by 100 {
    @time((edit work) => {
      for number in first..min(first + 100, count) { call(edit work, number) }
    })
  }

  @report(count)
}

// Adds a call's time to the next report.
pub fn Workload.time<E>(edit self, call: fn(edit Workload) fails E) {
  start = Clock.monotonic()
  call(edit self)
  @took += Clock.monotonic() - start
  if @limit is some(limit) and @took >= limit {
    fail common.Unexpected { subject: @title(), what: "a time under {limit}" }
  }
}

// Prints the time since the last report, in all or for each of that many passes.
pub fn Workload.report(edit self, passes: Int? = none) {
  took = replace(edit @took, 0s)
  if passes is some(count) {
    Console.print("{@title()}: {(took.micros() * 1000 / count).with_commas()} ns each")
  } else {
    Console.print("{@title()}: {took.ms()} ms")
  }
}

fn Workload.title(self) -> Text {
  if @phase is some(phase) { "{@name}, {phase}" } else { @name }
}

fn Workload.verify_finished(self, seller: Seller, outcome: Outcome) {
  @verify("a finish", outcome is :finished)
  @verify("an empty bill", @machine.bill(seller) == 0)
}
