// Checks that what a small seller holds follows its own needs, whatever ran before it. Each case
// leaves thousands of small sellers paused or idle, and then looks at the size of the process.

import metering { Data, Function, Machine, Outcome, Script, Seller }
import unix { Process }

const seller_count = 5000
const small_quota = 1000
const large_quota = 1 << 20

// A seller needs under 2 KB. If each kept what a case leaves behind, it would be 30 KB or more.
const max_process_bytes = 32 << 20

data TooLarge { case: Text, bytes: Int }
data Unexpected { outcome: Outcome }

fn main() {
  after("a list of strings", strings())
  after("deep recursion", recursion())
  after("a long script", long_script())
  after("a shared value that's walked", walker())
  after("a list of lists that's freed", freed_lists())
  after("a long report", long_report())
  after("a page of a shared value", pager())

  (spin, echo, shrinking) = (spinner(), echoer(), shrinker())
  large = Data.list(List.filled(1100, :string("x".repeat(100))))
  crowd("a large argument that's canceled", (edit machine, seller) => {
    machine.start(seller, echo, [large])
    machine.cancel(seller)
  })

  crowd("a large result that's discarded", (edit machine, seller) => {
    machine.start(seller, echo, [large])
    run(edit machine, seller, :finished)
    machine.discard_result(seller)
  })

  tagger = tag_lister()
  crowd("a discarded result that referred to a shared value many times", (edit machine, seller) => {
    machine.publish("tag", :string("sale"))
    machine.start(seller, tagger)
    run(edit machine, seller, :finished)
    machine.discard_result(seller)
  })

  crowd("a quota that's lowered after a large argument is dropped", (edit machine, seller) => {
    machine.start(seller, shrinking, [large])
    run(edit machine, seller, :paused, max_steps: 10)
    machine.set_quota(seller, small_quota)
  })

  crowd("a quota that's lowered a little at a time", (edit machine, seller) => {
    machine.start(seller, shrinking, [large])
    run(edit machine, seller, :paused, max_steps: 10)
    while machine.quota(seller) > small_quota {
      machine.set_quota(seller, machine.quota(seller) * 9 / 10)
    }
  })

  crowd("a small script after the seller's own large one", (edit machine, seller) => {
    machine.start(seller, echo, [large])
    run(edit machine, seller, :finished)
    machine.start(seller, spin)
    run(edit machine, seller, :paused, max_steps: 10)
  })
}

// Who runs the large script, and how it ends.
table Earlier  | words: Str {
  another      | "finished by another seller"
  own_finished | "finished by the same seller"
  own_canceled | "canceled by the same seller"
}

fn after(case: Str, script: Script) {
  for earlier in Earlier.all {
    follow(script, earlier)
    check_size("after {case}, {earlier.words}")
  }
}

// Runs `script` before each small seller's own. Half of those are paused, and half refused.
fn follow(script: Script, earlier: Earlier) {
  var machine = Machine()
  machine.publish("tags", :list(List.filled(1000, :string("tag"))))
  other = machine.add_seller(large_quota)
  (spin, greedy) = (spinner(), strings(size: 2 * small_quota))
  for number in 0..seller_count {
    seller = machine.add_seller(large_quota)
    first = if earlier is :another { other } else { seller }
    machine.start(first, script)
    if earlier is :own_canceled {
      // By now each of the scripts has taken its room, and most haven't ended.
      _ = machine.run(first, 2500)
      machine.cancel(first)
    } else {
      run(edit machine, first, :finished)
    }

    machine.set_quota(seller, small_quota)
    machine.start(seller, if number % 2 == 0 { spin } else { greedy })
    outcome = machine.run(seller, 10)
    if not machine.is_running(seller) { fail Unexpected { outcome } }
  }
}

fn crowd<E>(case: Str, act: fn(edit Machine, Seller) fails E) {
  var machine = Machine()
  for _ in 0..seller_count {
    seller = machine.add_seller(large_quota)
    act(edit machine, seller)
  }

  check_size(case)
}

fn run(edit machine: Machine, seller: Seller, expected: Outcome, max_steps: Size = 1 << 40) {
  outcome = machine.run(seller, max_steps)
  if outcome != expected { fail Unexpected { outcome } }
}

// The size is the highest so far, so the first case that's too large is the one at fault.
fn check_size(case: Str) {
  :ok(_, _, bytes) = Process.resource_usage() else panic("a process can read its own size")
  Console.print("{case}: {bytes >> 20} MB")
  if bytes > max_process_bytes { fail TooLarge { case, bytes } }
}

fn spinner() -> Script {
  var f = Function("main")
  f.jump(f.here())
  Script.link(f)
}

fn echoer() -> Script {
  var f = Function("main", 1)
  f.give_back(f.parameter(0))
  Script.link(f)
}

fn tag_lister() -> Script {
  var f = Function("main")
  f.give_back(f.repeat(f.list([f.load_shared("tag")]), f.int(4000)))
  Script.link(f)
}

fn shrinker() -> Script {
  var f = Function("main", 1)
  f.clear(f.parameter(0))
  f.jump(f.here())
  Script.link(f)
}

fn strings(size: Size = 100) -> Script {
  var f = Function("main")
  (list, end) = (f.list(), f.int(1100))
  again = f.here()
  f.append(list, f.string("x".repeat(size)))
  f.jump_if(f.less(f.size(list), end), again)
  Script.link(f)
}

fn freed_lists() -> Script {
  var f = Function("main")
  (list, end) = (f.list(), f.int(3000))
  again = f.here()
  f.append(list, f.list())
  f.jump_if(f.less(f.size(list), end), again)
  f.clear(list)
  Script.link(f)
}

fn recursion() -> Script {
  var main = Function("main"), f = Function("descend", 1)
  main.call("descend", [main.int(1500)])
  done = f.label()
  f.jump_if(f.equal(f.parameter(0), f.int(0)), done)
  f.call("descend", [f.subtract(f.parameter(0), f.int(1))])
  f.place(done)
  Script.link(main, [f])
}

// Its bill is no more than a small seller's, but it has many instructions that are charged.
fn long_script() -> Script {
  var f = Function("main")
  slot = f.slot()
  for _ in 0..8000 { f.string("mug", into: slot) }
  Script.link(f)
}

// Each of its instructions holds something at the peak, and so is in the report.
fn long_report() -> Script {
  var f = Function("main")
  for _ in 0..3000 { f.string("") }
  Script.link(f)
}

// Keeps each part of a shared value, and lets go of its root.
fn walker() -> Script {
  var f = Function("main")
  tags = f.load_shared("tags")
  f.slice(tags, f.int(0), f.size(tags), into: tags)
  Script.link(f)
}

fn pager() -> Script {
  var f = Function("main")
  f.load_slice("tags", [], f.int(0), f.shared_size("tags", []))
  Script.link(f)
}
