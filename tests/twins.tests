// Gives the machine and the plain one the same calls, and compares all their answers.

import metering { Data, Function, Machine, Script, Seller, audit, cell_count }
import random { Rng }
import /bench/scripts
import /core/builder
import ./helpers { failure_of }
import ./plain/machine as plain
import ./programs
import ./typed_programs { any_arguments, any_change, any_rows, any_script, shared_names }

pub type Twins {
  pub readonly fast: Machine = Machine(),
  pub readonly slow: plain.Machine = plain.Machine(),
  sellers: List<(Seller, plain.Seller)> = [],
}

pub fn Twins.new(quotas: [Int]) -> Twins {
  var twins = Twins {}
  for quota in quotas {
    twins.sellers.push((twins.fast.add_seller(quota), twins.slow.add_seller(quota)))
  }

  twins
}

pub fn Twins.publish(edit self, name: Str, data: Data) {
  @fast.publish(name, data)
  @slow.publish(name, data)
}

pub fn Twins.publish_part(edit self, name: Str, path: [Data], data: Data) {
  expect failure_of(() => @fast.publish_part(name, path, data))
    == failure_of(() => @slow.publish_part(name, path, data))
}

pub fn Twins.publish_result(edit self, name: Str, who: Int) {
  expect failure_of(() => @fast.publish_result(name, @sellers[who].0))
    == failure_of(() => @slow.publish_result(name, @sellers[who].1))
}

pub fn Twins.set_quota(edit self, who: Int, quota: Size) {
  expect failure_of(() => @fast.set_quota(@sellers[who].0, quota))
    == failure_of(() => @slow.set_quota(@sellers[who].1, quota))
}

pub fn Twins.start(edit self, who: Int, functions: [Function], arguments: [Data]) {
  (seller, twin) = @sellers[who]
  script = Script.link(functions[0], functions[1..])
  code = Frozen.of(builder.assemble(functions[0], functions[1..]))

  // A failure that may be of two types has no ==.
  expect failure_of(() => @fast.start(seller, script, arguments)).map(e => "{e}")
    == failure_of(() => @slow.start(twin, code, arguments)).map(e => "{e}")
}

pub fn Twins.is_running(self, who: Int) -> Bool { @slow.is_running(@sellers[who].1) }

// Returns whether the script was refused.
pub fn Twins.run(edit self, who: Int, max_steps: Size) -> ignorable Bool {
  (seller, twin) = @sellers[who]
  outcome = @fast.run(seller, max_steps)
  expect outcome == @slow.run(twin, max_steps)
  if outcome is :finished { @compare_results(who, 100_000, 100) }
  @compare(who)
  outcome is :over_quota(_, _)
}

pub fn Twins.cancel(edit self, who: Int) {
  @fast.cancel(@sellers[who].0)
  @slow.cancel(@sellers[who].1)
}

// Makes one random call for a seller or the marketplace, and returns that seller.
pub fn Twins.act(edit self, edit rng: Rng) -> ignorable Int {
  who = rng.below(@sellers.size)
  (seller, twin) = @sellers[who]
  name = shared_names[rng.below(shared_names.size)]
  match rng.below(106) {
    0..=2 => @publish(name, any_rows(edit rng))
    3..=8 => {
      (path, data) = any_change(edit rng)
      @publish_part(name, path, data)
    }
    9 if rng.below(4) == 0 => {
      @fast.withdraw(name)
      @slow.withdraw(name)
    }
    10 => @cancel(who)
    11..=13 => {
      @set_quota(who, max(@slow.bill(twin) - 100, 0) + rng.below(1 << (10 + rng.below(9))))
    }
    14 => @start(who, any_script(edit rng), any_arguments(edit rng))
    _ if @is_running(who) => {
      if @run(who, rng.below(1 << rng.below(8))) and rng.below(4) == 0 { @cancel(who) }
    }
    15..=50 => @publish_result(name, who)
    51..=55 => {
      @fast.discard_result(seller)
      @slow.discard_result(twin)
    }
    56..=65 => @compare_results(who, rng.below(20_000), rng.below(6) - 1)
    66..=70 => {
      functions = programs.functions(programs.random_program(edit rng))
      @start(who, functions, programs.random_arguments(edit rng))
    }
    else => {
      @fast.set_quota(seller, 300_000)
      @slow.set_quota(twin, 300_000)
      @start(who, any_script(edit rng), any_arguments(edit rng))
    }
  }

  @compare(who)
  who
}

fn Twins.compare(self, who: Int) {
  for (seller, twin) in @sellers {
    expect @fast.bill(seller) == @slow.bill(twin) and @fast.quota(seller) == @slow.quota(twin)
    expect @fast.is_running(seller) == @slow.is_running(twin)
  }

  expect @fast.peak(@sellers[who].0) == @slow.peak(@sellers[who].1)
  expect @fast.marketplace_bill() == @slow.marketplace_bill()
}

// The text shows the order of a record's fields, which == ignores.
pub fn Twins.compare_results(self, who: Int, max_bytes: Int, max_depth: Int) {
  (seller, twin) = @sellers[who]
  fast = @fast.result(seller, max_bytes, max_depth).text() catch e { "{e}" }
  slow = @slow.result(twin, max_bytes, max_depth).text() catch e { "{e}" }
  expect fast == slow
}

test "a small day gets the plain machine's answers" {
  set_time_limit(120s)
  var rng = random.new(1), twins = Twins([100_000; 4])
  for number in 0..60 {
    if number % 25 == 0 {
      twins.publish("table", scripts.tagged_products(10, number))
      twins.publish("catalog", scripts.tagged_products(100, number))
    }

    functions = match number % 20 {
      1 | 10 => scripts.catalog_search()
      2 => scripts.runaway(number % 40 == 2)
      else => scripts.listing(edit rng, 50 + 5 * number)
    }

    twins.start(number % 4, functions, [scripts.tagged_product(5 * number)])
    for who in 0..4 {
      if twins.is_running(who) and twins.run(who, 1000) { twins.cancel(who) }
    }
  }
}

test "random calls get the plain machine's answers, and leave the same values stored" (seed: u32) {
  set_time_limit(120s)
  var rng = random.new(seed), twins = Twins([300_000; 3])
  for name in shared_names { twins.publish(name, any_rows(edit rng)) }
  for _ in 0..300 {
    twins.act(edit rng)
    expect cell_count(twins.fast) == twins.slow.cell_count()
  }
}

test "counts and bills stay right among large shared values, and only a script changes what it reaches" (
  seed: u32,
) {
  set_time_limit(120s)
  var rng = random.new(seed), twins = Twins([300_000; 3])
  for name in shared_names { twins.publish(name, any_rows(edit rng)) }
  var pictures = audit(twins.fast)
  for _ in 0..100 {
    who = twins.act(edit rng)
    before = replace(edit pictures, audit(twins.fast))
    expect 3.all_below(other => other == who or pictures[other] == before[other])
  }
}
