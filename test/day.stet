// Runs a marketplace's day, checks a digest of its answers, and prints how long it took.
//
// A seller starts its next script at the beginning of its turn. With the argument `ahead`, it does
// so at the end of the turn before, so that a thousand scripts are always waiting.

import metering { Data, Function, Machine, Script, Seller }
import random
import ../bench/scripts

const run_count = 500_000

// These digests were taken before the machine was tuned.
const digest_in_turn: u64 = 9974946623985484902
const digest_ahead: u64 = 11642618751722724316

data WrongDigest { digest: u64 }

type Day {
  machine: Machine,
  listings: List<Script>,
  search: Script,
  runaways: List<Script>,
  products: List<Data>,
  started: Int = 0,
  ended: Int = 0,
  digest: u64 = 0,
}

fn main() {
  starts_ahead = Env.args().any(arg => arg == "ahead")
  start = Clock.monotonic()
  var rng = random.new(1)
  var day = Day {
    machine: Machine(),
    listings: List.filled_by(100, i => link(scripts.listing(edit rng, 50 + 1950 * i / 99))),
    search: link(scripts.catalog_search()),
    runaways: [link(scripts.runaway(false)), link(scripts.runaway(true))],
    products: List.filled_by(997, scripts.tagged_product),
  }

  sellers = List.filled_by(1000, _ => day.machine.add_seller(16 << 20))
  while day.ended < run_count {
    for seller in sellers {
      if not starts_ahead { day.start_if_idle(seller) }
      if day.machine.is_running(seller) { day.take_turn(seller) }
      if starts_ahead { day.start_if_idle(seller) }
    }
  }

  Console.print("a marketplace's day: {(Clock.monotonic() - start).ms()} ms")
  if day.digest != if starts_ahead { digest_ahead } else { digest_in_turn } {
    fail WrongDigest { digest: day.digest }
  }
}

fn link(take functions: List<Function>) -> Script {
  main = functions.remove(0)
  Script.link(main, functions)
}

fn Day.start_if_idle(edit self, seller: Seller) {
  number = @started
  if number == run_count or @machine.is_running(seller) { return }
  @started += 1

  if number % (run_count / 10) == 0 {
    @machine.publish("table", scripts.tagged_products(100, number))
    @machine.publish("catalog", scripts.tagged_products(10_000, number))
  }

  // The searches come in four bursts of 50.
  at = number % @products.size
  given = @products[at..at + 1]
  if number % (run_count / 4) < 50 {
    @machine.start(seller, @search, given)
  } else if number % (run_count / 20) == 100 {
    @machine.start(seller, @runaways[number / (run_count / 20) % 2], given)
  } else {
    @machine.start(seller, @listings[number * 7919 % 10_007 % 100], given)
  }
}

fn Day.take_turn(edit self, seller: Seller) {
  outcome = @machine.run(seller, 1000)
  @note(@machine.bill(seller))
  match outcome {
    :paused => return
    :finished => @note(@machine.result(seller).price())
    :over_quota(_, refusal) => {
      @note(refusal.needed)
      @machine.cancel(seller)
    }
    :faulted(_, _) => panic("the day's scripts have no faults")
  }

  peak = @machine.peak(seller) else panic("it ran")
  for part in peak.blame { @note(part.bytes + (part.location.index else -1)) }
  @note(@machine.marketplace_bill())
  @ended += 1
}

fn Day.note(edit self, number: Int) { @digest = @digest *% 31 +% u64.wrap(number) }
