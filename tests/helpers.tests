// The helpers that tests share. Those that test/ and bench/ need too are in common.stet.

import metering { Data, Function, Location, Machine, Script, Seller, Slot }
import ./common { catalog, listing }

// All that a refusal allocates is the two names in its Location.
pub const max_refusal_bytes = 64

pub const catalog_price = 3_578_954

pub fn machine_with_catalog() -> Machine {
  var machine = Machine()
  machine.publish("catalog", catalog())
  machine
}

// Its catalog is three mugs, whose prices are 0, 1 and 2. That costs 1,111 bytes.
pub fn machine_with_mugs() -> Machine {
  var machine = Machine()
  machine.publish("catalog", :list(List.filled_by(3, price => listing(price, "mug"))))
  machine
}

// Runs one step for each of the bills.
pub fn expect_bills(edit machine: Machine, seller: Seller, bills: [Int]) {
  for bill in bills {
    expect machine.run(seller, 1) == :paused and machine.bill(seller) == bill
  }
}

pub fn in_main(index: Int, operation: Str) -> Location {
  Location { function: "main", index, operation }
}

// Adds a seller, and starts a function that gives back what `build` makes of its parameters.
pub fn start(
  edit machine: Machine,
  quota: Size,
  arguments: [Data],
  build: fn(edit Function, [Slot]) -> Slot,
) -> Seller {
  var f = Function("main", u32(arguments.size))
  parameters = List.filled_by(arguments.size, index => f.parameter(index))
  f.give_back(build(edit f, parameters))
  seller = machine.add_seller(quota)
  machine.start(seller, Script.link(f), arguments)
  seller
}

pub fn start_lookup(edit machine: Machine, quota: Size, path: [Data]) -> Seller {
  start(edit machine, quota, path, (edit f, slots) => f.load_part("catalog", slots))
}

// Runs a script to its end, and returns its result and its peak.
pub fn finish(edit machine: Machine, seller: Seller) -> (Data, Int) {
  expect machine.run(seller, 1_000_000) == :finished and machine.bill(seller) == 0
  (machine.result(seller), machine.peak(seller)?.bytes else panic("it ran"))
}

pub fn blame(machine: Machine, seller: Seller) -> List<Text> {
  peak = machine.peak(seller) else panic("it ran")
  peak.blame.map(part => "{part.bytes} {part.location}")
}

// Returns none if the call succeeds.
pub fn failure_of<T, E>(call: fn() -> T fails E) -> E? {
  _ = call() catch e { return e }
  none
}
