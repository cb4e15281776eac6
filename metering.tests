import random
import sim
import ./core/heap { Heap, draw }
import ./core/job { audit_job, guest_of }
import ./core/parcel { audit_parcel }
import ./core/store { audit_store, can_lend }
import ./tests/picture { Picture }
import ./tests/twins { Twins }

// The number of strings, lists and records that the machine stores.
pub fn cell_count(machine: Machine) -> Int {
  machine.store.heap.cell_count()
    + machine.sellers.sum(state => state.job.cell_count() + state.parcel.cell_count())
}

pub fn has_known_price(machine: Machine, name: Str) -> Bool {
  machine.store.known_price(machine.published[name].kept) is not none
}

// Works out every count and bill again by walking the heaps, and expects what the machine has.
// Returns what each seller's script can reach, once it has run.
pub fn audit(machine: Machine) -> List<Picture?> {
  parcels = machine.sellers.map(state => audit_parcel(state.parcel))
  published = machine.published.values().map(each => each.kept)
  in_results = parcels.flat_map(((shared, _)) => shared)
  guests = machine.sellers.map(state => guest_of(state.job))
  price = audit_store(machine.store, published, in_results, guests)
  expect machine.marketplace_bill() == price + parcels.sum(((_, own_price)) => own_price)

  // A price that's too low would let a load pass a quota. One that's too high makes it slow.
  for kept in published {
    if kept.kind is :changed_result { continue }
    expect machine.store.known_price(kept) == draw(Heap(), machine.store.heap, [kept.value]).price()

    // The host's data never has to be walked, however it was changed and whoever holds what.
    expect kept.kind is not :host_data(_, _) or can_lend(machine.store, kept.value)
  }

  machine.sellers.map(state => audit_job(state.job, machine.store))
}

fn fibonacci_script(n: Int) -> Script {
  var main = Function("main")
  main.give_back(main.call("fibonacci", [main.int(n)]))

  var f = Function("fibonacci", 1)
  number = f.parameter(0)
  recurse = f.label()
  f.jump_unless(f.less(number, f.int(2)), recurse)
  f.give_back(number)
  f.place(recurse)
  first = f.call("fibonacci", [f.subtract(number, f.int(1))])
  second = f.call("fibonacci", [f.subtract(number, f.int(2))])
  f.give_back(f.add(first, second))
  Script.link(main, [f])
}

test "a script can be run in slices, and its bill then returns to zero" {
  var machine = Machine()
  ann = machine.add_seller(10_000)
  machine.start(ann, fibonacci_script(10))
  expect machine.bill(ann) == 32 + 2 * 16
  expect machine.run(ann, 2) == :paused and machine.bill(ann) == 64 + 32 + 10 * 16
  expect machine.start(ann, fibonacci_script(1)) fails Misuse.already_running

  expect machine.run(ann, 10_000) == :finished and machine.bill(ann) == 0
  expect machine.result(ann) == :int(55)
  expect machine.run(ann, 1) fails :not_running
}

test "runaway recursion is stopped at the call that wouldn't fit" {
  var main = Function("main"), machine = Machine()
  main.call("main", [])
  ann = machine.add_seller(1000)
  machine.start(ann, Script.link(main))
  call = Location { function: "main", index: 0, operation: "call" }
  expect machine.run(ann, 1000) == :over_quota(call, OverQuota { needed: 48, available: 40 })
  expect machine.bill(ann) == 960

  machine.cancel(ann)
  expect machine.bill(ann) == 0 and not machine.is_running(ann)
}

test "a refused script carries on once its quota is raised" {
  var machine = Machine()
  ann = machine.add_seller(63)
  expect machine.start(ann, fibonacci_script(10)) fails OverQuota { needed: 64, available: 63 }
  machine.set_quota(ann, 500)
  machine.start(ann, fibonacci_script(10))
  expect machine.run(ann, 10_000) is :over_quota(_, _)
  expect machine.set_quota(ann, 100) fails OverQuota { .. }

  machine.set_quota(ann, 10_000)
  expect machine.run(ann, 10_000) == :finished and machine.result(ann) == :int(55)
}

test "a fault ends the script, and says where it was" {
  var main = Function("main"), helper = Function("helper"), machine = Machine()
  main.call("helper", [])
  helper.divide(helper.int(1), helper.int(0))
  ann = machine.add_seller(1000)
  machine.start(ann, Script.link(main, [helper]))
  divide = Location { function: "helper", index: 2, operation: "divide" }
  expect machine.run(ann, 100) == :faulted(divide, :divide_by_zero)
  expect "{Outcome.faulted(divide, :divide_by_zero)}" == "helper[2] divide failed: division by zero"
  expect machine.bill(ann) == 0 and not machine.is_running(ann)
}

fn echo_script() -> Script {
  var main = Function("main", 1)
  main.give_back(main.parameter(0))
  Script.link(main)
}

test "data comes back as it went in, and moves from the seller's bill to the marketplace's" (
  data: Data,
) {
  var machine = Machine()
  ann = machine.add_seller(48 + data.price())
  machine.start(ann, echo_script(), [data])
  expect machine.bill(ann) == machine.quota(ann)
  expect machine.run(ann, 1) == :finished and machine.result(ann) == data
  expect machine.bill(ann) == 0 and machine.marketplace_bill() == data.price()

  machine.discard_result(ann)
  expect machine.result(ann) fails Misuse.no_result
  expect machine.marketplace_bill() == 0 and cell_count(machine) == 0
}

test "a start that's refused stores nothing, and keeps the last result" {
  var machine = Machine()
  ann = machine.add_seller(200)
  machine.start(ann, echo_script(), [:int(7)])
  expect machine.run(ann, 1) == :finished

  listing = Data.record(Map.of_pairs([("title", :string("mug"))]))
  needed = 48 + 96 + 69 + 67
  expect machine.start(ann, echo_script(), [listing]) fails OverQuota {
    needed: needed,
    available: 200,
  }

  expect machine.start(ann, echo_script()) fails Misuse.wrong_argument_count
  expect machine.result(ann) == :int(7) and cell_count(machine) == 0
}

test "a copy of a result keeps to its limits" {
  var machine = Machine()
  ann = machine.add_seller(1000)
  nested = Data.list([:list([:int(1)])])
  machine.start(ann, echo_script(), [nested])
  expect machine.run(ann, 1) == :finished
  expect machine.result(ann, max_bytes: 160, max_depth: 2) == nested
  expect machine.result(ann, max_bytes: 159) fails CopyError.too_large(159)
  expect machine.result(ann, max_depth: 1) fails CopyError.too_deep(1)

  machine.start(ann, echo_script(), [:string("mug")])
  expect machine.run(ann, 1) == :finished and machine.result(ann, max_bytes: 67) == :string("mug")
  expect machine.result(ann, max_bytes: 66) fails CopyError.too_large(66)
}

test "the report blames what was held at the peak, and outlasts the script" {
  var main = Function("main"), banner = Function("banner"), machine = Machine()
  early = main.string("gone before the peak")
  main.clear(early)
  main.clear(main.call("banner", []))
  main.string("made after the peak")
  banner.give_back(banner.repeat(banner.string("=-"), banner.int(1000)))

  ann = machine.add_seller(10_000)
  expect machine.peak(ann) is none
  machine.start(ann, Script.link(main, [banner]))
  expect machine.run(ann, 100) == :finished
  expect machine.peak(ann)?.text() == """
    peak of 2,290 bytes, reached at banner[2] repeat
             2,064  banner[2] repeat
                80  main[2] call
                80  main start
                66  banner[0] string
    """
}

test "a script that fills its quota with one size of string after another reuses the room" {
  set_time_limit(120s)
  var f = Function("main"), twins = Twins([20_000])
  twins.publish("colors", :list([:string("red"), :string("blue".repeat(1000))]))
  colors = f.load_shared("colors")
  kept = f.list([colors, f.item(colors, f.int(0)), f.int(Int.max_value())])
  for size in [8, 16, 32, 64, 128] {
    (list, end) = (f.list(), f.int(12_000 / (80 + size)))
    again = f.here()
    text = f.string("x".repeat(size))
    f.append(list, text)
    f.jump_if(f.less(f.size(list), end), again)
    f.append(kept, text)
    f.clear(list)
  }

  f.give_back(kept)
  twins.start(0, [f], [])
  while twins.is_running(0) {
    expect not twins.run(0, 20)
    expect twins.fast.sellers[0].job.heap_size() < 18_000
    _ = audit(twins.fast)
  }
}

// Makes that many strings twice over, drops the first lot, and waits with the second.
fn waiting_script(dropped: Int, kept: Int) -> Script {
  var f = Function("main")
  list = f.slot()
  for count in [dropped, kept] {
    f.list(into: list)
    again = f.here()
    f.append(list, f.string("x".repeat(100)))
    f.jump_if(f.less(f.size(list), f.int(count)), again)
  }

  f.jump(f.here())
  Script.link(f)
}

test "however a waiting script's quota moves, its room follows, and it's copied at most once" (
  seed: u32,
) {
  set_time_limit(120s)
  var rng = random.new(seed), machine = Machine(), copies = 0
  ann = machine.add_seller(1_000_000)
  machine.start(ann, waiting_script(rng.below(1000), rng.below(100)))
  expect machine.run(ann, 10_000) == :paused
  before = (machine.bill(ann), machine.peak(ann), audit(machine))

  for _ in 0..100 {
    nearby = machine.quota(ann) * (90 + rng.below(13)) / 100
    quota = if rng.below(10) == 0 { rng.below(1 << rng.below(21)) } else { nearby }
    copies += Int(sim.bytes_allocated(() => machine.set_quota(ann, max(quota, before.0))) > 0)
    expect machine.sellers[0].job.heap_size() <= 2 * machine.quota(ann)
    expect machine.run(ann, 10) == :paused
  }

  expect copies <= 1 and (machine.bill(ann), machine.peak(ann), audit(machine)) == before
}

// The random scripts only ever share lists.
test "a value of any type can be shared, whether it's lent or walked" {
  value =
    each(Data.nil, :bool(true), :int(7), :int(Int.max_value()), :string("mug"), :record(Map()))
  var f = Function("main"), twins = Twins([20_000])
  twins.publish("value", value)
  f.string("x".repeat(each(0, 10_000)))
  f.clear(f.load_shared("value"))
  loaded = f.load_shared("value")
  f.give_back(f.list([loaded, loaded], into: loaded))

  twins.start(0, [f], [])
  while twins.is_running(0) {
    expect not twins.run(0, 1)
    twins.publish("value", value)
    _ = audit(twins.fast)
  }

  expect twins.fast.result(Seller { index: 0 }) == :list([value, value])
}
