import random { Rng }
import sim
import ./core/heap { Heap, draw }
import ./core/job { audit_job, guest_of }
import ./core/parcel { audit_parcel }
import ./core/store { audit_store, can_lend }
import ./tests/allocation { max_refusal_bytes }
import ./tests/comparison { Twins }
import ./tests/helpers { failure_of }
import ./tests/model { Model }
import ./tests/picture { Picture }
import ./tests/programs { Op, Routine }
import ./tests/typed_programs

fn Machine.cell_count(self) -> Int {
  @store.heap.cell_count()
    + @sellers.sum(state => state.job.cell_count() + state.parcel.cell_count())
}

// Works out every count and bill again by walking the heaps, and expects what the machine has.
// Returns what each seller's script can reach, once it has run.
pub fn audit(machine: Machine) -> List<Picture?> {
  parcels = machine.sellers.map(state => audit_parcel(state.parcel))
  published = machine.published.values().map(each => each.kept)
  in_results = parcels.flat_map(((shared, _)) => shared)
  guests = machine.sellers.map(state => guest_of(state.job))
  price = audit_store(machine.store, published, in_results, guests)
  expect machine.marketplace_bill() == price + parcels.sum(((_, own_price)) => own_price)

  // A price that's too low would let a load pass a quota. One that's too high makes it slow.
  for kept in published {
    if kept.kind is :changed_result { continue }
    expect machine.store.known_price(kept) == draw(Heap(), machine.store.heap, [kept.value]).price()

    // The host's data never has to be walked, however it was changed and whoever holds what.
    expect kept.kind is not :host_data(_, _) or can_lend(machine.store, kept.value)
  }

  machine.sellers.map(state => audit_job(state.job, machine.store))
}

fn fibonacci_script(n: Int) -> Script {
  var main = Function("main")
  main.give_back(main.call("fibonacci", [main.int(n)]))

  var f = Function("fibonacci", 1)
  number = f.parameter(0)
  recurse = f.label()
  f.jump_unless(f.less(number, f.int(2)), recurse)
  f.give_back(number)
  f.place(recurse)
  first = f.call("fibonacci", [f.subtract(number, f.int(1))])
  second = f.call("fibonacci", [f.subtract(number, f.int(2))])
  f.give_back(f.add(first, second))
  Script.link(main, [f])
}

test "a script can be run in slices, and its bill then returns to zero" {
  var machine = Machine()
  ann = machine.add_seller(10_000)
  machine.start(ann, fibonacci_script(10))
  expect machine.bill(ann) == 32 + 2 * 16
  expect machine.run(ann, 2) == :paused and machine.bill(ann) == 64 + 32 + 10 * 16
  expect machine.start(ann, fibonacci_script(1)) fails Misuse.already_running

  expect machine.run(ann, 10_000) == :finished and machine.bill(ann) == 0
  expect machine.result(ann) == :int(55)
  expect machine.run(ann, 1) fails :not_running
}

test "runaway recursion is stopped at the call that wouldn't fit" {
  var main = Function("main"), machine = Machine()
  main.call("main", [])
  ann = machine.add_seller(1000)
  machine.start(ann, Script.link(main))
  call = Location { function: "main", index: 0, operation: "call" }
  expect machine.run(ann, 1000) == :over_quota(call, OverQuota { needed: 48, available: 40 })
  expect machine.bill(ann) == 960

  machine.cancel(ann)
  expect machine.bill(ann) == 0 and not machine.is_running(ann)
}

test "a refused script carries on once its quota is raised" {
  var machine = Machine()
  ann = machine.add_seller(63)
  expect machine.start(ann, fibonacci_script(10)) fails OverQuota { needed: 64, available: 63 }
  machine.set_quota(ann, 500)
  machine.start(ann, fibonacci_script(10))
  expect machine.run(ann, 10_000) is :over_quota(_, _)
  expect machine.set_quota(ann, 100) fails OverQuota { .. }

  machine.set_quota(ann, 10_000)
  expect machine.run(ann, 10_000) == :finished and machine.result(ann) == :int(55)
}

test "a fault ends the script, and says where it was" {
  var main = Function("main"), helper = Function("helper"), machine = Machine()
  main.call("helper", [])
  helper.divide(helper.int(1), helper.int(0))
  ann = machine.add_seller(1000)
  machine.start(ann, Script.link(main, [helper]))
  divide = Location { function: "helper", index: 2, operation: "divide" }
  expect machine.run(ann, 100) == :faulted(divide, :divide_by_zero)
  expect "{Outcome.faulted(divide, :divide_by_zero)}" == "helper[2] divide failed: division by zero"
  expect machine.bill(ann) == 0 and not machine.is_running(ann)
}

fn echo_script() -> Script {
  var main = Function("main", 1)
  main.give_back(main.parameter(0))
  Script.link(main)
}

test "data comes back as it went in, and moves from the seller's bill to the marketplace's" (
  data: Data,
) {
  var machine = Machine()
  ann = machine.add_seller(48 + data.price())
  machine.start(ann, echo_script(), [data])
  expect machine.bill(ann) == machine.quota(ann)
  expect machine.run(ann, 1) == :finished and machine.result(ann) == data
  expect machine.bill(ann) == 0 and machine.marketplace_bill() == data.price()

  machine.discard_result(ann)
  expect machine.result(ann) fails Misuse.no_result
  expect machine.marketplace_bill() == 0 and machine.cell_count() == 0
}

test "a start that's refused stores nothing, and keeps the last result" {
  var machine = Machine()
  ann = machine.add_seller(200)
  machine.start(ann, echo_script(), [:int(7)])
  expect machine.run(ann, 1) == :finished

  listing = Data.record(Map.of_pairs([("title", :string("mug"))]))
  needed = 48 + 96 + 69 + 67
  expect machine.start(ann, echo_script(), [listing]) fails OverQuota {
    needed: needed,
    available: 200,
  }

  expect machine.start(ann, echo_script()) fails Misuse.wrong_argument_count
  expect machine.result(ann) == :int(7) and machine.cell_count() == 0
}

test "a copy of a result keeps to its limits" {
  var machine = Machine()
  ann = machine.add_seller(1000)
  nested = Data.list([:list([:int(1)])])
  machine.start(ann, echo_script(), [nested])
  expect machine.run(ann, 1) == :finished
  expect machine.result(ann, max_bytes: 160, max_depth: 2) == nested
  expect machine.result(ann, max_bytes: 159) fails CopyError.too_large(159)
  expect machine.result(ann, max_depth: 1) fails CopyError.too_deep(1)

  machine.start(ann, echo_script(), [:string("mug")])
  expect machine.run(ann, 1) == :finished and machine.result(ann, max_bytes: 67) == :string("mug")
  expect machine.result(ann, max_bytes: 66) fails CopyError.too_large(66)
}

test "the report blames what was held at the peak, and outlasts the script" {
  var main = Function("main"), banner = Function("banner"), machine = Machine()
  early = main.string("gone before the peak")
  main.clear(early)
  main.clear(main.call("banner", []))
  main.string("made after the peak")
  banner.give_back(banner.repeat(banner.string("=-"), banner.int(1000)))

  ann = machine.add_seller(10_000)
  expect machine.peak(ann) is none
  machine.start(ann, Script.link(main, [banner]))
  expect machine.run(ann, 100) == :finished
  expect machine.peak(ann)?.text() == """
    peak of 2,290 bytes, reached at banner[2] repeat
             2,064  banner[2] repeat
                80  main[2] call
                80  main start
                66  banner[0] string
    """
}

// The machine and the model, which are given the same calls.
type Pair { machine: Machine, model: Model, sellers: List<Seller> }

test "three sellers who take turns get the model's bills, results and reports" (seed: u32) {
  set_time_limit(120s)
  var rng = random.new(seed), pair = Pair([1500, 2500, 5000])
  for name in programs.shared_names { pair.publish(name, programs.random_shared(edit rng)) }

  for _ in 0..400 {
    who = rng.below(3)
    bills = pair.sellers.map(seller => pair.machine.bill(seller))
    pair.act(edit rng, who)
    for each_one, seller in pair.sellers {
      expect each_one == who or pair.machine.bill(seller) == bills[each_one]
    }

    pair.expect_same(who)
  }
}

test "the model agrees about a script that asks for 36 GB" {
  compare_with_model([
    Op { kind: :int, to: 7, number: 18_000_000_000 },
    Op { kind: :repeat, from: [each(1, 2), 7] },
  ])
}

test "the model agrees about comparing values that aren't strings" {
  (first, second) = (each(0..programs.typed_slot_count), each(0..programs.typed_slot_count))
  compare_with_model([
    Op { kind: :equal, from: [first, second] },
    Op { kind: :give_back, from: [0] },
  ])
}

test "the model agrees about arithmetic at the edges of a word and of a cell" {
  edges = [0, 1, -1, 2, -7, (1 << 62) - 1, 1 << 62, -(1 << 62), Int.max_value(), Int.min_value()]
  kind = each(programs.Kind.add, :subtract, :multiply, :divide, :remainder, :less, :equal)
  for a in edges {
    for b in edges {
      compare_with_model([
        Op { kind: :int, to: 6, number: a },
        Op { kind: :int, to: 7, number: b },
        Op { kind, from: [6, 7] },
        Op { kind: :give_back, from: [0] },
      ])
    }
  }
}

fn compare_with_model(take ops: List<Op>) {
  var rng = random.new(1), pair = Pair([5000])
  size = programs.typed_slot_count
  main = Routine { parameter_count: size, slot_count: size, ops }
  pair.start(0, [main], programs.random_arguments(edit rng))
  expect pair.model.is_running(0)
  while pair.model.is_running(0) {
    pair.run(edit rng, 0, 1)
    pair.expect_same(0)
  }
}

fn Pair.new(quotas: [Int]) -> Pair {
  var machine = Machine()
  sellers = quotas.map(quota => machine.add_seller(quota))
  Pair { machine, model: Model(quotas), sellers }
}

fn Pair.act(edit self, edit rng: Rng, who: Int) {
  seller = @sellers[who]
  name = programs.shared_names[rng.below(2)]
  match rng.below(108) {
    0 => @publish(name, programs.random_shared(edit rng))
    100..=107 => {
      (path, data) = programs.random_change(edit rng)
      expect failure_of(() => @machine.publish_part(name, path, data))
        == failure_of(() => @model.publish_part(name, path, data))
    }
    1 => {
      @machine.withdraw(name)
      @model.withdraw(name)
    }
    2 => {
      @machine.cancel(seller)
      @model.cancel(who)
    }
    3 => {
      quota = 1000 + rng.below(4000)
      accepted = failure_of(() => @machine.set_quota(seller, quota)) is none
      expect accepted == @model.set_quota(who, quota)
    }
    4 | 5 => @publish_result(name, who)
    6 | 7 => @discard_result(who)
    8..=28 if @model.is_running(who) => @run(edit rng, who, rng.below(12))
    _ if @model.is_running(who) => @run(edit rng, who, 1)
    8..=44 => @publish_result(name, who)
    45..=54 => @discard_result(who)
    else => @start(who, programs.random_program(edit rng), programs.random_arguments(edit rng))
  }
}

fn Pair.start(edit self, who: Int, program: programs.Program, arguments: [Data]) {
  accepted =
    failure_of(() => @machine.start(@sellers[who], programs.build(program), arguments)) is none
  expect accepted == @model.start(who, program, arguments)
}

fn Pair.run(edit self, edit rng: Rng, who: Int, max_steps: Size) {
  seller = @sellers[who]
  expect @machine.run(seller, 0) == :paused  // This moves a new script to where it runs.
  before = copy @machine
  var outcome = Outcome.paused
  allocated = sim.bytes_allocated(() => outcome = @machine.run(seller, max_steps))
  match @model.run(who, max_steps) {
    :paused => expect outcome == :paused
    :faulted(location, mistake) => expect outcome == :faulted(location, mistake)
    :finished => {
      expect outcome == :finished
      expect @machine.result(seller, max_bytes: Int.max_value()) == @model.result(who)
    }
    :over_quota(location, needed) => {
      expect outcome is :over_quota(at, refusal)
        and at == location
        and refusal.available == @machine.quota(seller) - @machine.bill(seller)
        and refusal.available < refusal.needed <= needed
      expect max_steps > 1 or (@machine == before and allocated <= max_refusal_bytes)
      @expect_same(who)

      // Half the time, the instruction is tried again with exactly enough room, if a test can spare
      // it.
      if rng.below(2) == 0 and needed < 1_000_000 {
        quota = @model.bill(who) + needed
        @machine.set_quota(seller, quota)
        expect @model.set_quota(who, quota)
      } else {
        @machine.cancel(seller)
        @model.cancel(who)
      }
    }
  }
}

fn Pair.publish(edit self, name: Str, data: Data) {
  @machine.publish(name, data)
  @model.publish(name, data)
}

fn Pair.publish_result(edit self, name: Str, who: Int) {
  accepted = failure_of(() => @machine.publish_result(name, @sellers[who])) is none
  expect accepted == @model.publish_result(name, who)

  // The audit allows an unknown price, but a result only gets one by being changed.
  expect not accepted or @machine.published[name].kept.kind is not :changed_result
}

fn Pair.discard_result(edit self, who: Int) {
  @machine.discard_result(@sellers[who])
  @model.discard_result(who)
}

fn Pair.expect_same(self, who: Int) {
  for each_one, seller in @sellers { expect @machine.bill(seller) == @model.bill(each_one) }
  expect @machine.marketplace_bill() == @model.marketplace_bill()
  expect @machine.cell_count() == @model.live_count()
  for each_one, reached in audit(@machine) {
    if reached is some(picture) { expect picture == @model.picture(each_one) }
  }

  tenant = @model.tenants[who]
  peak = @machine.peak(@sellers[who])
  expect peak?.reached_at == tenant.peak_at
  if peak is some(found) {
    expect found.bytes == tenant.peak
    expect Map.of(found.blame, part => (part.location, part.bytes)) == tenant.peak_blame
  }
}

test "random calls get the plain machine's answers, and leave the same values stored" (seed: u32) {
  set_time_limit(120s)
  var rng = random.new(seed), twins = Twins([300_000; 3])
  for name in typed_programs.shared_names { twins.publish(name, typed_programs.any_rows(edit rng)) }
  for _ in 0..300 {
    twins.act(edit rng)
    expect twins.fast.cell_count() == twins.slow.cell_count()
  }
}

test "counts and bills stay right among large shared values, and only a script changes what it reaches" (
  seed: u32,
) {
  set_time_limit(120s)
  var rng = random.new(seed), twins = Twins([300_000; 3])
  for name in typed_programs.shared_names { twins.publish(name, typed_programs.any_rows(edit rng)) }
  var pictures = audit(twins.fast)
  for _ in 0..100 {
    who = twins.act(edit rng)
    before = replace(edit pictures, audit(twins.fast))
    expect 3.all_below(other => other == who or pictures[other] == before[other])
  }
}

test "a script that fills its quota with one size of string after another reuses the room" {
  set_time_limit(120s)
  var f = Function("main"), twins = Twins([20_000])
  twins.publish("colors", :list([:string("red"), :string("blue".repeat(1000))]))
  colors = f.load_shared("colors")
  kept = f.list([colors, f.item(colors, f.int(0)), f.int(Int.max_value())])
  for size in [8, 16, 32, 64, 128] {
    (list, end) = (f.list(), f.int(12_000 / (80 + size)))
    again = f.here()
    text = f.string("x".repeat(size))
    f.append(list, text)
    f.jump_if(f.less(f.size(list), end), again)
    f.append(kept, text)
    f.clear(list)
  }

  f.give_back(kept)
  twins.start(0, [f], [])
  while twins.is_running(0) {
    expect not twins.run(0, 20)
    expect twins.fast.sellers[0].job.heap_size() < 18_000
    _ = audit(twins.fast)
  }
}

// Makes that many strings twice over, drops the first lot, and waits with the second.
fn waiting_script(dropped: Int, kept: Int) -> Script {
  var f = Function("main")
  list = f.slot()
  for count in [dropped, kept] {
    f.list(into: list)
    again = f.here()
    f.append(list, f.string("x".repeat(100)))
    f.jump_if(f.less(f.size(list), f.int(count)), again)
  }

  f.jump(f.here())
  Script.link(f)
}

test "however a waiting script's quota moves, its room follows, and it's copied at most once" (
  seed: u32,
) {
  set_time_limit(120s)
  var rng = random.new(seed), machine = Machine(), copies = 0
  ann = machine.add_seller(1_000_000)
  machine.start(ann, waiting_script(rng.below(1000), rng.below(100)))
  expect machine.run(ann, 10_000) == :paused
  before = (machine.bill(ann), machine.peak(ann), audit(machine))

  for _ in 0..100 {
    nearby = machine.quota(ann) * (90 + rng.below(13)) / 100
    quota = if rng.below(10) == 0 { rng.below(1 << rng.below(21)) } else { nearby }
    copies += Int(sim.bytes_allocated(() => machine.set_quota(ann, max(quota, before.0))) > 0)
    expect machine.sellers[0].job.heap_size() <= 2 * machine.quota(ann)
    expect machine.run(ann, 10) == :paused
  }

  expect copies <= 1 and (machine.bill(ann), machine.peak(ann), audit(machine)) == before
}

// The random scripts only ever share lists.
test "a value of any type can be shared, whether it's lent or walked" {
  value =
    each(Data.nil, :bool(true), :int(7), :int(Int.max_value()), :string("mug"), :record(Map()))
  var f = Function("main"), twins = Twins([20_000])
  twins.publish("value", value)
  f.string("x".repeat(each(0, 10_000)))
  f.clear(f.load_shared("value"))
  loaded = f.load_shared("value")
  f.give_back(f.list([loaded, loaded], into: loaded))

  twins.start(0, [f], [])
  while twins.is_running(0) {
    expect not twins.run(0, 1)
    twins.publish("value", value)
    _ = audit(twins.fast)
  }

  expect twins.fast.result(Seller { index: 0 }) == :list([value, value])
}
