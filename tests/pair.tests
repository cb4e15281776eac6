// Gives the machine and the model the same calls, and compares all their answers.

import metering { Data, Machine, Outcome, Seller, audit, cell_count, has_known_price }
import random { Rng }
import sim
import ./helpers { failure_of, max_refusal_bytes }
import ./model { Model }
import ./programs { Op, Routine }

type Pair { machine: Machine, model: Model, sellers: List<Seller> }

fn Pair.new(quotas: [Int]) -> Pair {
  var machine = Machine()
  sellers = quotas.map(quota => machine.add_seller(quota))
  Pair { machine, model: Model(quotas), sellers }
}

// Makes one random call for a seller or the marketplace.
fn Pair.act(edit self, edit rng: Rng, who: Int) {
  name = programs.shared_names[rng.below(2)]
  match rng.below(108) {
    0 => @publish(name, programs.random_shared(edit rng))
    1..=8 => {
      (path, data) = programs.random_change(edit rng)
      @publish_part(name, path, data)
    }
    9 => @withdraw(name)
    10 => @cancel(who)
    11 => @set_quota(who, 1000 + rng.below(4000))
    12 | 13 => @publish_result(name, who)
    14 | 15 => @discard_result(who)
    16..=36 if @model.is_running(who) => @run(edit rng, who, rng.below(12))
    _ if @model.is_running(who) => @run(edit rng, who, 1)
    16..=52 => @publish_result(name, who)
    53..=62 => @discard_result(who)
    else => @start(who, programs.random_program(edit rng), programs.random_arguments(edit rng))
  }
}

fn Pair.set_quota(edit self, who: Int, quota: Size) {
  accepted = failure_of(() => @machine.set_quota(@sellers[who], quota)) is none
  expect accepted == @model.set_quota(who, quota)
}

fn Pair.start(edit self, who: Int, program: programs.Program, arguments: [Data]) {
  accepted =
    failure_of(() => @machine.start(@sellers[who], programs.build(program), arguments)) is none
  expect accepted == @model.start(who, program, arguments)
}

fn Pair.run(edit self, edit rng: Rng, who: Int, max_steps: Size) {
  seller = @sellers[who]
  expect @machine.run(seller, 0) == :paused  // This moves a new script to where it runs.
  before = copy @machine
  var outcome = Outcome.paused
  allocated = sim.bytes_allocated(() => outcome = @machine.run(seller, max_steps))
  match @model.run(who, max_steps) {
    :paused => expect outcome == :paused
    :faulted(location, mistake) => expect outcome == :faulted(location, mistake)
    :finished => {
      expect outcome == :finished
      expect @machine.result(seller, max_bytes: Int.max_value()) == @model.result(who)
    }
    :over_quota(location, needed) => {
      expect outcome is :over_quota(at, refusal)
        and at == location
        and refusal.available == @machine.quota(seller) - @machine.bill(seller)
        and refusal.available < refusal.needed <= needed
      expect max_steps > 1 or (@machine == before and allocated <= max_refusal_bytes)
      @expect_same(who)

      // Half the time, the instruction is tried again with exactly enough room, if a test can spare
      // it.
      if rng.below(2) == 0 and needed < 1_000_000 {
        quota = @model.bill(who) + needed
        @machine.set_quota(seller, quota)
        expect @model.set_quota(who, quota)
      } else {
        @cancel(who)
      }
    }
  }
}

fn Pair.cancel(edit self, who: Int) {
  @machine.cancel(@sellers[who])
  @model.cancel(who)
}

fn Pair.publish(edit self, name: Str, data: Data) {
  @machine.publish(name, data)
  @model.publish(name, data)
}

fn Pair.publish_part(edit self, name: Str, path: [Data], data: Data) {
  expect failure_of(() => @machine.publish_part(name, path, data))
    == failure_of(() => @model.publish_part(name, path, data))
}

fn Pair.withdraw(edit self, name: Str) {
  @machine.withdraw(name)
  @model.withdraw(name)
}

fn Pair.publish_result(edit self, name: Str, who: Int) {
  accepted = failure_of(() => @machine.publish_result(name, @sellers[who])) is none
  expect accepted == @model.publish_result(name, who)

  // The audit allows an unknown price, but a result only gets one by being changed.
  expect not accepted or has_known_price(@machine, name)
}

fn Pair.discard_result(edit self, who: Int) {
  @machine.discard_result(@sellers[who])
  @model.discard_result(who)
}

fn Pair.expect_same(self, who: Int) {
  for each_one, seller in @sellers { expect @machine.bill(seller) == @model.bill(each_one) }
  expect @machine.marketplace_bill() == @model.marketplace_bill()
  expect cell_count(@machine) == @model.live_count()
  for each_one, reached in audit(@machine) {
    if reached is some(picture) { expect picture == @model.picture(each_one) }
  }

  tenant = @model.tenants[who]
  peak = @machine.peak(@sellers[who])
  expect peak?.reached_at == tenant.peak_at
  if peak is some(found) {
    expect found.bytes == tenant.peak
    expect Map.of(found.blame, part => (part.location, part.bytes)) == tenant.peak_blame
  }
}

test "three sellers who take turns get the model's bills, results and reports" (seed: u32) {
  set_time_limit(120s)
  var rng = random.new(seed), pair = Pair([1500, 2500, 5000])
  for name in programs.shared_names { pair.publish(name, programs.random_shared(edit rng)) }

  for _ in 0..400 {
    who = rng.below(3)
    bills = pair.sellers.map(seller => pair.machine.bill(seller))
    pair.act(edit rng, who)
    for each_one, seller in pair.sellers {
      expect each_one == who or pair.machine.bill(seller) == bills[each_one]
    }

    pair.expect_same(who)
  }
}

test "the model agrees about a script that asks for 36 GB" {
  compare_with_model([
    Op { kind: :int, to: 7, number: 18_000_000_000 },
    Op { kind: :repeat, from: [each(1, 2), 7] },
  ])
}

test "the model agrees about comparing values that aren't strings" {
  (first, second) = (each(0..programs.typed_slot_count), each(0..programs.typed_slot_count))
  compare_with_model([
    Op { kind: :equal, from: [first, second] },
    Op { kind: :give_back, from: [0] },
  ])
}

test "the model agrees about arithmetic at the edges of a word and of a cell" {
  edges = [0, 1, -1, 2, -7, (1 << 62) - 1, 1 << 62, -(1 << 62), Int.max_value(), Int.min_value()]
  kind = each(programs.Kind.add, :subtract, :multiply, :divide, :remainder, :less, :equal)
  for a in edges {
    for b in edges {
      compare_with_model([
        Op { kind: :int, to: 6, number: a },
        Op { kind: :int, to: 7, number: b },
        Op { kind, from: [6, 7] },
        Op { kind: :give_back, from: [0] },
      ])
    }
  }
}

fn compare_with_model(take ops: List<Op>) {
  var rng = random.new(1), pair = Pair([5000])
  size = programs.typed_slot_count
  main = Routine { parameter_count: size, slot_count: size, ops }
  pair.start(0, [main], programs.random_arguments(edit rng))
  expect pair.model.is_running(0)
  while pair.model.is_running(0) {
    pair.run(edit rng, 0, 1)
    pair.expect_same(0)
  }
}
