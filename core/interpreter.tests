import random
import /tests/picture { Picture }
import /tests/programs
import ./heap { audit_heap, draw, items_of }
import ./ledger { LineId, Summary, audit_ledger }
import ./stack { audit_stack }
import ./store { audit_guest }

// Works out every count and charge again from the slots, and returns what the script can reach.
pub fn audit_run(run: Run, store: Store) -> Picture {
  (own, slots) = (run.account.heap, run.stack.slots[..run.stack.top])
  (frames, cells) = (audit_stack(run.stack), audit_heap(own, slots, :own))
  audit_ledger(
    run.account.ledger,
    frames
      + cells.map(at => (LineId(own.header(at).note()), own.price(at)))
      + audit_guest(run.account.guest, store, slots + cells.flat_map(at => items_of(own, at))),
  )

  picture = draw(own, store.heap, slots)
  expect run.account.ledger.bill == frames.sum(((_, price)) => price) + picture.price()
  expect run.account.pending.is_empty()
  picture
}

expect calculate(:divide, -7, 2) == -3 and calculate(:remainder, -7, 2) == -1
expect calculate(:remainder, 1, 0) fails :divide_by_zero
expect calculate(:remainder, Int.min_value(), -1) == 0
expect calculate(:divide, Int.min_value(), -1) fails :overflow
expect calculate(:add, Int.max_value(), 1) fails :overflow
expect calculate(:subtract, Int.min_value(), 1) fails :overflow
expect calculate(:multiply, 1 << 32, 1 << 31) fails :overflow

// The fast path hides the interpreter's common cases from every other test.
test "an instruction does the same with the fast path and without it" (seed: u32) {
  set_time_limit(120s)
  var rng = random.new(seed), store = Store(), published = Map<Text, Edition>()
  for number, name in programs.shared_names {
    published[name] = Edition { number, kept: store.add(programs.random_shared(edit rng)) }
  }

  for _ in 0..10 {
    program = programs.build(programs.random_program(edit rng)).program
    arguments = programs.random_arguments(edit rng)
    bill = frame_price(program.routines[0].slot_count) + arguments.sum(data => data.price())
    var fast = Run(), parcel = Parcel(), fast_store = copy store
    parcel.put_arguments(arguments)
    fast.start(bill + rng.below(4000), program, bill, edit parcel)
    var slow = copy fast, slow_store = copy store

    for _ in 0..50 {
      ending = ending_of(() => fast.resume(edit fast_store, published, program, 1))
      expect ending == ending_of(() => slow.step(edit slow_store, published, program))
      expect audit_run(fast, fast_store) == audit_run(slow, slow_store)
      expect fast.position == slow.position and summary_of(fast) == summary_of(slow)
      if ending is not none { break }
    }
  }
}

fn ending_of<E: Shown>(call: fn() -> Value? fails E) -> Text? {
  returned = call() catch e { return "{e}" }
  if returned is none { none } else { "returned" }
}

fn summary_of(run: Run) -> Summary {
  var summary = Summary()
  run.account.ledger.summarize(edit summary)
  summary
}
