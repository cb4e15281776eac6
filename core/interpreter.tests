import /tests/picture { Picture }
import ./heap { audit_heap, draw, items_of }
import ./ledger { LineId, audit_ledger }
import ./stack { audit_stack }
import ./store { audit_guest }

// Works out every count and charge again from the slots, and returns what the script can reach.
pub fn audit_run(run: Run, store: Store) -> Picture {
  (own, slots) = (run.account.heap, run.stack.slots[..run.stack.top])
  (frames, cells) = (audit_stack(run.stack), audit_heap(own, slots, :own))
  audit_ledger(
    run.account.ledger,
    frames
      + cells.map(at => (LineId(own.header(at).note()), own.price(at)))
      + audit_guest(run.account.guest, store, slots + cells.flat_map(at => items_of(own, at))),
  )

  picture = draw(own, store.heap, slots)
  expect run.account.ledger.bill == frames.sum(((_, price)) => price) + picture.price()
  expect run.account.pending.is_empty()
  picture
}

expect calculate(:divide, -7, 2) == -3 and calculate(:remainder, -7, 2) == -1
expect calculate(:remainder, 1, 0) fails :divide_by_zero
expect calculate(:remainder, Int.min_value(), -1) == 0
expect calculate(:divide, Int.min_value(), -1) fails :overflow
expect calculate(:add, Int.max_value(), 1) fails :overflow
expect calculate(:subtract, Int.min_value(), 1) fails :overflow
expect calculate(:multiply, 1 << 32, 1 << 31) fails :overflow
