import random
import ./builder { Function }
import ./ledger { Ledger }

test "the blame has the largest part first, and ties are in the script's order" (seed: u32) {
  var rng = random.new(seed), f = Function("main")
  size = each(1, 15, 16, 17, 127, 128, 129)
  for _ in 0..size { f.record() }
  program = Program(builder.assemble(f, []))

  var ledger = Ledger(1 << 50, size + 2), summary = Summary(), sites = List.filled_by(size, i => i)
  rng.shuffle(edit sites)
  unit = 1 << rng.below(34)
  parts = sites.map(site => (site, unit * (1 + rng.below(4))))
  for (site, bytes) in parts { ledger.charge(u32(site), bytes) }
  ledger.summarize(edit summary)

  expect describe(summary, program).blame.map(part => (part.location.index else -1, part.bytes))
    == parts.sorted().sorted_by(((_, bytes)) => -bytes)
}

test "equal parts each get a position" {
  var order = [u8(0); max_ranked]
  rank(
    [Part { site: 0, bytes: 0 }, Part { site: 0, bytes: 1 }, Part { site: 0, bytes: 1 }],
    1,
    edit order,
  )
  expect order[..3] == [1, 2, 0]
}
