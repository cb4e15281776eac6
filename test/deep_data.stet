// Gives deep data of each shape to everything that takes a host's Data, and checks its bills. The
// depths are enough to overflow the stack if a recursion follows the data.

import metering { Data, Function, Machine, OverQuota, Script }
import ../tests/common { verify }

// The price is worked out from README.md's table, as the data is built.
data Priced { data: Data, price: Int }

// The machine stores one in another way once it has `large_width` parts.
table Kind | large_width: Int {
  list     | 17
  record   | 9
}

fn main() {
  for kind in Kind.all {
    check("{kind}s of one part", comb(kind, 1_000_000, 1, 0, chain(0)))
    check("large {kind}s", comb(kind, 300_000, kind.large_width, 4, chain(0)))
    for position in [0, 1] {
      shape = "{kind}s that go on in part {position}"
      check("{shape}, beside a list", comb(kind, 500_000, 2, position, chain(1)))
      check("{shape}, beside a deep branch", comb(kind, 10_000, 2, position, chain(150)))
    }
  }

  check("10,000 deep branches side by side", join(:list, List.filled(10_000, chain(200))))

  var tree = chain(150)
  for _ in 0..13 { tree = wrap(join(:list, [copy tree, tree]), 100) }
  check("deep branches that fork 13 times", tree)
}

fn join(kind: Kind, take parts: List<Priced>) -> Priced {
  var price = 64 + parts.sum(part => part.price), items = List<Data>(), fields = Map<Text, Data>()
  for index, part in take parts {
    match kind {
      :list => {
        price += 16
        items.push(part.data)
      }
      :record => {
        name = "{index}"
        price += 32 + 64 + name.size
        fields[name] = part.data
      }
    }
  }

  Priced { data: if kind is :list { :list(items) } else { :record(fields) }, price }
}

fn wrap(take inner: Priced, depth: Int) -> Priced {
  var data = take inner.data
  for _ in 0..depth { data = :list([data]) }
  Priced { data, price: inner.price + 80 * depth }
}

fn chain(depth: Int) -> Priced { wrap(Priced { data: :int(1), price: 0 }, depth) }

// Each level has the next at `position`, and `tooth` as each of its other parts.
fn comb(kind: Kind, depth: Int, width: Int, position: Int, tooth: Priced) -> Priced {
  var spine = chain(0)
  for _ in 0..depth {
    var parts = List.filled(width - 1, tooth)
    parts.insert(position, spine)
    spine = join(kind, parts)
  }

  spine
}

fn check(shape: Str, take priced: Priced) {
  Priced { data, price } = take priced
  (arguments, start) = ([data], Clock.monotonic())
  var machine = Machine()
  (script, whole) = (Script.link(Function("main", 1)), 48 + price)
  seller = machine.add_seller(1000)
  var needed = 0
  machine.start(seller, script, arguments) catch OverQuota(refusal) { needed = refusal.needed }
  verify(shape, "a refusal at the whole price", needed == whole and machine.bill(seller) == 0)

  machine.set_quota(seller, whole)
  machine.start(seller, script, arguments)
  verify(shape, "the seller's bill", machine.bill(seller) == whole)

  // When a script ends, its bill is checked against the cells that were really made.
  verify(shape, "a finish", machine.run(seller, 1) is :finished)

  machine.publish("deep", arguments[0])
  verify(shape, "the marketplace's bill", machine.marketplace_bill() == price)
  machine.publish("deep", :list([:nil]))
  for _ in 0..2 { machine.publish_part("deep", [:int(0)], arguments[0]) }
  verify(shape, "the bill for a part", machine.marketplace_bill() == 80 + price)
  machine.withdraw("deep")
  verify(shape, "a whole refund", machine.marketplace_bill() == 0)

  text = "{arguments[0]}"
  opened = text.count("[") + text.count(`{`)
  verify(shape, "a whole text", opened == text.count("]") + text.count("}") and opened >= 300_000)

  took = Clock.monotonic() - start
  verify(shape, "no walk of the whole for each level", took < 30s)
  Console.print("{shape}: {took.ms()} ms")
}
