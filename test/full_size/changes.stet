// Changing a published value by `publish_part`, and loading it afterward.

import metering { Data, Function, Machine, Script, Seller }
import /tests/common { catalog }
import ./workload { Workload, full_quota }

pub fn run_all() {
  for count in [10_000, 500_000] { of_prices(count) }
  by_a_long_path()
  beside_waiting_scripts()
}

// If a change or a later load took time for the whole catalog, the larger would take minutes.
fn of_prices(count: Size) {
  var work = Workload("a catalog of {count.with_commas()} products", limit: 10s)
  (products, script) = (catalog(count), loader("catalog"))

  work.phase = "published"
  work.time_each(5, (edit w, _) => w.machine.publish("catalog", products))
  time_loads(edit work, "loaded whole", script)

  work.phase = "changed"
  work.time_each(100_000, (edit w, i) => change_price(edit w.machine, i * 7919 % count, 999))
  time_loads(edit work, "loaded whole after that", script)

  // Each of these changes has to copy the list.
  work.phase = "changed while a script has it"
  for number in 0..5 {
    work.machine.start(work.seller, script)
    work.pause_after(work.seller, 1)
    work.time((edit w) => change_price(edit w.machine, number, 999))
    work.finish(work.seller)
  }

  work.report(passes: 5)
  time_loads(edit work, "loaded whole after that", script)
  change_price(edit work.machine, 0, 999)
  time_loads(edit work, "loaded whole after one more", script)
  work.verify("the same bill", work.machine.marketplace_bill() == products.price())
}

fn time_loads(edit work: Workload, phase: Str, script: Script) {
  work.phase = phase
  work.time_each(100_000, (edit w, _) => w.run(script))
}

// The first change edits the last list, and the second copies them all, since a script has them.
// Neither may walk the value for each step.
fn by_a_long_path() {
  depth = 1_000_000
  var work = Workload("two changes by a path of a million steps", limit: 10s), nest = Data.nil
  for _ in 0..depth { nest = :list([nest]) }
  work.machine.publish("nest", nest)
  path = List.filled(depth, Data.int(0))

  work.time((edit w) => {
    w.machine.publish_part("nest", path, :string("mug"))
    w.machine.start(w.seller, loader("nest"))
    w.pause_after(w.seller, 1)
    w.machine.publish_part("nest", path, :string("bowl"))
    w.verify("the old value on the seller's bill", w.bill() == 48 + 80 * depth + 67)
    w.verify("the new one on the marketplace's", w.machine.marketplace_bill() == 80 * depth + 68)
    w.finish(w.seller)
  })

  work.report()
}

// Each round leaves another script waiting with an earlier edition, or else cancels it. No load may
// walk the catalog.
fn beside_waiting_scripts() {
  name = "4,000 whole loads of a catalog that's changed while scripts wait with it"
  var f = Function("main"), work = Workload(name, limit: 1s), waiting = List<Seller>()
  f.give_back(f.field(f.item(f.load_shared("catalog"), f.int(7)), f.string("price")))
  (holder, reader) = (loader("catalog"), Script.link(f))
  work.machine.publish("catalog", catalog(50_000))

  for round in 0..20 {
    latest = work.machine.add_seller(full_quota)
    work.machine.start(latest, holder)
    work.pause_after(latest, 1)
    change_price(edit work.machine, 7, 1000 + round)
    if round % 2 == 1 { work.machine.cancel(latest) } else { waiting.push(latest) }

    work.time((edit w) => {
      for _ in 0..200 {
        w.run(reader)
        w.verify("the new price", w.result() == :int(1000 + round))
        w.verify("the whole catalog at the peak", w.peak().bytes == 17_939_135)
      }
    })

    machine = work.machine
    work.verify("the same waiting bills", waiting.all(each => machine.bill(each) == 17_939_002))
    work.verify("the same marketplace bill", machine.marketplace_bill() == 17_938_954)
  }

  work.report()
}

fn loader(name: Str) -> Script {
  var f = Function("main")
  f.load_shared(name)
  Script.link(f)
}

fn change_price(edit machine: Machine, number: Int, price: Int) {
  machine.publish_part("catalog", [:int(number), :string("price")], :int(price))
}
