// Two sellers take turns on one machine, and both use the marketplace's list of tags. Ann's script
// builds a listing. Bo's has a loop that never ends, and is stopped at his quota.

import metering { Function, Machine, Script, Seller }

fn listing_script() -> Script {
  var f = Function("listing", parameter_count: 1)
  title = f.string("Handmade ")
  f.extend(title, f.parameter(0))

  listing = f.record()
  f.set_field(listing, f.string("title"), title)
  f.set_field(listing, f.string("tags"), f.load_shared("tags"))
  f.give_back(listing)
  Script.link(f)
}

fn runaway_script() -> Script {
  var f = Function("spam", parameter_count: 1)
  tags = f.load_shared("tags")
  again = f.here()
  f.append(tags, f.repeat(f.parameter(0), f.int(10)))
  f.jump(again)
  Script.link(f)
}

// Gives a seller one turn, and reports on its script if that was the last.
fn take_turn(edit machine: Machine, name: Str, seller: Seller) {
  match machine.run(seller, max_steps: 1000) {
    :paused => return
    :finished => Console.print("{name} finished with {machine.result(seller)}")
    :faulted(location, fault) => Console.print("{name} failed at {location}: {fault}")
    :over_quota(location, refusal) => {
      Console.print("{name} was stopped at {location}: it {refusal}")
      machine.cancel(seller)
    }
  }

  if machine.peak(seller) is some(peak) { Console.print("{peak}") }
  Console.print("{name}'s bill is now {machine.bill(seller)}")
}

fn main() {
  var machine = Machine()
  machine.publish("tags", :list([:string("kitchen"), :string("gift")]))

  ann = machine.add_seller(quota: 100_000)
  bo = machine.add_seller(quota: 100_000)
  machine.start(ann, listing_script(), [:string("mug")])
  machine.start(bo, runaway_script(), [:string("SALE! ")])

  while machine.is_running(ann) or machine.is_running(bo) {
    for (name, seller) in [("Bo", bo), ("Ann", ann)] {
      if machine.is_running(seller) { take_turn(edit machine, name, seller) }
    }
  }
}
