// Loading a whole shared value.

import metering { Data, Function, Script }
import /tests/common { catalog, count_to, product }
import ./workload { Workload, full_quota }

pub fn run_all() {
  crowd()
  colliding_result()
  beside_a_large_heap()
  of_a_large_scripts_result()
  of_a_flat_value("a long shared string", :string("x".repeat(4 << 20)))
  of_a_flat_value("a long shared list of numbers", :list(List.filled(250_000, :int(7))))
}

// A hundred sellers hold one large catalog at once, and each adds up its prices.
fn crowd() {
  var work = Workload("100 sellers with a catalog of 10,000 products", limit: none)
  var f = Function("main")
  products = f.load_shared("catalog")
  (price, total) = (f.string("price"), f.int(0))
  count_to(edit f, f.size(products), (edit g, i) => {
    g.add(total, g.field(g.item(products, i), price), into: total)
  })

  f.give_back(total)
  (script, catalog_price) = (Script.link(f), catalog().price())
  work.machine.publish("catalog", catalog())
  sellers = List.filled_by(100, _ => work.machine.add_seller(full_quota))

  work.phase = "loading it"
  work.time_each(sellers.size, (edit w, number) => {
    seller = sellers[number]
    w.machine.start(seller, script)
    frame = w.machine.bill(seller)
    w.pause_after(seller, 1)
    w.verify("the whole catalog on each bill", w.machine.bill(seller) == frame + catalog_price)
  })

  work.phase = "adding up its prices"
  work.time_each(sellers.size, (edit w, number) => {
    w.finish(sellers[number])
    w.verify("the right total", w.machine.result(sellers[number]) == :int(9999 * 10_000 / 2))
  })
}

// Returns just the strings whose cells a golden-ratio hash would put in one quarter of a table.
fn colliding_result() {
  var work = Workload("a result whose parts are chosen to collide", limit: 30s)
  var f = Function("main")
  (all, chosen) = (f.list(), f.list())
  count_to(edit f, f.int(1_600_000), (edit g, i) => {
    string = g.to_string(i)
    g.append(all, string)
    skip = g.label()
    hash = g.remainder(g.multiply(i, g.int(102_334_155)), g.int(165_580_141))
    g.jump_unless(g.less(hash, g.int(165_580_141 / 4)), skip)
    g.append(chosen, string)
    g.place(skip)
  })

  f.give_back(chosen)
  work.time_script(Script.link(f))
}

// Letting go of a loan searches the script's memory, so here a small value mustn't be lent.
fn beside_a_large_heap() {
  name = "a small shared value loaded and dropped beside a million strings"
  var f = Function("main"), work = Workload(name, limit: 10s)
  strings = f.list()
  count_to(edit f, f.int(1_000_000), (edit g, i) => g.append(strings, g.to_string(i)))
  count_to(edit f, f.int(20_000), (edit g, _) => g.clear(g.load_shared("product")))

  work.machine.publish("product", product(0))
  work.time_script(Script.link(f))
}

// The result fits in the reader's quota with room to spare, though its maker's bill wouldn't. It
// mustn't be walked for each load.
fn of_a_large_scripts_result() {
  name = "a large script's result loaded and dropped by a smaller seller"
  var work = Workload(name, limit: 10s, quota: 16 << 20)
  var make = Function("main"), load = Function("main")
  make.repeat(make.string("x"), make.int(20 << 20))
  strings = make.list()
  count_to(edit make, make.int(40_000), (edit g, i) => g.append(strings, g.to_string(i)))
  make.give_back(strings)
  count_to(edit load, load.int(200_000), (edit g, _) => g.clear(g.load_shared("strings")))

  maker = work.machine.add_seller(full_quota)
  work.machine.start(maker, Script.link(make))
  work.finish(maker)
  work.machine.publish_result("strings", maker)
  work.time_script(Script.link(load))
}

// The value has a high price but no parts, so walking it is quicker than any search.
fn of_a_flat_value(description: Str, value: Data) {
  var work = Workload("{description} loaded and dropped beside a growing list", limit: 10s)
  var f = Function("main")
  strings = f.list()
  count_to(edit f, f.int(300_000), (edit g, i) => {
    g.append(strings, g.to_string(i))
    g.clear(g.load_shared("flat"))
  })

  work.machine.publish("flat", value)
  work.time_script(Script.link(f))
}
