// The scripts and the data of a marketplace's day. Each script is given as its functions, with the
// main one first.

import metering { Data, Function, Slot }
import random { Rng }
import ../tests/common { count_to, pick }

const words: List<Text> = [
  "new",
  "gift",
  "handmade",
  "kitchen",
  "free shipping",
  "eco",
  "limited edition of 100",
]

pub fn tagged_product(number: Int) -> Data {
  tags = List<Data>.filled_by(3, i => :string(words[(number / (i + 1) + i) % words.size]))
  :record(Map.of_pairs([
    ("title", :string("Product number {number}")),
    ("price", :int(100 + number * 7919 % 10_000)),
    ("tags", :list(tags)),
  ]))
}

pub fn tagged_products(count: Size, edition: Int) -> Data {
  :list(List.filled_by(count, i => tagged_product(i + edition)))
}

// A script of about `size` instructions. Most are rules for prices that no product has, so a run
// takes about 100. One price in 20 also makes it read the shared table.
pub fn listing(edit rng: Rng, size: Int) -> List<Function> {
  var f = Function("listing", 1), tag = Function("format_tag", 1)
  label = tag.string("#")
  tag.extend(label, tag.parameter(0))
  tag.give_back(label)

  given = f.parameter(0)
  title = f.field(given, f.string("title"))
  price = f.field(given, f.string("price"))
  text = f.string(pick(edit rng, words))
  f.extend(text, title)

  rule_count = min(size / 100, 4)
  for _ in 0..rule_count {
    for _ in 0..3 { any_step(edit f, edit rng, text, price) }
    skip = f.label()
    f.jump_if(f.less(price, f.int(1_000_000)), skip)
    for _ in 0..(size - 100) / rule_count / 3 { any_step(edit f, edit rng, text, price) }
    f.place(skip)
  }

  (tags, labels) = (f.field(given, f.string("tags")), f.list())
  count_to(edit f, f.size(tags), (edit g, i) => {
    g.append(labels, g.call("format_tag", [g.item(tags, i)]))
  })

  made = f.record()
  done = f.label()
  f.jump_unless(f.equal(f.remainder(price, f.int(20)), f.int(0)), done)
  table = f.load_shared("table")
  count_to(edit f, f.int(3), (edit g, i) => {
    row = g.item(table, g.remainder(g.add(price, i), g.size(table)))
    g.set_field(made, g.string("related"), g.field(row, g.string("title")))
  })

  f.place(done)
  f.set_field(made, f.string("title"), text)
  f.set_field(made, f.string("price"), f.add(price, f.int(rng.below(500))))
  f.set_field(made, f.string("tags"), labels)
  f.give_back(made)
  [f, tag]
}

// Goes through the shared catalog, and returns a new listing for every tenth product.
pub fn catalog_search() -> List<Function> {
  var f = Function("search", 1)
  (catalog, found) = (f.load_shared("catalog"), f.list())
  count_to(edit f, f.size(catalog), (edit g, i) => {
    row = g.item(catalog, i)
    price = g.field(row, g.string("price"))
    skip = g.label()
    g.jump_unless(g.equal(g.remainder(price, g.int(10)), g.int(0)), skip)
    (made, title) = (g.record(), g.string("Sale: "))
    g.extend(title, g.field(row, g.string("title")))
    g.set_field(made, g.string("title"), title)
    g.set_field(made, g.string("price"), g.divide(price, g.int(2)))
    g.set_field(made, g.string("tags"), g.field(row, g.string("tags")))
    g.append(found, made)
    g.place(skip)
  })

  f.give_back(found)
  [f]
}

// Grows a list forever, with new strings or with numbers.
pub fn runaway(makes_strings: Bool) -> List<Function> {
  var f = Function("runaway", 1)
  (list, count, one) = (f.list(), f.int(0), f.int(1))
  again = f.here()
  f.append(list, if makes_strings { f.string("sale") } else { f.add(count, one, into: count) })
  f.jump(again)
  [f]
}

fn any_step(edit f: Function, edit rng: Rng, text: Slot, price: Slot) {
  match rng.below(4) {
    0 | 1 => f.extend(text, f.string(" {pick(edit rng, words)}"))
    2 => f.extend(text, f.to_string(f.divide(price, f.int(1 + rng.below(100)))))
    else => _ = f.less(f.size(text), f.multiply(price, f.int(rng.below(9))))
  }
}
