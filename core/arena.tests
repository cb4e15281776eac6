import ./values { list_price, string_price }

fn Arena.string(edit self, edit account: Account, text: Str) -> Value {
  payment = account.pay(0, string_price(text.size))
  @insert(edit account, take payment, :string(copy text.bytes))
}

fn Arena.list(edit self, edit account: Account, items: [Value]) -> Value {
  payment = account.pay(0, list_price(items.size))
  @insert(edit account, take payment, :list(copy items))
}

test "a value is charged once, until its last reference goes" {
  var arena = Arena.new(), ann = Account.new(Ledger.new(1000, 1))
  mug = arena.string(edit ann, "mug")
  pair = arena.list(edit ann, [mug, mug])
  arena.retain(edit ann, pair)
  expect ann.ledger.bill == 67 + 96

  arena.release(edit ann, mug)
  arena.release(edit ann, pair)
  expect ann.ledger.bill == 67 + 96

  arena.release(edit ann, pair)
  expect ann.ledger.bill == 0 and arena.cell_count() == 0
}

test "an item that's still in use outlives its list" {
  var arena = Arena.new(), ann = Account.new(Ledger.new(1000, 1))
  mug = arena.string(edit ann, "mug")
  list = arena.list(edit ann, [mug])
  arena.release(edit ann, list)
  expect ann.ledger.bill == 67 and arena.cell_count() == 1
}

test "a steady turnover of values needs no more cells" {
  var arena = Arena.new(), ann = Account.new(Ledger.new(1000, 1))
  for _ in 0..100 {
    mug = arena.string(edit ann, "mug")
    arena.release(edit ann, mug)
  }

  expect arena.cells.size == 1
}

test "deep nesting doesn't overflow the stack" {
  var arena = Arena.new(), ann = Account.new(Ledger.new(1 << 30, 1)), nest = Value.nil
  for _ in 0..100_000 {
    outer = arena.list(edit ann, [nest])
    arena.release(edit ann, nest)
    nest = outer
  }

  arena.release(edit ann, nest)
  expect ann.ledger.bill == 0 and arena.cell_count() == 0
}
