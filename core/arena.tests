import ./values { list_price, string_price }

fn new_account(id: u32, quota: Size) -> Account { Account.new(id, Ledger.new(quota, 1)) }

fn Arena.string(edit self, edit account: Account, text: Str) -> Value {
  payment = account.pay(0, string_price(text.size))
  @insert(edit account, take payment, :string(copy text.bytes))
}

fn Arena.list(edit self, edit account: Account, items: [Value]) -> Value {
  payment = account.pay(0, list_price(items.size))
  @insert(edit account, take payment, :list(copy items))
}

test "a value is charged once, until its last reference goes" {
  var arena = Arena.new(), ann = new_account(0, 1000)
  mug = arena.string(edit ann, "mug")
  pair = arena.list(edit ann, [mug, mug])
  arena.retain(edit ann, pair)
  expect ann.ledger.bill == 67 + 96

  arena.release(edit ann, mug)
  arena.release(edit ann, pair)
  expect ann.ledger.bill == 67 + 96

  arena.release(edit ann, pair)
  expect ann.ledger.bill == 0 and arena.cell_count() == 0
}

test "an item that's still in use outlives its list" {
  var arena = Arena.new(), ann = new_account(0, 1000)
  mug = arena.string(edit ann, "mug")
  list = arena.list(edit ann, [mug])
  arena.release(edit ann, list)
  expect ann.ledger.bill == 67 and arena.cell_count() == 1
}

test "a steady turnover of values needs no more cells" {
  var arena = Arena.new(), ann = new_account(0, 1000)
  for _ in 0..100 {
    mug = arena.string(edit ann, "mug")
    arena.release(edit ann, mug)
  }

  expect arena.cells.size == 1
}

test "deep nesting doesn't overflow the stack" {
  var arena = Arena.new(), ann = new_account(0, 1 << 30), nest = Value.nil
  for _ in 0..100_000 {
    outer = arena.list(edit ann, [nest])
    arena.release(edit ann, nest)
    nest = outer
  }

  var bo = new_account(1, ann.ledger.bill)
  arena.acquire(edit bo, 0, nest, Int.max_value())
  arena.release(edit ann, nest)
  arena.release(edit bo, nest)
  expect bo.ledger.bill == 0 and ann.ledger.bill == 0 and arena.cell_count() == 0
}

test "each account pays in full for a shared value, which outlives its maker's hold" {
  var arena = Arena.new(), ann = new_account(0, 1000), bo = new_account(1, 1000)
  mug = arena.string(edit ann, "mug")
  pair = arena.list(edit ann, [mug, mug])
  arena.release(edit ann, mug)
  for _ in 0..2 { arena.acquire(edit bo, 0, pair, 163) }
  expect ann.ledger.bill == 163 and bo.ledger.bill == 163

  arena.release(edit ann, pair)
  expect ann.ledger.bill == 0 and bo.ledger.bill == 163 and arena.cell_count() == 2

  arena.acquire(edit ann, 0, mug, 67)
  for _ in 0..2 { arena.release(edit bo, pair) }
  expect ann.ledger.bill == 67 and bo.ledger.bill == 0 and arena.cell_count() == 1
}

test "only the new parts of a shared value have to fit, and a refusal changes nothing" {
  var arena = Arena.new(), ann = new_account(0, 1000), bo = new_account(1, 67 + 67 + 111)
  mug = arena.string(edit ann, "mug")
  cup = arena.string(edit ann, "cup")
  shelf = arena.list(edit ann, [mug, cup, cup])
  arena.acquire(edit bo, 0, mug, 67)

  before = copy (arena, bo)
  expect arena.acquire(edit bo, 0, shelf, 246) fails OverQuota { needed: 179, available: 178 }
  expect (arena, bo) == before

  bo.ledger.set_quota(246)
  arena.acquire(edit bo, 0, shelf, 246)
  expect bo.ledger.bill == 246
}
