// Stores every string, list and record, and counts each account's references to them.
//
// An account's count for a cell is the number of its roots (such as a frame's slots) that hold the
// cell, plus the number of times that the cell is an item of the other cells that it reaches. A
// value can't contain itself, so the count is above zero exactly when the account can reach the
// cell. The account is charged when the count leaves zero, and refunded when it gets back there.
//
// Most cells are only ever seen by the account that made them, so its count is kept in the cell.
// Any other account is a guest, and keeps its counts in a map of its own. No account changes
// another's counts, and a cell is freed once no account has one.

import metering { OverQuota }
import ./ledger { Ledger, Site }
import ./values { CellId, Contents, Value, cell_price, slot_price }

// A seller can choose which cells it holds, so `guest_holdings` has to stand up to chosen keys. A
// table with a plain multiplying hash is twice as fast, but a short script can stall it for
// seconds.
pub type Account { id: u32, pub ledger: Ledger, guest_holdings: Map<CellId, Holding> = Map() }

// Only `pay` makes a Payment and only `insert` uses one up, so no cell is stored without a charge.
pub unique type Payment { site: Site, bytes: Int } must finish

// One account's hold on one cell. The site is the one that was charged, and will get the refund.
type Holding { references: Int, site: Site }

type Cell { contents: Contents, maker: u32, maker_holding: Holding, guest_count: u32 = 0 }

pub type Arena {
  cells: List<Cell> = [],
  vacant: List<CellId> = [],

  // The cells that a walk has yet to visit. A script can nest values too deeply for recursion.
  pending: List<(CellId, Site)> = [],
}

// Each account that uses an arena needs a different id.
pub fn Account.new(id: u32, take ledger: Ledger) -> Account { Account { id, ledger } }

// Call this before you allocate a new cell's contents.
pub fn Account.pay(edit self, site: Site, bytes: Int) -> Payment fails OverQuota {
  @ledger.charge(site, bytes)
  Payment { site, bytes }
}

pub fn Account.shrink_to_fit(edit self) { @guest_holdings.shrink_to_fit() }

pub fn Arena.new() -> Arena { Arena {} }

pub fn Arena.cell_count(self) -> Int { @cells.size - @vacant.size }

pub fn Arena.contents(self, id: CellId) -> read Contents { @cells[u32(id)].contents }

// Stores a new value, and gives the caller its only reference. The account has to reach each of its
// items already.
pub fn Arena.insert(
  edit self,
  edit account: Account,
  take payment: Payment,
  take contents: Contents,
) -> Value {
  Payment { site, bytes } = take payment
  if bytes != contents.price() { panic("a payment is for its cell's exact price") }
  for child in contents.children() { @retain(edit account, child) }

  cell = Cell { contents, maker: account.id, maker_holding: Holding { references: 1, site } }
  if @vacant.pop() is some(id) {
    @cells[u32(id)] = cell
    return :cell(id)
  }

  @cells.push(cell)
  :cell(CellId(u32(@cells.size - 1)))
}

// Counts another reference to a value that the account already reaches, which costs it nothing.
pub inline fn Arena.retain(edit self, edit account: Account, value: Value) {
  :cell(id) = value else return
  edit cell = @cells[u32(id)]
  if cell.is_held_as_maker(account) {
    cell.maker_holding.references += 1
  } else {
    edit holding = account.guest_holdings.get(id) else panic("a script only copies what it reaches")
    holding.references += 1
  }
}

// Counts a reference to a value from outside, and charges for the parts that the account didn't
// reach yet. `price_limit` is at least the price of all its parts. If that much fits in the quota,
// the value needn't be measured first.
pub fn Arena.acquire(edit self, edit account: Account, site: Site, value: Value, price_limit: Int)
    fails OverQuota {
  :cell(id) = value else return
  if price_limit > account.ledger.available() and not @is_reached(account, id) {
    @check_room(account, @contents(id))
  }

  bytes = @join_from(edit account, id, site)
  account.ledger.charge(site, bytes) catch _ { panic("a value costs no more than was checked") }
}

// Makes a list of values from outside, if it fits along with them.
pub fn Arena.acquire_list(edit self, edit account: Account, site: Site, items: [Value]) -> Value
    fails OverQuota {
  contents = Contents.list(copy items)
  @check_room(account, contents)
  for item in items { @acquire(edit account, site, item, Int.max_value()) }
  payment = account.pay(site, contents.price())
  list = @insert(edit account, take payment, contents)
  for item in items { @release(edit account, item) }
  list
}

// Gives up a reference, and refunds everything that the account could only reach through it.
pub inline fn Arena.release(edit self, edit account: Account, value: Value) {
  if value is :cell(id) and @count_down(edit account, id) is some(site) {
    @refund_from(edit account, id, site)
  }
}

// Returns the cell, if the account made it and the caller has the only reference to it. Nobody can
// tell if such a cell is edited, which the next three methods do in place of making a copy. A
// shared value never counts, or what one seller needed would depend on what the others were
// holding.
pub fn Arena.sole_cell(self, account: Account, value: Value) -> CellId? {
  :cell(id) = value else return none
  cell = @cells[u32(id)]
  is_sole =
    cell.is_held_as_maker(account) and cell.maker_holding.references == 1 and cell.guest_count == 0
  if is_sole { id } else { none }
}

pub fn Arena.insert_items(
  edit self,
  edit account: Account,
  site: Site,
  id: CellId,
  at: Int,
  more: [Value],
) fails OverQuota {
  @pay_for_edit(edit account, site, id, slot_price * more.size)
  for value in more { @retain(edit account, value) }

  edit items = @items(id)
  add_to_end(edit items, more)
  if at < items.size - more.size { items[at..].rotate_right(more.size) }
}

pub fn Arena.replace_item(
  edit self,
  edit account: Account,
  site: Site,
  id: CellId,
  at: Int,
  value: Value,
) fails OverQuota {
  @pay_for_edit(edit account, site, id, 0)
  @retain(edit account, value)
  previous = replace(edit @items(id)[at], value)
  @release(edit account, previous)
}

// Adds the bytes or the items of `source`, which has the same type, and may be the same cell.
pub fn Arena.extend(edit self, edit account: Account, site: Site, id: CellId, source: CellId)
    fails OverQuota {
  @pay_for_edit(edit account, site, id, @contents(source).price() - cell_price)

  more = copy @contents(source)
  for value in more.children() { @retain(edit account, value) }
  if edit @cells[u32(id)].contents is :string(bytes) and more is :string(more_bytes) {
    add_to_end(edit bytes, more_bytes)
  } else {
    add_to_end(edit @items(id), more.children())
  }
}

// The whole cell is blamed on the site that edits it, as a copy would have been.
fn Arena.pay_for_edit(edit self, edit account: Account, site: Site, id: CellId, extra: Int)
    fails OverQuota {
  edit cell = @cells[u32(id)]
  account.ledger.enlarge(cell.maker_holding.site, site, cell.contents.price(), extra)
  cell.maker_holding.site = site
}

fn Arena.items(self, id: CellId) -> edit List<Value> {
  match edit @cells[u32(id)].contents {
    :list(items) | :record(items) => items
    :string(_) => panic("only a list or a record is given items")
  }
}

// Spare room isn't billed, so it's kept to an eighth of the size. That's still enough for growth to
// take constant time on average.
fn add_to_end<T: Plain>(edit items: List<T>, more: [T]) {
  size = items.size + more.size
  step = 1 << max(u64(size).bit_width() - 4, 0)
  items.reserve_exact(((size + step - 1) & ~(step - 1)) - items.size)
  items.extend(more)
}

// A maker that lets go of its cell comes back to it as a guest.
fn Cell.is_held_as_maker(self, account: Account) -> Bool {
  @maker == account.id and @maker_holding.references > 0
}

fn Arena.is_reached(self, account: Account, id: CellId) -> Bool {
  @cells[u32(id)].is_held_as_maker(account) or account.guest_holdings.has(id)
}

// Returns the site to refund, if that was the account's last reference.
inline fn Arena.count_down(edit self, edit account: Account, id: CellId) -> Site? {
  edit cell = @cells[u32(id)]
  if cell.is_held_as_maker(account) {
    cell.maker_holding.references -= 1
    return if cell.maker_holding.references == 0 { cell.maker_holding.site } else { none }
  }

  cell.count_down_guest(edit account, id)
}

fn Cell.count_down_guest(edit self, edit account: Account, id: CellId) -> Site? {
  edit holding = account.guest_holdings.get(id) else panic("only a held reference is released")
  holding.references -= 1
  if holding.references > 0 { return none }

  site = holding.site
  account.guest_holdings.swap_remove(id)
  @guest_count -= 1
  site
}

// Fails if the parts of a value that the account doesn't reach won't fit in its quota. It stops as
// soon as it knows, so the work is limited by the quota, however large the value is.
fn Arena.check_room(self, account: Account, root: Contents) fails OverQuota {
  var bytes = root.price(), seen = Set<CellId>(), unvisited: List<[Value]> = [root.children()]
  account.ledger.check(bytes)
  while unvisited.pop() is some(children) {
    for child in children {
      :cell(child_id) = child else continue
      if seen.has(child_id) or @is_reached(account, child_id) { continue }
      bytes += @contents(child_id).price()
      account.ledger.check(bytes)
      seen.add(child_id)
      unvisited.push(@contents(child_id).children())
    }
  }
}

// Counts a reference to a cell. The account becomes a guest of each cell from there down that it
// didn't reach yet, and the result is their price.
fn Arena.join_from(edit self, edit account: Account, first: CellId, site: Site) -> Int {
  var bytes = 0
  @join(edit account, first, site)
  while @pending.pop() is some((id, _)) {
    contents = @take_contents(id)
    bytes += contents.price()
    for child in contents.children() {
      if child is :cell(child_id) { @join(edit account, child_id, site) }
    }

    @cells[u32(id)].contents = contents
  }

  bytes
}

inline fn Arena.join(edit self, edit account: Account, id: CellId, site: Site) {
  edit cell = @cells[u32(id)]
  if cell.is_held_as_maker(account) {
    cell.maker_holding.references += 1
    return
  }

  edit holding = account.guest_holdings.get_or_insert(id, Holding { references: 0, site })
  holding.references += 1
  if holding.references == 1 {
    cell.guest_count += 1
    @pending.push((id, site))
  }
}

fn Arena.refund_from(edit self, edit account: Account, first: CellId, first_site: Site) {
  var id = first, site = first_site
  loop {
    contents = @take_contents(id)
    account.ledger.refund(site, contents.price())
    for child in contents.children() {
      if child is :cell(child_id) and @count_down(edit account, child_id) is some(child_site) {
        @pending.push((child_id, child_site))
      }
    }

    edit cell = @cells[u32(id)]
    if cell.maker_holding.references > 0 or cell.guest_count > 0 {
      cell.contents = contents
    } else {
      @vacant.push(id)
    }

    (id, site) = @pending.pop() else return
  }
}

// Moves a cell's contents out, so that a walk can read them while it edits other cells.
fn Arena.take_contents(edit self, id: CellId) -> Contents {
  replace(edit @cells[u32(id)].contents, :list([]))
}
