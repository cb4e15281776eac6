// Stores every string, list and record, and counts each account's references to them.
//
// An account's count for a cell is the number of its roots (such as a frame's slots) that hold the
// cell, plus the number of times that the cell is an item of the other cells that it reaches. A
// value can't contain itself, so the count is above zero exactly when the account can reach the
// cell. The account is charged when the count leaves zero, and refunded when it gets back there.

import ./ledger { Ledger, OverQuota, Site }
import ./values { CellId, Contents, Value }

pub type Account { pub ledger: Ledger }

// Only `pay` makes a Payment and only `insert` uses one up, so no cell is stored without a charge.
pub unique type Payment { site: Site, bytes: Int } must finish

// One account's hold on one cell. The site is the one that was charged, and will get the refund.
type Holding { references: Int, site: Site }

type Cell { contents: Contents, holding: Holding }

pub type Arena {
  cells: List<Cell> = [],
  vacant: List<CellId> = [],

  // The cells that a walk has yet to visit. A script can nest values too deeply for recursion.
  pending: List<(CellId, Site)> = [],
}

pub fn Account.new(take ledger: Ledger) -> Account { Account { ledger } }

// Call this before you allocate a new cell's contents.
pub fn Account.pay(edit self, site: Site, bytes: Int) -> Payment fails OverQuota {
  @ledger.charge(site, bytes)
  Payment { site, bytes }
}

pub fn Arena.new() -> Arena { Arena {} }

pub fn Arena.cell_count(self) -> Int { @cells.size - @vacant.size }

pub fn Arena.contents(self, id: CellId) -> read Contents { @cells[u32(id)].contents }

// Stores a new value, and gives the caller its only reference. The account has to reach each of its
// items already.
pub fn Arena.insert(
  edit self,
  edit account: Account,
  take payment: Payment,
  take contents: Contents,
) -> Value {
  Payment { site, bytes } = take payment
  if bytes != contents.price() { panic("a payment is for its cell's exact price") }
  for child in contents.children() { @retain(edit account, child) }

  cell = Cell { contents, holding: Holding { references: 1, site } }
  if @vacant.pop() is some(id) {
    @cells[u32(id)] = cell
    return :cell(id)
  }

  @cells.push(cell)
  :cell(CellId(u32(@cells.size - 1)))
}

// Counts another reference to a value that the account already reaches, which costs it nothing.
pub fn Arena.retain(edit self, edit _account: Account, value: Value) {
  if value is :cell(id) { @cells[u32(id)].holding.references += 1 }
}

// Gives up a reference, and refunds everything that the account could only reach through it.
pub fn Arena.release(edit self, edit account: Account, value: Value) {
  if value is :cell(id) and @count_down(id) is some(site) { @refund_from(edit account, id, site) }
}

// Returns the site to refund, if that was the account's last reference.
fn Arena.count_down(edit self, id: CellId) -> Site? {
  edit holding = @cells[u32(id)].holding
  holding.references -= 1
  if holding.references == 0 { holding.site } else { none }
}

fn Arena.refund_from(edit self, edit account: Account, first: CellId, first_site: Site) {
  var id = first, site = first_site
  loop {
    contents = replace(edit @cells[u32(id)].contents, :list([]))
    account.ledger.refund(site, contents.price())
    for child in contents.children() {
      if child is :cell(child_id) and @count_down(child_id) is some(child_site) {
        @pending.push((child_id, child_site))
      }
    }

    @vacant.push(id)
    (id, site) = @pending.pop() else return
  }
}
