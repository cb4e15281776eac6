// What scripts work with, and what each thing costs.

// The position of a string, list or record in the arena.
pub type CellId = distinct u32

pub type Value = nil | bool(Bool) | int(Int) | cell(CellId)

// A string is UTF-8. A record's items are a name and then its value for each field, in the order of
// the names. Each name is a string like any other, so a script can't keep unbilled text in them.
pub type Contents = string(List<u8>) | list(List<Value>) | record(List<Value>)

// A value that the marketplace holds, and an upper limit on the price of all its parts.
pub data Kept { value: Value, price_limit: Int }

// The prices are in bytes. They cover the real sizes, but are fixed, so that a script gets the same
// bill on every computer.
pub const cell_price = 64
pub const slot_price = 16
const frame_header_price = 32

pub fn string_price(size: Int) -> Int { cell_price + size }
pub fn list_price(size: Int) -> Int { cell_price + slot_price * size }
pub fn record_price(field_count: Int) -> Int { list_price(2 * field_count) }
pub fn frame_price(slot_count: Int) -> Int { frame_header_price + slot_price * slot_count }

// This leaves out the cells that it refers to, which are billed for themselves.
pub fn Contents.price(self) -> Int {
  match self {
    :string(bytes) => string_price(bytes.size)
    :list(items) | :record(items) => list_price(items.size)
  }
}

pub fn Contents.children(self) -> [Value] {
  match self {
    :string(_) => []
    :list(items) | :record(items) => items
  }
}
