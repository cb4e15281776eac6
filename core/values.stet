// What each thing costs.

// The prices are in bytes. They cover the real sizes, but are fixed, so that a script gets the same
// bill on every computer.
pub const cell_price = 64
pub const slot_price = 16
pub const field_price = 2 * slot_price
const frame_header_price = 32

pub fn string_price(size: Int) -> Int { cell_price + size }
pub fn list_price(size: Int) -> Int { cell_price + slot_price * size }
pub fn record_price(field_count: Int) -> Int { list_price(2 * field_count) }
pub fn frame_price(slot_count: Int) -> Int { frame_header_price + slot_price * slot_count }
