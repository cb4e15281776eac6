// What each thing costs.

// The prices are in bytes. They're fixed, so that a script gets the same bill on every computer,
// and aren't the real sizes. Most values take less than their price, but a number that needs all 64
// bits takes more than the slot that it's billed as.
pub const cell_price = 64
pub const slot_price = 16
pub const field_price = 2 * slot_price
const frame_header_price = 32

pub fn string_price(size: Int) -> Int { cell_price + size }
pub fn list_price(size: Int) -> Int { cell_price + slot_price * size }
pub fn record_price(field_count: Int) -> Int { cell_price + field_price * field_count }
pub fn frame_price(slot_count: Int) -> Int { frame_header_price + slot_price * slot_count }
