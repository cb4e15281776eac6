// A script's value, in one word.
//
// An odd word is a number, in its upper 63 bits. A larger number is kept in a cell, like a string.
// An even word has a tag in its low four bits, and above that a constant or a cell's address.

pub type Value = distinct Int

// The position of a cell in its heap, in bytes.
pub type Address = Int where 0 <= it < 1 << 60

// Which heap a cell is in, and how a reference to it is counted. The lowest bit is always clear,
// the next says that the reference is counted, and the third that the cell is in the shared store.
pub table Reach | tag: Int {
  // A cell that the script made, which has its own count.
  own           | 0b0010

  // A shared cell that the seller has a count for.
  guest         | 0b0110

  // The root of a shared value that the seller has on loan.
  loan          | 0b1110

  // A shared cell that something else keeps alive, such as a loan or another shared cell.
  part          | 0b1100
}

const tag_mask = 0b1111
const counted_bit = 0b0010
const shared_bit = 0b0100
const lent_bits = 0b1100

pub const nil = Value(0)
pub const false_value = Value(1 << 4)
pub const true_value = Value(2 << 4)

pub inline fn Value.of_bool(truth: Bool) -> Value {
  if truth { true_value } else { false_value }
}

// Returns none for a number that needs a cell.
pub inline fn Value.of_small(number: Int) -> Value? { Value((try number.checked_add(number)) | 1) }

pub inline fn Value.of_cell(at: Address, reach: Reach) -> Value { Value((at << 4) | reach.tag) }

// A reference to a cell that the script made.
pub inline fn own(at: Address) -> Value { Value.of_cell(at, :own) }

pub inline fn Value.is_small(self) -> Bool { (Int(self) & 1) == 1 }
pub inline fn Value.small(self) -> Int { Int(self) >> 1 }

pub inline fn Value.is_cell(self) -> Bool { not @is_small() and (Int(self) & tag_mask) != 0 }
pub inline fn Value.has_reach(self, reach: Reach) -> Bool { (Int(self) & tag_mask) == reach.tag }
pub inline fn Value.is_counted(self) -> Bool { (Int(self) & (counted_bit | 1)) == counted_bit }
pub inline fn Value.is_shared(self) -> Bool { (Int(self) & (shared_bit | 1)) == shared_bit }
pub inline fn Value.is_lent(self) -> Bool { (Int(self) & (lent_bits | 1)) == lent_bits }

pub inline fn Value.is_counted_by_guest(self) -> Bool {
  (Int(self) & 0b0111) == (shared_bit | counted_bit)
}

pub inline fn Value.as_part(self) -> Value { Value((Int(self) & ~tag_mask) | Reach.part.tag) }
pub inline fn Value.address(self) -> Address { Int(u64.wrap(Int(self)) >> 4) }
