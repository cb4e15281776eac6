// When spare room is given up, and why.
//
// Room that a script has freed is kept, since reusing it is quicker than allocating. But it's on
// nobody's bill, so what a seller holds has to follow its own script and quota. Room goes:
//
//   1. while a script runs, if its heap is mostly vacant (`is_sparse`);
//   2. when it first has to wait, if earlier scripts left it too much (`has_inherited_too_much`);
//   3. when its quota is set far below what it has held (`is_too_large_for`);
//   4. when it ends, unless its Run is kept for another script (`is_worth_keeping`);
//   5. when large arguments, a large result or a long report are done with (the `max_idle` limits).
//
// The first three copy all of a script's values, so they wait until there's a lot to gain.

import ./word { Address }

// Room is out of proportion once it's over this many times what's needed.
const max_slack = 2

// What has made a Run grow, since it last gave up all its spare room.
pub type Room {
  // The largest `footprint` of the earlier scripts that used the Run.
  inherited: Int = 0,

  // The highest bill that the current script has come down from.
  filled: Int = 0,
}

pub fn Room.new() -> Room { Room {} }

// Call this before a refund lowers the bill, since the room stays.
pub inline fn Room.note_bill(edit self, bill: Int) { @filled = max(@filled, bill) }

// Call this when a script ends, and leaves its room to the next.
pub inline fn Room.pass_on(edit self, script_footprint: Int) {
  (@inherited, @filled) = (max(@inherited, script_footprint), 0)
}

// A ledger has a u32 for each of a script's sites, whatever its bill.
const bytes_per_site = 4

// The room that a script makes its Run grow to is a small multiple of this.
pub inline fn footprint(peak: Int, site_count: Size) -> Int { peak + bytes_per_site * site_count }

// 1. A vacant cell only suits values of its class, so a script could otherwise fill its quota once
// for each class. Cells in use take less than one and a half times their price, so compacting a
// sparse heap frees a good part of it, which pays for the work. One that's small beside the quota
// does no harm.
pub inline fn is_sparse(heap_size: Address, bill: Int, quota: Size) -> Bool {
  heap_size > quota / max_slack and heap_size / max_slack > bill
}

// 2. Any number of scripts may be waiting, so none may keep a Run that others made large. A
// footprint only grows, so it's enough to ask after the first slice.
pub fn Room.has_inherited_too_much(self, script_footprint: Int) -> Bool {
  @inherited > max_slack * script_footprint
}

// 3. Giving up room forgets `filled`. So however often the host adjusts a quota, the values aren't
// copied again until the script has filled the room again.
pub fn Room.is_too_large_for(self, quota: Size) -> Bool { @filled > max_slack * quota }

// 4. Most scripts end in their first slice, so they can take turns in a few Runs that stay cached.
// Nobody pays for those, so they have to be small.
pub inline fn is_worth_keeping(peak: Int, spare_run_count: Size) -> Bool {
  spare_run_count < max_spare_runs and peak <= max_spare_run_bytes
}

const max_spare_runs = 8
pub const max_spare_run_bytes = 256 << 10

// 5. Every seller has a Parcel and a Summary, and an idle one pays nothing. So they keep no more
// room than a usual listing and its report need.
pub const max_idle_parcel_bytes = 1024
pub const max_idle_references = 16
pub const max_idle_report_parts = 128
