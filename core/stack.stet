// A running script's frames.

import ./code { Local }
import ./ledger { Ledger, LineId, Site }
import ./prices { frame_price }
import ./word { Value, nil }

// Every frame but the first has one of these. `site` is the call that made it.
pub data Call { caller_base: Int, site: Site, line: LineId, result_slot: Local }

// The top frame's slots run from `base` to `top`. Those after it are nil, and ready for the next.
pub type Stack {
  pub slots: List<Value> = [],
  pub readonly base: Int = 0,
  pub readonly top: Int = 0,
  calls: List<Call> = [],
}

pub fn Stack.new() -> Stack { Stack {} }

// Makes the first frame of an empty stack.
pub fn Stack.start(edit self, slot_count: u32) {
  (@base, @top) = (0, slot_count)
  @slots.grow_to(@top, nil)
}

pub fn Stack.price(self) -> Int { frame_price(@top) + @calls.size * frame_price(0) }

// Forgets every frame, without releasing what it holds. Returns how many slots held a counted
// reference.
pub fn Stack.clear(edit self) -> Int {
  @calls.clear()

  // The slots after the top are nil, and whole groups are faster to clear.
  clear_slots(edit @slots[..min(@top.round_up(lanes), @slots.size)])
}

const lanes = 8

simd fn clear_slots(edit slots: [Value]) -> Int {
  var counts = [0; lanes], at: Size = 0
  while at + lanes <= slots.size {
    for lane in 0..lanes {
      counts[lane] += Int(slots[at + lane].is_counted())
      slots[at + lane] = nil
    }

    at += lanes
  }

  var count = counts.sum()
  for edit slot in slots[at..] { count += Int(replace(edit slot, nil).is_counted()) }
  count
}

pub fn Stack.shrink_to_fit(edit self) {
  @slots.truncate(@top)
  @slots.shrink_to_fit()
  @calls.shrink_to_fit()
}

pub inline fn Stack.has_caller(self) -> Bool { not @calls.is_empty() }

// Adds a frame that has been charged to `line`. `retain` has to count each new reference. If the
// result's slot is an argument, its own reference moves to the new frame.
pub inline fn Stack.push(
  edit self,
  line: LineId,
  site: Site,
  result_slot: Local,
  slot_count: u32,
  arguments: [Local],
  retain: fn(Value),
) {
  base = @top
  @top += slot_count
  if @top > @slots.size { @slots.grow_to(@top, nil) }

  var is_handed_over = false
  for index, argument in arguments {
    value = @slots[@base + argument]
    if argument == result_slot and not is_handed_over {
      is_handed_over = true
    } else {
      retain(value)
    }

    @slots[base + index] = value
  }

  if is_handed_over { @slots[@base + result_slot] = nil }
  @calls.push(Call { caller_base: @base, site, line, result_slot })
  @base = base
}

// Removes and refunds the top frame, whose slots have to be nil.
pub inline fn Stack.pop(edit self, edit ledger: Ledger) -> Call {
  call = @calls.pop() else panic("only a function that was called has a caller")
  ledger.refund(call.line, frame_price(@top - @base))
  (@base, @top) = (call.caller_base, @base)
  call
}
