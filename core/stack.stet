// A running script's frames.

import ./code { Local }
import ./ledger { Ledger, LineId, Site }
import ./values { frame_price }
import ./word { Value, nil }

// Every frame but the first has one of these. `site` is the call that made it.
pub data Call { caller_base: Int, site: Site, line: LineId, result_slot: Local }

// The top frame's slots run from `base` to `top`. Those after it are nil, and ready for the next.
pub type Stack {
  pub slots: List<Value> = [],
  pub readonly base: Int = 0,
  pub readonly top: Int = 0,
  calls: List<Call> = [],
}

pub fn Stack.new() -> Stack { Stack {} }

// Makes the first frame of an empty stack.
pub fn Stack.start(edit self, slot_count: u32) {
  (@base, @top) = (0, slot_count)
  @slots.grow_to(@top, nil)
}

// Forgets every frame, without releasing what it holds.
pub fn Stack.clear(edit self) {
  @slots[..@top].fill(nil)
  @calls.clear()
}

pub fn Stack.shrink_to_fit(edit self) {
  @slots.truncate(@top)
  @slots.shrink_to_fit()
  @calls.shrink_to_fit()
}

pub inline fn Stack.has_caller(self) -> Bool { not @calls.is_empty() }

// Adds a frame that has been charged to `line`. `retain` has to count each argument.
pub inline fn Stack.push(
  edit self,
  line: LineId,
  site: Site,
  result_slot: Local,
  slot_count: u32,
  arguments: [Local],
  retain: fn(Value),
) {
  base = @top
  @top += slot_count
  if @top > @slots.size { @slots.grow_to(@top, nil) }
  for index, argument in arguments {
    value = @slots[@base + argument]
    retain(value)
    @slots[base + index] = value
  }

  @calls.push(Call { caller_base: @base, site, line, result_slot })
  @base = base
}

// Removes and refunds the top frame, whose slots have to be nil.
pub inline fn Stack.pop(edit self, edit ledger: Ledger) -> Call {
  call = @calls.pop() else panic("only a function that was called has a caller")
  ledger.refund(call.line, frame_price(@top - @base))
  (@base, @top) = (call.caller_base, @base)
  call
}
