// Returns each frame's line and price.
pub fn audit_stack(stack: Stack) -> List<(LineId, Int)> {
  expect stack.slots[stack.top..].all(slot => slot == nil)
  bounds = stack.calls.map(call => call.caller_base) + [stack.base, stack.top]
  List.filled_by(stack.calls.size + 1, frame => {
    line = if frame == 0 { LineId(0) } else { stack.calls[frame - 1].line }
    (line, 32 + 16 * (bounds[frame + 1] - bounds[frame]))
  })
}
