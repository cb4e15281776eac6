// Runs one seller's script. Each instruction checks its operands and pays for what it will make
// before it changes anything, so one that fails leaves the run as it was.

import metering { Data, OverQuota, Peak }
import ./arena { Account, Arena }
import /core/code { Code, Instruction, Local, Location, Operator }
import /core/fault { Fault }
import ./ledger { Ledger, Site }
import ./operations
import ./report
import ./transfer { copy_in, price_of }
import ./values { Kept, Value, frame_price }

// A frame's slots run from its base to the next frame's. `site` is the call that made it.
type Frame { base: Int, site: Site, result_slot: Local }

// A seller's current or latest script. Its slots are the account's only roots.
pub type Run {
  pub readonly account: Account,
  code: Frozen<Code>,
  slots: List<Value> = [],
  frames: List<Frame> = [],

  // The top frame's base, and the instruction that runs next.
  base: Int = 0,
  position: Site = 0,

  // Whether each name that the script is tied to has been published again since.
  is_replaced: Map<Text, Bool> = Map(),
}

// The run of a seller who hasn't started a script yet.
pub fn Run.idle(account_id: u32, quota: Size) -> Run {
  code = Frozen.of(Code { instructions: [], routines: [] })
  Run { account: Account(account_id, Ledger(quota, 0)), code }
}

pub fn Run.start(
  edit arena: Arena,
  account_id: u32,
  quota: Size,
  code: Frozen<Code>,
  arguments: [Data],
) -> Run fails OverQuota {
  slot_count = code.routines[0].slot_count
  site = report.start_site(code)
  var account = Account(account_id, Ledger(quota, site + 1))
  account.ledger.check(frame_price(slot_count) + arguments.sum(data => price_of(data)))
  account.ledger.charge(site, frame_price(slot_count))

  var slots = List.filled(slot_count, Value.nil)
  for index, data in arguments { slots[index] = copy_in(edit arena, edit account, site, data) }
  Run { account, code, slots, frames: [Frame { base: 0, site, result_slot: 0 }] }
}

pub fn Run.is_active(self) -> Bool { not @frames.is_empty() }

pub fn Run.location(self) -> Location { report.locate(@code, @position) }

// An idle run has no code, and so nothing to report.
pub fn Run.peak(self) -> Peak? {
  if @code.routines.is_empty() { none } else { report.summarize(@account.ledger, @code) }
}

pub fn Run.set_quota(edit self, quota: Size) fails OverQuota { @account.ledger.set_quota(quota) }

pub fn Run.note_publishing(edit self, name: Str) {
  if @is_replaced.has(name) { @is_replaced[name] = true }
}

// Runs until the script returns a value or the steps run out. That value is still in the first
// frame, so the caller can take a reference to it before it calls `end`.
pub fn Run.resume(
  edit self,
  edit arena: Arena,
  published: Map<Text, Kept>,
  max_steps: Size,
) -> Value? {
  code = copy @code
  for _ in 0..max_steps {
    if @step(edit arena, published, code) is some(value) { return value }
  }

  none
}

// Lets go of everything that the script holds.
pub fn Run.end(edit self, edit arena: Arena) {
  while @is_active() { @pop_frame(edit arena) }
  if @account.ledger.bill != 0 { panic("a script's frames hold all that it's billed for") }

  // An idle seller pays nothing, so it mustn't keep the room that its script used.
  @slots.shrink_to_fit()
  @frames.shrink_to_fit()
  @account.shrink_to_fit()
}

// Runs one instruction, and returns the script's result if that was its last.
inline fn Run.step(edit self, edit arena: Arena, published: Map<Text, Kept>, code: Code) -> Value? {
  site = @position
  var next = site + 1
  match code.instructions[site] {
    :int(to, number) => @put(edit arena, to, :int(number))
    :bool(to, truth) => @put(edit arena, to, :bool(truth))
    :clear(to) => @put(edit arena, to, :nil)
    :assign(to, from) => @put_reference(edit arena, to, @get(from))
    :arithmetic(to, operator, a, b) => {
      @put(edit arena, to, :int(calculate(operator, @int(a), @int(b))))
    }
    :equal(to, a, b) => @put(edit arena, to, :bool(operations.is_equal(arena, @get(a), @get(b))))
    :less(to, a, b) => @put(edit arena, to, :bool(operations.is_less(arena, @get(a), @get(b))))
    :string(to, text) => {
      made = operations.new_string(edit arena, edit @account, site, text)
      @put(edit arena, to, made)
    }
    :to_string(to, number) => {
      made = operations.to_string(edit arena, edit @account, site, @int(number))
      @put(edit arena, to, made)
    }
    :list(to, items) => {
      frame = @slots[@base..]
      made = operations.new_list(edit arena, edit @account, site, items.size, i => frame[items[i]])
      @put(edit arena, to, made)
    }
    :append(list, item) => {
      made = operations.append(edit arena, edit @account, site, @get(list), @get(item))
      @put(edit arena, list, made)
    }
    :extend(target, more) => {
      made = operations.extend(edit arena, edit @account, site, @get(target), @get(more))
      @put(edit arena, target, made)
    }
    :repeat(to, from, count) => {
      made = operations.repeat(edit arena, edit @account, site, @get(from), @int(count))
      @put(edit arena, to, made)
    }
    :slice(to, from, start, end) => {
      made = operations.slice(edit arena, edit @account, site, @get(from), @int(start), @int(end))
      @put(edit arena, to, made)
    }
    :size(to, from) => @put(edit arena, to, :int(operations.size(arena, @get(from))))
    :item(to, list, index) => {
      @put_reference(edit arena, to, operations.item(arena, @get(list), @int(index)))
    }
    :record(to) => {
      made = operations.new_record(edit arena, edit @account, site)
      @put(edit arena, to, made)
    }
    :set_field(record, name, value) => {
      made =
        operations.set_field(edit arena, edit @account, site, @get(record), @get(name), @get(value))
      @put(edit arena, record, made)
    }
    :field(to, record, name) => {
      @put_reference(edit arena, to, operations.field(arena, @get(record), @get(name)))
    }
    :field_names(to, record) => {
      made = operations.field_names(edit arena, edit @account, site, @get(record))
      @put(edit arena, to, made)
    }
    :load_shared(to, name) => {
      kept = published.get(name) else fail Fault.not_published
      arena.acquire(edit @account, site, kept.value, kept.price_limit)
      @put(edit arena, to, kept.value)
    }
    :load_part(to, name, path) => {
      part = @follow(arena, published, name, path)
      arena.acquire(edit @account, site, part, Int.max_value())
      @put(edit arena, to, part)
    }
    :shared_size(to, name, path) => {
      size = operations.size(arena, @follow(arena, published, name, path))
      @put(edit arena, to, :int(size))
    }
    :load_slice(to, name, path, start, end) => {
      part = @follow(arena, published, name, path)
      made = operations.load_slice(edit arena, edit @account, site, part, @int(start), @int(end))
      @put(edit arena, to, made)
    }
    :jump(target) => next = target
    :branch(condition, truth, target) => if @bool(condition) == truth { next = target }
    :call(to, callee, arguments) => {
      routine = code.routines[callee]
      @push_frame(edit arena, to, routine.slot_count, arguments)
      next = routine.entry
    }
    :give_back(from) => {
      value = if from is some(slot) { @get(slot) } else { Value.nil }
      if @frames.size == 1 { return value }

      // The value needs a reference of its own, to outlive the frame.
      arena.retain(edit @account, value)
      frame = @pop_frame(edit arena)
      @put(edit arena, frame.result_slot, value)
      next = frame.site + 1
    }
  }

  if code.instructions[site] is :load_part(_, name, _)
      | :shared_size(_, name, _)
      | :load_slice(_, name, _, _, _) {
    @is_replaced[name] = false
  }

  @position = next
  none
}

fn Run.follow(self, arena: Arena, published: Map<Text, Kept>, name: Str, path: [Local]) -> Value {
  var part = published.get(name)?.value else fail Fault.not_published
  if @is_replaced.get(name) == true { fail Fault.republished }
  for slot in path {
    part = match @get(slot) {
      :int(index) => operations.item(arena, part, index)
      else => operations.field(arena, part, @get(slot))
    }
  }

  part
}

fn Run.push_frame(
  edit self,
  edit arena: Arena,
  result_slot: Local,
  slot_count: u32,
  arguments: [Local],
) {
  @account.ledger.charge(@position, frame_price(slot_count))

  base = @slots.size
  @slots.grow_by(slot_count, :nil)
  for index, argument in arguments {
    value = @get(argument)
    arena.retain(edit @account, value)
    @slots[base + index] = value
  }

  if arguments.has(result_slot) { @put(edit arena, result_slot, :nil) }
  @frames.push(Frame { base, site: @position, result_slot })
  @base = base
}

fn Run.pop_frame(edit self, edit arena: Arena) -> ignorable Frame {
  frame = @frames.pop() else panic("an active run has a frame")
  for value in @slots[frame.base..] { arena.release(edit @account, value) }
  @account.ledger.refund(frame.site, frame_price(@slots.size - frame.base))
  @slots.truncate(frame.base)
  if @frames.last() is some(caller) { @base = caller.base }
  frame
}

fn Run.get(self, slot: Local) -> Value { @slots[@base + slot] }

fn Run.int(self, slot: Local) -> Int {
  :int(number) = @get(slot) else fail Fault.wrong_type
  number
}

fn Run.bool(self, slot: Local) -> Bool {
  :bool(truth) = @get(slot) else fail Fault.wrong_type
  truth
}

// Moves a reference that has already been counted into a slot, and releases the slot's old value.
inline fn Run.put(edit self, edit arena: Arena, slot: Local, value: Value) {
  previous = replace(edit @slots[@base + slot], value)
  arena.release(edit @account, previous)
}

// The new reference is counted first, since the slot's old value may be all that keeps it alive.
inline fn Run.put_reference(edit self, edit arena: Arena, slot: Local, value: Value) {
  arena.retain(edit @account, value)
  @put(edit arena, slot, value)
}

inline fn calculate(operator: Operator, a: Int, b: Int) -> Int fails Fault {
  answer = match operator {
    :add => a.checked_add(b)
    :subtract => a.checked_sub(b)
    :multiply => a.checked_mul(b)
    :divide | :remainder if b == 0 => fail :divide_by_zero
    :divide => a.checked_div(b)
    :remainder => some(if b == -1 { 0 } else { a % b })
  }

  answer else fail :overflow
}
