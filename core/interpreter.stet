// Runs one seller's script. Each instruction checks its operands and pays for what it will make
// before it changes anything, so one that fails leaves the run as it was.

import ./account { Account }
import ./code { Local, Operator }
import ./fault { Fault }
import ./ledger { OverQuota, Site }
import ./operations { Change }
import ./parcel { Parcel }
import ./prices { frame_price }
import ./program { Program, Reading }
import ./room { Room }
import ./sprint
import ./stack { Stack }
import ./store { Edition, Store, spares_others }
import ./word { Value, false_value, nil, true_value }

// A script at work. Its slots are the account's only roots. When it ends, another script can use
// the same Run. room.stet says when it gives up its spare room.
pub type Run {
  pub readonly account: Account = Account(),
  stack: Stack = Stack(),

  // The instruction that runs next.
  pub readonly position: Site = 0,
  site_count: Size = 0,

  // The number of the edition that the script has read, by the name's position in `shared_names`.
  ties: Map<u32, Int> = Map(),
}

pub fn Run.new() -> Run { Run {} }

pub spec fn Run.tie(self, name: u32) -> Int? { @ties.get(name) }

pub spec fn Run.keeps_ties_of(self, before: Run) -> Bool {
  every name: u32 { before.tie(name) is none or @tie(name) == before.tie(name) }
}

// `bill` is the price of the first frame and the arguments.
pub fn Run.start(edit self, quota: Size, program: Program, bill: Int, edit parcel: Parcel) {
  claim @account.ledger.quota == quota and @account.ledger.bill == bill

  // This is the ledger's first line, which is what the arguments' notes say.
  site = program.start_site()
  @account.ledger.restart(quota, site + 1)
  _ = @account.ledger.charge(site, bill) catch _ { panic("a bill is within its quota") }

  @stack.start(program.routines[0].slot_count)
  parcel.take_arguments(edit @account.heap, edit @stack.slots)
  (@position, @site_count) = (0, site + 1)
}

pub fn Run.set_quota(edit self, quota: Size) fails OverQuota {
  @account.ledger.set_quota(quota)
  if @account.ledger.room.is_too_large_for(quota) { @shrink_to_fit() }
}

pub fn Run.shed_inherited_room(edit self) {
  if @account.ledger.room.has_inherited_too_much(@footprint()) { @shrink_to_fit() }
}

fn Run.footprint(self) -> Int { room.footprint(@account.ledger.peak, @site_count) }

inline fn Run.compact_heap(edit self) {
  @account.heap.compact(edit @stack.slots[..@stack.top], edit @account.pending)
}

fn Run.shrink_to_fit(edit self) {
  @compact_heap()
  @account.pending.shrink_to_fit()
  @account.guest.shrink_to_fit()
  @account.ledger.shrink_to_fit(@site_count)
  @stack.shrink_to_fit()
  @account.ledger.room = Room()
}

// Runs until the script returns a value or the steps run out. That value is still in the first
// frame, for `end`.
pub fn Run.resume(
  edit self,
  edit store: Store,
  published: Map<Text, Edition>,
  program: Program,
  max_steps: Size,
) -> Value? {
  claim spares_others((old @account).stake(old store), @account.stake(store))
  claim @account.ledger.quota == old @account.ledger.quota
  claim @account.ledger.peak >= old @account.ledger.peak
  claim if fails and max_steps == 1 { identical(self, old self) and identical(store, old store) }
  claim if fails OverQuota(refusal) { @account.ledger.is_refused_with(refusal) }
  claim @keeps_ties_of(old self)

  var steps_left: Int = max_steps
  while steps_left > 0 {
    stop = sprint.run(edit @account, store.heap, program, edit @stack, @position, steps_left)
    (@position, steps_left) = (stop.position, stop.steps_left)
    if stop.dropped != nil {
      @release(edit store, stop.dropped)
    } else if steps_left > 0 {
      if @step(edit store, published, program) is some(value) { return value }
      steps_left -= 1
    }

    if room.is_sparse(@account.heap.end(), @account.ledger.bill, @account.ledger.quota) {
      @compact_heap()
    }
  }

  none
}

// Refunds everything that the script holds, which has to be its whole bill, and lets go of it. Its
// result, if it has one, is moved out first, and then its own cells go all at once.
pub fn Run.end(edit self, edit store: Store, edit parcel: Parcel, returned: Value?) {
  claim @account.guest.holds_nothing() and @ties.is_empty()
  claim spares_others((old @account).stake(old store), @account.stake(store))
  claim @account.ledger.bill == 0
  claim if returned is none { identical(parcel, old parcel) } else { parcel.has_result() }

  @account.ledger.room.pass_on(@footprint())
  frames_price = @stack.price()
  references_in_slots = @stack.clear()
  held = frames_price + @account.appraise(store, references_in_slots)
  @account.ledger.close(held)

  if returned is some(value) {
    parcel.put_result(edit store, edit @account.heap, edit @account.pending, value)
  }

  @account.guest.leave(edit store)
  @account.heap.clear(room.max_spare_run_bytes)
  if not @ties.is_empty() { @ties = Map() }
}

// Runs one instruction, and returns the script's result if that was its last.
inline fn Run.step(
  edit self,
  edit store: Store,
  published: Map<Text, Edition>,
  program: Program,
) -> Value? {
  claim spares_others((old @account).stake(old store), @account.stake(store))
  claim if fails { identical(self, old self) and identical(store, old store) }
  claim if sprint.is_return(program, old @position) { succeeds }
  claim @account.ledger.peak >= old @account.ledger.peak
  claim if fails OverQuota(refusal) { (old @account.ledger).is_refused_with(refusal) }
  claim @keeps_ties_of(old self)

  site = @position
  var next = site + 1
  match program.ops[site] {
    :constant(to, value) => @put(edit store, to, value)
    :large_int(to, number) => @put_int(edit store, to, number)
    :assign(to, from) => {
      @account.retain(@get(from))
      @put(edit store, to, @get(from))
    }
    :add(to, a, b) => @arithmetic(edit store, to, :add, a, b)
    :subtract(to, a, b) => @arithmetic(edit store, to, :subtract, a, b)
    :multiply(to, a, b) => @arithmetic(edit store, to, :multiply, a, b)
    :divide(to, a, b) => @arithmetic(edit store, to, :divide, a, b)
    :remainder(to, a, b) => @arithmetic(edit store, to, :remainder, a, b)
    :equal(to, a, b) => {
      @put(edit store, to, Value.of_bool(operations.is_equal(@account, store, @get(a), @get(b))))
    }
    :less(to, a, b) => {
      @put(edit store, to, Value.of_bool(operations.is_less(@account, store, @get(a), @get(b))))
    }
    :short_string(size, to, bytes) => {
      made = operations.new_short_string(edit @account, site, size, bytes)
      @put(edit store, to, made)
    }
    :string(to, at) => {
      made = operations.new_string(edit @account, site, program.string_at(at))
      @put(edit store, to, made)
    }
    :to_string(to, number) => {
      made = operations.to_string(edit @account, site, @int(store, number))
      @put(edit store, to, made)
    }
    :list(to, at) => {
      (frame, items) = (@stack.slots[@stack.base..], program.operands_at(at))
      made = operations.new_list(edit @account, site, items.size, i => frame[items[i]])
      @put(edit store, to, made)
    }
    :append(list, item) => {
      change = operations.append(edit @account, store, site, @get(list), @get(item))
      @apply(edit store, list, change)
    }
    :extend(target, more) => {
      change = operations.extend(edit @account, store, site, @get(target), @get(more))
      @apply(edit store, target, change)
    }
    :repeat(to, from, count) => {
      made = operations.repeat(edit @account, store, site, @get(from), @int(store, count))
      @put(edit store, to, made)
    }
    :slice(to, at) => {
      [from, start, end] = program.operands_at(at) else panic("a slice has three operands")
      (low, high) = (@int(store, start), @int(store, end))
      made = operations.slice(edit @account, store, site, @get(from), low, high)
      @put(edit store, to, made)
    }
    :size(to, from) => @put_int(edit store, to, operations.size(@account, store, @get(from)))
    :item(to, list, index) => {
      item = operations.item(edit @account, store, @get(list), @int(store, index))
      @put(edit store, to, item)
    }
    :record(to) => {
      made = operations.new_record(edit @account, site)
      @put(edit store, to, made)
    }
    :set_field(record, name, value) => {
      change =
        operations.set_field(edit @account, store, site, @get(record), @get(name), @get(value))
      @apply(edit store, record, change)
    }
    :field(to, record, name) => {
      value = operations.field(edit @account, store, @get(record), @get(name))
      @put(edit store, to, value)
    }
    :field_names(to, record) => {
      made = operations.field_names(edit @account, store, site, @get(record))
      @put(edit store, to, made)
    }
    :load_shared(to, at) => {
      name = program.string_at(at).utf8() else panic("a name was a Str")
      kept = published.get(name)?.kept else fail Fault.not_published
      loaded = @account.load(edit store, site, kept.value, store.known_price(kept))
      @put(edit store, to, loaded)
    }
    :read_shared(reading, to, at) => {
      answer = @read_shared(edit store, published, program, reading, at)
      @put(edit store, to, answer)
    }
    :jump(target) => next = target
    :jump_if(condition, target) => if @bool(condition) { next = target }
    :jump_unless(condition, target) => if not @bool(condition) { next = target }
    :call(to, at) => {
      operands = program.operands_at(at)
      routine = program.routines[operands[0]]
      line = @account.ledger.charge(site, frame_price(routine.slot_count))
      edit account = @account
      @stack.push(line, site, to, routine.slot_count, operands[1..], value => account.retain(value))
      next = routine.entry
    }
    :give_back(from) => {
      if not @stack.has_caller() { return @get(from) }
      next = @return_to_caller(edit store, from)
    }
    :give_back_nil => {
      if not @stack.has_caller() { return nil }
      next = @return_to_caller(edit store, none)
    }
  }

  @position = next
  none
}

// Returns a new reference, for the caller to store. `at` is where the program has the operands.
fn Run.read_shared(
  edit self,
  edit store: Store,
  published: Map<Text, Edition>,
  program: Program,
  reading: Reading,
  at: Int,
) -> Value {
  claim spares_others((old @account).stake(old store), @account.stake(store))
  claim if fails { identical(self, old self) and identical(store, old store) }
  claim @account.ledger.peak >= old @account.ledger.peak
  claim if fails OverQuota(refusal) { @account.ledger.is_refused_with(refusal) }
  claim if reading is :shared_size {
    not (fails OverQuota(_)) and identical(@account.ledger, old @account.ledger)
  }

  // An answer ties the script to the edition that it came from, and no tie ever changes.
  spec name_read = program.operands_at(at)[0]
  claim if succeeds {
    published.get(program.shared_names[name_read]) is some(current)
      and @tie(name_read) == current.number
  }

  claim @keeps_ties_of(old self)

  operands = program.operands_at(at)
  (name, path) = (operands[0], operands[1 + reading.bound_count..])
  edition = published.get(program.shared_names[name]) else fail Fault.not_published
  tie = @ties.get(name)
  if tie is some(number) and number != edition.number { fail Fault.republished }

  whole = edition.kept
  part = operations.follow(@account, store, whole.value, @stack.slots[@stack.base..], path)
  answer = match reading {
    :load_part => @account.load(edit store, @position, part, store.known_price(whole))
    :shared_size => {
      size = operations.size(@account, store, part)
      operations.new_int(edit @account, size)
    }
    :load_slice => {
      (start, end) = (@int(store, operands[1]), @int(store, operands[2]))
      whole_price = store.known_price(whole)
      operations.load_slice(edit @account, edit store, @position, part, start, end, whole_price)
    }
  }

  if tie is none { @ties[name] = edition.number }
  answer
}

inline fn Run.arithmetic(
  edit self,
  edit store: Store,
  to: Local,
  operator: Operator,
  a: Local,
  b: Local,
) {
  @put_int(edit store, to, calculate(operator, @int(store, a), @int(store, b)))
}

// Takes the value of a slot that's about to go, and returns the instruction after the call.
inline fn Run.return_to_caller(edit self, edit store: Store, from: Local?) -> Site {
  claim spares_others((old @account).stake(old store), @account.stake(store))

  value = if from is some(slot) { replace(edit @stack.slots[@stack.base + slot], nil) } else { nil }
  var at = @stack.base
  while at < @stack.top {
    if @stack.top - at > group_size { at += unwritten_start(@stack.slots[at..@stack.top]) }
    end = min(at + group_size, @stack.top)
    for edit slot in @stack.slots[at..end] {
      dropped = replace(edit slot, nil)
      if dropped.is_counted() and not @account.release_quickly(dropped) {
        @account.release(edit store, dropped)
      }
    }

    at = end
  }

  call = @stack.pop(edit @account.ledger)
  @put(edit store, call.result_slot, value)
  @settle_loans(edit store)
  call.site + 1
}

const group_size = 16

// Most of a large frame is usually never written. This counts the slots before the first group that
// has been, and always leaves some.
simd fn unwritten_start(slots: [Value]) -> Int {
  var at: Size = 0
  while at + group_size < slots.size {
    var bits = 0
    for lane in 0..group_size { bits |= Int(slots[at + lane]) }
    if bits != Int(nil) { break }
    at += group_size
  }

  at
}

inline fn Run.get(self, slot: Local) -> Value { @stack.slots[@stack.base + slot] }

inline fn Run.int(self, store: Store, slot: Local) -> Int {
  operations.int_of(@account, store, @get(slot))
}

inline fn Run.bool(self, slot: Local) -> Bool {
  value = @get(slot)
  if value != true_value and value != false_value { fail Fault.wrong_type }
  value == true_value
}

// Moves a reference that has already been counted into a slot, and releases the slot's old value.
inline fn Run.put(edit self, edit store: Store, slot: Local, value: Value) {
  @apply(edit store, slot, Change { value, dropped: @get(slot) })
}

inline fn Run.put_int(edit self, edit store: Store, slot: Local, number: Int) {
  value = operations.new_int(edit @account, number)
  @put(edit store, slot, value)
}

inline fn Run.apply(edit self, edit store: Store, slot: Local, change: Change) {
  claim spares_others((old @account).stake(old store), @account.stake(store))

  @stack.slots[@stack.base + slot] = change.value
  if change.dropped.is_counted() { @release(edit store, change.dropped) }
}

fn Run.release(edit self, edit store: Store, value: Value) {
  claim spares_others((old @account).stake(old store), @account.stake(store))

  if @account.release_quickly(value) { return }
  @account.release(edit store, value)
  @settle_loans(edit store)
}

// This has to wait until every reference that's left is in a slot or a cell.
inline fn Run.settle_loans(edit self, edit store: Store) {
  claim spares_others((old @account).stake(old store), @account.stake(store))

  if @account.guest.has_due_loan {
    @account.guest.settle(
      edit store,
      edit @account.ledger,
      edit @account.heap,
      edit @stack.slots[..@stack.top],
    )
  }
}

inline fn calculate(operator: Operator, a: Int, b: Int) -> Int fails Fault {
  answer = match operator {
    :add => a.checked_add(b)
    :subtract => a.checked_sub(b)
    :multiply => a.checked_mul(b)
    :divide | :remainder if b == 0 => fail :divide_by_zero
    :divide => a.checked_div(b)
    :remainder => some(if b == -1 { 0 } else { a % b })
  }

  answer else fail :overflow
}
