// Runs the common cases of the common instructions, in a loop that makes almost no calls. At any
// other case, including every fault and refusal, it stops before the instruction, and the
// interpreter runs it.
//
// So a function here returns none to say "not this case". One that gives a slot a new value returns
// the reference that has to be released.

import ./account { Account }
import ./code { Local }
import ./heap { Header, Heap, list_kind, max_small_bytes, record_kind, string_kind }
import ./ledger { LineId, Site }
import ./operations
import ./prices { field_price, frame_price, list_price, slot_price, string_price }
import ./program { Program }
import ./stack { Stack }
import ./word { Address, Value, false_value, nil, own, true_value }

// If `dropped` isn't nil, the last instruction has run, but that reference has yet to be released.
pub data Stop { position: Site, steps_left: Int, dropped: Value }

// A frame with more slots than this is left for the interpreter to clear.
const max_cleared_slots = 32

pub fn run(
  edit account: Account,
  shared: Heap,
  program: Program,
  edit stack: Stack,
  start: Site,
  max_steps: Size,
) -> Stop {
  claim 0 <= result.steps_left <= max_steps
  claim if result.steps_left == max_steps {
    result.position == start
      and result.dropped == nil
      and (is_return(program, start)
        or (identical(account, old account) and identical(stack, old stack)))
  }

  claim keeps_peak_and_holds(old account, account)

  var position = start, steps_left: Int = max_steps
  loop {
    invariant 0 <= steps_left <= max_steps
    invariant if steps_left == max_steps {
      position == start and identical(account, old account) and identical(stack, old stack)
    }

    (base, top) = (stack.base, stack.top)
    stop =
      run_in_frame(edit account, shared, program, edit stack.slots[base..top], position, steps_left)
    if stop.dropped != nil or stop.steps_left == 0 { return stop }
    steps_left = stop.steps_left - 1

    spec before = (account, stack)
    match program.ops[stop.position] {
      :call(to, at) => {
        operands = program.operands_at(at)
        routine = program.routines[operands[0]]
        line = account.ledger.charge(stop.position, frame_price(routine.slot_count)) catch _ {
          give_up(proof_only(identical((account, stack), before)))
          return stop
        }

        stack.push(line, stop.position, to, routine.slot_count, operands[1..], value => {
          account.retain(value)
        })

        position = routine.entry
      }
      :give_back(from) if stack.has_caller() and top - base <= max_cleared_slots => {
        value = take_result(edit account, edit stack.slots[base..top], from) else return stop
        call = stack.pop(edit account.ledger)
        position = call.site + 1
        dropped = replace(edit stack.slots[call.caller_base + call.result_slot], value)
        if dropped.is_counted() and not account.release_quickly(dropped) {
          return Stop { position, steps_left, dropped }
        }
      }
      else => return stop
    }
  }
}

// A return is never refused and never faults, so it's the one instruction that may be left half
// done.
pub spec fn is_return(program: Program, site: Site) -> Bool {
  program.ops.get(site) is some(:give_back(_))
}

// The fast path never lowers a peak, and never gains or loses a shared value.
spec fn keeps_peak_and_holds(before: Account, after: Account) -> Bool {
  after.ledger.peak >= before.ledger.peak and after.holds_the_same(before)
}

// Marks a place where an instruction is left to the interpreter, which has to find it not begun.
inline fn give_up(has_changed_nothing: ProofOnly<Bool>) {
  proved require has_changed_nothing
}

// Clears a frame, and returns what one slot held. If it gives up, some other slots may be cleared
// already. That does no harm, since the interpreter's next step clears the rest, and can't fail.
inline fn take_result(edit account: Account, edit frame: [Value], from: Local) -> Value? {
  value = replace(edit frame[from], nil)
  for index in 0..frame.size {
    if frame[index].is_counted() and not account.release_quickly(frame[index]) {
      frame[from] = value
      return none
    }

    frame[index] = nil
  }

  value
}

inline fn run_in_frame(
  edit account: Account,
  shared: Heap,
  program: Program,
  edit frame: [Value],
  start: Site,
  max_steps: Size,
) -> Stop {
  claim 0 <= result.steps_left <= max_steps
  claim if result.steps_left == max_steps {
    result.position == start
      and result.dropped == nil
      and identical(account, old account)
      and identical(frame, old frame)
  }

  claim keeps_peak_and_holds(old account, account)

  ops = program.ops[..]
  if ops.size > u32.max_value() { panic("every instruction has a site") }

  // The steps run out at `limit`, if there's no jump before it. That saves counting each one.
  var position: Size = start, limit = position + max_steps, end = min(limit, ops.size)
  spec var finished = (account, frame)
  while position < end {
    // An instruction changes nothing until it's sure to finish.
    invariant identical((account, frame), finished)
    invariant 0 <= limit - position <= max_steps and end <= limit

    site = u32(position)
    dropped = match ops[position] {
      :constant(to, value) => replace(edit frame[to], value)
      :assign(to, from) => {
        value = frame[from]
        if not can_retain(account, value) { break }
        retain(edit account, value)
        replace(edit frame[to], value)
      }
      :add(to, a, b) => {
        value = add(frame[a], frame[b]) else break
        replace(edit frame[to], value)
      }
      :subtract(to, a, b) => {
        value = subtract(frame[a], frame[b]) else break
        replace(edit frame[to], value)
      }
      :multiply(to, a, b) => {
        value = multiply(frame[a], frame[b]) else break
        replace(edit frame[to], value)
      }
      :divide(to, a, b) => {
        (x, y) = (frame[a], frame[b])
        if not are_small(x, y) or y.small() <= 0 { break }
        replace(edit frame[to], small(x.small() / y.small()))
      }
      :remainder(to, a, b) => {
        (x, y) = (frame[a], frame[b])
        if not are_small(x, y) or y.small() <= 0 { break }
        replace(edit frame[to], small(x.small() % y.small()))
      }
      :equal(to, a, b) => {
        (x, y) = (frame[a], frame[b])
        if x.is_cell() and y.is_cell() { break }
        replace(edit frame[to], Value.of_bool(x == y))
      }
      :less(to, a, b) => {
        (x, y) = (frame[a], frame[b])
        if not are_small(x, y) { break }
        replace(edit frame[to], Value.of_bool(Int(x) < Int(y)))
      }
      :short_string(size, to, bytes) => {
        made = operations.new_short_string(edit account, site, size, bytes) catch _ { break }
        replace(edit frame[to], made)
      }
      :string(to, at) => {
        bytes = program.string_at(at)
        if bytes.size > max_small_bytes { break }
        made = operations.new_string(edit account, site, bytes) catch _ { break }
        replace(edit frame[to], made)
      }
      :to_string(to, from) => {
        number = frame[from]
        if not number.is_small() or not 0 <= number.small() < 100_000_000 { break }
        made = operations.to_short_string(edit account, site, u32(number.small())) catch _ { break }
        replace(edit frame[to], made)
      }
      :record(to) => {
        made = operations.new_record(edit account, site) catch _ { break }
        replace(edit frame[to], made)
      }
      :append(list, item) => {
        if not append(edit account, site, frame[list], frame[item]) { break }
        nil
      }
      :extend(target, more) => {
        addition = frame[more]
        extend(edit account, shared, site, edit frame[target], addition) else break
      }
      :size(to, from) => {
        value = frame[from]
        if not value.is_cell() { break }
        size = size_of(account.heap.holder(shared, value), value.address()) else break
        replace(edit frame[to], small(size))
      }
      :item(to, list, index) => {
        value = item(edit account, shared, frame[list], frame[index]) else break
        replace(edit frame[to], value)
      }
      :set_field(record, name, value) => {
        set_field(edit account, site, frame[record], frame[name], frame[value]) else break
      }
      :field(to, record, name) => {
        value = field(edit account, shared, frame[record], frame[name]) else break
        replace(edit frame[to], value)
      }
      :jump(target) => {
        (position, limit) = (target, limit - position - 1 + target)
        end = min(limit, ops.size)
        continue
      }
      :jump_if(condition, target) => {
        if frame[condition] == true_value {
          (position, limit) = (target, limit - position - 1 + target)
          end = min(limit, ops.size)
          continue
        }

        if frame[condition] != false_value { break }
        nil
      }
      :jump_unless(condition, target) => {
        if frame[condition] == false_value {
          (position, limit) = (target, limit - position - 1 + target)
          end = min(limit, ops.size)
          continue
        }

        if frame[condition] != true_value { break }
        nil
      }
      :large_int(_, _) | :list(_, _) | :repeat(_, _, _) | :slice(_, _) => break
      :field_names(_, _) | :load_shared(_, _) | :read_shared(_, _, _) => break
      :call(_, _) | :give_back(_) | :give_back_nil => break
    }

    position += 1
    if dropped.is_counted() and not account.release_quickly(dropped) {
      return Stop { position: u32(position), steps_left: limit - position, dropped }
    }

    spec finished = (account, frame)
  }

  give_up(proof_only(identical((account, frame), finished)))
  Stop { position: u32(position), steps_left: limit - position, dropped: nil }
}

inline fn small(number: Int) -> Value { Value(2 * number + 1) }
inline fn are_small(a: Value, b: Value) -> Bool { (Int(a) & Int(b) & 1) == 1 }

// A small number n is the word 2n + 1, so these needn't take their operands apart.
inline fn add(a: Value, b: Value) -> Value? {
  if not are_small(a, b) { return none }
  Value(try Int(a).checked_add(Int(b) ^ 1))
}

inline fn subtract(a: Value, b: Value) -> Value? {
  if not are_small(a, b) { return none }
  Value(try Int(a).checked_sub(Int(b) ^ 1))
}

inline fn multiply(a: Value, b: Value) -> Value? {
  if not are_small(a, b) { return none }
  Value((try a.small().checked_mul(Int(b) ^ 1)) | 1)
}

inline fn can_retain(account: Account, value: Value) -> Bool {
  not value.is_counted()
    or (not value.is_shared() and not account.heap.header(value.address()).is_count_full())
}

// The caller has to ask `can_retain` first.
inline fn retain(edit account: Account, value: Value) {
  if value.is_counted() { account.heap.count_up_quickly(value.address()) }
}

inline fn size_of(heap: Heap, at: Address) -> Int? {
  header = heap.header(at)
  if header.is_small(string_kind) { return header.used() }
  if header.is_small(list_kind) { return header.used() >> 3 }
  if header.is_large_list() { heap.large_items(at).size } else { none }
}

inline fn item(edit account: Account, shared: Heap, list: Value, index: Value) -> Value? {
  claim if result is none { identical(account, old account) }
  claim keeps_peak_and_holds(old account, account)

  if not index.is_small() { return none }
  if list.is_lent() { return item_in(shared, list.address(), index.small()) }
  if list.has_reach(:own) {
    return retained(edit account, try item_in(account.heap, list.address(), index.small()))
  }

  // A guest has to count a reference to a cell, which is left to the interpreter.
  if not list.has_reach(:guest) { return none }
  found = try item_in(shared, list.address(), index.small())
  if found.is_cell() { none } else { found }
}

inline fn item_in(heap: Heap, at: Address, index: Int) -> Value? {
  header = heap.header(at)
  if header.is_small(list_kind) and 0 <= index < header.used() >> 3 {
    return heap.small_item(at, index)
  }

  if not header.is_large_list() { return none }
  items = heap.large_items(at)
  if 0 <= index < items.size { items.get(index) } else { none }
}

inline fn retained(edit account: Account, value: Value) -> Value? {
  if not can_retain(account, value) { return none }
  retain(edit account, value)
  value
}

inline fn field(edit account: Account, shared: Heap, record: Value, name: Value) -> Value? {
  claim if result is none { identical(account, old account) }
  claim keeps_peak_and_holds(old account, account)

  if not name.has_reach(:own) { return none }
  header = account.heap.header(name.address())
  if not header.is_small(string_kind) { return none }
  key = Key { heap: account.heap, at: name.address(), size: header.used() }
  if record.is_lent() { return field_in(shared, record.address(), key, false) }
  if not record.has_reach(:own) { return none }
  retained(edit account, try field_in(account.heap, record.address(), key, true))
}

// A small string that's being looked for.
data Key { heap: read Heap, at: Address, size: Int }

// The caller has compared the prefixes.
inline fn Key.matches(self, heap: Heap, at: Address) -> Bool {
  header = heap.header(at)
  header.is_small(string_kind)
    and header.used() == @size
    and (@size <= 8 or heap.bytes(at) == @heap.bytes(@at))
}

inline fn field_in(heap: Heap, at: Address, key: Key, is_own: Bool) -> Value? {
  header = heap.header(at)
  if not header.is_small(record_kind) { return none }
  prefix = key.heap.prefix(key.at)
  for number in 0..header.used() >> 4 {
    name = heap.small_item(at, 2 * number)
    if is_own and name.is_shared() { return none }
    if heap.prefix(name.address()) == prefix and key.matches(heap, name.address()) {
      return heap.small_item(at, 2 * number + 1)
    }
  }

  nil
}

// Returns whether it ran.
inline fn append(edit account: Account, site: Site, list: Value, item: Value) -> Bool {
  claim if not result { identical(account, old account) }
  claim keeps_peak_and_holds(old account, account)

  if not account.is_sole(list) or item == list or not can_retain(account, item) { return false }
  at = list.address()
  header = account.heap.header(at)
  if header.is_large_list() {
    edit items = account.heap.large_items(at)
    if not items.has_room_for(item) { return false }
    if account.ledger.enlarge_again(line_of(header), site, slot_price) {
      items.push_in_room(item)
    } else {
      line = account.ledger.enlarge(
        line_of(header),
        site,
        list_price(items.size),
        slot_price,
      ) catch _ {
        return false
      }

      items.push_in_room(item)
      account.heap.set_note(at, u32(line))
    }
  } else {
    if not header.is_small(list_kind) or header.used() == header.room() { return false }
    size = header.used() >> 3
    line = account.ledger.enlarge(line_of(header), site, list_price(size), slot_price) catch _ {
      return false
    }

    account.heap.set_small_item(at, size, item)
    account.heap.set_header(at, header.grown(u32(line), 8))
  }

  retain(edit account, item)
  true
}

inline fn extend(
  edit account: Account,
  shared: Heap,
  site: Site,
  edit slot: Value,
  more: Value,
) -> Value? {
  claim if result is none { identical(account, old account) and slot == old slot }
  claim keeps_peak_and_holds(old account, account)

  target = slot
  if not target.is_cell() or not more.is_cell() { return none }
  header = account.heap.holder(shared, target).header(target.address())
  more_header = account.heap.holder(shared, more).header(more.address())
  if not header.is_small(string_kind) or not more_header.is_small(string_kind) { return none }
  (size, extra) = (header.used(), more_header.used())
  if size + extra > max_small_bytes { return none }

  is_sole = target.has_reach(:own) and header.has_one_reference()
  var line = line_of(header)
  if is_sole {
    line = account.ledger.enlarge(line, site, string_price(size), extra) catch _ { return none }
    if size + extra <= header.room() {
      account.heap.set_header(target.address(), header.grown(u32(line), extra))
      account.heap.write(target.address(), size, shared, more, extra)
      return nil
    }
  } else {
    line = account.ledger.charge(site, string_price(size + extra)) catch _ { return none }
  }

  at = account.heap.new_blank_string(u32(line), size + extra)
  account.heap.write(at, 0, shared, target, size)
  account.heap.write(at, size, shared, more, extra)
  slot = own(at)
  if not is_sole { return target }
  account.heap.free_small(target.address(), header)
  nil
}

// This only adds a field, to a record that has room for it.
inline fn set_field(
  edit account: Account,
  site: Site,
  record: Value,
  name: Value,
  value: Value,
) -> Value? {
  claim if result is none { identical(account, old account) }
  claim keeps_peak_and_holds(old account, account)

  if not account.is_sole(record) or not name.has_reach(:own) { return none }
  if value == record or not can_retain(account, value) { return none }
  at = record.address()
  header = account.heap.header(at)
  if not header.is_small(record_kind) or header.used() + 16 > header.room() { return none }
  name_header = account.heap.header(name.address())
  if not name_header.is_string() or name_header.is_count_full() { return none }

  size = header.used() >> 3
  index = try account.heap.place_for(at, size, account.heap.prefix(name.address()), :own)
  line = account.ledger.enlarge(line_of(header), site, list_price(size), field_price) catch _ {
    return none
  }

  account.heap.set_header(at, header.grown(u32(line), 16))
  account.heap.insert_small_field(at, size, index, name, value)
  retain(edit account, name)
  retain(edit account, value)
  nil
}

inline fn line_of(header: Header) -> LineId { LineId(header.note()) }
