// Random programs, in a form that the model can read and that can also be built into a Script.

import metering { Data, Function, Script }
import random { Rng }
import ./common { pick }

pub type Kind =
  | int
  | bool
  | clear
  | assign
  | add
  | subtract
  | multiply
  | divide
  | remainder
  | less
  | equal
  | string
  | to_string
  | list
  | append
  | extend
  | repeat
  | slice
  | size
  | item
  | record
  | set_field
  | field
  | field_names
  | load_shared
  | load_part
  | shared_size
  | load_slice
  | jump
  | jump_if
  | jump_unless
  | call
  | give_back

// `to` is the slot that's written and `from` has the slots that are read. `number` is a constant, a
// jump's target or the function to call.
pub data Op { kind: Kind, to: Int = 0, from: List<Int> = [], number: Int = 0, text: Text = "" }

pub data Routine { parameter_count: Int, slot_count: Int, ops: List<Op> = [] }

// It starts in the first routine.
pub type Program = List<Routine>

// Each of a function's first slots mostly holds one type, or few programs would get far before a
// fault. Those from `spare` on hold anything.
pub const typed_slot_count = 9
const strings = [0, 1]
const lists = [2, 3]
const records = [4, 5]
const ints = [6, 7]
const spare = 8

// The machine clears a frame in groups of 16 slots, and in another way if it has over 32.
const slot_counts = [0, 1, 9, 9, 9, 10, 16, 17, 32, 33, 50]

// From 1 << 62 on, the machine keeps a number in a cell.
const odd_numbers = [-1, -3, 1 << 31, (1 << 62) - 1, 1 << 62, -(1 << 62), Int.min_value()]

pub const shared_names: List<Text> = ["a", "b"]

pub fn random_arguments(edit rng: Rng) -> List<Data> {
  [
    :string("a"),
    :string("bc"),
    :list([:int(1)]),
    random_list(edit rng, 2),
    :record(Map()),
    :record(Map.of_pairs([("z", :nil), ("a", random_list(edit rng, 1))])),
    :int(0),
    :int(2),
    :nil,
  ]
}

pub fn random_list(edit rng: Rng, depth: Int) -> Data {
  :list(List<Data>.filled_by(1 + rng.below(3), _ => {
    if depth > 0 and rng.below(2) == 0 { random_list(edit rng, depth - 1) } else { :string("tag") }
  }))
}

// A list that has something of each type for a path to lead to.
pub fn random_shared(edit rng: Rng) -> Data {
  :list(items) = random_list(edit rng, 2) else panic("it's a list")
  fields = Map<Text, Data>.of_pairs([
    ("z", :string("café")),
    ("a", random_list(edit rng, 1)),
    ("", pick(edit rng, [Data.nil, :bool(true), :int(1), :int(1 << 62)])),
  ])

  var all = items
  all.insert(rng.below(2), :record(fields))
  :list(all)
}

// A path and the data to put there. Most paths suit a value from `random_shared`.
pub fn random_change(edit rng: Rng) -> (List<Data>, Data) {
  (index, other) = (Data.int(rng.below(2)), Data.int(rng.below(3)))
  name = Data.string(pick(edit rng, ["", "a", "m", "z"]))
  path: List<Data> = match rng.below(12) {
    0 => return ([], random_shared(edit rng))
    1..=3 => [other]
    4 | 5 => [index, other]
    6..=9 => [index, name]
    10 => [index, :string("a"), other]
    else => List.filled_by(1 + rng.below(3), _ => pick(edit rng, [index, name, :int(-1), :nil]))
  }

  choices = random_arguments(edit rng) + [Data.int(1 << 62)]
  (path, pick(edit rng, choices))
}

pub fn random_program(edit rng: Rng) -> Program {
  var program = List.filled_by(1 + rng.below(4), number => {
    slot_count = max(pick(edit rng, slot_counts), if number == 0 { typed_slot_count } else { 0 })
    most = min(slot_count, typed_slot_count)
    is_full = number == 0 or rng.below(2) == 0
    Routine { parameter_count: if is_full { most } else { rng.below(most + 1) }, slot_count }
  })

  for number in 0..program.size { program[number].ops = random_body(edit rng, program, number) }
  program
}

fn random_body(edit rng: Rng, program: Program, number: Int) -> List<Op> {
  Routine { parameter_count, slot_count, .. } = program[number]
  if slot_count == 0 { return [] }
  if slot_count == 1 {
    return [Op { kind: :list, from: [0] }, Op { kind: :give_back, from: [0] }]
  }

  var ops = List<Op>()
  for to in parameter_count..spare {
    ops.push(Op { kind: [Kind.string, :list, :record, :int][to / 2], to })
  }

  size = ops.size + 1 + rng.below(24)
  while ops.size < size { ops.append(random_ops(edit rng, program, slot_count, size)) }
  if rng.below(8) > 0 {
    ops.push(Op { kind: :give_back, from: [pick(edit rng, lists)] })
  }

  ops
}

// Returns one instruction, or one and those that make its operands.
fn random_ops(edit rng: Rng, program: Program, slot_count: Int, function_size: Int) -> List<Op> {
  (string, list) = (pick(edit rng, strings), pick(edit rng, lists))
  (record, int) = (pick(edit rng, records), pick(edit rng, ints))
  (anything, other) = (rng.below(typed_slot_count), rng.below(slot_count))
  loose = spare + rng.below(slot_count - spare)
  sequences = pick(edit rng, [strings, lists])
  (first, second) = (pick(edit rng, sequences), pick(edit rng, sequences))
  kind = pick(edit rng, Kind.all)
  var op = match kind {
    :int => Op { kind, to: int, number: rng.below(4) }
    :bool => Op { kind, to: loose, number: rng.below(2) }
    :clear => Op { kind, to: loose }
    :assign if rng.below(2) == 0 => Op { kind, to: loose, from: [anything] }
    :assign => Op { kind, to: first, from: [second] }
    :add | :subtract | :multiply | :divide | :remainder => {
      if rng.below(2) == 0 { return [Op { kind, to: int, from: copy ints }] }
      odd = Op { kind: :int, to: loose, number: pick(edit rng, odd_numbers) }
      from: List<Int> = pick(edit rng, [[loose, int], [int, loose], [loose, loose]])
      return [odd, Op { kind, to: pick(edit rng, [spare, loose, loose, int]), from }]
    }
    :less => Op { kind, to: spare, from: [string, pick(edit rng, strings)] }
    :equal => Op { kind, to: spare, from: [string, anything] }
    :string => Op { kind, to: string, text: pick(edit rng, ["", "a", "z", "café"]) }
    :to_string => Op { kind, to: string, from: [int] }
    :list => Op { kind, to: list, from: [anything, other] }
    :append => Op { kind, to: list, from: [list, anything] }
    :extend => Op { kind, to: first, from: [first, second] }
    :repeat => Op { kind, to: first, from: [second, ints[1]] }
    :slice => Op { kind, to: first, from: [second, ints[0], int] }
    :size => Op { kind, to: ints[1], from: [pick(edit rng, [first, record])] }
    :item => Op { kind, to: loose, from: [list, ints[0]] }
    :record => Op { kind, to: record }
    :set_field => Op { kind, to: record, from: [record, string, anything] }
    :field => Op { kind, to: loose, from: [record, string] }
    :field_names => Op { kind, to: list, from: [record] }
    :load_shared => Op {
      kind,
      to: pick(edit rng, [list, loose]),
      text: pick(edit rng, shared_names),
    }
    :load_part => return random_reading(edit rng, Op { kind, to: loose })
    :shared_size => return random_reading(edit rng, Op { kind, to: ints[1] })
    :load_slice => {
      to = pick(edit rng, [list, loose])
      return random_reading(edit rng, Op { kind, to, from: [ints[0], int] })
    }
    :jump => Op { kind, number: max(rng.below(function_size + 1), rng.below(function_size + 1)) }
    :jump_if | :jump_unless => {
      jump = Op { kind, from: [loose], number: rng.below(function_size + 1) }
      if rng.below(3) == 0 {
        return [Op { kind: :bool, to: loose, number: rng.below(2) }, jump]
      }

      return [Op { kind: :less, to: loose, from: [int, ints[1]] }, jump]
    }
    :call => {
      number = rng.below(program.size)

      // The list that's handed over is sometimes passed twice.
      is_twice = rng.below(4) == 0
      from = List.filled_by(program[number].parameter_count, slot => {
        if is_twice and lists.has(slot) { list } else { slot }
      })

      Op { kind, to: if program[number].slot_count == 0 { loose } else { list }, from, number }
    }
    :give_back => Op { kind, from: [list] }
  }

  if not op.from.is_empty() and rng.below(50) == 0 { op.from[op.from.size - 1] = anything }
  [op]
}

// Gives an instruction a name, and a path before its other operands. Most paths suit a value from
// `random_shared`.
fn random_reading(edit rng: Rng, op: Op) -> List<Op> {
  (string, int) = (pick(edit rng, strings), pick(edit rng, ints))
  path: List<Int> = match rng.below(12) {
    0..=2 => []
    3..=6 => [int]
    7 => [int, ints[0]]
    8 | 9 => [ints[0], string]
    10 => [ints[0], string, ints[0]]
    else => List.filled_by(1 + rng.below(3), _ => rng.below(typed_slot_count))
  }

  reading = Op { ..op, from: path + op.from, text: pick(edit rng, shared_names) }
  match rng.below(3) {
    0 => [Op { kind: :int, to: int, number: rng.below(2) }, reading]
    1 => [Op { kind: :string, to: string, text: pick(edit rng, ["", "a", "z"]) }, reading]
    else => [reading]
  }
}

pub fn function_name(number: Int) -> Text { "f{number}" }

pub fn build(program: Program) -> Script {
  all = functions(program)
  Script.link(all[0], all[1..])
}

pub fn functions(program: Program) -> List<Function> {
  List.filled_by(program.size, number => build_function(number, program[number]))
}

fn build_function(number: Int, routine: Routine) -> Function {
  Routine { parameter_count, slot_count, ops } = routine
  var f = Function(function_name(number), u32(parameter_count))
  slots =
    List.filled_by(slot_count, i => if i < parameter_count { f.parameter(i) } else { f.slot() })
  labels = List.filled_by(ops.size + 1, _ => f.label())
  for index, op in ops {
    f.place(labels[index])
    to = slots[op.to]
    from = op.from.map(slot => slots[slot])
    match op.kind {
      :int => f.int(op.number, into: to)
      :bool => f.bool(op.number == 1, into: to)
      :clear => f.clear(to)
      :assign => f.assign(from[0], into: to)
      :add => f.add(from[0], from[1], into: to)
      :subtract => f.subtract(from[0], from[1], into: to)
      :multiply => f.multiply(from[0], from[1], into: to)
      :divide => f.divide(from[0], from[1], into: to)
      :remainder => f.remainder(from[0], from[1], into: to)
      :less => f.less(from[0], from[1], into: to)
      :equal => f.equal(from[0], from[1], into: to)
      :string => f.string(op.text, into: to)
      :to_string => f.to_string(from[0], into: to)
      :list => f.list(from, into: to)
      :append => f.append(to, from[1])
      :extend => f.extend(to, from[1])
      :repeat => f.repeat(from[0], from[1], into: to)
      :slice => f.slice(from[0], from[1], from[2], into: to)
      :size => f.size(from[0], into: to)
      :item => f.item(from[0], from[1], into: to)
      :record => f.record(into: to)
      :set_field => f.set_field(to, from[1], from[2])
      :field => f.field(from[0], from[1], into: to)
      :field_names => f.field_names(from[0], into: to)
      :load_shared => f.load_shared(op.text, into: to)
      :load_part => f.load_part(op.text, from, into: to)
      :shared_size => f.shared_size(op.text, from, into: to)
      :load_slice => {
        steps = from.size - 2
        f.load_slice(op.text, from[..steps], from[steps], from[steps + 1], into: to)
      }
      :jump => f.jump(labels[op.number])
      :jump_if => f.jump_if(from[0], labels[op.number])
      :jump_unless => f.jump_unless(from[0], labels[op.number])
      :call => f.call(function_name(op.number), from, into: to)
      :give_back => f.give_back(from[0])
    }
  }

  f.place(labels[ops.size])
  f
}

test "a random program keeps to its quota, and leaves nothing on the bill" (seed: u32) {
  run_within_quota(seed)
}

test "so does one whose first frame and arguments cost over 4,000 bytes" (seed: u32) {
  run_within_quota(seed, spare_argument: :string("x".repeat(4000)))
}

fn run_within_quota(seed: u32, spare_argument: Data = :nil) {
  var rng = random.new(seed), machine = metering.Machine.new()
  for name in shared_names { machine.publish(name, random_shared(edit rng)) }
  program = random_program(edit rng)
  var arguments = random_arguments(edit rng)
  arguments[spare] = spare_argument
  quota = max(4000, 32 + 16 * program[0].slot_count + arguments.sum(data => data.price()))
  ann = machine.add_seller(quota)
  machine.start(ann, build(program), arguments)
  if machine.run(ann, 1000) is :paused | :over_quota(_, _) { machine.cancel(ann) }
  expect machine.bill(ann) == 0 and machine.peak(ann) is some(peak) and peak.bytes <= quota
}
