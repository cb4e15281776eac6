// Random programs, in a form that the model can read and that can also be built into a Script.

import metering { Data, Function, Script }
import random { Rng }

pub type Kind =
  | int
  | clear
  | assign
  | add
  | less
  | equal
  | string
  | to_string
  | list
  | append
  | extend
  | repeat
  | slice
  | size
  | item
  | record
  | set_field
  | field
  | field_names
  | load_shared
  | jump_if
  | call
  | give_back

// `to` is the slot that's written and `from` has the slots that are read. `number` is a constant, a
// jump's target or the function to call.
pub data Op { kind: Kind, to: Int = 0, from: List<Int> = [], number: Int = 0, text: Text = "" }

pub type Program = List<List<Op>>

// Every function takes all its slots as parameters. Each slot mostly holds one type, or few
// programs would get far before a fault.
pub const slot_count = 9
const strings = [0, 1]
const lists = [2, 3]
const records = [4, 5]
const ints = [6, 7]
const spare = 8

pub const shared_names: List<Text> = ["a", "b"]

pub fn random_arguments(edit rng: Rng) -> List<Data> {
  [
    :string("a"),
    :string("bc"),
    :list([:int(1)]),
    random_list(edit rng, 2),
    :record(Map()),
    :record(Map.of_pairs([("z", :nil), ("a", random_list(edit rng, 1))])),
    :int(0),
    :int(2),
    :nil,
  ]
}

pub fn random_list(edit rng: Rng, depth: Int) -> Data {
  :list(List<Data>.filled_by(1 + rng.below(3), _ => {
    if depth > 0 and rng.below(2) == 0 { random_list(edit rng, depth - 1) } else { :string("tag") }
  }))
}

pub fn random_program(edit rng: Rng) -> Program {
  List.filled_by(2, _ => {
    size = 1 + rng.below(24)
    var ops = List<Op>()
    while ops.size < size { ops.append(random_ops(edit rng, size)) }
    if rng.below(8) > 0 {
      ops.push(Op { kind: :give_back, from: [pick(edit rng, lists)] })
    }

    ops
  })
}

fn pick<T: Copy>(edit rng: Rng, choices: [T]) -> T { choices[rng.below(choices.size)] }

// Returns one instruction, or a test and the jump that reads it.
fn random_ops(edit rng: Rng, function_size: Int) -> List<Op> {
  (string, list) = (pick(edit rng, strings), pick(edit rng, lists))
  (record, int) = (pick(edit rng, records), pick(edit rng, ints))
  (anything, other) = (rng.below(slot_count), rng.below(slot_count))
  sequences = pick(edit rng, [strings, lists])
  (first, second) = (pick(edit rng, sequences), pick(edit rng, sequences))
  kind = pick(edit rng, Kind.all)
  var op = match kind {
    :int => Op { kind, to: int, number: rng.below(4) }
    :clear => Op { kind, to: spare }
    :assign => Op { kind, to: first, from: [second] }
    :add => Op { kind, to: int, from: copy ints }
    :less => Op { kind, to: spare, from: [string, pick(edit rng, strings)] }
    :equal => Op { kind, to: spare, from: [string, anything] }
    :string => Op { kind, to: string, text: pick(edit rng, ["", "a", "z", "café"]) }
    :to_string => Op { kind, to: string, from: [int] }
    :list => Op { kind, to: list, from: [anything, other] }
    :append => Op { kind, to: list, from: [list, anything] }
    :extend => Op { kind, to: first, from: [first, second] }
    :repeat => Op { kind, to: first, from: [second, ints[1]] }
    :slice => Op { kind, to: first, from: [second, ints[0], int] }
    :size => Op { kind, to: ints[1], from: [pick(edit rng, [first, record])] }
    :item => Op { kind, to: spare, from: [list, ints[0]] }
    :record => Op { kind, to: record }
    :set_field => Op { kind, to: record, from: [record, string, anything] }
    :field => Op { kind, to: spare, from: [record, string] }
    :field_names => Op { kind, to: list, from: [record] }
    :load_shared => Op {
      kind,
      to: pick(edit rng, [list, spare]),
      text: pick(edit rng, shared_names),
    }
    :jump_if => {
      jump = Op { kind, from: [spare], number: rng.below(function_size + 1) }
      return [Op { kind: :less, to: spare, from: [int, ints[1]] }, jump]
    }
    :call => Op { kind, to: list, from: List.filled_by(slot_count, slot => slot), number: 1 }
    :give_back => Op { kind, from: [list] }
  }

  if not op.from.is_empty() and rng.below(50) == 0 { op.from[op.from.size - 1] = anything }
  [op]
}

pub fn function_name(number: Int) -> Text { "f{number}" }

pub fn build(program: Program) -> Script {
  Script.link(build_function(0, program[0]), [build_function(1, program[1])])
}

pub fn functions(program: Program) -> List<Function> {
  List.filled_by(program.size, number => build_function(number, program[number]))
}

fn build_function(number: Int, ops: [Op]) -> Function {
  var f = Function(function_name(number), slot_count)
  labels = List.filled_by(ops.size + 1, _ => f.label())
  for index, op in ops {
    f.place(labels[index])
    to = f.parameter(op.to)
    from = op.from.map(slot => f.parameter(slot))
    match op.kind {
      :int => f.int(op.number, into: to)
      :clear => f.clear(to)
      :assign => f.assign(from[0], into: to)
      :add => f.add(from[0], from[1], into: to)
      :less => f.less(from[0], from[1], into: to)
      :equal => f.equal(from[0], from[1], into: to)
      :string => f.string(op.text, into: to)
      :to_string => f.to_string(from[0], into: to)
      :list => f.list(from, into: to)
      :append => f.append(to, from[1])
      :extend => f.extend(to, from[1])
      :repeat => f.repeat(from[0], from[1], into: to)
      :slice => f.slice(from[0], from[1], from[2], into: to)
      :size => f.size(from[0], into: to)
      :item => f.item(from[0], from[1], into: to)
      :record => f.record(into: to)
      :set_field => f.set_field(to, from[1], from[2])
      :field => f.field(from[0], from[1], into: to)
      :field_names => f.field_names(from[0], into: to)
      :load_shared => f.load_shared(op.text, into: to)
      :jump_if => f.jump_if(from[0], labels[op.number])
      :call => f.call(function_name(op.number), from, into: to)
      :give_back => f.give_back(from[0])
    }
  }

  f.place(labels[ops.size])
  f
}

test "a random program keeps to its quota, and leaves nothing on the bill" (seed: u32) {
  var rng = random.new(seed), machine = metering.Machine.new()
  for name in shared_names { machine.publish(name, random_list(edit rng, 2)) }
  ann = machine.add_seller(4000)
  machine.start(ann, build(random_program(edit rng)), random_arguments(edit rng))
  if machine.run(ann, 1000) is :paused | :over_quota(_, _) { machine.cancel(ann) }
  expect machine.bill(ann) == 0 and machine.peak(ann) is some(peak) and peak.bytes <= 4000
}
