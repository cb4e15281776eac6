// A linked script, in the form that the interpreter runs. Each instruction is one Op of 16 bytes.

import ./code { Code, Instruction, Local, Location, Routine }
import ./ledger { Site }
import ./word { Value, nil }

// The instructions that follow a path into a shared value. The operands of each are a position in
// the program's `shared_names`, then the slots of its bounds, and then those of its path.
pub table Reading | bound_count: Int {
  load_part       | 0
  shared_size     | 0
  load_slice      | 2
}

// An Op's operands are in the order of its Instruction's. An Int that isn't a number is a position
// in the program's `strings` or `operands`.
pub type Op =
  | constant(Local, Value)
  | large_int(Local, Int)
  | assign(Local, Local)
  | add(Local, Local, Local)
  | subtract(Local, Local, Local)
  | multiply(Local, Local, Local)
  | divide(Local, Local, Local)
  | remainder(Local, Local, Local)
  | equal(Local, Local, Local)
  | less(Local, Local, Local)
  | short_string(u8, Local, u64)  // Its size comes first, and its bytes are in the word.
  | string(Local, Int)
  | to_string(Local, Local)
  | list(Local, Int)
  | append(Local, Local)
  | extend(Local, Local)
  | repeat(Local, Local, Local)
  | slice(Local, Int)
  | size(Local, Local)
  | item(Local, Local, Local)
  | record(Local)
  | set_field(Local, Local, Local)
  | field(Local, Local, Local)
  | field_names(Local, Local)
  | load_shared(Local, Int)
  | read_shared(Reading, Local, Int)
  | jump(Site)
  | jump_if(Local, Site)
  | jump_unless(Local, Site)
  | call(Local, Int)  // Its first operand is the routine's number.
  | give_back(Local)
  | give_back_nil

// The script starts in the first routine.
pub type Program {
  pub readonly ops: List<Op> = [],
  pub readonly routines: List<Routine>,

  // Each name that a Reading uses is here once, whichever routines use it.
  pub readonly shared_names: List<Text> = [],

  // Each entry is a size, and then that many items.
  strings: List<u8> = [],
  operands: List<u32> = [],
}

pub fn Program.new(code: Code) -> Program {
  claim every name in result.shared_names { result.shared_names.count_of(name) == 1 }

  var program = Program { routines: code.routines }, names = Map<Text, u32>()
  program.ops.reserve_exact(code.instructions.size)
  for instruction in code.instructions {
    op = program.encode(instruction, edit names)
    program.ops.push(op)
  }

  program.shared_names = names.keys()
  program.strings.shrink_to_fit()
  program.operands.shrink_to_fit()
  program
}

fn Program.encode(edit self, instruction: Instruction, edit names: Map<Text, u32>) -> Op {
  match instruction {
    :int(to, number) => {
      if Value.of_small(number) is some(value) {
        :constant(to, value)
      } else {
        :large_int(to, number)
      }
    }
    :bool(to, truth) => :constant(to, Value.of_bool(truth))
    :clear(to) => :constant(to, nil)
    :assign(to, from) => :assign(to, from)
    :arithmetic(to, :add, a, b) => :add(to, a, b)
    :arithmetic(to, :subtract, a, b) => :subtract(to, a, b)
    :arithmetic(to, :multiply, a, b) => :multiply(to, a, b)
    :arithmetic(to, :divide, a, b) => :divide(to, a, b)
    :arithmetic(to, :remainder, a, b) => :remainder(to, a, b)
    :equal(to, a, b) => :equal(to, a, b)
    :less(to, a, b) => :less(to, a, b)
    :string(to, text) if text.size <= 8 => {
      :short_string(u8(text.size), to, text.bytes.load_le64_padded())
    }
    :string(to, text) => :string(to, @add_string(text))
    :to_string(to, number) => :to_string(to, number)
    :list(to, items) => :list(to, @add_operands(items))
    :append(list, item) => :append(list, item)
    :extend(target, more) => :extend(target, more)
    :repeat(to, from, count) => :repeat(to, from, count)
    :slice(to, from, start, end) => :slice(to, @add_operands([from, start, end]))
    :size(to, from) => :size(to, from)
    :item(to, list, index) => :item(to, list, index)
    :record(to) => :record(to)
    :set_field(record, name, value) => :set_field(record, name, value)
    :field(to, record, name) => :field(to, record, name)
    :field_names(to, record) => :field_names(to, record)
    :load_shared(to, name) => :load_shared(to, @add_string(name))
    :load_part(to, name, path) => :read_shared(:load_part, to, @add_reading(edit names, name, path))
    :shared_size(to, name, path) => {
      :read_shared(:shared_size, to, @add_reading(edit names, name, path))
    }
    :load_slice(to, name, path, start, end) => {
      :read_shared(:load_slice, to, @add_reading(edit names, name, [start, end][..] + path))
    }
    :jump(target) => :jump(target)
    :branch(condition, true, target) => :jump_if(condition, target)
    :branch(condition, false, target) => :jump_unless(condition, target)
    :call(to, callee, arguments) => :call(to, @add_operands([callee][..] + arguments))
    :give_back(some(from)) => :give_back(from)
    :give_back(none) => :give_back_nil
  }
}

fn Program.add_string(edit self, text: Str) -> Int {
  at = @strings.size
  @strings.put_le_i64(text.size)
  @strings.extend(text)
  at
}

fn Program.add_operands(edit self, operands: [u32]) -> Int {
  at = @operands.size
  @operands.push(u32(operands.size))
  @operands.extend(operands)
  at
}

fn Program.add_reading(edit self, edit names: Map<Text, u32>, name: Str, slots: [Local]) -> Int {
  number = names.get_or_insert(name, u32(names.size))
  @add_operands([number][..] + slots)
}

pub inline fn Program.string_at(self, at: Int) -> [u8] {
  @strings[at + 8..at + 8 + Int(@strings.load_le64(at))]
}

pub inline fn Program.operands_at(self, at: Int) -> [u32] {
  @operands[at + 1..at + 1 + @operands[at]]
}

// Every other site is the position of an instruction.
pub fn Program.start_site(self) -> Site { u32(@ops.size) }

pub inline fn Program.locate(self, site: Site) -> Location {
  if site == @start_site() {
    return Location { function: @routines[0].name, index: none, operation: "start" }
  }

  routine = @routine_at(site)
  operation = @ops[site].operation()
  Location { function: routine.name, index: Int(site - routine.entry), operation }
}

// Most of a script is usually its first routine.
inline fn Program.routine_at(self, site: Site) -> read Routine {
  if @routines.size == 1 or site < @routines[1].entry { return @routines[0] }
  @routines[@routines.partition_point(each => each.entry <= site) - 1]
}

inline fn Op.operation(self) -> Str {
  match self {
    :constant(_, value) => if value == nil {
      "clear"
    } else if value.is_small() {
      "int"
    } else {
      "bool"
    }
    :large_int(_, _) => "int"
    :assign(_, _) => "assign"
    :add(_, _, _) => "add"
    :subtract(_, _, _) => "subtract"
    :multiply(_, _, _) => "multiply"
    :divide(_, _, _) => "divide"
    :remainder(_, _, _) => "remainder"
    :equal(_, _, _) => "equal"
    :less(_, _, _) => "less"
    :short_string(_, _, _) | :string(_, _) => "string"
    :to_string(_, _) => "to_string"
    :list(_, _) => "list"
    :append(_, _) => "append"
    :extend(_, _) => "extend"
    :repeat(_, _, _) => "repeat"
    :slice(_, _) => "slice"
    :size(_, _) => "size"
    :item(_, _, _) => "item"
    :record(_) => "record"
    :set_field(_, _, _) => "set_field"
    :field(_, _, _) => "field"
    :field_names(_, _) => "field_names"
    :load_shared(_, _) => "load_shared"
    :read_shared(reading, _, _) => reading.name
    :jump(_) => "jump"
    :jump_if(_, _) => "jump_if"
    :jump_unless(_, _) => "jump_unless"
    :call(_, _) => "call"
    :give_back(_) | :give_back_nil => "give_back"
  }
}
