// A linked script, in the form that the interpreter runs.

import ./ledger { Site }

// A slot's position in its frame.
pub type Local = u32

pub type Operator = add | subtract | multiply | divide | remainder

// Each of these is described at the builder's method of the same name. The slot that an instruction
// writes comes first. Until a script is linked, a jump holds a label's number, and a call holds the
// position of a name in its function's list of callees.
pub type Instruction =
  | int(Local, Int)
  | bool(Local, Bool)
  | clear(Local)
  | assign(Local, Local)
  | arithmetic(Local, Operator, Local, Local)
  | equal(Local, Local, Local)
  | less(Local, Local, Local)
  | string(Local, Text)
  | to_string(Local, Local)
  | list(Local, List<Local>)
  | append(Local, Local)
  | extend(Local, Local)
  | repeat(Local, Local, Local)
  | slice(Local, Local, Local, Local)
  | size(Local, Local)
  | item(Local, Local, Local)
  | record(Local)
  | set_field(Local, Local, Local)
  | field(Local, Local, Local)
  | field_names(Local, Local)
  | load_shared(Local, Text)
  | jump(u32)
  | branch(Local, Bool, u32)  // Jumps if the slot holds that Bool.
  | call(Local, u32, List<Local>)
  | give_back(Local?)

pub data Routine { name: Text, entry: u32, parameter_count: u32, slot_count: u32 }

// The routines are in the order of their instructions, and the script starts in the first.
pub data Code { instructions: List<Instruction>, routines: List<Routine> }

// An instruction of a script. `index` counts from 0 in its function, and `operation` is the name of
// the builder's method that made it. The first frame and the arguments are blamed on the operation
// "start", which has no index.
pub data Location { function: Text, index: Int?, operation: Text }

Location is Shown {
  fn text(self) -> Text {
    if @index is some(index) {
      "{@function}[{index}] {@operation}"
    } else {
      "{@function} {@operation}"
    }
  }
}

// Every other site is the position of an instruction.
pub fn Code.start_site(self) -> Site { u32(@instructions.size) }

pub fn Code.locate(self, site: Site) -> Location {
  if site == @start_site() {
    return Location { function: @routines[0].name, index: none, operation: "start" }
  }

  routine = @routines[@routines.partition_point(each => each.entry <= site) - 1]
  operation = @instructions[site].operation()
  Location { function: routine.name, index: Int(site - routine.entry), operation }
}

fn Instruction.operation(self) -> Str {
  match self {
    :int(_, _) => "int"
    :bool(_, _) => "bool"
    :clear(_) => "clear"
    :assign(_, _) => "assign"
    :arithmetic(_, operator, _, _) => operator.name
    :equal(_, _, _) => "equal"
    :less(_, _, _) => "less"
    :string(_, _) => "string"
    :to_string(_, _) => "to_string"
    :list(_, _) => "list"
    :append(_, _) => "append"
    :extend(_, _) => "extend"
    :repeat(_, _, _) => "repeat"
    :slice(_, _, _, _) => "slice"
    :size(_, _) => "size"
    :item(_, _, _) => "item"
    :record(_) => "record"
    :set_field(_, _, _) => "set_field"
    :field(_, _, _) => "field"
    :field_names(_, _) => "field_names"
    :load_shared(_, _) => "load_shared"
    :jump(_) => "jump"
    :branch(_, truth, _) => if truth { "jump_if" } else { "jump_unless" }
    :call(_, _, _) => "call"
    :give_back(_) => "give_back"
  }
}
