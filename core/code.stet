// A script's instructions, as the builder makes them.

// A slot's position in its frame.
pub type Local = u32

pub type Operator = add | subtract | multiply | divide | remainder

// Each of these is described at the builder's method of the same name. The slot that an instruction
// writes comes first. Until a script is linked, a jump holds a label's number, and a call holds the
// position of a name in its function's list of callees.
pub type Instruction =
  | int(Local, Int)
  | bool(Local, Bool)
  | clear(Local)
  | assign(Local, Local)
  | arithmetic(Local, Operator, Local, Local)
  | equal(Local, Local, Local)
  | less(Local, Local, Local)
  | string(Local, Text)
  | to_string(Local, Local)
  | list(Local, List<Local>)
  | append(Local, Local)
  | extend(Local, Local)
  | repeat(Local, Local, Local)
  | slice(Local, Local, Local, Local)
  | size(Local, Local)
  | item(Local, Local, Local)
  | record(Local)
  | set_field(Local, Local, Local)
  | field(Local, Local, Local)
  | field_names(Local, Local)
  | load_shared(Local, Text)
  | load_part(Local, Text, List<Local>)
  | shared_size(Local, Text, List<Local>)
  | load_slice(Local, Text, List<Local>, Local, Local)
  | jump(u32)
  | branch(Local, Bool, u32)  // Jumps if the slot holds that Bool.
  | call(Local, u32, List<Local>)
  | give_back(Local?)

// A report repeats the name in each of its parts, and nobody is billed for that.
pub const max_name_bytes = 255
pub type RoutineName = Text where it.size <= max_name_bytes

pub data Routine { name: RoutineName, entry: u32, parameter_count: u32, slot_count: u32 }

// The routines are in the order of their instructions, and the script starts in the first.
pub data Code { instructions: List<Instruction>, routines: List<Routine> }

// An instruction of a script. `index` counts from 0 in its function, and `operation` is the name of
// the builder's method that made it. The first frame and the arguments are blamed on the operation
// "start", which has no index.
pub data Location { function: Text, index: Int?, operation: Text }

Location is Shown {
  fn text(self) -> Text {
    if @index is some(index) {
      "{@function}[{index}] {@operation}"
    } else {
      "{@function} {@operation}"
    }
  }
}
