// A linked script, in the form that the interpreter runs.

import ./values { Value }

// A slot's position in its frame.
pub type Local = u32

pub type Operator = add | subtract | multiply | divide | remainder

// Each of these is described at the builder's method of the same name. The slot that an instruction
// writes comes first. Until a script is linked, a jump holds a label's number, and a call holds the
// position of a name in its function's list of callees.
pub type Instruction =
  | constant(Local, Value)
  | assign(Local, Local)
  | arithmetic(Local, Operator, Local, Local)
  | equal(Local, Local, Local)
  | less(Local, Local, Local)
  | jump(u32)
  | branch(Local, Bool, u32)  // Jumps if the slot holds that Bool.
  | call(Local, u32, List<Local>)
  | give_back(Local?)

pub data Routine { name: Text, entry: u32, parameter_count: u32, slot_count: u32 }

// The routines are in the order of their instructions, and the script starts in the first.
pub data Code { instructions: List<Instruction>, routines: List<Routine> }
