// Builds a script's functions, one call for each instruction, and links them into a Script.

import ./code { Code, Instruction, Local, Operator, Routine, max_name_bytes }
import ./program { Program }
import ./stamp { Stamp, Step }

// A variable of one function, which holds nil until it's written. A slot or a label has its
// function's stamp from just after the call that made it, which catches its use in another
// function.
pub type Slot { stamp: Stamp, local: Local }

// A place in one function that it can jump to.
pub type Label { stamp: Stamp, number: u32 }

// A function that's being built. A method that computes a value returns a new slot that holds it,
// unless you name a slot to write with `into`.
pub type Function {
  name: Text,
  parameter_count: u32,
  slot_count: u32,
  instructions: List<Instruction> = [],
  label_positions: List<u32?> = [],
  callees: List<Text> = [],

  // Every call that changes the function has to `note` its step, which updates `stamp`.
  stamp: Stamp,
  parameter_stamp: Stamp,
  other_slot_stamps: List<Stamp> = [],
  label_stamps: List<Stamp> = [],
}

// A script that any number of sellers can run. Its copies share their code.
pub type Script { internal program: Frozen<Program> }

// Each case holds the name of a function.
pub type LinkError =
  | duplicate_function(Text)
  | unknown_function(Text)
  | wrong_argument_count(Text)
  | unplaced_label(Text)
  | name_too_long(Text)

LinkError is Shown {
  fn text(self) -> Text {
    match self {
      :duplicate_function(name) => "two functions are named {name}"
      :unknown_function(name) => "there's no function named {name}"
      :wrong_argument_count(name) => "{name} is called with the wrong number of arguments"
      :unplaced_label(name) => "{name} jumps to a label that was never placed"
      :name_too_long(_) => "a function's name is longer than {max_name_bytes} bytes"
    }
  }
}

pub fn Function.new(name: Str, parameter_count: u32 = 0) -> Function {
  first = Stamp(name, parameter_count)
  Function {
    name,
    parameter_count,
    slot_count: parameter_count,
    stamp: first,
    parameter_stamp: first,
  }
}

pub fn Function.parameter(self, index: Int) -> Slot {
  require 0 <= index < @parameter_count

  Slot { stamp: @parameter_stamp, local: u32(index) }
}

// Adds a slot to the function's frame, with no instruction.
pub fn Function.slot(edit self) -> Slot {
  @note(:slot)
  @add_slot()
}

pub fn Function.int(edit self, number: Int, into: Slot? = none) -> ignorable Slot {
  @compute(into, to => :int(to, number))
}

pub fn Function.bool(edit self, truth: Bool, into: Slot? = none) -> ignorable Slot {
  @compute(into, to => :bool(to, truth))
}

// Sets a slot to nil. A slot keeps its value on the bill until it's written or its function
// returns.
pub fn Function.clear(edit self, slot: Slot) { @emit(:clear(@local(slot))) }

// Makes another reference to a value, without copying it.
pub fn Function.assign(edit self, from: Slot, into: Slot? = none) -> ignorable Slot {
  source = @local(from)
  @compute(into, to => :assign(to, source))
}

pub fn Function.add(edit self, a: Slot, b: Slot, into: Slot? = none) -> ignorable Slot {
  @arithmetic(:add, a, b, into)
}

pub fn Function.subtract(edit self, a: Slot, b: Slot, into: Slot? = none) -> ignorable Slot {
  @arithmetic(:subtract, a, b, into)
}

pub fn Function.multiply(edit self, a: Slot, b: Slot, into: Slot? = none) -> ignorable Slot {
  @arithmetic(:multiply, a, b, into)
}

// Rounds toward zero.
pub fn Function.divide(edit self, a: Slot, b: Slot, into: Slot? = none) -> ignorable Slot {
  @arithmetic(:divide, a, b, into)
}

// The result has the sign of a.
pub fn Function.remainder(edit self, a: Slot, b: Slot, into: Slot? = none) -> ignorable Slot {
  @arithmetic(:remainder, a, b, into)
}

// Values of different types are unequal. Comparing two lists or two records is a fault, since one
// that repeats its parts can be small on the bill and still take years to walk.
pub fn Function.equal(edit self, a: Slot, b: Slot, into: Slot? = none) -> ignorable Slot {
  (left, right) = (@local(a), @local(b))
  @compute(into, to => :equal(to, left, right))
}

// Compares two numbers, or two strings by their bytes.
pub fn Function.less(edit self, a: Slot, b: Slot, into: Slot? = none) -> ignorable Slot {
  (left, right) = (@local(a), @local(b))
  @compute(into, to => :less(to, left, right))
}

// Makes a new string each time that it runs.
pub fn Function.string(edit self, text: Str, into: Slot? = none) -> ignorable Slot {
  @compute(into, to => :string(to, text))
}

// Writes a number in decimal.
pub fn Function.to_string(edit self, number: Slot, into: Slot? = none) -> ignorable Slot {
  source = @local(number)
  @compute(into, to => :to_string(to, source))
}

pub fn Function.list(edit self, items: [Slot] = [], into: Slot? = none) -> ignorable Slot {
  locals = items.map(slot => @local(slot))
  @compute(into, to => :list(to, locals))
}

// Gives the slot `list` a list with one more item. Any other reference keeps the old list.
pub fn Function.append(edit self, list: Slot, item: Slot) {
  @emit(:append(@local(list), @local(item)))
}

// Joins two strings or two lists, and puts the result in `target`.
pub fn Function.extend(edit self, target: Slot, more: Slot) {
  @emit(:extend(@local(target), @local(more)))
}

// Repeats a string's text or a list's items.
pub fn Function.repeat(edit self, value: Slot, count: Slot, into: Slot? = none) -> ignorable Slot {
  (source, times) = (@local(value), @local(count))
  @compute(into, to => :repeat(to, source, times))
}

// Copies a string's bytes or a list's items, from `start` up to but not including `end`.
pub fn Function.slice(
  edit self,
  value: Slot,
  start: Slot,
  end: Slot,
  into: Slot? = none,
) -> ignorable Slot {
  (source, low, high) = (@local(value), @local(start), @local(end))
  @compute(into, to => :slice(to, source, low, high))
}

// Counts a string's bytes, a list's items or a record's fields.
pub fn Function.size(edit self, value: Slot, into: Slot? = none) -> ignorable Slot {
  source = @local(value)
  @compute(into, to => :size(to, source))
}

// The first item's index is 0.
pub fn Function.item(edit self, list: Slot, index: Slot, into: Slot? = none) -> ignorable Slot {
  (source, position) = (@local(list), @local(index))
  @compute(into, to => :item(to, source, position))
}

// Makes a record with no fields.
pub fn Function.record(edit self, into: Slot? = none) -> ignorable Slot {
  @compute(into, to => :record(to))
}

// Gives the slot `record` a record with that field added or replaced. The name is a string.
pub fn Function.set_field(edit self, record: Slot, name: Slot, value: Slot) {
  @emit(:set_field(@local(record), @local(name), @local(value)))
}

// A field that's missing reads as nil.
pub fn Function.field(edit self, record: Slot, name: Slot, into: Slot? = none) -> ignorable Slot {
  (source, key) = (@local(record), @local(name))
  @compute(into, to => :field(to, source, key))
}

// Lists a record's names, in the order of their bytes.
pub fn Function.field_names(edit self, record: Slot, into: Slot? = none) -> ignorable Slot {
  source = @local(record)
  @compute(into, to => :field_names(to, source))
}

// Refers to the value that's published under a name when this runs, without copying it. The seller
// pays for every part of it that the script didn't already reach.
pub fn Function.load_shared(edit self, name: Str, into: Slot? = none) -> ignorable Slot {
  @compute(into, to => :load_shared(to, name))
}

// Refers to the part of a published value that a path leads to, without copying it. The seller pays
// for what that part reaches and the script didn't, and for nothing on the way to it.
//
// Each slot of the path is a step. A number picks a list's item, and a string picks a record's
// field, or nil if it's missing.
//
// This and the next two tie the script to the name's edition, and fault with `republished` if it's
// tied to another.
pub fn Function.load_part(
  edit self,
  name: Str,
  path: [Slot],
  into: Slot? = none,
) -> ignorable Slot {
  steps = path.map(slot => @local(slot))
  @compute(into, to => :load_part(to, name, steps))
}

// Gives the `size` of the part that `load_part` would, and bills nothing.
pub fn Function.shared_size(
  edit self,
  name: Str,
  path: [Slot],
  into: Slot? = none,
) -> ignorable Slot {
  steps = path.map(slot => @local(slot))
  @compute(into, to => :shared_size(to, name, steps))
}

// Makes a `slice` of the part that `load_part` would give, or of its `field_names` if it's a
// record. The seller pays for the new string or list and for what its items newly reach, and not
// the rest.
pub fn Function.load_slice(
  edit self,
  name: Str,
  path: [Slot],
  start: Slot,
  end: Slot,
  into: Slot? = none,
) -> ignorable Slot {
  (steps, low, high) = (path.map(slot => @local(slot)), @local(start), @local(end))
  @compute(into, to => :load_slice(to, name, steps, low, high))
}

// Makes a label for a jump forward. Call `place` when you get there.
pub fn Function.label(edit self) -> Label {
  @note(:label)
  @add_label(none)
}

// Puts a label at the next instruction.
pub fn Function.place(edit self, label: Label) {
  edit position = @label_positions[@number_of(label)]
  if position is not none { panic("a label can only be placed once") }
  position = u32(@instructions.size)
  @note(:place(label.number))
}

// Makes a label at the next instruction, for a jump back to it.
pub fn Function.here(edit self) -> Label {
  @note(:here)
  @add_label(u32(@instructions.size))
}

pub fn Function.jump(edit self, label: Label) { @emit(:jump(@number_of(label))) }

pub fn Function.jump_if(edit self, condition: Slot, label: Label) {
  @emit(:branch(@local(condition), true, @number_of(label)))
}

pub fn Function.jump_unless(edit self, condition: Slot, label: Label) {
  @emit(:branch(@local(condition), false, @number_of(label)))
}

// Calls a function of the same script, whose frame is billed until it returns. If `into` is one of
// the arguments, the call hands its value over, so the function can grow it without a copy.
pub fn Function.call(
  edit self,
  name: Str,
  arguments: [Slot],
  into: Slot? = none,
) -> ignorable Slot {
  locals = arguments.map(slot => @local(slot))
  callee = u32(@callees.size)
  @callees.push(name)
  @note(:callee(name))
  @compute(into, to => :call(to, callee, locals))
}

// Returns from the function. One that runs past its last instruction returns nil.
pub fn Function.give_back(edit self, value: Slot) { @emit(:give_back(@local(value))) }

fn Function.arithmetic(edit self, operator: Operator, a: Slot, b: Slot, into: Slot?) -> Slot {
  (left, right) = (@local(a), @local(b))
  @compute(into, to => :arithmetic(to, operator, left, right))
}

fn Function.compute(edit self, into: Slot?, instruction: fn(Local) -> Instruction) -> Slot {
  @emit(instruction(if into is some(slot) { @local(slot) } else { @slot_count }))
  into else @add_slot()
}

fn Function.emit(edit self, take instruction: Instruction) {
  @note(:instruction(instruction))
  @instructions.push(instruction)
}

fn Function.note(edit self, step: Step) { @stamp = @stamp.after(step) }

fn Function.add_slot(edit self) -> Slot {
  @slot_count += 1
  @other_slot_stamps.push(@stamp)
  Slot { stamp: @stamp, local: @slot_count - 1 }
}

fn Function.add_label(edit self, position: u32?) -> Label {
  @label_positions.push(position)
  @label_stamps.push(@stamp)
  Label { stamp: @stamp, number: u32(@label_positions.size - 1) }
}

fn Function.local(self, slot: Slot) -> Local {
  index = Int(slot.local) - @parameter_count
  own = if index < 0 { some(@parameter_stamp) } else { @other_slot_stamps.get(index) }
  if own != slot.stamp { panic("that's another function's slot") }
  slot.local
}

fn Function.number_of(self, label: Label) -> u32 {
  if @label_stamps.get(label.number) != label.stamp { panic("that's another function's label") }
  label.number
}

// Makes a script that starts in `main`, and can call it or any of the helpers.
pub fn Script.link(take main: Function, take helpers: List<Function> = []) -> Script
    fails LinkError {
  claim (fails :name_too_long(_))
    == (main.name.size > 255 or helpers.any(helper => helper.name.size > 255))

  Script { program: Frozen.of(Program(assemble(main, helpers))) }
}

// Puts the functions' instructions in one list, and resolves their jumps and calls.
pub fn assemble(take main: Function, take helpers: List<Function>) -> Code fails LinkError {
  var functions = helpers
  functions.insert(0, main)
  for function in functions {
    if function.name.size > max_name_bytes { fail :name_too_long(function.name) }
  }

  var routines = List<Routine>(), numbers = Map<Text, u32>(), entry: u32 = 0
  for number, function in functions {
    Function { name, parameter_count, slot_count, .. } = function
    if numbers.put(name, u32(number)) is not none { fail :duplicate_function(name) }
    routines.push(Routine { name, entry, parameter_count, slot_count })
    entry += u32(function.instructions.size) + 1
  }

  var instructions = List<Instruction>()
  for function in functions {
    start = u32(instructions.size)
    for instruction in function.instructions {
      instructions.push(match instruction {
        :jump(label) => :jump(start + function.position_of(label))
        :branch(slot, truth, label) => :branch(slot, truth, start + function.position_of(label))
        :call(to, callee, arguments) => {
          name = function.callees[callee]
          number = numbers.get(name) else fail :unknown_function(name)
          if arguments.size != routines[number].parameter_count { fail :wrong_argument_count(name) }
          :call(to, number, arguments)
        }
        else => instruction
      })
    }

    instructions.push(:give_back(none))
  }

  Code { instructions, routines }
}

// The number of arguments that the script has to be started with.
pub fn Script.parameter_count(self) -> Int { @program.routines[0].parameter_count }

// README.md's price for the frame that the script starts in.
pub spec fn Script.first_frame_price(self) -> Int {
  32 + 16 * (@program.routines.first()?.slot_count else 0)
}

fn Function.position_of(self, label: u32) -> u32 fails LinkError {
  @label_positions[label] else fail :unplaced_label(@name)
}
