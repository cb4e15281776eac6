// Turns a ledger's numbers into a report that a seller can act on.

import metering { Blame, Peak }
import /core/code { Code, Instruction, Location }
import ./ledger { Ledger, Site }

pub fn summarize(ledger: Ledger, code: Code) -> Peak {
  var blame = List<Blame>()
  for site, bytes in ledger.held_at_peak() {
    if bytes != 0 {
      blame.push(Blame { location: locate(code, u32(site)), bytes })
    }
  }

  blame.sort_by(part => -part.bytes)
  Peak { bytes: ledger.peak, reached_at: locate(code, ledger.peak_site), blame }
}

// Every other site is the position of an instruction.
pub fn start_site(code: Code) -> Site { u32(code.instructions.size) }

pub fn locate(code: Code, site: Site) -> Location {
  if site == start_site(code) {
    return Location { function: code.routines[0].name, index: none, operation: "start" }
  }

  routine = code.routines[code.routines.partition_point(each => each.entry <= site) - 1]
  operation = operation_of(code.instructions[site])
  Location { function: routine.name, index: Int(site - routine.entry), operation }
}

fn operation_of(instruction: Instruction) -> Str {
  match instruction {
    :int(_, _) => "int"
    :bool(_, _) => "bool"
    :clear(_) => "clear"
    :assign(_, _) => "assign"
    :arithmetic(_, operator, _, _) => operator.name
    :equal(_, _, _) => "equal"
    :less(_, _, _) => "less"
    :string(_, _) => "string"
    :to_string(_, _) => "to_string"
    :list(_, _) => "list"
    :append(_, _) => "append"
    :extend(_, _) => "extend"
    :repeat(_, _, _) => "repeat"
    :slice(_, _, _, _) => "slice"
    :size(_, _) => "size"
    :item(_, _, _) => "item"
    :record(_) => "record"
    :set_field(_, _, _) => "set_field"
    :field(_, _, _) => "field"
    :field_names(_, _) => "field_names"
    :load_shared(_, _) => "load_shared"
    :load_part(_, _, _) => "load_part"
    :shared_size(_, _, _) => "shared_size"
    :load_slice(_, _, _, _, _) => "load_slice"
    :jump(_) => "jump"
    :branch(_, truth, _) => if truth { "jump_if" } else { "jump_unless" }
    :call(_, _, _) => "call"
    :give_back(_) => "give_back"
  }
}
