// Tells functions apart by the calls that built them, since a value has no other identity.

import json { Json }
import sha256 { Sha256 }
import ./code { Instruction }

// Each call that changes a function is one of these, except that `call` is a callee and then an
// instruction.
pub type Step = slot | label | here | place(u32) | callee(Text) | instruction(Instruction)

Step is Json

// A digest of a function's name, its parameter count and its steps so far. Sellers choose names and
// constants, so it has to be a hash whose collisions can't be found.
pub type Stamp { digest: [u8; 32] }

pub fn Stamp.new(name: Str, parameter_count: u32) -> Stamp {
  Stamp { digest: [0; 32] }.followed_by("{parameter_count} {name}")
}

pub fn Stamp.after(self, step: Step) -> Stamp { @followed_by(json.encode(step)) }

fn Stamp.followed_by(self, text: Str) -> Stamp {
  var hash = Sha256()
  hash.add(@digest)
  Stamp { digest: hash.digest_with(text) }
}
