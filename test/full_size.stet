// Runs hostile and busy scripts at full size, checks their bills, and prints how long each took.
// They're one program so that they take turns, and don't disturb each other's times.

import ./full_size/changes
import ./full_size/lists
import ./full_size/loads
import ./full_size/loops
import ./full_size/parts
import ./full_size/quotas
import ./full_size/records
import ./full_size/runaways

fn main() {
  runaways.run_all()
  loops.run_all()
  lists.run_all()
  records.run_all()
  loads.run_all()
  parts.run_all()
  changes.run_all()
  quotas.run_all()
}
