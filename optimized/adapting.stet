// test/adapting.sh builds and runs this.

import ./flushes
import ./memory
import ./sizes

fn main() {
  sizes.check_all()
  memory.check_all()
  flushes.check_all()
}
