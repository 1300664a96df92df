// test/costs.sh builds and runs this.

import ./months
import ./waste

fn main() {
  waste.check_all()
  months.check_all()
}
