// test/costs.sh builds and runs this.

import ./waste

fn main() { waste.check_all() }
