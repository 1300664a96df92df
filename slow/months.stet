// Compares the default sample with a fit to all of a quiet month, which takes some minutes:
//
//     stet build slow/months.stet -o tmp/months && tmp/months

import bitsback
import ../demo/machine { Machine }
import ../test/helpers/checks { check_size, sizes_of }
import ../test/helpers/months { quiet, with_activity }

fn main() {
  var machine = Machine.new(1)
  busy = machine.run(6 * 3600)
  for hours in [3, 6] {
    for days in [1, 5, 10, 15, 20, 25] {
      month = with_activity(quiet("."), days * 86_400, busy[..hours * 3600])
      size = sizes_of(month).kept
      best = sizes_of(month, bitsback.fit(month, sample_size: month.size)).kept
      Console.print("{hours} hours after {days} days: {size} bytes, against {best}")
      check_size(size, best * 115 / 100, "that month")
    }
  }
}
