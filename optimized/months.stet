// Checks that fitting serves a few busy hours in a quiet month.

import ../demo/machine { Machine }
import ./limits { check_size, sizes_of }

const hour = 3600
const day = 24 * hour

pub fn check_all() {
  var machine = Machine.new(1)
  busy = machine.run(6 * hour)

  // Those are 15% more than a fit to the whole month takes, which slow/months.stet compares.
  for (hours, limit) in [(3, 4700), (6, 6750)] {
    for days in [1, 5, 10, 15, 20, 25] {
      month = with_activity(quiet("."), days * day, busy[..hours * hour])
      check_size(sizes_of(month).kept, limit, "{hours} hours after {days} days")
    }
  }
}

pub fn quiet(pattern: Str) -> List<u8> { List.filled_by(30 * day, i => pattern[i % pattern.size]) }

pub fn with_activity(take month: List<u8>, at: Size, activity: [u8]) -> List<u8> {
  for i, symbol in activity { month[at + i] = symbol }
  month
}
