// Checks that fitting serves a few busy hours in a quiet month.

import bitsback
import random
import ../demo/machine { Machine }
import ../test/helpers/checks { check, check_size, sizes_of }
import ../test/helpers/months { day, hour, quiet, with_activity }

fn main() {
  check_hours()
  check_small_sample()
  check_any_activity()
}

fn check_hours() {
  var machine = Machine.new(1)
  busy = machine.run(6 * hour)

  // Those are 15% more than a fit to the whole month takes, which slow/months.stet compares.
  for (hours, limit) in [(3, 4700), (6, 6750)] {
    for days in [1, 5, 10, 15, 20, 25] {
      month = with_activity(quiet("."), days * day, busy[..hours * hour])
      check_size(sizes_of(month).kept, limit, "{hours} hours after {days} days")
    }
  }
}

// A sample that's under the default size gets no second look, so it can miss the busy hours.
fn check_small_sample() {
  var machine = Machine.new(1)
  month = with_activity(quiet("."), 10 * day, machine.run(3 * hour))
  model = bitsback.fit(month, sample_size: 65_535)
  check(model.states() == 1 and model.output_frequency(0, 'o') == 1, "a small sample's model")
  check(sizes_of(month, model).kept == 11_880, "the month with a small sample")
  check(sizes_of(month).kept == 3891, "the month with the default sample")
}

// The last has the quiet codes alone, so only its order may be new.
type Activity = work | text | noise | quiet_codes

fn Activity.symbols(self, count: Size, edit rng: random.Rng) -> List<u8> {
  var machine = Machine.new(rng.below(1000))
  match self {
    :work => machine.run(count)
    :text => List.filled_by(count, i => "fan=on\n"[i % 7])
    :noise => rng.bytes(count)
    :quiet_codes => List.filled_by(count, _ => ".o"[rng.below(2)])
  }
}

// Each kind of activity comes at drawn places, in one spell or in many short ones. The month has to
// take about what it does with a model that has seen all of that, and some of the quiet.
fn check_any_activity() {
  var rng = random.new(1)
  for pattern in [".", "..o"] {
    for activity in Activity.all {
      for (spells, length) in [(1, hour), (1, 5 * hour), (20, 300)] {
        var month = quiet(pattern), seen = copy month[..12 * hour]
        for _ in 0..spells {
          at = hour + rng.below(29 * day)
          month = with_activity(month, at, activity.symbols(length, edit rng))
          seen += month[at - 300..at + length + 300]
        }

        limit = sizes_of(month, bitsback.fit(seen)).kept * 115 / 100
        check_size(sizes_of(month).kept, limit, "{spells} of {length} of {activity} in {pattern}")
      }
    }
  }
}
