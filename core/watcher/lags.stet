// Notices a change in the order of the symbols, by how far the models lag behind a predictor that
// sees it. Some lag is usual in text, for example, and no fit would remove it.

import ../chances { Chances }
import ../estimates
import ../format { max_models }
import ./groups { Group }
import ./window { Window }

// A lag is a sign once it's this many times the usual one, and this much more.
const lag_factor = 1.5
const min_lag = 0.03

// A change has to be noticed within seven windows, and may begin too late in one to show there.
const max_windows_per_look = 6

pub type Lags {
  // What the last few fits of a window left, newest first. They could hide a small change for ever,
  // so they're forgotten after 16 quiet windows, then 256, 4,096 and so on.
  usual: List<UsualLag> = [],
  forget_at: Int = 16,
  quiet_windows: Int = 0,   // How many have been quiet since a model was sent.
  unseen_windows: Int = 0,  // How many have passed since the last look.
}

// A lag that a fit couldn't remove. It says nothing about symbols that are unlike its sample.
type UsualLag { lag: F64, sample: List<u8> }

pub fn Lags.new() -> Lags { Lags {} }

// Counts a window that has ended with no other sign of a change, and returns whether to look at it.
pub fn Lags.count_quiet_window(edit self, window: Window) -> Bool {
  @quiet_windows += 1
  if @quiet_windows == @forget_at {
    @usual.clear()
    @forget_at *= 16
  }

  // A look takes a third as long as coding the window, so they get rarer while nothing changes.
  // Whole blocks can make a window up to twice as long, and fewer of those may then pass.
  @unseen_windows += 1
  length = window.symbols.size.clamp(window.capacity, 2 * window.capacity)
  most = max_windows_per_look * window.capacity / length
  if @unseen_windows < min(@quiet_windows.ceil_div(16), most) { return false }

  @unseen_windows = 0
  true
}

pub fn Lags.end_quiet(edit self) { @quiet_windows = 0 }

pub fn Lags.is_unusual(self, group: Group, models: [Chances]) -> Bool {
  lag = group.lag(models)
  lag > min_lag and not @usual.any(usual => {
    lag <= lag_factor * usual.lag + min_lag and estimates.are_alike(usual.sample, group.sample())
  })
}

pub fn Lags.take_as_usual(edit self, group: Group, models: [Chances]) {
  @usual.insert(0, UsualLag { lag: group.lag(models), sample: group.sample() })
  @usual.truncate(max_models)
}
