// Quiet months with a few busy hours.

pub const hour = 3600
pub const day = 24 * hour

pub fn quiet(pattern: Str) -> List<u8> { List.filled_by(30 * day, i => pattern[i % pattern.size]) }

pub fn with_activity(take month: List<u8>, at: Size, activity: [u8]) -> List<u8> {
  for i, symbol in activity { month[at + i] = symbol }
  month
}
