// Times, as the library counts them: each is the Duration since some fixed moment.

// Before any event.
pub const long_ago = Duration.from_ms(Int.min_value())

// Durations stop growing after about 36,000 years, and then no timer can be set. So a claim about a
// timer may only be for times before this.
pub const far_future = 30_000 * 365 * 24h

// Whichever of two timers is due first. None is a timer that isn't set.
pub fn sooner_of(a: Duration?, b: Duration?) -> Duration? {
  if a is some(first) and b is some(second) { min(first, second) } else { a else b }
}
