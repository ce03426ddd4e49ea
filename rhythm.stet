// Learns how fast a traveler types, to tell a pause from the gap between two keys.

// A longer gap is time spent thinking or reading, which says nothing about typing speed.
const longest_gap = 1.5s

// A gap counts as at most this much longer than usual, so one hesitation doesn't make a slow
// typist.
const largest_error = 150ms

const shortest_pause = 50ms
pub const longest_pause = 400ms

pub type Edit = typed | deleted | pasted

// Two characters at once still count as typed, as from a dead key or two keys reported together.
pub fn Edit.between(before: Str, after: Str) -> Edit {
  if inserted(before, after).char_count() > 2 { return :pasted }
  if after.char_count() < before.char_count() { :deleted } else { :typed }
}

// What's left of `after` without the start and the end that it shares with `before`.
fn inserted(before: Str, after: Str) -> Str {
  start = after.common_prefix(before)
  rest = after.trim_prefix(start)
  rest.trim_suffix(rest.common_suffix(before.trim_prefix(start)))
}

// `gap` and `spread` are moving averages, of the time between keys and of how far it strays.
pub type Rhythm { gap: Duration = 180ms, spread: Duration = 40ms, last_edit: Duration? = none }

pub fn Rhythm.new() -> Rhythm { Rhythm {} }

pub fn Rhythm.record(edit self, change: Edit, now: Duration) {
  // A held backspace repeats far faster than anyone types.
  if change is :typed and @last_edit is some(last) and now - last <= longest_gap {
    error = min(now - last - @gap, largest_error)
    @gap += error / 4
    @spread += (error.abs() - @spread) / 4
  }

  @last_edit = now
}

// How long to wait after an edit before taking it that no more are coming.
pub fn Rhythm.pause_after(self, change: Edit) -> Duration {
  claim 0s <= result <= longest_pause

  // Someone this slow would outlast every wait, so waiting would save no request.
  if change is :pasted or (change is :typed and @gap >= longest_pause) { return 0s }
  (@gap + @spread * 2).clamp(shortest_pause, longest_pause)
}
