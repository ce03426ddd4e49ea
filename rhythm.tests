fn after_edits(change: Edit, gaps: [Duration]) -> Rhythm {
  var rhythm = Rhythm(), now = 0s
  for _ in 0..20 {
    for gap in gaps {
      now += gap
      rhythm.record(change, now)
    }
  }

  rhythm
}

test "an edit's kind comes from its characters, and not its bytes" {
  expect Edit.between("東", each("東京", "凍", "東京都")) is :typed
  expect Edit.between("par", "pa") is :deleted
  expect Edit.between("p", "paris") is :pasted
}

// The new characters are unlike the others, or the same two texts could come from a smaller edit.
test "an edit's kind goes by what's put in, wherever that is and whatever it replaces" (
  start: Text,
  selected: Text,
  end: Text,
) {
  before = "{start}{selected}{end}"
  fresh = each("q", "é", "è", "東")
  if before.contains(fresh) { return }

  count = each(0, 1, 2, 3, 40)
  expected: Edit = if count > 2 {
    :pasted
  } else if count < selected.char_count() {
    :deleted
  } else {
    :typed
  }

  expect Edit.between(before, "{start}{fresh.repeat(count)}{end}") == expected
}

test "the pause settles just above a steady typist's gap" {
  gap = each(70ms, 150ms, 300ms)
  expect gap < after_edits(:typed, [gap]).pause_after(:typed) < gap + 10ms
}

test "an uneven typist is given room for their longer gaps" {
  expect after_edits(:typed, [80ms, 220ms]).pause_after(:typed) > 220ms
}

test "there's no wait after a paste, or for a very slow typist" {
  expect Rhythm().pause_after(:pasted) == 0s
  slow = after_edits(:typed, [700ms])
  expect slow.pause_after(:typed) == 0s
  expect slow.pause_after(:deleted) == 400ms
}

test "a typist is slow from about 400 ms between keys" {
  expect after_edits(:typed, [390ms, 390ms]).pause_after(:typed) >= 390ms
  expect after_edits(:typed, [401ms, 401ms]).pause_after(:typed) == 0s
}

test "one hesitation doesn't undo a quick rhythm" {
  var rhythm = after_edits(:typed, [130ms])
  rhythm.record(:typed, 20 * 130ms + 1.4s)
  expect 130ms < rhythm.pause_after(:typed) < 260ms
}

test "thinking, deleting and pasting teach nothing" {
  rhythm =
    each(after_edits(:typed, [5s]), after_edits(:deleted, [30ms]), after_edits(:pasted, [1s]))
  expect rhythm.pause_after(:typed) == 260ms
}

test "keys that arrive in a bunch leave a short pause" {
  expect after_edits(:typed, [0s]).pause_after(:typed) == 50ms
}
