import ./helpers { palma, paris, parma, paros, rome }

// Returns the id of the request that's sent at once, if there is one.
fn Search.type_at(edit self, text: Str, now: Duration) -> Int? {
  @set_text(text, now)
  @advance(now)?.id
}

fn Search.answer(edit self, id: Int, take places: List<Place>, is_complete: Bool) {
  @reply(id, Found { places, is_complete })
}

// Request 1 is for "pa", and request 2 is for "par".
fn with_two_in_flight() -> Search {
  var search = Search(Settings {})
  expect search.type_at("pa", 0s) == 1
  expect search.type_at("par", 180ms) is none
  expect search.advance(1s) == Request { id: 2, text: "par" }
  search
}

test "text that's too short or too long isn't searched for" {
  var search = with_two_in_flight()
  expect search.type_at(each("", "p", "p.", "a".repeat(257)), 1s) is none
  expect search.status is :idle and search.next_deadline() is none
  expect search.take_canceled() == [1, 2]
}

test "text of just the longest length is searched for" {
  var search = Search(Settings {})
  expect search.type_at("é".repeat(128), 0s) == 1
  expect search.type_at("é".repeat(128) + "e", 1s) is none and search.status is :idle
}

test "a burst of keys gets one request at its start, and one after the pause" {
  var search = Search(Settings {})
  expect search.type_at("pa", 0s) == 1
  expect search.type_at("par", 180ms) is none
  expect search.type_at("pari", 360ms) is none
  expect search.next_deadline() == 585ms
  expect search.advance(584ms) is none
  expect search.advance(585ms) == Request { id: 2, text: "pari" }
}

test "someone who never pauses still gets requests" {
  var search = Search(Settings {}), sent_at = List<Duration>()
  for n in 0..20 {
    if search.type_at("a".repeat(n + 2), n * 100ms) is not none { sent_at.push(n * 100ms) }
  }

  expect sent_at == [0s, 900ms, 1800ms]
}

test "a paste is sent at once, and cancels what can't help" {
  var search = with_two_in_flight()
  expect search.type_at("Palma de Mallorca", 1s) == 3
  expect search.take_canceled() == [2]
}

test "a paste over the old text is sent at once" {
  var search = Search(Settings {})
  _ = search.type_at("Barcelona", 0s)
  expect search.type_at(each("Rome", "Copenhagen"), 1s) == 2
}

test "text that's already been asked for isn't asked for again" {
  var search = with_two_in_flight()
  expect search.type_at(each("PAR ", "pa"), 1s) is none
  expect search.advance(3s) is none and search.status is :provisional
}

test "a complete answer for earlier text settles the newer text" {
  var search = with_two_in_flight()
  search.answer(1, [paris, palma, parma], true)
  expect search.rows == [paris, parma] and search.status is :complete
  expect search.take_canceled() == [2]

  expect search.type_at("parm", 2s) is none
  expect search.rows == [parma] and search.next_deadline() is none
}

test "a cut-short answer for earlier text only gives guesses" {
  var search = with_two_in_flight()
  search.answer(1, [palma, parma], false)
  expect search.rows == [parma] and search.status is :provisional
  search.answer(2, [paris, parma], false)
  expect search.rows == [paris, parma] and search.status is :partial
}

test "a reply that's been overtaken, repeated or never asked for is ignored" {
  var search = with_two_in_flight()
  _ = search.type_at("pari", 1s)
  search.answer(2, [paris], false)
  expect search.take_canceled() == [1]
  search.answer(each(0, 1, 2, 3), [rome], true)
  expect search.rows == [paris] and search.status is :provisional
}

test "matches beyond the last row make a list partial, and can still be narrowed to" {
  var search = Search(Settings { max_rows: 2 })
  _ = search.type_at("pa", 0s)
  search.answer(1, [paris, parma, paros], true)
  expect search.rows == [paris, parma] and search.status is :partial
  _ = search.type_at("paro", 1s)
  expect search.rows == [paros] and search.status is :complete
}

test "only the failure of the newest request is a failed search, and an edit tries again" {
  var search = with_two_in_flight()
  expect search.advance(5s) is none and search.status is :provisional
  expect search.take_canceled() == [1]

  if each(true, false) { search.request_failed(2) }
  expect search.advance(6s) is none and search.status is :failed

  _ = search.type_at("par ", 7s)
  expect search.advance(8s)?.id == 3
}
