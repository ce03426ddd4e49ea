// A whole Session's searching: what it sends and draws, which answer it uses, and when it tries
// again. The `pub` helpers are for other test files too, which can't look inside a Session.

import ./helpers { complete, cut_short, nothing, palma, paris, parma, paros, place, places_of }
import ./search { Status }

// The box holds "par", and request 2 is asking for it. List 1 has the guesses Parma and Paris.
pub fn asking_for_par() -> Session {
  var session = Session(Settings {})
  _ = session.set_text("pa", 0s)
  _ = session.set_text("par", 180ms)
  _ = session.reply(1, cut_short([palma, parma, paris]), 200ms)
  expect session.tick(1s).send == Request { id: 2, text: "par" }
  expect session.drawn == View { list: 1, rows: [parma, paris], status: :provisional }
  session
}

// `text` is sent at 0, and answered with `found` at 100 ms.
pub fn answered(text: Str, found: Found, settings: Settings = Settings {}) -> Session {
  var session = Session(settings)
  _ = session.set_text(text, 0s)
  _ = session.reply(1, found, 100ms)
  session
}

// The last view that the gateway was told to draw.
pub fn last_view(session: Session) -> View { session.drawn }

pub fn shows(session: Session, labels: [Str], status: Status) -> Bool {
  session.drawn.rows == places_of(labels) and session.drawn.status == status
}

// Makes the text `text` at 200 ms, and expects no request.
pub fn narrow_to(edit session: Session, text: Str) {
  step = session.set_text(text, 200ms)
  expect step.send is none and step.wake_at is none
}

// The same, but a key at a time, from the start of `text` that's in the box.
pub fn type_on(edit session: Session, text: Str) {
  for c in text[session.search.text.size..].chars {
    narrow_to(edit session, "{session.search.text}{c}")
  }
}

// "san" is answered with `first`. Then "sa" is answered in full, and the text is "san" again.
fn retyped(first: Found) -> Session {
  var session = answered("san", first)
  _ = session.set_text("sa", 200ms)
  expect session.tick(1s).send == Request { id: 2, text: "sa" }
  _ = session.reply(2, complete(places_of(["Santiago", "Salzburg", "San Francisco"])), 1s)
  type_on(edit session, "san")
  session
}

// Types `texts` 500 ms apart, with no replies, and makes each tick when it's due, until 500 ms
// after the last. Returns the text of each request, and when it was sent.
fn sent_for_slow_typing(texts: [Str]) -> List<(Text, Duration)> {
  var session = Session(Settings {}), sent = List<(Text, Duration)>()
  for n, text in texts {
    var now = n * 500ms, step = session.set_text(text, now)
    loop {
      if step.send is some(request) { sent.push((request.text, now)) }
      now = step.wake_at else break
      if now >= (n + 1) * 500ms { break }
      step = session.tick(now)
    }
  }

  sent
}

test "a search is sent, drawn, and then narrowed with no second request" {
  var session = Session(default_settings())
  expect session.set_text("p", 0s) == nothing

  asked = session.set_text("pa", 100ms)
  expect asked.send == Request { id: 1, text: "pa" } and asked.wake_at == 5100ms
  expect asked.redraw == View { status: :provisional }

  answered = session.reply(1, complete([paris, palma]), 200ms)
  expect answered.redraw == View { list: 1, rows: [paris, palma], status: :complete }

  narrowed = session.set_text("pal", 300ms)
  expect narrowed.redraw == View { list: 2, rows: [palma], status: :complete }
  expect narrowed.send is none and narrowed.wake_at is none
}

test "once a typist is known to be slow, a key is sent at once, but a backspace still waits" {
  sent = sent_for_slow_typing(["b", "ba", "bar", "barc", "barce", "barcel", "barcelo", "barcel"])
  expected: List<(Text, Duration)> = [("barcel", 2900ms), ("barcelo", 3000ms), ("barcel", 3900ms)]
  expect sent.last_items(3) == expected
}

test "a late reply doesn't replace the suggestions for newer text" {
  var session = Session(Settings {})
  _ = session.set_text("pa", 0s)
  _ = session.set_text("paris", 100ms)
  expect session.reply(2, complete([paris]), 200ms).cancel == [1]
  expect session.reply(1, complete([palma, parma]), 300ms).redraw is none
}

test "time never goes back" {
  var session = asking_for_par()
  expect session.set_text("Palma de Mallorca", -1h).wake_at == 6s
}

test "Enter on a highlight, and a key or a tap that's refused, don't move the clock" {
  var session = asking_for_par()
  _ = session.arrow(:down, 99, 1h) catch _ { nothing }
  _ = session.tap(99, 0, 1h) catch _ { nothing }
  _ = session.arrow(:down, 1, 2s)
  expect session.enter(1h).outcome == :selected(parma)
  expect session.set_text("rome", 3s).wake_at == 8s
}

test "an answer doesn't expire" {
  var session = answered("pa", complete([paris, palma]))
  expect session.set_text("pal", 100ms + 30 * 24h)
    == Step { ..nothing, redraw: View { list: 2, rows: [palma], status: :complete } }
}

test "places with the same id count as one among guesses, but not in an answer" {
  places: List<Place> = [paris, Place { ..parma, id: paris.id }, paros]
  var session = Session(Settings {})
  _ = session.set_text("pa", 0s)
  expect session.reply(1, cut_short(places), 100ms).redraw?.rows == places
  _ = session.set_text("", 200ms)

  step = session.set_text("par", 300ms)
  expect step.send == Request { id: 2, text: "par" }
  expect step.redraw == View { list: 3, rows: [paris, paros], status: :provisional }
}

test "backspacing and retyping doesn't change where Enter goes" {
  var session = retyped(complete(places_of(["San Francisco", "Santiago"])))
  expect shows(session, ["San Francisco", "Santiago"], :complete)
  expect session.enter(2s).outcome == :best_match(place("San Francisco"))
}

test "the text's own answer is used even if it was cut short, but not for longer text" {
  var session = retyped(cut_short(places_of(["San Francisco"])))
  expect shows(session, ["San Francisco"], :partial)
  type_on(edit session, "sant")
  expect shows(session, ["Santiago"], :complete)
}

test "an empty answer that's cut short is an answer, and isn't asked for again" {
  var session = asking_for_par()
  expect session.reply(2, cut_short([]), 2s).redraw == View { list: 2, status: :partial }

  step = session.enter(3s)
  expect step.outcome == :as_typed("par") and step.send is none
}

test "a failed search keeps its guesses" {
  var session = asking_for_par()
  step = each(session.request_failed(2, 2s), session.tick(6s))
  expect step.redraw == View { list: 1, rows: [parma, paris], status: :failed }
  expect step.wake_at is none
}

test "a request that timed out before Enter is tried again, even if its tick is late" {
  var session = Session(Settings {})
  _ = session.set_text("paris", 0s)
  if each(true, false) { _ = session.tick(5s) }

  step = session.enter(5001ms)
  expect step.send == Request { id: 2, text: "paris" } and step.outcome is none
  expect session.reply(2, complete([paris]), 5.2s).outcome == :best_match(paris)
}

test "an edit back to text whose request has timed out tries again, even if its tick is late" {
  var session = Session(Settings {})
  _ = session.set_text("pa", 0s)
  _ = session.set_text("paris", 4s)
  if each(true, false) { _ = session.tick(5s) }

  _ = session.set_text("pa", 5001ms)
  expect session.drawn.status is :provisional
  expect session.tick(5.5s).send == Request { id: 3, text: "pa" }
}
