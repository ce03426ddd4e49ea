import ./answers { Place }
import ./places { palma, paris, parma }

fn complete(take places: List<Place>) -> Found { Found { places, is_complete: true } }

fn cut_short(take places: List<Place>) -> Found { Found { places, is_complete: false } }

// The box holds "par", and request 2 is asking for it. List 1 has the guesses Parma and Paris.
fn guessing() -> Session {
  var session = Session(Settings {})
  _ = session.set_text("pa", 0s)
  _ = session.set_text("par", 180ms)
  _ = session.reply(1, cut_short([palma, parma, paris]), 200ms)
  expect session.tick(1s).send == Request { id: 2, text: "par" }
  expect session.drawn == View { list: 1, rows: [parma, paris], status: :provisional }
  session
}

test "a search is sent, drawn, and then narrowed with no second request" {
  var session = Session(default_settings())
  expect session.set_text("p", 0s) == Step { cancel: [], send: none, redraw: none, wake_at: none }

  asked = session.set_text("pa", 100ms)
  expect asked.send == Request { id: 1, text: "pa" } and asked.wake_at == 5100ms
  expect asked.redraw == View { status: :provisional }

  answered = session.reply(1, complete([paris, palma]), 200ms)
  expect answered.redraw == View { list: 1, rows: [paris, palma], status: :complete }

  narrowed = session.set_text("pal", 300ms)
  expect narrowed.redraw == View { list: 2, rows: [palma], status: :complete }
  expect narrowed.send is none and narrowed.wake_at is none
}

test "a late reply doesn't replace the suggestions for newer text" {
  var session = Session(Settings {})
  _ = session.set_text("pa", 0s)
  _ = session.set_text("paris", 100ms)
  expect session.reply(2, complete([paris]), 200ms).cancel == [1]
  expect session.reply(1, complete([palma, parma]), 300ms).redraw is none
}

test "an answer waits for the highlight to go" {
  var session = guessing()
  expect session.arrow(:down, 1, 1s).redraw?.highlight == 0
  expect session.reply(2, complete([paris, parma]), 2s).redraw is none
  expect session.set_text("par", 2s).redraw is none

  released = each(session.arrow(:up, 1, 3s), session.set_text("par ", 3s))
  expect released.redraw == View { list: 2, rows: [paris, parma], status: :complete }
}

test "a failed search keeps its guesses" {
  var session = guessing()
  step = each(session.request_failed(2, 2s), session.tick(6s))
  expect step.redraw == View { list: 1, rows: [parma, paris], status: :failed }
  expect step.wake_at is none
}

test "time never goes back" {
  var session = guessing()
  expect session.set_text("Palma de Mallorca", -1h).wake_at == 6s
}
