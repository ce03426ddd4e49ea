// Tapping, hovering and putting the list away, through the exports alone.

import ./answers { Found, Place }
import ./menu { UnknownList, UnknownRow, View }
import ./places { palma, paris, parma, paros }
import ./search { Request }
import ./settings { Settings }
import ./typeahead { Session, Step }

const nothing = Step { cancel: [], send: none, redraw: none, outcome: none, wake_at: none }

// The Step of an event that does nothing while "par" is being asked for.
const still_asking = Step { ..nothing, wake_at: 5500ms }

// List 1 is Paris, Palma, Parma. List 2 has the guesses for "par", which request 2 is asking for.
fn guessing() -> Session {
  var session = Session(Settings {})
  _ = session.set_text("pa", 0s)
  _ = session.reply(1, Found { places: [paris, palma, parma], is_complete: false }, 100ms)
  expect session.set_text("par", 200ms).redraw
    == View { list: 2, rows: [paris, parma], status: :provisional }
  expect session.tick(500ms) == Step { ..still_asking, send: Request { id: 2, text: "par" } }
  session
}

const answer: List<Place> = [parma, paros, paris]

fn Session.answer_par(edit self, now: Duration) -> Step {
  @reply(2, Found { places: answer, is_complete: true }, now)
}

fn draws_answer(list: Int) -> Step {
  Step { ..nothing, redraw: View { list, rows: answer, status: :complete } }
}

// The view becomes empty and idle.
fn closes(list: Int) -> Step { Step { ..nothing, redraw: View { list } } }

test "a tap selects from the list that it names, and a second tap does nothing" {
  var session = guessing()
  expect session.answer_par(700ms) == draws_answer(3)
  expect session.tap(2, 0, 750ms) == Step { ..closes(4), outcome: :selected(paris) }
  expect session.tap(each(2, 99), 0, 800ms) == nothing
}

test "a tap selects its row, whatever has been typed or highlighted since" {
  var session = guessing()
  _ = session.answer_par(700ms)
  if each(true, false) { _ = session.arrow(:down, 3, 720ms) }
  expect session.tap(1, 1, 750ms) == Step { ..closes(4), outcome: :selected(palma) }
}

test "a tap takes the place of an Enter that's waiting, unless it's refused" {
  var session = guessing()
  expect session.enter(700ms).outcome is none

  before = copy session
  expect session.tap(2, 2, 750ms) fails UnknownRow { list: 2, row: 2 }
  expect session.tap(2, -1, 750ms) fails UnknownRow { list: 2, row: -1 }
  expect session.tap(9, 0, 750ms) fails UnknownList { list: 9 }
  expect session == before

  expect session.tap(2, 1, 800ms) == Step { ..closes(3), cancel: [2], outcome: :selected(parma) }
  expect session.answer_par(900ms) == nothing
  expect session.tick(2200ms) == nothing
}

test "a tap selects though Enter's time is up, if its tick is late" {
  var session = guessing()
  _ = session.enter(700ms)
  expect session.tap(2, 1, 3s).outcome == :selected(parma)
}

test "a tap's numbers may be anything" {
  var session = guessing()
  number = each(Int.min_value(), Int.max_value())
  expect session.tap(number, 0, 700ms) fails UnknownList { .. }
  expect session.tap(2, number, 700ms) fails UnknownRow { .. }
  expect session.tap(0, 0, 700ms) fails UnknownRow { .. }
}

test "time doesn't go back after a tap" {
  var session = guessing()
  _ = session.tap(2, 0, 1s)
  expect session.set_text("rome", 0s).wake_at == 6s
}
