// Replies with more places than a session keeps, through the exports alone.

import ./answers { Found }
import ./helpers { complete, cut_short, nothing, palma, paris, parma, paros }
import ./menu { UnknownRow, View }
import ./places { Place }
import ./search { Request }
import ./settings { Settings }
import ./typeahead { Session, Step }

const five: List<Place> = [paris, palma, parma, paros, Place { id: "PUF", label: "Pau" }]

fn towns() -> List<Place> {
  List.filled_by(99, n => Place { id: "{n}", label: "Pa {n + 1}" })
}

fn asking_for_pa(settings: Settings) -> Session {
  var session = Session(settings)
  expect session.set_text("pa", 0s).send == Request { id: 1, text: "pa" }
  session
}

// "pa" is answered with `found`, which draws `rows` as a partial list.
fn showing_partial(settings: Settings, found: Found, rows: [Place]) -> Session {
  var session = asking_for_pa(settings)
  expect session.reply(1, found, 100ms)
    == Step { ..nothing, redraw: View { list: 1, rows, status: :partial } }
  session
}

fn three_of(found: Found) -> Session {
  showing_partial(Settings { max_places: 3 }, found, [paris, palma, parma])
}

test "a long reply is the answer for its text, and fills only as many rows as are kept" {
  var session = three_of(each(cut_short(five), complete(five)))
  if each(true, false) {
    expect session.enter(200ms).outcome == :best_match(paris)
  } else {
    expect session.tap(1, 3, 200ms) fails UnknownRow { .. }
    expect session.arrow(:up, 1, 200ms).redraw
      == View { list: 1, rows: [paris, palma, parma], status: :partial, highlight: 2 }
  }
}

test "a dropped place isn't a guess, but another reply may bring it" {
  var session = three_of(each(cut_short(five), complete(five)))
  edited = session.set_text("par", 200ms)
  expect edited.redraw == View { list: 2, rows: [paris, parma], status: :provisional }
  due = edited.wake_at else panic("no tick is due")
  expect due < 600ms and session.tick(due).send == Request { id: 2, text: "par" }

  expect session.reply(2, complete([paros, paris, parma]), 700ms).redraw
    == View { list: 3, rows: [paros, paris, parma], status: :complete }
  expect session.set_text("paro", 800ms)
    == Step { ..nothing, redraw: View { list: 4, rows: [paros], status: :complete } }
  expect session.set_text("pa", 900ms)
    == Step { ..nothing, redraw: View { list: 5, rows: [paris, palma, parma], status: :partial } }
}

test "by default, the hundredth place is kept and the next is dropped" {
  found = cut_short(towns() + [parma, paros])
  var by_default = showing_partial(Settings {}, found, towns()[..8])
  expect by_default.set_text("par", 200ms).redraw
    == View { list: 2, rows: [parma], status: :provisional }

  var with_room = showing_partial(Settings { max_places: 101 }, found, towns()[..8])
  expect with_room.set_text("par", 200ms).redraw
    == View { list: 2, rows: [parma, paros], status: :provisional }
}

test "a complete reply that just fits is still narrowed" {
  var session = showing_partial(Settings {}, complete(towns() + [parma]), towns()[..8])
  expect session.set_text("par", 200ms)
    == Step { ..nothing, redraw: View { list: 2, rows: [parma], status: :complete } }
}

test "repeats count among the places that are kept" {
  found = cut_short([paris, paris, palma, parma])
  var session = showing_partial(Settings { max_places: 3 }, found, [paris, paris, palma])
  expect session.set_text("parm", 200ms).redraw == View { list: 2, status: :provisional }
}

test "one place is enough for a list, and for an Enter that's waiting" {
  settings = Settings { max_places: 1 }
  _ = showing_partial(settings, cut_short(five), [paris])

  var session = asking_for_pa(settings)
  expect session.enter(50ms).outcome is none
  expect session.reply(1, cut_short(five), 100ms).outcome == :best_match(paris)
}

test "a complete reply that lost a place doesn't settle an Enter for longer text" {
  var session = asking_for_pa(Settings { max_places: 3 })
  expect session.set_text("paros", 40ms).send == Request { id: 2, text: "paros" }
  expect session.enter(50ms).outcome is none
  expect session.reply(1, complete(five), 100ms) == Step { ..nothing, wake_at: 1550ms }
  expect session.reply(2, complete([paros]), 200ms).outcome == :best_match(paros)
}

test "guesses from several replies may fill more rows than one reply does" {
  var session = showing_partial(Settings { max_places: 1 }, cut_short(five), [paris])
  expect session.set_text("parma", 200ms).send == Request { id: 2, text: "parma" }
  _ = session.reply(2, complete([parma]), 300ms)
  expect session.set_text("par", 400ms).redraw
    == View { list: 4, rows: [parma, paris], status: :provisional }
}
