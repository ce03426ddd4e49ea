// The highlight, and what Enter means with it and without it.

import ./helpers { complete, cut_short, nothing, palma, paris, parma, place, places_of }
import ./menu { UnknownList, View }
import ./search { Request }
import ./settings { Settings }
import ./typeahead { Session, Step, answered, asking_for_par, last_view }

test "an answer waits for the highlight to go" {
  var session = asking_for_par()
  expect session.arrow(:down, 1, 1s).redraw?.highlight == 0
  expect session.reply(2, complete([paris, parma]), 2s).redraw is none
  expect session.set_text("par", 2s).redraw is none

  released = each(session.arrow(:up, 1, 3s), session.set_text("par ", 3s))
  expect released.redraw == View { list: 2, rows: [paris, parma], status: :complete }
}

test "Enter selects the highlighted place, whatever has arrived since" {
  var session = asking_for_par()
  _ = session.arrow(:down, 1, 1s)
  _ = session.reply(2, complete([paris]), 2s)
  step = session.enter(3s)
  expect step.outcome == :selected(parma)
  expect step.redraw == View { list: 2 }
}

test "Down and Enter select the place on screen, though a redraw was on its way" {
  var session = asking_for_par()
  expect session.reply(2, complete([paris, parma]), 2s).redraw?.list == 2
  _ = session.arrow(:down, 1, 2s)
  expect session.enter(2s).outcome == :selected(parma)
}

test "Down and Enter select the place on screen, though an exact name has since been put first" {
  var session = answered("yo", complete(places_of(["New York", "York"])))
  on_page = last_view(session).list
  _ = session.set_text("yor", 200ms)
  _ = session.set_text("york", 300ms)
  _ = session.arrow(:down, on_page, 310ms)
  expect session.enter(400ms).outcome == :selected(place("New York"))
}

test "an Enter after a refused arrow key gives the best match" {
  var session = answered("pa", complete([paris, palma, parma]))
  on_page = last_view(session).list
  for n in 0..16 {
    _ = session.set_text(if n % 2 == 0 { "pal" } else { "par" }, 200ms)
  }

  expect session.arrow(:up, on_page, 300ms) fails UnknownList { .. }
  expect session.enter(400ms).outcome == :best_match(paris)
}

test "Enter waits for the text's own answer, and doesn't take a guess" {
  var session = asking_for_par()
  expect session.enter(1s) == Step { ..nothing, wake_at: 2500ms }
  expect session.enter(2s) == Step { ..nothing, wake_at: 2500ms }
  expect session.reply(2, cut_short([paris, parma]), 2s).outcome == :best_match(paris)
}

test "Enter sends a postponed request at once, and a complete earlier answer can settle it" {
  var session = Session(Settings {})
  _ = session.set_text("pa", 0s)
  expect session.set_text("pal", 100ms).send is none
  expect session.enter(150ms).send == Request { id: 2, text: "pal" }

  step = session.reply(1, complete([paris, palma]), 200ms)
  expect step.outcome == :best_match(palma) and step.cancel == [2]
}

test "Enter needs no wait once the answer is in" {
  var session = asking_for_par()
  _ = session.reply(2, complete([paris, parma]), 2s)
  _ = session.set_text("parm", 3s)
  step = session.enter(3s)
  expect step.outcome == :best_match(parma) and step.send is none
}

test "with no match or no answer, Enter submits the text" {
  var session = asking_for_par()
  _ = session.enter(1s)
  step = each(session.reply(2, complete([]), 2s), session.request_failed(2, 2s), session.tick(2.5s))
  expect step.outcome == :as_typed("par") and step.wake_at is none
}

test "Enter gives up when its own request fails, and not when one for the start of the text does" {
  var session = Session(Settings {})
  expect session.set_text("pa", 0s).send == Request { id: 1, text: "pa" }
  _ = session.set_text("par", 100ms)
  expect session.enter(150ms).send == Request { id: 2, text: "par" }

  if each(true, false) {
    step = session.request_failed(2, 200ms)
    expect step.outcome == :as_typed("par") and step.cancel == [1]
  } else {
    expect session.request_failed(1, 200ms) == Step { ..nothing, wake_at: 1650ms }
  }
}

test "Enter asks for text that's short, or whose search failed" {
  var session = Session(Settings {})
  _ = session.set_text("Y", 0s)
  expect session.enter(1s).send == Request { id: 1, text: "Y" }

  session = asking_for_par()
  _ = session.request_failed(2, 1s)
  expect session.enter(2s).send == Request { id: 3, text: "par" }
}

test "Enter submits at once what can't be searched for" {
  text = each("", "?!", "a".repeat(257))
  var session = Session(Settings {})
  _ = session.set_text(text, 0s)
  expect session.enter(1s) == Step { ..nothing, outcome: :as_typed(text) }
}

test "an edit or a highlight calls off an Enter that's waiting" {
  var session = asking_for_par()
  _ = session.enter(1s)
  _ = each(session.set_text("parm", 2s), session.arrow(:down, 1, 2s))
  expect session.reply(2, complete([paris, parma]), 2s).outcome is none
  expect session.tick(1h).outcome is none
}

test "after an outcome, keys do nothing until the next edit" {
  var session = asking_for_par()
  _ = session.arrow(:down, 1, 1s)
  expect session.enter(1s).cancel == [2]
  expect session.enter(1s) == nothing
  expect session.arrow(:down, 1, 1s) == nothing
  expect session.set_text("par", 2s).send == Request { id: 3, text: "par" }
}
