// Tapping, hovering and putting the list away, through the exports alone.

import random
import ./helpers { complete, cut_short, nothing, palma, paris, parma, paros }
import ./menu { UnknownList, UnknownRow, View }
import ./places { Place }
import ./search { Request }
import ./settings { Settings }
import ./typeahead { Outcome, Session, Step }

// The Step of an event that does nothing while "par" is being asked for.
const still_asking = Step { ..nothing, wake_at: 5500ms }

// List 1 is Paris, Palma, Parma. List 2 has the guesses for "par", which request 2 is asking for.
fn with_two_lists() -> Session {
  var session = Session(Settings {})
  _ = session.set_text("pa", 0s)
  _ = session.reply(1, cut_short([paris, palma, parma]), 100ms)
  expect session.set_text("par", 200ms).redraw
    == View { list: 2, rows: [paris, parma], status: :provisional }
  expect session.tick(500ms) == Step { ..still_asking, send: Request { id: 2, text: "par" } }
  session
}

const answer: List<Place> = [parma, paros, paris]

fn Session.answer_par(edit self, now: Duration) -> Step { @reply(2, complete(answer), now) }

fn draws_answer(list: Int) -> Step {
  Step { ..nothing, redraw: View { list, rows: answer, status: :complete } }
}

// The view becomes empty and idle.
fn closes(list: Int) -> Step { Step { ..nothing, redraw: View { list } } }

// The answer was list 3, and has been dismissed.
fn dismissed() -> Session {
  var session = with_two_lists()
  _ = session.answer_par(700ms)
  if each(false, true) { _ = session.arrow(:up, 3, 750ms) }
  expect each(session.escape(800ms), session.leave(800ms)) == closes(4)
  session
}

// A hover holds list 2 until 1.7 s, and the answer has come behind it.
fn holding() -> Session {
  var session = with_two_lists()
  expect session.hover(700ms) == Step { ..nothing, wake_at: 1700ms }
  expect session.answer_par(900ms) == Step { ..nothing, wake_at: 1700ms }
  session
}

// Arrow keys and taps are left out, as they choose from the list that a hover is meant to hold.
type Move = pa | par | pari | enter | escape | leave | hover | wait | reply | whole_reply | failure

// Each outcome and its time, for a gateway that ticks when it's asked to.
fn outcomes_of(moves: [Move]) -> List<(Outcome, Duration)> {
  var session = with_two_lists(), now = 500ms, wake_at = still_asking.wake_at, last_id = 2
  var outcomes = List<(Outcome, Duration)>()
  for move in moves {
    until = now + if move is :wait { 400ms } else { 0s }
    var step = match move {
      :pa | :par | :pari => session.set_text(move.name, now)
      :enter => session.enter(now)
      :escape => session.escape(now)
      :leave => session.leave(now)
      :hover => session.hover(now)
      :wait => Step { ..nothing, wake_at }
      :reply => session.reply(last_id, cut_short([paris, parma]), now)
      :whole_reply => session.reply(last_id, complete(answer), now)
      :failure => session.request_failed(last_id, now)
    }

    loop {
      if step.send is some(request) { last_id = request.id }
      if step.outcome is some(outcome) { outcomes.push((outcome, now)) }
      wake_at = step.wake_at
      at = wake_at else break
      if at > until { break }
      now = at
      step = session.tick(now)
    }

    now = until
  }

  outcomes
}

test "a tap selects from the list that it names, and a second tap does nothing" {
  var session = with_two_lists()
  expect session.answer_par(700ms) == draws_answer(3)
  expect session.tap(2, 0, 750ms) == Step { ..closes(4), outcome: :selected(paris) }
  expect session.tap(each(2, 99), 0, 800ms) == nothing
}

test "a tap selects its row, whatever has been typed or highlighted since" {
  var session = with_two_lists()
  _ = session.answer_par(700ms)
  if each(true, false) { _ = session.arrow(:down, 3, 720ms) }
  expect session.tap(1, 1, 750ms) == Step { ..closes(4), outcome: :selected(palma) }
}

test "a tap takes the place of an Enter that's waiting, unless it's refused" {
  var session = with_two_lists()
  expect session.enter(700ms).outcome is none

  before = copy session
  expect session.tap(2, 2, 750ms) fails UnknownRow { list: 2, row: 2 }
  expect session.tap(2, -1, 750ms) fails UnknownRow { list: 2, row: -1 }
  expect session.tap(9, 0, 750ms) fails UnknownList { list: 9 }
  expect session == before

  expect session.tap(2, 1, 800ms) == Step { ..closes(3), cancel: [2], outcome: :selected(parma) }
  expect session.answer_par(900ms) == nothing
  expect session.tick(2200ms) == nothing
}

test "a tap selects though Enter's time is up, if its tick is late" {
  var session = with_two_lists()
  _ = session.enter(700ms)
  expect session.tap(2, 1, 3s).outcome == :selected(parma)
}

test "a tap's numbers may be anything" {
  var session = with_two_lists()
  number = each(Int.min_value(), Int.max_value())
  expect session.tap(number, 0, 700ms) fails UnknownList { .. }
  expect session.tap(2, number, 700ms) fails UnknownRow { .. }
  expect session.tap(0, 0, 700ms) fails UnknownRow { .. }
}

test "time doesn't go back after a tap" {
  var session = with_two_lists()
  _ = session.tap(2, 0, 1s)
  expect session.set_text("rome", 0s).wake_at == 6s
}

test "Escape calls off a waiting Enter, and the next Enter submits the text as typed" {
  var session = with_two_lists()
  _ = session.enter(700ms)
  expect session.escape(800ms) == Step { ..closes(3), cancel: [2] }
  expect session.answer_par(900ms) == nothing
  expect session.tick(2200ms) == nothing
  expect session.enter(2300ms) == Step { ..nothing, outcome: :as_typed("par") }
}

test "an arrow key or a report of the same text reopens the list, with no highlight" {
  var session = dismissed()
  reopened = each(
    session.arrow(:down, 3, 900ms),
    session.arrow(:down, 99, 900ms),
    session.set_text("par", 900ms),
  )
  expect reopened == draws_answer(5)
  expect session.enter(1s).outcome == :best_match(parma)
}

test "an edit reopens the list" {
  var session = dismissed()
  expect session.set_text("pari", 900ms).redraw
    == View { list: 5, rows: [paris], status: :complete }
}

test "Enter on a dismissed list takes neither the best match nor the row that was highlighted" {
  var session = dismissed()
  expect session.enter(900ms) == Step { ..nothing, outcome: :as_typed("par") }
  expect session.enter(950ms) == nothing
}

test "a request that was postponed isn't sent once the list is dismissed" {
  var session = with_two_lists()
  expect session.set_text("pari", 600ms).send is none
  expect session.escape(610ms).cancel == [2]
  expect each(session.tick(1h), session.escape(1h), session.leave(1h)) == nothing
}

test "after I leave the box, a tap still selects, and a report of the text searches again" {
  var session = with_two_lists()
  expect session.leave(700ms) == Step { ..closes(3), cancel: [2] }

  var tapped = copy session
  expect tapped.tap(2, 1, 710ms) == Step { ..nothing, outcome: :selected(parma) }
  expect session.set_text("par", 710ms) == Step {
    ..nothing,
    send: Request { id: 3, text: "par" },
    redraw: View { list: 4, rows: [paris, parma], status: :provisional },
    wake_at: 5710ms,
  }
}

test "an Enter that's waiting goes on when I leave the box or hover" {
  var session = with_two_lists()
  _ = session.enter(700ms)
  expect session.leave(750ms) == Step { ..nothing, wake_at: 2200ms }
  expect session.hover(800ms) == Step { ..nothing, wake_at: 1800ms }
  expect session.answer_par(900ms) == Step { ..closes(3), outcome: :best_match(parma) }
}

test "a dismissal after an outcome doesn't let a second outcome in" {
  var session = with_two_lists()
  _ = session.tap(2, 0, 700ms)
  expect each(session.escape(800ms), session.leave(800ms)) == nothing
  expect each(session.enter(900ms), session.tap(2, 1, 900ms), session.arrow(:up, 2, 900ms))
    == nothing
}

test "the list catches up a second after the last hover" {
  var session = holding()
  expect session.set_text("par", 1s) == Step { ..nothing, wake_at: 1700ms }
  expect session.hover(1500ms) == Step { ..nothing, wake_at: 2500ms }
  expect session.tick(2499ms) == Step { ..nothing, wake_at: 2500ms }
  expect session.tick(2500ms) == draws_answer(3)
}

test "Enter, an edit or a dismissal ends the hold at once" {
  var entered = holding(), edited = holding(), put_away = holding()
  expect entered.enter(1s) == Step { ..closes(3), outcome: :best_match(parma) }
  expect edited.set_text("pari", 1s)
    == Step { ..nothing, redraw: View { list: 3, rows: [paris], status: :complete } }
  expect each(put_away.escape(1s), put_away.leave(1s)) == closes(3)
}

test "an arrow key enters the list that's held, and its highlight outlasts the second" {
  var session = holding()
  highlighted = View { list: 2, rows: [paris, parma], status: :provisional, highlight: 0 }
  expect session.arrow(:down, 2, 1s) == Step { ..nothing, redraw: highlighted }
  expect session.tick(1700ms) == nothing

  expect session.hover(2s) == Step { ..nothing, wake_at: 3s }
  expect session.tick(3s) == nothing
}

test "an arrow key that highlights nothing ends the hold, but not if it's refused" {
  var session = holding()
  expect session.arrow(:down, 99, 1s) fails UnknownList { .. }
  expect session.tap(99, 0, 1s) fails UnknownList { .. }
  expect session.tick(1s) == Step { ..nothing, wake_at: 1700ms }
  expect session.arrow(:down, 0, 1s) == draws_answer(3)
}

test "a request times out during a hold, and the failure is shown after it" {
  var session = with_two_lists()
  expect session.hover(5s) == still_asking
  expect session.tick(5500ms) == Step { ..nothing, cancel: [2], wake_at: 6s }
  expect session.tick(6s).redraw == View { list: 2, rows: [paris, parma], status: :failed }
}

test "a hover doesn't put off Enter's time limit" {
  var session = with_two_lists()
  _ = session.enter(700ms)
  expect session.hover(2s) == Step { ..nothing, wake_at: 2200ms }
  expect each(session.tick(2200ms), session.hover(2200ms))
    == Step { ..closes(3), cancel: [2], outcome: :as_typed("par") }
}

test "a hover holds what's drawn, though the last hold's tick is late" {
  var session = holding()
  expect session.hover(2s) == Step { ..nothing, wake_at: 3s }
}

test "a hover does nothing while the list is empty" {
  var session = Session(Settings {})
  _ = session.set_text("pa", 0s)
  expect session.hover(50ms) == Step { ..nothing, wake_at: 5s }
  expect session.reply(1, complete(answer), 100ms) == draws_answer(1)

  _ = each(session.escape(200ms), session.enter(200ms))
  expect session.hover(300ms) == nothing
}

test "hovers never change what Enter gives, or when" {
  kinds = Move.all[..] + [Move.hover, :hover, :wait, :wait]
  var rng = random.new(1)
  for _ in 0..3000 {
    moves = List.filled_by(20, _ => kinds[rng.below(kinds.size)])
    expect outcomes_of(moves) == outcomes_of(moves.filter(move => move is not :hover))
  }
}
