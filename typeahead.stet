// The decisions behind a search box. A gateway reports each event to a Session, and does what the
// Step that comes back says.
//
// `now` is the time since any fixed moment. An event that's stamped earlier than the one before it
// counts as happening at the same time as that one.

must only panic explicitly

import ./answers { Found, Place }
import ./menu { Direction, Menu, UnknownList, View }
import ./search { Request, Search, earlier }
import ./settings { Settings }

// What Enter turned out to mean.
pub type Outcome =
  // The highlighted row.
  | selected(Place)
  // No row was highlighted, and this is the top row of the text's own answer.
  | best_match(Place)
  // Nothing matched, or no answer came in time.
  | as_typed(Text)

// What the gateway should do after an event.
pub data Step {
  // Requests whose replies are no longer wanted. It does no harm if one comes anyway.
  cancel: List<Int>,
  send: Request?,
  redraw: View?,
  outcome: Outcome?,

  // When to call `tick`. This replaces the time in any earlier Step.
  wake_at: Duration?,
}

type Phase =
  | typing
  // Enter was pressed, and waits until this time for the text's answer.
  | entering(Duration)
  // Enter has had its outcome. Until the next edit keys are ignored, or a second Enter, with the
  // highlight gone, would choose a different place.
  | finished

// One traveler's search box.
pub type Session {
  search: Search,
  menu: Menu = Menu(),
  phase: Phase = :typing,

  // The last view that the gateway was told to draw.
  drawn: View = View {},
  now: Duration? = none,
}

export fn default_settings() -> Settings { Settings {} }

export fn Session.new(settings: Settings) -> Session { Session { search: Search(settings) } }

// The box now holds `text`.
export fn Session.set_text(edit self, text: Str, now: Duration) -> Step {
  if text != @search.text or @phase is :finished {
    @phase = :typing
    @menu.clear_highlight()
    @search.set_text(text, @clock(now))
  }

  @tick(now)
}

// An arrow key was pressed while the page showed list number `seen`.
export fn Session.arrow(edit self, direction: Direction, seen: Int, now: Duration) -> Step
    fails UnknownList {
  if @phase is not :finished {
    @menu.move(direction, seen)
    if @menu.view.highlight is not none { @phase = :typing }
  }

  @tick(now)
}

// Enter was pressed. Its outcome is in this Step, or a later one if the answer is still to come.
// An edit or a highlight before then calls it off.
export fn Session.enter(edit self, now: Duration) -> Step {
  if @menu.highlighted() is some(place) { return @finish(:selected(place)) }

  if @phase is :typing {
    pressed_at = @clock(now)
    @phase = :entering(pressed_at + @search.settings.enter_timeout)
    @search.hurry(pressed_at)
  }

  @tick(now)
}

// The server has answered request `id`.
export fn Session.reply(edit self, id: Int, found: Found, now: Duration) -> Step {
  @search.reply(id, found)
  @tick(now)
}

// Request `id` has ended without an answer.
export fn Session.request_failed(edit self, id: Int, now: Duration) -> Step {
  @search.request_failed(id)
  @tick(now)
}

// Time has passed. An extra tick does no harm.
export fn Session.tick(edit self, now: Duration) -> Step {
  time = @clock(now)
  send = @search.advance(time)
  if @phase is :entering(deadline) and meaning_of_enter(@search, deadline, time) is some(outcome) {
    return @finish(outcome)
  }

  @step(send, none)
}

// Returns none if it's worth waiting longer. Guesses are never chosen, as the best match may not be
// among them.
fn meaning_of_enter(search: Search, deadline: Duration, now: Duration) -> Outcome? {
  if search.status.is_answered() and search.rows.first() is some(top) { return :best_match(top) }
  if search.status is :provisional and now < deadline { return none }
  :as_typed(search.text)
}

fn Session.finish(edit self, take outcome: Outcome) -> Step {
  @phase = :finished
  @search.stop()
  @menu.clear_highlight()
  @step(none, outcome)
}

fn Session.step(edit self, take send: Request?, take outcome: Outcome?) -> Step {
  @menu.offer(@search.rows, @search.status)
  enter_deadline: Duration? = if @phase is :entering(deadline) { deadline } else { none }
  Step {
    cancel: @search.take_canceled(),
    send,
    redraw: @redraw(),
    outcome,
    wake_at: earlier(@search.next_deadline(), enter_deadline),
  }
}

fn Session.clock(edit self, now: Duration) -> Duration {
  latest = max(@now else now, now)
  @now = latest
  latest
}

fn Session.redraw(edit self) -> View? {
  if @menu.view == @drawn { return none }
  @drawn = @menu.view
  @drawn
}
