// The decisions behind a search box. A gateway reports each event to a Session, and does what the
// Step that comes back says.
//
// `now` is the time since any fixed moment. A Session's clock never goes back: an event that's
// stamped earlier than the clock counts as happening at the clock's time. Every event moves the
// clock on to its stamp, except Enter on a highlighted row, and an arrow key or a tap that's
// refused.
//
// The claims here name what each event promises, and promises.stet spells that out.

must only panic explicitly

part promises, proofs/resting, proofs/waiting

import ./answers { Found }
import ./menu { Direction, Menu, UnknownList, UnknownRow, View }
import ./places { Place }
import ./ranking { ranked }
import ./search { Request, Search }
import ./settings { Settings }
import ./times { far_future, long_ago, sooner_of }
import ./words { Words }

// How long the view stands still after a hover.
const hold_time = 1s

// What Enter or a tap turned out to mean.
pub type Outcome =
  // The row that was highlighted or tapped.
  | selected(Place)
  // No row was highlighted, and this is the top row of the text's own answer.
  | best_match(Place)
  // Nothing matched, no answer came in time, or the list was dismissed.
  | as_typed(Text)

// What the gateway should do after an event.
pub data Step {
  // Requests whose replies are no longer wanted. It does no harm if one comes anyway.
  cancel: List<Int>,
  send: Request?,
  redraw: View?,
  outcome: Outcome?,

  // When to call `tick`. This replaces the time in any earlier Step.
  wake_at: Duration?,
}

type Phase =
  | typing
  // Enter was pressed, and waits until this time for the text's answer.
  | entering(Duration)
  // There has been an outcome. Until the next edit keys and taps are ignored, or a second Enter,
  // with the highlight gone, would choose a different place.
  | finished
  // The traveler has put the list away. Nothing is searched for until they reopen it.
  | dismissed

fn Phase.is_closed(self) -> Bool { self is :finished | :dismissed }

// One traveler's search box.
pub type Session {
  search: Search,
  menu: Menu = Menu(),
  phase: Phase = :typing,

  // While a hover holds the view, when its second is up. The search goes on behind it.
  hold_ends: Duration? = none,

  // The last view that the gateway was told to draw.
  drawn: View = View {},

  // The clock, which is none until an event has set it.
  now: Duration? = none,
}
  claim every pub method {
    if (old self).screen_tracks_search() { @screen_tracks_search() }
  }

  // A list's number never comes to mean other rows.
  claim every pub method { @menu.keeps_numbering(old @menu) }

  // Only a reply adds to the answers, and only an edit changes what's being searched for. Reopening
  // the list works the query out again, from the same text.
  claim every pub method except [reply] { @search.answers == old @search.answers }
  claim every pub method except [set_text] {
    @search.text == old @search.text
      and (@search.query == old @search.query
        or (old @phase is :dismissed and not (old self).screen_tracks_search()))
  }

  // A list that's closed never comes back by itself, and only an edit undoes an outcome.
  claim every pub method except [set_text, arrow] {
    if (old @phase).is_closed() { @phase.is_closed() }
  }

  claim every pub method except [set_text] {
    if old @phase is :finished { @phase is :finished }
  }

  claim every pub method { @search.settings == old @search.settings }

export fn default_settings() -> Settings { Settings {} }

// Whether a complete answer for `text` has to have `place`. It's the rule that narrowing uses.
export fn matches(text: Str, place: Place) -> Bool { Words.of(text).finds(place.words()) }

export fn Session.new(settings: Settings) -> Session {
  claim result.screen_tracks_search() and result.search.settings == settings
  claim result.search.answers.are_none() and result.search.requests.are_none()

  Session { search: Search(settings) }
}

// The box now holds `text`. Even if it did before, this reopens a list that's closed.
export fn Session.set_text(edit self, text: Str, now: Duration) -> Step {
  claim @chooses_rightly(result, old self) and @instructs_gateway(result, old self)
  claim @gives_up_for_cause(result, old self, now, has_failed: false)
  claim @takes_text(old self, text)

  // An edit calls off a waiting Enter. The text that's already there disturbs nothing.
  claim if text != old @search.text or (old @phase).is_closed() {
    @starts_afresh(result, old self)
  } else {
    @settles_enter_in_time(result, old @phase, (old self).time_of(now))
      and result.respects_highlight(old self)
      and @respects_hold(result, old self, now)
  }

  if text != @search.text or @phase.is_closed() {
    @phase = :typing
    @hold_ends = none
    @menu.clear_highlight()
    @search.set_text(text, @advance_clock(now))
  }

  @tick(now)
}

// An arrow key was pressed while the page showed list number `seen`. If the list is dismissed,
// this only reopens it.
export fn Session.arrow(edit self, direction: Direction, seen: Int, now: Duration) -> Step
    fails UnknownList {
  claim if succeeds {
    @chooses_rightly(result, old self) and @instructs_gateway(result, old self)
  } else {
    self == old self
  }

  claim if succeeds {
    @gives_up_for_cause(result, old self, now, has_failed: false)
  }

  claim if old @phase is :dismissed {
    succeeds and @starts_afresh(result, old self)
  } else if succeeds {
    @puts_nothing_off(old self, now)
  }

  claim if succeeds and (old self).screen_tracks_search() {
    @hold_ends is none
      and @highlights_in_list_seen(old self, seen)
      and @calls_off_enter_only_by_highlight(result, old self, now)
  }

  // It moves by one row, and only a list that isn't remembered is refused.
  claim if (old self).screen_tracks_search() and not (old @phase).is_closed() {
    if (old @menu).aimed_at(seen) is some(rows) {
      succeeds and direction.leads((old @drawn).highlight, @drawn.highlight, rows.size)
    } else {
      fails
    }
  }

  if @phase is :dismissed { return @set_text(@search.text, now) }

  if @phase is not :finished {
    @menu.move(direction, seen)
    @hold_ends = none
    if @menu.view.highlight is not none { @phase = :typing }
  }

  @tick(now)
}

// Enter was pressed. Its outcome is in this Step, or a later one if the answer is still to come.
// An edit, a highlight, a tap or Escape before then calls it off.
export fn Session.enter(edit self, now: Duration) -> Step {
  claim @chooses_rightly(result, old self) and @instructs_gateway(result, old self)
  claim @gives_up_for_cause(result, old self, now, has_failed: false)
  claim result.selects_highlighted_place(old self)
  claim result.gives_known_answer_at_once(old self)
  claim @starts_wait_once(result, old self, now)
  claim @waits_for_answer(result, old self, now)

  // It ends a hover's hold.
  claim @hold_ends is none

  @hold_ends = none
  if @menu.highlighted() is some(place) { return @finish(:selected(place)) }

  if @phase is :dismissed {
    _ = @advance_clock(now)
    return @finish(:as_typed(@search.text))
  }

  if @phase is :typing {
    pressed_at = @advance_clock(now)
    @phase = :entering(pressed_at + @search.settings.enter_timeout)
    @search.hurry(pressed_at)
  }

  @tick(now)
}

// The traveler tapped or clicked `row`, counting from 0, of list number `list`.
export fn Session.tap(edit self, list: Int, row: Int, now: Duration) -> Step
    fails UnknownList | UnknownRow {
  claim if succeeds { @instructs_gateway(result, old self) } else { self == old self }

  // It gives the place that was shown there, or the reason why there's none.
  claim if old @phase is :finished {
    succeeds and result.outcome is none
  } else if (old @menu).rows_of(list) is some(rows) {
    if 0 <= row < rows.size {
      succeeds and result.outcome == :selected(rows[row]) and @phase is :finished
    } else {
      fails UnknownRow
    }
  } else {
    fails UnknownList
  }

  if @phase is :finished { return @tick(now) }

  place = @menu.place_at(list, row)
  _ = @advance_clock(now)
  @finish(:selected(place))
}

// The pointer moved over the list, or a finger landed on it.
export fn Session.hover(edit self, now: Duration) -> Step {
  claim @disturbs_nothing(result, old self, now, has_failed: false)
  claim @holds_view_for_a_second(result, old self, now)
  claim if (old self).screen_tracks_search() { @drawn.highlight == (old @drawn).highlight }

  if not @drawn.rows.is_empty() { @hold_ends = @advance_clock(now) + hold_time }
  @tick(now)
}

// Escape was pressed, which dismisses the list.
export fn Session.escape(edit self, now: Duration) -> Step {
  claim @chooses_rightly(result, old self) and @instructs_gateway(result, old self)
  claim result.outcome is none
  claim if old @phase is not :finished { @phase is :dismissed }

  if @phase is not :finished { @close(:dismissed) }
  @tick(now)
}

// The box has lost focus. That's like Escape, except that an Enter which is waiting goes on, since
// a phone's Go key puts the keyboard away.
export fn Session.leave(edit self, now: Duration) -> Step {
  claim @chooses_rightly(result, old self) and @instructs_gateway(result, old self)
  claim if old @phase is :entering(_) {
    @settles_enter_in_time(result, old @phase, (old self).time_of(now))
      and @gives_up_for_cause(result, old self, now, has_failed: false)
      and @respects_hold(result, old self, now)
  } else {
    result.outcome is none and (old @phase is :finished or @phase is :dismissed)
  }

  if @phase is :entering(_) { @tick(now) } else { @escape(now) }
}

// The server has answered request `id`.
export fn Session.reply(edit self, id: Int, found: Found, now: Duration) -> Step {
  claim @disturbs_nothing(result, old self, now, has_failed: false)
  claim @respects_hold(result, old self, now)
  claim @search.remembers(old @search, id, found)
  claim @uses_reply_that_is_enough(result, old self, id, found)
  claim @ignores_late_replies(result, old self, id)
  claim @keeps_answer_on_screen(result, old self)
  claim @adds_guesses_at_the_bottom(result, old self)

  @search.reply(id, found)
  @tick(now)
}

// Request `id` has ended without an answer.
export fn Session.request_failed(edit self, id: Int, now: Duration) -> Step {
  spec asked = (old @search.requests).query_of(id)
  claim @disturbs_nothing(result, old self, now, has_failed: asked == @search.query)
  claim @respects_hold(result, old self, now)

  @search.request_failed(id)
  @tick(now)
}

// Time has passed. An extra tick does no harm.
export fn Session.tick(edit self, now: Duration) -> Step {
  claim @disturbs_nothing(result, old self, now, has_failed: false)
  claim @respects_hold(result, old self, now)

  // Enter never waits past its deadline.
  claim if old @phase is :entering(deadline) and now >= deadline { result.outcome is not none }

  // The other events end with a tick, and their proofs need the rest of what it does.
  claim if (old self).can_tick() { @screen_tracks_search() }
  claim @redraws_just_on_change(result, old self)
  claim @keeps_rows_and_highlight(result, old self)
  claim result.gives_waiting_enter_its_answer(old self)

  time = @advance_clock(now)
  if @hold_ends is some(end) and end <= time { @hold_ends = none }
  send = @search.advance(time)
  if @phase is :entering(deadline) and meaning_of_enter(@search, deadline, time) is some(outcome) {
    return @finish(outcome)
  }

  @step(send, none)
}

// Returns none if it's worth waiting longer. Guesses are never chosen, as the best match may not be
// among them.
fn meaning_of_enter(search: Search, deadline: Duration, now: Duration) -> Outcome? {
  if search.status.is_answered() and search.rows.first() is some(top) { return :best_match(top) }
  if search.status is :provisional and now < deadline { return none }
  :as_typed(search.text)
}

fn Session.finish(edit self, take outcome: Outcome) -> Step {
  claim result.outcome == outcome and result.send is none and result.wake_at is none
  claim @phase is :finished
    and @hold_ends is none
    and @search.status is :idle
    and @search.rows.is_empty()
    and @now == old @now
  claim @drawn == (result.redraw else old @drawn)
    and (result.redraw is none) == (@drawn == old @drawn)
  claim @drawn == @menu.view
    and @drawn.highlight is none
    and @drawn.rows == @search.rows
    and @drawn.status is :idle
  claim @search.over_by() == long_ago and @search.is_up_to_date()

  @close(:finished)
  @step(none, outcome)
}

fn Session.close(edit self, phase: Phase) {
  @phase = phase
  @hold_ends = none
  @search.stop()
  @menu.clear_highlight()
}

fn Session.step(edit self, take send: Request?, take outcome: Outcome?) -> Step {
  if @hold_ends is none { @menu.offer(@search.rows, @search.status) }
  enter_deadline: Duration? = if @phase is :entering(deadline) { deadline } else { none }
  Step {
    cancel: @search.take_canceled(),
    send,
    redraw: @redraw(),
    outcome,
    wake_at: sooner_of(sooner_of(@search.next_deadline(), @hold_ends), enter_deadline),
  }
}

// Moves the clock on to `now`, unless it's past that. Returns the time that it then shows.
fn Session.advance_clock(edit self, now: Duration) -> Duration {
  latest = max(@now else now, now)
  @now = latest
  latest
}

fn Session.redraw(edit self) -> View? {
  if @menu.view == @drawn { return none }
  @drawn = @menu.view
  @drawn
}
