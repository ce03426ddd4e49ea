// What the claims in typeahead.stet promise: first of a Session, then of several events, and then
// of each event in turn. `before` is the Session as an event found it, and `step` is the event's
// result.

part of typeahead

// True between events: the search is under way for the text in the box, and what's drawn is its own
// rows, unless a highlight or a hover is holding them. So the claims on Search are also about the
// screen.
spec fn Session.screen_tracks_search(self) -> Bool {
  @can_tick()
    and @search.is_attended()
    and @is_rightly_drawn()
    and (@phase is not :entering(_) or @search.status is :provisional)
}

// True even partway through an event, when all that's left of it is the tick.
spec fn Session.can_tick(self) -> Bool {
  is_searching = match @phase {
    :typing => @search.status is not :idle or @search.is_too_short()
    :entering(_) => @search.status is not :idle | :failed or @search.query.is_empty()
    :finished | :dismissed => @search.status is :idle and @search.rows.is_empty()
  }

  is_searching
    and @search.is_for_text()
    and @search.is_up_to_date()
    and @search.over_by() <= @waits_until()
    and (@menu.view.highlight is none or @phase is :typing)
    and (@hold_ends is none or (not @phase.is_closed() and @is_rightly_drawn()))
}

spec fn Session.is_rightly_drawn(self) -> Bool {
  @drawn == @menu.view and (@drawn.highlight is not none or @shows_search() or @holds_guesses())
}

spec fn Session.shows_search(self) -> Bool {
  @drawn.rows == @search.rows and @drawn.status == @search.status
}

// All that a hover can keep on screen is guesses that match the text, and don't pass for its
// answer.
spec fn Session.holds_guesses(self) -> Bool {
  @hold_ends is not none
    and @drawn.status is :provisional | :failed
    and (@search.status.is_answered() or @search.rows.first_items(@drawn.rows.size) == @drawn.rows)
    and every row in @drawn.rows { @search.query.finds(row.words()) }
}

// With no more edits, the search is over by this time: the longest pause, and then one request.
spec fn Session.waits_until(self) -> Duration {
  (@now else long_ago) + 400ms + @search.settings.request_timeout
}

// The time at which an event that's stamped `now` counts as happening.
spec fn Session.time_of(self, now: Duration) -> Duration { max(@now else now, now) }

// Whether any outcome is the highlighted place, the top of the text's answer, or the text itself.
// That's so for every event but a tap.
spec fn Session.chooses_rightly(self, step: Step, before: Session) -> Bool {
  match step.outcome {
    some(:selected(place)) => before.menu.highlighted() == place
    some(:best_match(place)) => @search.answers.look_up(@search.query) is some(found)
      and found.places.first() == place
      and (@search.answers.listed(@search.query, found.places) or found.favors_exact(@search.query))
    some(:as_typed(text)) => text == @search.text
    none => true
  }
}

// Whether `step` tells the gateway of each change to the view, the timer and the requests. That's
// so for every event.
spec fn Session.instructs_gateway(self, step: Step, before: Session) -> Bool {
  tells_each_change = @drawn == (step.redraw else before.drawn)
  tells_each_change
    and @sets_timer(step)
    and @search.keeps_track(before.search, step.send)
    and (not before.screen_tracks_search() or not @phase.is_closed() or @is_quiet(step, before))
}

// Whether `step` asks for a tick when the search next needs one or the hold ends, or by Enter's
// deadline.
spec fn Session.sets_timer(self, step: Step) -> Bool {
  if @phase is :entering(deadline) {
    return step.wake_at is some(at) and at <= deadline and at <= (@hold_ends else at)
  }

  step.wake_at == sooner_of(@search.next_deadline(), @hold_ends)
    and (@search.status is not :provisional or @search.next_deadline() is not none)
    and @search.has_done_all_due(@now else long_ago)
    and if @hold_ends is some(end) { end > (@now else long_ago) } else { true }
}

// Whether the view is empty and idle, with nothing sent, awaited or due. Once it's closed, it isn't
// drawn again.
spec fn Session.is_quiet(self, step: Step, before: Session) -> Bool {
  @drawn.rows.is_empty()
    and @drawn.status is :idle
    and @drawn.highlight is none
    and @search.requests.are_none()
    and step.send is none
    and step.wake_at is none
    and (step.redraw is none or not before.phase.is_closed())
}

// Whether a search that has just failed, or text that's submitted as typed, had good cause.
// `has_failed` says that the event is the failure of the text's own request.
spec fn Session.gives_up_for_cause(
  self,
  step: Step,
  before: Session,
  now: Duration,
  has_failed: Bool,
) -> Bool {
  if not before.can_tick() { return true }
  time = before.time_of(now)

  // A search is only unattended partway through an event, when its request has just failed.
  is_lost = has_failed
    or not before.search.is_attended()
    or before.search.requests.are_overdue(@search.query, time)
  if step.outcome is not some(:as_typed(_)) {
    return @search.status is not :failed or before.search.status is :failed or is_lost
  }

  if @search.query.is_empty() or before.phase is :dismissed { return true }
  if @search.answers.look_up(@search.query) is some(found) { return found.places.is_empty() }
  deadline = if before.phase is :entering(at) { at } else { time + @search.settings.enter_timeout }
  is_lost or time >= deadline
}

// Whether an Enter that's in `phase` has its outcome, or waits on with time left. If none was
// waiting, there's no outcome.
spec fn Session.settles_enter_in_time(self, step: Step, phase: Phase, time: Duration) -> Bool {
  :entering(deadline) = phase else return step.outcome is none and @phase == phase
  if step.outcome is none { @phase == phase and time < deadline } else { @phase is :finished }
}

// Whether an event that came no later than the tick that was due has left the end of the search
// no further off.
spec fn Session.puts_nothing_off(self, before: Session, now: Duration) -> Bool {
  time = before.time_of(now)
  is_on_time = time <= (before.search.next_deadline() else time)
  @now == time
    and (@search.status is not :idle or before.search.status is :idle or @phase is :finished)
    and (not is_on_time or @search.over_by() <= before.search.over_by())
}

// Whether a Step leaves the view alone, if that has a highlight.
spec fn Step.respects_highlight(self, before: Session) -> Bool {
  not before.screen_tracks_search()
    or before.drawn.highlight is none
    or (@redraw is none and @outcome is none)
}

// Whether an event leaves the view alone while a hover holds it, unless it brings an outcome. The
// hold is over when its time is up, and no sooner.
spec fn Session.respects_hold(self, step: Step, before: Session, now: Duration) -> Bool {
  if before.hold_ends is some(end) and before.time_of(now) < end and step.outcome is none {
    @hold_ends == end and (step.redraw is none or not before.screen_tracks_search())
  } else {
    @hold_ends is none
  }
}

// Whether a new search has begun. Whatever became of earlier requests, it isn't met with a failure.
spec fn Session.starts_afresh(self, step: Step, before: Session) -> Bool {
  step.outcome is none
    and @phase is :typing
    and @hold_ends is none
    and (not before.screen_tracks_search()
      or (@drawn.highlight is none and @drawn.status is not :failed))
}

// What a reply, a failure, a tick and a hover all promise. None of them takes away a highlight,
// calls off a waiting Enter or puts off the search.
spec fn Session.disturbs_nothing(
  self,
  step: Step,
  before: Session,
  now: Duration,
  has_failed: Bool,
) -> Bool {
  // A proof can only use a line once it knows that those above return, so the simplest come first.
  @settles_enter_in_time(step, before.phase, before.time_of(now))
    and @puts_nothing_off(before, now)
    and @chooses_rightly(step, before)
    and @instructs_gateway(step, before)
    and step.respects_highlight(before)
    and @gives_up_for_cause(step, before, now, has_failed)
}

// Whether the box has `text`. If that's an edit, it's what is searched for, with no highlight.
spec fn Session.takes_text(self, before: Session, text: Str) -> Bool {
  if text == before.search.text { return @search.text == text }
  @search.text == text
    and @drawn.highlight is none
    and (text.size > @search.settings.max_text_bytes or @search.query == Words.of(text))
}

// Whether an arrow key's highlight enters the list that the traveler saw, and then stays in it.
spec fn Session.highlights_in_list_seen(self, before: Session, seen: Int) -> Bool {
  if @drawn.highlight is none { return true }
  if before.drawn.highlight is none { return before.menu.rows_of(seen) == @drawn.rows }
  @drawn.rows == before.drawn.rows
}

// Whether an arrow key calls off a waiting Enter if it highlights a row, and only then.
spec fn Session.calls_off_enter_only_by_highlight(
  self,
  step: Step,
  before: Session,
  now: Duration,
) -> Bool {
  if before.phase is :dismissed { return true }
  if @drawn.highlight is not none { return step.outcome is none }
  @settles_enter_in_time(step, before.phase, before.time_of(now))
}

// Whether Enter on a highlighted row selects the place that was drawn there.
spec fn Step.selects_highlighted_place(self, before: Session) -> Bool {
  if not before.screen_tracks_search() { return true }
  row = before.drawn.highlight else return true
  @outcome is some(:selected(place)) and before.drawn.rows.get(row) == place
}

// Whether Enter with no highlight gives the top of the text's answer at once, if that's in. It may
// be on screen, or a hover may be holding it back.
spec fn Step.gives_known_answer_at_once(self, before: Session) -> Bool {
  if not before.screen_tracks_search() or before.phase is not :typing { return true }
  if before.drawn.highlight is not none or not before.search.status.is_answered() { return true }
  top = before.search.rows.first() else return true
  @outcome == :best_match(top)
}

// Whether the first Enter starts the wait, and a second doesn't extend it. There's no wait on a
// highlight or a dismissed list.
spec fn Session.starts_wait_once(self, step: Step, before: Session, now: Duration) -> Bool {
  time = before.time_of(now)
  if before.menu.highlighted() is not none { return @phase is :finished }
  match before.phase {
    :dismissed => @phase is :finished and step.outcome == :as_typed(@search.text)
    :typing => @settles_enter_in_time(step, :entering(time + @search.settings.enter_timeout), time)
    :entering(_) | :finished => @settles_enter_in_time(step, before.phase, time)
  }
}

// Whether a new Enter waits for the answer if there's one to be had, whatever became of earlier
// requests.
spec fn Session.waits_for_answer(self, step: Step, before: Session, now: Duration) -> Bool {
  if not before.screen_tracks_search() or before.phase is not :typing { return true }
  before.time_of(now) >= far_future
    or step.outcome is not some(:as_typed(_))
    or @search.query.is_empty()
    or @search.answers.look_up(@search.query) is not none
}

// Whether a hover holds the view as it is for a second, unless that's empty.
spec fn Session.holds_view_for_a_second(self, step: Step, before: Session, now: Duration) -> Bool {
  if before.drawn.rows.is_empty() { return @respects_hold(step, before, now) }
  if not before.screen_tracks_search() or step.outcome is not none { return true }
  time = before.time_of(now)
  time >= far_future or (@hold_ends == time + 1s and step.redraw is none)
}

// If what's kept of a reply is enough for the text, whether it gives the suggestions, or else the
// waiting Enter its outcome.
spec fn Session.uses_reply_that_is_enough(
  self,
  step: Step,
  before: Session,
  id: Int,
  found: Found,
) -> Bool {
  asked = before.search.requests.query_of(id) else return true
  kept = found.cut_to(before.search.settings.max_places)
  if not kept.covers(asked, @search.query) { return true }
  @search.answers.look_up(@search.query) is some(answer)
    and (@search.status.is_answered() or step.outcome is not none)
    and (not before.screen_tracks_search()
      or answer.places == ranked(kept.places, asked, @search.query))
}

// Whether a reply that isn't awaited changes no row, and after one that is, no earlier one is
// awaited.
spec fn Session.ignores_late_replies(self, step: Step, before: Session, id: Int) -> Bool {
  if before.search.requests.query_of(id) is none {
    @search.rows == before.search.rows or step.outcome is not none
  } else {
    @search.requests.are_all_newer_than(id)
  }
}

// Whether a reply redraws nothing, once the text has its answer. If a hover held that answer back
// and its tick is late, a reply may be what lets it through.
spec fn Session.keeps_answer_on_screen(self, step: Step, before: Session) -> Bool {
  if not before.screen_tracks_search() or not before.search.status.is_answered() { return true }
  step.redraw is none
    or (before.holds_guesses() and @drawn.rows == before.search.rows and @shows_search())
}

// Whether a reply that doesn't settle the text, or Enter, only adds rows at the bottom.
spec fn Session.adds_guesses_at_the_bottom(self, step: Step, before: Session) -> Bool {
  if not before.screen_tracks_search() { return true }
  @drawn.status.is_answered()
    or step.outcome is not none
    or @drawn.rows.first_items(before.drawn.rows.size) == before.drawn.rows
}

// Whether a tick leaves the menu drawn, and redraws only if that's a change.
spec fn Session.redraws_just_on_change(self, step: Step, before: Session) -> Bool {
  @drawn == @menu.view and (step.redraw is none) == (@drawn == before.drawn)
}

// Whether a tick with no outcome keeps the search's rows and the highlight. The search may fail,
// but a menu that's highlighted or held stays as it was.
spec fn Session.keeps_rows_and_highlight(self, step: Step, before: Session) -> Bool {
  if step.outcome is not none { return true }
  @search.rows == before.search.rows
    and (@search.status == before.search.status
      or (before.search.status is :provisional and @search.status is :failed))
    and (if before.menu.view.highlight is none {
      @drawn.highlight is none
    } else {
      @menu == before.menu
    })
    and (@hold_ends is none or @menu == before.menu)
}

// Whether a tick gives a waiting Enter the top of the text's answer, if that's in.
spec fn Step.gives_waiting_enter_its_answer(self, before: Session) -> Bool {
  if before.phase is not :entering(_) or not before.search.status.is_answered() { return true }
  top = before.search.rows.first() else return true
  @outcome == :best_match(top)
}
