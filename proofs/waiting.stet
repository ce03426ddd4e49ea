// Proves that when the traveler stops typing, the wait ends in suggestions or a failure. It takes
// several events to say that, so this plays a gateway against the real Session. Nothing calls it.

part of typeahead

// Whatever can happen while the traveler doesn't edit, press Enter, tap or dismiss the list.
pub type Event = arrow(Direction, Int) | hover | reply(Int, Found) | request_failed(Int) | tick

// The traveler's last edit leaves `text` in the box. The gateway reports any `events`, none of them
// later than the tick that's due, and then only the ticks that are asked for, until the wait is
// over.
pub fn stop_typing(
  edit session: Session,
  text: Str,
  typed_at: Duration,
  events: [(Event, Duration)],
) {
  spec limit =
    (old session).time_of(typed_at) + 400ms + (old session.search.settings).request_timeout
  proved require session.screen_tracks_search() and text != session.search.text
  proved require session.time_of(typed_at) + 400ms + session.search.settings.request_timeout
    < far_future

  claim session.screen_tracks_search() and session.now is some(now) and now <= limit
  claim session.search.status is :complete | :partial | :failed or session.search.is_too_short()

  var step = session.set_text(text, typed_at)
  if session.search.status is :idle { return }

  for (event, at) in events {
    invariant session.is_on_course(step, limit)

    if session.search.status is not :provisional { return }
    report(edit session, edit step, event, min(at, step.wake_at else at), proof_only(limit))
  }

  tick_until_over(edit session, edit step, proof_only(limit))
}

// Whether the search is over or will be by `limit`, and `step` has set the timer for it.
spec fn Session.is_on_course(self, step: Step, limit: Duration) -> Bool {
  @screen_tracks_search()
    and @sets_timer(step)
    and @phase is :typing
    and @search.status is not :idle
    and @search.over_by() <= limit
    and @now is some(now)
    and now <= limit < far_future
}

fn report(
  edit session: Session,
  edit step: Step,
  event: Event,
  now: Duration,
  limit: ProofOnly<Duration>,
) {
  proved require session.is_on_course(step, limit) and step.wake_at is some(at) and now <= at
  proved require session.search.status is :provisional

  claim session.is_on_course(step, limit)

  step = match event {
    :arrow(direction, seen) => session.arrow(direction, seen, now) catch _ { return }
    :hover => session.hover(now)
    :reply(id, found) => session.reply(id, found, now)
    :request_failed(id) => session.request_failed(id, now)
    :tick => session.tick(now)
  }
}

fn tick_until_over(edit session: Session, edit step: Step, limit: ProofOnly<Duration>) {
  proved require session.is_on_course(step, limit)

  claim terminates
  claim session.is_on_course(step, limit) and session.search.status is not :provisional

  while session.search.status is :provisional and step.wake_at is some(at) {
    invariant session.is_on_course(step, limit)
    decreases far_future.micros() - (session.now else far_future).micros()

    step = session.tick(at)
  }
}
