// Keeps the best suggestions that are known for the text in the box, and decides when to ask for
// better ones. It knows nothing of the highlight, or of what's on the screen.

import ./answers { Answers, Found }
import ./places { Place }
import ./ranking { ranked }
import ./requests { Requests }
import ./rhythm { Edit, Rhythm }
import ./settings { Settings }
import ./times { long_ago, sooner_of }
import ./words { Words }

// Someone who never pauses still gets a request this long after an edit.
const longest_wait = 800ms

// What a list of suggestions amounts to.
pub type Status =
  // Nothing is being searched for.
  | idle
  // The rows are guesses, from answers for other text.
  | provisional
  // The rows are all the matches that there are.
  | complete
  // The rows are the first matches, and there may be others.
  | partial
  // The request failed or timed out. Any rows are guesses.
  | failed

pub fn Status.is_answered(self) -> Bool { self is :complete | :partial }

// A search to run. `text` is as it was typed.
pub data Request { id: Int, text: Text }

// A request that's waiting in case more keys come. It won't be put off past `latest`.
type Postponed { send_at: Duration, latest: Duration }

pub type Search {
  pub readonly settings: Settings,
  pub readonly text: Text = "",
  pub readonly query: Words = Words.of(""),
  pub readonly rows: List<Place> = [],
  pub readonly status: Status = :idle,
  pub readonly answers: Answers = Answers(),
  pub readonly requests: Requests = Requests(),
  postponed: Postponed? = none,
  rhythm: Rhythm = Rhythm(),
}
  // Each row matches the text that's in the box now, or the server gave it for that very text.
  claim every row in @rows {
    @query.finds(row.words()) or (@status.is_answered() and @answers.gave(@query, row))
  }

  // A list that's called complete has every match, if the server's complete answers did.
  claim if @status is :complete {
    every place: Place {
      if @answers.account_for(place) and @query.finds(place.words()) { @rows.has(place) }
    }
  }

  // Answered rows are the top of the text's own answer, with no guesses among them.
  claim if @status.is_answered() {
    @answers.look_up(@query) is some(found)
      and @rows == found.places.first_items(@settings.max_rows)
      and (@status is :complete) == (found.is_complete and found.places.size <= @settings.max_rows)
  }

  // No more of a reply is kept than the settings allow.
  claim @answers.are_within(@settings.max_places)

  // A new row, even a guess, is a place that was kept. So one that was dropped is never shown.
  claim every pub method {
    every row in @rows { (old @rows).has(row) or @answers.have_place(row) }
  }

  // Once there's nothing to ask, no reply is awaited, and so none can change the rows.
  claim if @status is :idle | :complete | :partial { @requests.are_none() and @postponed is none }

  // Each request may help with the text, and the text is never asked for twice at once.
  claim @requests.all_lead_to(@query)
  claim if @postponed is not none { @status is :provisional and not @requests.are_asking(@query) }

  claim every pub method {
    if (old self).is_up_to_date() { @is_up_to_date() }
  }

  claim every pub method except [advance] { @requests.have_gained_only(old @requests, none) }

  // Only a new request can put off the end of the search.
  claim every pub method except [set_text, hurry, advance] { @over_by() <= (old self).over_by() }

// Whether what's being searched for is the text in the box, unless that's too long.
pub spec fn Search.is_for_text(self) -> Bool {
  @query == Words.of(if @text.size <= @settings.max_text_bytes { @text } else { "" })
}

pub spec fn Search.is_too_short(self) -> Bool {
  @text.is_empty() or not @query.has_letters(@settings.min_letters)
}

// False if the text's answer is in, and the traveler is left with guesses.
pub spec fn Search.is_up_to_date(self) -> Bool {
  opaque
  @status is not :provisional | :failed or @answers.look_up(@query) is none
}

// False if the traveler is waiting for an answer that isn't being asked for.
pub spec fn Search.is_attended(self) -> Bool {
  opaque
  @status is not :provisional or @postponed is not none or @requests.are_asking(@query)
}

// When each request will have had all its time, even one that's still postponed.
pub spec fn Search.over_by(self) -> Duration {
  opaque
  postponed = @postponed else return @requests.last_deadline()
  max(@requests.last_deadline(), postponed.send_at + @settings.request_timeout)
}

// Whether the next thing to do is after `now`. Only at the very end of time does adding a timeout
// make no difference.
pub spec fn Search.has_done_all_due(self, now: Duration) -> Bool {
  at = @next_deadline() else return true
  at > now or at == now + @settings.request_timeout
}

// Whether each request's id stands for the text that the gateway was told to send with it. If not,
// a reply would be taken as the answer for some other text.
pub spec fn Search.keeps_track(self, before: Search, send: Request?) -> Bool {
  @requests.have_gained_only(before.requests, send?.id)
    and if send is some(request) {
      request.text == @text and @requests.query_of(request.id) == @query
    } else {
      true
    }
}

// Whether the answers are those of `before`, with what's kept of the reply to request `id` if that
// was awaited. That's complete only if the server said so, and no place was dropped.
pub spec fn Search.remembers(self, before: Search, id: Int, found: Found) -> Bool {
  opaque
  asked = before.requests.query_of(id) else return @answers == before.answers

  // What's remembered has every match wherever it says so, as long as the server's answers do.
  hides_nothing = every place: Place {
    if before.answers.account_for(place) and found.accounts_for(asked, place) {
      @answers.account_for(place)
    }
  }

  @answers.have_added(before.answers, asked, found.cut_to(@settings.max_places)) and hides_nothing
}

pub fn Search.new(settings: Settings) -> Search { Search { settings } }

pub fn Search.set_text(edit self, text: Str, now: Duration) {
  claim @text == text and @is_for_text() and @answers == old @answers
  claim @over_by() <= max((old self).over_by(), now + 400ms + @settings.request_timeout)
  claim @is_attended() and @status is not :failed and not @requests.are_overdue(@query, now)
  claim (@status is :idle) == not @query.has_letters(@settings.min_letters)

  change = Edit.between(@text, text)
  @rhythm.record(change, now)
  @text = text

  query = Words.of(if text.size <= @settings.max_text_bytes { text } else { "" })
  if not query.has_letters(@settings.min_letters) {
    @stop()
    @query = query
    return
  }

  // The first request goes at once, since there's nothing to show until it's answered.
  pause = if @status is :idle { 0s } else { @rhythm.pause_after(change) }
  latest = @postponed?.latest else (now + longest_wait)
  @look_for(query, Postponed { send_at: min(now + pause, latest), latest }, now)
}

// Asks for the text's answer with no more delay, even if it's short or has failed before.
pub fn Search.hurry(edit self, now: Duration) {
  claim @over_by() <= max((old self).over_by(), now + @settings.request_timeout)
  claim if @query.is_empty() {
    self == old self
  } else {
    @is_attended() and @status is not :idle | :failed and not @requests.are_overdue(@query, now)
  }

  if not @query.is_empty() {
    @look_for(@query, Postponed { send_at: now, latest: now }, now)
  }
}

pub fn Search.stop(edit self) {
  claim @status is :idle and @rows.is_empty() and @over_by() == long_ago

  @status = :idle
  @rows = []
  @postponed = none
  @requests.cancel_all()
}

fn Search.look_for(edit self, take query: Words, postponed: Postponed, now: Duration) {
  claim @is_attended() and @status is not :idle | :failed and not @requests.are_overdue(@query, now)
  claim @over_by() <= max((old self).over_by(), postponed.send_at + @settings.request_timeout)
  claim @requests.have_gained_only(old @requests, none)
  claim every row in @rows { (old @rows).has(row) or @answers.have_place(row) }

  @status = :provisional
  @rows.retain(row => query.finds(row.words()))

  // If a tick is late, a request that has had all its time would pass for one that's on its way.
  @requests.cancel_overdue(now)
  @postponed = if @requests.are_asking(query) { none } else { postponed }
  @requests.cancel_unless_leading_to(query)
  @query = query
  @use_answers()
}

fn Search.use_answers(edit self) {
  claim @is_up_to_date() and @over_by() <= (old self).over_by()
  claim every row in @rows { (old @rows).has(row) or @answers.have_place(row) }

  found = @answers.look_up(@query) else {
    @answers.add_guesses(@query, edit @rows, @settings.max_rows)
    return
  }

  @rows = copy found.places.first_items(@settings.max_rows)
  @status = if found.is_complete and @rows.size == found.places.size { :complete } else { :partial }
  @postponed = none
  @requests.cancel_all()
}

pub fn Search.reply(edit self, id: Int, found: Found) {
  // A reply that isn't awaited changes nothing, and after one that is, no earlier one is awaited.
  claim if (old @requests).query_of(id) is none {
    self == old self
  } else {
    @requests.are_all_newer_than(id)
  }

  // A reply that doesn't settle the text can only add rows at the bottom.
  claim @status.is_answered() or @rows.first_items((old @rows).size) == old @rows
  claim if (old @status).is_answered() { self == old self }

  claim @remembers(old self, id, found)

  // If what's kept is enough for the text, it gives the suggestions.
  spec kept = found.cut_to((old @settings).max_places)
  claim if (old @requests).query_of(id) is some(asked) and kept.covers(asked, @query) {
    @status.is_answered()
      and @answers.look_up(@query) is some(answer)
      and if (old self).is_up_to_date() { answer.places == ranked(kept.places, asked, @query) }
  }

  claim @status.is_answered() or @status == old @status

  // It makes nothing due sooner, so a tick that was on time still is.
  claim if @next_deadline() is some(at) { (old self).next_deadline() is some(was) and was <= at }

  // A reply for earlier text never cancels the request for this one.
  claim if (old self).is_attended() { @is_attended() }

  asked = @requests.query_of(id) else return
  @requests.finish(id)
  @requests.cancel_older_than(id)
  @answers.add(asked, found, @settings.max_places)
  @use_answers()
}

pub fn Search.request_failed(edit self, id: Int) {
  claim if (old self).is_attended() and (old @requests).query_of(id) != @query { @is_attended() }

  @requests.finish(id)
}

// Does what's due by `now`. It has to follow each of the other calls.
pub fn Search.advance(edit self, now: Duration) -> Request? {
  // A search is never left hanging with nothing to end it.
  claim if @status is :provisional { @next_deadline() is not none }
  claim @keeps_track(old self, result) and @is_attended()

  // A call that isn't late puts nothing off, and leaves nothing that's already due.
  claim if now <= ((old self).next_deadline() else now) { @over_by() <= (old self).over_by() }
  claim @over_by() <= max((old self).over_by(), now + @settings.request_timeout)
  claim @has_done_all_due(now)

  // It doesn't fail while its request still has time.
  claim @status == old @status or (old @status is :provisional and @status is :failed)
  claim if (old self).is_attended() and not (old @requests).are_overdue(@query, now) {
    @status == old @status
  }

  @requests.cancel_overdue(now)

  if @postponed is some(postponed) {
    if postponed.send_at > now { return none }
    @postponed = none
    id = @requests.start(@query, now + @settings.request_timeout)
    return Request { id, text: @text }
  }

  if @status is :provisional and not @requests.are_asking(@query) { @status = :failed }
  none
}

pub fn Search.take_canceled(edit self) -> List<Int> {
  claim @next_deadline() == (old self).next_deadline() and @over_by() == (old self).over_by()

  @requests.take_canceled()
}

// When `advance` next has something to do.
pub fn Search.next_deadline(self) -> Duration? {
  claim if result is some(at) { at <= @over_by() }

  sooner_of(@postponed?.send_at, @requests.next_deadline())
}
