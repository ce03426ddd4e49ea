// Plays a traveler, a lagging page and an unreliable server against a Session, and checks the rules
// after each event. It has its own matching and its own highlight, and uses only the exports.

import random
import ./answers { Found }
import ./menu { UnknownList, UnknownRow, View }
import ./places { Place }
import ./search { Status }
import ./settings { Count, Settings }
import ./typeahead { Outcome, Session, Step }

// Two letters, so that random typing keeps finding things.
const labels = [
  "aab", "ab ba", "aaa", "abb", "ba", "aa b", "aaab", "bab a", "abab", "aba", "aaba", "bb",
  "bab, a", "a'ab", "b'a'b", "b, a",
]

const max_rows = 3
const server_limit = 5
const enter_timeout = 1.2s
const request_timeout = 3.5s

fn matches(text: Str) -> List<Place> {
  found = labels.filter(label => {
    words = " {spellings(label).join(" ")}"
    text.words().all(typed => words.contains(" {typed}"))
  })

  found.map(label => Place { id: label, label })
}

fn spellings(label: Str) -> List<Text> { [label.replace("'", " "), label.replace("'", "")] }

fn is_named(place: Place, text: Str) -> Bool {
  spellings(place.label.cut(',').0).any(name => same_words(name, text))
}

fn is_labeled(place: Place, text: Str) -> Bool {
  spellings(place.label.replace(",", "")).any(label => same_words(label, text))
}

fn rank(place: Place, text: Str) -> Int {
  if is_named(place, text) { 0 } else if is_labeled(place, text) { 1 } else { 2 }
}

// A hurried server stops after one place or none. A loose one adds a place that doesn't match.
type Server = sound | hurried | loose

// Each request is ranked in its own way, so an order that's taken from the wrong answer shows.
fn Server.search(self, id: Int, text: Str) -> Found {
  var rng = random.new(id), all = matches(text)
  if self is :loose { all.push(Place { id: "zz", label: "zz" }) }
  rng.shuffle(edit all)
  limit = if self is :hurried { rng.below(2) } else { server_limit }
  Found {
    places: copy all.first_items(limit),
    is_complete: self is not :hurried and all.size <= limit,
  }
}

fn same_words(a: Str, b: Str) -> Bool { a.words().list() == b.words().list() }

fn leads_to(earlier: Str, later: Str) -> Bool {
  before = earlier.words().list()
  after = later.words().list()
  before.size <= after.size and every at in 0..before.size { after[at].starts_with(before[at]) }
}

fn is_worth_asking(text: Str) -> Bool { text.replace(" ", "").size >= 2 and text.size <= 256 }

type Action =
  | a
  | b
  | space
  | backspace
  | clear
  | paste
  | same_text
  | down
  | up
  | enter
  | page_draws
  | short_wait
  | long_wait
  | late_timer
  | oldest_reply
  | newest_reply
  | hurried_reply
  | loose_reply
  | canceled_reply
  | oldest_failure
  | newest_failure
  | canceled_failure
  | tap_top
  | tap_bottom
  | tap_below
  | tap_oldest
  | tap_forgotten
  | escape
  | leave
  | hover

// The rows that the traveler's arrow keys are in, and which one they've reached.
type Hand { rows: List<Place>, row: Int }

type World {
  session: Session,
  max_places: Int,
  now: Duration = 0s,
  wake_at: Duration? = none,
  text: Text = "",
  hand: Hand? = none,
  enter_pressed_at: Duration? = none,
  tapped: Place? = none,

  // The latest hover, while it holds the view. What Enter gives is worked out without it.
  hovered_at: Duration? = none,
  is_finished: Bool = false,
  is_dismissed: Bool = false,
  is_searching: Bool = false,
  has_failed: Bool = false,

  // When the text's request has to be sent, if it needs one.
  send_by: Duration = 0s,

  // The rows that should be shown once there's no highlight.
  suggestions: List<Place> = [],
  on_page: View = View {},
  on_the_way: List<View> = [],

  // The rows of each list that has been drawn, by its number.
  lists: List<List<Place>> = [[]],
  in_flight: List<(Int, Text)> = [],
  canceled: List<(Int, Text)> = [],
  sent_at: Map<Int, Duration> = Map(),
  last_reply: Int = 0,

  // The replies that came while they were wanted, with their texts, oldest first. They have only
  // the places that are kept.
  answered: List<(Text, Found)> = [],

  // The situations that this run has reached.
  reached: Set<Text> = Set(),
}

fn World.new(max_places: Count) -> World {
  settings = Settings { max_rows, max_places, enter_timeout, request_timeout }
  World { session: Session(settings), max_places }
}

fn World.latest_view(self) -> View { @on_the_way.last() else @on_page }

// The text's answer in its right order. It's the server's own, or else a narrowed one.
fn World.answer(self) -> Found? { @own_answer() else @narrowed_answer() }

fn World.own_answer(self) -> Found? {
  (_, found) = try @answered.last_items(16).last_where(((asked, _)) => same_words(asked, @text))
  found
}

// From the newest complete reply for the start of the text.
fn World.narrowed_answer(self) -> Found? {
  (_, found) = try @answered.last_items(16).last_where(
    ((asked, found)) => leads_to(asked, @text)
      and found.is_complete
      and found.places.all(place => matches(asked).has(place))
  )
  places = found.places.filter(place => matches(@text).has(place))
  Found { places: places.sorted_by(place => rank(place, @text)), is_complete: true }
}

fn World.status(self) -> Status {
  if not @is_searching { return :idle }
  found = @answer() else return if @has_failed { :failed } else { :provisional }
  if found.is_complete and found.places.size <= max_rows { :complete } else { :partial }
}

fn World.due_outcome(self) -> Outcome? {
  if @tapped is some(place) { return :selected(place) }
  pressed_at = try @enter_pressed_at
  if @hand is some(hand) { return :selected(hand.rows[hand.row]) }
  if @is_searching and @answer()?.places.first() is some(top) { return :best_match(top) }
  if @status() is :provisional and @now < pressed_at + enter_timeout { return none }
  :as_typed(@text)
}

fn World.due_suggestions(self) -> List<Place> {
  if not @is_searching { return [] }
  if @answer() is some(found) { return copy found.places.first_items(max_rows) }

  all = matches(@text)
  var rows = List<Place>()
  known = @answered.last_items(16).reversed().flat_map(((_, found)) => found.places)
  for place in @suggestions + known {
    if all.has(place) { rows.push_unique(place) }
  }

  copy rows.first_items(max_rows)
}

fn World.is_overdue(self, id: Int) -> Bool { @now >= @sent_at[id] + request_timeout }

fn World.is_asking(self) -> Bool { @in_flight.any(((_, asked)) => same_words(asked, @text)) }

fn World.act(edit self, action: Action) {
  match action {
    :a | :b => @set_text(@text + action.name)
    :space => @set_text(@text + " ")
    :backspace => if not @text.is_empty() { @set_text(@text[..@text.size - 1]) }
    :clear => if not @text.is_empty() { @set_text("") }
    :paste => @set_text(if @text == "aba" { "bab" } else { "aba" })
    :same_text => if @is_finished or @is_dismissed {
      @set_text(copy @text)
    } else {
      @obey(@session.set_text(@text, @now))
    }
    :down => @arrow(1)
    :up => @arrow(-1)
    :enter => @enter()
    :page_draws => if not @on_the_way.is_empty() { @on_page = @on_the_way.remove(0) }
    :short_wait => @wait(120ms)
    :long_wait => @wait(2s)
    :late_timer => @now += 2s
    :oldest_reply => if not @in_flight.is_empty() { @reply(@in_flight.remove(0)) }
    :newest_reply => if @in_flight.pop() is some(request) { @reply(request) }
    :hurried_reply => if not @in_flight.is_empty() { @reply(@in_flight.remove(0), :hurried) }
    :loose_reply => if not @in_flight.is_empty() { @reply(@in_flight.remove(0), :loose) }
    :canceled_reply => if @canceled.pop() is some(request) { @reply(request, is_wanted: false) }
    :oldest_failure => if not @in_flight.is_empty() { @fail_request(@in_flight.remove(0)) }
    :newest_failure => if @in_flight.pop() is some(request) { @fail_request(request) }
    :canceled_failure => if @canceled.pop() is some((id, _)) {
      @obey(@session.request_failed(id, @now))
    }
    :tap_top => @tap(@on_page.list, 0)
    :tap_bottom => @tap(@on_page.list, @on_page.rows.size - 1)
    :tap_below => @tap(@on_page.list, @on_page.rows.size)
    :tap_oldest => @tap(@lists.size - 16, 0)
    :tap_forgotten => @tap(@lists.size - 17, 0)
    :escape => {
      if @enter_pressed_at is not none { @reached.add("escaped while Enter waited") }
      @dismiss()
      @obey(@session.escape(@now))
    }
    :leave => {
      if @enter_pressed_at is none { @dismiss() } else { @reached.add("left while Enter waited") }
      @obey(@session.leave(@now))
    }
    :hover => {
      if not @latest_view().rows.is_empty() { @hovered_at = @now }
      @obey(@session.hover(@now))
    }
  }

  // A page that's further behind than this would be refused, which menu.tests covers.
  while @on_the_way.size > 10 { @on_page = @on_the_way.remove(0) }
}

fn World.set_text(edit self, take text: Text) {
  @text = text
  @start_search()
  @obey(@session.set_text(@text, @now), tries_again: true)
}

fn World.start_search(edit self) {
  @hovered_at = none
  @hand = none
  @enter_pressed_at = none
  @is_finished = false
  @is_dismissed = false
  @is_searching = is_worth_asking(@text)
  @send_by = @now + 400ms
}

fn World.dismiss(edit self) {
  if @is_finished { return }
  @hovered_at = none
  @hand = none
  @enter_pressed_at = none
  @is_dismissed = true
  @is_searching = false
}

fn World.arrow(edit self, by: Int) {
  @hovered_at = none
  reopens = @is_dismissed
  if reopens {
    @start_search()
    if not @on_page.rows.is_empty() { @reached.add("reopened by a key that was aimed at rows") }
  } else if not @is_finished {
    hand = @hand
      else Hand { rows: @on_page.rows, row: if by > 0 { -1 } else { @on_page.rows.size } }
    @hand = if 0 <= hand.row + by < hand.rows.size {
      Hand { ..hand, row: hand.row + by }
    } else {
      none
    }

    if @hand is not none { @enter_pressed_at = none }
    if @hand?.rows == @on_page.rows and @on_page.rows != @latest_view().rows {
      @reached.add("crossed")
    }
  }

  @obey(@session.arrow(if by > 0 { :down } else { :up }, @on_page.list, @now), tries_again: reopens)
}

fn World.enter(edit self) {
  @hovered_at = none
  is_first = not @is_finished and @enter_pressed_at is none
  if is_first {
    @enter_pressed_at = @now
    @is_searching = not @is_dismissed and not @text.is_blank() and @text.size <= 256
    @send_by = @now
  }

  @obey(@session.enter(@now), tries_again: is_first)
}

fn World.tap(edit self, list: Int, row: Int) {
  if not @is_finished {
    before = copy @session
    if list < max(@lists.size - 16, 0) {
      expect @session.tap(list, row, @now) fails UnknownList { .. }
    } else if @lists[list].get(row) is some(place) {
      @tapped = place
    } else {
      expect @session.tap(list, row, @now) fails UnknownRow { .. }
    }

    expect @session == before
    if @tapped is none { return }
    if @lists[list] != @latest_view().rows { @reached.add("tapped an earlier list") }
    if @enter_pressed_at is not none { @reached.add("tapped while Enter waited") }
    if @is_dismissed { @reached.add("tapped a dismissed list") }
  }

  @obey(@session.tap(list, row, @now))
}

fn World.wait(edit self, time: Duration) {
  until = @now + time
  while @wake_at is some(at) and at <= until {
    @now = max(@now, at)
    @obey(@session.tick(@now))
  }

  @now = until
}

fn World.reply(edit self, request: (Int, Text), server: Server = :sound, is_wanted: Bool = true) {
  (id, text) = request
  found = server.search(id, text)
  if is_wanted {
    var kept = found
    while kept.places.size > @max_places {
      _ = kept.places.pop()
      kept.is_complete = false
      @reached.add(if found.is_complete { "cut a complete reply" } else { "cut a reply further" })
    }

    @answered.push((text, kept))
    @last_reply = id
  }

  before = @latest_view()
  step = @session.reply(id, found, @now)

  if step.redraw is some(after) and step.outcome is none {
    expect before.status is :provisional | :failed
    if after.status is :provisional | :failed {
      expect after.rows.first_items(before.rows.size) == before.rows
      @reached.add("guessed")
    } else if text != @text {
      @reached.add("narrowed")
    }
  }

  @obey(step)
}

fn World.fail_request(edit self, request: (Int, Text)) {
  if same_words(request.1, @text) { @has_failed = true }
  @obey(@session.request_failed(request.0, @now))
}

fn World.obey(edit self, step: Step, tries_again: Bool = false) {
  if @in_flight.any(((id, asked)) => same_words(asked, @text) and @is_overdue(id)) {
    @has_failed = true
    @reached.add(if tries_again { "tried again before the tick" } else { "timed out" })
  }

  if tries_again { @has_failed = false }

  @check_outcome(step)
  @check_requests(step)
  @suggestions = @due_suggestions()
  @check_hold(step)

  if step.redraw is some(view) {
    expect view != @latest_view()
    if view.list == @lists.size { @lists.push(view.rows) }
    expect view.list == @lists.size - 1 and view.rows == @lists[view.list]
    @on_the_way.push(view)
  }

  @wake_at = step.wake_at
  if @wake_at is some(at) { expect at > @now }
  if @is_dismissed or @is_finished { expect @wake_at is none }
  @check_view(@latest_view())
}

fn World.check_requests(edit self, step: Step) {
  var wanted = @in_flight.filter(
    ((id, asked)) => @status() is :provisional | :failed
      and leads_to(asked, @text)
      and id > @last_reply
      and not @is_overdue(id)
  )
  if step.send is not none and wanted.size == 3 {
    _ = wanted.pop()
    @reached.add("made way")
  }

  unwanted = @in_flight.filter(request => not wanted.has(request))
  expect step.cancel.sorted() == unwanted.map(request => request.0)
  @canceled += unwanted
  @in_flight = wanted

  if step.send is some(request) {
    expect request.text == @text and @status() is :provisional
    expect not @is_asking() and not @sent_at.has(request.id)
    @in_flight.push((request.id, request.text))
    @sent_at[request.id] = @now
  }

  for (id, _) in @in_flight {
    expect step.wake_at is some(at) and at <= @sent_at[id] + request_timeout
  }

  if @status() is :provisional and not @is_asking() {
    expect step.wake_at is some(at) and at <= @send_by
  }
}

fn World.check_outcome(edit self, step: Step) {
  expect step.outcome == @due_outcome()
  if @tapped is not none {
    @finish()
    return
  }

  pressed_at = @enter_pressed_at else return
  outcome = step.outcome else {
    expect step.wake_at is some(at) and at <= pressed_at + enter_timeout
    return
  }

  match outcome {
    :selected(_) => @reached.add("selected")
    :best_match(place) => {
      if @passes_over(place) { @reached.add("exact name") }
      if @narrowed_answer()?.places.first() is some(top) and top != place {
        @reached.add("own answer")
      }

      if @now > pressed_at { @reached.add("waited") }
    }
    :as_typed(_) => if @now == pressed_at + enter_timeout { @reached.add("gave up") }
  }

  @finish()
}

fn World.finish(edit self) {
  if @hovered_at is not none and @tapped is none { @reached.add("Enter's outcome during a hold") }
  @hovered_at = none
  @tapped = none
  @hand = none
  @enter_pressed_at = none
  @is_finished = true
  @is_dismissed = false
  @is_searching = false
}

// Whether the newest reply had another match above `place`, though it's complete and for other
// text.
fn World.passes_over(self, place: Place) -> Bool {
  (asked, found) = @answered.last() else return false
  found.is_complete
    and leads_to(asked, @text)
    and not same_words(asked, @text)
    and found.places.has(place)
    and found.places.first_where(other => matches(@text).has(other)) != place
}

fn World.check_hold(edit self, step: Step) {
  hovered_at = @hovered_at else return
  if @now >= hovered_at + 1s {
    @hovered_at = none
    if step.redraw is not none { @reached.add("caught up") }
    return
  }

  expect step.redraw is none
  expect step.wake_at is some(at) and at <= hovered_at + 1s
  if @hand is none and @latest_view().rows != @suggestions { @reached.add("held the rows") }
  if @hand is none and @latest_view().status != @status() { @reached.add("held the status") }
}

fn World.check_view(self, view: View) {
  expect view.highlight == @hand?.row
  if @hand is some(hand) {
    expect view.rows == hand.rows
    return
  }

  if @hovered_at is not none { return }
  expect view.status == @status() and view.rows == @suggestions
  if view.status is :complete { expect matches(@text).all(place => view.rows.has(place)) }
  if view.status is :provisional { expect @wake_at is not none }
}

// The traveler stops typing, and the server answers whatever it's asked.
fn World.expect_an_answer(edit self) {
  @set_text(@text + " ")
  @wait(400ms)
  had_failed = @latest_view().status is :failed
  while @in_flight.pop() is some(request) { @reply(request) }
  expect had_failed or @latest_view().status is :idle | :complete | :partial
  expect @wake_at is none
}

// Plays long runs of `kinds` of action, and returns the situations that they reach.
fn reached_by(kinds: [Action], max_places: Count = 100) -> Set<Text> {
  // With no extra keys, the text is seldom typed on far enough to be a place's name.
  actions = kinds + [Action.a, :a, :b, :b, :backspace, :clear, :oldest_reply]
  var reached = Set<Text>()
  for seed in 0..600 {
    var rng = random.new(seed), world = World(max_places)
    for _ in 0..200 { world.act(actions[rng.below(actions.size)]) }
    world.expect_an_answer()
    reached.add_all(world.reached)
  }

  reached
}

test "the rules hold after any events" (actions: List<Action>) {
  var world = World(each(1, max_rows, server_limit - 1, server_limit, 100))
  for action in actions { world.act(action) }
  world.expect_an_answer()
}

// These runs have only keys, since the actions from `tap_top` on cut many searches short.
test "the rules hold through long runs, which reach the hard cases" {
  expect reached_by(Action.all[..Int(Action.tap_top)]) == Set.of<Text>([
    "crossed",
    "guessed",
    "narrowed",
    "selected",
    "waited",
    "gave up",
    "exact name",
    "own answer",
    "timed out",
    "made way",
    "tried again before the tick",
  ])
}

test "the rules hold through long runs with a pointer too" {
  expect reached_by(Action.all).has_all(Set.of<Text>([
    "tapped an earlier list",
    "tapped while Enter waited",
    "tapped a dismissed list",
    "escaped while Enter waited",
    "left while Enter waited",
    "reopened by a key that was aimed at rows",
    "held the rows",
    "held the status",
    "caught up",
    "Enter's outcome during a hold",
  ]))
}

test "the rules hold through long runs in which replies are too long to keep" {
  expect reached_by(Action.all, max_places: each(max_rows - 1, server_limit - 1))
    .has_all(Set.of<Text>([
      "cut a complete reply",
      "cut a reply further",
      "guessed",
      "narrowed",
      "waited",
    ]))
}
