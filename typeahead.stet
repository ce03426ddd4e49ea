// The decisions behind a search box. A gateway reports each event to a Session, and does what the
// Step that comes back says.
//
// `now` is the time since any fixed moment. An event that's stamped earlier than the one before it
// counts as happening at the same time as that one.

must only panic explicitly

import ./answers { Found }
import ./menu { Direction, Menu, UnknownList, View }
import ./search { Request, Search }
import ./settings { Settings }

// What the gateway should do after an event.
pub data Step {
  // Requests whose replies are no longer wanted. It does no harm if one comes anyway.
  cancel: List<Int>,
  send: Request?,
  redraw: View?,

  // When to call `tick`. This replaces the time in any earlier Step.
  wake_at: Duration?,
}

// One traveler's search box.
pub type Session {
  search: Search,
  menu: Menu = Menu(),

  // The last view that the gateway was told to draw.
  drawn: View = View {},
  now: Duration? = none,
}

export fn default_settings() -> Settings { Settings {} }

export fn Session.new(settings: Settings) -> Session { Session { search: Search(settings) } }

// The box now holds `text`.
export fn Session.set_text(edit self, text: Str, now: Duration) -> Step {
  if text != @search.text {
    @menu.clear_highlight()
    @search.set_text(text, @clock(now))
  }

  @tick(now)
}

// An arrow key was pressed while the page showed list number `seen`.
export fn Session.arrow(edit self, direction: Direction, seen: Int, now: Duration) -> Step
    fails UnknownList {
  @menu.move(direction, seen)
  @tick(now)
}

// The server has answered request `id`.
export fn Session.reply(edit self, id: Int, found: Found, now: Duration) -> Step {
  @search.reply(id, found)
  @tick(now)
}

// Request `id` has ended without an answer.
export fn Session.request_failed(edit self, id: Int, now: Duration) -> Step {
  @search.request_failed(id)
  @tick(now)
}

// Time has passed. An extra tick does no harm.
export fn Session.tick(edit self, now: Duration) -> Step {
  send = @search.advance(@clock(now))
  @menu.offer(@search.rows, @search.status)
  Step {
    cancel: @search.take_canceled(),
    send,
    redraw: @redraw(),
    wake_at: @search.next_deadline(),
  }
}

fn Session.clock(edit self, now: Duration) -> Duration {
  latest = max(@now else now, now)
  @now = latest
  latest
}

fn Session.redraw(edit self) -> View? {
  if @menu.view == @drawn { return none }
  @drawn = @menu.view
  @drawn
}
