// The list on the traveler's screen, and its highlight.
//
// A redraw takes time to reach the page, so an arrow key or a tap may be aimed at a list that has
// since been replaced. Each list has a number, which the page sends back with the key or the tap.

import ./places { Place }
import ./search { Status }

// What the page should show.
pub data View {
  // The number of this list of rows. A page starts with list 0, which is empty.
  list: Int = 0,
  rows: List<Place> = [],
  status: Status = :idle,

  // The position of the highlighted row, counting from 0.
  highlight: Size? = none,
}

pub type Direction = up | down

// Where an arrow key takes the highlight, in a list of `rows` rows.
pub spec fn Direction.leads(self, from: Size?, to: Size?, rows: Int) -> Bool {
  (entry, exit, by) = if self is :down { (0, rows - 1, 1) } else { (rows - 1, 0, -1) }
  if rows == 0 or from == exit { return to is none }
  to is some(row) and row == if from is some(before) { before + by } else { entry }
}

// An arrow key or a tap named a list that was never drawn, or was replaced too long ago.
pub data UnknownList { list: Int }

UnknownList is Shown {
  fn text(self) -> Text {
    "list {@list} isn't one of the last {lists_kept} that were drawn"
  }
}

// A tap named a row that its list didn't have.
pub data UnknownRow { list: Int, row: Int }

UnknownRow is Shown {
  fn text(self) -> Text { "list {@list} had no row {@row}" }
}

const lists_kept = 16

pub type Menu {
  pub readonly view: View = View {},

  // The latest lists. The first is number `oldest`.
  recent: List<List<Place>> = [[]],
  oldest: Size = 0,
}
  claim @view.highlight is none or (@view.highlight is some(row) and row < @view.rows.size)

  // A view's number always leads back to its rows.
  claim @rows_of(@view.list) == @view.rows

  // A list is forgotten just when there are 16 newer ones.
  claim @recent.size <= 16
  claim @view.list == @oldest + @recent.size - 1 and (@oldest == 0 or @recent.size >= 16)

pub fn Menu.new() -> Menu { Menu {} }

pub fn Menu.rows_of(self, list: Int) -> List<Place>? {
  if list < @oldest { none } else { @recent.get(list - @oldest) }
}

// Whether each number that `before` had given out still means the same rows, or is forgotten.
pub spec fn Menu.keeps_numbering(self, before: Menu) -> Bool {
  @oldest >= before.oldest
    and @oldest + @recent.size >= before.oldest + before.recent.size
    and every list in @oldest..before.oldest + before.recent.size {
      @recent[list - @oldest] == before.recent[list - before.oldest]
    }
}

// The rows that an arrow key moves in, if it was pressed while the page showed list `seen`.
pub spec fn Menu.aimed_at(self, seen: Int) -> List<Place>? {
  if @view.highlight is none { @rows_of(seen) } else { @view.rows }
}

pub fn Menu.highlighted(self) -> Place? { @view.rows[try @view.highlight] }

// The place that was shown in `row` of list number `list`.
pub fn Menu.place_at(self, list: Int, row: Int) -> Place fails UnknownList | UnknownRow {
  rows = @rows_of(list) else fail UnknownList { list }
  rows.get(row) else fail UnknownRow { list, row }
}

// Shows `rows`, unless a row is highlighted.
pub fn Menu.offer(edit self, rows: [Place], status: Status) {
  claim if old @view.highlight is not none {
    self == old self
  } else {
    @view.rows == rows and @view.status == status and @view.highlight is none
  }

  claim @keeps_numbering(old self)

  if @view.highlight is not none { return }
  @view.status = status
  if rows != @view.rows { @show_new_list(rows, status) }
}

fn Menu.show_new_list(edit self, rows: [Place], status: Status) {
  @view = View { list: @oldest + @recent.size, rows, status }
  @recent.push(copy rows)
  if @recent.size > lists_kept {
    _ = @recent.remove(0)
    @oldest += 1
  }
}

pub fn Menu.clear_highlight(edit self) { @view.highlight = none }

// Moves the highlight. If there was none, it enters list `seen`, which is brought back if need be.
pub fn Menu.move(edit self, direction: Direction, seen: Int) fails UnknownList {
  claim fails == (old @view.highlight is none and (old self).rows_of(seen) is none)
  claim if succeeds and (old self).aimed_at(seen) is some(rows) {
    direction.leads(old @view.highlight, @view.highlight, rows.size)
      and (@view.highlight is none or @view.rows == rows)
  }

  if @view.highlight is none {
    rows = @rows_of(seen) else fail UnknownList { list: seen }
    if rows.is_empty() { return }

    // Its rows may have been for earlier text. They get a new number, to be remembered for as long
    // as any others that are drawn now.
    if seen != @view.list { @show_new_list(rows, :provisional) }
  }

  @view.highlight = next_row(@view.highlight, direction, @view.rows.size)
}

// The highlight goes round the rows and the text box, which is none.
fn next_row(from: Size?, direction: Direction, rows: Size) -> Size? {
  to = match direction {
    :down => (from else -1) + 1
    :up => (from else rows) - 1
  }

  if 0 <= to < rows { to } else { none }
}
