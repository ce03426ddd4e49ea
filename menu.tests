import ./helpers { palma, paris, parma, rome }

fn showing(rows: [Place]) -> Menu {
  var menu = Menu()
  menu.offer(rows, :complete)
  menu
}

test "a list gets a new number only when its rows change" {
  var menu = showing([paris])
  menu.offer([paris], :provisional)
  expect menu.view == View { list: 1, rows: [paris], status: :provisional }
  menu.offer([parma], :provisional)
  expect menu.view.list == 2
}

test "the highlight goes round the rows and the text box" {
  (direction, stops) = each((Direction.down, [0, 1, -1, 0]), (Direction.up, [1, 0, -1, 1]))
  var menu = showing([paris, parma])
  for stop in stops {
    menu.move(direction, 1)
    expect (menu.view.highlight else -1) == stop
  }
}

test "a highlighted list stands still" {
  var menu = showing([paris, parma])
  menu.move(:down, 1)
  menu.offer([rome], :complete)
  expect menu.view.rows == [paris, parma] and menu.highlighted() == paris
  menu.clear_highlight()
  menu.offer([rome], :complete)
  expect menu.view.rows == [rome]
}

test "an arrow key that crosses a redraw lands in the list that it was aimed at" {
  var menu = showing([paris, parma])
  menu.offer([palma, rome], :complete)
  menu.move(:down, 1)
  expect menu.view == View { list: 3, rows: [paris, parma], status: :provisional, highlight: 0 }

  // The newer list flashed by on the page, just as the next key was pressed.
  menu.move(:down, 2)
  expect menu.highlighted() == parma
}

test "an arrow key that was aimed at an empty list highlights nothing" {
  var menu = showing([paris])
  menu.move(:down, 0)
  expect menu.view == showing([paris]).view
}

test "an unknown list is refused" {
  var menu = Menu()
  for n in 1..=17 { menu.offer([Place { id: "{n}", label: "" }], :complete) }
  list = each(Int.min_value(), -1, 1, 18, Int.max_value())
  expect menu.move(:down, list) fails UnknownList { .. }
  menu.move(:down, 2)
  expect menu.highlighted()?.id == "2"
}

test "a list that was brought back is remembered like a new one" {
  var menu = Menu()
  for n in 1..=16 { menu.offer([Place { id: "{n}", label: "" }], :complete) }
  menu.move(:down, 1)
  on_page = menu.view.list
  menu.clear_highlight()
  menu.offer([rome], :complete)
  menu.move(:down, on_page)
  expect menu.highlighted()?.id == "1"
}
