import ./helpers { complete, cut_short, palma, paris, parma, paros, rome }

fn remembering(text: Str, found: Found) -> Answers {
  var answers = Answers()
  answers.add(Words.of(text), found, 100)
  answers
}

test "a complete answer is narrowed, in the server's order" {
  answers = remembering("pa", complete([paros, palma, paris]))
  expect answers.look_up(Words.of("par")) == complete([paros, paris])
  expect answers.look_up(Words.of("pa mall")) == complete([palma])
  expect answers.look_up(Words.of("pax")) == complete([])
  expect answers.look_up(Words.of(each("p", "ro"))) is none
}

test "an answer that was cut short only settles its own text" {
  answers = remembering("pa", cut_short([paris, palma]))
  expect answers.look_up(Words.of("PA ")) == cut_short([paris, palma])
  expect answers.look_up(Words.of("par")) is none
}

test "an answer with a place that our rule wouldn't find is kept whole, and isn't narrowed" {
  answers = remembering("rom", complete([rome, parma]))
  expect answers.look_up(Words.of("rom")) == complete([rome, parma])
  expect answers.look_up(Words.of("roma")) is none
}

test "the text's own answer is used until it's forgotten, and then the newest that's enough" {
  var answers = remembering("par", cut_short([parma]))
  answers.add(Words.of("pa"), complete([paris, palma, parma]), 100)
  answers.add(Words.of("p"), complete([parma, paris, palma]), 100)
  for n in 0..13 { answers.add(Words.of("{n}"), cut_short([]), 100) }
  expect answers.look_up(Words.of("PAR ")) == cut_short([parma])

  answers.add(Words.of("rome"), complete([rome]), 100)
  expect answers.look_up(Words.of("par")) == complete([parma, paris])
}

test "guesses go below the rows that are there, newest answer first, with no repeats" {
  var answers = remembering("pa", cut_short([palma, paris, parma]))
  answers.add(Words.of("paro"), complete([paros]), 100)

  var rows: List<Place> = [parma]
  answers.add_guesses(Words.of("par"), edit rows, 2)
  expect rows == [parma, paros]
  answers.add_guesses(Words.of("par"), edit rows, 8)
  expect rows == [parma, paros, paris]
}

test "the oldest answer is forgotten" {
  var answers = Answers()
  for n in 0..=16 { answers.add(Words.of("{n}"), cut_short([]), 100) }
  expect answers.look_up(Words.of("0")) is none
  expect answers.look_up(Words.of("1")) is not none
}
