import unicode
import ./helpers { complete, cut_short, palma, paris, parma, paros, rome }

fn remembering(text: Str, found: Found) -> Answers {
  var answers = Answers()
  answers.add(Words.of(text), found, 100)
  answers
}

fn name_of(label: Str) -> Words { Place { id: "", label, keywords: "Jorvik" }.name().apart }

test "a name is the label up to its first comma or bracket" {
  expect name_of(each("York", "York, UK", "York(UK)", "Yörk (UK), EU", "York, UK (EU)")).list
    == ["york"]
  expect name_of("St. John's - East)").list == ["st", "john", "s", "east"]
  expect name_of(each("", ", York", "(York)")).is_empty()
}

// If it didn't, narrowing would drop the very place that was typed.
test "a place is found by its name, its label and its keywords" (
  start: Text,
  rest: Text,
  keywords: Text,
) {
  place = Place { id: "", label: "{start}{each("", ",", "(", "（", "'")}{rest}", keywords }
  name = place.name()
  expect each(name.apart, Words.of(place.label), Words.of(keywords)).finds(place.words())
  if name.joined is some(joined) { expect joined.finds(place.words()) }
  if Spellings.of(place.label).joined is some(joined) { expect joined.finds(place.words()) }
}

// Every character that ends a word, apart from those that Unicode hasn't defined.
fn marks() -> List<Char> {
  var found = List<Char>()
  for code in 0..=0x10ffff {
    c = Char.of(u32(code)) else continue
    if unicode.category(c) is :other_letter | :unassigned | :private_use { continue }
    if Words.of("x{c}y").list == ["x", "y"] { found.push(c) }
  }

  found
}

const apostrophes = [
  '\u{27}', '\u{2b9}', '\u{2ba}', '\u{2bb}', '\u{2bc}', '\u{2bd}', '\u{2be}', '\u{2bf}',
  '\u{2018}', '\u{2019}', '\u{a78b}', '\u{a78c}',
]

test "of all the marks, only the twelve apostrophes join words" {
  joining = marks().filter(c => Words.of("xy").finds(Place { id: "", label: "x{c}y" }.words()))
  expect joining == apostrophes
}

test "wherever an apostrophe is written, it makes no difference which one it is" (
  parts: List<Text>,
) {
  plain = parts.join("'")
  written = parts.join("{each(apostrophes)}")
  expect Spellings.of(written) == Spellings.of(plain)
  expect Place { id: "", label: written, keywords: written }.words()
    == Place { id: "", label: plain, keywords: plain }.words()
}

const name_ends = ['(', ',', '\u{60c}', '\u{3001}', '\u{ff08}', '\u{ff0c}']

test "of all the marks, only the four commas and two brackets end a name" {
  expect marks().filter(c => name_of("x{c}y").list == ["x"]) == name_ends
}

test "no numeral ends a name, even if its plain form has a bracket or a comma" {
  for code in 0..=0x10ffff {
    c = Char.of(u32(code)) else continue
    if unicode.category(c) is not :letter_number | :other_number { continue }
    expect name_of("x{c} y") == Words.of("x{unicode.nfkc("{c}")} y")
  }
}

test "a name is what comes before the first mark that ends one, whatever follows" (
  start: Text,
  rest: Text,
) {
  if start.chars.any(c => name_ends.has(c)) { return }
  label = "{start}{each(name_ends)}{rest}x'y{each(name_ends)}z"
  expect Place { id: "", label }.name() == Spellings.of(start)
}

test "a complete answer is narrowed, in the server's order" {
  answers = remembering("pa", complete([paros, palma, paris]))
  expect answers.look_up(Words.of("par")) == complete([paros, paris])
  expect answers.look_up(Words.of("pa mall")) == complete([palma])
  expect answers.look_up(Words.of("pax")) == complete([])
  expect answers.look_up(Words.of(each("p", "ro"))) is none
}

test "an answer that was cut short only settles its own text" {
  answers = remembering("pa", cut_short([paris, palma]))
  expect answers.look_up(Words.of("PA ")) == cut_short([paris, palma])
  expect answers.look_up(Words.of("par")) is none
}

test "an answer with a place that our rule wouldn't find is kept whole, and isn't narrowed" {
  answers = remembering("rom", complete([rome, parma]))
  expect answers.look_up(Words.of("rom")) == complete([rome, parma])
  expect answers.look_up(Words.of("roma")) is none
}

test "the text's own answer is used until it's forgotten, and then the newest that's enough" {
  var answers = remembering("par", cut_short([parma]))
  answers.add(Words.of("pa"), complete([paris, palma, parma]), 100)
  answers.add(Words.of("p"), complete([parma, paris, palma]), 100)
  for n in 0..13 { answers.add(Words.of("{n}"), cut_short([]), 100) }
  expect answers.look_up(Words.of("PAR ")) == cut_short([parma])

  answers.add(Words.of("rome"), complete([rome]), 100)
  expect answers.look_up(Words.of("par")) == complete([parma, paris])
}

test "guesses go below the rows that are there, newest answer first, with no repeats" {
  var answers = remembering("pa", cut_short([palma, paris, parma]))
  answers.add(Words.of("paro"), complete([paros]), 100)

  var rows: List<Place> = [parma]
  answers.add_guesses(Words.of("par"), edit rows, 2)
  expect rows == [parma, paros]
  answers.add_guesses(Words.of("par"), edit rows, 8)
  expect rows == [parma, paros, paris]
}

test "the oldest answer is forgotten" {
  var answers = Answers()
  for n in 0..=16 { answers.add(Words.of("{n}"), cut_short([]), 100) }
  expect answers.look_up(Words.of("0")) is none
  expect answers.look_up(Words.of("1")) is not none
}
