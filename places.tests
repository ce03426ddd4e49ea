import ./helpers { marks, name_of }

const name_ends = ['(', ',', '\u{60c}', '\u{3001}', '\u{ff08}', '\u{ff0c}']

test "a name is the label up to its first comma or bracket" {
  expect name_of(each("York", "York, UK", "York(UK)", "Yörk (UK), EU", "York, UK (EU)")).list
    == ["york"]
  expect name_of("St. John's - East)").list == ["st", "john", "s", "east"]
  expect name_of(each("", ", York", "(York)")).is_empty()
}

// If it didn't, narrowing would drop the very place that was typed.
test "a place is found by its name, its label and its keywords" (
  start: Text,
  rest: Text,
  keywords: Text,
) {
  place = Place { id: "", label: "{start}{each("", ",", "(", "（", "'")}{rest}", keywords }
  name = place.name()
  expect each(name.apart, Words.of(place.label), Words.of(keywords)).finds(place.words())
  if name.joined is some(joined) { expect joined.finds(place.words()) }
  if Spellings.of(place.label).joined is some(joined) { expect joined.finds(place.words()) }
}

test "of all the marks, only the four commas and two brackets end a name" {
  expect marks().filter(c => name_of("x{c}y").list == ["x"]) == name_ends
}

test "a name is what comes before the first mark that ends one, whatever follows" (
  start: Text,
  rest: Text,
) {
  if start.chars.any(c => name_ends.has(c)) { return }
  label = "{start}{each(name_ends)}{rest}x'y{each(name_ends)}z"
  expect Place { id: "", label }.name() == Spellings.of(start)
}
