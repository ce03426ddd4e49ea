// Draws labels from syllables and the marks between them, and types each in both of its spellings.
// The columns are written by hand, so this shares no code with the library.

import ./answers { Found }
import ./places { Place }
import ./settings { Settings }
import ./typeahead { Session }

table Syllable | spelled: Str | plain: Str {
  ka           | "Ka"         | "ka"
  a            | "Ā"          | "a"
  awa          | "awa"        | "awa"
}

table Gap               | spelled: Str      | joins: Bool {
  straight              | "'"               | true
  opening               | "‘"               | true
  closing               | "’"               | true
  okina                 | "ʻ"               | true
  modifier              | "ʼ"               | true
  ayn                   | "ʿ"               | true
  hamza                 | "ʾ"               | true
  soft_sign             | "ʹ"               | true
  hard_sign             | "\u{02ba}"        | true
  reversed_comma        | "ʽ"               | true
  saltillo              | "ꞌ"               | true
  capital_saltillo      | "Ꞌ"               | true
  with_unseen           | "\u{ad}'\u{200d}" | true
  with_accent           | "\u{301}’"        | true
  space                 | " "               | false
  hyphen                | "-"               | false
  full_width            | "＇"              | false
  doubled               | "'’"              | false
  doubled_letters       | "ʿʾ"              | false
  doubled_around_unseen | "'\u{ad}'"        | false
  doubled_around_accent | "'\u{301}'"       | false
  then_space            | "' "              | false
  after_hyphen          | "-ʻ"              | false
  then_non_joiner       | "'\u{200c}"       | false
}

type Edge = bare | quoted
type Tail = List<(Gap, Syllable)> where it.size <= 3
type Phrase { first: Syllable, tail: Tail, edge: Edge }

fn Phrase.spelled(self) -> Text {
  rest = @tail.map(((gap, syllable)) => "{gap.spelled}{syllable.spelled}").join("")
  quote = if @edge is :quoted { "'" } else { "" }
  "{quote}{@first.spelled}{rest}{quote}"
}

// Its plain words with each syllable apart, and then with its runs joined.
fn Phrase.spellings(self) -> List<Text> {
  var apart = Text(@first.plain), joined = Text(@first.plain)
  for (gap, syllable) in @tail {
    apart.add(" {syllable.plain}")
    joined.add(if gap.joins { syllable.plain } else { " {syllable.plain}" })
  }

  [apart, joined]
}

type Listing { name: Phrase, keywords: Phrase }
type Listings = List<Listing> where it.size <= 5

fn Listing.spellings(self) -> List<Text> { @name.spellings() + @keywords.spellings() }

fn Listing.matches(self, text: Str) -> Bool {
  words = " {@spellings().join(" ")}"
  text.words().all(typed => words.contains(" {typed}"))
}

// The server answers the first letter of `text` in full, and the traveler types the rest.
fn expect_narrowing(listings: [Listing], text: Str) {
  var given = List<Place>(), named = List<Place>(), others = List<Place>()
  for at, listing in listings {
    if not listing.matches(text[..1]) { continue }
    place = Place {
      id: "{at}",
      label: listing.name.spelled(),
      keywords: listing.keywords.spelled(),
    }

    given.push(place)
    if listing.name.spellings().has(Text(text)) {
      named.push(place)
    } else if listing.matches(text) {
      others.push(place)
    }
  }

  var session = Session(Settings { min_letters: 1 })
  _ = session.set_text(text[..1], 0s)
  drawn = session.reply(1, Found { places: given, is_complete: true }, 100ms).redraw
  view = session.set_text(text, 200ms).redraw else drawn
  ranked = named + others
  expect view?.rows == ranked and view?.status == :complete
  expect session.enter(300ms).outcome == :best_match(ranked[0])
}

test "narrowing finds and ranks a place in either spelling, and in no other" (listings: Listings) {
  for text in listings.flat_map(listing => listing.spellings()) {
    for size in 2..=text.size {
      if text[size - 1] != ' ' { expect_narrowing(listings, text[..size]) }
    }
  }
}
