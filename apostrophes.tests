// Apostrophes: which marks they are, and that a place is found and named in both its spellings.

import ./answers { Found }
import ./helpers { complete, marks, nothing, place, places_of }
import ./places { Place }
import ./settings { Settings }
import ./typeahead { Session, answered, narrow_to, shows, type_on }
import ./words { Spellings, Words }

const apostrophes = [
  '\u{27}', '\u{2b9}', '\u{2ba}', '\u{2bb}', '\u{2bc}', '\u{2bd}', '\u{2be}', '\u{2bf}',
  '\u{2018}', '\u{2019}', '\u{a78b}', '\u{a78c}',
]

// The parts of a drawn label. The columns are written by hand, so this model shares no code with
// the library.
table Syllable | spelled: Str | plain: Str {
  ka           | "Ka"         | "ka"
  a            | "Ā"          | "a"
  awa          | "awa"        | "awa"
}

table Gap               | spelled: Str      | joins: Bool {
  straight              | "'"               | true
  opening               | "‘"               | true
  closing               | "’"               | true
  okina                 | "ʻ"               | true
  modifier              | "ʼ"               | true
  ayn                   | "ʿ"               | true
  hamza                 | "ʾ"               | true
  soft_sign             | "ʹ"               | true
  hard_sign             | "\u{02ba}"        | true
  reversed_comma        | "ʽ"               | true
  saltillo              | "ꞌ"               | true
  capital_saltillo      | "Ꞌ"               | true
  with_unseen           | "\u{ad}'\u{200d}" | true
  with_accent           | "\u{301}’"        | true
  space                 | " "               | false
  hyphen                | "-"               | false
  full_width            | "＇"              | false
  doubled               | "'’"              | false
  doubled_letters       | "ʿʾ"              | false
  doubled_around_unseen | "'\u{ad}'"        | false
  doubled_around_accent | "'\u{301}'"       | false
  then_space            | "' "              | false
  after_hyphen          | "-ʻ"              | false
  then_non_joiner       | "'\u{200c}"       | false
}

type Edge = bare | quoted
type Tail = List<(Gap, Syllable)> where it.size <= 3
type Phrase { first: Syllable, tail: Tail, edge: Edge }

fn Phrase.spelled(self) -> Text {
  rest = @tail.map(((gap, syllable)) => "{gap.spelled}{syllable.spelled}").join("")
  quote = if @edge is :quoted { "'" } else { "" }
  "{quote}{@first.spelled}{rest}{quote}"
}

// Its plain words with each syllable apart, and then with its runs joined.
fn Phrase.spellings(self) -> List<Text> {
  var apart = Text(@first.plain), joined = Text(@first.plain)
  for (gap, syllable) in @tail {
    apart.add(" {syllable.plain}")
    joined.add(if gap.joins { syllable.plain } else { " {syllable.plain}" })
  }

  [apart, joined]
}

type Listing { name: Phrase, keywords: Phrase }
type Listings = List<Listing> where it.size <= 5

fn Listing.spellings(self) -> List<Text> { @name.spellings() + @keywords.spellings() }

fn Listing.matches(self, text: Str) -> Bool {
  words = " {@spellings().join(" ")}"
  text.words().all(typed => words.contains(" {typed}"))
}

// The server answers the first letter of `text` in full, and the traveler types the rest.
fn expect_narrowing(listings: [Listing], text: Str) {
  var given = List<Place>(), named = List<Place>(), others = List<Place>()
  for at, listing in listings {
    if not listing.matches(text[..1]) { continue }
    place = Place {
      id: "{at}",
      label: listing.name.spelled(),
      keywords: listing.keywords.spelled(),
    }

    given.push(place)
    if listing.name.spellings().has(Text(text)) {
      named.push(place)
    } else if listing.matches(text) {
      others.push(place)
    }
  }

  var session = Session(Settings { min_letters: 1 })
  _ = session.set_text(text[..1], 0s)
  drawn = session.reply(1, Found { places: given, is_complete: true }, 100ms).redraw
  view = session.set_text(text, 200ms).redraw else drawn
  ranked = named + others
  expect view?.rows == ranked and view?.status == :complete
  expect session.enter(300ms).outcome == :best_match(ranked[0])
}

test "a place is found and named without its apostrophe" {
  xian = "Xi{each("'", "‘", "’", "ʻ", "ʼ")}an"
  var session = answered("xi", complete(places_of(["Xiamen", "Xiangyang", xian])))
  type_on(edit session, "xia")
  expect shows(session, ["Xiamen", "Xiangyang", xian], :complete)
  type_on(edit session, "xian")
  expect shows(session, [xian, "Xiangyang"], :complete)
  expect session.enter(300ms).outcome == :best_match(place(xian))
}

test "a name is exact with or without its apostrophe" {
  var session = answered("st", complete(places_of(["St. Johnsbury", "St. John’s, Canada"])))
  type_on(edit session, each("st johns", "st john's"))
  expect shows(session, ["St. John’s, Canada", "St. Johnsbury"], :complete)
}

test "a hyphen joins no words, and a typed apostrophe still ends one" {
  var session = answered("xi", complete(places_of(["Xian", "Xi-an", "Xi'an"])))
  type_on(edit session, "xian")
  expect shows(session, ["Xian", "Xi'an"], :complete)
  _ = session.set_text("xi'an", 300ms)
  expect shows(session, ["Xi-an", "Xi'an"], :complete)
}

test "only a whole run is joined, in a label or its keywords" {
  lihue = Place { id: "LIH", label: "Lihue", keywords: "Kauaʻi" }
  var session = answered("ka", complete([place("Ka'a'awa"), lihue]))
  type_on(edit session, "kaaawa")
  expect shows(session, ["Ka'a'awa"], :complete)
  _ = session.set_text("kauai", 300ms)
  expect session.drawn.rows == [lihue] and session.drawn.status is :complete
  _ = session.set_text("ka aawa", 400ms)
  expect shows(session, [], :complete)
}

test "an answer is narrowed though a place only matches without its apostrophe" {
  var session = answered("la", complete(places_of(["Lagos", "L'Aquila"])))
  type_on(edit session, "laq")
  expect shows(session, ["L'Aquila"], :complete)
  expect session.tick(1h) == nothing
}

test "a whole label is exact with or without its apostrophe" {
  var session = answered("xi", complete(places_of(["Xi'an North, China", "Xi'an, China"])))
  narrow_to(edit session, each("xian china", "xi'an, china"))
  expect shows(session, ["Xi'an, China", "Xi'an North, China"], :complete)
}

test "a romanized Arabic name is found from a plain keyboard" {
  maan = "Ma{each("ʿ", "ʾ", "ʹ", "\u{02ba}", "ʽ", "ꞌ", "Ꞌ")}ān"
  var session = answered("ma", complete(places_of(["Maanshan", maan])))
  if each(true, false) {
    narrow_to(edit session, each("ma'an", "ma an", "maʿan"))
    expect shows(session, [maan], :complete)
  } else {
    narrow_to(edit session, "maan")
    expect shows(session, [maan, "Maanshan"], :complete)
  }

  expect session.enter(300ms).outcome == :best_match(place(maan))
}

test "a mark that only looks like an apostrophe joins no words" {
  var session = answered("ma", complete(places_of(["Maanshan", "Ma{each("′", "＇", "´")}ān"])))
  narrow_to(edit session, "maan")
  expect shows(session, ["Maanshan"], :complete)
}

test "a name is exact without the mark that ends it" {
  var session = answered("tv", complete(places_of(["Tverskaya", "Tverʹ"])))
  narrow_to(edit session, "tver")
  expect shows(session, ["Tverʹ", "Tverskaya"], :complete)
  expect session.enter(300ms).outcome == :best_match(place("Tverʹ"))
}

test "a name is exact without the mark that begins it" {
  var session = answered("am", complete(places_of(["Amman Airport", "ʿAmmān"])))
  narrow_to(edit session, "amman")
  expect shows(session, ["ʿAmmān", "Amman Airport"], :complete)
}

test "of all the marks, only the twelve apostrophes join words" {
  joining = marks().filter(c => Words.of("xy").finds(Place { id: "", label: "x{c}y" }.words()))
  expect joining == apostrophes
}

test "wherever an apostrophe is written, it makes no difference which one it is" (
  parts: List<Text>,
) {
  plain = parts.join("'")
  written = parts.join("{each(apostrophes)}")
  expect Spellings.of(written) == Spellings.of(plain)
  expect Place { id: "", label: written, keywords: written }.words()
    == Place { id: "", label: plain, keywords: plain }.words()
}

test "the Greek numeral sign has the words of the apostrophe that it's normalized to" {
  expect Words.of("Β\u{374} Ζώνη") == Words.of("Β\u{2b9} Ζώνη")
}

test "narrowing finds and ranks a place in either spelling, and in no other" (listings: Listings) {
  for text in listings.flat_map(listing => listing.spellings()) {
    for size in 2..=text.size {
      if text[size - 1] != ' ' { expect_narrowing(listings, text[..size]) }
    }
  }
}
