// A whole Session's searching: what it sends and draws, which answer it uses, and when it tries
// again. The `pub` helpers are for other test files too, which can't look inside a Session.

import ./answers { Place }
import ./helpers { complete, cut_short, nothing, palma, paris, parma, place, places_of }
import ./search { Status }

// The box holds "par", and request 2 is asking for it. List 1 has the guesses Parma and Paris.
pub fn asking_for_par() -> Session {
  var session = Session(Settings {})
  _ = session.set_text("pa", 0s)
  _ = session.set_text("par", 180ms)
  _ = session.reply(1, cut_short([palma, parma, paris]), 200ms)
  expect session.tick(1s).send == Request { id: 2, text: "par" }
  expect session.drawn == View { list: 1, rows: [parma, paris], status: :provisional }
  session
}

// `text` is sent at 0, and answered with `found` at 100 ms.
pub fn answered(text: Str, found: Found, settings: Settings = Settings {}) -> Session {
  var session = Session(settings)
  _ = session.set_text(text, 0s)
  _ = session.reply(1, found, 100ms)
  session
}

// The last view that the gateway was told to draw.
pub fn last_view(session: Session) -> View { session.drawn }

pub fn shows(session: Session, labels: [Str], status: Status) -> Bool {
  session.drawn.rows == places_of(labels) and session.drawn.status == status
}

// Makes the text `text` at 200 ms, and expects no request.
pub fn narrow_to(edit session: Session, text: Str) {
  step = session.set_text(text, 200ms)
  expect step.send is none and step.wake_at is none
}

// The same, but a key at a time, from the start of `text` that's in the box.
pub fn type_on(edit session: Session, text: Str) {
  for c in text[session.search.text.size..].chars {
    narrow_to(edit session, "{session.search.text}{c}")
  }
}

// "san" is answered with `first`. Then "sa" is answered in full, and the text is "san" again.
fn retyped(first: Found) -> Session {
  var session = answered("san", first)
  _ = session.set_text("sa", 200ms)
  expect session.tick(1s).send == Request { id: 2, text: "sa" }
  _ = session.reply(2, complete(places_of(["Santiago", "Salzburg", "San Francisco"])), 1s)
  type_on(edit session, "san")
  session
}

test "a search is sent, drawn, and then narrowed with no second request" {
  var session = Session(default_settings())
  expect session.set_text("p", 0s) == nothing

  asked = session.set_text("pa", 100ms)
  expect asked.send == Request { id: 1, text: "pa" } and asked.wake_at == 5100ms
  expect asked.redraw == View { status: :provisional }

  answered = session.reply(1, complete([paris, palma]), 200ms)
  expect answered.redraw == View { list: 1, rows: [paris, palma], status: :complete }

  narrowed = session.set_text("pal", 300ms)
  expect narrowed.redraw == View { list: 2, rows: [palma], status: :complete }
  expect narrowed.send is none and narrowed.wake_at is none
}

test "a late reply doesn't replace the suggestions for newer text" {
  var session = Session(Settings {})
  _ = session.set_text("pa", 0s)
  _ = session.set_text("paris", 100ms)
  expect session.reply(2, complete([paris]), 200ms).cancel == [1]
  expect session.reply(1, complete([palma, parma]), 300ms).redraw is none
}

test "time never goes back" {
  var session = asking_for_par()
  expect session.set_text("Palma de Mallorca", -1h).wake_at == 6s
}

test "backspacing and retyping doesn't change where Enter goes" {
  var session = retyped(complete(places_of(["San Francisco", "Santiago"])))
  expect shows(session, ["San Francisco", "Santiago"], :complete)
  expect session.enter(2s).outcome == :best_match(place("San Francisco"))
}

test "the text's own answer is used even if it was cut short, but not for longer text" {
  var session = retyped(cut_short(places_of(["San Francisco"])))
  expect shows(session, ["San Francisco"], :partial)
  type_on(edit session, "sant")
  expect shows(session, ["Santiago"], :complete)
}

test "an empty answer that's cut short is an answer, and isn't asked for again" {
  var session = asking_for_par()
  expect session.reply(2, cut_short([]), 2s).redraw == View { list: 2, status: :partial }

  step = session.enter(3s)
  expect step.outcome == :as_typed("par") and step.send is none
}

test "a failed search keeps its guesses" {
  var session = asking_for_par()
  step = each(session.request_failed(2, 2s), session.tick(6s))
  expect step.redraw == View { list: 1, rows: [parma, paris], status: :failed }
  expect step.wake_at is none
}

test "a request that timed out before Enter is tried again, even if its tick is late" {
  var session = Session(Settings {})
  _ = session.set_text("paris", 0s)
  if each(true, false) { _ = session.tick(5s) }

  step = session.enter(5001ms)
  expect step.send == Request { id: 2, text: "paris" } and step.outcome is none
  expect session.reply(2, complete([paris]), 5.2s).outcome == :best_match(paris)
}

test "an edit back to text whose request has timed out tries again, even if its tick is late" {
  var session = Session(Settings {})
  _ = session.set_text("pa", 0s)
  _ = session.set_text("paris", 4s)
  if each(true, false) { _ = session.tick(5s) }

  _ = session.set_text("pa", 5001ms)
  expect session.drawn.status is :provisional
  expect session.tick(5.5s).send == Request { id: 3, text: "pa" }
}

test "a narrowed list has the exact name first, and Enter takes it, with no request" {
  var session = answered("yo", complete(places_of(["New York", "York"])))
  _ = session.set_text("yor", 200ms)
  expect shows(session, ["New York", "York"], :complete)

  narrowed = session.set_text("york", 300ms)
  expect shows(session, ["York", "New York"], :complete)
  expect narrowed.send is none and narrowed.wake_at is none

  entered = session.enter(400ms)
  expect entered.outcome == :best_match(place("York")) and entered.send is none
}

test "a name ends at a comma, and is first only while it's the text" {
  labels: List<Str> = ["Barcelona, Spain", "Bariloche, Argentina", "Bari, Italy"]
  var session = answered("ba", complete(places_of(labels)))
  _ = session.set_text("BARI", 200ms)
  expect shows(session, ["Bari, Italy", "Bariloche, Argentina"], :complete)
  _ = session.set_text("BAR", 300ms)
  expect shows(session, labels, :complete)
}

test "an Enter that's waiting takes the exact name from a reply for earlier text" {
  var session = Session(Settings {})
  _ = session.set_text("or", 0s)
  _ = session.set_text("orleans", 100ms)
  expect session.enter(200ms).outcome is none

  step = session.reply(1, complete(places_of(["Orlando", "New Orleans", "Orléans"])), 300ms)
  expect step.outcome == :best_match(place("Orléans"))
}

test "an exact name is put first before the list is cut to its rows" {
  found = complete(places_of(["Salzburg", "Salvador", "Salem", "Sal (Cape Verde)"]))
  var session = answered("sa", found, Settings { max_rows: 2 })
  _ = session.set_text("sal", 200ms)
  expect shows(session, ["Sal (Cape Verde)", "Salzburg"], :partial)
}

test "places of the same name keep the server's order" {
  labels: List<Str> = ["Victoria Falls", "Victoria, Seychelles", "Vienna", "Victoria, Canada"]
  var session = answered("vi", complete(places_of(labels)))
  _ = session.set_text("victoria", 200ms)
  expect shows(session, ["Victoria, Seychelles", "Victoria, Canada", "Victoria Falls"], :complete)
}

test "the server's answer for that very text keeps its order" {
  var session = answered("york", complete(places_of(["New York", "York"])))
  _ = session.set_text(each("york", "York "), 200ms)
  expect shows(session, ["New York", "York"], :complete)
  expect session.enter(300ms).outcome == :best_match(place("New York"))
}

test "an exact name isn't put first among guesses, and Enter doesn't take it" {
  var session = answered("yo", cut_short(places_of(["New York", "York"])))
  _ = session.set_text("york", 200ms)
  expect shows(session, ["New York", "York"], :provisional)

  step = session.enter(250ms)
  expect step.send == Request { id: 2, text: "york" } and step.outcome is none
}

// The parts of a label. `plain` is written by hand, so the next tests share no code with the
// library.
table Name | spelled: Str | plain: Str {
  york     | "York"       | "york"
  accented | " YÖRK."     | "york"
  longer   | "Yorktown"   | "yorktown"
  doubled  | "York York"  | "york york"
  new_york | "New York"   | "new york"
  hyphened | "new-york"   | "new york"
  reversed | "York/New"   | "york new"
}

table Region    | spelled: Str   | plain: Str {
  absent        | ""             | ""
  comma         | ", New York"   | "new york"
  bracket       | " (York)"      | "york"
  comma_first   | ",UK (New)"    | "uk new"
  bracket_first | "(UK), York"   | "uk york"
  wide_comma    | "，York (UK)"  | "york uk"
  wide_bracket  | "（UK, York）" | "uk york"
  ideographic   | "、New York"   | "new york"
  arabic        | "، UK"         | "uk"
}

type Listing { name: Name, region: Region, has_keywords: Bool }

fn Listing.spelled(self) -> Text { "{@name.spelled}{@region.spelled}" }

fn Listing.plain(self) -> Text { "{@name.plain} {@region.plain}".trim() }

fn Listing.matches(self, text: Str) -> Bool {
  words = " {@plain()} {if @has_keywords { "new york" } else { "" }}"
  text.words().all(typed => words.contains(" {typed}"))
}

// The server answers the first two letters of `plain` in full, and the traveler types `spelled`.
fn expect_ranking(listings: [Listing], spelled: Str, plain: Str, max_rows: Int, is_waiting: Bool) {
  earlier_text = plain[..2]
  var given = List<Place>(), named = List<Place>(), whole = List<Place>(), others = List<Place>()
  for at, listing in listings {
    if not listing.matches(earlier_text) { continue }
    listed = Place {
      id: "{at}",
      label: listing.spelled(),
      keywords: if listing.has_keywords { "New York" } else { "" },
    }

    given.push(listed)
    if listing.name.plain == plain {
      named.push(listed)
    } else if listing.plain() == plain {
      whole.push(listed)
    } else if listing.matches(plain) {
      others.push(listed)
    }
  }

  ranked = named + whole + others
  var session = Session(Settings { max_rows, max_places: max(given.size, 1) })
  _ = session.set_text(earlier_text, 0s)
  step = if is_waiting {
    _ = session.set_text(spelled, 100ms)
    _ = session.enter(200ms)
    session.reply(1, complete(given), 300ms)
  } else {
    _ = session.reply(1, complete(given), 100ms)
    expect session.set_text(spelled, 200ms).send is none
    expect session.drawn.rows == ranked.first_items(max_rows)
    session.enter(300ms)
  }

  expected: Outcome = if ranked.first() is some(top) {
    :best_match(top)
  } else {
    :as_typed(spelled)
  }

  expect step.outcome == expected and step.send is none
}

test "whatever the server's order, a narrowed list has exact names first, and Enter takes one" (
  listings: List<Listing>,
  typed: Name,
  is_waiting: Bool,
) {
  expect_ranking(listings, typed.spelled, typed.plain, each(1, 3, 1000), is_waiting)
}

test "whatever the server's order, a label that's typed in full comes next after exact names" (
  above: List<Listing>,
  typed: Listing,
  below: List<Listing>,
  is_waiting: Bool,
) {
  listings = above + [typed] + below
  expect_ranking(listings, typed.spelled(), typed.plain(), each(1, 3, 1000), is_waiting)
}

// A phone's keyboard puts U+FE0F, which can't be seen, after emoji such as these.
test "an emoji after the text doesn't hide its matches" {
  var session = answered("pa", complete([parma, paris]))
  _ = session.set_text(each("paris ✈\u{fe0f}", "paris❤\u{fe0f}"), 200ms)
  expect session.drawn.rows == [paris]
  expect session.enter(300ms).outcome == :best_match(paris)
}

test "an emoji in a label is no part of its name" {
  var session = answered("yo", complete(places_of(["✈\u{fe0f} New York", "✈\u{fe0f} York"])))
  _ = session.set_text("york", 200ms)
  expect session.enter(300ms).outcome == :best_match(place("✈\u{fe0f} York"))
}

// U+E0100 only picks one way of drawing the character before it.
test "a place is found however its characters are drawn" {
  var session = answered("葛", complete(places_of(["葛西", "葛\u{e0100}飾区"])))
  _ = session.set_text("葛飾", 200ms)
  expect shows(session, ["葛\u{e0100}飾区"], :complete)
}

test "a place is found and named without its apostrophe" {
  xian = "Xi{each("'", "‘", "’", "ʻ", "ʼ")}an"
  var session = answered("xi", complete(places_of(["Xiamen", "Xiangyang", xian])))
  type_on(edit session, "xia")
  expect shows(session, ["Xiamen", "Xiangyang", xian], :complete)
  type_on(edit session, "xian")
  expect shows(session, [xian, "Xiangyang"], :complete)
  expect session.enter(300ms).outcome == :best_match(place(xian))
}

test "a name is exact with or without its apostrophe" {
  var session = answered("st", complete(places_of(["St. Johnsbury", "St. John’s, Canada"])))
  type_on(edit session, each("st johns", "st john's"))
  expect shows(session, ["St. John’s, Canada", "St. Johnsbury"], :complete)
}

test "a hyphen joins no words, and a typed apostrophe still ends one" {
  var session = answered("xi", complete(places_of(["Xian", "Xi-an", "Xi'an"])))
  type_on(edit session, "xian")
  expect shows(session, ["Xian", "Xi'an"], :complete)
  _ = session.set_text("xi'an", 300ms)
  expect shows(session, ["Xi-an", "Xi'an"], :complete)
}

test "only a whole run is joined, in a label or its keywords" {
  lihue = Place { id: "LIH", label: "Lihue", keywords: "Kauaʻi" }
  var session = answered("ka", complete([place("Ka'a'awa"), lihue]))
  type_on(edit session, "kaaawa")
  expect shows(session, ["Ka'a'awa"], :complete)
  _ = session.set_text("kauai", 300ms)
  expect session.drawn.rows == [lihue] and session.drawn.status is :complete
  _ = session.set_text("ka aawa", 400ms)
  expect shows(session, [], :complete)
}

test "an answer is narrowed though a place only matches without its apostrophe" {
  var session = answered("la", complete(places_of(["Lagos", "L'Aquila"])))
  type_on(edit session, "laq")
  expect shows(session, ["L'Aquila"], :complete)
  expect session.tick(1h) == nothing
}

test "a name ends at another script's comma or bracket" {
  kyoto = each("京都（日本）", "京都，日本", "京都、日本", "京都،日本")
  var session = answered("京", complete(places_of(["京都府", kyoto])))
  type_on(edit session, "京都")
  expect shows(session, [kyoto, "京都府"], :complete)
  expect session.enter(300ms).outcome == :best_match(place(kyoto))
}

const virginias: List<Str> = ["West Virginia, United States", "Virginia, United States"]

test "a label that's typed in full comes first, and Enter takes it" {
  var session = answered("vi", complete(places_of(virginias)))
  narrow_to(edit session, each("Virginia, United States", "virginia united states"))
  expect shows(session, virginias.reversed(), :complete)
  expect session.enter(300ms).outcome == :best_match(place("Virginia, United States"))
}

test "a label that's partly typed earns nothing" {
  var session = answered("vi", complete(places_of(virginias)))
  narrow_to(edit session, "virginia united")
  expect shows(session, virginias, :complete)
}

test "a whole label isn't put first in the server's answer for that very text" {
  var session = answered("Virginia, United States", complete(places_of(virginias)))
  expect shows(session, virginias, :complete)
  expect session.enter(300ms).outcome == :best_match(place("West Virginia, United States"))
}

test "a whole label isn't put first among guesses" {
  var session = answered("vi", cut_short(places_of(virginias)))
  _ = session.set_text("Virginia, United States", 200ms)
  expect shows(session, virginias, :provisional)
}

test "a whole label comes after an exact name, before the list is cut to its rows" {
  found = complete(places_of(["Disneyland Paris, France", "Paris, France", "Paris France (hotel)"]))
  var session = answered("pa", found, Settings { max_rows: 2 })
  narrow_to(edit session, "Paris, France")
  expect shows(session, ["Paris France (hotel)", "Paris, France"], :partial)
}

test "a whole label is exact with or without its apostrophe" {
  var session = answered("xi", complete(places_of(["Xi'an North, China", "Xi'an, China"])))
  narrow_to(edit session, each("xian china", "xi'an, china"))
  expect shows(session, ["Xi'an, China", "Xi'an North, China"], :complete)
}

test "a romanized Arabic name is found from a plain keyboard" {
  maan = "Ma{each("ʿ", "ʾ", "ʹ", "\u{02ba}", "ʽ", "ꞌ", "Ꞌ")}ān"
  var session = answered("ma", complete(places_of(["Maanshan", maan])))
  if each(true, false) {
    narrow_to(edit session, each("ma'an", "ma an", "maʿan"))
    expect shows(session, [maan], :complete)
  } else {
    narrow_to(edit session, "maan")
    expect shows(session, [maan, "Maanshan"], :complete)
  }

  expect session.enter(300ms).outcome == :best_match(place(maan))
}

test "a mark that only looks like an apostrophe joins no words" {
  var session = answered("ma", complete(places_of(["Maanshan", "Ma{each("′", "＇", "´")}ān"])))
  narrow_to(edit session, "maan")
  expect shows(session, ["Maanshan"], :complete)
}

test "a name is exact without the mark that ends it" {
  var session = answered("tv", complete(places_of(["Tverskaya", "Tverʹ"])))
  narrow_to(edit session, "tver")
  expect shows(session, ["Tverʹ", "Tverskaya"], :complete)
  expect session.enter(300ms).outcome == :best_match(place("Tverʹ"))
}

test "a name is exact without the mark that begins it" {
  var session = answered("am", complete(places_of(["Amman Airport", "ʿAmmān"])))
  narrow_to(edit session, "amman")
  expect shows(session, ["ʿAmmān", "Amman Airport"], :complete)
}

const sakuras: List<Str> = ["Hotel Sakura", "Hotel Sakura Ⅱ", "Hotel Sakura Ⅰ"]

test "a numeral that's typed in full gives its own place" {
  var session = answered("ho", complete(places_of(sakuras)))
  narrow_to(edit session, each("Hotel Sakura Ⅱ", "hotel sakura ii"))
  expect shows(session, ["Hotel Sakura Ⅱ"], :complete)
  expect session.enter(300ms).outcome == :best_match(place("Hotel Sakura Ⅱ"))
}

test "a Roman numeral counts as its letters, and not as its value" {
  var session = answered("ho", complete(places_of(sakuras)))
  narrow_to(edit session, "hotel sakura i")
  expect shows(session, ["Hotel Sakura Ⅰ", "Hotel Sakura Ⅱ"], :complete)
  narrow_to(edit session, "hotel sakura 2")
  expect shows(session, [], :complete)
}

test "a numeral's plain form is part of the name, even in brackets" {
  hotel = "Hotel {each("⑵", "②", "²")}"
  var session = answered("ho", complete(places_of(["Hotel 2 Annex", hotel])))
  narrow_to(edit session, "hotel 2")
  expect shows(session, [hotel, "Hotel 2 Annex"], :complete)
}

test "a numeral with no plain form counts as itself" {
  var session = answered("ho", complete(places_of(["Hotel ❶", "Hotel ❷"])))
  narrow_to(edit session, "Hotel ❷")
  expect shows(session, ["Hotel ❷"], :complete)
}

test "editing a numeral starts a new search, which Enter waits for" {
  var session = answered("Hotel Sakura Ⅰ", cut_short(places_of(["Hotel Sakura Ⅰ"])))
  _ = session.set_text("Hotel Sakura Ⅱ", 200ms)
  expect shows(session, [], :provisional)

  entered = session.enter(210ms)
  expect entered.send == Request { id: 2, text: "Hotel Sakura Ⅱ" } and entered.outcome is none
  expect session.reply(2, complete(places_of(["Hotel Sakura Ⅱ"])), 300ms).outcome
    == :best_match(place("Hotel Sakura Ⅱ"))
}
