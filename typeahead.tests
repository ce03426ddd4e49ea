import ./answers { Place }
import ./helpers { complete, cut_short, nothing, palma, paris, parma, place, places_of }
import ./search { Status }

// The box holds "par", and request 2 is asking for it. List 1 has the guesses Parma and Paris.
fn asking_for_par() -> Session {
  var session = Session(Settings {})
  _ = session.set_text("pa", 0s)
  _ = session.set_text("par", 180ms)
  _ = session.reply(1, cut_short([palma, parma, paris]), 200ms)
  expect session.tick(1s).send == Request { id: 2, text: "par" }
  expect session.drawn == View { list: 1, rows: [parma, paris], status: :provisional }
  session
}

test "a search is sent, drawn, and then narrowed with no second request" {
  var session = Session(default_settings())
  expect session.set_text("p", 0s) == nothing

  asked = session.set_text("pa", 100ms)
  expect asked.send == Request { id: 1, text: "pa" } and asked.wake_at == 5100ms
  expect asked.redraw == View { status: :provisional }

  answered = session.reply(1, complete([paris, palma]), 200ms)
  expect answered.redraw == View { list: 1, rows: [paris, palma], status: :complete }

  narrowed = session.set_text("pal", 300ms)
  expect narrowed.redraw == View { list: 2, rows: [palma], status: :complete }
  expect narrowed.send is none and narrowed.wake_at is none
}

test "a late reply doesn't replace the suggestions for newer text" {
  var session = Session(Settings {})
  _ = session.set_text("pa", 0s)
  _ = session.set_text("paris", 100ms)
  expect session.reply(2, complete([paris]), 200ms).cancel == [1]
  expect session.reply(1, complete([palma, parma]), 300ms).redraw is none
}

test "an answer waits for the highlight to go" {
  var session = asking_for_par()
  expect session.arrow(:down, 1, 1s).redraw?.highlight == 0
  expect session.reply(2, complete([paris, parma]), 2s).redraw is none
  expect session.set_text("par", 2s).redraw is none

  released = each(session.arrow(:up, 1, 3s), session.set_text("par ", 3s))
  expect released.redraw == View { list: 2, rows: [paris, parma], status: :complete }
}

test "a failed search keeps its guesses" {
  var session = asking_for_par()
  step = each(session.request_failed(2, 2s), session.tick(6s))
  expect step.redraw == View { list: 1, rows: [parma, paris], status: :failed }
  expect step.wake_at is none
}

test "time never goes back" {
  var session = asking_for_par()
  expect session.set_text("Palma de Mallorca", -1h).wake_at == 6s
}

test "Enter selects the highlighted place, whatever has arrived since" {
  var session = asking_for_par()
  _ = session.arrow(:down, 1, 1s)
  _ = session.reply(2, complete([paris]), 2s)
  step = session.enter(3s)
  expect step.outcome == :selected(parma)
  expect step.redraw == View { list: 2 }
}

test "Down and Enter select the place on screen, though a redraw was on its way" {
  var session = asking_for_par()
  expect session.reply(2, complete([paris, parma]), 2s).redraw?.list == 2
  _ = session.arrow(:down, 1, 2s)
  expect session.enter(2s).outcome == :selected(parma)
}

test "Enter waits for the text's own answer, and doesn't take a guess" {
  var session = asking_for_par()
  expect session.enter(1s) == Step { ..nothing, wake_at: 2500ms }
  expect session.enter(2s) == Step { ..nothing, wake_at: 2500ms }
  expect session.reply(2, cut_short([paris, parma]), 2s).outcome == :best_match(paris)
}

test "Enter sends a held request at once, and a complete earlier answer can settle it" {
  var session = Session(Settings {})
  _ = session.set_text("pa", 0s)
  expect session.set_text("pal", 100ms).send is none
  expect session.enter(150ms).send == Request { id: 2, text: "pal" }

  step = session.reply(1, complete([paris, palma]), 200ms)
  expect step.outcome == :best_match(palma) and step.cancel == [2]
}

test "Enter needs no wait once the answer is in" {
  var session = asking_for_par()
  _ = session.reply(2, complete([paris, parma]), 2s)
  _ = session.set_text("parm", 3s)
  step = session.enter(3s)
  expect step.outcome == :best_match(parma) and step.send is none
}

test "with no match or no answer, Enter submits the text" {
  var session = asking_for_par()
  _ = session.enter(1s)
  step = each(session.reply(2, complete([]), 2s), session.request_failed(2, 2s), session.tick(2.5s))
  expect step.outcome == :as_typed("par") and step.wake_at is none
}

test "Enter asks for text that's short, or whose search failed" {
  var session = Session(Settings {})
  _ = session.set_text("Y", 0s)
  expect session.enter(1s).send == Request { id: 1, text: "Y" }

  session = asking_for_par()
  _ = session.request_failed(2, 1s)
  expect session.enter(2s).send == Request { id: 3, text: "par" }
}

test "Enter submits at once what can't be searched for" {
  text = each("", "?!", "a".repeat(257))
  var session = Session(Settings {})
  _ = session.set_text(text, 0s)
  expect session.enter(1s) == Step { ..nothing, outcome: :as_typed(text) }
}

test "an edit or a highlight calls off an Enter that's waiting" {
  var session = asking_for_par()
  _ = session.enter(1s)
  _ = each(session.set_text("parm", 2s), session.arrow(:down, 1, 2s))
  expect session.reply(2, complete([paris, parma]), 2s).outcome is none
  expect session.tick(1h).outcome is none
}

test "after an outcome, keys do nothing until the next edit" {
  var session = asking_for_par()
  _ = session.arrow(:down, 1, 1s)
  expect session.enter(1s).cancel == [2]
  expect session.enter(1s) == nothing
  expect session.arrow(:down, 1, 1s) == nothing
  expect session.set_text("par", 2s).send == Request { id: 3, text: "par" }
}

fn answered(text: Str, found: Found, settings: Settings = Settings {}) -> Session {
  var session = Session(settings)
  _ = session.set_text(text, 0s)
  _ = session.reply(1, found, 100ms)
  session
}

fn Session.shows(self, labels: [Str], status: Status) -> Bool {
  @drawn.rows == places_of(labels) and @drawn.status == status
}

test "a narrowed list has the exact name first, and Enter takes it, with no request" {
  var session = answered("yo", complete(places_of(["New York", "York"])))
  _ = session.set_text("yor", 200ms)
  expect session.shows(["New York", "York"], :complete)

  narrowed = session.set_text("york", 300ms)
  expect session.shows(["York", "New York"], :complete)
  expect narrowed.send is none and narrowed.wake_at is none

  entered = session.enter(400ms)
  expect entered.outcome == :best_match(place("York")) and entered.send is none
}

test "a name ends at a comma, and is first only while it's the text" {
  labels: List<Str> = ["Barcelona, Spain", "Bariloche, Argentina", "Bari, Italy"]
  var session = answered("ba", complete(places_of(labels)))
  _ = session.set_text("BARI", 200ms)
  expect session.shows(["Bari, Italy", "Bariloche, Argentina"], :complete)
  _ = session.set_text("BAR", 300ms)
  expect session.shows(labels, :complete)
}

test "an Enter that's waiting takes the exact name from a reply for earlier text" {
  var session = Session(Settings {})
  _ = session.set_text("or", 0s)
  _ = session.set_text("orleans", 100ms)
  expect session.enter(200ms).outcome is none

  step = session.reply(1, complete(places_of(["Orlando", "New Orleans", "Orléans"])), 300ms)
  expect step.outcome == :best_match(place("Orléans"))
}

test "an exact name is put first before the list is cut to its rows" {
  found = complete(places_of(["Salzburg", "Salvador", "Salem", "Sal (Cape Verde)"]))
  var session = answered("sa", found, Settings { max_rows: 2 })
  _ = session.set_text("sal", 200ms)
  expect session.shows(["Sal (Cape Verde)", "Salzburg"], :partial)
}

test "places of the same name keep the server's order" {
  labels: List<Str> = ["Victoria Falls", "Victoria, Seychelles", "Vienna", "Victoria, Canada"]
  var session = answered("vi", complete(places_of(labels)))
  _ = session.set_text("victoria", 200ms)
  expect session.shows(["Victoria, Seychelles", "Victoria, Canada", "Victoria Falls"], :complete)
}

test "the server's answer for that very text keeps its order" {
  var session = answered("york", complete(places_of(["New York", "York"])))
  _ = session.set_text(each("york", "York "), 200ms)
  expect session.shows(["New York", "York"], :complete)
  expect session.enter(300ms).outcome == :best_match(place("New York"))
}

test "an exact name isn't put first among guesses, and Enter doesn't take it" {
  var session = answered("yo", cut_short(places_of(["New York", "York"])))
  _ = session.set_text("york", 200ms)
  expect session.shows(["New York", "York"], :provisional)

  step = session.enter(250ms)
  expect step.send == Request { id: 2, text: "york" } and step.outcome is none
}

test "Down and Enter select the place on screen, though an exact name has since been put first" {
  var session = answered("yo", complete(places_of(["New York", "York"])))
  on_page = session.drawn.list
  _ = session.set_text("yor", 200ms)
  _ = session.set_text("york", 300ms)
  _ = session.arrow(:down, on_page, 310ms)
  expect session.enter(400ms).outcome == :selected(place("New York"))
}

// The parts of a label. `plain` is written by hand, so the next tests share no code with the
// library.
table Name | spelled: Str | plain: Str {
  york     | "York"       | "york"
  accented | " YÖRK."     | "york"
  longer   | "Yorktown"   | "yorktown"
  doubled  | "York York"  | "york york"
  new_york | "New York"   | "new york"
  hyphened | "new-york"   | "new york"
  reversed | "York/New"   | "york new"
}

table Region    | spelled: Str   | plain: Str {
  absent        | ""             | ""
  comma         | ", New York"   | "new york"
  bracket       | " (York)"      | "york"
  comma_first   | ",UK (New)"    | "uk new"
  bracket_first | "(UK), York"   | "uk york"
  wide_comma    | "，York (UK)"  | "york uk"
  wide_bracket  | "（UK, York）" | "uk york"
  ideographic   | "、New York"   | "new york"
  arabic        | "، UK"         | "uk"
}

type Listing { name: Name, region: Region, has_keywords: Bool }

fn Listing.spelled(self) -> Text { "{@name.spelled}{@region.spelled}" }

fn Listing.plain(self) -> Text { "{@name.plain} {@region.plain}".trim() }

fn Listing.matches(self, text: Str) -> Bool {
  words = " {@plain()} {if @has_keywords { "new york" } else { "" }}"
  text.words().all(typed => words.contains(" {typed}"))
}

// The server answers the first two letters of `plain` in full, and the traveler types `spelled`.
fn expect_ranking(listings: [Listing], spelled: Str, plain: Str, max_rows: Int, is_waiting: Bool) {
  earlier_text = plain[..2]
  var given = List<Place>(), named = List<Place>(), whole = List<Place>(), others = List<Place>()
  for at, listing in listings {
    if not listing.matches(earlier_text) { continue }
    listed = Place {
      id: "{at}",
      label: listing.spelled(),
      keywords: if listing.has_keywords { "New York" } else { "" },
    }

    given.push(listed)
    if listing.name.plain == plain {
      named.push(listed)
    } else if listing.plain() == plain {
      whole.push(listed)
    } else if listing.matches(plain) {
      others.push(listed)
    }
  }

  ranked = named + whole + others
  var session = Session(Settings { max_rows, max_places: max(given.size, 1) })
  _ = session.set_text(earlier_text, 0s)
  step = if is_waiting {
    _ = session.set_text(spelled, 100ms)
    _ = session.enter(200ms)
    session.reply(1, complete(given), 300ms)
  } else {
    _ = session.reply(1, complete(given), 100ms)
    expect session.set_text(spelled, 200ms).send is none
    expect session.drawn.rows == ranked.first_items(max_rows)
    session.enter(300ms)
  }

  expected: Outcome = if ranked.first() is some(top) {
    :best_match(top)
  } else {
    :as_typed(spelled)
  }

  expect step.outcome == expected and step.send is none
}

test "whatever the server's order, a narrowed list has exact names first, and Enter takes one" (
  listings: List<Listing>,
  typed: Name,
  is_waiting: Bool,
) {
  expect_ranking(listings, typed.spelled, typed.plain, each(1, 3, 1000), is_waiting)
}

test "whatever the server's order, a label that's typed in full comes next after exact names" (
  above: List<Listing>,
  typed: Listing,
  below: List<Listing>,
  is_waiting: Bool,
) {
  listings = above + [typed] + below
  expect_ranking(listings, typed.spelled(), typed.plain(), each(1, 3, 1000), is_waiting)
}

// A phone's keyboard puts U+FE0F, which can't be seen, after emoji such as these.
test "an emoji after the text doesn't hide its matches" {
  var session = answered("pa", complete([parma, paris]))
  _ = session.set_text(each("paris ✈\u{fe0f}", "paris❤\u{fe0f}"), 200ms)
  expect session.drawn.rows == [paris]
  expect session.enter(300ms).outcome == :best_match(paris)
}

test "an emoji in a label is no part of its name" {
  var session = answered("yo", complete(places_of(["✈\u{fe0f} New York", "✈\u{fe0f} York"])))
  _ = session.set_text("york", 200ms)
  expect session.enter(300ms).outcome == :best_match(place("✈\u{fe0f} York"))
}

// U+E0100 only picks one way of drawing the character before it.
test "a place is found however its characters are drawn" {
  var session = answered("葛", complete(places_of(["葛西", "葛\u{e0100}飾区"])))
  _ = session.set_text("葛飾", 200ms)
  expect session.shows(["葛\u{e0100}飾区"], :complete)
}

test "a request that timed out before Enter is tried again, even if its tick is late" {
  var session = Session(Settings {})
  _ = session.set_text("paris", 0s)
  if each(true, false) { _ = session.tick(5s) }

  step = session.enter(5001ms)
  expect step.send == Request { id: 2, text: "paris" } and step.outcome is none
  expect session.reply(2, complete([paris]), 5.2s).outcome == :best_match(paris)
}

test "an edit back to text whose request has timed out tries again, even if its tick is late" {
  var session = Session(Settings {})
  _ = session.set_text("pa", 0s)
  _ = session.set_text("paris", 4s)
  if each(true, false) { _ = session.tick(5s) }

  _ = session.set_text("pa", 5001ms)
  expect session.drawn.status is :provisional
  expect session.tick(5.5s).send == Request { id: 3, text: "pa" }
}

// Types `text` a key at a time, from the start of it that's in the box, and expects no request.
fn Session.type_on(edit self, text: Str) {
  for c in text[@search.text.size..].chars {
    step = @set_text("{@search.text}{c}", 200ms)
    expect step.send is none and step.wake_at is none
  }
}

test "a place is found and named without its apostrophe" {
  xian = "Xi{each("'", "‘", "’", "ʻ", "ʼ")}an"
  var session = answered("xi", complete(places_of(["Xiamen", "Xiangyang", xian])))
  session.type_on("xia")
  expect session.shows(["Xiamen", "Xiangyang", xian], :complete)
  session.type_on("xian")
  expect session.shows([xian, "Xiangyang"], :complete)
  expect session.enter(300ms).outcome == :best_match(place(xian))
}

test "a name is exact with or without its apostrophe" {
  var session = answered("st", complete(places_of(["St. Johnsbury", "St. John’s, Canada"])))
  session.type_on(each("st johns", "st john's"))
  expect session.shows(["St. John’s, Canada", "St. Johnsbury"], :complete)
}

test "a hyphen joins no words, and a typed apostrophe still ends one" {
  var session = answered("xi", complete(places_of(["Xian", "Xi-an", "Xi'an"])))
  session.type_on("xian")
  expect session.shows(["Xian", "Xi'an"], :complete)
  _ = session.set_text("xi'an", 300ms)
  expect session.shows(["Xi-an", "Xi'an"], :complete)
}

test "only a whole run is joined, in a label or its keywords" {
  lihue = Place { id: "LIH", label: "Lihue", keywords: "Kauaʻi" }
  var session = answered("ka", complete([place("Ka'a'awa"), lihue]))
  session.type_on("kaaawa")
  expect session.shows(["Ka'a'awa"], :complete)
  _ = session.set_text("kauai", 300ms)
  expect session.drawn.rows == [lihue] and session.drawn.status is :complete
  _ = session.set_text("ka aawa", 400ms)
  expect session.shows([], :complete)
}

test "an answer is narrowed though a place only matches without its apostrophe" {
  var session = answered("la", complete(places_of(["Lagos", "L'Aquila"])))
  session.type_on("laq")
  expect session.shows(["L'Aquila"], :complete)
  expect session.tick(1h) == nothing
}

test "a name ends at another script's comma or bracket" {
  kyoto = each("京都（日本）", "京都，日本", "京都、日本", "京都،日本")
  var session = answered("京", complete(places_of(["京都府", kyoto])))
  session.type_on("京都")
  expect session.shows([kyoto, "京都府"], :complete)
  expect session.enter(300ms).outcome == :best_match(place(kyoto))
}

// "san" is answered with `first`. Then "sa" is answered in full, and the text is "san" again.
fn retyped(first: Found) -> Session {
  var session = answered("san", first)
  _ = session.set_text("sa", 200ms)
  expect session.tick(1s).send == Request { id: 2, text: "sa" }
  _ = session.reply(2, complete(places_of(["Santiago", "Salzburg", "San Francisco"])), 1s)
  session.type_on("san")
  session
}

test "backspacing and retyping doesn't change where Enter goes" {
  var session = retyped(complete(places_of(["San Francisco", "Santiago"])))
  expect session.shows(["San Francisco", "Santiago"], :complete)
  expect session.enter(2s).outcome == :best_match(place("San Francisco"))
}

test "the text's own answer is used even if it was cut short, but not for longer text" {
  var session = retyped(cut_short(places_of(["San Francisco"])))
  expect session.shows(["San Francisco"], :partial)
  session.type_on("sant")
  expect session.shows(["Santiago"], :complete)
}

test "an empty answer that's cut short is an answer, and isn't asked for again" {
  var session = asking_for_par()
  expect session.reply(2, cut_short([]), 2s).redraw == View { list: 2, status: :partial }

  step = session.enter(3s)
  expect step.outcome == :as_typed("par") and step.send is none
}

test "an Enter after a refused arrow key gives the best match" {
  var session = answered("pa", complete([paris, palma, parma]))
  on_page = session.drawn.list
  for n in 0..16 {
    _ = session.set_text(if n % 2 == 0 { "pal" } else { "par" }, 200ms)
  }

  expect session.arrow(:up, on_page, 300ms) fails UnknownList { .. }
  expect session.enter(400ms).outcome == :best_match(paris)
}

// Makes the text `text` at 200 ms, and expects no request.
fn Session.narrow_to(edit self, text: Str) {
  step = @set_text(text, 200ms)
  expect step.send is none and step.wake_at is none
}

const virginias: List<Str> = ["West Virginia, United States", "Virginia, United States"]

test "a label that's typed in full comes first, and Enter takes it" {
  var session = answered("vi", complete(places_of(virginias)))
  session.narrow_to(each("Virginia, United States", "virginia united states"))
  expect session.shows(virginias.reversed(), :complete)
  expect session.enter(300ms).outcome == :best_match(place("Virginia, United States"))
}

test "a label that's partly typed earns nothing" {
  var session = answered("vi", complete(places_of(virginias)))
  session.narrow_to("virginia united")
  expect session.shows(virginias, :complete)
}

test "a whole label isn't put first in the server's answer for that very text" {
  var session = answered("Virginia, United States", complete(places_of(virginias)))
  expect session.shows(virginias, :complete)
  expect session.enter(300ms).outcome == :best_match(place("West Virginia, United States"))
}

test "a whole label isn't put first among guesses" {
  var session = answered("vi", cut_short(places_of(virginias)))
  _ = session.set_text("Virginia, United States", 200ms)
  expect session.shows(virginias, :provisional)
}

test "a whole label comes after an exact name, before the list is cut to its rows" {
  found = complete(places_of(["Disneyland Paris, France", "Paris, France", "Paris France (hotel)"]))
  var session = answered("pa", found, Settings { max_rows: 2 })
  session.narrow_to("Paris, France")
  expect session.shows(["Paris France (hotel)", "Paris, France"], :partial)
}

test "a whole label is exact with or without its apostrophe" {
  var session = answered("xi", complete(places_of(["Xi'an North, China", "Xi'an, China"])))
  session.narrow_to(each("xian china", "xi'an, china"))
  expect session.shows(["Xi'an, China", "Xi'an North, China"], :complete)
}

test "a romanized Arabic name is found from a plain keyboard" {
  maan = "Ma{each("ʿ", "ʾ", "ʹ", "\u{02ba}", "ʽ", "ꞌ", "Ꞌ")}ān"
  var session = answered("ma", complete(places_of(["Maanshan", maan])))
  if each(true, false) {
    session.narrow_to(each("ma'an", "ma an", "maʿan"))
    expect session.shows([maan], :complete)
  } else {
    session.narrow_to("maan")
    expect session.shows([maan, "Maanshan"], :complete)
  }

  expect session.enter(300ms).outcome == :best_match(place(maan))
}

test "a mark that only looks like an apostrophe joins no words" {
  var session = answered("ma", complete(places_of(["Maanshan", "Ma{each("′", "＇", "´")}ān"])))
  session.narrow_to("maan")
  expect session.shows(["Maanshan"], :complete)
}

test "a name is exact without the mark that ends it" {
  var session = answered("tv", complete(places_of(["Tverskaya", "Tverʹ"])))
  session.narrow_to("tver")
  expect session.shows(["Tverʹ", "Tverskaya"], :complete)
  expect session.enter(300ms).outcome == :best_match(place("Tverʹ"))
}

test "a name is exact without the mark that begins it" {
  var session = answered("am", complete(places_of(["Amman Airport", "ʿAmmān"])))
  session.narrow_to("amman")
  expect session.shows(["ʿAmmān", "Amman Airport"], :complete)
}

const sakuras: List<Str> = ["Hotel Sakura", "Hotel Sakura Ⅱ", "Hotel Sakura Ⅰ"]

test "a numeral that's typed in full gives its own place" {
  var session = answered("ho", complete(places_of(sakuras)))
  session.narrow_to(each("Hotel Sakura Ⅱ", "hotel sakura ii"))
  expect session.shows(["Hotel Sakura Ⅱ"], :complete)
  expect session.enter(300ms).outcome == :best_match(place("Hotel Sakura Ⅱ"))
}

test "a Roman numeral counts as its letters, and not as its value" {
  var session = answered("ho", complete(places_of(sakuras)))
  session.narrow_to("hotel sakura i")
  expect session.shows(["Hotel Sakura Ⅰ", "Hotel Sakura Ⅱ"], :complete)
  session.narrow_to("hotel sakura 2")
  expect session.shows([], :complete)
}

test "a numeral's plain form is part of the name, even in brackets" {
  hotel = "Hotel {each("⑵", "②", "²")}"
  var session = answered("ho", complete(places_of(["Hotel 2 Annex", hotel])))
  session.narrow_to("hotel 2")
  expect session.shows([hotel, "Hotel 2 Annex"], :complete)
}

test "a numeral with no plain form counts as itself" {
  var session = answered("ho", complete(places_of(["Hotel ❶", "Hotel ❷"])))
  session.narrow_to("Hotel ❷")
  expect session.shows(["Hotel ❷"], :complete)
}

test "editing a numeral starts a new search, which Enter waits for" {
  var session = answered("Hotel Sakura Ⅰ", cut_short(places_of(["Hotel Sakura Ⅰ"])))
  _ = session.set_text("Hotel Sakura Ⅱ", 200ms)
  expect session.shows([], :provisional)

  entered = session.enter(210ms)
  expect entered.send == Request { id: 2, text: "Hotel Sakura Ⅱ" } and entered.outcome is none
  expect session.reply(2, complete(places_of(["Hotel Sakura Ⅱ"])), 300ms).outcome
    == :best_match(place("Hotel Sakura Ⅱ"))
}
