// The order of a narrowed list: exact names, then whole labels, and then the rest.

import ./helpers { complete, cut_short, nothing, place, places_of }
import ./menu { View }
import ./search { Request }
import ./settings { Settings }
import ./typeahead { Outcome, Session, answered, last_view, narrow_to, shows, type_on }

const virginias: List<Str> = ["West Virginia, United States", "Virginia, United States"]

// The parts of a label. `plain` is written by hand, so this model shares no code with the library.
table Name | spelled: Str | plain: Str {
  york     | "York"       | "york"
  accented | " YÖRK."     | "york"
  longer   | "Yorktown"   | "yorktown"
  doubled  | "York York"  | "york york"
  new_york | "New York"   | "new york"
  hyphened | "new-york"   | "new york"
  reversed | "York/New"   | "york new"
}

table Region    | spelled: Str   | plain: Str {
  absent        | ""             | ""
  comma         | ", New York"   | "new york"
  bracket       | " (York)"      | "york"
  comma_first   | ",UK (New)"    | "uk new"
  bracket_first | "(UK), York"   | "uk york"
  wide_comma    | "，York (UK)"  | "york uk"
  wide_bracket  | "（UK, York）" | "uk york"
  ideographic   | "、New York"   | "new york"
  arabic        | "، UK"         | "uk"
}

type Listing { name: Name, region: Region, has_keywords: Bool }

fn Listing.spelled(self) -> Text { "{@name.spelled}{@region.spelled}" }

fn Listing.plain(self) -> Text { "{@name.plain} {@region.plain}".trim() }

fn Listing.matches(self, text: Str) -> Bool {
  words = " {@plain()} {if @has_keywords { "new york" } else { "" }}"
  text.words().all(typed => words.contains(" {typed}"))
}

// The server answers the first two letters of `plain` in full, and the traveler types `spelled`.
fn expect_ranking(listings: [Listing], spelled: Str, plain: Str, max_rows: Int, is_waiting: Bool) {
  earlier_text = plain[..2]
  var given = List<Place>(), named = List<Place>(), whole = List<Place>(), others = List<Place>()
  for at, listing in listings {
    if not listing.matches(earlier_text) { continue }
    listed = Place {
      id: "{at}",
      label: listing.spelled(),
      keywords: if listing.has_keywords { "New York" } else { "" },
    }

    given.push(listed)
    if listing.name.plain == plain {
      named.push(listed)
    } else if listing.plain() == plain {
      whole.push(listed)
    } else if listing.matches(plain) {
      others.push(listed)
    }
  }

  ranked = named + whole + others
  var session = Session(Settings { max_rows, max_places: max(given.size, 1) })
  _ = session.set_text(earlier_text, 0s)
  step = if is_waiting {
    _ = session.set_text(spelled, 100ms)
    _ = session.enter(200ms)
    session.reply(1, complete(given), 300ms)
  } else {
    _ = session.reply(1, complete(given), 100ms)
    expect session.set_text(spelled, 200ms).send is none
    expect last_view(session).rows == ranked.first_items(max_rows)
    session.enter(300ms)
  }

  expected: Outcome = if ranked.first() is some(top) {
    :best_match(top)
  } else {
    :as_typed(spelled)
  }

  expect step.outcome == expected and step.send is none
}

test "a narrowed list has the exact name first, and Enter takes it, with no request" {
  var session = answered("yo", complete(places_of(["New York", "York"])))
  _ = session.set_text("yor", 200ms)
  expect shows(session, ["New York", "York"], :complete)

  narrowed = session.set_text("york", 300ms)
  expect shows(session, ["York", "New York"], :complete)
  expect narrowed.send is none and narrowed.wake_at is none

  entered = session.enter(400ms)
  expect entered.outcome == :best_match(place("York")) and entered.send is none
}

test "a name ends at a comma, and is first only while it's the text" {
  labels: List<Str> = ["Barcelona, Spain", "Bariloche, Argentina", "Bari, Italy"]
  var session = answered("ba", complete(places_of(labels)))
  _ = session.set_text("BARI", 200ms)
  expect shows(session, ["Bari, Italy", "Bariloche, Argentina"], :complete)
  _ = session.set_text("BAR", 300ms)
  expect shows(session, labels, :complete)
}

test "a name ends at a bracket or a comma, and not at a dash" {
  (dash, bracket, comma) = ("Frankfurt - Hahn", "Frankfurt (Oder)", "Frankfurt, Germany")
  var session = answered("fr", complete(places_of([dash, bracket, comma])))
  expect session.set_text("frankfurt", 200ms).redraw
    == View { list: 2, rows: places_of([bracket, comma, dash]), status: :complete }
}

test "a name ends at another script's comma or bracket" {
  kyoto = each("京都（日本）", "京都，日本", "京都、日本", "京都،日本")
  var session = answered("京", complete(places_of(["京都府", kyoto])))
  type_on(edit session, "京都")
  expect shows(session, [kyoto, "京都府"], :complete)
  expect session.enter(300ms).outcome == :best_match(place(kyoto))
}

test "an Enter that's waiting takes the exact name from a reply for earlier text" {
  var session = Session(Settings {})
  _ = session.set_text("or", 0s)
  _ = session.set_text("orleans", 100ms)
  expect session.enter(200ms).outcome is none

  step = session.reply(1, complete(places_of(["Orlando", "New Orleans", "Orléans"])), 300ms)
  expect step.outcome == :best_match(place("Orléans"))
}

test "an exact name is put first before the list is cut to its rows" {
  found = complete(places_of(["Salzburg", "Salvador", "Salem", "Sal (Cape Verde)"]))
  var session = answered("sa", found, Settings { max_rows: 2 })
  _ = session.set_text("sal", 200ms)
  expect shows(session, ["Sal (Cape Verde)", "Salzburg"], :partial)
}

test "places of the same name keep the server's order" {
  labels: List<Str> = ["Victoria Falls", "Victoria, Seychelles", "Vienna", "Victoria, Canada"]
  var session = answered("vi", complete(places_of(labels)))
  _ = session.set_text("victoria", 200ms)
  expect shows(session, ["Victoria, Seychelles", "Victoria, Canada", "Victoria Falls"], :complete)
}

test "a typed accent breaks no tie" {
  towns = places_of(["Munster", "Münster"])
  var session = Session(Settings {})
  _ = session.set_text("mu", 0s)
  expect session.reply(1, complete(towns), 100ms).redraw?.rows == towns
  expect session.set_text("Münster", 200ms) == nothing
  expect session.enter(300ms).outcome == :best_match(place("Munster"))
}

test "the server's answer for that very text keeps its order" {
  var session = answered("york", complete(places_of(["New York", "York"])))
  _ = session.set_text(each("york", "York "), 200ms)
  expect shows(session, ["New York", "York"], :complete)
  expect session.enter(300ms).outcome == :best_match(place("New York"))
}

test "an exact name isn't put first among guesses, and Enter doesn't take it" {
  var session = answered("yo", cut_short(places_of(["New York", "York"])))
  _ = session.set_text("york", 200ms)
  expect shows(session, ["New York", "York"], :provisional)

  step = session.enter(250ms)
  expect step.send == Request { id: 2, text: "york" } and step.outcome is none
}

test "whatever the server's order, a narrowed list has exact names first, and Enter takes one" (
  listings: List<Listing>,
  typed: Name,
  is_waiting: Bool,
) {
  expect_ranking(listings, typed.spelled, typed.plain, each(1, 3, 1000), is_waiting)
}

test "a label that's typed in full comes first, and Enter takes it" {
  var session = answered("vi", complete(places_of(virginias)))
  narrow_to(edit session, each("Virginia, United States", "virginia united states"))
  expect shows(session, virginias.reversed(), :complete)
  expect session.enter(300ms).outcome == :best_match(place("Virginia, United States"))
}

test "a label that's partly typed earns nothing" {
  var session = answered("vi", complete(places_of(virginias)))
  narrow_to(edit session, "virginia united")
  expect shows(session, virginias, :complete)
}

test "a whole label isn't put first in the server's answer for that very text" {
  var session = answered("Virginia, United States", complete(places_of(virginias)))
  expect shows(session, virginias, :complete)
  expect session.enter(300ms).outcome == :best_match(place("West Virginia, United States"))
}

test "a whole label isn't put first among guesses" {
  var session = answered("vi", cut_short(places_of(virginias)))
  _ = session.set_text("Virginia, United States", 200ms)
  expect shows(session, virginias, :provisional)
}

test "a whole label comes after an exact name, before the list is cut to its rows" {
  found = complete(places_of(["Disneyland Paris, France", "Paris, France", "Paris France (hotel)"]))
  var session = answered("pa", found, Settings { max_rows: 2 })
  narrow_to(edit session, "Paris, France")
  expect shows(session, ["Paris France (hotel)", "Paris, France"], :partial)
}

test "whatever the server's order, a label that's typed in full comes next after exact names" (
  above: List<Listing>,
  typed: Listing,
  below: List<Listing>,
  is_waiting: Bool,
) {
  listings = above + [typed] + below
  expect_ranking(listings, typed.spelled(), typed.plain(), each(1, 3, 1000), is_waiting)
}
