// Numerals such as Ⅱ and ²: none is ignored, and each counts as its plain form if it has one.

import unicode
import ./helpers { chars_with, complete, cut_short, name_of, nothing, place, places_of }
import ./menu { View }
import ./search { Request }
import ./settings { Settings }
import ./typeahead { Session, answered, narrow_to, shows }
import ./words { Spellings, Words }

const numerals = chars_with("N")

const sakuras: List<Str> = ["Hotel Sakura", "Hotel Sakura Ⅱ", "Hotel Sakura Ⅰ"]

test "a numeral that's typed in full gives its own place" {
  var session = answered("ho", complete(places_of(sakuras)))
  narrow_to(edit session, each("Hotel Sakura Ⅱ", "hotel sakura ii"))
  expect shows(session, ["Hotel Sakura Ⅱ"], :complete)
  expect session.enter(300ms).outcome == :best_match(place("Hotel Sakura Ⅱ"))
}

test "a Roman numeral counts as its letters, and not as its value" {
  var session = answered("ho", complete(places_of(sakuras)))
  narrow_to(edit session, "hotel sakura i")
  expect shows(session, ["Hotel Sakura Ⅰ", "Hotel Sakura Ⅱ"], :complete)
  narrow_to(edit session, "hotel sakura 2")
  expect shows(session, [], :complete)
}

test "a numeral's plain form is part of the name, even in brackets" {
  hotel = "Hotel {each("⑵", "②", "²")}"
  var session = answered("ho", complete(places_of(["Hotel 2 Annex", hotel])))
  narrow_to(edit session, "hotel 2")
  expect shows(session, [hotel, "Hotel 2 Annex"], :complete)
}

test "a numeral with no plain form counts as itself" {
  var session = answered("ho", complete(places_of(["Hotel ❶", "Hotel ❷"])))
  narrow_to(edit session, "Hotel ❷")
  expect shows(session, ["Hotel ❷"], :complete)
}

test "a numeral has as many letters as its plain form" {
  var two = Session(Settings {}), one = Session(Settings {})
  expect two.set_text("Ⅱ", 0s).send == Request { id: 1, text: "Ⅱ" }
  expect one.set_text("Ⅰ", 0s) == nothing
}

test "a fraction is the words of its two numbers" {
  var session = answered("ho", complete(places_of(["Hotel 12", "Hotel 1 2 Annex", "Hotel ½"])))
  expect session.set_text("hotel 1/2", 200ms).redraw
    == View { list: 2, rows: places_of(["Hotel ½", "Hotel 1 2 Annex"]), status: :complete }
}

test "editing a numeral starts a new search, which Enter waits for" {
  var session = answered("Hotel Sakura Ⅰ", cut_short(places_of(["Hotel Sakura Ⅰ"])))
  _ = session.set_text("Hotel Sakura Ⅱ", 200ms)
  expect shows(session, [], :provisional)

  entered = session.enter(210ms)
  expect entered.send == Request { id: 2, text: "Hotel Sakura Ⅱ" } and entered.outcome is none
  expect session.reply(2, complete(places_of(["Hotel Sakura Ⅱ"])), 300ms).outcome
    == :best_match(place("Hotel Sakura Ⅱ"))
}

test "no numeral is ignored, wherever it's typed" {
  (before, after) = each(("", ""), ("hotel ", ""), ("x", "y"), ("l'", "\u{301}"), ("1", " ✈"))
  for c in numerals {
    typed = "{before}{c}{after}"
    for without in ["{before}{after}", "{before} {after}"] {
      expect Words.of(typed) != Words.of(without)
    }
  }
}

test "a numeral that isn't a digit counts as its plain form, or else as itself" {
  for c in numerals.filter(c => not unicode.is_digit(c)) {
    plain = unicode.nfkc("{c}")
    expect Spellings.of("x'{c}'y{c}z") == Spellings.of("x'{plain}'y{plain}z")
    if plain == "{c}" { expect Words.of("x{c}y").list == ["x{c}y"] }
  }
}

test "only numerals count as their plain forms" {
  expect not Words.of("2e").finds(Words.of("Lyon 2ᵉ"))
  expect not Words.of("dc").finds(Words.of("Washington, D.C."))
  expect Words.of("Ⅱ ㎡ ™").list == ["ii"]
}

test "no numeral ends a name, even if its plain form has a bracket or a comma" {
  for code in 0..=0x10ffff {
    c = Char.of(u32(code)) else continue
    if unicode.category(c) is not :letter_number | :other_number { continue }
    expect name_of("x{c} y") == Words.of("x{unicode.nfkc("{c}")} y")
  }
}
