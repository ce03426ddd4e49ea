// Emoji, and characters that can't be seen: neither counts in a word.

import ./helpers { chars_with, complete, paris, parma, place, places_of }
import ./typeahead { answered, last_view, shows }
import ./words { Words }

const unseen = chars_with("Default_Ignorable_Code_Point")

// Thai and Persian part their words with the zero-width space and non-joiner.
fn as_it_reads(c: Char) -> Str {
  if c is '\u{200b}' | '\u{200c}' { " " } else { "" }
}

// A phone's keyboard puts U+FE0F, which can't be seen, after emoji such as these.
test "an emoji after the text doesn't hide its matches" {
  var session = answered("pa", complete([parma, paris]))
  _ = session.set_text(each("paris ✈\u{fe0f}", "paris❤\u{fe0f}"), 200ms)
  expect last_view(session).rows == [paris]
  expect session.enter(300ms).outcome == :best_match(paris)
}

test "an emoji in a label is no part of its name" {
  var session = answered("yo", complete(places_of(["✈\u{fe0f} New York", "✈\u{fe0f} York"])))
  _ = session.set_text("york", 200ms)
  expect session.enter(300ms).outcome == :best_match(place("✈\u{fe0f} York"))
}

// U+E0100 only picks one way of drawing the character before it.
test "a place is found however its characters are drawn" {
  var session = answered("葛", complete(places_of(["葛西", "葛\u{e0100}飾区"])))
  _ = session.set_text("葛飾", 200ms)
  expect shows(session, ["葛\u{e0100}飾区"], :complete)
}

test "no character that can't be seen becomes a word, or part of one" {
  (before, after) = each(("", ""), ("ri", "ga"), ("riga ✈", ""), ("\u{1109}", "\u{1165}"))
  for c in unseen {
    expect Words.of("{before}{c}{after}") == Words.of("{before}{as_it_reads(c)}{after}")
  }
}

test "texts that read the same have the same words" (parts: List<(Text, u16)>) {
  var typed = "", seen = ""
  for (text, pick) in parts {
    c = unseen[Int(pick) % unseen.size]
    typed.add("{text}{c}")
    seen.add("{text}{as_it_reads(c)}")
  }

  expect Words.of(typed) == Words.of(seen)
}
