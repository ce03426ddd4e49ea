import ./helpers { chars_with }

fn finds(typed: Str, name: Str) -> Bool { Words.of(typed).finds(Words.of(name)) }

fn leads_to(earlier: Str, later: Str) -> Bool { Words.of(earlier).leads_to(Words.of(later)) }

test "case, accents and punctuation are dropped" {
  expect Words.of("  São-Paulo (GRU), T2").list == ["sao", "paulo", "gru", "t2"]
  expect Words.of("Zu\u{308}rich") == Words.of("ZÜRICH")
  expect Words.of("\u{1109}\u{1165}") == Words.of("서")
  expect Words.of("दिल्ली").list == ["दिल्ली"]
  expect Words.of(each("", " ", "?!", "✈")).is_empty()
}

test "each typed word has to begin a word of the name" {
  expect finds(each("new", "yo", "york n", "NEW Y"), "New York")
  expect not finds(each("ork", "newy", "new j", "yorks"), "New York")
}

test "only typing on leads to a narrower search" {
  expect leads_to("san", each("san", "San ", "santa", "san j"))
  expect not leads_to("san", each("", "sa", "sat", "j san"))
  expect not leads_to("s s", "sa")
}

test "one wide character counts as two letters" {
  expect Words.of(each("ro", "l a", "京")).has_letters(2)
  expect not Words.of(each("r", "é ", "..")).has_letters(2)
}

test "any text finds itself" (text: Text) { expect finds(text, text) and leads_to(text, text) }

const unseen = chars_with("Default_Ignorable_Code_Point")

// Thai and Persian part their words with the zero-width space and non-joiner.
fn as_it_reads(c: Char) -> Str {
  if c is '\u{200b}' | '\u{200c}' { " " } else { "" }
}

test "no character that can't be seen becomes a word, or part of one" {
  (before, after) = each(("", ""), ("ri", "ga"), ("riga ✈", ""), ("\u{1109}", "\u{1165}"))
  for c in unseen {
    expect Words.of("{before}{c}{after}") == Words.of("{before}{as_it_reads(c)}{after}")
  }
}

test "texts that read the same have the same words" (parts: List<(Text, u16)>) {
  var typed = "", seen = ""
  for (text, pick) in parts {
    c = unseen[Int(pick) % unseen.size]
    typed.add("{text}{c}")
    seen.add("{text}{as_it_reads(c)}")
  }

  expect Words.of(typed) == Words.of(seen)
}
