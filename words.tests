import unicode

fn finds(typed: Str, name: Str) -> Bool { Words.of(typed).finds(Words.of(name)) }

fn leads_to(earlier: Str, later: Str) -> Bool { Words.of(earlier).leads_to(Words.of(later)) }

test "case, accents and punctuation are dropped" {
  expect Words.of("  São-Paulo (GRU), T2").list == ["sao", "paulo", "gru", "t2"]
  expect Words.of("Zu\u{308}rich") == Words.of("ZÜRICH")
  expect Words.of("\u{1109}\u{1165}") == Words.of("서")
  expect Words.of("दिल्ली").list == ["दिल्ली"]
  expect Words.of(each("", " ", "?!", "✈")).is_empty()
}

test "each typed word has to begin a word of the name" {
  expect finds(each("new", "yo", "york n", "NEW Y"), "New York")
  expect not finds(each("ork", "newy", "new j", "yorks"), "New York")
}

test "only typing on leads to a narrower search" {
  expect leads_to("san", each("san", "San ", "santa", "san j"))
  expect not leads_to("san", each("", "sa", "sat", "j san"))
  expect not leads_to("s s", "sa")
}

test "one wide character counts as two letters" {
  expect Words.of(each("ro", "l a", "京")).has_letters(2)
  expect not Words.of(each("r", "é ", "..")).has_letters(2)
}

test "any text finds itself" (text: Text) { expect finds(text, text) and leads_to(text, text) }

// Every character that has one of Unicode's properties.
fn chars_with(property: Str) -> List<Char> {
  var chars = List<Char>()
  for range in (unicode.property_ranges(property) else panic("no such property")).chunks(2) {
    for code in range[0]..=range[1] { chars.push(Char.of(u32(code)) else panic("a surrogate")) }
  }

  chars
}

const unseen = chars_with("Default_Ignorable_Code_Point")

// Thai and Persian part their words with the zero-width space and non-joiner.
fn as_it_reads(c: Char) -> Str {
  if c is '\u{200b}' | '\u{200c}' { " " } else { "" }
}

test "no character that can't be seen becomes a word, or part of one" {
  (before, after) = each(("", ""), ("ri", "ga"), ("riga ✈", ""), ("\u{1109}", "\u{1165}"))
  for c in unseen {
    expect Words.of("{before}{c}{after}") == Words.of("{before}{as_it_reads(c)}{after}")
  }
}

test "texts that read the same have the same words" (parts: List<(Text, u16)>) {
  var typed = "", seen = ""
  for (text, pick) in parts {
    c = unseen[Int(pick) % unseen.size]
    typed.add("{text}{c}")
    seen.add("{text}{as_it_reads(c)}")
  }

  expect Words.of(typed) == Words.of(seen)
}

const numerals = chars_with("N")

test "no numeral is ignored, wherever it's typed" {
  (before, after) = each(("", ""), ("hotel ", ""), ("x", "y"), ("l'", "\u{301}"), ("1", " ✈"))
  for c in numerals {
    typed = "{before}{c}{after}"
    for without in ["{before}{after}", "{before} {after}"] {
      expect Words.of(typed) != Words.of(without)
    }
  }
}

test "a numeral that isn't a digit counts as its plain form, or else as itself" {
  for c in numerals.filter(c => not unicode.is_digit(c)) {
    plain = unicode.nfkc("{c}")
    expect Spellings.of("x'{c}'y{c}z") == Spellings.of("x'{plain}'y{plain}z")
    if plain == "{c}" { expect Words.of("x{c}y").list == ["x{c}y"] }
  }
}

test "only numerals count as their plain forms" {
  expect not finds("2e", "Lyon 2ᵉ") and not finds("dc", "Washington, D.C.")
  expect Words.of("Ⅱ ㎡ ™").list == ["ii"]
}
