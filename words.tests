fn finds(typed: Str, name: Str) -> Bool { Words.of(typed).finds(Words.of(name)) }

fn leads_to(earlier: Str, later: Str) -> Bool { Words.of(earlier).leads_to(Words.of(later)) }

test "case, accents and punctuation are dropped" {
  expect Words.of("  São-Paulo (GRU), T2").list == ["sao", "paulo", "gru", "t2"]
  expect Words.of("Zu\u{308}rich") == Words.of("ZÜRICH")
  expect Words.of("\u{1109}\u{1165}") == Words.of("서")
  expect Words.of("दिल्ली").list == ["दिल्ली"]
  expect Words.of(each("", " ", "?!", "✈")).is_empty()
}

test "each typed word has to begin a word of the name" {
  expect finds(each("new", "yo", "york n", "NEW Y"), "New York")
  expect not finds(each("ork", "newy", "new j", "yorks"), "New York")
}

test "only typing on leads to a narrower search" {
  expect leads_to("san", each("san", "San ", "santa", "san j"))
  expect not leads_to("san", each("", "sa", "sat", "j san"))
  expect not leads_to("s s", "sa")
}

test "one wide character counts as two letters" {
  expect Words.of(each("ro", "l a", "京")).has_letters(2)
  expect not Words.of(each("r", "é ", "..")).has_letters(2)
}

test "any text finds itself" (text: Text) { expect finds(text, text) and leads_to(text, text) }
