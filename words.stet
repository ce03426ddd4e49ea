// Text as the search sees it: a list of words, without case, accents or punctuation.

import text_search
import unicode

pub type Words { pub readonly list: List<Text> = [] }

pub fn Words.of(text: Str) -> Words {
  folded = text_search.fold(unicode.nfc(plain_form(text)))
  parts = unicode.split_where(folded, c => not is_in_word(c))
  Words { list: parts.filter(part => not part.is_empty()).map(part => Text(part)) }
}

// Text in both its spellings, such as "xi an" and "xian" for Xi'an.
pub type Spellings { pub readonly apart: Words, pub readonly joined: Words? }

pub fn Spellings.of(text: Str) -> Spellings {
  claim result.apart == Words.of(text) and result.joined == Words.joined(text)

  Spellings { apart: Words.of(text), joined: Words.joined(text) }
}

pub fn Spellings.has(self, query: Words) -> Bool { @apart == query or @joined == query }

// The words of both, so Xi'an has xi, an and xian.
pub fn Spellings.words(take self) -> Words {
  // Whatever finds one of the spellings finds these.
  claim every typed: Words {
    if typed.finds(@apart) or (@joined is some(joined) and typed.finds(joined)) {
      typed.finds(result)
    }
  }

  var words = take @apart
  if @joined is some(joined) { words.list.append(joined.list) }
  words
}

// The words of `text` with each run such as "Ka'a'awa" as one, or none if it has no apostrophe.
fn Words.joined(text: Str) -> Words? {
  if not text.chars.any(is_apostrophe) { return none }

  // A part with no words stays a gap, so two apostrophes in a row join nothing.
  parts = unicode.split_where(text, is_apostrophe)
  Words.of(parts.map(part => if Words.of(part).is_empty() { " " } else { part }).join(""))
}

// U+02B9 to U+02BF are the ʻokina and the marks of romanized Arabic and Russian, and the last two
// are the saltillo. Join words by the text as it's written, since folding turns other marks into
// "'" too, such as the prime.
fn is_apostrophe(c: Char) -> Bool {
  c is '\'' | '\u{2018}' | '\u{2019}' | '\u{2b9}'..='\u{2bf}' | '\u{a78b}' | '\u{a78c}'
}

// `text` without what's ignored, and with its numerals written plainly, so that Ⅱ is II and ⑵ is
// (2). Other characters keep their forms, so ᵉ isn't e.
fn plain_form(text: Str) -> Text {
  var plain = ""
  for c in text.chars {
    if is_numeral(c) {
      plain.add(unicode.nfkc("{c}"))
    } else if not is_ignored(c) {
      plain.push_char(c)
    }
  }

  plain
}

// A number that isn't a decimal digit, such as Ⅱ, ² or ❷.
fn is_numeral(c: Char) -> Bool { unicode.category(c) is :letter_number | :other_number }

// What can't be seen doesn't count, such as the selector that a keyboard puts after an emoji. The
// zero-width space and non-joiner do, since they come between words in Thai and Persian.
fn is_ignored(c: Char) -> Bool {
  unicode.is_default_ignorable(c) and c is not '\u{200b}' | '\u{200c}'
}

// Marks count, since in scripts such as Hindi and Thai they're the vowels. Apostrophes don't,
// though Unicode classes most of them as letters.
fn is_in_word(c: Char) -> Bool {
  if is_apostrophe(c) { return false }
  unicode.is_letter(c)
    or unicode.is_digit(c)
    or is_numeral(c)
    or unicode.category(c) is :nonspacing_mark | :spacing_mark
}

pub fn Words.is_empty(self) -> Bool { @list.is_empty() }

// A wide character, as in Chinese, says as much as two letters do.
pub fn Words.has_letters(self, count: Int) -> Bool {
  unicode.display_width(@list.join("")) >= count
}

// Whether a search for these words finds a place that has `others`: each has to begin one of them.
pub fn Words.finds(self, others: Words) -> Bool {
  @list.all(typed => others.list.any(word => word.starts_with(typed)))
}

// Whether `later` is these words with nothing but more letters or more words after them.
pub fn Words.leads_to(self, later: Words) -> Bool {
  claim result
    == (@list.size <= later.list.size
      and every at, word in @list { later.list[at].starts_with(word) })

  if @list.size > later.list.size { return false }
  for at, word in @list {
    if not later.list[at].starts_with(word) { return false }
  }

  true
}

// Typing on can only lose matches, which is why an earlier answer can be narrowed.
pub proof fn typing_on_finds_nothing_new(earlier: Words, later: Words, others: Words) {
  require earlier.leads_to(later), later.finds(others)

  claim earlier.finds(others)
}
