// What a place is called, and the words by which a search finds it.

import ./words { Spellings, Words }

// A destination, as the server gives it.
pub data Place {
  id: Text,

  // What the traveler sees.
  label: Text,

  // Any other words by which the server finds it, such as "München MUC" for Munich.
  keywords: Text = "",
}

// The words by which a search finds it.
pub fn Place.words(self) -> Words { Spellings.of("{@label} {@keywords}").words() }

// The last four are the full-width, ideographic and Arabic commas, and the full-width bracket.
const commas_and_brackets = [",", "(", "\u{ff0c}", "\u{3001}", "\u{60c}", "\u{ff08}"]

// Its label up to the first comma or bracket, so that "Bari, Italy" is named "bari".
pub fn Place.name(self) -> Spellings {
  var name: Str = @label
  for mark in commas_and_brackets { name = name.cut_text(mark).0 }
  Spellings.of(name)
}

pub spec fn Place.is_named(self, query: Words) -> Bool {
  @name().apart == query or @name().joined == query
}

pub spec fn Place.is_labeled(self, query: Words) -> Bool {
  Spellings.of(@label).apart == query or Spellings.of(@label).joined == query
}
