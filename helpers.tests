// Values and helpers that several test files use.

import unicode
import ./answers { Found }
import ./places { Place }
import ./typeahead { Step }
import ./words { Words }

pub const paris = Place { id: "PAR", label: "Paris" }
pub const parma = Place { id: "PMF", label: "Parma" }
pub const palma = Place { id: "PMI", label: "Palma", keywords: "Mallorca" }
pub const paros = Place { id: "PAS", label: "Páros" }
pub const rome = Place { id: "ROM", label: "Rome" }

// The Step of an event that asks nothing of the gateway.
pub const nothing = Step { cancel: [], send: none, redraw: none, outcome: none, wake_at: none }

// A place whose id is its label.
pub fn place(label: Str) -> Place { Place { id: label, label } }

pub fn places_of(labels: [Str]) -> List<Place> { labels.map(label => place(label)) }

// The name of a place that has this label, and a keyword too.
pub fn name_of(label: Str) -> Words { Place { id: "", label, keywords: "Jorvik" }.name().apart }

pub fn complete(take places: List<Place>) -> Found { Found { places, is_complete: true } }

pub fn cut_short(take places: List<Place>) -> Found { Found { places, is_complete: false } }

// Every character that ends a word, apart from those that Unicode hasn't defined.
pub fn marks() -> List<Char> {
  var found = List<Char>()
  for code in 0..=0x10ffff {
    c = Char.of(u32(code)) else continue
    if unicode.category(c) is :other_letter | :unassigned | :private_use { continue }
    if Words.of("x{c}y").list == ["x", "y"] { found.push(c) }
  }

  found
}

// Every character that has one of Unicode's properties.
pub fn chars_with(property: Str) -> List<Char> {
  var chars = List<Char>()
  for range in (unicode.property_ranges(property) else panic("no such property")).chunks(2) {
    for code in range[0]..=range[1] { chars.push(Char.of(u32(code)) else panic("a surrogate")) }
  }

  chars
}
