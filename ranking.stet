// The order of a list. When an answer is narrowed, exact names come first and whole labels next.
// Otherwise the server's order stands.

import ./places { Place }
import ./words { Spellings, Words }

// What the server's `places` for `asked` come to for `query`, in the order that they're shown.
pub spec fn ranked(places: [Place], asked: Words, query: Words) -> [Place] {
  if asked == query { return places }
  exact_first(places.filter(place => query.finds(place.words())), query)
}

// Exact names, then whole labels, and then the rest. Each group keeps its order.
spec fn exact_first(matches: [Place], query: Words) -> [Place] {
  matches.filter(place => place.is_named(query))
    + matches.filter(place => not place.is_named(query) and place.is_labeled(query))
    + matches.filter(place => not place.is_named(query) and not place.is_labeled(query))
}

// A place with its words and its spellings, which are worked out once and not at each keystroke.
pub type Entry {
  pub readonly place: Place,
  pub readonly words: Words,
  name: Spellings,
  label: Spellings,
}
  claim @words == @place.words() and @name == @place.name() and @label == Spellings.of(@place.label)

pub fn Entry.of(place: Place) -> Entry {
  Entry { place, words: place.words(), name: place.name(), label: Spellings.of(place.label) }
}

pub spec fn matching(entries: [Entry], query: Words) -> [Place] {
  entries.filter(entry => query.finds(entry.words)).map(entry => entry.place)
}

pub proof fn matching_goes_by_place(entries: [Entry], query: Words) {
  claim matching(entries, query)
    == entries.map(entry => entry.place).filter(place => query.finds(place.words()))
}

// The places that match `query`, from an answer that the server ranked for earlier text.
pub fn narrow(entries: [Entry], query: Words) -> List<Place> {
  spec matches = matching(entries, query)

  claim result == exact_first(matches, query)

  // No match is lost or repeated.
  claim is_permutation(result, matches)

  // The same for one place at a time, which is how callers need it.
  claim every entry in entries {
    if query.finds(entry.words) { result.has(entry.place) }
  }

  claim every place in result { query.finds(place.words()) }

  var named = List<Place>(), labeled = List<Place>(), others = List<Place>()
  for at, entry in entries {
    invariant named == matching(entries[..at], query).filter(place => place.is_named(query))
    invariant labeled == matching(entries[..at], query)
      .filter(place => not place.is_named(query) and place.is_labeled(query))
    invariant others == matching(entries[..at], query)
      .filter(place => not place.is_named(query) and not place.is_labeled(query))

    if not query.finds(entry.words) { continue }
    if entry.name.has(query) {
      named.push(entry.place)
    } else if entry.label.has(query) {
      labeled.push(entry.place)
    } else {
      others.push(entry.place)
    }
  }

  named + labeled + others
}
