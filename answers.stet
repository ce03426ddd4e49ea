// Which of the server's answers are remembered, and what they say about other text.

import ./places { Place }
import ./ranking { Entry, matching_goes_by_place, narrow, ranked }
import ./settings { Count }
import ./words { Words }

// The places for some text. `is_complete` says that there are no others.
pub data Found { places: List<Place>, is_complete: Bool }

// What's kept of a reply: all of it, or else its top `max_places`, which aren't complete.
pub spec fn Found.cut_to(self, max_places: Count) -> Found {
  if @places.size <= max_places { return self }
  Found { places: @places[..max_places], is_complete: false }
}

// False if this passes for every match for `query`, though `place` matches and is left out.
pub spec fn Found.accounts_for(self, query: Words, place: Place) -> Bool {
  if @is_complete and query.finds(place.words()) { @places.has(place) } else { true }
}

// False if some place is named exactly `query`, and the first one isn't. Also false if `query` is
// some place's whole label, and it's neither the first one's label nor its name.
pub spec fn Found.favors_exact(self, query: Words) -> Bool {
  every place in @places {
    (not place.is_named(query) or @places[0].is_named(query))
      and (not place.is_labeled(query)
        or @places[0].is_labeled(query)
        or @places[0].is_named(query))
  }
}

// Whether this, as the server's answer for `asked`, is enough to answer `query`.
pub spec fn Found.covers(self, asked: Words, query: Words) -> Bool {
  asked == query
    or (@is_complete
      and asked.leads_to(query)
      and every place in @places { asked.finds(place.words()) })
}

type Answer { query: Words, entries: List<Entry>, is_complete: Bool }

spec fn Answer.places(self) -> [Place] { @entries.map(entry => entry.place) }

spec fn Answer.is_copy_of(self, query: Words, found: Found) -> Bool {
  @query == query and @places() == found.places and @is_complete == found.is_complete
}

spec fn Answer.covers(self, query: Words) -> Bool {
  @query == query
    or (@is_complete
      and @query.leads_to(query)
      and every entry in @entries { @query.finds(entry.place.words()) })
}

spec fn Answer.accounts_for(self, place: Place) -> Bool {
  if @is_complete and @query.finds(place.words()) {
    any entry in @entries { entry.place == place }
  } else {
    true
  }
}

// If the server gave a place that our rule wouldn't find, it matches in some other way. Narrowing
// by our rule could then drop a place that it would have kept.
fn Answer.can_be_narrowed(self) -> Bool {
  @is_complete and @entries.all(entry => @query.finds(entry.words))
}

fn Answer.settles(self, query: Words) -> Bool {
  claim result == @covers(query)

  @query == query or (@query.leads_to(query) and @can_be_narrowed())
}

fn Answer.found_for(self, query: Words) -> Found {
  // Narrowing loses no match.
  claim every place: Place {
    if @covers(query) and @accounts_for(place) { result.accounts_for(query, place) }
  }

  claim result.places == ranked(@places(), @query, query) by {
    matching_goes_by_place(@entries, query)
  }

  places = if @query == query {
    @entries.map(entry => entry.place)
  } else {
    narrow(@entries, query)
  }

  Found { places, is_complete: @is_complete }
}

// Enough to backspace through a long name without asking again.
const answers_kept = 16

pub type Answers { oldest_first: List<Answer> = [] }
  claim @oldest_first.size <= answers_kept

pub fn Answers.new() -> Answers { Answers {} }

// Whether `place` is in each answer that the server called complete, and that should have it.
pub spec fn Answers.account_for(self, place: Place) -> Bool {
  every answer in @oldest_first { answer.accounts_for(place) }
}

pub spec fn Answers.gave(self, query: Words, place: Place) -> Bool {
  any answer in @oldest_first {
    answer.query == query and any entry in answer.entries { entry.place == place }
  }
}

// Whether `place` is kept from any reply.
pub spec fn Answers.have_place(self, place: Place) -> Bool {
  opaque
  any answer in @oldest_first { answer.places().has(place) }
}

// Whether these are the places, in order, that the server gave for that very text.
pub spec fn Answers.listed(self, query: Words, places: [Place]) -> Bool {
  any answer in @oldest_first {
    answer.query == query and places == answer.entries.map(entry => entry.place)
  }
}

// Whether the server's answer for that very text is remembered.
pub spec fn Answers.have_own(self, query: Words) -> Bool {
  any answer in @oldest_first { answer.query == query }
}

pub spec fn Answers.are_none(self) -> Bool { @oldest_first.is_empty() }

pub spec fn Answers.are_within(self, max_places: Int) -> Bool {
  every answer in @oldest_first { answer.entries.size <= max_places }
}

// Whether these are the last 15 answers of `before`, and then `found` just as it is.
pub spec fn Answers.have_added(self, before: Answers, query: Words, found: Found) -> Bool {
  @oldest_first.last() is some(newest)
    and newest.is_copy_of(query, found)
    and @oldest_first[..@oldest_first.size - 1] == before.oldest_first.last_items(15)
}

pub fn Answers.add(edit self, query: Words, found: Found, max_places: Count) {
  spec cut = found.cut_to(max_places)
  claim @have_added(old self, query, cut)
  claim if (old self).are_within(max_places) { @are_within(max_places) }

  // From now on, it's the answer for any text that it's enough for, unless that has its own.
  claim every later: Words {
    if cut.covers(query, later) {
      @look_up(later) is some(answer)
        and (answer.places == ranked(cut.places, query, later)
          or (later != query and (old self).have_own(later)))
    }
  }

  // Dropping places never leaves an answer that passes for complete without one of its matches.
  claim every place: Place {
    if (old self).account_for(place) and found.accounts_for(query, place) { @account_for(place) }
  }

  if @oldest_first.size >= answers_kept { _ = @oldest_first.remove(0) }
  kept = found.places.first_items(max_places)
  entries = kept.map(place => Entry.of(place))

  // If it passed for complete without all of its places, narrowing would hide the others.
  is_complete = found.is_complete and kept.size == found.places.size
  @oldest_first.push(Answer { query, entries, is_complete })
}

// The answer for `query`, if the server has given it or it follows from one that it gave.
pub fn Answers.look_up(self, query: Words) -> Found? {
  // It comes from the text's own answer, or else the newest that's enough, whenever there is one.
  spec own = @oldest_first.last_where(answer => answer.query == query)
  claim if (own else @oldest_first.last_where(answer => answer.covers(query))) is some(source) {
    result is some(found)
      and found.places == ranked(source.places(), source.query, query)
      and found.is_complete == source.is_complete
  } else {
    result is none
  }

  // While the server's answer for that very text is remembered, no other takes its place.
  claim if @have_own(query) {
    result is some(found) and any answer in @oldest_first { answer.is_copy_of(query, found) }
  }

  // Narrowing loses no match, and never makes a cut-short answer complete.
  claim if result is some(found) {
    every place: Place {
      if @account_for(place) { found.accounts_for(query, place) }
    }
  }

  // An answer that was cut short stands for no text but its own.
  claim if result is some(found) and not found.is_complete { @listed(query, found.places) }

  // Only the server, when it's asked for that very text, can put another place above an exact name
  // or a whole label.
  claim if result is some(found) { @listed(query, found.places) or found.favors_exact(query) }

  // Each place matches the text, or else the server gave it for that very text.
  claim if result is some(found) {
    every place in found.places { query.finds(place.words()) or @gave(query, place) }
  }

  claim if result is some(found) {
    every place in found.places { @have_place(place) }
  }

  if @oldest_first.last_where(answer => answer.query == query) is some(answer) {
    return answer.found_for(query)
  }

  answer = try @oldest_first.last_where(answer => answer.settles(query))
  answer.found_for(query)
}

// Fills `rows` up to `max_rows` with places from any answer that match `query`. They're something
// to show while its own answer is on the way.
pub fn Answers.add_guesses(self, query: Words, edit rows: List<Place>, max_rows: Int) {
  claim rows.size >= (old rows).size and rows[..(old rows).size] == old rows
  claim every row in rows[(old rows).size..] { query.finds(row.words()) and @have_place(row) }

  for answer in reverse @oldest_first {
    for entry in answer.entries {
      if rows.size >= max_rows { return }
      if query.finds(entry.words) and not rows.any(row => row.id == entry.place.id) {
        rows.push(entry.place)
      }
    }
  }
}
