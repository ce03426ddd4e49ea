# typeahead

The decisions behind a search-as-you-type box, as a library for a Go gateway. You report edits, keys, taps, hovers, leaving the box, replies and timer ticks. It says what to send, cancel and redraw, and what Enter or a tap meant. It reads no clock and does no I/O.

## Build and run
You need Stet, Go 1.25 and a C compiler.

    stet release typeahead.stet --lib c -o hosts/go/lib
    cd hosts/go
    go run ./demo                # type, narrow, and pick a row
    go run ./demo santo :enter   # Enter before the answer is in
    go run ./demo pa :wait :wait :touch :leave :tap1   # tap a row, as the box loses focus
    go run ./demo pa :wait :wait :hover :escape :down  # put the list away, and reopen it
    go test ./...

The demo plays keys against a slow, pretend server, and [main.go](hosts/go/demo/main.go) lists the words that it takes. Its [gateway.go](hosts/go/demo/gateway.go) is a whole event loop to start from. To use the package from your own module:

    go mod edit -require typeahead@v0.0.0 -replace typeahead=PATH/TO/hosts/go

If you vendor your modules, run `go mod vendor` after each build of the library, which it copies along with the package.

## Use
Keep one Session for each search box. This leaves out the checks for errors.

```go
session, _ := typeahead.NewSession(typeahead.DefaultSettings())
defer session.Close()

step, _ := session.SetText("pa", time.Now())
fmt.Println(step.Send.Text) // pa

places := []typeahead.Place{{ID: "PAR", Label: "Paris"}, {ID: "PMI", Label: "Palma"}}
session.Reply(step.Send.ID, typeahead.Found{Places: places, Complete: true}, time.Now())

step, _ = session.SetText("pal", time.Now())
fmt.Println(step.Send, step.Redraw.Rows[0].Label) // <nil> Palma

session.Arrow(typeahead.Down, step.Redraw.List, time.Now())
step, _ = session.Enter(time.Now())
fmt.Println(step.Outcome.Kind, step.Outcome.Place.ID) // selected PMI
```

Four things are up to you:
- **Carry out every Step, in order.** Any event's Step can cancel, send, redraw or give an outcome. Call `Tick` at its `WakeAt`.
- **Have the page send back `View.List` with each arrow key.** A redraw may cross the key on the wire, and this says which list the traveler was looking at. If that's 16 or more lists ago and the list is neither highlighted nor dismissed, `Arrow` refuses the key with `ErrUnknownList`, and nothing changes. Beware that an Enter after it is an Enter with no highlight, so it gives the best match, and not the row that the traveler aimed at.
- **Set `Complete` only when a reply has every match,** by [the rule below](#what-matches).
- **Call `RequestFailed` when your server gave up with nothing.** An empty reply that's cut short is an answer, and not a failure. Enter then submits the text as typed, and the text isn't asked for again while that answer is remembered.

On our test machine, a keystroke that narrows 50 places takes about 16 µs from Go. [NOTES.md](NOTES.md) has the finer rules, and what else is up to a gateway: its clock, the size and validity of text, and places' ids.

## What matches
A place matches if each typed word begins a word of its label or keywords, ignoring case and accents. A server's complete answers have to follow these rules too, which apply to labels, keywords and typed text.
- **Any punctuation ends a word.** But where a place's words have just one apostrophe between them, the whole run is a word too, so Xi'an has xi, an and xian, and Ka'a'awa has ka, a, awa and kaaawa. A typed apostrophe still ends a word, so "xi'an" doesn't find a place that is only spelled Xian.
- **There are twelve apostrophes:** ' ‘ ’ (U+0027, U+2018 and U+2019), ʹ ʺ ʻ ʼ ʽ ʾ ʿ (U+02B9 to U+02BF), and Ꞌ ꞌ (U+A78B and U+A78C). None counts as a letter, so Maʿān has ma, an and maan. No other mark joins words.
- **Any character that Unicode classes as a number counts in a word.** One that isn't a decimal digit counts as its plain (compatibility) form, if it has one: Ⅱ and ⅱ as II, ② and ² as 2, and ⑵ as (2), though those brackets don't end a name. One with no such form, such as ❷, counts as itself. II and 2 stay different.

`typeahead.Matches(text, place)` applies this rule to one place. The demo's server uses it, and you can test yours against it.

## Long replies and memory
`Settings.MaxPlaces` is the most places that are kept from one reply. It's 100 by default, and has to be positive. From a longer reply, that many are kept from the top, repeats included, and the rest are dropped at once.
- **With the default, a Session holds about 1.4 MB** once it has 16 answers of 100 places or more. That's about 860 bytes for each place that's kept, with a label and keywords of six words in all. Longer ones take more.
- **A reply that loses a place counts as cut short,** even if you set `Complete`. It's still the answer for its own text, shown as partial, but longer text is sent to the server and not narrowed. So a higher setting trades memory for fewer requests.
- **It may be lower than `MaxRows`.** A reply then fills only that many rows.
- **The whole reply is still checked,** so `Reply` gives `ErrInvalidText` even for a place that would be dropped.

## Taps, hovers and putting the list away
| When | The page sends | You call | What it does |
|-|-|-|-|
| A row is tapped or clicked | The list's number, and the row's position from 0 | `Tap(list, row, now)` | Selects the place that was shown there, at once, and closes the list |
| The pointer moves over the list, or a finger lands on it | Only that it happened, each time | `Hover(now)` | Holds the view still for 1 s, unless it's empty |
| Escape is pressed | Only that it happened | `Escape(now)` | Dismisses the list, cancels requests, and calls off a waiting Enter |
| The box loses focus | Only that it happened | `Leave(now)` | The same, but nothing while an Enter is waiting |
| The box gets focus, if you want that to reopen the list | The text in the box | `SetText(text, now)` | Reopens a dismissed list, as an edit or an arrow key does |

- **A tap should name the list that was showing when the finger landed.** So have the page note `View.List` and the row on `pointerdown`, and send those with the click. By then it may have drawn other rows, or an empty list because the box lost focus. The page has to deliver that click even if the row is gone.
- **A tap is refused** with `ErrUnknownList` if its list isn't one of the last 16, or with `ErrUnknownRow` if that had no such row. Nothing changes, so keep your timer: an Enter that was waiting still has its outcome.
- **Send a hover for real movement only,** since each one starts the second again. The list catches up at the tick that's due then, unless a row is highlighted. An edit, Enter, an arrow key that isn't refused, a dismissal or an outcome ends the hold at once.
- **On a dismissed list,** Enter submits the text as typed, and a tap still selects.
- **After an outcome,** all four do nothing until the next `SetText`, so a double click has one outcome. Even the same text starts a new search, so don't report the focus if your page gives it back to the box after a choice.

## The order of a list
When a complete answer is narrowed, the places whose name is exactly the text come first. If "yo" is answered with New York, York, then "york" shows York, New York, and Enter gives York. Next come the places whose whole label is exactly the text, and then the rest. So "Virginia, United States" puts that place above "West Virginia, United States".
- A place's name is its label up to the first of "," "(" "，" "、" "،" and "（" (the last four are U+FF0C, U+3001, U+060C and U+FF08), or the whole label if it has none.
- Keywords are no part of a name or a label, and a label that's only partly typed earns nothing.
- "Exactly" means the same words in the same order, ignoring case, accents and the marks between words. A name or a label is also exactly the text if it would be with all its apostrophes' runs joined, so Xi'an is both "xi an" and "xian".
- This is decided before the list is cut to the rows that are shown.

Within each of the three groups, a narrowed list has the order that the server chose for the earlier text, which may not be how it would rank this one. Guesses keep the order that they had. While the server's answer for that very text is remembered, it's the one that's used, in the server's order, even if it was cut short. Otherwise the newest answer that's enough for the text is used.

## What's proved
These hold for any events, in any order. They're about the Steps that the library returns, so they rely on the gateway to carry those out. They also take as given how text is split into words, what matches it and what a place's name is, which are only tested. Text that's longer than `MaxTextBytes` counts as having no words.

Below, *the text's answer* is the server's answer for that very text, or one that's narrowed from a complete answer for earlier text. A reply is *awaited* until its request ends or is canceled.

- **Answers.** Each request has a new id, and the text that's in the box. An awaited reply is remembered for that text, just as the server gave it if it's within `MaxPlaces`. Nothing else is ever remembered.
- **Suggestions.** While the text is being searched for, they're the top rows of the server's answer for that very text, if that's remembered. Otherwise they come from the newest remembered answer that can be narrowed to it, if there is one.
- **Long replies.** No remembered answer has more than `MaxPlaces` places. A longer reply is remembered as just that many from its top, in order, and as cut short. A place only joins the suggestions, even as a guess, if it's in a remembered answer. So one that was dropped has to come from another reply.
- **Late replies.** A reply that isn't awaited is ignored, and once an awaited one is in, no earlier one is awaited. Until the text has its answer, a reply can only bring that answer or add rows at the bottom. After that, no reply redraws the list, except to show an answer that a hover held back.
- **Rows.** Unless a row is highlighted, each row matches the text now in the box, or is from the server's answer for that very text. That the list empties when the text is cleared, too short or too long is only tested.
- **Cut-short lists.** An answer that was cut short, by the server or by `MaxPlaces`, is never the answer for other text. Unless a row is highlighted, a list that's called complete has every match, if the server's complete answers did.
- **The highlight.** It enters the list that the arrow key names, if that's one of the last 16 and the list isn't dismissed or closed by an outcome. It moves by one row. No reply, failure, tick, hover or report of the same text then changes the view. Enter selects exactly the place in the highlighted row of the last view that the gateway was told to draw.
- **Enter with no highlight** gives the top of the text's answer, and never a guess. If that place is already on screen as the answer, or a hover is holding it back, Enter gives it at once. It gives the text as typed only if the list is dismissed, the text has no words, the answer has no places, the text's own request fails or times out, or Enter's time is up with no answer.
- **Enter's wait** ends in one outcome, unless an edit, a highlight, a tap or Escape calls it off. A tick is due by the first Enter's time limit. Once that time is up, the next event ends the wait, unless it's an arrow key or a tap that's refused.
- **Outcomes.** There's none without an Enter or a tap. After one, the list stays closed and there's no other until the next `SetText`.
- **A tap** selects exactly the place that was drawn in that row of that list, and closes the list. It's refused only if the list isn't one of the last 16 or had no such row. It then says which, and changes nothing. After an outcome, it does nothing and isn't refused.
- **A hover** over rows holds the view for 1 s, and a tick is due by then. During the hold, no reply, failure, tick, hover or report of the same text redraws, unless it brings Enter's outcome. Afterwards the view is up to date, unless a row is highlighted. Apart from holding the view, a hover does just what a tick would ([resting.stet](proofs/resting.stet)).
- **A dismissed list** is empty and idle. Nothing is sent, awaited or drawn, and no tick is due, until `SetText` or an arrow key starts a new search, with no highlight. Escape never gives an outcome, and Enter after it gives the text as typed at once. Leaving the box dismisses the list too, unless an Enter is waiting.
- **Trying again.** A request that has already failed or run out of time never counts against the next edit or a new Enter, even if its tick is late. The edit isn't shown as failed, and Enter waits for the answer if it needs one, unless the list is dismissed. A second Enter during that wait doesn't try again.
- **When typing stops,** the search has its suggestions or has failed within 400 ms plus the request timeout, unless the text is too short or too long to search for. It fails only if the text's own request fails or times out. A highlight or a hover holds the result back until it's over. The time limit is proved for a gateway that ticks when it's asked to, and for any replies, failures, hovers and arrow keys after the last edit ([waiting.stet](proofs/waiting.stet)). That a report of the same text doesn't put the search off is only tested.
- **Exact names and whole labels.** A narrowed list has exact names first and whole labels next, with their apostrophes or without. So if it has an exact name, Enter's best match has that name, and if it has a whole label, the best match has that label or that name. It keeps the server's order in each group and among the rest, and neither loses nor repeats a match before it's cut to its rows. The server's answer for that very text keeps its order.
- **No index or sum goes out of range** in this project's Stet code, short of a counter overflowing. That leaves out the Unicode routines that it calls.

## What's only tested
- Splitting text into words, folding case, accents and numerals, counting letters, joining words at apostrophes, where a name ends, and the rule for a match. So it's only tested that a place is found without its apostrophes, and that a name or a label typed in full matches its place. [spellings.tests](spellings.tests) types drawn labels in both spellings. That a numeral is never ignored is tested for each one in Unicode, in [words.tests](words.tests).
- The rhythm, what counts as a paste, and just when a request is sent.
- Which requests are canceled and that a Step says so, that at most 3 requests are in flight, and that a request is given all of its timeout.
- That a failure is shown as soon as it's reported, unless the view is held.
- That a whole run has the same outcomes, at the same times, with its hovers and without. [pointer.tests](pointer.tests) plays both, with no arrow keys or taps.
- That a list which an arrow key brings back is called provisional.
- Which guesses are shown, and that they keep their order through an edit.
- That dropped places hold no memory. [load_test.go](hosts/go/load_test.go) compares a Session's bytes after replies of 100 to 20,000 places.
- The Go package, including calls from several goroutines, and that the example above runs from a vendored copy. It checks text for UTF-8 on every call, and the settings once.

[simulation.tests](simulation.tests) plays random travelers, who type, tap, hover and dismiss, with a lagging page, late timers and an unreliable server that ranks each request differently, and may give more places than are kept. After each event, a separate model says exactly what the view, the outcome and the cancels have to be.
