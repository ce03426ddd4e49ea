# typeahead

This library makes the decisions behind a search box that suggests destinations as a traveler types. It decides which keystrokes deserve a request, when an earlier answer can be narrowed without asking again, when the list may change, and what Enter or a tap meant. It copes with replies that come slowly and out of order.

It's written in Stet, and is called from Go by a *gateway*, which is your program between the traveler's page and your search server. The library reads no clock and does no I/O. The gateway reports each event to a `Session`, and gets back a `Step` that says what to do.

## Build it and drive a search box
You need Stet, Go 1.25 and a C compiler. This builds the library:

    stet release typeahead.stet --lib c -o hosts/go/lib

Now save this as main.go in a new folder. It plays one search, with a made-up reply in place of a server.

```go
package main

import (
	"fmt"
	"log"
	"time"

	"typeahead"
)

func main() {
	// Each search box has a Session of its own.
	session, err := typeahead.NewSession(typeahead.DefaultSettings())
	if err != nil {
		log.Fatal(err)
	}
	defer session.Close()

	// The traveler types "pa", and the Step asks for a search.
	step := must(session.SetText("pa", time.Now()))
	fmt.Println("send", step.Send.Text)

	// The server answers with every match.
	places := []typeahead.Place{{ID: "PAR", Label: "Paris"}, {ID: "PMI", Label: "Palma"}}
	found := typeahead.Found{Places: places, Complete: true}
	step = must(session.Reply(step.Send.ID, found, time.Now()))
	fmt.Println("draw", step.Redraw.Rows[0].Label, step.Redraw.Rows[1].Label)

	// So "pal" needs no request.
	step = must(session.SetText("pal", time.Now()))
	fmt.Println("draw", step.Redraw.Rows[0].Label, "and send", step.Send)

	// The traveler highlights that row, and presses Enter.
	must(session.Arrow(typeahead.Down, step.Redraw.List, time.Now()))
	step = must(session.Enter(time.Now()))
	fmt.Println(step.Outcome.Kind, step.Outcome.Place.ID)
}

func must(step typeahead.Step, err error) typeahead.Step {
	if err != nil {
		log.Fatal(err)
	}
	return step
}
```

Run it in that folder, with the path of this project in place of `PATH/TO`:

    go mod init gateway
    go mod edit -require typeahead@v0.0.0 -replace typeahead=PATH/TO/hosts/go
    go run .

It prints this:

```text
send pa
draw Paris Palma
draw Palma and send <nil>
selected PMI
```

If you vendor your modules, run `go mod vendor` after each build of the library, which it copies along with the package.

For a real gateway, start from the demo's [gateway.go](hosts/go/demo/gateway.go), which is a whole event loop. The demo plays a script against a slow, pretend server, and [main.go](hosts/go/demo/main.go) lists the words that it takes.

    cd hosts/go
    go run ./demo                # type, narrow, and pick a row
    go run ./demo santo :enter   # Enter before the answer is in
    go run ./demo pa :wait :wait :touch :leave :tap1   # tap a row, as the box loses focus
    go run ./demo pa :wait :wait :hover :escape :down  # put the list away, and reopen it
    go test ./...

## What's up to a gateway
Report each of these events, with the time:

| When | You call | With |
|-|-|-|
| The text is edited | `SetText` | The text in the box |
| The box gets focus, if you want that to reopen the list | `SetText` | The text in the box |
| An arrow key is pressed | `Arrow` | Its direction, and the list's number |
| Enter or Escape is pressed | `Enter` or `Escape` | |
| A row is tapped or clicked | `Tap` | The list's number, and the row's position from 0 |
| The pointer moves over the list, or a finger lands on it | `Hover` | |
| The box loses focus | `Leave` | |
| The server answers, or gives up | `Reply` or `RequestFailed` | The request's id, and any answer |
| It's the last Step's `WakeAt` | `Tick` | |

### Steps and time
- **Carry out every Step, in order.** Any event's Step can cancel, send, redraw or give an outcome.
- **Keep your timer if an event is refused.** The call returns an error and nothing changes, so an Enter that was waiting still has its outcome.
- **Use a clock that isn't set back.** If it is, timers wait until it has caught up. Go's `time.Now()` is safe from that, unless it's converted, as by `UTC()`.

### The page
- **Have the page send back `View.List` with each arrow key.** A redraw may cross the key on the wire, and this says which list the traveler was looking at. If it isn't one of the last 16, and the list is neither highlighted nor dismissed, the key is refused with `ErrUnknownList`. An Enter after that has no highlight, so it gives the best match, and not the row that the traveler aimed at.
- **Have a tap name the list that was showing when the finger landed.** So note `View.List` and the row on `pointerdown`, and send those with the click. By then the page may have drawn other rows, or an empty list because the box lost focus. It has to deliver that click even if the row is gone.
- **Send a hover each time that the pointer really moves, and only then,** since each one holds the list still for another second.
- **Don't report what your page does after a choice,** such as putting the label in the box or giving it focus. Any `SetText` then starts a new search, even with the same text, so a double click could get two outcomes.
- **Limit the size of text.** Text that's too long to search for is still kept until the next edit.
- **Report only valid text.** An edit that isn't UTF-8 is refused with `ErrInvalidText`, so an Enter after it is for the text before it.

### The server
- **Set `Complete` only when a reply has every match,** by [the rule below](#matching). Any other reply is *cut short*. A server that does more than that rule, such as mending typos, has to report its answers as cut short.
- **Call `RequestFailed` when your server gave up with nothing.** An empty reply that's cut short is an answer, and not a failure. It clears the list, Enter submits the text as typed, and the text isn't asked for again while that answer is remembered.
- **Give places different ids.** While an answer is on its way, the list has *guesses* from other answers, and among those, places with the same id count as one.
- **Give valid text here too.** `Reply` is refused with `ErrInvalidText` if any place isn't UTF-8, even one that would be dropped.

### Settings and memory
By default, text needs 2 letters or one wide character to be searched for without Enter, and text of over 256 bytes never is. 8 rows are shown, a request has 5 s, and Enter waits 1.5 s. Each of the [settings](hosts/go/types.go) has to be positive.

A Session remembers its last 16 answers, which don't expire. It keeps at most `MaxPlaces` places from each, which is 100 by default. It then needs about 1.4 MB, or 860 bytes for each place whose label and keywords have six words in all. Longer ones take more. On our test machine, a keystroke that narrows 50 places takes about 16 µs from Go.
- From a longer reply, that many places are kept from the top, repeats included. The rest are dropped at once, and aren't shown even as guesses, unless another reply brings them.
- Such a reply counts as cut short, even if you set `Complete`. It's still the answer for its own text, and is shown as partial, but longer text is sent to the server. So a higher setting trades memory for fewer requests.
- `MaxPlaces` may be lower than `MaxRows`. A reply then fills only that many rows, though guesses from several replies may fill more.

## The rules
[NOTES.md](NOTES.md) has the finer ones, such as just when a request is sent.

### Matching
A place matches if each typed word begins a word of its label or keywords, ignoring case and accents. `typeahead.Matches(text, place)` applies this rule to one place, so you can test your server against it. Labels, keywords and typed text are all split into words in this way:
- **Any punctuation ends a word.** But where a place's words have just one apostrophe between them, the whole run is a word too. So Xi'an has xi, an and xian, and Ka'a'awa has ka, a, awa and kaaawa. A typed apostrophe still ends a word, so "xi'an" doesn't find Xian, and "ka'aawa" doesn't find Ka'a'awa.
- **There are twelve apostrophes:** ' ‘ ’ (U+0027, U+2018 and U+2019), ʹ ʺ ʻ ʼ ʽ ʾ ʿ (U+02B9 to U+02BF), and Ꞌ ꞌ (U+A78B and U+A78C). None counts as a letter, so Maʿān has ma, an and maan. No other mark joins words, even one that looks alike, such as ＇, ′ or ´.
- **Any character that Unicode classes as a number counts in a word.** One that isn't a decimal digit counts as its plain (compatibility) form, if it has one: Ⅱ and ⅱ as II, ② and ² as 2, and ⑵ as (2). One with no such form, such as ❷, counts as itself. II and 2 stay different.
- **No other spellings count,** so "dc" doesn't find D.C., and "2e" doesn't find 2ᵉ.

### Order
*The text's answer* is the server's answer for that very text, while that's remembered. It keeps the server's order, even if it was cut short. Otherwise it's narrowed from the newest complete answer that's enough for the text. Enter with no row highlighted gives the top of the text's answer, as the *best match*. If there's no match, or no answer in time, it submits the text as typed.

A narrowed list has three groups, which are worked out before it's cut to the rows that are shown:
1. First come the places whose name is exactly the text. If "yo" is answered with New York, York, then "york" shows York, New York.
2. Next come those whose whole label is exactly the text. So "Virginia, United States" puts that place above "West Virginia, United States".
3. The other matches come last. Keywords, or a label that's only partly typed, earn nothing.

Each group has the order that the server chose for the earlier text, which may not be how it would rank this one. Guesses keep the order that they had.
- **A place's name** is its label up to the first of "," "(" "，" "、" "،" and "（" (the last four are U+FF0C, U+3001, U+060C and U+FF08), or the whole label if it has none. So it ends at the bracket in Frankfurt (Oder), but not at a dash, or at a numeral such as ⑵.
- **"Exactly"** means the same words in the same order, ignoring case, accents and the marks between words. So "Münster" leaves Munster and Münster in the server's order. A name or a label also counts with all its apostrophes' runs joined, so Xi'an is both "xi an" and "xian".

### The pointer, and putting the list away
- **A tap** at once selects the place that was shown in that row of that list, and closes the list. That's so whatever has arrived, been typed or been highlighted since, and even if the list is dismissed. It's refused with `ErrUnknownList` if its list isn't one of the last 16, counting empty ones, or with `ErrUnknownRow` if that had no such row.
- **A hover** holds the view's rows and status still for 1 s from the latest hover, unless the list is empty. Searching goes on meanwhile, and the list catches up when the second is up, unless a row is highlighted. An edit, Enter, an arrow key that isn't refused, a dismissal or an outcome ends the hold at once.
- **Escape** dismisses the list. The view is empty and idle, requests are canceled, and a waiting Enter is called off, but answers stay remembered. Enter then submits the text as typed.
- **Leaving the box** is the same as Escape, except that it does nothing while an Enter is waiting.
- **`SetText` or an arrow key reopens a dismissed list,** and starts a new search. That arrow key highlights nothing, whatever list it names.
- **After an outcome,** the list is closed until the next `SetText`. Keys, taps, hovers and leaving the box do nothing, and none is refused, so a double click has one outcome.

## What's proved
These hold for any events, in any order. They're about the Steps that the library returns, so they rely on the gateway to carry those out. They take as given how text is split into words, what matches it and what a place's name is. Text that's longer than `MaxTextBytes` counts as having no words. A reply is *awaited* until its request ends or is canceled.

- **Answers.** Each request has a new id, and the text that's in the box. Only an awaited reply is remembered: as the server gave it, or else as its top `MaxPlaces` places, cut short. A place only joins the suggestions, even as a guess, from a remembered answer.
- **Suggestions.** While the text is being searched for, they're the top of the text's answer, if it has one. A narrowed answer has [the order above](#order), and neither loses nor repeats a match. Unless a row is highlighted, each row matches the text, or is from the server's answer for that very text.
- **Late replies.** A reply that isn't awaited is ignored, and once an awaited one is in, no earlier one is awaited. Until the text has its answer, a reply can only bring that answer or add rows at the bottom. After that, no reply redraws the list, except to show an answer that a hover held back.
- **Cut-short lists.** An answer that was cut short is never the answer for other text. Unless a row is highlighted, a list that's called complete has every match, if the server's complete answers did.
- **The highlight** enters the list that the arrow key names, if that's one of the last 16 and the list isn't dismissed or closed, and moves by one row. No reply, failure, tick, hover or report of the same text then changes the view. Enter selects exactly the place that was drawn in that row.
- **Enter with no highlight** gives the top of the text's answer, and never a guess. If that's on screen, or a hover is holding it back, Enter gives it at once. It gives the text as typed only if the list is dismissed, the text has no words, the answer has no places, the text's own request fails or times out, or Enter's time is up with no answer.
- **Enter's wait** ends in one outcome, unless an edit, a highlight, a tap or Escape calls it off. A tick is due by the first Enter's time limit. After that, the next event ends the wait, unless it's refused.
- **Taps and outcomes.** A tap selects, or is refused and changes nothing, just as the rules above say. There's no outcome without an Enter or a tap. After one, the list stays closed and there's no other until the next `SetText`.
- **A hover** over rows holds the view for 1 s, and a tick is due by then. Meanwhile no reply, failure, tick, hover or report of the same text redraws, unless it brings Enter's outcome. Afterwards the view is up to date, unless a row is highlighted. In all else, a hover is just a tick ([resting.stet](proofs/resting.stet)).
- **A dismissed list** is empty and idle. Nothing is sent, awaited or drawn, and no tick is due, until `SetText` or an arrow key starts a new search, with no highlight. Escape dismisses it with no outcome, as does leaving the box unless an Enter is waiting. Enter then gives the text as typed at once.
- **Trying again.** A request that has already failed or run out of time never counts against the next edit or a new Enter, even if its tick is late. That leaves out an Enter on a dismissed list, and a second Enter during a wait.
- **When typing stops,** the search has its suggestions or has failed within 400 ms plus the request timeout, unless the text is too short or too long. It fails only if the text's own request fails or times out. A highlight or a hover holds the result back until it's over. The time limit is proved for a gateway that ticks when it's asked to, and for any replies, failures, hovers and arrow keys after the last edit ([waiting.stet](proofs/waiting.stet)).
- **No index or sum goes out of range** in this project's Stet code, short of a counter overflowing. That leaves out the Unicode routines that it calls.

## What's only tested
- **Words.** Tests cover splitting text, folding case, accents and numerals, counting letters, joining at apostrophes, where a name ends, and the rule for a match. So it's only tested that a place is found without its apostrophes, that a name or a label typed in full matches its place, and that no numeral is ignored.
- **Requests.** Tests cover the rhythm, what counts as a paste, just when a request is sent, and that a report of the same text doesn't put it off. They also cover which requests are canceled and that a Step says so, that at most 3 are in flight, and that each is given all of its timeout.
- **The view.** Tests cover which guesses are shown, and that they keep their order through an edit. They check that the list empties when the text is cleared, too short or too long, that a failure is shown at once unless the view is held, and that a list which an arrow key brings back is called provisional.
- **Hovers in a whole run.** [pointer.tests](pointer.tests) checks that a run with no arrow keys or taps has the same outcomes, at the same times, with its hovers and without.
- **The Go package.** Its tests cover calls from several goroutines, that dropped places take no memory, and that the example above runs from a vendored copy. It checks text for UTF-8 on every call, and the settings once.

[simulation.tests](simulation.tests) plays random travelers with a lagging page, late timers and an unreliable server. After each event, a separate model says exactly what the view, the outcome and the cancels have to be.
