# Notes

## Open questions
None.

## Rules that always hold
1. A late reply never replaces the suggestions for what I've typed since.
2. A list that was cut short, by the server or by the limit on a reply's places, is never treated as complete, so typing on never hides a place from me.
3. Enter on a highlighted row gives me exactly the place that was shown there, whatever has arrived since.
4. The list stands still while I have a row highlighted, unless I tap a row or dismiss it.
5. Enter with no row highlighted never gives me a place that was suggested for some other text, and never leaves me waiting past its time limit.
6. When I stop typing, I get the suggestions for my text, or I'm told that the search failed, unless I tap a row or dismiss the list. A hover only puts that off until its second is up.
7. If a narrowed list has a place named exactly what I typed, with its apostrophes or without, Enter with no highlight gives me a place of that name, unless I've dismissed the list.
8. Putting a place first never loses or repeats a match.
9. Narrowing never hides a place because I left out its apostrophes, and a place is still found by each of the words that they part.
10. While the server's answer for my very text is remembered, no answer for other text takes its place.
11. A tap gives me exactly the place that was shown in that row, or is refused. It never gives another place, or a second outcome.
12. The list stands still for a second after I hover, unless I act or Enter has its outcome, and a resting pointer never changes where Enter takes me.
13. A list that I've dismissed never comes back by itself.
14. A session never keeps more places from one reply than the setting allows.
15. A reply with no more places than that is kept whole, and treated just as if there were no limit.
16. If a narrowed list has a place whose whole label is exactly what I typed, Enter with no highlight gives me a place with that label or that name, unless I've dismissed the list.
17. A numeral that I type is never ignored.

## Other rules
- The server finds a place when each typed word begins a word of its label or keywords, ignoring case and accents. A server that does more, such as mending typos, has to report its answers as cut short.
- Enter with no row highlighted means "the best match for what I typed", which is the top row of that text's own answer. If there's no match, no answer in time, or the list is dismissed, the text is submitted as typed.
- Enter gives up as soon as its text's own request fails or times out, even if it has time left, or a request for the start of the text is still on its way.
- Keys count in the order that they were pressed. So Down, Down, Enter selects the second row of the list that the traveler was looking at, even if the page hadn't yet drawn the highlight there.
- A request goes at once for the first text that's long enough, after a paste, on Enter, and for a typed key once the traveler's usual gap between keys has reached 400 ms. Such a slow typist's backspace still waits for a pause.
- Otherwise it waits for a pause, of 50 to 400 ms by the traveler's rhythm. Typing on can't put it off for more than 800 ms.
- The rhythm is learned over several keys, as a moving average that starts at 180 ms. At 500 ms between keys it takes 6 to be noticed as slow. Gaps of over 1.5 s don't count, so the slowest typists always wait 260 ms.
- A paste is any edit that puts in three or more new characters at once, whatever they replace.
- Text that differs only in case, accents or the marks between its words is the same search. The server is sent it as typed. "xi'an" and "xian" have different words, so they're different searches.
- A word is a run of letters, digits and other numerals. Characters that can't be seen are ignored, except that a zero-width space or non-joiner ends a word. Case isn't ignored in Cherokee, Coptic or historical alphabets, or for a few rare Latin capitals such as Ɫ.
- A numeral's plain form counts just as if it had been written. So Ⅱ is two letters, which is enough to search for, and ½ is the words 1 and 2.
- No other spellings count than those in README.md, so "dc" doesn't find D.C., nor "2e" 2ᵉ.
- A typed accent breaks no tie, so "Münster" leaves Munster and Münster in the server's order.
- A name ends at a bracket, even in Frankfurt (Oder), and not at a dash.
- Only a whole run is joined, so text that leaves out just some of its apostrophes may miss: "ka'aawa" doesn't find Ka'a'awa.
- An apostrophe still joins two words if it has an accent, or a character that's ignored, beside it. Marks that only look like one, such as ＇, ′ and ´, don't join words. The Greek numeral sign (U+0374) ends a word as ʹ does, since Unicode normalizes it to that, but it doesn't join words either.
- By default, text needs 2 letters or one wide character to be searched for without Enter, and text of over 256 bytes never is. 8 rows are shown, a request has 5 s, and Enter waits 1.5 s.
- At most 3 requests are in flight. One for the start of the text is kept, since its answer may be complete. A fourth takes the place of the third.
- While the answer is on its way, the rows that still match stay in the order that they had, and matches from other answers are added below them. These guesses give way to the text's own answer, which may be narrowed from a complete reply for earlier text.
- A complete answer isn't narrowed if it has a place that our rule wouldn't have matched.
- A complete answer with more places than there are rows is shown as partial.
- From a longer reply than the setting allows, which is 100 places by default, that many are kept from the top, in the server's order. Repeats count. The rest are dropped at once, and never shown from that reply, even as guesses. Another reply may still bring them.
- Such a reply isn't an error. It's the answer for its text, and one of the 16 that are remembered. But it counts as cut short even if the server called it complete, so it's shown as partial, and longer text is asked for.
- The setting may be lower than the number of rows. A reply then fills only that many, though guesses from several replies may fill more.
- A reply with text that isn't UTF-8 is refused, even if that's in a place that would be dropped.
- An empty answer that's cut short is an answer, and not a failure. It clears the guesses, Enter submits the text as typed, and the text isn't asked for again while that answer is remembered.
- The last 16 answers are remembered, for as long as the Session lasts. They don't expire.
- A failed search isn't tried again until the next edit or Enter. A request whose time has run out counts as failed by then, even if its tick is late.
- The highlight goes round the rows and the text box. Leaving the rows, or editing, lets the list catch up.
- An arrow key that was aimed at an earlier list brings that list back, as provisional. One that's aimed at an empty list does nothing. One that names none of the last 16 lists is refused, unless a row is already highlighted or the list is dismissed.
- A refused arrow key changes nothing, so an Enter after it is an Enter with no highlight.
- An edit, a highlight, a tap or Escape calls off an Enter that's waiting, even if its time is up and its tick is late. A second Enter doesn't extend the wait.
- A tap selects at once from the list that it names, whatever has arrived, been typed or been highlighted since, and even if the list is dismissed. It's refused, and changes nothing, if that isn't one of the last 16 lists or had no such row. Empty lists count among the 16.
- A hover holds the view's rows and status for 1 s from the latest hover, unless the list is empty. Searching goes on meanwhile. A tick is due when the second is up, and the list then catches up, unless a row is highlighted.
- An edit, Enter, an arrow key that isn't refused, a dismissal or an outcome ends the hold at once. If the hold's tick is late, the next event lets the list catch up, unless it's another hover or is refused.
- Escape dismisses the list: the view is empty and idle, requests are canceled, and answers stay remembered. Nothing is then sent or drawn, and no tick is due.
- An edit, a report of the same text or an arrow key reopens a dismissed list, and starts a new search. That arrow key highlights nothing, whatever list it names.
- Leaving the box is the same as Escape, except that it does nothing while an Enter is waiting.
- A hover or a leaving that does nothing still counts as a tick, so it does whatever is already due.
- Once Enter or a tap has its outcome, the list closes. Keys, taps, hovers and leaving the box do nothing, and none is refused, until the next edit. So a gateway that puts the chosen label in the box shouldn't report that as an edit.
- After an outcome, a report of the same text counts as the next edit. So a page that gives the box focus between the two clicks of a double click, and reports it, could get two outcomes.
- It's up to the gateway to use a clock that isn't set back. If it is, timers wait until it has caught up. Go's `time.Now()` is safe from that, unless it's converted, as by `UTC()`.
- It's up to the gateway to limit the size of text. Text that's too long to search for is still kept until the next edit.
- It's up to the gateway to report only valid text. An edit that isn't UTF-8 is refused and changes nothing, so an Enter after it is for the text before it.
- It's up to the gateway to give places different ids. Among guesses, places with the same id count as one.
- Reporting the text that's already in the box changes nothing, except after an outcome or a dismissal, when it starts a new search.
