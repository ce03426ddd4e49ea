# Notes

## Open questions
None.

## Rules that always hold
1. A late reply never replaces the suggestions for what I've typed since.
2. While the server's answer for my very text is remembered, no answer for other text takes its place.
3. A list that was cut short, by the server or by the limit on a reply's places, is never treated as complete, so typing on never hides a place from me.
4. A session never keeps more places from one reply than the setting allows, and the limit makes no difference to a reply that's within it.
5. When I stop typing, I get the suggestions for my text, or I'm told that the search failed, unless I tap a row or dismiss the list. A hover only puts that off until its second is up.
6. The list stands still while I have a row highlighted, unless I tap a row or dismiss it. Enter gives me exactly the place that was shown there, whatever has arrived since.
7. Enter with no row highlighted never gives me a place that was suggested for some other text, and never leaves me waiting past its time limit.
8. If a narrowed list has a place named exactly what I typed, with its apostrophes or without, Enter with no highlight gives me a place of that name. Failing that, if it has one whose whole label is what I typed, Enter gives me a place with that label. Neither applies once I've dismissed the list.
9. Putting a place first never loses or repeats a match.
10. Narrowing never hides a place because I left out its apostrophes, and a place is still found by each of the words that they part.
11. A numeral that I type is never ignored.
12. A tap gives me exactly the place that was shown in that row, or is refused. It never gives another place, or a second outcome.
13. The list stands still for a second after I hover, unless I act or Enter has its outcome, and a resting pointer never changes where Enter takes me.
14. A list that I've dismissed never comes back by itself.

## Other rules
These are the ones that neither SPEC.md nor README.md gives.

### Requests
- A request goes at once for the first text that's long enough, after a paste, on Enter, and for a typed key once the traveler's usual gap between keys has reached 400 ms. Such a slow typist's backspace still waits for a pause.
- Otherwise it waits for a pause, of 50 to 400 ms by the traveler's rhythm. Typing on can't put it off for more than 800 ms.
- The rhythm is learned over several keys, as a moving average that starts at 180 ms. At 500 ms between keys it takes 6 to be noticed as slow. Gaps of over 1.5 s don't count, so the slowest typists always wait 260 ms.
- A paste is any edit that puts in three or more new characters at once, whatever they replace.
- Text that differs only in case, accents or the marks between its words is the same search. The server is sent it as typed. "xi'an" and "xian" have different words, so they're different searches.
- At most 3 requests are in flight. One for the start of the text is kept, since its answer may be complete. A fourth takes the place of the third.
- A failed search isn't tried again until the next edit or Enter. A request whose time has run out counts as failed by then, even if its tick is late.

### Words
- A word is a run of letters, digits and other numerals. Characters that can't be seen are ignored, except that a zero-width space or non-joiner ends a word. Case isn't ignored in Cherokee, Coptic or historical alphabets, or for a few rare Latin capitals such as Ɫ.
- A numeral's plain form counts just as if it had been written. So Ⅱ is two letters, which is enough to search for, and ½ is the words 1 and 2.
- An apostrophe still joins two words if it has an accent, or a character that's ignored, beside it. The Greek numeral sign (U+0374) ends a word as ʹ does, since Unicode normalizes it to that, but it doesn't join words.

### The list
- While the answer is on its way, the rows that still match stay, and matches from other answers are added below them. These guesses give way to the text's answer.
- A complete answer isn't narrowed if it has a place that our rule wouldn't have matched.
- A complete answer with more places than there are rows is shown as partial.
- If a hold's tick is late, the next event lets the list catch up, unless it's another hover or is refused.

### Keys and other events
- Keys count in the order that they were pressed. So Down, Down, Enter selects the second row of the list that the traveler was looking at, even if the page hadn't yet drawn the highlight there.
- The highlight goes round the rows and the text box. Leaving the rows, or editing, lets the list catch up.
- An arrow key that was aimed at an earlier list brings that list back, as provisional. One that's aimed at an empty list does nothing.
- Enter gives up as soon as its text's own request fails or times out, even if it has time left, or a request for the start of the text is still on its way.
- An edit, a highlight, a tap or Escape calls off an Enter that's waiting, even if its time is up and its tick is late. A second Enter doesn't extend the wait.
- Reporting the text that's already in the box changes nothing while the list is open.
- A hover or a leaving that does nothing still counts as a tick, so it does whatever is already due.
