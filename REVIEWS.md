# Reviews

## 2027-01-09, at 93cb997
One bug, which only affects labels with certain transliteration marks. None was found in the rules on late replies, cut-short lists, the highlight, taps, hovers or `MaxPlaces`.

### What was tried
All of it was on a release build, from a Go caller that isn't committed, except that the Unicode sweep called `Words.of`.
- 20,000 random sessions of up to 150 events, with `MaxPlaces` from 1 to 25, checked against a separate reading of the rules in NOTES.md.
- The case and accents of every character from U+0020 to U+1FFFF, against Python's Unicode tables. Place names in seven scripts, and 320,000 labels of random characters typed in full, from 16 goroutines.
- The edges: 100 and 101 places, 256 and 257 bytes, bad UTF-8 in a dropped place, and settings of 0, -1 and the longest timeouts.
- Memory: 100,000 open sessions, and one that took 60,000 replies. It stays at about 1 MB, as README.md says. Labels of 200 KB or more take about 30 ms at worst.
- README.md's commands, and its example from another Go module.

Below, settings are the defaults, times are in ms, and answers are complete unless said otherwise.

### Bug: a label with ʿ, ʾ or ʹ is hidden, or loses Enter, when it's typed on a plain keyboard
These marks (U+02BF, U+02BE and U+02B9) are the usual ones in romanized Arabic and Russian names. ʽ (U+02BD) and ꞌ (U+A78C) do the same.

| Answer | Then typed | Right answer | What the program did |
|-|-|-|-|
| "tv": Tverskaya, Tverʹ | "tver", Enter | Tverʹ | Gave Tverskaya as the best match |
| "ma": Maanshan, Maʿān | "ma'an" or "ma an", Enter | The list is Maʿān, and Enter gives it | Drew an empty list, called complete, sent no request, and submitted the text as typed |

Why: NOTES.md says that marks which only look like an apostrophe don't join words, and README.md that a name is exact "ignoring case, accents and the marks between words". With ′, ＇ or ´ in the mark's place, both cases give the right answer. Unicode does class these five marks as letters, but a traveler doesn't, and it does the same for ʻ, which is handled. "maan" doesn't find Maʿān either, so no plain spelling of its name does.

### For the owner to decide
Each of these was seen, and follows the rules as written or looks deliberate.
1. **Typing a whole label can lead to another place.** "pa" is answered with "Disneyland Paris, France", "Paris, France". At "paris" the city is first. At "Paris, France", Enter gives Disneyland, since only the name before the comma counts as exact. Should a label typed in full come first too? Likewise "york" gives New York before "York - England" or "York [UK]".
2. **Leaving out other marks still hides a place.** After a complete answer, "washington dc" doesn't find "Washington, D.C.", and "ka'aawa" doesn't find Ka'a'awa. Each list is empty and complete. With the label Xi´an or Xi`an, "xian" and Enter gives Xiangyang. Should more spellings count?
3. **Enter can give up long before its 1.5 s.** "pa" is sent at 0, and Enter is pressed at 4,990. The text is submitted as typed at 5,000, though an Enter first pressed after 5,000 would ask again. It also gives up as soon as its own request fails, while one for the start of the text is still on its way. Should it use the rest of its time?
4. **A clock that's set back stops Enter's timer.** After a step back of an hour, an Enter with no reply has its tick due in an hour. NOTES.md names this, but rule 5 says "never", and `time.Now().UTC()` is enough to risk it. README.md doesn't warn the gateway.
5. **Answers never grow old.** A week later, "par" is still narrowed from the answer for "pa", and called complete, with no request. Should they expire in a tab that's left open?
6. **Text that's too long is still kept.** A 20 MB text adds 20 MB to the Session until the next edit, whatever `MaxTextBytes` is. Should README.md tell the gateway to limit what a page may send?
7. **A slow typist's backspace waits 400 ms.** NOTES.md says that a request goes at once when the usual gap has reached 400 ms, and gives no exception. rhythm.tests expects the wait, so it's probably the note that should change.

These gaps, which the owner has already settled, are as described:
- Enter after a refused arrow key gives the best match.
- "xi'an" doesn't find Xian.
- An empty answer that's cut short hides a place, even one in a later complete answer for shorter text.
- A report of the same text between two clicks gives two outcomes.

## 2027-01-09, at 770e17d
A second look at the same code, where the review above didn't look. One new bug, which only affects labels with numerals such as Ⅱ. The bug and the questions above are still open.

### What was tried
All of it was on a release build, from Go callers that aren't committed.
- 30,000 random sessions, of 4 million events, with all six settings varied and timeouts from 1 µs to 20 s. They checked what's only tested: the cancels, at most 3 requests in flight, the 400 and 800 ms limits, and no tick that's already due. Each had a twin on a shifted clock, with extra ticks, stray replies and refused calls, and its Steps were the same.
- Korean and Japanese as an input method reports them, a key at a time. Half-width and full-width text, vowel and tone marks, numerals, and names that repeat a word.
- 150,000 sessions from 64 goroutines, half of them closed during other calls, and as many refused settings. Nothing crashed or leaked. The Go package's tests also pass under `cgocheck2` and `checkptr`.
- Static, PIE and vendored builds, the demo, and `MaxRows` with no limit. With that, and 15 cut-short answers, a keystroke takes 24 ms at 2,000 places each and 3.4 s at 20,000.

Below, settings are the defaults, and answers are complete unless said otherwise.

### Bug: a name that ends in Ⅱ, typed in full, gives the place that ends in Ⅰ
These are the one-character Roman numerals (U+2160 on), which Japanese keyboards offer and which number a hotel's branches. ⅱ, ②, ⑵ and ² do the same.

| Answer | Then typed | Right answer | What the program did |
|-|-|-|-|
| "ho": Hotel Sakura Ⅰ, Hotel Sakura Ⅱ | "Hotel Sakura Ⅱ", Enter | Hotel Sakura Ⅱ | Gave Hotel Sakura Ⅰ as the best match |
| "ho": Hotel Sakura, Hotel Sakura Ⅱ | The same | Hotel Sakura Ⅱ | Gave Hotel Sakura |
| "Hotel Sakura Ⅰ": that place alone, cut short | The same | A request for the new text, which Enter waits for | Sent nothing, and gave Hotel Sakura Ⅰ |

Why: the traveler typed one hotel's label exactly, and is sent to another with no warning. Rule 7 in NOTES.md promises a place of the name that was typed, and rule 5 rules out one that was suggested for other text. Only case, accents and the marks between words are to be ignored, and a numeral is none of those. NOTES.md does say that a word is "letters and digits", and Unicode classes Ⅱ as neither, but no traveler would call it punctuation. With 2, ２, II or 二 in its place, the first case is right.

### For the owner to decide
Each of these was seen, and follows the rules as written. The numbers go on from those above.

8. **A typed accent doesn't break a tie.** "mu" is answered with "Munster, Germany", "Münster, Germany", which are different towns. "Münster" and Enter gives Munster. Should the name that's spelled as typed come first?
9. **A bracket can put a small town first.** "fr" is answered with "Frankfurt am Main, Germany", "Frankfurt (Oder), Germany". "frankfurt" and Enter gives the second, against the server's order, since its name ends at the bracket. Is that wanted, or should README.md warn whoever writes the labels?
10. **More spellings that hide a place,** as in question 2. "lyon 2e" doesn't find Lyon 2ᵉ, and a plain "II" doesn't find Ⅱ. Each list is empty and complete.
11. **After a refused edit, Enter answers the text before it.** "pa" is answered with Paris. "rome" with a broken last byte is refused with `ErrInvalidText`, and Enter then gives Paris. A gateway that cuts long text at a byte could cause that. README.md warns of the like for arrow keys only. Should it warn of this too?
12. **Places with no `ID` count as one among guesses.** "pa" is answered with Paris, Parma, Paros, cut short and with no ids. "pal" and then "par" shows Paris alone until its answer comes. Should the docs say that ids have to differ?
13. **The Go package doesn't build once it's vendored.** After `go mod vendor`, the build stops at a missing lib/typeahead.h. README.md's `replace` works without it. Does the gateway vendor its modules?
14. **The demo's pretend server breaks README.md's rule for `Complete`,** since it doesn't ignore accents or punctuation. `go run ./demo san-j :wait :wait :enter` finds neither San Juan nor San Jose, and after "sá", "san" finds nothing. The library isn't at fault, but should an example that people copy keep the rule?
