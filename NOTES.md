# Notes

## Open questions
- **How does the server match?** The spec doesn't say, and narrowing depends on it. We take it that a place is found when each typed word begins a word of its label or keywords, ignoring case and accents. A server that does more, such as mending typos, has to report its answers as cut short.
- **What does Enter mean with no row highlighted?** We take it as "the best match for what I typed", which is the top row of that text's own answer. If there's no match, or no answer in time, the text is submitted as typed.
- **Which row is "highlighted" while a redraw is still on its way to the page?** Keys count in the order that they were pressed. So Down, Down, Enter selects the second row of the list that the traveler was looking at, even if the page hadn't yet drawn the highlight there.

## Rules that always hold
1. A late reply never replaces the suggestions for what I've typed since.
2. A list that the server cut short is never treated as complete, so typing on never hides a place from me.
3. Enter on a highlighted row gives me exactly the place that was shown there, whatever has arrived since.
4. The list stands still while I have a row highlighted.
5. Enter with no row highlighted never gives me a place that was suggested for some other text, and never leaves me waiting past its time limit.
6. When I stop typing, I get the suggestions for my text, or I'm told that the search failed.
