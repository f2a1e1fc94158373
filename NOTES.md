# Notes

## Open questions about the spec
- **May one judge sway a wave that has a missing mark?** The spec leaves missing marks to the
  builder. Here rule 1 decides, and the answer is no. So a stand-in isn't the plain average of the
  other marks, which would score `7 7 7 0 -` as 6.43. And a wave that only two of three judges marked
  is refused, since no score for `7 0 -` is safe from both. The scorer has to get a third mark, and
  until then the heat has no results. The alternative is to average the two, and give up rule 1 there.
- **Are jerseys that only look alike the same?** The spec doesn't say. Here `Red` with a Cyrillic `е`
  is a second surfer, and a symbol that's drawn blank, such as U+2800, is a jersey. The alternative is
  a fixed list of jerseys, or ASCII only, which would refuse other scripts.
- **Does a countback see a penalized wave at its full score?** The spec doesn't say. Here it counts
  for what the penalty leaves, so that points which were taken away can't win a tie.
- **Is a needed score any number, or one that the judges can give?** Five judges can give 6.50 or
  6.53, and nothing between. The spec speaks of a "possible wave", so a surfer who has to beat 6.50
  is told 6.53, where a broadcast would say 6.51.
- **Who advances from a tie across the last advancing place?** The spec only says to show the tie.
  Here none of them is called advancing, and each is told the score that would settle it.

## Rules that must always hold
1. My wave's score is the average of its marks without one highest and one lowest, so no single
   judge can make or break it. Even with marks missing, it stays within the other judges' range.
2. My total is my best two waves, less my penalty, and a penalty never helps me.
3. I'm ranked on the very numbers that I'm shown: by total, then by best wave, then by each next
   best. If nothing separates two of us, we're shown as tied.
4. No more of us are told that we're advancing than there are places.
5. If I get the score that I'm told I need, or more, I advance. If I get less, I don't.
6. I'm told that no wave is enough only when even a perfect 10 wouldn't do it.
7. A mistake in the file is pointed out, and never turns into a result.

## Other rules
- Keywords, penalties and jerseys match whatever their capitals.
- `judges`, `advance` and `penalty` have no defaults. Leaving one out or giving it twice is a
  mistake, and so is a heat with no surfers. Only the first mistake is reported.
- The file is UTF-8, with no control characters or text direction marks, apart from tabs, line
  endings, and form feeds at either end of a line.
- Other invisible characters, such as a zero-width space or a byte-order mark, don't change what a
  line means. Titles, jerseys and names are shown with theirs.
- Any kind of space separates words, even a no-break one.
- A comment takes a whole line, so a title or a name may have a `#` in it.
- A wave that wasn't ridden counts as 0.00, so a wave that scored 0.00 doesn't break a tie.
- A third wave doesn't move up to replace a penalized one. An interference call isn't tied to a wave,
  and changes no marks.
- A disqualified surfer is listed last with no place, and doesn't advance even into an empty place.
  Anyone else may advance without riding a wave, if there's room.
- Tied surfers are listed in the file's order, and the next place is skipped, as in 1, 2, 2, 4.
- There's no limit on waves, so one more is always taken to be allowed.
