# Notes

## Rules that must always hold
1. My wave's score is the average of its marks without one highest and one lowest, so no single
   judge can make or break it. Even with marks missing, it stays within the other judges' range.
   The one exception is a wave that only two of three judges marked. It scores between their marks,
   either judge can sway it, and the report always says that it had only two.
2. My total is the best two of my waves that count, less my penalty, and a penalty never helps me.
3. I'm ranked on the very numbers that I'm shown: by total, then by best wave, then by each next
   best. If nothing separates two of us, we're shown as tied.
4. No more of us are told that we're advancing than there are places.
5. If my next waves are what the standings or the announcer say I need for a place, or better, I get
   that place, however many judges marked them. So I'm never asked for a wave that would be over the
   limit. No lower figure that the panel can give would be sure to get the place, and if I'm asked for
   one wave and it scores less, I don't get it.
6. I'm told that one wave isn't enough, or that two aren't, only when I'm allowed that many and even
   perfect 10s wouldn't do it. I'm told "no waves left" only when I've reached the limit.
7. The announcer's lines never disagree with the standings above them.
8. If the heat has a limit, only my first waves count, up to that many. A wave over the limit never
   changes anyone's total or place. It's still shown, and the report says that it doesn't count.
9. A wave or an interference goes only to the surfer whose jersey it names.
10. A mistake in the file is pointed out, and never turns into a result.

## Other rules

### Reading the file
- Only in a jersey are `İ` and `ı` the same as `i`. There, it makes no difference whether a dot or an
  accent is typed as its own character.
- The complaint about a wave with too few marks says how many it needs.
- A comment takes a whole line, so a title or a name may have a `#` in it.
- Any kind of space separates words, even a no-break one.
- A line may end with CR LF, and may have form feeds at either end. A line that has both a forbidden
  character and bytes that aren't UTF-8 is only told that it isn't UTF-8.
- Other invisible characters, such as a zero-width space or a byte-order mark, don't change what a
  line means, unless they're a flag's tags (U+E0020 to U+E007F). Titles, jerseys and names are shown
  with theirs.
- A symbol that's drawn blank, such as U+2800, is a jersey.

### The standings
- A wave that wasn't ridden counts as 0.00, so a wave that scored 0.00 doesn't break a tie.
- A third wave doesn't move up to replace a penalized one. An interference call isn't tied to a wave,
  and changes no marks.
- A disqualified surfer is listed last with no place, and doesn't advance even into an empty place.
  Anyone else may advance without riding a wave, if there's room.
- Tied surfers are listed in the file's order, and the next place is skipped, as in 1, 2, 2, 4.
- Each surfer who is tied at the cut is told the score that would settle it, or why there's none.

### The announcer
- The total for two waves may include an old wave, if that's among the best two. So when a new wave and
  an old one could match a rival's total and lose the countback, matching it isn't sure.
- A surfer who is already advancing has no `(to advance)` line, so nobody has one if there's room for
  everyone.
- A surfer with no rival left in the heat is in the lead, even without a wave.
