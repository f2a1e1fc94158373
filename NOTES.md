# Notes

## Open questions about the spec
- What is a flag with another invisible character between U+1F3F4 and its tags? Such characters should
  make no difference, but the tags no longer directly follow the flag. For now a flag's tags are the
  unbroken run of U+E0020 to U+E007F after it, so this one is the plain black flag.

## Rules that must always hold
1. My wave's score is the average of its marks without one highest and one lowest, so no single
   judge can make or break it. Even with marks missing, it stays within the other judges' range.
   The one exception is a wave that only two of three judges marked. It scores between their marks,
   either judge can sway it, and the report always says that it had only two.
2. My total is the best two of my waves that count, less my penalty, and a penalty never helps me.
3. I'm ranked on the very numbers that I'm shown: by total, then by best wave, then by each next
   best. If nothing separates two of us, we're shown as tied.
4. No more of us are told that we're advancing than there are places.
5. If I get the score that the standings say I need, or more, I advance. If I get less, I don't.
   That holds however many judges marked the wave.
6. I'm told that one wave isn't enough only when I'm allowed one, and even a perfect 10 wouldn't do it.
7. A mistake in the file is pointed out, and never turns into a result.
8. If my next waves are what the announcer says I need for a place, or better, I get that place, and
   no lower figure that the panel can give would be sure to.
9. I'm told that no two waves are enough only when I'm allowed two, and even two perfect 10s wouldn't
   do it.
10. The announcer's lines never disagree with the standings above them.
11. If the heat has a limit, only my first waves count, up to that many. A wave over the limit never
    changes anyone's total or place.
12. Every wave over the limit is still shown, and the report says that it doesn't count.
13. I'm told "no waves left" only when I've reached the limit.
14. A wave or an interference goes only to the surfer whose jersey it names.

## Other rules
- A wave is accepted whenever more than half of the judges marked it. Otherwise the complaint says
  how many marks it needs.
- With only two marks, the stand-in is their plain average, to the nearest tenth, and a half rounds
  up. The wave scores that, and counts like any other. Its note ends "the average of only two judges."
- A countback sees a penalized wave at what the penalty leaves, so points that were taken away can't
  win a tie.
- A needed score is one that the panel can give. With five judges, a surfer who has to beat 6.50 is
  told 6.53.
- Nobody who is tied across the cut is called advancing. Each is told the score that would settle it,
  or why there's none.
- Jerseys that only look alike are different jerseys, so `Red` with a Cyrillic `е` is a second surfer.
  A symbol that's drawn blank, such as U+2800, is a jersey.
- Keywords, penalties and jerseys match whatever their capitals. Only in a jersey are `İ` and `ı` the
  same as `i`. There, it makes no difference whether a dot or an accent is typed as its own character.
- `judges`, `advance` and `penalty` have no defaults. Leaving one out or giving it twice is a
  mistake, and so is a heat with no surfers. Only the first mistake is reported.
- The file is UTF-8, with no control characters or text direction marks, apart from tabs, line
  endings, and form feeds at either end of a line. A line that has both such a character and bytes
  that aren't UTF-8 is only told that it isn't UTF-8.
- Other invisible characters, such as a zero-width space or a byte-order mark, don't change what a
  line means, unless they're a flag's tags. Titles, jerseys and names are shown with theirs.
- Any kind of space separates words, even a no-break one.
- A comment takes a whole line, so a title or a name may have a `#` in it.
- A wave that wasn't ridden counts as 0.00, so a wave that scored 0.00 doesn't break a tie.
- A third wave doesn't move up to replace a penalized one. An interference call isn't tied to a wave,
  and changes no marks.
- A disqualified surfer is listed last with no place, and doesn't advance even into an empty place.
  Anyone else may advance without riding a wave, if there's room.
- Tied surfers are listed in the file's order, and the next place is skipped, as in 1, 2, 2, 4.
- Nobody is asked for a wave that would be over the limit, as that would break rules 5 and 8.
- A surfer with no waves left is still "advancing", "in the lead" or "disqualified" if that's so.
- The announcer's total is the best two of a surfer's waves that count, old and new. So when a new
  wave and an old one could match a rival's total and lose the countback, matching it isn't sure.
- A surfer who is already advancing has no `(to advance)` line, so nobody has one if there's room for
  everyone.
- A surfer with no rival left in the heat is in the lead, even without a wave.
