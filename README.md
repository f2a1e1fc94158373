# Heat Score Tabulator

`heatscore` ranks a surfing heat from the judges' marks, applies interference penalties and
countbacks, and shows the lowest score that would advance each trailing surfer.

    stet build                            # writes tmp/main
    tmp/main examples/quarterfinal.heat   # with no file, it reads standard input

    Quarterfinal 2
    5 judges. The top 2 advance. Interference halves the second-best wave.

    Place  Surfer              Total  Best  Second  Status
    1      Ana Souza (Red)     12.50  7.50    5.00  advancing
    2      Kai Mahoe (Blue)    12.50  6.50    6.00  advancing
    3      Zoé Martin (White)  10.76  8.07    2.69  needs 8.47
    4      Jo Park (Green)      2.27  2.27       -  no single wave is enough

    Waves, in the order ridden
    Red     7.50   5.00   1.23
    Blue    6.50   6.00
    White   8.07   5.37
    Green   2.27

    Blue: behind Red on countback.
    Blue: wave 2 uses 6.0 for 1 missing mark.
    White: interference halves the second-best wave, 5.37.

It exits with 1 for a mistake in the file, and says which line. It exits with 2 for a wrong option or
a file that it can't read, and with 3 if it can't write the results, or 141 if a pipe was closed.

## For the announcer

With `--announce`, before or after the file, the report is followed by what each surfer needs for
every place that they don't have, if nobody else scores.

    What each surfer needs
    Red: in the lead.
    Blue: for 1st, needs 6.03.
    White: for 2nd (to advance), needs 8.47.
    White: for 1st, needs 8.47.
    Green: for 3rd, needs 8.50.
    Green: for 2nd (to advance), needs two waves of 6.27, or any two that bring the total to 12.53.
    Green: for 1st, needs two waves of 6.27, or any two that bring the total to 12.53.

Surfers come in the order of the standings, and their places from the nearest up to 1st. A surfer
*has* a place when they would be advancing if that many went through, so three who are tied for the
lead have 3rd, but not 2nd or 1st. A disqualified surfer gets only `disqualified`, and is in nobody's
way. Penalties and countbacks apply to the new waves too. A line gives the first of these that applies:

1. **`needs 8.47`** is the lowest score that this panel can give which would get the place in one wave.
2. **`needs two waves of 6.27`** is the lowest that would get it if both of the next two scored that.
3. **`no two waves are enough`**, even two 10s. A wave over the limit gains nothing, so a surfer with
   one wave left is never asked for two, and one with none left gets this for every place.

The total in the second form is as the standings would show it, after any penalty. It's the lowest
*sure* one: some two scores from this panel give exactly that, and every two that give that or more get
the place. Against 9.00 and 6.00, a 10 and a 5 would win the countback, but two 7.50s wouldn't, so five
judges make it 15.03. If no total is sure, the line ends after the score.

## The heat file

Add a line as each wave is judged, and run the command again.

    # Blank lines, and lines that begin with #, are ignored.
    heat Quarterfinal 2
    judges 5
    advance 1
    penalty halve
    surfer Red Ana Souza
    surfer Blue
    wave Red 7 7.5 - 8 7.5
    interference Blue

| Line | Meaning |
|-|-|
| `heat TITLE` | A title. It's optional. |
| `judges N` | The size of the panel, 3 or more. It comes before the waves. |
| `advance N` | How many surfers go through. |
| `penalty halve` or `penalty remove` | What interference does to the offender's second-best wave. |
| `limit N` | Only each surfer's first N waves count. N is 2 or more. It's optional, and may come anywhere, once. |
| `surfer JERSEY NAME` | A surfer, before their waves. The jersey is one word, and the name is optional. |
| `wave JERSEY MARKS` | One mark for each judge, from 0 to 10 in tenths, or `-` if it's missing. |
| `interference JERSEY` | One interference call. |

Capitals and invisible characters don't make another jersey. But jerseys that only look alike are
different jerseys: `Red` typed with a Cyrillic `е` can be entered as a second surfer, with no warning.

## How it scores

- **A wave** is the average of its marks without one highest and one lowest, to the nearest
  hundredth. A half rounds up, here and below. The ranking uses these rounded scores.
- **A missing mark** becomes the average of the wave's other marks without their highest and lowest,
  to the nearest tenth. The wave is then scored as usual, so `7 7 7 0 -` scores 7.00. More than half
  of the judges must have marked the wave.
- **Two marks of three** are the one exception to the rule that no single judge can make or break a
  wave. The stand-in is their plain average, to the nearest tenth, and the wave scores that:
  `6 6.5 -` is 6.30, and `- 7 0` is 3.50. So it lies between the two marks, and either judge can sway
  it. Its note always says that it's "the average of only two judges".
- **With a limit,** only each surfer's first waves count, in the file's order, whatever they scored.
  The total, the penalty and the countback use only those. A later wave is still checked, scored and
  listed, and gets a note: `Red: wave 11 is over the limit, and doesn't count.` An interference counts
  whenever it's called.
- **A total** is the best two waves. One interference halves or removes whichever wave is second
  best at the time, and a halved wave is rounded before it's added. A second disqualifies.
- **Equal totals** go to a countback: the best wave, then each next best, as they count after the
  penalty. Surfers who are still level share a place. If there isn't room for them all to advance,
  they're "tied at the cut".
- **The needed score** is the lowest that this panel can give which would advance the surfer
  outright, if nobody else scores. Five judges can give 6.50 or 6.53, so nobody is told 6.51.
  A surfer who has reached the limit has none, and is told "no single wave is enough".

## What's proved, and what's tested

Proved, for any marks and any number of judges, surfers and waves:

- A wave's score, a stand-in mark and a total, with or without a penalty, follow the arithmetic above.
  One interference brings the penalty, and a second disqualifies.
- If a wave has three marks or more, no one judge can take its score outside the range of the other
  judges' marks, even when some are missing.
- A wave with fewer is accepted only if it has two marks of three. It scores its stand-in, which lies
  between them.
- The report has a note for each wave with a missing mark, which gives the jersey, the wave and the
  stand-in. It ends "the average of only two judges" just when the wave had two marks.
- With a limit, a surfer is ranked on just their first waves, up to that many, and on all of their
  interferences. One more wave for a surfer who has reached it changes nobody's total, place, status
  or needed score.
- Every wave has its score in its surfer's line of the list of waves, and the report has a note for
  each one that's over the limit.
- Neither a row nor the announcer asks a surfer for more waves than they have left.
- A higher total always ranks higher, and the countback decides only between equal totals. A
  disqualified surfer ranks below everyone who isn't.
- Each surfer has one row, worked out from their own waves and interferences against everyone else's.
  Nobody's row is below that of a surfer whom they beat.
- A place is one more than the number of surfers ahead. Unless the surfer is disqualified, it's marked
  "(tie)" just when a rival is level on every wave, and they're "advancing" just when there's room
  for them and everyone level with them.
- No more rows say "advancing" than there are places. A penalty never gives the offender a better
  place, or helps them advance.
- The text of a row's total, best wave and second wave reads back as the very numbers that were
  ranked, and its status has the needed score that was found. A wave that wasn't ridden shows `-`, as
  do all of a disqualified surfer's numbers.
- If a surfer who isn't advancing gets one more wave, with any marks, even just two, and nothing else
  changes, their new row says "advancing" just when that wave reached the needed score. There's no
  needed score just when a perfect 10 wouldn't do.
- Some set of marks gives exactly the needed score, on any panel of up to 2^48 judges.
- A wave's marks are accepted just when each judge has a mark or a `-`, and more than half have marks.
  The stand-in that's recorded for the wave's note is the one that went into its score.
- The announcer's section has each surfer's lines, in the order of the standings, and no others. A
  surfer who is neither disqualified nor in the lead has one for each place that they don't have, from
  the nearest up to 1st.
- The score for one wave, the score for two and the total are each the lowest that's sure to get the
  place, among those that the panel can give. That holds for any marks on the next waves. Two waves are
  asked for only when one 10 wouldn't do, none are enough just when two 10s wouldn't, and the total is
  left out just when none is sure.
- The lines agree with the rows. A surfer is in the lead just when they're alone in 1st, and is
  disqualified just when their row is. Anyone else has a line for every place above theirs, and for
  their own just when it's tied. They have one for the last place that goes through just when they
  aren't advancing, and it asks for one wave just when their row does, with the same score.
- If the reader finds a mistake, the command prints no results and exits with 1. If it gets past its
  options and exits with 0, the reader was given the whole input, and the whole report was printed.
  With `--announce`, a blank line and the announcer's section follow it, and without, nothing does.

The proofs are about calls that return, so they don't rule out a crash. They stop at the reader on one
side, and on the other at the text of each row's cells and of the notes on missing marks, and at the
places and figures that go into the announcer's lines. These are only tested:

- **Reading the file:** splitting it into lines and words, reading each number and the limit, giving
  each wave and interference to the right surfer in the file's order, and finding every other mistake
  and its line. Generated heats get a wrong or repeated line, or invisible characters, and damaged
  files mustn't cause a crash.
- **That a good file gets its results,** with exit code 0, and the codes for other failures.
- **The rest of the report:** putting the rows into a table, the heading, the names, the words "tied
  at the cut" and "disqualified", putting the waves into a table, the other notes, the count of missing
  marks in a note, the wording of the note on a wave over the limit and that no other wave gets it, and
  the order of the notes and of tied surfers.
- **The wording of the announcer's lines:** the jersey, the ordinal, `(to advance)` and the text of each
  figure. So is their speed: six surfers with fifteen waves and 13 judges have to take under a second.
- **All of it together.** For generated heats, every word and number that's printed is compared with a
  separate slow model, which tries every pair of scores for the announcer's totals. They have up to 5
  surfers and 13 judges, with uneven and missing marks, and interferences anywhere among the waves.
  Some have a limit of 2 to 5, anywhere in the file. Titles, the alignment of columns and ordinals past
  4th have only fixed cases.
