# Heat Score Tabulator

`heatscore` ranks a surfing heat from the judges' marks, applies interference penalties and
countbacks, and shows the lowest score that would advance each trailing surfer.

    stet build                            # writes tmp/main
    tmp/main examples/quarterfinal.heat   # with no file, it reads standard input

    Quarterfinal 2
    5 judges. The top 2 advance. Interference halves the second-best wave.

    Place  Surfer              Total  Best  Second  Status
    1      Ana Souza (Red)     12.50  7.50    5.00  advancing
    2      Kai Mahoe (Blue)    12.50  6.50    6.00  advancing
    3      Zoé Martin (White)  10.76  8.07    2.69  needs 8.47
    4      Jo Park (Green)      2.27  2.27       -  no single wave is enough

    Waves, in the order ridden
    Red     7.50   5.00   1.23
    Blue    6.50   6.00
    White   8.07   5.37
    Green   2.27

    Blue: behind Red on countback.
    Blue: wave 2 uses 6.0 for 1 missing mark.
    White: interference halves the second-best wave, 5.37.

It exits with 1 for a mistake in the file, and says which line. It exits with 2 for a wrong option or
a file that it can't read, and with 3 if it can't write the results, or 141 if a pipe was closed.

Some screens reorder a row that has right-to-left text, such as a Hebrew jersey, so that its numbers
appear under the wrong headings.

## For the announcer

With `--announce`, before or after the file, the report is followed by what each surfer needs for
every place that they don't have, if nobody else scores.

    What each surfer needs
    Red: in the lead.
    Blue: for 1st, needs 6.03.
    White: for 2nd (to advance), needs 8.47.
    White: for 1st, needs 8.47.
    Green: for 3rd, needs 8.50.
    Green: for 2nd (to advance), needs two waves of 6.27, or any two that bring the total to 12.53.
    Green: for 1st, needs two waves of 6.27, or any two that bring the total to 12.53.

Surfers come in the order of the standings, and their places from the nearest up to 1st. A surfer
*has* a place when they would be advancing if that many went through, so three who are tied for the
lead have 3rd, but not 2nd or 1st. A disqualified surfer gets only `disqualified`, and is in nobody's
way. Penalties and countbacks apply to the new waves too. A line gives the first of these that applies:

1. **`no waves left`**, for a surfer who has reached or passed the limit.
2. **`needs 8.47`** is the lowest score that this panel can give which would get the place in one wave.
3. **`one wave left, and a 10 isn't enough`**, for a surfer who is one wave short of the limit.
4. **`needs two waves of 6.27`** is the lowest that would get it if both of the next two scored that.
5. **`no two waves are enough`**, even two 10s.

The total for two waves is as the standings would show it, after any penalty. It's the lowest
*sure* one: some two scores from this panel give exactly that, and every two that give that or more get
the place. Against 9.00 and 6.00, a 10 and a 5 would win the countback, but two 7.50s wouldn't, so five
judges make it 15.03. If no total is sure, the line ends after the score.

## The heat file

Add a line as each wave is judged, and run the command again. A wave that's entered twice counts twice,
with no warning.

    # Blank lines, and lines that begin with #, are ignored.
    heat Quarterfinal 2
    judges 5
    advance 1
    penalty halve
    surfer Red Ana Souza
    surfer Blue
    wave Red 7 7.5 - 8 7.5
    interference Blue

| Line | Meaning |
|-|-|
| `heat TITLE` | A title. It's optional, and comes before the surfers. |
| `judges N` | The size of the panel, 3 or more. It comes before the waves. |
| `advance N` | How many surfers go through. |
| `penalty halve` or `penalty remove` | What interference does to the offender's second-best wave. |
| `limit N` | Only each surfer's first N waves count. N is 2 or more. It's optional, and may come anywhere, once. |
| `surfer JERSEY NAME` | A surfer, before their waves. The jersey is one word, and the name is optional. |
| `wave JERSEY MARKS` | One mark for each judge, from 0 to 10 in tenths, or `-` if it's missing. |
| `interference JERSEY` | One interference call. |

The file is UTF-8. A control character other than a tab, or a text direction mark, is a mistake.
Since it may be invisible, the complaint gives the code of the line's first one, such as `U+200F`.

A file holds one heat, so a `heat` line after any `surfer` line is a mistake. But a surfer may be
entered late, so a second heat with no `heat` line can't be noticed, and is ranked with the first.

A wave or an interference goes to the surfer whose jersey it names.

- **Invisible characters** don't make another jersey. But the tag characters that directly follow the
  black flag, U+1F3F4, are part of it, so the emoji flags of England and Wales are two jerseys.
- **Capitals** don't make another jersey, and `I`, `i`, `İ` and `ı` are all one letter, so `KIRMIZI` is
  `Kırmızı`. Other accents do make another, even where capitals drop them: `ΚΟΚΚΙΝΟ` isn't `Κόκκινο`.
- **Jerseys that only look alike** are different jerseys: `Red` typed with a Cyrillic `е` can be entered
  as a second surfer, with no warning.

## How it scores

- **A wave** is the average of its marks without one highest and one lowest, to the nearest
  hundredth. A half rounds up, here and below. The ranking uses these rounded scores.
- **A missing mark** becomes the average of the wave's other marks without their highest and lowest,
  to the nearest tenth. The wave is then scored as usual, so `7 7 7 0 -` scores 7.00. More than half
  of the judges must have marked the wave.
- **Two marks of three** are the one exception to the rule that no single judge can make or break a
  wave. The stand-in is their plain average, to the nearest tenth, and the wave scores that:
  `6 6.5 -` is 6.30, and `- 7 0` is 3.50. So it lies between the two marks, and either judge can sway
  it. Its note always says that it's "the average of only two judges".
- **With a limit,** only each surfer's first waves count, in the file's order, whatever they scored.
  The total, the penalty and the countback use only those. A later wave is still checked, scored and
  listed, and gets a note: `Red: wave 11 is over the limit, and doesn't count.` An interference counts
  whenever it's called.
- **A total** is the best two waves. One interference halves or removes whichever wave is second
  best at the time, and a halved wave is rounded before it's added. A second disqualifies.
- **Equal totals** go to a countback: the best wave, then each next best, as they count after the
  penalty. Surfers who are still level share a place. If there isn't room for them all to advance,
  they're "tied at the cut".
- **The needed score** is the lowest that this panel can give which would advance the surfer
  outright, if nobody else scores. Five judges can give 6.50 or 6.53, so nobody is told 6.51.
  A surfer who has reached the limit has none, and is told "no waves left".

## What's proved, and what's tested

The proofs hold for any marks, and any number of judges, surfers and waves. They cover the scoring, the
ranking and the needed scores. Reading the file and laying out the results are mostly only tested, as
the last list says. The proofs don't rule out a crash.

### Proved

**Waves and totals**

- A wave's score, the stand-in for a missing mark, and a total follow the arithmetic above, with or
  without a penalty. One interference brings the penalty, and a second disqualifies.
- A wave's marks are accepted just when each judge has a mark or a `-`, and more than half have marks.
- If a wave has three marks or more, no one judge can take its score outside the range of the other
  judges' marks. A wave with fewer is accepted only with two marks of three, and scores between them.
- The report has a note for each wave with a missing mark. It gives the jersey, the wave and the
  stand-in that was used, and ends "the average of only two judges" just when the wave had two marks.

**The standings**

- Each surfer has one row, worked out from their own waves and interferences against everyone else's.
  Nobody's row is below that of a surfer whom they beat.
- A higher total always ranks higher, and the countback decides only between equal totals. A
  disqualified surfer ranks below everyone who isn't.
- A place is one more than the number of surfers ahead. It's marked "(tie)" just when a rival is level
  on every wave that counts, after penalties.
- A surfer is "advancing" just when they aren't disqualified, and there's room for them and everyone
  tied with them. No more surfers are advancing than there are places.
- A penalty never gives the offender a better place, or helps them advance.
- A row shows the very total, best wave and second wave that were ranked, and the needed score that was
  found. It shows `-` for a wave that wasn't ridden, and for all of a disqualified surfer's numbers.

**Needed scores,** if nothing else in the heat changes

- A surfer's next wave advances them just when it reaches their needed score, even if marks are missing.
  One who is neither advancing nor disqualified is told "no single wave is enough" just when they may
  ride another and a 10 wouldn't do, and "no waves left" just when they've reached the limit.
- The judges can give exactly the needed score, on any panel of up to 2^48.

**The limit**

- A surfer is ranked on just their first waves, up to the limit, and on all of their interferences. A
  wave over the limit changes nobody's total, place, status or needed score.
- Neither the standings nor the announcer asks a surfer for more waves than they have left.
- Every wave has its score in its surfer's line of waves, and the report has a note for each one that's
  over the limit. That the report includes those lines is only tested. So is all that the note says,
  including which surfer and wave it names.

**The announcer**

- Surfers come in the order of the standings. One who is neither disqualified nor in the lead gets a
  line for each place that they don't have, from the nearest up to 1st. There are no extra lines.
- The score for one wave, the score for two and the total are each the lowest that's sure to get the
  place, among those that the panel can give. The total is left out just when none is sure.
- Two waves are asked for only when one 10 wouldn't do. No two waves are enough just when the surfer may
  ride two, and two more 10s wouldn't get the place.
- A line for a place says that there are no waves left just when the surfer has reached the limit. It
  says that there's one left just when that's so, and a 10 wouldn't get the place.
- The announcer agrees with the standings on who is alone in the lead, who is disqualified, which
  places each surfer has still to get, and what one wave has to score to advance them.

**The command**

- If it finds a mistake in the file, it prints no results and exits with 1.
- If it exits with 0, it has read all of its input and printed the whole report, unless it was only
  asked for help. The announcer's section follows the report just when `--announce` is given.

### Only tested

- **Reading the file:** opening the one that was named, and splitting it into lines and words. Deciding
  what is a mark, and reading each number and rule, including the limit. Giving each wave and
  interference to the right surfer, in the file's order, and deciding which jerseys are the same.
  Finding every other mistake, and its line. The tests give heats wrong or repeated lines, a second
  heat, invisible or forbidden characters and random damage. They try jerseys with flags, with accents
  and with every letter that has a capital.
- **That a good file gets its results,** with exit code 0, and the codes for other failures.
- **Laying out the report:** that it has the heading, the standings and the list of waves, with every
  row in its place. Also the names, the words "tied at the cut" and "disqualified", and the order of
  tied surfers.
- **The rest of the notes:** those on countbacks and interferences, the count of missing marks, the
  order of the notes, and that no wave gets a note that it shouldn't.
- **Putting the announcer's answers into words.** The proofs cover what each line has to say, but none
  of its text, not even the jersey, the place or the figures.
- **The announcer's speed:** six surfers with fifteen waves and 13 judges have to take under a second.
- **All of it together.** For generated heats, every word and number that's printed is compared with a
  separate slow model, which tries every pair of scores for the announcer's totals. They have up to 5
  surfers and 13 judges, with uneven and missing marks, and interferences anywhere among the waves.
  Some have a limit of 2 to 5, anywhere in the file. Titles, the alignment of columns and places past
  4th in the announcer's lines have only fixed cases.
