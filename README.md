# Heat Score Tabulator

`heatscore` is a command for the scorer of a surfing contest. In a heat, a few surfers ride waves, a
panel of judges marks each wave, and the top finishers advance. You write the marks in a text file. The
command ranks the surfers, applies penalties and tiebreaks, and shows the lowest score that would
advance each one who is trailing.

## Scoring a heat

A heat's file gives the rules, the surfers, and then each wave as it's judged. This one is
`examples/quarterfinal.heat`:

    heat Quarterfinal 2
    judges 5
    advance 2
    penalty halve

    surfer Red Ana Souza
    surfer Blue Kai Mahoe
    surfer White Zoé Martin
    surfer Green Jo Park

    wave Red    7.0 7.5 7.5 8.0 7.5
    wave Blue   6.5 6.5 6.0 7.0 6.5
    wave White  8.0 8.2 7.8 8.0 8.5
    wave Green  2.0 2.5 2.3 2.0 3.0
    wave Red    5.0 5.0 5.5 4.5 5.0
    # The third judge missed this one.
    wave Blue   6.0 6.0 -   6.2 5.8
    wave White  5.5 5.3 5.3 5.0 5.8
    interference White
    wave Red    1.0 1.5 1.2 1.0 1.5

Build the program once, and then run it on the file. With no file, it reads standard input.

    stet build
    tmp/main examples/quarterfinal.heat

The second command prints the standings, everyone's waves, and some notes:

    Quarterfinal 2
    5 judges. The top 2 advance. Interference halves the second-best wave.

    Place  Surfer              Total  Best  Second  Status
    1      Ana Souza (Red)     12.50  7.50    5.00  advancing
    2      Kai Mahoe (Blue)    12.50  6.50    6.00  advancing
    3      Zoé Martin (White)  10.76  8.07    2.69  needs 8.47
    4      Jo Park (Green)      2.27  2.27       -  no single wave is enough

    Waves, in the order ridden
    Red     7.50   5.00   1.23
    Blue    6.50   6.00
    White   8.07   5.37
    Green   2.27

    Blue: behind Red on countback.
    Blue: wave 2 uses 6.0 for 1 missing mark.
    White: interference halves the second-best wave, 5.37.

Red and Blue are going through. White would advance with one more wave of 8.47 or better, but Green
wouldn't even with a 10.

During a heat, add a line for each new wave, and run the command again. Take care, since a wave that's
entered twice counts twice, with no warning. If the file has a mistake, the command prints no results.
It describes the first mistake, and gives its line unless something was left out.

## The heat file

Each line begins with one of these keywords. Blank lines, and lines that begin with `#`, are ignored.

| Line | Meaning |
|-|-|
| `heat TITLE` | This is the title. It's optional, and comes before the surfers. |
| `judges N` | The panel has N judges, 3 or more. This comes before the waves. |
| `advance N` | The top N surfers go through. |
| `penalty halve` or `penalty remove` | Interference halves or removes the offender's second-best wave. |
| `limit N` | Only each surfer's first N waves count. N is 2 or more. This is optional, and may come anywhere. |
| `surfer JERSEY NAME` | This enters a surfer, before their waves. The jersey is one word, and the name is optional. |
| `wave JERSEY MARKS` | Each judge has one mark, from 0 to 10 in tenths, or `-` if it's missing. |
| `interference JERSEY` | This surfer obstructed another rider. |

A file needs `judges`, `advance`, `penalty` and at least one surfer, and may give each rule only once.
Capitals make no difference to a keyword, a penalty or a jersey.

## The scoring rules

- **A wave** scores the average of its marks without one highest and one lowest, to the nearest
  hundredth. A half rounds up, here and below. The ranking uses these rounded scores.
- **A total** is the sum of a surfer's best two waves.
- **One interference** halves or removes whichever wave is second best at the time, and a halved wave
  is rounded before it's added. A second interference disqualifies the surfer.
- **Equal totals** go to a countback, which compares the best wave and then each next best, as they
  count after the penalty. Surfers who are still level share a place. If there isn't room for them all
  to advance, they're "tied at the cut", and none of them is called advancing.
- **The needed score** is the lowest that this panel can give which would advance the surfer outright,
  if nobody else scores. Five judges can give 6.50 or 6.53, so nobody is told 6.51.
- **With a limit,** only each surfer's first waves count, in the file's order, whatever they scored.
  The total, the penalty and the countback use only those. A later wave is still checked, scored and
  listed, with a note that it doesn't count. An interference counts whenever it's called. A surfer who
  has reached the limit is told "no waves left" in place of a needed score.
- **A missing mark** becomes the average of the wave's other marks without their highest and lowest,
  to the nearest tenth. The wave is then scored as usual, so `7 7 7 0 -` scores 7.00. More than half
  of the judges must have marked the wave.
- **Two marks of three** are the one exception to the rule that no single judge can make or break a
  wave. The missing mark becomes their plain average, to the nearest tenth, and the wave scores that.
  So `6 6.5 -` is 6.30 and `- 7 0` is 3.50, and either judge can sway it. Its note always says that
  it's "the average of only two judges".

## For the announcer

Add `--announce`, before or after the file, to see what each surfer needs for every place that they
don't have, if nobody else scores.

    tmp/main --announce examples/quarterfinal.heat

The report is then followed by this section:

    What each surfer needs
    Red: in the lead.
    Blue: for 1st, needs 6.03.
    White: for 2nd (to advance), needs 8.47.
    White: for 1st, needs 8.47.
    Green: for 3rd, needs 8.50.
    Green: for 2nd (to advance), needs two waves of 6.27, or any two that bring the total to 12.53.
    Green: for 1st, needs two waves of 6.27, or any two that bring the total to 12.53.

Surfers come in the order of the standings, and their places from the nearest up to 1st. A surfer *has*
a place when they would be advancing if that many went through, so three who are tied for the lead have
3rd, but not 2nd or 1st. A disqualified surfer gets only `disqualified`, and is in nobody's way.
Penalties and countbacks apply to the new waves too. A line gives the first of these that applies:

1. `no waves left` means that the surfer has reached or passed the limit.
2. `needs 8.47` gives the lowest score from this panel that would get the place in one wave.
3. `one wave left, and a 10 isn't enough` is for a surfer who is one wave short of the limit.
4. `needs two waves of 6.27` gives the lowest that would get it if both of the next two scored that.
5. `no two waves are enough` means that even two 10s wouldn't get it.

The total for two waves is as the standings would show it, after any penalty. It's the lowest *sure*
one: some two scores from this panel give exactly that, and every two that give that or more get the
place. Against 9.00 and 6.00, a 10 and a 5 would win the countback, but two 7.50s wouldn't, so five
judges make it 15.03. If no total is sure, the line ends after the score.

## Rare matters

- **The exit code** is 1 for a mistake in the file, and 2 for a wrong option or a file that can't be
  read. It's 3 if the results can't be written, or 141 if a pipe was closed.
- **A file holds one heat,** so a `heat` line after any `surfer` line is a mistake. But a surfer may be
  entered late, so a second heat with no `heat` line can't be noticed, and is ranked with the first.
- **The file is UTF-8.** A text direction mark is a mistake, and so is a control character other than a
  tab. Since it may be invisible, the complaint gives the code of the line's first one, such as `U+200F`.
- **Other invisible characters** don't make another jersey, except for a flag's tags, which are the
  unbroken run of tag characters directly after the black flag, U+1F3F4. So the emoji flags of England
  and Wales are two jerseys, but another invisible character before the tags leaves the plain black flag.
- **In a jersey, `I`, `i`, `İ` and `ı` are one letter,** so `KIRMIZI` is `Kırmızı`. Other accents do
  make another jersey, even where capitals drop them, so `ΚΟΚΚΙΝΟ` isn't `Κόκκινο`.
- **Jerseys that only look alike** are different jerseys. `Red` typed with a Cyrillic `е` can be entered
  as a second surfer, with no warning.
- **Right-to-left text,** such as a Hebrew jersey, makes some screens reorder its row, so that the
  numbers appear under the wrong headings.

## What's proved, and what's only tested

These are proved for any marks, and any number of judges, surfers and waves. The proofs take the heat as
it was read from the file, and don't rule out a crash.

- Scores, totals, penalties, the limit and the ranking follow the rules above, and a surfer's row holds
  the very numbers that were ranked. No more surfers are advancing than there are places.
- If nothing else changes, a surfer's next wave advances them just when it reaches their needed score.
  The judges can give exactly that score, on any panel of up to 2^48.
- The figures that are worked out for the announcer are the lowest that are sure to get the place, and
  agree with the standings.
- Nobody is asked for more waves than they have left, or wrongly told that they have none or that
  perfect waves wouldn't do.
- If the command finds a mistake, it prints no results. If it exits with 0, it has printed the whole
  report, unless it was only asked for help.

These are only tested:

- The file is read correctly. Its mistakes are found, the right jerseys count as the same, and each wave
  and interference goes to the right surfer, in order.
- A good file gets its results, and other failures get the right exit codes.
- The report has every row and section in its place, and the right names, words and notes.
- The announcer's text is right, including the jersey, the place and the figures in it.
- The announcer takes under a second for six surfers with fifteen waves each and 13 judges.

The tests compare every printed word and number with a separate slow model, on generated heats of up to
5 surfers and 13 judges, some with a limit of 2 to 5. Printed titles, the alignment of columns and the
announcer's places past 4th have only fixed cases.
