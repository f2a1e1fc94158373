# Heat Score Tabulator

`heatscore` ranks a surfing heat from the judges' marks, applies interference penalties and
countbacks, and shows the lowest score that would advance each trailing surfer.

    stet build                            # writes tmp/main
    tmp/main examples/quarterfinal.heat   # with no file, it reads standard input

    Quarterfinal 2
    5 judges. The top 2 advance. Interference halves the second-best wave.

    Place  Surfer              Total  Best  Second  Status
    1      Ana Souza (Red)     12.50  7.50    5.00  advancing
    2      Kai Mahoe (Blue)    12.50  6.50    6.00  advancing
    3      Zoé Martin (White)  10.76  8.07    2.69  needs 8.47
    4      Jo Park (Green)      2.27  2.27       -  no single wave is enough

    Waves, in the order ridden
    Red     7.50   5.00   1.23
    Blue    6.50   6.00
    White   8.07   5.37
    Green   2.27

    Blue: behind Red on countback.
    Blue: wave 2 uses the other judges' average for 1 missing mark.
    White: interference halves the second-best wave, 5.37.

It exits with 1 for a mistake in the file, and says which line. It exits with 2 for a wrong option or
a file that it can't read, and with 3 if it can't write the results.

## The heat file

Add a line as each wave is judged, and run the command again.

    # Blank lines, and lines that begin with #, are ignored.
    heat Quarterfinal 2
    judges 5
    advance 1
    penalty halve
    surfer Red Ana Souza
    surfer Blue
    wave Red 7 7.5 - 8 7.5
    interference Blue

| Line | Meaning |
|-|-|
| `heat TITLE` | A title. It's optional. |
| `judges N` | The size of the panel, 3 or more. It comes before the waves. |
| `advance N` | How many surfers go through. |
| `penalty halve` or `penalty remove` | What interference does to the offender's second-best wave. |
| `surfer JERSEY NAME` | A surfer, before their waves. The jersey is one word, and the name is optional. |
| `wave JERSEY MARKS` | One mark for each judge, from 0 to 10 in tenths, or `-` if it's missing. |
| `interference JERSEY` | One interference call. |

## How it scores

- **A wave** is the average of its marks without one highest and one lowest, to the nearest
  hundredth. A half rounds up, here and below. The ranking uses these rounded scores.
- **A missing mark** becomes the average of the wave's other marks without their highest and lowest,
  to the nearest tenth. The wave is then scored as usual, so `7 7 7 0 -` scores 7.00. More than half
  of the judges, and at least three, must have marked the wave.
- **A total** is the best two waves. One interference halves or removes whichever wave is second
  best at the time, and a halved wave is rounded before it's added. A second disqualifies.
- **Equal totals** go to a countback: the best wave, then each next best, as they count after the
  penalty. Surfers who are still level share a place. If there isn't room for them all to advance,
  they're "tied at the cut".
- **The needed score** is the lowest that this panel can give which would advance the surfer
  outright, if nobody else scores. Five judges can give 6.50 or 6.53, so nobody is told 6.51.

## What's proved, and what's tested

Proved, for any marks and any number of surfers and waves:

- A wave's score, a stand-in mark and a total, with or without a penalty, follow the arithmetic above.
- A higher total always ranks higher, and the countback decides only between equal totals. Surfers
  who aren't disqualified tie just when they're level on every wave.
- No more surfers advance than there are places, and a penalty never helps the offender advance.
- Whatever marks the next wave gets, the surfer advances just when its score reaches the needed one.
  If there's no needed score, no marks would advance them.

Only tested:

- Reading the file, counting interferences, handing each surfer's waves and rivals to the proved
  rules, numbering the places and printing. Generated heats are compared with a separate slow model.
- That some set of marks gives exactly the needed score. Every score is tried for 3 to 15 judges.
