# Reviews

## 2027-01-06, after the limit on waves (fca98ba)

One small bug, with Turkish jerseys. No wrong score, place or needed score was found, and no panic.

### What was tried
- 6,000 random heats against a model written for this review, comparing every word and number. They
  had 1 to 7 surfers, 3 to 12 judges, many ties, missing marks, both penalties, disqualifications and
  limits. Over 1,000 also had `--announce`, checked against every pair of scores. All matched.
- Odd marks and limits, the largest numbers, CR LF, a byte-order mark, UTF-16, line breaks hidden in a
  comment, and jerseys in other scripts or that look like a comment or a dash.
- The example cut short at every byte, a heat's first lines given twice, a link, a folder, the report
  piped back in, and a full or closed output.
- Speed, with `--announce` and 13 judges: 8 surfers with 25 waves each take 0.01 s, and 100 surfers
  with 15 take 4 s. Without it, 2,000 surfers take 0.3 s.

### Bugs
1. **A Turkish jersey doesn't match its own capitals.** This is minor, as both results are easy to see.

       judges 3
       advance 1
       penalty halve
       surfer Kırmızı
       surfer Mavi
       wave KIRMIZI 5 5 5

   - **Right answer:** Kırmızı ("red") has 5.00 and advances. `KIRMIZI` is that word in capitals.
     NOTES.md says that jerseys "match whatever their capitals", and README.md that capitals "don't
     make another jersey". Neither gives an exception.
   - **What it did:** it exited with 1, saying ``line 6: no earlier `surfer` line has the jersey
     `KIRMIZI` ``. `surfer YEŞİL` with `wave yeşil 5 5 5` is refused too.
   - The other way round, `surfer Kırmızı` and `surfer KIRMIZI` are accepted as two surfers, who are
     ranked against each other. The second line should be refused as a repeated jersey.

### For the owner to decide
These aren't bugs, but each could hurt someone. All were tried.
1. **On a panel of three with a mark missing, one judge can decide the heat.** Against a 5.00,
   `- 7 7` wins with 7.00, and `- 7 0` loses with 3.50. README.md says so, and the report has a note.
2. **A surfer with no waves left isn't told so.** With `limit 2`, one who has ridden two and is 0.10
   behind gets "no single wave is enough" and "no two waves are enough". Read out on the beach, that
   sounds like a large gap. One who has a wave left also gets "no two waves are enough" where two would
   do if both counted. NOTES.md has this rule.
3. **Jerseys that look alike are two surfers.** `Red` and `Rеd` (with a Cyrillic `е`) get a row each,
   with no warning, so one rider's waves could be split between them. README.md says so.
4. **A wave that's entered twice counts twice.** A repeated `wave Blue 6 6 6` makes 12.00 and beats a
   7.00. Under a limit it also uses up a wave. It shows in the list of waves, but has no note.
5. **A file that's cut short can still give results.** If the last line, `wave Blue 7 8 7.5`, loses its
   `.5` and its line ending, Blue gets 7.00 and loses to a 7.20, with no warning.

## 2027-01-06, a second look at the same code (f805bc8)

One more small bug, with flags as jerseys. The Turkish one is still open. No wrong score, place or
needed score was found for waves that reached the right surfer, and no panic.

### What was tried
- Larger heats than above: 2,000 random ones with 8 to 130 surfers, 3 to 101 judges, up to 30 waves
  each, and many ties. A model written for this review matched every word and number. 250 of them, with
  up to 24 surfers and 3 or 4 judges, had `--announce`, checked against every pair of scores.
- The command line: two files, an empty name, `--`, wrong or repeated options, and file names that look
  like options or aren't UTF-8.
- Input from a terminal, a slow pipe and a closed one, a slow reader of the output, and 500 runs on a
  file that was being replaced by renaming. Each run gave one whole version's results.
- Jerseys and names that are keywords, emoji, wide or right-to-left; capitals in German, Greek, Russian,
  Vietnamese and Georgian; comments after a line; two heats in one file; and everyone disqualified.
- Speed, with `--announce`: two surfers with 50,000 waves each, 200 tied surfers, and 100,000 judges
  each take 0.2 s or less.

### Bugs
1. **The flags of England and Wales are one jersey, so one's wave goes to the other.** This is minor,
   as few scorers would use flags, but the result is wrong with no warning. Each flag is U+1F3F4 and
   then tag characters, so here is the input as a command:

       python3 -c '
       def flag(code): return "\U0001F3F4" + "".join(chr(0xE0000 + ord(c)) for c in code + "\x7f")
       print("judges 3\nadvance 1\npenalty halve")
       print("surfer", flag("gbeng"), "Ann")
       print("surfer Red Bo\nwave Red 5 5 5")
       print("wave", flag("gbwls"), "9 9 9")' | tmp/main

   - **Right answer:** exit 1, as line 7 has a jersey that nobody was entered in (rule 7 of NOTES.md).
     README.md says that invisible characters don't make another jersey, but these two don't look the
     same: one is a red cross, and the other a dragon.
   - **What it did:** it exited with 0, gave Ann the 9.00, and showed her advancing ahead of Bo.
   - Entering both flags as surfers should work. The second is refused with "there's already a surfer
     in", followed by the Welsh flag.

### For the owner to decide
These aren't bugs, but each could hurt someone. All were tried.
1. **A Hebrew jersey can put the numbers under the wrong headings.** With `surfer אדום` and no name,
   waves of 7.00 and 1.00 print in the right order. But a screen that lays out right-to-left text shows
   `1.00  7.00  8.00`, so the total is last and the second wave first. This was seen by passing the
   report through FriBidi. A Hebrew name with the jersey `Red` is fine.
2. **A second heat that's added to the file can merge with the first.** If the first has no title, then
   `heat Heat 2` and new jerseys after its waves are accepted. All the surfers are ranked together
   under "Heat 2", and the first heat's winner can lose their place. A repeated jersey or rule is refused.
3. **An offender can win a countback on a wave that's better than their "second".** With `penalty halve`,
   Red has 8, 6, 4 and an interference, and Blue has 8, 3, 3. Both show 11.00, 8.00 and 3.00, and Red
   advances on the 4. With `remove`, an offender's 7, 6, 1 beats a clean 7. This follows README.md, but
   an event might want such a tie to go to the surfer who didn't interfere.
4. **Greek in capitals is another jersey, as it's written without accents.** `wave ΚΟΚΚΙΝΟ` is refused
   for `surfer Κόκκινο`, and both can be entered as surfers. Capitals that keep the accent do match.
   Decide this along with the Turkish bug.
5. **A name that's pasted with a direction mark stops the whole heat.** U+200F after a Hebrew name gives
   "it isn't UTF-8 text, or it has a control character", on a line where nothing wrong can be seen.
   NOTES.md has this rule.
6. **A blank symbol makes a second surfer.** `Red` and `Red` followed by U+2800 get a row each, and
   look the same. NOTES.md has this rule, and it's the same risk as the look-alike jerseys above.

## Since these reviews

Both bugs are fixed. So are three of the owner's questions: a surfer with no waves left, a second heat
with a title, and the complaint about a direction mark. The owner settled the rest as built.
