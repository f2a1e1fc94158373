# Reviews

## 2027-01-06, after the limit on waves (fca98ba)

One small bug, with Turkish jerseys. No wrong score, place or needed score was found, and no panic.

### What was tried
- 6,000 random heats against a model written for this review, comparing every word and number. They
  had 1 to 7 surfers, 3 to 12 judges, many ties, missing marks, both penalties, disqualifications and
  limits. Over 1,000 also had `--announce`, checked against every pair of scores. All matched.
- Odd marks and limits, the largest numbers, CR LF, a byte-order mark, UTF-16, line breaks hidden in a
  comment, and jerseys in other scripts or that look like a comment or a dash.
- The example cut short at every byte, a heat's first lines given twice, a link, a folder, the report
  piped back in, and a full or closed output.
- Speed, with `--announce` and 13 judges: 8 surfers with 25 waves each take 0.01 s, and 100 surfers
  with 15 take 4 s. Without it, 2,000 surfers take 0.3 s.

### Bugs
1. **A Turkish jersey doesn't match its own capitals.** This is minor, as both results are easy to see.

       judges 3
       advance 1
       penalty halve
       surfer Kırmızı
       surfer Mavi
       wave KIRMIZI 5 5 5

   - **Right answer:** Kırmızı ("red") has 5.00 and advances. `KIRMIZI` is that word in capitals.
     NOTES.md says that jerseys "match whatever their capitals", and README.md that capitals "don't
     make another jersey". Neither gives an exception.
   - **What it did:** it exited with 1, saying ``line 6: no earlier `surfer` line has the jersey
     `KIRMIZI` ``. `surfer YEŞİL` with `wave yeşil 5 5 5` is refused too.
   - The other way round, `surfer Kırmızı` and `surfer KIRMIZI` are accepted as two surfers, who are
     ranked against each other. The second line should be refused as a repeated jersey.

### For the owner to decide
These aren't bugs, but each could hurt someone. All were tried.
1. **On a panel of three with a mark missing, one judge can decide the heat.** Against a 5.00,
   `- 7 7` wins with 7.00, and `- 7 0` loses with 3.50. README.md says so, and the report has a note.
2. **A surfer with no waves left isn't told so.** With `limit 2`, one who has ridden two and is 0.10
   behind gets "no single wave is enough" and "no two waves are enough". Read out on the beach, that
   sounds like a large gap. One who has a wave left also gets "no two waves are enough" where two would
   do if both counted. NOTES.md has this rule.
3. **Jerseys that look alike are two surfers.** `Red` and `Rеd` (with a Cyrillic `е`) get a row each,
   with no warning, so one rider's waves could be split between them. README.md says so.
4. **A wave that's entered twice counts twice.** A repeated `wave Blue 6 6 6` makes 12.00 and beats a
   7.00. Under a limit it also uses up a wave. It shows in the list of waves, but has no note.
5. **A file that's cut short can still give results.** If the last line, `wave Blue 7 8 7.5`, loses its
   `.5` and its line ending, Blue gets 7.00 and loses to a 7.20, with no warning.
