# Reviews

## 2027-01-08, at 2cff1f2
One bug was found. The starting words in every example are "ʻo le".

### What was tried
All of it was on the built program, in a terminal.
- 600 random sessions of accepting, rejecting, saving, removing, correcting and undoing, with the
  sheet and the starting words changed between them. lessons.txt always matched a model written for
  this review, which had its own ranking, repairs, flags and Also lines.
- 300 sessions of odd typing in the editor, each followed by a restart. None panicked, and the
  restart changed no report. Also pasting, the mouse, keys typed ahead, and small terminals.
- Sheets with a byte-order mark, semicolons, spare columns, stray quotes, look-alike marks, a second
  heading and the wrong encoding.
- Files cut short, deleted or replaced while in use, and reached through links. A moved folder, a
  second copy of the program, signals during NOT SAVED, and no terminal.
- 10,000 sentences, with 4,999 flagged and 5,001 waiting. The slowest key took 1.9 s. With 1,000
  sentences, none took more than 0.03 s.

### Bug: quitting loses every decision if decisions.json has gone missing
**Input.** The sheet has "ʻO le tama.", "ʻO le fale.", "ʻO le vaʻa." and "ʻO le maota.", each with a
translation. Press `a`, `a`, `r` and `s`. With the course still open, delete decisions.json, or move
it away. Press `q`.

**The right answer.** decisions.json is written again, or else the decisions are printed. README.md
says that if it changes while the course is open, "a file that's merely missing is written again",
and rule 6 says "my decisions aren't lost". README.md excuses a change that comes after a save, as
one that can't be noticed in time. But here the program is still running, and holds the only copy.

**What it did.** It gave no warning, even five seconds later, printed nothing, exited with 0 and left
no decisions.json. The next start was refused: "there's no decisions.json, so move lessons.txt away
to start anew". One more decision before `q` does write the file again.

If the only decisions were rejections and corrections, the next start doesn't warn either. The
rejected sentence and the text that was corrected are both offered again.

### For the owner to decide
Each of these was seen. They follow the written rules, or fall in a gap that's named, but could hurt.

1. **Should quitting warn if decisions.json was replaced after the last decision?** Make four
   decisions, put back the copy from after the first, as a sync might, and quit. It exits with 0 and
   prints nothing. The next start rewrites lessons.txt without the other three.
2. **Should learners see translations that nobody has checked?** Accept "ʻO le tama." (The boy.),
   quit, and add the row "ʻO le tama." (The father.), which lacks its length mark. The next start
   puts "Also: The father." in the lesson, while the queue is empty and the screen says nothing.
   - A sheet that's cut short in its last row gave "Also: The ch".
   - A wrong translation that's taken out of the lessons with `x` is still an Also. Only `r` stops it.
   - At 80 columns, the card showed just two of four other translations in full.
   - A typo fixed in the sheet alone gave "The hose." with "Also: The house."
3. **Should a rejection outlast mending that row's Samoan?** The sheet has "ʻO le tama." as (The
   father.) and (The mother.). Accept the first, reject the second, and correct the first to
   "ʻO le tamā." Then mend both rows in the sheet. The next start puts "Also: The mother." in the
   lesson. The only hint is "1 sentence is not in the sheet."
4. **Should correcting the Samoan reach its other translations?** Accept "ʻO le tama." (The father.),
   with "Also: The dad.", and correct it to "ʻO le tamā." The Also line goes, and the misspelling is
   offered again as (The dad.), with *tama* as a new word. Likewise, correcting a respectful
   "ʻUa tofa le aliʻi." to *tōfā* gets its other translation offered for an ordinary lesson.
5. **Should more damaged marks be refused?** A UTF-8 sheet that was read as Windows-1252 and saved
   again opens with no complaint. *Lā* and *lē* become `lÄ` and `lÄ“`, and both are the word *lä*.
   README.md doesn't name that one. As it does say, `tama:` and `tama^` count as practice of *tama*,
   and `tam?` teaches *tam*.
6. **Should unsaved decisions be kept in a file?** They're only printed, so closing the terminal's
   window during NOT SAVED loses them.
7. **Should a sentence that's not in the sheet outlast being taken out?** Accept "ʻO le fale." (The
   house.), and replace its row with (The building.). Save that as respectful, and quit. The first
   is now in no file, and nothing warned that it would go.
8. **Should translations that look the same count as one?** "The café." got two lines of "Also: The
   café.", one with the accent as a separate character, and one with a zero-width space.
9. **Should the course's files work as links?** A sentences.csv that links to a file outside the
   folder stops the start, and a decisions.json that's a link can't be saved. Both say only "access
   is denied". A link to the whole folder works.
