# Reviews
The bug below has since been fixed, and the owner has settled the questions of both reviews.
README.md and NOTES.md say what holds today.

## 2027-01-08, at 2cff1f2
One bug was found. The starting words in every example are "ʻo le".

### What was tried
All of it was on the built program, in a terminal.
- 600 random sessions of accepting, rejecting, saving, removing, correcting and undoing, with the
  sheet and the starting words changed between them. lessons.txt always matched a model written for
  this review, which had its own ranking, repairs, flags and Also lines.
- 300 sessions of odd typing in the editor, each followed by a restart. None panicked, and the
  restart changed no report. Also pasting, the mouse, keys typed ahead, and small terminals.
- Sheets with a byte-order mark, semicolons, spare columns, stray quotes, look-alike marks, a second
  heading and the wrong encoding.
- Files cut short, deleted or replaced while in use, and reached through links. A moved folder, a
  second copy of the program, signals during NOT SAVED, and no terminal.
- 10,000 sentences, with 4,999 flagged and 5,001 waiting. The slowest key took 1.9 s. With 1,000
  sentences, none took more than 0.03 s.

### Bug: quitting loses every decision if decisions.json has gone missing
**Input.** The sheet has "ʻO le tama.", "ʻO le fale.", "ʻO le vaʻa." and "ʻO le maota.", each with a
translation. Press `a`, `a`, `r` and `s`. With the course still open, delete decisions.json, or move
it away. Press `q`.

**The right answer.** decisions.json is written again, or else the decisions are printed. README.md
says that if it changes while the course is open, "a file that's merely missing is written again",
and rule 6 says "my decisions aren't lost". README.md excuses a change that comes after a save, as
one that can't be noticed in time. But here the program is still running, and holds the only copy.

**What it did.** It gave no warning, even five seconds later, printed nothing, exited with 0 and left
no decisions.json. The next start was refused: "there's no decisions.json, so move lessons.txt away
to start anew". One more decision before `q` does write the file again.

If the only decisions were rejections and corrections, the next start doesn't warn either. The
rejected sentence and the text that was corrected are both offered again.

### For the owner to decide
Each of these was seen. They follow the written rules, or fall in a gap that's named, but could hurt.

1. **Should quitting warn if decisions.json was replaced after the last decision?** Make four
   decisions, put back the copy from after the first, as a sync might, and quit. It exits with 0 and
   prints nothing. The next start rewrites lessons.txt without the other three.
2. **Should learners see translations that nobody has checked?** Accept "ʻO le tama." (The boy.),
   quit, and add the row "ʻO le tama." (The father.), which lacks its length mark. The next start
   puts "Also: The father." in the lesson, while the queue is empty and the screen says nothing.
   - A sheet that's cut short in its last row gave "Also: The ch".
   - A wrong translation that's taken out of the lessons with `x` is still an Also. Only `r` stops it.
   - At 80 columns, the card showed just two of four other translations in full.
   - A typo fixed in the sheet alone gave "The hose." with "Also: The house."
3. **Should a rejection outlast mending that row's Samoan?** The sheet has "ʻO le tama." as (The
   father.) and (The mother.). Accept the first, reject the second, and correct the first to
   "ʻO le tamā." Then mend both rows in the sheet. The next start puts "Also: The mother." in the
   lesson. The only hint is "1 sentence is not in the sheet."
4. **Should correcting the Samoan reach its other translations?** Accept "ʻO le tama." (The father.),
   with "Also: The dad.", and correct it to "ʻO le tamā." The Also line goes, and the misspelling is
   offered again as (The dad.), with *tama* as a new word. Likewise, correcting a respectful
   "ʻUa tofa le aliʻi." to *tōfā* gets its other translation offered for an ordinary lesson.
5. **Should more damaged marks be refused?** A UTF-8 sheet that was read as Windows-1252 and saved
   again opens with no complaint. *Lā* and *lē* become `lÄ` and `lÄ“`, and both are the word *lä*.
   README.md doesn't name that one. As it does say, `tama:` and `tama^` count as practice of *tama*,
   and `tam?` teaches *tam*.
6. **Should unsaved decisions be kept in a file?** They're only printed, so closing the terminal's
   window during NOT SAVED loses them.
7. **Should a sentence that's not in the sheet outlast being taken out?** Accept "ʻO le fale." (The
   house.), and replace its row with (The building.). Save that as respectful, and quit. The first
   is now in no file, and nothing warned that it would go.
8. **Should translations that look the same count as one?** "The café." got two lines of "Also: The
   café.", one with the accent as a separate character, and one with a zero-width space.
9. **Should the course's files work as links?** A sentences.csv that links to a file outside the
   folder stops the start, and a decisions.json that's a link can't be saved. Both say only "access
   is denied". A link to the whole folder works.

## 2027-01-08, second review, at 78c606d
No new bug was found, and the one above is still there. The starting words are "ʻo le" unless an
example gives others.

### What was tried
All of it was on the built program, in a terminal, and aimed at what the first review left out.
- 300 random sessions of decisions, corrections and undoing, with rows mended, deleted and shuffled
  between them. At each of 12,000 steps, words-needed.txt (apart from its examples), rows-to-fix.txt,
  the open tab's sentences and the screen's counts matched a model written for this review. So did
  the editor's refusals and its count of flags.
- Ctrl-Z and resizing in mid-edit, line breaks in the editor, Alt and control keys, and wide or
  right-to-left translations. NOT SAVED stayed in view under the help and under a very long
  sentence, and a retry that succeeded in mid-edit kept the typing.
- Sheets with repeated headings, short rows, bare carriage returns, cells of several lines, or no
  rows. A decisions.json with repeated, missing or unknown keys, or with its contents twice.
- A report that can't be written, odd folder names, and one course inside another.
- 20,000 starting words, 3,000 corrections, 500 translations of one sentence, and 1,000 acceptances
  that were then all undone. No key took more than about 0.02 s. A story of 5,000 words in one cell
  took 1.1 s for each decision, and made words-needed.txt 100 MB, as each word quotes all of it.

### For the owner to decide
Each of these was seen. They follow the written rules, or come from a faulty file, but could hurt.

1. **Should a correction made by mistake be reversible after quitting?** The sheet has "ʻO le tama."
   and "ʻO le tamaitiiti.", both as (The child.). Correct the second to the first. They become one,
   though the screen says only "Corrected". After a restart, correcting it back loses "ʻO le tama."
   instead, and rows-to-fix.txt says to change that good row. No key brings both back.
   - Likewise, shorten "ʻO le fale tele." (The big house.) to "ʻO le fale." (The house.) for an early
     lesson. Even with a row for each in the sheet, the longer one is never offered again.
   - Correcting a rejected misspelling to the text of a waiting row rejects that row, with no warning.
2. **Should a control character in the Samoan count as a damaged mark?** Take a Windows-1252 course
   with "‘O le ava." (The reef passage.) and "‘O le ‘ava." (The kava.), and convert both files to UTF-8
   as if they were Latin-1. Each `‘` becomes U+0091, which the program drops without a word. The
   lesson then has "O le ava." (The reef passage.) with "Also: The kava." This goes with question 5
   above.
3. **Should starting-words.txt be checked for English?** With the lines `ʻo`, `le = the`, `se = a` and
   `tama = boy`, the English *a* counts as a known Samoan word. "ʻO le tusi a le tama." is then taught
   with just "New: tusi". No screen shows which starting words were read.
4. **Should the words needed prefer an accepted example?** The sheet has "ʻO le tama." as (The boy.)
   and then, wrongly, as (The father.). Accept the first. words-needed.txt asks volunteers for more of
   *tama* as in "ʻO le tama. = The father.", and `e` on that tab opens that row too.
5. **Should Samoan stay reserved when its respectful sentence is rejected?** The sheet has "ʻO le
   maota." as (The hose.) and (The residence.). Save the first as respectful, and then reject it for
   its typo. The second is offered for an ordinary lesson, with no hint that it was reserved.
6. **Should a cell that swallows other rows be reported?** In a sheet typed by hand, with a third
   column for the contributor, put a ditto mark (`"`) there in two rows running. That's valid CSV,
   and the second row's sentence is on no tab. A sheet saved by a spreadsheet wouldn't have this.
7. **Should rows-to-fix.txt give the spreadsheet's row numbers?** After a cell with a line break, even
   in a spare column, it calls the spreadsheet's row 3 "Line 4".
