# Notes

## Rules that must always hold

### Teaching order
1. No sentence in the lessons has more than one word that I haven't met in the starting vocabulary
   or in an earlier sentence of the lessons.
2. Words that differ by a length mark or a glottal stop are never taken for the same word, within
   the limits that README.md gives.
3. When I remove a sentence, every later one that now has two or more new words is flagged, and no
   other is.
4. Every sentence that the queue offers me has exactly one unfamiliar word.

### Decisions
5. A sentence that I rejected, or saved for respectful speech, is never in the ordinary lessons.
   The Samoan of a respectful sentence, as last corrected, is never in one under any translation.
6. My decisions aren't lost, and if they can't be saved I'm told. When I quit, those that I made in
   this run are in decisions.json, or they're printed.
7. Decisions that were in the folder before my save began are never overwritten, unless this run
   read or wrote them.

### Corrections
8. Text that I corrected never comes back, on any tab or in the lessons, unless I undo that or
   correct it back.
9. A correction never reorders the lessons, and correcting only a translation changes no flag.
10. Two sentences never become one by a correction without my being told.

### Other translations
11. Other translations take no place in a lesson, and change no flag, new word or offer. A sentence
    never shows the same translation twice, counting its own.
12. A start never adds a waiting sentence's translation to the lessons without my being told.

### The help
13. The files that the help names are exactly the reports that the program writes, under the same
    names.

## Other rules
These are the ones that neither SPEC.md nor README.md gives.

### Words
- A hyphen separates words. Names are words, and numerals aren't.
- A macron or an overline after a vowel is a length mark. No other punctuation is, so `ta:ma` is two
  words.
- A vowel with any accent can follow a glottal stop.

### The sheet
- Only the first row is a heading. A second one, as from joining two sheets, is a sentence.
- A sentence is its Samoan and its translation together, so repeated rows count once. An edited row
  is a new sentence, unless it has the latest or an earlier text of a corrected one.
- A decided sentence that has no row and is then removed waits, unmarked, only until the program
  closes.

### Starting
- The program doesn't start with a bad row, a damaged decisions.json, or lessons but no
  decisions.json, or while another copy has the course open. A damaged row is bad even if it's an
  earlier text of a corrected sentence.
- Every bad line of both files is named in one go, and a row by the line where it starts. Only a
  break in the CSV itself, such as a row with too many cells, hides the rows after it.
- If two decided sentences turn out to be one, as when a new version reads one more look-alike as a
  mark, the course doesn't open until the speaker deletes one of them from decisions.json.
- A decisions.json with an accepted sentence that's reserved opens with that one taken out, and the
  screen says so. That can't be undone, and it's saved with the next decision.

### The queue, flags and repairs
- A word unlocks another if that can't be taught now, but could be straight after it.
- An offer revisits a familiar word if none of the last eight sentences in the lessons has it. It
  revisits none until there are eight.
- A tie in score goes to the sentence with fewer different words, and then to the earlier row.
- A flagged sentence teaches nothing, so those that relied on it may be flagged too. Taking a word
  out of the starting vocabulary also flags the sentences that now break the order.
- A repair goes to the same place whichever tab it's accepted from, and each of those tabs lists its
  repairs first. They aren't scored: the earliest flag's comes first, and then the earlier row.

### Rejected and respectful sentences
- A rejection covers just that sentence, since its translation may have been the reason.
- The unit on respectful speech names each sentence's untaught words.
- A reserved sentence unlocks nothing, and is unlocked by nothing. It stays on its tab, even if
  that's Respectful, and can be saved or rejected. Trying to accept it gives the reason.
- The respectful and rejected sentences are in the order of their first rows, so one may move up
  when a correction joins another to it.

### Words needed
- An example is usable if it's accepted, or waiting and not reserved, and some order reaches it one
  new word at a time. The same words in the same order count once.
- Starting words need no examples, and nor does a word that's only in rejected, respectful or
  reserved sentences. So rejecting a word's only sentence takes it off the list.

### Corrections
- On the Words needed tab, `e` opens the example sentence that's shown.
- In the editor, a pasted `=` stays as it is.
- The editor shows the new words and flags even of text that Enter would refuse, if it has words.
- Typing that's tidied back to the same text is no correction, and leaves nothing to undo.
- A sentence that was saved with damaged marks needs them mended in any correction, even of its
  translation. If it's respectful, it doesn't cover its corrected row until then.
- After a correction, the sentence stays selected if it's still on that tab, even in the queue.
- A sentence's earlier texts include those of any that became one with it, and are remembered even
  after it has gone with its rows. So they're still refused for other sentences, and a row that
  brings one back is read as the latest.
- rows-to-fix.txt gives a row's text as it's read, with its marks and spaces tidied.

### Other translations
- A translation that several rows give is listed among the others at the first of those rows.
- An accepted sentence whose row was deleted is no Also of another, though its own entry lists what
  the sheet does give.
- A new Also is counted and marked whenever it waits with the same text in that run, even if it was
  decided in between, or its line has since left the lessons.

### Saving and undoing
- A save fails if it can't be written, or if decisions.json is there and isn't, byte for byte, what
  this run last read or wrote. A failed save is shown and retried, so it goes through once that file
  is moved away or put back as it was. If it still fails at the end, the decisions are printed.
- A signal or a failed terminal checks decisions.json as quitting does. A file that can't be read
  then counts as changed, and a decision that was undone still counts as one made in this run.
- If nothing is unsaved, quitting puts back a missing decisions.json byte for byte, and no report.
- Undo goes back as far as the start of this run.
