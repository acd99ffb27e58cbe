# Notes

## Open questions
- **Should the speaker be told when an accepted sentence's row is edited or deleted?** Taken as no.
  If *tama* is corrected to *tamā* in the sheet, the lessons keep *tama* until that sentence is
  removed. The Lessons tab could mark sentences that are no longer in the sheet.
- **Does the one-word rule cover the unit on respectful speech?** Taken as no, since those sentences
  are saved and not accepted. The unit follows the lessons, and names each sentence's untaught words.
- **Does a flagged sentence still teach its words?** Taken as no. It keeps its place but is left out
  of the lessons, so sentences that relied on it may be flagged too.
- **Is other punctuation ever typed for a length mark, as in `tama:` or `tama^`?** Taken as no, so
  those read as *tama*, and `ta:ma` as two words. A macron or an overline after a vowel is a length
  mark.
- **Which decision stands if two decided sentences turn out to be one?** That can happen when a new
  version reads one more look-alike as a mark. Taken as the speaker's choice: the course doesn't
  open until one of the two is deleted from decisions.json. The program could keep the accepted one.
- **How many examples does a word need?** Taken as three.
- **Does a word need examples if it's only in rejected or respectful sentences?** Taken as no, since
  it may be misspelled or not meant for the lessons. So rejecting a word's only sentence takes it off
  the words needed.

## Rules that must always hold
1. No sentence in the lessons has more than one word that I haven't met in the starting vocabulary
   or in an earlier sentence of the lessons.
2. Words that differ by a length mark or a glottal stop are never taken for the same word.
3. When I remove a sentence, every later one that now has two or more new words is flagged, and no
   other is.
4. Every sentence that the queue offers me has exactly one unfamiliar word.
5. A sentence that I rejected, or saved for respectful speech, is never in the ordinary lessons.
   Samoan that I saved for respectful speech is never in one under any translation.
6. My decisions aren't lost, and if they can't be saved I'm told.
7. Decisions that were in the folder before my save began are never overwritten, unless this run read
   or wrote them.

## Other rules
- An offer scores two points for each word that it unlocks, and one for each neglected word in it. A
  tie goes to the sentence with fewer different words, and then to the earlier row.
- A word unlocks another if that can't be taught now, but could be straight after it.
- A familiar word is neglected if none of the last eight sentences in the lessons has it. No word is
  neglected until there are eight.
- A repair goes just ahead of the first flagged sentence that it helps, whichever tab it's accepted
  from, and each of those tabs lists its repairs first. Anything else goes at the end. To move a
  sentence later, remove it and accept it again.
- Repairs aren't scored. The one for the earliest flag comes first, and then the earlier row.
- Capitals don't distinguish words. A hyphen separates them, names are words, and numerals aren't.
- An example is usable if it's accepted or waiting, and some order reaches it one new word at a time.
  The same words in the same order count once. Starting words need no examples.
- A sentence is its Samoan and its translation together. Repeated rows count once. An edited row is a
  new sentence, and a decided one stays in the course even if its row is deleted. If it's then
  removed, it waits only until the program closes.
- A reserved sentence unlocks nothing, is unlocked by nothing, and is no example of its words. It
  stays on its tab, even if that's Respectful, and can be saved or rejected. Accepting it is refused,
  with the reason.
- A rejection covers just that sentence, since its translation may have been the reason.
- A decisions.json with an accepted sentence that's reserved opens with that one taken out, and the
  screen says so. That can't be undone, and it's saved with the next decision.
- Only the sheet's first row is a heading. A second one, as from joining two sheets, is a sentence.
- Taking a word out of the starting vocabulary flags the sentences that now break the order.
- A bad row or a damaged decisions.json stops the program from starting. So do lessons with no
  decisions.json, and another copy of the program that has the course open.
- Every bad line of both files is named in one go, and a row by the line where it starts. Only a
  break in the CSV itself, such as a row with too many cells, hides the rows after it.
- An apostrophe is never a quotation mark. A vowel with any accent can follow a glottal stop.
- A failed save is shown and retried. If it still fails at the end, the decisions are printed.
- A save fails if decisions.json is there and isn't, byte for byte, what this run last read or wrote.
  It's retried like any other, so it goes through if that file is moved away or put back as it was.
- Undo goes back as far as the start of this run.
