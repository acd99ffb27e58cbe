# Notes

## Rules that must always hold
1. No sentence in the lessons has more than one word that I haven't met in the starting vocabulary
   or in an earlier sentence of the lessons.
2. Words that differ by a length mark or a glottal stop are never taken for the same word, within
   the limits that README.md gives.
3. When I remove a sentence, every later one that now has two or more new words is flagged, and no
   other is.
4. Every sentence that the queue offers me has exactly one unfamiliar word.
5. A sentence that I rejected, or saved for respectful speech, is never in the ordinary lessons.
   The Samoan of a respectful sentence, as last corrected, is never in one under any translation.
6. My decisions aren't lost, and if they can't be saved I'm told. When I quit, those that I made in
   this run are in decisions.json, or they're printed.
7. Decisions that were in the folder before my save began are never overwritten, unless this run
   read or wrote them.
8. Text that I corrected never comes back, on any tab or in the lessons, unless I undo that or
   correct it back.
9. A correction never reorders the lessons, and correcting only a translation changes no flag.
10. A sentence never shows the same translation twice, counting its own.
11. Other translations take no place in a lesson, and change no flag, new word or offer.
12. Two sentences never become one by a correction without my being told.
13. A start never adds a waiting sentence's translation to the lessons without my being told.

## Other rules
- The one-word rule doesn't cover the unit on respectful speech. That unit follows the lessons, and
  names each sentence's untaught words.
- A flagged sentence keeps its place but teaches nothing, so those that relied on it may be flagged
  too.
- An offer scores two points for each word that it unlocks, and one for each neglected word in it. A
  tie goes to the sentence with fewer different words, and then to the earlier row.
- A word unlocks another if that can't be taught now, but could be straight after it.
- A familiar word is neglected if none of the last eight sentences in the lessons has it. No word is
  neglected until there are eight.
- A repair goes just ahead of the first flagged sentence that it helps, whichever tab it's accepted
  from, and each of those tabs lists its repairs first. Anything else goes at the end. To move a
  sentence later, remove it and accept it again.
- Repairs aren't scored. The one for the earliest flag comes first, and then the earlier row.
- Capitals don't distinguish words. A hyphen separates them, names are words, and numerals aren't.
- A macron or an overline after a vowel is a length mark. No other punctuation is, so `ta:ma` is two
  words.
- A word that's only in rejected or respectful sentences needs no examples, so rejecting a word's
  only sentence takes it off the words needed.
- An example is usable if it's accepted or waiting, and some order reaches it one new word at a
  time. The same words in the same order count once. Starting words need no examples.
- A sentence is its Samoan and its translation together. Repeated rows count once. An edited row is
  a new sentence, unless it has the latest or an earlier text of a corrected one. A decided sentence
  stays in the course even if its row is deleted. If it's then removed, it waits, unmarked, only
  until the program closes.
- A correction is remembered even after its sentence has gone with its rows. So its earlier texts
  are still refused for other sentences, and a row that brings one back is read as the latest.
- When two sentences become one, it has the earlier texts of both. The respectful and rejected
  sentences are in the order of their first rows, so it may move up among them.
- A damaged row stops the program even if it's an earlier text of a corrected sentence.
- On the words needed, `e` opens the example sentence that's shown.
- Typing that's tidied back to the same text is no correction, and leaves nothing to undo.
- A sentence that was saved with damaged marks needs them mended in any correction, even of its
  translation. If it's respectful, it doesn't cover its corrected row until then.
- After a correction, the sentence stays selected if it's still on that tab, even in the queue.
- In the editor, a pasted `=`, or one that isn't typed after a plain vowel, stays as it is.
- The editor shows the new words and flags even of text that Enter would refuse, if it has words.
- rows-to-fix.txt gives a row's text as it's read, with its marks and spaces tidied.
- If two decided sentences turn out to be one, as when a new version reads one more look-alike as a
  mark, the course doesn't open until the speaker deletes one of them from decisions.json.
- A reserved sentence unlocks nothing, is unlocked by nothing, and is no example of its words. It
  stays on its tab, even if that's Respectful, and can be saved or rejected. Accepting it is
  refused, with the reason.
- A rejection covers just that sentence, since its translation may have been the reason.
- A translation that several rows give is listed among the others at the first of those rows.
- An accepted sentence whose row was deleted is no Also of another. It keeps its own entry, which
  lists what the sheet does give.
- A new Also is counted and marked whenever it waits with the same text in that run, even if it was
  decided in between, or its line has since left the lessons. It keeps its turn on the Waiting tab.
- A flagged sentence's card has its other translations. A repair's card has them only in the queue.
- A decisions.json with an accepted sentence that's reserved opens with that one taken out, and the
  screen says so. That can't be undone, and it's saved with the next decision.
- Only the sheet's first row is a heading. A second one, as from joining two sheets, is a sentence.
- Taking a word out of the starting vocabulary flags the sentences that now break the order.
- A bad row or a damaged decisions.json stops the program from starting. So do lessons with no
  decisions.json, and another copy of the program that has the course open.
- Every bad line of both files is named in one go, and a row by the line where it starts. Only a
  break in the CSV itself, such as a row with too many cells, hides the rows after it.
- An apostrophe is never a quotation mark. A vowel with any accent can follow a glottal stop.
- A failed save is shown and retried. If it still fails at the end, the decisions are printed.
- A save fails if decisions.json is there and isn't, byte for byte, what this run last read or
  wrote. It's retried like any other, so it goes through if that file is moved away or put back as
  it was.
- A signal or a failed terminal checks decisions.json as quitting does. A file that can't be read
  then counts as changed, and a decision that was undone still counts as one made in this run.
- If nothing is unsaved, quitting puts back a missing decisions.json byte for byte, and no report.
- Undo goes back as far as the start of this run.
- Ctrl-C quits exactly as `q` does, with the same exit code.
