# Notes

## Open questions
- **Does the one-word rule cover the unit on respectful speech?** Taken as no, since those sentences
  are saved and not accepted. The unit follows the lessons, and names each sentence's untaught words.
- **Does a flagged sentence still teach its words?** Taken as no. It keeps its place but is left out
  of the lessons, so sentences that relied on it may be flagged too.
- **Can an apostrophe be a quotation mark?** Taken as never, since a wrong guess would merge two
  words. Speech has to be in double quotes.
- **How many examples does a word need?** Taken as three.

## Rules that must always hold
1. No sentence in the lessons has more than one word that I haven't met in the starting vocabulary
   or in an earlier sentence of the lessons.
2. Words that differ by a length mark or a glottal stop are never taken for the same word.
3. When I remove a sentence, every later one that now has two or more new words is flagged, and no
   other is.
4. Every sentence that the queue offers me has exactly one unfamiliar word.
5. A sentence that I rejected, or saved for respectful speech, is never in the ordinary lessons.
6. My decisions aren't lost, and if they can't be saved I'm told.
