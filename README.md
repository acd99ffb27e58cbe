# One New Word Each

A full-screen terminal program that puts contributed Samoan sentences in teaching order. It offers
sentences with just one unfamiliar word, and a fluent speaker accepts each one, rejects it or saves
it for a unit on respectful speech.

    stet build
    cp -r sample tmp/course
    tmp/main tmp/course

The sample is only for trying the program. No fluent speaker has checked it.

## A course's folder
| File | Written by | Holds |
|-|-|-|
| sentences.csv | you | a spreadsheet saved as UTF-8 CSV, with columns headed `samoan` and `translation` |
| starting-words.txt | you | the words that learners begin with, separated by spaces or lines |
| lessons.txt | the program | lessons of eight sentences, and then the unit on respectful speech |
| words-needed.txt | the program | the words with fewer than three usable example sentences |
| rows-to-fix.txt | the program | the rows of the sheet whose text has been corrected |
| decisions.json | the program | the speaker's decisions, including corrections |

Your two files are read at each start, so you can keep adding to them. The others are rewritten
after each decision, so copy the lessons before you edit them.

If decisions.json is changed while the course is open, as in a synced folder, the program writes
none of its four files, and nothing is merged. The screen says NOT SAVED at your next decision. If
you've made any decision in this run, even before the change, quitting says that the file was
changed, prints your decisions and exits with 1. If you only looked, it leaves quietly. A change
that arrives during a save, or after you quit, can't be noticed, so volunteers should take turns.

A decisions.json that's merely missing is written again at the next decision. Quitting writes it
too, if this run ever read or wrote it. If that fails, it prints your decisions and exits with 1.

*Tama* and *tamā* are different words, and so are *ava* and *ʻava*. Any kind of apostrophe is read
as a glottal stop, so put speech in double quotes. Spreadsheets tend to drop a plain `'` from the
start of a cell, so type `ʻ` there.

The program refuses to start if a Samoan cell or the starting words have a damaged mark, and names
every such line. That's a question mark directly before a letter or a glottal stop, as in `va?a`, a
glottal stop that isn't directly before a vowel, as in `ʻ ava`, or a `�` anywhere. Translations and
sentences that are already in decisions.json aren't checked. `tam?` at the end of a word, `tama:`
and `tama^` still read as punctuation, and a mark that's simply missing can't be noticed.

Marks are damaged too if the text seems to have been read in the wrong encoding, as when *lē* has
become `lÄ“`. The signs are a capital `Ä`, `Å`, `Ê` or `Ì`, the pair `â€`, or a control character
from U+0080 to U+009F, which the message shows by its code. Other garbling isn't noticed.

## Keys
| Key | Does |
|-|-|
| `a` `r` `s` | accept, reject, or save for respectful speech |
| `x` | remove a sentence from the lessons or a pile, so that it waits again |
| `e` | edit a sentence's Samoan and translation |
| `1` to `6` | show the queue, lessons, waiting, respectful or rejected sentences, or words needed |
| `↑` `↓` `f` | choose a sentence, or go to the next flagged one |
| `u` `?` `q` | undo, help, quit (as Ctrl-C does) |

Removing a sentence flags each later one that's left with two or more new words. A flagged sentence
stays out of lessons.txt until it's repaired, and the queue offers any repairs first. A sentence
with no new word can be accepted for practice from the waiting tab.

Two sentences have the *same Samoan* if they have the same words in the same order, whatever their
capitals, punctuation or translations. While one is saved as respectful, the others are *reserved*:
they're never offered, and can't be accepted. Saving it takes any accepted ones out of the lessons,
so that they wait again, and one undo puts them back.

## Other translations
If the sheet gives a sentence's Samoan with other translations, its lesson lists each of them once,
in the sheet's order:

    ʻO le tama.
        The child.
        Also: The boy.
        Also: The son.
        New: tama

You needn't accept those rows. They take no place in a lesson, and change no flag, new word or
offer. If two are accepted, each lists the other's translation. On the Queue and Lessons tabs, the
card's Also line has the same translations, and is cut short if they don't fit. The unit on
respectful speech lists none.

Here the Samoan has to be exactly the same text, once its marks and spaces are tidied, so other
capitals or punctuation don't match. Translations are compared exactly too. A corrected row gives
its latest text, and a rejected row gives nothing, so reject a translation to keep it from learners.
Rows that you add or delete show at the next start.

A waiting sentence is a *new Also* if starting writes its translation into lessons.txt, and the
lessons.txt that was there didn't show that translation under that Samoan. A missing or unreadable
file shows none. The screen counts them, and the Waiting tab marks each one "new Also" while it
waits unchanged. If the start fails before it can show them, it lists them with its error. You're
told only in that run: by the next start the line is in lessons.txt already, whether or not you
checked it.

## Correcting a sentence
`e` opens the selected sentence in an editor. Arrows, Backspace and pasting work, and letters are
never commands. Tab changes field, Enter confirms and Esc cancels. In the Samoan, `=` typed straight
after a plain vowel makes it long, so `tama=` gives *tamā*. As you type, the editor shows the
sentence's new words, and how many sentences would be flagged in all.

The text is tidied and checked like a row of the sheet, and a refusal says why and keeps your
typing. A correction is a decision, so it's saved at once, and one undo takes back all of it. The
sentence keeps its place in the lessons, its pile, or its row's turn, and may itself be flagged.
- An accepted sentence can't be given Samoan that's saved as respectful. A respectful one reserves
  its new Samoan instead of its old, and takes accepted sentences out as saving does.
- If the new text is exactly another sentence's, the two become one, with whichever decision there
  is, or else the earlier row. If both are decided, it's refused.
- Text that another sentence was corrected from is refused. A sentence can go back to its own.

Whenever Enter would make two sentences one, the editor says so, with the other sentence's tab and
the tab where the one will be. Afterwards the screen says that they became one, and `u` separates
them. To get both back after you've quit, with the course closed:
1. Keep a copy of decisions.json, and open it in a text editor.
2. Under `"corrections"`, delete the entry whose `"earlier"` is the sentence that you lost, from the
   `{` before `"earlier"` to its matching `}`. If you had corrected that sentence before, do the
   same for its earlier texts. Leave a comma between the entries that remain, and none after the
   last.
3. See that the sheet has a row for each of the two, with the text that you want, and open the
   course.

The sentence that you lost is waiting again, and the other has whichever decision the one had. If
that was meant for the lost one, remove it with `x`, and decide again.

The program never writes the sheet. A row with any earlier text of a corrected sentence is read as
the latest, and rows-to-fix.txt gives its line and what it should say. A corrected sentence that's
only waiting still goes when its rows do.

A decided sentence that no row gives any longer is marked "not in the sheet" on its tab, and the
screen counts them. It's never matched to a row by guesswork. If its row was fixed, make the same
correction, and the two become one.

A version of the program from before the editor drops the record of corrections when it saves, so
everyone who shares a folder should update.

## What's proved and what's tested
Proved:
- **Marks.** In ordinary text, two words that differ by a length mark or a glottal stop are never
  the same word. A word is a run of letters and glottal stops, whatever its capitals. Ordinary text
  has only ASCII, `ʻ`, and *ā ē ī ō ū* and their capitals as single characters. In ASCII, only an
  apostrophe or a backtick is a mark, so `tama:` and `tama^` are read as *tama*.
- **One new word.** The lessons are all the accepted sentences that aren't flagged, in their order.
  None has more than one word beyond the starting vocabulary and the earlier ones. This rule doesn't
  cover the unit on respectful speech.
- **Flags.** An accepted sentence is flagged exactly when it has two or more new words. Removing a
  sentence flags no earlier one, and accepting one flags none at all.
- **Decisions.** A sentence can be accepted exactly when it has at most one new word, and is neither
  reserved nor accepted already. Accepting, removing, rejecting or saving one sentence changes no
  other's decision or order, except that saving it as respectful takes out accepted ones with the
  same Samoan. A rejected or respectful sentence is never among the accepted ones, and nor is the
  Samoan of a respectful one.
- **Corrections.** A correction that passes a row's checks is refused in just the three cases under
  "Correcting a sentence", and then changes nothing. Otherwise the sentence keeps its decision. The
  accepted sentences keep their order, and stay accepted unless their Samoan is now respectful.
  Correcting the Samoan can flag some, which leaves them out of the lessons. Correcting only a
  translation changes no flag.
- **Becoming one.** The program foresees that two sentences will become one exactly when the
  correction goes through and another sentence has its text. Telling you, and naming the right tabs,
  is only tested.
- **Old text.** No decision brings back a corrected sentence's old text, except correcting it back
  or undoing. Its text is its Samoan and translation together, so a row with the same misspelling
  and another translation can still be offered, and needs its own correction.
- **The queue.** Every offer is a waiting sentence that isn't reserved, with exactly one unfamiliar
  word at the place where it would go. Every such sentence that fits at the end is offered, and so
  is every repair, ahead of the first flagged sentence that it helps. None is offered twice. Repairs
  come first. The rest go by score: two points for each word unlocked, and one for each revisited.
- **Other translations.** A sentence's other translations are all those that the sheet's rows, as
  last corrected, give for exactly its Samoan. A rejected or respectful row gives none, but editing
  it in the sheet makes it a new row, which does. None is listed twice, or is the sentence's own.
  Their order is only tested.
- **Saving.** A save writes nothing until it has checked that a file is missing or unchanged. That
  the file is decisions.json, and is compared with what this run last read or wrote, is only tested.
- **Leaving.** If the screen closes after any decision, even because the terminal failed, the program
  then saves a file, or finds one as this run last read or wrote it, or else prints. That the file
  is decisions.json, and that your decisions are what's in it or what's printed, is only tested.

The proofs are about the course that the program holds. Reading it from your files, showing it on
the screen and writing it into lessons.txt are only tested.

Only tested:
- Text with any other character, such as a curly apostrophe or a length mark that's typed after its
  vowel.
- Reading your two files, refusing damaged marks, and that the Samoan which the program holds is
  what you typed, with its spaces tidied.
- Finding the words that an offer unlocks and revisits, breaking ties, the words needed, and writing
  lessons.txt. Each is compared with a slow, plain model on random courses.
- A corrected sentence's turn among the rows, the rows to fix, which sentences are not in the sheet,
  and the lessons' Also lines. Each is compared with a slow, plain model, through restarts and
  changes to the sheet.
- Finding, counting and marking the new Alsos. They're compared with lessons.txt as it was before
  and after each start, on random courses.
- The screen, the editor and its preview, what each key does, and undo. That includes putting an
  accepted sentence at the place that the queue found for it, from any tab.
- Marking a decision as unsaved, keeping decisions and corrections from one run to the next, and
  saving through kills, power cuts and a full disk. So is putting back a missing decisions.json
  after a run in which you only looked.

Checked as it runs: that a decision is about one of the course's sentences and a place that exists,
that undo never accepts a reserved sentence, and that decisions.json lists no sentence twice, and
none that it also has as corrected.
