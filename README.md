# One New Word Each

This program helps volunteers turn a collection of Samoan sentences into lessons. It puts the
sentences in an order in which each one brings a learner at most one new word.

You give it a spreadsheet of sentences with their translations, and a list of the words that
learners start with. It fills your terminal, and offers sentences that have just one unfamiliar
word. A fluent speaker presses one key to accept each offer, to reject it, or to save it for a unit
on respectful speech. The program writes the lessons as you go, along with a list of the words that
need more example sentences.

## Make your first lesson
Paste these commands into a terminal, in the folder that holds this page. They build the program,
make a folder for a course of four sentences, and open it. You need `stet` for the first command.

```sh
stet build
mkdir -p tmp/first-course
echo "ʻo le" > tmp/first-course/starting-words.txt
cat > tmp/first-course/sentences.csv <<END
samoan,translation
ʻO le tama lenei.,This is the boy.
ʻO le maota.,The residence.
ʻO le fale.,The boat.
ʻO le tama.,The boy.
END
tmp/main tmp/first-course
```

The best offer is in a box at the top of the screen. Press these five keys, without Enter:

1. Press `a` to accept "ʻO le tama." It's offered first because it opens the way to *lenei*.
2. Press `s` to save "ʻO le maota." for the unit on respectful speech.
3. Press `r` to reject "ʻO le fale.", whose translation is wrong.
4. Press `a` to accept "ʻO le tama lenei.", which now has just one new word.
5. Press `q` to quit.

The file tmp/first-course/lessons.txt now says:

```text
Lesson 1
========

ʻO le tama.
    The boy.
    New: tama

ʻO le tama lenei.
    This is the boy.
    New: lenei

Respectful speech
=================

ʻO le maota.
    The residence.
    New: maota
```

Each decision is saved as you make it, so you can quit at any time, and run the last command again
to carry on. To try a larger course, run `cp -r sample tmp/course` and then `tmp/main tmp/course`.
Both courses are only for trying the program, and no fluent speaker has checked them.

## Set up your own course
A course is a folder. You write two of its files, and the program writes the other four.

| File | Written by | Holds |
|-|-|-|
| sentences.csv | you | a spreadsheet saved as UTF-8 CSV, with columns headed `samoan` and `translation` |
| starting-words.txt | you | the words that learners begin with, separated by spaces or lines |
| lessons.txt | the program | lessons of eight sentences, and then the unit on respectful speech |
| words-needed.txt | the program | the words with fewer than three usable example sentences |
| rows-to-fix.txt | the program | the rows of the spreadsheet whose text has been corrected |
| decisions.json | the program | the speaker's decisions, including corrections |

This page calls sentences.csv the *sheet*. Your two files are read at each start, so you can keep
adding to them. The others are rewritten after each decision, so copy the lessons before you edit
them.

Take care with length marks and glottal stops. *Tama* and *tamā* are different words, and so are
*ava* and *ʻava*. Any kind of apostrophe is read as a glottal stop, so put speech in double quotes.
Spreadsheets tend to drop a plain `'` from the start of a cell, so type `ʻ` there.

## Review the sentences
The screen has six lists, called *tabs*, and you press a number to open one. The box above the list
is the *card*, which shows the selected sentence with its translation and its new words.

| Key | Tab | Lists |
|-|-|-|
| `1` | Queue | the sentences that are on offer, with the best first |
| `2` | Lessons | the sentences that you accepted, in teaching order |
| `3` | Waiting | all the sentences that you haven't decided about, whether or not they're on offer |
| `4` | Respectful | the sentences that you saved for the unit on respectful speech |
| `5` | Rejected | the sentences that you rejected |
| `6` | Words needed | the words for which volunteers should write more sentences |

The queue favors a sentence whose new word *unlocks* others, so that they can be taught next, and
one that *revisits* words which the lessons haven't used lately. A sentence with no new word isn't
offered, but you can accept it for practice from the Waiting tab.

| Key | What it does |
|-|-|
| `↑` `↓` | select a sentence |
| `a` | accept it into the lessons |
| `r` | reject it |
| `s` | save it for the unit on respectful speech |
| `x` | remove it from the Lessons, Respectful or Rejected tab, so that it waits again |
| `e` | edit its Samoan and translation |
| `f` | go to the next flagged sentence, as explained below |
| `u` | undo your last decision |
| `?` | show the help |
| `q` | quit. Ctrl-C does exactly the same, with the same exit code |

### Removing a sentence from the lessons
Later sentences may rely on a word that the removed one taught. Each one that's left with two or
more new words is *flagged*. It keeps its place on the Lessons tab, but stays out of lessons.txt
until it has at most one new word again.

A *repair* is a sentence that can go just ahead of a flagged one, and teach one of its new words
there. The queue offers any repairs first. Anything else that you accept goes at the end, so to move
a sentence later, remove it and accept it again.

### Respectful speech
Two sentences have the *same Samoan* if they have the same words in the same order, whatever their
capitals, punctuation or translations. While one is saved as respectful, the others are *reserved*:
they're never offered, and can't be accepted. Saving it takes any accepted ones out of the lessons,
so that they wait again, and one undo puts them back.

### Correcting a sentence
Press `e` to open the selected sentence in an editor. Arrows, Backspace and pasting work there, and
letters are never commands. Tab changes field, Enter confirms and Esc cancels. In the Samoan, `=`
typed straight after a plain vowel makes it long, so `tama=` gives *tamā*. As you type, the editor
shows the sentence's new words, and how many sentences would be flagged in all.

The text is tidied and checked like a row of the sheet. If it's refused, the editor says why and
keeps your typing. A correction is a decision, so it's saved at once, and one undo takes back all of
it. The sentence stays accepted, rejected, respectful or waiting, as it was. It keeps its place in
the lessons, though it may be flagged there, and its place in the sheet's order.

There are three cases in which a correction that passes those checks is still refused:
- An accepted sentence can't be given Samoan that's saved as respectful.
- A decided sentence can't be given exactly the text of another decided one.
- No sentence can be given text that another was corrected from, though it can go back to its own.

A respectful sentence that's corrected reserves its new Samoan instead of its old, and takes
accepted sentences out as saving does.

If the new text is exactly another sentence's, the two become one, with whichever decision there is,
and the place of the earlier row. The editor says so before you press Enter, with the other
sentence's tab and the tab where the one will be. Afterwards the screen says that they became one,
and `u` separates them.

### Keeping the sheet up to date
The program never writes the sheet. A row with any earlier text of a corrected sentence is read as
the latest, and rows-to-fix.txt gives its line and what it should say. A corrected sentence that's
only waiting still leaves the course when you delete its rows.

A decided sentence stays in the course even if no row gives it any longer. It's marked "not in the
sheet" on its tab, and the screen counts such sentences. It's never matched to a row by guesswork.
If its row was fixed, make the same correction in the program, and the two become one.

### Other translations
If the sheet gives a sentence's Samoan with other translations, its lesson lists each of them once,
in the sheet's order:

    ʻO le tama.
        The child.
        Also: The boy.
        Also: The son.
        New: tama

You needn't accept those rows. They take no place in a lesson, and change no flag, new word or
offer. If two are accepted, each lists the other's translation. On the Queue and Lessons tabs, the
card's Also line has the same translations, and is cut short if they don't fit. The unit on
respectful speech lists none.

Here the Samoan has to be exactly the same text, once its marks and spaces are tidied, so other
capitals or punctuation don't match. Translations are compared exactly too. A corrected row gives
its latest text, and a rejected row gives nothing, so reject a translation to keep it from learners.
Rows that you add or delete show at the next start.

A new row can thus reach learners before anyone has checked it, so the program tells you. A waiting
sentence is a *new Also* if starting writes its translation into lessons.txt, and the lessons.txt
that was there didn't show that translation under that Samoan. A missing or unreadable file shows
none. The screen counts the new Alsos, and the Waiting tab marks each one while it waits unchanged.
If the start fails before it can show them, it lists them with its error. You're told only in that
run: by the next start the line is in lessons.txt already, whether or not you checked it.

## Limits and recovery

### Damaged marks
The program refuses to start if a Samoan cell or the starting words have a damaged mark, and names
every such line. Mend those lines, and start it again. It notices four kinds of damage:
- A question mark is directly before a letter or a glottal stop, as in `va?a`.
- A glottal stop isn't directly before a vowel, as in `ʻ ava`.
- There's a `�` anywhere.
- The text seems to have been read in the wrong encoding, as when *lē* has become `lÄ“`. The signs
  are a capital `Ä`, `Å`, `Ê` or `Ì`, the pair `â€`, or a control character from U+0080 to U+009F,
  which the message shows by its code.

Other garbling isn't noticed, and nor is a mark that's simply missing. `tam?` at the end of a word,
`tama:` and `tama^` read as punctuation. Translations, and sentences that are already in
decisions.json, aren't checked.

### Sharing a folder
If decisions.json is changed while the course is open, as in a synced folder, the program writes
none of its four files, and nothing is merged. The screen says NOT SAVED at your next decision. If
you've made any decision in this run, even before the change, quitting says that the file was
changed, prints your decisions and exits with 1. If you only looked, it leaves quietly. A change
that arrives during a save, or after you quit, can't be noticed, so only one volunteer should work
on a course at a time.

A version of the program from before the editor drops the record of corrections when it saves, so
everyone who shares a folder should update.

### If decisions.json goes missing
A decisions.json that goes missing while the course is open is written again at the next decision.
Quitting writes it too, if this run ever read or wrote it. If that fails, the program prints your
decisions and exits with 1.

### Separating two sentences after you've quit
If a correction made two sentences one, and it's too late for `u`, follow these steps with the
course closed:
1. Keep a copy of decisions.json, and open it in a text editor.
2. Under `"corrections"`, delete the entry whose `"earlier"` is the sentence that you lost, from the
   `{` before `"earlier"` to its matching `}`. If you had corrected that sentence before, do the
   same for its earlier texts. Leave a comma between the entries that remain, and none after the
   last.
3. See that the sheet has a row for each of the two, with the text that you want, and open the
   course.

The sentence that you lost is waiting again, and the other has whichever decision the one had. If
that was meant for the lost one, remove it with `x`, and decide again.

## What's proved and what's tested
A proof shows that a statement always holds, while a test only tries some examples.

Proved:
- **Marks.** In ordinary text, two words that differ by a length mark or a glottal stop are never
  the same word. A word is a run of letters and glottal stops, whatever its capitals. Ordinary text
  has only ASCII, `ʻ`, and *ā ē ī ō ū* and their capitals as single characters. In ASCII, only an
  apostrophe or a backtick is a mark, so `tama:` and `tama^` are read as *tama*.
- **One new word.** The lessons are all the accepted sentences that aren't flagged, in their order.
  None has more than one word beyond the starting vocabulary and the earlier ones. This rule doesn't
  cover the unit on respectful speech.
- **Flags.** An accepted sentence is flagged exactly when it has two or more new words. Removing a
  sentence flags no earlier one, and accepting one flags none at all.
- **Decisions.** A sentence can be accepted exactly when it has at most one new word, and is neither
  reserved nor accepted already. Accepting, removing, rejecting or saving one sentence changes no
  other's decision or order, except that saving it as respectful takes out accepted ones with the
  same Samoan. A rejected or respectful sentence is never among the accepted ones, and nor is the
  Samoan of a respectful one.
- **Corrections.** A correction that passes a row's checks is refused in just the three cases under
  "Correcting a sentence", and then changes nothing. Otherwise the sentence keeps its decision. The
  accepted sentences keep their order, and stay accepted unless their Samoan is now respectful.
  Correcting the Samoan can flag some, which leaves them out of the lessons. Correcting only a
  translation changes no flag.
- **Becoming one.** The program foresees that two sentences will become one exactly when the
  correction goes through and another sentence has its text. Telling you, and naming the right tabs,
  is only tested.
- **Old text.** No decision brings back a corrected sentence's old text, except correcting it back
  or undoing. Its text is its Samoan and translation together, so a row with the same misspelling
  and another translation can still be offered, and needs its own correction.
- **The queue.** Every offer is a waiting sentence that isn't reserved, with exactly one unfamiliar
  word at the place where it would go. Every such sentence that fits at the end is offered, and so
  is every repair, ahead of the first flagged sentence that it helps. None is offered twice. Repairs
  come first. The rest go by score: two points for each word unlocked, and one for each revisited.
- **Other translations.** A sentence's other translations are all those that the sheet's rows, as
  last corrected, give for exactly its Samoan. A rejected or respectful row gives none, but editing
  it in the sheet makes it a new row, which does. None is listed twice, or is the sentence's own.
  Their order is only tested.
- **Saving.** A save writes nothing until it has checked that a file is missing or unchanged. That
  the file is decisions.json, and is compared with what this run last read or wrote, is only tested.
- **Leaving.** If the screen closes after any decision, even because the terminal failed, the program
  then saves a file, or finds one as this run last read or wrote it, or else prints. That the file
  is decisions.json, and that your decisions are what's in it or what's printed, is only tested.

The proofs are about the course that the program holds. Reading it from your files, showing it on
the screen and writing it into lessons.txt are only tested.

Only tested:
- Text with any other character, such as a curly apostrophe or a length mark that's typed after its
  vowel.
- Reading your two files, refusing damaged marks, and that the Samoan which the program holds is
  what you typed, with its spaces tidied.
- Finding the words that an offer unlocks and revisits, breaking ties, the words needed, and writing
  lessons.txt. Each is compared with a slow, plain model on random courses.
- A corrected sentence's place in the sheet's order, the rows to fix, which sentences are not in the
  sheet, and the lessons' Also lines. Each is compared with a slow, plain model, through restarts
  and changes to the sheet.
- Finding, counting and marking the new Alsos. They're compared with lessons.txt as it was before
  and after each start, on random courses.
- The screen, the editor and its preview, what each key does, and undo. That includes putting an
  accepted sentence at the place that the queue found for it, from any tab.
- That the help names exactly the reports that the program writes. It's compared with the files in
  the course's folder, after random decisions.
- Marking a decision as unsaved, keeping decisions and corrections from one run to the next, and
  saving through kills, power cuts and a full disk. So is putting back a missing decisions.json
  after a run in which you only looked.

Checked as it runs: that a decision is about one of the course's sentences and a place that exists,
that undo never accepts a reserved sentence, and that decisions.json lists no sentence twice, and
none that it also has as corrected.
