# One New Word Each

A full-screen terminal program that puts contributed Samoan sentences in teaching order. It offers
sentences with just one unfamiliar word, and a fluent speaker accepts each one, rejects it or saves
it for a unit on respectful speech.

    stet build
    cp -r sample tmp/course
    tmp/main tmp/course

The sample is only for trying the program. No fluent speaker has checked it.

## A course's folder
| File | Written by | Holds |
|-|-|-|
| sentences.csv | you | a spreadsheet saved as UTF-8 CSV, with columns headed `samoan` and `translation` |
| starting-words.txt | you | the words that learners begin with, separated by spaces or lines |
| lessons.txt | the program | lessons of eight sentences, and then the unit on respectful speech |
| words-needed.txt | the program | the words with fewer than three usable example sentences |
| decisions.json | the program | the speaker's decisions |

Your two files are read at each start, so you can keep adding to them. The others are rewritten
after each decision, so copy the lessons before you edit them.

*Tama* and *tamā* are different words, and so are *ava* and *ʻava*. Any kind of apostrophe is read
as a glottal stop, so put speech in double quotes. Spreadsheets tend to drop a plain `'` from the
start of a cell, so type `ʻ` there.

## Keys
| Key | Does |
|-|-|
| `a` `r` `s` | accept, reject, or save for respectful speech |
| `x` | remove a sentence from the lessons or a pile, so that it waits again |
| `1` to `6` | show the queue, lessons, waiting, respectful or rejected sentences, or words needed |
| `↑` `↓` `f` | choose a sentence, or go to the next flagged one |
| `u` `?` `q` | undo, help, quit |

Removing a sentence flags each later one that's left with two or more new words. A flagged sentence
stays out of lessons.txt until it's repaired, and the queue offers any repairs first. A sentence
with no new word can be accepted for practice from the waiting tab.

## What's proved and what's tested
Proved, given each sentence's words:
- No sentence chosen for the lessons has more than one word beyond the starting vocabulary and the
  earlier sentences.
- An accepted sentence is flagged exactly when it has two or more new words. Removing one keeps the
  others in order.
- A rejected or respectful sentence is never among the accepted ones, and is never offered.
- Every offer has exactly one unfamiliar word at the place where it would go.

Only tested: splitting text into words (including that length marks and glottal stops distinguish
them), that every sentence which fits is offered, the ranking, the words needed, the text of the
reports, the screen, undo, and saving through kills, power cuts and a full disk.
