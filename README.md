# announce

This is a full-screen editor for gate staff, whose loudspeaker system assembles announcements from
recorded clips. As you type an announcement, it divides the text among the fewest clips, underlines
whatever can't be said, and offers phrases that have been recorded. It then exports a playlist with
its duration, or else the phrases that have to be recorded. It plays no sound itself.

## A first announcement
Build the program, and start it with the sample list of clips and a file to export to:

    stet build
    tmp/main examples/clips.csv out.json

Type `Please proceed to gate 5.` The screen shows the two clips that say it. It's shortened here.

    ╭ Announcement ────────────────────────────────────────────────────────────────╮
    │ Please proceed to gate 5.                                                    │
    ╰──────────────────────────────────────────────────────────────────────────────╯
    ╭ Playlist ────────────────────────────────────╮╭ Phrases ─────────────────────╮
    │   1.5 s please proceed to gate please-proc…  ││ A                          ┃ │
    │   0.6 s five.                  five-end.wav  ││ Amsterdam                    │
    ╰──────────────────────────────────────────────╯╰──────────────────────────────╯
    Ready: 2 clips, 2.2 s

Press Ctrl-S, and the screen says "Exported the playlist." Press Ctrl-Q to quit. Apart from its
layout, out.json now has this:

    {"status": "ready", "announcement": "Please proceed to gate 5.", "duration_ms": 2168,
     "playlist": [
      {"file": "please-proceed-to-gate.wav", "length_ms": 1536, "ends_sentence": false,
       "words": ["please", "proceed", "to", "gate"]},
      {"file": "five-end.wav", "length_ms": 632, "ends_sentence": true, "words": ["five"]}]}

If you type 60 in place of 5, it's underlined, since no clip says "sixty". The screen says "Not
ready: 1 phrase to record", and Ctrl-S exports that phrase instead of a playlist.

To start with some text already typed, add `--text "Gate 5"`.

## The keys
| Key | What it does |
|-|-|
| Tab | Inserts the selected phrase if its clip can say it there, or looks for phrases if none is showing |
| Up, Down | Selects a phrase, or moves through the text if none is showing |
| Esc | Closes the phrases |
| Page Up, Page Down | Scrolls the playlist |
| Ctrl-S | Exports to the second file, replacing what it held |
| Ctrl-G | Edits the values of this announcement's blanks |
| Ctrl-X | Empties all the values, for the next flight |
| Ctrl-O | Opens a saved announcement |
| Ctrl-N | Saves this one under a name |
| Ctrl-Q | Quits. If the announcement hasn't been exported as it's now filled, press it twice |

The usual line-editing keys work too, and Ctrl-_ undoes. The mouse wheel scrolls "To record".

## The clips
The first file lists the clips as CSV. `ends_sentence` is yes for an *ending*, which is a clip that
was recorded to close a sentence, and is only played there.

    file,length_ms,ends_sentence,words
    gate.wav,492,no,gate
    five-end.wav,632,yes,five

A clip's words are read alone, with no number beside them. So **list "BA", "pm" and "Flight No." as
"B A", "p m" and "Flight number".**

## Blanks and saved announcements
Announcements can be saved, with blanks for a flight's details.

A blank is a name in braces, such as {gate}: a letter from A to Z, then any more letters, digits or
underscores, in either case. The text is read with each value in its blank's place. `--saved` names
a CSV file of announcements, which needn't exist yet. This is examples/saved.csv:

    name,text
    Boarding,Flight {flight} to {city} is now boarding at gate {gate}.
    Final call,This is the final call for flight {flight}. Please proceed to gate {Gate}.
    Delay,Flight {flight} is delayed until {time}.
    Baggage,Do not leave baggage unattended. It may be removed.

Try it with `tmp/main examples/clips.csv out.json --saved examples/saved.csv`.

1. Press Ctrl-O, which shows whether each is ready, and Enter to open Boarding.
2. It asks for its values. Type BA249, Tab, Paris, Tab, 5 and Enter. Ctrl-S exports it.
3. Press Ctrl-O, type "call" to narrow the list, and press Enter. It's ready with the same values.

Values are shared by all announcements until you quit, and are never saved. So **a new flight keeps
the old city and gate until you press Ctrl-X** or change them. A value with no word, such as "-", is
empty.

If Ctrl-N is given a name that's in use, it warns, and a second Enter replaces that row. It reads
the file afresh, so rows that others have added are kept. Esc closes the values, the list or the
name, and changes nothing.

Copies of this program take turns to save. Another program's edit can still be lost, if it comes in
the instant before the new file takes the old one's place.

The program won't start if the saved file has a bad row, an empty name or a repeated one, ignoring
case and surrounding spaces. Nor will it if that file is the list of clips or the output.

## The export
Only a ready export has a playlist. Otherwise the file lists the phrases to record, or the blanks
that need values. Its "announcement" is the text with its blanks filled. With the sample library,
"Gate 60" and an unfilled "Gate {gate}" export these, apart from the layout:

    {"status": "needs_recording", "announcement": "Gate 60", "missing": [
      {"words": "sixty", "ends_sentence": true}]}

    {"status": "needs_values", "announcement": "Gate {gate}", "blanks": ["gate"]}

The same words are only listed once to be recorded, where they first come, so "60" and "sixty" are
one phrase. An ending can't be played in the middle of a sentence. So if the first is an ending, and
recording it would leave a later one unsaid, it's listed as an ordinary phrase, which says both.

## How text is spoken
Flight numbers, times and other numbers are put into words before the clips are matched.

| Typed | Spoken |
|-|-|
| BA249, BA 249 | b a two four nine |
| flight 40, flight U2 83 | flight four zero, flight u two eight three |
| flight K L 12, flight B.A. 249 | flight k l one two, flight b a two four nine |
| 14:05, 14:00, 9:00, 0:00 | fourteen oh five, fourteen hundred, nine o'clock, midnight |
| 2:30pm, 2 p.m., 2:00 p m | two thirty p m, two p m, two p m |
| flight 40, 15 minutes late | flight four zero fifteen minutes late |
| 45, 1,200, 007 | forty five, one thousand two hundred, zero zero seven |
| B12, 14C | b twelve, fourteen c |
| flight No. BA123, gate No. B12 | flight number b a one two three, gate number b twelve |

## Limits
The program reads a text by fixed rules, which NOTES.md gives in full. A doubtful dot, "no" or
number holds nothing back, so **an announcement can be ready and not say what you meant.** Check the
playlist before you export it.

### Dots
A single letter with one dot is usually an initial, as in "John F. Kennedy", and ends no sentence.
**To end a sentence after a letter, type two dots or "!".** One dot is enough at the end of the
text, and after a place, as in "gate F. Thank you".

| Typed | How it's read | Type instead |
|-|-|-|
| Go to F. Thank you | As one sentence | Go to F.. Thank you |
| gates A and B. Thank you | As one sentence | gates A and B.. Thank you |
| Passenger Terminal F. Thank you | As one sentence, like "Mr Hall J. Lee" | Passenger Terminal F.. Thank you |
| Ann Hall J. Lee | A sentence ends at J., like "hall J." | Ann Hall J Lee |
| gate 5 A.M. Jansen | As a time, so a sentence ends at A.M. | gate 5, A.M. Jansen |
| 2 p.m. Eastern | A sentence ends at p.m. | 2 pm Eastern |
| 10 a.m. New York time | A sentence ends at a.m. | 10 am New York time |
| 2 P.M. THANK YOU | As one sentence | 2 PM. THANK YOU |
| 2 p. m. Thank you | As one sentence | 2 pm. Thank you |
| 2P. M. London time | A sentence ends at P., like "seat 2A. M. Lee" | 2 PM London time |
| 2P. M, 15 minutes | A sentence ends at P., like "seat 2A. M 12" | 2 PM, 15 minutes |
| wait... for us | A sentence ends at "wait" | wait, for us |

### Dashes
A dash may mean "to" or only a pause, so **type "to" or a comma instead.** If it has a word with a
digit on each side, the whole range is held back as one word to record, unless a clip has that same
range. Any other dash is silent.

| Typed | How it's read | Type instead |
|-|-|-|
| 10 - 15 | Held back as the range 10-15 | 10 to 15 |
| B10-B12 | Held back as the range b10-b12 | B10 to B12 |
| 2 pm - 3 p m | Held back as the range 2pm-3pm | 2 pm to 3 pm |
| Seat 2A. M - 3 | Held back as the range 2am-3, like "9A. M. - 11 AM" | Seat 2A. Gate M - 3 |
| ten - fifteen | With a silent dash | ten to fifteen |
| B 10 - B 12 | With a silent dash | B 10 to B 12 |
| nine a.m. - 11 a.m. | With a silent dash | 9 a.m. to 11 a.m. |
| 9 o'clock a.m. - 11 a.m. | With a silent dash | 9 a.m. to 11 a.m. |

### Numbers and letters
Single letters, as in "K L 12" or "B.A. 249", are an airline only where a flight number is expected,
as after "flight" or "flight No." or in a list of flights.

| Typed | How it's read | Type instead |
|-|-|-|
| flight no 15 kg bags | flight number one five kg bags | flight, no 15 kg bags |
| this flight, 15 seats | this flight one five seats | this flight, fifteen seats |
| flight 123 and 456 | 456 is four hundred fifty six | flights 123 and 456 |
| EZY 456 | ezy four hundred fifty six | EZY456 |
| K L 12 | k l twelve | flight K L 12 |
| flight number #K. L. 12 | A sentence ends at K., and 12 is an amount | flight number K. L. 12 |
| flights 12 A M X 403 | With the time 12 am, and 403 as an amount | flights 12, A M X 403 |
| gates 101,102 | As one number | gates 101, 102 |
| gate 20, 5 minutes | gate twenty five minutes, with no pause | gate 20 in 5 minutes |
| delayed by 1:00 | delayed by one o'clock | delayed by 1 hour |
| at 930 | at nine hundred thirty | at 9:30 |
| flight number is 249 | 249 is two hundred forty nine | flight number is 2 4 9 |
| the US | As the word "us" | the U S |

## What's proved
The proofs start from the words and sentence ends that the program finds in a text or a clip.
**Finding those is only tested.** So a playlist can be ready and still misread a number, or play an
ending at a dot that wasn't a full stop. "Limits" and NOTES.md have the known cases.
The proofs don't rule out a crash, either.

Blanks:
- The blanks are exactly the names in braces. Filling them puts each value in its blank's place, and
  changes nothing else.
- An announcement needs values exactly when a blank is empty, so it's never ready with one. It names
  all the empty blanks, and no others. Which values count as empty is only tested.
- Filling the blanks gives the same result as typing the values in their place, unless that types a
  new blank.

The playlist, once no blank is empty:
- A ready playlist says exactly the announcement's words, in order, from the library's clips. So an
  announcement with a missing word is never ready.
- If the clips can say the announcement, it's ready, and uses the fewest clips possible.
- An ending clip is only played where a sentence ends. No clip breaks a sentence in two, or runs two
  together.
- The duration is the sum of the clips' lengths.

The phrases to record, when the clips can't say it all:
- As few words as possible are left missing, and there's always a phrase to record.
- Each phrase is a stretch of missing words, up to the next clip or sentence end. Every such stretch
  has its words listed, and the same words are never listed twice.
- Of phrases with the same words, the first that's found is kept. That they're found in the
  announcement's order is only tested.
- A phrase is listed as an ending just when it ends its sentence. But if the program judges that
  recording that list wouldn't be enough, a phrase stays an ending only if its repeats all end
  sentences too. That recording the list is enough is only tested.

The editor and the files:
- The editor's playlist is always the one for its current text and values.
- A word or a number is marked for underlining exactly when any of its spoken words is missing.
  Drawing the underline in the right place is only tested.
- No two clips have the same file name, and a clip keeps the file, words, length and ending that
  it's made with. That each row of the CSV file becomes the right clip is only tested.
- An export writes exactly the result for its text and values. If there are words, it either writes
  that or fails.
- The program writes only to export or to save an announcement, and to one file for each. That
  Ctrl-S and Ctrl-N pick the right file and the current text is only tested.

## What's checked as it runs
Each time that Tab accepts a phrase, its clip has to be able to say it where it lands, or nothing is
inserted. On every save, the new file has to read back as the old list with just that one
announcement added or replaced, or nothing is written.

## What's only tested
A *drawn* input is one that the tests make up at random.

| Subject | How it's tested |
|-|-|
| Putting the text into words | Drawn announcements of flights, times and gates are compared with a listener's words, with their letters spaced, dotted and capitalized in many ways. So are every time of day and every gate number. |
| Sentence ends, ranges and punctuation | Drawn names, abbreviations, ranges, decimals and uses of "No." are tried, along with unseen characters and every quotation mark. |
| The phrases to record | Drawn texts and clips show that they come in order, that recording them is enough, and that the panel, the count and the export agree. |
| Which division wins a tie | The result is compared with an exhaustive search. |
| Completion | Drawn phrases are begun to any point, with drawn text around the cursor. That covers which are offered, and that Tab keeps an abbreviation's dot, leaves blanks whole and refuses no more than it has to. |
| Blanks | Examples cover which values are empty, the order of the blanks, and how the text around an empty one is read. |
| The screen and the keys | The underlines of drawn texts and values are read back from the screen. The panels and keys have examples, and drawn keys are pressed on screens of drawn sizes. |
| The CSV and JSON files | They have examples, and drawn rows of clips are played back from the export. |
| Saving | Drawn saves are compared with a plain list. Three saves are made at once, and the disk or the power fails at each step of one. |

test/large.py runs 100,000 clips, 100,000 saved announcements and a 7,000-word announcement with
blanks through the built program, and then adds 2,000 unrecorded names, each twice.

To check it all, run `stet prove --thorough` and `stet test --thorough --scripts`.

## The code
| File in src/ | What it has |
|-|-|
| tokens.stet | The typed text, split into words, numbers and symbols |
| sentences.stet, initials.stet | Where sentences end. The top of sentences.stet gives the order in which a dot is judged |
| flights.stet, times.stet, ranges.stet, numero.stet, codes.stet | What counts as a flight number, a time, a range, a "No." or a gate |
| expansion.stet, spoken.stet | From those tokens to spoken words |
| blanks.stet | The blanks, their values and the filled text |
| saved.stet | The saved announcements and their CSV file |
| library.stet | The clips and their CSV file |
| division.stet | The search for the fewest clips, and its proof |
| planning.stet, gaps.stet | The playlist, the missing phrases or the empty blanks |
| completion.stet | The phrases to offer |
| app.stet, view.stet, dialogs.stet, main.stet | The editor's state, its screen, and its files |
