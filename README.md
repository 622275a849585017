# announce

A full-screen editor for airport announcements that are spoken from recorded clips. As you type, it
divides the text among the fewest clips, underlines whatever can't be said, and offers phrases that
exist. It exports a playlist with its duration, or else the phrases that have to be recorded.
Announcements can be saved, with blanks for a flight's details.

    stet build
    tmp/main examples/clips.csv out.json
    tmp/main examples/clips.csv out.json --text "Flight KL12 is now boarding at gate 5."

| Key | What it does |
|-|-|
| Tab | Inserts the selected phrase if its clip can say it there, or looks for phrases if none is showing |
| Up, Down | Selects a phrase, or moves through the text if none is showing |
| Esc | Closes the phrases |
| Page Up, Page Down | Scrolls the playlist |
| Ctrl-S | Exports to the second file, replacing what it held |
| Ctrl-G | Edits the values of this announcement's blanks |
| Ctrl-X | Empties all the values, for the next flight |
| Ctrl-O | Opens a saved announcement |
| Ctrl-N | Saves this one under a name |
| Ctrl-Q | Quits. If the announcement hasn't been exported as it's now filled, press it twice |

The usual line-editing keys work too, and Ctrl-_ undoes. The mouse wheel scrolls "To record".

## The clips
The first file is CSV. `ends_sentence` is yes for a clip that was recorded as a sentence ending.

    file,length_ms,ends_sentence,words
    gate.wav,400,no,gate
    five-end.wav,650,yes,five

A clip's words are read alone, with no number beside them. So **list "BA", "pm" and "Flight No." as
"B A", "p m" and "Flight number".**

## Blanks and saved announcements
A blank is a name in braces, such as {gate}: a letter from A to Z, then any more letters, digits or
underscores, in either case. The text is read with each value in its blank's place. `--saved` names
a CSV file of announcements, which needn't exist yet. This is examples/saved.csv:

    name,text
    Boarding,Flight {flight} to {city} is now boarding at gate {gate}.
    Final call,This is the final call for flight {flight}. Please proceed to gate {Gate}.
    Delay,Flight {flight} is delayed until {time}.
    Baggage,Do not leave baggage unattended. It may be removed.

Try it with `tmp/main examples/clips.csv out.json --saved examples/saved.csv`.

1. Press Ctrl-O, which shows whether each is ready, and Enter to open Boarding.
2. It asks for its values. Type BA249, Tab, Paris, Tab, 5 and Enter. Ctrl-S exports it.
3. Press Ctrl-O, type "call" to narrow the list, and press Enter. It's ready with the same values.

Values are shared by all announcements until you quit, and are never saved. So **a new flight keeps
the old city and gate until you press Ctrl-X** or change them. A value with no word, such as "-", is
empty.

If Ctrl-N is given a name that's in use, it warns, and a second Enter replaces that row. It reads the
file afresh, so rows that others have added are kept. Esc closes the values, the list or the name,
and changes nothing.

The program won't start if the saved file has a bad row, an empty name or a repeated one, ignoring
case and surrounding spaces. Nor will it if that file is the list of clips or the output.

## The export
With the two clips above, "Gate 5", "Gate 6" and an unfilled "Gate {gate}" export these, apart from
the layout. Only a ready export has a playlist. "announcement" is the filled text.

    {"status": "ready", "announcement": "Gate 5", "duration_ms": 1050, "playlist": [
      {"file": "gate.wav", "length_ms": 400, "ends_sentence": false, "words": ["gate"]},
      {"file": "five-end.wav", "length_ms": 650, "ends_sentence": true, "words": ["five"]}]}

    {"status": "needs_recording", "announcement": "Gate 6", "missing": [
      {"words": "six", "ends_sentence": true}]}

    {"status": "needs_values", "announcement": "Gate {gate}", "blanks": ["gate"]}

The same words are only listed once to be recorded, where they first come, so "60" and "sixty" are
one phrase. An ending can't be played in the middle of a sentence. So if the first is an ending, and
recording it would leave a later one unsaid, it's listed as an ordinary phrase, which says both.

## How text is spoken
| Typed | Spoken |
|-|-|
| BA249, BA 249 | b a two four nine |
| flight 40, flight U2 83 | flight four zero, flight u two eight three |
| flight K L 12, flight B.A. 249 | flight k l one two, flight b a two four nine |
| 14:05, 14:00, 9:00, 0:00 | fourteen oh five, fourteen hundred, nine o'clock, midnight |
| 2:30pm, 2 p.m., 2:00 p m | two thirty p m, two p m, two p m |
| flight 40, 15 minutes late | flight four zero fifteen minutes late |
| 45, 1,200, 007 | forty five, one thousand two hundred, zero zero seven |
| B12, 14C | b twelve, fourteen c |
| flight No. BA123, gate No. B12 | flight number b a one two three, gate number b twelve |

Two or three single letters, as in "K L 12" or "B.A. 249", are an airline **only where a flight number
is expected,** as after "flight" or "flight No." or in a list of flights. Elsewhere, the number after
them is an amount.

A range such as 10 - 15, B10-B12 or 2 pm - 3 p m isn't put into words, since its dash may mean "to"
or only a pause. **Type "to" or a comma instead.** If a dash has a word with a digit on each side of
it, counting a time's am or pm as part of the time, then both sides and the dash are one word.
That's underlined and listed to be recorded, unless a clip has the same range. The kind of dash and
the spaces around it make no difference. Any other dash between words is silent, even in "ten -
fifteen" or "B 10 - B 12".

"9A. M. - 11 AM" is a range too, with or without the M's dot. So **"Seat 2A. M - 3" is held back** as
the range 2am-3, even if you meant a seat and then a gate. Type "Seat 2A. Gate M - 3" instead.

A letter that's a word by itself, in either case, is an initial if it has a single dot, and that dot
ends no sentence. So "John F. Kennedy" is the same as "John F Kennedy", in a clip's words too. **To
end a sentence after a letter, type two dots or "!",** as in "gates A and B.. Thank you". One dot is
enough in two places:
- At the end of the text.
- After gate, seat, row, zone, group, terminal, pier, concourse, hall or their plurals, as in "gate
  F. Thank you". Only spaces or "number" may come between, or "No." after a gate or a seat.

## What can be misread
A doubtful dot, "no" or number holds nothing back, so these can be ready and not be what you meant.

| Typed | How it's read | Type instead |
|-|-|-|
| Go to F. Thank you | As one sentence | Go to F.. Thank you |
| Passenger Terminal F. Thank you | As one sentence, like "Mr Hall J. Lee" | Passenger Terminal F.. Thank you |
| Ann Hall J. Lee | A sentence ends at J., like "hall J." | Ann Hall J Lee |
| gate 5 A.M. Jansen | As a time, so a sentence ends at A.M. | gate 5, A.M. Jansen |
| 2 p.m. Eastern | A sentence ends at p.m. | 2 pm Eastern |
| 10 a.m. New York time | A sentence ends at a.m. | 10 am New York time |
| 2 P.M. THANK YOU | As one sentence | 2 PM. THANK YOU |
| 2 p. m. Thank you | As one sentence | 2 pm. Thank you |
| 2P. M. London time | A sentence ends at P., like "seat 2A. M. Lee" | 2 PM London time |
| 2P. M, 15 minutes | A sentence ends at P., like "seat 2A. M 12" | 2 PM, 15 minutes |
| wait... for us | A sentence ends at "wait" | wait, for us |
| flight no 15 kg bags | flight number one five kg bags | flight, no 15 kg bags |
| this flight, 15 seats | this flight one five seats | this flight, fifteen seats |
| flight 123 and 456 | 456 is four hundred fifty six | flights 123 and 456 |
| EZY 456 | ezy four hundred fifty six | EZY456 |
| K L 12 | k l twelve | flight K L 12 |
| flights 12 A M X 403 | With the time 12 am, and 403 as an amount | flights 12, A M X 403 |
| gates 101,102 | As one number | gates 101, 102 |
| gate 20, 5 minutes | gate twenty five minutes, with no pause | gate 20 in 5 minutes |
| delayed by 1:00 | delayed by one o'clock | delayed by 1 hour |
| at 930 | at nine hundred thirty | at 9:30 |
| flight number is 249 | 249 is two hundred forty nine | flight number is 2 4 9 |
| the US | As the word "us" | the U S |

NOTES.md has the finer points.

## What's proved
The proofs start from the words and sentence ends that the program finds in a text or a clip.
**Finding those is only tested.** So a playlist can be ready and still misread a number, or play an
ending at a dot that wasn't a full stop. "What can be misread" and NOTES.md have the known cases.
The proofs don't rule out a crash, either.

Blanks:
- The blanks are exactly the names in braces. Filling them puts each value in its blank's place, and
  changes nothing else.
- An announcement needs values exactly when a blank is empty, so it's never ready with one. It names
  all the empty blanks, and no others. Which values count as empty is only tested.
- Filling the blanks gives the same result as typing the values in their place, unless that types a
  new blank.

The playlist, once no blank is empty:
- A ready playlist says exactly the announcement's words, in order, from the library's clips. So an
  announcement with a missing word is never ready.
- If the clips can say the announcement, it's ready, and uses the fewest clips possible.
- An ending clip is only played where a sentence ends. No clip breaks a sentence in two, or runs two
  together.
- The duration is the sum of the clips' lengths.

The phrases to record, when the clips can't say it all:
- As few words as possible are left missing, and there's always a phrase to record.
- Each phrase is a stretch of missing words, up to the next clip or sentence end. Every such stretch
  has its words listed, and the same words are never listed twice.
- Of phrases with the same words, the first that's found is kept. That they're found in the
  announcement's order is only tested.
- A phrase is listed as an ending just when it ends its sentence. But if the program judges that
  recording that list wouldn't be enough, a phrase stays an ending only if its repeats all end
  sentences too. That recording the list is enough is only tested.

The editor and the files:
- The editor's playlist is always the one for its current text and values.
- A word or a number is marked for underlining exactly when any of its spoken words is missing.
  Drawing the underline in the right place is only tested.
- No two clips have the same file name, and a clip keeps the file, words, length and ending that it's
  made with. That each row of the CSV file becomes the right clip is only tested.
- An export writes exactly the result for its text and values. If there are words, it either writes
  that or fails.
- The program writes only to export or to save an announcement, and to one file for each. That Ctrl-S
  and Ctrl-N pick the right file and the current text is only tested.

## What isn't proved
One rule is checked each time that Tab accepts a phrase: its clip has to be able to say it where it
lands, or nothing is inserted. Another is checked on every save: the new file has to read back as the
old list with just that one announcement added or replaced, or nothing is written. The rest is only
tested.

| Where the proofs stop | What tests it |
|-|-|
| Expanding the text, and finding its ranges and sentence ends | Drawn announcements of flights, times and gates, also in capitals, against a listener's words. Every time of day, every gate number, and drawn ranges, delays, decimals, abbreviations, unseen characters and uses of "No." |
| That no ending is played or asked for at an initial, and that its dot changes nothing | Drawn names, with and without their dots, in the text and in clips |
| That spacing out an airline, am or pm changes no number and drops no dash | Drawn flights, lists, times and ranges, with and without dots |
| That a range of times keeps its dash | Drawn spaces, dots and capitals in its am or pm, before each kind of side |
| That no sentence ends inside "2P. M." before a number | Drawn times and numbers, with several pauses and stops between them |
| That no ending is played at initials such as A.M. | Drawn initials against the same with spaces, and each kind of number before them |
| That the style of quotation marks changes nothing | Every mark in a text, a clip and a value, and around drawn words |
| That Tab keeps the dot of an abbreviation | Each abbreviation that NOTES.md lists |
| Where a token is in the text, and drawing its underline | Drawn texts and clips, read back from the screen a character at a time |
| That the phrases to record come in order, and that recording them is enough | Drawn texts, repeats, punctuation and clips, and every two of a list of awkward words |
| That the "To record" panel, the count and the export agree | They show one list. Examples and drawn repeats are read back from the screen and the file |
| Which division wins a tie | An exhaustive search, which also checks the counts of clips and missing words |
| Which phrases are offered, and that Tab refuses no more than it has to | Drawn phrases, begun to any point, with drawn text on both sides of the cursor |
| Reading the CSV file's cells, and writing the JSON | Examples, and drawn rows that are played back from the JSON |
| Which values are empty, the order of the blanks, and how the text around an empty one is read | Examples |
| Underlining a blank, and that Tab leaves blanks whole | Drawn texts and values |
| That what's saved comes back, and that no other row is lost | Drawn saves against a plain list, three saves at once, and a failure or a power cut at each step of one |
| The other panels and the keys, including that Ctrl-S exports the current text | Examples, and drawn keys on screens of drawn sizes |

Copies of this program take turns to save. Another program's edit can still be lost, if it comes in
the instant before the new file takes the old one's place.

test/large.py runs 100,000 clips, 100,000 saved announcements and a 7,000-word announcement with
blanks through the built program, and then adds 2,000 unrecorded names, each twice.

## The code
| File in src/ | What it has |
|-|-|
| tokens.stet, ranges.stet, airlines.stet, spoken.stet, expansion.stet | From typed text to spoken words |
| blanks.stet | The blanks, their values and the filled text |
| saved.stet | The saved announcements and their CSV file |
| library.stet | The clips and their CSV file |
| division.stet | The search for the fewest clips, and its proof |
| planning.stet, gaps.stet | The playlist, the missing phrases or the empty blanks |
| completion.stet | The phrases to offer |
| app.stet, view.stet, dialogs.stet, main.stet | The editor's state, its screen, and its files |
