# Reviews

## 2027-01-08, at e820ba6
Two bugs, both seen in the built program. In each, a wrong playlist is exported as ready.

### What was tried
- About 130 texts on an 80 by 24 terminal: flight numbers, times, ranges, initials, abbreviations,
  repeated phrases, and pasted line breaks and control characters.
- Opening and saving twice, undoing an opening, editing values again, tiny screens, and 48,000 random
  keys. Nothing was lost, and nothing crashed.
- Saved files with a byte-order mark, CR LF, blank lines, other columns or no last newline, and ones
  that were cut short, replaced while in use, linked to, or shared by two copies. No row was lost.
- 400,000 random texts and libraries, through a caller that isn't committed. Recording the list was
  always enough.
- 100,000 clips that all begin with "Flight". Typing a sentence and exporting it takes 0.1 s. Pasting
  and exporting 1,000 sentences about flights takes 24 s, but no real announcement is that long.

### Bug 1: an ending is played in the middle of "J.A.M. Jansen"
**Input.** Add these rows to examples/clips.csv, type "Passenger J.A.M. Jansen, please proceed to
gate 5." and export it.

    passenger.wav,600,no,Passenger
    j.wav,318,no,J
    jansen.wav,600,no,Jansen
    m-end.wav,450,yes,M

**The right answer** plays m.wav, and lasts 4,322 ms, as it does for "J. A. M. Jansen", "J A M
Jansen" and "J.B.M. Jansen". SPEC.md allows an ending only at the end of a sentence, and NOTES.md
says that no sentence ends "after letters such as U.S." J.A.M. is such letters, and is neither a.m.
nor p.m.

**The program** exports it as ready, 4,454 ms, with m-end.wav just before jansen.wav. "J.P.M." does
the same. So do "Passenger A.M. Jansen" and "Passenger P.M. Jansen", though no hour comes before
them. With just the sample library and a clip of "Passenger J. A. M. Jansen", the text is held back,
and "passenger j" and "jansen" are listed to be recorded.

### Bug 2: after Tab completes an airline, its flight number is read as an amount
**Input.** Add `flight-ba.wav,900,no,Flight B A` to examples/clips.csv, which is how README.md says
to list "BA". Type "Flight B", press Tab, type "249 is now boarding." and export it.

**The right answer** says "flight b a two four nine is now boarding", as the same clips do for a
typed "Flight BA 249". NOTES.md has flight numbers read a character at a time, and the user only
accepted the phrase that was offered, and then typed the number.

**The program** makes the text "Flight B A 249 is now boarding." and exports it as ready, saying
"flight b a two hundred forty nine is now boarding". A typed "Flight B.A. 249" is read that way too,
with just the sample library. NOTES.md's rule for spotting a flight number leaves out both spellings,
and README.md warns of neither.

### For the owner to decide
These follow README.md or NOTES.md, but could hurt a user.
- **A silent comma can make another number.** "Please proceed to gate 20, 5 minutes." is ready, and
  says "gate twenty five minutes" with no pause. So it does with a line break for the comma. "What
  can be misread" doesn't list this.
- **The last flight's values carry over.** Fill Boarding with BA249, Paris and 5. Open Delay, and
  change its flight to KL12. Boarding then opens without asking, and is ready as "Flight KL12 to Paris
  is now boarding at gate 5." Staff have to remember Ctrl-X.
- **No key scrolls "To record".** At 80 by 24 it shows three lines, or two if the text has a blank.
  "Oslo. Bergen. Dublin. Madrid." has four phrases, and "madrid." is only reached by the mouse wheel,
  which README.md doesn't mention. There's a scroll bar, and the count and the export are complete.
- **One repeat can cost another phrase its ending.** "Oslo Torp. Oslo Torp to Oslo to Torp to" lists
  "oslo torp" as an ending. Add "Bergen. Bergen to", and it's listed as an ordinary phrase, though
  only "bergen" has to be. This belongs with the open question in NOTES.md.
- **A list of clips that's cut short in a row's words is accepted.** Cut examples/clips.csv after
  "This is the final". That text is then ready, and plays the clip of "This is the final call for".
- **Ctrl-S with no words leaves the last ready playlist in the file.** It says "There's nothing to
  export."
- **The misreadings that you've settled are still there.** "gate B 10 - B 12" is ready without its
  dash, "flight 123 and 456" ends in an amount, and "Pt. Arenas" asks for "pt" as an ending.

## 2027-01-08, at a4b1073
A second look at the same code, where the review above didn't go. Three more bugs, all seen in the
built program. The first two export a wrong playlist as ready. The two above are still there.

### What was tried
- Going on typing after Tab, with clips of abbreviations and letters. Other ways to write times,
  quotes, capitals and large numbers.
- Undo, arrows, paging and the mouse in the dialogs, 14 blanks, keys that a dialog should ignore,
  resizing, and hanging up.
- 15 odd lists of clips and 14 odd saved files, with CR alone, stray quotes, repeated or unnamed
  columns and the like. Each was read correctly or refused, and saving lost no row.
- An output that's a folder, a pipe, in a missing folder or the saved file by another path, and clips
  that come from a pipe. Each worked or said why not.
- 1,000 random runs with odd Unicode in the clips, the text and the values, and none crashed. About
  1,800 drawn pairs of "No." and "number", or of a filled blank and its typed value, all agreed.

### Bug 3: a range of times loses its dash when "p m" has a space in it
**Input.** With the sample library, export "Flight KL12 will depart at 2 p. m. - 3 p. m."

Or add `pm.wav,600,no,p m`, which is how README.md says to list "pm". Type "Flight KL12 is delayed
until 2 p", press Down and Tab to accept "p m", type "- 3 pm." and export it.

**The right answer** isn't ready, and lists the range, as it does for "2 p.m. - 3 p.m.". Rule 8 in
NOTES.md says that such a dash is never left out, "counting am or pm as part of its time". Neither it
nor README.md excepts these spellings, and the program's own completion writes the second.

**The program** exports both as ready, at 5,440 and 5,484 ms. Both end in "two p m three p m", with
nothing for the dash.

### Bug 4: Tab drops the dot of "Nos." and "Nr.", and the flight is then misread
**Input.** Add these rows to examples/clips.csv. Type "Flights N", press Tab, type "10 and 20 are now
boarding." and export it.

    nos.wav,900,no,Flights Nos.
    nr.wav,900,no,Flight Nr.
    n.wav,318,no,N
    r.wav,318,no,R
    are-now-boarding.wav,900,yes,are now boarding

**The right answer** reads the flights as "one zero and two zero", in 4,086 ms, as it does when the
clip's words are typed as they're listed. NOTES.md says that Nr. and Nos. lead up to a flight number.

**The program** makes the text "Flights Nos 10 and 20 are now boarding." and exports it as ready, in
3,276 ms, with "ten and twenty". Likewise "Flight N", Tab and "249 is now boarding." is ready as
"flight n r two four nine". That names an airline, NR, and doesn't play the clip that was accepted.

### Bug 5: Swiss and German quotes are listed to be recorded
**Input.** With the sample library, export these two.

    Flight KL12 to «Zürich» is now boarding.
    Flight KL12 to „Oslo“ is now boarding. This is the final call for Oslo.

**The right answer** is the same as with straight quotes, since NOTES.md says that quotes don't affect
matching. The first is ready, in 4,366 ms (rule 4), and the second lists just "oslo" (rule 15).

**The program** holds the first back, with two phrases to record, "«" and "»". For the second it lists
both "„ oslo" and "oslo", so the studio would be paid twice for the same word.

### More on bug 2
It needs no added clip. With the sample library, type "Flight K", Tab, "L", Tab and "12 is now
boarding.". That's ready as "flight k l twelve".

### For the owner to decide
- **A time zone of two words ends the sentence.** With an ending clip of "M" and a clip of "time",
  "will depart at 10 a.m. New York time." is ready, and plays that ending before "New York". "London
  time" is right. README.md warns of "2 p.m. Eastern", but NOTES.md's "a word before 'time'" reads as
  if this were safe.
- **A length of time is read as a clock.** "Flight KL12 is delayed by 1:00." is ready as "delayed by
  one o'clock", and 0:45 as "zero forty five". "will depart at 930" says "nine hundred thirty". "What
  can be misread" has none of these.
- **A flight number after "is" is an amount.** Given the clips, "Your flight number is 249." is ready
  as "two hundred forty nine".
- **"US" plays the clip of "us".** Given the clips, "Flight KL12 to the US" is ready with the pronoun.
  NOTES.md warns of this only for the letter A.
- **Ctrl-O can open wording that's been withdrawn.** Change Baggage in the saved file while the program
  runs. It still opens and exports the old text, until the next save or restart, as NOTES.md says.
- **Enter joins what's on either side of it.** Typing "Gate 2", Enter and "5 minutes" gives "Gate 25
  minutes". NOTES.md says that Enter does nothing, and the joined text can be seen.
- **Two spellings are held back, though NOTES.md suggests otherwise.** "İZMİR" doesn't match a clip of
  "İzmir", and a text with both lists both. "1,000,000" is one word to record, while "1000000" is read
  a digit at a time.
