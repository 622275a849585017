# Reviews

## 2027-01-08, at e820ba6
Two bugs, both seen in the built program. In each, a wrong playlist is exported as ready.

### What was tried
- About 130 texts on an 80 by 24 terminal: flight numbers, times, ranges, initials, abbreviations,
  repeated phrases, and pasted line breaks and control characters.
- Opening and saving twice, undoing an opening, editing values again, tiny screens, and 48,000 random
  keys. Nothing was lost, and nothing crashed.
- Saved files with a byte-order mark, CR LF, blank lines, other columns or no last newline, and ones
  that were cut short, replaced while in use, linked to, or shared by two copies. No row was lost.
- 400,000 random texts and libraries, through a caller that isn't committed. Recording the list was
  always enough.
- 100,000 clips that all begin with "Flight". Typing a sentence and exporting it takes 0.1 s. Pasting
  and exporting 1,000 sentences about flights takes 24 s, but no real announcement is that long.

### Bug 1: an ending is played in the middle of "J.A.M. Jansen"
**Input.** Add these rows to examples/clips.csv, type "Passenger J.A.M. Jansen, please proceed to
gate 5." and export it.

    passenger.wav,600,no,Passenger
    j.wav,318,no,J
    jansen.wav,600,no,Jansen
    m-end.wav,450,yes,M

**The right answer** plays m.wav, and lasts 4,322 ms, as it does for "J. A. M. Jansen", "J A M
Jansen" and "J.B.M. Jansen". SPEC.md allows an ending only at the end of a sentence, and NOTES.md
says that no sentence ends "after letters such as U.S." J.A.M. is such letters, and is neither a.m.
nor p.m.

**The program** exports it as ready, 4,454 ms, with m-end.wav just before jansen.wav. "J.P.M." does
the same. So do "Passenger A.M. Jansen" and "Passenger P.M. Jansen", though no hour comes before
them. With just the sample library and a clip of "Passenger J. A. M. Jansen", the text is held back,
and "passenger j" and "jansen" are listed to be recorded.

### Bug 2: after Tab completes an airline, its flight number is read as an amount
**Input.** Add `flight-ba.wav,900,no,Flight B A` to examples/clips.csv, which is how README.md says
to list "BA". Type "Flight B", press Tab, type "249 is now boarding." and export it.

**The right answer** says "flight b a two four nine is now boarding", as the same clips do for a
typed "Flight BA 249". NOTES.md has flight numbers read a character at a time, and the user only
accepted the phrase that was offered, and then typed the number.

**The program** makes the text "Flight B A 249 is now boarding." and exports it as ready, saying
"flight b a two hundred forty nine is now boarding". A typed "Flight B.A. 249" is read that way too,
with just the sample library. NOTES.md's rule for spotting a flight number leaves out both spellings,
and README.md warns of neither.

### For the owner to decide
These follow README.md or NOTES.md, but could hurt a user.
- **A silent comma can make another number.** "Please proceed to gate 20, 5 minutes." is ready, and
  says "gate twenty five minutes" with no pause. So it does with a line break for the comma. "What
  can be misread" doesn't list this.
- **The last flight's values carry over.** Fill Boarding with BA249, Paris and 5. Open Delay, and
  change its flight to KL12. Boarding then opens without asking, and is ready as "Flight KL12 to Paris
  is now boarding at gate 5." Staff have to remember Ctrl-X.
- **No key scrolls "To record".** At 80 by 24 it shows three lines, or two if the text has a blank.
  "Oslo. Bergen. Dublin. Madrid." has four phrases, and "madrid." is only reached by the mouse wheel,
  which README.md doesn't mention. There's a scroll bar, and the count and the export are complete.
- **One repeat can cost another phrase its ending.** "Oslo Torp. Oslo Torp to Oslo to Torp to" lists
  "oslo torp" as an ending. Add "Bergen. Bergen to", and it's listed as an ordinary phrase, though
  only "bergen" has to be. This belongs with the open question in NOTES.md.
- **A list of clips that's cut short in a row's words is accepted.** Cut examples/clips.csv after
  "This is the final". That text is then ready, and plays the clip of "This is the final call for".
- **Ctrl-S with no words leaves the last ready playlist in the file.** It says "There's nothing to
  export."
- **The misreadings that you've settled are still there.** "gate B 10 - B 12" is ready without its
  dash, "flight 123 and 456" ends in an amount, and "Pt. Arenas" asks for "pt" as an ending.
