# Notes

## Rules that must always hold
1. The playlist says exactly my announcement, with its flight numbers and times in words: nothing
   is added, dropped or reordered.
2. No playlist with fewer clips could say it.
3. A clip that was recorded as a sentence ending is never heard in the middle of a sentence.
4. An announcement with missing words is never exported as ready, and one that can be said is never
   held back.
5. If I fill in its blanks and then record the phrases that it asks for, the announcement can be
   said.
6. The duration is the sum of the lengths of the clips that are played.
7. Completion only offers phrases that have been recorded.
8. An announcement is never ready with a dash left out that has a word with a digit on each side,
   counting am or pm as part of its time. That only counts straight after a digit, so the dash of
   "9 o'clock a.m. - 11 a.m." is silent, like that of "nine a.m. - 11 a.m.".
9. "No." before a flight number, a gate or a seat gives the same playlist as typing "number" there.
10. An ending clip is never played at the dot of an initial, and I'm never asked to record an ending
    there. README.md says which letters are initials. The K of "flight number #K. L. 12" isn't one,
    so a sentence ends there.
11. A name gives the same playlist with or without the dots of its initials.
12. An announcement with an empty blank is never ready.
13. With its blanks filled, it exports exactly what typing those values in their place would, unless
    that types a new blank.
14. What I save comes back exactly after a restart, and saving never loses or changes another saved
    announcement.
15. The same words are never listed twice to be recorded.
16. The "To record" panel, the count in the status and the export's "missing" always agree.
17. Spacing out the letters of an airline after "flight", or of a time's am or pm, never changes how
    its number is said or drops a range's dash. The exception is an airline that begins A M or P M
    straight after what could be an hour: "flights 12 A M X 403" has the time 12 am, unless a comma
    follows 12. So is "flight number #K. L. 12", where 12 is an amount.
18. An ending is never played inside a name because its initials include A.M. or P.M., unless they
    follow a number like a time's.
19. The style of my quotation marks never changes the playlist or the phrases to record.
20. A range of times is never ready without its dash, however the letters of its am or pm are
    spaced, dotted or capitalized.

## Other rules
- A clip that isn't a sentence ending may close a sentence. An ending clip is preferred there when
  it takes no more clips.
- A clip runs across the end of a sentence only if its own words have a sentence end in the same
  place.
- The clips come from a CSV file and the export is JSON. The audio files are only named, and never
  opened.
- Numbers are in English, with flight numbers read a character at a time and times read on the clock
  that they were typed in.
- The letter A is the same word as the article "a", since clips are matched by spelling. A library
  should record the article only inside longer phrases.
- Case, accents' encoding, commas, quotes, brackets, line breaks and dashes outside a range don't
  affect matching. "check-in" is two words, and "&" is "and".
- Case is ignored by Unicode's default rules, which pair i with I. The Turkish İ and ı are other
  letters, so "İZMİR" doesn't match "İzmir", and both can be listed to be recorded.
- A comma or a semicolon does part an airline's letters or its number, and an hour from am or pm.
  So "DC, 15 seats" has no flight number, and "flights 12, AM 403" has no time.
- Quotation marks are all that Unicode lists, such as « » ‹ › „ ‚ and 「 」, and ornaments such as ❝ ❞.
  A ' or ’ with a letter or a digit on each side is an apostrophe, and is part of its word.
- Characters that only format text, such as a zero-width space or a soft hyphen, are ignored, even
  inside a word or a number.
- A side of a range takes in the symbols that touch it, apart from "&", as in 5%-10% and
  12/03-15/03. Several sides, as in 1 - 2 - 3, are one range, and "--" is one dash.
- "gate B 10 - B 12", "B-10 - B-12" and "BA 249 - BA 250" are no ranges, since the word after the
  dash has no digit. They can be ready without it.
- A range is listed with a plain hyphen, no spaces and no dots in a.m. or p.m. A stop or a minus
  sign inside it is kept, so "5. - 10" is 5.-10 and "5 - -10" is 5-−10. A clip of 5-10 says neither.
- Wherever am or pm would be part of a time or a range, so are its two letters with only spaces
  between them, in either case, with or without dots, as in "2 p m", "2 P. M." and "2p m". Their dots
  are initials' dots, so "2 p. m. Thank you" is one sentence. The dot of "2A." before an M ends a
  sentence only if that's a capital that begins a name or a gate, as in "seat 2A. M. Lee" and "seat
  2A. M 12". An M with a dot straight after it begins no gate, so "2P. M., 15 minutes" has a time.
- If the M is followed by a dash and a word with a digit, a single dot between those letters never
  ends a sentence, even with a space before it. So "2A. M - B3" and "9 a .m. - 11" are ranges. Two
  dots or any other punctuation still part the letters, as in "Seat 2A.. M - 3".
- A doubtful dot, "no" or number holds nothing back. It's read by the rules here, even where the
  writer meant something else.
- A sentence ends at `.`, `!`, `?` or `…`, and at the end of the text. Enter does nothing.
- A dot doesn't end a sentence after a title (Mr, Mrs, Ms, Mx, Dr, Prof, St, Capt, Sgt, Lt or Rev),
  after approx, Flt, Ft, Mt, Nos, Nr or vs, after letters such as U.S., or before a comma or a
  semicolon. It does after an abbreviation that isn't listed.
- An initial may have accents, and its dot has to touch it, unlike in "(F).". A letter that touches
  a symbol other than "&", as in 20°C or A/B, isn't a word by itself, so it's no initial.
- A place with a capital is a name straight after a title or "passenger". So no sentence ends at the
  letter in "Mr Hall J. Lee" or "Passenger Terminal F. Thank you".
- Dotted letters are a time's a.m. or p.m. only if they're just those two, straight after "o'clock"
  or a number or a time in digits or words, with no comma, semicolon or sentence end between. Noon,
  midday and midnight count, and a code such as B12 doesn't. Any others are letters such as U.S.
- After a time's a.m. or p.m., or etc., Jr., Sr., Intl., min(s). or hr(s)., a sentence ends only if
  a capital follows. A word that's all in capitals doesn't count, nor does a weekday or a single word
  before "time". Nor does a sentence end in "the 10 a.m. London flight", after the, a, an, your or
  our. To be sure that it ends, type "pm." or two dots.
- "No." is "number", and ends no sentence, before digits, a flight number, a gate or a seat, or a
  range of them. Straight after "flight" or "flights" it needs no dot, but after any punctuation it
  does, as in "this flight, no 15 kg bags", unless it carries on "flights No 10, No 20". A letter
  alone, as in "gate No. B" or "gate No. B 12", counts only straight after "gate", "seat" or their
  plurals. The space after the dot is optional.
- Whatever no rule fits, such as 25:61, 14.35, .5, -5, 14th or %, stays as one word. It's
  underlined unless a clip has the same spelling.
- A flight number is two or three capitals joined to up to four digits, or two capitals and a number
  unless they spell a word, as in "ROWS 5 TO 10". After "flight", "flight number" or "flight #",
  any code with a digit is one, unless it's a time or a number with a word joined to it, such as
  1st. After "flights" or "flight numbers", so is each code of a list. Flt, Nr. and Nos. lead up to
  a flight number too, but aren't put into words.
- Wherever a flight number is expected, two or three single letters from A to Z before a number are
  an airline, in either case, with or without dots, as in "K L 12", "B.A. 249" and "K L12". So "this
  flight, a B737" has one, "flights K L12 - K L15" is the range kl12-kl15, and a "No" before such a
  flight needs no dot. A time or a length of time after the letters is still no flight number.
- The first dot of "flight #K. L. 12" ends no sentence, even if punctuation comes before the number.
- A list of flights runs up to the first word that's no part of one, so "flights 10 and 20, 15
  seats" has "one five seats". A short word in capitals after "FLIGHT" is an airline, so "FLIGHT HAS
  15 SEATS" has "h a s one five". The 456 of "flight 123/456" is an amount.
- "gates 101,102" and "flights 100,200" each have one number, like 1,200.
- A number before "minutes", "mins", "hours", "hrs" or their singulars is never a flight number.
- "9:00 o'clock" is "nine o'clock", and "0:00 midnight" is "twelve midnight".
- A number of a million or more is read a digit at a time if it has no commas. "1,000,000" stays as
  one word.
- A clip's words are expanded like an announcement's, and alone, whatever they'll be played beside.
  Its `ends_sentence` column says whether it's an ending, whatever its punctuation.
- Among equally good clips, the one that's earlier in the file is used.
- One bad row, or a file name that's listed twice, stops the program from starting. So does an
  output that's the list of clips itself. The clips are read once, at the start.
- A token such as 21 is underlined whole if any of its words is missing. One that takes up no
  room, such as a stray accent, is underlined from the character before it, or else up to the next.
- Missing words that follow each other in a sentence are one phrase to record. It has no commas,
  unless it would be read differently without them, as "10-20, am i" would. Then it has one wherever
  punctuation was typed, and after each range.
- Of phrases to record that have the same spoken words, only the first is listed, whatever their
  commas and whether or not they end a sentence. Only whole phrases are compared. The later ones are
  still underlined, and still have their rows in the playlist panel.
- If recording that list wouldn't be enough to say the announcement, each ending on it whose words
  are also a phrase in the middle of a sentence is listed as an ordinary phrase, in the same place.
  That goes for all such endings, even if only one of them had to change.
- An announcement with no words isn't exported. One that isn't ready replaces an earlier playlist.
- Accepting an ending phrase adds its full stop. That's one dot, so if it makes an initial, a second
  has to be typed before the text goes on, and Tab refuses the phrase if words already follow.
- Accepting any other phrase leaves off its closing stops, except the single dot of an abbreviation
  that never ends a sentence, such as Nos., Mr. or U.S. That isn't doubled if a dot already follows.
  "No.", an initial and a "p.m." by itself lose theirs. The list of phrases only shows an ending's dot.
- A phrase that doesn't fit is offered, and Tab refuses it. That's one that would be read
  differently where it lands, such as 12 after "flight" or "10 -", or an ending before a comma. Tab
  says so, and leaves the text alone.
- A word that's typed as far as a mark inside it, such as o' or 14:, can still be completed.
- Ctrl-C quits at once, without exporting.
- An empty blank is a word by itself, even in "B{gate}", and is no number. So until it's filled, the
  "No." of "gate No. {gate}" isn't "number", and "10 - {last}" isn't a range.
- A symbol such as % or & is a word, so a value that has one isn't empty.
- Phrases are offered by what's been typed since the last blank, and none is offered inside a blank,
  straight after one, or in a word that runs into one. A phrase that's accepted just before a blank
  is parted from it by a space.
- The values open at the first blank, even if it's filled. Tab goes round from the last to the first.
- While the values, the saved list or the name is open, the editor's keys, including Ctrl-S and
  Ctrl-Q, do nothing. Ctrl-C still quits.
- A name and a text are saved as they were typed, with any spaces around them. One that's only spaces
  is empty. A replaced row takes the name as it was just typed.
- Whether a name is in use goes by the file as it is at Enter. Editing the name withdraws the warning.
  After a refusal or a failure, the name stays open.
- A saved row with a name and no text doesn't stop the start, and is listed as having no words.
  Ctrl-N never writes one.
- The saved file's columns may be in any order and case. Saving keeps other columns and rows byte for
  byte. A file with nothing in it is an empty list.
- Ctrl-O lists the file as it was at the start, or at the last save that worked.
- If the disk fails once a save's new file is in place, the old contents are put back, as far as the
  disk allows. A file that didn't exist is then left empty.
