# Notes

## Rules that must always hold
1. The playlist says exactly my announcement, with its flight numbers and times in words: nothing
   is added, dropped or reordered.
2. No playlist with fewer clips could say it.
3. The duration is the sum of the lengths of the clips that are played.
4. An announcement with missing words or an empty blank is never ready, and one that can be said is
   never held back.
5. A clip that was recorded as a sentence ending is never heard in the middle of a sentence.
6. An ending is never played at the dot of an initial, I'm never asked to record one there, and a
   name gives the same playlist with or without those dots. That goes for initials that include A.M.
   or P.M. too, unless they follow a number like a time's. The K of "flight number #K. L. 12" is no
   initial, so a sentence ends there.
7. An announcement is never ready with a dash left out that has a word with a digit on each side. An
   am or a pm straight after a digit is part of its time, however its letters are spaced, dotted or
   capitalized, and spacing out an airline after "flight" drops no dash either. The a.m. of "9
   o'clock a.m. - 11 a.m." follows no digit, so that dash is silent, as in "nine a.m. - 11 a.m.".
8. Spacing out the letters of an airline after "flight", or of a time's am or pm, never changes how
   its number is said. There are two exceptions. One is an airline that begins A M or P M straight
   after what could be an hour, so "flights 12 A M X 403" has the time 12 am, unless a comma follows
   the 12. The other is "flight number #K. L. 12", where 12 is an amount.
9. "No." before a flight number, a gate or a seat gives the same playlist as typing "number" there.
10. The style of my quotation marks never changes the playlist or the phrases to record.
11. If I fill in an announcement's blanks and then record the phrases that it asks for, it can be
    said.
12. The same words are never listed twice to be recorded. The "To record" panel, the count in the
    status and the export's "missing" always agree.
13. With its blanks filled, an announcement exports exactly what typing those values in their place
    would, unless that types a new blank.
14. Completion only offers phrases that have been recorded.
15. What I save comes back exactly after a restart, and saving never loses or changes another saved
    announcement.

## Other rules

### Clips and playlists
- A clip that isn't a sentence ending may close a sentence. An ending clip is preferred there when
  it takes no more clips. Among equally good clips, the one that's earlier in the file is used.
- A clip runs across the end of a sentence only if its own words have a sentence end in the same
  place.
- A clip's words are expanded like an announcement's. Its `ends_sentence` column says whether it's
  an ending, whatever its punctuation.
- The clips are read once, at the start, and their audio files are never opened. One bad row, or a
  file name that's listed twice, stops the program from starting. So does an output that's the list
  of clips itself.

### Matching words
- Case, accents' encoding, commas, quotes, brackets and line breaks don't affect matching.
  "check-in" is two words, and "&" is "and".
- Case is ignored by Unicode's default rules, which pair i with I. The Turkish İ and ı are other
  letters, so "İZMİR" doesn't match "İzmir", and both can be listed to be recorded.
- The letter A is the same word as the article "a", since clips are matched by spelling. A library
  should record the article only inside longer phrases.
- Quotation marks are all that Unicode lists, such as « » ‹ › „ ‚ and 「 」, and ornaments such as ❝
  ❞. A ' or ’ with a letter or a digit on each side is an apostrophe, and is part of its word.
- Characters that only format text, such as a zero-width space or a soft hyphen, are ignored, even
  inside a word or a number.
- Whatever no rule fits, such as 25:61, 14.35, .5, -5, 14th or %, stays as one word. It's underlined
  unless a clip has the same spelling.

### Sentence ends
- A sentence ends at `.`, `!`, `?` or `…`, and at the end of the text.
- A dot doesn't end a sentence after a title (Mr, Mrs, Ms, Mx, Dr, Prof, St, Capt, Sgt, Lt or Rev),
  after approx, Flt, Ft, Mt, Nos, Nr or vs, after letters such as U.S., or before a comma or a
  semicolon. It does after an abbreviation that isn't listed.
- After a time's a.m. or p.m., or etc., Jr., Sr., Intl., min(s). or hr(s)., a sentence ends only if
  a capital follows. A word that's all in capitals doesn't count, nor does a weekday or a single
  word before "time". Nor does a sentence end in "the 10 a.m. London flight", after the, a, an, your
  or our. To be sure that it ends, type "pm." or two dots.
- An initial is a letter that's a word by itself, in either case and with any accents, and has a
  single dot that touches it, unlike in "(F).". A letter that touches a symbol other than "&", as in
  20°C or A/B, isn't a word by itself.
- A letter is no initial after a place: gate, seat, row, zone, group, terminal, pier, concourse,
  hall or their plurals. Only spaces or "number" may come between, or "No." after a gate or a seat.
  But a place with a capital is a name straight after a title or "passenger", as in "Mr Hall J.
  Lee".
- The first dot of "flight #K. L. 12" ends no sentence, even if punctuation comes before the number.
  That needs the "#" straight after "flight", "flights" or "Flt", unlike in "flight number #K. L.
  12".

### Numbers and times
- Numbers are in English, and times are read on the clock that they were typed in. "9:00 o'clock" is
  "nine o'clock", and "0:00 midnight" is "twelve midnight".
- A number of a million or more is read a digit at a time if it has no commas. "1,000,000" stays as
  one word. "flights 100,200" has one number, like 1,200.
- A comma or a semicolon parts an hour from am or pm, so "flights 12, AM 403" has no time.
- Dotted letters are a time's a.m. or p.m. only if they're just those two, straight after "o'clock"
  or a number or a time in digits or words, with no comma, semicolon or sentence end between. Noon,
  midday and midnight count, and a code such as B12 doesn't. Any others are letters such as U.S.
- Wherever am or pm would be part of a time or a range, so are its two letters with only spaces
  between them, in either case, with or without dots, as in "2 p m", "2 P. M." and "2p m". Their
  dots are initials' dots.
- The dot of "2A." before an M ends a sentence only if that's a capital that begins a name or a
  gate, as in "seat 2A. M. Lee" and "seat 2A. M 12". An M with a dot straight after it begins no
  gate, so "2P. M., 15 minutes" has a time.

### Flight numbers and "No."
- A flight number is read a character at a time. It's two or three capitals joined to up to four
  digits, or two capitals and a number unless they spell a word, as in "ROWS 5 TO 10".
- After "flight", "flight number" or "flight #", any code with a digit is one, unless it's a time or
  a number with a word joined to it, such as 1st. The 456 of "flight 123/456" is an amount. Flt, Nr.
  and Nos. lead up to a flight number too, but aren't put into words.
- After "flights" or "flight numbers", each code of a list is a flight number. The list runs up to
  the first word that's no part of one, so "flights 10 and 20, 15 seats" has "one five seats".
- Wherever a flight number is expected, two or three single letters from A to Z before a number are
  an airline, in either case, with or without dots, as in "K L 12", "B.A. 249" and "K L12". So "this
  flight, a B737" has one. A short word in capitals is an airline there too, so "FLIGHT HAS 15
  SEATS" has "h a s one five".
- A comma or a semicolon parts an airline's letters or its number, so "DC, 15 seats" has no flight
  number. A time is never one, even after an airline, and nor is a number before "minutes", "mins",
  "hours", "hrs" or their singulars.
- "No." is "number", and ends no sentence, before digits, a flight number, a gate or a seat, or a
  range of them. The space after its dot is optional. A letter alone, as in "gate No. B" or "gate
  No. B 12", counts only straight after "gate", "seat" or their plurals.
- "No" needs no dot straight after "flight" or "flights", or before an airline of single letters
  where a flight is expected. After any punctuation it does, as in "this flight, no 15 kg bags",
  unless it carries on "flights No 10, No 20".

### Ranges
- The kind of dash and the spaces around it make no difference, and "--" is one dash. Several sides,
  as in 1 - 2 - 3, are one range. A side takes in the symbols that touch it, apart from "&", as in
  5%-10% and 12/03-15/03.
- "B-10 - B-12" and "BA 249 - BA 250" are no ranges, since the word after the dash has no digit. But
  where a flight number is expected, "K L12 - K L15" is the range kl12-kl15.
- If the M of a spaced am or pm is followed by a dash and a word with a digit, a single dot between
  the letters never ends a sentence, even with a space before it. So "2A. M - B3" and "9 a .m. - 11"
  are ranges. Two dots or any other punctuation part the letters, as in "Seat 2A.. M - 3".
- A range is listed with a plain hyphen, no spaces and no dots in a.m. or p.m. A stop or a minus
  sign inside it is kept, so "5. - 10" is 5.-10 and "5 - -10" is 5-−10. A clip of 5-10 says neither.

### Missing words
- A token such as 21 is underlined whole if any of its words is missing. One that takes up no room,
  such as a stray accent, is underlined from the character before it, or else up to the next.
- A phrase to record has no commas, unless it would be read differently without them, as "10-20, am
  i" would. Then it has one wherever punctuation was typed, and after each range.
- Only whole phrases are compared for repeats, whatever their commas and whether or not they end a
  sentence. A repeat is underlined, and has its rows in the playlist panel.
- If recording the list wouldn't be enough to say the announcement, every ending on it whose words
  are also a phrase in the middle of a sentence is listed as an ordinary phrase, in the same place,
  even if only one of them had to change.

### Completion
- A word that's typed as far as a mark inside it, such as o' or 14:, can be completed.
- Accepting an ending phrase adds its full stop. That's one dot, so if it makes an initial, a second
  has to be typed before the text goes on, and Tab refuses the phrase if words already follow.
- Accepting any other phrase leaves off its closing stops, except the single dot of an abbreviation
  that never ends a sentence, such as Nos., Mr. or U.S. That isn't doubled if a dot already follows.
  "No.", an initial and a "p.m." by itself lose theirs. The list of phrases only shows an ending's
  dot.
- A phrase that doesn't fit is offered, and Tab refuses it. That's one that would be read
  differently where it lands, such as 12 after "flight" or "10 -", or an ending before a comma. Tab
  says so, and leaves the text alone.
- Phrases are offered by what's been typed since the last blank, and none is offered inside a blank,
  straight after one, or in a word that runs into one. A phrase that's accepted just before a blank
  is parted from it by a space.

### Blanks
- An empty blank is a word by itself, even in "B{gate}", and is no number. So until it's filled, the
  "No." of "gate No. {gate}" isn't "number", and "10 - {last}" isn't a range.
- A symbol such as % or & is a word, so a value that has one isn't empty.
- The values open at the first blank, even if it's filled. Tab goes round from the last to the
  first.

### Keys
- Enter does nothing in the announcement, so "Gate 1", Enter and "2" is "Gate 12".
- An announcement with no words isn't exported, and the file keeps what it had. One that isn't ready
  replaces an earlier playlist.
- While the values, the saved list or the name is open, the editor's keys, including Ctrl-S and
  Ctrl-Q, do nothing. Ctrl-C quits at once, even then, without exporting.

### Saved announcements
- A name and a text are saved as they were typed, with any spaces around them. One that's only
  spaces is empty. A replaced row takes the name as it was just typed.
- Whether a name is in use goes by the file as it is at Enter. Editing the name withdraws the
  warning. After a refusal or a failure, the name stays open.
- A saved row with a name and no text doesn't stop the start, and is listed as having no words.
  Ctrl-N never writes one.
- The saved file's columns may be in any order and case. Saving keeps other columns and rows byte
  for byte. A file with nothing in it is an empty list.
- Ctrl-O lists the file as it was at the start, or at the last save that worked.
- If the disk fails once a save's new file is in place, the old contents are put back, as far as the
  disk allows. A file that didn't exist is then left empty.
