# Notes

## Open questions
- **May a clip that isn't a sentence ending close a sentence?** The spec only restricts ending
  clips, so it may. An ending clip is preferred there when it takes no more clips.
- **May a clip run across the end of a sentence?** Only if its own words have a sentence end in the
  same place. Otherwise two sentences would be heard as one, even though it would save a clip.
- **What does the loudspeaker system read?** The spec gives no formats, so the clips come from a CSV
  file and the export is JSON. The audio files are only named, and never opened.
- **Which house style do numbers follow?** English, with flight numbers read a character at a time
  and times read on the clock that they were typed in.
- **Is the letter A the same word as the article "a"?** Here it is, since clips are matched by
  spelling. A library should record the article only inside longer phrases.

## Rules that must always hold
1. The playlist says exactly my announcement, with its flight numbers and times in words: nothing
   is added, dropped or reordered.
2. No playlist with fewer clips could say it.
3. A clip that was recorded as a sentence ending is never heard in the middle of a sentence.
4. An announcement with missing words is never exported as ready, and one that can be said is never
   held back.
5. If I record the phrases that it asks for, the announcement can be said.
6. The duration is the sum of the lengths of the clips that are played.
7. Completion only offers phrases that have been recorded.
