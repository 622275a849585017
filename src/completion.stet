// Offers recorded phrases that carry on from what's been typed. It compares tokens and not spoken
// words, so that a half-typed "gate 1" finds "gate 12".
import unicode
import ./blanks { Values }
import ./division
import ./library { Clip }
import ./sentences
import ./tokens { Token }

// A clip's text would replace what's been typed from the byte offset `start` to the cursor.
pub data Offer { start: Size, clip: Size }

// "gates 1-2" and "gates 1, 2" have one key, and `ranges` tells them apart.
data Phrase { key: Text, is_ending: Bool, ranges: List<Text>, clip: Size }

// The phrases are sorted by key, so those with a given beginning are together.
pub type Phrasebook { phrases: List<Phrase> }

pub fn Phrasebook.new(clips: [Clip]) -> Phrasebook {
  var phrases = List<Phrase>()
  for at, clip in clips {
    all = sentences.split(clip.text)
    key = all.map(token => closed_key(token)).join("")
    ranges = all.filter_map(token => token.range?.spelling)
    phrases.push(Phrase { key, is_ending: clip.is_ending(), ranges, clip: at })
  }

  phrases.sort_by(phrase => (phrase.key[..], phrase.is_ending, phrase.ranges[..]))
  phrases.dedup_by(phrase => (copy phrase.key, phrase.is_ending, copy phrase.ranges))
  Phrasebook { phrases }
}

// A range is compared by its parts, since a half-typed one such as B10-B isn't a range yet.
fn open_key(token: Token) -> Text {
  range = token.range else return token.key()
  range.parts.map(part => tokens.key_of(part)).join(" ")
}

// A token's key, and what separates it from the next.
fn closed_key(token: Token) -> Text {
  open_key(token) + if token.ends_sentence { " . " } else { " " }
}

// Only what's been typed since the last blank is completed, so no offer replaces part of one.
pub fn Phrasebook.offers(self, before_cursor: Str, after_cursor: Str) -> List<Offer> {
  all = blanks.find(before_cursor + after_cursor)
  blank = all.last_where(blank => blank.start < before_cursor.size)
    else return @offers_for(before_cursor, after_cursor)

  if before_cursor.size <= blank.end { return [] }

  // The editor can't replace an accent on the closing brace without replacing the brace.
  @offers_for(before_cursor[blank.end..], after_cursor)
    .map(offer => Offer { ..offer, start: blank.end + offer.start })
    .filter(offer => unicode.grapheme_start(before_cursor, offer.start) >= blank.end)
}

// Phrases that match more of what's been typed come first. Between words, if none is under way,
// every phrase is offered. In the middle of a word, none is.
fn Phrasebook.offers_for(self, before_cursor: Str, after_cursor: Str) -> List<Offer> {
  typed = sentences.split(before_cursor)
  is_in_word = typed.last()?.end == before_cursor.size
  if is_in_word and starts_with_word(after_cursor) { return [] }

  var key = "", key_starts = List<Size>()
  for token in typed {
    key_starts.push(key.size)
    key.add(if token.end == before_cursor.size { open_key(token) } else { closed_key(token) })
  }

  // A mark just before the cursor may be inside a word, as in 14: and o'.
  var keys = List<Text>()
  if typed.last() is some(last) and before_cursor[last.end..] is "'" | "’" | "." | ":" | "," {
    mark = tokens.key_of(before_cursor[last.end..])
    keys.push(key[..key_starts[typed.size - 1]] + open_key(last) + mark)
  }

  keys.push(key)

  var offers = List<Offer>(), offered = Set<Size>()
  for at, token in typed {
    for whole in keys {
      beginning = whole[key_starts[at]..]
      for phrase in @beginning_with(beginning) {
        if phrase.key != beginning and offered.add(phrase.clip) {
          offers.push(Offer { start: token.start, clip: phrase.clip })
        }
      }
    }
  }

  if is_in_word or not offers.is_empty() { return offers }
  @phrases.map(phrase => Offer { start: before_cursor.size, clip: phrase.clip })
}

fn Phrasebook.beginning_with(self, key: Str) -> [Phrase] {
  rest = @phrases[@phrases.partition_point(phrase => phrase.key < key)..]
  rest[..rest.partition_point(phrase => phrase.key.starts_with(key))]
}

// A blank counts whatever its value, since the wording is used with other values too.
fn starts_with_word(text: Str) -> Bool {
  (text.chars.first() is some(char) and tokens.is_word_char(char))
    or blanks.blank_at(text, 0) is not none
}

// Returns the text that replaces `before_cursor[start..]` when a clip is accepted, or none if the
// clip couldn't say it there. A clip of 12 says "twelve", but after "flight" 12 is "one two".
// `offers` doesn't ask this, since it would have to expand the text once for every phrase.
pub fn insertion(
  clip: Clip,
  before_cursor: Str,
  start: Size,
  after_cursor: Str,
  values: Values,
) -> Text? {
  require start <= before_cursor.size

  text = punctuated(clip, before_cursor, start, after_cursor)
  filled = blanks.fill(before_cursor[..start] + text + after_cursor, values)
  landed = filled.words().filter(word => {
    (from, to) = filled.typed_range(word.start, word.end)
    start <= from and to <= start + text.size
  })

  if landed.size == clip.words.size and division.fits(clip, landed, 0) { text } else { none }
}

// An ending closes its sentence, since it couldn't be used otherwise. An abbreviation keeps its
// dot, since what's typed next may be read differently without it.
fn punctuated(clip: Clip, before_cursor: Str, start: Size, after_cursor: Str) -> Text {
  var text = ""
  if needs_space_after(before_cursor[..start]) { text.push(' ') }

  keeps_capital = before_cursor[start..].chars.first() is some(typed) and unicode.is_upper(typed)
  for at, char in clip.text.char_list() {
    text.push_char(if at == 0 and keeps_capital { unicode.upper_char(char) } else { char })
  }

  is_closed = after_cursor.trim_start().chars.first() is some(next) and tokens.is_stop(next)
  needs_dot = if clip.is_ending() {
    not is_closed
  } else {
    clip.keeps_dot and not after_cursor.starts_with(".")
  }

  if needs_dot { text.push('.') }
  if after_cursor.is_empty() or starts_with_word(after_cursor) { text.push(' ') }
  text
}

// An apostrophe that closes a word would join it to the next, but one that opens a quote wouldn't.
fn needs_space_after(text: Str) -> Bool {
  last = text.chars.last() else return false
  if last is '\'' | '’' { return ends_with_word(text[..text.size - last.utf8_size()]) }
  tokens.is_stop(last) or last is ',' | ';' | ':'
}

fn ends_with_word(text: Str) -> Bool {
  text.chars.last() is some(char) and tokens.is_word_char(char)
}
