// Offers recorded phrases that carry on from what's been typed. It compares tokens and not spoken
// words, so that a half-typed "gate 1" finds "gate 12".
import unicode
import ./library { Clip }
import ./tokens { Token }

// A clip's text would replace what's been typed from the byte offset `start` to the cursor.
pub data Offer { start: Size, clip: Size }

// "gates 1-2" and "gates 1, 2" have one key, and `ranges` tells them apart.
data Phrase { key: Text, is_ending: Bool, ranges: List<Text>, clip: Size }

// The phrases are sorted by key, so those with a given beginning are together.
pub type Phrasebook { phrases: List<Phrase> }

pub fn Phrasebook.new(clips: [Clip]) -> Phrasebook {
  var phrases = List<Phrase>()
  for at, clip in clips {
    all = tokens.split(clip.text)
    key = all.map(token => closed_key(token)).join("")
    ranges = all.filter_map(token => token.range?.spelling)
    phrases.push(Phrase { key, is_ending: clip.is_ending(), ranges, clip: at })
  }

  phrases.sort_by(phrase => (phrase.key[..], phrase.is_ending, phrase.ranges[..]))
  phrases.dedup_by(phrase => (copy phrase.key, phrase.is_ending, copy phrase.ranges))
  Phrasebook { phrases }
}

// A range is compared by its parts, since a half-typed one such as B10-B isn't a range yet.
fn open_key(token: Token) -> Text {
  range = token.range else return token.key()
  range.parts.map(part => tokens.key_of(part)).join(" ")
}

// A token's key, and what separates it from the next.
fn closed_key(token: Token) -> Text {
  open_key(token) + if token.ends_sentence { " . " } else { " " }
}

// Phrases that match more of what's been typed come first. Between words, if none is under way,
// every phrase is offered. In the middle of a word, none is.
pub fn Phrasebook.offers(self, before_cursor: Str, after_cursor: Str) -> List<Offer> {
  typed = tokens.split(before_cursor)
  is_in_word = typed.last()?.end == before_cursor.size
  if is_in_word and starts_with_word(after_cursor) { return [] }

  var key = "", key_starts = List<Size>()
  for token in typed {
    key_starts.push(key.size)
    key.add(if token.end == before_cursor.size { open_key(token) } else { closed_key(token) })
  }

  var offers = List<Offer>(), offered = Set<Size>()
  for at, token in typed {
    beginning = key[key_starts[at]..]
    for phrase in @beginning_with(beginning) {
      if phrase.key != beginning and offered.add(phrase.clip) {
        offers.push(Offer { start: token.start, clip: phrase.clip })
      }
    }
  }

  if is_in_word or not offers.is_empty() { return offers }
  @phrases.map(phrase => Offer { start: before_cursor.size, clip: phrase.clip })
}

fn Phrasebook.beginning_with(self, key: Str) -> [Phrase] {
  rest = @phrases[@phrases.partition_point(phrase => phrase.key < key)..]
  rest[..rest.partition_point(phrase => phrase.key.starts_with(key))]
}

fn starts_with_word(text: Str) -> Bool {
  text.chars.first() is some(char) and tokens.is_word_char(char)
}

// Returns the text that replaces `before_cursor[start..]` when a clip is accepted. An ending closes
// its sentence, since it couldn't be used otherwise.
pub fn insertion(clip: Clip, before_cursor: Str, start: Size, after_cursor: Str) -> Text {
  var text = ""
  if before_cursor[..start].chars.last() is some(char) and needs_space_after(char) {
    text.push(' ')
  }

  keeps_capital = before_cursor[start..].chars.first() is some(typed) and unicode.is_upper(typed)
  for at, char in clip.text.char_list() {
    text.push_char(if at == 0 and keeps_capital { unicode.upper_char(char) } else { char })
  }

  is_closed = after_cursor.trim_start().chars.first() is some(next) and tokens.is_stop(next)
  if clip.is_ending() and not is_closed { text.push('.') }
  if after_cursor.is_empty() or starts_with_word(after_cursor) { text.push(' ') }
  text
}

fn needs_space_after(char: Char) -> Bool { tokens.is_stop(char) or char is ',' | ';' | ':' }
