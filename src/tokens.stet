// Splits typed text into words, numbers and symbols, and finds where its sentences end.
import unicode
import ./airlines
import ./ranges { Range }
import ./spoken
import ./times

// `start` and `end` are byte offsets in the typed text. `gap` is the spaces and punctuation that
// follow the token.
pub data Token {
  text: Text,
  start: Size,
  end: Size,
  gap: Text = "",
  ends_sentence: Bool = false,
  range: Range? = none,
}

// Returns the form in which tokens are compared, which ignores case and the style of apostrophe.
pub fn key_of(text: Str) -> Text { unicode.name_key(text).replace("’", "'") }

pub fn Token.key(self) -> Text { @range?.spelling else key_of(@text) }

pub fn Token.first_part(self) -> Text {
  if @range is some(range) { range.parts[0] } else { @text }
}

// Returns whether the next token could be part of the same time or flight number. It can't in
// "12, AM 403" or "DC, 15 seats".
pub fn Token.runs_on(self) -> Bool {
  not @ends_sentence and not @gap.has(',') and not @gap.has(';')
}

// Returns whether any punctuation follows the token, apart from a dot of its own.
pub fn Token.has_pause(self) -> Bool { not unicode.trim(@gap.trim_prefix(".")).is_empty() }

// Returns whether a dot comes straight after the token, with no other stop in its gap.
fn Token.has_single_dot(self) -> Bool {
  @gap.strip_prefix(".") is some(rest) and not has_stop(rest)
}

// Only spaces and punctuation that isn't spoken are left out. Any other symbol is a token, so that
// it's underlined instead of being dropped from the announcement. A range is one token.
pub fn split(text: Str) -> List<Token> {
  if not text.chars.any(char => is_unseen(char)) { return split_seen(text) }

  // `origins` has the offset in `text` of each byte of `seen`.
  var seen = "", origins = List<Size>()
  for (offset, char) in unicode.char_indices(text) {
    if is_unseen(char) { continue }

    seen.push_char(char)
    for byte in 0..char.utf8_size() { origins.push(offset + byte) }
  }

  split_seen(seen)
    .map(token => Token { ..token, start: origins[token.start], end: origins[token.end - 1] + 1 })
}

// Pasted text may have a zero-width space, a direction mark or a soft hyphen, even inside a number.
fn is_unseen(char: Char) -> Bool { unicode.category(char) is :format }

fn split_seen(text: Str) -> List<Token> {
  var tokens = find_tokens(text)
  for at in 0..tokens.size {
    next_start = tokens.get(at + 1)?.start else text.size
    tokens[at].gap = text[tokens[at].end..next_start]
  }

  // Whether a dot ends a sentence can depend on a later token's gap.
  for at in 0..tokens.size {
    tokens[at].ends_sentence =
      has_stop(tokens[at].gap) and not is_abbreviation(tokens, at) and not is_initial(tokens, at)
  }

  if has_dash(text) { tokens = ranges.join(text, tokens) }

  var parted = List<Token>()
  for token in take tokens {
    if split_no(token) is some((no, code)) { parted.append([no, code]) } else { parted.push(token) }
  }

  // The F of "No.F" has only now become a word.
  for at in 0..parted.size {
    if is_initial(parted, at) { parted[at].ends_sentence = false }
  }

  parted
}

// Splits a token such as No.5 or No.BA as a space after its dot would. This comes after ranges are
// joined, so that "No.5 - No.9" keeps its dash.
fn split_no(token: Token) -> (Token, Token)? {
  size = "no.".size
  if not token.text.first_bytes(size).equals_no_case_ascii("no.") { return none }

  // What follows has to begin like a code or an airline. That's judged by the key, since the key is
  // what's listed to be recorded, and has to read back the same way.
  key = token.key()
  (first, _) = unicode.split_prefix_where(key[size..], char => char is 'a'..='z' | '0'..='9')
  is_code = first.bytes.any(byte => byte.is_digit()) or 1 <= first.size <= 3
  if not is_code or key[size..].starts_with("no.") { return none }

  range = token.range.map(whole => Range {
    spelling: whole.spelling[size..],
    parts: [Text(whole.parts[0][size..])] + whole.parts[1..],
  })

  code = Token { ..token, text: token.text[size..], start: token.start + size, range }
  no = Token {
    text: token.text[..size - 1],
    start: token.start,
    end: code.start - 1,
    gap: ".",
    ends_sentence: not first[0].is_digit(),
  }

  (no, code)
}

pub fn is_stop(char: Char) -> Bool { char is '.' | '!' | '?' | '…' }

pub fn has_stop(gap: Str) -> Bool { gap.chars.any(char => is_stop(char)) }

pub fn is_word_char(char: Char) -> Bool {
  unicode.is_letter(char) or unicode.is_digit(char) or is_accent(char)
}

fn is_accent(char: Char) -> Bool { unicode.category(char) is :nonspacing_mark | :spacing_mark }

fn is_silent(char: Char) -> Bool {
  is_stop(char)
    or char is ',' | ';' | ':' | '(' | ')' | '[' | ']'
    or is_quotation_mark(char)
    or char == '\u{37e}'  // The Greek question mark, whose key is a semicolon.
    or is_dash(char)
    or char.is_space()
    or unicode.category(char) is :space_separator | :line_separator | :paragraph_separator
}

// These have Unicode's property Quotation_Mark, apart from the ornaments on the last line.
fn is_quotation_mark(char: Char) -> Bool {
  char is '"' | '\'' | '«' | '»' | '‘'..='\u{201f}' | '‹' | '›' | '⹂' | '\u{ff02}' | '\u{ff07}'
    or char is '「'..='』' | '\u{301d}'..='\u{301f}' | '﹁'..='﹄' | '｢' | '｣'
    or char is '❛'..='❠' | '❮' | '❯' | '🙶'..='🙸'
}

pub fn is_dash(char: Char) -> Bool { unicode.category(char) is :dash_punctuation }

pub fn has_dash(text: Str) -> Bool { text.chars.any(char => is_dash(char)) }

// Returns whether a mark belongs to the token that follows it, as in don't, p.m, 14:35 and 1,200.
// So do the dash in -5 and the point in .5, since those would mean something else without them.
fn is_joiner(before: Char, mark: Char, after: Char) -> Bool {
  match mark {
    '.' if after.is_digit() => not is_stop(before)
    '\'' | '’' | '.' => is_word_char(before) and is_word_char(after)
    ':' | ',' => before.is_digit() and after.is_digit()
    else => is_dash(mark) and after.is_digit() and not is_word_char(before)
  }
}

fn find_tokens(text: Str) -> List<Token> {
  chars = text.char_list()
  var tokens = List<Token>(), offset: Size = 0, before = ' ', is_in_word = false
  for at, char in chars {
    end = offset + char.utf8_size()
    is_part = is_word_char(char) or is_joiner(before, char, chars.get(at + 1) else ' ')

    // An accent stays with a symbol too, since a key may spell one symbol as both.
    is_on_symbol =
      not is_in_word and tokens.last()?.end == offset and is_accent(unicode.fold_char(char))
    if (is_part and is_in_word) or is_on_symbol {
      edit token = tokens[tokens.size - 1]
      token.text.push_char(char)
      token.end = end
    } else if is_part or not is_silent(char) {
      tokens.push(Token { text: "{char}", start: offset, end })
    }

    if not is_on_symbol { (before, is_in_word) = (char, is_part) }
    offset = end
  }

  tokens
}

// Returns whether the gap after a token has only the dot of an abbreviation. A doubtful dot counts
// as one, since a false sentence end could put an ending clip in the middle of a sentence.
fn is_abbreviation(tokens: [Token], at: Size) -> Bool {
  if not tokens[at].has_single_dot() { return false }
  if never_closes_sentence(tokens, at) { return true }

  next = tokens.get(at + 1) else return false
  key = tokens[at].key()
  if tokens[at].gap.first_bytes(2) is ".," | ".;" { return true }
  if times.ends_with_dotted_am_or_pm(key) {
    return has_article(tokens, at) or not starts_sentence(tokens[at + 1..])
  }

  // This is the dot of "2p. m.", unless it could be that of "seat 2A. M. Lee". Either way,
  // `ranges.join` may yet find that it's inside a range.
  if times.are_spaced_am_or_pm(tokens[at], next) and times.ends_with_digit(key[..key.size - 1]) {
    return key.has(':') or not starts_name_or_gate(tokens[at + 1..])
  }

  if may_close_sentence(key) { return not starts_sentence(tokens[at + 1..]) }
  (key == "no" and next.text[0].is_digit()) or is_airline_after_hash(tokens, at)
}

// The B of "flight #B. A. 249" touches a symbol, so it's no initial.
fn is_airline_after_hash(tokens: [Token], at: Size) -> Bool {
  at >= 2
    and tokens[at - 1].text == "#"
    and tokens[at - 2].key() is "flight" | "flights" | "flt"
    and airlines.may_be_spaced(tokens[at..])
}

// The letters of "No.K.L." haven't been split from their "No." yet.
fn never_closes_sentence(tokens: [Token], at: Size) -> Bool {
  key = tokens[at].key()
  if times.ends_with_dotted_am_or_pm(key) { return not ends_time(tokens, at) }

  is_title(key)
    or key is "approx" | "flt" | "ft" | "mt" | "nos" | "nr" | "vs"
    or is_dotted_letters(key.trim_prefix("no."))
}

// Returns whether a phrase ends with an abbreviation whose dot ends no sentence, wherever the
// phrase is put. That leaves out a "p.m." by itself, which may be put after a number.
pub fn ends_with_abbreviation(phrase: Str) -> Bool {
  tokens = split(phrase)
  last = tokens.last() else return false
  last.has_single_dot()
    and never_closes_sentence(tokens, tokens.size - 1)
    and not (tokens.size == 1 and times.is_am_or_pm(last.key()))
}

fn is_title(key: Str) -> Bool {
  key is "mr" | "mrs" | "ms" | "mx" | "dr" | "prof" | "st" | "capt" | "sgt" | "lt" | "rev"
}

// The dot of these abbreviations can serve as a full stop too.
fn may_close_sentence(key: Str) -> Bool {
  key is "etc" | "jr" | "sr" | "intl" | "min" | "mins" | "hr" | "hrs"
}

// Returns whether the a.m or p.m that a token ends with is a time's, as in "2 p.m" and "2p.m", and
// not someone's initials.
fn ends_time(tokens: [Token], am_or_pm: Size) -> Bool {
  key = tokens[am_or_pm].key()
  if not times.is_am_or_pm(key) { return is_number_or_time(key[..key.size - "a.m".size]) }
  tokens.get(am_or_pm - 1) is some(before) and before.runs_on() and is_number_or_time(before.key())
}

// "No.5" hasn't been split yet when this is asked.
fn is_number_or_time(key: Str) -> Bool {
  number = key.trim_prefix("no.")
  if number.chars.any(char => unicode.is_letter(char)) {
    spoken.is_number_word(number) or number is "o'clock" | "noon" | "midday" | "midnight"
  } else {
    number.chars.any(char => unicode.is_digit(char))
  }
}

// A time such as "the 10 a.m." goes on to say what it's the time of.
fn has_article(tokens: [Token], am_or_pm: Size) -> Bool {
  time_start = if times.is_am_or_pm(tokens[am_or_pm].key()) { am_or_pm - 1 } else { am_or_pm }
  tokens.get(time_start - 1)?.key() is some("the" | "a" | "an" | "your" | "our")
}

const weekdays = "monday tuesday wednesday thursday friday saturday sunday"

// Returns whether these tokens begin with a capital that only a new sentence would explain, unlike
// in GMT, Monday, "London time" or a text that's all in capitals.
fn starts_sentence(tokens: [Token]) -> Bool {
  first = tokens[0].text
  starts_with_capital(first)
    and (is_one_letter(first) or first.chars.any(char => unicode.is_lower(char)))
    and not weekdays.words().has(tokens[0].key())
    and tokens.get(1)?.key() != "time"
}

// Returns whether the letter that these tokens begin with is like that of "M. Lee" or "M 12".
fn starts_name_or_gate(tokens: [Token]) -> Bool {
  [letter, next, ..] = tokens else return false
  is_gate = spoken.is_digits(next.text) and not letter.gap.starts_with(".")
  starts_with_capital(letter.text) and (starts_with_capital(next.text) or is_gate)
}

// A letter that's a word by itself and has a single dot is an initial, unless it's a place's, as in
// "gate B. Thank you". That goes for the last token too, so that "John F." can be completed.
fn is_initial(tokens: [Token], at: Size) -> Bool {
  if not tokens[at].has_single_dot() { return false }

  (letter, _) = unicode.split_suffix_where(tokens[at].text, char => is_accent(char))
  is_one_letter(letter)
    and not (at > 0 and ranges.are_touching(tokens[at - 1], tokens[at]))
    and not follows_place(tokens, at)
}

// Only spaces may come between the place and the letter, or also a word for "number". This mustn't
// depend on the dot of an earlier initial, since a name is read the same without it.
fn follows_place(tokens: [Token], letter_at: Size) -> Bool {
  at = Size.of(letter_at - 1) else return false
  if is_place(tokens[at]) { return not is_introduced_name(tokens, at) }

  is_number = if is_no_before_letter(tokens, at) {
    is_spaces(tokens[at].gap.trim_prefix("."))
  } else {
    tokens[at].key() == "number" and is_spaces(tokens[at].gap)
  }

  is_number and at > 0 and is_place(tokens[at - 1])
}

const places = "gate seat row zone group terminal pier concourse hall"

// Returns whether a token is one of `places` or its plural, with only spaces after it.
fn is_place(token: Token) -> Bool {
  is_spaces(token.gap) and places.words().has(token.key().trim_suffix("s"))
}

fn is_spaces(text: Str) -> Bool { unicode.trim(text).is_empty() }

// Returns whether a token is the "No." of "gate No. B", which stands for "number". A letter alone
// is only a gate or a seat where one is expected, unlike in "No. A bus is coming".
pub fn is_no_before_letter(tokens: [Token], at: Size) -> Bool {
  previous = tokens.get(at - 1) else return false
  next = tokens.get(at + 1) else return false
  is_no(tokens[at])
    and tokens[at].has_single_dot()
    and not previous.ends_sentence
    and previous.key() is "gate" | "gates" | "seat" | "seats"
    and is_one_letter(next.text)
}

pub fn is_no(token: Token) -> Bool { token.text.equals_no_case_ascii("no") }

// Returns whether a token is a name straight after a title or "passenger", as in "Mr Hall J. Lee".
fn is_introduced_name(tokens: [Token], at: Size) -> Bool {
  before = tokens.get(at - 1) else return false
  starts_with_capital(tokens[at].text) and before.runs_on() and introduces_name(before)
}

fn introduces_name(token: Token) -> Bool {
  key = token.key()
  is_title(key) or key is "miss" | "passenger" | "passengers"
}

pub fn is_one_letter(text: Str) -> Bool {
  text.char_count() == 1 and text.chars.all(char => unicode.is_letter(char))
}

// Returns true for letters with dots between them, such as U.S and p.m.
pub fn is_dotted_letters(text: Str) -> Bool {
  text.has('.') and text.split('.').all(part => is_one_letter(part))
}

fn starts_with_capital(text: Str) -> Bool {
  text.chars.first() is some(char) and unicode.is_upper(char)
}
