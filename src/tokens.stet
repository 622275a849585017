// Splits typed text into words, numbers and symbols.
import unicode
import ./ranges { Range }

// `start` and `end` are byte offsets in the typed text. `gap` is the spaces and punctuation that
// follow the token. `sentences.split` fills in `ends_sentence` and `range`.
pub data Token {
  text: Text,
  start: Size,
  end: Size,
  gap: Text = "",
  ends_sentence: Bool = false,
  range: Range? = none,
}

// Returns the form in which tokens are compared, which ignores case and the style of apostrophe.
pub fn key_of(text: Str) -> Text { unicode.name_key(text).replace("’", "'") }

pub fn Token.key(self) -> Text { @range?.spelling else key_of(@text) }

pub fn Token.first_part(self) -> Text {
  if @range is some(range) { range.parts[0] } else { @text }
}

// Returns whether the next token could be part of the same time or flight number. It can't in
// "12, AM 403" or "DC, 15 seats".
pub fn Token.runs_on(self) -> Bool {
  not @ends_sentence and not @gap.has(',') and not @gap.has(';')
}

// Returns whether any punctuation follows the token, apart from a dot of its own.
pub fn Token.has_pause(self) -> Bool { not unicode.trim(@gap.trim_prefix(".")).is_empty() }

// Returns whether a dot comes straight after the token, with no other stop in its gap.
pub fn Token.has_single_dot(self) -> Bool {
  @gap.strip_prefix(".") is some(rest) and not has_stop(rest)
}

pub fn is_stop(char: Char) -> Bool { char is '.' | '!' | '?' | '…' }

pub fn has_stop(gap: Str) -> Bool { gap.chars.any(char => is_stop(char)) }

pub fn is_word_char(char: Char) -> Bool {
  unicode.is_letter(char) or unicode.is_digit(char) or is_accent(char)
}

pub fn is_accent(char: Char) -> Bool { unicode.category(char) is :nonspacing_mark | :spacing_mark }

fn is_silent(char: Char) -> Bool {
  is_stop(char)
    or char is ',' | ';' | ':' | '(' | ')' | '[' | ']'
    or is_quotation_mark(char)
    or char == '\u{37e}'  // The Greek question mark, whose key is a semicolon.
    or is_dash(char)
    or char.is_space()
    or unicode.category(char) is :space_separator | :line_separator | :paragraph_separator
}

// These have Unicode's property Quotation_Mark, apart from the ornaments on the last line.
fn is_quotation_mark(char: Char) -> Bool {
  char is '"' | '\'' | '«' | '»' | '‘'..='\u{201f}' | '‹' | '›' | '⹂' | '\u{ff02}' | '\u{ff07}'
    or char is '「'..='』' | '\u{301d}'..='\u{301f}' | '﹁'..='﹄' | '｢' | '｣'
    or char is '❛'..='❠' | '❮' | '❯' | '🙶'..='🙸'
}

pub fn is_dash(char: Char) -> Bool { unicode.category(char) is :dash_punctuation }

pub fn has_dash(text: Str) -> Bool { text.chars.any(char => is_dash(char)) }

// Returns whether a mark belongs to the token that follows it, as in don't, p.m, 14:35 and 1,200.
// So do the dash in -5 and the point in .5, since those would mean something else without them.
fn is_joiner(before: Char, mark: Char, after: Char) -> Bool {
  match mark {
    '.' if after.is_digit() => not is_stop(before)
    '\'' | '’' | '.' => is_word_char(before) and is_word_char(after)
    ':' | ',' => before.is_digit() and after.is_digit()
    else => is_dash(mark) and after.is_digit() and not is_word_char(before)
  }
}

// Only spaces and punctuation that isn't spoken are left out. Any other symbol is a token, so that
// it's underlined instead of being dropped from the announcement.
pub fn find(text: Str) -> List<Token> {
  chars = text.char_list()
  var tokens = List<Token>(), offset: Size = 0, before = ' ', is_in_word = false
  for at, char in chars {
    end = offset + char.utf8_size()
    is_part = is_word_char(char) or is_joiner(before, char, chars.get(at + 1) else ' ')

    // An accent stays with a symbol too, since a key may spell one symbol as both.
    is_on_symbol =
      not is_in_word and tokens.last()?.end == offset and is_accent(unicode.fold_char(char))
    if (is_part and is_in_word) or is_on_symbol {
      edit token = tokens[tokens.size - 1]
      token.text.push_char(char)
      token.end = end
    } else if is_part or not is_silent(char) {
      tokens.push(Token { text: "{char}", start: offset, end })
    }

    if not is_on_symbol { (before, is_in_word) = (char, is_part) }
    offset = end
  }

  for at in 0..tokens.size {
    next_start = tokens.get(at + 1)?.start else text.size
    tokens[at].gap = text[tokens[at].end..next_start]
  }

  tokens
}

pub fn is_one_letter(text: Str) -> Bool {
  text.char_count() == 1 and text.chars.all(char => unicode.is_letter(char))
}

pub fn starts_with_capital(text: Str) -> Bool {
  text.chars.first() is some(char) and unicode.is_upper(char)
}

// Returns true for letters with dots between them, such as U.S and p.m.
pub fn is_dotted_letters(text: Str) -> Bool {
  text.has('.') and text.split('.').all(part => is_one_letter(part))
}

// Has `split` read the text without its unseen characters, and returns the tokens with their
// offsets in the whole text.
pub fn ignoring_unseen(text: Str, split: fn(Str) -> List<Token>) -> List<Token> {
  if not text.chars.any(char => is_unseen(char)) { return split(text) }

  // `origins` has the offset in `text` of each byte of `seen`.
  var seen = "", origins = List<Size>()
  for (offset, char) in unicode.char_indices(text) {
    if is_unseen(char) { continue }

    seen.push_char(char)
    for byte in 0..char.utf8_size() { origins.push(offset + byte) }
  }

  split(seen)
    .map(token => Token { ..token, start: origins[token.start], end: origins[token.end - 1] + 1 })
}

// Pasted text may have a zero-width space, a direction mark or a soft hyphen, even inside a number.
fn is_unseen(char: Char) -> Bool { unicode.category(char) is :format }
