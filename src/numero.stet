// Decides when a "No." is the numero sign, which stands for "number".
import unicode
import ./ranges { Range }
import ./tokens { Token }

pub fn is_no(token: Token) -> Bool { token.text.equals_no_case_ascii("no") }

// Returns a key such as no.5 or no.k.l without its "no.", for a rule that's asked before
// `split_off` has parted them.
pub fn without_sign(key: Str) -> Str { key.trim_prefix("no.") }

// Splits a token such as No.5 or No.BA as a space after its dot would.
pub fn split_off(token: Token) -> (Token, Token)? {
  size = "no.".size
  if not token.text.first_bytes(size).equals_no_case_ascii("no.") { return none }

  // What follows has to begin like a code or an airline. That's judged by the key, since the key is
  // what's listed to be recorded, and has to read back the same way.
  key = token.key()
  (first, _) = unicode.split_prefix_where(key[size..], char => char is 'a'..='z' | '0'..='9')
  is_code = first.bytes.any(byte => byte.is_digit()) or 1 <= first.size <= 3
  if not is_code or key[size..].starts_with("no.") { return none }

  range = token.range.map(whole => Range {
    spelling: whole.spelling[size..],
    parts: [Text(whole.parts[0][size..])] + whole.parts[1..],
  })

  code = Token { ..token, text: token.text[size..], start: token.start + size, range }
  no = Token { text: token.text[..size - 1], start: token.start, end: code.start - 1, gap: "." }
  (no, code)
}

// Returns whether a token is the "No." of "gate No. B", which stands for "number". A letter alone
// is only a gate or a seat where one is expected, unlike in "No. A bus is coming".
pub fn is_before_letter(all: [Token], at: Size) -> Bool {
  previous = all.get(at - 1) else return false
  next = all.get(at + 1) else return false
  is_no(all[at])
    and all[at].has_single_dot()
    and not previous.ends_sentence
    and previous.key() is "gate" | "gates" | "seat" | "seats"
    and tokens.is_one_letter(next.text)
}
