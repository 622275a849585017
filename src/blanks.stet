// Finds the blanks of an announcement, such as {gate}, and fills them with their values.
import unicode
import ./expansion { Word }
import ./tokens

// `name` is in lower case. `start` and `end` are byte offsets in the typed text, around the braces.
pub data Blank { name: Text, start: Size, end: Size }

const name_bytes = ascii_set_where(byte => byte is 'a'..='z' | 'A'..='Z' | '0'..='9' | '_')

// The bytes from `start` up to `end` are a name in braces.
pub spec fn is_blank(text: Str, start: Int, end: Int) -> Bool {
  0 <= start
    and start + 3 <= end <= text.size
    and text[start] == '{'
    and text[start + 1] is 'a'..='z' | 'A'..='Z'
    and (every at in start + 2..end - 1 { text[at] is 'a'..='z' | 'A'..='Z' | '0'..='9' | '_' })
    and text[end - 1] == '}'
}

spec fn is_blank_of(blank: Blank, text: Str) -> Bool {
  is_blank(text, blank.start, blank.end)
    and blank.name.bytes
      == text.bytes[blank.start + 1..blank.end - 1].map(byte => byte.lower_ascii())
}

// Returns the blank that begins at this offset, if one does.
pub fn blank_at(text: Str, start: Size) -> Blank? {
  claim if result is some(blank) { blank.start == start and is_blank_of(blank, text) }
  claim every end: Size {
    if is_blank(text, start, end) { result?.end == end }
  }

  if text.get(start) != '{' or not (try text.get(start + 1)).is_letter() { return none }

  close = text.bytes.skip(start + 1, name_bytes)
  if text.get(close) != '}' { return none }
  Blank { name: text[start + 1..close].lower_ascii(), start, end: close + 1 }
}

pub fn find(text: Str) -> List<Blank> {
  claim every blank in result { is_blank_of(blank, text) }
  claim every start: Size, end: Size {
    if is_blank(text, start, end) {
      any blank in result { blank.start == start and blank.end == end }
    }
  }

  var found = List<Blank>()
  for start in 0..text.size {
    invariant every earlier in 0..start {
      every end: Size {
        if is_blank(text, earlier, end) {
          any blank in found { blank.start == earlier and blank.end == end }
        }
      }
    }

    if blank_at(text, start) is some(blank) { found.push(blank) }
  }

  found
}

// The values by their blanks' names. An empty one has no entry.
pub type Values { by_name: Map<Text, Text> = Map() }

pub fn Values.new() -> Values { Values {} }

pub fn Values.get(self, name: Str) -> Text? { @by_name.get(name) }

// Spaces around the value are dropped, and one that has no word is empty.
pub fn Values.set(edit self, name: Str, typed: Str) {
  value = unicode.trim(typed)
  if expansion.expand(value).is_empty() {
    _ = @by_name.swap_remove(name)
  } else {
    @by_name[name] = value
  }
}

// `start` and `end` are where the blank's value is in the filled text, or the blank if it's empty.
pub data Slot { blank: Blank, is_empty: Bool, start: Size, end: Size }

// An announcement with each value in its blank's place, and its empty blanks as they were typed.
pub type Filled { pub readonly text: Text, pub readonly slots: List<Slot> }

// What someone with no blanks would type, up to the end of the last of these.
spec fn by_hand(typed: [u8], all: [Blank], values: Values) -> [u8] {
  last = all.last() else return []
  earlier = all[..all.size - 1]
  if not (end_of(earlier) <= last.start <= last.end <= typed.size) { return [] }

  by_hand(typed, earlier, values)
    + typed[end_of(earlier)..last.start]
    + if values.by_name.get(last.name) is some(value) {
      value.bytes
    } else {
      typed[last.start..last.end]
    }
}

spec fn end_of(all: [Blank]) -> Int { all.last()?.end else 0 }

pub fn fill(typed: Str, values: Values) -> Filled {
  claim result.text.bytes
    == by_hand(typed.bytes, find(typed), values) + typed.bytes[end_of(find(typed))..]
  claim result.slots.map(slot => slot.blank) == find(typed)
  claim every slot in result.slots { slot.is_empty == (values.get(slot.blank.name) is none) }

  all = find(typed)
  var text = "", slots = List<Slot>(), copied: Size = 0
  for at, blank in all {
    invariant copied == end_of(all[..at]) and text.bytes == by_hand(typed.bytes, all[..at], values)

    text.add(typed[copied..blank.start])
    (start, value) = (text.size, values.get(blank.name))
    text.add(value else typed[blank.start..blank.end])
    slots.push(Slot { blank, is_empty: value is none, start, end: text.size })
    copied = blank.end
  }

  text.add(typed[copied..])
  Filled { text, slots }
}

// Returns the blanks' names, once each, in order of first use.
pub fn Filled.names(self) -> List<Text> { names_of(@slots) }

pub fn Filled.empty_names(self) -> List<Text> { names_of(@slots.filter(slot => slot.is_empty)) }

fn names_of(slots: [Slot]) -> List<Text> { Set.of(slots.map(slot => slot.blank.name)).keys() }

// Expands the filled text. An empty blank is one word, such as "{gate}". No clip has such a word,
// since a clip's braces are words of their own.
pub fn Filled.words(self) -> List<Word> {
  // A lone symbol is read in each empty blank's place, with spaces to keep the offsets.
  var text = "", names_at = Map<Size, Text>()
  for slot in @slots {
    if not slot.is_empty { continue }

    text.add(@text[text.size..slot.start])
    names_at[slot.start + 1] = slot.blank.name

    // After a space, the dash of "{airline}-249" would be a minus sign.
    (dashes, _) = unicode.split_prefix_where(@text[slot.end..], char => tokens.is_dash(char))
    text.add(" _".pad_end(slot.end - slot.start + dashes.size))
  }

  text.add(@text[text.size..])
  var words = expansion.expand(text)
  for edit word in words {
    if names_at.get(word.start) is some(name) { word.text = "\{{name}}" }
  }

  words
}

// Returns the part of the typed text that a part of the filled text came from. That takes in the
// whole of any blank that it overlaps.
pub fn Filled.typed_range(self, start: Size, end: Size) -> (Size, Size) {
  require start < end

  (@origin(start).0, @origin(end - 1).1)
}

// Returns the blank that a byte of the filled text came from, or else the byte that was typed.
fn Filled.origin(self, offset: Size) -> (Size, Size) {
  slot = @slots.get(@slots.partition_point(slot => slot.start <= offset) - 1)
    else return (offset, offset + 1)

  if offset < slot.end { return (slot.blank.start, slot.blank.end) }

  typed = slot.blank.end + (offset - slot.end)
  (typed, typed + 1)
}
