// Finds the blanks of an announcement, such as {gate}, and fills them with their values.
import unicode
import ./expansion { Word }
import ./tokens

// `name` is in lower case. `start` and `end` are byte offsets in the typed text, around the braces.
pub data Blank { name: Text, start: Size, end: Size }

const name_bytes = ascii_set_where(byte => byte is 'a'..='z' | 'A'..='Z' | '0'..='9' | '_')

// Returns the blank that begins at this offset, if one does.
pub fn blank_at(text: Str, start: Size) -> Blank? {
  if text.get(start) != '{' or not (try text.get(start + 1)).is_letter() { return none }

  close = text.bytes.skip(start + 1, name_bytes)
  if text.get(close) != '}' { return none }
  Blank { name: text[start + 1..close].lower_ascii(), start, end: close + 1 }
}

pub fn find(text: Str) -> List<Blank> {
  var found = List<Blank>()
  for start in 0..text.size {
    if blank_at(text, start) is some(blank) { found.push(blank) }
  }

  found
}

// The values by their blanks' names. An empty one has no entry.
pub type Values { by_name: Map<Text, Text> = Map() }

pub fn Values.new() -> Values { Values {} }

pub fn Values.get(self, name: Str) -> Text? { @by_name.get(name) }

// Spaces around the value are dropped, and one that has no word is empty.
pub fn Values.set(edit self, name: Str, typed: Str) {
  value = unicode.trim(typed)
  if expansion.expand(value).is_empty() {
    _ = @by_name.swap_remove(name)
  } else {
    @by_name[name] = value
  }
}

// `start` and `end` are where the blank's value is in the filled text, or the blank if it's empty.
pub data Slot { blank: Blank, is_empty: Bool, start: Size, end: Size }

// An announcement with each value in its blank's place, and its empty blanks as they were typed.
pub type Filled { pub readonly text: Text, pub readonly slots: List<Slot> }

pub fn fill(typed: Str, values: Values) -> Filled {
  var text = "", slots = List<Slot>(), copied: Size = 0
  for blank in find(typed) {
    text.add(typed[copied..blank.start])
    (start, value) = (text.size, values.get(blank.name))
    text.add(value else typed[blank.start..blank.end])
    slots.push(Slot { blank, is_empty: value is none, start, end: text.size })
    copied = blank.end
  }

  text.add(typed[copied..])
  Filled { text, slots }
}

// Returns the blanks' names, once each, in order of first use.
pub fn Filled.names(self) -> List<Text> { names_of(@slots) }

pub fn Filled.empty_names(self) -> List<Text> { names_of(@slots.filter(slot => slot.is_empty)) }

fn names_of(slots: [Slot]) -> List<Text> { Set.of(slots.map(slot => slot.blank.name)).keys() }

// Expands the filled text. An empty blank is one word, such as "{gate}". No clip has such a word,
// since a clip's braces are words of their own.
pub fn Filled.words(self) -> List<Word> {
  // A lone symbol is read in each empty blank's place, with spaces to keep the offsets.
  var text = "", names_at = Map<Size, Text>()
  for slot in @slots {
    if not slot.is_empty { continue }

    text.add(@text[text.size..slot.start])
    names_at[slot.start + 1] = slot.blank.name

    // After a space, the dash of "{airline}-249" would be a minus sign.
    (dashes, _) = unicode.split_prefix_where(@text[slot.end..], char => tokens.is_dash(char))
    text.add(" _".pad_end(slot.end - slot.start + dashes.size))
  }

  text.add(@text[text.size..])
  var words = expansion.expand(text)
  for edit word in words {
    if names_at.get(word.start) is some(name) { word.text = "\{{name}}" }
  }

  words
}

// Returns the part of the typed text that a part of the filled text came from. That takes in the
// whole of any blank that it overlaps.
pub fn Filled.typed_range(self, start: Size, end: Size) -> (Size, Size) {
  require start < end

  (@origin(start).0, @origin(end - 1).1)
}

// Returns the blank that a byte of the filled text came from, or else the byte that was typed.
fn Filled.origin(self, offset: Size) -> (Size, Size) {
  slot = @slots.get(@slots.partition_point(slot => slot.start <= offset) - 1)
    else return (offset, offset + 1)

  if offset < slot.end { return (slot.blank.start, slot.blank.end) }

  typed = slot.blank.end + (offset - slot.end)
  (typed, typed + 1)
}
