import ./library { Library }
import ./samples { PlaceDigits, awkward_marks, awkward_words, library_of, one_of }
import ./sentences
import ./summaries { filled_verdict, played, said, verdict, verdict_from }

test "keys ignore case, and how accents and apostrophes were typed" {
  expect find("ZÜRICH’S")[0].key() == find("zu\u{308}rich's")[0].key()
}

test "tokens are pieces of the text, in order, and no letter or digit is lost" (text: Text) {
  var done = 0
  for token in sentences.split(text) {
    expect done <= token.start < token.end
    expect text[token.start..token.end].chars.filter(char => not is_unseen(char))
      == token.text.char_list()
    expect text[done..token.start].chars.all(char => not is_word_char(char))
    done = token.end
  }

  expect text[done..].chars.all(char => not is_word_char(char))
}

test "a character that isn't seen doesn't split a number or a word" {
  expect played("gate 1\u{200b}2") == "gate twelve-end"
  expect played("to Ams\u{ad}terdam") == "to amsterdam"
}

// Decimal points

test "a number that begins with its point isn't played as a whole one" {
  expect verdict("Flight BA249 is delayed by .5 minutes.") == "record .5"
}

test "a decimal is one word in one sentence, with or without a digit before its point" (
  whole: PlaceDigits?,
  fraction: PlaceDigits,
) {
  decimal = "{if whole is some(digits) { "{digits}" } else { "" }}.{fraction}"
  before = each("", "by ", "flight ", "gate 5, ", "by (", "$", "Go. ", "by\n")
  expect said("{before}{decimal} hours") == said("{before}some hours").replace("some", decimal)
}

test "the last dot of several is no decimal point" {
  expect said("Wait...5 minutes") == "wait. five minutes."
}

// Quotation marks

test "Swiss and German quotes are silent" {
  city = each("«Zürich»", "« Zürich »", "‹Zürich›", "‚Zürich‘")
  expect verdict("Flight KL12 to {city} is now boarding.") == "8 clips, 4366 ms"
}

test "German quotes make no second phrase of the same word" {
  expect verdict("Flight KL12 to „Oslo“ is now boarding. This is the final call for Oslo.")
    == "record oslo"
}

// Unicode's own list leaves out the ornamental ones.
fn quotation_marks() -> List<Text> {
  var quotes = "❛❜\u{275d}\u{275e}❟❠❮❯🙶🙷🙸".chars.map(char => "{char}")
  bounds = unicode.property_ranges("Quotation_Mark") else panic("that's a property")
  for at in 0..bounds.size by 2 {
    for code in bounds[at]..=bounds[at + 1] {
      quotes.push("{Char.of(u32(code)) else panic("that's a character")}")
    }
  }

  quotes
}

test "every quotation mark is silent in a text, a clip or a value" {
  quote = each(quotation_marks())
  quoted = "{quote}Oslo{quote}"
  expect verdict_from(library_of(["Oslo"]), quoted) == "1 clips, 100 ms"
  expect verdict_from(library_of([quoted]), "Oslo") == "1 clips, 100 ms"
  expect filled_verdict(`{city} to Oslo`, [("city", quoted)]) == "record oslo"
  expect filled_verdict(`{city}`, [("city", quote + quote)]) == "fill city"
}

type Quotable = List<(u8, u8, Bool)> where it.size <= 6

test "the style of quotation marks never changes how a text is read" (picks: Quotable) {
  // A space keeps each quote from being an apostrophe inside a word.
  text = picks
    .map(((word, mark, is_quoted)) => {
      part = one_of(awkward_words, word)
      (if is_quoted { "\"{part}\"" } else { part }) + one_of(awkward_marks, mark)
    })
    .join(" ")

  expected = verdict_from(Library.new(), "{text} go")
  for quote in quotation_marks() {
    styled = text.replace("\"", quote)
    expect (styled, verdict_from(Library.new(), "{styled} go")) == (styled, expected)
  }
}
