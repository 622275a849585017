// Sums up spoken words as text, for the other tests to compare.
import ./expansion { Word }
import ./samples { with_stop }

// Joins the words, with a full stop after each one that ends a sentence.
pub fn written_out(words: [Word]) -> Text {
  // Otherwise two lists of words could look alike.
  expect words.all(word => not word.text.has(' ') and not word.text.ends_with("."))

  words.map(word => with_stop(word.text, word.ends_sentence)).join(" ")
}

pub fn said(text: Str) -> Text { written_out(expansion.expand(text)) }
