import ./sentences

test "keys ignore case, and how accents and apostrophes were typed" {
  expect find("ZÜRICH’S")[0].key() == find("zu\u{308}rich's")[0].key()
}

test "tokens are pieces of the text, in order, and no letter or digit is lost" (text: Text) {
  var done = 0
  for token in sentences.split(text) {
    expect done <= token.start < token.end
    expect text[token.start..token.end].chars.filter(char => not is_unseen(char))
      == token.text.char_list()
    expect text[done..token.start].chars.all(char => not is_word_char(char))
    done = token.end
  }

  expect text[done..].chars.all(char => not is_word_char(char))
}
