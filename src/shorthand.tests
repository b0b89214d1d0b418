// Stored shorthand was accepted by its number of words, so that mustn't change.
test "a meaning may have up to eight words" (text: Text, picks: List<u8>) {
  parts: List<Str> = ["a", "é", " ", "\n", "&", ",", "?", "+", "\u{a0}", "😍"]
  for meaning in [text, picks.map(it => parts[it % 10]).join("")] {
    expect is_meaning(meaning) == (meaning.size <= 100 and words.split(meaning).size <= 8)
  }

  expect is_meaning("") and is_meaning("a b&c d e f g") and not is_meaning("a b&c d e f g?")
}
