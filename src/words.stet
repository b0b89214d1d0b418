// Splits what people type into words, whatever its case, lettering, punctuation and emoji.
import unicode

// Returns the words in lower case. "?", "+" and "/" are words too, and a mark that ends a clause
// becomes ",". A run of such marks is one word, which is "&" if that's among them.
pub fn split(text: Str) -> List<Text> {
  plain = plain_letters(text)
  var found = List<Text>(), word = ""
  for c in plain.chars {
    if is_letter_or_digit(c) {
      word.push_char(c)
      continue
    }

    if not word.is_empty() { found.push(replace(edit word, "")) }
    mark = mark_for(c) else continue
    if mark is "," | "&" and found.last() is some("," | "&") {
      if mark == "&" { found[found.size - 1] = mark }
    } else if found.last() != mark {
      found.push(mark)
    }
  }

  if not word.is_empty() { found.push(word) }
  found
}

// Words from `split`. A joint is the position after a number that's joined to another with no
// space, as in "38,5" or "6-7".
pub data Words { all: List<Text> = [], joints: Set<Size> = Set() }

pub fn Words.of(text: Str) -> Words {
  all = split(text)
  joints = joints_in(text, all)
  Words { all, joints }
}

pub fn Words.extend(edit self, more: Words) {
  for joint in more.joints { @joints.add(@all.size + joint) }
  @all.extend(more.all)
}

fn joints_in(text: Str, all: [Text]) -> Set<Size> {
  var joints = Set<Size>()
  if all.count(it => begins_with_number(it)) < 2 { return joints }

  plain = plain_letters(text)
  var rest = plain[..]
  for at, word in all {
    if is_mark(word) { continue }
    rest = rest.cut_text(word).1 else panic("the words come from the text")
    if is_number(word) and joins_a_number(rest) { joints.add(at + 1) }
  }

  joints
}

// `rest` is what follows a number, which may have been a keycap.
fn joins_a_number(rest: Str) -> Bool {
  gap = rest.trim_prefix("\u{fe0f}").trim_prefix("\u{20e3}")
  (mark, size) = gap.bytes.decode_char(0) else return false
  is_hyphen = mark is '-' | '\u{2010}'..='\u{2015}' | '\u{2212}'
  (is_hyphen or mark is ',' | '.')
    and begins_with_number(unicode.split_prefix_where(gap[size..], is_letter_or_digit).0)
}

// Like `Words.of`, but first reads the symbols that it would get wrong. Stored phrases were
// accepted by what `split` makes of them, so this is only for comments.
pub fn split_comment(text: Str) -> Words {
  var plain = copy text
  for (symbol, reading) in symbols {
    if plain.contains(symbol) { plain = replace_symbol(plain, symbol, reading) }
  }

  Words.of(plain)
}

// A heart is skipped. ":3" may be a face or a quantity, and the "/" makes its comment unclear.
const symbols: List<(Text, Text)> = [
  ("<333", " "),
  ("<33", " "),
  ("<3", " "),
  ("</3", " "),
  (":3", "/3"),
  (":-3", "/3"),
  (";3", "/3"),
  ("=3", "/3"),
  ("❓", "?"),
  ("❔", "?"),
  ("🔟", " 10 "),
]

// A 3 that begins a longer word, as in ":30" or "=3pcs", isn't part of a symbol.
fn replace_symbol(text: Str, symbol: Str, reading: Str) -> Text {
  parts = text.split_text(symbol).list()
  var replaced = copy parts[0]
  for rest in parts[1..] {
    runs_on = symbol.ends_with("3") and rest.get(0) is some(b) and (b.is_digit() or b.is_letter())
    replaced.add(if runs_on { symbol } else { reading })
    replaced.add(rest)
  }

  replaced
}

table mark_for(c: Char) -> Str? {
  '?'                       => "?"
  ',' or '.' or ';' or '\n' => ","
  '&'                       => "&"
  '+'                       => "+"
  '/'                       => "/"
  else                      => none
}

// The text in lower case and ordinary lettering.
pub fn plain_letters(text: Str) -> Text {
  if text.is_ascii() { text.lower_ascii() } else { unicode.lower(unicode.nfkc(text)) }
}

pub fn is_letter_or_digit(c: Char) -> Bool { unicode.is_letter(c) or unicode.is_digit(c) }

pub fn is_mark(word: Str) -> Bool { not word.chars.any(is_letter_or_digit) }

// Turns "mauuu" into "mau".
pub fn without_drawl(word: Str) -> Str {
  var end = word.size
  while end > 2 and word[end - 1].is_letter() and word[end - 1] == word[end - 2] { end -= 1 }
  word[..end]
}

pub const one_to_ten: List<Text> = [
  "satu", "dua", "tiga", "empat", "lima", "enam", "tujuh", "delapan", "sembilan", "sepuluh",
]

// Such as "2", "x2" or "dua".
pub fn is_number(word: Str) -> Bool {
  digits = word.trim_prefix("x")
  (not digits.is_empty() and digits.bytes.all(b => b.is_digit())) or one_to_ten.has(word)
}

// Those, and words such as "2pcs", "2xl" or "duanya".
pub fn begins_with_number(word: Str) -> Bool {
  word.get(0) is some('0'..='9') or is_number(word.trim_suffix("nya"))
}

// Two phrases are the same if their keys are.
pub fn key(phrase: Str) -> Text { key_of_words(split(phrase)) }

// Inside a phrase, "&" is like a comma, so "hitam & putih" and "hitam, putih" are one color.
pub fn key_of_words(phrase: [Text]) -> Text {
  joined = phrase.join(" ")
  if joined.has('&') { joined.replace(" &", " ,") } else { joined }
}

pub const max_phrase_words = 4

// Something that can be recognized in a comment, such as a color or a piece of shorthand.
pub type Phrase = Text where is_phrase(it), "must be 1 to 4 words, in at most 40 bytes"

fn is_phrase(text: Str) -> Bool {
  text.size <= 40 and 1 <= split(text).size <= max_phrase_words
}

expect split("MAU  a-3😍merah,,, 2??") == ["mau", "a", "3", "merah", ",", "2", "?"]
expect split_comment("a<3<33 size:30 b=3pcs c: 3").all == ["a", "size", "30", "b", "3pcs", "c", "3"]
expect key("𝐌𝐚𝐮 Ａ３") == "mau a3"
expect split("a, & b &. c") == ["a", "&", "b", "&", "c"]
expect key("hitam & putih") == key("hitam, putih") and key("&") != key(",")
expect is_phrase("Biru muda") and not is_phrase("❤") and not is_phrase("a b c d e")

// Stored phrases were accepted by their number of words, so that mustn't change.
test "an ampersand counts as a comma does toward a phrase's words" (parts: List<Text>) {
  expect split(parts.join("&")).size == split(parts.join(",")).size
}
