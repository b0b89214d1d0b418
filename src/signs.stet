// Finds shorthand that has a number and a sign, such as "#2". `words.split` drops most signs, which
// would leave a plain number, so these pieces are looked for in the text as it was typed.
import unicode
import ./words

pub fn is_signed(piece: Str) -> Bool {
  words.split(piece).any(it => words.begins_with_number(it))
    and key(piece).chars.any(c => c != ' ' and not words.is_letter_or_digit(c))
}

// "2." is how a plain number ends a sentence, and "②" is one in other lettering.
pub fn mimics_plain_number(piece: Str) -> Bool {
  spelling = key(piece)
  number = unicode.split_suffix_where(spelling, c => c is '.' | ',' | ';' | '!' | '?' | ' ').0
  words.is_number(number) and unicode.trim(piece).lower_ascii() != number
}

// Two signed pieces are the same if their keys are.
pub fn key(piece: Str) -> Text {
  var found = ""
  for c in words.plain_letters(unicode.trim(piece)).chars { extend_key(edit found, c) }
  found
}

// "38.5" is like "38,5". Neither extra spaces nor the mark that colors an emoji make a difference.
fn extend_key(edit so_far: Text, c: Char) {
  if c == '.' and so_far.bytes.last() is some('0'..='9') {
    so_far.push(',')
  } else if c != '\u{fe0f}' and not (c == ' ' and so_far.ends_with(" ")) {
    so_far.push_char(c)
  }
}

// `is_whole` has each beginning of a piece's key, and says whether that's a piece itself.
pub type Finder { is_whole: Map<Text, Bool> = Map() }

pub fn Finder.new() -> Finder { Finder {} }

pub fn Finder.add(edit self, piece: Str) {
  var beginning = ""
  for c in key(piece).chars {
    beginning.push_char(c)
    _ = @is_whole.get_or_insert(beginning, false)
  }

  @is_whole[beginning] = true
}

pub type Part = plain(Text) | piece(key: Text)

// Cuts a text into its pieces and what's between them. One with no piece is left just as it is.
pub fn Finder.parts(self, text: Str) -> List<Part> {
  if @is_whole.is_empty() { return [:plain(text)] }

  plain = words.plain_letters(text)
  var parts = List<Part>(), done = 0, before = ' '
  for (at, c) in unicode.char_indices(plain) {
    // There's no "-1" in "B1-1" or "B1--1", and no "6-7" in "5-6-7".
    follows_number = c.is_digit() and not before.is_space() and plain.get(at - 2) is some('0'..='9')
    begins_word = not words.is_letter_or_digit(before) and before != c and not follows_number
    if at >= done and begins_word and @longest_at(plain[at..]) is some((found, size)) {
      parts.push(:plain(plain[done..at]))
      parts.push(:piece(found))
      done = at + size
    }

    before = c
  }

  parts.push(:plain(if done == 0 { text } else { plain[done..] }))
  parts
}

// Returns the key of the longest piece that `text` begins with, and how many bytes it takes up.
fn Finder.longest_at(self, text: Str) -> (Text, Int)? {
  var beginning = "", longest: (Text, Int)? = none
  for (at, c) in unicode.char_indices(text) {
    extend_key(edit beginning, c)
    is_whole = @is_whole.get(beginning) else break
    end = at + c.utf8_size()
    if is_whole and not runs_on(text[end..]) { longest = (beginning, end) }
  }

  longest
}

// There's no "#2" in "#21" or "#2,5".
fn runs_on(rest: Str) -> Bool {
  (next, size) = rest.bytes.decode_char(0) else return false
  words.is_letter_or_digit(next) or (not next.is_space() and rest.get(size) is some('0'..='9'))
}
