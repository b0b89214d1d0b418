// Turns words into tokens, by the catalog's phrases and the built-in ones, in that order of
// priority.
import ./catalog { Catalog }
import ./indonesian
import ./token { Token, max_usual_quantity }
import ./words { Words }

// `longest` and `codes` cover the seller's shorthand too, so that `phrase_at` can find it.
pub type Phrasebook {
  phrases: Map<Text, List<Token>> = Map(),
  longest: Map<Text, Int> = Map(),  // The most words in a phrase that begins with a word
  codes: Set<Text> = Set(),
}

pub fn Phrasebook.new(for_sale: Catalog) -> Phrasebook {
  var book = Phrasebook {}
  for phrase, tokens in indonesian.phrases { book.define(phrase, tokens) }
  for listing in for_sale.listings {
    named = listing.description
    if named.code is some(code) {
      book.define(code, [:code(code)])
      book.codes.add(code)
    }

    if named.color is some(color) { book.define_detail(color, "warna", :color(color)) }
    if named.size is some(size) { book.define_detail(size, "size ukuran uk", :size(size)) }
  }

  book
}

// A color or a size that looks like a quantity is only known after a word such as "size".
fn Phrasebook.define_detail(edit self, detail: Str, prefixes: Str, token: Token) {
  is_like_quantity = detail.to_int() is some(number) and number <= max_usual_quantity
  if not is_like_quantity { @define(detail, [token]) }
  for prefix in prefixes.words() { @define("{prefix} {detail}", [token]) }
}

fn Phrasebook.define(edit self, phrase: Str, tokens: [Token]) {
  @phrases[phrase] = copy tokens
  @note_length(phrase)
}

fn Phrasebook.note_length(edit self, phrase: Str) {
  edit longest = @longest.get_or_insert(phrase.cut(' ').0, 0)
  longest = max(longest, phrase.words().count())
}

pub fn Phrasebook.note_shorthand(edit self, piece: Str, meaning: Words) {
  if @tokens_of(meaning.all).filter(it => it is not :only) is [:code(_)] { @codes.add(piece) }
  @note_length(piece)
}

// Has a built-in phrase make its comment unclear, unless the catalog has redefined it.
pub fn Phrasebook.distrust(edit self, built_in: Str) {
  if @phrases[built_in] == indonesian.phrases[built_in] { @phrases[built_in].push(:unknown) }
}

pub fn Phrasebook.has(self, phrase: Str) -> Bool { @phrases.has(phrase) }

pub fn Phrasebook.is_code(self, phrase: Str) -> Bool { @codes.has(phrase) }

pub fn Phrasebook.tokens_of(self, spelled: [Text]) -> List<Token> {
  var tokens = List<Token>(), at = 0
  while at < spelled.size {
    if @phrase_at(spelled[at..], key => @phrases.has(key)) is some((phrase, word_count)) {
      tokens.extend(@phrases[phrase])
      at += word_count
    } else {
      indonesian.add_unlisted(edit tokens, spelled[at])
      at += 1
    }
  }

  tokens
}

// Returns the key of the longest known phrase that `typed` begins with, and its number of words.
pub fn Phrasebook.phrase_at(self, typed: [Text], is_known: fn(Str) -> Bool) -> (Text, Int)? {
  first = typed[0]
  next = typed.get(1) else ""

  // One more, or "me too"?
  if first == "+" and indonesian.quantity_in(next) is not none { return none }

  for count in reverse 1..=min(@longest.get(first) else 0, typed.size) {
    key = words.key_of_words(typed[..count])
    if is_known(key) { return (key, count) }
  }

  // "A 3" or "A-3" is A3, but "A1 2" isn't A12.
  if next.to_u64() is not none and not first.bytes.any(b => b.is_digit()) {
    if @codes.has(first + next) and is_known(first + next) { return (first + next, 2) }
  }

  stem = words.without_drawl(first).trim_suffix("nya")
  if is_known(stem) { (stem, 1) } else { none }
}

// Returns whether any joint is between two phrases, and not inside one.
pub fn Phrasebook.has_stray_pair(self, spelled: Words) -> Bool {
  if spelled.joints.is_empty() { return false }

  var at = 0
  while at < spelled.all.size {
    if spelled.joints.has(at) { return true }
    at += @phrase_at(spelled.all[at..], key => @phrases.has(key))?.1 else 1
  }

  false
}
