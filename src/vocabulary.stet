// Gives each word of a comment its meaning, from the seller's shorthand, the catalog or everyday
// Indonesian, in that order of priority.
import json { Json }
import ./catalog { Catalog }
import ./indonesian
import ./signs
import ./token { Token, max_usual_quantity }
import ./versions { Version }
import ./words { Phrase, Words }

// What a piece of shorthand stands for. If it's empty, the shorthand is skipped.
pub type Meaning = Text where is_meaning(it), "must be at most 8 words, in at most 100 bytes"

// With `words.split(text).size` here, the prover can't follow an edit of a stored Setup.
fn is_meaning(text: Str) -> Bool { text.size <= 100 and words.key(text).words().count() <= 8 }

pub data Shorthand { word: Phrase, means: Meaning }
pub Shorthand is Json

pub type Vocabulary {
  phrases: Map<Text, List<Token>> = Map(),
  shorthand: Map<Text, Words> = Map(),  // The words that each piece stands for
  longest: Map<Text, Int> = Map(),  // The most words in a phrase or a piece that begins with a word
  codes: Set<Text> = Set(),  // Codes, and shorthand for them
  signed: Map<Text, Words> = Map(),  // Like `shorthand`, for pieces such as "#2"
  finder: signs.Finder = signs.Finder(),  // Finds those pieces
}

fn Vocabulary.define(edit self, phrase: Str, tokens: [Token]) {
  @phrases[phrase] = copy tokens
  @note_length(phrase)
}

fn Vocabulary.note_length(edit self, phrase: Str) {
  edit longest = @longest.get_or_insert(phrase.cut(' ').0, 0)
  longest = max(longest, phrase.words().count())
}

pub fn Vocabulary.new(for_sale: Catalog, shorthand: [Shorthand], version: Version) -> Vocabulary {
  var known = Vocabulary {}
  for phrase, tokens in indonesian.phrases { known.define(phrase, tokens) }
  for listing in for_sale.listings {
    named = listing.description
    if named.code is some(code) {
      known.define(code, [:code(code)])
      known.codes.add(code)
    }

    if named.color is some(color) { known.define_detail(color, "warna", :color(color)) }
    if named.size is some(size) { known.define_detail(size, "size ukuran uk", :size(size)) }
  }

  var signed = List<Shorthand>()
  for entry in shorthand {
    // An earlier release accepted such pieces.
    if version.has(:signed_shorthand) and signs.mimics_plain_number(entry.word) { continue }

    if version.has(:signed_shorthand) and signs.is_signed(entry.word) {
      signed.push(entry)
    } else {
      known.define_shorthand(words.key(entry.word), Words.of(entry.means))
    }
  }

  if not signed.is_empty() { known.define_all_signed(signed, for_sale) }

  // If there's an item G, "g jadi 2" may be a correction or a cancellation.
  for phrase, tokens in indonesian.phrases {
    (first, rest) = phrase.cut(' ')
    if rest is not none
        and known.tokens(first).any(it => it is :code(_) | :color(_) | :size(_))
        and known.phrases[phrase] == tokens {
      known.phrases[phrase].push(:unknown)
    }
  }

  known
}

fn Vocabulary.define_shorthand(edit self, piece: Str, meaning: Words) {
  if @tokens_of(meaning.all).filter(it => it is not :only) is [:code(_)] { @codes.add(piece) }
  @shorthand[piece] = copy meaning
  @note_length(piece)
}

fn Vocabulary.define_all_signed(edit self, shorthand: [Shorthand], for_sale: Catalog) {
  for entry in shorthand {
    @define_signed(entry.word, entry.means)

    // "G-1" may also be typed as "G 1", as long as that has no meaning of its own.
    unsigned = words.split(entry.word).filter(it => not words.is_mark(it))
    if not words.begins_with_number(unsigned[0]) and @tokens(unsigned.join(" ")).has(:unknown) {
      @define_shorthand(words.key(entry.word), Words.of(entry.means))
    }
  }

  // A color such as "merah #2" is a longer phrase than the piece "#2", so it comes first.
  for listing in for_sale.listings {
    for detail in [listing.label.color, listing.label.size] {
      if detail is some(name)
          and @finder.parts(name).size > 1
          and not @signed.has(signs.key(name)) {
        @define_signed(name, name)
      }
    }
  }
}

fn Vocabulary.define_signed(edit self, piece: Str, meaning: Str) {
  @signed[signs.key(piece)] = Words.of(meaning)
  @finder.add(piece)
}

// A color or a size that looks like a quantity is only known after a word such as "size".
fn Vocabulary.define_detail(edit self, detail: Str, prefixes: Str, token: Token) {
  is_like_quantity = detail.to_int() is some(number) and number <= max_usual_quantity
  if not is_like_quantity { @define(detail, [token]) }
  for prefix in prefixes.words() { @define("{prefix} {detail}", [token]) }
}

// A comment's words, both as typed and with its shorthand spelled out, and what they mean.
pub type Wording {
  typed: List<Text>,
  spelled: List<Text>,
  pub readonly tokens: List<Token>,
  pub readonly has_stray_pair: Bool,  // Two numbers are joined, and have no meaning together.
}

pub fn Vocabulary.wording(self, text: Str) -> Wording {
  var typed = List<Text>(), spelled = Words {}
  for part in @finder.parts(text) {
    match part {
      :plain(plain) => {
        found = words.split_comment(plain)
        @spell_out(found, edit spelled)
        typed.append(found.all)
      }
      :piece(key) => {
        spelled.extend(@signed[key])
        typed.append(words.split(key))
      }
    }
  }

  tokens = @tokens_of(spelled.all)
  has_stray_pair = @has_stray_pair(spelled)
  Wording { typed, spelled: spelled.all, tokens, has_stray_pair }
}

// Returns whether any joint is between two phrases, and not inside one.
fn Vocabulary.has_stray_pair(self, spelled: Words) -> Bool {
  if spelled.joints.is_empty() { return false }

  var at = 0
  while at < spelled.all.size {
    if spelled.joints.has(at) { return true }
    at += @phrase_at(spelled.all[at..], key => @phrases.has(key))?.1 else 1
  }

  false
}

pub fn Vocabulary.tokens(self, text: Str) -> List<Token> { @wording(text).tokens }

// Returns whether the comment has these words in a row. "|" separates the choices for one word.
pub fn Wording.has(self, phrase: [Str]) -> Bool {
  has_phrase(@typed, phrase) or has_phrase(@spelled, phrase)
}

fn has_phrase(said: [Text], phrase: [Str]) -> Bool {
  for first in phrase[0].split('|') {
    for at, word in said {
      if word.starts_with(first) and begins_with_phrase(said[at..], phrase) { return true }
    }
  }

  false
}

fn begins_with_phrase(said: [Text], phrase: [Str]) -> Bool {
  for at, choices in phrase {
    word = without_drawl(said.get(at) else return false)
    if not choices.split('|').any(it => it == word or it == word.trim_suffix("nya")) {
      return false
    }
  }

  true
}

// Replaces shorthand with its words, so that they can form a phrase with their neighbors.
fn Vocabulary.spell_out(self, typed: Words, edit spelled: Words) {
  var at = 0
  while at < typed.all.size {
    found = @phrase_at(typed.all[at..], key => @shorthand.has(key) or @phrases.has(key))
    (phrase, word_count) = found else (typed.all[at], 1)
    if found is not none and @shorthand.get(phrase) is some(meaning) {
      spelled.extend(meaning)
    } else {
      spelled.all.extend(typed.all[at..at + word_count])
    }

    at += word_count

    // In "B-1-2", the 1 is part of a code.
    if typed.joints.has(at) and not (@codes.has(phrase) and phrase[0].is_letter()) {
      spelled.joints.add(spelled.all.size)
    }
  }
}

fn Vocabulary.tokens_of(self, spelled: [Text]) -> List<Token> {
  var tokens = List<Token>(), at = 0
  while at < spelled.size {
    if @phrase_at(spelled[at..], key => @phrases.has(key)) is some((phrase, word_count)) {
      tokens.extend(@phrases[phrase])
      at += word_count
    } else {
      indonesian.add_unlisted(edit tokens, spelled[at])
      at += 1
    }
  }

  tokens
}

// Returns the key of the longest known phrase that `typed` begins with, and its number of words.
fn Vocabulary.phrase_at(self, typed: [Text], is_known: fn(Str) -> Bool) -> (Text, Int)? {
  first = typed[0]
  next = typed.get(1) else ""

  // One more, or "me too"?
  if first == "+" and indonesian.quantity_in(next) is not none { return none }

  for count in reverse 1..=min(@longest.get(first) else 0, typed.size) {
    key = words.key_of_words(typed[..count])
    if is_known(key) { return (key, count) }
  }

  // "A 3" or "A-3" is A3, but "A1 2" isn't A12.
  if next.to_u64() is not none and not first.bytes.any(b => b.is_digit()) {
    if @codes.has(first + next) and is_known(first + next) { return (first + next, 2) }
  }

  stem = without_drawl(first).trim_suffix("nya")
  if is_known(stem) { (stem, 1) } else { none }
}

// Turns "mauuu" into "mau".
fn without_drawl(word: Str) -> Str {
  var end = word.size
  while end > 2 and word[end - 1].is_letter() and word[end - 1] == word[end - 2] { end -= 1 }
  word[..end]
}
