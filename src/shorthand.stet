// The seller's shorthand: what kinds there are, and how a comment's is spelled out.
import json { Json }
import ./catalog { Catalog }
import ./phrasebook { Phrasebook }
import ./signs
import ./versions { Version }
import ./words { Phrase, Words }

// What a piece of shorthand stands for. If it's empty, the shorthand is skipped.
pub type Meaning = Text where is_meaning(it), "must be at most 8 words, in at most 100 bytes"

// With `words.split(text).size` here, the prover can't follow an edit of a stored Setup.
fn is_meaning(text: Str) -> Bool { text.size <= 100 and words.key(text).words().count() <= 8 }

pub data Shorthand { word: Phrase, means: Meaning }
pub Shorthand is Json

// A plain piece such as "mrh" is found among a comment's words, and a signed one such as "#2" in
// its text. One such as "2." can't be told from a plain number.
type Kind = plain | signed | like_a_number

fn Shorthand.kind(self) -> Kind {
  if signs.mimics_plain_number(@word) { return :like_a_number }
  if signs.is_signed(@word) { :signed } else { :plain }
}

pub type Flaw = like_a_number | defined_twice

// Returns the first piece that has a flaw, by its position.
pub fn first_flaw(pieces: [Shorthand]) -> (Size, Flaw)? {
  var defined = Set<Text>()
  for at, piece in pieces {
    key = match piece.kind() {
      :plain => words.key(piece.word)
      :signed => signs.key(piece.word)
      :like_a_number => return (at, :like_a_number)
    }

    if not defined.add(key) { return (at, :defined_twice) }
  }

  none
}

// The maps have the words that each piece stands for, by its key.
pub type Speller {
  plain: Map<Text, Words> = Map(),
  signed: Map<Text, Words> = Map(),
  finder: signs.Finder = signs.Finder(),  // Finds the signed pieces
}

// The plain pieces are noted in `book`, which has to be the one that's later passed to `spell_out`.
pub fn Speller.new(
  pieces: [Shorthand],
  for_sale: Catalog,
  version: Version,
  edit book: Phrasebook,
) -> Speller {
  var speller = Speller {}, signed = List<Shorthand>()
  for piece in pieces {
    kind = if version.has(:signed_shorthand) { piece.kind() } else { Kind.plain }
    match kind {
      :plain => speller.define_plain(piece, edit book)
      :signed => signed.push(piece)
      :like_a_number => {}  // An earlier release accepted these.
    }
  }

  for piece in signed {
    speller.define_signed(piece.word, piece.means)
    if speller.may_go_unsigned(piece.word, book) { speller.define_plain(piece, edit book) }
  }

  if not signed.is_empty() { speller.protect_details(for_sale) }
  speller
}

fn Speller.define_plain(edit self, piece: Shorthand, edit book: Phrasebook) {
  (key, meaning) = (words.key(piece.word), Words.of(piece.means))
  book.note_shorthand(key, meaning)
  @plain[key] = meaning
}

fn Speller.define_signed(edit self, word: Str, meaning: Str) {
  @signed[signs.key(word)] = Words.of(meaning)
  @finder.add(word)
}

// "G-1" may also be typed as "G 1", as long as that has no meaning of its own.
fn Speller.may_go_unsigned(self, word: Str, book: Phrasebook) -> Bool {
  unsigned = words.split(word).filter(it => not words.is_mark(it))
  if words.begins_with_number(unsigned[0]) { return false }

  (_, spelled) = @spell_out(unsigned.join(" "), book)
  book.tokens_of(spelled.all).has(:unknown)
}

// A color such as "merah #2" is a longer phrase than the piece "#2", so it comes first.
fn Speller.protect_details(edit self, for_sale: Catalog) {
  for listing in for_sale.listings {
    for detail in [listing.label.color, listing.label.size] {
      if detail is some(name)
          and @finder.parts(name).size > 1
          and not @signed.has(signs.key(name)) {
        @define_signed(name, name)
      }
    }
  }
}

// Returns a comment's words as they were typed, and with shorthand replaced by its words, so that
// those can form a phrase with their neighbors.
pub fn Speller.spell_out(self, text: Str, book: Phrasebook) -> (List<Text>, Words) {
  var typed = List<Text>(), spelled = Words {}
  for part in @finder.parts(text) {
    match part {
      :plain(plain) => {
        found = words.split_comment(plain)
        @spell_out_plain(found, book, edit spelled)
        typed.append(found.all)
      }
      :piece(key) => {
        spelled.extend(@signed[key])
        typed.append(words.split(key))
      }
    }
  }

  (typed, spelled)
}

fn Speller.spell_out_plain(self, typed: Words, book: Phrasebook, edit spelled: Words) {
  var at = 0
  while at < typed.all.size {
    found = book.phrase_at(typed.all[at..], key => @plain.has(key) or book.has(key))
    (phrase, word_count) = found else (typed.all[at], 1)
    if found is not none and @plain.get(phrase) is some(meaning) {
      spelled.extend(meaning)
    } else {
      spelled.all.extend(typed.all[at..at + word_count])
    }

    at += word_count

    // In "B-1-2", the 1 is part of a code.
    if typed.joints.has(at) and not (book.is_code(phrase) and phrase[0].is_letter()) {
      spelled.joints.add(spelled.all.size)
    }
  }
}
