// Gives each word of a comment its meaning, from the seller's shorthand, the catalog or everyday
// Indonesian, in that order of priority.
import json { Json }
import ./catalog { Catalog }
import ./indonesian
import ./phrasebook { Phrasebook }
import ./signs
import ./token { Token }
import ./versions { Version }
import ./wording { Wording }
import ./words { Phrase, Words }

// What a piece of shorthand stands for. If it's empty, the shorthand is skipped.
pub type Meaning = Text where is_meaning(it), "must be at most 8 words, in at most 100 bytes"

// With `words.split(text).size` here, the prover can't follow an edit of a stored Setup.
fn is_meaning(text: Str) -> Bool { text.size <= 100 and words.key(text).words().count() <= 8 }

pub data Shorthand { word: Phrase, means: Meaning }
pub Shorthand is Json

pub type Vocabulary {
  book: Phrasebook,
  shorthand: Map<Text, Words> = Map(),    // The words that each piece stands for
  signed: Map<Text, Words> = Map(),       // Like `shorthand`, for pieces such as "#2"
  finder: signs.Finder = signs.Finder(),  // Finds those pieces
}

pub fn Vocabulary.new(for_sale: Catalog, shorthand: [Shorthand], version: Version) -> Vocabulary {
  var known = Vocabulary { book: Phrasebook(for_sale) }
  var signed = List<Shorthand>()
  for entry in shorthand {
    // An earlier release accepted such pieces.
    if version.has(:signed_shorthand) and signs.mimics_plain_number(entry.word) { continue }

    if version.has(:signed_shorthand) and signs.is_signed(entry.word) {
      signed.push(entry)
    } else {
      known.define_shorthand(words.key(entry.word), Words.of(entry.means))
    }
  }

  if not signed.is_empty() { known.define_all_signed(signed, for_sale) }

  // If there's an item G, "g jadi 2" may be a correction or a cancellation.
  for phrase, _ in indonesian.phrases {
    (first, rest) = phrase.cut(' ')
    if rest is not none and known.tokens(first).any(it => it is :code(_) | :color(_) | :size(_)) {
      known.book.distrust(phrase)
    }
  }

  known
}

fn Vocabulary.define_shorthand(edit self, piece: Str, meaning: Words) {
  @book.note_shorthand(piece, meaning)
  @shorthand[piece] = copy meaning
}

fn Vocabulary.define_all_signed(edit self, shorthand: [Shorthand], for_sale: Catalog) {
  for entry in shorthand {
    @define_signed(entry.word, entry.means)

    // "G-1" may also be typed as "G 1", as long as that has no meaning of its own.
    unsigned = words.split(entry.word).filter(it => not words.is_mark(it))
    if not words.begins_with_number(unsigned[0]) and @tokens(unsigned.join(" ")).has(:unknown) {
      @define_shorthand(words.key(entry.word), Words.of(entry.means))
    }
  }

  // A color such as "merah #2" is a longer phrase than the piece "#2", so it comes first.
  for listing in for_sale.listings {
    for detail in [listing.label.color, listing.label.size] {
      if detail is some(name)
          and @finder.parts(name).size > 1
          and not @signed.has(signs.key(name)) {
        @define_signed(name, name)
      }
    }
  }
}

fn Vocabulary.define_signed(edit self, piece: Str, meaning: Str) {
  @signed[signs.key(piece)] = Words.of(meaning)
  @finder.add(piece)
}

pub fn Vocabulary.wording(self, text: Str) -> Wording {
  var typed = List<Text>(), spelled = Words {}
  for part in @finder.parts(text) {
    match part {
      :plain(plain) => {
        found = words.split_comment(plain)
        @spell_out(found, edit spelled)
        typed.append(found.all)
      }
      :piece(key) => {
        spelled.extend(@signed[key])
        typed.append(words.split(key))
      }
    }
  }

  Wording(typed, spelled, @book)
}

pub fn Vocabulary.tokens(self, text: Str) -> List<Token> { @wording(text).tokens }

// Replaces shorthand with its words, so that they can form a phrase with their neighbors.
fn Vocabulary.spell_out(self, typed: Words, edit spelled: Words) {
  var at = 0
  while at < typed.all.size {
    found = @book.phrase_at(typed.all[at..], key => @shorthand.has(key) or @book.has(key))
    (phrase, word_count) = found else (typed.all[at], 1)
    if found is not none and @shorthand.get(phrase) is some(meaning) {
      spelled.extend(meaning)
    } else {
      spelled.all.extend(typed.all[at..at + word_count])
    }

    at += word_count

    // In "B-1-2", the 1 is part of a code.
    if typed.joints.has(at) and not (@book.is_code(phrase) and phrase[0].is_letter()) {
      spelled.joints.add(spelled.all.size)
    }
  }
}
