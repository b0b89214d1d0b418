// Gives each word of a comment its meaning, from the seller's shorthand, the catalog or everyday
// Indonesian, in that order of priority.
import ./catalog { Catalog }
import ./indonesian
import ./phrasebook { Phrasebook }
import ./shorthand { Shorthand, Speller }
import ./token { Token }
import ./versions { Version }
import ./wording { Wording }

pub type Vocabulary { book: Phrasebook, speller: Speller }

pub fn Vocabulary.new(for_sale: Catalog, pieces: [Shorthand], version: Version) -> Vocabulary {
  var book = Phrasebook(for_sale)
  speller = Speller(pieces, for_sale, version, edit book)
  var known = Vocabulary { book, speller }

  // If there's an item G, "g jadi 2" may be a correction or a cancellation.
  for phrase, _ in indonesian.phrases {
    (first, rest) = phrase.cut(' ')
    if rest is not none and known.tokens(first).any(it => it is :code(_) | :color(_) | :size(_)) {
      known.book.distrust(phrase)
    }
  }

  known
}

pub fn Vocabulary.wording(self, text: Str) -> Wording {
  (typed, spelled) = @speller.spell_out(text, @book)
  Wording(typed, spelled, @book)
}

pub fn Vocabulary.tokens(self, text: Str) -> List<Token> { @wording(text).tokens }
