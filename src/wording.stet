// A comment's words, both as typed and with its shorthand spelled out, and what they mean.
import ./phrasebook { Phrasebook }
import ./token { Token }
import ./words { Words }

pub type Wording {
  typed: List<Text>,
  spelled: List<Text>,
  pub readonly tokens: List<Token>,
  pub readonly has_stray_pair: Bool,  // Two numbers are joined, and have no meaning together.
}

pub fn Wording.new(take typed: List<Text>, take spelled: Words, book: Phrasebook) -> Wording {
  (tokens, has_stray_pair) = (book.tokens_of(spelled.all), book.has_stray_pair(spelled))
  Wording { typed, spelled: spelled.all, tokens, has_stray_pair }
}

// Returns whether the comment has these words in a row. "|" separates the choices for one word.
pub fn Wording.has(self, phrase: [Str]) -> Bool {
  has_phrase(@typed, phrase) or has_phrase(@spelled, phrase)
}

fn has_phrase(said: [Text], phrase: [Str]) -> Bool {
  for first in phrase[0].split('|') {
    for at, word in said {
      if word.starts_with(first) and begins_with_phrase(said[at..], phrase) { return true }
    }
  }

  false
}

fn begins_with_phrase(said: [Text], phrase: [Str]) -> Bool {
  for at, choices in phrase {
    word = words.without_drawl(said.get(at) else return false)
    if not choices.split('|').any(it => it == word or it == word.trim_suffix("nya")) {
      return false
    }
  }

  true
}
