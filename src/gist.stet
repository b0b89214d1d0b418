// What a comment's words come to, however they're spelled, shortened or decorated. A request
// repeats another if the two have the same gist. Even a comment that can't be parsed has one.
import ./grammar { Clause }
import ./token { Token, Verb }

// Each thing is listed once. Their order tells "merah ganti biru" from "biru ganti merah", and
// "batal A3, mau B1" from "batal B1, mau A3".
pub type Gist {
  kinds: List<Verb> = [],
  codes: List<Text> = [],
  colors: List<Text> = [],
  sizes: List<Text> = [],
  counts: List<Size> = [],
  names_everything: Bool = false,
  names_unlisted_item: Bool,
}

pub Gist is Equal

// Returns none if no word adds, cancels or changes, since a plain claim can be repeated freely, or
// if there are more clauses than a comment that's understood can have.
pub fn Gist.of(tokens: [Token]) -> Gist? {
  if not tokens.any(is_beyond_claiming) { return none }

  is_change = tokens.has(:verb(:change))
  var clauses = grammar.loose_clauses(tokens.filter(it => it is not :verb(:change)))
  if clauses.size > grammar.max_clauses { return none }
  if not is_change { clauses.sort_by(sort_key) }

  var gist = Gist { names_unlisted_item: tokens.has(:unlisted_code) }
  for clause in clauses {
    gist.kinds.push_unique(if is_change { :change } else { clause.verb else :want })
    gist.add_names(clause)
  }

  gist
}

fn is_beyond_claiming(token: Token) -> Bool {
  token is :verb(:add | :cancel | :change) or (token is :quantity(number) and number.is_extra)
}

// The parts of a list may come in any order.
fn sort_key(clause: Clause) -> (Int, Text, Text, Text) {
  about = clause.in_full()
  (Int(clause.verb else :want), about.color else "", about.size else "", about.code else "")
}

fn Gist.add_names(edit self, clause: Clause) {
  if clause.about.code is some(code) { @codes.push_unique(code) }
  if clause.about.color is some(color) { @colors.push_unique(color) }
  if clause.about.size is some(size) { @sizes.push_unique(size) }
  if clause.quantity is some(quantity) { @counts.push_unique(quantity.count) }
  if clause.is_everything and clause.about.is_empty() { @names_everything = true }
}
