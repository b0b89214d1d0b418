// Puts a comment's tokens together. A wrong guess would take an item from another buyer, while an
// unclear comment keeps its place, so anything that has two readings fails with a Doubt.
import ./catalog { Description }
import ./doubt { Doubt }
import ./token { Quantity, Token, Verb, max_usual_quantity }
import ./versions { Version }

// What comes just before a clause: a word such as "dan", a comma, a word such as "batal", or none
// of those.
pub type Lead = joiner | pause | cancel | other

// Where a pause or a joiner comes between two things that a clause names. "semua" has a case of its
// own because version 1 doesn't count it as one of them.
pub type Split = nowhere | at_semua | between_names

// A split between names counts in every version, so it outranks the other.
fn Split.along_with(self, other: Split) -> Split {
  if self is :nowhere or other is :between_names { other } else { self }
}

pub data Clause {
  verb: Verb? = none,
  about: Description = Description {},
  quantity: Quantity? = none,
  is_everything: Bool = false,
  says_only: Bool = false,
  lead: Lead = :other,
  ahead_of_verb: Description = Description {},  // The part of `about` that came before the verb
  has_late_code: Bool = false,                  // The code came after a color or a size.
  split: Split = :nowhere,
  may_share: Description = Description {},  // What its neighbors name, perhaps for it too
}

// Returns whether the clause has no item, color, size, number or "semua".
pub fn Clause.is_bare(self) -> Bool {
  @about.is_empty() and @quantity is none and not @is_everything
}

fn Clause.names_something(self) -> Bool { not @about.is_empty() or @quantity is not none }

fn Clause.is_split(self, version: Version) -> Bool {
  @split is :between_names or (@split is :at_semua and version.has(:split_at_semua))
}

fn Clause.continues_item(self) -> Bool { @verb is none and @about.code is none }

// What the clause is about, if its neighbors do speak for it too.
pub fn Clause.in_full(self) -> Description { @about.completed_by(@may_share) }

pub type Sentence = chatter | requests(List<Clause>) | change(from: Clause, to: Clause)

// The kind of request that a sentence makes, unless it mixes kinds.
pub fn Sentence.kind(self) -> Verb? {
  match self {
    :chatter => none
    :change(_, _) => :change
    :requests(clauses) => {
      verb = try clauses.first()?.verb
      if clauses.all(it => it.verb == verb) { verb } else { none }
    }
  }
}

pub const max_clauses = 10

pub fn parse(tokens: [Token], version: Version) -> Sentence {
  if is_chatter(tokens) { return :chatter }
  if doubt_about_words(tokens) is some(found) { fail found }

  pivot = pivot_of_change(tokens) else return :requests(requests_in(tokens, version))

  // "ganti biru" leaves out what's replaced, and "merah ganti biru" gives it first.
  to = side_of_change(tokens[pivot + 1..])
  if to.verb == :cancel or (to.about.is_empty() and to.quantity is none) { fail Doubt.tangled }
  :change(side_of_change(tokens[..pivot]), to)
}

// If the comment is a change, returns the position of the word between its two sides.
pub fn pivot_of_change(tokens: [Token]) -> Size? {
  if not tokens.has(:verb(:change)) { return none }
  tokens.find_last_where(it => it is :verb(:change) | :toward)
}

pub fn is_chatter(tokens: [Token]) -> Bool {
  // A comment with a word such as "mau" or "batal" is never dropped.
  claim if tokens.any(it => it is :verb(_)) { not result }

  if tokens.any(it => it is :verb(_)) { return false }

  has_code = tokens.any(it => it is :code(_) | :unlisted_code)
  details = tokens.count(it => it is :color(_) | :size(_) | :quantity(_))
  if tokens.has(:question) { return not has_code or details == 0 }

  not has_code and details < if tokens.has(:unknown) { 2 } else { 1 }
}

fn doubt_about_words(tokens: [Token]) -> Doubt? {
  if tokens.has(:question) { return :maybe_question }
  if tokens.has(:unlisted_code) { return :unknown_item }
  if tokens.has(:unknown) { return :unknown_words }
  if not tokens.any(it => it is :verb(_) | :code(_)) { return :maybe_chatter }
  if tokens.has(:toward) and not tokens.has(:verb(:change)) { return :tangled }
  if tokens.any(it => it is :quantity(number) and not 1 <= number.count <= max_usual_quantity) {
    return :unusual_quantity
  }

  none
}

// Returns the clauses, each with its verb filled in.
fn requests_in(tokens: [Token], version: Version) -> List<Clause> {
  var clauses = clauses_in(tokens)
  starts_by_canceling = tokens.first_where(it => it is not :only) is some(:verb(:cancel))
  if clauses.size > 1 and is_tangled(clauses, starts_by_canceling) { fail Doubt.tangled }
  if may_cancel_too_much(clauses, says_only: tokens.has(:only)) { fail Doubt.cancel_or_keep }
  if has_verb_between_clauses(clauses) { fail Doubt.tangled }

  // "batal A3, biru aja" and "batal semua, biru aja" may both mean to keep the blue.
  for clause in clauses {
    if clause.verb == :cancel and clause.says_only and clause.is_split(version) {
      fail Doubt.cancel_or_keep
    }
  }

  fill_in(edit clauses)
  if clauses.any(it => it.is_everything and it.verb != :cancel) { fail Doubt.tangled }

  clauses
}

// Returns the clauses as they seem to be, with no check that they have just one reading.
pub fn loose_clauses(tokens: [Token]) -> List<Clause> {
  var clauses = clauses_in(tokens)
  fill_in(edit clauses)
  clauses
}

// Gives each clause the verb and the code that it leaves to its neighbors.
fn fill_in(edit clauses: List<Clause>) {
  note_what_may_be_shared(edit clauses)

  var verb = Verb.want, code: Text? = none
  for edit clause in clauses {
    verb = clause.verb else verb
    code = clause.about.code else code
    clause.about.code = code
    clause.verb = if verb is :want and clause.quantity?.is_extra == true { :add } else { verb }
  }
}

fn is_tangled(clauses: [Clause], starts_by_canceling: Bool) -> Bool {
  if clauses.size > max_clauses or clauses.any(it => it.about.is_empty()) { return true }

  // "A3 dan B1 batal" may or may not cancel A3.
  shares_cancel = clauses.any(it => it.verb == :cancel) and clauses.any(it => it.verb is none)
  if shares_cancel and not starts_by_canceling { return true }

  // "A3 merah dan biru 2" may be two in all, two of each, or one and two.
  for at in 1..clauses.size {
    is_uneven = (clauses[at].quantity is none) != (clauses[at - 1].quantity is none)
    if clauses[at].continues_item() and is_uneven { return true }
  }

  false
}

// A word of canceling carries on only to clauses that are joined to its own, and never in a comment
// with "aja". "batal A3, B1" and "batal A3 dan B1 aja" may both mean to keep B1.
fn may_cancel_too_much(clauses: [Clause], says_only: Bool) -> Bool {
  var verb = Verb.want, is_covered = false
  for clause in clauses {
    is_covered = verb is :cancel and not says_only and match clause.lead {
      :joiner => true
      // In "batal A3 dan B1 batal C7", B1's clause has the second "batal", but can spare it for C7.
      :cancel => is_covered
      :pause | :other => false
    }

    if verb is :cancel and clause.verb is none and not is_covered { return true }
    verb = clause.verb else verb
  }

  false
}

// In "batal A3 dan B1 mau C7", B1's clause has the "mau", which may be meant for C7 alone. That
// matters unless B1 would have had the same verb anyway.
fn has_verb_between_clauses(clauses: [Clause]) -> Bool {
  var carried = Verb.want
  for at, clause in clauses {
    verb = clause.verb else continue
    if verb != carried and may_pass_verb_on(clauses[at..]) { return true }
    carried = verb
  }

  false
}

// Returns whether the first clause's verb could begin the second. If that has a verb of its own, it
// has to be able to pass that on in turn.
fn may_pass_verb_on(clauses: [Clause]) -> Bool {
  for at in 1..clauses.size {
    (clause, next) = (clauses[at - 1], clauses[at])
    if clause.ahead_of_verb.is_empty() or next.lead is :joiner | :pause { return false }

    // "mau" may introduce another verb, as in "mau tambah C7".
    if next.verb is not none and next.ahead_of_verb.is_empty() { return clause.verb == :want }

    // In "A3 tambah merah 1 biru 1", what's on both sides of the verb is one item.
    if not clause.ahead_of_verb.has_detail() and next.about.code is none { return false }
    if next.verb is none { return true }
  }

  false
}

// "C7 hitam M dan L" may give one color for both sizes, and "merah dan biru A3" one code for both
// colors.
fn note_what_may_be_shared(edit clauses: List<Clause>) {
  for at in 1..clauses.size {
    if clauses[at].continues_item() { clauses[at].may_share = clauses[at - 1].in_full() }
  }

  first_code = clauses.find_where(it => it.about.code is not none)
  for at in reverse 1..clauses.size {
    later = clauses[at]
    if later.continues_item() or (later.verb is none and later.has_late_code and first_code == at) {
      clauses[at - 1].may_share = clauses[at - 1].may_share.completed_by(later.in_full())
    }
  }
}

fn side_of_change(tokens: [Token]) -> Clause {
  clauses = clauses_in(tokens.filter(it => it is not :verb(:change)))
  clause = clauses.first() else return Clause {}
  is_addition = clause.verb == :add or clause.quantity?.is_extra == true
  if clauses.size > 1 or clause.is_everything or is_addition { fail Doubt.tangled }

  clause
}

// A clause ends where one of its parts comes again. Tokens bind to their neighbors before they bind
// across a pause, so "A3, merah, 2" is one clause and "A3, 2 B1" is two.
fn clauses_in(tokens: [Token]) -> List<Clause> {
  var clauses = List<Clause>(), since_pause = List<Clause>(), lead = Lead.other
  for token in tokens {
    // There are too many already, even if the two on either side of the last pause become one.
    if clauses.size + since_pause.size > max_clauses + 1 { break }

    if token is :pause | :joiner {
      attach_across_pause(edit clauses, replace(edit since_pause, []))
    }

    if clause_of(token) is some(part) {
      // "aja" goes with what's before it, even after a pause.
      edit nearest = if token is :only and since_pause.is_empty() { clauses } else { since_pause }
      attach(edit nearest, Clause { ..part, lead })
    }

    lead = lead_after(token, lead)
  }

  attach_across_pause(edit clauses, since_pause)
  clauses
}

table lead_after(token: Token, before: Lead) -> Lead {
  :joiner        | _       => :joiner
  :pause         | :joiner => :joiner
  :pause         | _       => :pause
  :verb(:cancel) | _       => :cancel
  _              | _       => :other
}

fn attach_across_pause(edit clauses: List<Clause>, take later: List<Clause>) {
  if later.first() is some(next) and stands_apart(clauses, next) {
    clauses.append(later)
  } else {
    for clause in later { attach(edit clauses, clause, after_pause: true) }
  }
}

// Returns whether `next`, which follows a pause, is a clause of its own even if it would fit the
// last one.
fn stands_apart(clauses: [Clause], next: Clause) -> Bool {
  last = clauses.last() else return false

  // "batal, B1 aja" doesn't cancel B1.
  if last.verb == :cancel and last.is_bare() { return true }
  if next.about.code is none { return false }
  if next.lead is :joiner { return true }

  // "mau merah, B2" is one request, but "batal semua, B1" and "mau A3 merah, biru, B2" aren't.
  (last.is_everything or last.about.has_detail())
    and (clauses.size > 1 or last.verb == :cancel or next.verb == :cancel)
}

fn clause_of(token: Token) -> Clause? {
  match token {
    :verb(verb) => Clause { verb }
    :code(code) => Clause { about: Description { code } }
    :color(color) => Clause { about: Description { color } }
    :size(size) => Clause { about: Description { size } }
    :quantity(quantity) => Clause { quantity }
    :everything => Clause { is_everything: true }
    :only => Clause { says_only: true }
    :toward | :question | :pause | :joiner | :unlisted_code | :unknown => none
  }
}

fn attach(edit clauses: List<Clause>, next: Clause, after_pause: Bool = false) {
  if clauses.last() is some(last) and not last.clashes_with(next) {
    kept = last.split.along_with(next.split)
    clauses[clauses.size - 1] = Clause {
      verb: next.verb else last.verb,
      about: next.about.completed_by(last.about),
      quantity: next.quantity else last.quantity,
      is_everything: next.is_everything or last.is_everything,
      says_only: next.says_only or last.says_only,
      split: if after_pause { kept.along_with(last.split_from(next)) } else { kept },
      lead: last.lead,
      has_late_code: last.has_late_code
        or next.has_late_code
        or (next.about.code is not none and last.about.has_detail()),
      ahead_of_verb: if next.verb is none {
        last.ahead_of_verb
      } else {
        next.ahead_of_verb.completed_by(last.about)
      },
    }
  } else {
    clauses.push(next)
  }
}

// The split that a pause between the two would make.
fn Clause.split_from(self, next: Clause) -> Split {
  if @is_bare() or next.is_bare() { return :nowhere }
  if @names_something() and next.names_something() { :between_names } else { :at_semua }
}

fn Clause.clashes_with(self, next: Clause) -> Bool {
  // In "mau batal", "mau" only introduces the real verb.
  if @verb == :want and @is_bare() { return false }

  (@verb is not none and next.verb is not none)
    or (@about.code is not none and next.about.code is not none)
    or (@about.color is not none and next.about.color is not none)
    or (@about.size is not none and next.about.size is not none)
    or (@quantity is not none and next.quantity is not none)
}
