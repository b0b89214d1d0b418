// Reasons to leave a comment for the seller, though it has a reading that could be applied. It may
// be a repeat, or have wording that the grammar passes over.
import ./doubt { Doubt }
import ./grammar
import ./interpreter { Context }
import ./showings { OnScreen }
import ./token { Token }
import ./versions { Version }
import ./wishlist { Wish, only_lowers, only_raises }
import ./wording { Wording }

// A comment, and what it would do. A repeat of a correction is harmless, so it isn't `is_repeat`.
pub data Candidate { text: Str, wording: read Wording, wishes: [Wish], is_repeat: Bool }

// A comment shows just one doubt, which is the first of these that fits.
pub fn doubt_about(candidate: Candidate, context: Context, version: Version) -> Doubt? {
  claim if candidate.is_repeat and result is none {
    only_lowers(candidate.wishes, context.wanted) and only_raises(candidate.wishes, context.wanted)
  }

  Candidate { text, wording, wishes, is_repeat } = candidate
  if crosses.any(it => text.contains(it)) { return :cross }
  if arrows.any(it => text.contains(it)) { return :arrow }
  if is_repeat and wishes.any(it => it.total != context.wanted.total(it.variant)) {
    return :repeated
  }

  if not version.has(:phrase_cautions) { return none }

  if may_be_two_requests(wording, wishes, context) { return :one_request_or_two }
  if may_point_elsewhere(wording, context.on_screen) { return :this_one }
  if says_the_other(wording) { return :the_other_one }
  if wording.has_stray_pair { return :joined_numbers }

  none
}

// `words.split` skips these, though they may turn a request around.
const crosses: List<Text> = ["❌", "❎", "✖", "🚫"]
const arrows: List<Text> = ["->", "=>", "→", "➡", "－＞", "＝＞"]

// The grammar takes all that follows a word of change as one thing, so "B1 jadi 2, mau D4" would
// swap B1 for two D4.
fn may_be_two_requests(wording: Wording, wishes: [Wish], context: Context) -> Bool {
  pivot = grammar.pivot_of_change(wording.tokens) else return false
  rest = wording.tokens[pivot + 1..]
  says_swap = wording.has(["ganti|tukar|tuker"])

  // In "B1 jadi 2 D4", the number may raise B1, with nothing to mark where the claim begins.
  if not says_swap
      and wishes is [given_up, _]
      and rest.find_where(it => it is :quantity(_)) is some(at)
      and rest[at] is :quantity(number)
      and number.count > context.wanted.total(given_up.variant)
      and rest[at..].any(is_name) {
    return true
  }

  // A break only leads in to the new thing in "B1 tukar sama D4" or "ralat, biru".
  opens_comment = not wording.tokens[..pivot].any(is_name_or_number)
  var has_named = false
  for at, token in rest {
    if is_name_or_number(token) { has_named = true }
    leads_in = if says_swap { not has_named } else { opens_comment and at == 0 }
    if token is :pause | :joiner | :verb(:want) and not leads_in {
      return rest[at + 1..].any(it => is_name(it) or it is :verb(:want))
    }
  }

  false
}

// "ini" has no token, so "B1 aja, yg ini batal" would cancel B1.
fn may_point_elsewhere(wording: Wording, on_screen: OnScreen) -> Bool {
  wording.has(["ini"]) and wording.tokens.any(it => it is :code(code) and on_screen != :one(code))
}

// The grammar would take the number in these for a quantity.
fn says_the_other(wording: Wording) -> Bool {
  wording.has(["satunya"])
    or wording.has(["satu", "nya"])
    or wording.has(["yg|yang", "satu|1", "lagi|nya"])
}

fn is_name(token: Token) -> Bool { token is :code(_) | :color(_) | :size(_) }

fn is_name_or_number(token: Token) -> Bool { is_name(token) or token is :quantity(_) }
