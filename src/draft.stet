// Replays a sale's log from the start, to find who gets what. A draft is never stored, so a comment
// that's uploaded or understood late has the effect that it would have had on time.
part proofs/draft

import ./allocation { Claim, Share, units_before }
import ./catalog { Catalog, Items }
import ./cautions { Candidate }
import ./doubt { Doubt }
import ./gist { Gist }
import ./grammar
import ./interpreter { Context, Previous }
import ./log { LoggedComment }
import ./resolution
import ./shorthand { Shorthand }
import ./showings { Schedule, Showing }
import ./token { Verb }
import ./versions { Version }
import ./vocabulary { Vocabulary }
import ./wishlist { Wish, Wishlist, only_lowers, only_raises }
import ./wording { Wording }

pub type Glossary = List<Shorthand> where it.size <= 1_000
pub type Showings = List<Showing> where it.size <= 1_000

// What the comments are read against.
pub data Setup { items: Items = [], shorthand: Glossary = [], showings: Showings = [] }

// Chatter is ignored, and a comment that the seller resolves with no actions is dismissed. An
// applied comment has no kind if it mixes kinds of request.
pub type Outcome = ignored | dismissed | unclear(Doubt) | applied(wishes: List<Wish>, kind: Verb?)

// `comments` and `outcomes` are by place, and `queues` is by variant.
pub type Draft {
  pub readonly for_sale: Catalog,
  pub readonly comments: List<LoggedComment>,
  pub readonly outcomes: List<Outcome>,
  pub readonly queues: List<List<Share>>,
}
  claim @queues.size == @for_sale.listings.size and @outcomes.size == @comments.size
  claim every variant, queue in @queues {
    queue.sum(it => it.granted) <= @for_sale.listings[variant].stock
  }
  // The stock goes to the earliest comments.
  claim log.is_in_order(@comments)
  claim every variant, queue in @queues {
    allocation.is_served_in_order(@for_sale.listings[variant].stock, queue)
  }
  // A queue has just the units that each buyer's applied comments leave them, each in its place.
  claim every queue in @queues { queue.all(it => it.place < @comments.size) }
  claim every variant, queue in @queues {
    every buyer: Text {
      every cutoff: Size {
        queued(queue, @comments, buyer, cutoff)
          == standing(@comments, @outcomes, buyer, variant, cutoff)
      }
    }
  }

pub fn Draft.new(
  setup: Setup,
  take comments: List<LoggedComment>,
  version: Version = versions.current,
) -> Draft {
  claim is_permutation(result.comments, old comments)
  claim identical(result.for_sale, Catalog(setup.items))
  claim result.for_sale.listings.map(it => it.stock) == catalog.stocks_of(setup.items)

  // A resolved comment is dismissed or applied in its own place, unless the catalog has changed.
  claim every place, logged in result.comments {
    follows_resolution(logged, result.outcomes[place], result.for_sale)
  }

  log.sort(edit comments)
  for_sale = Catalog(setup.items)
  reader = Reader {
    for_sale,
    known: Vocabulary(for_sale, setup.shorthand, version),
    schedule: Schedule(setup.showings),
    version,
  }

  var buyers = Map<Text, Buyer>(), outcomes = List<Outcome>()
  for place, logged in comments {
    invariant outcomes.size == place
    invariant every _, known in buyers { known.wanted.is_up_to(place) }
    invariant every _, known in buyers { known.previous.can_be_taken_back(known.wanted) }
    invariant every name, known in buyers { is_own(known.wanted, comments, name) }
    invariant every done, outcome in outcomes {
      follows_resolution(comments[done], outcome, for_sale)
    }

    invariant has_replayed(buyers, comments, outcomes)

    edit buyer = buyers.get_or_insert_by(logged.comment.buyer, () => Buyer { wanted: Wishlist() })
    wording = reader.known.wording(logged.comment.text)
    said = Gist.of(wording.tokens)
    is_repeat = said is not none and said == buyer.last_said
    outcome = reader.outcome(logged, wording, is_repeat, buyer) catch reason {
      Outcome.unclear(reason)
    }

    buyer.follow(outcome, place, for_sale)

    // Chatter that the seller dismisses is still chatter.
    if outcome is :applied(_, _) or not grammar.is_chatter(wording.tokens) {
      buyer.last_said = said
      buyer.is_repeating = outcome is :unclear(:repeated)
    }

    outcomes.push(outcome)
  }

  claims = claims_by_variant(buyers, for_sale.listings.size, proof_only(comments))
  queues = queues_for(for_sale, claims)
  prove every variant, queue in queues {
    every buyer: Text {
      every cutoff: Size {
        queued(queue, comments, buyer, cutoff) == claimed(claims[variant], comments, buyer, cutoff)
      }
    }
  } by {
    queue_has_the_claims(queue, claims[variant], comments, buyer, cutoff)
  }

  Draft { for_sale, comments, outcomes, queues }
}

pub fn Draft.unclear_count(self) -> Int { @outcomes.count(it => it is :unclear(_)) }

pub fn Draft.into_inputs(take self) -> (Catalog, List<LoggedComment>) {
  Draft { for_sale, comments, .. } = take self
  (for_sale, comments)
}

type Reader { for_sale: read Catalog, known: Vocabulary, schedule: Schedule, version: Version }

fn Reader.outcome(
  self,
  logged: LoggedComment,
  wording: Wording,
  is_repeat: Bool,
  buyer: Buyer,
) -> Outcome {
  proved require buyer.previous.can_be_taken_back(buyer.wanted)

  // A resolved comment does what the seller said, whatever its text is.
  claim if logged.resolution is some(actions) {
    if actions.is_empty() {
      succeeds and result is :dismissed
    } else if actions.all(it => it.variant(@for_sale) is not none) {
      succeeds
        and result is :applied(wishes, _)
        and wishes == resolution.wishes(actions, @for_sale, buyer.wanted)
    }
  }

  claim if succeeds and result is :applied(wishes, some(:cancel)) {
    only_lowers(wishes, buyer.wanted)
  }

  claim if succeeds and result is :applied(wishes, some(:want | :add)) {
    only_raises(wishes, buyer.wanted)
  }

  // A repeat leaves its buyer's totals alone, unless it's a correction or the seller resolves it.
  claim if is_repeat
      and logged.resolution is none
      and succeeds
      and result is :applied(wishes, kind) {
    (kind == :change and wishes.size == 1)
      or (only_lowers(wishes, buyer.wanted) and only_raises(wishes, buyer.wanted))
  }

  if logged.resolution is some(actions) {
    if actions.is_empty() { return :dismissed }
    return :applied(resolution.wishes(actions, @for_sale, buyer.wanted), resolution.kind(actions))
  }

  sentence = grammar.parse(wording.tokens, @version)
  if sentence is :chatter { return :ignored }

  // A third "tambah 1" has no item to go by, since the second is unclear, but that's not the point.
  if is_repeat and buyer.is_repeating { fail Doubt.repeated }

  on_screen = @schedule.on_screen(logged.comment.at)
  context = Context {
    for_sale: @for_sale,
    wanted: buyer.wanted,
    topic: buyer.topic,
    previous: buyer.previous,
    on_screen,
  }

  wishes = context.wishes(sentence)
  is_correction = sentence is :change(_, _) and wishes.size == 1
  candidate = Candidate {
    text: logged.comment.text,
    wording,
    wishes,
    is_repeat: is_repeat and not is_correction,
  }

  if cautions.doubt_about(candidate, context, @version) is some(found) { fail found }

  :applied(wishes, sentence.kind())
}

type Buyer {
  wanted: Wishlist,
  topic: Text? = none,
  previous: Previous = :other,
  last_said: Gist? = none,     // The words of their previous request, whatever became of it
  is_repeating: Bool = false,  // That request was left for the seller as a repeat.
}

fn Buyer.follow(edit self, outcome: Outcome, place: Size, for_sale: Catalog) {
  proved require @wanted.is_up_to(place)
  proved require @previous.can_be_taken_back(@wanted)
  proved require if outcome is :applied(wishes, some(:add)) { only_raises(wishes, @wanted) }
  claim @previous.can_be_taken_back(@wanted)
  claim @wanted.is_up_to(place)
  claim if outcome is :applied(wishes, _) { has_followed(old @wanted, @wanted, wishes, place) }

  // An unclear comment leaves its buyer's claims, and their places, as they were.
  claim if outcome is not :applied(_, _) { identical(@wanted, old @wanted) }

  // A bare cancellation goes by the last comment that wasn't chatter, and only if that was a plain
  // claim or addition. Taking back an addition restores the totals that it found.
  claim match outcome {
    :ignored => identical(self, old self)
    :applied(_, some(:want)) => @previous is :claimed
    :applied(wishes, some(:add)) => @previous is :added(before)
      and before.size == wishes.size
      and every at, wish in before {
        wish.variant == wishes[at].variant and wish.total == (old @wanted).total(wish.variant)
      }
    else => @previous is :other
  }

  // A follow-up is only about an item that this comment was about.
  claim if outcome is not :ignored and @topic is some(code) {
    outcome is :applied(wishes, _) and is_just_about(wishes, code, for_sale)
  }

  match outcome {
    :ignored => {}
    // A "batal" that comes next may be about this comment, and not the one before it.
    :unclear(_) | :dismissed => {
      @topic = none
      @previous = :other
    }
    :applied(wishes, kind) => {
      @previous = match kind {
        some(:want) => :claimed
        some(:add) => :added(wishes.map(it => Wish { ..it, total: @wanted.total(it.variant) }))
        some(:cancel | :change) | none => :other
      }

      for at, wish in wishes {
        invariant @wanted.is_up_to(place)
          and has_followed(old @wanted, @wanted, wishes[..at], place)

        invariant if kind == :add {
          every variant: Size { @wanted.total(variant) >= (old @wanted).total(variant) }
        }

        @wanted.apply(wish, place)
      }

      @topic = topic_of(wishes, for_sale)
    }
  }
}

// The item that the wishes are about, if there's just one. After a swap, it's the new one.
fn topic_of(wishes: [Wish], for_sale: Catalog) -> Text? {
  claim if result is some(code) { is_just_about(wishes, code, for_sale) }

  only_cancels = wishes.all(it => it.total == 0)
  codes = wishes
    .filter(it => only_cancels or it.total > 0)
    .map(it => for_sale.listings[it.variant].description.code)
  first = try codes.first()
  if codes.all(code => code == first) { first } else { none }
}

fn claims_by_variant(
  buyers: Map<Text, Buyer>,
  variant_count: Size,
  comments: ProofOnly<List<LoggedComment>>,
) -> List<List<Claim>> {
  proved require every name, buyer in buyers { is_own(buyer.wanted, comments, name) }
  claim result.size == variant_count
  claim every listed in result { listed.all(it => it.place < comments.size) }
  claim every variant, listed in result {
    every name: Text {
      every cutoff: Size {
        claimed(listed, comments, name, cutoff) == wished(buyers, name, variant, cutoff)
      }
    }
  }

  var claims = List.filled(variant_count, List<Claim>())
  for owner, buyer in buyers {
    invariant claims.size == variant_count
    invariant every listed in claims { listed.all(it => it.place < comments.size) }
    invariant every variant, listed in claims {
      every name: Text {
        every cutoff: Size {
          claimed(listed, comments, name, cutoff)
            == if _rest.has(name) { 0 } else { wished(buyers, name, variant, cutoff) }
        }
      }
    }

    spec before = claims
    add_claims(edit claims, buyer.wanted)
    prove every variant, listed in claims {
      every name: Text {
        every cutoff: Size {
          claimed(listed, comments, name, cutoff)
            == claimed(before[variant], comments, name, cutoff)
              + if name == owner { wished(buyers, name, variant, cutoff) } else { 0 }
        }
      }
    } by {
      own_claims(before[variant], buyer.wanted.claims(variant), comments, owner, name, cutoff)
    }
  }

  claims
}

fn add_claims(edit claims: List<List<Claim>>, wanted: Wishlist) {
  claim claims.size == old claims.size
  claim every variant, listed in claims { listed == (old claims)[variant] + wanted.claims(variant) }

  variants = wanted.variants()
  for at, variant in variants {
    invariant every other, listed in claims {
      listed
        == if variants[..at].has(other) {
          (old claims)[other] + wanted.claims(other)
        } else {
          (old claims)[other]
        }
    }

    claims[variant].extend(wanted.claims(variant))
  }
}

fn queues_for(for_sale: Catalog, claims: [List<Claim>]) -> List<List<Share>> {
  claim result.size == for_sale.listings.size and result.size <= claims.size
  claim every variant, queue in result {
    queue == allocation.allocate(for_sale.listings[variant].stock, claims[variant])
  }

  var queues = List<List<Share>>()
  for variant, listing in for_sale.listings {
    queues.push(allocation.allocate(listing.stock, claims[variant]))
  }

  queues
}

// ## The terms of a Draft's claims

spec fn follows_resolution(logged: LoggedComment, outcome: Outcome, for_sale: Catalog) -> Bool {
  actions = logged.resolution else return true
  if actions.is_empty() { return outcome is :dismissed }
  actions.any(it => it.variant(for_sale) is none) or outcome is :applied(_, _)
}

pub spec fn is_by(comments: [LoggedComment], place: Int, buyer: Str) -> Bool {
  comments.get(place) is some(logged) and logged.comment.buyer == buyer
}

// The buyer's units in the queue, granted or waiting, whose places are before `cutoff`.
pub spec fn queued(queue: [Share], comments: [LoggedComment], buyer: Str, cutoff: Int) -> Int {
  queue.sum(it => if it.place < cutoff and is_by(comments, it.place, buyer) {
    it.granted + it.waiting
  } else {
    0
  })
}

// How many of those there should be. Only the buyer's own applied comments count.
pub spec fn standing(
  comments: [LoggedComment],
  outcomes: [Outcome],
  buyer: Str,
  variant: Int,
  cutoff: Int,
) -> Int {
  claim result >= 0

  last = outcomes.last() else return 0
  place = outcomes.size - 1
  earlier = standing(comments, outcomes[..place], buyer, variant, cutoff)
  if last is :applied(wishes, _) and is_by(comments, place, buyer) {
    after_wishes(earlier, wishes, variant, place < cutoff)
  } else {
    earlier
  }
}

// A wish that's ahead of the cutoff gives the total. One that's behind it can only lower it.
pub spec fn after_wishes(units: Int, wishes: [Wish], variant: Int, is_ahead: Bool) -> Int {
  claim if units >= 0 { result >= 0 }

  last = wishes.last() else return units
  earlier = after_wishes(units, wishes[..wishes.size - 1], variant, is_ahead)
  if last.variant != variant {
    earlier
  } else if is_ahead {
    last.total
  } else {
    min(earlier, last.total)
  }
}

// The wishes name this item, and leave the buyer wanting no other that they name.
spec fn is_just_about(wishes: [Wish], code: Text, for_sale: Catalog) -> Bool {
  wishes.any(it => for_sale.listings.get(it.variant)?.description.code == code)
    and wishes.all(
      it => it.total == 0 or for_sale.listings.get(it.variant)?.description.code == code
    )
}
