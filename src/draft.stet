// Replays a sale's log from the start, to find who gets what. A draft is never stored, so a comment
// that's uploaded or understood late has the effect that it would have had on time.
import ./allocation { Claim, Share }
import ./catalog { Catalog, Items }
import ./doubt { Doubt }
import ./grammar
import ./interpreter { Context, Previous }
import ./log { Entry }
import ./resolution
import ./showings { Schedule, Showing }
import ./vocabulary { Shorthand, Verb, Vocabulary }
import ./wishlist { Wish, Wishlist }

pub type Glossary = List<Shorthand> where it.size <= 1_000
pub type Showings = List<Showing> where it.size <= 1_000

// What the comments are read against.
pub data Setup { items: Items = [], shorthand: Glossary = [], showings: Showings = [] }

// Chatter is ignored, and a comment that the seller resolves with no actions is dismissed. An
// applied comment has no kind if it mixes kinds of request.
pub type Outcome = ignored | dismissed | unclear(Doubt) | applied(wishes: List<Wish>, kind: Verb?)

// `entries` and `outcomes` are by place, and `queues` is by variant.
pub type Draft {
  pub readonly for_sale: Catalog,
  pub readonly entries: List<Entry>,
  pub readonly outcomes: List<Outcome>,
  pub readonly queues: List<List<Share>>,
}
  claim @queues.size == @for_sale.listings.size
  claim every variant, queue in @queues {
    queue.sum(it => it.granted) <= @for_sale.listings[variant].stock
  }

pub fn Draft.new(setup: Setup, take entries: List<Entry>) -> Draft {
  log.sort(edit entries)
  for_sale = Catalog(setup.items)
  reader = Reader {
    for_sale,
    known: Vocabulary(for_sale, setup.shorthand),
    schedule: Schedule(setup.showings),
  }

  var buyers = Map<Text, Buyer>(), outcomes = List<Outcome>()
  for place, entry in entries {
    invariant every _, known in buyers { known.wanted.is_up_to(place) }

    edit buyer = buyers.get_or_insert_by(entry.comment.buyer, () => Buyer { wanted: Wishlist() })
    outcome = reader.outcome(entry, buyer) catch reason { Outcome.unclear(reason) }
    buyer.follow(outcome, place, for_sale)
    outcomes.push(outcome)
  }

  queues = queues_for(for_sale, claims_by_variant(buyers, for_sale.listings.size))
  Draft { for_sale, entries, outcomes, queues }
}

pub fn Draft.unclear_count(self) -> Int { @outcomes.count(it => it is :unclear(_)) }

type Reader { for_sale: read Catalog, known: Vocabulary, schedule: Schedule }

fn Reader.outcome(self, entry: Entry, buyer: Buyer) -> Outcome {
  if entry.resolution is some(actions) {
    if actions.is_empty() { return :dismissed }
    return :applied(resolution.wishes(actions, @for_sale, buyer.wanted), resolution.kind(actions))
  }

  sentence = grammar.parse(@known.tokens(entry.comment.text))
  if sentence is :chatter { return :ignored }

  on_screen = @schedule.on_screen(entry.comment.at)
  context = Context {
    for_sale: @for_sale,
    wanted: buyer.wanted,
    topic: buyer.topic,
    previous: buyer.previous,
    on_screen,
  }

  :applied(context.wishes(sentence), sentence.kind())
}

type Buyer { wanted: Wishlist, topic: Text? = none, previous: Previous = :other }

fn Buyer.follow(edit self, outcome: Outcome, place: Size, for_sale: Catalog) {
  proved require @wanted.is_up_to(place)
  claim @wanted.is_up_to(place)

  // An unclear comment leaves its buyer's claims, and their places, as they were.
  claim if outcome is not :applied(_, _) { identical(@wanted, old @wanted) }

  match outcome {
    :ignored => {}
    // A "batal" that comes next may be about this comment, and not the one before it.
    :unclear(_) | :dismissed => {
      @topic = none
      @previous = :other
    }
    :applied(wishes, kind) => {
      @previous = match kind {
        some(:want) => :claimed
        some(:add) => :added(wishes.map(it => Wish { ..it, total: @wanted.total(it.variant) }))
        some(:cancel | :change) | none => :other
      }

      for wish in wishes { @wanted.apply(wish, place) }
      @topic = topic_of(wishes, for_sale)
    }
  }
}

// The item that the wishes are about, if there's just one. After a swap, it's the new one.
fn topic_of(wishes: [Wish], for_sale: Catalog) -> Text? {
  only_cancels = wishes.all(it => it.total == 0)
  codes = wishes
    .filter(it => only_cancels or it.total > 0)
    .map(it => for_sale.listings[it.variant].description.code)
  first = try codes.first()
  if codes.all(code => code == first) { first } else { none }
}

fn claims_by_variant(buyers: Map<Text, Buyer>, variant_count: Size) -> List<List<Claim>> {
  var claims = List.filled(variant_count, List<Claim>())
  for _, buyer in buyers {
    for variant in buyer.wanted.variants() { claims[variant].extend(buyer.wanted.claims(variant)) }
  }

  claims
}

fn queues_for(for_sale: Catalog, claims: [List<Claim>]) -> List<List<Share>> {
  claim result.size == for_sale.listings.size
  claim every variant, queue in result {
    queue.sum(it => it.granted) <= for_sale.listings[variant].stock
  }

  var queues = List<List<Share>>()
  for variant, listing in for_sale.listings {
    queues.push(allocation.allocate(listing.stock, claims[variant]))
  }

  queues
}
