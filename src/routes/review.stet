// The routes that show a sale's draft. Each replays the log, and says which revision it shows.
import format { Flat }
import json { Json }
import server/http { Request, SignedIn }
import server/verbs { Verbs }
import /src/access
import /src/allocation { Share }
import /src/baskets { Basket }
import /src/catalog { Label }
import /src/doubt { Doubt }
import /src/draft { Draft, Outcome }
import /src/state { database }
import ./paging { Page, Paging }

pub fn add_routes(edit router: http.Router<Text>) {
  router.read("GET /sales/:id/comments", list_comments)
  router.read("GET /sales/:id/baskets", list_baskets)
  router.read("GET /sales/:id/waiting", list_waiting)
  router.read("GET /sales/:id/stock", list_stock)
}

fn from_draft<T: Copy + Owned>(
  caller: SignedIn<Text>,
  request: Request,
  id: Str,
  page_of: pure fn(Draft) -> Page<T>,
) -> Page<T> {
  database.read(request, state => {
    viewer = access.viewer_for(state, caller, id, :view)
    sale = Draft(viewer.setup(state), viewer.entries(state))
    Page { ..page_of(sale), revision: viewer.sale.revision }
  })
}

type Status = applied | ignored | unclear
data Filter is http.Query { status: Status? = none }

table status_of(outcome: Outcome) -> Status {
  :applied(_, _)         => :applied
  :ignored or :dismissed => :ignored
  :unclear(_)            => :unclear
}

data WishView { variant: Flat<Label>, wants: Int }

data CommentView is Json {
  id: Text,
  buyer: Text,
  at: Moment,
  text: Text,
  status: Status,
  resolved: Bool,
  doubt: Doubt?,
  explanation: Text?,
  effects: List<WishView>,
}

fn list_comments(
  caller: SignedIn<Text>,
  request: Request,
  id: Str,
  filter: Filter,
  wanted: Paging,
) -> Page<CommentView> {
  from_draft(caller, request, id, sale => {
    var places = List<Size>()
    for place, outcome in sale.outcomes {
      if filter.status is none or filter.status == status_of(outcome) { places.push(place) }
    }

    wanted.page(places, place => comment_view(sale, place))
  })
}

fn comment_view(sale: Draft, place: Size) -> CommentView {
  (entry, outcome) = (sale.entries[place], sale.outcomes[place])
  reason: Doubt? = if outcome is :unclear(found) { found } else { none }
  var effects = List<WishView>()
  if outcome is :applied(wishes, _) {
    effects = wishes.map(it => WishView { variant: label(sale, it.variant), wants: it.total })
  }

  CommentView {
    id: entry.id,
    buyer: entry.comment.buyer,
    at: entry.comment.at,
    text: entry.comment.text,
    status: status_of(outcome),
    resolved: entry.resolution is not none,
    doubt: reason,
    explanation: reason?.explanation,
    effects,
  }
}

fn label(sale: Draft, variant: Size) -> Flat<Label> { Flat(sale.for_sale.listings[variant].label) }

data LineView { variant: Flat<Label>, price: Int, quantity: Int, waiting: Int }
data BasketView is Json { buyer: Text, lines: List<LineView>, amount: Int }

fn list_baskets(
  caller: SignedIn<Text>,
  request: Request,
  id: Str,
  wanted: Paging,
) -> Page<BasketView> {
  from_draft(caller, request, id, sale => {
    by_buyer = baskets.gather(sale)
    wanted.page(by_buyer.keys().sorted(), buyer => {
      basket_view(sale, buyer, by_buyer.get(buyer) else panic("it's one of the keys"))
    })
  })
}

fn basket_view(sale: Draft, buyer: Str, basket: Basket) -> BasketView {
  lines = basket.map((variant, held) => LineView {
    variant: label(sale, variant),
    price: sale.for_sale.listings[variant].price,
    quantity: held.granted,
    waiting: held.waiting,
  })

  BasketView { buyer, amount: lines.sum(it => it.price * it.quantity), lines }
}

data WaitingView is Json {
  variant: Flat<Label>,
  position: Int,
  buyer: Text,
  quantity: Int,
  comment: Text,
}

data Waiter { variant: Size, position: Int, share: Share }

fn list_waiting(
  caller: SignedIn<Text>,
  request: Request,
  id: Str,
  wanted: Paging,
) -> Page<WaitingView> {
  from_draft(caller, request, id, sale => {
    var waiters = List<Waiter>()
    for variant, queue in sale.queues {
      for ahead, share in queue.filter(it => it.waiting > 0) {
        waiters.push(Waiter { variant, position: ahead + 1, share })
      }
    }

    wanted.page(waiters, waiter => WaitingView {
      variant: label(sale, waiter.variant),
      position: waiter.position,
      buyer: sale.entries[waiter.share.place].comment.buyer,
      quantity: waiter.share.waiting,
      comment: sale.entries[waiter.share.place].id,
    })
  })
}

data StockView is Json { variant: Flat<Label>, stock: Int, left: Int, waiting: Int }

fn list_stock(
  caller: SignedIn<Text>,
  request: Request,
  id: Str,
  wanted: Paging,
) -> Page<StockView> {
  from_draft(caller, request, id, sale => {
    wanted.page(List.filled_by(sale.queues.size, at => at), variant => {
      stock = sale.for_sale.listings[variant].stock
      StockView {
        variant: label(sale, variant),
        stock,
        left: stock - sale.queues[variant].sum(it => it.granted),
        waiting: sale.queues[variant].sum(it => it.waiting),
      }
    })
  })
}
