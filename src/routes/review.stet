// The routes that show a sale's draft. Each says which revision it shows.
import format { Flat }
import json { Json }
import server/http { Request, SignedIn }
import server/verbs { Verbs }
import /src/access
import /src/allocation { Share }
import /src/baskets { Basket }
import /src/catalog { Label }
import /src/snapshot { Review, Status }
import /src/state { database }
import ./paging { Page, Paging }

pub fn add_routes(edit router: http.Router<Text>) {
  router.read("GET /sales/:id/comments", list_comments)
  router.read("GET /sales/:id/baskets", list_baskets)
  router.read("GET /sales/:id/waiting", list_waiting)
  router.read("GET /sales/:id/stock", list_stock)
}

fn from_review<T: Copy + Owned>(
  caller: SignedIn<Text>,
  request: Request,
  id: Str,
  page_of: pure fn(Review) -> Page<T>,
) -> Page<T> {
  database.read(request, state => {
    viewer = access.viewer_for(state, caller, id, :view)
    Page { ..page_of(viewer.review(state)), revision: viewer.sale.revision }
  })
}

data Filter is http.Query { status: Status? = none }

data WishView { variant: Flat<Label>, wants: Int }

data CommentView is Json {
  id: Text,
  buyer: Text,
  at: Moment,
  text: Text,
  status: Status,
  resolved: Bool,
  doubt: Text?,
  explanation: Text?,
  effects: List<WishView>,
}

fn list_comments(
  caller: SignedIn<Text>,
  request: Request,
  id: Str,
  filter: Filter,
  wanted: Paging,
) -> Page<CommentView> {
  from_review(caller, request, id, sale => {
    var places = List<Size>()
    for place, reading in sale.shown.readings {
      if filter.status is none or filter.status == reading.status { places.push(place) }
    }

    wanted.page(places, place => comment_view(sale, place))
  })
}

fn comment_view(sale: Review, place: Size) -> CommentView {
  (logged, reading) = (sale.comments[place], sale.shown.readings[place])
  CommentView {
    id: logged.id,
    buyer: logged.comment.buyer,
    at: logged.comment.at,
    text: logged.comment.text,
    status: reading.status,
    resolved: logged.resolution is not none,
    doubt: reading.doubt,
    explanation: reading.explanation,
    effects: reading.wishes.map(it => WishView {
      variant: label(sale, it.variant),
      wants: it.total,
    }),
  }
}

fn label(sale: Review, variant: Size) -> Flat<Label> { Flat(sale.for_sale.listings[variant].label) }

data LineView { variant: Flat<Label>, price: Int, quantity: Int, waiting: Int }
data BasketView is Json { buyer: Text, lines: List<LineView>, amount: Int }

fn list_baskets(
  caller: SignedIn<Text>,
  request: Request,
  id: Str,
  wanted: Paging,
) -> Page<BasketView> {
  from_review(caller, request, id, sale => {
    by_buyer = sale.baskets()
    wanted.page(by_buyer.keys().sorted(), buyer => {
      basket_view(sale, buyer, by_buyer.get(buyer) else panic("it's one of the keys"))
    })
  })
}

fn basket_view(sale: Review, buyer: Str, basket: Basket) -> BasketView {
  lines = basket.map((variant, held) => LineView {
    variant: label(sale, variant),
    price: sale.for_sale.listings[variant].price,
    quantity: held.granted,
    waiting: held.waiting,
  })

  BasketView { buyer, amount: lines.sum(it => it.price * it.quantity), lines }
}

data WaitingView is Json {
  variant: Flat<Label>,
  position: Int,
  buyer: Text,
  quantity: Int,
  comment: Text,
}

data Waiter { variant: Size, position: Int, share: Share }

fn list_waiting(
  caller: SignedIn<Text>,
  request: Request,
  id: Str,
  wanted: Paging,
) -> Page<WaitingView> {
  from_review(caller, request, id, sale => {
    var waiters = List<Waiter>()
    for variant, queue in sale.shown.queues {
      for ahead, share in queue.filter(it => it.waiting > 0) {
        waiters.push(Waiter { variant, position: ahead + 1, share })
      }
    }

    wanted.page(waiters, waiter => WaitingView {
      variant: label(sale, waiter.variant),
      position: waiter.position,
      buyer: sale.comments[waiter.share.place].comment.buyer,
      quantity: waiter.share.waiting,
      comment: sale.comments[waiter.share.place].id,
    })
  })
}

data StockView is Json { variant: Flat<Label>, stock: Int, left: Int, waiting: Int }

fn list_stock(
  caller: SignedIn<Text>,
  request: Request,
  id: Str,
  wanted: Paging,
) -> Page<StockView> {
  from_review(caller, request, id, sale => {
    wanted.page(List.filled_by(sale.shown.queues.size, at => at), variant => {
      stock = sale.for_sale.listings[variant].stock
      StockView {
        variant: label(sale, variant),
        stock,
        left: stock - sale.shown.queues[variant].sum(it => it.granted),
        waiting: sale.shown.queues[variant].sum(it => it.waiting),
      }
    })
  })
}
