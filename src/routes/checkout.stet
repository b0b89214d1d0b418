// The routes that commit a sale's draft as orders, and list them.
import error
import format { Flat }
import json { Json }
import server/http { Request, Response, SignedIn }
import server/verbs { Verbs }
import /src/access
import /src/baskets
import /src/catalog { Catalog, Label }
import /src/draft { Draft, Setup }
import /src/log { LoggedComment }
import /src/orders { OrderStatus, Plan }
import /src/state { database }
import ./paging { Page, Paging }

pub fn add_routes(edit router: http.Router<Text>) {
  router.write("POST /sales/:id/commit", commit)
  router.read("GET /sales/:id/orders", list)
}

// `revision` is that of the draft that the seller looked at.
data Approval is Json { revision: Int, skip_unclear: Bool = false }
data Summary is Json { revision: Int, orders: Int, amount: Int, skipped_unclear: Int }

fn commit(caller: SignedIn<Text>, request: Request, id: Str, approval: Approval) -> Response {
  (planned, summary) = database.read(request, state => {
    viewer = access.viewer_for(state, caller, id, :decide)
    plan(viewer.setup(state), viewer.comments(state), viewer.sale.revision)
  })

  database.write(request, caller, (state, tx) => {
    viewer = access.editor_for(state, tx, id, :decide)
    viewer.sale.check_revision(summary.revision)
    viewer.sale.check_revision(approval.revision)
    if viewer.setup(state).items != planned.items { panic("items only change in a new revision") }
    if summary.skipped_unclear > 0 and not approval.skip_unclear {
      fail error.conflict(
        "Resolve the unclear comments, or set skip_unclear.",
        code: "unclear_comments",
      )
    }

    state.close_sale(id, viewer.sale, planned, tx.now)
    http.json_of(201, summary)
  })
}

fn plan(setup: Setup, take comments: List<LoggedComment>, revision: Int) -> (Plan, Summary) {
  sale = Draft(setup, comments)
  planned = Plan(sale, setup.items)
  amount = planned.by_buyer.map((_, order) => order.amount(sale.for_sale)).sum()
  summary = Summary {
    revision,
    orders: planned.by_buyer.size,
    amount,
    skipped_unclear: sale.unclear_count(),
  }

  (planned, summary)
}

data LineView { variant: Flat<Label>, price: Int, quantity: Int }

data OrderView is Json {
  buyer: Text,
  lines: List<LineView>,
  amount: Int,
  paid: Int,
  due: Int,
  status: OrderStatus,
}

data Filter is http.Query { status: OrderStatus? = none }

fn list(
  caller: SignedIn<Text>,
  request: Request,
  id: Str,
  filter: Filter,
  wanted: Paging,
) -> Page<OrderView> {
  database.read(request, state => {
    viewer = access.viewer_for(state, caller, id, :view)
    for_sale = Catalog(viewer.setup(state).items)
    var placed = viewer.orders(state)
    if filter.status is some(status) { placed.retain(it => it.1.status(for_sale) == status) }

    wanted.page(placed, ((buyer, order)) => {
      lines = order.lines.map(line => {
        listing = for_sale.listings[line.variant]
        LineView { variant: Flat(listing.label), price: listing.price, quantity: line.quantity }
      })

      OrderView {
        buyer,
        lines,
        amount: order.amount(for_sale),
        paid: order.paid,
        due: order.due(for_sale),
        status: order.status(for_sale),
      }
    })
  })
}
