// The routes by which the seller says what a comment meant, and sees who gains or loses by it.
import error
import json { Json }
import server/http { Request, Response, SignedIn }
import server/private_rows { Private }
import server/verbs { Verbs }
import /src/access { Viewer }
import /src/baskets
import /src/catalog { Catalog }
import /src/draft { Draft }
import /src/log { CommentId }
import /src/resolution { Resolution }
import /src/state { database, Sale, State }
import ./change_view { ChangeView }

pub fn add_routes(edit router: http.Router<Text>) {
  // allow(mass-assignment): the seller sets every field of an Action
  router.read("POST /sales/:id/resolutions/preview", preview)

  // allow(mass-assignment): the seller sets every field of an Action
  router.write("POST /sales/:id/resolutions", resolve)
}

// With a `revision`, as from a preview, it's only saved if the sale is still at that one.
data Decision is Json { comment: CommentId, actions: Resolution, revision: Int? = none }

// `unclear` is how many comments are unclear afterward.
data DecisionView is Json { revision: Int, unclear: Int, changes: List<ChangeView> }

fn preview(caller: SignedIn<Text>, request: Request, id: Str, decision: Decision) -> DecisionView {
  database.read(request, state => {
    viewer = access.viewer_for(state, caller, id, :decide)
    viewer.sale.check_open()
    try_out(state, viewer, decision).0
  })
}

// Returns what the decision would do, and its actions as they're to be stored.
fn try_out(state: State, viewer: Viewer, decision: Decision) -> (DecisionView, Resolution) {
  setup = viewer.setup(state)
  var comments = viewer.comments(state)
  at = error.found(comments.find_where(it => it.id == decision.comment))
  actions = in_full(decision.actions, Catalog(setup.items))
  before = viewer.review(state).baskets()

  comments[at].resolution = actions
  sale = Draft(setup, comments)
  changes = change_view.between(before, baskets.gather(sale), sale.for_sale)
  (DecisionView { revision: viewer.sale.revision, unclear: sale.unclear_count(), changes }, actions)
}

fn in_full(take actions: Resolution, for_sale: Catalog) -> Resolution {
  for at in 0..actions.size {
    actions[at] =
      error.check_field("actions[{at}]", actions[at].in_full(for_sale), "must name one variant")
  }

  actions
}

// The replays come before the change, so that they don't hold up other writers. The revision shows
// that their answer still holds.
fn resolve(caller: SignedIn<Text>, request: Request, id: Str, decision: Decision) -> Response {
  (shown, actions) = database.read(request, state => {
    try_out(state, access.viewer_for(state, caller, id, :decide), decision)
  })

  reply = http.json_of(200, DecisionView { ..shown, revision: shown.revision + 1 })
  database.write(request, caller, (state, tx) => {
    viewer = access.editor_for(state, tx, id, :decide)
    viewer.sale.check_revision(shown.revision)
    if decision.revision is some(seen) { viewer.sale.check_revision(seen) }

    state.resolutions.put((id, decision.comment), Private(id, actions))
    state.sales.put(id, Private(id, Sale { ..viewer.sale, revision: shown.revision + 1 }))
    reply
  })
}
