// The routes for sales themselves.
import error
import json { Json }
import server/http { Created, Reply, Request, Response, SignedIn }
import server/private_rows { Private }
import server/verbs { Verbs }
import /src/access
import /src/state { Assistant, database, max_assistants, Role, Sale, Title }
import /src/versions { reading_version }
import ./limits
import ./paging { Page, Paging }

pub fn add_routes(edit router: http.Router<Text>) {
  router.write("POST /sales", create)
  router.read("GET /sales", list)
  router.read("GET /sales/:id", show)
  router.with(limits.whole_sale, group => group.write("DELETE /sales/:id", delete))
  router.write("PUT /sales/:id/assistants", set_assistants)
}

data NewSale is Json { title: Title }

data SaleView is Json {
  id: Text,
  title: Text,
  created_at: Moment,
  role: Role,
  assistants: List<Text>,
  revision: Int,
  comments: Int,
  committed_at: Moment?,
}

fn view(id: Str, sale: Sale, role: Role) -> SaleView {
  SaleView {
    id,
    title: sale.title,
    created_at: sale.created_at,
    role,
    assistants: sale.assistants.map(it => it.name),
    revision: sale.revision,
    comments: sale.comment_count,
    committed_at: sale.committed_at,
  }
}

fn create(caller: SignedIn<Text>, request: Request, new: NewSale) -> Response {
  database.write(request, caller, (state, tx) => {
    id = tx.new_id()
    sale = Sale { title: new.title, seller: tx.user_id, created_at: tx.now, reading_version }
    state.sales.insert(id, Private(id, sale))
    Created(view(id, sale, :seller)).respond()
  })
}

fn list(caller: SignedIn<Text>, request: Request, wanted: Paging) -> Page<SaleView> {
  database.read(request, state => {
    newest_first = state.sales.all_with_key(it => it.people, caller.id).reversed().keys()
    wanted.page(newest_first, id => {
      viewer = access.viewer_for(state, caller, id, :view)
      view(id, viewer.sale, viewer.role)
    })
  })
}

fn show(caller: SignedIn<Text>, id: Str) -> SaleView {
  viewer = access.viewer_for(database.state(), caller, id, :view)
  view(id, viewer.sale, viewer.role)
}

fn delete(caller: SignedIn<Text>, request: Request, id: Str) -> Response {
  database.write(request, caller, (state, tx) => {
    _ = access.writer_for(state, tx, id, :decide)
    state.remove_sale(id)
    http.empty(204)
  })
}

type Names = List<Text> where it.size <= max_assistants
data NewAssistants is Json { names: Names }

fn set_assistants(
  caller: SignedIn<Text>,
  request: Request,
  id: Str,
  new: NewAssistants,
) -> Response {
  everyone = database.members()
  named = new.names.map(name => everyone.by_name(name))
  database.write(request, caller, (state, tx) => {
    sale = access.writer_for(state, tx, id, :decide).sale
    var changed = Sale { ..sale, assistants: [] }
    for found in named {
      member = error.check_field("names", found, "must all be the names of accounts")
      if changed.role_of(member.id) is none {
        changed.assistants.push(Assistant { id: member.id, name: member.name })
      }
    }

    for assistant in sale.assistants {
      if changed.role_of(assistant.id) is none { tx.withhold_stored_responses(assistant.id) }
    }

    state.sales.put(id, Private(id, changed))
    http.json_of(200, view(id, changed, :seller))
  })
}
