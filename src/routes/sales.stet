// The routes for sales themselves.
import json { Json }
import server/http { Created, Reply, Request, Response, SignedIn }
import server/private_rows { Private }
import server/verbs { Verbs }
import /src/state { database, Sale, Title }

pub fn add_routes(edit router: http.Router<Text>) { router.write("POST /sales", create) }

data NewSale is Json { title: Title }
data SaleView is Json { id: Text, title: Text, created_at: Moment }

fn view(id: Str, sale: Sale) -> SaleView {
  SaleView { id, title: sale.title, created_at: sale.created_at }
}

fn create(caller: SignedIn<Text>, request: Request, new: NewSale) -> Response {
  database.write(request, caller, (state, tx) => {
    id = tx.new_id()
    sale = Sale { title: new.title, seller: tx.user_id, created_at: tx.now }
    state.sales.insert(id, Private(id, sale))
    Created(view(id, sale)).respond()
  })
}
