// The routes for what a sale's comments are read against. Each PUT replaces one whole list.
import error
import json { Json }
import server/http { Request, Response, SignedIn }
import server/private_rows { Private }
import server/verbs { Verbs }
import /src/access { Viewer }
import /src/catalog { Items }
import /src/draft { Glossary, Setup, Showings }
import /src/shorthand
import /src/state { database, State }
import ./limits

pub fn add_routes(edit router: http.Router<Text>) {
  router.read("GET /sales/:id/setup", show)
  router.with(limits.whole_list, group => {
    group.write("PUT /sales/:id/items", set_items)
    group.write("PUT /sales/:id/shorthand", set_shorthand)
    group.write("PUT /sales/:id/showings", set_showings)
  })
}

data SetupView is Json { items: Items, shorthand: Glossary, showings: Showings }

fn show(caller: SignedIn<Text>, request: Request, id: Str) -> SetupView {
  database.read(request, state => {
    Setup { items, shorthand, showings } = access.viewer_for(state, caller, id, :view).setup(state)
    SetupView { items, shorthand, showings }
  })
}

data NewItems is Json { items: Items }

fn set_items(caller: SignedIn<Text>, request: Request, id: Str, new: NewItems) -> Response {
  if catalog.first_flaw(new.items) is some((at, flaw)) {
    fail error.with_field(item_refusal(flaw), "items[{at}]")
  }

  database.write(request, caller, (state, tx) => {
    viewer = access.editor_for(state, tx, id, :decide)
    save(edit state, viewer, Setup { ..viewer.setup(state), items: new.items })
  })
}

fn item_refusal(flaw: catalog.Flaw) -> error.Error {
  match flaw {
    :duplicate_code => error.bad_request("has the same code as an earlier item")
    :duplicate_variant => error.bad_request("has two variants with the same color and size")
    :uneven_variants => error.bad_request("has a color or a size on only some of its variants")
    :ambiguous_word =>
      error.bad_request("uses a word that's more than one of a code, a color and a size")
  }
}

data NewShorthand is Json { shorthand: Glossary }

fn set_shorthand(caller: SignedIn<Text>, request: Request, id: Str, new: NewShorthand) -> Response {
  if shorthand.first_flaw(new.shorthand) is some((at, flaw)) {
    fail error.with_field(shorthand_refusal(flaw), "shorthand[{at}].word")
  }

  database.write(request, caller, (state, tx) => {
    viewer = access.editor_for(state, tx, id, :upload)
    save(edit state, viewer, Setup { ..viewer.setup(state), shorthand: new.shorthand })
  })
}

fn shorthand_refusal(flaw: shorthand.Flaw) -> error.Error {
  match flaw {
    :like_a_number => error.bad_request("can't be told from a plain number")
    :defined_twice => error.bad_request("is defined twice")
  }
}

data NewShowings is Json { showings: Showings }

fn set_showings(caller: SignedIn<Text>, request: Request, id: Str, new: NewShowings) -> Response {
  database.write(request, caller, (state, tx) => {
    viewer = access.editor_for(state, tx, id, :upload)
    save(edit state, viewer, Setup { ..viewer.setup(state), showings: new.showings })
  })
}

data Saved is Json { revision: Int }

fn save(edit state: State, viewer: Viewer, take setup: Setup) -> Response {
  var sale = viewer.sale
  if setup != viewer.setup(state) {
    id = viewer.sale_id()
    sale.revision += 1
    state.setups.put(id, Private(id, setup))
    state.sales.put(id, Private(id, sale))
  }

  http.json_of(200, Saved { revision: sale.revision })
}
