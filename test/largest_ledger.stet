// Runs a void and an undo that each change 500,000 holdings through the built server, and then
// fills the ledger.
import exec
import json { Json }
import system
import tasks
import web
import ./built { call, start, verify, verify_conflict }

const buyer_count = 50_000
const batch_size = 5_000
const item_count = 10
const stock = 1_000_000
const max_entries = 100_000

data Variant { stock: Int }
data Item is Json { code: Text, name: Text, price: Int, variants: List<Variant> }
data Comment is Json { id: Text, buyer: Text, at: Moment, text: Text }
data Action is Json { do: Text, item: Text, quantity: Int }

fn long(number: Int) -> Text { number.zero_pad(100) }

// The first buyer has all of the stock, and each of the others waits for one of every item.
fn commit_sale(api: web.Client, id: Str) {
  codes = List.filled_by(item_count, i => "A{i}")
  items =
    codes.map(code => Item { code, name: "n", price: 100_000_000, variants: [Variant { stock }] })
  _ = call(api, "PUT", "/sales/{id}/items", json.object().put("items", items).finish())
  for first in 0..buyer_count by batch_size {
    comments = List.filled_by(batch_size, i => Comment {
      id: long(first + i),
      buyer: long(first + i),
      at: Moment.epoch(),
      text: codes.join(" "),
    })

    _ = call(api, "POST", "/sales/{id}/comments", json.object().put("comments", comments).finish())
  }

  actions = codes.map(item => Action { do: "set", item, quantity: stock })
  takes_all = json.object().put("comment", long(0)).put("actions", actions).finish()
  revision = post(api, "/sales/{id}/resolutions", takes_all).at("revision").int()
  _ = call(api, "POST", "/sales/{id}/commit", json.object().put("revision", revision).finish())
}

// Unlike `call`, this prints nothing, and takes a reply of any size.
fn post(api: web.Client, path: Url, body: Str) -> json.Doc {
  request = web.Request {
    method: "POST",
    body: :bytes("application/json", body.bytes),
    max_body: system.no_limit,
  }

  json.parse(api.request(path, request).body)
}

fn payment(number: Int) -> Text {
  json.object().put("id", long(number)).put("buyer", long(0)).put("amount", 10_000_000_000).finish()
}

fn void_of(buyer: Int) -> Text {
  json.object().put("id", "v{buyer}").put("buyer", long(buyer)).finish()
}

fn main() {
  var server = start()
  api = built.sign_in("/join")
  id = call(api, "POST", "/sales", `{"title":"Live"}`).at("id").text()
  commit_sale(api, id)

  _ = post(api, "/sales/{id}/voids/preview", void_of(0))
  _ = post(api, "/sales/{id}/voids", void_of(0))
  _ = post(api, "/sales/{id}/undos", `{"id":"u0","void":"v0"}`)
  verify(call(api, "GET", "/sales/{id}/waiting"), "total", (buyer_count - 1) * item_count)
  _ = post(api, "/sales/{id}/voids", void_of(0).replace("v0", "afresh"))
  _ = tasks.map_index(max_entries - 3, max_tasks: 32, i => {
    _ = post(api, "/sales/{id}/payments", payment(i))
  })

  _ = exec.stop(server, :kill, 0s)
  server = start()
  verify(call(api, "GET", "/sales/{id}/ledger?offset=99000&limit=1000"), "total", max_entries)
  verify(call(api, "GET", "/sales/{id}/orders?status=unpaid&limit=1000"), "total", buyer_count - 1)
  verify(call(api, "GET", "/sales/{id}/waiting"), "total", 0)
  verify_conflict(api, "/sales/{id}/payments", payment(max_entries), "sale_full")
  verify_conflict(api, "/sales/{id}/voids", void_of(1), "sale_full")
  verify_conflict(api, "/sales/{id}/voids/preview", void_of(1), "sale_full")
  verify_conflict(api, "/sales/{id}/undos", `{"id":"u1","void":"afresh"}`, "sale_full")
  _ = call(api, "POST", "/sales/{id}/payments", payment(0))
  _ = post(api, "/sales/{id}/undos", `{"id":"u0","void":"v0"}`)
  _ = call(api, "DELETE", "/sales/{id}")
  _ = exec.stop(server, :kill, 0s)
}
