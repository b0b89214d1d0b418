// Runs the largest sale that the limits allow through the built server, whose path is in PROGRAM,
// and checks that its orders and views outlast a kill.
import exec
import json { Json }
import unix
import web
import ./built { call, start, verify }

const item_count = 500
const variants_per_item = 100
const comment_count = 50_000
const batch_size = 5_000
const items_per_comment = 10
const price = 100_000_000

data Variant { color: Text, size: Text? = none, stock: Int }
data Item is Json { code: Text, name: Text, price: Int, variants: List<Variant> }
data Shorthand is Json { word: Text, means: Text }
data Showing is Json { item: Text, from: Moment }
data Comment is Json { id: Text, buyer: Text, at: Moment, text: Text }

// Each variant is claimed by ten buyers, and there's enough for all of them.
fn set_up(api: web.Client, id: Str) {
  variants = List.filled_by(variants_per_item, i => Variant { color: "motif{i}", stock: 10 })
  items =
    List.filled_by(item_count, i => Item { code: "A{i}", name: "n".repeat(200), price, variants })
  shorthand = List.filled_by(1_000, i => Shorthand { word: "m{i}", means: "motif{i}" })
  showings =
    List.filled_by(1_000, i => Showing { item: "A{i / 2}", from: Moment.from_seconds(i * 50) })
  _ = call(api, "PUT", "/sales/{id}/items", json.object().put("items", items).finish())
  _ = call(api, "PUT", "/sales/{id}/shorthand", json.object().put("shorthand", shorthand).finish())
  _ = call(api, "PUT", "/sales/{id}/showings", json.object().put("showings", showings).finish())
}

fn comment(number: Int) -> Comment {
  first_item = number * items_per_comment % item_count
  color = number * items_per_comment / item_count % variants_per_item
  Comment {
    id: number.zero_pad(100),
    buyer: number.zero_pad(100),
    at: Moment.from_seconds(number),
    text: List
      .filled_by(items_per_comment, i => "A{first_item + i} m{color}")
      .join(" ")
      .pad_end(100),
  }
}

fn batch(first: Int, count: Size) -> Text {
  json.object().put("comments", List.filled_by(count, i => comment(first + i))).finish()
}

fn upload(api: web.Client, id: Str, first: Int) -> json.Doc {
  call(api, "POST", "/sales/{id}/comments", batch(first, batch_size))
}

fn is_full(api: web.Client, id: Str) -> Bool {
  one_more = batch(comment_count, 1)
  request = web.Request { method: "POST", body: :bytes("application/json", one_more.bytes) }
  api.send("/sales/{id}/comments", request).status() == 409
}

fn run_sale(api: web.Client, id: Str) {
  set_up(api, id)
  for first in 0..comment_count by batch_size {
    verify(upload(api, id, first), "added", batch_size)
  }

  verify(upload(api, id, 0), "duplicates", batch_size)
  if not is_full(api, id) { panic("a full sale took another comment") }

  _ = call(api, "GET", "/sales/{id}/setup")
  verify(call(api, "GET", "/sales/{id}/comments?status=applied&limit=1000"), "total", comment_count)
  verify(call(api, "GET", "/sales/{id}/baskets?limit=1000"), "total", comment_count)
  verify(call(api, "GET", "/sales/{id}/stock?limit=1000"), "total", item_count * variants_per_item)
  verify(call(api, "GET", "/sales/{id}/waiting"), "total", 0)

  ignore_first = json.object().put("comment", comment(0).id).put("actions", List<Int>()).finish()
  revision = call(api, "POST", "/sales/{id}/resolutions", ignore_first).at("revision").int()
  summary =
    call(api, "POST", "/sales/{id}/commit", json.object().put("revision", revision).finish())
  verify(summary, "amount", (comment_count - 1) * items_per_comment * price)
}

// Sends a catalog with every field at its limit, and all of a sale's text in one upload.
fn send_largest_requests(api: web.Client) {
  id = call(api, "POST", "/sales", `{"title":"Long"}`).at("id").text()
  variants = List.filled_by(variants_per_item, i => Variant {
    color: "c{i.zero_pad(39)}",
    size: "s".repeat(40),
    stock: 1_000_000,
  })

  name = "n".repeat(200)
  items = List.filled_by(item_count, i => Item { code: "A{i.zero_pad(15)}", name, price, variants })
  _ = call(api, "PUT", "/sales/{id}/items", json.object().put("items", items).finish())

  comments = List.filled_by(batch_size, i => Comment { ..comment(i), text: "halo ".repeat(200) })
  _ = call(api, "POST", "/sales/{id}/comments", json.object().put("comments", comments).finish())
  verify(call(api, "GET", "/sales/{id}/stock"), "total", item_count * variants_per_item)
  verify(call(api, "GET", "/sales/{id}"), "comments", batch_size)
}

fn main() {
  var server = start()
  api = built.sign_in("/join")
  id = call(api, "POST", "/sales", `{"title":"Live"}`).at("id").text()
  run_sale(api, id)
  send_largest_requests(api)

  _ = exec.stop(server, :kill, 0s)
  server = start()
  verify(call(api, "GET", "/sales/{id}/orders?limit=1000"), "total", comment_count - 1)
  verify(call(api, "GET", "/sales/{id}/comments?status=ignored"), "total", 1)
  verify(call(api, "GET", "/sales/{id}/baskets?limit=1000"), "total", comment_count - 1)
  verify(call(api, "GET", "/sales/{id}/stock?limit=1000"), "total", item_count * variants_per_item)
  verify(call(api, "GET", "/sales/{id}/waiting"), "total", 0)
  _ = call(api, "DELETE", "/sales/{id}")

  // On Windows, :term is a kill.
  stopped = exec.stop(server, :term, 10s)
  if stopped is not :exited(0) and Process.system() is not :windows {
    panic("the server didn't stop cleanly")
  }
}
