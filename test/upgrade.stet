// Starts the built server on data from a release that took "B1 ❌" for a claim.
//
// before_upgrade/ is that release's store. Ann has two sales, each at revision 2, in which Sari
// wrote "B1 ❌" and Dewi "mau B1 3". She saw one for Sari and two for Dewi, and committed the
// first.
import exec
import io
import json
import settings
import web
import ./built { call, start, verify }

const old_store = embed "before_upgrade/"
const seen = 2

fn approval(revision: Int) -> Text {
  json.object().put("revision", revision).put("skip_unclear", true).finish()
}

fn verify_outdated(api: web.Client, path: Url, body: Str) {
  request = web.Request { method: "POST", body: :bytes("application/json", body.bytes) }
  :response(response) = api.send(path, request) else panic("there was no reply")
  if response.status != 409 or json.parse(response.body).at("error").text() != "sale_changed" {
    panic("a revision from before the upgrade got {response.status}")
  }
}

// Checks how many each buyer has in a list of baskets or orders.
fn verify_lines(page: json.Doc, expected: Str) {
  var found = List<Text>()
  for result in page.at("results").items() {
    found.push("{result.at("buyer").text()} {result.at("lines").item(0).at("quantity").int()}")
  }

  if found.join(", ") != expected { panic("found {found}, and should find {expected}") }
}

fn main() {
  io.make_folders("data")
  for (name, contents) in old_store { io.save("data/{name}", contents) }

  url = settings.url("URL") else panic("URL isn't set")
  var api = web.Client { site: web.site(url) }, server = start()
  token =
    call(api, "POST", "/login", `{"name":"ann","password":"a long password"}`).at("token").text()
  api.auth = web.bearer_from_secret(copy token, url)
  sales = call(api, "GET", "/sales")
  open = sales.at("results").item(0).at("id").text()
  committed = sales.at("results").item(1).at("id").text()

  verify_outdated(api, "/sales/{open}/commit", approval(seen))
  verify_outdated(api, "/sales/{open}/resolutions", `{"comment":"1","actions":[],"revision":2}`)
  verify_lines(call(api, "GET", "/sales/{open}/orders"), "")

  baskets = call(api, "GET", "/sales/{open}/baskets")
  verify_lines(baskets, "dewi 3")
  verify(baskets, "revision", seen + 1)

  _ = exec.stop(server, :kill, 0s)
  server = start()
  _ = call(api, "POST", "/sales/{open}/commit", approval(seen + 1))
  verify_lines(call(api, "GET", "/sales/{open}/orders"), "dewi 3")

  verify_lines(call(api, "GET", "/sales/{committed}/orders"), "dewi 2, sari 1")
  verify(call(api, "GET", "/sales/{committed}"), "revision", seen)
  verify(call(api, "GET", "/sales/{committed}/comments"), "total", 2)
  _ = exec.stop(server, :kill, 0s)
}
