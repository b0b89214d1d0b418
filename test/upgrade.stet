// Starts the built server on data from a release that took "B1 ❌" for a claim.
//
// before_upgrade/ is that release's store. Ann has two sales, each at revision 2, in which Sari
// wrote "B1 ❌" and Dewi "mau B1 3". She saw one for Sari and two for Dewi, and committed the
// first.
import exec
import io
import json
import ./built { call, start, verify, verify_conflict }

const old_store = embed "before_upgrade/"
const seen = 2

fn approval(revision: Int) -> Text {
  json.object().put("revision", revision).put("skip_unclear", true).finish()
}

// Checks how many each buyer has in a list of baskets or orders.
fn verify_lines(page: json.Doc, expected: Str) {
  var found = List<Text>()
  for result in page.at("results").items() {
    found.push("{result.at("buyer").text()} {result.at("lines").item(0).at("quantity").int()}")
  }

  if found.join(", ") != expected { panic("found {found}, and should find {expected}") }
}

fn main() {
  io.make_folders("data")
  for (name, contents) in old_store { io.save("data/{name}", contents) }

  var server = start()
  api = built.sign_in("/login")
  sales = call(api, "GET", "/sales")
  open = sales.at("results").item(0).at("id").text()
  committed = sales.at("results").item(1).at("id").text()

  verify_conflict(api, "/sales/{open}/commit", approval(seen), "sale_changed")
  verify_conflict(
    api,
    "/sales/{open}/resolutions",
    `{"comment":"1","actions":[],"revision":2}`,
    "sale_changed",
  )
  verify_lines(call(api, "GET", "/sales/{open}/orders"), "")

  baskets = call(api, "GET", "/sales/{open}/baskets")
  verify_lines(baskets, "dewi 3")
  verify(baskets, "revision", seen + 1)

  _ = exec.stop(server, :kill, 0s)
  server = start()
  _ = call(api, "POST", "/sales/{open}/commit", approval(seen + 1))
  verify_lines(call(api, "GET", "/sales/{open}/orders"), "dewi 3")

  verify_lines(call(api, "GET", "/sales/{committed}/orders"), "dewi 2, sari 1")
  verify(call(api, "GET", "/sales/{committed}"), "revision", seen)
  verify(call(api, "GET", "/sales/{committed}/comments"), "total", 2)

  // That release saved no waiting lists.
  _ = call(api, "POST", "/sales/{committed}/payments", `{"id":"p1","buyer":"Dewi","amount":500}`)
  paid = call(api, "GET", "/sales/{committed}/orders").at("results").item(0).at("paid").int()
  if paid != 500 { panic("Dewi has paid {paid}") }

  void = `{"id":"v1","buyer":"Sari"}`
  verify_conflict(api, "/sales/{committed}/voids", void, "no_waiting_lists")
  verify_conflict(api, "/sales/{committed}/voids/preview", void, "no_waiting_lists")
  verify_conflict(api, "/sales/{committed}/undos", `{"id":"u1","void":"v1"}`, "no_such_void")
  _ = exec.stop(server, :kill, 0s)
}
