// Starts the built server on data from a release that saved no snapshot with a commit, and took
// "B1 ❌" for a claim.
//
// before_snapshots/ is that release's store. Ann has two sales, each at revision 2, in which Sari
// wrote "B1 ❌" and Dewi "mau B1 3". She saw one for Sari and two for Dewi, and committed the
// first.
import exec
import json
import ./built { call, start, start_on, verify, verify_conflict, verify_lines }

const old_store = embed "before_snapshots/"
const seen = 2

fn approval(revision: Int) -> Text {
  json.object().put("revision", revision).put("skip_unclear", true).finish()
}

fn main() {
  var (server, api, sales) = start_on(old_store)
  [committed, open] = sales else panic("the store has two sales")

  verify_conflict(api, "/sales/{open}/commit", approval(seen), "sale_changed")
  verify_conflict(
    api,
    "/sales/{open}/resolutions",
    `{"comment":"1","actions":[],"revision":2}`,
    "sale_changed",
  )
  verify_lines(call(api, "GET", "/sales/{open}/orders"), "")

  baskets = call(api, "GET", "/sales/{open}/baskets")
  verify_lines(baskets, "dewi: B1 3")
  verify(baskets, "revision", seen + 1)

  _ = exec.stop(server, :kill, 0s)
  server = start()
  _ = call(api, "POST", "/sales/{open}/commit", approval(seen + 1))
  verify_lines(call(api, "GET", "/sales/{open}/orders"), "dewi: B1 3")

  verify_lines(call(api, "GET", "/sales/{committed}/orders"), "dewi: B1 2; sari: B1 1")
  verify(call(api, "GET", "/sales/{committed}"), "revision", seen)
  verify(call(api, "GET", "/sales/{committed}/comments"), "total", 2)

  // That release saved no waiting lists.
  _ = call(api, "POST", "/sales/{committed}/payments", `{"id":"p1","buyer":"Dewi","amount":500}`)
  paid = call(api, "GET", "/sales/{committed}/orders").at("results").item(0).at("paid").int()
  if paid != 500 { panic("Dewi has paid {paid}") }

  void = `{"id":"v1","buyer":"Sari"}`
  verify_conflict(api, "/sales/{committed}/voids", void, "no_waiting_lists")
  verify_conflict(api, "/sales/{committed}/voids/preview", void, "no_waiting_lists")
  verify_conflict(api, "/sales/{committed}/undos", `{"id":"u1","void":"v1"}`, "no_such_void")
  _ = exec.stop(server, :kill, 0s)
}
