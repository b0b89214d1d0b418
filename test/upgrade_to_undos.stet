// Starts the built server on data from the last release that had no undos.
//
// before_undos/ is that release's store. Ann committed a sale with the comments in src/undos.tests,
// at revision 2. Then v1 voided Sari, and p1 recorded her 220,000.
import exec
import ./built { call, start, start_on, verify, verify_conflict, verify_rows }

const old_store = embed "before_undos/"

fn main() {
  var (server, api, sales) = start_on(old_store)
  [id] = sales else panic("the store has one sale")
  comments = call(api, "GET", "/sales/{id}/comments").root().json()
  recorded = call(api, "GET", "/sales/{id}/ledger").at("results").json()

  done = call(api, "POST", "/sales/{id}/undos", `{"id":"u1","void":"v1"}`)
  verify_rows(
    done.at("changes"),
    ["buyer", "item", "quantity"],
    `sari A3 {before:0,after:1}, sari B1 {before:0,after:2}`,
  )

  _ = exec.stop(server, :kill, 0s)
  server = start()
  verify_rows(
    call(api, "GET", "/sales/{id}/orders").at("results"),
    ["buyer", "amount", "status"],
    "dewi 300000 unpaid, sari 220000 paid",
  )

  baskets = call(api, "GET", "/sales/{id}/baskets")
  verify_rows(baskets.at("results"), ["buyer", "amount"], "ani 0, dewi 300000, rina 0, sari 220000")
  verify(baskets, "revision", 2)
  verify_rows(call(api, "GET", "/sales/{id}/stock").at("results"), ["left"], "0, 0, 1")
  verify_rows(
    call(api, "GET", "/sales/{id}/ledger?offset=2").at("results"),
    ["id", "kind", "buyer", "void"],
    "u1 undo sari v1",
  )

  if call(api, "GET", "/sales/{id}/ledger?limit=2").at("results").json() != recorded
      or call(api, "GET", "/sales/{id}/comments").root().json() != comments {
    panic("the earlier entries or the comments changed")
  }

  verify_conflict(api, "/sales/{id}/undos", `{"id":"u2","void":"v1"}`, "cannot_undo")
  _ = exec.stop(server, :kill, 0s)
}
