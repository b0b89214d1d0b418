// Starts the built server on data from the last release that had no ledger.
//
// before_ledger/ is that release's store. Ann has two sales, each at revision 2. She committed the
// first, which has the comments in src/after_commit.tests. In the second, Sari claimed A3 in red
// and in blue, and wrote "batal semua, biru aja".
import exec
import web
import ./built { call, start_on, verify, verify_conflict, verify_rows }

const old_store = embed "before_ledger/"

fn verify_committed(api: web.Client, id: Str) {
  comments = call(api, "GET", "/sales/{id}/comments").root().json()
  _ = call(api, "POST", "/sales/{id}/payments", `{"id":"p1","buyer":"Dewi","amount":70000}`)
  shown = call(api, "POST", "/sales/{id}/voids/preview", `{"buyer":"Sari"}`)
  done = call(api, "POST", "/sales/{id}/voids", `{"id":"v1","buyer":"Sari"}`)
  for reply in [shown, done] {
    verify_rows(
      reply.at("changes"),
      ["buyer", "item"],
      "dewi A3, rina A3, sari A3, ani B1, sari B1",
    )
  }

  verify_rows(
    call(api, "GET", "/sales/{id}/orders").at("results"),
    ["buyer", "amount", "due"],
    "ani 35000 35000, dewi 220000 150000, rina 150000 150000, sari 0 0",
  )

  verify_rows(call(api, "GET", "/sales/{id}/baskets").at("results"), ["buyer"], "ani, dewi, rina")
  waiting = call(api, "GET", "/sales/{id}/waiting")
  verify_rows(waiting.at("results"), ["buyer", "position"], "rina 1")
  verify(waiting, "revision", 2)
  if call(api, "GET", "/sales/{id}/comments").root().json() != comments {
    panic("the comments changed")
  }
}

fn main() {
  (server, api, sales) = start_on(old_store)
  [committed, open] = sales else panic("the store has two sales")
  verify_committed(api, committed)

  verify_conflict(api, "/sales/{open}/commit", `{"revision":2,"skip_unclear":true}`, "sale_changed")
  verify(call(api, "GET", "/sales/{open}/comments?status=unclear"), "total", 1)
  _ = exec.stop(server, :kill, 0s)
}
