// Starts the built server on data from the last release in which "#2" replaced a plain 2.
//
// before_signs/ is that release's store. Ann has two sales, each at revision 3, in which "#1" means
// B1 and "#2" means B2. Sari wrote "mau D4 2", and Dewi "mau B2 3". Ann committed the first.
import exec
import io
import json
import ./built { call, start, verify, verify_conflict, verify_rows }

const old_store = embed "before_signs/"
const seen = 3

// Checks Dewi's and Sari's lines in a list of baskets or orders.
fn verify_lines(page: json.Doc, dewi: Str, sari: Str) {
  verify_rows(page.at("results"), ["buyer"], "dewi, sari")
  verify_rows(page.at("results").item(0).at("lines"), ["item", "quantity"], dewi)
  verify_rows(page.at("results").item(1).at("lines"), ["item", "quantity"], sari)
}

fn main() {
  io.make_folders("data")
  for (name, contents) in old_store { io.save("data/{name}", contents) }

  server = start()
  api = built.sign_in("/login")
  sales = call(api, "GET", "/sales")
  open = sales.at("results").item(0).at("id").text()
  committed = sales.at("results").item(1).at("id").text()

  verify(call(api, "GET", "/sales/{committed}"), "revision", seen)
  verify_lines(call(api, "GET", "/sales/{committed}/orders"), "B2 2", "B2 1, D4 1")
  verify_lines(call(api, "GET", "/sales/{committed}/baskets"), "B2 2", "B2 1, D4 1")
  verify(call(api, "GET", "/sales/{committed}/waiting"), "total", 1)

  verify_conflict(api, "/sales/{open}/commit", `{"revision":3}`, "sale_changed")
  baskets = call(api, "GET", "/sales/{open}/baskets")
  verify(baskets, "revision", seen + 1)
  verify_lines(baskets, "B2 3", "D4 2")
  verify(call(api, "GET", "/sales/{open}/waiting"), "total", 0)
  _ = exec.stop(server, :kill, 0s)
}
