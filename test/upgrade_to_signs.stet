// Starts the built server on data from the last release in which "#2" replaced a plain 2.
//
// before_signs/ is that release's store. Ann has two sales, each at revision 3, in which "#1" means
// B1 and "#2" means B2. Sari wrote "mau D4 2", and Dewi "mau B2 3". Ann committed the first.
import exec
import ./built { call, start_on, verify, verify_conflict, verify_lines }

const old_store = embed "before_signs/"
const seen = 3

fn main() {
  (server, api, sales) = start_on(old_store)
  [committed, open] = sales else panic("the store has two sales")

  verify(call(api, "GET", "/sales/{committed}"), "revision", seen)
  verify_lines(call(api, "GET", "/sales/{committed}/orders"), "dewi: B2 2; sari: B2 1, D4 1")
  verify_lines(call(api, "GET", "/sales/{committed}/baskets"), "dewi: B2 2; sari: B2 1, D4 1")
  verify(call(api, "GET", "/sales/{committed}/waiting"), "total", 1)

  verify_conflict(api, "/sales/{open}/commit", `{"revision":3}`, "sale_changed")
  baskets = call(api, "GET", "/sales/{open}/baskets")
  verify(baskets, "revision", seen + 1)
  verify_lines(baskets, "dewi: B2 3; sari: D4 2")
  verify(call(api, "GET", "/sales/{open}/waiting"), "total", 0)
  _ = exec.stop(server, :kill, 0s)
}
