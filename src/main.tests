// These tests run the real server on a simulated network, disk and clock.
import server/scenarios { anonymous }
import ./clients { sign_up }

with scenarios

fn with_server(scenario: fn()) { scenarios.run(main, scenario) }

test "a member opens a sale, and a guest can't" {
  with_server(() => {
    expect sign_up("ann").post("/sales", `{"title":"Live"}`).text_at("title") == "Live"
    expect anonymous().post("/sales", `{"title":"Live"}`).status() == 401
  })
}
