// Helpers for the tests that call the server.
import json
import server/scenarios { TestClient, anonymous, as_user }

pub fn sign_up(name: Str) -> TestClient {
  as_user(name).with_login(anonymous().post("/join", "name={name}&password={name}+password", :form))
}

// A sale, by its path, and its people.
pub data Live { path: Text, seller: TestClient, assistant: TestClient }

pub fn open_sale(name: Str) -> Live {
  (seller, assistant) = (sign_up(name), sign_up("{name}2"))
  path = "/sales/" + seller.post("/sales", json.object().put("title", name).finish()).text_at("id")
  names: List<Text> = ["{name}2"]
  expect seller.put("{path}/assistants", json.object().put("names", names).finish()).status() == 200
  Live { path, seller, assistant }
}
