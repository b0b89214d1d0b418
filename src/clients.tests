// Helpers for the tests that call the server.
import json
import server/scenarios { Reply, TestClient, anonymous, as_user }
import ./main
import ./samples

pub fn sign_up(name: Str) -> TestClient {
  as_user(name).with_login(anonymous().post("/join", "name={name}&password={name}+password", :form))
}

// A sale, by its path, and its people.
pub data Live { path: Text, seller: TestClient, assistant: TestClient }

pub fn open_sale(name: Str) -> Live {
  (seller, assistant) = (sign_up(name), sign_up("{name}2"))
  path = "/sales/" + seller.post("/sales", json.object().put("title", name).finish()).text_at("id")
  names: List<Text> = ["{name}2"]
  expect seller.put("{path}/assistants", json.object().put("names", names).finish()).status() == 200
  Live { path, seller, assistant }
}

pub fn stocked_sale(name: Str) -> Live {
  live = open_sale(name)
  shorthand = `{"shorthand":[{"word":"mrh","means":"merah"}]}`
  showings = `{"showings":[{"item":"A3","from":"2027-01-07T19:00:00+07:00"}]}`
  expect live.seller.put("{live.path}/items", `{"items":` + samples.items_json + `}`).status()
    == 200
  expect live.assistant.put("{live.path}/shorthand", shorthand).status() == 200
  expect live.assistant.put("{live.path}/showings", showings).status() == 200
  live
}

// Starts the server, and commits a `stocked_sale` of Ann's with these comments.
pub fn with_committed_sale(lines: [Text], scene: fn(Live)) {
  scenarios.run(main.main, () => {
    live = stocked_sale("ann")
    _ = live.upload(lines.map(it => it[..]))
    expect live.commit(4, skip_unclear: true).status() == 201
    scene(live)
  })
}

pub fn Live.revision(self) -> Int { @seller.get(@path).int_at("revision") }

data Posted is json.Json { id: Text, buyer: Text, at: Text, text: Text }

// Uploads lines such as "05 sari: mau B1", which is the comment c05, made at 19:05.
pub fn Live.upload(self, lines: [Str]) -> Reply {
  comments = lines.map(line => {
    (buyer, text) = line[3..].cut_text(": ")
    at = "2027-01-07T19:{line[..2]}:00+07:00"
    Posted { id: "c{line[..2]}", buyer, at, text: text else "" }
  })

  @assistant.post("{@path}/comments", json.object().put("comments", comments).finish())
}

// Returns one field of each result in one of the sale's lists.
pub fn Live.column(self, list: Str, field: Str) -> List<Text> { @rows(list, field) }

pub fn Live.commit(self, revision: Int, skip_unclear: Bool = false) -> Reply {
  body = json.object().put("revision", revision).put("skip_unclear", skip_unclear).finish()
  @seller.post("{@path}/commit", body)
}

// Returns each result in one of the sale's lists as these fields, with spaces between them.
pub fn Live.rows(self, list: Str, fields: Str) -> List<Text> {
  rows_at(@seller.get("{@path}/{list}"), "results", fields)
}

pub fn rows_at(reply: Reply, path: Str, fields: Str) -> List<Text> {
  List.filled_by(reply.int_at("{path}.size"), at => {
    fields.words().map(field => reply.text_at("{path}.{at}.{field}")).join(" ")
  })
}

// Lists each order as its buyer, amount, paid, due and status.
pub fn Live.balances(self) -> List<Text> { @rows("orders", "buyer amount paid due status") }

// The sale and each of its lists. The first two are those that no void changes.
pub fn Live.views(self) -> List<Text> {
  ["", "/comments", "/baskets", "/waiting", "/stock", "/orders", "/ledger"].map(
    view => @seller.get("{@path}{view}").body
  )
}

pub fn changes(reply: Reply) -> List<Text> {
  fields = "buyer item quantity.before quantity.after waiting.before waiting.after"
  rows_at(reply, "changes", fields)
}

pub fn conflict(reply: Reply) -> Text {
  expect reply.status() == 409
  reply.text_at("error")
}

pub fn payment(id: Str, buyer: Str, amount: Int) -> Text {
  json.object().put("id", id).put("buyer", buyer).put("amount", amount).finish()
}

pub fn Live.pay(self, id: Str, buyer: Str, amount: Int) -> Reply {
  @assistant.post("{@path}/payments", payment(id, buyer, amount))
}

pub fn Live.refund(self, id: Str, buyer: Str, amount: Int) -> Reply {
  @seller.post("{@path}/payments", payment(id, buyer, -amount))
}

// This and `b1` are lines for a void.
pub fn merah(quantity: Int) -> Text { `{"item":"A3","color":"merah","quantity":` + "{quantity}}" }

pub fn b1(quantity: Int) -> Text { `{"item":"B1","quantity":` + "{quantity}}" }

// Each of `lines` is JSON. With none, it's a void of everything.
pub fn void_of(id: Str, buyer: Str, lines: [Text] = []) -> Text {
  whole = json.object().put("id", id).put("buyer", buyer).finish()
  if lines.is_empty() { whole } else { whole.replace("}", `,"lines":[` + lines.join(",") + "]}") }
}

pub fn Live.void(self, id: Str, buyer: Str, lines: [Text] = []) -> Reply {
  @seller.post("{@path}/voids", void_of(id, buyer, lines))
}

pub fn Live.preview_void(self, buyer: Str, lines: [Text] = []) -> Reply {
  @seller.post("{@path}/voids/preview", void_of("", buyer, lines).replace(`"id":"",`, ""))
}

pub fn undo_of(id: Str, void: Str) -> Text {
  json.object().put("id", id).put("void", void).finish()
}

pub fn Live.undo(self, id: Str, void: Str) -> Reply {
  @seller.post("{@path}/undos", undo_of(id, void))
}
