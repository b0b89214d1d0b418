// Helpers for the scripts, which run the built server whose path is in PROGRAM.
import exec
import io
import json
import settings
import web

// Starts the server, and waits until it says that it's ready.
pub fn start() -> exec.Child {
  program = settings.program("PROGRAM") else panic("PROGRAM isn't set")
  options = exec.Start { output: :pipe, error: :inherit, overrides: exec.any_environment() }
  :started(server) = exec.start(program, options) else panic("the server didn't start")
  if Exec.stream(server, :output)?.next() is none { panic("the server didn't start") }
  server
}

// Starts the server on an earlier release's store, and logs in as Ann. Returns the ids of her sales
// too, oldest first.
pub fn start_on(store: [(Str, [u8])]) -> (exec.Child, web.Client, List<Text>) {
  io.make_folders("data")
  for (name, contents) in store { io.save("data/{name}", contents) }

  server = start()
  api = sign_in("/login")
  var ids = List<Text>()
  for sale in call(api, "GET", "/sales").at("results").items() { ids.push(sale.at("id").text()) }
  (server, api, ids.reversed())
}

pub fn call(api: web.Client, method: Str, path: Url, body: Str = "") -> json.Doc {
  began = Clock.monotonic()
  var request = web.Request { method }
  if not body.is_empty() { request.body = :bytes("application/json", body.bytes) }
  reply = api.request(path, request)
  Console.print("{method} {Str(path)} took {Clock.monotonic() - began}")
  json.parse(if reply.body.is_empty() { "null".bytes } else { reply.body })
}

pub fn verify(reply: json.Doc, field: Str, expected: Int) {
  found = reply.at(field).int()
  if found != expected { panic("{field} is {found}, and should be {expected}") }
}

pub fn verify_rows(list: json.Node, fields: [Str], expected: Str) {
  verify_text(rows(list, fields), expected)
}

// Checks a list of baskets or orders, written as "dewi: B2 2; sari: B2 1, D4 1".
pub fn verify_lines(page: json.Doc, expected: Str) {
  var found = List<Text>()
  for result in page.at("results").items() {
    found.push("{result.at("buyer").text()}: {rows(result.at("lines"), ["item", "quantity"])}")
  }

  verify_text(found.join("; "), expected)
}

fn rows(list: json.Node, fields: [Str]) -> Text {
  var found = List<Text>()
  for row in list.items() {
    found.push(fields.map(field => row.at(field).json().replace(`"`, "")).join(" "))
  }

  found.join(", ")
}

fn verify_text(found: Str, expected: Str) {
  if found != expected { panic("found {found}, and should find {expected}") }
}

pub fn verify_conflict(api: web.Client, path: Url, body: Str, code: Str) {
  request = web.Request { method: "POST", body: :bytes("application/json", body.bytes) }
  :response(response) = api.send(path, request) else panic("there was no reply")
  if response.status != 409 or json.parse(response.body).at("error").text() != code {
    panic("{Str(path)} got {response.status}, and should get {code}")
  }
}

// Returns a client for Ann. `route` is /join or /login.
pub fn sign_in(route: Url) -> web.Client {
  url = settings.url("URL") else panic("URL isn't set")
  var api = web.Client { site: web.site(url), timeout: 2m }
  token = call(api, "POST", route, `{"name":"ann","password":"a long password"}`).at("token").text()
  api.auth = web.bearer_from_secret(copy token, url)
  api
}
