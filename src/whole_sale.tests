// Runs a generated sale through the server, and compares its replies with the paper model.
import json
import random { Rng }
import server/scenarios { Reply, kill, start }
import ./clients { Live, open_sale, rows_at }
import ./paper { Paper }
import ./script { Goods, Person, Script }

pub fn expect_as_on_paper(generated: Script, seed: u64) {
  live = open_sale("ann")
  upload_twice(live, generated)

  // Until it's resolved, such a comment is a mumble.
  var so_far = copy generated
  for edit card in so_far.cards {
    if card.move is :resolved(_) { card.move = :mumble }
  }

  for at, card in generated.cards {
    actions = card.move.resolution() else continue
    before = Paper(so_far)
    so_far.cards[at] = card
    body = json.object().put("comment", card.id).put("actions", actions).finish()
    (reply, after) = (live.seller.post("{live.path}/resolutions", body), Paper(so_far))
    expect_changes(reply, before, after)
    expect reply.int_at("unclear") == after.statuses.count(it => it.1 is :unclear)
  }

  var model = Paper(generated)
  expect_draft(live, model)
  expect live.commit(live.revision(), skip_unclear: true).status() == 201

  kill()
  start([])
  model.write_orders()
  expect_committed(live, model)

  var rng = random.new(seed), recorded = List<Text>(), voids = List<Text>()
  for id in 0..16 {
    reply = pay_or_void(live, "{id}", edit model, edit rng)
    if reply.status() == 201 { recorded.push(reply.body) }
    if reply.contains(`"kind":"void"`) { voids.push("{id}") }
    expect_committed(live, model)

    if rng.below(2) == 0 {
      undone = undo(live, "u{id}", script.pick(edit rng, voids + ["{id}"]), edit model)
      if undone.status() == 201 {
        recorded.push(undone.body)
        expect_committed(live, model)
      }
    }
  }

  expect live.seller.get("{live.path}/ledger").json_at("results") == "[{recorded.join(",")}]"
}

// Makes a random request of both the server and the model.
fn pay_or_void(live: Live, id: Str, edit model: Paper, edit rng: Rng) -> Reply {
  person = script.pick(edit rng, Person.all)
  if rng.below(3) == 0 {
    amount = script.pick(edit rng, [-2, -1, 1, 2, 3]) * script.price
    reply = live.seller.post("{live.path}/payments", clients.payment(id, person.name, amount))
    expect_refusal(reply, model.pay(person, amount))
    return reply
  }

  units = List.filled_by(script.pick(edit rng, [0, 1, 1, 1, 2, 2]), _ => {
    script.pick(edit rng, Goods.all)
  })

  asked = units.map(it => {
    json.object().put("item", it.item.code).put("color", it.color.name).put("quantity", 1).finish()
  })

  (before, reply) = (copy model, live.void(id, person.name, asked))
  expect_refusal(reply, model.void(id, person, units))
  if reply.status() == 201 { expect_changes(reply, before, model) }
  reply
}

fn undo(live: Live, id: Str, void: Str, edit model: Paper) -> Reply {
  (before, reply) = (copy model, live.undo(id, void))
  expect_refusal(reply, model.undo(void))
  if reply.status() == 201 { expect_changes(reply, before, model) }
  reply
}

fn expect_refusal(reply: Reply, code: Text?) {
  if code is none { expect reply.status() == 201 } else { expect reply.text_at("error") == code }
}

fn expect_committed(live: Live, model: Paper) {
  expect lines(live, "orders", ["quantity"]) == lines_on_paper(model, with_waiting: false)
  expect live.rows("orders", "buyer paid due") == Person.all
    .filter(it => model.paid.has(it))
    .map(it => "{it.name} {model.paid[it]} {model.amount(it) - model.paid[it]}")
  expect_draft(live, model)
}

data Sent is json.Json { id: Text, buyer: Text, at: Moment, text: Text }

// The setup comes between an upload of half of the log and one of it all.
fn upload_twice(live: Live, generated: Script) {
  sent = generated.comments().map(it => Sent {
    id: it.id,
    buyer: it.comment.buyer,
    at: it.comment.at,
    text: it.comment.text,
  })

  half = sent.first_items(sent.size / 2)
  _ = live.assistant.post("{live.path}/comments", json.object().put("comments", half).finish())

  setup = generated.setup()
  _ = live.seller.put("{live.path}/items", json.object().put("items", setup.items).finish())
  _ = live.assistant.put(
    "{live.path}/showings",
    json.object().put("showings", setup.showings).finish(),
  )

  reply = live.assistant.post("{live.path}/comments", json.object().put("comments", sent).finish())
  expect reply.int_at("duplicates") == half.size
}

fn expect_changes(reply: Reply, before: Paper, after: Paper) {
  var expected = List<Text>()
  for goods in Goods.all {
    for person in Person.all {
      (was, now) = (before.holding(person, goods), after.holding(person, goods))
      if was != now {
        expected.push(
          "{person.name} {goods.item.code} {goods.color.name} {was.0} {was.1} {now.0} {now.1}"
        )
      }
    }
  }

  fields = "buyer item color quantity.before waiting.before quantity.after waiting.after"
  expect expected == rows_at(reply, "changes", fields)
}

fn expect_draft(live: Live, model: Paper) {
  expect live.column("comments", "id") == model.statuses.map(it => it.0)
  expect live.column("comments", "status") == model.statuses.map(it => "{it.1.name}")
  expect lines(live, "baskets", ["quantity", "waiting"])
    == lines_on_paper(model, with_waiting: true)
  expect live.column("stock", "left") == Goods.all.map(it => "{it.stock - model.served(it).size}")
  expect live.column("stock", "waiting") == Goods.all.map(it => "{model.waiting(it).size}")

  var waiting = List<Text>()
  for goods in Goods.all {
    for ahead, units in model.waiting(goods).chunks_by(it => it.comment[..]).list() {
      waiting.push(
        "{goods.item.code} {goods.color.name} {ahead + 1} {units[0].person.name} {units[0].comment} {units.size}"
      )
    }
  }

  expect waiting == live.rows("waiting", "item color position buyer comment quantity")
}

// Lists each line of each basket or order, as its buyer, its variant and these fields.
fn lines(live: Live, list: Str, fields: [Str]) -> List<Text> {
  page = live.seller.get("{live.path}/{list}")
  var found = List<Text>()
  for at in 0..page.int_at("results.size") {
    var units = 0
    for line in 0..page.int_at("results.{at}.lines.size") {
      path = "results.{at}.lines.{line}"
      numbers = fields.map(field => page.text_at("{path}.{field}")).join(" ")
      found.push(
        "{page.text_at("results.{at}.buyer")} {page.text_at("{path}.item")} {page.text_at("{path}.color")} {numbers}"
      )
      units += page.int_at("{path}.quantity")
    }

    expect page.int_at("results.{at}.amount") == units * script.price
  }

  found
}

fn lines_on_paper(model: Paper, with_waiting: Bool) -> List<Text> {
  var found = List<Text>()
  for person in Person.all {
    for goods in Goods.all {
      (granted, waiting) = model.holding(person, goods)
      line = "{person.name} {goods.item.code} {goods.color.name} {granted}"
      if with_waiting and granted + waiting > 0 { found.push("{line} {waiting}") }
      if not with_waiting and granted > 0 { found.push(line) }
    }
  }

  found
}
