// Payments and voids, through the real server.
import server/scenarios { Reply }
import ./clients { Live, payment, sign_up, stocked_sale }
import ./main

with scenarios

const comments: List<Text> = [
  "01 Sari: mau A3 merah 2",
  "02 Dewi: mau A3 merah",
  "03 Rina: mau A3 merah 2",
  "04 Dewi: mau B1 2",
  "05 Sari: mau B1 2",
  "06 Tuti: mau yg cabe",
  "07 Ani: mau B1",
]

fn with_sale(lines: [Text], scene: fn(Live)) {
  scenarios.run(main.main, () => {
    live = stocked_sale("ann")
    _ = live.upload(lines.map(it => it[..]))
    expect live.commit(4, skip_unclear: true).status() == 201
    scene(live)
  })
}

// Lists each order as its buyer, amount, paid, due and status.
fn balances(live: Live) -> List<Text> { live.rows("orders", "buyer amount paid due status") }

fn conflict(reply: Reply) -> Text {
  expect reply.status() == 409
  reply.text_at("error")
}

test "payments and refunds add up, and one that's sent twice counts once" {
  with_sale(comments, live => {
    expect balances(live) == ["dewi 70000 0 70000 unpaid", "sari 335000 0 335000 unpaid"]

    first = live.pay("p1", "Dewi", 50_000)
    expect first.status() == 201 and first.text_at("at").starts_with("2027-03-01T09:")
    again = live.pay("p1", "@Dewi", 50_000)
    expect again.status() == 200 and again.body == first.body
    expect conflict(live.pay("p1", "Dewi", 60_000)) == "id_conflict"
    expect conflict(live.pay("p1", "Sari", 50_000)) == "id_conflict"
    expect balances(live)[0] == "dewi 70000 50000 20000 unpaid"

    _ = live.pay("p2", "Dewi", 25_000)
    expect balances(live)[0] == "dewi 70000 75000 -5000 overpaid"
    expect live.pay("p3", "Dewi", -5_000).status() == 403
    expect live.refund("p3", "Dewi", 5_000).status() == 201
    expect live.pay("p3", "Dewi", -5_000).status() == 403
    expect balances(live)[0] == "dewi 70000 70000 0 paid"

    expect conflict(live.refund("p4", "Dewi", 70_001)) == "refund_too_large"
    expect conflict(live.pay("p4", "Rina", 1)) == "no_order"
    expect live.rows("ledger", "id kind buyer by amount")
      == ["p1 payment dewi ann2 50000", "p2 payment dewi ann2 25000", "p3 payment dewi ann -5000"]
    expect live.column("orders?status=unpaid", "buyer") == ["sari"]

    // A repeat isn't judged afresh, though nothing is left to refund.
    expect live.refund("p4", "Dewi", 70_000).status() == 201
    expect live.refund("p4", "Dewi", 70_000).status() == 200
  })
}

test "an amount and an id have limits" {
  with_sale(comments, live => {
    for amount in [0, 10_000_000_001, -10_000_000_001] {
      expect live.seller.post("{live.path}/payments", payment("p", "Dewi", amount)).status() == 400
    }

    for size in [0, 101] { expect live.pay("p".repeat(size), "Dewi", 1).status() == 400 }
    expect live.pay("p".repeat(100), "Dewi", 10_000_000_000).status() == 201
    expect live.refund("p", "Dewi", 10_000_000_000).status() == 201
  })
}

test "the ledger is paged, oldest first, for the sale's people alone" {
  with_sale(comments, live => {
    replies = ["c", "b", "a"].map(id => live.pay(id, "Sari", 1))
    page = live.assistant.get("{live.path}/ledger?offset=1&limit=1")
    expect page.int_at("total") == 3 and page.json_at("results") == "[{replies[1].body}]"
    expect live.column("ledger", "id") == ["c", "b", "a"]
    expect live.column("ledger?offset=9", "id").is_empty()

    stranger = sign_up("cyra")
    expect stranger.get("{live.path}/ledger").status() == 404
    expect stranger.post("{live.path}/payments", payment("c", "Sari", 1)).status() == 404
  })
}

test "an open sale records nothing, and each sale has its own ids" {
  with_sale(comments, other => {
    _ = other.pay("p1", "Sari", 1)
    live = stocked_sale("cyra")
    _ = live.upload(["01 Sari: mau B1"])
    expect conflict(live.pay("p1", "Sari", 2)) == "sale_open"
    expect live.assistant.get("{live.path}/ledger").body == `{"total":0,"results":[]}`

    _ = live.commit(4)
    expect live.pay("p1", "Sari", 2).status() == 201
    expect other.column("ledger", "amount") == ["1"]
    expect other.seller.delete(other.path).status() == 204
    expect live.column("ledger", "amount") == ["2"]
  })
}
