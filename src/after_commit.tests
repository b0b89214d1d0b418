// Payments and voids, through the real server.
import tasks
import server/scenarios { Reply, kill, start }
import ./clients {
  Live, b1, changes, conflict, merah, payment, sign_up, stocked_sale, void_of, with_committed_sale,
}
import ./main

with scenarios

const comments: List<Text> = [
  "01 Sari: mau A3 merah 2",
  "02 Dewi: mau A3 merah",
  "03 Rina: mau A3 merah 2",
  "04 Dewi: mau B1 2",
  "05 Sari: mau B1 2",
  "06 Tuti: mau yg cabe",
  "07 Ani: mau B1",
]

test "payments and refunds add up, and one that's sent twice counts once" {
  with_committed_sale(comments, live => {
    expect live.balances() == ["dewi 70000 0 70000 unpaid", "sari 335000 0 335000 unpaid"]

    first = live.pay("p1", "Dewi", 50_000)
    expect first.status() == 201 and first.text_at("at").starts_with("2027-03-01T09:")
    again = live.pay("p1", "@Dewi", 50_000)
    expect again.status() == 200 and again.body == first.body
    expect conflict(live.pay("p1", "Dewi", 60_000)) == "id_conflict"
    expect conflict(live.pay("p1", "Sari", 50_000)) == "id_conflict"
    expect conflict(live.void("p1", "Sari")) == "id_conflict"
    expect live.balances()[0] == "dewi 70000 50000 20000 unpaid"

    _ = live.pay("p2", "Dewi", 25_000)
    expect live.balances()[0] == "dewi 70000 75000 -5000 overpaid"
    expect live.pay("p3", "Dewi", -5_000).status() == 403
    expect live.refund("p3", "Dewi", 5_000).status() == 201
    expect live.pay("p3", "Dewi", -5_000).status() == 403
    expect live.balances()[0] == "dewi 70000 70000 0 paid"

    expect conflict(live.refund("p4", "Dewi", 70_001)) == "refund_too_large"
    expect conflict(live.pay("p4", "Rina", 1)) == "no_order"
    expect live.rows("ledger", "id kind buyer by amount")
      == ["p1 payment dewi ann2 50000", "p2 payment dewi ann2 25000", "p3 payment dewi ann -5000"]
    expect live.column("orders?status=unpaid", "buyer") == ["sari"]

    // A repeat isn't judged afresh, though nothing is left to refund.
    expect live.refund("p4", "Dewi", 70_000).status() == 201
    expect live.refund("p4", "Dewi", 70_000).status() == 200
  })
}

test "an assistant may be named after the commit, and her payment stays hers if it's sent again" {
  with_committed_sale(["01 Sari: mau B1"], live => {
    budi = sign_up("budi")
    named = live.seller.put("{live.path}/assistants", `{"names":["budi","ann","budi"]}`)
    expect named.json_at("assistants") == `["budi"]` and named.int_at("revision") == 4

    (path, body) = ("{live.path}/payments", payment("p1", "Sari", 35_000))
    (first, again) = (budi.post(path, body), live.seller.post(path, body))
    expect first.status() == 201 and again.status() == 200
    expect again.body == first.body and again.text_at("by") == "budi"
    expect live.balances() == ["sari 35000 35000 0 paid"]
  })
}

test "an amount and an id have limits" {
  with_committed_sale(comments, live => {
    for amount in [0, 10_000_000_001, -10_000_000_001] {
      expect live.seller.post("{live.path}/payments", payment("p", "Dewi", amount)).status() == 400
    }

    for size in [0, 101] { expect live.pay("p".repeat(size), "Dewi", 1).status() == 400 }
    expect live.pay("p".repeat(100), "Dewi", 10_000_000_000).status() == 201
    expect live.refund("p", "Dewi", 10_000_000_000).status() == 201
  })
}

test "the ledger is paged, oldest first, for the sale's people alone" {
  with_committed_sale(comments, live => {
    replies = ["c", "b", "a"].map(id => live.pay(id, "Sari", 1))
    page = live.assistant.get("{live.path}/ledger?offset=1&limit=1")
    expect page.int_at("total") == 3 and page.json_at("results") == "[{replies[1].body}]"
    expect live.column("ledger", "id") == ["c", "b", "a"]
    expect live.column("ledger?offset=9", "id").is_empty()

    stranger = sign_up("cyra")
    expect stranger.get("{live.path}/ledger").status() == 404
    expect stranger.post("{live.path}/payments", payment("c", "Sari", 1)).status() == 404
  })
}

test "an open sale records nothing, and each sale has its own ids" {
  with_committed_sale(comments, other => {
    _ = other.pay("p1", "Sari", 1)
    live = stocked_sale("cyra")
    _ = live.upload(["01 Sari: mau B1"])
    expect conflict(live.pay("p1", "Sari", 2)) == "sale_open"
    expect live.assistant.get("{live.path}/ledger").body == `{"total":0,"results":[]}`

    _ = live.commit(4)
    expect live.pay("p1", "Sari", 2).status() == 201
    expect other.column("ledger", "amount") == ["1"]
    expect other.seller.delete(other.path).status() == 204
    expect live.column("ledger", "amount") == ["2"]
  })
}

fn waiting(live: Live) -> List<Text> { live.rows("waiting", "item position buyer quantity") }

test "a void passes an unpaid order to those who wait, as its preview showed" {
  with_committed_sale(comments, live => {
    _ = live.pay("p1", "Dewi", 70_000)
    before = live.views()
    shown = live.preview_void("Sari")
    expect live.views() == before

    done = live.void("v1", "Sari")
    expect done.status() == 201 and done.json_at("changes") == shown.json_at("changes")
    expect changes(done) == [
      "dewi A3 0 1 1 0", "rina A3 0 1 2 1", "sari A3 2 0 0 0", "ani B1 0 1 1 0", "sari B1 1 0 1 0",
    ]

    expect live.balances() == [
      "ani 35000 0 35000 unpaid",
      "dewi 220000 70000 150000 unpaid",
      "rina 150000 0 150000 unpaid",
      "sari 0 0 0 void",
    ]

    expect live.rows("orders?status=void", "buyer lines.size") == ["sari 0"]
    expect live.column("baskets", "buyer") == ["ani", "dewi", "rina"]
    expect waiting(live) == ["A3 1 rina 1"] and live.views()[..2] == before[..2]
  })
}

test "units pass on again, and repeats, a late payment and a restart move nothing" {
  with_committed_sale(comments, live => {
    _ = live.pay("p1", "Dewi", 70_000)
    firsts = [live.void("v1", "Sari"), live.void("v2", "Dewi", [merah(1)])]
    expect live.balances()[1..3] == ["dewi 70000 70000 0 paid", "rina 300000 0 300000 unpaid"]
    for at, again in [live.void("v1", "@sari"), live.void("v2", "Dewi", [merah(1)])] {
      expect again.status() == 200 and again.body == firsts[at].body
    }

    _ = live.void("v3", "Ani")
    expect live.rows("stock", "item left waiting").has("B1 1 0")
    _ = live.pay("p2", "Sari", 335_000)
    expect live.rows("orders?status=overpaid", "buyer due lines.size") == ["sari -335000 0"]
    expect live.rows("ledger", "id kind")
      == ["p1 payment", "v1 void", "v2 void", "v3 void", "p2 payment"]

    before = live.views()
    kill()
    start([])
    expect live.pay("p2", "Sari", 335_000).status() == 200 and live.views() == before
    expect live.seller.delete(live.path).status() == 204
  })
}

test "what's paid for can't be voided until it's refunded" {
  with_committed_sale(comments, live => {
    _ = live.pay("p1", "Sari", 335_000)
    expect changes(live.void("v1", "Sari", [b1(1)])) == ["sari B1 1 1 1 0"]
    expect live.balances()[1] == "sari 335000 335000 0 paid" and waiting(live).has("B1 1 ani 1")

    before = live.views()
    expect conflict(live.void("v2", "Sari", [b1(1)])) == "already_paid"
    expect conflict(live.preview_void("Sari", [b1(1)])) == "already_paid"
    expect live.views() == before

    _ = live.refund("p2", "Sari", 35_000)
    expect live.void("v2", "Sari", [b1(1)]).status() == 201
    expect live.balances()
      == ["ani 35000 0 35000 unpaid", "dewi 70000 0 70000 unpaid", "sari 300000 300000 0 paid"]
  })
}

test "a buyer who has overpaid can still stop waiting" {
  with_committed_sale(comments, live => {
    _ = live.pay("p1", "Dewi", 70_001)
    expect changes(live.void("v1", "Dewi", [merah(1)])) == ["dewi A3 0 0 1 0"]
  })
}

test "a void and its preview need the seller, a commit, good lines and enough to remove" {
  with_committed_sale(comments, live => {
    (before, open) = (live.views(), stocked_sale("cyra"))
    route = each("voids", "voids/preview")
    path = "{live.path}/{route}"
    for body in [
      void_of("v", "Sari", [merah(1), b1(3)]),
      void_of("v", "Sari", [merah(2), merah(1)]),
      void_of("v", "Rina", [merah(1), b1(1_000_000)]),
      void_of("v", "Tuti"),
    ] {
      expect conflict(live.seller.post(path, body)) == "no_such_claim"
    }

    too_many = List.filled(21, b1(1)).join(",")
    for lines in ["", b1(1).replace("B1", "A3"), b1(0), b1(1_000_001), too_many] {
      expect live.seller.post(path, void_of("v", "Sari", [lines])).status() == 400
    }

    whole = void_of("v", "Sari")
    expect live.assistant.post(path, whole).status() == 403
    expect open.seller.post(path, whole).status() == 404
    expect conflict(open.seller.post("{open.path}/{route}", whole)) == "sale_open"
    expect live.views() == before
  })
}

test "a void's lines are checked after the commit, and before its id" {
  scenarios.run(main.main, () => {
    live = stocked_sale("ann")
    _ = live.upload(["01 Sari: mau B1"])
    no_color: List<Text> = [b1(1), `{"item":"A3","quantity":1}`]
    expect conflict(live.void("v1", "Sari", no_color)) == "sale_open"

    _ = live.commit(4)
    refused = live.void("v1", "Sari", no_color)
    expect refused.status() == 400 and refused.text_at("field") == "lines[1]"

    expect live.void("v1", "Sari").status() == 201
    null_lines = `{"id":"v1","buyer":"Sari","lines":null}`
    expect live.seller.post("{live.path}/voids", null_lines).status() == 200

    again = live.void("v1", "Sari", no_color)
    expect again.status() == 400 and again.text_at("field") == "lines[1]"
    expect conflict(live.void("v1", "Rina")) == "id_conflict"
  })
}

test "a buyer who only waited gets no order, and what nobody waits for is left in stock" {
  with_committed_sale(comments, live => {
    expect live.void("v1", "Rina").status() == 201
    expect live.column("orders", "buyer") == ["dewi", "sari"]
    expect changes(live.void("v2", "Sari"))
      == ["dewi A3 0 1 1 0", "sari A3 2 0 0 0", "ani B1 0 1 1 0", "sari B1 1 0 1 0"]
    expect live.column("stock", "left")[0] == "1" and waiting(live).is_empty()
    expect conflict(live.void("v3", "Sari")) == "no_such_claim"
  })
}

test "a void is a repeat if it asks for the same units, however it's written" {
  with_committed_sale(comments, live => {
    first = live.void("v1", "Sari", [merah(2), b1(2)])
    path = "{live.path}/{each("voids", "voids/preview")}"
    again = live.seller.post(path, void_of("v1", "sari", [b1(2), merah(1), merah(1).lower_ascii()]))
    expect again.status() == 200 and changes(again) == changes(first)
    for other in [void_of("v1", "Sari"), void_of("v1", "Sari", [merah(2), b1(1)])] {
      expect conflict(live.seller.post(path, other)) == "id_conflict"
    }

    expect conflict(live.pay("v1", "Sari", 1)) == "id_conflict"
  })
}

const three_want_b1: List<Text> = [
  "01 Sari: mau B1 3",
  "02 Dewi: mau B1",
  "03 Rina: mau B1",
  "04 Dewi: tambah B1 1",
]

test "freed units go by claim, and not by buyer" {
  with_committed_sale(three_want_b1, live => {
    _ = live.void("v1", "Sari", [b1(2)])
    expect live.rows("orders", "buyer lines.0.quantity") == ["dewi 1", "rina 1", "sari 1"]
    expect waiting(live) == ["B1 1 dewi 1"]
  })
}

test "of a payment and a void at once, the void only succeeds if it's first" {
  with_committed_sale(three_want_b1, live => {
    replies = simulate(only: [], () => tasks.map_index(2, i => {
      if i == 0 { live.void("v1", "Sari") } else { live.pay("p1", "Sari", 105_000) }
    }))

    saris = live.rows("orders", "buyer status lines.size").last()
    if replies[0].status() == 201 {
      expect live.column("ledger", "id") == ["v1", "p1"] and saris == "sari overpaid 0"
    } else {
      expect conflict(replies[0]) == "already_paid" and saris == "sari paid 1"
    }
  })
}

// Two of these three voids are the same. In any order, they leave Sari one and Rina one.
fn send_void(live: Live, which: Int) -> Reply {
  if which == 0 { live.void("v1", "Dewi") } else { live.void("v2", "Sari", [b1(2)]) }
}

fn expect_both_voided(live: Live) {
  expect live.rows("baskets", "buyer amount") == ["rina 35000", "sari 35000"]
  expect live.rows("orders?status=unpaid", "buyer amount") == ["rina 35000", "sari 35000"]
  expect live.rows("stock", "item left waiting").has("B1 1 0")
}

test "voids of one queue at once each see the other, and a twin counts once" {
  with_committed_sale(three_want_b1, live => {
    statuses = simulate(only: [], () => tasks.map_index(3, i => send_void(live, i).status()))
    expect statuses.sorted() == [200, 201, 201]
    expect_both_voided(live)
  })
}

fn send_entry(live: Live, which: Int) -> Reply {
  if which == 2 { live.pay("p1", "Sari", 1_000) } else { send_void(live, which) }
}

test "whatever fails, payments, voids and their retries each count once" {
  with_committed_sale(three_want_b1, live => {
    replies = simulate(() => tasks.map_index(3, i => send_entry(live, i)))
    for i, reply in replies {
      status = send_entry(live, i).status()
      expect status == 200 or (status == 201 and reply.end is not :status(200 | 201))
    }

    expect live.column("ledger", "id").sorted() == ["p1", "v1", "v2"]
    expect live.balances().last() == "sari 35000 1000 34000 unpaid"
    expect_both_voided(live)
  })
}
