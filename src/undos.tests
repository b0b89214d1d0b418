// Undoing voids, through the real server.
import json
import tasks
import server/scenarios { Reply, kill, start }
import ./clients {
  Live, b1, changes, conflict, merah, open_sale, stocked_sale, undo_of, with_committed_sale,
}
import ./main
import ./samples { item, stall, variants }

with scenarios

// Dewi has both reds. Rina, Ani and Rina again wait for one each.
const comments: List<Text> = [
  "01 Sari: mau A3 biru",
  "02 Sari: mau B1 2",
  "03 Dewi: mau A3 merah 2",
  "04 Rina: mau A3 merah",
  "05 Ani: mau A3 merah",
  "06 Rina: tambah A3 merah 1",
]

fn waiting(live: Live) -> List<Text> { live.rows("waiting", "position buyer quantity comment") }

test "an undo gives a buyer who paid late her order back, and outlasts a kill" {
  with_committed_sale(comments, live => {
    committed = live.views()
    (voided, paid) = (live.void("v1", "Sari"), live.pay("p1", "Sari", 220_000))
    expect live.rows("orders?status=overpaid", "buyer lines.size") == ["sari 0"]

    done = live.undo("u1", "v1")
    expect done.status() == 201 and done.text_at("at").starts_with("2027-03-01T09:")
    expect ["id", "kind", "buyer", "by", "void"].map(it => done.text_at(it)).join(" ")
      == "u1 undo sari ann v1"
    expect changes(done) == ["sari A3 0 1 0 0", "sari B1 0 2 0 0"]
    expect done.text_at("changes.0.color") == "biru"
    expect live.balances()[1] == "sari 220000 220000 0 paid"

    // The revision, comments, baskets, waiting lists and stock are as they were committed.
    after = live.views()
    expect after[..5] == committed[..5]
      and live.column("stock", "left")[..4] == ["0", "0", "5", "1"]
    expect live.seller.get("{live.path}/ledger").json_at("results")
      == "[{voided.body},{paid.body},{done.body}]"

    kill()
    start([])
    expect live.views() == after and conflict(live.undo("u2", "v1")) == "cannot_undo"
  })
}

test "a void is undone once, and neither it nor its undo counts again" {
  with_committed_sale(comments, live => {
    voided = live.void("v1", "Sari")
    _ = live.pay("p1", "Sari", 220_000)
    firsts = [live.undo("u1", "v1"), voided]
    before = live.views()
    for at, again in [live.undo("u1", "v1"), live.void("v1", "Sari")] {
      expect again.status() == 200 and again.body == firsts[at].body
    }

    reused = [
      live.undo("u1", "p1"),
      live.undo("v1", "v1"),
      live.undo("p1", "v1"),
      live.void("u1", "Sari"),
      live.pay("u1", "Sari", 1),
    ]
    expect reused.all(reply => conflict(reply) == "id_conflict")

    second = live.undo("u2", "v1")
    expect conflict(second) == "cannot_undo" and second.contains("already been undone")
    for void in ["p1", "u1", "nope"] { expect conflict(live.undo("u2", void)) == "no_such_void" }
    expect conflict(live.void("v2", "Sari")) == "already_paid"
    expect live.views() == before and live.column("ledger", "id") == ["v1", "p1", "u1"]
  })
}

test "each undo gives back what its own void removed, and the buyer can be voided afresh" {
  with_committed_sale(comments, live => {
    committed = live.views()
    _ = [live.void("v1", "Sari", [b1(1)]), live.void("v2", "Sari")]
    expect changes(live.undo("u1", "v1")) == ["sari B1 0 1 0 0"]
    expect live.balances()[1] == "sari 35000 0 35000 unpaid"

    _ = live.undo("u2", "v2")
    expect live.views()[..6] == committed[..6]
      and live.balances()[1] == "sari 220000 0 220000 unpaid"

    expect live.void("v3", "Sari").status() == 201 and live.balances()[1] == "sari 0 0 0 void"
    expect live.undo("u2", "v2").status() == 200 and live.balances()[1] == "sari 0 0 0 void"
  })
}

test "a waiting buyer gets her earliest missing place back first, and no order" {
  with_committed_sale(comments, live => {
    _ = [live.void("v1", "Rina", [merah(1)]), live.void("v2", "Rina", [merah(1)])]
    expect waiting(live) == ["1 ani 1 c05"]
    _ = live.undo("u1", "v1")
    expect waiting(live) == ["1 rina 1 c04", "2 ani 1 c05"]
    _ = live.undo("u2", "v2")
    expect waiting(live) == ["1 rina 1 c04", "2 ani 1 c05", "3 rina 1 c06"]
    expect live.column("orders", "buyer") == ["dewi", "sari"]
  })
}

test "an undo needs the seller, a commit and one of that sale's voids" {
  with_committed_sale(comments, live => {
    _ = live.void("v1", "Sari")
    (before, other, path) = (live.views(), stocked_sale("cyra"), "{live.path}/undos")
    expect live.assistant.post(path, undo_of("u1", "v1")).status() == 403
    expect other.seller.post(path, undo_of("u1", "v1")).status() == 404
    for body in [
      `{"id":"u1"}`,
      `{"void":"v1"}`,
      undo_of("", "v1"),
      undo_of("u".repeat(101), "v1"),
    ] {
      expect live.seller.post(path, body).status() == 400
    }

    expect conflict(other.undo("u1", "v1")) == "sale_open"
    _ = [other.upload(["01 Sari: mau B1"]), other.commit(4)]
    expect conflict(other.undo("u1", "v1")) == "no_such_void"
    _ = other.void("v1", "Sari")
    expect other.undo("u1", "v1").status() == 201 and live.views() == before

    expect live.undo("u1", "v1").status() == 201
    expect live.assistant.post(path, undo_of("u1", "v1")).status() == 403
  })
}

test "an undo takes back unpaid units that were passed on, and their gainers wait again" {
  with_committed_sale(comments, live => {
    committed = live.views()
    _ = live.void("v1", "Dewi")
    expect changes(live.undo("u1", "v1"))
      == ["ani A3 1 0 0 1", "dewi A3 0 2 0 0", "rina A3 1 0 1 2"]
    expect live.views()[..5] == committed[..5]
    expect live.balances()[..3]
      == ["ani 0 0 0 void", "dewi 300000 0 300000 unpaid", "rina 0 0 0 void"]
  })
}

test "what another buyer has paid for, even in part, isn't taken back until it's refunded" {
  with_committed_sale(comments, live => {
    amount = each(1, 150_000)
    _ = [live.void("v1", "Dewi"), live.pay("p1", "Ani", amount)]
    (before, refused) = (live.views(), live.undo("u1", "v1"))
    expect conflict(refused) == "cannot_undo" and refused.contains("Another buyer has paid")
    expect live.views() == before

    _ = live.refund("p2", "Ani", amount)
    expect live.undo("u1", "v1").status() == 201
  })
}

test "a gainer who has only paid for the rest of her order gives the unit back" {
  with_committed_sale(comments + ["07 Ani: mau B1"], live => {
    _ = [live.pay("p1", "Ani", 35_000), live.void("v1", "Dewi")]
    expect live.undo("u1", "v1").status() == 201 and live.balances()[0] == "ani 35000 35000 0 paid"
  })
}

test "a free item can be voided from a paid order, and taken back from its gainer" {
  scenarios.run(main.main, () => {
    live = open_sale("ann")
    items = stall().items + [item("F1", variants(stock: 1), price: 0)]
    _ = live.seller.put("{live.path}/items", json.object().put("items", items).finish())
    _ = live.upload(["01 Sari: mau B1, F1", "02 Dewi: mau F1"])
    _ = [live.commit(2), live.pay("p1", "Sari", 35_000)]

    expect live.void("v1", "Sari", [`{"item":"F1","quantity":1}`]).status() == 201
    expect live.rows("orders", "buyer lines.size lines.0.item amount status")
      == ["dewi 1 F1 0 paid", "sari 1 B1 35000 paid"]

    expect live.undo("u1", "v1").status() == 201
    expect live.rows("orders", "buyer lines.size status") == ["dewi 0 void", "sari 2 paid"]
  })
}

test "a buyer who only waited gets what has been freed since, and other voids stand" {
  with_committed_sale(comments, live => {
    _ = [live.void("v1", "Ani"), live.void("v2", "Dewi")]
    expect changes(live.undo("u1", "v1")) == ["ani A3 0 1 0 0", "rina A3 2 1 0 1"]
    expect live.rows("orders", "buyer amount")[..3] == ["ani 150000", "dewi 0", "rina 150000"]
    expect waiting(live) == ["1 rina 1 c06"]
  })
}

test "of two undos of one void at once, one is refused, and a twin counts once" {
  with_committed_sale(comments, live => {
    _ = live.void("v1", "Sari")
    ids = ["u1", each("u1", "u2")]
    replies = simulate(only: [], () => tasks.map_index(2, i => live.undo(ids[i], "v1")))
    [other] = replies.filter(it => it.status() != 201) else panic("just one should get 201")
    if ids[1] == "u1" {
      expect other.status() == 200
    } else {
      expect conflict(other) == "cannot_undo"
    }

    expect live.balances()[1] == "sari 220000 0 220000 unpaid"
  })
}

test "of a gainer's payment and an undo at once, the undo only succeeds if it's first" {
  with_committed_sale(comments, live => {
    _ = live.void("v1", "Dewi")
    replies = simulate(only: [], () => tasks.map_index(2, i => {
      if i == 0 { live.undo("u1", "v1") } else { live.pay("p1", "Ani", 150_000) }
    }))

    if replies[0].status() == 201 {
      expect live.column("ledger", "id") == ["v1", "u1", "p1"]
      expect live.balances()[0] == "ani 0 150000 -150000 overpaid"
    } else {
      expect conflict(replies[0]) == "cannot_undo"
      expect live.balances()[0] == "ani 150000 150000 0 paid"
    }
  })
}

// In either order, these leave Dewi with both reds, and Ani waiting alone.
fn undo_or_void(live: Live, which: Int) -> Reply {
  if which == 0 { live.undo("u1", "v1") } else { live.void("v2", "Rina") }
}

test "whatever fails, an undo and a void of one queue each count once, and see the other" {
  with_committed_sale(comments, live => {
    _ = live.void("v1", "Dewi")
    replies = simulate(() => tasks.map_index(2, i => undo_or_void(live, i)))
    for i, reply in replies {
      status = undo_or_void(live, i).status()
      expect status == 200 or (status == 201 and reply.end is not :status(200 | 201))
    }

    expect live.column("ledger", "id").sorted() == ["u1", "v1", "v2"]
    expect live.rows("orders?status=unpaid", "buyer amount") == ["dewi 300000", "sari 220000"]
    expect waiting(live) == ["1 ani 1 c05"]
  })
}
