// These tests run the real server on a simulated network, disk and clock.
import json
import tasks
import server/access_test { Customer }
import server/request_search
import server/scenarios { Reply, anonymous, as_user, kill, set_disk_fault, start }
import server/two_worlds
import ./clients { Live, open_sale, sign_up, stocked_sale }
import ./script
import ./shorthand { Shorthand }
import ./whole_sale

with scenarios

fn with_server(scenario: fn()) { scenarios.run(main, scenario) }

test "a member opens a sale, and a guest can't" {
  with_server(() => {
    expect sign_up("ann").post("/sales", `{"title":"Live"}`).text_at("title") == "Live"
    expect anonymous().post("/sales", `{"title":"Live"}`).status() == 401
  })
}

test "logging out ends just that token, even after a restart" {
  with_server(() => {
    first = sign_up("ann")
    login = anonymous().post("/login", "name=ann&password=ann+password", :form)
    second = as_user("ann again").with_login(login)
    _ = first.post("/logout", "")
    for _ in 0..2 {
      expect first.get("/sales").status() == 401 and second.get("/sales").status() == 200
      kill()
      start([])
    }
  })
}

test "an assistant sees a sale until they're dismissed, and can't manage it" {
  with_server(() => {
    live = open_sale("ann")
    expect live.assistant.get("/sales").text_at("results.0.role") == "assistant"
    expect live.assistant.delete(live.path).status() == 403
    expect live.assistant.put("{live.path}/assistants", `{"names":[]}`).status() == 403

    stranger = sign_up("cyra")
    expect stranger.put("{live.path}/assistants", `{"names":["cyra"]}`).status() == 404
    expect stranger.get(live.path).status() == 404

    expect live.seller.put("{live.path}/assistants", `{"names":["nobody"]}`).status() == 400
    expect live.seller.put("{live.path}/assistants", `{"names":[]}`).status() == 200
    expect live.assistant.get(live.path).status() == 404
    expect live.assistant.get("/sales").int_at("total") == 0
  })
}

test "sales are listed in pages, newest first, until they're deleted" {
  with_server(() => {
    live = open_sale("ann")
    _ = live.seller.post("/sales", `{"title":"Later"}`)
    expect live.seller.get("/sales?limit=1").int_at("results.size") == 1
    expect live.seller.get("/sales?offset=1").text_at("results.0.title") == "ann"
    expect live.seller.get("/sales?offset=9").int_at("results.size") == 0
    expect live.seller.delete(live.path).status() == 204
    expect live.seller.get("/sales").int_at("total") == 1
  })
}

test "each part of the setup is saved without disturbing the others" {
  with_server(() => {
    live = stocked_sale("ann")
    saved = live.assistant.get("{live.path}/setup")
    expect saved.int_at("items.size") == 4 and saved.text_at("shorthand.0.word") == "mrh"
    expect saved.text_at("showings.0.from").starts_with("2027-01-07T12:00:00")

    for _ in 0..2 {
      expect live.assistant.put("{live.path}/showings", `{"showings":[]}`).int_at("revision") == 4
    }
  })
}

test "a bad setup is refused, and an assistant can't set stock" {
  with_server(() => {
    live = stocked_sale("ann")
    expect live.assistant.put("{live.path}/items", `{"items":[]}`).status() == 403

    bad: List<(Str, Str)> = [
      ("items", `{"items":[{"code":"A1","name":"x","price":1,"variants":[{"stock":-1}]}]}`),
      (
        "items",
        `{"items":[{"code":"A1","name":"x","price":1,"variants":[{"stock":1},{"stock":1}]}]}`,
      ),
      ("shorthand", `{"shorthand":[{"word":"a","means":"x"},{"word":"A","means":"y"}]}`),
      (
        "showings",
        `{"showings":[{"item":"A3","from":"2027-01-07T12:00:00Z","until":"2027-01-07T11:00:00Z"}]}`,
      ),
    ]

    for (list, body) in bad {
      reply = live.seller.put("{live.path}/{list}", body)
      expect reply.status() == 400 and reply.text_at("field").starts_with("{list}[")
    }

    expect live.revision() == 3
  })
}

fn Live.put_shorthand(self, pieces: [Str]) -> Reply {
  shorthand = pieces.map(word => Shorthand { word, means: "B1" })
  @assistant.put("{@path}/shorthand", json.object().put("shorthand", shorthand).finish())
}

test "shorthand may differ by just its sign, but can't pass for a plain number" {
  with_server(() => {
    live = stocked_sale("ann")
    for piece in ["2.", "2 ?", "Dua!", "②", "＃2"] {
      reply = live.put_shorthand(["#2", piece])
      expect reply.status() == 400 and reply.text_at("field") == "shorthand[1].word"
    }

    expect live.put_shorthand(["#2", "-2", "+2", " 2 ", "Dua"]).int_at("revision") == 4
  })
}

test "one piece of shorthand can't be defined in two spellings" {
  with_server(() => {
    live = stocked_sale("ann")
    before = live.seller.get("{live.path}/setup").body
    for (first, second) in [("38,5", "38.5"), ("G-1", "g-1"), ("a-b", "a b")] {
      reply = live.put_shorthand([first, second])
      expect reply.status() == 400 and reply.text_at("field") == "shorthand[1].word"
    }

    expect live.seller.get("{live.path}/setup").body == before and live.revision() == 3
    expect live.put_shorthand(["G-1", "G 1"]).status() == 200
  })
}

test "a doubt about this one is explained, and holds up the commit" {
  with_server(() => {
    live = stocked_sale("ann")
    _ = live.upload(["01 sari: mau B1", "02 sari: mau merah", "03 sari: B1 aja, yg ini batal"])
    expect live.column("comments?status=unclear", "doubt") == ["this_one"]
    expect live.commit(live.revision()).text_at("error") == "unclear_comments"
  })
}

test "a comment counts once, in one upload or in two" {
  with_server(() => {
    live = stocked_sale("ann")
    expect live.upload(["01 sari: tambah B1", "01 @Sari: tambah B1"]).body
      == `{"revision":4,"added":1,"duplicates":1,"conflicts":[]}`
    expect live.upload(["01 sari: tambah B1", "01 sari: tambah B1 3"]).body
      == `{"revision":4,"added":0,"duplicates":1,"conflicts":["c01"]}`
  })
}

test "of comments with the same time, the first uploaded is first, even if it comes again" {
  with_server(() => {
    live = stocked_sale("ann")
    upload = `{"comments":[{"id":"z","buyer":"z","at":"2027-01-07T12:00:00Z","text":"A3 biru"},`
      + `{"id":"y","buyer":"y","at":"2027-01-07T19:00:00+07:00","text":"A3 biru"}]}`
    for body in [upload, upload.replace(`"y"`, `"x"`), upload.replace(`"z"`, `"w"`)] {
      expect live.assistant.post("{live.path}/comments", body).status() == 200
    }

    expect live.column("comments", "id") == ["z", "y", "x", "w"]
    expect live.column("waiting", "buyer") == ["y", "x", "w"]
  })
}

test "one bad comment refuses its whole upload" {
  with_server(() => {
    live = stocked_sale("ann")
    expect live.upload(["01 sari: B1", "02 @: B1"]).text_at("field") == "comments[1].buyer"
    expect live.seller.get(live.path).int_at("comments") == 0
  })
}

test "whatever fails, overlapping uploads and their retries store each comment once" {
  with_server(() => {
    live = stocked_sale("ann")
    lines: List<Str> = ["01 sari: tambah B1", "02 sari: tambah B1", "03 dewi: tambah B1"]
    replies = simulate(() => tasks.map_index(2, i => live.upload(lines[i..i + 2])))
    for i, reply in replies {
      retry = live.upload(lines[i..i + 2])
      expect retry.status() == 200
      if reply.end is :status(200) { expect retry.int_at("duplicates") == 2 }
    }

    expect live.seller.get(live.path).int_at("comments") == 3
  })
}

test "a draft shows baskets, waiting lists and stock, and follows a cancellation" {
  with_server(() => {
    live = stocked_sale("ann")
    _ = live.upload(["03 rina: mau mrh", "02 dewi: A3 merah 2, B1 1"])
    _ = live.upload(["01 sari: mau A3 merah"])

    baskets = live.assistant.get("{live.path}/baskets")
    expect baskets.int_at("revision") == 5 and baskets.int_at("results.0.amount") == 185_000
    expect baskets.json_at("results.0.lines.0")
      == `{"item":"A3","name":"Gamis","color":"merah","price":150000,"quantity":1,"waiting":1}`
    expect live.seller.get("{live.path}/stock").json_at("results.0")
      == `{"item":"A3","name":"Gamis","color":"merah","stock":2,"left":0,"waiting":2}`
    expect live.column("waiting", "buyer") == ["dewi", "rina"]

    _ = live.upload(["04 Sari: ga jadi kak"])
    expect live.column("baskets", "buyer") == ["dewi", "rina"]
    expect live.column("waiting", "comment") == ["c03"]
    expect live.column("waiting", "position") == ["1"]
  })
}

test "each comment shows how it was read" {
  with_server(() => {
    live = stocked_sale("ann")
    _ = live.upload(["01 sari: halo", "02 dewi: mau A3", "03 rina: B1 2"])
    expect live.column("comments", "status") == ["ignored", "unclear", "applied"]
    expect live.column("comments?status=unclear&limit=5", "doubt") == ["which_variant"]
    expect live.column("comments?status=applied", "effects.0.wants") == ["2"]
  })
}

test "each doubtful change of mind is explained, and can be resolved in its place" {
  with_server(() => {
    live = stocked_sale("ann")
    _ = live.upload([
      "01 sari: mau A3 merah 2, B1 1",
      "02 sari: batal A3, B1 aja",
      "03 sari: batal A3 merah 1",
      "04 sari: batal ya kak",
      "05 sari: eh A3 biru aja",
      "06 dewi: mau A3 biru",
    ])

    unclear = "comments?status=unclear"
    expect live.column(unclear, "doubt") == ["cancel_or_keep", "cancel_what", "instead_or_also"]
    expect live.column(unclear, "explanation")[2].contains("another color or size")
    expect live.column("waiting", "buyer").is_empty()

    means_blue = first_means_red.replace("c01", "c05").replace("merah", "biru")
    expect live.seller.post("{live.path}/resolutions", means_blue).int_at("unclear") == 2
    expect live.column("waiting", "buyer") == ["dewi"]
  })
}

const first_means_red =
  `{"comment":"c01","actions":[{"do":"add","item":"A3","color":"merah","quantity":1}]}`

test "a preview shows who gains and loses, and resolving then does just that" {
  with_server(() => {
    live = stocked_sale("ann")
    _ = live.upload(["01 sari: mau yang tadi", "02 dewi: mau A3 merah 2"])

    shown = live.seller.post("{live.path}/resolutions/preview", first_means_red)
    expect shown.text_at("changes.0.buyer") == "dewi" and shown.text_at("changes.1.buyer") == "sari"
    expect shown.json_at("changes.0.quantity") == `{"before":2,"after":1}`
    expect shown.json_at("changes.0.waiting") == `{"before":0,"after":1}`
    expect shown.json_at("changes.1.quantity") == `{"before":0,"after":1}`
    expect live.column("baskets", "buyer") == ["dewi"]

    done = live.seller.post("{live.path}/resolutions", first_means_red)
    expect done.json_at("changes") == shown.json_at("changes") and done.int_at("unclear") == 0
    expect done.int_at("revision") == live.revision()

    // Neither a second upload nor a second resolution counts again.
    _ = live.upload(["01 sari: mau yang tadi"])
    expect live.seller.post("{live.path}/resolutions", first_means_red).int_at("changes.size") == 0
    expect live.column("baskets", "lines.0.quantity") == ["1", "1"]
  })
}

test "a resolution needs the seller, a real comment, one variant and a current revision" {
  with_server(() => {
    live = stocked_sale("ann")
    path = "{live.path}/resolutions"
    expect live.seller.post(path, first_means_red).status() == 404

    _ = live.upload(["01 sari: mau yang tadi"])
    expect live.assistant.post(path, first_means_red).status() == 403
    expect live.seller.post(path, first_means_red.replace("merah", "hijau")).status() == 400
    expect live.seller.post(path, `{"comment":"c01","actions":[],"revision":3}`).text_at("error")
      == "sale_changed"
    expect live.column("comments", "status") == ["unclear"]
  })
}

test "a resolution stays with the variant that the seller saw" {
  with_server(() => {
    live = stocked_sale("ann")
    _ = live.upload(["01 sari: mau yang gede"])
    means_2xl = `{"comment":"c01","actions":[{"do":"add","item":"C7","size":"2XL","quantity":1}]}`
    _ = live.seller.post("{live.path}/resolutions", means_2xl)

    black = `{"color":"hitam","size":"2XL","stock":1}`
    white = black.replace("hitam", "putih")
    sell_shirts(live, [black, white])
    expect live.column("baskets", "lines.0.color") == ["hitam"]
    sell_shirts(live, [white])
    expect live.column("comments", "status") == ["unclear"]
  })
}

test "however it names its variant, a resolution applies just while that one is on sale" {
  with_server(() => {
    live = open_sale("ann")
    shirts: List<Text> = [
      `{"color":"hitam","size":"M","stock":1}`,
      `{"color":"hitam","size":"L","stock":1}`,
      `{"color":"putih","size":"M","stock":1}`,
      `{"color":"putih","size":"L","stock":1}`,
    ]

    sell_shirts(live, shirts[..1])
    _ = live.upload(["01 sari: mau yang tadi"])
    details = each("", `"color":"Hitam",`) + each("", `"size":"m",`)
    body = `{"comment":"c01","actions":[{"do":"add","item":"C7",` + details + `"quantity":1}]}`
    expect live.seller.post("{live.path}/resolutions", body).status() == 200

    for chosen in 1..16 {
      var on_sale = List<Text>()
      for bit, shirt in shirts {
        if (chosen >> bit) % 2 == 1 { on_sale.push(shirt) }
      }

      sell_shirts(live, on_sale.reversed())
      if on_sale.has(shirts[0]) {
        expect live.column("baskets", "lines.0.color") == ["hitam"]
        expect live.column("baskets", "lines.0.size") == ["M"]
      } else {
        expect live.column("comments", "doubt") == ["outdated_resolution"]
      }
    }
  })
}

// Replaces the catalog with one item, C7.
fn sell_shirts(live: Live, variants: [Text]) {
  shirt = `{"code":"C7","name":"Kaos","price":1,"variants":[` + variants.join(",") + `]}`
  expect live.seller.put("{live.path}/items", `{"items":[` + shirt + `]}`).status() == 200
}

test "a commit makes one order for each buyer who has something, and closes the sale" {
  with_server(() => {
    live = stocked_sale("ann")
    _ = live.upload([
      "01 sari: A3 merah",
      "02 dewi: A3 merah 2",
      "03 rina: A3 merah",
      "04 @Sari: B1 2",
    ])
    expect live.commit(4).body == `{"revision":4,"orders":2,"amount":370000,"skipped_unclear":0}`
    expect live.column("orders", "buyer") == ["dewi", "sari"]
    expect live.column("orders", "amount") == ["150000", "220000"]

    late = [
      live.commit(4),
      live.upload(["05 sari: batal semua"]),
      live.seller.put("{live.path}/items", `{"items":[]}`),
      live.seller.post("{live.path}/resolutions", first_means_red),
      live.seller.post("{live.path}/resolutions/preview", first_means_red),
    ]
    expect late.all(reply => reply.text_at("error") == "sale_committed")
  })
}

test "a commit is refused if the seller hasn't seen the draft, or has overlooked a comment" {
  with_server(() => {
    live = stocked_sale("ann")
    _ = live.upload(["01 sari: mau yang tadi", "02 dewi: B1"])
    expect live.commit(3, skip_unclear: true).text_at("error") == "sale_changed"
    expect live.commit(4).text_at("error") == "unclear_comments"
    expect live.assistant.post("{live.path}/commit", `{"revision":4}`).status() == 403
    expect live.column("orders", "buyer").is_empty()
    expect live.commit(4, skip_unclear: true).int_at("skipped_unclear") == 1
  })
}

test "a commit and a restart leave every view of the draft as it was" {
  with_server(() => {
    live = stocked_sale("ann")
    _ = live.upload(["02 dewi: mau A3 biru", "01 sari: mau A3 biru", "03 rina: mau yg cabe"])
    views = ["comments", "comments?status=unclear", "baskets", "waiting", "stock"]
    seen = views.map(view => live.seller.get("{live.path}/{view}").body)
    expect live.commit(4, skip_unclear: true).status() == 201
    for _ in 0..2 {
      expect views.map(view => live.seller.get("{live.path}/{view}").body) == seen
      kill()
      start([])
    }

    expect live.column("waiting", "buyer") == ["dewi"]
    expect live.column("comments?status=unclear", "buyer") == ["rina"]
  })
}

test "a restart puts no revision out of date" {
  with_server(() => {
    live = stocked_sale("ann")
    _ = live.upload(["01 sari: B1"])
    kill()
    set_disk_fault(:full)
    start([])
    expect live.revision() == 4

    set_disk_fault(:ok)
    start([])
    expect live.commit(4).status() == 201
  })
}

test "of two commits, an upload and a resolution at once, a commit only succeeds alone" {
  with_server(() => {
    live = stocked_sale("ann")
    _ = live.upload(["01 sari: B1"])
    statuses = simulate(only: [], () => tasks.map_index(4, i => match i {
      0 => live.upload(["02 sari: batal B1"]).status()
      1 => live.seller.post("{live.path}/resolutions", first_means_red).status()
      else => live.commit(4).status()
    }))

    if statuses.has(201) {
      expect statuses.count(it => it == 409) == 3 and live.column("orders", "amount") == ["35000"]
    } else {
      expect statuses[0] == 200 and live.column("orders", "buyer").is_empty()
    }
  })
}

test "of a commit and a cut in stock at once, only one succeeds" {
  with_server(() => {
    live = stocked_sale("ann")
    _ = live.upload(["01 sari: B1 3"])
    fewer = `{"items":[{"code":"B1","name":"Hijab","price":35000,"variants":[{"stock":1}]}]}`
    replies = simulate(only: [], () => tasks.map_index(2, i => {
      if i == 0 { live.commit(4) } else { live.seller.put("{live.path}/items", fewer) }
    }))

    if replies[0].status() == 201 {
      expect replies[1].text_at("error") == "sale_committed"
      expect live.column("orders", "lines.0.quantity") == ["3"]
    } else {
      expect replies[0].text_at("error") == "sale_changed" and replies[1].status() == 200
      expect live.commit(5).status() == 201 and live.column("orders", "lines.0.quantity") == ["1"]
    }
  })
}

test "whatever fails, a commit saves all of its orders or none" {
  with_server(() => {
    live = stocked_sale("ann")
    _ = live.upload(["01 sari: B1", "02 dewi: B1"])
    reply = simulate(() => live.commit(4))
    if live.column("orders", "buyer").is_empty() {
      expect reply.end is not :status(201) and live.commit(4).status() == 201
    }

    expect live.column("orders", "buyer") == ["dewi", "sari"]
  })
}

test "from upload to voids, every reply agrees with the paper model" (seed: u64) {
  set_time_limit(120s)
  with_server(() => whole_sale.expect_as_on_paper(script.Script(script.busy_steps(seed, 30)), seed))
}

// The tests below find each route by themselves, starting from the requests that this sends.
fn set_up_customer(name: Str) -> Customer {
  live = stocked_sale(name)
  _ = live.upload(["01 {name}_fan: mau yang tadi", "02 {name}_friend: mau mrh 3"])
  second_means_shirt = `{"comment":"c02","revision":4,"actions":[`
    + `{"do":"set","item":"C7","size":"2XL","quantity":2},{"do":"remove","item":"B1","quantity":1}]}`
  _ = live.seller.post("{live.path}/resolutions/preview", second_means_shirt)
  _ = live.seller.post("{live.path}/resolutions", second_means_shirt.replace("c02", "c01"))
  _ = live.seller.post("{live.path}/resolutions", first_means_red)
  Customer { people: [live.seller, live.assistant] }
}

const one_shirt = `{"item":"C7","color":"hitam","size":"M","quantity":1}`

fn set_up_finished_customer(name: Str) -> Customer {
  live = stocked_sale(name)
  _ = live.upload(["01 {name}_fan: mau B1, C7 hitam M 20"])
  _ = live.commit(4)
  _ = live.pay("{name}_transfer", "{name}_fan", 1_000)
  _ = live.preview_void("{name}_fan", [one_shirt])
  _ = live.void("{name}_void", "{name}_fan", [one_shirt])
  _ = live.void("{name}_slip", "{name}_fan", [one_shirt])
  _ = live.undo("{name}_undo", "{name}_slip")
  Customer { people: [live.seller, live.assistant] }
}

test "committed orders are kept apart too" {
  set_time_limit(10m)
  access_test.run(with_server, set_up_finished_customer, [
    :untested(
      "/* except /sales/:id/orders /sales/:id/payments /sales/:id/voids/* /sales/:id/undos /sales/:id/ledger"
    ),
  ])
}

test "each route keeps sellers apart" {
  set_time_limit(10m)

  // A seller may name any account as an assistant. A scene above tests who may use that route.
  access_test.run(with_server, set_up_customer, [:shared("PUT /sales/:id/assistants")])
}

test "another seller and a guest can't tell that a sale exists" {
  set_time_limit(10m)
  two_worlds.run(with_server, worlds => {
    (ann, rival) = (sign_up("ann"), stocked_sale("cyra"))
    created = worlds.secretly(
      owner: ann,
      outsiders: [rival.seller, anonymous()],
      () => ann.post("/sales", `{"title":"Live"}`),
    )
    _ = rival.seller.post("/sales/{created.text_at("id")}/resolutions", first_means_red)
    for outsider in [rival.seller, anonymous()] {
      live = Live { path: "/sales/{created.text_at("id")}", seller: outsider, assistant: outsider }
      _ = [live.pay("p1", "sari", 1), live.preview_void("sari"), live.void("v1", "sari")]
      _ = live.undo("u1", "v1")
    }

    _ = rival.seller.post("/sales", `{"title":"Later"}`)
  })
}

test "another seller and a former assistant can't tell what's claimed or ordered" {
  set_time_limit(10m)
  two_worlds.run(with_server, worlds => {
    (live, rival) = (stocked_sale("ann"), stocked_sale("cyra"))
    _ = live.seller.put("{live.path}/assistants", `{"names":[]}`)
    _ = worlds.secretly(owner: live.seller, outsiders: [rival.seller, live.assistant], () => {
      uploader = Live { ..live, assistant: live.seller }
      _ = uploader.upload(["01 sari: mau yang tadi", "02 dewi: mau A3 merah 2"])
      _ = live.seller.post("{live.path}/resolutions", first_means_red)
      _ = live.commit(5)
      _ = uploader.pay("p1", "dewi", 1_000)
      _ = live.void("v1", "sari")
      live.undo("u1", "v1")
    })

    // The same ids and buyers, in the rival's own sale.
    _ = rival.upload(["01 sari: mau yang tadi", "02 dewi: mau A3 merah 2"])
    _ = rival.seller.post("{rival.path}/resolutions", first_means_red)
    _ = rival.commit(5)
    _ = rival.pay("p1", "dewi", 2_000)
    _ = rival.preview_void("sari")
    _ = rival.void("v1", "sari")
    _ = rival.undo("u1", "v1")
  })
}

test "no sequence of requests breaks a rule" (seed: request_search.Seed) {
  request_search.run(with_server, seed, set_up_customer)
}

test "no sequence of requests after a commit breaks a rule" (seed: request_search.Seed) {
  request_search.run(with_server, seed, set_up_finished_customer)
}
