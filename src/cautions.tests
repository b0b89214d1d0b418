import ./catalog { Variant }
import ./doubt { Doubt }
import ./draft { Draft, Setup }
import ./replays { after, holdings, replay }
import ./samples { stall }

test "a correction beside a new claim is left for the seller" {
  gap = each(", ", ". ", "\n", " ")
  expect after(stall(), ["mau B1", "dewi: mau B1 3", "B1 jadi 2{gap}mau D4"])
    == "dewi B1 2+1, sari B1 1+0, unclear"
  expect after(stall(), ["mau A3 merah", "dewi: mau A3 merah 2", "merah jadi 2{gap}sama yg biru"])
    == "dewi A3 merah 1+1, sari A3 merah 1+0, unclear"
  expect after(stall(), ["mau B1", "B1 jadi ya kak{gap}mau D4 2"]) == "sari B1 1+0, unclear"
}

test "a plain swap or correction is applied" {
  for text in ["B1 ganti D4 2", "B1 ganti 2 D4", "B1 jadi D4, 2", "B1 tukar sama D4 2"] {
    expect after(stall(), ["mau B1", text]) == "sari D4 2+0"
  }

  for text in ["ga jadi, ganti biru", "ralat, biru", "jadinya ambil A3 biru", "merah jadi 1 biru"] {
    expect after(stall(), ["mau A3 merah", text]) == "sari A3 biru 1+0"
  }

  for text in ["B1 jadi 2, makasih kak", "ralat, B1 2", "jadi 2 B1", "B1 jadi mau 2"] {
    expect after(stall(), ["mau B1", text]) == "sari B1 2+0"
  }
}

// Each variant's queue, as the buyer of each unit in turn.
fn lineup(sale: Draft) -> List<Text> {
  sale.queues.map(
    queue => queue
      .map(it => "{sale.comments[it.place].comment.buyer} ".repeat(it.granted + it.waiting))
      .join("")
  )
}

fn is_left_for_seller(sale: Draft) -> Bool { sale.outcomes.last() is some(:unclear(_)) }

// "#" stands for what the buyer has.
const changes: List<Text> = [
  "# jadi 2", "# jd dua pcs", "# 1 jadi 3", "ralat # 2", "# ganti 2", "ubah # ke 2", "jadinya 2",
  "# 2 maksudnya", "# jadi 2 aja", "# ganti D4",
]

test "a change and a claim in one comment do what they would one by one, or nothing" {
  (held, name) = each(("B1", "B1"), ("A3 merah", "merah"), ("A3 merah", "A3"), ("S1 38", "38"))
  history: List<Text> = [each("halo", "mau D4"), "mau {held}", "dewi: mau {held} 9"]
  (change, setup) = (each(changes).replace("#", name), stall(on_screen: held[..2]))
  for thing in ["D4", "D4 2", "2 D4", "yg biru", "A3 biru", "size 39"] {
    for gap in [", ", ". ", "\n", " dan ", " & ", ", sama ", " mau ", ", ambil ", " 🙏 keep "] {
      if replay(setup, history + ["mau {thing}"]).unclear_count() > 0 { continue }
      together = replay(setup, history + ["{change}{gap}{thing}"])
      one_by_one = replay(setup, history + [change, "mau {thing}"])
      expect is_left_for_seller(together) or lineup(together) == lineup(one_by_one)
    }
  }
}

test "raising a quantity costs no unit and no place, wherever the new claim is" {
  (held, other) = each(("B1", "D4"), ("A3 merah", "biru"), ("S1 38", "39"))
  history: List<Text> = ["mau {held}", "dewi: mau {held} 9"]
  raise = "{held} {each("jadi", "jd", "jadinya", "ralat", "ubah ke")} {each("2", "tiga", "2pcs")}"
  gap = each(" ", "! ", " 🙏 ", " - ", " ya kak ", ", ", " dan ")
  sale = replay(stall(), history + [each("{raise}{gap}{other}", "mau {other}{gap}{raise}")])
  for variant, before in lineup(replay(stall(), history)) {
    expect lineup(sale)[variant].starts_with(before)
  }
}

const has_b1_and_d4: List<Text> = ["mau B1", "mau D4", "dewi: mau B1 3"]

test "this one isn't taken for another item that the comment names" {
  text = each(
    "B1 aja, yg ini batal",
    "batal B1 sama yg ini",
    "B1 ganti yg ini 2",
    "mau B1 sama yg ini 2",
  )

  expect after(stall(on_screen: "D4"), has_b1_and_d4 + [text])
    == "dewi B1 2+1, sari B1 1+0, sari D4 1+0, unclear"
}

test "this one may be asked about, or claimed with the code on screen or with none" {
  setup = stall(on_screen: "D4")
  expect after(setup, has_b1_and_d4 + ["B1 yg ini berapa?"])
    == "dewi B1 2+1, sari B1 1+0, sari D4 1+0, ignored"
  expect after(setup, [each("mau yg ini 2", "mau D4 yg ini 2")]) == "sari D4 2+0"
}

test "a comment about this one changes no item but the only one on screen" {
  (shown, named) = (each("", "B1", "D4", "B1 D4"), each("B1", "hijab", "D4 dan B1"))
  setup = stall([("hijab", "B1"), ("ni", "ini"), ("model ini", "")], on_screen: shown)
  before = lineup(replay(stall(), has_b1_and_d4))
  for this in ["ini", "yang INI", "yg iniii", "ininya", "yg ni", "model ini"] {
    for form in [
      "# aja, _ batal", "batal _, # aja", "batal # _", "# ganti _ 2", "tambah # dan _ 2",
    ] {
      sale = replay(setup, has_b1_and_d4 + [form.replace("#", named).replace("_", this)])
      for variant, queue in lineup(sale) {
        expect queue == before[variant] or sale.for_sale.listings[variant].label.item == shown
      }
    }
  }
}

test "a half size or a range isn't a quantity" {
  sale = replay(stall(), ["mau S1 size 38,5", "dewi: mau S1 38"])
  expect sale.outcomes[0] is :unclear(_) and lineup(sale).join("") == "dewi "
  expect after(stall(), [each("mau S1 size 38.5", "mau S1 38-39", "mau K1 uk 6-7")]) == "unclear"
  expect after(stall(), ["mau S1 38", "ganti 38,5"]) == "sari S1 38 1+0, unclear"
}

test "a quantity may follow a size after a space, or a code with none" {
  expect after(stall(), [each("mau S1 38 2", "mau S1 38, 2")]) == "sari S1 38 2+0"
  for text in ["mau B1-2", "mau B1,2", "mau B-1-2", "mau B 1.2", "mau G-1-2"] {
    expect after(stall([("G-1", "B1")]), [text]) == "sari B1 2+0"
  }
}

test "a half size or a range may be in the catalog" {
  var setup = stall()
  setup.items[4].variants.push(Variant { size: "38,5", stock: 5 })
  setup.items[5].variants.push(Variant { size: "6-7", stock: 5 })
  expect after(setup, ["mau S1 size 38,5", "mau K1 uk 6-7 3"])
    == "sari K1 6-7 3+0, sari S1 38,5 1+0"
}

test "two numbers that are written as one order the size of that name, or nothing" {
  (code, first) = each(("S1", "38"), ("K1", "6"), ("K1", "6\u{fe0f}\u{20e3}"), ("S1", "dua"))
  pair = first + each(",", ".", "-", "–", "，") + each("5", "7", "39", "tiga", "3pcs")
  var setup = stall([("tengah", pair), ("th", "tahun"), (each("zz", "5"), "B1")])
  expect after(setup, ["mau {code} size tengah"]) == "unclear"
  for form in ["mau # _", "# uk _ ya", "tambah _ #", "mau D4, # size _", "mau # _ D4"] {
    expect after(setup, [form.replace("#", code).replace("_", pair)]) == "unclear"
  }

  expect after(stall(), ["ada size {pair}?"]) == "ignored"

  setup.items[5].variants.push(Variant { size: "{pair} tahun", stock: 5 })
  for size in ["{pair} tahun", "{pair} th", "tengah tahun"] {
    expect after(Setup { ..setup, shorthand: setup.shorthand[..2] }, ["mau K1 {size}"])
      == "sari K1 {pair} tahun 1+0"
  }
}

test "the other one isn't one of the same" {
  text = each("batal yg satunya", "batal yg satu lagi")
  expect after(stall(), ["mau B1", "mau D4", "dewi: mau D4 3", text])
    == "dewi D4 2+1, sari B1 1+0, sari D4 1+0, unclear"
  expect after(stall(), ["mau A3 merah 2", each("ganti yg satunya", "tambah yg satunya")])
    == "sari A3 merah 2+0, unclear"
}

test "a buyer may still ask the price of one, or for one more" {
  expect after(stall(), ["satunya berapa kak?"]) == "ignored"
  text =
    each("tambah satu", "mau satu lagi", "yg B1 satu lagi", "mau yg ini satu lagi", "B 1 nya 2")
  expect after(stall(), ["mau B1", text]) == "sari B1 2+0"
}

const the_other: List<Text> = [
  "satunya", "yang SATUNYAAA", "yg satu nya", "yg satu-nya", "yg 1 nya", "yg stny", "yg satu lagi",
  "yang satuuu lagi", "yg 1 lagi", "yng satu lg",
]

test "a request about the other one moves nobody, however it's spelled or shortened" {
  setup = stall([
    ("stny", "satunya"),
    ("yng", "yang"),
    ("lg", "lagi"),
    each(("zz", ""), ("yg", ""), ("satu", "1")),
  ])

  form = each("batal _", "_ ga jadi", "ganti _", "tambah _", "mau D4 _", "batal B1 dan D4 _")
  sale = replay(setup, has_b1_and_d4 + [form.replace("_", each(the_other))])
  expect is_left_for_seller(sale) and lineup(sale) == lineup(replay(stall(), has_b1_and_d4))
}

const doubts_shown: List<(Text, Doubt)> = [
  ("B1 -> D4 ❌", :cross),
  ("tambah B1 1 ->", :arrow),
  ("tambah B1 1 yg ini", :repeated),
  ("B1 jadi 3, mau D4 yg ini", :one_request_or_two),
  ("mau D4 yg satunya ini", :this_one),
  ("mau S1 38,5 dan D4 yg satunya", :the_other_one),
  ("mau S1 38,5", :joined_numbers),
]

test "a comment with several reasons for doubt shows one" {
  (text, reason) = each(doubts_shown)
  sale = replay(stall(), ["mau B1", "tambah B1 1", text])
  expect sale.outcomes[2] == :unclear(reason) and holdings(sale) == ["sari B1 2+0"]
}
