// Comments that could be read in two ways. Each has to do what its buyer meant, or be unclear.
import ./baskets
import ./catalog { Item, Variant }
import ./draft { Draft, Setup }
import ./samples
import ./showings
import ./vocabulary { Shorthand }

// An empty color or size is left out.
fn item(code: Str, colors: Str = "", sizes: Str = "") -> Item {
  var variants = List<Variant>()
  for color in colors.split(' ') {
    for size in sizes.split(' ') {
      var variant = Variant { stock: 9 }
      if not color.is_empty() { variant.color = color }
      if not size.is_empty() { variant.size = size }
      variants.push(variant)
    }
  }

  Item { code, name: "Baju", price: 1, variants }
}

fn shop() -> Setup {
  Setup {
    items: [
      item("A3", "merah biru"),
      item("B1"),
      item("B2", "merah biru"),
      item("C7", "hitam putih", "M L"),
      item("D4"),
    ],
  }
}

// What one buyer wants after these comments, followed by "?" if the last one is unclear.
fn after(comments: [Text], setup: Setup = shop()) -> Text {
  lines = comments.map(it => "sari:{it}")
  sale = Draft(setup, samples.entries(lines.map(it => it[..])))
  var wanted = List<Text>()
  for _, basket in baskets.gather(sale) {
    for variant, held in basket {
      name = samples.short_name(sale.for_sale.listings[variant].label)
      wanted.push("{name} x{held.granted + held.waiting}")
    }
  }

  wanted.join(", ") + if sale.outcomes.last() is some(:unclear(_)) { "?" } else { "" }
}

test "a verb between two things isn't given to the first of them" {
  text = each(
    "batal A3 dan B1 mau D4",
    "batal A3 dan B1 tambah D4",
    "batal A3 dan B1 mau tambah D4",
    "A3 merah tambah B1",
    "A3 merah 2 tambah biru 1",
  )

  expect after(["mau A3 merah 2, B1", text]) == "A3 merah x2, B1 x1?"
}

const verbs: List<Text> = ["", "mau", "tambah", "batal", "mau tambah"]

test "a list with its verbs in front does what its parts would do one by one, or nothing" {
  history: List<Text> = ["mau A3 merah 2, biru 2, B1 2, D4 2"]
  things: List<Str> = each(["A3 merah", "B1", "D4"], ["A3 merah 2", "biru 2", "2 B1"])
  said: List<Text> = [each(verbs), each(verbs), each(verbs)]
  gap = each(" ", " dan ", ", ")

  var one_by_one = copy history, verb = ""
  for at, thing in things {
    if not said[at].is_empty() { verb = said[at] }
    one_by_one.push("{verb} {if thing == "biru 2" { "A3" } else { "" }} {thing}")
  }

  found = after(history + [List.filled_by(3, at => "{said[at]} {things[at]}").join(gap)])
  expect found == after(one_by_one) or found == after(history) + "?"
  if gap != " " and not said.has("") { expect found == after(one_by_one) }
}

fn showing(code: Str) -> Setup {
  Setup { ..shop(), showings: [showings.Showing { item: code, from: Moment.from_seconds(0) }] }
}

test "a color, a size or a code that's said once for a list isn't dropped from its other parts" {
  expect after(["mau C7 hitam M, hitam L, putih L", "batal C7 hitam M dan L"])
    == "C7 hitam M x1, C7 hitam L x1, C7 putih L x1?"
  expect after(["mau C7 hitam M, hitam L", "batal C7 hitam M dan L"]) == ""
  expect after(["mau merah dan biru A3"], showing("B2")) == "?"
  expect after(["mau merah dan A3 biru"], showing("B2")) == "A3 biru x1, B2 merah x1"

  var no_white_l = shop()
  _ = no_white_l.items[3].variants.pop()
  expect after(["mau C7 putih M dan L"], no_white_l) == "?"
}

// Ways to name two variants while saying what they share just once.
table Shortcut | text: Str              | in_full: Str {
  color_first  | "C7 hitam M dan L"     | "C7 hitam M dan C7 hitam L"
  color_last   | "C7 M dan L hitam"     | "C7 hitam M dan C7 hitam L"
  size_first   | "C7 M hitam dan putih" | "C7 hitam M dan C7 putih M"
  size_last    | "C7 hitam dan putih M" | "C7 hitam M dan C7 putih M"
  code_first   | "A3 merah dan biru"    | "A3 merah dan A3 biru"
  code_last    | "merah dan biru A3"    | "A3 merah dan A3 biru"
}

test "a shortened list does what it would do in full, or nothing" {
  (list, verb) = (each(Shortcut.all), each("mau", "tambah", "batal"))
  var history: List<Text> = ["mau A3 merah, biru"]
  for variant in ["hitam M", "hitam L", "putih M", "putih L"] {
    if each(false, true) { history.push("mau C7 {variant}") }
  }

  latest = each("A3", "B2")
  history.push("mau {latest} merah")
  found = after(history + ["{verb} {list.text}"], showing(latest))
  in_full = after(history + ["{verb} {list.in_full}"], showing(latest))
  expect found == in_full or found == after(history) + "?"
  if list is :code_first or (list is :code_last and latest == "A3") { expect found == in_full }
}

test "an item that's named after something else isn't merged with it" {
  history: List<Text> = ["mau B1", "mau B2 merah", "mau A3 merah"]
  expect after(history + [each("batal semua, B1 aja", "batal merah, B2 aja")])
    == "A3 merah x1, B1 x1, B2 merah x1?"
  expect after(history + ["batal merah dan B2"]) == "B1 x1"
  expect after([each("mau ini dan B1", "mau 2 dan B1")], showing("D4")) == "?"
}

test "something with no code, and then an item, are taken one by one or not at all" {
  history: List<Text> = ["mau B2 merah 2", "mau A3 merah 2"]
  (verb, earlier) = (each("mau", "tambah", "batal"), each("", "A3 biru"))
  (first, gap) = (each("merah", "merah 2", "semua", "semua merah"), each(", ", " dan ", " & "))

  // "mau merah, B2" is one request.
  if gap == ", " and earlier.is_empty() and verb != "batal" { return }

  parts: List<Text> = [earlier, first, "B2"]
  named = parts.filter(it => not it.is_empty())
  found = after(history + ["{verb} {named.join(gap)}"], showing("A3"))
  expect found == after(history + named.map(it => "{verb} {it}"), showing("A3"))
    or found == after(history) + "?"
}

test "a correction that's repeated to be noticed adds nothing" {
  expect after(["mau B1", "B1 1 jadi 2", "B1 1 jadi 2", "B1 1 jadi 2"]) == "B1 x2"
  expect after(["mau B1 3", "B1 2 jadi 1"]) == "B1 x3?"
}

test "a swap for an item that the buyer already has doesn't lose sight of what it replaces" {
  history: List<Text> = ["mau B2 merah", "mau A3 merah"]
  text = each("ganti B2", "ga jadi, ganti B2 biru", "merah ganti B2 biru")
  expect after(history + [text]) == "A3 merah x1, B2 merah x1?"
}

test "a swap that doesn't name the old item gives up the previous request, or is unclear" {
  earlier = each("", "B2 merah", "B2 merah 2", "B2 biru", "B2 merah, biru")
  history: List<Text> = [earlier, "mau A3 merah"]
  (from, to) = (each("", "ga jadi,", "batal", "merah", "1"), each("B2", "B2 merah", "B2 biru 2"))
  found = after(history + ["{from} ganti {to}"])

  // With nothing before "ganti", it may also be a real change within B2.
  if from.is_empty() and found != after(history) { return }

  expect found == after(history + ["{from} A3 ganti {to}"]) or found == after(history) + "?"
}

test "a change within an earlier item needs only its code" {
  history: List<Text> = ["mau B2 merah", "mau A3 merah"]
  expect after(history + ["ganti B2 biru", "ganti B2 biru"]) == "A3 merah x1, B2 biru x1"
  expect after(history + ["ralat B2 2"]) == "A3 merah x1, B2 merah x2"
}

test "shorthand counts as its word, even where that's part of a phrase" {
  var setup = shop()
  setup.items[3].variants.push(Variant { color: "hitam putih", size: "M", stock: 9 })
  setup.shorthand = [
    Shorthand { word: "htm", means: "hitam" },
    Shorthand { word: "lg", means: "lagi" },
  ]
  expect after(["mau C7 htm putih M"], setup) == "C7 hitam putih M x1"
  expect after(["mau B1", "B1 1 lg"], setup) == "B1 x2"
  expect after(["mau B1", "1 lg"], setup) == "B1 x1?"
}

test "a heart or a face isn't a quantity, and a question mark may be an emoji" {
  expect after(["mau B1 <3"]) == "B1 x1"
  expect after([each("mau B1 :3", "A3 merah❓")]) == "?"
}

const decorations = "<3 <3<3 <33 </3 :3 :-3 ;3 =3 :) :D :* ^^ ^_^ -_- T_T !!! ~ 😍 ❤️ 🙏 ‼️"

test "a decoration leaves a request as it was, or makes it unclear" {
  history: List<Text> = ["mau B1 4"]
  (text, gap) = (each("mau A3 merah", "tambah", "batal B1", "ga jadi"), each("", " "))
  for decoration in decorations.words() {
    found = after(history + ["{text}{gap}{decoration}"])
    expect found == after(history + [text]) or found == "B1 x4?"
  }
}

test "a symbol counts as what it stands for" {
  for (symbol, plain) in [
    ("❓", "?"),
    ("❔", "?"),
    ("⁉️", "?"),
    ("？", "?"),
    ("3️⃣", "3"),
    ("🔟", "10"),
  ] {
    expect after(["B1 {symbol}"]) == after(["B1 {plain}"])
  }
}

test "a word isn't misread because of what else is in the catalog" {
  setup = Setup { items: [item("E12"), item("G"), item("K1", sizes: "2 4")] }
  expect after(["mau E1 2"], setup) == "?"
  expect after(["mau G 3", "G jadi 1"], setup) == "G x3?"
  expect after(["mau K1 size 2", "ganti empat"], setup) == "K1 2 x1?"
}

test "what an item is called makes no difference, or makes a comment unclear" {
  name = each("G", "GA", "TDK", "X", "X2", "M", "E1", "KAK")
  text = each("mau # 4", "# 1 lagi", "# jadi 1", "# jd 5", "# ga jadi", "batal # 2", "# jadi ambil")
  plain = after(["mau B1 3", text.replace("#", "B1")]).replace("B1", "Z9")
  as_code =
    after(["mau {name} 3", text.replace("#", name)], Setup { items: [item(name), item("E12")] })
  as_shorthand = after(["mau Z9 3", text.replace("#", name)], Setup {
    items: [item("Z9"), item("E12")],
    shorthand: [Shorthand { word: name, means: "Z9" }],
  })

  expect [as_code.replace(name, "Z9"), as_shorthand].all(it => it == plain or it == "Z9 x3?")
}

test "a code that isn't on sale orders nothing, whatever number follows it" {
  setup = Setup { items: [item("E10"), item("E12"), item("E21"), item("E112")] }
  expect after(["mau {each("E1", "E2", "E11")} {each(0..13)}"], setup) == "?"
}

test "a number is read the same in words as in digits" {
  setup = Setup { items: [item("K1", sizes: "2 4")] }
  (opening, number) = (each("ganti", "tambah", "batal", "mau K1 size 2"), each(1..=5))
  word = ["satu", "dua", "tiga", "empat", "lima"][number - 1]
  expect after(["mau K1 size 2 3", "{opening} {word}"], setup)
    == after(["mau K1 size 2 3", "{opening} {number}"], setup)
}
