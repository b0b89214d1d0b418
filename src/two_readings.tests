// Comments that could be read in two ways. Each has to do what its buyer meant, or be unclear.
import ./catalog { Variant }
import ./draft { Setup }
import ./replays { after }
import ./samples { item, setup_of, variants }

// Two items share their colors, and there are nine of everything.
fn shop(shorthand: [(Str, Str)] = [], on_screen: Str = "") -> Setup {
  goods = [
    item("A3", variants("merah biru")),
    item("B1"),
    item("B2", variants("merah biru")),
    item("C7", variants("hitam putih", "M L")),
    item("D4"),
  ]

  setup_of(goods, shorthand, on_screen)
}

test "a verb between two things isn't given to the first of them" {
  text = each(
    "batal A3 dan B1 mau D4",
    "batal A3 dan B1 tambah D4",
    "batal A3 dan B1 mau tambah D4",
    "A3 merah tambah B1",
    "A3 merah 2 tambah biru 1",
  )

  expect after(shop(), ["mau A3 merah 2, B1", text]) == "sari A3 merah 2+0, sari B1 1+0, unclear"
}

const verbs: List<Text> = ["", "mau", "tambah", "batal", "mau tambah"]

test "a list with its verbs in front does what its parts would do one by one, or nothing" {
  history: List<Text> = ["mau A3 merah 2, biru 2, B1 2, D4 2"]
  things: List<Str> = each(["A3 merah", "B1", "D4"], ["A3 merah 2", "biru 2", "2 B1"])
  said: List<Text> = [each(verbs), each(verbs), each(verbs)]
  gap = each(" ", " dan ", ", ")

  var one_by_one = copy history, verb = ""
  for at, thing in things {
    if not said[at].is_empty() { verb = said[at] }
    one_by_one.push("{verb} {if thing == "biru 2" { "A3" } else { "" }} {thing}")
  }

  found = after(shop(), history + [List.filled_by(3, at => "{said[at]} {things[at]}").join(gap)])
  expect found == after(shop(), one_by_one) or found == after(shop(), history) + ", unclear"
  if gap != " " and not said.has("") { expect found == after(shop(), one_by_one) }
}

test "a color, a size or a code that's said once for a list isn't dropped from its other parts" {
  expect after(shop(), ["mau C7 hitam M, hitam L, putih L", "batal C7 hitam M dan L"])
    == "sari C7 hitam L 1+0, sari C7 hitam M 1+0, sari C7 putih L 1+0, unclear"
  expect after(shop(), ["mau C7 hitam M, hitam L", "batal C7 hitam M dan L"]) == ""
  expect after(shop(on_screen: "B2"), ["mau merah dan biru A3"]) == "unclear"
  expect after(shop(on_screen: "B2"), ["mau merah dan A3 biru"])
    == "sari A3 biru 1+0, sari B2 merah 1+0"

  var no_white_l = shop()
  _ = no_white_l.items[3].variants.pop()
  expect after(no_white_l, ["mau C7 putih M dan L"]) == "unclear"
}

// Ways to name two variants while saying what they share just once.
table Shortcut | text: Str              | in_full: Str {
  color_first  | "C7 hitam M dan L"     | "C7 hitam M dan C7 hitam L"
  color_last   | "C7 M dan L hitam"     | "C7 hitam M dan C7 hitam L"
  size_first   | "C7 M hitam dan putih" | "C7 hitam M dan C7 putih M"
  size_last    | "C7 hitam dan putih M" | "C7 hitam M dan C7 putih M"
  code_first   | "A3 merah dan biru"    | "A3 merah dan A3 biru"
  code_last    | "merah dan biru A3"    | "A3 merah dan A3 biru"
}

test "a shortened list does what it would do in full, or nothing" {
  (list, verb) = (each(Shortcut.all), each("mau", "tambah", "batal"))
  var history: List<Text> = ["mau A3 merah, biru"]
  for variant in ["hitam M", "hitam L", "putih M", "putih L"] {
    if each(false, true) { history.push("mau C7 {variant}") }
  }

  latest = each("A3", "B2")
  history.push("mau {latest} merah")
  found = after(shop(on_screen: latest), history + ["{verb} {list.text}"])
  in_full = after(shop(on_screen: latest), history + ["{verb} {list.in_full}"])
  expect found == in_full or found == after(shop(), history) + ", unclear"
  if list is :code_first or (list is :code_last and latest == "A3") { expect found == in_full }
}

test "an item that's named after something else isn't merged with it" {
  history: List<Text> = ["mau B1", "mau B2 merah", "mau A3 merah"]
  expect after(shop(), history + [each("batal semua, B1 aja", "batal merah, B2 aja")])
    == "sari A3 merah 1+0, sari B1 1+0, sari B2 merah 1+0, unclear"
  expect after(shop(), history + ["batal merah dan B2"]) == "sari B1 1+0"
  expect after(shop(on_screen: "D4"), [each("mau ini dan B1", "mau 2 dan B1")]) == "unclear"
}

test "something with no code, and then an item, are taken one by one or not at all" {
  history: List<Text> = ["mau B2 merah 2", "mau A3 merah 2"]
  (verb, earlier) = (each("mau", "tambah", "batal"), each("", "A3 biru"))
  (first, gap) = (each("merah", "merah 2", "semua", "semua merah"), each(", ", " dan ", " & "))

  // "mau merah, B2" is one request.
  if gap == ", " and earlier.is_empty() and verb != "batal" { return }

  parts: List<Text> = [earlier, first, "B2"]
  named = parts.filter(it => not it.is_empty())
  found = after(shop(on_screen: "A3"), history + ["{verb} {named.join(gap)}"])
  expect found == after(shop(on_screen: "A3"), history + named.map(it => "{verb} {it}"))
    or found == after(shop(), history) + ", unclear"
}

test "a correction that's repeated to be noticed adds nothing" {
  expect after(shop(), ["mau B1", "B1 1 jadi 2", "B1 1 jadi 2", "B1 1 jadi 2"]) == "sari B1 2+0"
  expect after(shop(), ["mau B1 3", "B1 2 jadi 1"]) == "sari B1 3+0, unclear"
}

test "a swap for an item that the buyer already has doesn't lose sight of what it replaces" {
  history: List<Text> = ["mau B2 merah", "mau A3 merah"]
  text = each("ganti B2", "ga jadi, ganti B2 biru", "merah ganti B2 biru")
  expect after(shop(), history + [text]) == "sari A3 merah 1+0, sari B2 merah 1+0, unclear"
}

test "a swap that doesn't name the old item gives up the previous request, or is unclear" {
  earlier = each("", "B2 merah", "B2 merah 2", "B2 biru", "B2 merah, biru")
  history: List<Text> = [earlier, "mau A3 merah"]
  (from, to) = (each("", "ga jadi,", "batal", "merah", "1"), each("B2", "B2 merah", "B2 biru 2"))
  found = after(shop(), history + ["{from} ganti {to}"])

  // With nothing before "ganti", it may also be a real change within B2.
  if from.is_empty() and found != after(shop(), history) { return }

  expect found == after(shop(), history + ["{from} A3 ganti {to}"])
    or found == after(shop(), history) + ", unclear"
}

test "a change within an earlier item needs only its code" {
  history: List<Text> = ["mau B2 merah", "mau A3 merah"]
  expect after(shop(), history + ["ganti B2 biru", "ganti B2 biru"])
    == "sari A3 merah 1+0, sari B2 biru 1+0"
  expect after(shop(), history + ["ralat B2 2"]) == "sari A3 merah 1+0, sari B2 merah 2+0"
}

test "shorthand counts as its word, even where that's part of a phrase" {
  var setup = shop([("htm", "hitam"), ("lg", "lagi")])
  setup.items[3].variants.push(Variant { color: "hitam putih", size: "M", stock: 9 })
  expect after(setup, ["mau C7 htm putih M"]) == "sari C7 hitam putih M 1+0"
  expect after(setup, ["mau B1", "B1 1 lg"]) == "sari B1 2+0"
  expect after(setup, ["mau B1", "1 lg"]) == "sari B1 1+0, unclear"
}

test "a heart or a face isn't a quantity, and a question mark may be an emoji" {
  expect after(shop(), ["mau B1 <3"]) == "sari B1 1+0"
  expect after(shop(), [each("mau B1 :3", "A3 merah❓")]) == "unclear"
}

const decorations = "<3 <3<3 <33 </3 :3 :-3 ;3 =3 :) :D :* ^^ ^_^ -_- T_T !!! ~ 😍 ❤️ 🙏 ‼️"

test "a decoration leaves a request as it was, or makes it unclear" {
  history: List<Text> = ["mau B1 4"]
  (text, gap) = (each("mau A3 merah", "tambah", "batal B1", "ga jadi"), each("", " "))
  for decoration in decorations.words() {
    found = after(shop(), history + ["{text}{gap}{decoration}"])
    expect found == after(shop(), history + [text]) or found == "sari B1 4+0, unclear"
  }
}

test "a symbol counts as what it stands for" {
  for (symbol, plain) in [
    ("❓", "?"),
    ("❔", "?"),
    ("⁉️", "?"),
    ("？", "?"),
    ("3️⃣", "3"),
    ("🔟", "10"),
  ] {
    expect after(shop(), ["B1 {symbol}"]) == after(shop(), ["B1 {plain}"])
  }
}

test "a word isn't misread because of what else is in the catalog" {
  setup = setup_of([item("E12"), item("G"), item("K1", variants(sizes: "2 4"))])
  expect after(setup, ["mau E1 2"]) == "unclear"
  expect after(setup, ["mau G 3", "G jadi 1"]) == "sari G 3+0, unclear"
  expect after(setup, ["mau K1 size 2", "ganti empat"]) == "sari K1 2 1+0, unclear"
}

test "what an item is called makes no difference, or makes a comment unclear" {
  name = each("G", "GA", "TDK", "X", "X2", "M", "E1", "KAK")
  text = each("mau # 4", "# 1 lagi", "# jadi 1", "# jd 5", "# ga jadi", "batal # 2", "# jadi ambil")
  plain = after(shop(), ["mau B1 3", text.replace("#", "B1")]).replace("B1", "Z9")
  as_code = after(setup_of([item(name), item("E12")]), ["mau {name} 3", text.replace("#", name)])
  as_shorthand = after(setup_of([item("Z9"), item("E12")], [(name, "Z9")]), [
    "mau Z9 3",
    text.replace("#", name),
  ])

  expect [as_code.replace(name, "Z9"), as_shorthand].all(
    it => it == plain or it == "sari Z9 3+0, unclear"
  )
}

test "a code that isn't on sale orders nothing, whatever number follows it" {
  setup = setup_of([item("E10"), item("E12"), item("E21"), item("E112")])
  expect after(setup, ["mau {each("E1", "E2", "E11")} {each(0..13)}"]) == "unclear"
}

test "a number is read the same in words as in digits" {
  setup = setup_of([item("K1", variants(sizes: "2 4"))])
  (opening, number) = (each("ganti", "tambah", "batal", "mau K1 size 2"), each(1..=5))
  word = ["satu", "dua", "tiga", "empat", "lima"][number - 1]
  expect after(setup, ["mau K1 size 2 3", "{opening} {word}"])
    == after(setup, ["mau K1 size 2 3", "{opening} {number}"])
}
