// A cross or an arrow may turn a request around, so neither is skipped as a decoration is.
import ./replays { holdings, one_a3, replay, unclear }
import ./samples { boutique }

test "a claim with a cross is left for the seller" {
  sale = replay(boutique(), ["sari: B1 ❌"])
  expect holdings(sale).is_empty() and sale.outcomes == [:unclear(:cross)]
}

test "so is a claim with an arrow, which keeps its place" {
  arrow = each("->", "=>", "→", "➡️")
  lines: List<Text> = ["dewi: mau A3 merah", "dewi: A3 merah {arrow} biru", "rina: mau A3 biru"]
  sale = replay(boutique(), lines)
  expect holdings(sale) == ["dewi A3 merah 1+0", "rina A3 biru 1+0"] and unclear(sale) == [1]
  expect sale.outcomes[1] == :unclear(:arrow)
  expect holdings(replay(boutique(), lines, [
    (1, [one_a3(:remove, "merah"), one_a3(:add, "biru")]),
  ])) == ["dewi A3 biru 1+0", "rina A3 biru 0+1"]
}

test "chatter with a cross is ignored, and a tick is skipped" {
  sale = replay(boutique(), ["rina: halo kak ❌", "rina: mau B1 x2 ✅"])
  expect sale.outcomes[0] is :ignored and holdings(sale) == ["rina B1 2+0"]
}

const comments: List<Text> = [
  "mau A3 biru 1",
  "tambah 2",
  "ga jadi",
  "batal semua",
  "A3 merah ganti biru",
  "A3 merah jadi 2",
  "batal A3 , mau B1",
  "mau yg cabe",
  "batal B1",
  "A3 berapa ?",
  "halo kak",
]

// Returns the comment with the symbol in each gap between its words, and at either end.
fn with_symbol(comment: Str, symbol: Str) -> List<Text> {
  typed = comment.words().list()
  List.filled_by(typed.size + 1, at => typed[..at].join(" ") + symbol + typed[at..].join(" "))
}

const history: List<Text> = ["sari: mau A3 merah 2", "dewi: mau A3 merah"]

test "a comment with a cross or an arrow moves nobody, and is unclear if it would be applied" {
  comment = each(comments)
  (untouched, plain) =
    (replay(boutique(), history), replay(boutique(), history + ["sari: {comment}"]).outcomes[2])
  for symbol in "❌ ❎ ✖ ✖️ 🚫 -> => → ➡ ➡️ --> ==> －＞ ＝＞ <3->".words() {
    for text in with_symbol(comment, symbol) + with_symbol(comment, " {symbol} ") {
      sale = replay(boutique(), history + ["sari: {text}"])
      expect sale.queues == untouched.queues
      expect if plain is :applied(_, _) { unclear(sale) == [2] } else { sale.outcomes[2] == plain }
    }
  }
}

test "other symbols are skipped" {
  comment = each(comments)
  plain = replay(boutique(), history + ["sari: {comment}"])
  for symbol in ["✅", "-", ">", "- >", "<-", "⬅", "👉", ">_<"] {
    for text in with_symbol(comment, " {symbol} ") {
      expect replay(boutique(), history + ["sari: {text}"]).outcomes == plain.outcomes
    }
  }
}
