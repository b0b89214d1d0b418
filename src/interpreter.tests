import ./samples
import ./versions
import ./vocabulary { Vocabulary }

// Applies one buyer's comments to a wishlist, with no draft, and lists it. Each is read as if it
// followed a claim, and changes_of_mind.tests has the other cases.
fn wants(comments: [Str], topic: Text? = none, on_screen: OnScreen = :nothing) -> Text {
  for_sale = samples.catalog_of_items()
  known = Vocabulary(for_sale, [], versions.current)
  var wanted = Wishlist()
  for place, text in comments {
    wishes = Context { for_sale, wanted, topic, previous: :claimed, on_screen }.wishes(
      grammar.parse(known.tokens(text), versions.current)
    )
    for wish in wishes { wanted.apply(wish, place) }
  }

  wanted.variants()
    .map(it => "{samples.short_name(for_sale.listings[it].label)} x{wanted.total(it)}")
    .join(", ")
}

test "a claim has to come down to one variant" {
  expect wants(["mau A3 merah 2, B1"]) == "A3 merah x2, B1 x1"
  expect wants(["mau C7 putih"]) == "C7 putih M x1"
  expect wants(["mau C7 hitam"]) fails :which_variant
  expect wants(["mau B1 dan A3 hitam"]) fails :unknown_variant
  expect wants(["mau B1 batal B1"]) fails :no_such_claim
  expect wants(["mau B1 dan B1"]) fails :tangled
}

test "a claim with no code is for the item on screen" {
  expect wants(["mau merah"], topic: "b1", on_screen: :one("a3")) == "A3 merah x1"
  expect wants(["mau merah"], topic: "a3", on_screen: each(:nothing, :several)) fails :which_item
}

test "a repeated claim doesn't add, and tambah does" {
  expect wants(["mau B1 2", "mau B1 2", "B1 kak"]) == "B1 x2"
  expect wants(["mau B1 2", "mau B1 3"]) == "B1 x3"
  expect wants(["mau B1 2", "mau B1 1"]) fails :more_or_fewer
  expect wants(["mau A3 biru", "tambah 2"], topic: "a3") == "A3 biru x3"
  expect wants(["mau A3 biru", "tambah A3 merah"]) == "A3 merah x1, A3 biru x1"
}

test "a cancellation may be of some units, a variant, an item or everything" {
  claims = "mau A3 merah 2 biru 1, B1 1"
  expect wants([claims, "batal A3 merah 1"]) == "A3 merah x1, A3 biru x1, B1 x1"
  expect wants([claims, "A3 merah ga jadi"]) == "A3 biru x1, B1 x1"
  expect wants([claims, "batal A3"]) == "B1 x1"
  expect wants([claims, "batal semua", "batal"]) == ""
  expect wants([claims, each("batal C7", "batal B1 2")]) fails :no_such_claim
  expect wants([claims, each("batal", "batal A3 1")], topic: "a3") fails :which_variant
}

test "a bare follow-up is about the previous request, until the stream moves on" {
  comments: List<Str> = ["mau B1", "mau A3 biru", "ga jadi"]
  expect wants(comments, topic: "a3", on_screen: each(:nothing, :one("a3"))) == "B1 x1"
  expect wants(comments, topic: "a3", on_screen: each(:several, :one("c7"))) fails :which_item
  expect wants(comments, on_screen: :one("a3")) fails :which_item
}

test "a change keeps whatever it doesn't mention" {
  expect wants(["mau C7 hitam M 2", "ganti putih"], topic: "c7") == "C7 putih M x2"
  expect wants(["mau A3 merah 2", "ralat A3 1 aja"]) == "A3 merah x1"
  expect wants(["mau A3 merah 2", "A3 ganti B1"]) == "B1 x2"
  expect wants(["mau A3 merah 2", "A3 merah 1 ganti biru"]) == "A3 merah x1, A3 biru x1"
  expect wants(["mau A3 merah", "A3 ganti biru", "A3 ganti biru"]) == "A3 biru x1"
}

test "a change has to say what it replaces" {
  expect wants(["mau A3 merah", "ganti B1"], topic: "a3") fails :no_such_claim
  expect wants(["mau A3 merah dan biru", "A3 ganti biru muda"]) fails :which_variant
  expect wants(["mau A3 merah 2", "A3 ganti biru 1"]) fails :tangled
}

test "a number that's also a size has to be marked as one or the other" {
  expect wants(["mau M2 30 2"]) == "M2 30 x2"
  expect wants(["mau M2 size 4 4pcs"]) == "M2 4 x4"
  expect wants(["mau B1 4"]) == "B1 x4"
  expect wants(["mau M2 4"]) fails :size_or_quantity
}

test "a claim with aja has to account for the item's other colors" {
  red = "mau A3 merah 2"
  text = each(
    "mau biru aja",
    "mau aja A3 biru",
    "A3 biru, aja",
    "A3 biru dan B1 aja",
    "batal A3 1, mau biru aja",
  )
  expect wants([red, text], on_screen: :one("a3")) fails :instead_or_also
  expect wants([red, "batal A3, mau biru aja"]) == "A3 biru x1"
  expect wants([red, "batal A3 merah 1, mau biru aja"]) == "A3 merah x1, A3 biru x1"
}

test "aja makes no difference to an addition, a correction or a swap" {
  claims = "mau A3 merah 2 biru muda 1"
  expect wants([claims, each("tambah A3 biru aja", "A3 biru 1 lagi aja")])
    == "A3 merah x2, A3 biru x1, A3 Biru Muda x1"
  expect wants([claims, "A3 merah jadi 1 aja"]) == "A3 merah x1, A3 Biru Muda x1"
  expect wants([claims, "A3 merah ganti biru aja"]) == "A3 biru x2, A3 Biru Muda x1"
  expect wants(["A3 merah", "tambah B1 aja, mau A3 biru"]) == "A3 merah x1, A3 biru x1, B1 x1"
}
