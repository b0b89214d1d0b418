import ./samples
import ./shorthand { Meaning }
import ./token { Quantity }
import ./words { Phrase }

fn tokens(text: Str, shorthand: [(Phrase, Meaning)] = []) -> List<Token> {
  pieces = shorthand.map(((word, means)) => Shorthand { word, means })
  Vocabulary(samples.catalog_of_items(), pieces, versions.current).tokens(text)
}

const bare_two: Token = :quantity(Quantity { count: 2, is_bare: true })

test "a claim is read, without its pleasantries" {
  expect tokens("Mauuu yg A-3 warna merah 2 ya kakk 😍")
    == [:verb(:want), :code("a3"), :color("merah"), bare_two]
}

test "a word may end in nya" { expect tokens("merahnya A3nya") == tokens("merah A3") }

test "the longest phrase wins" {
  expect tokens("biru muda biru") == [:color("biru muda"), :color("biru")]
  expect tokens(each("ga jadi", "gajadi", "tdk jadi ambil")) == [:verb(:cancel)]
}

test "a quantity has many spellings" {
  expect tokens(each("2pcs", "2 pcs", "x2", "2x", "dua pcs")) == [:quantity(Quantity { count: 2 })]
  expect tokens("dua") == [bare_two]
  expect tokens("2 pcs lagi") == [:quantity(Quantity { count: 2, is_extra: true })]
  expect tokens("99999999999999999999999") == [:unknown]
  expect tokens("+2") == [:unknown, bare_two]
}

test "sizes, codes and quantities aren't mixed up" {
  expect tokens("2XL 30 size 4") == [:size("2xl"), :size("30"), :size("4")]
  expect tokens("M2 M 2") == [:code("m2"), :size("m"), bare_two]
  expect tokens("A33 hati2") == [:unlisted_code, :unknown]
}

test "shorthand stands for other words, and isn't expanded twice" {
  expect tokens("gm mrh", [("GM", "mau A3"), ("mrh", "merah")]) == tokens("mau A3 merah")
  expect tokens("G-1 mrhh", [("G1", "A3"), ("mrh", "merah")]) == tokens("A3 merah")
  expect tokens("fix say", [("fix", ""), ("say", "")]).is_empty()
  expect tokens("merah biru", [("merah", "biru"), ("biru", "merah")]) == tokens("biru merah")
}

test "shorthand for any run of a comment's words is read as they are" {
  text = each(
    "mau A3 warna biru muda 2 pcs lagi aja",
    "ga jadi ambil M2 size 4 & A 3 + B1",
    "mau tanya , terima kasih",
    "jadi ambil A3 merah + 2",
  )

  typed = words.split(text)
  start = each(0..typed.size)
  end = each(start + 1..=min(start + 3, typed.size))
  short = "{typed[..start].join(" ")} zz {typed[end..].join(" ")}"
  expect tokens(short, [("zz", typed[start..end].join(" "))]) == tokens(text)
}

test "an ampersand joins and a comma doesn't, even if the ampersand is shorthand" {
  expect tokens("& B1,") == [:joiner, :code("b1"), :pause]
  expect tokens("& B1,", [("&", "dan")]) == tokens("& B1,")
}

test "a phrase may have an ampersand" {
  expect tokens(each("b&w", "b, w"), [("B & W", "hitam")]) == [:color("hitam")]
  expect tokens("& juga", [("& juga", "dan")]) == [:joiner]
}

test "any text can be read" (text: Text) {
  expect tokens(text).size <= 2 * words.split_comment(text).all.size
}
