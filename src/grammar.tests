import ./samples
import ./vocabulary { Vocabulary }

fn Clause.summary(self) -> Text {
  parts: List<Text?> = [
    @verb.map(it => "{it.name}"),
    @about.code,
    @about.color,
    @about.size,
    @quantity.map(it => "x{it.count}"),
  ]
  parts.filter_map(it => it).join(" ")
}

fn parsed(text: Str) -> Text {
  match parse(
    Vocabulary(samples.catalog_of_items(), [], versions.current).tokens(text),
    versions.current,
  ) {
    :chatter => "chatter"
    :requests(clauses) => clauses.map(it => it.summary()).join("; ")
    :change(from, to) => "{from.summary()} > {to.summary()}"
  }
}

test "a claim's parts may come in any order" {
  text =
    each("mau A3 merah 2", "2 merah A3 mau", "A3 merah 2", "mau, A3, merah, 2.", "mau merah, A3 2")
  expect parsed(text) == "want a3 merah x2"
}

test "later clauses share the verb and the item" {
  expect parsed("mau A3 merah 2 biru 1") == "want a3 merah x2; want a3 biru x1"
  expect parsed("mau A3 merah, 2 B1") == "want a3 merah; want b1 x2"
  expect parsed("batal A3 dan B1") == "cancel a3; cancel b1"
  expect parsed("batal A3, mau B1") == "cancel a3; want b1"
}

test "a word of canceling isn't shared without a joiner, or in a comment with aja" {
  text = each(
    "batal A3 merah 1 biru 1",
    "batal A3, C7 dan hitam",
    "batal C7, hitam, M aja",
    "batal A3 dan B1, mau C7 aja",
    "batal A3 dan B1 batal, C7",
    "batal A3, mau B1 dan C7 batal M2",
  )

  expect parsed(text) fails :cancel_or_keep
  expect parsed("batal A3 dan, B1") == "cancel a3; cancel b1"
  expect parsed(each("batal C7, hitam, M", "batal C7 hitam M aja")) == "cancel c7 hitam m"
  expect parsed("batal A3, mau B1, C7 aja") == "cancel a3; want b1; want c7"
}

test "aja and joiners don't change how the other words fit together" {
  expect parsed(each("B1 1 aja lagi", "B1 1 aja pcs lagi")) == "add b1 x1"
  expect parsed("aja batal A3, mau B1 C7") == "cancel a3; want b1; want c7"
  expect parsed(each("batal aja", "batal, aja", "mau aja batal")) == "cancel"
  expect parsed("batal A3 dan mau batal B1") == "cancel a3; cancel b1"
  expect parsed(each("batal aja, B1", "dan batal, B1", "batal dan B1")) fails :tangled
  expect parsed(each("aja", "sama aja")) == "chatter"
}

test "a verb may follow what it's about, unless it could begin what comes next" {
  expect parsed(each("A3 batal B1 tambah", "A3 batal, tambah B1")) == "cancel a3; add b1"
  expect parsed("A3 tambah merah 1 biru 1") == "add a3 merah x1; add a3 biru x1"
  expect parsed("batal A3 dan B1 mau, C7") == "cancel a3; want b1; want c7"
  expect parsed(each("A3 tambah 1 B1", "batal A3 dan B1 tambah C7 tambah M2")) fails :tangled
}

test "mau gives way to another verb" {
  expect parsed("mau batal A3") == "cancel a3"
  expect parsed(each("mau tambah B1 1", "mau B1 1 lagi")) == "add b1 x1"
}

test "a change has two sides" {
  expect parsed(each("ganti biru", "eh ralat, ganti ke biru")) == " > biru"
  expect parsed(each("A3 merah ganti biru", "ganti A3 merah jadi biru")) == "a3 merah > biru"
  expect parsed("batal A3 ganti B1") == "cancel a3 > b1"
  expect parsed("jadi kak") fails :tangled
  expect parsed("A3 merah 2 jadi 3") == "a3 merah x2 > x3"
}

test "greetings, praise and questions are chatter" {
  text = each("", "😍", "halo kak", "merah cantik", "A3 berapa?", "mau tanya A3", "lagi di jalan")
  expect parsed(text) == "chatter"
}

test "a comment that might be a request is neither dropped nor guessed at" {
  expect parsed(each("ga mau A3", "jangan batal", "merah 2 bungkus")) fails :unknown_words
  expect parsed(each("mau A3 merah?", "A3 merah 2 bisa cod")) fails :maybe_question
  expect parsed(each("mauA3 merah", "dibatalin aja", "mau A3 merah/biru")) fails :unknown_words
  expect parsed(each("tambahT_T", "ga jadiT_T", "ga jadilah", "tambahB1")) fails :unknown_words
  expect parsed("A3 merah bisa cod?") fails :maybe_question
  expect parsed("A33 merah") fails :unknown_item
  expect parsed("merah 2") fails :maybe_chatter
  expect parsed(each("mau B1 0", "mau B1 21", "mau B1 35.000")) fails :unusual_quantity
}

test "a comment with two readings is tangled" {
  expect parsed(each("A3 dan B1 batal", "A3 merah dan biru 2", "mau B1 2 3")) fails :tangled
  expect parsed(
    each("mau semua", "ga jadi, B1 aja", "jadi A3 dan B1", "jadi batal B1")
  ) fails :tangled
  expect parsed("B1 ".repeat(max_clauses + 1)) fails :tangled
}

test "a comment may have ten clauses, wherever its pauses are" {
  (count, pause_at) = (each(9..=13), each(0..=14))
  var typed = "mau {"B1 ".repeat(count)}".words().map(it => Text(it))
  typed.insert(min(pause_at, typed.size), ",")
  if count <= 10 {
    expect parsed(typed.join(" ")).count("want b1") == count
  } else {
    expect parsed(typed.join(" ")) fails :tangled
  }
}

test "every request has a verb and a usual quantity" (tokens: List<Token>) {
  sentence = parse(tokens, versions.current) catch _ { return }
  if sentence is :requests(clauses) {
    expect 1 <= clauses.size <= max_clauses
    expect clauses.all(it => it.verb is not none and 1 <= (it.quantity?.count else 1) <= 20)
  }
}
