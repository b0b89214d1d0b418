// What buyers are left with when they change their minds, from a log's text to its baskets.
import ./baskets
import ./draft { Setup }
import ./replays { holdings, one_a3, replay, unclear }
import ./resolution { Action, Operation, Resolution }
import ./samples { boutique }

// The boutique with just one B1.
const scarce: Setup = {
  var setup = boutique([("aj", "aja"), ("n", "&"), ("sm", "sama"), ("gjd", "ga jadi")])
  setup.items[1].variants[0].stock = 1
  setup
}

const dewi_waits_for_b1: List<Text> = ["sari: mau A3 merah", "sari: mau B1", "dewi: mau B1"]

test "cancel that, just this one is left for the seller" {
  text = each(
    "batal A3, B1 aja",
    "ga jadi A3, B1 ya",
    "batal A3 B1",
    "batal A3 dan B1 saja",
    "batal A3 dan B1 aj",
  )

  lines = dewi_waits_for_b1 + ["sari: {text}"]
  sale = replay(scarce, lines)
  expect holdings(sale) == ["dewi B1 0+1", "sari A3 merah 1+0", "sari B1 1+0"]
  expect unclear(sale) == [3]
  expect holdings(replay(scarce, lines, [(3, [one_a3(:remove, "merah")])]))
    == ["dewi B1 0+1", "sari B1 1+0"]
}

test "so is cancel that color, just this one" {
  sale = replay(scarce, [
    "sari: mau A3 merah",
    "sari: mau A3 biru",
    "dewi: mau A3 biru",
    "sari: batal merah, biru aja",
  ])
  expect holdings(sale) == ["dewi A3 biru 0+1", "sari A3 biru 1+0", "sari A3 merah 1+0"]
  expect unclear(sale) == [3]
}

test "items that are joined, or that each have their own word, are all canceled" {
  text = each("batal A3 dan B1", "batal A3 & B1", "batal A3, batal B1")
  sale = replay(scarce, dewi_waits_for_b1 + ["sari: {text}"])
  expect holdings(sale) == ["dewi B1 1+0"] and unclear(sale).is_empty()
}

test "one item is canceled, even with aja" {
  sale = replay(scarce, dewi_waits_for_b1 + ["sari: batal A3 aja"])
  expect holdings(sale) == ["dewi B1 0+1", "sari B1 1+0"] and unclear(sale).is_empty()
}

const dewi_waits_for_blue: List<Text> = [
  "sari: mau A3 merah", "sari: mau A3 biru", "dewi: mau A3 biru",
]

test "cancel the item, just the blue is left for the seller" {
  text = each("batal A3, biru aja", "A3 batal, biru aja", "batal A3 dan biru saja")
  lines = dewi_waits_for_blue + ["sari: {text}"]
  sale = replay(scarce, lines)
  expect holdings(sale) == ["dewi A3 biru 0+1", "sari A3 biru 1+0", "sari A3 merah 1+0"]
  expect unclear(sale) == [3] and sale.outcomes[3] == :unclear(:cancel_or_keep)
  expect holdings(replay(scarce, lines, [(3, [one_a3(:remove, "merah")])]))
    == ["dewi A3 biru 0+1", "sari A3 biru 1+0"]
}

test "so is cancel the item, just one" {
  sale = replay(scarce, ["sari: mau B1 3", "sari: batal B1, 1 aja"])
  expect holdings(sale) == ["sari B1 1+2"] and unclear(sale) == [1]
}

test "a color is canceled if there's no aja, or no pause between it and its item" {
  text = each("batal A3 biru aja", "A3 biru, batal aja", "batal A3, biru")
  sale = replay(scarce, dewi_waits_for_blue + ["sari: {text}"])
  expect holdings(sale) == ["dewi A3 biru 1+0", "sari A3 merah 1+0"] and unclear(sale).is_empty()
}

test "cancel everything, just the blue is left for the seller" {
  text = each("batal semua, biru aja", "batal semuanya dan biru saja", "batal biru, semua aja")
  sale = replay(scarce, dewi_waits_for_blue + ["sari: {text}"])
  expect holdings(sale) == ["dewi A3 biru 0+1", "sari A3 biru 1+0", "sari A3 merah 1+0"]
  expect sale.outcomes[3] == :unclear(:cancel_or_keep)
}

test "with no pause, semua and aja still cancel, and an exclamation mark is no pause" {
  expect holdings(replay(scarce, dewi_waits_for_blue + ["sari: batal semua aja"]))
    == ["dewi A3 biru 1+0"]

  text = each("batal semua biru aja", "batal A3! biru aja")
  sale = replay(scarce, dewi_waits_for_blue + ["sari: {text}"])
  expect holdings(sale) == ["dewi A3 biru 1+0", "sari A3 merah 1+0"]
}

// What a buyer may write between two things that she names.
table Gap                | text: Str     | joins: Bool | cancels: Bool {
  space                  | " "           | false       | false
  comma                  | ", "          | false       | false
  period                 | ". "          | false       | false
  new_line               | "\n"          | false       | false
  pleasantry             | " ya kak 🙏 " | false       | false
  dan                    | " dan "       | true        | false
  sama                   | " sama yg "   | true        | false
  ampersand              | "&"           | true        | false
  plus                   | " + "         | true        | false
  comma_and_dan          | ", dan "      | true        | false
  comma_and_ampersand    | ", & "        | true        | false
  ampersand_and_new_line | " &\n"        | true        | false
  short_for_ampersand    | " n "         | true        | false
  short_for_sama         | " sm "        | true        | false
  batal                  | " batal "     | false       | true
  comma_and_batal        | ", batal "    | false       | true
}

// Three things that a buyer has claimed, and how she'd name them in turn.
table Series | claims: Str                     | first: Str | second: Str | third: Str {
  items      | "A3 biru, B1, C7 putih"         | "A3"       | "B1"        | "C7"
  colors     | "A3 merah, biru, biru muda"     | "merah"    | "biru"      | "biru muda"
  sizes      | "C7 putih M, C7 2XL, M2 size 4" | "C7 M"     | "2XL"       | "size 4 M2"
}

// Ways to put a list into a cancellation.
table Frame     | opening: Str   | closing: Str | says_only: Bool {
  plain         | "batal"        | ""           | false
  shorthand     | "eh gjd"       | "ya"         | false
  aja           | "batal"        | "aja"        | true
  saja          | "ga jadi saja" | ""           | true
  short_for_aja | "cancel"       | ", aj"       | true
}

test "a list is canceled only if each part is joined or has its own word, and else nobody moves" {
  (series, frame) = (each(Series.all), each(Frame.all))
  history: List<Text> = ["sari: mau {series.claims}", "dewi: mau {series.claims}"]
  (untouched, only_dewi) = (replay(scarce, history), replay(scarce, history[1..]))
  for one in Gap.all {
    for two in Gap.all {
      list = "{series.first}{one.text}{series.second}{two.text}{series.third}"
      sale = replay(scarce, history + ["sari: {frame.opening} {list} {frame.closing}"])
      if [one, two].all(gap => gap.cancels or (gap.joins and not frame.says_only)) {
        expect holdings(sale) == holdings(only_dewi) and unclear(sale).is_empty()
      } else {
        expect sale.queues == untouched.queues and unclear(sale) == [2]
      }
    }
  }
}

test "a cancellation with aja moves nobody if there's a break in what it names, and else ignores it" {
  set_time_limit(120s)
  named =
    each("C7 hitam", "M C7", "B1 2", "A3 biru 1", "hitam 1", "C7 M 1", "semua hitam", "A3 semua")
  names = named.words().list()
  (verb_at, only_at) = (each(0..=names.size), each(0..=names.size + 1))
  var plain = names.map(it => Text(it))
  plain.insert(verb_at, "batal")

  history: List<Text> = ["dewi: A3 biru", "sari: A3 merah 2, biru 2, B1 3", "sari: C7 hitam M 2"]
  untouched = replay(scarce, history)
  for gap in Gap.all.filter(it => not it.cancels) {
    for gap_at in 1..plain.size {
      var typed = copy plain
      typed[gap_at] = gap.text + typed[gap_at]
      without = replay(scarce, history + ["sari: {typed.join(" ")}"])
      typed.insert(only_at, ["aja", "saja", "aj"][gap_at % 3])
      sale = replay(scarce, history + ["sari: {typed.join(" ")}"])

      is_between_names = [plain[..gap_at], plain[gap_at..]].all(it => it != ["batal"])
      if is_between_names and gap is not :space | :pleasantry {
        expect sale.queues == untouched.queues and unclear(sale) == [3]
      } else {
        expect sale.outcomes == without.outcomes
      }
    }
  }
}

test "aja counts for the part of a comment that it's in" {
  for text in ["batal A3, biru aja, mau B1", "mau B1, batal A3, biru aja"] {
    expect unclear(replay(scarce, dewi_waits_for_blue + ["sari: {text}"])) == [3]
  }

  for text in ["batal A3, mau A3 biru muda aja", "batal A3, biru, mau B1 aja", "mau B1, 2 aja"] {
    expect unclear(replay(scarce, dewi_waits_for_blue + ["sari: {text}"])).is_empty()
  }
}

const dewi_waits_for_red: List<Text> = ["sari: mau A3 merah 2", "dewi: mau A3 merah"]

test "a bare cancellation takes back just an addition, and only once" {
  addition = each("tambah 1", "A3 merah 1 lagi", "mau yg cabe")
  var resolved = List<(Size, Resolution)>()
  if addition == "mau yg cabe" { resolved.push((2, [one_a3(:add, "merah")])) }

  lines = dewi_waits_for_red + ["sari: {addition}", "sari: ga jadi"]
  (once, twice) =
    (replay(scarce, lines, resolved), replay(scarce, lines + ["sari: ga jadi"], resolved))
  expect holdings(once) == ["dewi A3 merah 0+1", "sari A3 merah 2+0"] and unclear(once).is_empty()
  expect twice.queues == once.queues and unclear(twice) == [4]
}

test "a cancellation that's repeated to be noticed takes nothing more" {
  sale = replay(scarce, [
    "sari: mau A3 merah 2",
    "sari: mau A3 biru",
    "dewi: mau A3 merah",
    "sari: batal biru",
    "sari: batal ya kak",
  ])
  expect holdings(sale) == ["dewi A3 merah 0+1", "sari A3 merah 2+0"] and unclear(sale) == [4]
}

test "a bare cancellation after a swap is unclear" {
  sale = replay(scarce, ["sari: mau A3 merah", "sari: ganti biru", "sari: ga jadi"])
  expect holdings(sale) == ["sari A3 biru 1+0"] and unclear(sale) == [2]
}

test "a bare cancellation takes all of a repeated claim, and then does nothing" {
  sale =
    replay(scarce, dewi_waits_for_red + ["sari: mau A3 merah 2", "sari: ga jadi", "sari: ga jadi"])
  expect holdings(sale) == ["dewi A3 merah 1+0"] and unclear(sale).is_empty()
}

// Requests other than a claim on one item, and whether a bare cancellation takes each one back.
table Request               | text: Str                      | can_be_taken_back: Bool {
  addition                  | "tambah A3 merah 2"            | true
  addition_of_a_new_color   | "A3 biru 1 lagi aja"           | true
  addition_of_two_colors    | "tambah A3 merah dan biru"     | true
  addition_of_another_item  | "tambah B1"                    | true
  addition_of_two_items     | "tambah A3 merah, B1"          | false
  claim_on_two_items        | "mau A3 merah, B1"             | false
  cancellation_of_a_unit    | "batal A3 merah 1"             | false
  cancellation_of_a_color   | "batal A3 biru"                | false
  cancellation_of_an_item   | "batal B1"                     | false
  correction_down           | "A3 merah jadi 1"              | false
  correction_up             | "A3 merah jadi 9"              | false
  swap                      | "A3 merah ganti B1"            | false
  cancellation_and_claim    | "batal A3, mau B1"             | false
  cancellation_and_addition | "batal B1, tambah A3 merah"    | false
  claim_and_addition        | "mau A3 merah, tambah A3 biru" | false
  mumble                    | "tambah yg cabe"               | false
}

test "a bare cancellation puts every queue back as it was before an addition, or moves nobody" {
  (earlier, last) = (each(Request.all), each(Request.all))
  history: List<Text> = ["sari: mau A3 merah 3", "dewi: A3 merah, B1", "sari: {earlier.text}"]
  lines = history + ["sari: {last.text}"]
  (before, after) =
    (replay(scarce, lines), replay(scarce, lines + ["sari: halo kak", "sari: gjd ya"]))
  is_repeat = last == earlier
  if last.can_be_taken_back and not is_repeat {
    expect after.queues == replay(scarce, history).queues
      and after.unclear_count() == before.unclear_count()
  } else {
    has_claims = baskets.gather(before).has("sari")
    expect after.queues == before.queues and (after.outcomes[5] is :unclear(_)) == has_claims
  }
}

test "a bare cancellation takes back a resolution only if all of its actions add" {
  (first, second) = (each(Operation.all), each(Operation.all))
  actions: Resolution = [
    one_a3(first, "merah"),
    Action { ..one_a3(second, each("merah", "biru")), quantity: each(0, 1, 30) },
  ]

  lines: List<Text> = ["sari: mau A3 merah 2, B1", "dewi: A3 merah", "sari: hmm", "sari: batal"]
  sale = replay(scarce, lines, [(2, actions)])
  if first is :add and second is :add {
    expect sale.queues == replay(scarce, lines[..2]).queues and unclear(sale).is_empty()
  } else {
    expect sale.queues == replay(scarce, lines[..3], [(2, actions)]).queues and unclear(sale) == [3]
  }
}

test "just the blue one is left for the seller, and keeps its place" {
  lines: List<Text> = ["sari: mau A3 merah", "sari: eh A3 biru aja", "dewi: mau A3 biru"]
  sale = replay(scarce, lines)
  expect holdings(sale) == ["dewi A3 biru 1+0", "sari A3 merah 1+0"] and unclear(sale) == [1]

  resolved = replay(scarce, lines, [(1, [one_a3(:remove, "merah"), one_a3(:add, "biru")])])
  expect holdings(resolved) == ["dewi A3 biru 0+1", "sari A3 biru 1+0"]
}

test "a claim is applied if it has no aja, or leaves no other color" {
  runs = [
    replay(scarce, ["sari: mau B1", "sari: mau A3 biru aja"]),
    replay(scarce, ["sari: mau A3 merah", "sari: batal A3 merah, mau A3 biru aja"]),
    replay(scarce, ["sari: mau A3 merah", "sari: mau A3 biru"]),
    replay(scarce, ["sari: mau A3 merah", "sari: B1 aja"]),
  ]

  expect holdings(runs[0]) == ["sari A3 biru 1+0", "sari B1 1+0"]
  expect holdings(runs[1]) == ["sari A3 biru 1+0"]
  expect holdings(runs[2]) == ["sari A3 biru 1+0", "sari A3 merah 1+0"]
  expect holdings(runs[3]) == ["sari A3 merah 1+0", "sari B1 1+0"]
  expect runs.all(sale => unclear(sale).is_empty())
}

table Choice | item: Str | detail: Str {
  red        | "A3"      | "merah"
  blue       | "A3"      | "biru"
  hijab      | "B1"      | ""
  medium     | "C7"      | "hitam M"
  large      | "C7"      | "hitam 2XL"
}

// Tries every set of choices.
fn each_selection() -> List<Choice> { Choice.all.filter(_ => each(false, true)) }

fn claim_on(choices: [Choice]) -> Text {
  "sari: " + choices.map(it => "{it.item} {it.detail}").join(" dan ")
}

test "a claim with aja leaves its buyer just what it names of its items, or moves nobody" {
  (held, named) = (each_selection(), each_selection())
  history: List<Text> = [claim_on(held), "dewi: A3 biru, C7 2XL"]
  sale = replay(scarce, history + ["{claim_on(named)} {["aja", "saja", "aj"][held.size % 3]}"])
  if held.any(kept => not named.has(kept) and named.any(it => it.item == kept.item)) {
    expect sale.queues == replay(scarce, history).queues and sale.outcomes[2] is :unclear(_)
  } else {
    expect sale.queues == replay(scarce, history + [claim_on(named)]).queues
      and sale.unclear_count() == 0
  }
}
