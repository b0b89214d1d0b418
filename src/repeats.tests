// Viewers repeat themselves to be noticed, and that mustn't change what they've asked for.
import ./replays { holdings, one_a3, replay, unclear }
import ./resolution { Resolution }
import ./samples { boutique }

const sari_added_one: List<Text> = [
  "sari: mau A3 merah", "sari: tambah 1", "dewi: mau A3 merah", "sari: halo kak",
]

test "a repeated addition is left for the seller, and keeps its place" {
  lines = sari_added_one + ["sari: {each("tambah 1", "TAMBAH satu ya kak 🙏", "mau 1 lagi")}"]
  sale = replay(boutique(), lines)
  expect holdings(sale) == ["dewi A3 merah 0+1", "sari A3 merah 2+0"]
  expect sale.outcomes[4] is :unclear(_)

  resolved = replay(boutique(), lines + ["rina: mau A3 merah"], [(4, [one_a3(:add, "merah")])])
  waiting = resolved.queues[0].filter(it => it.waiting > 0)
  expect waiting.map(it => resolved.comments[it.place].comment.buyer) == ["dewi", "sari", "rina"]
}

test "an addition that names another number, or names more, counts again" {
  expect holdings(replay(boutique(), sari_added_one + ["sari: tambah 2"]))
    == ["dewi A3 merah 0+1", "sari A3 merah 2+2"]
  expect holdings(replay(boutique(), sari_added_one + ["sari: tambah A3 merah 1"]))
    == ["dewi A3 merah 0+1", "sari A3 merah 2+1"]
}

test "a repeat of an unclear or a dismissed request is unclear too" {
  lines: List<Text> = [
    "sari: mau B1", "sari: tambah B1 1", "sari: tambah B1 1", "sari: tambah B1 1",
  ]
  sale = replay(boutique(), lines)
  expect holdings(sale) == ["sari B1 2+0"] and unclear(sale) == [2, 3]

  dismissed = replay(boutique(), lines, [(2, [])])
  expect holdings(dismissed) == ["sari B1 2+0"] and dismissed.outcomes[3] is :unclear(_)
}

test "each of a run of repeats is explained as one" {
  text = each("sari: tambah 1", "sari: batal 1", "sari: merah 1 ganti biru")
  sale = replay(boutique(), ["sari: mau A3 merah 5", text, text, text])
  expect sale.outcomes[2..].all(it => it is :unclear(:repeated))
}

test "a repeat that was unclear anyway keeps its reason" {
  expect replay(boutique(), ["sari: mau B1", "sari: batal B1", "sari: batal B1"]).outcomes[2]
    == :unclear(:no_such_claim)
}

test "an addition counts again after another request" {
  sale = replay(boutique(), [
    "sari: mau B1", "sari: tambah B1 1", "sari: mau A3 biru", "sari: tambah B1 1",
  ])
  expect holdings(sale) == ["sari A3 biru 1+0", "sari B1 3+0"] and unclear(sale).is_empty()
}

test "a repeated cancellation or swap is left for the seller" {
  canceled =
    replay(boutique(), ["sari: mau B1 3", "dewi: mau B1 2", "sari: batal B1 1", "sari: batal B1 1"])
  expect holdings(canceled) == ["dewi B1 1+1", "sari B1 2+0"] and unclear(canceled) == [3]

  swap = "sari: A3 merah 1 ganti biru"
  swapped = replay(boutique(), ["sari: mau A3 merah 2", swap, swap])
  expect holdings(swapped) == ["sari A3 biru 1+0", "sari A3 merah 1+0"] and unclear(swapped) == [2]
}

test "a repeat that changes nothing is applied" {
  runs = [
    replay(boutique(), ["sari: mau A3 merah", "sari: ganti biru", "sari: ganti biru"]),
    replay(boutique(), ["sari: mau B1", "sari: B1 1 jadi 2", "sari: B1 1 jadi 2"]),
    replay(boutique(), ["sari: mau B1", "sari: ga jadi", "sari: ga jadi"]),
  ]

  expect holdings(runs[0]) == ["sari A3 biru 1+0"]
  expect holdings(runs[1]) == ["sari B1 2+0"]
  expect holdings(runs[2]).is_empty()
  expect runs.all(sale => unclear(sale).is_empty())
}

// Requests that all differ, each in several wordings. The last wording is unclear by itself.
const requests: List<Text> = [
  "tambah B1 1|mau 1 lagi B1|B-1 nambah satu pcs ya kak 🙏|tmb B1 x1 aja|tambah B1 1 cepetan",
  "tambah B1 2|B1 dua lagi|tambah B1 2?",
  "tambah B1 3|tambah B1 3 ❌",
  "tambah B1|mau tambah B1nya|tambah B1 cepetan",
  "tambah A3 merah 1|tambah mrh, A3 1|tambah A3 merah 1?",
  "tambah A3 merah 1, B1 2|tambah B1 2 dan tambah A3 mrh 1|A3 merah 1 lagi, B1 2 lagi?",
  "tambah A3 merah 2, B1 1|tambah B1 1, A3 merah 2?",
  "tambah A3 merah dan biru|tambah A3 biru & A3 merah|tambah merah dan biru A3?",
  "batal B1 1|B1 satu ga jadi|mau cancel 1pcs B1|dibatalin B1 1",
  "batal B1 1, tambah A3 merah 1|tambah A3 mrh 1, batal B1 1|batal B1 1 tambah A3 merah 1?",
  "batal A3 merah 1, tambah B1 1|batal A3 merah 1, tambah B1 1?",
  "A3 merah 1 ganti biru|tukar A3 mrh 1 ke A3 biru 1|1 merah A3 jadi biru|tukar A3 merah 1 sama biru",
  "A3 biru 1 ganti merah|A3 biru 1 ganti merah?",
  "C7 hitam M 1 ganti putih|ganti C7 M hitam 1 jadi M putih|C7 hitam M 1 ganti putih?",
]

const plenty = "sari: mau A3 merah 5, biru 5, B1 5, C7 hitam M 5"

test "a request moves nobody if it's the previous one in other words, and else is applied" {
  set_time_limit(120s)
  (earlier, later) = (each(requests), each(requests))
  ruling = each<Resolution?>(none, some([]), some([one_a3(:add, "merah")]))
  var resolved = List<(Size, Resolution)>()
  if ruling is some(actions) { resolved.push((1, actions)) }

  setup = boutique([("tmb", "tambah"), ("mrh", "merah")])
  wordings = later.split('|').list()
  for first in earlier.split('|') {
    history: List<Text> = [plenty, "sari: {first}", "sari: halo kak", "dewi: mau A3 merah, B1"]
    before = replay(setup, history, resolved)
    for second in wordings[..wordings.size - 1] {
      sale = replay(setup, history + ["sari: {second}"], resolved)
      expect (sale.queues == before.queues) == (earlier == later)
      expect (sale.outcomes[4] is :unclear(_)) == (earlier == later)
    }
  }
}

test "chatter only separates two requests if the seller makes a request of it" {
  lines: List<Text> = ["sari: mau B1", "sari: tambah B1 1", "sari: halo", "sari: tambah B1 1"]
  expect replay(boutique(), lines, [(2, [])]).outcomes[3] is :unclear(_)
  expect replay(boutique(), lines, [(2, [one_a3(:add, "merah")])]).outcomes[3] is :applied(_, _)
}

test "a claim or a correction is applied even if it repeats one that was dismissed" {
  text = each("sari: mau B1 3", "sari: B1 jadi 3", "sari: B1 1 jadi 3")
  expect holdings(replay(boutique(), ["sari: mau B1", text, text], [(1, [])])) == ["sari B1 3+0"]
}
