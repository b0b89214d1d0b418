import codec
import random
import sha256
import ./replays { one_a3, replay }
import ./samples { boutique }

const red = 0   // A3 merah, of which there are two
const blue = 1  // A3 biru, of which there's one

// Lists each share as "buyer granted+waiting".
fn Draft.queue(self, variant: Size) -> Text {
  @queues[variant]
    .map(it => "{@comments[it.place].comment.buyer} {it.granted}+{it.waiting}")
    .join(", ")
}

test "a cancellation passes the stock to the next buyer waiting" {
  claims: List<Text> = ["sari: mau A3 merah 2", "dewi: A3 merah", "rina: A3 merah 2"]
  expect replay(boutique(), claims).queue(red) == "sari 2+0, dewi 0+1, rina 0+2"
  expect replay(boutique(), claims + ["sari: batal"]).queue(red) == "dewi 1+0, rina 1+1"
  expect replay(boutique(), claims + ["sari: ralat 1"]).queue(red) == "sari 1+0, dewi 1+0, rina 0+2"
}

test "a buyer who changes color joins the back of the other queue" {
  sale = replay(boutique(), [
    "sari: mau A3 merah", "dewi: mau A3 biru", "sari: halo", "sari: ganti biru",
  ])
  expect sale.queue(red) == "" and sale.queue(blue) == "dewi 1+0, sari 0+1"
}

test "after a swap, a follow-up is about the new item" {
  expect replay(boutique(), ["sari: B1", "sari: B1 ganti A3 merah", "sari: tambah 1"]).queue(red)
    == "sari 1+0, sari 1+0"
}

test "time decides the order, and then the order of upload" {
  var comments = samples.comments(["sari: A3 biru", "dewi: A3 biru", "ani: A3 biru"])
  comments[0].comment.at = Moment.from_seconds(99_999_999_999)
  comments[2].comment.at = comments[1].comment.at
  expect Draft(boutique(), comments.reversed()).queue(blue) == "dewi 1+0, ani 0+1, sari 0+1"
}

test "an unclear comment holds no stock, and keeps its place until shorthand explains it" {
  comments = samples.comments(["sari: mau A3 br", "dewi: mau A3 biru"])
  expect Draft(boutique(), comments).queue(blue) == "dewi 1+0"

  setup = boutique([("br", "biru")])
  expect Draft(setup, comments).queue(blue) == "sari 1+0, dewi 0+1"
}

test "a claim with no code goes by the showing at its own time" {
  showing = Showing { item: "A3", from: Moment.from_seconds(30), until: Moment.from_seconds(90) }
  comments = samples.comments(["sari: mau biru", "dewi: mau biru", "rina: mau biru"])
  sale = Draft(Setup { ..boutique(), showings: [showing] }, comments)
  expect sale.queue(blue) == "dewi 1+0" and sale.unclear_count() == 2
}

test "a bare cancellation after an unclear comment doesn't cancel an older claim" {
  sale = replay(boutique(), ["sari: mau A3 biru", "sari: mau yang tadi", "sari: ga jadi"])
  expect sale.queue(blue) == "sari 1+0" and sale.outcomes[2] == :unclear(:which_item)
}

test "a resolved comment has its original place, ahead of later claims and behind earlier ones" {
  var comments = samples.comments(["ani: A3 biru", "sari: mau yang tadi", "dewi: A3 biru"])
  comments[1].resolution = some([one_a3(:add, "biru")])
  expect Draft(boutique(), comments).queue(blue) == "ani 1+0, sari 0+1, dewi 0+1"
}

test "once a comment is resolved, the cancellation that followed it applies to it" {
  var comments = samples.comments(["sari: mau yang tadi", "dewi: A3 biru", "sari: ga jadi"])
  comments[0].resolution = some([one_a3(:add, "biru")])
  expect Draft(boutique(), comments).queue(blue) == "dewi 1+0"
}

test "the seller can overrule a comment that was understood" {
  var comments = samples.comments(["sari: A3 biru", "dewi: A3 biru"])
  comments[0].resolution = some([])
  expect Draft(boutique(), comments).queue(blue) == "dewi 1+0"
}

test "dismissing a comment doesn't turn the cancellation after it on an older claim" {
  var comments = samples.comments(["sari: mau A3 biru", "sari: mau yang tadi", "sari: ga jadi"])
  comments[1].resolution = some([])
  expect Draft(boutique(), comments).queue(blue) == "sari 1+0"
}

const common_words: List<Text> = [
  "mau", "batal", "ganti", "tambah", "A3", "A3", "B1", "C7", "merah", "biru", "hitam", "M", "1",
  "2", "semua", ",", "lagi", "ke",
]

test "no jumble of words oversells, or takes stock from an earlier buyer" (jumbles: List<[u8; 4]>) {
  lines = jumbles.map(picks => {
    "dewi: " + picks[..1 + picks[0] % 4].map(it => common_words[it % 18]).join(" ")
  })

  opening: List<Text> = ["sari: A3 merah", "dewi: A3 merah 2"]
  sale = replay(boutique(), opening + lines)
  expect sale.queue(red).starts_with("sari 1+0")
  expect sale.queues[red].sum(it => it.granted) <= 2
}

const rarer_words: List<Text> = [
  "aja", "dan", "ga jadi", "dua", "pcs", "?", "cabe", "kak", "❌", "->",
]

// One for each `reading_version` from 1. If the test fails, raise that and add one. Never edit one.
// The first three are the same because none of these comments is of a kind that version 2 or 3
// changed. versions.tests has one of each kind.
const fingerprints: List<Text> = ["11e0632de7b46e63", "11e0632de7b46e63", "11e0632de7b46e63"]

test "a release that reads comments differently has a new reading_version" {
  var rng = random.new(1), lines = List<Text>(), text = ""
  choices = common_words + common_words + rarer_words
  for at in 0..20_000 {
    if rng.below(5) > 0 {
      text = List.filled_by(1 + rng.below(5), _ => choices[rng.below(choices.size)]).join(" ")
    }

    if at % 4 == 0 { lines.push("{at / 4}: mau A3 merah 3, biru 2, B1 2") }
    lines.push("{at / 4}: {text}")
  }

  version = Version { number: each(1..=versions.reading_version) }
  sale = Draft(boutique(), samples.comments(lines.map(it => it[..])), version)
  fingerprint = codec.hex(sha256.sha256("{sale.outcomes} {sale.queues}"))
  expect fingerprint.first_bytes(16) == fingerprints[version.number - 1]
}
