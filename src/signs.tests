import ./replays { after, holdings, replay }
import ./samples { stall }

test "shorthand with a sign leaves plain numbers alone" {
  comments: List<Text> = ["mau D4 2", "dewi: mau B2 3", "rina: mau #1 2", "ani: mau #2"]
  expect after(stall([("#1", "B1"), ("#2", "B2")]), comments)
    == "ani B2 0+1, dewi B2 3+0, rina B1 2+0, sari D4 2+0"
}

test "it only applies as a word of its own" {
  setup = stall([("-1", "batal 1")])
  comments: List<Text> = ["mau B1", "dewi: mau B1 3", "B1 1", "mau B1-1"]
  expect after(setup, comments) == "dewi B1 2+1, sari B1 1+0"
  expect after(setup, comments + ["B1 -1"]) == "dewi B1 3+0"
}

test "shorthand for an addition can be repeated or taken back, as the addition can" {
  setup = stall([("+1", "tambah 1")])
  repeated = replay(setup, ["mau D4", "+1", "tambah satu"])
  expect repeated.outcomes[2] == :unclear(:repeated) and holdings(repeated) == ["sari D4 2+0"]
  expect after(setup, ["mau D4", "+1", "ga jadi"]) == "sari D4 1+0"
}

test "shorthand that's a plain number stands for that number everywhere" {
  expect after(stall([("21", "B1")]), [each("mau 21 2", "mau #21 2")]) == "sari B1 2+0"
}

// "N" stands for the number.
const signed_forms = "#N -N +N *N @N =N :N <N /N .N ,N &N ?N ##N N# N+ (N) ❤️N ＃N N\u{20e3}"

const plain_comments: List<Text> = [
  "mau D4 N", "B1 N", "mau D4-N", "mau D4, N", "mau D4.N", "mau D4 N.", "mau D4 N!", "D4 N?", "N",
  "mau D4 N, B1", "mau D4 + N B1", "mau D4 N + B1", "ganti ke N", "mau K1 size N", "B1 2pcs",
  "mau A3 merah N",
]

test "no shorthand with a sign changes how a plain number is read" {
  number = each("1", "2", "3", "dua")
  others = "N.|N,|N!|N?|# N|- N|ke-N|mau D4 #N|D4#N|merah-N|#N B1|-2pcs|②|２"
  for form in signed_forms.words().list() + others.split('|').list() {
    setup = stall([(form.replace("N", number), "B2")])
    for plain in plain_comments {
      comments: List<Text> = ["mau B1", plain.replace("N", number)]
      expect replay(setup, comments).outcomes == replay(stall(), comments).outcomes
    }
  }
}

test "shorthand with a sign counts as its words wherever it's typed" {
  (number, meaning) = (each("1", "3", "21"), each("B2", "mau 2", "batal 1", ""))
  for form in signed_forms.words() {
    piece = form.replace("N", number)
    setup = stall([(piece, meaning), (number, "A3"), ("~{number}", "S1")], on_screen: "B1")
    for text in ["_", "mau _ 2", "B1 _", "mau D4, _!", "😍_😍", "_ berapa?", "mau\n_, D4"] {
      expect replay(setup, ["mau B1", text.replace("_", piece)]).outcomes
        == replay(stall(on_screen: "B1"), ["mau B1", text.replace("_", meaning)]).outcomes
    }
  }
}

test "a piece isn't found inside a longer word" {
  text = each(
    "mau B1--1",
    "mau B1#2",
    "mau #21",
    "mau #2a",
    "mau #2,5",
    "mau #2#2",
    "mau B1...2",
    "mau S1 37-38,5",
  )
  setup = stall([("#2", "B2"), ("-1", "batal 1"), (".2", "B2"), ("38,5", "39")])
  expect replay(setup, ["mau B1", text]).outcomes == replay(stall(), ["mau B1", text]).outcomes
}

test "a longer piece may be typed in other ways, where that's no plain number" {
  setup = stall([("G-1", "B1"), ("no. 2", "B2"), ("kode #4", "D4"), ("38,5", "39")])
  expect after(setup, ["mau G 1 2", "mau no.2", "mau KODE  #4", "mau S1 size 38.5"])
    == "sari B1 2+0, sari B2 1+0, sari D4 1+0, sari S1 39 1+0"
}

test "a color that has a piece in its name is still that color" {
  var setup = stall([("#2", "B2")])
  setup.items[0].variants[1].color = "merah #2"
  expect after(setup, ["mau A3 merah #2, #2"]) == "sari A3 merah #2 1+0, sari B2 1+0"
}
