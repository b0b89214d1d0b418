import ./market { after, stall }

test "shorthand with a sign leaves plain numbers alone" {
  comments: List<Text> = ["mau D4 2", "dewi: mau B2 3", "rina: mau #1 2", "ani: mau #2"]
  expect after(comments, stall([("#1", "B1"), ("#2", "B2")]))
    == "ani B2 0+1, dewi B2 3+0, rina B1 2+0, sari D4 2+0"
}

test "it only applies as a word of its own" {
  setup = stall([("-1", "batal 1")])
  comments: List<Text> = ["mau B1", "dewi: mau B1 3", "B1 1", "mau B1-1"]
  expect after(comments, setup) == "dewi B1 2+1, sari B1 1+0"
  expect after(comments + ["B1 -1"], setup) == "dewi B1 3+0"
}

test "shorthand that's a plain number stands for that number everywhere" {
  expect after([each("mau 21 2", "mau #21 2")], stall([("21", "B1")])) == "sari B1 2+0"
}
