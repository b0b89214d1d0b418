import ./market { after }

test "a correction beside a new claim is left for the seller" {
  gap = each(", ", ". ", "\n", " ")
  expect after(["mau B1", "dewi: mau B1 3", "B1 jadi 2{gap}mau D4"])
    == "dewi B1 2+1, sari B1 1+0, unclear"
  expect after(["mau A3 merah", "dewi: mau A3 merah 2", "merah jadi 2{gap}sama yg biru"])
    == "dewi A3 merah 1+1, sari A3 merah 1+0, unclear"
  expect after(["mau B1", "B1 jadi ya kak{gap}mau D4 2"]) == "sari B1 1+0, unclear"
}

test "a plain swap or correction is applied" {
  for text in ["B1 ganti D4 2", "B1 ganti 2 D4", "B1 jadi D4, 2", "B1 tukar sama D4 2"] {
    expect after(["mau B1", text]) == "sari D4 2+0"
  }

  for text in ["ga jadi, ganti biru", "ralat, biru", "jadinya ambil A3 biru", "merah jadi 1 biru"] {
    expect after(["mau A3 merah", text]) == "sari A3 biru 1+0"
  }

  for text in ["B1 jadi 2, makasih kak", "ralat, B1 2", "jadi 2 B1", "B1 jadi mau 2"] {
    expect after(["mau B1", text]) == "sari B1 2+0"
  }
}
