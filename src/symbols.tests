// A cross or an arrow may turn a request around, so neither is skipped as a decoration is.
import ./changes_of_mind { holdings, one_a3, unclear }
import ./repeats { replay }

test "a claim with a cross is left for the seller" {
  sale = replay(["sari: B1 ❌"])
  expect holdings(sale).is_empty() and unclear(sale) == [0]
}

test "so is a claim with an arrow, which keeps its place" {
  arrow = each("->", "=>", "→", "➡️")
  lines: List<Text> = ["dewi: mau A3 merah", "dewi: A3 merah {arrow} biru", "rina: mau A3 biru"]
  sale = replay(lines)
  expect holdings(sale) == ["dewi A3 merah 1+0", "rina A3 biru 1+0"] and unclear(sale) == [1]
  expect holdings(replay(lines, [(1, [one_a3(:remove, "merah"), one_a3(:add, "biru")])]))
    == ["dewi A3 biru 1+0", "rina A3 biru 0+1"]
}

test "chatter with a cross is ignored, and a tick is skipped" {
  sale = replay(["rina: halo kak ❌", "rina: mau B1 x2 ✅"])
  expect sale.outcomes[0] is :ignored and holdings(sale) == ["rina B1 2+0"]
}
