// A sale with similar codes and numbered sizes, for the tests of comments that are easy to misread.
import ./catalog { Item, Variant }
import ./changes_of_mind { holdings }
import ./draft { Draft, Setup }
import ./samples
import ./showings { Showing }
import ./vocabulary { Shorthand }

fn item(code: Str, price: Int, variants: [Variant]) -> Item {
  Item { code, name: "Baju", price, variants }
}

fn in_sizes(sizes: Str) -> List<Variant> { sizes.words().map(size => Variant { size, stock: 5 }) }

// `on_screen` has the codes of the items that are shown throughout.
pub fn stall(shorthand: [(Str, Str)] = [], on_screen: Str = "") -> Setup {
  colors = [Variant { color: "merah", stock: 2 }, Variant { color: "biru", stock: 1 }]
  Setup {
    items: [
      item("A3", 150_000, colors),
      item("B1", 35_000, [Variant { stock: 3 }]),
      item("B2", 40_000, [Variant { stock: 3 }]),
      item("D4", 10_000, [Variant { stock: 3 }]),
      item("S1", 200_000, in_sizes("37 38 39")),
      item("K1", 50_000, in_sizes("2 4 6 8")),
    ],
    shorthand: shorthand.map(((word, means)) => Shorthand { word, means }),
    showings: on_screen.words().map(code => Showing { item: code, from: Moment.epoch() }),
  }
}

// A comment is Sari's unless it begins with another name, as in "dewi: mau B1".
pub fn replay(comments: [Text], setup: Setup = stall()) -> Draft {
  lines = comments.map(it => if it.contains(": ") { it } else { "sari: {it}" })
  Draft(setup, samples.entries(lines.map(it => it[..])))
}

// Lists the holdings, and then what became of each comment that wasn't applied.
pub fn after(comments: [Text], setup: Setup = stall()) -> Text {
  sale = replay(comments, setup)
  var found = holdings(sale)
  for outcome in sale.outcomes {
    if outcome is :unclear(_) { found.push("unclear") }
    if outcome is :ignored { found.push("ignored") }
  }

  found.join(", ")
}
