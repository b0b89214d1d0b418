// What buyers are left with when they change their minds, from a log's text to its baskets.
import ./baskets
import ./draft { Draft, Setup }
import ./resolution { Action, Operation, Resolution }
import ./samples
import ./vocabulary { Shorthand }

// There are two of A3 merah, one of A3 biru and one of B1.
fn scarce_setup() -> Setup {
  var items = samples.items()
  items[1].variants[0].stock = 1
  Setup {
    items,
    shorthand: [
      Shorthand { word: "aj", means: "aja" },
      Shorthand { word: "n", means: "&" },
      Shorthand { word: "sm", means: "sama" },
      Shorthand { word: "gjd", means: "ga jadi" },
    ],
  }
}

// `resolved` has the seller's resolutions, each with its comment's position.
fn replay(lines: [Text], resolved: [(Size, Resolution)] = []) -> Draft {
  var entries = samples.entries(lines.map(it => it[..]))
  for (at, actions) in resolved { entries[at].resolution = actions }
  Draft(scarce_setup(), entries)
}

fn one_a3(do: Operation, color: Str) -> Action { Action { do, item: "A3", color, quantity: 1 } }

// Lists each holding as "buyer variant granted+waiting".
fn holdings(sale: Draft) -> List<Text> {
  var found = List<Text>()
  for buyer, basket in baskets.gather(sale) {
    for variant, held in basket {
      name = samples.short_name(sale.for_sale.listings[variant].label)
      found.push("{buyer} {name} {held.granted}+{held.waiting}")
    }
  }

  found.sorted()
}

// Returns the places of the comments that are unclear. All the others have to be applied.
fn unclear(sale: Draft) -> List<Int> {
  var places = List<Int>()
  for place, outcome in sale.outcomes {
    expect outcome is not :ignored | :dismissed
    if outcome is :unclear(_) { places.push(place) }
  }

  places
}

const dewi_waits_for_b1: List<Text> = ["sari: mau A3 merah", "sari: mau B1", "dewi: mau B1"]

test "cancel that, just this one is left for the seller" {
  text = each(
    "batal A3, B1 aja",
    "ga jadi A3, B1 ya",
    "batal A3 B1",
    "batal A3 dan B1 saja",
    "batal A3 dan B1 aj",
  )

  lines = dewi_waits_for_b1 + ["sari: {text}"]
  sale = replay(lines)
  expect holdings(sale) == ["dewi B1 0+1", "sari A3 merah 1+0", "sari B1 1+0"]
  expect unclear(sale) == [3]
  expect holdings(replay(lines, [(3, [one_a3(:remove, "merah")])]))
    == ["dewi B1 0+1", "sari B1 1+0"]
}

test "so is cancel that color, just this one" {
  sale = replay([
    "sari: mau A3 merah",
    "sari: mau A3 biru",
    "dewi: mau A3 biru",
    "sari: batal merah, biru aja",
  ])
  expect holdings(sale) == ["dewi A3 biru 0+1", "sari A3 biru 1+0", "sari A3 merah 1+0"]
  expect unclear(sale) == [3]
}

test "items that are joined, or that each have their own word, are all canceled" {
  text = each("batal A3 dan B1", "batal A3 & B1", "batal A3, batal B1")
  sale = replay(dewi_waits_for_b1 + ["sari: {text}"])
  expect holdings(sale) == ["dewi B1 1+0"] and unclear(sale).is_empty()
}

test "one item is canceled, even with aja" {
  sale = replay(dewi_waits_for_b1 + ["sari: batal A3 aja"])
  expect holdings(sale) == ["dewi B1 0+1", "sari B1 1+0"] and unclear(sale).is_empty()
}
