// Helpers for the tests that replay a log without the server. Each call names its sale, which is
// usually one from samples.tests.
import ./baskets
import ./draft { Draft, Setup }
import ./resolution { Action, Operation, Resolution }
import ./samples

// A comment is Sari's unless it begins with another name, as in "dewi: mau B1". `resolved` has the
// seller's resolutions, each with its comment's position.
pub fn replay(setup: Setup, comments: [Text], resolved: [(Size, Resolution)] = []) -> Draft {
  lines = comments.map(it => if it.contains(": ") { it } else { "sari: {it}" })
  var logged = samples.comments(lines.map(it => it[..]))
  for (at, actions) in resolved { logged[at].resolution = actions }
  Draft(setup, logged)
}

// Lists the holdings, and then what became of each comment that wasn't applied.
pub fn after(setup: Setup, comments: [Text]) -> Text {
  sale = replay(setup, comments)
  var found = holdings(sale)
  for outcome in sale.outcomes {
    if outcome is :unclear(_) { found.push("unclear") }
    if outcome is :ignored { found.push("ignored") }
  }

  found.join(", ")
}

// Lists each holding as "buyer variant granted+waiting".
pub fn holdings(sale: Draft) -> List<Text> {
  var found = List<Text>()
  for buyer, basket in baskets.gather(sale) {
    for variant, held in basket {
      name = samples.short_name(sale.for_sale.listings[variant].label)
      found.push("{buyer} {name} {held.granted}+{held.waiting}")
    }
  }

  found.sorted()
}

// Returns the places of the comments that are unclear. All the others have to be applied.
pub fn unclear(sale: Draft) -> List<Int> {
  var places = List<Int>()
  for place, outcome in sale.outcomes {
    expect outcome is not :ignored | :dismissed
    if outcome is :unclear(_) { places.push(place) }
  }

  places
}

pub fn one_a3(do: Operation, color: Str) -> Action { Action { do, item: "A3", color, quantity: 1 } }
