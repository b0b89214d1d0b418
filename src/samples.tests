// The sales that the tests use, and ways to build others.
import json
import ./catalog { Catalog, Item, Label, Variant }
import ./draft { Setup }
import ./log { Comment, LoggedComment }
import ./shorthand { Shorthand }
import ./showings { Showing }

// The boutique's items, which most tests use.
pub const items_json = `[{"code":"A3","name":"Gamis","price":150000,"variants":[`
  + `{"color":"merah","stock":2},{"color":"biru","stock":1},{"color":"Biru Muda","stock":5}]},`
  + `{"code":"B1","name":"Hijab","price":35000,"variants":[{"stock":3}]},`
  + `{"code":"C7","name":"Kaos","price":60000,"variants":[{"color":"hitam","size":"M","stock":1},`
  + `{"color":"hitam","size":"2XL","stock":1},{"color":"putih","size":"M","stock":0}]},`
  + `{"code":"M2","name":"Celana","price":90000,"variants":[`
  + `{"size":"4","stock":2},{"size":"30","stock":2}]}]`

pub fn items() -> List<Item> {
  json.try_decode<List<Item>>(items_json) else panic("it's valid")
}

pub fn catalog_of_items() -> Catalog { Catalog(items()) }

// There are two of A3 merah, one of A3 biru and three of B1.
pub fn boutique(shorthand: [(Str, Str)] = []) -> Setup { setup_of(items(), shorthand) }

// Similar codes and numbered sizes, for the tests of comments that are easy to misread.
pub fn stall(shorthand: [(Str, Str)] = [], on_screen: Str = "") -> Setup {
  goods = [
    item("A3", variants("merah", stock: 2) + variants("biru", stock: 1), price: 150_000),
    item("B1", variants(stock: 3), price: 35_000),
    item("B2", variants(stock: 3), price: 40_000),
    item("D4", variants(stock: 3), price: 10_000),
    item("S1", variants(sizes: "37 38 39", stock: 5), price: 200_000),
    item("K1", variants(sizes: "2 4 6 8", stock: 5), price: 50_000),
  ]

  setup_of(goods, shorthand, on_screen)
}

// `on_screen` has the codes of the items that are shown throughout.
pub fn setup_of(goods: [Item], shorthand: [(Str, Str)] = [], on_screen: Str = "") -> Setup {
  Setup {
    items: goods,
    shorthand: shorthand.map(((word, means)) => Shorthand { word, means }),
    showings: on_screen.words().map(code => Showing { item: code, from: Moment.epoch() }),
  }
}

pub fn item(code: Str, stocked: [Variant] = variants(), price: Int = 1) -> Item {
  Item { code, name: "Baju", price, variants: stocked }
}

// Each of the colors in each of the sizes. With no colors or no sizes, that part is left out.
pub fn variants(colors: Str = "", sizes: Str = "", stock: Int = 9) -> List<Variant> {
  var all = List<Variant>()
  for color in colors.split(' ') {
    for size in sizes.split(' ') {
      var variant = Variant { stock }
      if not color.is_empty() { variant.color = color }
      if not size.is_empty() { variant.size = size }
      all.push(variant)
    }
  }

  all
}

// Such as "C7 hitam M".
pub fn short_name(label: Label) -> Text {
  parts: List<Text?> = [label.item, label.color, label.size]
  parts.filter_map(it => it).join(" ")
}

// Turns lines such as "sari: mau B1" into comments that are a minute apart.
pub fn comments(lines: [Str]) -> List<LoggedComment> {
  List.filled_by(lines.size, at => {
    (buyer, text) = lines[at].cut(':')
    comment = Comment { buyer, at: Moment.from_seconds(at * 60), text: text else "", arrival: at }
    LoggedComment { id: "c{at}", comment }
  })
}
