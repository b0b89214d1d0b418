// The sale that most tests use.
import json
import ./catalog { Catalog, Item, Label }
import ./log { Comment, Entry }

pub const items_json = `[{"code":"A3","name":"Gamis","price":150000,"variants":[`
  + `{"color":"merah","stock":2},{"color":"biru","stock":1},{"color":"Biru Muda","stock":5}]},`
  + `{"code":"B1","name":"Hijab","price":35000,"variants":[{"stock":3}]},`
  + `{"code":"C7","name":"Kaos","price":60000,"variants":[{"color":"hitam","size":"M","stock":1},`
  + `{"color":"hitam","size":"2XL","stock":1},{"color":"putih","size":"M","stock":0}]},`
  + `{"code":"M2","name":"Celana","price":90000,"variants":[`
  + `{"size":"4","stock":2},{"size":"30","stock":2}]}]`

pub fn items() -> List<Item> {
  json.try_decode<List<Item>>(items_json) else panic("it's valid")
}

pub fn catalog_of_items() -> Catalog { Catalog(items()) }

// Such as "C7 hitam M".
pub fn short_name(label: Label) -> Text {
  parts: List<Text?> = [label.item, label.color, label.size]
  parts.filter_map(it => it).join(" ")
}

// Turns lines such as "sari: mau B1" into comments that are a minute apart.
pub fn entries(lines: [Str]) -> List<Entry> {
  List.filled_by(lines.size, at => {
    (buyer, text) = lines[at].cut(':')
    comment = Comment { buyer, at: Moment.from_seconds(at * 60), text: text else "", arrival: at }
    Entry { id: "c{at}", comment }
  })
}
