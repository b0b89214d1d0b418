import ./draft { Draft }
import ./replays { replay }
import ./samples { boutique }

const red = 0
const hijab = 3

fn committed_sale() -> Draft {
  replay(boutique(), ["sari: A3 merah 2, B1 4", "dewi: A3 merah", "rina: A3 merah 2"])
}

fn void_of(buyer: Str, asked: Removals?) -> Effect? {
  sale = committed_sale()
  queues = Map.of(asked?.keys() else [red, hijab], it => (it, sale.queues[it]))
  remove(queues, sale.comments, buyer, asked)
}

// Lists each change as "buyer variant before>after", where a holding is "granted+waiting".
fn changes_by(buyer: Str, asked: Removals? = none) -> List<Text>? {
  Difference { before, after } = try void_of(buyer, asked)?.difference
  baskets.changes(before, after)
    .map(it => "{it.buyer} {it.variant} {as_sum(it.before)}>{as_sum(it.after)}")
}

fn as_sum(held: Holding) -> Text { "{held.granted}+{held.waiting}" }

test "a void lists just the holdings that it changes" {
  expect changes_by("sari")
    == ["dewi 0 0+1>1+0", "rina 0 0+2>1+1", "sari 0 2+0>0+0", "sari 3 3+1>0+0"]
  expect changes_by("sari", Map.of_pairs([(hijab, 1)])) == ["sari 3 3+1>3+0"]
  expect changes_by("dewi") == ["dewi 0 0+1>0+0"]
}

test "a void can't remove nothing, or more than the buyer has and waits for" {
  expect changes_by("tuti") is none
  expect changes_by("sari", Map.of_pairs([(red, 1), (hijab, 5)])) is none
  expect changes_by("dewi", Map.of_pairs([(red, 1), (hijab, 1)])) is none
}

test "an undo straight after its void reverses each of its changes" {
  (sale, buyer) = (committed_sale(), each("sari", "dewi", "rina"))
  one_red: Removals = Map.of_pairs([(red, 1)])
  voided = void_of(buyer, each(none, some(one_red))) else panic("each of them claimed a red")
  removed = voided.difference.removed_from(buyer)
  undone = put_back(voided.queues, sale.queues, sale.comments, sale.for_sale, buyer, removed)

  expect undone.queues == Map.of(voided.queues.keys(), it => (it, sale.queues[it]))
  expect undone.difference
    == Difference { before: voided.difference.after, after: voided.difference.before }
}
