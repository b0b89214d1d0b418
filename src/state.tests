// These tests break each rule in `State.rules` on purpose. The routes never do, so nothing else
// would notice if a rule were weakened or removed.
import ./allocation
import ./baskets
import ./samples

fn is_allowed(before: State, user_id: Str, make_edit: fn(edit State)) -> Bool {
  var after = copy before, tx = saved_state.fake_tx(user_id, Moment.epoch())
  make_edit(edit after)
  saved_state.run_rules(before, after, edit tx)
  tx.broken_rule is none
}

fn anns_sale() -> Sale {
  Sale { title: "Live", seller: "ann", created_at: Moment.epoch(), reading_version }
}

fn State.add_sales(edit self, count: Int) {
  for i in 0..count { @sales.put("{i}", Private("{i}", anns_sale())) }
}

test "a seller has at most 1,000 sales" {
  expect is_allowed(State {}, "ann", state => state.add_sales(1_000))
  expect not is_allowed(State {}, "ann", state => state.add_sales(1_001))
}

// Ann's sale "s", at which Bo assists.
fn open_sale() -> State {
  var state = State {}
  state.save_sale(assisted_sale())
  state
}

fn assisted_sale() -> Sale {
  Sale { ..anns_sale(), assistants: [Assistant { id: "bo", name: "bo" }] }
}

fn State.save_sale(edit self, sale: Sale) { @sales.put("s", Private("s", sale)) }

test "only its seller manages a sale" {
  user = each("ann", "bo", "cy")
  expect is_allowed(open_sale(), user, state => state.sales.remove("s")) == (user == "ann")
  expect is_allowed(open_sale(), user, state => state.save_sale(anns_sale())) == (user == "ann")
  expect not is_allowed(open_sale(), user, state => state.save_sale(Sale {
    ..anns_sale(),
    seller: "bo",
  }))
}

// Like `is_allowed`, but the change also gives the sale a new revision.
fn may_revise(before: State, user_id: Str, make_edit: fn(edit State)) -> Bool {
  is_allowed(before, user_id, state => {
    sale = state.sale("s") else panic("the sale exists")
    state.save_sale(Sale { ..sale, revision: sale.revision + 1 })
    make_edit(edit state)
  })
}

test "a setup changes in a new revision, and its items only by the seller" {
  user = each("ann", "bo", "cy")
  (empty, stocked) = (Private("s", Setup {}), Private("s", samples.boutique()))
  expect may_revise(open_sale(), user, state => state.setups.put("s", empty)) == (user != "cy")
  expect may_revise(open_sale(), user, state => state.setups.put("s", stocked)) == (user == "ann")
  expect not is_allowed(open_sale(), user, state => state.setups.put("s", empty))
}

fn State.save_comment(edit self, text: Str) {
  comment = Comment { buyer: "sari", at: Moment.epoch(), text, arrival: 0 }
  @comments.put(("s", "c"), Private("s", comment))
}

test "a comment is added in a new revision, and never altered" {
  user = each("ann", "bo", "cy")
  var before = open_sale()
  expect may_revise(before, user, state => state.save_comment("B1")) == (user != "cy")
  expect not is_allowed(before, user, state => state.save_comment("B1"))

  before.save_comment("B1")
  expect not may_revise(before, user, state => state.save_comment("B1 2"))
  expect not may_revise(before, user, state => state.comments.remove(("s", "c")))
  expect is_allowed(before, user, state => state.remove_sale("s")) == (user == "ann")
}

test "only the seller resolves a comment, in a new revision" {
  user = each("ann", "bo", "cy")
  nothing: Resolution = []
  row = Private<Resolution>.new("s", nothing)
  expect may_revise(open_sale(), user, state => state.resolutions.put(("s", "c"), row))
    == (user == "ann")
  expect not is_allowed(open_sale(), user, state => state.resolutions.put(("s", "c"), row))
}

// There are two of variant 0 in stock.
fn stocked_sale() -> State {
  var state = open_sale()
  state.setups.put("s", Private("s", samples.boutique()))
  state
}

fn State.save_order(edit self, buyer: Str, quantity: Size, variant: Size = 0) {
  @orders.put(("s", buyer), Private("s", Order { lines: [orders.Line { variant, quantity }] }))
}

fn State.save_snapshot(edit self, queues: [List<allocation.Share>]) {
  @snapshots.put("s", Private("s", Snapshot { readings: [], queues }))
}

fn State.commit(edit self, quantities: [Size], variant: Size = 0) {
  for buyer, quantity in quantities { @save_order("{buyer}", quantity, variant) }
  @save_snapshot([])
  @save_sale(Sale { ..assisted_sale(), committed_at: Moment.epoch() })
}

test "orders never exceed stock, and only the seller commits them" {
  expect is_allowed(stocked_sale(), "ann", state => state.commit([1, 1]))
  expect not is_allowed(stocked_sale(), "ann", state => state.commit([1, 2]))
  expect not is_allowed(stocked_sale(), "ann", state => state.commit([1], variant: 99))
  expect not is_allowed(stocked_sale(), "bo", state => state.commit([1]))
}

test "a revision never goes back, and a commit doesn't make a new one" {
  user = each("ann", "bo")
  var revised = stocked_sale()
  revised.save_sale(Sale { ..assisted_sale(), revision: 1 })
  expect not is_allowed(revised, user, state => state.save_sale(assisted_sale()))
  expect not is_allowed(stocked_sale(), "ann", state => {
    state.save_comment("batal semua")
    state.save_snapshot([])
    state.save_sale(Sale { ..assisted_sale(), revision: 1, committed_at: Moment.epoch() })
  })
}

test "a revision is read in one way, and is only committed by a release that reads it so" {
  outdated = Sale { ..assisted_sale(), reading_version: reading_version + each(-1, 1) }
  var before = stocked_sale()
  before.save_sale(outdated)
  expect not is_allowed(before, "ann", state => state.save_sale(assisted_sale()))
  expect not is_allowed(before, "ann", state => state.commit([1]))
  expect not is_allowed(before, "ann", state => {
    state.commit([1])
    state.save_sale(Sale { ..outdated, committed_at: Moment.epoch() })
  })
}

test "an upgrade gives an open sale one new revision, and leaves any other sale alone" {
  (version, is_committed) = (reading_version + each(-1, 0, 1), each(false, true))
  var sale = Sale { ..assisted_sale(), revision: 7, reading_version: version }
  if is_committed { sale.committed_at = Moment.epoch() }

  var state = State {}
  state.save_sale(sale)
  expect is_allowed(state, "", after => after.renew_outdated(["s"]))

  is_renewed = version != reading_version and not is_committed
  expected = if is_renewed { Sale { ..sale, revision: 8, reading_version } } else { sale }
  for _ in 0..2 {
    state.renew_outdated(["s"])
    expect state.sale("s") == expected
  }
}

test "a change that's made for nobody can do no more than renew an outdated revision" {
  var outdated = State {}
  outdated.save_sale(Sale { ..assisted_sale(), reading_version: 0 })
  expect may_revise(open_sale(), "ann", _ => {}) and not may_revise(open_sale(), "", _ => {})
  expect not is_allowed(outdated, "", state => state.save_sale(Sale { ..anns_sale(), revision: 1 }))
  expect not is_allowed(outdated, "", state => {
    state.renew_outdated(["s"])
    state.save_comment("B1")
  })
}

test "a commit saves a snapshot, which never changes" {
  expect not is_allowed(stocked_sale(), "ann", state => state.save_snapshot([]))
  expect not is_allowed(stocked_sale(), "ann", state => {
    state.commit([1])
    state.snapshots.remove("s")
  })

  var done = stocked_sale()
  done.commit([1])
  expect not is_allowed(done, "ann", state => state.save_snapshot([[]]))
  expect not is_allowed(done, "ann", state => state.snapshots.remove("s"))
  done.remove_sale("s")
  expect done.snapshots.size() == 0
}

test "a committed sale can only be deleted as a whole" {
  var done = stocked_sale()
  done.commit([1])
  expect not is_allowed(done, "ann", state => state.save_order("0", 2))
  expect not is_allowed(done, "ann", state => state.save_order("late", 1))
  expect not is_allowed(done, "ann", state => state.orders.remove(("s", "0")))
  expect not is_allowed(done, "ann", state => state.save_sale(assisted_sale()))
  expect not may_revise(done, "ann", state => state.setups.put("s", Private("s", Setup {})))
  expect is_allowed(done, "ann", state => state.remove_sale("s"))
}

// The buyer "0" has an order for one of variant 0.
fn committed_sale() -> State {
  var state = stocked_sale()
  state.commit([1])
  state
}

fn payment_of(amount: ledger.Amount) -> LedgerEntry {
  LedgerEntry { id: "p{amount}", buyer: "0", deed: :payment(amount), at: Moment.epoch(), by: "" }
}

fn State.pay(edit self, amount: ledger.Amount) {
  @record(private_rows.read_as("s"), payment_of(amount), Map())
}

test "a ledger only grows, after the commit, and an assistant only adds payments" {
  user = each("ann", "bo", "cy")
  var paid = committed_sale()
  paid.pay(5)
  expect is_allowed(paid, user, state => state.pay(1)) == (user != "cy")
  expect is_allowed(paid, user, state => state.pay(-1)) == (user == "ann")
  expect not is_allowed(stocked_sale(), user, state => state.pay(1))
  expect not is_allowed(paid, user, state => state.ledger.remove(("s", 0)))

  idle = Private("s", LedgerEntry { ..payment_of(1), buyer: "nobody" })
  position = each(0, 1, 2)
  expect is_allowed(paid, "ann", state => state.ledger.put(("s", position), idle))
    == (position == 1)

  paid.remove_sale("s")
  expect paid.ledger.size() == 0
}

test "an entry changes orders just as it says" {
  done = committed_sale()
  expect not is_allowed(
    done,
    "ann",
    state => state.ledger.put(("s", 0), Private("s", payment_of(1))),
  )
  buyer = each("0", "late")
  expect not is_allowed(done, "ann", state => {
    state.pay(1)
    state.save_order(buyer, 1)
  })
}

// Voids the unit that "0" has, and gives "1" this many.
fn State.void(edit self, gained: Size) {
  var entry = LedgerEntry { ..payment_of(1), id: "v1", deed: :void(none) }
  entry.difference.after["0"] = Map.of_pairs([(0, baskets.Holding {})])
  entry.difference.after["1"] = Map.of_pairs([(0, baskets.Holding { granted: gained })])
  @record(private_rows.read_as("s"), entry, Map.of_pairs([(0, List<Share>())]))
}

test "only the seller voids, and orders still fit the stock afterward" {
  user = each("ann", "bo", "cy")
  expect is_allowed(committed_sale(), user, state => state.void(2)) == (user == "ann")
  expect not is_allowed(committed_sale(), user, state => state.void(3))
}

// Gives "0" a unit again, and leaves "1" with what she has.
fn State.undo(edit self, id: Str, void: Str, buyer: Str = "0") {
  var entry = LedgerEntry { id, buyer, deed: :undo(void), at: Moment.epoch(), by: "" }
  entry.difference.after["0"] = Map.of_pairs([(0, baskets.Holding { granted: 1 })])
  @record(private_rows.read_as("s"), entry, Map.of_pairs([(0, List<Share>())]))
}

test "only the seller undoes a void, and orders still fit the stock afterward" {
  (user, gained) = (each("ann", "bo", "cy"), each(1, 2))
  var voided = committed_sale()
  voided.void(gained)
  expect is_allowed(voided, user, state => state.undo("u1", "v1"))
    == (user == "ann" and gained == 1)
}

test "an undo is of one of its buyer's voids, and a void is undone at most once" {
  var voided = committed_sale()
  voided.void(1)
  voided.pay(2)
  expect not is_allowed(voided, "ann", state => state.undo("u1", "v1", buyer: "1"))

  voided.undo("u1", "v1")
  void = each("v1", "p2", "u1", "nope")
  expect not is_allowed(voided, "ann", state => state.undo("u2", void))
}

test "only a void or an undo changes a saved queue" {
  var voided = committed_sale()
  voided.void(1)
  emptied = Private("s", List<Share>())
  expect not is_allowed(voided, "ann", state => state.queues.put(("s", 1), emptied))
  expect not is_allowed(voided, "ann", state => state.queues.remove(("s", 0)))
  expect not is_allowed(voided, "ann", state => {
    state.pay(2)
    state.queues.put(("s", 1), emptied)
  })

  voided.remove_sale("s")
  expect voided.queues.size() == 0
}
