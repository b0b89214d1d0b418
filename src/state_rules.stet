// The rules that every change to the stored data has to pass, by the table that they guard.
// state.tests breaks each one on purpose.
part of state

pub State is saved_state.Stored {
  keeps_members = true

  fn rules(before: State, after: State, edit tx: Tx) {
    // A new table won't compile until it's listed here.
    State {
      sales: _,
      setups: _,
      comments: _,
      resolutions: _,
      orders: _,
      snapshots: _,
      queues: _,
      ledger: _,
    } = after

    guard_sales(before, after, edit tx)
    guard_setups(before, after, edit tx)
    guard_comments(before, after, edit tx)
    guard_resolutions(before, after, edit tx)
    guard_orders(before, after, edit tx)
    guard_snapshots(before, after, edit tx)
    guard_queues(before, after, edit tx)
    guard_ledger(before, after, edit tx)

    // This has to stay here. A function passes its callees' `proved require`s on to the routes only
    // if it has one of its own.
    if not tx.skips_proof {
      proved require if before.is_valid() { after.is_valid() }
    }
  }
}

fn guard_sales(before: State, after: State, edit tx: Tx) {
  by_the_right_people = after.sales.all_changes(before.sales, (id, old_row, new_row) => {
    reader = private_rows.read_as(id)
    may_change_sale(tx.user_id, old_row?.read(reader), new_row?.read(reader))
  })

  kept_by_the_right_people = tx.keeps_rule("only its seller manages a sale", by_the_right_people)
  proved require kept_by_the_right_people

  // With `read_as_seen` and the rules for setups, comments and resolutions, this makes a revision
  // stand for just one draft.
  moves_forward = after.sales.all_changes(before.sales, (id, _, _) => {
    (earlier, later) = (before.sale(id) else return true, after.sale(id) else return true)
    later.revision == earlier.revision
      or (later.revision > earlier.revision and not later.is_committed())
  })

  kept_moves_forward =
    tx.keeps_rule("a revision never goes back, and a commit doesn't make a new one", moves_forward)
  proved require kept_moves_forward

  is_final = after.sales.all_changes(before.sales, (id, _, _) => {
    (earlier, later) = (before.sale(id) else return true, after.sale(id) else return true)
    not earlier.is_committed()
      or (later.committed_at == earlier.committed_at and later.revision == earlier.revision)
  })

  kept_is_final = tx.keeps_rule("a committed sale is never reopened or revised", is_final)
  proved require kept_is_final

  read_as_seen = after.sales.all_changes(before.sales, (id, _, _) => {
    (earlier, later) = (before.sale(id) else return true, after.sale(id) else return true)
    (later.reading_version == earlier.reading_version or later.revision > earlier.revision)
      and (later.reading_version == reading_version or not commits(before, after, id))
  })

  kept_read_as_seen = tx.keeps_rule(
    "a revision is read in one way, and is only committed by a release that reads it so",
    read_as_seen,
  )
  proved require kept_read_as_seen

  tx.guard_rule(
    "a seller has at most 1,000 sales",
    after.sales.count_by(it => it.seller, tx.user_id) <= 1_000,
    message: "You have too many sales. Delete an old one.",
  )
}

fn guard_setups(before: State, after: State, edit tx: Tx) {
  setups_in_order = after.setups.all_changes(before.setups, (id, old_row, new_row) => {
    reader = private_rows.read_as(id)
    setup = new_row?.read(reader) else return not after.sales.has(id)
    match reviser(before, after, id, tx.user_id) {
      some(:seller) => true
      some(:assistant) => setup.items == (old_row?.read(reader)?.items else [])
      none => false
    }
  })

  kept_setups_in_order = tx.keeps_rule(
    "a setup changes in a new revision, and its items only by the seller",
    setups_in_order,
  )
  proved require kept_setups_in_order
}

fn guard_comments(before: State, after: State, edit tx: Tx) {
  only_appended = after.comments.all_changes(before.comments, ((id, _), old_row, new_row) => {
    if new_row is none { return not after.sales.has(id) }
    old_row is none and reviser(before, after, id, tx.user_id) is not none
  })

  kept_only_appended =
    tx.keeps_rule("a comment is added in a new revision, and never altered", only_appended)
  proved require kept_only_appended
}

fn guard_resolutions(before: State, after: State, edit tx: Tx) {
  seller_resolves = after.resolutions.all_changes(before.resolutions, ((id, _), _, new_row) => {
    if new_row is none { return not after.sales.has(id) }
    reviser(before, after, id, tx.user_id) == :seller
  })

  kept_seller_resolves =
    tx.keeps_rule("only the seller resolves a comment, in a new revision", seller_resolves)
  proved require kept_seller_resolves
}

fn guard_orders(before: State, after: State, edit tx: Tx) {
  accounted_for = after.orders.all_changes(before.orders, ((id, _), _, new_row) => {
    if new_row is none { return not after.sales.has(id) }
    commits(before, after, id) or records(before, after, id)
  })

  kept_accounted_for =
    tx.keeps_rule("orders are only written by a commit, or with a ledger entry", accounted_for)
  proved require kept_accounted_for

  as_recorded = after.ledger.all_changes(before.ledger, ((id, _), _, new_row) => {
    entry = new_row?.read(private_rows.read_as(id)) else return true
    entry.affected().all(buyer => follows_entry(before, after, id, buyer, entry))
      and after.orders.all_changes(before.orders, ((other, buyer), _, _) => {
        other != id or follows_entry(before, after, id, buyer, entry)
      })
  })

  kept_as_recorded = tx.keeps_rule("an entry changes orders just as it says", as_recorded)
  proved require kept_as_recorded

  within_stock = after.sales.all_changes(before.sales, (id, _, _) => {
    not commits(before, after, id) or after.has_stock_for_orders(id)
  })

  // A commit is proved to keep this rule, since an open sale has no orders yet.
  tx.guard_rule("orders never exceed stock", within_stock)
  if not tx.skips_proof {
    proved require if before.is_valid() { within_stock }
  }

  still_within_stock = after.ledger.all_changes(before.ledger, ((id, _), _, new_row) => {
    new_row?.read(private_rows.read_as(id))?.deed is not some(:void(_) | :undo(_))
      or after.has_stock_for_orders(id)
  })

  tx.guard_rule("orders still fit the stock after a void or an undo", still_within_stock)
}

fn guard_snapshots(before: State, after: State, edit tx: Tx) {
  frozen = after.sales.all_changes(before.sales, (id, _, _) => {
    not commits(before, after, id) or after.snapshots.has(id)
  })
    and after.snapshots.all_changes(before.snapshots, (id, _, new_row) => {
      if new_row is none { not after.sales.has(id) } else { commits(before, after, id) }
    })

  kept_frozen = tx.keeps_rule("a commit saves a snapshot, which never changes", frozen)
  proved require kept_frozen
}

fn guard_queues(before: State, after: State, edit tx: Tx) {
  follows_ledger = after.queues.all_changes(before.queues, ((id, _), _, new_row) => {
    if new_row is none { not after.sales.has(id) } else { records(before, after, id) }
  })
    and after.ledger.all_changes(before.ledger, ((id, _), _, new_row) => {
      new_row?.read(private_rows.read_as(id))?.deed is not some(:payment(_))
        or after.queues.all_changes(before.queues, ((other, _), _, _) => other != id)
    })

  kept_follows_ledger =
    tx.keeps_rule("only a void or an undo changes a saved queue", follows_ledger)
  proved require kept_follows_ledger
}

fn guard_ledger(before: State, after: State, edit tx: Tx) {
  only_grows = after.ledger.all_changes(before.ledger, ((id, position), old_row, new_row) => {
    entry = new_row?.read(private_rows.read_as(id)) else return not after.sales.has(id)
    sale = before.sale(id) else return false
    old_row is none and position == before.ledger_size(id) and may_record(tx.user_id, sale, entry)
  })

  kept_only_grows = tx.keeps_rule(
    "a ledger only grows, after the commit, and an assistant only adds payments",
    only_grows,
  )
  proved require kept_only_grows

  undone_once = after.ledger.all_changes(before.ledger, ((id, _), _, new_row) => {
    some(:undo(void)) = new_row?.read(private_rows.read_as(id))?.deed else return true
    not before.is_undone(id, void)
  })

  kept_undone_once = tx.keeps_rule("a void is undone at most once", undone_once)
  proved require kept_undone_once

  undoes_a_void = after.ledger.all_changes(before.ledger, ((id, _), _, new_row) => {
    entry = new_row?.read(private_rows.read_as(id)) else return true
    :undo(void) = entry.deed else return true
    before.has_void(id, void, entry.buyer)
  })

  tx.guard_rule("an undo is of one of its buyer's voids", undoes_a_void)
}

// ## The terms of the rules

fn may_change_sale(member: Str, before: Sale?, after: Sale?) -> Bool {
  earlier = before else return after?.seller == member
  if earlier.is_outdated() and after == earlier.renewed() { return true }

  match earlier.role_of(member) {
    some(:seller) => after is none or after?.seller == member
    some(:assistant) => after is some(later)
      and later == Sale {
        ..earlier,
        revision: later.revision,
        comment_count: later.comment_count,
        text_bytes: later.text_bytes,
      }
    none => false
  }
}

// Returns the member's role in the sale, if this change gives that sale a new revision.
fn reviser(before: State, after: State, id: Str, member: Str) -> Role? {
  (earlier, later) = (try before.sale(id), try after.sale(id))
  if later.revision > earlier.revision { earlier.role_of(member) } else { none }
}

fn commits(before: State, after: State, id: Str) -> Bool {
  before.sale(id)?.is_committed() == false and after.sale(id)?.is_committed() == true
}

fn records(before: State, after: State, id: Str) -> Bool {
  after.ledger_size(id) > before.ledger_size(id)
}

fn may_record(member: Str, sale: Sale, entry: LedgerEntry) -> Bool {
  sale.is_committed() and match sale.role_of(member) {
    some(:seller) => true
    some(:assistant) => entry.deed is :payment(amount) and amount > 0
    none => false
  }
}

fn follows_entry(before: State, after: State, id: Str, buyer: Str, entry: LedgerEntry) -> Bool {
  reader = private_rows.read_as(id)
  after.order_of(reader, buyer) == entry.applied_to(buyer, before.order_of(reader, buyer))
}

fn State.has_void(self, id: Str, void: Str, buyer: Str) -> Bool {
  (_, stored) = @ledger.find(it => it.id, (id, void)) else return false
  entry = stored.read(private_rows.read_as(id)) else return false
  entry.deed is :void(_) and entry.buyer == buyer
}

fn State.has_stock_for_orders(self, id: Str) -> Bool {
  claim every by_buyer: Map<Text, Order> {
    if @has_orders(id, by_buyer) {
      result == fits_stock(by_buyer.values(), stocks_of(@items(id)))
    }
  }

  keys = @orders.keys_in(:under(id))
  placed = keys.map(key => @order(key))

  prove every key in keys { key.0 == id }
  prove every by_buyer: Map<Text, Order> {
    if @has_orders(id, by_buyer) {
      fits_stock(placed, stocks_of(@items(id)))
        == fits_stock(by_buyer.values(), stocks_of(@items(id)))
    }
  } by {
    prove every buyer, _ in by_buyer { keys.has((id, buyer)) }
    orders.order_of_buyers_is_ignored(
      keys.map(key => key.1),
      placed,
      by_buyer,
      stocks_of(@items(id)),
    )
  }

  are_within_stock(placed, @items(id))
}

// Only a committed sale has orders.
spec fn State.is_valid(self) -> Bool {
  every key: (Text, Text) {
    @orders.row(key) is none or @sale(key.0)?.is_committed() == true
  }
}

pub proof fn new_state_is_valid() { claim State {}.is_valid() }
