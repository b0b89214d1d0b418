// The stored data, and the rules that every change to it has to pass.
import error
import json
import server/private_rows { Private, Reader }
import server/rules
import server/saved_state { Tx }
import server/store
import ./allocation { Share }
import ./catalog { Item, stocks_of }
import ./draft { Setup }
import ./ledger { LedgerEntry }
import ./log { Comment }
import ./orders { Order, Plan, are_within_stock, fits_stock }
import ./resolution { Resolution }
import ./snapshot { Snapshot }
import ./versions { reading_version }
import ./voiding { Queues }

pub type Title = Text where 1 <= it.size <= 200

pub type Role = seller | assistant
pub Role is json.Json

pub const max_assistants = 20

pub data Assistant { id: Text, name: Text }

pub data Sale {
  title: Title,
  seller: Text,
  created_at: Moment,
  assistants: List<Assistant> = [],
  revision: Int = 0,  // It goes up with every change that could alter the draft.
  comment_count: Size = 0,
  text_bytes: Size = 0,
  committed_at: Moment? = none,
  reading_version: Int = 0,  // How comments are read at this revision
}

pub fn Sale.is_committed(self) -> Bool { @committed_at is not none }

pub fn Sale.role_of(self, member: Str) -> Role? {
  // The rules and the routes both call this, so the rules' proofs wouldn't notice a mistake in it.
  claim (result == :seller) == (member == @seller)
  claim (result is none) == (member != @seller and @assistants.all(it => it.id != member))

  if member == @seller { return :seller }
  if @assistants.any(it => it.id == member) { :assistant } else { none }
}

// Returns whether the sale is open, and its revision dates from a release that read it differently.
fn Sale.is_outdated(self) -> Bool {
  not @is_committed() and @reading_version != versions.reading_version
}

fn Sale.renewed(self) -> Sale {
  Sale { ..self, revision: @revision + 1, reading_version: versions.reading_version }
}

pub fn Sale.check_open(self) {
  if @is_committed() {
    fail error.conflict("The sale's orders have been committed.", code: "sale_committed")
  }
}

pub fn Sale.check_committed(self) {
  if not @is_committed() {
    fail error.conflict("The sale's orders haven't been committed.", code: "sale_open")
  }
}

pub fn Sale.check_revision(self, seen: Int) {
  if seen != @revision or @is_outdated() {
    fail error.conflict("The sale has changed. Look again, and retry.", code: "sale_changed")
  }
}

pub data SaleIndexes { seller: store.Index<Text>, people: store.Index<Text> }

pub SaleIndexes is store.Indexes<Text, Private<Sale>> {
  fn add_keys(edit self, _id: Text, stored: Private<Sale>) {
    sale = stored.read_for_index(@people)
    @seller.add(sale.seller)
    @people.add(sale.seller)
    for assistant in sale.assistants { @people.add(assistant.id) }
  }
}

// `undone` finds an undo by its void's id, which no other undo may have.
pub data LedgerIndexes { id: store.Index<(Text, Text)>, undone: store.Index<(Text, Text)> }

pub LedgerIndexes is store.Indexes<(Text, Int), Private<LedgerEntry>> {
  fn add_keys(edit self, key: (Text, Int), stored: Private<LedgerEntry>) {
    entry = stored.read_for_index(@id)
    @id.add_unique((key.0, entry.id))
    if entry.deed is :undo(void) { @undone.add_unique((key.0, void)) }
  }
}

// Every key begins with a sale's id, which is also the owner of the `Private` row.
pub type State {
  pub sales: store.Table<Text, Private<Sale>, store.InMemory, SaleIndexes> = store.Table(),
  pub setups: store.Table<Text, Private<Setup>> = store.Table(),

  // By the id that the platform gave the comment, so that it can't be stored twice.
  pub comments: store.Table<(Text, Text), Private<Comment>> = store.Table(),
  pub resolutions: store.Table<(Text, Text), Private<Resolution>> = store.Table(),

  // By buyer, so that nobody can have two.
  pub orders: store.Table<(Text, Text), Private<Order>> = store.Table(),
  pub snapshots: store.Table<Text, Private<Snapshot>> = store.Table(),

  // By variant. A queue that a void or an undo has changed is shown in place of the snapshot's.
  pub queues: store.Table<(Text, Int), Private<List<Share>>> = store.Table(),

  // By position, from 0.
  pub ledger: store.Table<(Text, Int), Private<LedgerEntry>, store.InMemory, LedgerIndexes> =
    store.Table(),
}

pub State is store.Tables

pub const database = saved_state.Database<State>.new()

// Gives each outdated sale a new revision. This runs at every start, before any request is served,
// so one that's cut short is finished by the next.
pub fn renew_revisions() {
  for ids in database.state().sales.all().keys().chunks(1_000) {
    database.change(rules.no_caller(), (state, tx) => {
      tx.allow_when_full()
      state.renew_outdated(ids)
    })
  }
}

pub fn State.renew_outdated(edit self, ids: [Text]) {
  claim identical(self, State { ..old self, sales: @sales })
  claim every id: Text { is_renewed(old self, self, id, is_listed: ids.has(id)) }

  for done, id in ids {
    invariant every other: Text {
      is_renewed(old self, self, other, is_listed: ids[..done].has(other))
    }

    if @sale(id) is some(sale) and sale.is_outdated() {
      @sales.put(id, Private(id, sale.renewed()))
    }
  }
}

pub fn State.remove_sale(edit self, id: Str) {
  // A new table won't compile until it's listed here.
  State {
    sales: _,
    setups: _,
    comments: _,
    resolutions: _,
    orders: _,
    snapshots: _,
    queues: _,
    ledger: _,
  } = self

  @sales.remove(id)
  @setups.remove(id)
  @snapshots.remove(id)
  _ = @comments.remove_range(:under(id))
  _ = @resolutions.remove_range(:under(id))
  _ = @orders.remove_range(:under(id))
  _ = @queues.remove_range(:under(id))
  _ = @ledger.remove_range(:under(id))
}

pub fn State.close_sale(edit self, id: Str, sale: Sale, plan: Plan, now: Moment) {
  @add_orders(id, plan)
  @snapshots.insert(id, Private(id, plan.shown))
  @sales.put(id, Private(id, Sale { ..sale, committed_at: now }))
}

fn State.add_orders(edit self, id: Str, plan: Plan) {
  claim identical(self, State { ..old self, orders: @orders })
  claim every key: (Text, Text) {
    key.0 == id or identical(@orders.row(key), (old @orders).row(key))
  }

  claim every key: (Text, Text) {
    @orders.row(key) is not none or (old @orders).row(key) is none
  }

  claim if (old self).has_orders(id, Map()) { @has_orders(id, plan.by_buyer) }

  for buyer, order in plan.by_buyer {
    invariant every name: Text {
      if not _rest.has(name) and plan.by_buyer.get(name) is some(placed) {
        @saved_order((id, name)) == placed
      } else {
        identical(@orders.row((id, name)), (old @orders).row((id, name)))
      }
    }

    @orders.insert((id, buyer), Private(id, order))
  }
}

pub fn State.ledger_size(self, id: Str) -> Int { @ledger.count_under(id) }

pub fn State.is_undone(self, id: Str, void: Str) -> Bool {
  @ledger.count_by(it => it.undone, (id, void)) > 0
}

// Adds an entry to the ledger of the reader's sale, and changes its orders to match. A void or an
// undo also has the queues that it changed.
pub fn State.record(edit self, reader: Reader, entry: LedgerEntry, queues: Queues) {
  id = reader.owner
  @replace_queues(id, queues)
  @update_orders(reader, entry)
  @ledger.insert((id, @ledger_size(id)), Private(id, entry))
}

fn State.replace_queues(edit self, id: Str, queues: Queues) {
  claim identical(self, State { ..old self, queues: @queues })
  claim every key: (Text, Int) {
    identical(@queues.row(key), (old @queues).row(key))
      or (key.0 == id and not queues.is_empty() and @queues.row(key) is not none)
  }

  for variant, queue in queues { @queues.put((id, variant), Private(id, queue)) }
}

fn State.update_orders(edit self, reader: Reader, entry: LedgerEntry) {
  claim identical(self, State { ..old self, orders: @orders })
  claim every key: (Text, Text) {
    identical(@orders.row(key), (old @orders).row(key))
      or (key.0 == reader.owner and @orders.row(key) is not none)
  }

  claim every buyer: Text {
    @order_of(reader, buyer) == entry.applied_to(buyer, (old self).order_of(reader, buyer))
  }

  (id, buyers) = (reader.owner, entry.affected())
  for done, buyer in buyers {
    invariant every name: Text {
      if buyers[..done].has(name) {
        @order_of(reader, name) == entry.applied_to(name, (old self).order_of(reader, name))
      } else {
        identical(@orders.row((id, name)), (old @orders).row((id, name)))
      }
    }

    if entry.applied_to(buyer, @order_of(reader, buyer)) is some(order) {
      @orders.put((id, buyer), Private(id, order))
    }
  }
}

fn State.order_of(self, reader: Reader, buyer: Str) -> Order? {
  stored = try @orders.get((reader.owner, buyer))
  stored.read(reader)
}

pub State is saved_state.Stored {
  keeps_members = true

  fn rules(before: State, after: State, edit tx: Tx) {
    // A new table won't compile until it's listed here.
    State {
      sales,
      setups,
      comments,
      resolutions,
      orders: placed,
      snapshots,
      queues,
      ledger: recorded,
    } = after

    by_the_right_people = sales.all_changes(before.sales, (id, old_row, new_row) => {
      reader = private_rows.read_as(id)
      may_change_sale(tx.user_id, old_row?.read(reader), new_row?.read(reader))
    })

    kept_by_the_right_people = tx.keeps_rule("only its seller manages a sale", by_the_right_people)
    proved require kept_by_the_right_people

    setups_in_order = setups.all_changes(before.setups, (id, old_row, new_row) => {
      reader = private_rows.read_as(id)
      setup = new_row?.read(reader) else return not sales.has(id)
      match reviser(before, after, id, tx.user_id) {
        some(:seller) => true
        some(:assistant) => setup.items == (old_row?.read(reader)?.items else [])
        none => false
      }
    })

    kept_setups_in_order = tx.keeps_rule(
      "a setup changes in a new revision, and its items only by the seller",
      setups_in_order,
    )
    proved require kept_setups_in_order

    only_appended = comments.all_changes(before.comments, ((id, _), old_row, new_row) => {
      if new_row is none { return not sales.has(id) }
      old_row is none and reviser(before, after, id, tx.user_id) is not none
    })

    kept_only_appended =
      tx.keeps_rule("a comment is added in a new revision, and never altered", only_appended)
    proved require kept_only_appended

    seller_resolves = resolutions.all_changes(before.resolutions, ((id, _), _, new_row) => {
      if new_row is none { return not sales.has(id) }
      reviser(before, after, id, tx.user_id) == :seller
    })

    kept_seller_resolves =
      tx.keeps_rule("only the seller resolves a comment, in a new revision", seller_resolves)
    proved require kept_seller_resolves

    // With the three rules above and `read_as_seen`, this makes a revision stand for just one
    // draft.
    moves_forward = sales.all_changes(before.sales, (id, _, _) => {
      (earlier, later) = (before.sale(id) else return true, after.sale(id) else return true)
      later.revision == earlier.revision
        or (later.revision > earlier.revision and not later.is_committed())
    })

    kept_moves_forward = tx.keeps_rule(
      "a revision never goes back, and a commit doesn't make a new one",
      moves_forward,
    )
    proved require kept_moves_forward

    is_final = sales.all_changes(before.sales, (id, _, _) => {
      (earlier, later) = (before.sale(id) else return true, after.sale(id) else return true)
      not earlier.is_committed()
        or (later.committed_at == earlier.committed_at and later.revision == earlier.revision)
    })

    kept_is_final = tx.keeps_rule("a committed sale is never reopened or revised", is_final)
    proved require kept_is_final

    read_as_seen = sales.all_changes(before.sales, (id, _, _) => {
      (earlier, later) = (before.sale(id) else return true, after.sale(id) else return true)
      (later.reading_version == earlier.reading_version or later.revision > earlier.revision)
        and (later.reading_version == reading_version or not commits(before, after, id))
    })

    kept_read_as_seen = tx.keeps_rule(
      "a revision is read in one way, and is only committed by a release that reads it so",
      read_as_seen,
    )
    proved require kept_read_as_seen

    accounted_for = placed.all_changes(before.orders, ((id, _), _, new_row) => {
      if new_row is none { return not sales.has(id) }
      commits(before, after, id) or records(before, after, id)
    })

    kept_accounted_for =
      tx.keeps_rule("orders are only written by a commit, or with a ledger entry", accounted_for)
    proved require kept_accounted_for

    only_grows = recorded.all_changes(before.ledger, ((id, position), old_row, new_row) => {
      entry = new_row?.read(private_rows.read_as(id)) else return not sales.has(id)
      sale = before.sale(id) else return false
      old_row is none and position == before.ledger_size(id) and may_record(tx.user_id, sale, entry)
    })

    kept_only_grows = tx.keeps_rule(
      "a ledger only grows, after the commit, and an assistant only adds payments",
      only_grows,
    )
    proved require kept_only_grows

    as_recorded = recorded.all_changes(before.ledger, ((id, _), _, new_row) => {
      entry = new_row?.read(private_rows.read_as(id)) else return true
      entry.affected().all(buyer => follows_entry(before, after, id, buyer, entry))
        and placed.all_changes(before.orders, ((other, buyer), _, _) => {
          other != id or follows_entry(before, after, id, buyer, entry)
        })
    })

    kept_as_recorded = tx.keeps_rule("an entry changes orders just as it says", as_recorded)
    proved require kept_as_recorded

    only_voids_move = queues.all_changes(before.queues, ((id, _), _, new_row) => {
      if new_row is none { not sales.has(id) } else { records(before, after, id) }
    })
      and recorded.all_changes(before.ledger, ((id, _), _, new_row) => {
        new_row?.read(private_rows.read_as(id))?.deed is not some(:payment(_))
          or queues.all_changes(before.queues, ((other, _), _, _) => other != id)
      })

    kept_only_voids_move =
      tx.keeps_rule("only a void or an undo changes a saved queue", only_voids_move)
    proved require kept_only_voids_move

    undone_once = recorded.all_changes(before.ledger, ((id, _), _, new_row) => {
      some(:undo(void)) = new_row?.read(private_rows.read_as(id))?.deed else return true
      not before.is_undone(id, void)
    })

    kept_undone_once = tx.keeps_rule("a void is undone at most once", undone_once)
    proved require kept_undone_once

    undoes_a_void = recorded.all_changes(before.ledger, ((id, _), _, new_row) => {
      entry = new_row?.read(private_rows.read_as(id)) else return true
      :undo(void) = entry.deed else return true
      before.has_void(id, void, entry.buyer)
    })

    tx.guard_rule("an undo is of one of its buyer's voids", undoes_a_void)

    frozen = sales.all_changes(before.sales, (id, _, _) => {
      not commits(before, after, id) or snapshots.has(id)
    })
      and snapshots.all_changes(before.snapshots, (id, _, new_row) => {
        if new_row is none { not sales.has(id) } else { commits(before, after, id) }
      })

    kept_frozen = tx.keeps_rule("a commit saves a snapshot, which never changes", frozen)
    proved require kept_frozen

    within_stock = sales.all_changes(before.sales, (id, _, _) => {
      not commits(before, after, id) or after.has_stock_for_orders(id)
    })

    // A commit is proved to keep this rule, since an open sale has no orders yet.
    tx.guard_rule("orders never exceed stock", within_stock)
    if not tx.skips_proof {
      proved require if before.is_valid() { after.is_valid() }
      proved require if before.is_valid() { within_stock }
    }

    still_within_stock = recorded.all_changes(before.ledger, ((id, _), _, new_row) => {
      new_row?.read(private_rows.read_as(id))?.deed is not some(:void(_) | :undo(_))
        or after.has_stock_for_orders(id)
    })

    tx.guard_rule("orders still fit the stock after a void or an undo", still_within_stock)

    tx.guard_rule(
      "a seller has at most 1,000 sales",
      sales.count_by(it => it.seller, tx.user_id) <= 1_000,
      message: "You have too many sales. Delete an old one.",
    )
  }
}

fn may_change_sale(member: Str, before: Sale?, after: Sale?) -> Bool {
  earlier = before else return after?.seller == member
  if earlier.is_outdated() and after == earlier.renewed() { return true }

  match earlier.role_of(member) {
    some(:seller) => after is none or after?.seller == member
    some(:assistant) => after is some(later)
      and later == Sale {
        ..earlier,
        revision: later.revision,
        comment_count: later.comment_count,
        text_bytes: later.text_bytes,
      }
    none => false
  }
}

// Returns the member's role in the sale, if this change gives that sale a new revision.
fn reviser(before: State, after: State, id: Str, member: Str) -> Role? {
  (earlier, later) = (try before.sale(id), try after.sale(id))
  if later.revision > earlier.revision { earlier.role_of(member) } else { none }
}

fn commits(before: State, after: State, id: Str) -> Bool {
  before.sale(id)?.is_committed() == false and after.sale(id)?.is_committed() == true
}

fn records(before: State, after: State, id: Str) -> Bool {
  after.ledger_size(id) > before.ledger_size(id)
}

fn may_record(member: Str, sale: Sale, entry: LedgerEntry) -> Bool {
  sale.is_committed() and match sale.role_of(member) {
    some(:seller) => true
    some(:assistant) => entry.deed is :payment(amount) and amount > 0
    none => false
  }
}

fn follows_entry(before: State, after: State, id: Str, buyer: Str, entry: LedgerEntry) -> Bool {
  reader = private_rows.read_as(id)
  after.order_of(reader, buyer) == entry.applied_to(buyer, before.order_of(reader, buyer))
}

fn State.has_void(self, id: Str, void: Str, buyer: Str) -> Bool {
  (_, stored) = @ledger.find(it => it.id, (id, void)) else return false
  entry = stored.read(private_rows.read_as(id)) else return false
  entry.deed is :void(_) and entry.buyer == buyer
}

fn State.has_stock_for_orders(self, id: Str) -> Bool {
  claim every by_buyer: Map<Text, Order> {
    if @has_orders(id, by_buyer) {
      result == fits_stock(by_buyer.values(), stocks_of(@items(id)))
    }
  }

  keys = @orders.keys_in(:under(id))
  placed = keys.map(key => @order(key))

  prove every key in keys { key.0 == id }
  prove every by_buyer: Map<Text, Order> {
    if @has_orders(id, by_buyer) {
      fits_stock(placed, stocks_of(@items(id)))
        == fits_stock(by_buyer.values(), stocks_of(@items(id)))
    }
  } by {
    prove every buyer, _ in by_buyer { keys.has((id, buyer)) }
    orders.order_of_buyers_is_ignored(
      keys.map(key => key.1),
      placed,
      by_buyer,
      stocks_of(@items(id)),
    )
  }

  are_within_stock(placed, @items(id))
}

// These three are only for this module. Handlers go through access.stet.
fn State.order(self, key: (Text, Text)) -> Order {
  claim @saved_order(key) == result

  stored = @orders.get(key) else panic("it's one of the keys")
  stored.read(private_rows.read_as(key.0)) else panic("an order is owned by its sale")
}

fn State.items(self, id: Str) -> List<Item> {
  stored = @setups.get(id) else return []
  stored.read(private_rows.read_as(id))?.items else []
}

fn State.sale(self, id: Str) -> Sale? {
  stored = try @sales.get(id)
  stored.read(private_rows.read_as(id))
}

// ## The terms of the claims

// A listed sale that was outdated has the next revision, and any other is as it was.
spec fn is_renewed(before: State, after: State, id: Text, is_listed: Bool) -> Bool {
  earlier = before.sales.row(id)?.read(private_rows.read_as(id))
  if is_listed
      and earlier is some(sale)
      and sale.committed_at is none
      and sale.reading_version != reading_version {
    after.sales.row(id)?.read(private_rows.read_as(id)) is some(later)
      and later.revision == sale.revision + 1
      and later == Sale { ..sale, revision: later.revision, reading_version }
  } else {
    identical(after.sales.row(id), before.sales.row(id))
  }
}

// The sale's stored orders are just these.
spec fn State.has_orders(self, id: Str, by_buyer: Map<Text, Order>) -> Bool {
  every buyer: Text {
    (@orders.row((id, buyer)) is not none) == by_buyer.has(buyer)
      and @saved_order((id, buyer)) == by_buyer.get(buyer)
  }
}

spec fn State.saved_order(self, key: (Text, Text)) -> Order? {
  stored = try @orders.row(key)
  stored.read(private_rows.read_as(key.0))
}

// Only a committed sale has orders.
spec fn State.is_valid(self) -> Bool {
  every key: (Text, Text) {
    @orders.row(key) is none or @sale(key.0)?.is_committed() == true
  }
}

pub proof fn new_state_is_valid() { claim State {}.is_valid() }
