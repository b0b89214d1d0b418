// The stored data. state_rules.stet has the rules that every change to it has to pass.
part state_rules

import error
import json
import server/private_rows { Private, Reader }
import server/rules
import server/saved_state { Tx }
import server/store
import ./allocation { Share }
import ./catalog { Item, stocks_of }
import ./draft { Setup }
import ./ledger { LedgerEntry }
import ./log { Comment }
import ./orders { Order, Plan, are_within_stock, fits_stock }
import ./resolution { Resolution }
import ./snapshot { Snapshot }
import ./versions { reading_version }
import ./voiding { Queues }

pub type Title = Text where 1 <= it.size <= 200

pub type Role = seller | assistant
pub Role is json.Json

pub const max_assistants = 20

pub data Assistant { id: Text, name: Text }

pub data Sale {
  title: Title,
  seller: Text,
  created_at: Moment,
  assistants: List<Assistant> = [],
  revision: Int = 0,  // It goes up with every change that could alter the draft.
  comment_count: Size = 0,
  text_bytes: Size = 0,
  committed_at: Moment? = none,
  reading_version: Int = 0,  // How comments are read at this revision
}

pub fn Sale.is_committed(self) -> Bool { @committed_at is not none }

pub fn Sale.role_of(self, member: Str) -> Role? {
  // The rules and the routes both call this, so the rules' proofs wouldn't notice a mistake in it.
  claim (result == :seller) == (member == @seller)
  claim (result is none) == (member != @seller and @assistants.all(it => it.id != member))

  if member == @seller { return :seller }
  if @assistants.any(it => it.id == member) { :assistant } else { none }
}

// Returns whether the sale is open, and its revision dates from a release that read it differently.
fn Sale.is_outdated(self) -> Bool {
  not @is_committed() and @reading_version != versions.reading_version
}

fn Sale.renewed(self) -> Sale {
  Sale { ..self, revision: @revision + 1, reading_version: versions.reading_version }
}

pub fn Sale.check_open(self) {
  if @is_committed() {
    fail error.conflict("The sale's orders have been committed.", code: "sale_committed")
  }
}

pub fn Sale.check_committed(self) {
  if not @is_committed() {
    fail error.conflict("The sale's orders haven't been committed.", code: "sale_open")
  }
}

pub fn Sale.check_revision(self, seen: Int) {
  if seen != @revision or @is_outdated() {
    fail error.conflict("The sale has changed. Look again, and retry.", code: "sale_changed")
  }
}

pub data SaleIndexes { seller: store.Index<Text>, people: store.Index<Text> }

pub SaleIndexes is store.Indexes<Text, Private<Sale>> {
  fn add_keys(edit self, _id: Text, stored: Private<Sale>) {
    sale = stored.read_for_index(@people)
    @seller.add(sale.seller)
    @people.add(sale.seller)
    for assistant in sale.assistants { @people.add(assistant.id) }
  }
}

// `undone` finds an undo by its void's id, which no other undo may have.
pub data LedgerIndexes { id: store.Index<(Text, Text)>, undone: store.Index<(Text, Text)> }

pub LedgerIndexes is store.Indexes<(Text, Int), Private<LedgerEntry>> {
  fn add_keys(edit self, key: (Text, Int), stored: Private<LedgerEntry>) {
    entry = stored.read_for_index(@id)
    @id.add_unique((key.0, entry.id))
    if entry.deed is :undo(void) { @undone.add_unique((key.0, void)) }
  }
}

// Every key begins with a sale's id, which is also the owner of the `Private` row.
pub type State {
  pub sales: store.Table<Text, Private<Sale>, store.InMemory, SaleIndexes> = store.Table(),
  pub setups: store.Table<Text, Private<Setup>> = store.Table(),

  // By the id that the platform gave the comment, so that it can't be stored twice.
  pub comments: store.Table<(Text, Text), Private<Comment>> = store.Table(),
  pub resolutions: store.Table<(Text, Text), Private<Resolution>> = store.Table(),

  // By buyer, so that nobody can have two.
  pub orders: store.Table<(Text, Text), Private<Order>> = store.Table(),
  pub snapshots: store.Table<Text, Private<Snapshot>> = store.Table(),

  // By variant. A queue that a void or an undo has changed is shown in place of the snapshot's.
  pub queues: store.Table<(Text, Int), Private<List<Share>>> = store.Table(),

  // By position, from 0.
  pub ledger: store.Table<(Text, Int), Private<LedgerEntry>, store.InMemory, LedgerIndexes> =
    store.Table(),
}

pub State is store.Tables

pub const database = saved_state.Database<State>.new()

// Gives each outdated sale a new revision. This runs at every start, before any request is served,
// so one that's cut short is finished by the next.
pub fn renew_revisions() {
  for ids in database.state().sales.all().keys().chunks(1_000) {
    database.change(rules.no_caller(), (state, tx) => {
      tx.allow_when_full()
      state.renew_outdated(ids)
    })
  }
}

pub fn State.renew_outdated(edit self, ids: [Text]) {
  claim identical(self, State { ..old self, sales: @sales })
  claim every id: Text { is_renewed(old self, self, id, is_listed: ids.has(id)) }

  for done, id in ids {
    invariant every other: Text {
      is_renewed(old self, self, other, is_listed: ids[..done].has(other))
    }

    if @sale(id) is some(sale) and sale.is_outdated() {
      @sales.put(id, Private(id, sale.renewed()))
    }
  }
}

pub fn State.remove_sale(edit self, id: Str) {
  // A new table won't compile until it's listed here.
  State {
    sales: _,
    setups: _,
    comments: _,
    resolutions: _,
    orders: _,
    snapshots: _,
    queues: _,
    ledger: _,
  } = self

  @sales.remove(id)
  @setups.remove(id)
  @snapshots.remove(id)
  _ = @comments.remove_range(:under(id))
  _ = @resolutions.remove_range(:under(id))
  _ = @orders.remove_range(:under(id))
  _ = @queues.remove_range(:under(id))
  _ = @ledger.remove_range(:under(id))
}

pub fn State.close_sale(edit self, id: Str, sale: Sale, plan: Plan, now: Moment) {
  @add_orders(id, plan)
  @snapshots.insert(id, Private(id, plan.shown))
  @sales.put(id, Private(id, Sale { ..sale, committed_at: now }))
}

fn State.add_orders(edit self, id: Str, plan: Plan) {
  claim identical(self, State { ..old self, orders: @orders })
  claim every key: (Text, Text) {
    key.0 == id or identical(@orders.row(key), (old @orders).row(key))
  }

  claim every key: (Text, Text) {
    @orders.row(key) is not none or (old @orders).row(key) is none
  }

  claim if (old self).has_orders(id, Map()) { @has_orders(id, plan.by_buyer) }

  for buyer, order in plan.by_buyer {
    invariant every name: Text {
      if not _rest.has(name) and plan.by_buyer.get(name) is some(placed) {
        @saved_order((id, name)) == placed
      } else {
        identical(@orders.row((id, name)), (old @orders).row((id, name)))
      }
    }

    @orders.insert((id, buyer), Private(id, order))
  }
}

pub fn State.ledger_size(self, id: Str) -> Int { @ledger.count_under(id) }

pub fn State.is_undone(self, id: Str, void: Str) -> Bool {
  @ledger.count_by(it => it.undone, (id, void)) > 0
}

// Adds an entry to the ledger of the reader's sale, and changes its orders to match. A void or an
// undo also has the queues that it changed.
pub fn State.record(edit self, reader: Reader, entry: LedgerEntry, queues: Queues) {
  id = reader.owner
  @replace_queues(id, queues)
  @update_orders(reader, entry)
  @ledger.insert((id, @ledger_size(id)), Private(id, entry))
}

fn State.replace_queues(edit self, id: Str, queues: Queues) {
  claim identical(self, State { ..old self, queues: @queues })
  claim every key: (Text, Int) {
    identical(@queues.row(key), (old @queues).row(key))
      or (key.0 == id and not queues.is_empty() and @queues.row(key) is not none)
  }

  for variant, queue in queues { @queues.put((id, variant), Private(id, queue)) }
}

fn State.update_orders(edit self, reader: Reader, entry: LedgerEntry) {
  claim identical(self, State { ..old self, orders: @orders })
  claim every key: (Text, Text) {
    identical(@orders.row(key), (old @orders).row(key))
      or (key.0 == reader.owner and @orders.row(key) is not none)
  }

  claim every buyer: Text {
    @order_of(reader, buyer) == entry.applied_to(buyer, (old self).order_of(reader, buyer))
  }

  (id, buyers) = (reader.owner, entry.affected())
  for done, buyer in buyers {
    invariant every name: Text {
      if buyers[..done].has(name) {
        @order_of(reader, name) == entry.applied_to(name, (old self).order_of(reader, name))
      } else {
        identical(@orders.row((id, name)), (old @orders).row((id, name)))
      }
    }

    if entry.applied_to(buyer, @order_of(reader, buyer)) is some(order) {
      @orders.put((id, buyer), Private(id, order))
    }
  }
}

fn State.order_of(self, reader: Reader, buyer: Str) -> Order? {
  stored = try @orders.get((reader.owner, buyer))
  stored.read(reader)
}

// These three are only for this module. Handlers go through access.stet.
fn State.order(self, key: (Text, Text)) -> Order {
  claim @saved_order(key) == result

  stored = @orders.get(key) else panic("it's one of the keys")
  stored.read(private_rows.read_as(key.0)) else panic("an order is owned by its sale")
}

fn State.items(self, id: Str) -> List<Item> {
  stored = @setups.get(id) else return []
  stored.read(private_rows.read_as(id))?.items else []
}

fn State.sale(self, id: Str) -> Sale? {
  stored = try @sales.get(id)
  stored.read(private_rows.read_as(id))
}

// ## The terms of the claims

// A listed sale that was outdated has the next revision, and any other is as it was.
spec fn is_renewed(before: State, after: State, id: Text, is_listed: Bool) -> Bool {
  earlier = before.sales.row(id)?.read(private_rows.read_as(id))
  if is_listed
      and earlier is some(sale)
      and sale.committed_at is none
      and sale.reading_version != reading_version {
    after.sales.row(id)?.read(private_rows.read_as(id)) is some(later)
      and later.revision == sale.revision + 1
      and later == Sale { ..sale, revision: later.revision, reading_version }
  } else {
    identical(after.sales.row(id), before.sales.row(id))
  }
}

// The sale's stored orders are just these.
spec fn State.has_orders(self, id: Str, by_buyer: Map<Text, Order>) -> Bool {
  every buyer: Text {
    (@orders.row((id, buyer)) is not none) == by_buyer.has(buyer)
      and @saved_order((id, buyer)) == by_buyer.get(buyer)
  }
}

spec fn State.saved_order(self, key: (Text, Text)) -> Order? {
  stored = try @orders.row(key)
  stored.read(private_rows.read_as(key.0))
}
