// Who may do what. Handlers look inside a sale's rows only through a Viewer.
part proofs/access

import error
import server/http
import server/private_rows { Private, Reader }
import server/saved_state { Tx }
import ./allocation { Share }
import ./catalog { Catalog }
import ./draft { Draft, Setup }
import ./ledger { LedgerEntry }
import ./log { Comment, LoggedComment }
import ./orders { Order }
import ./snapshot { Review }
import ./state { Role, Sale, State }
import ./versions
import ./voiding { Queues }

pub type Task = view | upload | collect | decide

table may(role: Role, task: Task) -> Bool {
  :seller    | _                            => true
  :assistant | :view or :upload or :collect => true
  :assistant | :decide                      => false
}

// Someone who has been let into one sale.
pub check Viewer { reader: Reader, pub readonly role: Role, pub readonly sale: Sale }

pub fn viewer_for(state: State, caller: http.SignedIn<Text>, id: Str, task: Task) -> Viewer {
  claim if succeeds {
    result.reader.owner == id and result.sale.role_of(caller.id) == result.role
  }

  admit(state, caller.id, id, task)
}

pub fn writer_for(state: State, tx: Tx, id: Str, task: Task) -> Viewer {
  claim if succeeds {
    result.reader.owner == id and result.sale.role_of(tx.user_id) == result.role
  }

  admit(state, tx.user_id, id, task)
}

// For a change that needs the sale to be still open.
pub fn editor_for(state: State, tx: Tx, id: Str, task: Task) -> Viewer {
  viewer = writer_for(state, tx, id, task)
  viewer.sale.check_open()
  viewer
}

// A stranger gets 404, as if the sale didn't exist.
fn admit(state: State, member: Str, id: Str, task: Task) -> Viewer {
  claim if succeeds and task is :decide { result.sale.seller == member }
  claim if succeeds {
    result.sale.seller == member or result.sale.assistants.any(it => it.id == member)
  }

  // The seller is always let in, and so is an assistant unless the task is the seller's.
  claim if state.sales.row(id)?.read(private_rows.read_as(id)) is some(stored_sale) {
    succeeds
      == (stored_sale.seller == member
        or (task is not :decide and stored_sale.assistants.any(it => it.id == member)))
  }

  reader = private_rows.read_as(id)
  stored = error.found(state.sales.get(id))
  sale: Sale = stored.read(reader) else panic("a sale's row is owned by that sale")
  role = error.found(sale.role_of(member))
  if not may(role, task) {
    fail error.forbidden("Only the seller can do this.", code: "seller_only")
  }

  Viewer { reader, role, sale }
}

pub fn Viewer.sale_id(self) -> Str { @reader.owner }

fn Viewer.open<T: Copy + Owned>(self, stored: Private<T>) -> T {
  stored.read(@reader) else panic("a row that's keyed by a sale is owned by that sale")
}

pub fn Viewer.setup(self, state: State) -> Setup {
  @open(state.setups.get(@sale_id()) else return Setup {})
}

pub fn Viewer.comment(self, state: State, id: Str) -> Comment? {
  @open(try state.comments.get((@sale_id(), id)))
}

pub fn Viewer.comments(self, state: State) -> List<LoggedComment> {
  var comments = List<LoggedComment>()
  for row in state.comments.all().under(@sale_id()) {
    resolution = state.resolutions.get(row.key()).map(it => @open(it))
    comments.push(LoggedComment { id: row.key().1, comment: @open(row.value()), resolution })
  }

  comments
}

// What the sale's comments, baskets, waiting lists and stock show.
pub fn Viewer.review(self, state: State) -> Review {
  var sale = @review_before_ledger(state)
  for row in state.queues.all().under(@sale_id()) {
    sale.shown.queues[row.key().1] = @open(row.value())
  }

  sale
}

// What they showed before any void. The log is replayed if the sale is open, or was committed by a
// release that stored no snapshot.
pub fn Viewer.review_before_ledger(self, state: State) -> Review {
  (setup, comments) = (@setup(state), @comments(state))
  if not @sale.is_committed() { return Review(Draft(setup, comments)) }

  stored = state.snapshots.get(@sale_id())
    else return Review(Draft(setup, comments, versions.without_snapshot))
  Review.restored(Catalog(setup.items), comments, @open(stored))
}

// Returns none unless a void or an undo has changed the queue.
pub fn Viewer.changed_queue(self, state: State, variant: Size) -> List<Share>? {
  @open(try state.queues.get((@sale_id(), variant)))
}

// Returns each order with its buyer, in the order of their names.
pub fn Viewer.orders(self, state: State) -> List<(Text, Order)> {
  var placed = List<(Text, Order)>()
  for row in state.orders.all().under(@sale_id()) { placed.push((row.key().1, @open(row.value()))) }
  placed
}

pub fn Viewer.order(self, state: State, buyer: Str) -> Order? {
  @open(try state.orders.get((@sale_id(), buyer)))
}

pub fn Viewer.ledger_entry(self, state: State, id: Str) -> LedgerEntry? {
  (_, stored) = try state.ledger.find(it => it.id, (@sale_id(), id))
  @open(stored)
}

pub fn Viewer.ledger_entries(self, state: State, offset: Size, limit: Size) -> List<LedgerEntry> {
  rows = state.ledger.all().under(@sale_id()).from((@sale_id(), offset)).limit(limit)
  rows.map(row => @open(row.value()))
}

pub fn Viewer.record(self, edit state: State, entry: LedgerEntry, queues: Queues) {
  state.record(@reader, entry, queues)
}
