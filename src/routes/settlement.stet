// The routes that record what happens after a commit, and list it.
import error
import json { Json }
import server/http { Request, Response, SignedIn }
import server/saved_state { Tx }
import server/verbs { Verbs }
import /src/access { Task, Viewer }
import /src/catalog { Catalog, Code }
import /src/ledger { Amount, Deed, EntryId, LedgerEntry, Refusal }
import /src/log { LoggedComment, Handle }
import /src/snapshot { Review }
import /src/state { database, State }
import /src/voiding { Effect, Queues, Removals }
import /src/words { Phrase }
import ./change_view { ChangeView }
import ./limits
import ./paging { Page, Paging }

pub fn add_routes(edit router: http.Router<Text>) {
  router.write("POST /sales/:id/payments", record_payment)
  router.write("POST /sales/:id/voids", record_void)
  router.read("POST /sales/:id/voids/preview", preview_void)
  router.with(limits.undo, group => group.write("POST /sales/:id/undos", record_undo))
  router.read("GET /sales/:id/ledger", list)
}

// What a request asks to have recorded. An undo names no buyer.
data Submission { id: EntryId, buyer: Text?, deed: Deed }

// Adds an entry to the sale's ledger, unless the submission repeats one. `work_out` returns the new
// entry's buyer and effect, or refuses it.
fn record(
  edit state: State,
  tx: Tx,
  id: Str,
  sent: Submission,
  for_sale: Catalog,
  work_out: pure fn(State, Viewer) -> (Text, Effect) fails error.Error,
) -> Response {
  task: Task = if sent.deed is :payment(amount) and amount > 0 { :collect } else { :decide }
  viewer = access.writer_for(state, tx, id, task)
  viewer.sale.check_committed()
  if first_entry(state, viewer, sent) is some(first) {
    return http.json_of(200, view(first, for_sale))
  }

  check_room(state, viewer)
  (buyer, Effect { queues, difference }) = work_out(state, viewer)
  (at, by) = (tx.now, account_name(tx))
  entry = LedgerEntry { id: sent.id, buyer, deed: sent.deed, at, by, difference }
  viewer.record(edit state, entry, queues)
  http.json_of(201, view(entry, for_sale))
}

data NewPayment is Json { id: EntryId, buyer: Handle, amount: Amount }

fn record_payment(caller: SignedIn<Text>, request: Request, id: Str, new: NewPayment) -> Response {
  buyer = log.buyer_for(new.buyer)
  database.write(request, caller, (state, tx) => {
    sent = Submission { id: new.id, buyer, deed: :payment(new.amount) }

    // A payment's view names no variant, so the sale's catalog isn't loaded.
    record(edit state, tx, id, sent, Catalog([]), (current, viewer) => {
      if ledger.payment_refusal(viewer.order(current, buyer), new.amount) is some(reason) {
        fail refusal(reason)
      }

      (buyer, Effect {})
    })
  })
}

type Quantity = Int where 1 <= it <= 1_000_000
data VoidLine { item: Code, color: Phrase? = none, size: Phrase? = none, quantity: Quantity }
type VoidLines = List<VoidLine> where 1 <= it.size <= 20
data NewVoid is Json { id: EntryId, buyer: Handle, lines: VoidLines? = none }

fn record_void(caller: SignedIn<Text>, request: Request, id: Str, new: NewVoid) -> Response {
  proposal = database.read(request, state => {
    Proposal(state, access.viewer_for(state, caller, id, :decide), new.buyer, new.lines)
  })

  database.write(request, caller, (state, tx) => {
    sent = proposal.submission(new.id)
    record(edit state, tx, id, sent, proposal.for_sale, (current, viewer) => {
      (proposal.buyer, proposal.work_out(current, viewer))
    })
  })
}

data TrialVoid is Json { id: EntryId? = none, buyer: Handle, lines: VoidLines? = none }
data Preview is Json { changes: List<ChangeView> }

fn preview_void(caller: SignedIn<Text>, request: Request, id: Str, trial: TrialVoid) -> Preview {
  database.read(request, state => {
    viewer = access.viewer_for(state, caller, id, :decide)
    proposal = Proposal(state, viewer, trial.buyer, trial.lines)
    difference = if trial.id is some(entry_id)
        and first_entry(state, viewer, proposal.submission(entry_id)) is some(first) {
      first.difference
    } else {
      check_room(state, viewer)
      proposal.work_out(state, viewer).difference
    }

    Preview { changes: change_view.between(difference.before, difference.after, proposal.for_sale) }
  })
}

// A void, with the queues that it may touch. It's loaded before the change, so that it doesn't hold
// up other writers. Only those queues can go out of date, and `work_out` rereads any that have.
type Proposal {
  buyer: Text,
  asked: Removals?,
  queues: Queues,
  for_sale: Catalog,
  comments: List<LoggedComment>,
}

fn Proposal.new(state: State, viewer: Viewer, handle: Str, lines: VoidLines?) -> Proposal {
  viewer.sale.check_committed()
  if not state.snapshots.has(viewer.sale_id()) {
    fail error.conflict("The sale's waiting lists were never saved.", code: "no_waiting_lists")
  }

  Review { for_sale, comments, shown } = viewer.review(state)
  buyer = log.buyer_for(handle)
  asked: Removals? = if lines is some(listed) { removals(listed, for_sale) } else { none }
  queues = voiding.queues_for(shown.queues, comments, buyer, asked)
  Proposal { buyer, asked, queues, for_sale, comments }
}

fn removals(lines: [VoidLine], for_sale: Catalog) -> Removals {
  var asked: Removals = Map()
  for at, VoidLine { item, color, size, quantity } in lines {
    named = for_sale.only_match(catalog.describe(item, color, size))
    variant = error.check_field("lines[{at}]", named, "must name one variant")
    asked.get_or_insert(variant, 0) += quantity
  }

  asked
}

fn Proposal.submission(self, id: EntryId) -> Submission {
  Submission { id, buyer: @buyer, deed: :void(@asked) }
}

fn Proposal.work_out(self, state: State, viewer: Viewer) -> Effect {
  var queues: Queues = Map()
  for variant, queue in @queues {
    queues[variant] = viewer.changed_queue(state, variant) else queue
  }

  order = viewer.order(state, @buyer)
  ledger.void(queues, @comments, @for_sale, @buyer, order, @asked) catch reason {
    fail refusal(reason)
  }
}

data NewUndo is Json { id: EntryId, void: EntryId }

fn record_undo(caller: SignedIn<Text>, request: Request, id: Str, new: NewUndo) -> Response {
  // This can't go out of date, so it's loaded where it doesn't hold up other writers.
  committed = database.read(request, state => {
    viewer = access.viewer_for(state, caller, id, :decide)
    viewer.sale.check_committed()
    viewer.review_before_ledger(state)
  })

  database.write(request, caller, (state, tx) => {
    sent = Submission { id: new.id, buyer: none, deed: :undo(new.void) }
    record(edit state, tx, id, sent, committed.for_sale, (current, viewer) => {
      (buyer, removed) = void_to_undo(current, viewer, new.void)
      (buyer, work_out_undo(current, viewer, committed, buyer, removed))
    })
  })
}

// Returns the void's buyer, and what it removed.
fn void_to_undo(state: State, viewer: Viewer, id: Str) -> (Text, Removals) {
  void = viewer.ledger_entry(state, id) else fail refusal(:no_such_void)
  if void.deed is not :void(_) { fail refusal(:no_such_void) }
  if state.is_undone(viewer.sale_id(), id) { fail refusal(:already_undone) }
  (void.buyer, void.difference.removed_from(void.buyer))
}

fn work_out_undo(
  state: State,
  viewer: Viewer,
  committed: Review,
  buyer: Str,
  removed: Removals,
) -> Effect {
  Review { for_sale, comments, shown } = committed
  var queues: Queues = Map()
  for variant, _ in removed {
    queues[variant] = viewer.changed_queue(state, variant) else shown.queues[variant]
  }

  ledger.undo(queues, shown.queues, comments, for_sale, buyer, removed, name => {
    viewer.order(state, name)
  }) catch reason {
    fail refusal(reason)
  }
}

// Returns the entry that a submission repeats, or none if its id is new.
fn first_entry(state: State, viewer: Viewer, sent: Submission) -> LedgerEntry? {
  first = try viewer.ledger_entry(state, sent.id)
  if (sent.buyer is some(name) and first.buyer != name) or first.deed != sent.deed {
    fail error.conflict("That id was used for something else.", code: "id_conflict")
  }

  first
}

fn check_room(state: State, viewer: Viewer) {
  if state.ledger_size(viewer.sale_id()) >= ledger.max_entries {
    fail error.conflict("The sale's ledger has no room for another entry.", code: "sale_full")
  }
}

fn refusal(reason: Refusal) -> error.Error {
  match reason {
    :no_order => error.conflict("The buyer has no order.", code: "no_order")
    :refund_too_large =>
      error.conflict("The refund is more than the buyer has paid.", code: "refund_too_large")
    :no_such_claim =>
      error.conflict("The buyer doesn't have or wait for that.", code: "no_such_claim")
    :already_paid =>
      error.conflict("The buyer has paid for that. Refund it first.", code: "already_paid")
    :no_such_void => error.conflict("The sale has no void with that id.", code: "no_such_void")
    :already_undone => error.conflict("That void has already been undone.", code: "cannot_undo")
    :paid_by_another => error.conflict(
      "Another buyer has paid for a unit that this would take back. Refund it first.",
      code: "cannot_undo",
    )
  }
}

fn account_name(tx: Tx) -> Text {
  tx.members.get(tx.user_id)?.name else panic("accounts can't be deleted")
}

fn list(caller: SignedIn<Text>, request: Request, id: Str, wanted: Paging) -> Page<EntryView> {
  database.read(request, state => {
    viewer = access.viewer_for(state, caller, id, :view)
    for_sale = Catalog(viewer.setup(state).items)
    results =
      viewer.ledger_entries(state, wanted.offset, wanted.limit).map(it => view(it, for_sale))
    Page { total: state.ledger_size(id), results }
  })
}

data EntryView is Json {
  id: Text,
  kind: Text,
  buyer: Text,
  at: Moment,
  by: Text,
  amount: Int? = none,
  void: Text? = none,
  changes: List<ChangeView>? = none,
}

fn view(entry: LedgerEntry, for_sale: Catalog) -> EntryView {
  LedgerEntry { id, buyer, at, by, difference, deed } = entry
  changes = change_view.between(difference.before, difference.after, for_sale)
  match deed {
    :payment(amount) => EntryView { id, kind: "payment", buyer, at, by, amount }
    :void(_) => EntryView { id, kind: "void", buyer, at, by, changes }
    :undo(void) => EntryView { id, kind: "undo", buyer, at, by, void, changes }
  }
}
