// The route that uploads comments.
import error
import json { Json }
import server/http { Request, Response, SignedIn }
import server/private_rows { Private }
import server/verbs { Verbs }
import /src/access { Viewer }
import /src/log { Comment, CommentId, CommentText, Handle }
import /src/state { database, Sale, State }
import ./limits

pub fn add_routes(edit router: http.Router<Text>) {
  router.with(limits.whole_list, group => group.write("POST /sales/:id/comments", upload))
}

// Every draft replays the whole log, so these bound how long that takes.
const max_comments = 50_000
const max_text_bytes = 5_000_000

data NewComment { id: CommentId, buyer: Handle, at: Moment, text: CommentText }
type Batch = List<NewComment> where it.size <= 5_000
data Upload is Json { comments: Batch }

// `conflicts` has the ids that were already in use for a different comment.
data Receipt is Json {
  revision: Int = 0,
  added: Int = 0,
  duplicates: Int = 0,
  conflicts: List<Text> = [],
}

fn upload(caller: SignedIn<Text>, request: Request, id: Str, sent: Upload) -> Response {
  database.write(request, caller, (state, tx) => {
    viewer = access.editor_for(state, tx, id, :upload)
    var sale = viewer.sale
    receipt = add_new(edit state, viewer, edit sale, sent.comments)
    if sale.comment_count > max_comments or sale.text_bytes > max_text_bytes {
      fail error.conflict("The sale has no room for these comments.", code: "sale_full")
    }

    if receipt.added > 0 {
      sale.revision += 1
      state.sales.put(id, Private(id, sale))
    }

    http.json_of(200, Receipt { ..receipt, revision: sale.revision })
  })
}

// Stores the comments whose ids are new, and counts them in `sale`.
fn add_new(edit state: State, viewer: Viewer, edit sale: Sale, sent: [NewComment]) -> Receipt {
  claim identical(state, State { ..old state, comments: state.comments })
  claim identical(sale, Sale {
    ..old sale,
    comment_count: old sale.comment_count + result.added,
    text_bytes: sale.text_bytes,
  })

  claim result.added + result.duplicates + result.conflicts.size == sent.size
  claim state.comments.count_in(:all) == (old state).comments.count_in(:all) + result.added
  claim has_just_added(old state, state, viewer.sale_id(), sent, result.added)

  // A comment that's uploaded again changes nothing.
  claim if sent.all(it => (old state).comments.row((viewer.sale_id(), it.id)) is not none) {
    result.added == 0
  }

  id = viewer.sale_id()
  var receipt = Receipt {}
  for at, new in sent {
    invariant receipt.added + receipt.duplicates + receipt.conflicts.size == at

    buyer = log.buyer_for(new.buyer)
    comment = Comment { buyer, at: new.at, text: new.text, arrival: sale.comment_count }
    match viewer.comment(state, new.id) {
      some(first) if first.is_repeated_by(comment) => receipt.duplicates += 1
      some(_) => receipt.conflicts.push(new.id)
      none => {
        state.comments.insert((id, new.id), Private(id, comment))
        sale.comment_count += 1
        sale.text_bytes += new.text.size
        receipt.added += 1
      }
    }
  }

  receipt
}

// Every comment that was sent is stored. No stored comment has changed, and no other was added.
spec fn has_just_added(
  before: State,
  after: State,
  id: Str,
  sent: [NewComment],
  added: Int,
) -> Bool {
  added >= 0
    and sent.all(it => after.comments.row((id, it.id)) is not none)
    and every key: (Text, Text) {
      identical(after.comments.row(key), before.comments.row(key))
        or (added > 0
          and before.comments.row(key) is none
          and key.0 == id
          and sent.any(it => it.id == key.1))
    }
}
