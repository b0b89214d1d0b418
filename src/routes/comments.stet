// The route that uploads comments.
import error
import json { Json }
import server/http { Request, Response, SignedIn }
import server/private_rows { Private }
import server/verbs { Verbs }
import /src/access
import /src/log { Comment, CommentId, CommentText, Handle }
import /src/state { database }

pub fn add_routes(edit router: http.Router<Text>) {
  router.with(http.Options { max_body: 4_000_000, cpu: 2s }, group => {
    group.write("POST /sales/:id/comments", upload)
  })
}

// Every draft replays the whole log, so these bound how long that takes.
const max_comments = 50_000
const max_text_bytes = 5_000_000

data NewComment { id: CommentId, buyer: Handle, at: Moment, text: CommentText }
type Batch = List<NewComment> where it.size <= 5_000
data Upload is Json { comments: Batch }

// `conflicts` has the ids that were already in use for a different comment.
data Receipt is Json {
  revision: Int = 0,
  added: Int = 0,
  duplicates: Int = 0,
  conflicts: List<Text> = [],
}

fn upload(caller: SignedIn<Text>, request: Request, id: Str, sent: Upload) -> Response {
  database.write(request, caller, (state, tx) => {
    viewer = access.editor_for(state, tx, id, :upload)
    var sale = viewer.sale, receipt = Receipt {}
    for new in sent.comments {
      buyer = log.buyer_for(new.buyer)
      comment = Comment { buyer, at: new.at, text: new.text, arrival: sale.comment_count }
      match viewer.comment(state, new.id) {
        some(first) if first.is_repeated_by(comment) => receipt.duplicates += 1
        some(_) => receipt.conflicts.push(new.id)
        none => {
          state.comments.insert((id, new.id), Private(id, comment))
          sale.comment_count += 1
          sale.text_bytes += new.text.size
          receipt.added += 1
        }
      }
    }

    if sale.comment_count > max_comments or sale.text_bytes > max_text_bytes {
      fail error.conflict("The sale has no room for these comments.", code: "sale_full")
    }

    if receipt.added > 0 {
      sale.revision += 1
      state.sales.put(id, Private(id, sale))
    }

    http.json_of(200, Receipt { ..receipt, revision: sale.revision })
  })
}
