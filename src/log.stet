// A sale's comments, and their order.
import unicode
import ./resolution { Resolution }

pub type CommentId = Text where 1 <= it.size <= 100
pub type CommentText = Text where it.size <= 2_000
pub type Handle = Text where is_handle(it), "must be a name of at most 100 bytes"

fn is_handle(text: Str) -> Bool { text.size <= 100 and not buyer_for(text).is_empty() }

// "@Sari" and "sari" are one buyer.
pub fn buyer_for(handle: Str) -> Text { unicode.name_key(unicode.trim(handle).trim_prefix("@")) }

// `arrival` is the number of the sale's comments that were uploaded before this one.
pub data Comment { buyer: Text, at: Moment, text: CommentText, arrival: Size }

pub fn Comment.is_repeated_by(self, other: Comment) -> Bool {
  @buyer == other.buyer and @at == other.at and @text == other.text
}

// A comment with its id, and any resolution of it.
pub data LoggedComment { id: Text, comment: Comment, resolution: Resolution? = none }

// Earlier comments come first. Of two with the same time, the one that was uploaded first does.
pub spec fn is_in_order(comments: [LoggedComment]) -> Bool {
  every late in 0..comments.size {
    every early in 0..late {
      comments[early].comment.at < comments[late].comment.at
        or (comments[early].comment.at == comments[late].comment.at
          and comments[early].comment.arrival <= comments[late].comment.arrival)
    }
  }
}

// A comment's place is its position after this sort.
pub fn sort(edit comments: List<LoggedComment>) {
  claim is_permutation(comments, old comments)
  claim is_in_order(comments)

  comments.sort_by(logged => (logged.comment.at, logged.comment.arrival))
}

expect buyer_for(" @Sari_88 ") == "sari_88"
expect not is_handle("@") and not is_handle(" ")
