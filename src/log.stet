// A sale's comments, and their order.
import unicode
import ./resolution { Resolution }

pub type CommentId = Text where 1 <= it.size <= 100
pub type CommentText = Text where it.size <= 2_000
pub type Handle = Text where is_handle(it), "must be a name of at most 100 bytes"

fn is_handle(text: Str) -> Bool { text.size <= 100 and not buyer_for(text).is_empty() }

// "@Sari" and "sari" are one buyer.
pub fn buyer_for(handle: Str) -> Text { unicode.name_key(unicode.trim(handle).trim_prefix("@")) }

// `arrival` is the number of the sale's comments that were uploaded before this one.
pub data Comment { buyer: Text, at: Moment, text: CommentText, arrival: Size }

pub fn Comment.is_repeated_by(self, other: Comment) -> Bool {
  @buyer == other.buyer and @at == other.at and @text == other.text
}

pub data Entry { id: Text, comment: Comment, resolution: Resolution? = none }

// Earlier comments come first. Of two with the same time, the one that was uploaded first does.
pub spec fn is_in_order(entries: [Entry]) -> Bool {
  every late in 0..entries.size {
    every early in 0..late {
      entries[early].comment.at < entries[late].comment.at
        or (entries[early].comment.at == entries[late].comment.at
          and entries[early].comment.arrival <= entries[late].comment.arrival)
    }
  }
}

// A comment's place is its position after this sort.
pub fn sort(edit entries: List<Entry>) {
  claim is_permutation(entries, old entries)
  claim is_in_order(entries)

  entries.sort_by(entry => (entry.comment.at, entry.comment.arrival))
}

expect buyer_for(" @Sari_88 ") == "sari_88"
expect not is_handle("@") and not is_handle(" ")
