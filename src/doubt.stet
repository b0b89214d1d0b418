// Why a comment is left for the seller to resolve.

pub table Doubt       | explanation: Str {
  unknown_words       | "Some words aren't in the catalog or the shorthand."
  unknown_item        | "The item isn't in the catalog."
  unknown_variant     | "The item doesn't come in that color or size."
  maybe_question      | "This may be a question and not a request."
  maybe_chatter       | "There's no item code, and no word such as mau."
  tangled             | "The parts of the comment can be put together in more than one way."
  cancel_or_keep      | "The buyer may mean to cancel all that the comment names, or to keep some."
  cancel_what         | "This names nothing to cancel, and doesn't follow a plain claim or addition."
  which_item          | "It isn't clear which item is meant."
  which_variant       | "It isn't clear which color or size is meant."
  unusual_quantity    | "The number is zero, or unusually large for a quantity."
  size_or_quantity    | "The number could be a quantity, or one of the item's sizes or colors."
  more_or_fewer       | "The buyer already asked for more than this, and may mean to add or to reduce."
  instead_or_also     | "The buyer already asked for another color or size, and may want this instead."
  repeated            | "This repeats the buyer's previous request, and may not be meant to count again."
  cross               | "The comment has a cross, so the buyer may not want what it names."
  arrow               | "The comment has an arrow, so the buyer may want one thing in place of another."
  one_request_or_two  | "This may be one change, or a change and a claim for something else."
  this_one            | "The comment says ini, which may mean another item than it names."
  the_other_one       | "The comment may be about the other one, and doesn't say which that is."
  joined_numbers      | "Two numbers are written as one, and may be a half size or a range."
  no_such_claim       | "The buyer has no earlier claim that fits."
  outdated_resolution | "The seller's resolution names something that's no longer in the catalog."
}
