// What a word or a phrase can mean. The grammar sees only these tokens, and never the words.

pub type Verb = want | add | cancel | change

// A bare number has no unit such as "pcs", so it could also be a size.
pub data Quantity { count: Size, is_bare: Bool = false, is_extra: Bool = false }

// A larger number in a comment is more likely a price, a weight or a size than a quantity.
pub const max_usual_quantity = 20

pub type Token =
  | verb(Verb)
  | code(Text)
  | color(Text)
  | size(Text)
  | quantity(Quantity)
  | everything
  | toward  // "ke", as in "ganti merah ke biru"
  | question
  | pause
  | joiner  // A pause such as "dan", which also joins what's on either side of it
  | only    // "aja"
  | unlisted_code
  | unknown
