// The built-in words, which are everyday Indonesian.
import ./token { Quantity, Token, Verb }
import ./words

// What each phrase means. A pleasantry has no tokens.
pub const phrases: Map<Text, List<Token>> = {
  var known = Map<Text, List<Token>>()
  define(edit known, "mau|mo|mw|ambil|pesan|pesen|order|beli|keep|fix|booking", [:verb(:want)])
  define(edit known, "jadi ambil|jadi beli|jadi pesan|jadi order", [:verb(:want)])
  define(edit known, "tambah|nambah|tambahin", [:verb(:add)])
  define(edit known, "ganti|ralat|ubah|tukar|tuker|jadi|jd|jadinya|maksudnya", [:verb(:change)])
  define(edit known, "batal|btl|batalin|batalkan|cancel|cansel", [:verb(:cancel)])
  for no in "g ga gk gak nggak ngga engga enggak tidak tdk ndak".words() {
    for rest in "jadi|jd|jadi ambil|jadi beli|jadi pesan|jadi order".split('|') {
      define(edit known, "{no} {rest}|{no}{rest}", [:verb(:cancel)])
    }
  }

  for at, word in words.one_to_ten {
    define(edit known, word, [:quantity(Quantity { count: at + 1, is_bare: true })])
  }

  define(edit known, "semua|semuanya", [:everything])
  define(edit known, "ke", [:toward])
  define(edit known, "?|berapa|brp|harga|harganya|apa|ada|ready|bisa|muat|spill", [:question])
  define(edit known, "tanya|mau tanya|lihat|mau lihat|liat|mau liat", [:question])
  define(edit known, ",", [:pause])
  define(edit known, "dan|sama|&|+", [:joiner])
  define(edit known, "aja|saja", [:only])
  define(edit known, "kak|ka|kk|kakak|sis|min|bun|bunda|mbak|mba|bu|saya|sy|aku|aq", [])
  define(edit known, "ya|yah|dong|donk|deh|nih|eh|maaf|tolong|makasih|terima kasih", [])
  define(edit known, "yang|yg|ini|nya|kode", [])
  known
}

// "|" separates the spellings.
fn define(edit known: Map<Text, List<Token>>, spellings: Str, tokens: [Token]) {
  for phrase in spellings.split('|') { known[phrase] = copy tokens }
}

// Reads a word that isn't in the vocabulary. A unit or "lagi" joins the number before it, even in
// "1 aja lagi".
pub fn add_unlisted(edit tokens: List<Token>, word: Str) {
  if (is_unit(word) or word == "lagi")
      and tokens.find_last_where(it => it is not :only) is some(at)
      and tokens[at] is :quantity(number) {
    is_extra = number.is_extra or word == "lagi"
    tokens[at] = :quantity(Quantity { count: number.count, is_extra })
  } else if quantity_in(word) is some(number) {
    tokens.push(:quantity(number))
  } else {
    if buried_verb(word) is some(verb) { tokens.push(:verb(verb)) }
    tokens.push(if looks_like_code(word) { :unlisted_code } else { :unknown })
  }
}

// "mauA3", "dibatalin" and "jadilah" aren't understood, but mustn't pass for chatter.
fn buried_verb(word: Str) -> Verb? {
  if word.contains("batal") or word.contains("cancel") { return :cancel }
  if word.contains("ganti") or word.contains("jadi") { return :change }
  if word.contains("tambah") { return :add }
  if word.starts_with("mau") { :want } else { none }
}

fn is_unit(word: Str) -> Bool { word is "pcs" | "pc" | "biji" | "buah" | "potong" | "x" }

// Reads "2", "2pcs" or "x2".
pub fn quantity_in(word: Str) -> Quantity? {
  number = word.trim_prefix("x")
  end = number.bytes.find_where(b => not b.is_digit()) else number.size
  if end < number.size and not is_unit(number[end..]) { return none }
  Quantity { count: try Size.of(try number[..end].to_int()), is_bare: end == word.size }
}

// A longer word with a digit is usually a doubled one, as "hati2" is for "hati-hati".
fn looks_like_code(word: Str) -> Bool { word.bytes.find_where(b => b.is_digit()) is some(1..=2) }
