// What's on sale. An item has a code, and a variant for each color and size that it comes in.
import json { Json }
import ./allocation { Stock }
import ./words { Phrase }

// A code begins with a letter, so that it can't be taken for a quantity.
pub type Code = Text where is_code(it), "must be a letter and then up to 15 letters or digits"

fn is_code(text: Str) -> Bool {
  1 <= text.size <= 16
    and text[0].is_letter()
    and text.bytes.all(b => b.is_letter() or b.is_digit())
}

pub type Name = Text where 1 <= it.size <= 200
pub type Rupiah = Int where 0 <= it <= 100_000_000

pub const max_items = 500
pub const max_variants = 100

pub data Variant { color: Phrase? = none, size: Phrase? = none, stock: Stock }
pub type Variants = List<Variant> where 1 <= it.size <= max_variants
pub data Item { code: Code, name: Name, price: Rupiah, variants: Variants }
pub Item is Json
pub type Items = List<Item> where it.size <= max_items

// Says which variants are meant, in keys from `words.key`. A part that's none wasn't mentioned.
pub data Description { code: Text? = none, color: Text? = none, size: Text? = none }

pub fn describe(code: Str, color: Text?, size: Text?) -> Description {
  Description {
    code: words.key(code),
    color: color.map(it => words.key(it)),
    size: size.map(it => words.key(it)),
  }
}

pub fn Description.is_empty(self) -> Bool { @code is none and @color is none and @size is none }

pub fn Description.has_detail(self) -> Bool { @color is not none or @size is not none }

// Takes the parts that weren't mentioned from `other`.
pub fn Description.completed_by(self, other: Description) -> Description {
  Description {
    code: @code else other.code,
    color: @color else other.color,
    size: @size else other.size,
  }
}

// A variant fits if it's of the item that's named, and has any color and size that are.
pub spec fn Description.fits(self, wanted: Description) -> Bool {
  wanted.code is not none
    and @code == wanted.code
    and (wanted.color is none or @color == wanted.color)
    and (wanted.size is none or @size == wanted.size)
}

// A variant as the seller wrote it, for showing to people.
pub data Label { item: Text, name: Text, color: Text?, size: Text? }
pub Label is Json

pub data Listing { label: Label, description: Description, price: Rupiah, stock: Stock }

// Elsewhere, a variant is known by its position in `listings`. Stored orders hold those positions,
// so `Catalog.new` must keep to the order of the items and their variants.
pub type Catalog {
  pub readonly listings: List<Listing> = [],
  by_description: Map<Description, List<Size>> = Map(),
  numbered: Set<(Text, Int)> = Set(),
}
  claim every wanted: Description {
    are_fitting(@by_description.get(wanted) else [], @listings, wanted)
  }

// `variants` has each one that fits, in order, and no others.
pub spec fn are_fitting(variants: [Size], listings: [Listing], wanted: Description) -> Bool {
  (every late in 0..variants.size {
    every early in 0..late { variants[early] < variants[late] }
  })
    and every variant: Size {
      variants.has(variant)
        == (variant < listings.size and listings[variant].description.fits(wanted))
    }
}

// The stock of each variant, by its position.
pub spec fn stocks_of(items: [Item]) -> [Stock] {
  items.flat_map(item => item.variants.map(it => it.stock))
}

pub fn Catalog.new(items: [Item]) -> Catalog {
  claim result.listings.map(it => it.stock) == stocks_of(items)

  var for_sale = Catalog {}
  for done, item in items {
    invariant for_sale.listings.map(it => it.stock) == stocks_of(items[..done])

    for at, variant in item.variants {
      invariant for_sale.listings.map(it => it.stock)
        == stocks_of(items[..done]) + item.variants[..at].map(it => it.stock)

      for_sale.add(item, variant)
    }
  }

  for_sale
}

fn Catalog.add(edit self, item: Item, variant: Variant) {
  claim @listings.map(it => it.stock) == (old @listings).map(it => it.stock) + [variant.stock]

  description = describe(item.code, variant.color, variant.size)
  Description { code, color, size } = description
  ways_to_ask = [
    Description { code },
    Description { code, color },
    Description { code, size },
    description,
  ]
  for at, way in ways_to_ask {
    invariant every wanted: Description {
      (@by_description.get(wanted) else [])
        == ((old @by_description).get(wanted) else [])
          + if ways_to_ask[..at].has(wanted) { [@listings.size] } else { [] }
    }

    edit fitting = @by_description.get_or_insert(way, [])
    if fitting.last() != @listings.size { fitting.push(@listings.size) }
  }

  for number in [color?.to_int(), size?.to_int()] {
    if number is some(found) { _ = @numbered.add((words.key(item.code), found)) }
  }

  @listings.push(Listing {
    label: Label { item: item.code, name: item.name, color: variant.color, size: variant.size },
    description,
    price: item.price,
    stock: variant.stock,
  })
}

// Returns the variants that fit, of the item that the description names.
pub fn Catalog.matching(self, wanted: Description) -> [Size] {
  claim are_fitting(result, @listings, wanted)

  variants = @by_description.get(wanted) else return []
  variants
}

// Returns none unless exactly one variant fits.
pub fn Catalog.only_match(self, wanted: Description) -> Size? {
  claim every position in 0..@listings.size {
    (result == position) == every other, listing in @listings {
      listing.description.fits(wanted) == (other == position)
    }
  }

  [variant] = @matching(wanted) else return none
  variant
}

// Returns whether the item has a size or a color that's written as this number.
pub fn Catalog.has_numbered_variant(self, code: Text?, number: Int) -> Bool {
  @numbered.has((code else return false, number))
}

// Something that would leave a buyer with no way to name a variant.
pub type Flaw = duplicate_code | duplicate_variant | uneven_variants | ambiguous_word

// Returns the first item that has a flaw, by its position.
pub fn first_flaw(items: [Item]) -> (Size, Flaw)? {
  var codes = Set<Text>(), seen = Set<Description>(), parts = Map<Text, Part>()
  for at, item in items {
    if not codes.add(words.key(item.code)) { return (at, :duplicate_code) }
    for variant in item.variants {
      if variant.shape() != item.variants[0].shape() { return (at, :uneven_variants) }

      description = describe(item.code, variant.color, variant.size)
      if not seen.add(description) { return (at, :duplicate_variant) }

      is_distinct = reserve(edit parts, description.code, :code)
        and reserve(edit parts, description.color, :color)
        and reserve(edit parts, description.size, :size)
      if not is_distinct { return (at, :ambiguous_word) }
    }
  }

  none
}

type Part = code | color | size

// Returns false if the word already names another kind of part.
fn reserve(edit parts: Map<Text, Part>, word: Text?, kind: Part) -> Bool {
  parts.get_or_insert(word else return true, kind) == kind
}

fn Variant.shape(self) -> (Bool, Bool) { (@color is none, @size is none) }
