import ./samples { item, variants }

test "a description finds the variants that fit it" {
  sample = samples.catalog_of_items()
  expect sample.matching(describe("a3", "BIRU  muda", none)) == [2]
  expect sample.matching(describe("C7", none, "m")) == [4, 6]
  expect sample.matching(describe("B1", "merah", none)).is_empty()
  expect sample.matching(describe("Z9", none, none)).is_empty()
}

test "every variant has to have a name of its own" {
  expect first_flaw(samples.items()) is none

  red = item("A1", variants("merah"))
  expect first_flaw([red, item("a1", variants("biru"))]) is some((1, :duplicate_code))
  expect first_flaw([item("A1", variants("merah", "M") + variants("Merah", "m"))])
    is some((0, :duplicate_variant))
  expect first_flaw([item("A1", variants("merah", "M") + variants("merah"))])
    is some((0, :uneven_variants))
  expect first_flaw([red, item("merah")]) is some((1, :ambiguous_word))
}

expect is_code("GM12") and not is_code("") and not is_code("12") and not is_code("A 3")
