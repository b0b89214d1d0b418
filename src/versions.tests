import ./draft { Draft }
import ./samples { stall }

// A comment whose reading the amendment changed, for a buyer who has A3 in red and in blue.
table example(amendment: Amendment) -> Str {
  :split_at_semua   => "batal semua, biru aja"
  :signed_shorthand => "mau D4 2"
  :phrase_cautions  => "mau S1 38,5"
}

test "an amendment changes how comments are read in its own version, and in no other" {
  amendment = each(Amendment.all)
  comments = samples.comments(["sari: mau A3 merah, biru", "sari: {example(amendment)}"])
  setup = stall([("#2", "B2")])
  for number in 2..=reading_version {
    earlier = Draft(setup, comments, Version { number: number - 1 })
    later = Draft(setup, comments, Version { number })
    expect (later.outcomes != earlier.outcomes) == (number == amendment.since)
  }
}
