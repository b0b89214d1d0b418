// The ways in which releases have read comments. README.md, under Upgrades, says why they're kept.

// Add 1 to this in any release that would make a different draft of the same sale, and add a row to
// `Amendment`.
pub const reading_version = 3

// What each version after the first changed.
pub table Amendment | since: Int {
  // "batal semua, biru aja" is unclear, as "batal A3, biru aja" already was.
  split_at_semua    | 2

  // Shorthand such as "#2" applies only as it's typed, and no longer replaces a plain 2.
  signed_shorthand  | 3

  // A change beside a claim, "this one", "the other one" and joined numbers are unclear.
  phrase_cautions   | 3
}

pub data Version { number: Int }

pub const current = Version { number: reading_version }

// How a sale that was committed without a snapshot is read, so that no upgrade changes its views.
pub const without_snapshot = Version { number: 1 }

pub fn Version.has(self, amendment: Amendment) -> Bool { @number >= amendment.since }
