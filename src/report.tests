import ./ledger { ByLand }

// The proofs stop at Totals, so every number here differs from the others.
test "each total is written under its own name" {
  totals = Totals {
    land: ByLand { permit: 1, outside: 2, buffer: 3, protected: 4 },
    allowed: 5,
    uncertain: 6,
    violation: 7,
    breaches: ByLand { outside: 8, buffer: 9, protected: 10 },
    surveyed: 11,
  }

  expect total_lines(totals, Counts { fixes: 12, skipped: 13, gaps: 14 }).lines() == [
    "total land permit=1 outside=2 buffer=3 protected=4",
    "total verdict allowed=5 uncertain=6 violation=7",
    "total breach outside=8 buffer=9 protected=10",
    "total survey meters=11 fixes=12 skipped=13 gaps=14",
  ]
}

test "the survey's meters leave out the repeats, which come last" {
  lines = total_lines(Totals { surveyed: 11, repeated: 4 }, Counts {}, shows_repeats: true)
  expect lines.ends_with("total survey meters=7 fixes=0 skipped=0 gaps=0 repeated=4\n")
}
