import ../rules/dj { chat }

// No couple can leave on one record today, since every pair who share one quarrel over it.
test "a photograph names both records of a talk, or the one that its two guests shared" {
  expect records_of(chat(:mo, :telephone, :geoff, :mirrorball, 0))
    == "between Neon Telephone and Mirrorball Heart"
  expect records_of(chat(:mo, :telephone, :tom, :telephone, 0)) == "to Neon Telephone"
}
