import ./samples { SampleSheet }

test "edits list only the rows that were added, repriced or removed" {
  before: Sheet = Map.of_pairs([(1, 0.01), (44, 0.02), (447, 0.03)])
  after: Sheet = Map.of_pairs([(1, 0.01), (44, 0.05), (33, 0.04)])
  expected: Edits = Map.of_pairs([(44, some(0.05)), (33, some(0.04)), (447, none)])
  expect between(before, after) == expected
}

test "edits reproduce the new sheet" (before: SampleSheet, after: SampleSheet) {
  expect applied(before.sheet(), between(before.sheet(), after.sheet())) == after.sheet()
}
