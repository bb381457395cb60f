// The difference between two sheets, row by row. Analysts send these, and notices carry them.
import ./sheets { Digits, Rate, Sheet }

// Each prefix that's edited has its new rate, or none if it's removed.
pub type Edits = Map<Digits, Rate?>

pub fn applied(sheet: Sheet, edits: Edits) -> Sheet {
  claim every prefix: Digits {
    result.get(prefix) == if edits.has(prefix) { edits[prefix] } else { sheet.get(prefix) }
  }

  var edited = copy sheet
  for prefix, new_rate in edits {
    if new_rate is some(rate) { edited[prefix] = rate } else { edited.swap_remove(prefix) }
  }

  edited
}

pub fn between(before: Sheet, after: Sheet) -> Edits {
  claim every prefix: Digits {
    result.has(prefix) == (before.get(prefix) != after.get(prefix))
  }

  claim every prefix, new_rate in result { new_rate == after.get(prefix) }

  var edits = Edits()
  for prefix in sheets.prefixes_of_either(before, after) {
    if before.get(prefix) != after.get(prefix) { edits[prefix] = after.get(prefix) }
  }

  edits
}

pub proof fn edits_reproduce_the_new_sheet(before: Sheet, after: Sheet) {
  claim applied(before, between(before, after)) == after
}
