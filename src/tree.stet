// The prefixes of several sheets, each under the nearest shorter one.
import ./sheets { Digits, Sheet }

// A prefix that has no shorter one is under none.
pub type Tree {
  pub readonly prefixes: ProofOnly<Set<Digits>>,
  pub readonly children: Map<Digits?, List<Digits>>,
}
  claim every parent, below in @children {
    every prefix in below { nearest_shorter(@prefixes, prefix) == parent }
  }
  claim every prefix in @prefixes {
    @children.get(nearest_shorter(@prefixes, prefix)) is some(below) and below.has(prefix)
  }

pub spec fn nearest_shorter(prefixes: Set<Digits>, number: Digits) -> Digits? {
  claim if result is some(parent) { parent < number and prefixes.has(parent) }

  if number < 10 { return none }
  if prefixes.has(number / 10) { number / 10 } else { nearest_shorter(prefixes, number / 10) }
}

pub spec fn Tree.holds(self, sheet: Sheet) -> Bool {
  every prefix, _ in sheet { @prefixes.has(prefix) }
}

fn parent_of(prefixes: Set<Digits>, number: Digits) -> Digits? {
  claim terminates
  claim result == nearest_shorter(prefixes, number)

  if number < 10 { return none }

  // allow(deep-input): each call drops one of at most 15 digits
  if prefixes.has(number / 10) { number / 10 } else { parent_of(prefixes, number / 10) }
}

pub fn Tree.of(prefixes: Set<Digits>) -> Tree {
  claim identical(result.prefixes, prefixes)

  Tree {
    prefixes: proof_only(prefixes),
    children: prefixes.keys().group_by(prefix => parent_of(prefixes, prefix)),
  }
}

// The nearest prefixes below this one that either sheet lists.
pub fn Tree.next_listed(self, before: Sheet, after: Sheet, prefix: Digits) -> List<Digits> {
  var found = List<Digits>()
  for child in @children.get(prefix) else [] {
    if before.has(child) or after.has(child) {
      found.push(child)
    } else {
      // allow(may-not-terminate): each call is for a longer prefix, and none has over 15 digits
      found.append(@next_listed(before, after, child))
    }
  }

  found
}
