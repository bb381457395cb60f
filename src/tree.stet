// The prefixes of several sheets, each under the nearest shorter one.
import ./sheets { Digits }

// A prefix that has no shorter one is under none.
pub type Tree { pub readonly children: Map<Digits?, List<Digits>> }

fn parent_of(prefixes: Set<Digits>, number: Digits) -> Digits? {
  if number < 10 { return none }

  // allow(deep-input): each call drops one of at most 15 digits
  if prefixes.has(number / 10) { number / 10 } else { parent_of(prefixes, number / 10) }
}

pub fn Tree.of(prefixes: Set<Digits>) -> Tree {
  Tree { children: prefixes.keys().group_by(prefix => parent_of(prefixes, prefix)) }
}
