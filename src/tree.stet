// The prefixes of several sheets, each under the nearest shorter one.
import ./sheets { Digits, Sheet }

// A prefix that has no shorter one is under none.
pub type Tree { pub readonly children: Map<Digits?, List<Digits>> }

fn parent_of(prefixes: Set<Digits>, number: Digits) -> Digits? {
  claim terminates

  if number < 10 { return none }

  // allow(deep-input): each call drops one of at most 15 digits
  if prefixes.has(number / 10) { number / 10 } else { parent_of(prefixes, number / 10) }
}

pub fn Tree.of(prefixes: Set<Digits>) -> Tree {
  Tree { children: prefixes.keys().group_by(prefix => parent_of(prefixes, prefix)) }
}

// The nearest prefixes below this one that either sheet lists.
pub fn Tree.next_listed(self, before: Sheet, after: Sheet, prefix: Digits) -> List<Digits> {
  var found = List<Digits>()
  for child in @children.get(prefix) else [] {
    if before.has(child) or after.has(child) {
      found.push(child)
    } else {
      // allow(may-not-terminate): each call is for a longer prefix, and none has over 15 digits
      found.append(@next_listed(before, after, child))
    }
  }

  found
}
