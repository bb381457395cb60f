// The prefixes of several sheets, each under the nearest shorter one.
import ./ranges
import ./sheets { Digits, Sheet }

// A prefix that has no shorter one is under none.
pub type Tree {
  pub readonly prefixes: ProofOnly<Set<Digits>>,
  pub readonly children: Map<Digits?, List<Digits>>,
}
  claim every parent, below in @children {
    every prefix in below {
      @prefixes.has(prefix) and nearest_shorter(@prefixes, prefix) == parent
    }
  }
  claim every prefix in @prefixes {
    @children.get(nearest_shorter(@prefixes, prefix)) is some(below) and below.has(prefix)
  }

pub spec fn nearest_shorter(prefixes: Set<Digits>, number: Digits) -> Digits? {
  claim if result is some(parent) { parent < number and prefixes.has(parent) }

  if number < 10 { return none }
  if prefixes.has(number / 10) { number / 10 } else { nearest_shorter(prefixes, number / 10) }
}

pub spec fn Tree.holds(self, sheet: Sheet) -> Bool {
  every prefix, _ in sheet { @prefixes.has(prefix) }
}

fn parent_of(prefixes: Set<Digits>, number: Digits) -> Digits? {
  claim terminates
  claim result == nearest_shorter(prefixes, number)

  if number < 10 { return none }

  // allow(deep-input): each call drops one of at most 15 digits
  if prefixes.has(number / 10) { number / 10 } else { parent_of(prefixes, number / 10) }
}

pub fn Tree.of(prefixes: Set<Digits>) -> Tree {
  claim identical(result.prefixes, prefixes)

  Tree {
    prefixes: proof_only(prefixes),
    children: prefixes.keys().group_by(prefix => parent_of(prefixes, prefix)),
  }
}

// The number is longer than the prefix and starts with it, and neither sheet lists one in between.
pub spec fn is_next_below(before: Sheet, after: Sheet, prefix: Digits, number: Digits) -> Bool {
  if number < 10 { return false }
  shorter = number / 10
  shorter == prefix
    or (not before.has(shorter)
      and not after.has(shorter)
      and is_next_below(before, after, prefix, shorter))
}

// The nearest prefixes below this one that either sheet lists.
pub fn Tree.next_listed(self, before: Sheet, after: Sheet, prefix: Digits) -> List<Digits> {
  proved require @holds(before) and @holds(after) and @prefixes.has(prefix)
  claim every other: Digits {
    result.has(other)
      == ((before.has(other) or after.has(other)) and is_next_below(before, after, prefix, other))
  }

  var found = List<Digits>()
  below = @children.get(prefix) else []
  for at, child in below {
    invariant every other: Digits {
      found.has(other)
        == ((before.has(other) or after.has(other))
          and any done in below[..at] { leads_to(before, after, done, other) })
    }

    if before.has(child) or after.has(child) {
      found.push(child)
    } else {
      // allow(may-not-terminate): each call is for a longer prefix, and none has over 15 digits
      found.append(@next_listed(before, after, child))
    }
  }

  prove every other: Digits {
    if @prefixes.has(other) {
      is_next_below(before, after, prefix, other)
        == any child in below { leads_to(before, after, child, other) }
    }
  } by {
    is_reached_by_a_child(self, before, after, prefix, below, other)
  }

  found
}

spec fn leads_to(before: Sheet, after: Sheet, child: Digits, number: Digits) -> Bool {
  child == number
    or (not before.has(child)
      and not after.has(child)
      and is_next_below(before, after, child, number))
}

proof fn is_reached_by_a_child(
  tree: Tree,
  before: Sheet,
  after: Sheet,
  prefix: Digits,
  below: [Digits],
  number: Digits,
) {
  require tree.holds(before), tree.holds(after), tree.prefixes.has(prefix)
  require every child: Digits {
    below.has(child)
      == (tree.prefixes.has(child) and nearest_shorter(tree.prefixes, child) == prefix)
  }

  claim is_next_below(before, after, prefix, number)
    == (nearest_shorter(tree.prefixes, number) == prefix
      or any child in below { leads_to(before, after, child, number) })

  if number >= 10 {
    is_reached_by_a_child(tree, before, after, prefix, below, number / 10)
  }
}

pub proof fn next_below_is_in_range(before: Sheet, after: Sheet, prefix: Digits, number: Digits) {
  require before.has(prefix) or after.has(prefix)
  claim is_next_below(before, after, prefix, number)
    == (number >= 10 and ranges.nearest_listed(before, after, number / 10) == prefix)

  if number >= 10 { next_below_is_in_range(before, after, prefix, number / 10) }
}
