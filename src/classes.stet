// Fitch's rule for one meaning, and what follows from it. Nothing here is ever run. The claims on
// the vector code say that each of its lanes does this.

// A set of classes, with a bit for each. An unknown word has the empty set.
pub type Classes = [u16]

pub spec fn bits(set: Classes, at: Int) -> u16 { set.get(at) else 0 }

pub spec fn is_known(set: Classes) -> Bool {
  any at in 0..set.size { bits(set, at) != 0 }
}

// The sets have a class in common.
pub spec fn meet(one: Classes, other: Classes) -> Bool {
  any at in 0..one.size { bits(one, at) & bits(other, at) != 0 }
}

// A parent gets the classes that its children share, or if there are none, all of theirs.
pub spec fn joined(left: Classes, right: Classes) -> Classes {
  opaque

  claim result.size == max(left.size, right.size)
  claim every at: Int {
    bits(result, at) == picked(bits(left, at), bits(right, at), meet(left, right))
  }

  range_list(0, max(left.size, right.size))
    .map(at => picked(bits(left, at), bits(right, at), meet(left, right)))
}

pub spec fn picked(left: u16, right: u16, shares: Bool) -> u16 {
  if shares { left & right } else { left | right }
}

pub spec fn need_a_change(left: Classes, right: Classes) -> Bool {
  is_known(left) and is_known(right) and not meet(left, right)
}

// Among a subtree's known classes, the lowest bit notes that its children's sets share no class.
pub spec fn is_open(known: Classes) -> Bool { bits(known, 0) & 1 != 0 }

pub proof fn same_bits(one: Classes, other: Classes) {
  require one.size == other.size, every at in 0..one.size { bits(one, at) == bits(other, at) }
  claim one == other
}

// The moved subtree has no class that Fitch's rule gives the branch between two others.
pub spec fn misses(moved: Classes, behind: Classes, ahead: Classes) -> Bool {
  not meet(moved, joined(behind, ahead))
}

// The moved subtree has no class that can be on a branch inside the one ahead.
pub spec fn is_shut_out(moved: Classes, behind: Classes, ahead: Classes, known: Classes) -> Bool {
  not meet(known, moved) and (misses(moved, behind, ahead) or not is_open(known))
}

pub proof fn order_is_ignored(one: Classes, other: Classes) {
  claim meet(one, other) == meet(other, one) and joined(one, other) == joined(other, one)
}
