// Fitch's rule for one meaning, and what follows from it. Nothing here is ever run. The claims on
// the vector code say that each of its lanes does this.

// A set of classes, with a bit for each. An unknown word has the empty set.
pub type Classes = [u16]

pub spec fn bits(set: Classes, at: Int) -> u16 { set.get(at) else 0 }

pub spec fn is_known(set: Classes) -> Bool {
  any at in 0..set.size { bits(set, at) != 0 }
}

// The sets have a class in common.
pub spec fn meet(one: Classes, other: Classes) -> Bool {
  any at in 0..one.size { bits(one, at) & bits(other, at) != 0 }
}

// A parent gets the classes that its children share, or if there are none, all of theirs.
pub spec fn joined(left: Classes, right: Classes) -> Classes {
  opaque

  claim result.size == max(left.size, right.size)
  claim every at: Int {
    bits(result, at) == picked(bits(left, at), bits(right, at), meet(left, right))
  }

  range_list(0, max(left.size, right.size))
    .map(at => picked(bits(left, at), bits(right, at), meet(left, right)))
}

pub spec fn picked(left: u16, right: u16, shares: Bool) -> u16 {
  if shares { left & right } else { left | right }
}

pub spec fn need_a_change(left: Classes, right: Classes) -> Bool {
  is_known(left) and is_known(right) and not meet(left, right)
}

// Among a subtree's known classes, the lowest bit notes that its children's sets share no class.
pub spec fn is_open(known: Classes) -> Bool { bits(known, 0) & 1 != 0 }

// The moved subtree has no class that Fitch's rule gives the branch between two others.
pub spec fn misses(moved: Classes, behind: Classes, ahead: Classes) -> Bool {
  not meet(moved, joined(behind, ahead))
}

// The moved subtree has no class that can be on a branch inside the one ahead.
pub spec fn is_shut_out(moved: Classes, behind: Classes, ahead: Classes, known: Classes) -> Bool {
  not meet(known, moved) and (misses(moved, behind, ahead) or not is_open(known))
}

pub proof fn order_is_ignored(one: Classes, other: Classes) {
  claim meet(one, other) == meet(other, one) and joined(one, other) == joined(other, one)
}

pub spec fn all_meet(a: Classes, b: Classes, c: Classes) -> Bool {
  any at in 0..a.size { bits(a, at) & (bits(b, at) & bits(c, at)) != 0 }
}

// The changes that it takes to join `b` with `c`, and then `a` with them.
pub spec fn changes_among(a: Classes, b: Classes, c: Classes) -> Int {
  Int(need_a_change(b, c)) + Int(need_a_change(a, joined(b, c)))
}

// It makes no difference which two of a fork's three subtrees are joined first.
pub proof fn root_is_ignored(a: Classes, b: Classes, c: Classes) {
  claim changes_among(a, b, c) == changes_among(b, a, c)
  claim changes_among(a, b, c) == changes_among(a, c, b)

  meeting_a_parent(a, b, c)
  meeting_a_parent(b, a, c)
  order_is_ignored(a, b)
  order_is_ignored(a, c)
  prove all_meet(a, b, c) == all_meet(b, a, c)
  prove if all_meet(a, b, c) { meet(a, b) and meet(a, c) and meet(b, c) }
  parent_is_known(a, c)
  parent_is_known(b, c)
}

pub proof fn parent_is_known(left: Classes, right: Classes) {
  claim is_known(joined(left, right)) == (is_known(left) or is_known(right))
  claim if meet(left, right) { is_known(left) and is_known(right) }
}

proof fn meeting_a_parent(set: Classes, left: Classes, right: Classes) {
  claim meet(set, joined(left, right))
    == if meet(left, right) {
      all_meet(set, left, right)
    } else {
      meet(set, left) or meet(set, right)
    }
}

// The changes that it takes to pair `a` with `b`, and `c` with `d`, and to join the pairs.
pub spec fn changes_in_pairs(a: Classes, b: Classes, c: Classes, d: Classes) -> Int {
  Int(need_a_change(a, b))
    + Int(need_a_change(c, d))
    + Int(need_a_change(joined(a, b), joined(c, d)))
}

// `first` has a class that two of the others have.
pub spec fn meets_two(first: Classes, a: Classes, b: Classes, c: Classes) -> Bool {
  any at in 0..first.size {
    bits(first, at) & majority(bits(a, at), bits(b, at), bits(c, at)) != 0
  }
}

pub spec fn majority(a: u16, b: u16, c: u16) -> u16 { (a & b) | ((a | b) & c) }

// Next to `a`, `first` has a match that it doesn't have at the fork of the three.
pub spec fn gains(first: Classes, a: Classes, b: Classes, c: Classes) -> Bool {
  meet(first, a) and meet(b, c) and not all_meet(a, b, c) and not meets_two(first, a, b, c)
}

// So pairings differ only by their gains.
pub proof fn gains_tell_pairings_apart(first: Classes, a: Classes, b: Classes, c: Classes) {
  claim changes_in_pairs(first, a, b, c) + Int(gains(first, a, b, c))
    == changes_in_pairs(first, b, a, c) + Int(gains(first, b, a, c))
  claim changes_in_pairs(first, a, b, c) + Int(gains(first, a, b, c))
    == changes_in_pairs(first, c, a, b) + Int(gains(first, c, a, b))

  pairing_by_gain(first, a, b, c)
  pairing_by_gain(first, b, a, c)
  pairing_by_gain(first, c, a, b)
  fork_is_unordered(first, a, b, c)
  root_is_ignored(a, b, c)
  root_is_ignored(c, a, b)
}

spec fn meets_fork(first: Classes, a: Classes, b: Classes, c: Classes) -> Bool {
  opaque

  if all_meet(a, b, c) {
    four_meet(first, a, b, c)
  } else if meet(a, b) or meet(a, c) or meet(b, c) {
    meets_two(first, a, b, c)
  } else {
    meet(first, a) or meet(first, b) or meet(first, c)
  }
}

pub proof fn three_are_unordered(first: Classes, a: Classes, b: Classes, c: Classes) {
  claim all_meet(a, b, c) == all_meet(b, a, c) and all_meet(a, b, c) == all_meet(c, a, b)
  claim meets_two(first, a, b, c) == meets_two(first, b, a, c)
  claim meets_two(first, a, b, c) == meets_two(first, c, a, b)
}

proof fn fork_is_unordered(first: Classes, a: Classes, b: Classes, c: Classes) {
  claim meets_fork(first, a, b, c) == meets_fork(first, b, a, c)
  claim meets_fork(first, a, b, c) == meets_fork(first, c, a, b)

  three_are_unordered(first, a, b, c)
  order_is_ignored(a, b)
}

proof fn match_by_gain(first: Classes, a: Classes, b: Classes, c: Classes) {
  claim Int(meet(first, joined(a, joined(b, c))))
    == Int(meets_fork(first, a, b, c)) + Int(gains(first, a, b, c))

  meeting_a_parent(a, b, c)
  meeting_a_parent(first, a, joined(b, c))
  meeting_a_parent(first, b, c)
  meeting_two(first, a, b, c)
  all_meeting_a_parent(first, a, b, c)
  prove if all_meet(first, a, b) { meet(first, a) and meet(a, b) }
  prove if all_meet(first, a, c) { meet(first, a) and meet(a, c) }
}

spec fn four_meet(first: Classes, a: Classes, b: Classes, c: Classes) -> Bool {
  any at in 0..first.size {
    bits(first, at) & (bits(a, at) & (bits(b, at) & bits(c, at))) != 0
  }
}

proof fn meeting_two(first: Classes, a: Classes, b: Classes, c: Classes) {
  claim meets_two(first, a, b, c)
    == (all_meet(first, a, b) or all_meet(first, a, c) or all_meet(first, b, c))
}

proof fn all_meeting_a_parent(first: Classes, a: Classes, b: Classes, c: Classes) {
  claim all_meet(first, a, joined(b, c))
    == if meet(b, c) {
      four_meet(first, a, b, c)
    } else {
      all_meet(first, a, b) or all_meet(first, a, c)
    }

  prove every at in 0..first.size {
    (f, x, y, z) = (bits(first, at), bits(a, at), bits(b, at), bits(c, at))
    (f & (x & bits(joined(b, c), at)) != 0)
      == if meet(b, c) { f & (x & (y & z)) != 0 } else { f & (x & y) != 0 or f & (x & z) != 0 }
  }
}

proof fn pairing_by_gain(first: Classes, a: Classes, b: Classes, c: Classes) {
  claim changes_in_pairs(first, a, b, c)
      + Int(gains(first, a, b, c))
      + Int(meets_fork(first, a, b, c))
    == changes_among(a, b, c) + Int(is_known(first) and (is_known(a) or is_known(b) or is_known(c)))

  match_by_gain(first, a, b, c)
  root_is_ignored(joined(b, c), first, a)
  order_is_ignored(joined(first, a), joined(b, c))
  parent_is_known(b, c)
  parent_is_known(a, joined(b, c))
  parent_is_known(first, joined(a, joined(b, c)))
}

pub spec fn has(set: Classes, class: Int) -> Bool {
  claim if result { class < 16 * set.size }

  class >= 0 and (bits(set, class / 16) >> (class % 16)) & 1 == 1
}

// A class that's in both sets, if they meet.
pub spec fn shared_class(one: Classes, other: Classes) -> Int {
  opaque

  claim if meet(one, other) { has(one, result) and has(other, result) }
  claim 0 <= result

  at = range_list(0, one.size).find_where(at => bits(one, at) & bits(other, at) != 0) else 0
  16 * at + (bits(one, at) & bits(other, at)).trailing_zeros()
}

// The rule, a class at a time.
pub proof fn class_in_parent(left: Classes, right: Classes, class: Int) {
  claim has(joined(left, right), class)
    == if meet(left, right) {
      has(left, class) and has(right, class)
    } else {
      has(left, class) or has(right, class)
    }

  claim if has(left, class) and has(right, class) { meet(left, right) }
  claim if has(left, class) { is_known(left) }
  claim if has(right, class) { is_known(right) }
}

pub spec fn some_class(set: Classes) -> Int {
  opaque

  claim if is_known(set) { has(set, result) }

  prove is_known(set) == meet(set, set)

  shared_class(set, set)
}

// A subtree's known classes, without the note of whether it's open.
pub spec fn known_bits(known: Classes, at: Int) -> u16 {
  if at == 0 { bits(known, at) & 0xfffe } else { bits(known, at) }
}

// A fork's known classes include a child's, and the child's own set.
pub spec fn covers(known: Classes, child_known: Classes, child: Classes) -> Bool {
  every at in 0..max(child_known.size, child.size) {
    (known_bits(child_known, at) | bits(child, at)) & ~known_bits(known, at) == 0
  }
}

// Like `is_shut_out`, but it holds all the way down.
pub spec fn stays_out(moved: Classes, behind: Classes, ahead: Classes, known: Classes) -> Bool {
  opaque

  (every at in 0..moved.size { known_bits(known, at) & bits(moved, at) == 0 })
    and (misses(moved, behind, ahead) or not is_open(known))
}

pub proof fn shut_out_stays_out(moved: Classes, behind: Classes, ahead: Classes, known: Classes) {
  claim if is_shut_out(moved, behind, ahead, known) { stays_out(moved, behind, ahead, known) }
}

// This is why a walk may skip a subtree. What's shut out of a fork misses on a child's branch, and
// is shut out of that child too.
pub proof fn stays_out_of_a_child(
  moved: Classes,
  behind: Classes,
  known: Classes,
  child: Classes,
  child_known: Classes,
  sibling: Classes,
  sibling_known: Classes,
) {
  require covers(known, child_known, child),
    covers(known, sibling_known, sibling),
    is_open(known) != meet(child, sibling)
  require stays_out(moved, behind, joined(child, sibling), known)
  claim misses(moved, joined(behind, sibling), child)
    and stays_out(moved, joined(behind, sibling), child, child_known)

  misses_what_is_covered(moved, known, child_known, child)
  misses_on_a_child(moved, behind, child, sibling)
}

proof fn misses_what_is_covered(
  moved: Classes,
  known: Classes,
  child_known: Classes,
  child: Classes,
) {
  require covers(known, child_known, child),
    every at in 0..moved.size { known_bits(known, at) & bits(moved, at) == 0 }
  claim not meet(moved, child)
    and every at in 0..moved.size { known_bits(child_known, at) & bits(moved, at) == 0 }
}

proof fn misses_on_a_child(moved: Classes, behind: Classes, child: Classes, sibling: Classes) {
  require not meet(moved, child), not meet(moved, sibling)
  require meet(child, sibling) or misses(moved, behind, joined(child, sibling))
  claim misses(moved, joined(behind, sibling), child)

  meeting_a_parent(moved, joined(behind, sibling), child)
  meeting_a_parent(moved, behind, sibling)
  meeting_a_parent(child, behind, sibling)
  meeting_a_parent(behind, child, sibling)
  meeting_a_parent(moved, behind, joined(child, sibling))
  order_is_ignored(child, joined(behind, sibling))
  order_is_ignored(child, behind)
  prove if all_meet(moved, joined(behind, sibling), child) { meet(moved, child) }
  prove if all_meet(moved, behind, sibling) { meet(moved, sibling) }
}
