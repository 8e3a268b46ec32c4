// Finds the cheapest branch to attach a subtree to. A search spends most of its time here.
//
// The tree is only read, so threads can share it. A walk goes outward from where the subtree was
// cut off, and carries the sets of all that's behind it. With the stored sets of what's ahead,
// those give the exact cost of each branch, without scoring the tree again.
import ./fitch { Row, empty_row }
import ./groups { GroupId, whole_table }
import ./scored_tree { ScoredTree }
import ./topology { End }

// A walk looks inside `ahead` for a place for `moved`, in the tree that's made by joining `behind`
// to `ahead`. It only passes forks of its own group, because passing any other would break a group.
pub data Walk { moved: End, behind: End, ahead: End, group: GroupId = whole_table }

// The cost is the number of changes beyond those that the two parts need by themselves.
pub data Place { target: End, cost: Int }

// A branch that's still to be tried, and the other one that leads on from the same fork.
type Visit { target: End, sibling: End, depth: Size }

// One thread's scratch space. `trail` has the sets of what's behind the walk, for each depth.
pub type Walker { trail: List<Row>, pending: List<Visit> }

pub fn Walker.new() -> Walker { Walker { trail: [], pending: [] } }

// Returns none unless some place costs less than the limit.
pub simd fn Walker.cheapest_place(edit self, tree: ScoredTree, walk: Walk, limit: Int) -> Place? {
  if limit <= 0 { return none }

  Walk { moved, behind, ahead, group } = walk
  blocks = tree.packed.blocks
  width = tree.packed.width
  moved_sets = tree.sets_of(moved)
  @trail.grow_to(width, empty_row)
  @trail[..width].copy_from(tree.sets_of(behind))
  @enter(tree, group, ahead, 1)

  var best: Place? = none, cost_to_beat = limit
  while @pending.pop() is some(Visit { target, sibling, depth }) {
    start = depth * width
    end = start + width
    @trail.grow_to(end, empty_row)

    // From here on, a branch's sets can only have classes from behind, or ones that are known
    // ahead. Most words are confined to one family, so this rules out most of the tree.
    is_promising = fitch.join_within_limit(
      blocks,
      @trail[start - width..start],
      tree.sets_of(sibling),
      edit @trail[start..end],
      moved_sets,
      tree.known_in(target),
      cost_to_beat,
    )
    if not is_promising { continue }

    cost = fitch.attachment_cost(blocks, moved_sets, @trail[start..end], tree.sets_of(target))
    if cost < cost_to_beat {
      best = Place { target, cost }
      cost_to_beat = cost
    }

    @enter(tree, group, target, depth + 1)
  }

  best
}

inline fn Walker.enter(edit self, tree: ScoredTree, group: GroupId, subtree: End, depth: Size) {
  if tree.topology.is_language(subtree) or tree.topology.group_at(subtree) != group { return }
  (left, right) = tree.topology.children(subtree)
  @pending.push(Visit { target: right, sibling: left, depth })
  @pending.push(Visit { target: left, sibling: right, depth })
}
