import ./samples { meaning_of, pack_unweighted }

// Otherwise a walk that was kept out of the subtree wouldn't be tried again.
test "becoming open is a change, even if the sets stay the same" {
  var subtrees = pack_unweighted(4, [meaning_of(2, [[0, 1], [0, 1], [0], [1]])])
  fork = 4
  subtrees.make_room(fork)
  subtrees.refresh(fork, 0, 1)
  before = copy subtrees.sets_of(fork)

  expect not subtrees.join(fork, 1, 0)
  expect subtrees.join(fork, 2, 3)
  expect subtrees.sets_of(fork) == before
}
