// Builds a starting tree, by adding the languages in a random order, each in its cheapest place.
//
// The first member of a group in that order is its *founder*. Larger groups are built first, with a
// founder standing in for each group inside them. The other members then join on the founder's
// branch, or at the forks that the group has made so far. So no outsider gets in, and no member
// gets out.
import random { Rng }
import ./groups { GroupId, Groups }
import ./placement { Walk, Walker }
import ./subtrees { Subtrees }
import ./topology { End, Topology }
import ./wordlist { Language }

type Addition { language: Language, group: GroupId, founder: Language }

// A tree that's being built. Each language's walk starts from one branch, the *hub*, so a fork only
// keeps the sets of the end that faces it. The hub moves a step toward each new language, which
// keeps it near the middle of the tree, and so keeps the walks short.
type Growth {
  topology: Topology,
  hub: End,                   // the end that leads away from the group's founder
  toward_hub: List<End>,      // for each fork
  toward_founder: List<End>,  // for each fork, the founder of its own group
}

// Only the languages' sets are left as they were.
pub fn starting_tree(edit subtrees: Subtrees, fixed: Groups, edit rng: Rng) -> Topology {
  var order = List.filled_by(subtrees.language_count, language => Language(language))
  rng.shuffle(edit order)
  additions = plan(order, fixed)

  first = additions[0]
  topology = Topology(order.size, first.founder, first.language)
  var growth = Growth { topology, hub: first.language, toward_hub: [], toward_founder: [] }
  var walker = Walker(), last_group = first.group
  for addition in additions[1..] {
    Addition { language, group, founder } = addition
    if group != last_group { growth.move_hub_to(edit subtrees, founder) }
    last_group = group

    walk = Walk {
      moved: language,
      left: growth.topology.across(growth.hub),
      right: growth.hub,
      group,
    }

    place = walker.place_for_new(growth.topology, subtrees, walk, growth.toward_founder)
    growth.add(edit subtrees, addition, place)
  }

  growth.topology
}

// The place is the end that leads away from the founder.
simd fn Growth.add(edit self, edit subtrees: Subtrees, addition: Addition, place: End) {
  Addition { language, group, founder } = addition
  rest = @topology.across(place)
  faces_hub = @topology.is_language(place) or @toward_hub[@topology.fork_of(place)] == place
  @topology.add(language, if rest == founder { founder } else { place }, group)

  fork = @topology.across(language)
  subtrees.make_room(fork)
  for end in [@topology.across(place), @topology.across(rest)] {
    subtrees.give_room(end, subtrees.room_of(fork))
  }

  @toward_founder.push(@topology.across(rest))
  @toward_hub.push(@topology.across(if faces_hub { rest } else { place }))
  if place == @hub { @hub = @topology.across(rest) }

  // Every subtree on the way to the hub gains the language's classes, but few of their sets change.
  var below = language, end = @above(language), has_changed = true
  while not @is_at_hub(end) {
    (left, right) = @topology.children(end)
    if has_changed {
      has_changed = subtrees.join(end, left, right) or below == language
    }

    if below == language {
      subtrees.unite(end, left, right)
    } else {
      subtrees.unite(end, end, language)
    }

    (below, end) = (end, @above(end))
  }

  @turn_toward(edit subtrees, below)
  turned = @topology.across(below)
  @hub = if @toward_founder[@topology.fork_of(turned)] == turned { turned } else { below }
}

simd fn Growth.move_hub_to(edit self, edit subtrees: Subtrees, founder: Language) {
  var path = List<End>(), end = founder
  while not @is_at_hub(end) {
    path.push(end)
    end = @above(end)
  }

  for below in reverse path { @turn_toward(edit subtrees, below) }
  @hub = @topology.across(founder)
}

inline fn Growth.is_at_hub(self, end: End) -> Bool { end == @hub or @topology.across(end) == @hub }

// Returns the next subtree on the way to the hub.
inline fn Growth.above(self, end: End) -> End {
  @toward_hub[@topology.fork_of(@topology.across(end))]
}

// Has the fork above a subtree face that subtree.
inline fn Growth.turn_toward(edit self, edit subtrees: Subtrees, below: End) {
  end = @topology.across(below)
  @toward_hub[@topology.fork_of(end)] = end
  (left, right) = @topology.children(end)
  _ = subtrees.join(end, left, right)
  subtrees.unite(end, left, right)
}

// Every language but the first joins the smallest of its groups that already has a founder.
fn plan(order: [Language], fixed: Groups) -> List<Addition> {
  var founders = Map<GroupId, Language>(), additions = List<Addition>()
  for language in order {
    for group in reverse fixed.of_language[language] {
      founder = founders.get_or_insert(group, language)
      if founder != language {
        additions.push(Addition { language, group, founder })
        break
      }
    }
  }

  additions.sort_by(addition => addition.group)
  additions
}
