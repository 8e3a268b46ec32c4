// A tree that's being built, one language at a time.
//
// Each language's walk starts from one branch, the *hub*, so a fork only keeps the sets of the end
// that faces it. The hub moves a step toward each new language, which keeps it near the middle of
// the tree, and so keeps the walks short.
//
// Of places that tie, the one that's taken is the first in an order that starts at the group's
// founder, and has each branch before those below it, and left before right.
import ./groups { GroupId }
import ./placement { Visit, Walk, Walker }
import ./subtrees { Subtrees }
import ./topology { End, Topology }
import ./wordlist { Language }

pub data Addition { language: Language, group: GroupId, founder: Language }

pub type Growth {
  pub readonly topology: Topology,
  group: GroupId,
  hub: End,                   // the end that leads away from the group's founder
  toward_hub: List<End>,      // for each fork
  toward_founder: List<End>,  // for each fork, the founder of its own group
  branch_counts: List<Int>,   // for each end that faces the hub, with its own branch
  walker: Walker,
  leads: List<Lead>,
}

// A visit, with its branch's position in the order for ties. The hub is at 0.
type Lead { visit: Visit, position: Int, has_founder: Bool }

type Choice { place: End, cost: Int, position: Int }

pub fn Growth.new(language_count: Size, first: Addition) -> Growth {
  Growth {
    topology: Topology(language_count, first.founder, first.language),
    group: first.group,
    hub: first.language,
    toward_hub: [],
    toward_founder: [],
    branch_counts: List.filled(topology.full_end_count(language_count), 1),
    walker: Walker(),
    leads: [],
  }
}

// A group's additions have to come one after another.
pub simd fn Growth.add(edit self, edit subtrees: Subtrees, addition: Addition) {
  if replace(edit @group, addition.group) != addition.group {
    @move_hub_to(edit subtrees, addition.founder)
  }

  place = @cheapest_place(subtrees, addition.language)
  @attach(edit subtrees, addition, place)
}

// Returns the end that leads away from the founder. It follows the more promising way first, which
// nearly always rules out the other.
simd fn Growth.cheapest_place(edit self, subtrees: Subtrees, language: Language) -> End {
  walk = Walk { moved: language, left: @topology.across(@hub), right: @hub, group: @group }
  (rest, hub) = placement.first_visits(subtrees, walk)
  var one = Lead { visit: rest, position: 0, has_founder: true }
  var other = Lead { visit: hub, position: 0, has_founder: false }
  var best = Choice { place: @hub, cost: hub.costs.on_branch, position: 0 }
  loop {
    var lead = copy one
    if other.visit.costs.inside < one.visit.costs.inside { swap(edit lead, edit other) }
    if @is_worth_entering(other, best) { @leads.push(other) }
    while not @is_worth_entering(lead, best) { lead = @leads.pop() else return best.place }

    (left, right) = @walker.enter(@topology, subtrees, language, lead.visit)
    (one, other) = if lead.has_founder {
      @leads_toward_founder(lead, left, right)
    } else {
      (
        Lead { visit: left, position: lead.position + 1, has_founder: false },
        Lead {
          visit: right,
          position: lead.position + 1 + @branch_counts[left.target],
          has_founder: false,
        },
      )
    }

    @consider(one, edit best)
    @consider(other, edit best)
  }
}

inline fn Growth.consider(self, lead: Lead, edit best: Choice) {
  Lead { visit, position, has_founder } = lead
  if visit.costs.on_branch < best.cost + Int(position < best.position) {
    place = if has_founder { @topology.across(visit.target) } else { visit.target }
    best = Choice { place, cost: visit.costs.on_branch, position }
  }
}

inline fn Growth.is_worth_entering(self, lead: Lead, best: Choice) -> Bool {
  wins_ties = lead.has_founder | (lead.position < best.position)
  lead.visit.costs.inside < best.cost + Int(wins_ties)
    and @topology.is_fork_of(lead.visit.target, @group)
}

// Returns the way on to the founder, and then the subtree beside it.
inline fn Growth.leads_toward_founder(self, from: Lead, left: Visit, right: Visit) -> (Lead, Lead) {
  fork = from.visit.target
  way_back = @toward_founder[@topology.fork_of(fork)]
  (onward, aside) = if @topology.across(way_back) == left.target {
    (left, right)
  } else {
    (right, left)
  }

  // Seen from the founder, the subtree aside is either just before all that's behind, or just
  // after.
  is_before = @topology.children(way_back).0 == aside.target
  skipped = if is_before { @branch_counts[aside.target] } else { 0 }
  behind = @topology.branch_count() + 1 - @branch_counts[fork]
  (
    Lead { visit: onward, position: from.position - skipped - 1, has_founder: true },
    Lead {
      visit: aside,
      position: from.position + (if is_before { -skipped } else { behind }),
      has_founder: false,
    },
  )
}

// The place is the end that leads away from the founder.
inline fn Growth.attach(edit self, edit subtrees: Subtrees, addition: Addition, place: End) {
  Addition { language, group, founder } = addition
  rest = @topology.across(place)
  faces_hub = @topology.is_language(place) or @toward_hub[@topology.fork_of(place)] == place
  @topology.add(language, if rest == founder { founder } else { place }, group)

  fork = @topology.across(language)
  subtrees.make_room(fork)
  for end in [@topology.across(place), @topology.across(rest)] {
    subtrees.give_room(end, subtrees.room_of(fork))
  }

  @toward_founder.push(@topology.across(rest))
  @toward_hub.push(@topology.across(if faces_hub { rest } else { place }))
  if place == @hub { @hub = @topology.across(rest) }

  // Every subtree on the way to the hub gains the language's classes, but few of their sets change.
  var below = language, end = @above(language), has_changed = true
  while not @is_at_hub(end) {
    (left, right) = @topology.children(end)
    if below == language {
      subtrees.refresh(end, left, right)
    } else {
      subtrees.add_known(end, language)
      if has_changed { has_changed = subtrees.join(end, left, right) }
    }

    @count_branches(end)
    (below, end) = (end, @above(end))
  }

  @turn_toward(edit subtrees, below)
  turned = @topology.across(below)
  @hub = if @toward_founder[@topology.fork_of(turned)] == turned { turned } else { below }
}

simd fn Growth.move_hub_to(edit self, edit subtrees: Subtrees, founder: Language) {
  var path = List<End>(), end = founder
  while not @is_at_hub(end) {
    path.push(end)
    end = @above(end)
  }

  for below in reverse path { @turn_toward(edit subtrees, below) }
  @hub = @topology.across(founder)
}

inline fn Growth.is_at_hub(self, end: End) -> Bool { end == @hub or @topology.across(end) == @hub }

// Returns the next subtree on the way to the hub.
inline fn Growth.above(self, end: End) -> End {
  @toward_hub[@topology.fork_of(@topology.across(end))]
}

// Has the fork above a subtree face that subtree.
inline fn Growth.turn_toward(edit self, edit subtrees: Subtrees, below: End) {
  end = @topology.across(below)
  @toward_hub[@topology.fork_of(end)] = end
  (left, right) = @topology.children(end)
  subtrees.refresh(end, left, right)
  @count_branches(end)
}

inline fn Growth.count_branches(edit self, end: End) {
  (left, right) = @topology.children(end)
  @branch_counts[end] = 1 + @branch_counts[left] + @branch_counts[right]
}
