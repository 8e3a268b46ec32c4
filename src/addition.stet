// Builds a starting tree, by adding the languages in a random order, each in its cheapest place.
//
// The first member of a group in that order is its *founder*. Larger groups are built first, with a
// founder standing in for each group inside them. The other members then join on the founder's
// branch, or at the forks that the group has made so far. So no outsider gets in, and no member
// gets out.
import random { Rng }
import ./groups { GroupId, Groups }
import ./packing { Packed }
import ./placement { Walker }
import ./scored_tree { ScoredTree }
import ./wordlist { Language }

type Addition { language: Language, group: GroupId, founder: Language }

pub fn starting_tree(packed: Packed, fixed: Groups, edit rng: Rng) -> ScoredTree {
  from packed

  var order = List.filled_by(packed.language_count, language => Language(language))
  rng.shuffle(edit order)
  additions = plan(order, fixed)

  var tree = ScoredTree(packed, additions[0].founder, additions[0].language), walker = Walker()
  for Addition { language, group, founder } in additions[1..] {
    rest = tree.topology.across(founder)
    tree.refresh(rest)
    walk = placement.Walk { moved: language, left: founder, right: rest, group }
    place = walker.best_place(tree, walk, 0)
    tree.add(language, place?.target else founder, group)
  }

  tree.refresh_all()
  tree
}

// Every language but the first joins the smallest of its groups that already has a founder.
fn plan(order: [Language], fixed: Groups) -> List<Addition> {
  var founders = Map<GroupId, Language>(), additions = List<Addition>()
  for language in order {
    for group in reverse fixed.of_language[language] {
      founder = founders.get_or_insert(group, language)
      if founder != language {
        additions.push(Addition { language, group, founder })
        break
      }
    }
  }

  additions.sort_by(addition => addition.group)
  additions
}
