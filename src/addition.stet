// Builds a starting tree, by adding the languages in a random order, each in its cheapest place.
//
// The first member of a group in that order is its *founder*. Larger groups are built first, with a
// founder standing in for each group inside them. The other members then join on the founder's
// branch, or at the forks that the group has made so far. So no outsider gets in, and no member
// gets out.
import random { Rng }
import ./groups { GroupId, Groups }
import ./growth { Addition, Growth }
import ./subtrees { Subtrees }
import ./topology { Topology }
import ./wordlist { Language }

// Only the languages' sets are left as they were.
pub fn starting_tree(edit subtrees: Subtrees, fixed: Groups, edit rng: Rng) -> Topology {
  claim subtrees.table == (old subtrees).table

  var order = List.filled_by(subtrees.language_count, language => Language(language))
  rng.shuffle(edit order)
  additions = plan(order, fixed)

  var growth = Growth(order.size, additions[0])
  for addition in additions[1..] { growth.add(edit subtrees, addition) }
  growth.topology
}

// Every language but the first joins the smallest of its groups that already has a founder.
fn plan(order: [Language], fixed: Groups) -> List<Addition> {
  var founders = Map<GroupId, Language>(), additions = List<Addition>()
  for language in order {
    for group in reverse fixed.of_language[language] {
      founder = founders.get_or_insert(group, language)
      if founder != language {
        additions.push(Addition { language, group, founder })
        break
      }
    }
  }

  additions.sort_by(addition => addition.group)
  additions
}
