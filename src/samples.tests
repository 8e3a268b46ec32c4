// Random tables and trees for the other tests.
import random { Rng }
import ./tree { Tree }
import ./wordlist { Meaning }

// Some words are unknown and some languages have two, and meanings differ in their number of
// classes.
pub fn random_meanings(
  edit rng: Rng,
  language_count: Size,
  count: Size,
  max_classes: Size,
) -> List<Meaning> {
  List.filled_by(count, _ => {
    class_count = rng.between(1, max_classes)
    classes = List.filled_by(class_count, class => Size(class))
    unknown_share = rng.float().powi(4)
    cells = List.filled_by(language_count, _ => {
      word_count = if rng.chance(unknown_share) { 0 } else if rng.chance(0.15) { 2 } else { 1 }
      rng.sample(classes, word_count)
    })

    Meaning { class_count, cells }
  })
}

pub fn random_tree(edit rng: Rng, language_count: Size, max_children: Size = 2) -> Tree {
  var trees = List.filled_by(language_count, language => Tree.language(language))
  while trees.size > 1 {
    rng.shuffle(edit trees)
    children = trees.split_off(trees.size - rng.between(2, min(max_children, trees.size)))
    trees.push(:family(children))
  }

  trees.remove(0)
}
