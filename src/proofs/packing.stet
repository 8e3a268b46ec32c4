// What each stage of the packing holds, and why the stages add up to the exact minimum.
part of packing

spec fn Pattern.stands_for(self, meaning: Meaning) -> Bool {
  opaque

  @class_count == shared_count(meaning)
    and @unavoidable_changes == unavoidable(meaning)
    and @first_words.size == meaning.cell_indexes.size
    and have_words(@first_words, @other_words, meaning)
}

// The two lists have the shared classes of the languages so far, and nothing else.
spec fn have_words(first_words: [u16], other_words: [(Language, Class)], meaning: Meaning) -> Bool {
  (every other in other_words {
    other.0 < first_words.size and has_bit_for(meaning, classes_of(meaning, other.0), other.1)
  })
    and every language, first in first_words {
      cell = classes_of(meaning, language)
      (first == no_word or (is_first_word(first) and has_bit_for(meaning, cell, first)))
        and every word in cell {
          if is_shared(meaning, word) {
            is_listed(first, other_words, language, bit_for(meaning, word))
          }
        }
    }
}

spec fn is_first_word(class: u16) -> Bool { class / classes_per_row < most_first_rows }

spec fn is_listed(first: u16, other_words: [(Language, Class)], language: Int, bit: Int) -> Bool {
  (first == bit and is_first_word(first))
    or any other in other_words { other.0 == language and other.1 == bit }
}

spec fn is_number_for(number: Class?, meaning: Meaning, class: Int) -> Bool {
  if number is some(bit) {
    is_shared(meaning, class) and bit == bit_for(meaning, class)
  } else {
    not is_shared(meaning, class)
  }
}

spec fn are_first_words(words: [u16], patterns: [Pattern], language: Int) -> Bool {
  words.size == patterns.size + 1
    and every i, pattern in patterns { pattern.first_words.get(language) == words[i] }
}

spec fn is_packing_order(order: [Size], patterns: [Pattern]) -> Bool {
  (every meaning in order { meaning < patterns.size })
    and (every meaning in 0..patterns.size {
      order.count(each => each == meaning) == Int(patterns[meaning].class_count >= 2)
    })
    and every j in 0..order.size {
      every i in 0..j {
        patterns[order[i]].class_count >= patterns[order[j]].class_count
      }
    }
}
