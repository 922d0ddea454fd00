// The terms in which each stage of a batch says what it kept.
part of batch

// Whether looking up each of `numbered` in `values` gives `pairs`.
spec fn are_pairs_of(numbered: [Pair], values: [u32], pairs: [Pair]) -> Bool {
  numbered.size == pairs.size and every at, pair in numbered {
    values.get(pair.first) == pairs[at].first and values.get(pair.second) == pairs[at].second
  }
}

spec fn words_at(listings: Rows<u32>, start: Size, size: Size) -> [u32] {
  opaque

  if start + size <= listings.items.size { listings.items[start..start + size] } else { [] }
}

spec fn is_head_of(head: [u32; lanes], words: [u32], size: Size) -> Bool {
  opaque

  words.size == size
    and ascends(words)
    and every lane in 0..min(size, lanes) { head[lane] == words[lane] }
}

spec fn WordSet.all(self, listings: Rows<u32>) -> [u32] { words_at(listings, @start, @size) }

spec fn WordSet.is_valid(self, listings: Rows<u32>) -> Bool {
  is_head_of(@head, @all(listings), @size)
}

spec fn are_sets_of(set_of: [u32], sets: [WordSet], members: [u32], listings: Rows<u32>) -> Bool {
  set_of.size == members.size and every at, number in set_of {
    number < sets.size and sets[number].all(listings) == words_in(listings, members[at])
  }
}

spec fn are_questions_of(
  question_of: [u32],
  questions: [Pair],
  set_of: [u32],
  member_pairs: [Pair],
) -> Bool {
  question_of.size == member_pairs.size and every at, pair in member_pairs {
    questions.get(question_of[at]) is some(question)
      and set_of.get(pair.first) == question.first
      and set_of.get(pair.second) == question.second
  }
}

spec fn are_overlaps_of(
  overlaps: [Overlap],
  questions: [Pair],
  sets: [WordSet],
  listings: Rows<u32>,
) -> Bool {
  overlaps.size == questions.size and every at, question in questions {
    question.first < sets.size
      and question.second < sets.size
      and overlaps[at].is_of(
        sets[question.first].all(listings),
        sets[question.second].all(listings),
      )
  }
}
