// Numbers the catalog's words from the rarest to the commonest.
import ./old_module { Words }
import ../similarity { is_ascending, shared }

// Returns each listing's words as their numbers, with its rarest word first.
pub fn rank_words(listings: [Words]) -> List<List<Size>> {
  claim result.size == listings.size
  claim every at, ranks in result { is_ascending(ranks) and ranks.size == listings[at].size }

  // Numbering changes no score.
  claim every a in 0..listings.size {
    every b in 0..listings.size {
      shared(result[a], result[b]) == shared(listings[a], listings[b])
    }
  }

  rank_of = rank_vocabulary(listings)
  ranked = listings.map(words => number_words(words, rank_of))
  prove every a in 0..listings.size {
    every b in 0..listings.size {
      shared(ranked[a], ranked[b]) == shared(listings[a], listings[b])
    }
  } by {
    numbering_keeps_shared(ranked[a], listings[a], ranked[b], listings[b], rank_of)
  }

  ranked
}

// Words that are equally rare are numbered in the order in which they first appear.
fn rank_vocabulary(listings: [Words]) -> Map<Text, Size> {
  claim is_one_to_one(result)

  var uses = Map<Text, Int>()
  for words in listings {
    for word in words { uses.increment(word) }
  }

  rarest_first = uses.entry_list().sorted_by(entry => entry.value)
  var rank_of = Map<Text, Size>()
  for rank, entry in rarest_first {
    invariant every word, given in rank_of { given < rank and rarest_first[given].key == word }

    rank_of[entry.key] = rank
  }

  rank_of
}

fn number_words(words: Words, rank_of: Map<Text, Size>) -> List<Size> {
  proved require is_one_to_one(rank_of)
  claim is_numbering(result, words, rank_of)

  proof words_are_distinct(words)
  words.map(word => rank_of[word]).sorted()
}

spec fn number_of(rank_of: Map<Text, Size>, word: Text) -> Size { rank_of.get(word) else 0 }

spec fn is_one_to_one(rank_of: Map<Text, Size>) -> Bool {
  every a, a_rank in rank_of {
    every b, b_rank in rank_of { a == b or a_rank != b_rank }
  }
}

spec fn is_numbering(ranks: [Size], words: [Text], rank_of: Map<Text, Size>) -> Bool {
  ranks.size == words.size
    and is_ascending(ranks)
    and (every word in words { rank_of.has(word) })
    and is_permutation(ranks, words.map(word => number_of(rank_of, word)))
}

proof fn words_are_distinct(words: Words) {
  claim every later in 0..words.size {
    every earlier in 0..later { words[earlier] < words[later] }
  }
}

proof fn numbering_keeps_shared(
  a_ranks: [Size],
  a: [Text],
  b_ranks: [Size],
  b: [Text],
  rank_of: Map<Text, Size>,
) {
  require is_one_to_one(rank_of),
    is_numbering(a_ranks, a, rank_of),
    is_numbering(b_ranks, b, rank_of)
  claim shared(a_ranks, b_ranks) == shared(a, b)

  prove every word in a { b_ranks.has(number_of(rank_of, word)) == b.has(word) }
}

test "the rarest words get the lowest numbers" {
  expect rank_words([["mug", "red"], ["blue", "mug", "red"], [], ["mug"]])
    == [[1, 2], [0, 1, 2], [], [2]]
}
