// Writes some pairs for Python to score, and spares it whatever work it can. Each word and each set
// of words is built once, and it isn't asked about the same two sets twice.
part proofs/batch

import ./candidates { Pair }
import ./hash_index { HashIndex, hash_number, hash_u32 }
import ./overlap { count_by_merging }
import ./rows { Rows }
import ./search_rules { are_ranked, words_ascend, words_in }
import ./similarity { ascends, shared }

// The sizes of two sets of words, and how many are in both.
pub data Overlap { a_size: Size, b_size: Size, in_both: Size }

pub spec fn Overlap.is_of(self, a: [u32], b: [u32]) -> Bool {
  opaque

  @a_size == a.size and @b_size == b.size and @in_both == shared(a, b)
}

pub data Batch {
  message: List<u8>,
  question_of: List<u32>,   // For each pair, which of Python's answers is its score.
  overlaps: List<Overlap>,  // For each question.
}

// `listings` has each listing's words in ascending order, as positions in `spellings`.
pub fn Batch.of(listings: Rows<u32>, spellings: Rows<u8>, pairs: [Pair]) -> Batch {
  proved require are_ranked(listings)

  // Sharing sets and questions gives no pair another's overlap.
  claim result.question_of.size == pairs.size and every at, question in result.question_of {
    question < result.overlaps.size
      and result.overlaps[question].is_of(
        words_in(listings, pairs[at].first),
        words_in(listings, pairs[at].second),
      )
  }

  (members, member_pairs) = find_members(listings, pairs)
  (sets, set_of) = find_sets(listings, members)
  (questions, question_of) = find_questions(sets, set_of, member_pairs)
  Batch {
    message: write_message(listings, spellings, sets, questions),
    question_of,
    overlaps: count_overlaps(listings, sets, questions),
  }
}

// Returns the listings that are in the pairs, and the pairs as positions among those.
fn find_members(listings: Rows<u32>, pairs: [Pair]) -> (List<u32>, List<Pair>) {
  claim are_pairs_of(result.1, result.0, pairs)

  var index = HashIndex.new(2 * pairs.size), members = List<u32>()
  var member_pairs = List<Pair>()
  member_pairs.reserve(pairs.size)
  for pair in pairs {
    first = number_member(edit index, edit members, pair.first)
    second = number_member(edit index, edit members, pair.second)
    member_pairs.push(Pair { first, second })
  }

  for listing in members { listings.starts.prefetch(listing) }
  (members, member_pairs)
}

inline fn number_member(edit index: HashIndex, edit members: List<u32>, listing: u32) -> u32 {
  proved require index.is_below(members.size)
  claim index.is_below(members.size)
    and (old members).is_prefix_of(members)
    and members.get(result) == listing

  member =
    index.find_or_add(hash_u32(listing), u32(members.size), known => members[known] == listing)
  if member == members.size { members.push(listing) }
  member
}

// Most listings have at most this many words, and those are compared all at once.
const lanes = 16

// The words in `listings.items[start..start + size]`. `head` has the first of them, and then zeros.
data WordSet { head: [u32; lanes], start: Size, size: Size, is_repeated: Bool = false }

inline fn WordSet.words(self, listings: Rows<u32>) -> [u32] {
  claim result == @all(listings)

  listings.items[@start..@start + @size]
}

// Returns the members' different sets of words, and which of them each member has.
simd fn find_sets(listings: Rows<u32>, members: [u32]) -> (List<WordSet>, List<u32>) {
  proved require are_ranked(listings)
  claim every set in result.0 { set.is_valid(listings) }
  claim are_sets_of(result.1, result.0, members, listings)

  var index = HashIndex.new(2 * members.size), sets = List<WordSet>(), set_of = List<u32>()
  sets.reserve(members.size)
  for at, listing in members {
    invariant are_sets_of(set_of, sets, members[..at], listings)

    if members.get(at + 12) is some(later) {
      listings.items.prefetch(listings.starts[later])
      listings.items.prefetch(listings.starts[later + 1] - 1)
    }

    set = set_at(listings, listing)
    var sum: u32 = 0
    for lane in 0..lanes {
      sum = sum +% (set.head[lane] ^ (set.head[lane] >> 7)) *% u32(2 * lane + 77_777)
    }

    for word in set.words(listings)[min(set.size, lanes)..] { sum = sum *% 31 +% word }
    number = index.find_or_add(hash_number(sum), u32(sets.size), known => {
      sets[known].words(listings) == set.words(listings)
    })

    if number == sets.size { sets.push(set) } else { sets[number].is_repeated = true }
    set_of.push(number)
  }

  (sets, set_of)
}

inline fn set_at(listings: Rows<u32>, listing: Size) -> WordSet {
  proved require are_ranked(listings)
  claim result.is_valid(listings) and result.all(listings) == words_in(listings, listing)

  proof words_ascend(listings, listing)
  (start, size) = (listings.starts[listing], listings.size_of(listing))
  used = min(size, lanes)
  var head = [u32(0); lanes]
  if listings.items.slice(start, start + lanes) is some(window) {
    for lane in 0..lanes {
      head[lane] = window[lane] & (if u32(lane) < u32(used) { u32.max_value() } else { 0 })
    }
  } else {
    head[..used].copy_from(listings.items[start..start + used])
  }

  WordSet { head, start, size }
}

// Returns the different pairs of sets, and which of them each pair of members has.
fn find_questions(sets: [WordSet], set_of: [u32], member_pairs: [Pair]) -> (List<Pair>, List<u32>) {
  claim are_questions_of(result.1, result.0, set_of, member_pairs)

  var index = HashIndex.new(member_pairs.size / 4)
  var questions = List<Pair>()
  var question_of = List<u32>()
  question_of.reserve(member_pairs.size)
  for pair in member_pairs {
    question = Pair { first: set_of[pair.first], second: set_of[pair.second] }
    var number = u32(questions.size)
    if sets[question.first].is_repeated | sets[question.second].is_repeated {
      hash = hash_number((u64(question.first) << 32) | u64(question.second))
      number = index.find_or_add(hash, number, known => questions[known] == question)
    }

    if number == questions.size { questions.push(question) }
    question_of.push(number)
  }

  (questions, question_of)
}

simd fn count_overlaps(listings: Rows<u32>, sets: [WordSet], questions: [Pair]) -> List<Overlap> {
  proved require every set in sets { set.is_valid(listings) }
  claim are_overlaps_of(result, questions, sets, listings)

  var overlaps = List<Overlap>()
  overlaps.reserve(questions.size)
  for question in questions {
    (a, b) = (sets[question.first], sets[question.second])

    in_both = if max(a.size, b.size) <= lanes {
      count_in_heads(a, b)
    } else {
      count_by_merging(a.words(listings), b.words(listings))
    }

    overlaps.push(Overlap { a_size: a.size, b_size: b.size, in_both })
  }

  overlaps
}

inline fn count_in_heads(a: WordSet, b: WordSet) -> Size {
  proved require a.size <= lanes, b.size <= lanes
  claim result == shared(a.head[..a.size], b.head[..b.size])

  spec b_words = b.head[..b.size]
  var found = [u32(0); lanes]
  for at, word in b.head[..b.size] {
    invariant every lane in 0..lanes { found[lane] == Int(b_words[..at].has(a.head[lane])) }

    for lane in 0..lanes {
      found[lane] |= if a.head[lane] == word { 1 } else { 0 }
    }
  }

  var count: u32 = 0
  used = u32(a.size)
  for lane in 0..lanes {
    invariant count <= lane and count == shared(a.head[..min(lane, a.size)], b_words)

    count += if u32(lane) < used { found[lane] & 1 } else { 0 }
  }

  count
}

// The message is in the format of Python's `marshal`, which builds sets much faster than Python
// code can. It has three tuples: the frozensets, the first of each question and the second. Each
// value is a tag and a number. One that's `remembered` gets the next reference, and that can repeat
// it.
const tuple_tag: u8 = '('
const set_tag: u8 = '>'
const text_tag: u8 = 'u'
const reference_tag: u8 = 'r'
const remembered: u8 = 0x80

fn write_message(
  listings: Rows<u32>,
  spellings: Rows<u8>,
  sets: [WordSet],
  questions: [Pair],
) -> List<u8> {
  word_count = sets.sum(set => set.size)
  var message = List<u8>(), index = HashIndex.new(word_count / 2), next: u32 = 0
  message.reserve(10 * (word_count + questions.size))
  write(edit message, tuple_tag, 3)
  write(edit message, tuple_tag, u32(sets.size))
  var references = List<u32>()
  for at, set in sets {
    // A listing's rarest word is the least likely to be in the cache.
    if sets.get(at + 8) is some(far) { spellings.starts.prefetch(far.head[0]) }
    if sets.get(at + 4) is some(near) { spellings.items.prefetch(spellings.starts[near.head[0]]) }

    write(edit message, set_tag | remembered, u32(set.size))
    references.push(next)
    next += 1
    for word in set.words(listings) {
      reference = index.find_or_add_u32(word, next)
      if reference == next {
        write(edit message, text_tag | remembered, u32(spellings.size_of(word)))
        message.extend(spellings.row(word))
        next += 1
      } else {
        write(edit message, reference_tag, reference)
      }
    }
  }

  write(edit message, tuple_tag, u32(questions.size))
  for question in questions {
    write(edit message, reference_tag, references[question.first])
  }

  write(edit message, tuple_tag, u32(questions.size))
  for question in questions {
    write(edit message, reference_tag, references[question.second])
  }

  message
}

inline fn write(edit message: List<u8>, tag: u8, number: u32) {
  message.push(tag)
  message.put_le32(number)
}
