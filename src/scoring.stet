// Has Python score the candidates. It takes most of a run's time, so this spares Python whatever it
// can: it builds each set of words once for a batch, and isn't asked about the same two sets twice.
import tasks
import ./candidates { Pair }
import ./python { Python }
import ./rows { Rows }
import ./similarity { Match, Threshold }

// Python's score for this pair isn't the one that the bounds rest on, so matches could be lost.
pub data ScorerChanged { first: Size, second: Size }

// A batch of about this size stays in the processor's cache.
const pairs_in_batch = 2048

// Returns the candidates that score above the threshold, in no useful order. `listings` has each
// listing's words, as positions in `spellings`.
pub fn score_candidates(
  listings: Rows<u32>,
  spellings: Rows<u8>,
  take candidates: List<List<Pair>>,
  threshold: Threshold,
) -> List<Match> {
  clusters = cluster(listings.count(), candidates)
  var batches = List<[Pair]>()
  for at in 0..clusters.count() {
    batches.append(clusters.row(at).chunks(4 * pairs_in_batch).list())
  }

  verdicts = tasks.map(batches, max_tasks: python.calls_at_once(), pairs => {
    score_batch(listings, spellings, pairs, threshold)
  })

  // The earliest is reported, so that the message doesn't depend on the batches.
  if verdicts.filter_map(verdict => verdict.unexpected).min() is some((second, first)) {
    fail ScorerChanged { first, second }
  }

  var matches = List<Match>()
  for verdict in take verdicts { matches.append(verdict.matches) }
  matches
}

// Deals out the pairs to batches, so that those of one product mostly stay together.
fn cluster(listing_count: Size, take candidates: List<List<Pair>>) -> Rows<Pair> {
  // A listing follows its earliest candidate, and whichever listing that one follows.
  var leaders = List.filled_by(listing_count, listing => u32(listing))
  for pairs in candidates {
    for pair in pairs { leaders[pair.second] = min(leaders[pair.second], pair.first) }
  }

  batch_count = candidates.sum(pairs => pairs.size) / pairs_in_batch + 1
  var batch_of = leaders
  for listing in 0..listing_count {
    leader = batch_of[listing]
    batch_of[listing] = if leader == listing {
      u32(listing % batch_count)
    } else {
      batch_of[leader]
    }
  }

  Rows.gather(batch_count, Pair { first: 0, second: 0 }, add => {
    for pairs in candidates {
      for pair in pairs { add(batch_of[pair.second], pair) }
    }
  })
}

// `unexpected` is the earliest pair whose score was wrong, with its second listing first.
data Verdict { matches: List<Match> = [], unexpected: (u32, u32)? = none }

fn score_batch(
  listings: Rows<u32>,
  spellings: Rows<u8>,
  pairs: [Pair],
  threshold: Threshold,
) -> Verdict {
  var batch = Batch {}
  asked = pairs.map(pair => batch.ask(listings, spellings, pair))
  :ok(scores) = Python.score(batch.take_message()) else panic("Python answers")
  if scores.size != batch.overlaps.size { panic("Python scores each pair") }

  var verdict = Verdict {}
  for at, pair in pairs {
    score = scores[asked[at]]
    is_match = score > similarity.as_float(threshold)
    if not is_expected(score, is_match, batch.overlaps[asked[at]], threshold) {
      order = (pair.second, pair.first)
      verdict.unexpected = min(verdict.unexpected else order, order)
    }

    if is_match {
      verdict.matches.push(Match { first: pair.first, second: pair.second, score })
    }
  }

  verdict
}

// The sizes of two sets of words, and how many are in both.
data Overlap { a_size: Size, b_size: Size, in_both: Size }

// The bounds are only safe for one way of scoring, and anyone can edit the Python. So each of its
// scores is held to that way, and its verdict to exact arithmetic.
fn is_expected(score: F64, is_match: Bool, overlap: Overlap, threshold: Threshold) -> Bool {
  Overlap { a_size, b_size, in_both } = overlap
  score == F64(in_both) / F64(a_size + b_size - in_both)
    and is_match == similarity.is_enough(in_both, a_size, b_size, threshold)
}

// The message is a tuple of frozensets, two for each question, in the format of Python's `marshal`,
// which builds them much faster than Python code can. A value whose tag has `remembered` set is
// numbered, in the order of those tags, and a `reference` to that number repeats it.
const tuple_tag: u8 = '('
const set_tag: u8 = '>'
const text_tag: u8 = 'u'
const reference_tag: u8 = 'r'
const remembered: u8 = 0x80

// A different set of words in a batch. `reference` is none until it has been written.
data WordSet { listing: u32, reference: u32? = none }

type Batch {
  message: List<u8> = [tuple_tag, 0, 0, 0, 0],
  remembered_count: u32 = 0,
  word_references: Map<u32, u32> = Map(),
  sets: List<WordSet> = [],
  set_of_listing: Map<u32, u32> = Map(),
  set_of_words: Map<List<u32>, u32> = Map(),
  question_of_sets: Map<(u32, u32), u32> = Map(),
  overlaps: List<Overlap> = [],  // For each question.
}

// Returns the number of the question whose answer will be this pair's score.
fn Batch.ask(edit self, listings: Rows<u32>, spellings: Rows<u8>, pair: Pair) -> u32 {
  a = @set_of(listings, pair.first)
  b = @set_of(listings, pair.second)
  next = u32(@overlaps.size)
  question = @question_of_sets.get_or_insert((a, b), next)
  if question == next {
    @write_set(listings, spellings, a)
    @write_set(listings, spellings, b)
    (a_words, b_words) = (listings.row(pair.first), listings.row(pair.second))
    in_both = a_words.count(word => b_words.has(word))
    @overlaps.push(Overlap { a_size: a_words.size, b_size: b_words.size, in_both })
  }

  question
}

fn Batch.set_of(edit self, listings: Rows<u32>, listing: u32) -> u32 {
  if @set_of_listing.get(listing) is some(set) { return set }

  next = u32(@sets.size)
  set = @set_of_words.get_or_insert(listings.row(listing), next)
  if set == next { @sets.push(WordSet { listing }) }
  @set_of_listing[listing] = set
  set
}

fn Batch.write_set(edit self, listings: Rows<u32>, spellings: Rows<u8>, set: u32) {
  if @sets[set].reference is some(reference) { return @write(reference_tag, reference) }

  words = listings.row(@sets[set].listing)
  @sets[set].reference = @write_remembered(set_tag, words.size)
  for word in words {
    if @word_references.get(word) is some(reference) {
      @write(reference_tag, reference)
    } else {
      @word_references[word] = @write_remembered(text_tag, spellings.size_of(word))
      @message.extend(spellings.row(word))
    }
  }
}

fn Batch.write_remembered(edit self, tag: u8, size: Size) -> u32 {
  @write(tag | remembered, u32(size))
  @remembered_count += 1
  @remembered_count - 1
}

inline fn Batch.write(edit self, tag: u8, number: u32) {
  @message.push(tag)
  @message.put_le32(number)
}

fn Batch.take_message(edit self) -> List<u8> {
  @message.store_le32(1, u32(2 * @overlaps.size))
  @message.take()
}
