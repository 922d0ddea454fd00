// Has Python normalize the descriptions. A catalog has millions of words but few different ones, so
// Python is given each different piece of a description once.
//
// That gives the same words as long as the normalizer ignores ASCII case, and reads what's between
// two spaces by itself, unless it follows a number. Anyone can edit the Python, so every
// description is normalized whole if the normalizer's code has changed, or if a sample comes out
// differently.
import cores
import parallel
import tasks
import unicode
import ./catalog { Catalog }
import ./cells { value_of }
import ./dictionary { Dictionary }
import ./edits
import ./known_code { is_normalizer_known }
import ./pieces { Edges, Pieces, end_of_listing }
import ./python
import ./rarity { Passage, RankedWords, rank_words }
import ./rows { Rows, even_bounds }
import ./spot_check { find_other_words, sample_of, sample_size }

// These only divide the work.
const texts_in_job = 2048
const max_passages = 8

pub fn normalize(catalog: Catalog) -> RankedWords {
  claim if succeeds { result.listings.count() == catalog.count() }

  words = find_words(catalog)
  if words.listings.count() != catalog.count() { panic("each listing has one set of words") }
  words
}

fn find_words(catalog: Catalog) -> RankedWords {
  count = catalog.count()
  passage_count = min(min(cores.count(), max_passages), count / texts_in_job + 1)
  bounds = even_bounds(count, passage_count)
  if count <= sample_size or not is_normalizer_known() {
    ranked = normalize_whole(catalog, bounds)
    edits.check_words(catalog, ranked, is_shared: count >= texts_in_job)
    return ranked
  }

  sample = sample_of(count)
  (ranked, expected) = tasks.all(
    () => normalize_by_pieces(catalog, bounds),
    () => python.normalize(catalog.descriptions(sample)),
  )

  is_same = find_other_words(ranked, sample, expected) is none
  if is_same { ranked } else { normalize_whole(catalog, bounds) }
}

// `bounds` divides the listings into passages. Here, each word is a piece.
fn normalize_whole(catalog: Catalog, bounds: [Size]) -> RankedWords {
  cuts = tasks.map_index(bounds.size - 1, passage => {
    var cut = Pieces { dictionary: pieces.new_dictionary() }
    for from in bounds[passage]..bounds[passage + 1] by texts_in_job {
      count = min(texts_in_job, bounds[passage + 1] - from)
      texts = List.filled_by(count, at => value_of(catalog.description(from + at)))
      for words in python.normalize(texts) {
        for word in words { cut.numbers.push(cut.dictionary.number(word)) }
        cut.numbers.push(end_of_listing)
      }
    }

    cut
  })

  Lexicon.of(cuts).rank(cuts)
}

fn normalize_by_pieces(catalog: Catalog, bounds: [Size]) -> RankedWords {
  var cuts =
    parallel.filled_by(bounds.size - 1, at => pieces.cut(catalog, bounds[at], bounds[at + 1]))
  var lexicon = Lexicon.of(cuts)
  lexicon.learn(lexicon.find_changed())

  cuts.parallel_each((at, edit cut) => {
    cut.join_runs(lexicon.numbers_in[at].map(piece => lexicon.edges(piece)))
  })

  first_run = lexicon.dictionary.count()
  lexicon.add_pieces(cuts)
  lexicon.learn(List.filled_by(lexicon.dictionary.count() - first_run, at => u32(first_run + at)))
  lexicon.rank(cuts)
}

// The pieces and words of the whole catalog, which share one numbering. Most pieces are their own
// word, and the others have a row in `words`.
type Lexicon {
  dictionary: Dictionary,
  numbers_in: List<List<u32>>,  // For each passage, what its own numbers are here.
  row_of: List<u32?> = [],
  words: Rows<u32> = Rows.new(),
  edges_of_row: List<Edges> = [],
}

fn Lexicon.of(cuts: [Pieces]) -> Lexicon {
  var lexicon = Lexicon {
    dictionary: pieces.new_dictionary(cuts.sum(cut => cut.dictionary.count())),
    numbers_in: List.filled(cuts.size, List<u32>()),
  }

  lexicon.add_pieces(cuts)
  lexicon
}

// Adds the pieces that the passages have gained since the last call.
fn Lexicon.add_pieces(edit self, cuts: [Pieces]) {
  for at, cut in cuts {
    @dictionary.number_rest(cut.dictionary, edit @numbers_in[at])
  }

  @row_of.grow_to(@dictionary.count(), none)
}

// Returns the pieces that aren't simply their own word, wherever they stand.
fn Lexicon.find_changed(self) -> List<u32> {
  first = Int(end_of_listing) + 1
  jobs = (@dictionary.count() - first).ceil_div(texts_in_job)
  changed = tasks.map_index(jobs, max_tasks: python.calls_at_once(), job => {
    from = first + job * texts_in_job
    @find_changed_among(from, min(from + texts_in_job, @dictionary.count()))
  })

  changed.flatten()
}

fn Lexicon.find_changed_among(self, from: Size, to: Size) -> List<u32> {
  var joined = List<u8>()
  for piece in from..to {
    if piece > from { joined.push(' ') }
    joined.extend(@dictionary.spellings.row(piece))
  }

  text = joined.into_text() else panic("a piece is text")
  python.find_changed(text).map(at => u32(from + at))
}

// Asks Python for the words of these pieces.
fn Lexicon.learn(edit self, asked: [u32]) {
  jobs = asked.chunks(texts_in_job / 4).list()
  answers = tasks.map(jobs, max_tasks: python.calls_at_once(), job => {
    python.normalize(job.map(piece => value_of(@dictionary.spellings.row(piece))))
  })

  for job, answer in answers {
    for at, words in answer {
      @row_of[jobs[job][at]] = u32(@words.count())
      numbers = words.map(word => @dictionary.number(word))
      @words.add(numbers)
      @edges_of_row.push(Edges {
        may_follow_number: true,
        may_end_in_number: words.any(word => not ends_in_letter(word)),
        has_words: not words.is_empty(),
      })
    }
  }
}

fn ends_in_letter(word: Str) -> Bool {
  var rest = word
  rest.next_back() is some(last) and unicode.is_letter(last)
}

fn Lexicon.edges(self, piece: u32) -> Edges {
  if @row_of[piece] is some(row) { return @edges_of_row[row] }
  Edges { may_end_in_number: @dictionary.spellings.row(piece).last() is some('0'..='9') }
}

fn Lexicon.rank(take self, take cuts: List<Pieces>) -> RankedWords {
  var passages = parallel.map(@numbers_in, numbers => {
    var words = Rows.new<u32>()
    for piece in numbers {
      if @row_of[piece] is some(row) { words.add(@words.row(row)) } else { words.add([piece]) }
    }

    Passage { pieces: [], words }
  })

  for at, cut in take cuts { passages[at].pieces = cut.numbers }
  rank_words(passages, @into_spellings())
}

// This frees the rest before the words are counted, which is when the most memory is in use.
fn Lexicon.into_spellings(take self) -> Rows<u8> { @dictionary.into_spellings() }
