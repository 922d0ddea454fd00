// These tests call the real Python, and hold the pieces' words to those of whole descriptions.
import random
import ./plain/old_module { Normalized }
import ./python { Forging, Python }
import ./samples { catalog_of }

fn RankedWords.all_words(self) -> List<List<Text>> {
  List.filled_by(@listings.count(), listing => @words_of(listing))
}

fn whole_words(descriptions: [Text]) -> List<List<Text>> {
  Normalized.of(descriptions).words().map(words => copy words[..])
}

// This leaves out `normalize`'s sample, which would hide a mistake by falling back.
fn expect_same_as_whole(descriptions: [Text]) {
  catalog = catalog_of(descriptions)
  bounds: List<Size> = [0, descriptions.size / 3, descriptions.size]
  found = python.with_workers(0, () => normalize_by_pieces(catalog, bounds)).all_words()
  for at, words in whole_words(descriptions) {
    expect (descriptions[at], found[at]) == (descriptions[at], words)
  }
}

// Each of these has to do with one of the normalizer's rules.
const scraps: List<Text> = [
  "5",
  "0",
  "1.5",
  "x2",
  "½",
  "٣",
  "²",
  "⑴",
  "ml",
  "M",
  "l",
  "0ml",
  "ｍｌ",
  "ŀml",
  "mug",
  "Café",
  "the",
  "-",
  ".",
  "/",
  "'",
  ",",
  "\"",
  "\n",
  "\t",
  "\u{a0}",
  "\u{301}",
  "\u{fdfa}",
  "\u{37a}",
  "İ",
  "\u{0}",
  "averyveryverylongword",
]

test "any three scraps have the same words by pieces" {
  set_time_limit(120s)
  expect_same_as_whole(scraps.flat_map(a => {
    scraps.flat_map(b => scraps.map(c => "{a} {b} {c}"))
  }))
}

test "longer descriptions, whose scraps may touch, have the same words by pieces" {
  var rng = random.new(each(1, 2))
  expect_same_as_whole(List.filled_by(4000, _ => {
    List
      .filled_by(rng.below(12), _ => scraps[rng.below(scraps.size)] + " ".repeat(rng.below(3)))
      .join("")
  }))
}

test "any text has the same words by pieces" (descriptions: List<Text>) {
  expect_same_as_whole(descriptions.map(text => "5 {text} ml"))
}

const mugs: List<Text> = List.filled_by(sample_size + 1, at => "Mug, {at} ML")

fn texts_normalized() -> List<Text> {
  Python.ask.calls.flat_map(call => if call.args.job is :normalize(texts) { texts } else { [] })
}

test "a catalog that's larger than the sample isn't normalized whole" {
  expect python.with_workers(0, () => normalize(catalog_of(mugs))).all_words() == whole_words(mugs)
  expect not texts_normalized().has(mugs[sample_size])
}

test "if the pieces' words aren't those of the sample, every description is normalized whole"
    with Python = Forging { reply: :changed([]) } {
  expect python.with_workers(0, () => normalize(catalog_of(mugs))).all_words() == whole_words(mugs)
}

test "an edited normalizer is given no pieces" {
  Python.ask.answer_next(:ok(:code("def normalize(description): ...")))
  expect python.with_workers(0, () => normalize(catalog_of(mugs))).all_words() == whole_words(mugs)
  expect not Python.ask.calls.any(call => call.args.job is :find_changed(_))
  expect texts_normalized() == mugs
}
