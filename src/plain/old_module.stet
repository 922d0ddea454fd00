// Calls the old Python module, legacy/dedupe.py, for the plain search and the tests. old_module.py
// answers the port.
import ../similarity { Match }

// The words of one description, in ascending order, so that none is repeated.
pub type Words = List<Text> where every at in 1..it.size { it[at - 1] < it[at] }

// A catalog's normalized descriptions. They stay in Python, so that only positions have to cross
// for each comparison.
pub foreign type Normalized

pub port OldModule {
  Normalized.of(descriptions: [Text]) -> Normalized

  // Returns the words of each description.
  Normalized.words(self) readonly -> List<Words>

  // Scores one listing against each of the others.
  Normalized.scores(self, listing: Size, others: [Size]) readonly -> List<F64>
    guarded claim result.size == others.size

  // The old search, which the tests hold the new one to.
  compare_every_pair(descriptions: [Text], threshold: F64) readonly -> List<Match>
}
