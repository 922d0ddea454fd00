// What the four files say. Only the catalog has to be given.
import ./catalog { Catalog }
import ./glossary { Glossary }
import ./staff_pairs { Confirmation, Mark }

pub data Input {
  catalog: Catalog,
  confirmed: List<Confirmation> = [],
  marks: List<Mark> = [],
  glossary: Glossary? = none,  // This is the variants' file.
}

// Whether every confirmed pair and mark is between two of the catalog's listings.
pub fn Input.names_only_listings(self) -> Bool {
  count = @catalog.count()
  @confirmed.all(pair => pair.first < count and pair.second < count)
    and @marks.all(mark => mark.first < count and mark.second < count)
}
