// Reads the catalog. From here on, a listing is named by its position in it.
import csv

type Id = Text where not it.is_blank(), "can't be blank"

pub data Listing { id: Id, description: Text }

Listing is csv.Csv

pub type Catalog { pub readonly listings: List<Listing>, position_of: Map<Text, Size> }
  // An id names exactly one listing.
  claim every at, listing in @listings { @position_of.get(listing.id) == at }
  claim every id, at in @position_of { at < @listings.size and @listings[at].id == id }

pub type Problem = repeated_id(Text)

Problem is Shown {
  fn text(self) -> LogLine {
    match self {
      :repeated_id(id) => "more than one listing has the id {id}"
    }
  }
}

pub fn Catalog.parse(text: Str) -> Catalog {
  var catalog = Catalog { listings: [], position_of: Map() }
  for listing in csv.decode<Listing>(text, ',') { catalog.add(listing) }
  catalog
}

fn Catalog.add(edit self, listing: Listing) {
  if @position_of.has(listing.id) { fail Problem.repeated_id(listing.id) }
  @position_of[listing.id] = @listings.size
  @listings.push(listing)
}
