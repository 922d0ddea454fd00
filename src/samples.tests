// Catalogs for the tests of several modules.
import ./catalog { Catalog, of_listings }
import ./plain/catalog as plain { Listing }

pub fn catalog_of(descriptions: [Text]) -> Catalog {
  of_listings(List.filled_by(descriptions.size, at => {
    Listing { id: "{at}", description: descriptions[at] }
  })).0
}
