import csv
import ./catalog as catalogs
import ./plain/catalog as plain { Listing }

// Writes each row from copies of its listings.
fn plain_rows(listings: [Listing], groups: [List<u32>]) -> List<List<u8>> {
  var sheet = csv.Writer.for_people(',', line_ending: :lf), rows = List<List<u8>>()
  for at, group in groups {
    for member in group {
      Listing { id, description } = listings[member]
      sheet.write_row(["{at + 1}", "{group.size}", listings[group[0]].id, id, description])
      rows.push(sheet.take_text().into_bytes())
    }
  }

  rows
}

// Puts each text in a description and in an id, in groups of one to three, and writes two pages.
fn expect_same_as_plain(texts: [Text], page_break: Size) {
  var listings = List<Listing>(), groups = List<List<u32>>()
  distinct = Set.of(texts)
  for text in distinct {
    var id = "id{listings.size}"
    while distinct.has(id) { id.add("x") }
    listings.push(Listing { id, description: text })
    if not text.is_blank() { listings.push(Listing { id: text, description: "mug" }) }
  }

  for listing in reverse 0..listings.size {
    if groups.is_empty() or listing % 6 is 0 | 1 | 3 { groups.push([]) }
    groups[groups.size - 1].push(u32(listing))
  }

  (catalog, _) = catalogs.of_listings(listings)
  survivors = groups.map(group => group[0])
  expected = plain_rows(listings, groups)
  middle = page_break % (listings.size + 1)
  for (from, to) in [(0, middle), (middle, listings.size)] {
    expect groups_page(catalog, Variants.not_given(), Rows.of(groups), survivors, from, to)
      == expected[from..to].flatten()
  }
}

test "pages have the rows that the plain version writes" (texts: List<Text>, page_break: u8) {
  expect_same_as_plain(texts + texts.map(text => "a{text}"), page_break)
}

test "pages have the plain rows if cells need quotes, or a spreadsheet would misread them" {
  expect_same_as_plain(
    ["12\"", "\"\"", "a,b", "a\r\nb", "=1", "a,-b", "ID7", "id2", "mug ", "", "é"],
    each(0..20),
  )
}
