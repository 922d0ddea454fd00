// Writes what was found. Descriptions come from suppliers and staff open the result in a
// spreadsheet, so the CSV is written in a way that keeps a cell from running as a formula.
import csv
import ./plain/catalog { Listing }
import ./rows { Rows }
import ./search { Search }
import ./similarity { Match }
import ./survivor

// Writes a row for each listing, a group at a time.
pub fn groups_csv(listings: [Listing], words: Rows<u32>, groups: Rows<u32>) -> Text {
  var sheet = csv.Writer.for_people(',', line_ending: :lf)
  sheet.write_row(["group", "size", "survivor", "id", "description"])
  for at in 0..groups.count() {
    group = groups.row(at)
    survivor_id = listings[survivor.suggest(group, words)].id
    for member in group {
      listing = listings[member]
      sheet.write_row(["{at + 1}", "{group.size}", survivor_id, listing.id, listing.description])
    }
  }

  sheet.take_text()
}

pub fn pairs_csv(listings: [Listing], matches: [Match]) -> Text {
  var sheet = csv.Writer.for_people(',', line_ending: :lf)
  sheet.write_row(["first", "second", "score"])
  for pair in matches.sorted_by(pair => (pair.first, pair.second)) {
    sheet.write_row([listings[pair.first].id, listings[pair.second].id, pair.score.to_fixed(4)])
  }

  sheet.take_text()
}

pub fn summary(found: Search, groups: Rows<u32>) -> Text {
  all_pairs = found.words.listings.count() * (found.words.listings.count() - 1) / 2
  saved = all_pairs - found.comparisons
  with_duplicates = groups.lists().count(group => group.size > 1)
  """
    Listings: {found.words.listings.count().with_commas()}
    Comparisons: {found.comparisons.with_commas()} of {all_pairs.with_commas()}
    Comparisons saved: {saved.with_commas()}{percentage(saved, all_pairs)}
    Matching pairs: {found.matches.size.with_commas()}
    Matching pairs kept apart by marks: {count_split(found, groups).with_commas()}
    Groups: {groups.count().with_commas()} ({with_duplicates.with_commas()} with duplicates)
    """
}

// Counts the matches whose listings are in different groups.
fn count_split(found: Search, groups: Rows<u32>) -> Size {
  var group_of = List.filled(found.words.listings.count(), 0)
  for at, group in groups.lists() {
    for member in group { group_of[member] = at }
  }

  found.matches.count(pair => group_of[pair.first] != group_of[pair.second])
}

type Percent = Decimal(2)

// This rounds down, so that it only says 100% if nothing was compared.
fn percentage(part: Int, whole: Int) -> Text {
  if whole == 0 { return "" }
  hundredths = part.mul_div(10_000, whole, :down) else panic("a part is at most the whole")
  " ({Percent.units(hundredths)}%)"
}

expect percentage(999_999, 1_000_000) == " (99.99%)"
expect percentage(3, 3) == " (100.00%)"
expect percentage(0, 0) == ""
