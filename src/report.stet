// Writes what was found. Descriptions come from suppliers and staff open the result in a
// spreadsheet, so the CSV is written in a way that keeps a cell from running as a formula.
import csv
import ./catalog { Listing }
import ./old_module { Match }
import ./search { Search }

pub fn pairs_csv(listings: [Listing], matches: [Match]) -> Text {
  var sheet = csv.Writer.for_people(',', line_ending: :lf)
  sheet.write_row(["first", "second", "score"])
  for pair in matches {
    sheet.write_row([listings[pair.first].id, listings[pair.second].id, pair.score.to_fixed(4)])
  }

  sheet.take_text()
}

pub fn search_summary(found: Search) -> Text {
  all_pairs = found.words.size * (found.words.size - 1) / 2
  saved = all_pairs - found.comparisons
  """
    Listings: {found.words.size.with_commas()}
    Comparisons: {found.comparisons.with_commas()} of {all_pairs.with_commas()}
    Comparisons saved: {saved.with_commas()}{percentage(saved, all_pairs)}
    Matching pairs: {found.matches.size.with_commas()}
    """
}

type Percent = Decimal(2)

// This rounds down, so that it only says 100% if nothing was compared.
fn percentage(part: Int, whole: Int) -> Text {
  if whole == 0 { return "" }
  hundredths = part.mul_div(10_000, whole, :down) else panic("a part is at most the whole")
  " ({Percent.units(hundredths)}%)"
}

expect percentage(999_999, 1_000_000) == " (99.99%)"
expect percentage(3, 3) == " (100.00%)"
expect percentage(0, 0) == ""
