// Writes what was found. Descriptions come from suppliers and staff open the result in a
// spreadsheet, so the CSV is written in a way that keeps a cell from running as a formula.
import cores
import csv
import io
import parallel
import ./catalog { Catalog }
import ./cells { set_value, value_of }
import ./rows { Rows }
import ./search { Search }
import ./similarity { Match }
import ./survivor

// The rows are written on all cores, this many at a time, and printed in order as they're ready.
const rows_in_page = 2048

// Prints a row for each listing, a group at a time.
pub fn print_groups(catalog: Catalog, words: Rows<u32>, groups: Rows<u32>) {
  survivors = parallel.filled_by(groups.count(), at => survivor.suggest(groups.row(at), words))
  io.write_stdout("group,size,survivor,id,description\n")
  print_pages(groups.items.size, (from, to) => groups_page(catalog, groups, survivors, from, to))
}

pub fn print_pairs(catalog: Catalog, take matches: List<List<Match>>) {
  var in_order = List<Match>()
  for batch in take matches { in_order.append(batch) }
  parallel.sort_by(edit in_order, pair => (pair.first, pair.second))
  io.write_stdout("first,second,score\n")
  print_pages(in_order.size, (from, to) => pairs_page(catalog, in_order[from..to]))
}

inline fn print_pages(row_count: Size, page: pure fn(Size, Size) -> List<u8>) {
  starts: List<Size> = List.filled_by(row_count.ceil_div(rows_in_page), at => at * rows_in_page)
  _ = cores.fold(
    starts,
    :in_order,
    0,
    from => page(from, min(from + rows_in_page, row_count)),
    (edit _, take bytes) => io.write_stdout(bytes),
  )
}

fn new_sheet() -> csv.Writer { csv.Writer.for_people(',', line_ending: :lf) }

fn pairs_page(catalog: Catalog, matches: [Match]) -> List<u8> {
  var sheet = new_sheet()
  for pair in matches {
    (first, second) = (catalog.id(pair.first), catalog.id(pair.second))
    sheet.write_row([value_of(first), value_of(second), pair.score.to_fixed(4)])
  }

  sheet.take_text().into_bytes()
}

// Writes the rows of the listings in `groups.items[from..to]`.
fn groups_page(
  catalog: Catalog,
  groups: Rows<u32>,
  survivors: [u32],
  from: Size,
  to: Size,
) -> List<u8> {
  var sheet = new_sheet(), cells = List<Text>.filled(5, "")
  var group = groups.starts.partition_point(start => start <= from) - 1, at = from
  while at < to {
    set_number(edit cells[0], group + 1)
    set_number(edit cells[1], groups.size_of(group))
    set_value(edit cells[2], catalog.id(survivors[group]))
    end = min(groups.starts[group + 1], to)
    for row in at..end {
      catalog.prefetch_in(groups.items, row)
      set_value(edit cells[3], catalog.id(groups.items[row]))
      set_value(edit cells[4], catalog.description(groups.items[row]))
      sheet.write_row(cells)
    }

    (group, at) = (group + 1, end)
  }

  sheet.take_text().into_bytes()
}

fn set_number(edit text: Text, number: Int) {
  text.clear()
  text.add_int(number)
}

pub fn summary(found: Search, groups: Rows<u32>) -> Text {
  count = found.words.listings.count()
  all_pairs = count * (count - 1) / 2
  saved = all_pairs - found.comparisons
  var with_duplicates = 0
  for at in 0..groups.count() { with_duplicates += Int(groups.size_of(at) > 1) }
  """
    Listings: {count.with_commas()}
    Comparisons: {found.comparisons.with_commas()} of {all_pairs.with_commas()}
    Comparisons saved: {saved.with_commas()}{percentage(saved, all_pairs)}
    Matching pairs: {found.matches.sum(batch => batch.size).with_commas()}
    Matching pairs kept apart by marks: {count_split(found.matches, groups).with_commas()}
    Groups: {groups.count().with_commas()} ({with_duplicates.with_commas()} with duplicates)
    """
}

// Counts the matches whose listings are in different groups.
fn count_split(matches: [List<Match>], groups: Rows<u32>) -> Size {
  var group_of = List.filled(groups.items.size, u32(0))
  for at in 0..groups.count() {
    for member in groups.row(at) { group_of[member] = u32(at) }
  }

  parallel
    .map(matches, batch => batch.count(pair => group_of[pair.first] != group_of[pair.second]))
    .sum()
}

type Percent = Decimal(2)

// This rounds down, so that it only says 100% if nothing was compared.
fn percentage(part: Int, whole: Int) -> Text {
  if whole == 0 { return "" }
  hundredths = part.mul_div(10_000, whole, :down) else panic("a part is at most the whole")
  " ({Percent.units(hundredths)}%)"
}

expect percentage(999_999, 1_000_000) == " (99.99%)"
expect percentage(3, 3) == " (100.00%)"
expect percentage(0, 0) == ""
