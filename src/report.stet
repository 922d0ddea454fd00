// Writes what was found.
part proofs/report

import io
import parallel
import ./catalog { Catalog }
import ./cells { set_value, value_of }
import ./rows { Rows, even_bounds }
import ./search { Search }
import ./search_rules { words_in }
import ./sheet { Row, Sheet, is_csv_of, row_of, texts_join }
import ./similarity { Match }
import ./staff_pairs { Confirmation, Mark }
import ./survivor
import ./variants { Variants }

// The rows are written a page at a time on all cores, and printed a few pages at a time.
const rows_in_page = 1024
const pages_at_once = 32

// Whether the output is a header and then a row for each member of each group, and nothing else.
pub spec fn shows_groups(
  output: [u8],
  catalog: Catalog,
  words: Rows<u32>,
  variants: Variants,
  groups: Rows<u32>,
) -> Bool {
  opaque

  any survivors: List<u32> {
    are_survivors(survivors, groups, words, variants)
      and is_csv_of(
        output,
        [row_of(groups_header(variants))]
          + group_rows(catalog, variants, groups, survivors, groups.count()),
      )
  }
}

// Each group's survivor is one of its members, and none says more.
spec fn are_survivors(
  survivors: [u32],
  groups: Rows<u32>,
  words: Rows<u32>,
  variants: Variants,
) -> Bool {
  survivors.size == groups.count() and every at, group in groups.all() {
    group.has(survivors[at]) and every member in group {
      survivor.says_as_much(words, variants, survivors[at], member)
    }
  }
}

// The rows of the first `count` groups.
spec fn group_rows(
  catalog: Catalog,
  variants: Variants,
  groups: Rows<u32>,
  survivors: [u32],
  count: Int,
) -> List<Row> {
  opaque

  range_list(0, count).flat_map(
    group => words_in(groups, group)
      .map(member => member_row(catalog, variants, groups, survivors, group, member))
  )
}

spec fn member_row(
  catalog: Catalog,
  variants: Variants,
  groups: Rows<u32>,
  survivors: [u32],
  group: Int,
  member: u32,
) -> Row {
  opaque

  Row {
    cells: [
      signed_decimal(group + 1),
      signed_decimal(words_in(groups, group).size),
      catalog.id_value(survivors.get(group) else 0),
      catalog.id_value(member),
      catalog.description_value(member),
    ] + if variants.are_given { [variants.description(variants.stated_by(member))] } else { [] },
  }
}

// Whether the output is a header and then a row for each match, and nothing else.
pub spec fn shows_pairs(output: [u8], catalog: Catalog, matches: [List<Match>]) -> Bool {
  opaque

  any in_order: List<Match> {
    is_permutation(in_order, matches.flat_map(batch => batch))
      and is_csv_of(output, [row_of(pairs_header)] + pair_rows(catalog, in_order))
  }
}

spec fn pair_rows(catalog: Catalog, matches: [Match]) -> List<Row> {
  matches.map(pair => pair_row(catalog, pair))
}

spec fn pair_row(catalog: Catalog, pair: Match) -> Row {
  opaque

  Row {
    cells: [
      catalog.id_value(pair.first),
      catalog.id_value(pair.second),
      pair.score.to_fixed(4).bytes,
    ],
  }
}

const group_columns: List<Text> = ["group", "size", "survivor", "id", "description"]
const variant_columns: List<Text> = group_columns + ["variant"]
const pairs_header: List<Text> = ["first", "second", "score"]

fn groups_header(variants: Variants) -> [Text] {
  if variants.are_given { variant_columns } else { group_columns }
}

pub fn print_groups(catalog: Catalog, words: Rows<u32>, variants: Variants, groups: Rows<u32>) {
  claim if succeeds {
    io.printed() is some(output) and shows_groups(output, catalog, words, variants, groups)
  }

  survivors = choose_survivors(groups, words, variants)
  print_table(groups_header(variants), catalog, :groups(variants, groups, survivors))
}

fn choose_survivors(groups: Rows<u32>, words: Rows<u32>, variants: Variants) -> List<u32> {
  claim are_survivors(result, groups, words, variants)

  parallel.filled_by(groups.count(), at => survivor.suggest(groups.row(at), words, variants))
}

pub fn print_pairs(catalog: Catalog, take matches: List<List<Match>>) {
  claim if succeeds {
    io.printed() is some(output) and shows_pairs(output, catalog, matches)
  }

  in_order = sort_matches(matches)
  print_table(pairs_header, catalog, :pairs(in_order))
}

fn sort_matches(take matches: List<List<Match>>) -> List<Match> {
  claim is_permutation(result, matches.flat_map(batch => batch))

  var in_order = List<Match>()
  for batch in take matches { in_order.append(batch) }
  parallel.sort_by(edit in_order, pair => (pair.first, pair.second))
  in_order
}

type Body = groups(read Variants, read Rows<u32>, survivors: [u32]) | pairs([Match])

spec fn Body.rows(self, catalog: Catalog) -> List<Row> {
  opaque

  match self {
    :groups(variants, groups, survivors) =>
      group_rows(catalog, variants, groups, survivors, groups.count())
    :pairs(matches) => pair_rows(catalog, matches)
  }
}

fn Body.row_count(self) -> Size {
  match self {
    :groups(_, groups, _) => groups.items.size
    :pairs(matches) => matches.size
  }
}

fn Body.page(self, catalog: Catalog, from: Size, to: Size) -> List<u8> {
  claim from <= to <= @rows(catalog).size and is_csv_of(result, @rows(catalog)[from..to])

  match self {
    :groups(variants, groups, survivors) =>
      groups_page(catalog, variants, groups, survivors, from, to)
    :pairs(matches) => pairs_page(catalog, matches, from, to)
  }
}

fn print_table(header: [Text], catalog: Catalog, body: Body) {
  spec rows = body.rows(catalog)

  proved require header.size > 0
  claim if succeeds { has_printed([row_of(header)] + rows) }

  row_count = body.row_count()
  prove row_count == rows.size by {
    if body is :groups(variants, groups, survivors) {
      rows_follow_items(catalog, variants, groups, survivors, groups.count())
    }
  }

  var sheet = Sheet.new()
  sheet.write_row(header)
  io.write_stdout(sheet.into_bytes())
  var from: Size = 0
  while from < row_count {
    invariant from <= row_count and has_printed([row_of(header)] + rows[..from])

    count = min(rows_in_page * pages_at_once, row_count - from)
    bounds = even_bounds(count, count.ceil_div(rows_in_page))
    pages = parallel.filled_by(
      bounds.size - 1,
      at => body.page(catalog, from + bounds[at], from + bounds[at + 1]),
    )

    for at, bytes in pages {
      invariant has_printed([row_of(header)] + rows[..from + bounds[at]])

      proof page_is_added(
        io.printed() else [],
        row_of(header),
        rows,
        from + bounds[at],
        from + bounds[at + 1],
        bytes,
      )
      io.write_stdout(bytes)
    }

    from += count
  }
}

fn pairs_page(catalog: Catalog, matches: [Match], from: Size, to: Size) -> List<u8> {
  claim from <= to <= matches.size and is_csv_of(result, pair_rows(catalog, matches)[from..to])

  var sheet = Sheet.new()
  for at, pair in matches[from..to] {
    invariant sheet.rows == pair_rows(catalog, matches)[from..from + at]

    (first, second) = (catalog.id(pair.first), catalog.id(pair.second))
    cells = [value_of(first), value_of(second), pair.score.to_fixed(4)]
    prove row_of(cells) == pair_row(catalog, pair)
    sheet.write_row(cells)
  }

  sheet.into_bytes()
}

// Writes the rows of the listings in `groups.items[from..to]`.
fn groups_page(
  catalog: Catalog,
  variants: Variants,
  groups: Rows<u32>,
  survivors: [u32],
  from: Size,
  to: Size,
) -> List<u8> {
  require from <= to <= groups.items.size

  spec all_rows = group_rows(catalog, variants, groups, survivors, groups.count())
  claim to <= all_rows.size and is_csv_of(result, all_rows[from..to])

  proof rows_follow_items(catalog, variants, groups, survivors, groups.count())
  width = groups_header(variants).size
  var sheet = Sheet.new(), cells = List<Text>.filled(width, "")
  var group = groups.starts.partition_point(start => start <= from) - 1, at = from
  while at < to {
    invariant from <= at <= to and cells.size == width and sheet.rows == all_rows[from..at]
    invariant at == to
      or 0 <= group < groups.count() and groups.starts[group] <= at <= groups.starts[group + 1]

    set_number(edit cells[0], group + 1)
    set_number(edit cells[1], groups.size_of(group))
    set_value(edit cells[2], catalog.id(survivors[group]))
    prove words_in(groups, group).size == groups.size_of(group)
    spec group_cells = cells
    end = min(groups.starts[group + 1], to)
    for row in at..end {
      invariant cells.size == width
        and every column in 0..3 { cells[column] == group_cells[column] }

      catalog.prefetch_in(groups.items, row)
      set_value(edit cells[3], catalog.id(groups.items[row]))
      set_value(edit cells[4], catalog.description(groups.items[row]))
      if variants.are_given { variants.describe(groups.items[row], edit cells[5]) }
      prove row_of(cells)
        == member_row(catalog, variants, groups, survivors, group, groups.items[row])

      sheet.write_row(cells)
    }

    (group, at) = (group + 1, end)
  }

  sheet.into_bytes()
}

fn set_number(edit text: Text, number: Int) {
  claim text.bytes == signed_decimal(number)

  text.clear()
  text.add_int(number)
}

pub fn summary(found: Search, marks: [Mark], groups: Rows<u32>) -> Text {
  count = found.words.listings.count()
  all_pairs = count * (count - 1) / 2
  saved = all_pairs - found.comparisons
  group_of = group_numbers(groups)
  (matching, split) = found.matches.count(group_of)
  var by_marks = split, variants_line = ""
  if found.variants.are_given {
    by_marks = found.matches.count_across_marks(group_of, marks)
    variants_line = "\nMatching pairs kept apart by variants: {(split - by_marks).with_commas()}"
  }

  var with_duplicates = 0
  for at in 0..groups.count() { with_duplicates += Int(groups.size_of(at) > 1) }
  """
    Listings: {count.with_commas()}
    Comparisons: {found.comparisons.with_commas()} of {all_pairs.with_commas()}
    Comparisons saved: {saved.with_commas()}{percentage(saved, all_pairs)}
    Matching pairs: {matching.with_commas()}
    Matching pairs kept apart by marks: {by_marks.with_commas()}{variants_line}
    Groups: {groups.count().with_commas()} ({with_duplicates.with_commas()} with duplicates)
    """
}

// Returns a line for each confirmed pair that's in two groups.
pub fn warnings(catalog: Catalog, confirmed: [Confirmation], groups: Rows<u32>) -> List<LogLine> {
  if confirmed.is_empty() { return [] }

  group_of = group_numbers(groups)
  var lines = List<LogLine>(), reported = Set<(Size, Size)>()
  for Confirmation { first, second } in confirmed {
    pair = (min(first, second), max(first, second))
    if group_of[first] == group_of[second] or reported.has(pair) { continue }

    reported.add(pair)
    (a, b) = (catalog.listing(first).id, catalog.listing(second).id)
    lines.push("duplicates: a mark or a variant keeps the confirmed pair {a} and {b} apart")
  }

  lines
}

// Returns each listing's group.
fn group_numbers(groups: Rows<u32>) -> List<u32> {
  var group_of = List.filled(groups.items.size, u32(0))
  for at in 0..groups.count() {
    for member in groups.row(at) { group_of[member] = u32(at) }
  }

  group_of
}

type Percent = Decimal(2)

// This rounds down, so that it only says 100% if nothing was compared.
fn percentage(part: Int, whole: Int) -> Text {
  if whole == 0 { return "" }
  hundredths = part.mul_div(10_000, whole, :down) else panic("a part is at most the whole")
  " ({Percent.units(hundredths)}%)"
}

expect percentage(999_999, 1_000_000) == " (99.99%)"
expect percentage(3, 3) == " (100.00%)"
expect percentage(0, 0) == ""
