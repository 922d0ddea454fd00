// Why the pages add up to the whole table.
part of report

spec fn has_printed(rows: [Row]) -> Bool {
  io.printed() is some(output) and is_csv_of(output, rows)
}

proof fn page_is_added(output: [u8], header: Row, rows: [Row], from: Int, to: Int, page: [u8]) {
  require 0 <= from <= to <= rows.size,
    is_csv_of(output, [header] + rows[..from]),
    is_csv_of(page, rows[from..to])
  claim is_csv_of(output + page, [header] + rows[..to])

  texts_join(output, [header] + rows[..from], page, rows[from..to])
}

// The row at each position is that of the listing at the same position in `groups.items`.
proof fn rows_follow_items(
  catalog: Catalog,
  variants: Variants,
  groups: Rows<u32>,
  survivors: [u32],
  count: Int,
) {
  require 0 <= count <= groups.count()
  decreases count

  spec rows = group_rows(catalog, variants, groups, survivors, count)
  claim rows.size == groups.starts[count]
  claim every group in 0..count {
    every at in groups.starts[group]..groups.starts[group + 1] {
      rows[at] == member_row(catalog, variants, groups, survivors, group, groups.items[at])
    }
  }

  if count > 0 {
    rows_follow_items(catalog, variants, groups, survivors, count - 1)
    spec members = words_in(groups, count - 1)
    prove members == groups.items[groups.starts[count - 1]..groups.starts[count]]
  }
}
