// Reads the catalog, and the pairs that staff have marked or confirmed. From here on, a listing is
// named by its position.
//
// The listings stay in the file's text, which is scanned on all cores. Anything irregular goes to
// plain/catalog, which has the last word on what's valid and on how to describe a mistake.
part proofs/catalog

import csv
import parallel
import csv/split
import ./cells { Irregular, cell_at, cell_of, scan_row, unescaped, value_decides_cell, value_of }
import ./columns { decode }
import ./hash_index { HashIndex, hash_bytes }
import ./plain/catalog as plain { Listing, PairRow, Problem }
import ./similarity { ascends }
import ./staff_pairs { StaffPair }

// Where a listing's two cells start in the text.
data Row { id: Size, description: Size }

pub type Catalog { text: Text, rows: List<Row> }
  // An id names one listing.
  claim have_different_ids(@text, @rows)

spec fn have_different_ids(text: [u8], rows: [Row]) -> Bool {
  rows.all_distinct(row => cell_of(text, row.id))
}

// Finds a listing by its id. Each shard has the ids whose hashes leave one remainder.
pub type Ids { shards: List<HashIndex> }

// These only divide the work between cores.
const bytes_in_part = 1 << 20
const shard_count = 4

pub fn Catalog.parse(take text: Text, part_size: Size = bytes_in_part) -> (Catalog, Ids) {
  (rows, ids) = scan(text, part_size) catch Irregular {} {
    return of_listings(plain.Catalog.parse(text).listings)
  }

  (Catalog { text, rows }, ids)
}

// The ids have to be different, and no listing may be a header.
pub fn of_listings(listings: [Listing]) -> (Catalog, Ids) {
  var sheet = csv.Writer.for_programs(',')

  // The first column is left empty, since a byte-order mark there could make a listing a header.
  sheet.write_row(["", "id", "description"])
  for listing in listings { sheet.write_row(["", listing.id, listing.description]) }
  text = sheet.take_text()
  (rows, ids) = scan(text, bytes_in_part) catch Irregular {} { panic("written CSV is regular") }
  (Catalog { text, rows }, ids)
}

pub fn Catalog.count(self) -> Size { @rows.size }

// These two are cells, whose quotes are still doubled. `cells.value_of` undoes that.
pub inline fn Catalog.id(self, listing: Size) -> [u8] { cell_at(@text, @rows[listing].id) }

pub inline fn Catalog.description(self, listing: Size) -> [u8] {
  cell_at(@text, @rows[listing].description)
}

pub spec fn Catalog.description_cell(self, listing: Size) -> [u8] {
  if listing < @rows.size { cell_of(@text, @rows[listing].description) } else { [] }
}

// A listing's id and description, for claims.
pub spec fn Catalog.id_value(self, listing: Size) -> [u8] {
  if listing < @rows.size { unescaped(cell_of(@text, @rows[listing].id)) } else { [] }
}

pub spec fn Catalog.description_value(self, listing: Size) -> [u8] {
  if listing < @rows.size { unescaped(cell_of(@text, @rows[listing].description)) } else { [] }
}

// Starts loading the listings that come a little after `at`, for a caller that reads them in turn.
pub inline fn Catalog.prefetch_in(self, listings: [u32], at: Size) {
  if listings.get(at + 32) is some(far) { @rows.prefetch(far) }
  if listings.get(at + 16) is some(near) {
    Row { id, description } = @rows[near]
    for start in [id, description, description + 64] { @text.bytes.prefetch(start) }
  }
}

pub fn Catalog.listing(self, at: Size) -> Listing {
  Listing { id: value_of(@id(at)), description: value_of(@description(at)) }
}

pub fn Catalog.descriptions(self, listings: [Size]) -> List<Text> {
  listings.map(listing => value_of(@description(listing)))
}

pub spec fn Catalog.has_id(self, listing: Size, id: Str) -> Bool {
  listing < @rows.size and @id_value(listing) == id.bytes
}

// No two listings have the same id, however they were quoted.
pub proof fn id_names_one_listing(catalog: Catalog, a: Size, b: Size) {
  require a < b < catalog.count()
  claim catalog.id_value(a) != catalog.id_value(b)

  value_decides_cell(catalog.text, catalog.rows[a].id)
}

// Whether each row has its pair, in order, of the two listings that it names.
pub spec fn Catalog.are_pairs_of<T: StaffPair>(self, pairs: [T], rows: [PairRow]) -> Bool {
  pairs.size == rows.size and every at, pair in pairs {
    @has_id(pair.listings().0, rows[at].first) and @has_id(pair.listings().1, rows[at].second)
  }
}

// Reads a file of marks, or of confirmed pairs.
pub fn Catalog.parse_pairs<T: StaffPair>(self, ids: Ids, text: Str) -> List<T> {
  // No pair is dropped.
  claim if succeeds { @are_pairs_of(result, decode<PairRow>(text)) }

  decode<PairRow>(text).map(row => {
    if row.first == row.second { fail T.problem_with(row.first) }
    T.of(@position(ids, row.first), @position(ids, row.second))
  })
}

fn Catalog.position(self, ids: Ids, id: Str) -> Size {
  claim if succeeds { @has_id(result, id) }

  cell = id.replace("\"", "\"\"")
  hash = hash_bytes(cell)
  found = ids.shards[hash % shard_count].find(hash, listing => @id(listing) == cell.bytes)
  found else fail Problem.unknown_id(id)
}

// How many columns there are, and which two matter.
data Columns { count: Size, id: Size, description: Size }

// The rows in one part of the text, and the hashes of their ids.
data Part { rows: List<Row> = [], hashes: List<u32> = [] }

fn scan(text: Str, part_size: Size) -> (List<Row>, Ids) {
  claim if succeeds { have_different_ids(text, result.0) }

  var start: Size = text.size - text.trim_prefix("\u{feff}").size
  columns = scan_header(text, edit start)
  ends = split.split_offsets(text.bytes[start..], part_size).map(end => start + end)
  bounds = [start] + ends + [text.size]
  Part { rows, hashes } = take scan_parts(text, bounds, columns)
  ids = Ids.of(text, rows, hashes)
  (rows, ids)
}

fn scan_parts(text: [u8], bounds: [Int], columns: Columns) -> Part {
  claim if succeeds { are_hashes(result.hashes, text, result.rows) }

  parts = parallel.filled_by(bounds.size - 1, part => {
    scan_part(text, bounds[part], bounds[part + 1], columns)
  })

  prove every part in parts { are_hashes(part.hashes, text, part.rows) }
  var rows = List<Row>(), hashes = List<u32>()
  rows.reserve_exact(parts.sum(part => part.rows.size))
  hashes.reserve_exact(parts.sum(part => part.rows.size))
  for part in take parts {
    rows.extend(part.rows)
    hashes.extend(part.hashes)
  }

  Part { rows, hashes }
}

fn scan_header(text: [u8], edit at: Size) -> Columns {
  var names = List<Text>()
  count = scan_row(text, edit at, (_, _, cell) => names.push(value_of(cell)))
  Columns { count, id: only_column(names, "id"), description: only_column(names, "description") }
}

fn only_column(names: [Text], name: Str) -> Size {
  if names.count(other => other == name) > 1 { fail Irregular {} }
  names.find(name) else fail Irregular {}
}

fn scan_part(text: [u8], start: Size, end: Size, columns: Columns) -> Part {
  claim if succeeds { are_hashes(result.hashes, text, result.rows) }

  var part = Part {}, at = start
  while at < end {
    row_start = at
    var row = Row { id: 0, description: 0 }, hash: u32 = 0, has_id = false
    var names_id = false, names_description = false
    count = scan_row(text, edit at, (column, cell_start, cell) => {
      invariant if has_id { hash == hash_bytes(cell_of(text, row.id)) }

      if column == columns.description { row.description = cell_start }
      if column == columns.id {
        (row.id, hash, has_id) = (cell_start, hash_bytes(cell), not is_blank(cell))
      }

      name = if column == 0 { cell.strip_prefix("\u{feff}") else cell } else { cell }
      if name == "id" { names_id = true }
      if name == "description" { names_description = true }
    })

    if names_id and names_description { fail Irregular {} }  // It's a second header.
    if count == columns.count and has_id {
      part.rows.push(row)
      part.hashes.push(hash)
    } else if not is_blank_row(text[row_start..at], count, columns) {
      fail Irregular {}
    }
  }

  if at != end { fail Irregular {} }
  part
}

inline fn is_blank(cell: [u8]) -> Bool {
  if cell.first() is some('!'..='~') { false } else { value_of(cell).is_blank() }
}

// It may be an empty line, or have the commas that a spreadsheet saves.
fn is_blank_row(row: [u8], count: Size, columns: Columns) -> Bool {
  (count == 1 or count == columns.count) and row.all(byte => byte is ',' | '\r' | '\n')
}

// Fails if an id is repeated.
fn Ids.of(text: [u8], rows: [Row], hashes: [u32]) -> Ids {
  proved require are_hashes(hashes, text, rows)
  claim if succeeds { have_different_ids(text, rows) }

  shards = parallel.filled_by(shard_count, shard => index_ids(text, rows, hashes, shard))
  proof shards_cover_ids(shards, text, rows, hashes)
  Ids { shards }
}

fn index_ids(text: [u8], rows: [Row], hashes: [u32], shard: Size) -> HashIndex {
  proved require hashes.size == rows.size
  claim if succeeds { is_shard(result, text, rows, hashes, shard) }

  listings = listings_in(shard, hashes)
  var index = HashIndex.new(listings.size)
  for at, listing in listings {
    invariant index.is_below(if at == 0 { 0 } else { listings[at - 1] + 1 })
    invariant every done in 0..at { index.has(hashes[listings[done]], listings[done]) }
    invariant every later in 0..at {
      every earlier in 0..later {
        not is_same_id(text, rows, hashes, listings[earlier], listings[later])
      }
    }

    if listings.get(at + 8) is some(later) { index.prefetch(hashes[later]) }
    earliest = index.find_or_add(hashes[listing], listing, other => {
      ids_differ(text, rows, other, listing) != true
    })

    if earliest != listing { fail Irregular {} }
  }

  index
}

// It's never none. Being optional lets a proof use its answer, though it could panic.
inline fn ids_differ(text: [u8], rows: [Row], a: Size, b: Size) -> Bool? {
  claim result == (cell_of(text, rows[a].id) != cell_of(text, rows[b].id))

  cell_at(text, rows[a].id) != cell_at(text, rows[b].id)
}

fn listings_in(shard: Size, hashes: [u32]) -> List<u32> {
  claim ascends(result) and every listing in result { listing < hashes.size }
  claim every listing, hash in hashes {
    hash % shard_count != shard or any found in result { found == listing }
  }

  var listings = List.filled(hashes.count(hash => hash % shard_count == shard) + 1, u32(0))
  var count: Size = 0
  for listing, hash in hashes {
    invariant count <= listings.size
      and ascends(listings[..count])
      and every at in 0..count { listings[at] < listing }

    listings[count] = u32(listing)
    count += Int(hash % shard_count == shard)
  }

  listings.truncate(count)
  listings
}
