// Many short lists in two long ones, so that a catalog needs no allocation for each listing.

// Row `at` is the items from `starts[at]` up to `starts[at + 1]`.
pub data Rows<T> { items: List<T> = [], starts: List<Size> = [0] }

pub fn Rows.of<T: Copy + Plain>(lists: [List<T>]) -> Rows<T> {
  var rows = Rows<T> {}
  for list in lists { rows.add(list) }
  rows
}

// Returns the rows of all the parts, in order.
pub fn Rows.join<T: Copy + Plain>(take parts: List<Rows<T>>) -> Rows<T> {
  var rows = Rows<T> {}
  rows.items.reserve_exact(parts.sum(part => part.items.size))
  rows.starts.reserve_exact(parts.sum(part => part.count()))
  for part in take parts {
    offset = rows.items.size
    for start in part.starts[1..] { rows.starts.push(offset + start) }
    rows.items.extend(part.items)
  }

  rows
}

// Deals out items to `count` rows, keeping their order. `visit` is called twice, and has to pass
// the same rows and items to its argument each time.
pub inline fn Rows.gather<T: Copy + Plain>(
  count: Size,
  blank: T,
  visit: fn(fn(Size, T)),
) -> Rows<T> {
  var starts = List<Size>.filled(count + 1, 0)
  visit((row, _) => { starts[row + 1] += 1 })

  // Until a row is full, the entry after its own is the place for its next item.
  var total: Size = 0
  for edit start in starts { total += replace(edit start, total) }
  var items = List.filled(total, blank)
  visit((row, item) => {
    items[starts[row + 1]] = item
    starts[row + 1] += 1
  })

  Rows { items, starts }
}

pub fn Rows.count<T>(self) -> Size { @starts.size - 1 }

pub inline fn Rows.row<T>(self, at: Size) -> [T] { @items[@starts[at]..@starts[at + 1]] }

pub inline fn Rows.size_of<T>(self, at: Size) -> Size { @starts[at + 1] - @starts[at] }

pub fn Rows.add<T: Copy + Plain>(edit self, row: [T]) {
  @items.extend(row)
  @end_row()
}

// Makes a row of the items that have been pushed since the last one.
pub fn Rows.end_row<T>(edit self) { @starts.push(@items.size) }

pub fn Rows.lists<T: Copy + Plain>(self) -> List<List<T>> {
  List.filled_by(@count(), at => @row(at).list())
}

test "rows hold the lists that they were made of" (lists: List<List<u8>>) {
  expect Rows.of(lists).lists() == lists
}

test "joining keeps the rows" (parts: List<List<List<u8>>>) {
  expect Rows.join(parts.map(lists => Rows.of(lists))).lists() == parts.flatten()
}

test "gathering keeps each row's items in order" (items: List<u8>) {
  rows = Rows.gather(3, u8(0), add => {
    for item in items { add(item % 3, item) }
  })

  expect rows.lists() == List.filled_by(3, row => items.filter(item => item % 3 == row))
}
