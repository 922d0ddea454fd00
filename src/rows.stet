// Many short lists in two long ones, so that a catalog needs no allocation for each listing.

// Row `at` is the items from `starts[at]` up to `starts[at + 1]`.
pub type Rows<T> { pub readonly items: List<T>, pub readonly starts: List<Size> }
  claim are_starts(@starts, @items.size)

pub spec fn are_starts(starts: [Size], total: Int) -> Bool {
  starts.size > 0
    and starts[0] == 0
    and starts[starts.size - 1] == total
    and every later in 0..starts.size {
      every earlier in 0..later { starts[earlier] <= starts[later] }
    }
}

// Returns the bounds of `count` nearly equal parts.
pub fn even_bounds(total: Size, count: Size) -> List<Size> {
  require count > 0
  claim result.size == count + 1 and are_starts(result, total)

  List.filled_by(count + 1, at => total * at / count)
}

// The rows, as claims see them.
pub spec fn Rows.all<T>(self) -> List<List<T>> {
  claim result.size == @starts.size - 1

  range_list(0, @starts.size - 1).map(at => @items[@starts[at]..@starts[at + 1]])
}

pub proof fn items_are_rows<T>(rows: Rows<T>) {
  claim identical(rows.all().flat_map(row => row), rows.items)

  prove every count in 0..rows.starts.size {
    identical(rows.all()[..count].flat_map(row => row), rows.items[..rows.starts[count]])
  }
}

pub proof fn count_by_pieces<T: Exact>(pieces: [List<T>], is_counted: fn(T) -> Bool) {
  claim pieces.flat_map(piece => piece).count(is_counted)
    == pieces.sum(piece => piece.count(is_counted))

  if pieces.size > 0 { count_by_pieces(pieces[..pieces.size - 1], is_counted) }
}

pub fn Rows.new<T>() -> Rows<T> { Rows { items: [], starts: [0] } }

pub fn Rows.of<T: Copy + Plain>(lists: [List<T>]) -> Rows<T> {
  var rows = Rows.new<T>()
  for list in lists { rows.add(list) }
  rows
}

pub fn Rows.from_parts<T>(take items: List<T>, take starts: List<Size>) -> Rows<T> {
  proved require are_starts(starts, items.size)

  Rows { items, starts }
}

pub fn Rows.into_parts<T>(take self) -> (List<T>, List<Size>) { (take @items, take @starts) }

// Returns the rows of all the parts, in order.
pub fn Rows.join<T: Copy + Plain>(take parts: List<Rows<T>>) -> Rows<T> {
  claim identical(result.all(), parts.flat_map(part => part.all()))

  var rows = Rows.new<T>()
  rows.items.reserve_exact(parts.sum(part => part.items.size))
  rows.starts.reserve_exact(parts.sum(part => part.count()))
  for part in take parts { rows.extend(part) }

  rows
}

fn Rows.extend<T: Copy + Plain>(edit self, other: Rows<T>) {
  claim identical(@all(), (old self).all() + other.all())

  offset = @items.size
  for at in 1..other.starts.size { @starts.push(offset + other.starts[at]) }

  @items.extend(other.items)
}

pub fn Rows.count<T>(self) -> Size { @starts.size - 1 }

pub inline fn Rows.row<T>(self, at: Size) -> [T] {
  claim at < @count() and identical(result, @all()[at])

  @items[@starts[at]..@starts[at + 1]]
}

pub inline fn Rows.size_of<T>(self, at: Size) -> Size { @starts[at + 1] - @starts[at] }

pub fn Rows.add<T: Copy + Plain>(edit self, row: [T]) {
  claim identical(@all(), (old self).all() + [row])

  @items.extend(row)
  @starts.push(@items.size)
}

pub fn Rows.lists<T: Copy + Plain>(self) -> List<List<T>> {
  List.filled_by(@count(), at => @row(at).list())
}

// Deals out items to rows whose sizes are known, keeping their order.
pub type Dealer<T> { items: List<T>, starts: List<Size>, ends: List<Size> }
  claim are_starts(@starts, @items.size) and @ends.size == @starts.size - 1
  claim every row, end in @ends { @starts[row] <= end <= @starts[row + 1] }

// What each row has been dealt so far.
pub spec fn Dealer.dealt<T>(self) -> List<List<T>> {
  opaque

  range_list(0, @ends.size).map(row => @items[@starts[row]..@ends[row]])
}

pub fn Dealer.new<T: Copy + Plain>(take sizes: List<Size>, blank: T) -> Dealer<T> {
  claim result.dealt().size == sizes.size and every row in result.dealt() { row.size == 0 }

  var starts: List<Size> = [0], total: Size = 0
  starts.reserve_exact(sizes.size)
  for size in take sizes {
    total += size
    starts.push(total)
  }

  ends = copy starts[..starts.size - 1]
  Dealer { items: List.filled(total, blank), starts, ends }
}

pub inline fn Dealer.deal<T: Copy + Plain>(edit self, row: Size, item: T) {
  spec before = (old self).dealt()
  claim row < before.size and identical(@dealt(), before.with_item_at(row, before[row] + [item]))

  end = @ends[row]
  if end == @starts[row + 1] { panic("a row is dealt no more than its size") }
  @items[end] = item
  @ends[row] = end + 1
}

pub fn Dealer.finish<T>(take self) -> Rows<T> {
  claim identical(result.all(), @dealt())

  if @ends != @starts[1..] { panic("a row is dealt no less than its size") }
  Rows { items: @items, starts: @starts }
}

test "rows hold the lists that they were made of" (lists: List<List<u8>>) {
  expect Rows.of(lists).lists() == lists
}

test "joining keeps the rows" (parts: List<List<List<u8>>>) {
  expect Rows.join(parts.map(lists => Rows.of(lists))).lists() == parts.flatten()
}

test "dealing keeps each row's items in order" (items: List<u8>) {
  expected = List.filled_by(3, row => items.filter(item => item % 3 == row))
  var dealer = Dealer.new(expected.map(row => row.size), u8(0))
  for item in items { dealer.deal(item % 3, item) }
  expect dealer.finish().lists() == expected
}
