import sim
import tasks
import ./tests/helpers { filled_bounds, highest, lowest, nan }

test "the main calls work together" {
  var plane = Plane<Char>.new('.')
  plane.set(-1, 0, 'a')
  plane.set(0, 0, 'b')
  plane.stamp(Grid<Char>.filled(2, 1, '#'), 0, 1)
  plane.copy_rect(Rect.sized(-1, 0, 2, 1), 0, 0)

  expect plane.get(1, 0) == 'b' and plane.get(5_000_000_000, -7) == '.'
  expect plane.bounds() == Rect.between(-1, 0, 1, 1)
  expect plane.cutout(Rect.sized(-1, 0, 3, 2)).rows() == [['a', 'a', 'b'], ['.', '#', '#']]
  expect plane.walk().map(cell => cell.x) == [-1, 0, 1, 0, 1]

  plane.clear(Rect.everywhere())
  expect plane.chunk_count() == 0 and plane.bounds() is none
}

test "untouched cells read as the background" {
  var plane = Plane<Text>.new("grass")
  plane.set(-3, 7, "tree")
  expect plane.get(-3, 7) == "tree"
  expect plane.get(-2, 7) == "grass" and plane.get(3, -7) == "grass"
}

test "a chunk comes with its first filled cell, and goes with its last" {
  var plane = Plane.new(0, chunk_size: 4)
  plane.set(0, 0, 0)
  expect plane.chunk_count() == 0
  plane.set(0, 0, 1)
  plane.set(3, 3, 2)
  plane.set(-1, 0, 3)
  expect plane.chunk_count() == 2 and plane.count == 3
  plane.erase(0, 0)
  expect plane.chunk_count() == 2
  plane.set(3, 3, 0)
  expect plane.chunk_count() == 1
  plane.erase(-1, 0)
  expect plane.is_empty() and plane.count == 0
}

// The last size has more cells in a row than a u8 can count, and more in all than a u16 can.
test "a chunk can be filled to its last cell, and emptied again" {
  (size, chunk) = (each(1, 31, 32, 33, 64, 257), each(-1, 0))
  var plane = Plane.new(0, size)
  area = Rect.sized(chunk * size, chunk * size, size, size)
  plane.stamp(Grid.filled(size, size, 1), area.left, area.top)
  expect plane.chunk_count() == 1 and plane.count == size * size
  expect plane.walk().count() == size * size

  for y in area.top..=area.bottom {
    expect plane.bounds() == Rect { ..area, top: y }
    for x in area.left..=area.right { plane.erase(x, y) }
  }

  expect plane.chunk_count() == 0 and plane.count == 0
}

expect Plane.new(0).chunk_size() == 32

test "a chunk of the largest size can be written" {
  var plane = Plane.new(0, chunk_size: 4096)
  plane.set(-1, -1, 7)
  expect plane.get(-1, -1) == 7 and plane.chunk_count() == 1 and plane.chunk_size() == 4096
}

test "a chunk size that's out of range is refused" {
  sim.allow_panics(1)
  size = each(-1, 0, 4097, 1 << 24, (1 << 24) + 1)
  expect tasks.isolated(() => Plane.new(0, size).count) fails tasks.StopReport { .. }
}

test "the farthest cells can be written" {
  var plane = Plane.new(0, each(1, 3, 10, 32))
  (x, y) = (each(lowest, highest), each(lowest, highest))
  plane.set(x, y, 5)
  expect plane.get(x, y) == 5 and plane.get(~x, y) == 0 and plane.get(x, ~y) == 0
}

test "a value that equals the background reads as the background, whatever shares its chunk" {
  var plane = Plane.new(0.0, each(1, 8))
  plane.set(0, 0, 1.0)
  plane.set(1, 0, 2.0)
  plane.set(1, 0, -0.0)
  expect plane.get(1, 0).bits() == 0 and plane.count == 1
}

test "NaN is a value like any other" {
  var plane = Plane.new(0.0)
  plane.set(0, 0, nan)
  expect plane.get(0, 0).is_nan() and plane.count == 1
  plane.erase(0, 0)
  expect plane.is_empty()
}

test "a background that doesn't equal itself is refused, and none can stand in for it" {
  sim.allow_panics(1)
  expect tasks.isolated(() => Plane.new(nan).count) fails tasks.StopReport { .. }
  var heights = Plane<F64?>.new(none)
  heights.set(0, 0, 0.0)
  expect heights.count == 1 and heights.get(1, 0) is none
}

test "a copy of a plane is independent of it" {
  var plane = Plane.new(0)
  plane.set(0, 0, 1)
  snapshot = copy plane
  plane.clear(Rect.everywhere())
  expect snapshot.get(0, 0) == 1 and snapshot.bounds() == Rect.between(0, 0, 0, 0)
}

test "the bounds grow and shrink with the contents" {
  var plane = Plane.new(0, each(1, 4, 100))
  expect plane.bounds() is none
  plane.set(2, -3, 1)
  plane.set(-50, 9, 1)
  plane.set(0, 0, 1)
  expect plane.bounds() == Rect.between(-50, -3, 2, 9)
  plane.erase(-50, 9)
  expect plane.bounds() == Rect.between(0, -3, 2, 0)
  plane.erase(2, -3)
  expect plane.bounds() == Rect.between(0, 0, 0, 0)
  plane.erase(0, 0)
  expect plane.bounds() is none
}

test "an edge stays until the last cell on it has gone" {
  var plane = Plane.new(0, each(1, 4, 100))
  for (x, y) in [(0, 0), (0, 1), (0, 20), (5, 5)] { plane.set(x, y, 1) }
  plane.erase(0, 20)
  plane.erase(0, 0)
  expect plane.bounds() == Rect.between(0, 1, 5, 5)
}

test "the bounds can be the whole plane" {
  var plane = Plane.new(false, each(7, 32))
  plane.set(lowest, highest, true)
  plane.set(highest, lowest, true)
  expect plane.bounds() == Rect.everywhere()
}

test "a walk finishes each row before the next, across chunks" {
  var plane = Plane.new(0, each(1, 2, 3, 32))
  for (x, y, value) in [(0, 1, 4), (40, 0, 3), (-1, 0, 2), (9, -7, 1), (1, 1, 5)] {
    plane.set(x, y, value)
  }

  expect plane.walk().map(cell => cell.value) == [1, 2, 3, 4, 5]
  expect plane.walk(Rect.between(0, 0, 39, 1)).map(cell => cell.value) == [4, 5]
  expect plane.walk(Rect.between(2, 0, 39, 1)).first() is none
}

test "the first cells of new walks come in the order of one whole walk" {
  var plane = Plane.new(0, each(1, 3, 32))
  for (x, y) in [(5, 31), (40, 0), (41, 31), (-1, 31), (0, 32), (highest, lowest)] {
    plane.set(x, y, 1)
  }

  in_order = [(highest, lowest), (40, 0), (-1, 31), (5, 31), (41, 31), (0, 32)]
  expect plane.walk().map(cell => (cell.x, cell.y)) == in_order
  for (x, y) in in_order {
    expect plane.walk().first() == Cell { x, y, value: 1 }
    plane.erase(x, y)
  }

  expect plane.walk().first() is none
}

test "a copy of a half-used walk goes on from the same cell" {
  var plane = Plane.new(0, each(1, 3, 32))
  for i in 0..4 { plane.set(-20 * i, 20 * i, i + 1) }
  var walk = plane.walk()
  expect walk.next()?.value == 1
  rest = copy walk
  expect walk.next()?.value == 2
  expect rest.map(cell => cell.value) == [2, 3, 4]
}

test "a copy of a half-used walk of a rectangle gives the rest of it, and ends" {
  var plane = Plane.new(0, each(1, 3, 32))
  for (x, y, value) in [(0, 0, 1), (40, 0, 2), (-40, 1, 3), (0, 40, 4), (41, 40, 5)] {
    plane.set(x, y, value)
  }

  var walk = plane.walk(Rect.between(-40, 0, 40, 40))
  expect walk.next()?.value == 1
  var twin = copy walk
  for value in [2, 3, 4] { expect walk.next()?.value == value }
  for value in [2, 3, 4] { expect twin.next()?.value == value }
  expect walk.next() is none and twin.next() is none
}

test "a walk crosses any amount of empty space" {
  var plane = Plane.new(0, each(1, 3, 32))
  corners = [(lowest, lowest), (highest, lowest), (lowest, highest), (highest, highest)]
  for (x, y) in reverse corners { plane.set(x, y, 1) }
  expect plane.walk().map(cell => (cell.x, cell.y)) == corners
}

// With a size of 5 or 32, a block can be inside one chunk, whose box has no edge on the line.
test "a line through the middle of a block finds it among many chunks" {
  var plane = Plane.new(0, each(1, 3, 5, 32))
  for i in 1..=300 { plane.set(i << 20, i << 20, 1) }
  (x, y) = (each(lowest + 1, -2, 0, highest - 1), each(lowest + 1, 2, highest - 1))
  plane.stamp(Grid<Int>.of_rows([[1, 2, 3], [4, 5, 6], [7, 8, 9]]), x - 1, y - 1)

  expect plane.walk(Rect.between(lowest, y, highest, y)).map(cell => cell.value) == [4, 5, 6]
  expect plane.walk(Rect.between(x, lowest, x, highest)).map(cell => cell.value) == [2, 5, 8]
}

test "a line along the edge of the plane finds its corners among many chunks" {
  var plane = Plane.new(0, each(1, 3, 32))
  for i in 1..=300 { plane.set(i << 20, i << 20, 1) }
  for x in [lowest, highest] {
    for y in [lowest, highest] { plane.set(x, y, 1) }
  }

  at = each(lowest, highest)
  expect plane.walk(Rect.between(lowest, at, highest, at)).map(cell => cell.x) == [lowest, highest]
  expect plane.walk(Rect.between(at, lowest, at, highest)).map(cell => cell.y) == [lowest, highest]
}

test "a cutout has the background wherever nothing was written" {
  var plane = Plane.new(9, each(1, 2, 32))
  plane.set(-1, -1, 1)
  plane.set(1, 0, 2)
  plane.set(2, 0, 3)
  expect plane.cutout(Rect.sized(-2, -1, 4, 2)).rows() == [[9, 1, 9, 9], [9, 9, 9, 2]]
  expect plane.cutout(Rect.sized(500, 500, 1, 2)).rows() == [[9], [9]]
}

test "a cutout with too many cells is refused" {
  plane = Plane.new(0)
  expect plane.cutout(Rect.sized(0, 0, 3, 2), max_cells: 6).cells.size == 6
  expect plane.cutout(Rect.sized(0, 0, 3, 2), max_cells: 5) fails TooLarge { max_cells: 5 }
  expect plane.cutout(Rect.everywhere()) fails TooLarge { .. }
  expect plane.cutout(Rect.sized(0, 0, 1 << 25, 1 << 25), 1 << 56) fails TooLarge { .. }
}

test "a cutout's limit counts as 0 if it's negative, and as 2^48 if it's above that" {
  var plane = Plane.new(0)
  plane.set(0, 0, 1)
  square = Rect.between(0, 0, 1, 1)
  for limit in [4, (1 << 56) + 1, highest] {
    expect plane.cutout(square, limit).cells == [1, 0, 0, 0]
  }

  for (limit, max_cells) in [(3, 3), (-1, 0), (lowest, 0)] {
    expect plane.cutout(square, limit) fails TooLarge { max_cells }
  }

  for limit in [1 << 48, (1 << 48) + 1, highest] {
    expect plane.cutout(Rect.everywhere(), limit) fails TooLarge { max_cells: 281_474_976_710_656 }
  }
}

test "any Int is a limit for a cutout and for a fill" (max_cells: Int) {
  var plane = Plane.new(0)
  square = Rect.sized(0, 0, 2, 2)
  if max_cells >= 4 {
    expect plane.cutout(square, max_cells).cells.size == 4
    expect plane.replace(0, 1, square, max_cells) == 4
  } else {
    expect plane.cutout(square, max_cells) fails TooLarge { .. }
    expect plane.replace(0, 1, square, max_cells) fails TooManyMatches {}
  }
}

test "a cutout of the bounds is refused if a stray mark makes them vast" {
  var plane = Plane.new(0)
  plane.set(0, 0, 1)
  plane.set(1_000_000, 1_000_000, 1)
  expect plane.cutout(filled_bounds(plane)) fails TooLarge { max_cells: 67_108_864 }
  expect plane.count == 2
}

test "a cutout can have exactly as many cells as the default limit" {
  var plane = Plane.new(u8(0))
  plane.set(-4096, -4096, 1)
  plane.set(4095, 4095, 2)
  grid = plane.cutout(filled_bounds(plane))
  expect (grid.width, grid.height) == (8192, 8192)
  expect grid.at(0, 0) == 1 and grid.at(8191, 8191) == 2
}

test "a cutout past the default limit needs a max_cells that allows it" {
  var plane = Plane.new(u8(0))
  plane.set(-4096, -4096, 1)
  plane.set(4096, 4095, 2)
  box = filled_bounds(plane)
  expect plane.cutout(box) fails TooLarge { max_cells: 67_108_864 }
  expect plane.cutout(box, max_cells: 67_117_055) fails TooLarge { max_cells: 67_117_055 }
  grid = plane.cutout(box, max_cells: 67_117_056)
  expect (grid.width, grid.height) == (8193, 8192)
}

test "a stamp's background erases, and an overlay's doesn't" {
  var plane = Plane.new(0, each(1, 2, 32))
  square = Rect.sized(-1, -1, 2, 2)
  plane.stamp(Grid.filled(2, 2, 7), -1, -1)
  plane.overlay(Grid<Int>.of_rows([[1, 0], [0, 2]]), -1, -1)
  expect plane.cutout(square).rows() == [[1, 7], [7, 2]]
  plane.stamp(Grid<Int>.of_rows([[0, 3], [0, 0]]), -1, -1)
  expect plane.cutout(square).rows() == [[0, 3], [0, 0]]
  expect plane.chunk_count() == 1 and plane.bounds() == Rect.between(0, -1, 0, -1)
}

test "a stamp that would pass the last coordinate writes nothing" {
  var plane = Plane.new(0, each(3, 32))
  expect plane.stamp(Grid.filled(3, 1, 7), highest - 1, 0) fails OutOfRange {}
  expect plane.overlay(Grid.filled(1, 3, 7), 0, highest - 1) fails OutOfRange {}
  plane.stamp(Grid.filled(0, 3, 7), highest, highest)
  expect plane.is_empty()
  plane.stamp(Grid.filled(2, 2, 7), highest - 1, highest - 1)
  expect plane.count == 4
}

test "a clear drops the chunks that it empties, and trims the others" {
  var plane = Plane.new(0, chunk_size: 4)
  plane.stamp(Grid.filled(12, 4, 1), -4, 0)
  plane.clear(Rect.between(-9, -9, 5, 9))
  expect plane.chunk_count() == 1 and plane.count == 8
  expect plane.bounds() == Rect.between(6, 0, 7, 3)
}

test "the whole plane can be cleared" {
  var plane = Plane.new(0, each(1, 3, 32))
  for at in [lowest, -1, 0, highest] { plane.set(at, at, 1) }
  plane.clear(Rect.everywhere())
  expect plane.chunk_count() == 0 and plane.bounds() is none
}

test "a copy onto an overlapping rectangle reads the whole source first" {
  var plane = Plane.new(0, each(1, 2, 3, 32))
  (dx, dy) = (each(-2..=2), each(-2..=2))
  picture = Grid<Int>.of_rows([[1, 2, 3], [4, 0, 6], [7, 8, 9]])
  plane.stamp(picture, -1, -1)
  plane.copy_rect(Rect.sized(-1, -1, 3, 3), dx - 1, dy - 1)
  expect plane.cutout(Rect.sized(dx - 1, dy - 1, 3, 3)).rows() == picture.rows()
}

test "a copy can be longer than any Int, and go farther" {
  var plane = Plane.new(0, each(1, 3, 32))
  plane.set(lowest, 0, 1)
  plane.copy_rect(Rect.sized(lowest, 0, 1, 1), highest, 0)
  plane.copy_rect(Rect.between(lowest, 0, highest, 0), lowest, highest)
  expect plane.walk().map(cell => (cell.x, cell.y))
    == [(lowest, 0), (highest, 0), (lowest, highest), (highest, highest)]
}

test "an endless row or column can be copied among many chunks" {
  var plane = Plane.new(0, chunk_size: 4)
  for i in 0..40_000 { plane.set(100 * i, 100 * i, i + 1) }

  plane.copy_rect(Rect.between(lowest, 100, highest, 100), lowest, -7)
  expect plane.get(100, -7) == 2 and plane.count == 40_001
  expect plane.bounds() == Rect.between(0, -7, 3_999_900, 3_999_900)

  plane.copy_rect(Rect.between(200, lowest, 200, highest), 100, lowest)
  expect plane.walk(Rect.between(100, lowest, 100, highest)).list()
    == [Cell { x: 100, y: 200, value: 3 }]
  expect plane.count == 40_000 and plane.bounds() == Rect.between(0, 0, 3_999_900, 3_999_900)
}

test "a copy that would pass the last coordinate changes nothing" {
  var plane = Plane.new(0)
  plane.set(0, 0, 1)
  plane.set(highest, 0, 2)
  expect plane.copy_rect(Rect.sized(0, 0, 2, 1), highest, 0) fails OutOfRange {}
  expect plane.walk().map(cell => cell.value) == [1, 2]
}

test "each refusal says what was wrong" {
  var plane = Plane.new(0)
  square = Rect.between(0, 0, 1, 1)
  expect refusal_of(() => plane.cutout(square, 3))
    == "the cutout would have more cells than max_cells, which is 3"
  expect refusal_of(() => plane.replace(0, 1, square, 3))
    == "the rectangle has more empty cells than max_cells, or too many to replace them all"
  expect refusal_of(() => Rect.sized(highest, 0, 2, 1))
    == "the rectangle reaches past the largest coordinate"
  expect refusal_of(() => Rect.sized(highest, 0, 2, 0))
    == "a rectangle's width and height have to be at least 1"
  expect refusal_of(() => Grid<Int>.of_rows([[1], [2, 3]])) == "row 1 isn't as long as row 0"
}

fn refusal_of<R, E: Shown>(call: fn() -> R fails E) -> Text? {
  _ = call() catch refusal { return "{refusal}" }
  none
}
