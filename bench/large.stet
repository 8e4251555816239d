// Runs each call on millions of cells, and prints how long it took. The shapes are chosen so that
// a call that searched the whole plane, or the space between chunks, would take hours.

import plane { Cell, Grid, Plane, Rect, TooManyMatches }
import random
import tasks
import ./timing { timed, timed_within }

const side = 4096

fn main() {
  for chunk_size in [32, 50] {
    Console.print("chunks of {chunk_size}")
    dense_board(chunk_size)
    tasks.isolated(tasks.Limits { memory: 128_000_000 }, () => recolored_board(chunk_size))
    scattered_cells(chunk_size)
    shrinking_line(chunk_size)
  }

  Console.print("first cells")
  emptied_from_the_top()

  Console.print("the largest fills")
  fill_at_default_limit()
  fill_past_default_limit()

  Console.print("chunks of 4")
  lines_across_diagonal()
  recolored_diagonal()
  gaps_in_row()
}

fn dense_board(chunk_size: Int) {
  var board = Plane.new(u8(0), chunk_size)
  area = Rect.sized(-side / 2, -side / 2, side, side)
  picture = Grid.filled_by(side, side, (column, row) => u8(1 + (column * 7 + row) % 255))
  cells = side * side

  timed("set", cells, () => {
    for y in area.top..=area.bottom {
      for x in area.left..=area.right { board.set(x, y, 1) }
    }

    board.count == cells
  })

  timed("get", cells, () => {
    var total = 0
    for y in area.top..=area.bottom {
      for x in area.left..=area.right { total += board.get(x, y) }
    }

    total == cells
  })

  timed("walk", cells, () => board.walk().count() == cells)
  timed("clear", cells, () => {
    board.clear(Rect.everywhere())
    board.is_empty()
  })

  timed("stamp", cells, () => {
    board.stamp(picture, area.left, area.top)
    board.bounds() == area
  })

  timed("overlapping copy", cells, () => {
    board.copy_rect(area, area.left + 3, area.top + 5)
    board.count == 2 * cells - (side - 3) * (side - 5)
  })

  timed("cutout", cells, () => {
    board.cutout(area.moved_to(area.left + 3, area.top + 5)).cells == picture.cells
  })
}

fn recolored_board(chunk_size: Int) {
  var board = Plane.new(u8(0), chunk_size)
  area = Rect.sized(-side / 2, -side / 2, side, side)
  cells = side * side
  board.stamp(Grid.filled(side, side, u8(1)), area.left, area.top)
  board.set(0, 0, 3)

  timed_within(1s, "replace", cells, () => {
    board.replace(1, 2) == 16_777_215 and board.get(0, 0) == 3 and board.get(1, 0) == 2
  })

  timed("replace, erasing", cells, () => board.replace(2, 0) == cells - 1 and board.count == 1)
  timed("replace, filling", cells, () => {
    board.replace(0, 1, area) == cells - 1 and board.count == cells
  })
}

// Returns a plane whose 40,000 cells are 100 apart down a diagonal, and those cells in order.
fn diagonal(chunk_size: Int, value_at: fn(Int) -> Int) -> (Plane<Int>, List<Cell<Int>>) {
  var board = Plane.new(0, chunk_size)
  cells = List.filled_by(40_000, i => Cell { x: 100 * i, y: 100 * i, value: value_at(i) })
  for cell in cells { board.set(cell.x, cell.y, cell.value) }
  (board, cells)
}

fn emptied_from_the_top() {
  var (board, cells) = diagonal(32, _ => 1)
  timed_within(2s, "erase the first cell", cells.size, () => {
    for cell in cells {
      if board.walk().first() != cell { return false }
      board.erase(cell.x, cell.y)
    }

    board.walk().first() is none
  })
}

// It has one row more than a fill may have by default.
const tall_square = Rect.between(0, 0, 8191, 8192)

fn fill_at_default_limit() {
  var board = Plane.new(u8(0))
  for x in 0..=8190 { board.set(x, 0, 1) }
  if not is_refused(() => board.replace(0, 2, tall_square)) {
    panic("one cell too many was filled")
  }

  board.set(8191, 0, 1)
  timed("at the default limit", 1 << 26, () => {
    board.replace(0, 2, tall_square) == 67_108_864 and board.count == 67_117_056
  })
}

fn fill_past_default_limit() {
  var board = Plane.new(u8(0))
  max_cells = Int.max_value()
  timed(
    "with no limit",
    67_117_056,
    () => board.replace(0, 2, tall_square, max_cells) == 67_117_056,
  )
  if not is_refused(() => board.replace(0, 2, max_cells: max_cells)) {
    panic("the whole plane was filled")
  }
}

fn is_refused(fill: fn() -> Int fails TooManyMatches) -> Bool {
  _ = fill() catch _ { return true }
  false
}

fn scattered_cells(chunk_size: Int) {
  cells = 50_000
  far = 1 << 60
  var board = Plane.new(false, chunk_size), rng = random.new(1)
  spots = List.filled_by(cells, _ => (rng.below(far) - far, rng.below(far) - far))

  timed("scattered set", cells, () => {
    for (x, y) in spots { board.set(x, y, true) }
    board.chunk_count() == cells
  })

  timed("scattered small cutouts", cells, () => {
    spots.all(((x, y)) => board.cutout(Rect.sized(x - 1, y - 1, 3, 3)).at(1, 1))
  })

  timed("scattered copy", cells, () => {
    board.copy_rect(Rect.between(-far, -far, -1, -1), 0, 0)
    board.count == 2 * cells
  })

  timed("scattered walk", 2 * cells, () => board.walk().count() == 2 * cells)
}

// Every erasure moves the bounds, and all the chunks are on their top and bottom edges.
fn shrinking_line(chunk_size: Int) {
  cells = 1_000_000
  var board = Plane.new(false, chunk_size)
  board.stamp(Grid.filled(cells, 1, true), -cells, 0)

  timed("erase, then bounds", cells, () => {
    for x in -cells..0 {
      if board.bounds() != Rect.between(x, 0, -1, 0) { return false }
      board.erase(x, 0)
    }

    board.is_empty()
  })
}

fn lines_across_diagonal() {
  var (board, cells) = diagonal(4, i => i + 1)
  timed_within(1s, "walk each row", cells.size, () => {
    cells.all(cell => board.walk(endless_row(cell.y)).list() == [cell])
  })

  timed_within(1s, "walk each column", cells.size, () => {
    cells.all(cell => board.walk(endless_column(cell.x)).list() == [cell])
  })

  timed_within(1s, "clear each row", cells.size, () => {
    for cell in cells { board.clear(endless_row(cell.y)) }
    board.chunk_count() == 0 and board.bounds() is none
  })
}

fn recolored_diagonal() {
  var (board, cells) = diagonal(4, _ => 1)
  timed_within(1s, "replace in each row", cells.size, () => {
    cells.all(cell => board.replace(1, 2, endless_row(cell.y)) == 1)
  })
}

fn gaps_in_row() {
  (cells, gap) = (40_000, 1_000_000_000)
  var board = Plane.new(0, chunk_size: 4)
  xs = List.filled_by(cells, i => i * gap)
  for x in xs { board.set(x, 0, 1) }

  timed_within(1s, "walk each gap", cells, () => {
    xs.all(x => board.walk(Rect.between(x + 1, 0, x + gap - 1, 0)).first() is none)
  })
}

fn endless_row(y: Int) -> Rect { Rect { ..Rect.everywhere(), top: y, bottom: y } }

fn endless_column(x: Int) -> Rect { Rect { ..Rect.everywhere(), left: x, right: x } }
