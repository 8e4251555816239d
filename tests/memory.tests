// A plane's memory follows what it holds now, and not the most that it ever held. What won't fit
// is refused before it takes any.

import plane { ChunkSize, Grid, Plane, Rect, TooLarge, TooManyMatches }
import tasks

const memory_limit = 8 << 20

// What a plane with chunks of one Int may hold: so much for itself, and so much for each chunk.
const plane_bytes = 64 << 10
const chunk_bytes = 2 << 10

// Whether a plane takes no more than this many bytes, once it has been made.
fn fits_in<E: Copy>(bytes: Int, make: fn() -> Plane<Int> fails E) -> Bool {
  tasks.isolated(tasks.Limits { memory: memory_limit }, () => {
    board = make()

    // The task is stopped if this doesn't fit beside the plane.
    rest = List.filled(memory_limit - bytes, u8(1))
    rest.last() == 1 and board.walk().count() == board.count
  })
}

test "the copies of a plane that was once large are small" {
  var board = Plane.new(0, chunk_size: 1)
  board.stamp(Grid.filled(100, 100, 1), 0, 0)
  board.clear(Rect.everywhere())
  board.set(0, 0, 1)

  limits = tasks.Limits { memory: 1 << 20 }
  expect tasks.isolated(limits, () => List.filled(100, board).sum(each => each.count)) == 100
}

// Every call that can empty a chunk.
type Eraser = set | erase | stamp | copy_rect | clear | replace

type Spacing = Int where 2 <= it <= 5000

const length = 5000

test "however chunks are emptied, their memory is free for other uses" (
  eraser: Eraser,
  spacing: Spacing,
) {
  dots = length.ceil_div(spacing)
  expect fits_in(plane_bytes + dots * chunk_bytes, () => {
    board = dotted_line(eraser, spacing)
    expect board.count == dots
    board
  })
}

// Draws a solid line, and then erases all of it but a cell at each multiple of `spacing`.
fn dotted_line(eraser: Eraser, spacing: Spacing) -> Plane<Int> {
  var board = Plane.new(0, chunk_size: 1)
  board.stamp(Grid.filled(length, 1, 1), 0, 0)
  for dot in 0..length by spacing {
    gap = Rect.sized(dot + 1, 0, spacing - 1, 1)
    match eraser {
      :set => for x in gap.left..=gap.right { board.set(x, 0, 0) }
      :erase => for x in gap.left..=gap.right { board.erase(x, 0) }
      :stamp => board.stamp(Grid.filled(spacing - 1, 1, 0), gap.left, 0)
      :copy_rect => board.copy_rect(gap.moved_to(0, 1), gap.left, 0)
      :clear => board.clear(gap)
      :replace => board.replace(1, 0, gap)
    }
  }

  board
}

type Width = Int where 1 <= it <= 1 << 27

test "a cutout of any shape past the default limit is refused before it takes memory" (
  x: i32,
  y: i32,
  width: Width,
  extra_rows: Size,
) {
  rect = Rect.sized(x, y, width, (1 << 26) / width + 1 + extra_rows)
  limits = tasks.Limits { memory: 1 << 20 }
  expect tasks.isolated(limits, () => {
    var board = Plane.new(0)
    board.set(rect.left, rect.top, 1)
    board.set(rect.right, rect.bottom, 1)
    board.cutout(rect).cells.size
  }) fails TooLarge { max_cells: 67_108_864 }
}

test "a fill of any shape past the default limit is refused before it takes memory" (
  x: i32,
  y: i32,
  width: Width,
  extra_rows: Size,
  history_limit: u8,
) {
  // The two filled corners don't count.
  rect = Rect.sized(x, y, width, ((1 << 26) + 2) / width + 1 + extra_rows)
  tasks.isolated(tasks.Limits { memory: 1 << 20 }, () => {
    var board = Plane.new(0)
    board.start_history(history_limit)
    board.set(rect.left, rect.top, 1)
    board.set(rect.right, rect.bottom, 1)
    expect board.replace(0, 2, rect) fails TooManyMatches {}
    expect board.count == 2 and board.bounds() == rect
    expect board.finish_step() == if history_limit > 0 { some(rect) } else { none }
  })
}

test "every chunk size that's accepted leaves room for a first write" (
  size: ChunkSize,
  x: Int,
  y: Int,
) {
  limits = tasks.Limits { memory: 256 << 20 }
  expect tasks.isolated(limits, () => {
    var board = Plane.new(0, size)
    board.set(x, y, 7)
    board.get(x, y) == 7
  })
}

test "the cells of a chunk share a large background if it's Frozen" {
  expect tasks.isolated(tasks.Limits { memory: 2 << 20 }, () => {
    var board = Plane.new(Frozen.of(List.filled(10_000, u8(1))))
    for i in 0..100 { board.set(100 * i, 100 * i, Frozen.of([2])) }
    board.chunk_count()
  }) == 100
}

test "with history off, a replace takes no memory for the cells that it recolors" {
  size = 512
  limits = tasks.Limits { memory: plane_bytes + size * size * 8 }
  expect tasks.isolated(limits, () => {
    var board = Plane.new(0, size)
    board.replace(0, 1, Rect.sized(0, 0, size, size))
    board.replace(1, 2)
  }) == size * size
}

test "a finished step only holds the cells that it changed, whatever the chunk size" {
  size = each(64, 512)
  expect fits_in(plane_bytes + size * size * 8, () => {
    var board = Plane.new(0, size)
    board.stamp(Grid.filled(64, 64, 1), 0, 0)
    board.start_history(50)
    for i in 0..50 {
      board.stamp(Grid.filled(64, 64, 1), 0, 0)
      board.set(i, i, 2)
      board.finish_step()
    }

    board
  })
}

test "writing the same cells over and over doesn't grow the open step" {
  expect fits_in(plane_bytes, () => {
    var board = Plane.new(0, chunk_size: 4)
    board.start_history(1)
    for i in 1..=5000 {
      board.stamp(Grid.filled(3, 3, i), -1, -1)
      board.copy_rect(Rect.sized(-1, -1, 3, 3), 0, 0)
      board.replace(i, -i)
      board.clear(Rect.everywhere())
    }

    board
  })
}

// Every way for a history to forget what it held.
type Forgetting = cancel | pass_limit | replace_redos | start_again | turn_off

test "however steps are forgotten, their memory is free for other uses" {
  way = each(Forgetting.all)
  expect fits_in(plane_bytes, () => {
    var board = Plane.new(0, chunk_size: 4)
    board.start_history(if way is :pass_limit { 1 } else { 2 * length })
    for x in 0..2 * length {
      board.set(x, 0, 1)
      if way is not (:cancel | :pass_limit) { board.finish_step() }
    }

    match way {
      :cancel => board.cancel_step()
      :pass_limit => board.finish_step()
      :replace_redos => while board.undo() is not none {}
      :start_again => board.start_history(1)
      :turn_off => board.start_history(0)
    }

    board.clear(Rect.everywhere())
    board.finish_step()
    board.set(0, 0, 2)
    board.finish_step()
    board
  })
}
