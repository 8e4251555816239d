// Checks that a call's cost doesn't grow with what it's meant to ignore. Each case runs at a small
// size and at a large one. `stet eval --cost` counts the work, so a busy machine can't change the
// outcome, as it could with a clock.

import exec
import plane { Grid, Plane, Rect }
import random
import ../tests/helpers { filled_bounds }

// What the size stands for. The large one may cost max_ratio times as much as the small one.
table Growth     | small: Int | large: Int | max_ratio: Int {
  // The chunks that the call has no business with. The ordered index of their edges costs up to
  // 2.2 times as much with more of them. A look at each would cost 20 times as much, or more.
  other_chunks   | 100        | 10_000     | 4
  // The same, when there are only just more of them than a wide rectangle has places for.
  crowd          | 2000       | 20_000     | 2
  // The chunks in the arms of a cross, which lie off to the sides of a thin rectangle, or beyond
  // its ends.
  arms           | 500        | 20_000     | 2
  // The same, when the rectangle has a few dozen chunks of its own.
  arms_and_bar   | 2000       | 20_000     | 2
  // The same chunks, which all share a row or a column with a small rectangle at the middle. It
  // mustn't even pay for an ordered search among them.
  crossing       | 100        | 10_000     | 1
  // The same, when there are only just more of them than a wide rectangle has places for.
  busy_crossing  | 2000       | 20_000     | 2
  // The chunks whose filled cells are all below the row where a walk is stopped.
  chunks_below   | 300        | 30_000     | 2
  // The empty space between the chunks.
  short_distance | 12         | 1000       | 2
  distance       | 1000       | 1 << 50    | 2
  // The side of a chunk, when the call only concerns a few cells.
  chunk_size     | 8          | 512        | 2
  // The side of a chunk, when the call passes over its empty rows. It mustn't visit their cells.
  empty_rows     | 8          | 512        | 64
  // The chunks that the call works on, of which there are 100 times as many.
  own_chunks     | 100        | 10_000     | 300
  // The finished steps that stay kept.
  other_steps    | 10         | 10_000     | 1
}

table Case             | growth: Growth {
  describe             | :other_chunks
  get                  | :other_chunks
  add_chunk            | :other_chunks
  drop_outermost_chunk | :other_chunks
  small_cutout         | :other_chunks
  small_walk           | :other_chunks
  small_clear          | :other_chunks
  small_copy           | :other_chunks
  small_stamp          | :other_chunks
  small_overlay        | :other_chunks
  small_replace        | :other_chunks
  small_fill           | :other_chunks
  wide_walk            | :crowd
  thin_cutout          | :arms
  thin_walk            | :arms
  thin_clear           | :arms
  thin_copy_from       | :arms
  thin_copy_onto       | :arms
  thin_replace         | :arms
  walk_along_bar       | :arms_and_bar
  crossing_cutout      | :crossing
  crossing_walk        | :crossing
  crossing_replace     | :crossing
  wide_crossing_walk   | :busy_crossing
  first_cell           | :chunks_below
  stopped_walks        | :chunks_below
  walk_across_gaps     | :short_distance
  walk_across_space    | :distance
  clear_across_space   | :distance
  copy_across_space    | :distance
  replace_across_space | :distance
  count_empty_space    | :distance
  set_in_chunk         | :chunk_size
  write_background     | :chunk_size
  walk_lone_cells      | :chunk_size
  copy_lone_cells      | :chunk_size
  replace_lone_cells   | :chunk_size
  walk_corners         | :empty_rows
  clear_corners        | :empty_rows
  replace_corners      | :empty_rows
  walk_all             | :own_chunks
  clear_all            | :own_chunks
  copy_all             | :own_chunks
  replace_all          | :own_chunks
  small_step           | :other_chunks
  thin_step            | :arms
  step_across_space    | :distance
  step_moves_lone_cell | :chunk_size
  step_clears_corners  | :empty_rows
  step_paints_corners  | :empty_rows
  step_clears_all      | :own_chunks
  step_at_limit        | :other_steps
}

fn main() -> u8 {
  var failures = 0
  work = measure_all()
  for i, case in Case.all {
    (small, large) = (work[4 * i + 1] - work[4 * i], work[4 * i + 3] - work[4 * i + 2])
    is_fine = small > 0 and large <= small * case.growth.max_ratio
    verdict = if is_fine { "ok" } else { "FAILED" }
    Console.print("{case.name.pad_end(22)} {small} to {large} units: {verdict}")
    if not is_fine { failures += 1 }
  }

  u8(min(failures, 1))
}

// Returns four counts for each case: the small plane without the call and with it, then the large.
fn measure_all() -> List<Int> {
  var lines = ""
  for case in Case.all {
    for size in [case.growth.small, case.growth.large] {
      for is_called in [false, true] { lines.add("run(:{case.name}, {size}, {is_called})\n") }
    }
  }

  options = exec.Start { input_permit: exec.any_input() }
  report = exec.output("stet eval test/costs.stet --cost --for 10m", options, input: lines)
  work =
    report.lines().filter_map(line => (try line.trim().strip_prefix("cost: ")).cut(' ').0.to_int())
  if work.size != 4 * Case.all.size or report.count("=> true") != work.size {
    panic("not every case ran:\n{report}")
  }

  work
}

// Returns true if the call did its job, since one that did nothing would be cheap.
pub fn run(case: Case, size: Int, is_called: Bool) -> Bool {
  var board = prepare(case.growth, size)
  not is_called or make_call(case, edit board)
}

// Each plane has a filled cell at (0, 0), and no other within 8 cells of it.
fn prepare(growth: Growth, size: Int) -> Plane<Int> {
  (chunk_size, cells, gap) = match growth {
    :other_chunks | :crowd | :own_chunks => (4, size, 100)
    :arms | :arms_and_bar | :crossing | :busy_crossing => return cross(growth, size)
    :short_distance | :distance => (4, 50, size)
    :chunk_size | :empty_rows => (size, 2, 1024)
    :chunks_below => return iceberg(size)
    :other_steps => return full_history(size)
  }

  var board = Plane.new(0, chunk_size)
  for i in 0..cells { board.set(i * gap, 0, 1) }
  if growth is :empty_rows { board.set(size - 1, size - 1, 1) }
  board
}

fn full_history(steps: Int) -> Plane<Int> {
  var board = Plane.new(0)
  board.start_history(steps)
  for value in reverse 1..steps + 1 {
    board.set(0, 0, value)
    board.finish_step()
  }

  board
}

const cross_gap = 1 << 45
const bar_cells = 40

// Half of the cells are on row 0, and half on column 0. The bar is on row 1000.
fn cross(growth: Growth, cells: Int) -> Plane<Int> {
  var board = Plane.new(0, chunk_size: 4)
  for i in -cells / 4..=cells / 4 {
    board.set(i * cross_gap, 0, 1)
    board.set(0, i * cross_gap, 1)
  }

  if growth is :arms_and_bar {
    for i in 0..bar_cells { board.set(i * 100, 1000, 1) }
  }

  board
}

const tip_cells = 20

// The tip ends at (0, 0). A third of the other cells are on row 1, so their chunks share rows with
// that cell's. A third are down column 0, and the rest are scattered.
fn iceberg(cells_below: Int) -> Plane<Int> {
  var board = Plane.new(0, chunk_size: 4), rng = random.new(1)
  for i in 1..=cells_below / 3 {
    board.set(i * 100, 1, 1)
    board.set(0, i * 100, 1)
    board.set(rng.below(cross_gap) - cross_gap, 1 + rng.below(cross_gap), 1)
  }

  for i in 0..tip_cells { board.set(-10 * i, -i / 2, 1) }
  board
}

// A row and a column across an arm of the cross, and two along one. Each starts at a filled cell,
// and has no other.
fn strips(length: Int) -> List<Rect> {
  [
    Rect.sized(0, cross_gap, length, 1),
    Rect.sized(cross_gap, 0, 1, length),
    Rect.sized(-cross_gap, 0, length, 1),
    Rect.sized(0, -cross_gap, 1, length),
  ]
}

fn make_call(case: Case, edit board: Plane<Int>) -> Bool {
  // This covers nine places for chunks, if their size is 4.
  near = Rect.between(-4, -4, 4, 4)
  before = board.count
  match case {
    :describe =>
      board.bounds()?.left == 0 and board.chunk_count() == before and not board.is_empty()
    :get => board.get(0, 0) == 1 and board.get(-1, 0) == 0
    :add_chunk => {
      board.set(-1, 0, 1)
      board.chunk_count() == before + 1
    }
    :drop_outermost_chunk => {
      board.erase(0, 0)
      board.bounds()?.left == 100
    }
    :small_cutout | :crossing_cutout => board.cutout(near).at(4, 4) == 1
    :small_walk | :crossing_walk => board.walk(near).count() == 1
    :wide_walk | :wide_crossing_walk => board.walk(Rect.between(-80, -80, 79, 79)).count() == 1
    :first_cell => board.walk().first()?.y == filled_bounds(board).top
    :stopped_walks => {
      for stop in 0..tip_cells {
        if not (board.walk().get(stop) is some(cell) and cell.y <= 0) { return false }
      }

      true
    }
    :walk_across_gaps => board.walk(filled_bounds(board)).count() == before
    :small_clear => {
      board.clear(near)
      board.count == before - 1
    }
    :small_copy => {
      board.copy_rect(near, -40, -40)
      board.count == before + 1
    }
    :small_stamp => {
      board.stamp(Grid.filled(2, 2, 1), -1, -1)
      board.count == before + 3
    }
    :small_overlay => {
      board.overlay(Grid.filled(2, 2, 1), -1, -1)
      board.count == before + 3
    }
    :small_replace | :crossing_replace => board.replace(1, 2, near) == 1 and board.get(0, 0) == 2
    :small_fill => board.replace(0, 2, near) == 80 and board.count == before + 80
    :thin_cutout => strips(80_000).all(strip => board.cutout(strip).at(0, 0) == 1)
    :thin_walk => strips(cross_gap).all(strip => board.walk(strip).count() == 1)
    :thin_clear => {
      for strip in strips(cross_gap) { board.clear(strip) }
      board.count == before - 4
    }
    :thin_copy_from => {
      for strip in strips(cross_gap) { board.copy_rect(strip, 100, 100) }
      board.count == before + 1
    }
    :thin_copy_onto => {
      for strip in strips(cross_gap) {
        board.copy_rect(strip.moved_to(100, 100), strip.left, strip.top)
      }

      board.count == before - 4
    }
    :thin_replace => strips(cross_gap).all(strip => board.replace(1, 2, strip) == 1)
    :walk_along_bar =>
      board.walk(Rect { ..Rect.everywhere(), top: 1000, bottom: 1000 }).count() == bar_cells
    :walk_across_space | :walk_lone_cells | :walk_corners | :walk_all =>
      board.walk().count() == before
    :clear_across_space | :clear_corners | :clear_all => {
      board.clear(filled_bounds(board))
      board.is_empty()
    }
    :copy_across_space | :copy_lone_cells | :copy_all => {
      board.copy_rect(filled_bounds(board), 0, 1)
      board.count == 2 * before
    }
    :replace_across_space | :replace_lone_cells | :replace_corners | :replace_all =>
      board.replace(1, 2) == before and board.get(0, 0) == 2
    :count_empty_space =>
      board.replace(0, 0, filled_bounds(board)) + before == filled_bounds(board).area()
    :set_in_chunk => {
      board.set(1, 1, 1)
      board.erase(1, 1)
      board.count == before
    }
    :write_background => {
      // None of these may make a chunk, only to drop it again.
      board.erase(-1, -1)
      board.stamp(Grid.filled(2, 2, 0), -2, -2)
      board.overlay(Grid.filled(2, 2, 0), -2, -2)
      board.count == before
    }
    :small_step => take_each_action(edit board, (edit plane) => plane.copy_rect(near, -40, -40))
    :thin_step => take_each_action(edit board, (edit plane) => {
      for strip in strips(cross_gap) { plane.clear(strip) }
    })
    :step_across_space | :step_clears_all =>
      take_each_action(edit board, (edit plane) => plane.clear(Rect.everywhere()))
    // No action may drop the cell's chunk, only to make it again.
    :step_moves_lone_cell => take_each_action(edit board, (edit plane) => {
      plane.set(1, 1, 1)
      plane.erase(0, 0)
    })
    // An undo would have to make the chunks again, which does take time for all of their cells.
    :step_clears_corners => {
      board.start_history(1)
      board.clear(filled_bounds(board))
      board.finish_step() is not none
    }
    :step_paints_corners => take_each_action(edit board, (edit plane) => { plane.replace(1, 2) })
    :step_at_limit => take_each_action(edit board, (edit plane) => plane.set(0, 0, -1))
  }
}

// Records the writes and cancels them, and then makes them again to be finished, undone and redone.
fn take_each_action<E>(edit board: Plane<Int>, write: fn(edit Plane<Int>) fails E) -> Bool fails E {
  if board.undo_count() == 0 { board.start_history(10) }
  write(edit board)
  box = board.cancel_step() else return false
  write(edit board)
  board.finish_step() == box and board.undo() == box and board.redo() == box
}
