// Checks that a call's cost doesn't grow with what it's meant to ignore. Each case runs at a small
// size and at a large one. `stet eval --cost` counts the work, so a busy machine can't change the
// outcome, as it could with a clock.
//
// To add a case, add one `check` to a list below. It names the call, says which sizes its cost has
// to ignore, and makes it.

import exec
import plane { Grid, Plane, Rect }
import random
import ../tests/helpers { filled_bounds }

// What the size stands for. The large one may cost max_ratio times as much as the small one.
table Growth     | small: Int | large: Int | max_ratio: Int {
  // The chunks that the call has no business with. The ordered index of their edges costs up to
  // 2.2 times as much with more of them. A look at each would cost 20 times as much, or more.
  other_chunks   | 100        | 10_000     | 4
  // The same, when there are only just more of them than a wide rectangle has places for.
  crowd          | 2000       | 20_000     | 2
  // The chunks in the arms of a cross, which lie off to the sides of a thin rectangle, or beyond
  // its ends.
  arms           | 500        | 20_000     | 2
  // The same, when the rectangle has a few dozen chunks of its own.
  arms_and_bar   | 2000       | 20_000     | 2
  // The same chunks, which all share a row or a column with a small rectangle at the middle. It
  // mustn't even pay for an ordered search among them.
  crossing       | 100        | 10_000     | 1
  // The same, when there are only just more of them than a wide rectangle has places for.
  busy_crossing  | 2000       | 20_000     | 2
  // The chunks whose filled cells are all below the row where a walk is stopped.
  chunks_below   | 300        | 30_000     | 2
  // The empty space between the chunks.
  short_distance | 12         | 1000       | 2
  distance       | 1000       | 1 << 50    | 2
  // The side of a chunk, when the call only concerns a few cells.
  chunk_size     | 8          | 512        | 2
  // The side of a chunk, when the call passes over its empty rows. It mustn't visit their cells.
  empty_rows     | 8          | 512        | 64
  // The chunks that the call works on, of which there are 100 times as many.
  own_chunks     | 100        | 10_000     | 300
  // The finished steps that stay kept.
  other_steps    | 10         | 10_000     | 1
}

type Case { name: Text, growth: Growth }

// A closure can't be stored, so the cases can't be a list of values. A pass goes by all of them
// instead. It lists each one, and runs the one that it's asked for, if any.
type Pass { trial: Trial?, cases: List<Case> = [], has_done_job: Bool = false }

// One run of a case, by its position. A run without the call measures what's to be left out.
type Trial { position: Int, size: Int, is_called: Bool }

fn main() -> u8 {
  var failures = 0
  cases = make_pass(none).cases
  work = measure_all(cases)
  for i, case in cases {
    (small, large) = (work[4 * i + 1] - work[4 * i], work[4 * i + 3] - work[4 * i + 2])
    is_fine = small > 0 and large <= small * case.growth.max_ratio
    verdict = if is_fine { "ok" } else { "FAILED" }
    label = "{case.name}, {case.growth.name}"
    Console.print("{label.pad_end(44)} {small} to {large} units: {verdict}")
    if not is_fine { failures += 1 }
  }

  u8(min(failures, 1))
}

// Returns four counts for each case: the small plane without the call and with it, then the large.
fn measure_all(cases: [Case]) -> List<Int> {
  var lines = ""
  for position, case in cases {
    for size in [case.growth.small, case.growth.large] {
      for is_called in [false, true] { lines.add("run({position}, {size}, {is_called})\n") }
    }
  }

  options = exec.Start { input_permit: exec.any_input() }
  report = exec.output("stet eval test/costs.stet --cost --for 10m", options, input: lines)
  work =
    report.lines().filter_map(line => (try line.trim().strip_prefix("cost: ")).cut(' ').0.to_int())
  if work.size != 4 * cases.size or report.count("=> true") != work.size {
    panic("not every case ran:\n{report}")
  }

  work
}

pub fn run(position: Int, size: Int, is_called: Bool) -> Bool {
  make_pass(Trial { position, size, is_called }).has_done_job
}

fn make_pass(take trial: Trial?) -> Pass {
  var pass = Pass { trial }
  check_cells(edit pass)
  check_reading(edit pass)
  check_writing(edit pass)
  check_replacing(edit pass)
  check_history(edit pass)
  pass
}

// Declares a case for each growth. The call returns true if it did its job, since one that did
// nothing would be cheap.
fn Pass.check<E>(edit self, name: Str, growths: [Growth], call: fn(edit Plane<Int>) -> Bool fails E)
    fails E {
  for growth in growths {
    if @trial is some(trial) and trial.position == @cases.size {
      var board = prepare(growth, trial.size)
      @has_done_job = not trial.is_called or call(edit board)
    }

    @cases.push(Case { name, growth })
  }
}

// This covers nine places for chunks, if their size is 4.
const near = Rect.between(-4, -4, 4, 4)

fn check_cells(edit pass: Pass) {
  pass.check("describe", [:other_chunks], (edit board) => {
    board.bounds()?.left == 0 and board.chunk_count() == board.count and not board.is_empty()
  })

  pass.check("get", [:other_chunks], (edit board) => board.get(0, 0) == 1 and board.get(-1, 0) == 0)
  pass.check("add a chunk", [:other_chunks], (edit board) => {
    before = board.count
    board.set(-1, 0, 1)
    board.chunk_count() == before + 1
  })

  pass.check("drop the outermost chunk", [:other_chunks], (edit board) => {
    board.erase(0, 0)
    board.bounds()?.left == 100
  })

  pass.check("set in a chunk", [:chunk_size], (edit board) => {
    before = board.count
    board.set(1, 1, 1)
    board.erase(1, 1)
    board.count == before
  })

  // None of these may make a chunk, only to drop it again.
  pass.check("write the background", [:chunk_size], (edit board) => {
    before = board.count
    board.erase(-1, -1)
    board.stamp(Grid.filled(2, 2, 0), -2, -2)
    board.overlay(Grid.filled(2, 2, 0), -2, -2)
    board.count == before
  })
}

fn check_reading(edit pass: Pass) {
  pass.check("small cutout", [:other_chunks, :crossing], (edit board) => {
    board.cutout(near).at(4, 4) == 1
  })

  pass.check("thin cutout", [:arms], (edit board) => {
    strips(80_000).all(strip => board.cutout(strip).at(0, 0) == 1)
  })

  pass.check(
    "small walk",
    [:other_chunks, :crossing],
    (edit board) => board.walk(near).count() == 1,
  )
  pass.check("wide walk", [:crowd, :busy_crossing], (edit board) => {
    board.walk(Rect.between(-80, -80, 79, 79)).count() == 1
  })

  pass.check("thin walk", [:arms], (edit board) => {
    strips(cross_gap).all(strip => board.walk(strip).count() == 1)
  })

  pass.check("walk along the bar", [:arms_and_bar], (edit board) => {
    board.walk(Rect { ..Rect.everywhere(), top: 1000, bottom: 1000 }).count() == bar_cells
  })

  pass.check("walk the bounds", [:short_distance], (edit board) => {
    board.walk(filled_bounds(board)).count() == board.count
  })

  pass.check("walk it all", [:distance, :chunk_size, :empty_rows, :own_chunks], (edit board) => {
    board.walk().count() == board.count
  })

  pass.check("first cell", [:chunks_below], (edit board) => {
    board.walk().first()?.y == filled_bounds(board).top
  })

  pass.check("stopped walks", [:chunks_below], (edit board) => {
    for stop in 0..tip_cells {
      if not (board.walk().get(stop) is some(cell) and cell.y <= 0) { return false }
    }

    true
  })
}

fn check_writing(edit pass: Pass) {
  pass.check("small stamp", [:other_chunks], (edit board) => {
    before = board.count
    board.stamp(Grid.filled(2, 2, 1), -1, -1)
    board.count == before + 3
  })

  pass.check("small overlay", [:other_chunks], (edit board) => {
    before = board.count
    board.overlay(Grid.filled(2, 2, 1), -1, -1)
    board.count == before + 3
  })

  pass.check("small clear", [:other_chunks], (edit board) => {
    before = board.count
    board.clear(near)
    board.count == before - 1
  })

  pass.check("thin clear", [:arms], (edit board) => {
    before = board.count
    for strip in strips(cross_gap) { board.clear(strip) }
    board.count == before - 4
  })

  pass.check("clear the bounds", [:distance, :empty_rows, :own_chunks], (edit board) => {
    board.clear(filled_bounds(board))
    board.is_empty()
  })

  pass.check("small copy", [:other_chunks], (edit board) => {
    before = board.count
    board.copy_rect(near, -40, -40)
    board.count == before + 1
  })

  pass.check("copy from a thin source", [:arms], (edit board) => {
    before = board.count
    for strip in strips(cross_gap) { board.copy_rect(strip, 100, 100) }
    board.count == before + 1
  })

  pass.check("copy onto a thin target", [:arms], (edit board) => {
    before = board.count
    for strip in strips(cross_gap) {
      board.copy_rect(strip.moved_to(100, 100), strip.left, strip.top)
    }

    board.count == before - 4
  })

  pass.check("copy the bounds", [:distance, :chunk_size, :own_chunks], (edit board) => {
    before = board.count
    board.copy_rect(filled_bounds(board), 0, 1)
    board.count == 2 * before
  })
}

fn check_replacing(edit pass: Pass) {
  pass.check("small replace", [:other_chunks, :crossing], (edit board) => {
    board.replace(1, 2, near) == 1 and board.get(0, 0) == 2
  })

  pass.check("small fill", [:other_chunks], (edit board) => {
    before = board.count
    board.replace(0, 2, near) == 80 and board.count == before + 80
  })

  pass.check("thin replace", [:arms], (edit board) => {
    strips(cross_gap).all(strip => board.replace(1, 2, strip) == 1)
  })

  pass.check("replace it all", [:distance, :chunk_size, :empty_rows, :own_chunks], (edit board) => {
    before = board.count
    board.replace(1, 2) == before and board.get(0, 0) == 2
  })

  pass.check("count empty space", [:distance], (edit board) => {
    before = board.count
    board.replace(0, 0, filled_bounds(board)) + before == filled_bounds(board).area()
  })
}

fn check_history(edit pass: Pass) {
  pass.check("small step", [:other_chunks], (edit board) => {
    take_each_action(edit board, (edit plane) => plane.copy_rect(near, -40, -40))
  })

  pass.check("thin step", [:arms], (edit board) => {
    take_each_action(edit board, (edit plane) => {
      for strip in strips(cross_gap) { plane.clear(strip) }
    })
  })

  pass.check("step clears it all", [:distance, :own_chunks], (edit board) => {
    take_each_action(edit board, (edit plane) => plane.clear(Rect.everywhere()))
  })

  // No action may drop the cell's chunk, only to make it again.
  pass.check("step moves a lone cell", [:chunk_size], (edit board) => {
    take_each_action(edit board, (edit plane) => {
      plane.set(1, 1, 1)
      plane.erase(0, 0)
    })
  })

  // An undo would have to make the chunks again, which does take time for all of their cells.
  pass.check("step clears corners", [:empty_rows], (edit board) => {
    board.start_history(1)
    board.clear(filled_bounds(board))
    board.finish_step() is not none
  })

  pass.check("step paints corners", [:empty_rows], (edit board) => {
    take_each_action(edit board, (edit plane) => { plane.replace(1, 2) })
  })

  pass.check("step at the limit", [:other_steps], (edit board) => {
    take_each_action(edit board, (edit plane) => plane.set(0, 0, -1))
  })
}

// Records the writes and cancels them, and then makes them again to be finished, undone and redone.
fn take_each_action<E>(edit board: Plane<Int>, write: fn(edit Plane<Int>) fails E) -> Bool fails E {
  if board.undo_count() == 0 { board.start_history(10) }
  write(edit board)
  box = board.cancel_step() else return false
  write(edit board)
  board.finish_step() == box and board.undo() == box and board.redo() == box
}

// Returns the plane that a growth stands for, at one size. Each has a filled cell at (0, 0), and no
// other within 8 cells of it.
fn prepare(growth: Growth, size: Int) -> Plane<Int> {
  (chunk_size, cells, gap) = match growth {
    :other_chunks | :crowd | :own_chunks => (4, size, 100)
    :arms | :arms_and_bar | :crossing | :busy_crossing => return cross(growth, size)
    :short_distance | :distance => (4, 50, size)
    :chunk_size | :empty_rows => (size, 2, 1024)
    :chunks_below => return iceberg(size)
    :other_steps => return full_history(size)
  }

  var board = Plane.new(0, chunk_size)
  for i in 0..cells { board.set(i * gap, 0, 1) }
  if growth is :empty_rows { board.set(size - 1, size - 1, 1) }
  board
}

fn full_history(steps: Int) -> Plane<Int> {
  var board = Plane.new(0)
  board.start_history(steps)
  for value in reverse 1..steps + 1 {
    board.set(0, 0, value)
    board.finish_step()
  }

  board
}

const cross_gap = 1 << 45
const bar_cells = 40

// Half of the cells are on row 0, and half on column 0. The bar is on row 1000.
fn cross(growth: Growth, cells: Int) -> Plane<Int> {
  var board = Plane.new(0, chunk_size: 4)
  for i in -cells / 4..=cells / 4 {
    board.set(i * cross_gap, 0, 1)
    board.set(0, i * cross_gap, 1)
  }

  if growth is :arms_and_bar {
    for i in 0..bar_cells { board.set(i * 100, 1000, 1) }
  }

  board
}

const tip_cells = 20

// The tip ends at (0, 0). A third of the other cells are on row 1, so their chunks share rows with
// that cell's. A third are down column 0, and the rest are scattered.
fn iceberg(cells_below: Int) -> Plane<Int> {
  var board = Plane.new(0, chunk_size: 4), rng = random.new(1)
  for i in 1..=cells_below / 3 {
    board.set(i * 100, 1, 1)
    board.set(0, i * 100, 1)
    board.set(rng.below(cross_gap) - cross_gap, 1 + rng.below(cross_gap), 1)
  }

  for i in 0..tip_cells { board.set(-10 * i, -i / 2, 1) }
  board
}

// A row and a column across an arm of the cross, and two along one. Each starts at a filled cell,
// and has no other.
fn strips(length: Int) -> List<Rect> {
  [
    Rect.sized(0, cross_gap, length, 1),
    Rect.sized(cross_gap, 0, 1, length),
    Rect.sized(-cross_gap, 0, length, 1),
    Rect.sized(0, -cross_gap, 1, length),
  ]
}
