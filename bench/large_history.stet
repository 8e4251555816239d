// Runs long histories and huge steps within their limits of time and memory, and prints the times.

import plane { Grid, Plane, Rect }
import tasks
import ./timing { timed_within }

// Each task is stopped if it takes more memory than its limit.
fn main() {
  Console.print("with a history")
  timed_within(10s, "full board", 4096 * 4096, () => {
    tasks.isolated(tasks.Limits { memory: 512 << 20 }, full_board)
  })

  timed_within(60s, "large chunk", 10_000_000, () => {
    tasks.isolated(tasks.Limits { memory: 64 << 20 }, large_chunk)
  })
}

fn full_board() -> Bool {
  var board = Plane.new(u8(0))
  square = Rect.between(-2048, -2048, 2047, 2047)
  board.stamp(Grid.filled(4096, 4096, u8(1)), square.left, square.top)
  board.start_history(100_000)

  timed_within(1s, "steps", 200_000, () => {
    for i in 0..200_000 {
      board.set(i % 1000, i / 1000, 2)
      board.finish_step()
    }

    board.undo_count() == 100_000
  })

  timed_within(1s, "undos", 100_000, () => {
    undo_all(edit board) == 100_000 and board.get(999, 99) == 2 and board.get(0, 100) == 1
  })

  board.clear(Rect.everywhere())
  board.finish_step() == square and board.undo() == square and board.count == 16_777_216
}

fn large_chunk() -> Bool {
  var board = Plane.new(0, chunk_size: 1024)
  board.start_history(1000)
  for i in 0..1000 {
    board.set(i, i, 1)
    board.finish_step()
  }

  for i in 0..10_000_000 { board.set(0, 0, 2 + i % 2) }
  board.finish_step() == Rect.sized(0, 0, 1, 1)
    and (board.undo_count(), board.redo_count()) == (1000, 0)
    and undo_all(edit board) == 1000
    and board.count == 1
    and board.get(0, 0) == 1
}

fn undo_all<T: Equal + Copy + Owned>(edit board: Plane<T>) -> Int {
  var steps = 0
  while board.undo() is not none { steps += 1 }
  steps
}
