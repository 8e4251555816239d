// Runs long histories and huge steps within their limits of time and memory, and prints the times.

import plane { Grid, Plane, Rect }
import tasks

fn main() {
  within_limits("full board", 10s, 512 << 20, full_board)
  within_limits("large chunk", 60s, 64 << 20, large_chunk)
}

fn full_board() -> Bool {
  var board = Plane.new(u8(0))
  square = Rect.between(-2048, -2048, 2047, 2047)
  board.stamp(Grid.filled(4096, 4096, u8(1)), square.left, square.top)
  board.start_history(100_000)

  within_time("200,000 steps", 1s, () => {
    for i in 0..200_000 {
      board.set(i % 1000, i / 1000, 2)
      board.finish_step()
    }

    board.undo_count() == 100_000
  })

  within_time("100,000 undos", 1s, () => {
    undo_all(edit board) == 100_000 and board.get(999, 99) == 2 and board.get(0, 100) == 1
  })

  board.clear(Rect.everywhere())
  board.finish_step() == square and board.undo() == square and board.count == 16_777_216
}

fn large_chunk() -> Bool {
  var board = Plane.new(0, chunk_size: 1024)
  board.start_history(1000)
  for i in 0..1000 {
    board.set(i, i, 1)
    board.finish_step()
  }

  for i in 0..10_000_000 { board.set(0, 0, 2 + i % 2) }
  board.finish_step() == Rect.sized(0, 0, 1, 1)
    and (board.undo_count(), board.redo_count()) == (1000, 0)
    and undo_all(edit board) == 1000
    and board.count == 1
    and board.get(0, 0) == 1
}

fn undo_all<T: Equal + Copy + Owned>(edit board: Plane<T>) -> Int {
  var steps = 0
  while board.undo() is not none { steps += 1 }
  steps
}

// The task is stopped if it takes more memory than this.
fn within_limits<E: Copy>(name: Str, time: Duration, memory: Int, work: fn() -> Bool fails E) {
  within_time(name, time, () => tasks.isolated(tasks.Limits { memory }, work))
}

// The work returns whether its outcome was right.
fn within_time<E>(name: Str, time: Duration, work: fn() -> Bool fails E) fails E {
  start = Clock.monotonic()
  if not work() { panic("{name} gave the wrong result") }
  taken = Clock.monotonic() - start
  Console.print("{name.pad_end(16)} {taken.ms()} ms")
  if taken > time { panic("{name} took over {time}") }
}
