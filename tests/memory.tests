// A plane's memory follows what it holds now, and not the most that it ever held.

import plane { Grid, Plane, Rect }
import tasks

test "the copies of a plane that was once large are small" {
  var board = Plane.new(0, chunk_size: 1)
  board.stamp(Grid.filled(100, 100, 1), 0, 0)
  board.clear(Rect.everywhere())
  board.set(0, 0, 1)

  limits = tasks.Limits { memory: 1 << 20 }
  expect tasks.isolated(limits, () => List.filled(100, board).sum(each => each.count)) == 100
}
