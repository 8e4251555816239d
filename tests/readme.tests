// The examples in README.md.

import plane { Grid, Plane, Rect }

test "a first plane" {
  var board = Plane<Char>.new('.')  // The background. Any type with == will do.
  board.set(-1, 0, 'a')
  board.set(0, 0, 'b')
  board.stamp(Grid<Char>.filled(2, 1, '#'), 0, 1)
  board.copy_rect(Rect.sized(-1, 0, 2, 1), 0, 0)  // The two may overlap.

  expect board.get(1, 0) == 'b' and board.get(5_000_000_000, -7) == '.'
  expect board.bounds() == Rect.between(-1, 0, 1, 1)
  expect board.cutout(Rect.sized(-1, 0, 3, 2)).rows() == [['a', 'a', 'b'], ['.', '#', '#']]
  expect board.walk().map(cell => cell.x) == [-1, 0, 1, 0, 1]

  board.clear(Rect.everywhere())
  expect board.chunk_count() == 0 and board.bounds() is none
}

test "red turns blue, and grass turns to snow" {
  var world = Plane<Text>.new("grass")
  world.set(1, 1, "red")
  world.set(5_000_000_000, -7, "red")

  expect world.replace("red", "blue") == 2
  world.replace("grass", "snow", Rect.sized(0, 0, 3, 3))  // The background needs a rectangle.
  expect world.cutout(Rect.sized(0, 1, 4, 1)).cells == ["snow", "blue", "snow", "grass"]
}

test "a stroke is undone" {
  var board = Plane<Char>.new('.')
  board.start_history(limit: 100)
  for x in 0..5 { board.set(x, 2, '#') }
  board.finish_step()  // The pen is lifted.

  expect board.undo() == Rect.between(0, 2, 4, 2)  // This is all that needs repainting.
  expect board.is_empty() and board.redo_count() == 1

  board.redo()
  expect board.get(4, 2) == '#' and board.undo_count() == 1
}
