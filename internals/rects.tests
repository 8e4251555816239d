import sim
import tasks
import ../tests/helpers { highest }

expect Rect.sized(-2, 5, 3, 1) == Rect { left: -2, top: 5, right: 0, bottom: 5 }
expect Rect.between(4, -1, -3, 2) == Rect { left: -3, top: -1, right: 4, bottom: 2 }
expect Rect.sized(-2, -2, 3, 5).area() == 15

test "a rectangle needs a cell" {
  expect Rect.sized(0, 0, each(0, -1), 1) fails EmptyRect {}
  expect Rect.sized(0, 0, 1, 0) fails EmptyRect {}
}

test "a rectangle may touch the last coordinate, but not pass it" {
  corner = Rect.sized(highest - 1, highest, 2, 1)
  expect corner.contains(highest, highest)
  expect Rect.sized(highest, 0, 2, 1) fails OutOfRange {}
  expect corner.moved_to(highest, 0) fails OutOfRange {}
  expect corner.moved_to(-1, 7) == Rect.between(-1, 7, 0, 7)
}

test "the whole plane can be measured" {
  expect Rect.everywhere().width() == i128(1) << 64
  expect Rect.everywhere().area() is none
  expect Rect.sized(0, 0, 1 << 32, 1 << 32).area() is none
}

test "rectangles meet only if they share a cell" {
  square = Rect.between(-2, -2, 0, 0)
  expect square.intersection(Rect.between(0, 0, 5, 5)) == Rect.between(0, 0, 0, 0)
  expect square.intersection(Rect.between(1, 0, 5, 5)) is none
  expect square.encloses(square) and not square.encloses(Rect.between(-1, -1, 0, 1))
}

test "a rectangle whose edges are crossed is refused" {
  sim.allow_panics(1)
  (right, bottom) = each((-1, 0), (0, -1))
  expect tasks.isolated(() => Rect { left: 0, top: 0, right, bottom }) fails tasks.StopReport { .. }
}
