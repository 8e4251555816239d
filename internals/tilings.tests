import ../tests/helpers { highest, lowest }

test "negative coordinates don't share a chunk with zero" {
  tiling = Tiling { size: 4 }
  expect tiling.key_at(-1, 3) == ChunkKey { column: -1, row: 0 }
  expect tiling.key_at(-4, -5) == ChunkKey { column: -1, row: -2 }
  expect tiling.area_at(-1, 3) == Rect.between(-4, 0, -1, 3)
}

test "the outermost chunks stop at the ends of Int" {
  area = Tiling { size: 10 }.area_at(lowest, highest)
  expect area == Rect.between(lowest, highest - 7, lowest + 7, highest)
}

expect Tiling { size: 4 }.split(Rect.between(-1, 1, 4, 2))
  == [Rect.between(-1, 1, -1, 2), Rect.between(0, 1, 3, 2), Rect.between(4, 1, 4, 2)]
