// Puts a grid on a plane, for a stamp, an overlay or a copy. A copy reads its source as pieces, and
// stamps each of them.

part of plane

// Returns the rectangle that a grid would cover, or none if it has no cells.
fn frame_of<T: Copy + Owned>(grid: Grid<T>, x: Int, y: Int) -> Rect? fails OutOfRange {
  if grid.cells.is_empty() { return none }
  Rect.between(1, 1, grid.width, grid.height).moved_to(x, y)
}

// Writes a stamp, a chunk at a time.
fn Plane.apply_stamp(edit self, stamp: Stamp<T>) {
  claim identical(@background, old @background)
  claim every x: Int, y: Int {
    identical(@value(x, y), stamp.outcome(x, y, (old self).value(x, y), @background))
  }

  claim @has_recorded(old self, (x, y) => stamp.writes_to(x, y, @background))

  parts = @tiling.split(stamp.frame)
  for i, part in parts {
    invariant every x: Int, y: Int {
      before = (old self).value(x, y)
      identical(
        @value(x, y),
        if covers(parts[..i], x, y) { stamp.outcome(x, y, before, @background) } else { before },
      )
    }

    invariant @has_recorded(
      old self,
      (x, y) => covers(parts[..i], x, y) and stamp.writes_to(x, y, @background),
    )

    @apply(:stamp(Patch { part, stamp }))
  }
}

// Some cells that a copy has read, and where they're to go.
type Piece<T: Copy + Owned> { grid: Grid<T>, frame: Rect }

// Reads just the source's filled parts, so its empty space takes neither time nor memory.
fn Plane.read_pieces(self, source: Rect, target: Rect) -> List<Piece<T>> {
  require source.width() == target.width(), source.height() == target.height()
  claim every piece in result { @is_piece_of(source, target, piece) }
  claim every x: Int, y: Int {
    if target.contains(x, y) and @copied_value(source, target, x, y) != @background {
      pieces_cover(result, x, y)
    }
  }

  var pieces = List<Piece<T>>()
  parts = @filled_parts(source)
  for i, part in parts {
    invariant every x: Int, y: Int {
      if covers(parts[..i], source.left + (x - target.left), source.top + (y - target.top)) {
        pieces_cover(pieces, x, y)
      }
    }

    grid = @chunk_with(part).cutout(part)
    pieces.push(Piece { grid, frame: rects.carried(part, source, target) })
  }

  pieces
}
