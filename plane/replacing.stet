// Counts a replace's matches, so that it can be refused before it writes anything.

part of plane

// `count` is a Size, which can be no more than this.
const max_filled_cells = 1 << 56

// How many of a rectangle's cells are == to a value, and the parts that have those that are filled.
type Matches { count: Int, filled_parts: List<Rect> }

// Returns none if there are too many for an Int.
fn Plane.find_matches(self, wanted: T, rect: Rect) -> Matches? {
  claim (result is none) == (@count_of(wanted, rect) > Int.max_value())
  claim if @background != wanted { 0 <= @count_of(wanted, rect) <= @count }
  claim if result is some(matches) {
    matches.count == @count_of(wanted, rect) and @are_filled_parts(rect, matches.filled_parts)
  }

  parts = @filled_parts(rect)
  proof matches_are_counted(self, wanted, rect, parts)
  var standing_out = i128(0)
  for i, part in parts {
    invariant standing_out == parts[..i].sum(each => @standing_out_in(wanted, each))

    chunk = @chunk_with(part)
    proof counts_agree(
      part,
      (x, y) => chunk.stands_out_at(wanted, x, y),
      (x, y) => @stands_out_at(wanted, x, y),
    )
    standing_out += chunk.count_standing_out(part, wanted)
  }

  count = if @background == wanted {
    (try rect.width().checked_mul(rect.height())) - standing_out
  } else {
    standing_out
  }

  Matches { count: try Int.of(count), filled_parts: parts }
}

// The rule on the size of a fill. Its matches have to fit in `count`, and the empty cells of its
// rectangle can't be more than max_cells.
fn Plane.has_room_to_fill(self, rect: Rect, match_count: Int, max_cells: Int) -> Bool {
  spec empty_count = @count_of(@background, rect)
  claim if empty_count <= match_count {
    result == (@count + match_count <= max_filled_cells and empty_count <= max(max_cells, 0))
  }

  if match_count > max_filled_cells - @count { return false }

  // Every empty cell is a match, so few enough matches settle it. But if == has a tolerance, filled
  // cells can match too, so it takes a second search to be sure that too many are empty.
  limit = max(max_cells, 0)
  match_count <= limit or (@find_matches(@background, rect) is some(empty) and empty.count <= limit)
}
