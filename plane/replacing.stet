// Counts a replace's matches, so that it can be refused before it writes anything.

part of plane

// `count` is a Size, which can be no more than this.
const max_filled_cells = 1 << 56

// How many of a rectangle's cells are == to a value, and the parts that have those that are filled.
type Matches { count: Int, filled_parts: List<Rect> }

// Returns none if there are too many for an Int.
fn Plane.find_matches(self, wanted: T, rect: Rect) -> Matches? {
  claim (result is none) == (@count_of(wanted, rect) > Int.max_value())
  claim if @background != wanted { 0 <= @count_of(wanted, rect) <= @count }
  claim if result is some(matches) {
    matches.count == @count_of(wanted, rect) and @are_filled_parts(rect, matches.filled_parts)
  }

  parts = @filled_parts(rect)
  proof matches_are_counted(self, wanted, rect, parts)
  var standing_out = i128(0)
  for i, part in parts {
    invariant standing_out == parts[..i].sum(each => @standing_out_in(wanted, each))
    invariant 0 <= standing_out <= i * Int.max_value()

    chunk = @chunk_with(part)
    proof counts_agree(
      part,
      (x, y) => chunk.stands_out_at(wanted, x, y),
      (x, y) => @stands_out_at(wanted, x, y),
    )
    standing_out += chunk.count_standing_out(part, wanted)
  }

  prove standing_out == parts.sum(each => @standing_out_in(wanted, each))
  count = if @background == wanted {
    (try rect.width().checked_mul(rect.height())) - standing_out
  } else {
    standing_out
  }

  Matches { count: try Int.of(count), filled_parts: parts }
}

fn Plane.has_more_empty_cells(self, rect: Rect, limit: Int) -> Bool {
  claim result == (@count_of(@background, rect) > limit)

  empty = @find_matches(@background, rect) else return true
  empty.count > limit
}
