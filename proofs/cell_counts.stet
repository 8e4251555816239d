// Counts the cells of a rectangle that pass a test, one by one. None of this is compiled.

import ../internals/rects { Rect }

pub spec fn count_in(rect: Rect, passes: fn(Int, Int) -> Bool) -> Int {
  opaque

  rows_of(rect).sum(y => columns_of(rect).count(x => passes(x, y)))
}

// The same, for just the rows above y.
pub spec fn count_above(rect: Rect, y: Int, passes: fn(Int, Int) -> Bool) -> Int {
  require y <= rect.bottom + 1

  range_list(rect.top, y).sum(row => columns_of(rect).count(x => passes(x, row)))
}

// Unlike `contains`, this takes a proof's numbers, which have no limit.
pub spec fn is_in(rect: Rect, x: Int, y: Int) -> Bool {
  rect.left <= x <= rect.right and rect.top <= y <= rect.bottom
}

spec fn rows_of(rect: Rect) -> List<Int> { range_list(rect.top, rect.bottom + 1) }

spec fn columns_of(rect: Rect) -> List<Int> { range_list(rect.left, rect.right + 1) }

// If each cell that passes belongs to exactly one owner, the cells can be counted owner by owner.
pub proof fn count_by_owner<Owner: Exact>(
  rect: Rect,
  passes: fn(Int, Int) -> Bool,
  owners: [Owner],
  owns: fn(Owner, Int, Int) -> Bool,
  share: fn(Owner) -> Int,
) {
  require every x in rect.left..=rect.right, y in rect.top..=rect.bottom {
    Int(passes(x, y)) == owners.count(owner => owns(owner, x, y))
  }

  require every owner in owners { share(owner) == count_in(rect, (x, y) => owns(owner, x, y)) }
  claim count_in(rect, passes) == owners.sum(share)

  prove every y in rows_of(rect) {
    columns_of(rect).count(x => passes(x, y))
      == owners.sum(owner => columns_of(rect).count(x => owns(owner, x, y)))
  } by {
    sum_by_rows_or_columns(
      columns_of(rect),
      owners,
      (x, owner) => Int(owns(owner, x, y)),
      x => Int(passes(x, y)),
      owner => columns_of(rect).count(x => owns(owner, x, y)),
    )
  }

  sum_by_rows_or_columns(
    rows_of(rect),
    owners,
    (y, owner) => columns_of(rect).count(x => owns(owner, x, y)),
    y => columns_of(rect).count(x => passes(x, y)),
    share,
  )
}

// The space around the cells that pass adds nothing to their count.
pub proof fn count_is_inside(outer: Rect, inner: Rect, passes: fn(Int, Int) -> Bool) {
  require outer.encloses(inner)
  require every x in outer.left..=outer.right, y in outer.top..=outer.bottom {
    if passes(x, y) { inner.contains(x, y) }
  }

  claim count_in(outer, passes) == count_in(inner, passes)

  prove every y in rows_of(outer) {
    columns_of(outer).count(x => passes(x, y)) == columns_of(inner).count(x => passes(x, y))
  } by {
    sum_is_inside(outer.left, inner.left, inner.right + 1, outer.right + 1, x => Int(passes(x, y)))
  }

  sum_same(
    rows_of(outer),
    y => columns_of(outer).count(x => passes(x, y)),
    y => columns_of(inner).count(x => passes(x, y)),
  )
  sum_is_inside(
    outer.top,
    inner.top,
    inner.bottom + 1,
    outer.bottom + 1,
    y => columns_of(inner).count(x => passes(x, y)),
  )
}

proof fn sum_is_inside(start: Int, from: Int, to: Int, end: Int, term: fn(Int) -> Int) {
  require start <= from <= to <= end
  require every at in start..end { from <= at < to or term(at) == 0 }
  claim range_list(start, end).sum(term) == range_list(from, to).sum(term)

  // The stretch before adds nothing.
  sum_bounds(range_list(start, from), term, 0, 0)

  // Nor does the one after.
  sum_bounds(range_list(to, end), term, 0, 0)
}

// A rectangle's cells can be counted by their columns and rows, which start from 0.
pub proof fn count_from_corner(rect: Rect, passes: fn(Int, Int) -> Bool, row_counts: [Int]) {
  require row_counts.size == rect.height()
  require every row, count in row_counts {
    count == range_list(0, rect.width()).count(column => passes(rect.left + column, rect.top + row))
  }

  claim count_in(rect, passes) == row_counts.sum()
}

pub proof fn count_by_rows(rect: Rect, passes: fn(Int, Int) -> Bool) {
  claim count_in(rect, passes) == count_above(rect, rect.bottom + 1, passes)
}

// A row's cells can be counted from a list of them.
pub proof fn count_next_row<Item: Exact>(
  rect: Rect,
  y: Int,
  passes: fn(Int, Int) -> Bool,
  row: [Item],
  item_passes: fn(Item) -> Bool,
) {
  require rect.top <= y <= rect.bottom, row.size == rect.width()
  require every i, item in row { item_passes(item) == passes(rect.left + i, y) }
  claim count_above(rect, y + 1, passes) == count_above(rect, y, passes) + row.count(item_passes)
}

// If each cell passes just one of two tests, their counts add up to the area.
pub proof fn counts_fill_area(rect: Rect, one: fn(Int, Int) -> Bool, other: fn(Int, Int) -> Bool) {
  require every x in rect.left..=rect.right, y in rect.top..=rect.bottom {
    one(x, y) != other(x, y)
  }

  claim count_in(rect, one) + count_in(rect, other) == rect.width() * rect.height()

  sums_add_up(
    rows_of(rect),
    y => columns_of(rect).count(x => one(x, y)),
    y => columns_of(rect).count(x => other(x, y)),
    rect.width(),
  )
}

proof fn sums_add_up(lines: [Int], one: fn(Int) -> Int, other: fn(Int) -> Int, both: Int) {
  require every at in lines { one(at) + other(at) == both }
  claim lines.sum(one) + lines.sum(other) == both * lines.size

  if lines.size > 0 { sums_add_up(lines[..lines.size - 1], one, other, both) }
}

// A stricter test passes no more cells.
pub proof fn count_is_at_most(
  rect: Rect,
  strict: fn(Int, Int) -> Bool,
  loose: fn(Int, Int) -> Bool,
) {
  require every x in rect.left..=rect.right, y in rect.top..=rect.bottom {
    if strict(x, y) { loose(x, y) }
  }

  claim 0 <= count_in(rect, strict) <= count_in(rect, loose)
}

// If each cell that passes a test passes one of two others, those two count at least as many.
pub proof fn count_is_covered(
  rect: Rect,
  passes: fn(Int, Int) -> Bool,
  one: fn(Int, Int) -> Bool,
  other: fn(Int, Int) -> Bool,
) {
  require every x in rect.left..=rect.right, y in rect.top..=rect.bottom {
    if passes(x, y) { one(x, y) or other(x, y) }
  }

  claim count_in(rect, passes) <= count_in(rect, one) + count_in(rect, other)
}

pub proof fn counts_agree(rect: Rect, one: fn(Int, Int) -> Bool, other: fn(Int, Int) -> Bool) {
  require every x in rect.left..=rect.right, y in rect.top..=rect.bottom {
    one(x, y) == other(x, y)
  }

  claim count_in(rect, one) == count_in(rect, other) >= 0
}

// A rectangle's cells can be counted as some of a larger one's.
pub proof fn count_is_clipped(outer: Rect, inner: Rect, passes: fn(Int, Int) -> Bool) {
  require outer.encloses(inner)
  claim count_in(inner, passes) == count_in(outer, (x, y) => is_in(inner, x, y) and passes(x, y))

  count_is_inside(outer, inner, (x, y) => is_in(inner, x, y) and passes(x, y))
}
