// A plane trusts its cell type's ==, even if that has a tolerance.

import plane { Plane, Rect, TooManyMatches }

type Height { meters: F64 }

Height is Equal {
  fn equals(self, other: Height) -> Bool { (@meters - other.meters).abs() <= 0.01 }
}

test "a filled cell doesn't count toward a fill's limit, even if it matches" {
  var land = Plane.new(Height { meters: 0.0 })
  land.set(0, 0, Height { meters: 0.015 })
  (low, high, row) = (Height { meters: 0.008 }, Height { meters: 5.0 }, Rect.sized(0, 0, 3, 1))
  expect land.replace(low, high, row, max_cells: 1) fails TooManyMatches {}
  expect land.replace(low, high, row, max_cells: 2) == 3
}

test "small edits to an empty cell are lost" {
  var land = Plane.new(Height { meters: 0.0 })
  for _ in 0..1000 {
    land.set(0, 0, Height { meters: land.get(0, 0).meters + 0.005 })
  }

  expect land.get(0, 0).meters == 0.0 and land.is_empty()
}

test "a step of small edits isn't kept, though the edits are" {
  var land = Plane.new(Height { meters: 0.0 })
  land.set(0, 0, Height { meters: 1.0 })
  land.start_history(2000)
  for _ in 0..1000 {
    land.set(0, 0, Height { meters: land.get(0, 0).meters + 0.005 })
    land.finish_step()
  }

  expect land.undo() is none and land.get(0, 0) == Height { meters: 6.0 }
}
