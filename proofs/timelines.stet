// The rules of a history that span any number of calls. A timeline makes the real calls on a plane,
// and remembers the whole plane as it was at the end of each step. Its claims hold when history
// starts, and each call keeps them, so they hold after any sequence of calls.

import ../internals/rects { is_box_around }
import ../plane { Plane, Rect }
import ../proved { Write, make_write }

// The claims follow the one cell (x, y), which can be any cell.
pub type Timeline<T: Equal + Copy + Owned> {
  plane: Plane<T>,
  x: Int,
  y: Int,
  endings: ProofOnly<List<Plane<T>>>,
}
  claim @plane.step_limit() > 0
  claim @endings.size == @plane.undo_count() + @plane.redo_count()
  claim every i, ending in @endings { @plane.keeps(i, ending) }

  // Each step began where the one before it ended, and the open step is between two of them.
  claim every i in 1..@endings.size {
    are_alike(@endings[i].start_value(@x, @y), @endings[i - 1].value(@x, @y))
  }

  claim if @endings.get(@plane.undo_count() - 1) is some(last) {
    are_alike(@plane.start_value(@x, @y), last.value(@x, @y))
  }

  claim if @endings.get(@plane.undo_count()) is some(next) {
    are_alike(@plane.start_value(@x, @y), next.start_value(@x, @y))
  }

pub fn Timeline.new(take plane: Plane<T>, limit: Int, x: Int, y: Int) -> Timeline<T> {
  require limit > 0
  claim result.is_at_start()

  plane.start_history(limit)
  Timeline { plane, x, y, endings: proof_only([]) }
}

pub fn Timeline.write(edit self, write: Write<T>) {
  claim identical(@plane.start_value(@x, @y), (old @plane).start_value(@x, @y))

  make_write(edit @plane, write) catch _ {}
}

pub fn Timeline.finish(edit self) -> Rect? {
  claim @is_at_start() and @covers_change(old @plane, result)

  @endings = proof_only(with_open_step(@endings, @plane))
  @plane.finish_step()
}

pub fn Timeline.cancel(edit self) -> Rect? {
  claim @is_at_start() and @covers_change(old @plane, result)
  claim are_alike(@plane.value(@x, @y), (old @plane).start_value(@x, @y))

  @plane.cancel_step()
}

pub fn Timeline.undo(edit self) -> Rect? {
  claim @is_at_start() and @covers_change(old @plane, result)
  spec position = done_with_open_step(old @plane) - 1
  claim if @endings.get(position) is some(ending) {
    are_alike(@plane.value(@x, @y), ending.start_value(@x, @y))
      and is_box_around(result, (x, y) => ending.has_changed(x, y))
      and @plane.undo_count() == position
  } else {
    result is none and @plane.undo_count() == 0
  }

  @endings = proof_only(with_open_step(@endings, @plane))
  report = @plane.undo()
  prove (report is none) == (position < 0) and @plane.undo_count() == max(position, 0)
  prove every i, ending in @endings { @plane.keeps(i, ending) }
  prove if @endings.get(position) is some(ending) {
    are_alike((old @plane).value(@x, @y), ending.value(@x, @y))
  }

  prove if @endings.get(position) is some(ending) {
    @plane.keeps(position, ending) and are_alike(@plane.value(@x, @y), ending.start_value(@x, @y))
  }

  report
}

pub fn Timeline.redo(edit self) -> Rect? {
  claim @is_at_start() and @covers_change(old @plane, result)
  spec position = done_with_open_step(old @plane)
  claim if @endings.get(position) is some(ending) {
    are_alike(@plane.value(@x, @y), ending.value(@x, @y))
      and is_box_around(result, (x, y) => ending.has_changed(x, y))
      and @plane.undo_count() == position + 1
  } else {
    result is none and @plane.redo_count() == 0
  }

  @endings = proof_only(with_open_step(@endings, @plane))
  report = @plane.redo()
  prove (report is none) == (position == @endings.size)
    and @plane.undo_count() == min(position + 1, @endings.size)
  prove every i, ending in @endings { @plane.keeps(i, ending) }
  prove if @endings.get(position - 1) is some(ending) {
    are_alike((old @plane).value(@x, @y), ending.value(@x, @y))
  }

  prove if @endings.get(position) is some(ending) {
    are_alike((old @plane).value(@x, @y), ending.start_value(@x, @y))
  }

  prove if @endings.get(position) is some(ending) {
    @plane.keeps(position, ending) and are_alike(@plane.value(@x, @y), ending.value(@x, @y))
  }

  report
}

// Whether a step begins here, so that its start value for the cell is what the cell now reads.
spec fn Timeline.is_at_start(self) -> Bool {
  identical(@plane.start_value(@x, @y), @plane.value(@x, @y))
}

// Whether someone who repaints only what was reported would be left with no stale cell.
spec fn Timeline.covers_change(self, before: Plane<T>, report: Rect?) -> Bool {
  (report is some(rect) and rect.contains(@x, @y))
    or identical(@plane.value(@x, @y), before.value(@x, @y))
}

// The endings once the open step is finished. One that changed nothing costs none of them.
spec fn with_open_step<T: Equal + Copy + Owned>(
  endings: List<Plane<T>>,
  plane: Plane<T>,
) -> List<Plane<T>> {
  if not has_any_change(plane) { return endings }
  all = endings[..min(plane.undo_count(), endings.size)] + [plane]
  all[max(all.size - plane.step_limit(), 0)..]
}

// How many of those can then be undone.
spec fn done_with_open_step<T: Equal + Copy + Owned>(plane: Plane<T>) -> Int {
  min(plane.undo_count() + Int(has_any_change(plane)), plane.step_limit())
}

spec fn has_any_change<T: Equal + Copy + Owned>(plane: Plane<T>) -> Bool {
  any x: Int, y: Int { plane.has_changed(x, y) }
}

// NaN is only identical to itself, and the two zeros are only equal.
spec fn are_alike<T: Equal + Copy + Owned>(a: T, b: T) -> Bool { identical(a, b) or a == b }
