// The workings of a plane's history: recording a write, closing the open step, and restoring the
// cells of a step.

part of plane

// Has the open step save the cells that a write is about to touch. It's apart from `apply` to keep
// that small enough to inline, so that a `set` hardly pays for it while history is off.
fn Plane.record(edit self, write: ChunkWrite<T>) {
  require @tiling.fits_one_chunk(write.part())
  claim identical(self, Plane { ..old self, history: @history }) and @has_steps_of(old self)
  claim every x: Int, y: Int {
    before = (old self).value(x, y)
    is_new = @step_limit() > 0
      and (old self).saved(x, y) is none
      and write.touches(x, y, before, @background)
    identical(@saved(x, y), if is_new { some(before) } else { (old self).saved(x, y) })
  }

  part = write.part()
  key = @tiling.key_at(part.left, part.top)
  if edit @history is some(history) { history.open.record(write, @chunks.get(key), @background) }
}

// Begins a new open step, and returns what the last one changed, if anything.
fn Plane.close_step(edit self) -> Step<T>? {
  claim (old self).is_open_step(result)
  claim @has_cells_of(old self) and @has_steps_of(old self) and @is_between_steps()

  edit history = @history else return none
  open = replace(edit history.open, OpenStep.new())
  open.changes((x, y) => copy @get(x, y))
}

// Goes to the start of the step to undo, or to the end of the step to redo.
fn Plane.travel(edit self, side: Side) -> Rect? {
  spec done = (old self).undo_count()
  spec next = (old self).kept_steps().get(if side is :start { done - 1 } else { done })
  claim result == next?.box
  claim @undo_count()
    == if next is none { done } else if side is :start { done - 1 } else { done + 1 }
  claim identical(@kept_steps(), (old self).kept_steps())
    and @step_limit() == (old self).step_limit()
  claim every x: Int, y: Int { identical(@saved(x, y), (old self).saved(x, y)) }
  claim identical(@background, old @background)
  claim every x: Int, y: Int {
    before = (old self).value(x, y)
    identical(
      @value(x, y),
      if next is some(step) { step.outcome(side, x, y, before, @background) } else { before },
    )
  }

  // The history is set aside, since a step that was still part of the plane would have to be
  // copied.
  var history = try @history.take(), box: Rect? = none
  if history.move_to(side) is some(position) {
    step = history.steps[position]
    @restore(step, side)
    box = step.box
  }

  @history = history
  box
}

// Gives a step's changed cells their values from its start or its end.
fn Plane.restore(edit self, step: Step<T>, side: Side) {
  claim identical(@background, old @background) and identical(@history, old @history)
  claim every x: Int, y: Int {
    identical(@value(x, y), step.outcome(side, x, y, (old self).value(x, y), @background))
  }

  proof background_is_exact(self)

  // The erasures come last, or they could drop a chunk that then had to be made again.
  @restore_some(step, side, is_erasing: false)
  @restore_some(step, side, is_erasing: true)
}

// Restores just the cells that are to be erased, or just the others.
fn Plane.restore_some(edit self, step: Step<T>, side: Side, is_erasing: Bool) {
  claim identical(@background, old @background) and identical(@history, old @history)
  claim every x: Int, y: Int {
    identical(@value(x, y), (old self).partly_restored(step, side, is_erasing, x, y))
  }

  for i, strip in step.strips {
    invariant identical(@background, old @background) and identical(@history, old @history)
    invariant every x: Int, y: Int {
      after = (old self).partly_restored(step, side, is_erasing, x, y)
      identical(
        @value(x, y),
        if is_listed_before(step.strips, i, 0, x, y) { after } else { (old self).value(x, y) },
      )
    }

    for j, cell in strip.cells {
      invariant identical(@background, old @background) and identical(@history, old @history)
      invariant every x: Int, y: Int {
        after = (old self).partly_restored(step, side, is_erasing, x, y)
        identical(
          @value(x, y),
          if is_listed_before(step.strips, i, j, x, y) { after } else { (old self).value(x, y) },
        )
      }

      value = cell.value_at(side)
      if (value == @background) == is_erasing {
        @apply_unrecorded(:set(strip.left + cell.offset, strip.y, value))
      }
    }
  }
}
