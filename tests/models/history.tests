// Compares a plane's history with a model that copies all of the cells for each of its steps.

import plane { Plane, Rect }
import random
import ./calls { Axis, Call, LargeSize, SmallSize, World, random_call }
import ./cells {
  Model, box_around, expect_same_summary, fits, make_call, matches_in, read_cell, write_cell,
}
import ./samples { Parity, Sample, Tile, background, is_blank }

type Limit = Int where 0 <= it <= 6
type Action = call(Call) | start(Limit) | finish | cancel | undo | redo

type ModelStep { start: Model, end: Model, changed: List<(Int, Int)> }

type ModelHistory {
  limit: Int = 0,
  start: Model = Model(),
  written: List<Rect> = [],
  to_undo: List<ModelStep> = [],
  to_redo: List<ModelStep> = [],
}

test "a history agrees with the model" (size: SmallSize, x: Axis, y: Axis, actions: List<Action>) {
  world = World { scale: :small, x, y }
  compare_histories(Plane.new(background, size), world, [Action.start(3)] + actions)
}

test "histories of each type agree with the model over a long run" (
  size: SmallSize,
  x: Axis,
  y: Axis,
  seed: u32,
) {
  (world, actions) = (World { scale: :small, x, y }, random_actions(100, seed))
  compare_histories(Plane.new(background, size), world, actions)
  compare_histories(Plane.new(F64.from_code(background), size), world, actions)
  compare_histories(Plane.new(Tile.from_code(background), size), world, actions)
  compare_histories(Plane.new(Parity.from_code(background), size), world, actions)
}

test "a history of large steps agrees with the model" (
  size: LargeSize,
  x: Axis,
  y: Axis,
  seed: u32,
) {
  world = World { scale: :large, x, y }
  compare_histories(Plane.new(F64.from_code(background), size), world, random_actions(25, seed))
}

fn compare_histories<T: Sample>(take actual: Plane<T>, world: World, actions: [Action]) {
  var model = Model(), history = ModelHistory {}
  for action in actions {
    step = history.open_step(model, (a, b) => T.from_code(a) == T.from_code(b))
    match action {
      :call(call) => {
        if history.limit > 0 { history.written.append(written_by<T>(world, call, model)) }
        make_call(world, call, edit actual, edit model)
      }
      :start(limit) => {
        actual.start_history(limit)
        history = ModelHistory { limit }
      }
      :finish => {
        history.finish(step)
        expect actual.finish_step() == step.report()
      }
      :cancel => expect actual.cancel_step() == step.restore(step.start, edit model)
      :undo => {
        history.finish(step)
        expect actual.undo() == history.undo(edit model)
      }
      :redo => {
        history.finish(step)
        expect actual.redo() == history.redo(edit model)
      }
    }

    if action is not :call(_) {
      history.start = model
      history.written = []
    }

    expect actual.undo_count() == history.to_undo.size
    expect actual.redo_count() == history.to_redo.size
    expect_same_summary(actual, model)
  }
}

// Returns the cells that a call writes, whether or not it changes them. A refused one writes none.
// A replace's are given without the empty ones that stay empty.
fn written_by<T: Sample>(world: World, call: Call, model: Model) -> List<Rect> {
  match call {
    :walk(_, _) | :cutout(_, _) => []
    :set(spot, _) | :erase(spot) => [world.rect(spot, spot)]
    :clear(from, to) => [world.rect(from, to)]
    :copy_rect(from, to, destination) => {
      (x, y) = world.point(destination)
      [world.rect(from, to).moved_to(x, y) catch _ { return [] }]
    }
    :replace(old_code, new_code, from, to, allowance) => {
      rect = world.replaced_rect(old_code, new_code, from, to, allowance)
      (old_value, new_value) = (T.from_code(old_code), T.from_code(new_code))
      (_, cells) = matches_in(model, old_value, new_value, rect, allowance) else return []
      cells.map(((x, y)) => Rect.between(x, y, x, y))
    }
    :stamp(spot, pattern) | :overlay(spot, pattern) => {
      ((x, y), codes) = (world.point(spot), pattern.codes(world.scale))
      var cells = List<Rect>()
      if not (fits(x, codes.width) and fits(y, codes.height)) { return cells }
      for row, values in codes.rows() {
        for column, code in values {
          if call is :stamp(_, _) or not is_blank(code) {
            cells.push(Rect.sized(x + column, y + row, 1, 1))
          }
        }
      }

      cells
    }
  }
}

fn ModelHistory.open_step(self, model: Model, are_equal: fn(Int, Int) -> Bool) -> ModelStep {
  changed = Set.of(@start.keys() + model.keys()).keys().filter(((x, y)) => {
    not are_equal(read_cell(model, x, y), read_cell(@start, x, y))
      and @written.any(rect => rect.contains(x, y))
  })

  ModelStep { start: @start, end: model, changed }
}

fn ModelHistory.finish(edit self, step: ModelStep) {
  if step.changed.is_empty() { return }
  @to_undo.push(step)
  @to_redo = []
  if @to_undo.size > @limit { @to_undo.remove(0) }
}

fn ModelHistory.undo(edit self, edit model: Model) -> Rect? {
  step = try @to_undo.pop()
  @to_redo.push(step)
  step.restore(step.start, edit model)
}

fn ModelHistory.redo(edit self, edit model: Model) -> Rect? {
  step = try @to_redo.pop()
  @to_undo.push(step)
  step.restore(step.end, edit model)
}

fn ModelStep.restore(self, values: Model, edit model: Model) -> Rect? {
  for (x, y) in @changed { write_cell(edit model, x, y, read_cell(values, x, y)) }
  @report()
}

fn ModelStep.report(self) -> Rect? { box_around(Map.of(@changed, at => (at, 0))) }

// Undos and redos come in runs, so that they reach both ends of the history.
fn random_actions(count: Int, seed: u32) -> List<Action> {
  var rng = random.new(seed)
  var actions: List<Action> = [:call(random_call(edit rng)), :start(1 + rng.below(6))]
  while actions.size < count {
    match rng.below(60) {
      0 => actions.push(:start(rng.below(7)))
      1..=12 => actions.push(:finish)
      13..=15 => actions.push(:cancel)
      16..=21 => actions.grow_by(1 + rng.below(4), :undo)
      22..=29 => actions.grow_by(1 + rng.below(3), :redo)
      else => actions.push(:call(random_call(edit rng)))
    }
  }

  actions
}
