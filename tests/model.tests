// Runs the same calls on a plane and on a Map of its filled cells, which knows nothing of chunks.

import plane { Cell, Grid, OutOfRange, Plane, Rect, TooLarge, TooManyMatches }
import random
import ./helpers { nan }

// The model holds codes, which stand for values of the plane's type. The background's isn't 0, so
// that a cell that was merely zeroed is noticed.
type Code = Int where 0 <= it <= 3

const background = 1

// A value that's == to the background. It can be written, but is never read back.
const lookalike = 3

trait Sample: Equal + Copy + Owned {
  from_code(code: Code) -> Self
  code(self) -> Int
}

Int is Sample {
  fn from_code(code: Code) -> Int {
    if code == lookalike { background } else { code }
  }

  fn code(self) -> Int { self }
}

// NaN differs from itself, and -0.0 equals the background without being it.
const floats: List<F64> = [nan, 0.0, 2.5, -0.0]

F64 is Sample {
  fn from_code(code: Code) -> F64 { floats[code] }
  fn code(self) -> Int {
    floats.find_where(float => float.bits() == @bits()) else panic("{self} was never written")
  }
}

// A type of the user's own, which owns memory, as its background does.
data Tile { name: Text, loot: List<Int> }

Tile is Sample {
  fn from_code(code: Code) -> Tile { Tile { name: "a tile", loot: [Int.from_code(code)] } }
  fn code(self) -> Int { @loot[0] }
}

// Its two filled values are == without being the same, so it shows which of them a history
// restores.
type Parity { number: Int }

Parity is Equal {
  fn equals(self, other: Parity) -> Bool { @number % 2 == other.number % 2 }
}

Parity is Sample {
  fn from_code(code: Code) -> Parity { Parity { number: code } }
  fn code(self) -> Int { @number }
}

// Calls keep to two stretches of each axis, so that they often meet. A stretch has `length` cells,
// and a pattern has at most `max_pattern` in each direction.
table Scale | length: Int | max_pattern: Int {
  small     | 12          | 6
  large     | 96          | 69
}

type Stretch = around_zero | negative | lowest | highest

// Offsets and lengths wrap around at the scale's limits, which divide these ranges evenly.
type Offset = Int where 0 <= it < 96
type PatternLength = Int where 0 <= it < 70

type Coordinate { is_away: Bool, offset: Offset }
type Axis { home: Stretch, away: Stretch }
type Spot { x: Coordinate, y: Coordinate }
type World { scale: Scale, x: Axis, y: Axis }

// A large stretch holds a whole chunk of any of these sizes, wherever it starts.
type SmallSize = Int where 1 <= it <= 17
type LargeSize = Int where 18 <= it <= 48

type Texture = mixed | solid | sparse
type Pattern { width: PatternLength, height: PatternLength, texture: Texture, seed: u32 }

// A fill's limit. It's often close to the number of cells that a small rectangle has.
type Allowance = by_default | few(i8) | any_number(Int)

type Call =
  | set(Spot, Code)
  | erase(Spot)
  | walk(Spot, Spot)
  | cutout(Spot, Spot)
  | stamp(Spot, Pattern)
  | overlay(Spot, Pattern)
  | clear(Spot, Spot)
  | copy_rect(Spot, Spot, Spot)
  | replace(Code, Code, Spot, Spot, Allowance)

type Model = Map<(Int, Int), Int>

test "a plane agrees with the model" (size: SmallSize, x: Axis, y: Axis, calls: List<Call>) {
  compare(Plane.new(background, size), World { scale: :small, x, y }, calls)
}

test "planes of floats and of records agree with the model" (
  size: SmallSize,
  x: Axis,
  y: Axis,
  seed: u32,
) {
  (world, calls) = (World { scale: :small, x, y }, random_calls(60, seed))
  compare(Plane.new(F64.from_code(background), size), world, calls)
  compare(Plane.new(Tile.from_code(background), size), world, calls)
}

// Generated lists are short, and seldom fill a chunk or empty it again.
test "a plane agrees with the model over a long run" (
  size: SmallSize,
  x: Axis,
  y: Axis,
  seed: u32,
) {
  compare(Plane.new(background, size), World { scale: :small, x, y }, random_calls(60, seed))
}

test "full chunks of the default size agree with the model" (x: Axis, y: Axis, seed: u32) {
  world = World { scale: :large, x, y }
  compare_from_full(Plane.new(background), world, seed)
  compare_from_full(Plane.new(F64.from_code(background)), world, seed)
}

test "full chunks of other sizes agree with the model" (
  size: LargeSize,
  x: Axis,
  y: Axis,
  seed: u32,
) {
  compare_from_full(Plane.new(background, size), World { scale: :large, x, y }, seed)
}

// It takes hundreds of chunks, few of which share a row or a column, for a plane to search by them.
test "thin rectangles among many chunks agree with the model" (size: SmallSize, seed: u32) {
  var actual = Plane.new(background, size), model = Model(), rng = random.new(seed)
  lines = [Int.min_value(), -9, Int.max_value() - 19] + List.filled_by(97, i => (i - 50) << 40)
  for _ in 0..400 {
    (left, top) = (lines[rng.below(lines.size)], lines[rng.below(lines.size)])
    for _ in 0..2 {
      (x, y) = (left + rng.below(20), top + rng.below(20))
      actual.set(x, y, 2)
      write_cell(edit model, x, y, 2)
    }
  }

  for _ in 0..12 {
    [from, to, at, other] = List.filled_by(4, _ => lines[rng.below(lines.size)] + rng.below(18))
      else panic("there are four")
    thickness = rng.below(3)
    (rect, x, y) = if rng.below(2) == 0 {
      (Rect.between(from, at, to, at + thickness), min(from, to), other)
    } else {
      (Rect.between(at, from, at + thickness, to), other, min(from, to))
    }

    expect actual.walk(rect).list() == cells_in(model, rect)
    copy_in_both(edit actual, edit model, rect, x, y)
    replace_in_both(edit actual, edit model, 2, 0, rect, :by_default)
    expect actual.walk(rect).list() == cells_in(model, rect)
    actual.clear(rect)
    clear_cells(edit model, rect)
  }

  expect_same_summary(actual, model)
}

// Begins with a solid block that covers a whole chunk, and crosses its borders.
fn compare_from_full<T: Sample>(take actual: Plane<T>, world: World, seed: u32) {
  size = actual.chunk_size()
  block = Pattern { width: size + 2, height: size + 2, texture: :solid, seed }
  corner = Spot { x: world.before_chunk(world.x, size), y: world.before_chunk(world.y, size) }
  (x, y) = world.point(corner)
  expect [x, y].all(at => at.floor_mod(size) == 0 or (at + 1).floor_mod(size) == 0)
  compare(actual, world, [Call.stamp(corner, block)] + random_calls(20, seed))
}

fn compare<T: Sample>(take actual: Plane<T>, world: World, calls: [Call]) {
  var model = Model()
  for call in calls {
    make_call(world, call, edit actual, edit model)
    expect_same_summary(actual, model)
  }

  for y in world.coordinates(world.y) {
    for x in world.coordinates(world.x) { expect actual.get(x, y).code() == read_cell(model, x, y) }
  }
}

fn make_call<T: Sample>(world: World, call: Call, edit actual: Plane<T>, edit model: Model) {
  match call {
    :set(spot, code) => {
      (x, y) = world.point(spot)
      actual.set(x, y, T.from_code(code))
      write_cell(edit model, x, y, code)
    }
    :erase(spot) => {
      (x, y) = world.point(spot)
      actual.erase(x, y)
      write_cell(edit model, x, y, background)
    }
    :walk(from, to) => {
      rect = world.rect(from, to)
      expect actual.walk(rect).map(coded) == cells_in(model, rect)
    }
    :cutout(from, to) => expect_same_cutout(actual, model, world.rect(from, to), world.scale.length)
    :clear(from, to) => {
      rect = world.rect(from, to)
      actual.clear(rect)
      clear_cells(edit model, rect)
    }
    :copy_rect(from, to, destination) => {
      (x, y) = world.point(destination)
      copy_in_both(edit actual, edit model, world.rect(from, to), x, y)
    }
    :replace(old_code, new_code, from, to, allowance) => {
      rect = world.replaced_rect(old_code, new_code, from, to, allowance)
      replace_in_both(edit actual, edit model, old_code, new_code, rect, allowance)
    }
    :stamp(spot, pattern) | :overlay(spot, pattern) => {
      (x, y) = world.point(spot)
      codes = pattern.codes(world.scale)
      grid = Grid.filled_by(
        codes.width,
        codes.height,
        (column, row) => T.from_code(codes.at(column, row)),
      )
      is_opaque = call is :stamp(_, _)
      if not grid.cells.is_empty() and not (fits(x, grid.width) and fits(y, grid.height)) {
        expect actual.stamp(grid, x, y) fails OutOfRange {}
        expect actual.overlay(grid, x, y) fails OutOfRange {}
        return
      }

      if is_opaque { actual.stamp(grid, x, y) } else { actual.overlay(grid, x, y) }
      for row, values in codes.rows() {
        for column, code in values {
          if is_opaque or not is_blank(code) { write_cell(edit model, x + column, y + row, code) }
        }
      }
    }
  }
}

fn copy_in_both<T: Sample>(edit actual: Plane<T>, edit model: Model, source: Rect, x: Int, y: Int) {
  (dx, dy) = (i128(x) - source.left, i128(y) - source.top)
  (some(right), some(bottom)) = (Int.of(source.right + dx), Int.of(source.bottom + dy)) else {
    expect actual.copy_rect(source, x, y) fails OutOfRange {}
    return
  }

  actual.copy_rect(source, x, y)
  cells = cells_in(model, source)
  clear_cells(edit model, Rect { left: x, top: y, right, bottom })
  for cell in cells {
    write_cell(edit model, Int(cell.x + dx), Int(cell.y + dy), cell.value)
  }
}

fn replace_in_both<T: Sample>(
  edit actual: Plane<T>,
  edit model: Model,
  old_code: Code,
  new_code: Code,
  rect: Rect,
  allowance: Allowance,
) {
  (old_value, new_value) = (T.from_code(old_code), T.from_code(new_code))
  reported = some(match allowance {
    :by_default => actual.replace(old_value, new_value, rect)
    else => actual.replace(old_value, new_value, rect, allowance.cells())
  }) catch TooManyMatches(_) {
    none
  }

  (count, cells) = matches_in(model, old_value, new_value, rect, allowance) else {
    expect reported is none
    return
  }

  expect reported == count
  for (x, y) in cells { write_cell(edit model, x, y, new_code) }
}

fn Allowance.cells(self) -> Int {
  match self {
    :by_default => 1 << 26
    :few(cells) => cells
    :any_number(cells) => cells
  }
}

// Returns how many cells match, and those that are filled before the replace or after it. Returns
// none if it's refused.
fn matches_in<T: Sample>(
  model: Model,
  old_value: T,
  new_value: T,
  rect: Rect,
  allowance: Allowance,
) -> (Int, List<(Int, Int)>)? {
  filled = cells_in(model, rect)
  if not is_blank(old_value.code()) {
    cells = filled.filter(cell => T.from_code(cell.value) == old_value)
    return (cells.size, cells.map(cell => (cell.x, cell.y)))
  }

  count = try Int.of((try rect.width().checked_mul(rect.height())) - filled.size)
  var empty = List<(Int, Int)>()
  if is_blank(new_value.code()) { return (count, empty) }
  if i128(model.size) + count > 1 << 56 { return none }
  if count > 0 and count > allowance.cells() { return none }
  for y in rect.top..=rect.bottom {
    for x in rect.left..=rect.right {
      if not model.has((x, y)) { empty.push((x, y)) }
    }
  }

  (empty.size, empty)
}

fn expect_same_summary<T: Sample>(actual: Plane<T>, model: Model) {
  size = actual.chunk_size()
  needed = Set.of(model.keys().map(((x, y)) => (x.floor_div(size), y.floor_div(size))))
  expect actual.chunk_count() == needed.size
  expect actual.count == model.size and actual.is_empty() == model.is_empty()
  expect actual.bounds() == box_around(model)
  expect actual.walk().map(coded) == all_cells(model)
}

fn expect_same_cutout<T: Sample>(actual: Plane<T>, model: Model, rect: Rect, stretch: Int) {
  // A rectangle that joins two stretches is about a million cells long, or longer.
  max_cells = stretch * stretch
  if rect.width() > stretch or rect.height() > stretch {
    expect actual.cutout(rect, max_cells) fails TooLarge { max_cells }
    return
  }

  codes = actual.cutout(rect, max_cells).rows().map(row => row.map(value => value.code()))
  expect codes == List.filled_by(
    rect.bottom - rect.top + 1,
    row => List.filled_by(
      rect.right - rect.left + 1,
      column => read_cell(model, rect.left + column, rect.top + row),
    ),
  )
}

fn all_cells(model: Model) -> List<Cell<Int>> {
  model.map(((x, y), value) => Cell { x, y, value }).sorted_by(cell => (cell.y, cell.x))
}

fn cells_in(model: Model, rect: Rect) -> List<Cell<Int>> {
  all_cells(model)
    .filter(cell => rect.left <= cell.x <= rect.right and rect.top <= cell.y <= rect.bottom)
}

fn box_around(model: Model) -> Rect? {
  (xs, ys) = (model.keys().map(at => at.0), model.keys().map(at => at.1))
  Rect { left: try xs.min(), top: try ys.min(), right: try xs.max(), bottom: try ys.max() }
}

fn read_cell(model: Model, x: Int, y: Int) -> Int { model.get((x, y)) else background }

fn write_cell(edit model: Model, x: Int, y: Int, code: Int) {
  if is_blank(code) { model.swap_remove((x, y)) } else { model[(x, y)] = code }
}

fn is_blank(code: Int) -> Bool { code == background or code == lookalike }

fn coded<T: Sample>(take cell: Cell<T>) -> Cell<Int> {
  Cell { x: cell.x, y: cell.y, value: cell.value.code() }
}

fn clear_cells(edit model: Model, rect: Rect) {
  for cell in cells_in(model, rect) { write_cell(edit model, cell.x, cell.y, background) }
}

fn fits(first: Int, length: i128) -> Bool { first + length - 1 <= Int.max_value() }

fn Pattern.codes(self, scale: Scale) -> Grid<Int> {
  var rng = random.new(@seed)
  lengths = scale.max_pattern + 1
  Grid.filled_by(@width % lengths, @height % lengths, (_, _) => match @texture {
    :mixed => rng.below(4)
    :solid => 2 * rng.below(2)
    :sparse => if rng.below(lengths * 2) == 0 { 0 } else { background }
  })
}

fn World.start(self, stretch: Stretch) -> Int {
  match stretch {
    :around_zero => -@scale.length / 2
    :negative => -1_000_003
    :lowest => Int.min_value()
    :highest => Int.max_value() - (@scale.length - 1)
  }
}

fn World.at(self, axis: Axis, coordinate: Coordinate) -> Int {
  @start(if coordinate.is_away { axis.away } else { axis.home }) + coordinate.offset % @scale.length
}

// Returns the coordinate just before the first chunk that starts in the home stretch, or that
// chunk's own first one if it starts the stretch.
fn World.before_chunk(self, axis: Axis, size: Int) -> Coordinate {
  to_border = (size - @start(axis.home).floor_mod(size)) % size
  Coordinate { is_away: false, offset: max(to_border - 1, 0) }
}

fn World.coordinates(self, axis: Axis) -> List<Int> {
  [axis.home, axis.away].flat_map(
    stretch => List.filled_by(@scale.length, offset => @start(stretch) + offset)
  )
}

fn World.point(self, spot: Spot) -> (Int, Int) { (@at(@x, spot.x), @at(@y, spot.y)) }

fn World.rect(self, from: Spot, to: Spot) -> Rect {
  ((x1, y1), (x2, y2)) = (@point(from), @point(to))
  Rect.between(x1, y1, x2, y2)
}

// A fill that joins two stretches has a million cells or more. Unless it's so vast that it has to
// be refused, it's kept to the first stretch, since neither side has the memory for most of those.
fn World.replaced_rect(
  self,
  old_code: Code,
  new_code: Code,
  from: Spot,
  to: Spot,
  allowance: Allowance,
) -> Rect {
  rect = @rect(from, to)
  is_fill = is_blank(old_code) and not is_blank(new_code)
  could_fit = rect.area() is some(cells) and cells < 1 << 57 and cells / 2 <= allowance.cells()
  if not (is_fill and could_fit) { return rect }
  x = Coordinate { ..from.x, offset: to.x.offset }
  y = Coordinate { ..from.y, offset: to.y.offset }
  @rect(from, Spot { x, y })
}

fn random_calls(count: Int, seed: u32) -> List<Call> {
  var rng = random.new(seed)
  List.filled_by(count, _ => random_call(edit rng))
}

fn random_call(edit rng: random.Rng) -> Call {
  spot = random_spot(edit rng)
  match rng.below(14) {
    0 => :erase(spot)
    1 => :walk(spot, random_spot(edit rng))
    2 => :cutout(spot, random_spot(edit rng))
    3 => :stamp(spot, random_pattern(edit rng))
    4 => :overlay(spot, random_pattern(edit rng))
    5 => :clear(spot, random_spot(edit rng))
    6 | 7 => :copy_rect(spot, random_spot(edit rng), random_spot(edit rng))
    8 | 9 =>
      :replace(rng.below(4), rng.below(4), spot, random_spot(edit rng), random_allowance(edit rng))
    else => :set(spot, rng.below(4))
  }
}

fn random_spot(edit rng: random.Rng) -> Spot {
  x = Coordinate { is_away: rng.below(8) == 0, offset: rng.below(96) }
  y = Coordinate { is_away: rng.below(8) == 0, offset: rng.below(96) }
  Spot { x, y }
}

fn random_allowance(edit rng: random.Rng) -> Allowance {
  match rng.below(4) {
    0 => :few(i8(rng.below(40) - 2))
    1 => :any_number(Int.max_value())
    else => :by_default
  }
}

fn random_pattern(edit rng: random.Rng) -> Pattern {
  texture = Texture.all[rng.below(3)]
  Pattern { width: rng.below(70), height: rng.below(70), texture, seed: u32(rng.below(1 << 32)) }
}

// The model's history copies all of the cells for each of its steps.

type Limit = Int where 0 <= it <= 6
type Action = call(Call) | start(Limit) | finish | cancel | undo | redo

type ModelStep { start: Model, end: Model, changed: List<(Int, Int)> }

type ModelHistory {
  limit: Int = 0,
  start: Model = Model(),
  written: List<Rect> = [],
  to_undo: List<ModelStep> = [],
  to_redo: List<ModelStep> = [],
}

test "a history agrees with the model" (size: SmallSize, x: Axis, y: Axis, actions: List<Action>) {
  world = World { scale: :small, x, y }
  compare_histories(Plane.new(background, size), world, [Action.start(3)] + actions)
}

test "histories of each type agree with the model over a long run" (
  size: SmallSize,
  x: Axis,
  y: Axis,
  seed: u32,
) {
  (world, actions) = (World { scale: :small, x, y }, random_actions(100, seed))
  compare_histories(Plane.new(background, size), world, actions)
  compare_histories(Plane.new(F64.from_code(background), size), world, actions)
  compare_histories(Plane.new(Tile.from_code(background), size), world, actions)
  compare_histories(Plane.new(Parity.from_code(background), size), world, actions)
}

test "a history of large steps agrees with the model" (
  size: LargeSize,
  x: Axis,
  y: Axis,
  seed: u32,
) {
  world = World { scale: :large, x, y }
  compare_histories(Plane.new(F64.from_code(background), size), world, random_actions(25, seed))
}

fn compare_histories<T: Sample>(take actual: Plane<T>, world: World, actions: [Action]) {
  var model = Model(), history = ModelHistory {}
  for action in actions {
    step = history.open_step(model, (a, b) => T.from_code(a) == T.from_code(b))
    match action {
      :call(call) => {
        if history.limit > 0 { history.written.append(written_by<T>(world, call, model)) }
        make_call(world, call, edit actual, edit model)
      }
      :start(limit) => {
        actual.start_history(limit)
        history = ModelHistory { limit }
      }
      :finish => {
        history.finish(step)
        expect actual.finish_step() == step.report()
      }
      :cancel => expect actual.cancel_step() == step.restore(step.start, edit model)
      :undo => {
        history.finish(step)
        expect actual.undo() == history.undo(edit model)
      }
      :redo => {
        history.finish(step)
        expect actual.redo() == history.redo(edit model)
      }
    }

    if action is not :call(_) {
      history.start = model
      history.written = []
    }

    expect actual.undo_count() == history.to_undo.size
    expect actual.redo_count() == history.to_redo.size
    expect_same_summary(actual, model)
  }
}

// Returns the cells that a call writes, whether or not it changes them. A refused one writes none.
// A replace's are given without the empty ones that stay empty.
fn written_by<T: Sample>(world: World, call: Call, model: Model) -> List<Rect> {
  match call {
    :walk(_, _) | :cutout(_, _) => []
    :set(spot, _) | :erase(spot) => [world.rect(spot, spot)]
    :clear(from, to) => [world.rect(from, to)]
    :copy_rect(from, to, destination) => {
      (x, y) = world.point(destination)
      [world.rect(from, to).moved_to(x, y) catch _ { return [] }]
    }
    :replace(old_code, new_code, from, to, allowance) => {
      rect = world.replaced_rect(old_code, new_code, from, to, allowance)
      (old_value, new_value) = (T.from_code(old_code), T.from_code(new_code))
      (_, cells) = matches_in(model, old_value, new_value, rect, allowance) else return []
      cells.map(((x, y)) => Rect.between(x, y, x, y))
    }
    :stamp(spot, pattern) | :overlay(spot, pattern) => {
      ((x, y), codes) = (world.point(spot), pattern.codes(world.scale))
      var cells = List<Rect>()
      if not (fits(x, codes.width) and fits(y, codes.height)) { return cells }
      for row, values in codes.rows() {
        for column, code in values {
          if call is :stamp(_, _) or not is_blank(code) {
            cells.push(Rect.sized(x + column, y + row, 1, 1))
          }
        }
      }

      cells
    }
  }
}

fn ModelHistory.open_step(self, model: Model, are_equal: fn(Int, Int) -> Bool) -> ModelStep {
  changed = Set.of(@start.keys() + model.keys()).keys().filter(((x, y)) => {
    not are_equal(read_cell(model, x, y), read_cell(@start, x, y))
      and @written.any(rect => rect.contains(x, y))
  })

  ModelStep { start: @start, end: model, changed }
}

fn ModelHistory.finish(edit self, step: ModelStep) {
  if step.changed.is_empty() { return }
  @to_undo.push(step)
  @to_redo = []
  if @to_undo.size > @limit { @to_undo.remove(0) }
}

fn ModelHistory.undo(edit self, edit model: Model) -> Rect? {
  step = try @to_undo.pop()
  @to_redo.push(step)
  step.restore(step.start, edit model)
}

fn ModelHistory.redo(edit self, edit model: Model) -> Rect? {
  step = try @to_redo.pop()
  @to_undo.push(step)
  step.restore(step.end, edit model)
}

fn ModelStep.restore(self, values: Model, edit model: Model) -> Rect? {
  for (x, y) in @changed { write_cell(edit model, x, y, read_cell(values, x, y)) }
  @report()
}

fn ModelStep.report(self) -> Rect? { box_around(Map.of(@changed, at => (at, 0))) }

// Undos and redos come in runs, so that they reach both ends of the history.
fn random_actions(count: Int, seed: u32) -> List<Action> {
  var rng = random.new(seed)
  var actions: List<Action> = [:call(random_call(edit rng)), :start(1 + rng.below(6))]
  while actions.size < count {
    match rng.below(60) {
      0 => actions.push(:start(rng.below(7)))
      1..=12 => actions.push(:finish)
      13..=15 => actions.push(:cancel)
      16..=21 => actions.grow_by(1 + rng.below(4), :undo)
      22..=29 => actions.grow_by(1 + rng.below(3), :redo)
      else => actions.push(:call(random_call(edit rng)))
    }
  }

  actions
}
