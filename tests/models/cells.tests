// Runs the same calls on a plane and on a Map of its filled cells, which knows nothing of chunks.

import plane { Cell, Grid, OutOfRange, Plane, Rect, TooLarge, TooManyMatches }
import random
import ./calls { Allowance, Axis, Call, LargeSize, Pattern, SmallSize, Spot, World, random_calls }
import ./samples { Code, Sample, Tile, background, is_blank }

pub type Model = Map<(Int, Int), Int>

test "a plane agrees with the model" (size: SmallSize, x: Axis, y: Axis, calls: List<Call>) {
  compare(Plane.new(background, size), World { scale: :small, x, y }, calls)
}

test "planes of floats and of records agree with the model" (
  size: SmallSize,
  x: Axis,
  y: Axis,
  seed: u32,
) {
  (world, calls) = (World { scale: :small, x, y }, random_calls(60, seed))
  compare(Plane.new(F64.from_code(background), size), world, calls)
  compare(Plane.new(Tile.from_code(background), size), world, calls)
}

// Generated lists are short, and seldom fill a chunk or empty it again.
test "a plane agrees with the model over a long run" (
  size: SmallSize,
  x: Axis,
  y: Axis,
  seed: u32,
) {
  compare(Plane.new(background, size), World { scale: :small, x, y }, random_calls(60, seed))
}

test "full chunks of the default size agree with the model" (x: Axis, y: Axis, seed: u32) {
  world = World { scale: :large, x, y }
  compare_from_full(Plane.new(background), world, seed)
  compare_from_full(Plane.new(F64.from_code(background)), world, seed)
}

test "full chunks of other sizes agree with the model" (
  size: LargeSize,
  x: Axis,
  y: Axis,
  seed: u32,
) {
  compare_from_full(Plane.new(background, size), World { scale: :large, x, y }, seed)
}

// It takes hundreds of chunks, few of which share a row or a column, for a plane to search by them.
test "thin rectangles among many chunks agree with the model" (size: SmallSize, seed: u32) {
  var actual = Plane.new(background, size), model = Model(), rng = random.new(seed)
  lines = [Int.min_value(), -9, Int.max_value() - 19] + List.filled_by(97, i => (i - 50) << 40)
  for _ in 0..400 {
    (left, top) = (lines[rng.below(lines.size)], lines[rng.below(lines.size)])
    for _ in 0..2 {
      (x, y) = (left + rng.below(20), top + rng.below(20))
      actual.set(x, y, 2)
      write_cell(edit model, x, y, 2)
    }
  }

  for _ in 0..12 {
    [from, to, at, other] = List.filled_by(4, _ => lines[rng.below(lines.size)] + rng.below(18))
      else panic("there are four")
    thickness = rng.below(3)
    (rect, x, y) = if rng.below(2) == 0 {
      (Rect.between(from, at, to, at + thickness), min(from, to), other)
    } else {
      (Rect.between(at, from, at + thickness, to), other, min(from, to))
    }

    expect actual.walk(rect).list() == cells_in(model, rect)
    copy_in_both(edit actual, edit model, rect, x, y)
    replace_in_both(edit actual, edit model, 2, 0, rect, :by_default)
    expect actual.walk(rect).list() == cells_in(model, rect)
    actual.clear(rect)
    clear_cells(edit model, rect)
  }

  expect_same_summary(actual, model)
}

// Begins with a solid block that covers a whole chunk, and crosses its borders.
fn compare_from_full<T: Sample>(take actual: Plane<T>, world: World, seed: u32) {
  size = actual.chunk_size()
  block = Pattern { width: size + 2, height: size + 2, texture: :solid, seed }
  corner = Spot { x: world.before_chunk(world.x, size), y: world.before_chunk(world.y, size) }
  (x, y) = world.point(corner)
  expect [x, y].all(at => at.floor_mod(size) == 0 or (at + 1).floor_mod(size) == 0)
  compare(actual, world, [Call.stamp(corner, block)] + random_calls(20, seed))
}

fn compare<T: Sample>(take actual: Plane<T>, world: World, calls: [Call]) {
  var model = Model()
  for call in calls {
    make_call(world, call, edit actual, edit model)
    expect_same_summary(actual, model)
  }

  for y in world.coordinates(world.y) {
    for x in world.coordinates(world.x) { expect actual.get(x, y).code() == read_cell(model, x, y) }
  }
}

pub fn make_call<T: Sample>(world: World, call: Call, edit actual: Plane<T>, edit model: Model) {
  match call {
    :set(spot, code) => {
      (x, y) = world.point(spot)
      actual.set(x, y, T.from_code(code))
      write_cell(edit model, x, y, code)
    }
    :erase(spot) => {
      (x, y) = world.point(spot)
      actual.erase(x, y)
      write_cell(edit model, x, y, background)
    }
    :walk(from, to) => {
      rect = world.rect(from, to)
      expect actual.walk(rect).map(coded) == cells_in(model, rect)
    }
    :cutout(from, to) => expect_same_cutout(actual, model, world.rect(from, to), world.scale.length)
    :clear(from, to) => {
      rect = world.rect(from, to)
      actual.clear(rect)
      clear_cells(edit model, rect)
    }
    :copy_rect(from, to, destination) => {
      (x, y) = world.point(destination)
      copy_in_both(edit actual, edit model, world.rect(from, to), x, y)
    }
    :replace(old_code, new_code, from, to, allowance) => {
      rect = world.replaced_rect(old_code, new_code, from, to, allowance)
      replace_in_both(edit actual, edit model, old_code, new_code, rect, allowance)
    }
    :stamp(spot, pattern) | :overlay(spot, pattern) => {
      (x, y) = world.point(spot)
      codes = pattern.codes(world.scale)
      grid = Grid.filled_by(
        codes.width,
        codes.height,
        (column, row) => T.from_code(codes.at(column, row)),
      )
      is_opaque = call is :stamp(_, _)
      if not grid.cells.is_empty() and not (fits(x, grid.width) and fits(y, grid.height)) {
        expect actual.stamp(grid, x, y) fails OutOfRange {}
        expect actual.overlay(grid, x, y) fails OutOfRange {}
        return
      }

      if is_opaque { actual.stamp(grid, x, y) } else { actual.overlay(grid, x, y) }
      for row, values in codes.rows() {
        for column, code in values {
          if is_opaque or not is_blank(code) { write_cell(edit model, x + column, y + row, code) }
        }
      }
    }
  }
}

fn copy_in_both<T: Sample>(edit actual: Plane<T>, edit model: Model, source: Rect, x: Int, y: Int) {
  (dx, dy) = (i128(x) - source.left, i128(y) - source.top)
  (some(right), some(bottom)) = (Int.of(source.right + dx), Int.of(source.bottom + dy)) else {
    expect actual.copy_rect(source, x, y) fails OutOfRange {}
    return
  }

  actual.copy_rect(source, x, y)
  cells = cells_in(model, source)
  clear_cells(edit model, Rect { left: x, top: y, right, bottom })
  for cell in cells {
    write_cell(edit model, Int(cell.x + dx), Int(cell.y + dy), cell.value)
  }
}

fn replace_in_both<T: Sample>(
  edit actual: Plane<T>,
  edit model: Model,
  old_code: Code,
  new_code: Code,
  rect: Rect,
  allowance: Allowance,
) {
  (old_value, new_value) = (T.from_code(old_code), T.from_code(new_code))
  reported = some(match allowance {
    :by_default => actual.replace(old_value, new_value, rect)
    else => actual.replace(old_value, new_value, rect, allowance.cells())
  }) catch TooManyMatches(_) {
    none
  }

  (count, cells) = matches_in(model, old_value, new_value, rect, allowance) else {
    expect reported is none
    return
  }

  expect reported == count
  for (x, y) in cells { write_cell(edit model, x, y, new_code) }
}

// Returns how many cells match, and those that are filled before the replace or after it. Returns
// none if it's refused.
pub fn matches_in<T: Sample>(
  model: Model,
  old_value: T,
  new_value: T,
  rect: Rect,
  allowance: Allowance,
) -> (Int, List<(Int, Int)>)? {
  filled = cells_in(model, rect)
  if not is_blank(old_value.code()) {
    cells = filled.filter(cell => T.from_code(cell.value) == old_value)
    return (cells.size, cells.map(cell => (cell.x, cell.y)))
  }

  count = try Int.of((try rect.width().checked_mul(rect.height())) - filled.size)
  var empty = List<(Int, Int)>()
  if is_blank(new_value.code()) { return (count, empty) }
  if i128(model.size) + count > 1 << 56 { return none }
  if count > 0 and count > allowance.cells() { return none }
  for y in rect.top..=rect.bottom {
    for x in rect.left..=rect.right {
      if not model.has((x, y)) { empty.push((x, y)) }
    }
  }

  (empty.size, empty)
}

pub fn expect_same_summary<T: Sample>(actual: Plane<T>, model: Model) {
  size = actual.chunk_size()
  needed = Set.of(model.keys().map(((x, y)) => (x.floor_div(size), y.floor_div(size))))
  expect actual.chunk_count() == needed.size
  expect actual.count == model.size and actual.is_empty() == model.is_empty()
  expect actual.bounds() == box_around(model)
  expect actual.walk().map(coded) == all_cells(model)
}

fn expect_same_cutout<T: Sample>(actual: Plane<T>, model: Model, rect: Rect, stretch: Int) {
  // A rectangle that joins two stretches is about a million cells long, or longer.
  max_cells = stretch * stretch
  if rect.width() > stretch or rect.height() > stretch {
    expect actual.cutout(rect, max_cells) fails TooLarge { max_cells }
    return
  }

  codes = actual.cutout(rect, max_cells).rows().map(row => row.map(value => value.code()))
  expect codes == List.filled_by(
    rect.bottom - rect.top + 1,
    row => List.filled_by(
      rect.right - rect.left + 1,
      column => read_cell(model, rect.left + column, rect.top + row),
    ),
  )
}

fn all_cells(model: Model) -> List<Cell<Int>> {
  model.map(((x, y), value) => Cell { x, y, value }).sorted_by(cell => (cell.y, cell.x))
}

fn cells_in(model: Model, rect: Rect) -> List<Cell<Int>> {
  all_cells(model)
    .filter(cell => rect.left <= cell.x <= rect.right and rect.top <= cell.y <= rect.bottom)
}

pub fn box_around(model: Model) -> Rect? {
  (xs, ys) = (model.keys().map(at => at.0), model.keys().map(at => at.1))
  Rect { left: try xs.min(), top: try ys.min(), right: try xs.max(), bottom: try ys.max() }
}

pub fn read_cell(model: Model, x: Int, y: Int) -> Int { model.get((x, y)) else background }

pub fn write_cell(edit model: Model, x: Int, y: Int, code: Int) {
  if is_blank(code) { model.swap_remove((x, y)) } else { model[(x, y)] = code }
}

fn coded<T: Sample>(take cell: Cell<T>) -> Cell<Int> {
  Cell { x: cell.x, y: cell.y, value: cell.value.code() }
}

fn clear_cells(edit model: Model, rect: Rect) {
  for cell in cells_in(model, rect) { write_cell(edit model, cell.x, cell.y, background) }
}

pub fn fits(first: Int, length: i128) -> Bool { first + length - 1 <= Int.max_value() }
