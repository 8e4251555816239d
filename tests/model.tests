// Runs the same steps on a plane and on a Map of its filled cells, which knows nothing of chunks.

import plane { Cell, Grid, OutOfRange, Plane, Rect, TooLarge }
import random

// The background isn't 0, so that a cell that was merely zeroed is noticed.
const background = 1

type Value = Int where 0 <= it <= 2

// Steps keep to two short stretches of each axis, so that they often meet.
const stretch = 12

table Stretch | start: Int {
  around_zero | -6
  negative    | -1_000_003
  lowest      | Int.min_value()
  highest     | Int.max_value() - (stretch - 1)
}

type Offset = Int where 0 <= it < stretch
type Coordinate { is_away: Bool, offset: Offset }
type Axis { home: Stretch, away: Stretch }
type Spot { x: Coordinate, y: Coordinate }
type SmallSize = Int where 1 <= it <= 17
type World { chunk_size: SmallSize, x: Axis, y: Axis }

type Side = Int where 0 <= it <= 6
type Pattern { width: Side, height: Side, seed: u32 }

type Step =
  | set(Spot, Value)
  | erase(Spot)
  | walk(Spot, Spot)
  | cutout(Spot, Spot)
  | stamp(Spot, Pattern)
  | overlay(Spot, Pattern)
  | clear(Spot, Spot)
  | copy_rect(Spot, Spot, Spot)

type Model = Map<(Int, Int), Int>

test "a plane agrees with the model" (world: World, steps: List<Step>) { compare(world, steps) }

// Generated lists are short, and seldom fill a chunk or empty it again.
test "a plane agrees with the model over a long run" (world: World, seed: u32) {
  var rng = random.new(seed)
  compare(world, List.filled_by(60, _ => random_step(edit rng)))
}

fn compare(world: World, steps: [Step]) {
  var actual = Plane.new(background, world.chunk_size), model = Model()
  for step in steps {
    take_step(world, step, edit actual, edit model)
    expect_same_summary(world, actual, model)
  }

  for y in world.y.coordinates() {
    for x in world.x.coordinates() { expect actual.get(x, y) == read_cell(model, x, y) }
  }
}

fn take_step(world: World, step: Step, edit actual: Plane<Int>, edit model: Model) {
  match step {
    :set(spot, value) => {
      (x, y) = world.point(spot)
      actual.set(x, y, value)
      write_cell(edit model, x, y, value)
    }
    :erase(spot) => {
      (x, y) = world.point(spot)
      actual.erase(x, y)
      write_cell(edit model, x, y, background)
    }
    :walk(from, to) => {
      rect = world.rect(from, to)
      expect actual.walk(rect).list() == cells_in(model, rect)
    }
    :cutout(from, to) => expect_same_cutout(actual, model, world.rect(from, to))
    :clear(from, to) => {
      rect = world.rect(from, to)
      actual.clear(rect)
      clear_cells(edit model, rect)
    }
    :copy_rect(from, to, destination) => {
      (x, y) = world.point(destination)
      copy_in_both(edit actual, edit model, world.rect(from, to), x, y)
    }
    :stamp(spot, pattern) | :overlay(spot, pattern) => {
      (x, y) = world.point(spot)
      grid = pattern.grid()
      is_opaque = step is :stamp(_, _)
      if not grid.cells.is_empty() and not (fits(x, grid.width) and fits(y, grid.height)) {
        expect actual.stamp(grid, x, y) fails OutOfRange {}
        expect actual.overlay(grid, x, y) fails OutOfRange {}
        return
      }

      if is_opaque { actual.stamp(grid, x, y) } else { actual.overlay(grid, x, y) }
      for row, values in grid.rows() {
        for column, value in values {
          if is_opaque or value != background { write_cell(edit model, x + column, y + row, value) }
        }
      }
    }
  }
}

fn copy_in_both(edit actual: Plane<Int>, edit model: Model, source: Rect, x: Int, y: Int) {
  (dx, dy) = (i128(x) - source.left, i128(y) - source.top)
  (some(right), some(bottom)) = (Int.of(source.right + dx), Int.of(source.bottom + dy)) else {
    expect actual.copy_rect(source, x, y) fails OutOfRange {}
    return
  }

  actual.copy_rect(source, x, y)
  cells = cells_in(model, source)
  clear_cells(edit model, Rect { left: x, top: y, right, bottom })
  for cell in cells {
    write_cell(edit model, Int(cell.x + dx), Int(cell.y + dy), cell.value)
  }
}

fn expect_same_summary(world: World, actual: Plane<Int>, model: Model) {
  size = world.chunk_size
  needed = Set.of(model.keys().map(((x, y)) => (x.floor_div(size), y.floor_div(size))))
  expect actual.chunk_count() == needed.size
  expect actual.count == model.size and actual.is_empty() == model.is_empty()
  expect actual.bounds() == box_around(model)
  expect actual.walk().list() == all_cells(model)
}

fn expect_same_cutout(actual: Plane<Int>, model: Model, rect: Rect) {
  // A rectangle that joins two stretches is about a million cells long, or longer.
  max_cells = stretch * stretch
  if rect.width() > stretch or rect.height() > stretch {
    expect actual.cutout(rect, max_cells) fails TooLarge { max_cells }
    return
  }

  expect actual.cutout(rect, max_cells).rows() == List.filled_by(
    rect.bottom - rect.top + 1,
    row => List.filled_by(
      rect.right - rect.left + 1,
      column => read_cell(model, rect.left + column, rect.top + row),
    ),
  )
}

fn all_cells(model: Model) -> List<Cell<Int>> {
  model.map(((x, y), value) => Cell { x, y, value }).sorted_by(cell => (cell.y, cell.x))
}

fn cells_in(model: Model, rect: Rect) -> List<Cell<Int>> {
  all_cells(model)
    .filter(cell => rect.left <= cell.x <= rect.right and rect.top <= cell.y <= rect.bottom)
}

fn box_around(model: Model) -> Rect? {
  (xs, ys) = (model.keys().map(at => at.0), model.keys().map(at => at.1))
  Rect { left: try xs.min(), top: try ys.min(), right: try xs.max(), bottom: try ys.max() }
}

fn read_cell(model: Model, x: Int, y: Int) -> Int { model.get((x, y)) else background }

fn write_cell(edit model: Model, x: Int, y: Int, value: Int) {
  if value == background { model.swap_remove((x, y)) } else { model[(x, y)] = value }
}

fn clear_cells(edit model: Model, rect: Rect) {
  for cell in cells_in(model, rect) { write_cell(edit model, cell.x, cell.y, background) }
}

fn fits(first: Int, length: i128) -> Bool { first + length - 1 <= Int.max_value() }

fn Pattern.grid(self) -> Grid<Int> {
  var rng = random.new(@seed)
  Grid.filled_by(@width, @height, (_, _) => rng.below(3))
}

fn Axis.at(self, coordinate: Coordinate) -> Int {
  (if coordinate.is_away { @away } else { @home }).start + coordinate.offset
}

fn Axis.coordinates(self) -> List<Int> {
  [@home, @away].flat_map(part => List.filled_by(stretch, offset => part.start + offset))
}

fn World.point(self, spot: Spot) -> (Int, Int) { (@x.at(spot.x), @y.at(spot.y)) }

fn World.rect(self, from: Spot, to: Spot) -> Rect {
  ((x1, y1), (x2, y2)) = (@point(from), @point(to))
  Rect.between(x1, y1, x2, y2)
}

fn random_step(edit rng: random.Rng) -> Step {
  spot = random_spot(edit rng)
  match rng.below(12) {
    0 => :erase(spot)
    1 => :walk(spot, random_spot(edit rng))
    2 => :cutout(spot, random_spot(edit rng))
    3 => :stamp(spot, random_pattern(edit rng))
    4 => :overlay(spot, random_pattern(edit rng))
    5 => :clear(spot, random_spot(edit rng))
    6 | 7 => :copy_rect(spot, random_spot(edit rng), random_spot(edit rng))
    else => :set(spot, rng.below(3))
  }
}

fn random_spot(edit rng: random.Rng) -> Spot {
  x = Coordinate { is_away: rng.below(8) == 0, offset: rng.below(stretch) }
  y = Coordinate { is_away: rng.below(8) == 0, offset: rng.below(stretch) }
  Spot { x, y }
}

fn random_pattern(edit rng: random.Rng) -> Pattern {
  Pattern { width: rng.below(7), height: rng.below(7), seed: u32(rng.below(1 << 32)) }
}
