// The calls that are generated for the models, and the places where they're made.

import plane { Grid, Rect }
import random
import ./samples { Code, background, is_blank }

// Calls keep to two stretches of each axis, so that they often meet. A stretch has `length` cells,
// and a pattern has at most `max_pattern` in each direction.
pub table Scale | length: Int | max_pattern: Int {
  small         | 12          | 6
  large         | 96          | 69
}

pub type Stretch = around_zero | negative | lowest | highest

// Offsets and lengths wrap around at the scale's limits, which divide these ranges evenly.
pub type Offset = Int where 0 <= it < 96
pub type PatternLength = Int where 0 <= it < 70

pub data Coordinate { is_away: Bool, offset: Offset }
pub data Axis { home: Stretch, away: Stretch }
pub data Spot { x: Coordinate, y: Coordinate }
pub data World { scale: Scale, x: Axis, y: Axis }

// A large stretch holds a whole chunk of any of these sizes, wherever it starts.
pub type SmallSize = Int where 1 <= it <= 17
pub type LargeSize = Int where 18 <= it <= 48

pub type Texture = mixed | solid | sparse
pub data Pattern { width: PatternLength, height: PatternLength, texture: Texture, seed: u32 }

// A fill's limit. It's often close to the number of cells that a small rectangle has.
pub type Allowance = by_default | few(i8) | any_number(Int)

pub type Call =
  | set(Spot, Code)
  | erase(Spot)
  | walk(Spot, Spot)
  | cutout(Spot, Spot)
  | stamp(Spot, Pattern)
  | overlay(Spot, Pattern)
  | clear(Spot, Spot)
  | copy_rect(Spot, Spot, Spot)
  | replace(Code, Code, Spot, Spot, Allowance)

pub fn Allowance.cells(self) -> Int {
  match self {
    :by_default => 1 << 26
    :few(cells) => cells
    :any_number(cells) => cells
  }
}

pub fn Pattern.codes(self, scale: Scale) -> Grid<Int> {
  var rng = random.new(@seed)
  lengths = scale.max_pattern + 1
  Grid.filled_by(@width % lengths, @height % lengths, (_, _) => match @texture {
    :mixed => rng.below(4)
    :solid => 2 * rng.below(2)
    :sparse => if rng.below(lengths * 2) == 0 { 0 } else { background }
  })
}

fn World.start(self, stretch: Stretch) -> Int {
  match stretch {
    :around_zero => -@scale.length / 2
    :negative => -1_000_003
    :lowest => Int.min_value()
    :highest => Int.max_value() - (@scale.length - 1)
  }
}

fn World.at(self, axis: Axis, coordinate: Coordinate) -> Int {
  @start(if coordinate.is_away { axis.away } else { axis.home }) + coordinate.offset % @scale.length
}

// Returns the coordinate just before the first chunk that starts in the home stretch, or that
// chunk's own first one if it starts the stretch.
pub fn World.before_chunk(self, axis: Axis, size: Int) -> Coordinate {
  to_border = (size - @start(axis.home).floor_mod(size)) % size
  Coordinate { is_away: false, offset: max(to_border - 1, 0) }
}

pub fn World.coordinates(self, axis: Axis) -> List<Int> {
  [axis.home, axis.away].flat_map(
    stretch => List.filled_by(@scale.length, offset => @start(stretch) + offset)
  )
}

pub fn World.point(self, spot: Spot) -> (Int, Int) { (@at(@x, spot.x), @at(@y, spot.y)) }

pub fn World.rect(self, from: Spot, to: Spot) -> Rect {
  ((x1, y1), (x2, y2)) = (@point(from), @point(to))
  Rect.between(x1, y1, x2, y2)
}

// A fill that joins two stretches has a million cells or more. Unless it's so vast that it has to
// be refused, it's kept to the first stretch, since neither side has the memory for most of those.
pub fn World.replaced_rect(
  self,
  old_code: Code,
  new_code: Code,
  from: Spot,
  to: Spot,
  allowance: Allowance,
) -> Rect {
  rect = @rect(from, to)
  is_fill = is_blank(old_code) and not is_blank(new_code)
  could_fit = rect.area() is some(cells) and cells < 1 << 57 and cells / 2 <= allowance.cells()
  if not (is_fill and could_fit) { return rect }
  x = Coordinate { ..from.x, offset: to.x.offset }
  y = Coordinate { ..from.y, offset: to.y.offset }
  @rect(from, Spot { x, y })
}

pub fn random_calls(count: Int, seed: u32) -> List<Call> {
  var rng = random.new(seed)
  List.filled_by(count, _ => random_call(edit rng))
}

pub fn random_call(edit rng: random.Rng) -> Call {
  spot = random_spot(edit rng)
  match rng.below(14) {
    0 => :erase(spot)
    1 => :walk(spot, random_spot(edit rng))
    2 => :cutout(spot, random_spot(edit rng))
    3 => :stamp(spot, random_pattern(edit rng))
    4 => :overlay(spot, random_pattern(edit rng))
    5 => :clear(spot, random_spot(edit rng))
    6 | 7 => :copy_rect(spot, random_spot(edit rng), random_spot(edit rng))
    8 | 9 =>
      :replace(rng.below(4), rng.below(4), spot, random_spot(edit rng), random_allowance(edit rng))
    else => :set(spot, rng.below(4))
  }
}

fn random_spot(edit rng: random.Rng) -> Spot {
  x = Coordinate { is_away: rng.below(8) == 0, offset: rng.below(96) }
  y = Coordinate { is_away: rng.below(8) == 0, offset: rng.below(96) }
  Spot { x, y }
}

fn random_allowance(edit rng: random.Rng) -> Allowance {
  match rng.below(4) {
    0 => :few(i8(rng.below(40) - 2))
    1 => :any_number(Int.max_value())
    else => :by_default
  }
}

fn random_pattern(edit rng: random.Rng) -> Pattern {
  texture = Texture.all[rng.below(3)]
  Pattern { width: rng.below(70), height: rng.below(70), texture, seed: u32(rng.below(1 << 32)) }
}
