// A grid without edges, which holds a value at every pair of Ints.
//
// A cell is *filled* if it differs from the plane's background. Memory is only used for the square
// chunks that have a filled cell. x grows to the right, and y grows downward.

pub module

// This file has the public calls, and these have their workings.
part plane/searching  // Finding the chunks of a rectangle.
part plane/writing    // Writing to chunks, and making and dropping them.
part plane/stamping   // Stamps, and the pieces of a copy.
part plane/replacing  // Counting the matches of a replace.
part plane/history    // Recording steps, and restoring their cells.
part plane/terms      // The terms that the claims are written in.
part proofs/plane     // The lemmas behind them.

import ./internals/writes { ChunkWrite, Patch, Replacement, Stamp, stored }
import ./internals/chunks { Chunk, count_matches_cells, empty_cells_are_exact, stands_out }
import ./internals/edges { Edges }
import ./internals/grids
import ./internals/histories { History }
import ./internals/peaks { Peak }
import ./internals/rects { covers, is_box_around, is_point, precedes }
import ./internals/steps { OpenStep, Side, Step, is_listed_before }
import ./internals/tilings { ChunkKey, Tiling }
import ./internals/walks { Scan }
import ./proofs/cell_counts {
  count_by_owner, count_in, count_is_at_most, count_is_clipped, count_is_covered, count_is_inside,
  counts_agree, counts_fill_area, is_in,
}

pub type Rect = rects.Rect
pub type EmptyRect = rects.EmptyRect
pub type OutOfRange = rects.OutOfRange
pub type Grid<T: Copy + Owned> = grids.Grid<T>
pub type RaggedRow = grids.RaggedRow
pub type ChunkSize = tilings.ChunkSize
pub type Cell<T: Copy + Owned> = walks.Cell<T>
pub type Walk<T: Equal + Copy + Owned> = walks.Walk<T>

// The most finished steps that a plane keeps, to undo and to redo together.
pub type StepLimit = Int where it >= 0

// No list can hold more items than this.
const max_list_size = 1 << 48

// Two distant cells are enough to make bounds whose cutout or fill wouldn't fit in memory.
const default_max_cells = 1 << 26

// A cutout would have had more cells than this.
pub data TooLarge { max_cells: Size }

TooLarge is Shown {
  fn text(self) -> Text {
    "the cutout would have more cells than max_cells, which is {@max_cells}"
  }
}

// A replace of the background would have matched more cells than an Int can count, or filled more
// than its max_cells or a plane allows.
pub data TooManyMatches {}

TooManyMatches is Shown {
  fn text(self) -> Text {
    "the rectangle has more empty cells than max_cells, or too many to replace them all"
  }
}

pub type Plane<T: Equal + Copy + Owned> {
  pub readonly background: T,
  pub readonly count: Size,  // The number of filled cells.
  tiling: Tiling,
  chunks: Map<ChunkKey, Chunk<T>>,
  peak_chunks: Peak,
  edges: Edges,
  history: Box<History<T>>?,  // It's boxed to keep a plane that has none small.
}
  // Each chunk is stored under the key of its cells, and has something in it.
  claim every key, chunk in @chunks {
    identical(chunk.background, @background)
      and @tiling.is_area_of(key, chunk.area)
      and chunk.count > 0
  }

  claim @background == @background
  claim @count == @chunks.values().sum(chunk => chunk.count)
  claim every key, chunk in @chunks { @edges.records(key, chunk.box()) }
  claim every key: ChunkKey { @chunks.has(key) or @edges.records(key, none) }
  claim every pub method { @chunk_size() == (old self).chunk_size() }
  claim every pub method except [start_history] { @step_limit() == (old self).step_limit() }

// Returns a plane whose cells all hold the background. The chunk size, which is from 1 to 4096,
// only affects speed and memory.
pub fn Plane.new(take background: T, chunk_size: ChunkSize = 32) -> Plane<T> {
  // With a background of NaN, no cell could ever be found empty.
  require background == background
  claim never panics
  claim identical(result.background, old background) and result.chunk_size() == chunk_size
  claim every x: Int, y: Int { identical(result.value(x, y), result.background) }
  claim result.step_limit() == 0

  Plane {
    background,
    count: 0,
    tiling: Tiling { size: chunk_size },
    chunks: Map(),
    peak_chunks: Peak.new(),
    edges: Edges.new(),
    history: none,
  }
}

// Reading

pub fn Plane.is_empty(self) -> Bool {
  claim never panics
  claim result == every x: Int, y: Int { not @holds(x, y) }

  proof no_chunk_is_empty(self)
  @chunks.is_empty()
}

pub fn Plane.chunk_size(self) -> ChunkSize { @tiling.size }

// Returns the number of chunks that are in memory.
pub fn Plane.chunk_count(self) -> Size {
  claim never panics
  claim result == count_in(Rect.everywhere(), (column, row) => @holds_in_chunk(column, row))

  proof chunks_are_counted(self)
  @chunks.size
}

// Returns the smallest rectangle around the filled cells, or none if there are none.
pub fn Plane.bounds(self) -> Rect? {
  claim never panics
  claim is_box_around(result, (x, y) => @holds(x, y))

  prove every x: Int, y: Int {
    if @holds(x, y) {
      key = @tiling.key_of(x, y)
      @chunks[key].box() is some(box) and box.contains(x, y) and @edges.records(key, box)
    }
  }

  prove every at: Int, key: ChunkKey {
    (if @edges.has_x(at, key) { @holds_in_column(at) })
      and (if @edges.has_y(at, key) { @holds_in_row(at) })
  } by {
    mark_is_on_a_cell(self, key, at)
  }

  @edges.outermost()
}

pub fn Plane.get(self, x: Int, y: Int) -> read T {
  claim never panics
  claim identical(result, @value(x, y))

  chunk = @chunks.get(@tiling.key_at(x, y)) else return @background
  chunk.get(x, y)
}

// Returns an iterator over the filled cells of a rectangle, or of the whole plane. It goes from the
// top row down, and along each row from the left. A walk of the whole plane pays for its chunks as
// it reaches them, and any other pays for them all at the start.
pub fn Plane.walk(self, within: Rect = Rect.everywhere()) -> Walk<T> {
  from self
  claim never panics
  claim result.is_valid()
  claim every cell: Cell<T> {
    result.will_give(cell) == (within.contains(cell.x, cell.y) and @has(cell))
  }

  if within == Rect.everywhere() { return walks.start_at_top(@chunks, @edges) }
  parts = @filled_parts(within)
  scans = parts.map(part => Scan { chunk: @chunk_with(part), part })
  prove every i, scan in scans { scan.part == parts[i] }
  prove every i, scan in scans {
    every x: Int, y: Int {
      if scan.part.contains(x, y) { @tiling.key_of(x, y) == @key_of_part(parts[i]) }
    }
  }

  prove every i, scan in scans {
    every cell: Cell<T> {
      scan.has(cell) == (parts[i].contains(cell.x, cell.y) and @has(cell))
    }
  }

  prove every cell: Cell<T> {
    (any scan in scans { scan.has(cell) }) == (within.contains(cell.x, cell.y) and @has(cell))
  }

  walks.start(scans)
}

// Returns every cell of a rectangle, whether filled or not. If there are more than max_cells,
// which is 2^26 (8192 by 8192) unless you pass it, it fails before it takes memory for them. A
// negative limit counts as 0, and one above 2^48 as 2^48.
pub fn Plane.cutout(self, rect: Rect, max_cells: Int = default_max_cells) -> Grid<T>
    fails TooLarge {
  spec allowed = max(0, min(max_cells, Size.max_items()))
  claim never panics
  claim fails == (rect.width() * rect.height() > allowed)
  claim if fails TooLarge(refusal) { refusal.max_cells == allowed }
  claim if succeeds { @is_cutout(rect, result) }

  limit = max_cells.clamp(0, max_list_size)
  if not (rect.area() is some(cells) and cells <= limit) { fail TooLarge { max_cells: limit } }
  proof background_is_exact(self)
  var grid = Grid.filled(Int(rect.width()), Int(rect.height()), @background)
  parts = @filled_parts(rect)
  for i, part in parts {
    invariant every column in 0..grid.width, row in 0..grid.height {
      (x, y) = (rect.left + column, rect.top + row)
      identical(
        grid.cell(column, row),
        if covers(parts[..i], x, y) { @value(x, y) } else { @background },
      )
    }

    @chunk_with(part).read_into(part, edit grid, rect)
  }

  grid
}

// Writing

// Writes one cell. Writing the background erases it.
pub fn Plane.set(edit self, x: Int, y: Int, take value: T) {
  claim identical(@background, old @background)
  claim every cx: Int, cy: Int {
    identical(
      @value(cx, cy),
      if cx == x and cy == y { stored(old value, @background) } else { (old self).value(cx, cy) },
    )
  }

  claim @has_recorded(old self, (cx, cy) => cx == x and cy == y)

  @apply(:set(x, y, value))
}

pub fn Plane.erase(edit self, x: Int, y: Int) {
  claim identical(@background, old @background)
  claim every cx: Int, cy: Int {
    identical(
      @value(cx, cy),
      if cx == x and cy == y { @background } else { (old self).value(cx, cy) },
    )
  }

  claim @has_recorded(old self, (cx, cy) => cx == x and cy == y)

  @set(x, y, @background)
}

// Writes every cell of a grid, with its top left cell at (x, y). Where the grid holds the
// background, it erases what was there.
pub fn Plane.stamp(edit self, grid: Grid<T>, x: Int, y: Int) fails OutOfRange {
  claim fails == overhangs(grid, x, y)
  claim if fails { identical(self, old self) }
  claim identical(@background, old @background)
  claim if succeeds {
    every cx: Int, cy: Int {
      above = stored(grid.cell_or(cx - x, cy - y, @background), @background)
      identical(
        @value(cx, cy),
        if grid.has_cell(cx - x, cy - y) { above } else { (old self).value(cx, cy) },
      )
    }
  }

  claim if succeeds {
    @has_recorded(old self, (cx, cy) => grid.has_cell(cx - x, cy - y))
  }

  if frame_of(grid, x, y) is some(frame) { @apply_stamp(Stamp { grid, frame, ink: :opaque }) }
}

// Like stamp, but where the grid holds the background, the plane is left as it was.
pub fn Plane.overlay(edit self, grid: Grid<T>, x: Int, y: Int) fails OutOfRange {
  claim fails == overhangs(grid, x, y)
  claim if fails { identical(self, old self) }
  claim identical(@background, old @background)
  claim if succeeds {
    every cx: Int, cy: Int {
      above = grid.cell_or(cx - x, cy - y, @background)
      identical(@value(cx, cy), if above == @background { (old self).value(cx, cy) } else { above })
    }
  }

  claim if succeeds {
    @has_recorded(old self, (cx, cy) => grid.cell_or(cx - x, cy - y, @background) != @background)
  }

  if frame_of(grid, x, y) is some(frame) { @apply_stamp(Stamp { grid, frame, ink: :see_through }) }
}

// Erases every cell of a rectangle, which may be of any size.
pub fn Plane.clear(edit self, rect: Rect) {
  claim identical(@background, old @background)
  claim every x: Int, y: Int {
    identical(@value(x, y), if rect.contains(x, y) { @background } else { (old self).value(x, y) })
  }

  claim @has_recorded(old self, (x, y) => rect.contains(x, y))

  proof background_is_exact(self)
  parts = @filled_parts(rect)
  for i, part in parts {
    invariant identical(@background, old @background) and @tiling == old @tiling
    invariant every x: Int, y: Int {
      identical(
        @value(x, y),
        if covers(parts[..i], x, y) { @background } else { (old self).value(x, y) },
      )
    }

    invariant @has_recorded(old self, (x, y) => covers(parts[..i], x, y))

    @apply(:clear(part))
  }
}

// Copies a rectangle of any size, background and all, so that its top left cell lands on (x, y).
// The copy may overlap the source, which is read in full before anything is written.
pub fn Plane.copy_rect(edit self, source: Rect, x: Int, y: Int) fails OutOfRange {
  claim fails == not is_point(x + source.width() - 1, y + source.height() - 1)
  claim if fails { identical(self, old self) }
  claim identical(@background, old @background)
  claim if succeeds {
    every to_x: Int, to_y: Int {
      (from_x, from_y) = (source.left + (to_x - x), source.top + (to_y - y))
      is_copied = source.left <= from_x <= source.right and source.top <= from_y <= source.bottom
      identical(
        @value(to_x, to_y),
        if is_copied { (old self).value(from_x, from_y) } else { (old self).value(to_x, to_y) },
      )
    }
  }

  claim if succeeds {
    @has_recorded(
      old self,
      (cx, cy) => x <= cx < x + source.width() and y <= cy < y + source.height(),
    )
  }

  proof background_is_exact(self)
  target = source.moved_to(x, y)
  pieces = @read_pieces(source, target)
  @clear(target)
  for i, piece in pieces {
    invariant every cx: Int, cy: Int {
      identical(
        @value(cx, cy),
        if not target.contains(cx, cy) {
          (old self).value(cx, cy)
        } else if pieces_cover(pieces[..i], cx, cy) {
          (old self).copied_value(source, target, cx, cy)
        } else {
          @background
        },
      )
    }

    invariant @has_recorded(old self, (cx, cy) => target.contains(cx, cy))

    @apply_stamp(Stamp { grid: piece.grid, frame: piece.frame, ink: :opaque })
  }
}

// Gives a new value to every cell that's == to an old one, in a rectangle of any size or in the
// whole plane, and returns how many did match. Empty cells match the background, and only they can
// be too many: it fails if it would fill more than max_cells of them, which is 2^26 unless you pass
// it, or if the number of matches isn't an Int, or `count` would pass 2^56.
pub fn Plane.replace(
  edit self,
  old_value: T,
  new_value: T,
  within: Rect = Rect.everywhere(),
  max_cells: Int = default_max_cells,
) -> ignorable Int fails TooManyMatches {
  spec matched = (old self).count_of(old_value, within)
  spec is_fill = old @background == old_value and new_value != old @background
  spec empty = (old self).count_of(old @background, within)
  claim fails
    == (matched > Int.max_value()
      or (is_fill and (empty > max(max_cells, 0) or old @count + matched > 1 << 56)))

  claim if fails { identical(self, old self) }
  claim identical(@background, old @background)
  claim if succeeds { result == matched }
  claim if succeeds {
    every x: Int, y: Int {
      before = (old self).value(x, y)
      is_match = within.contains(x, y) and before == old_value
      identical(@value(x, y), if is_match { stored(new_value, @background) } else { before })
    }
  }

  claim if succeeds {
    @has_recorded(old self, (x, y) => within.contains(x, y) and (old self).value(x, y) == old_value)
  }

  // Recoloring a drawing is never refused, and never reports more cells than were drawn.
  claim if @background != old_value { succeeds and 0 <= result <= old @count }

  // No replace adds more cells than its caller allowed.
  claim @count <= old @count + max(max_cells, 0)

  proof background_is_exact(self)

  // has_room_to_fill relies on every empty cell being one of a fill's matches.
  proof empty_cells_match(self, old_value, within)
  replacement = Replacement { old_value, new_value }
  matches = @find_matches(old_value, within) else fail TooManyMatches {}
  parts = if replacement.is_fill(@background) {
    if not @has_room_to_fill(within, matches.count, max_cells) { fail TooManyMatches {} }
    @tiling.split(within)
  } else {
    take matches.filled_parts
  }

  for i, part in parts {
    invariant @tiling == old @tiling and @has_replaced(old self, parts[..i], replacement)

    @apply(:replace(part, replacement))
  }

  proof growth_is_limited(old self, self, within, is_fill)
  matches.count
}

// Undo and redo

// Starts a history that keeps up to `limit` finished steps, or turns it off if that's 0. Any steps
// so far are forgotten, including the open one, and no cell changes.
pub fn Plane.start_history(edit self, limit: StepLimit) {
  claim @has_cells_of(old self) and @is_between_steps()
  claim @step_limit() == limit and @undo_count() == 0 and @redo_count() == 0

  @history = if limit == 0 { none } else { Box.of(History.new(limit)) }
}

// Closes the open step. If that has changed any cells, it becomes the newest step to undo, and the
// smallest rectangle around them is returned. Otherwise no step is kept, and none is forgotten.
pub fn Plane.finish_step(edit self) -> ignorable Rect? {
  claim is_box_around(result, (x, y) => (old self).has_changed(x, y))
  claim @has_cells_of(old self) and @is_between_steps()
  claim if result is none { @has_steps_of(old self) } else { @has_finished(old self) }

  step = try @close_step()
  box = step.box
  if edit @history is some(history) { history.keep(step) }
  box
}

// Takes back the open step, and returns the smallest rectangle around the cells that it had
// changed.
pub fn Plane.cancel_step(edit self) -> ignorable Rect? {
  claim is_box_around(result, (x, y) => (old self).has_changed(x, y))
  claim @has_restored(old self, old self, (x, y) => (old self).start_value(x, y))
  claim @has_steps_of(old self) and @is_between_steps()

  proof background_is_exact(self)
  step = try @close_step()
  @restore(step, :start)
  step.box
}

// Finishes the open step, and then takes back the newest step. Returns the smallest rectangle
// around that one's changed cells, or none if there's no step to undo.
pub fn Plane.undo(edit self) -> ignorable Rect? {
  claim @is_between_steps() and if result is none { @has_cells_of(old self) }
  claim every ending: Plane<T> {
    if result is not none and @keeps(@undo_count(), ending) {
      is_box_around(result, (x, y) => ending.has_changed(x, y))
        and @has_restored(old self, ending, (x, y) => ending.start_value(x, y))
    }
  }

  @finish_step()
  @travel(:start)
}

// Finishes the open step, and then makes the step that was undone last again. Returns the smallest
// rectangle around that one's changed cells, or none if there's no step to redo.
pub fn Plane.redo(edit self) -> ignorable Rect? {
  claim @is_between_steps() and if result is none { @has_cells_of(old self) }
  claim every ending: Plane<T> {
    if result is not none and @keeps(@undo_count() - 1, ending) {
      is_box_around(result, (x, y) => ending.has_changed(x, y))
        and @has_restored(old self, ending, (x, y) => ending.value(x, y))
    }
  }

  @finish_step()
  @travel(:end)
}

// Returns the number of finished steps that there are to undo. The open step isn't one of them.
pub fn Plane.undo_count(self) -> Size {
  claim never panics

  history = @history else return 0
  history.done
}

pub fn Plane.redo_count(self) -> Size {
  claim never panics
  claim @undo_count() + result <= @step_limit()

  history = @history else return 0
  history.steps.size - history.done
}
