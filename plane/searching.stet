// Finds the chunks that have a rectangle's filled cells.

part of plane

// Finding a chunk by one of its edges costs less than this many looks at a place or a chunk.
const looks_per_edge = 16

// A search of the edges may turn out not to help. Beside fewer looks than this, that would show.
const min_looks_to_search = 256

// Returns parts that cover all of a rectangle's filled cells. Each is in a different chunk.
//
// It takes the cheapest of three searches. A small rectangle takes a look at each of its places,
// and a vast one at every chunk, unless far fewer chunks than that share its rows or its columns.
fn Plane.filled_parts(self, rect: Rect) -> List<Rect> {
  claim @are_filled_parts(rect, result)

  range = @tiling.key_range(rect)
  looks = if range.area() is some(places) { min(places, @chunks.size) } else { @chunks.size }
  if looks >= min_looks_to_search
      and @search_by_edges(rect, max_edges: looks / looks_per_edge) is some(parts) {
    parts
  } else if looks < @chunks.size {
    @search_each_place(rect, range)
  } else {
    @search_each_chunk(rect)
  }
}

// Looks at the chunks that share the rectangle's rows, or those that share its columns. It gives up
// and returns none if both have max_edges edges or more.
fn Plane.search_by_edges(self, rect: Rect, max_edges: Int) -> List<Rect>? {
  claim if result is some(parts) { @are_filled_parts(rect, parts) }

  keys = try @edges.chunks_in_line_with(@tiling.area_around(rect), max_edges)
  prove every x: Int, y: Int {
    if rect.contains(x, y) and @holds(x, y) {
      key = @tiling.key_of(x, y)
      @chunks[key].box() is some(box)
        and @chunks[key].area.encloses(box)
        and @edges.records(key, box)
        and keys.has(key)
    }
  }

  var parts = List<Rect>()
  for key in keys {
    invariant @are_parts_so_far(rect, parts, other => not _rest.has(other))

    if @chunks[key].box_within(rect) is some(part) { parts.push(part) }
  }

  parts
}

// Looks at each place where the rectangle could have a chunk. `range` has their columns and rows.
fn Plane.search_each_place(self, rect: Rect, range: Rect) -> List<Rect> {
  require range == @tiling.key_range(rect)
  claim @are_filled_parts(rect, result)

  var parts = List<Rect>()
  for row in range.top..=range.bottom {
    invariant @are_parts_so_far(rect, parts, key => key.row < row)

    for column in range.left..=range.right {
      invariant @are_parts_so_far(rect, parts, key => precedes(key.column, key.row, column, row))

      chunk = @chunks.get(ChunkKey { column, row }) else continue
      if chunk.box_within(rect) is some(part) { parts.push(part) }
    }
  }

  parts
}

// Looks at every chunk of the plane.
fn Plane.search_each_chunk(self, rect: Rect) -> List<Rect> {
  claim @are_filled_parts(rect, result)

  var parts = List<Rect>()
  for _, chunk in @chunks {
    invariant @are_parts_so_far(rect, parts, key => not _rest.has(key))

    if chunk.box_within(rect) is some(part) { parts.push(part) }
  }

  parts
}

// Returns the chunk that one of the filled parts is in.
fn Plane.chunk_with(self, part: Rect) -> read Chunk<T> {
  from self
  require @tiling.fits_one_chunk(part), @chunks.has(@tiling.key_at(part.left, part.top))
  claim result.area.encloses(part) and identical(result.background, @background)
  claim every x: Int, y: Int {
    if part.contains(x, y) { identical(result.value(x, y), @value(x, y)) }
  }

  @chunks[@tiling.key_at(part.left, part.top)]
}
