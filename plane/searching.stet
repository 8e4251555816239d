// Finds the chunks that have a rectangle's filled cells.

part of plane

// Finding a chunk by one of its edges costs less than this many looks at a place or a chunk.
const looks_per_edge = 16

// A search of the edges may turn out not to help. Beside fewer looks than this, that would show.
const min_looks_to_search = 256

// Returns rectangles that cover all of rect's filled cells. Each is in a different chunk.
fn Plane.filled_parts(self, rect: Rect) -> List<Rect> {
  claim every part in result { @is_part_of(rect, part) }
  claim result.all_distinct(part => @key_of_part(part))
  claim every x: Int, y: Int {
    if rect.contains(x, y) and @holds(x, y) { covers(result, x, y) }
  }

  range = @tiling.key_range(rect)
  var parts = List<Rect>()

  // A small rectangle takes a look at each of its places, and a vast one at every chunk, unless
  // far fewer chunks than that share its rows or its columns.
  looks = if range.area() is some(places) { min(places, @chunks.size) } else { @chunks.size }
  if looks >= min_looks_to_search
      and @edges.chunks_in_line_with(@tiling.area_around(rect), looks / looks_per_edge)
        is some(keys) {
    prove every x: Int, y: Int {
      if rect.contains(x, y) and @holds(x, y) {
        key = @tiling.key_of(x, y)
        @chunks[key].box() is some(box)
          and @chunks[key].area.encloses(box)
          and @edges.records(key, box)
          and keys.has(key)
      }
    }

    for key in keys {
      invariant every part in parts {
        @is_part_of(rect, part) and not _rest.has(@key_of_part(part))
      }

      invariant parts.all_distinct(part => @key_of_part(part))
      invariant every x: Int, y: Int {
        is_done = not _rest.has(@tiling.key_of(x, y))
        if rect.contains(x, y) and @holds(x, y) and is_done { covers(parts, x, y) }
      }

      if @chunks[key].box_within(rect) is some(part) { parts.push(part) }
    }
  } else if looks < @chunks.size {
    for row in range.top..=range.bottom {
      invariant every part in parts { @is_part_of(rect, part) and @key_of_part(part).row < row }
      invariant parts.all_distinct(part => @key_of_part(part))
      invariant every x: Int, y: Int {
        if rect.contains(x, y) and @holds(x, y) and @tiling.index_of(y) < row {
          covers(parts, x, y)
        }
      }

      for column in range.left..=range.right {
        invariant every part in parts {
          key = @key_of_part(part)
          @is_part_of(rect, part) and precedes(key.column, key.row, column, row)
        }

        invariant parts.all_distinct(part => @key_of_part(part))
        invariant every x: Int, y: Int {
          is_done = range.has_before(@tiling.index_of(x), @tiling.index_of(y), column, row)
          if rect.contains(x, y) and @holds(x, y) and is_done { covers(parts, x, y) }
        }

        chunk = @chunks.get(ChunkKey { column, row }) else continue
        if chunk.box_within(rect) is some(part) { parts.push(part) }
      }
    }
  } else {
    for _, chunk in @chunks {
      invariant every part in parts {
        @is_part_of(rect, part) and not _rest.has(@key_of_part(part))
      }

      invariant parts.all_distinct(part => @key_of_part(part))
      invariant every x: Int, y: Int {
        is_done = not _rest.has(@tiling.key_of(x, y))
        if rect.contains(x, y) and @holds(x, y) and is_done { covers(parts, x, y) }
      }

      if chunk.box_within(rect) is some(part) { parts.push(part) }
    }
  }

  parts
}

// Returns the chunk that one of the filled parts is in.
fn Plane.chunk_with(self, part: Rect) -> read Chunk<T> {
  from self
  require @tiling.fits_one_chunk(part), @chunks.has(@tiling.key_at(part.left, part.top))
  claim result.area.encloses(part) and identical(result.background, @background)
  claim every x: Int, y: Int {
    if part.contains(x, y) { identical(result.value(x, y), @value(x, y)) }
  }

  @chunks[@tiling.key_at(part.left, part.top)]
}
