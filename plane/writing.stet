// Writes to a plane's chunks. It makes and drops them, and keeps the count and the edges in step.

part of plane

// Makes a write that's inside one chunk. Every write comes through here, so the history misses
// none.
inline fn Plane.apply(edit self, take write: ChunkWrite<T>) {
  require @tiling.fits_one_chunk(write.part())
  claim identical(@background, old @background) and @tiling == old @tiling
  claim every x: Int, y: Int {
    identical(@value(x, y), (old write).outcome(x, y, (old self).value(x, y), @background))
  }

  claim @has_recorded(
    old self,
    (x, y) => (old write).writes_to(x, y, (old self).value(x, y), @background),
  )

  proof background_is_exact(self)
  if @history is not none { @record(write) }
  @apply_unrecorded(write)
}

// This is the only place where chunks come and go.
fn Plane.apply_unrecorded(edit self, take write: ChunkWrite<T>) {
  require @tiling.fits_one_chunk(write.part())
  claim identical(@history, old @history)
  claim identical(@background, old @background) and @tiling == old @tiling
  claim every x: Int, y: Int {
    identical(@value(x, y), (old write).outcome(x, y, (old self).value(x, y), @background))
  }

  part = write.part()
  key = @tiling.key_at(part.left, part.top)
  prove every x: Int, y: Int {
    if part.contains(x, y) { @tiling.key_of(x, y) == key }
  }

  position = @chunks.position(key) else {
    if write.is_blank(@background) { return }
    @chunks.position_or_insert(key, Chunk.new(@tiling.area_at(part.left, part.top), @background))
  }

  edit chunk = @chunks.value_at(position)
  (old_count, old_box) = (chunk.count, chunk.box())
  prove @tiling.is_area_of(key, chunk.area) and identical(chunk.background, @background)
  prove @edges.records(key, old_box)
  prove @count == @chunks.values().sum(each => each.count)
  prove every x: Int, y: Int {
    if @tiling.key_of(x, y) == key { identical(chunk.value(x, y), (old self).value(x, y)) }
  }

  proof empty_cells_are_exact(chunk)

  // There's no need to erase the cells of a chunk that's about to go.
  (new_count, new_box) = if write is :clear(_) and old_box == part {
    (0, none)
  } else {
    chunk.apply(write)
    (chunk.count, chunk.box())
  }

  @count = Size.of(@count + new_count - old_count) else too_many_cells()
  @edges.update(key, old_box, new_box)
  spec written = chunk
  proof empty_cells_are_exact(written)
  prove @count == @chunks.values().sum(each => each.count) - written.count + new_count
  prove @edges.records(key, new_box)

  if new_count == 0 { drop_chunk(edit @chunks, edit @peak_chunks, key) }
  prove every other: ChunkKey {
    other == key or identical(@chunks.get(other), (old @chunks).get(other))
  }

  prove every x: Int, y: Int {
    inside = if new_count == 0 { @background } else { written.value(x, y) }
    identical(
      @value(x, y),
      if @tiling.key_of(x, y) == key { inside } else { (old self).value(x, y) },
    )
  }
}

// The map is shrunk now and then, or it and its copies would keep their room for every chunk that
// it once had.
fn drop_chunk<T: Equal + Copy + Owned>(
  edit chunks: Map<ChunkKey, Chunk<T>>,
  edit peak: Peak,
  key: ChunkKey,
) {
  peak.rise_to(chunks.size)
  chunks.swap_remove(key)
  if peak.should_shrink(chunks.size) { chunks.shrink_to_fit() }
}

fn too_many_cells() -> never { panic("more than 2^56 filled cells can't fit in memory") }
