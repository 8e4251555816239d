// Decides when to shrink a collection, which otherwise keeps room for the most items that it has
// had. It's only shrunk once most of them have gone, so that their removal pays for that.

// The largest size that a collection has had since it was last shrunk.
pub type Peak { size: Size }

pub fn Peak.new() -> Peak { Peak { size: 0 } }

pub fn Peak.rise_to(edit self, size: Size) { @size = max(@size, size) }

// Returns whether to shrink the collection, now that it has this size. If so, that's the new peak.
pub fn Peak.should_shrink(edit self, size: Size) -> Bool {
  if size >= @size / 4 { return false }
  @size = size
  true
}
