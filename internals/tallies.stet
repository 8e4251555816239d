// Counts the filled cells in each row of a chunk, or in each column. When a cell is erased, the
// chunk's new box comes from these counts, without a look at its other cells.

// first and last are the outermost lines whose counts aren't 0. If there are none, first > last.
pub type Tally { pub readonly counts: List<Size>, pub readonly first: Int, pub readonly last: Int }

pub fn Tally.new(lines: Size) -> Tally {
  Tally { counts: List.filled(lines, 0), first: 0, last: -1 }
}

pub fn Tally.add(edit self, line: Int) {
  require 0 <= line < @counts.size

  @counts[line] += 1
  (@first, @last) = if @first > @last {
    (line, line)
  } else {
    (min(@first, line), max(@last, line))
  }
}

pub fn Tally.remove(edit self, line: Int) {
  require 0 <= line < @counts.size and @counts[line] > 0

  @counts[line] -= 1
  while @first <= @last and @counts[@first] == 0 { @first += 1 }
  while @first <= @last and @counts[@last] == 0 { @last -= 1 }
}
