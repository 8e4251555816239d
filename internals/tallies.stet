// Counts the filled cells in each row of a chunk, or in each column. When a cell is erased, the
// chunk's new box comes from these counts, without a look at its other cells.

// first and last are the outermost lines whose counts aren't 0. If there are none, first > last.
pub type Tally { pub readonly counts: List<Size>, pub readonly first: Int, pub readonly last: Int }
  claim 0 <= @first and @last < @counts.size
  claim every line, count in @counts {
    if count > 0 { @first <= line <= @last }
  }
  claim if @first <= @last { @counts[@first] > 0 and @counts[@last] > 0 }

pub fn Tally.new(lines: Size) -> Tally {
  claim result.counts.size == lines and every count in result.counts { count == 0 }

  Tally { counts: List.filled(lines, 0), first: 0, last: -1 }
}

pub fn Tally.add(edit self, line: Int) {
  require 0 <= line < @counts.size
  claim @counts == (old @counts).with_item_at(line, old @counts[line] + 1)

  @counts[line] += 1
  (@first, @last) = if @first > @last {
    (line, line)
  } else {
    (min(@first, line), max(@last, line))
  }
}

pub fn Tally.remove(edit self, line: Int) {
  require 0 <= line < @counts.size and @counts[line] > 0
  claim @counts == (old @counts).with_item_at(line, old @counts[line] - 1)

  @counts[line] -= 1
  while @first <= @last and @counts[@first] == 0 { @first += 1 }
  while @first <= @last and @counts[@last] == 0 { @last -= 1 }
}
