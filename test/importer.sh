#!/bin/sh
# Adds the package to a new program, as a user would, and releases and runs that. Only a release
# shows what a user has to prove for their own cell types.
set -eu

package=$PWD
scratch=$(mktemp -d)
trap 'rm -rf "$scratch"' EXIT
cd "$scratch"
stet new user tool empty
cd user
stet add "$package" local/plane

cat > src/main.stet <<'STET'
import local/plane { Plane }

// Its == can overflow.
type Fraction { above: Int, below: Int }

Fraction is Equal {
  fn equals(self, other: Fraction) -> Bool { @above * other.below == other.above * @below }
}

fn main() {
  var board = Plane.new(Fraction { above: 1, below: 2 })
  board.set(0, 0, Fraction { above: 2, below: 4 })
  board.set(1, 0, Fraction { above: 1, below: 3 })
  if board.count != 1 { panic("the plane has the wrong cells") }
}
STET

stet release
out/main
