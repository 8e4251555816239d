#!/bin/sh
# Adds the package to a new program, as a user would, and releases and runs that. Only a release
# shows what a user has to prove for their own cell types.
set -eu

package=$PWD
scratch=$(mktemp -d)
trap 'rm -rf "$scratch"' EXIT
cd "$scratch"
stet new user tool empty
cd user
stet add "$package" local/plane

cat > src/main.stet <<'STET'
import local/plane { Grid, Plane, Rect }

// No proof can show that these types' == returns, for a different reason in each.

// It can overflow.
type Fraction { above: Int, below: Int }

Fraction is Equal {
  fn equals(self, other: Fraction) -> Bool { @above * other.below == other.above * @below }
}

// It can call panic.
type Pile { layers: List<Text> }

Pile is Equal {
  fn equals(self, other: Pile) -> Bool { @top() == other.top() }
}

fn Pile.top(self) -> Str { @layers.last() else panic("a pile has a layer") }

// It can loop forever.
type Angle { degrees: F64 }

Angle is Equal {
  fn equals(self, other: Angle) -> Bool {
    var gap = (@degrees - other.degrees).abs()
    while gap >= 360.0 { gap -= 360.0 }
    gap == 0.0
  }
}

// It can run out of stack.
type Item = nothing | coins(Map<Text, F64>) | bag(Item)

fn main() {
  try_each_call(
    Fraction { above: 1, below: 2 },
    Fraction { above: 2, below: 4 },
    Fraction { above: 1, below: 3 },
  )

  try_each_call(Pile { layers: ["a"] }, Pile { layers: ["b", "a"] }, Pile { layers: ["b"] })
  try_each_call(Angle { degrees: 0.0 }, Angle { degrees: 720.0 }, Angle { degrees: 90.0 })
  try_each_call(Item.nothing, Item.nothing, Item.bag(:coins(Map.of_pairs([("gold", 1.5)]))))
}

// `lookalike` equals the background, and `ink` doesn't.
fn try_each_call<T: Equal + Copy + Owned>(background: T, lookalike: T, ink: T) {
  var board = Plane.new(background, 2)
  board.start_history(2)
  board.stamp(Grid.filled(4, 1, ink), -2, 0)
  board.overlay(Grid.filled_by(4, 1, (_, _) => copy lookalike), -2, 0)
  board.set(-2, 0, lookalike)
  board.erase(-1, 0)
  board.copy_rect(Rect.sized(0, 0, 2, 1), 0, 1)
  board.clear(Rect.sized(1, 1, 1, 1))

  square = Rect.sized(0, 0, 2, 2)
  is_right = board.cutout(square) == Grid<T>.of_rows([[ink, ink], [ink, background]])
    and board.bounds() == square
    and board.walk().map(cell => (cell.x, cell.y)) == [(0, 0), (1, 0), (0, 1)]
    and board.get(0, 1) == ink
    and (board.count, board.chunk_count(), board.is_empty()) == (3, 1, false)

  if not is_right { panic("the plane has the wrong cells") }

  _ = board.finish_step() else panic("the step changed nothing")
  board.set(0, 0, lookalike)
  is_remembered = board.cancel_step() == Rect.sized(0, 0, 1, 1)
    and board.undo() == square
    and (board.count, board.undo_count(), board.redo_count()) == (0, 0, 1)
    and board.redo() == square

  if not is_remembered { panic("the plane has the wrong history") }

  is_replaced = board.replace(lookalike, ink, square) == 1
    and board.replace(ink, lookalike) == 4
    and board.is_empty()

  if not is_replaced { panic("the wrong cells were replaced") }
}
STET

stet release
out/main
