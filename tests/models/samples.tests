// The cell types that the models are tried with.

import ../helpers { nan }

// The model holds codes, which stand for values of the plane's type. The background's isn't 0, so
// that a cell that was merely zeroed is noticed.
pub type Code = Int where 0 <= it <= 3

pub const background = 1

// A value that's == to the background. It can be written, but is never read back.
const lookalike = 3

pub trait Sample: Equal + Copy + Owned {
  from_code(code: Code) -> Self
  code(self) -> Int
}

pub Int is Sample {
  fn from_code(code: Code) -> Int {
    if code == lookalike { background } else { code }
  }

  fn code(self) -> Int { self }
}

// NaN differs from itself, and -0.0 equals the background without being it.
const floats: List<F64> = [nan, 0.0, 2.5, -0.0]

pub F64 is Sample {
  fn from_code(code: Code) -> F64 { floats[code] }
  fn code(self) -> Int {
    floats.find_where(float => float.bits() == @bits()) else panic("{self} was never written")
  }
}

// A type of the user's own, which owns memory, as its background does.
pub data Tile { name: Text, loot: List<Int> }

pub Tile is Sample {
  fn from_code(code: Code) -> Tile { Tile { name: "a tile", loot: [Int.from_code(code)] } }
  fn code(self) -> Int { @loot[0] }
}

// Its two filled values are == without being the same, so it shows which of them a history
// restores.
pub type Parity { number: Int }

pub Parity is Equal {
  fn equals(self, other: Parity) -> Bool { @number % 2 == other.number % 2 }
}

pub Parity is Sample {
  fn from_code(code: Code) -> Parity { Parity { number: code } }
  fn code(self) -> Int { @number }
}

pub fn is_blank(code: Int) -> Bool { code == background or code == lookalike }
