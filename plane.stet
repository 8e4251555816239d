// A grid without edges, which holds a value at every pair of Ints.

pub module

import ./internals/grids
import ./internals/rects

pub type Rect = rects.Rect
pub type EmptyRect = rects.EmptyRect
pub type OutOfRange = rects.OutOfRange
pub type Grid<T: Copy + Owned> = grids.Grid<T>
pub type RaggedRow = grids.RaggedRow
