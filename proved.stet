// A generic function is proved for the types that the package gives it. These calls give it Int,
// F64, whose NaN and -0.0 make `==` misleading, and Text, which owns memory. Users can't import
// this file.

import ./plane { Plane, Rect }

pub fn prove_for_ints(background: Int, value: Int, rect: Rect) -> Bool {
  make_each_call(background, value, rect)
}

pub fn prove_for_floats(background: F64, value: F64, rect: Rect) -> Bool {
  make_each_call(background, value, rect)
}

pub fn prove_for_text(background: Text, value: Text, rect: Rect) -> Bool {
  make_each_call(background, value, rect)
}

fn make_each_call<T: Equal + Copy + Owned>(background: T, value: T, rect: Rect) -> Bool {
  var plane = Plane.new(background)
  plane.set(0, 0, value)
  plane.erase(0, 1)
  grid = plane.cutout(rect)
  plane.stamp(grid, 1, 1)
  plane.overlay(grid, 2, 2)
  plane.copy_rect(rect, 3, 3)
  plane.clear(rect)
  plane.is_empty()
    or plane.walk(rect).first() is none
    or plane.bounds() == rect
    or plane.get(0, 0) == value
}
