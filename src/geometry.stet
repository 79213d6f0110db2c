// Rectangles on the page, in whole units. x grows to the right, and y grows down.

import json { Json }

pub data Point { x: Int, y: Int }

pub data Rect is Json { left: Int, top: Int, right: Int, bottom: Int }

pub fn Rect.width(self) -> Int { @right - @left }

pub fn Rect.height(self) -> Int { @bottom - @top }

// Whether the two are at most `distance` apart, both across the page and down it.
pub fn Rect.is_near(self, other: Rect, distance: Int) -> Bool {
  @left <= other.right + distance
    and other.left <= @right + distance
    and @top <= other.bottom + distance
    and other.top <= @bottom + distance
}

pub fn Rect.has_area(self) -> Bool { @left < @right and @top < @bottom }

// The right and bottom edges are left out, so a point on a border is in just one of its two cells.
pub fn Rect.has(self, point: Point) -> Bool {
  @left <= point.x < @right and @top <= point.y < @bottom
}

pub fn Rect.contains(self, inner: Rect) -> Bool {
  @left <= inner.left and inner.right <= @right and @top <= inner.top and inner.bottom <= @bottom
}

pub fn Rect.area(self) -> i128 { i128(@width()) * @height() }

pub fn Rect.center(self) -> Point {
  Point { x: (@left + @right).floor_div(2), y: (@top + @bottom).floor_div(2) }
}

pub type Side = left | top | right | bottom

pub Side is Json

// Returns one side, as a rectangle with no width or no height.
pub fn Rect.side(self, side: Side) -> Rect {
  match side {
    :left => Rect { ..self, right: @left }
    :top => Rect { ..self, bottom: @top }
    :right => Rect { ..self, left: @right }
    :bottom => Rect { ..self, top: @bottom }
  }
}

pub fn Rect.top_left(self) -> Point { Point { x: @left, y: @top } }

// Whether each reaches into the other. Sharing an edge isn't enough.
pub fn Rect.overlaps(self, other: Rect) -> Bool {
  @left < other.right and other.left < @right and @top < other.bottom and other.top < @bottom
}

// The part that two overlapping rectangles share.
pub fn Rect.intersection(self, other: Rect) -> Rect {
  Rect {
    left: max(@left, other.left),
    top: max(@top, other.top),
    right: min(@right, other.right),
    bottom: min(@bottom, other.bottom),
  }
}
