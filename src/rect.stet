// Rectangles with whole-number edges, on the wall, in a picture or on a screen. x grows to the
// right and y downward. A rectangle has its left and top edges, and not its right and bottom ones.
import json { Json }

pub const max_coordinate = 2_000_000

pub type Coordinate = Int where 0 <= it <= max_coordinate
pub type Length = Int where 1 <= it <= max_coordinate

pub data Extent is Json { width: Length, height: Length }

pub fn Extent.fits_in(self, other: Extent) -> Bool {
  @width <= other.width and @height <= other.height
}

pub fn Extent.at_most(self, limit: Extent) -> Extent {
  Extent { width: min(@width, limit.width), height: min(@height, limit.height) }
}

pub data Rect { x: Coordinate, y: Coordinate, width: Length, height: Length }
  where x + width <= max_coordinate and y + height <= max_coordinate, "must end by 2,000,000"

pub Rect is Json

// Returns none if there's nothing between these edges.
pub fn between(left: Coordinate, top: Coordinate, right: Coordinate, bottom: Coordinate) -> Rect? {
  if right <= left or bottom <= top { return none }
  Rect { x: left, y: top, width: right - left, height: bottom - top }
}

pub fn Rect.extent(self) -> Extent { Extent { width: @width, height: @height } }
pub fn Rect.size(self) -> Int { @width * @height }
pub inline fn Rect.right(self) -> Int { @x + @width }
pub inline fn Rect.bottom(self) -> Int { @y + @height }

pub spec fn Rect.has_point(self, x: Int, y: Int) -> Bool {
  @x <= x < @x + @width and @y <= y < @y + @height
}

pub inline fn Rect.overlaps(self, other: Rect) -> Bool {
  @x < other.right() and other.x < @right() and @y < other.bottom() and other.y < @bottom()
}

// The rules are stated with `overlaps`, so this pins down what it means.
pub proof fn overlapping_is_sharing_a_point(a: Rect, b: Rect, x: Int, y: Int) {
  claim if a.has_point(x, y) and b.has_point(x, y) { a.overlaps(b) }
  claim if a.overlaps(b) {
    a.has_point(max(a.x, b.x), max(a.y, b.y)) and b.has_point(max(a.x, b.x), max(a.y, b.y))
  }
}

pub fn Rect.contains(self, other: Rect) -> Bool {
  @x <= other.x and other.right() <= @right() and @y <= other.y and other.bottom() <= @bottom()
}

pub fn Rect.intersection(self, other: Rect) -> Rect? {
  between(
    max(@x, other.x),
    max(@y, other.y),
    min(@right(), other.right()),
    min(@bottom(), other.bottom()),
  )
}

// Returns the rectangle of this size inside this one whose top left corner is nearest to
// `wanted`'s.
pub fn Rect.nearest(self, size: Extent, wanted: Rect) -> Rect {
  require size.fits_in(@extent())

  Rect {
    x: wanted.x.clamp(@x, @right() - size.width),
    y: wanted.y.clamp(@y, @bottom() - size.height),
    width: size.width,
    height: size.height,
  }
}

// Measured between their centers, in half units.
pub fn Rect.squared_distance(self, other: Rect) -> Int {
  across = @x + @right() - other.x - other.right()
  down = @y + @bottom() - other.y - other.bottom()
  across * across + down * down
}

// Returns the smallest rectangle that contains them all, or none if there aren't any.
pub fn bounds_of(parts: [Rect]) -> Rect? {
  between(
    left: try parts.map(part => part.x).min(),
    top: try parts.map(part => part.y).min(),
    right: try parts.map(part => part.right()).max(),
    bottom: try parts.map(part => part.bottom()).max(),
  )
}

// Returns the positions of the first two items that clash.
pub fn find_clash<T>(items: [T], clashes: fn(T, T) -> Bool) -> (Int, Int)? {
  for later, item in items {
    invariant every done in 0..later {
      every earlier in 0..done { not clashes(items[earlier], items[done]) }
    }

    if items[..later].find_where(other => clashes(other, item)) is some(earlier) {
      return (earlier, later)
    }
  }

  none
}
