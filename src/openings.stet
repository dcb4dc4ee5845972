// Finds where a rectangle of one size fits among obstacles. A Space answers that for every size at
// once, and so may have a room for each pair of obstacles. This has just a few openings for each
// one.
import random
import ./rect { Extent, Rect }

// Returns clear parts of `room`, which between them contain every clear place of exactly this size.
pub fn all(room: Rect, size: Extent, obstacles: [Rect]) -> List<Rect> {
  claim every opening in result {
    room.contains(opening) and size.fits_in(opening.extent()) and is_clear_of(opening, obstacles)
  }

  claim every place: Rect {
    if is_place(place, room, size, obstacles) { result.any(opening => opening.contains(place)) }
  }

  decreases obstacles.size

  if not size.fits_in(room.extent()) { return [] }
  var in_the_way = obstacles.filter(obstacle => obstacle.overlaps(room))
  if in_the_way.is_empty() { return [room] }

  var found = List<Rect>()
  for part in divide(room, size, edit in_the_way) {
    // allow(deep-input): each level uses up an obstacle, and usually about half of the rest.
    found.append(all(part, size, in_the_way))
  }

  found
}

// Returns one of those parts, unless that takes more than `steps`. It looks first on `wanted`'s
// side.
pub fn first(room: Rect, size: Extent, obstacles: [Rect], wanted: Rect, edit steps: Int) -> Rect? {
  decreases obstacles.size

  steps -= 50 + obstacles.size
  if steps < 0 or not size.fits_in(room.extent()) { return none }
  var in_the_way = obstacles.filter(obstacle => obstacle.overlaps(room))
  if in_the_way.is_empty() { return room }

  parts = divide(room, size, edit in_the_way)
  for part in parts.sorted_by(part => part.nearest(size, wanted).squared_distance(wanted)) {
    // allow(deep-input): this goes no deeper than `all` does.
    return first(part, size, in_the_way, wanted, edit steps) else continue
  }

  none
}

spec fn is_place(place: Rect, room: Rect, size: Extent, obstacles: [Rect]) -> Bool {
  place.extent() == size and room.contains(place) and is_clear_of(place, obstacles)
}

pub fn is_clear_of(area: Rect, obstacles: [Rect]) -> Bool {
  obstacles.all(obstacle => not obstacle.overlaps(area))
}

// Takes out one of the obstacles, and returns the parts of `room` on each side of it. No place of
// this size is in two of them.
fn divide(room: Rect, size: Extent, edit obstacles: List<Rect>) -> List<Rect> {
  claim obstacles.size < old obstacles.size

  // As in a quicksort, taking them in order would be slow on just the walls that people build.
  var rng = random.new(room.x + room.y + obstacles.size)
  obstacle = obstacles.swap_remove(rng.below(obstacles.size))

  // A cut right across the room goes along the obstacle, so as to split few of its neighbors.
  var (left, top, right, bottom) = (room.x, room.y, room.right(), room.bottom())
  inside = obstacle.intersection(room) else panic("each obstacle is in the room")
  if inside.width * room.height > inside.height * room.width {
    top = max(top, obstacle.y + 1 - size.height)
    bottom = min(bottom, obstacle.bottom() - 1 + size.height)
  } else {
    left = max(left, obstacle.x + 1 - size.width)
    right = min(right, obstacle.right() - 1 + size.width)
  }

  [
    rect.between(room.x, top, obstacle.x, bottom),
    rect.between(obstacle.right(), top, room.right(), bottom),
    rect.between(left, room.y, right, obstacle.y),
    rect.between(left, obstacle.bottom(), right, room.bottom()),
  ].filter_map(part => if size.fits_in((try part).extent()) { part } else { none })
}
