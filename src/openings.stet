// Finds where a rectangle of one size fits among obstacles. A Space answers that for every size at
// once, and so may have a room for each pair of obstacles. This has just a few openings for each
// one.
import random
import ./rect { Extent, Rect }

// Returns clear parts of `room`, which between them contain every clear place of exactly this size.
pub fn find(room: Rect, size: Extent, obstacles: [Rect]) -> List<Rect> {
  claim every opening in result {
    room.contains(opening) and size.fits_in(opening.extent()) and is_clear_of(opening, obstacles)
  }

  claim every place: Rect {
    if place.extent() == size and room.contains(place) and is_clear_of(place, obstacles) {
      result.any(opening => opening.contains(place))
    }
  }

  decreases obstacles.size

  if not size.fits_in(room.extent()) { return [] }
  var in_the_way = obstacles.filter(obstacle => obstacle.overlaps(room))
  if in_the_way.is_empty() { return [room] }

  // As in a quicksort, taking them in order would be slow on just the walls that people build.
  var rng = random.new(room.x + room.y + in_the_way.size)
  obstacle = in_the_way.swap_remove(rng.below(in_the_way.size))

  var found = List<Rect>()
  for side in around(room, obstacle, size) {
    if side is some(part) { found.append(find(part, size, in_the_way)) }
  }

  found
}

pub fn is_clear_of(area: Rect, obstacles: [Rect]) -> Bool {
  obstacles.all(obstacle => not obstacle.overlaps(area))
}

// Returns the parts of `room` to the left of `obstacle`, to its right, above it and below it. The
// last two are narrowed, so that no place of this size is in two parts.
fn around(room: Rect, obstacle: Rect, size: Extent) -> [Rect?; 4] {
  left = max(room.x, obstacle.x + 1 - size.width)
  right = min(room.right(), obstacle.right() - 1 + size.width)
  [
    rect.between(room.x, room.y, obstacle.x, room.bottom()),
    rect.between(obstacle.right(), room.y, room.right(), room.bottom()),
    rect.between(left, room.y, right, obstacle.y),
    rect.between(left, obstacle.bottom(), right, room.bottom()),
  ]
}
