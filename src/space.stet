// The free part of a rectangle, from which other rectangles are taken out.
import ./rect { Extent, Rect }

// `rooms` is every free rectangle that can't be made larger, so they often overlap. Those that
// couldn't hold `smallest` are dropped, which saves most of the work. A rectangle of at least that
// size is free exactly if one room contains it.
pub type Space { pub readonly rooms: List<Rect>, smallest: Extent }

pub fn Space.new(bounds: Rect) -> Space {
  Space { rooms: [bounds], smallest: Extent { width: 1, height: 1 } }
}

// Returns this space for use with rectangles of at least this size.
pub fn Space.for_at_least(self, smallest: Extent) -> Space {
  Space { rooms: @rooms.filter(room => smallest.fits_in(room.extent())), smallest }
}

pub fn Space.is_free(self, area: Rect) -> Bool { @rooms.any(room => room.contains(area)) }

pub fn Space.remove(edit self, taken: Rect) {
  var pieces = List<Rect>()
  for room in @rooms {
    if not room.overlaps(taken) { continue }
    for side in beside(room, taken) {
      if side is some(piece) and @smallest.fits_in(piece.extent()) { pieces.push(piece) }
    }
  }

  @rooms.retain(room => not room.overlaps(taken))

  // Each piece touches `taken`, so only a room that does too can contain it. Going from large to
  // small means that no piece is contained in a later one.
  var neighbors = @rooms.filter(room => touches(room, taken))
  for piece in pieces.sorted_by(piece => -piece.size()) {
    if not neighbors.any(room => room.contains(piece)) {
      neighbors.push(piece)
      @rooms.push(piece)
    }
  }
}

// Returns the parts of `room` to the left of `taken`, to its right, above it and below it.
fn beside(room: Rect, taken: Rect) -> [Rect?; 4] {
  [
    rect.between(room.x, room.y, taken.x, room.bottom()),
    rect.between(taken.right(), room.y, room.right(), room.bottom()),
    rect.between(room.x, room.y, room.right(), taken.y),
    rect.between(room.x, taken.bottom(), room.right(), room.bottom()),
  ]
}

fn touches(a: Rect, b: Rect) -> Bool {
  a.x <= b.right() and b.x <= a.right() and a.y <= b.bottom() and b.y <= a.bottom()
}
