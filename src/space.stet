// The free part of a rectangle, from which other rectangles are taken out.
import ./rect { Rect }

// `rooms` is every free rectangle that can't be made larger, so they often overlap. A rectangle is
// free exactly if one room contains it.
pub type Space { pub readonly rooms: List<Rect> }

pub fn Space.new(bounds: Rect) -> Space { Space { rooms: [bounds] } }

pub fn Space.is_free(self, area: Rect) -> Bool { @rooms.any(room => room.contains(area)) }

pub fn Space.remove(edit self, taken: Rect) {
  pieces = @rooms.filter(room => room.overlaps(taken)).flat_map(room => beside(room, taken))
  @rooms.retain(room => not room.overlaps(taken))

  // Each piece touches `taken`, so only a room that does too can contain it. Going from large to
  // small means that no piece is contained in a later one.
  var neighbors = @rooms.filter(room => touches(room, taken))
  for piece in pieces.sorted_by(piece => -piece.size()) {
    if not neighbors.any(room => room.contains(piece)) {
      neighbors.push(piece)
      @rooms.push(piece)
    }
  }
}

// Returns the parts of `room` to the left of `taken`, to its right, above it and below it.
fn beside(room: Rect, taken: Rect) -> List<Rect> {
  sides = [
    rect.between(room.x, room.y, taken.x, room.bottom()),
    rect.between(taken.right(), room.y, room.right(), room.bottom()),
    rect.between(room.x, room.y, room.right(), taken.y),
    rect.between(room.x, taken.bottom(), room.right(), room.bottom()),
  ]

  sides.filter_map(side => side)
}

fn touches(a: Rect, b: Rect) -> Bool {
  a.x <= b.right() and b.x <= a.right() and a.y <= b.bottom() and b.y <= a.bottom()
}
