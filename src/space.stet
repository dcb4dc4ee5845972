// The free part of a rectangle, from which other rectangles are taken out.
import ./effort { Effort }
import ./rect { Extent, Rect }

// `rooms` is every free rectangle that can't be made larger, so they often overlap. Those that
// couldn't hold `smallest` are dropped, which saves most of the work. A rectangle of at least that
// size is free exactly if one room contains it.
pub type Space { pub readonly rooms: List<Rect>, pub readonly smallest: Extent }
  claim every room in @rooms { @smallest.fits_in(room.extent()) }

pub fn Space.new(bounds: Rect) -> Space {
  Space { rooms: [bounds], smallest: Extent { width: 1, height: 1 } }
}

// Returns this space for use with rectangles of at least this size.
pub fn Space.for_at_least(self, smallest: Extent) -> Space {
  claim result.smallest == smallest
  claim every area: Rect {
    if smallest.fits_in(area.extent()) { result.is_free(area) == @is_free(area) }
  }

  Space { rooms: @rooms.filter(room => smallest.fits_in(room.extent())), smallest }
}

// Returns just the rooms that overlap `area`.
pub fn Space.around(self, area: Rect) -> Space {
  Effort.spend(@rooms.size)
  Space { rooms: @rooms.filter(room => room.overlaps(area)), smallest: @smallest }
}

// Adds the rooms of `other`, in place of any that they contain.
pub fn Space.add(edit self, other: Space) {
  added = other.for_at_least(@smallest).rooms
  Effort.spend(@rooms.size * added.size)
  @rooms.retain(room => not added.any(larger => larger.contains(room)))
  @rooms.extend(added)
}

pub fn Space.is_free(self, area: Rect) -> Bool { @rooms.any(room => room.contains(area)) }

pub fn Space.remove(edit self, taken: Rect) {
  claim @smallest == old @smallest
  claim every area: Rect {
    if succeeds and @is_free(area) { (old self).is_free(area) and not area.overlaps(taken) }
  }

  claim every area: Rect {
    if succeeds
        and (old self).is_free(area)
        and not area.overlaps(taken)
        and @smallest.fits_in(area.extent()) {
      @is_free(area)
    }
  }

  Effort.spend(100 + 6 * @rooms.size)
  pieces = @pieces_beside(taken)
  @rooms.retain(room => not room.overlaps(taken))

  // Each piece touches `taken`, so only a room that does too can contain it.
  neighbors = @rooms.filter(room => touches(room, taken))
  @rooms.append(largest_of(pieces, neighbors))
}

pub fn Space.remove_all(edit self, taken: [Rect]) {
  claim @smallest == old @smallest
  claim every area: Rect {
    if succeeds and @smallest.fits_in(area.extent()) {
      @is_free(area) == ((old self).is_free(area) and taken.all(it => not area.overlaps(it)))
    }
  }

  for part in taken { @remove(part) }
}

// Returns what's left of the rooms that `taken` cuts into.
fn Space.pieces_beside(self, taken: Rect) -> List<Rect> {
  claim every piece in result { @smallest.fits_in(piece.extent()) }
  claim every piece in result { @is_free(piece) and not piece.overlaps(taken) }
  claim every area: Rect {
    if not area.overlaps(taken) and @smallest.fits_in(area.extent()) {
      every room in @rooms {
        if room.overlaps(taken) and room.contains(area) {
          result.any(piece => piece.contains(area))
        }
      }
    }
  }

  var pieces = List<Rect>()
  for room in @rooms {
    if room.overlaps(taken) { add_pieces(edit pieces, room, taken, @smallest) }
  }

  pieces
}

fn add_pieces(edit pieces: List<Rect>, room: Rect, taken: Rect, smallest: Extent) {
  proved require room.overlaps(taken)

  claim every piece in pieces {
    (old pieces).has(piece)
      or (room.contains(piece) and not piece.overlaps(taken) and smallest.fits_in(piece.extent()))
  }

  claim every piece in old pieces { pieces.has(piece) }
  claim every area: Rect {
    if room.contains(area) and not area.overlaps(taken) and smallest.fits_in(area.extent()) {
      pieces.any(piece => piece.contains(area))
    }
  }

  for side in beside(room, taken) {
    if side is some(piece) and smallest.fits_in(piece.extent()) { pieces.push(piece) }
  }
}

// Leaves out the pieces that are inside another, or inside one of `neighbors`.
fn largest_of(pieces: [Rect], neighbors: [Rect]) -> List<Rect> {
  claim if succeeds {
    every kept in result { pieces.has(kept) }
  }

  claim if succeeds {
    every piece in pieces {
      neighbors.any(room => room.contains(piece)) or result.any(room => room.contains(piece))
    }
  }

  // Going from large to small means that no piece is contained in a later one.
  var kept = List<Rect>()
  for piece in pieces.sorted_by(piece => -piece.size()) {
    Effort.spend(100 + (neighbors.size + kept.size) / 2)
    if not neighbors.any(room => room.contains(piece))
        and not kept.any(room => room.contains(piece)) {
      kept.push(piece)
    }
  }

  kept
}

// Returns the parts of `room` to the left of `taken`, to its right, above it and below it.
fn beside(room: Rect, taken: Rect) -> [Rect?; 4] {
  [
    rect.between(room.x, room.y, taken.x, room.bottom()),
    rect.between(taken.right(), room.y, room.right(), room.bottom()),
    rect.between(room.x, room.y, room.right(), taken.y),
    rect.between(room.x, taken.bottom(), room.right(), room.bottom()),
  ]
}

fn touches(a: Rect, b: Rect) -> Bool {
  a.x <= b.right() and b.x <= a.right() and a.y <= b.bottom() and b.y <= a.bottom()
}
