// Finds places for a few windows together, whenever there's any way for them all to fit.
//
// The windows of any packing can be listed so that each is to the right of or below every earlier
// one. That stays true for the later ones if a window is moved up or to the left. So this tries
// every order, and gives each window just the places that are as far up and to the left as it can
// go.
import ./rect { Extent, Rect }
import ./space { Space }
import ./surface { Edges, Surface }

// The work grows very fast past these limits.
pub const max_panels = 16
pub const max_windows = 4

// Returns a place in `free` for each of these sizes, or none if they can't all have one.
pub fn find(surface: Surface, free: Space, edges: Edges, sizes: [Extent]) -> List<Rect>? {
  require sizes.size <= max_windows

  decreases sizes.size

  // A small window has many places, which needn't be tried if the others don't fit without it.
  for at in 0..sizes.size { _ = try find(surface, free, edges, without(sizes, at)) }
  fill(surface, free, edges, sizes)
}

fn fill(surface: Surface, free: Space, edges: Edges, sizes: [Extent]) -> List<Rect>? {
  require sizes.size <= max_windows

  decreases sizes.size

  if sizes.is_empty() { return [] }
  choices = sizes.map(size => first_places(surface, free, edges, size))
  if choices.any(spots => spots.is_empty()) { return none }

  for at, spots in choices {
    others = without(sizes, at)
    for spot in spots {
      var beyond = copy free
      beyond.remove(Rect { x: 0, y: 0, width: spot.right(), height: spot.bottom() })
      var places = fill(surface, beyond, edges, others) else continue
      places.insert(at, spot)
      return places
    }
  }

  none
}

fn without(sizes: [Extent], at: Size) -> List<Extent> { sizes[..at] + sizes[at + 1..] }

// Returns the places for a window that have no other both as far up and as far to the left.
fn first_places(surface: Surface, free: Space, edges: Edges, size: Extent) -> List<Rect> {
  var spots = List<Rect>()
  for whole in free.rooms {
    if not size.fits_in(whole.extent()) { continue }
    room = if edges is :on_glass { surface.trimmed(whole) else continue } else { whole }
    if size.fits_in(room.extent()) { spots.append(surface.first_in_sight(room, size)) }
  }

  var firsts = List<Rect>()
  for spot in spots.sorted_by(spot => (spot.x, spot.y)) {
    if firsts.last() is not some(last) or spot.y < last.y { firsts.push(spot) }
  }

  firsts
}
