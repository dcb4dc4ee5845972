// The parts of a wall that windows can be shown on.
import ./panel { Panel }
import ./rect { Extent, Rect }
import ./space { Space }

// `working` leaves out the dead panels and the wall's holes. It has the working panels' frames, and
// the narrow gaps between them.
pub type Surface { pub readonly working: Space, glass: List<Rect> }

pub fn Surface.new(panels: [Panel], dead: [Rect]) -> Surface {
  outlines = panels.map(panel => panel.outline())
  bounds = rect.bounds_of(outlines) else panic("a wall has a panel")
  var working = Space(bounds)
  for outline in dead { working.remove(outline) }
  for hole in holes(bounds, outlines) { working.remove(hole) }

  glass = panels.filter(panel => not dead.has(panel.outline())).map(panel => panel.glass())
  Surface { working, glass }
}

// Panels are often mounted a little apart, and a window may span that as it does a frame. An empty
// place is a hole only if it's over a quarter of the shortest side of any panel, in both
// directions.
fn holes(bounds: Rect, outlines: [Rect]) -> List<Rect> {
  shortest = outlines.map(it => min(it.width, it.height)).min() else panic("a wall has a panel")
  side = shortest / 4 + 1
  var empty = Space(bounds).for_at_least(Extent { width: side, height: side })
  for outline in outlines { empty.remove(outline) }
  empty.rooms
}

// Whether any of `area` is on a working panel's glass.
pub fn Surface.shows(self, area: Rect) -> Bool { @glass.any(glass => glass.overlaps(area)) }

// Returns `room` without the frames along its edges, or none if it has no working glass.
pub fn Surface.trimmed(self, room: Rect) -> Rect? {
  rect.bounds_of(@glass.filter_map(glass => glass.intersection(room)))
}

// Returns the place for a window of this size in `room` that's nearest to `wanted`, unless it would
// be out of sight there, as a very small one can be behind a frame.
pub fn Surface.place_in(self, room: Rect, size: Extent, wanted: Rect) -> Rect {
  require size.fits_in(room.extent())

  nearest = room.nearest(size, wanted)
  if @shows(nearest) { return nearest }

  glass = @glass.first_where(glass => glass.overlaps(room)) else panic("the room has some glass")
  room.nearest(size, glass)
}
