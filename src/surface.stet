// The parts of a wall that windows can be shown on.
import ./face
import ./openings { is_clear_of }
import ./panel { Panel }
import ./rect { Extent, Rect }
import ./space { Space }

// `blocked` is the dead panels and the bare wall. The rest of `bounds` is clear, and has the
// working panels' frames, the narrow gaps between them and the small steps in the wall's edge.
pub type Surface { bounds: Rect, blocked: List<Rect>, glass: List<Rect> }

pub fn Surface.new(panels: [Panel], dead: [Rect]) -> Surface {
  claim every area: Rect {
    if result.is_clear(area) {
      every outline in dead { not outline.overlaps(area) }
    }
  }

  claim every area: Rect {
    if is_usable(panels, dead, area) { result.is_clear(area) }
  }

  claim every area: Rect {
    if is_usable(panels, dead, area) { result.shows(area) }
  }

  bounds = bounds_of(panels)
  glass = panels.filter(panel => not dead.has(panel.outline())).map(panel => panel.glass())
  bare = face.bare_parts(bounds, panels.map(panel => panel.outline()))
  prove every area: Rect {
    every part in bare {
      if is_usable(panels, dead, area) { not part.overlaps(area) }
    }
  } by {
    rect.overlapping_is_sharing_a_point(part, area, 0, 0)
  }

  Surface { bounds, blocked: dead + bare, glass }
}

pub fn Surface.is_clear(self, area: Rect) -> Bool {
  @bounds.contains(area) and is_clear_of(area, @blocked)
}

// Returns the clear part of a wall as rooms. There may be tens of thousands of those.
pub fn Surface.working_space(self) -> Space {
  claim every area: Rect {
    if succeeds and @is_clear(area) { result.is_free(area) }
  }

  var working = Space(@bounds)
  working.remove_all(@blocked)
  working
}

fn bounds_of(panels: [Panel]) -> Rect {
  claim every area: Rect { result.contains(area) == is_within(panels, area) }

  rect.bounds_of(panels.map(panel => panel.outline())) else panic("a wall has a panel")
}

// Whether a window could be seen at `area`: it's all on the wall's face, clear of dead panels, and
// not all behind frames.
pub spec fn is_usable(panels: [Panel], dead: [Rect], area: Rect) -> Bool {
  is_within(panels, area)
    and (every outline in dead { not outline.overlaps(area) })
    and (every x: Int {
      every y: Int {
        if area.has_point(x, y) { face.has_point(panels.map(panel => panel.outline()), x, y) }
      }
    })
    and any panel in panels { panel.glass().overlaps(area) }
}

// A definition that left nothing usable would excuse hiding every window.
pub proof fn working_glass_is_usable(panels: [Panel], dead: [Rect], panel: Panel, area: Rect) {
  require panels.has(panel) and panel.glass().contains(area)
  require every outline in dead { not outline.overlaps(panel.outline()) }

  claim is_usable(panels, dead, area)
}

// Whether `area` goes no further than the panels do, in any direction.
spec fn is_within(panels: [Panel], area: Rect) -> Bool {
  (any panel in panels { panel.x <= area.x })
    and (any panel in panels { panel.y <= area.y })
    and (any panel in panels { area.right() <= panel.outline().right() })
    and (any panel in panels { area.bottom() <= panel.outline().bottom() })
}

// Whether any of `area` is on a working panel's glass.
pub fn Surface.shows(self, area: Rect) -> Bool { @glass.any(glass => glass.overlaps(area)) }

// Whether most of `area` is off the working panels' glass.
pub fn Surface.hides_most_of(self, area: Rect) -> Bool {
  2 * @glass.sum(glass => glass.intersection(area)?.size() else 0) < area.size()
}

// Returns the nearest place to `wanted` that's all on one panel's glass, and off `taken`.
pub fn Surface.place_on_one_panel(self, size: Extent, wanted: Rect, taken: [Rect]) -> Rect? {
  @glass
    .flat_map(glass => openings.all(glass, size, taken))
    .map(opening => opening.nearest(size, wanted))
    .min_by(spot => spot.squared_distance(wanted))
}

// The work of looking at each working panel, as `shows` and `trimmed` do.
pub fn Surface.search_steps(self) -> Int { @glass.size }

// Where the edges of a window that has been moved may be.
pub type Edges = on_glass | on_frames_too

// Returns `room` without the frames along its edges, or none if it has no working glass.
pub fn Surface.trimmed(self, room: Rect) -> Rect? {
  room.intersection(try rect.bounds_of(@glass.filter(glass => glass.overlaps(room))))
}

// Returns the place for a window of this size in `room` that's nearest to `wanted`, unless it would
// be out of sight there, as a very small one can be behind a frame.
pub fn Surface.place_in(self, room: Rect, size: Extent, wanted: Rect) -> Rect {
  require size.fits_in(room.extent())

  nearest = room.nearest(size, wanted)
  if @shows(nearest) { return nearest }

  glass = @glass.first_where(glass => glass.overlaps(room)) else panic("the room has some glass")
  room.nearest(size, glass)
}

// Returns the nearest place to `wanted` that's clear, in sight and off `taken`, if there's any.
pub fn Surface.nearest_place(self, size: Extent, wanted: Rect, taken: [Rect]) -> Rect? {
  claim every spot: Rect {
    if size.fits_in(spot.extent())
        and @is_clear(spot)
        and @shows(spot)
        and is_clear_of(spot, taken) {
      result is not none
    }
  }

  var found = openings.all(@bounds, size, @blocked + taken)
  prove every spot: Rect {
    if size.fits_in(spot.extent())
        and @is_clear(spot)
        and @shows(spot)
        and is_clear_of(spot, taken) {
      found.any(opening => @shows(opening))
    }
  } by {
    // A larger spot that's in sight has a part of just this size that is too.
    if size.fits_in(spot.extent())
        and @glass.first_where(glass => glass.overlaps(spot)) is some(glass) {
      part = spot.nearest(size, glass)
      prove part.extent() == size and spot.contains(part) and glass.overlaps(part)
      prove if @is_clear(spot) and is_clear_of(spot, taken) {
        found.any(opening => opening.contains(part))
      }
    }
  }

  found.sort_by_int(opening => opening.nearest(size, wanted).squared_distance(wanted))
  @place_in(try found.first_where(opening => @shows(opening)), size, wanted)
}

// Returns some such place, if a short search finds one.
pub fn Surface.easy_place(self, size: Extent, wanted: Rect, taken: [Rect]) -> Rect? {
  var steps = 20_000
  opening = try openings.first(@bounds, size, @blocked + taken, wanted, edit steps)
  if @shows(opening) { @place_in(opening, size, wanted) } else { none }
}

// For each working panel, returns the place in `room` that's furthest up and to the left where a
// window of this size would be on some of its glass.
pub fn Surface.first_in_sight(self, room: Rect, size: Extent) -> List<Rect> {
  require size.fits_in(room.extent())

  @glass.filter(glass => glass.overlaps(room)).map(glass => Rect {
    x: max(room.x, glass.x + 1 - size.width),
    y: max(room.y, glass.y + 1 - size.height),
    width: size.width,
    height: size.height,
  })
}
