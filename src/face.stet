// A wall's face is its panels, the narrow gaps between them, and the small steps in its edge. The
// rest is bare, whether that's a hole in the wall or its outside. Here a panel is just its outline.
import ./openings
import ./rect { Extent, Rect }

// Panels are often mounted a little apart, and never quite level.
fn widest_gap(panel: Rect) -> Int { shortest_side(panel) / 4 }
fn largest_step(panel: Rect) -> Int { shortest_side(panel) / 50 }

fn shortest_side(panel: Rect) -> Int { min(panel.width, panel.height) }

// Whether the unit at `x` and `y` is on a panel or in a narrow gap, or else is a step from one.
pub spec fn has_point(panels: [Rect], x: Int, y: Int) -> Bool {
  any panel in panels { is_beside(panels, panel, x, y) }
}

spec fn is_beside(panels: [Rect], panel: Rect, x: Int, y: Int) -> Bool {
  any from_x: Int {
    any from_y: Int {
      is_hemmed_in(panels, panel, from_x, from_y)
        and is_step(panels, largest_step(panel), from_x, from_y, x, y)
    }
  }
}

// Whether this unit is near `panel`, and every square around it that's wider than that panel's gaps
// may be would meet a panel that's at least as large. Such a square may stick out from the wall.
spec fn is_hemmed_in(panels: [Rect], panel: Rect, x: Int, y: Int) -> Bool {
  gap = widest_gap(panel)
  is_near = max(panel.x - gap, 0) <= x < panel.right() + gap
    and max(panel.y - gap, 0) <= y < panel.bottom() + gap
  is_near and every right: Int {
    every bottom: Int {
      if x <= right <= x + gap and y <= bottom <= y + gap { is_stopped(panels, right, bottom, gap) }
    }
  }
}

// Whether the square that reaches `gap` units up and left from this one meets a panel whose gaps
// may be that wide.
spec fn is_stopped(panels: [Rect], right: Int, bottom: Int, gap: Int) -> Bool {
  any panel in panels {
    widest_gap(panel) >= gap
      and panel.x <= right < panel.right() + gap
      and panel.y <= bottom < panel.bottom() + gap
  }
}

// Whether `x` and `y` go no further than some panel's edges that are within a `step` of the start.
spec fn is_step(panels: [Rect], step: Int, from_x: Int, from_y: Int, x: Int, y: Int) -> Bool {
  (x >= from_x or any it in panels { from_x - step <= it.x <= x })
    and (y >= from_y or any it in panels { from_y - step <= it.y <= y })
    and (x <= from_x or any it in panels { x < it.right() <= from_x + 1 + step })
    and (y <= from_y or any it in panels { y < it.bottom() <= from_y + 1 + step })
}

// This is the rule for gaps as README.md gives it, which no other panel has a say in.
pub proof fn a_narrow_gap_is_on_the_face(panels: [Rect], a: Rect, b: Rect, x: Int, y: Int) {
  require panels.has(a) and panels.has(b)

  side = min(min(a.width, a.height), min(b.width, b.height))
  is_across = a.right() <= x < b.x
    and 4 * (b.x - a.right()) <= side
    and max(a.y, b.y) <= y < min(a.bottom(), b.bottom())
  is_down = a.bottom() <= y < b.y
    and 4 * (b.y - a.bottom()) <= side
    and max(a.x, b.x) <= x < min(a.right(), b.right())

  claim if is_across or is_down { has_point(panels, x, y) }

  smaller = if shortest_side(a) <= shortest_side(b) { a } else { b }
  prove if is_across or is_down { is_hemmed_in(panels, smaller, x, y) }
}

// Returns the parts of `bounds` that aren't on the face.
pub fn bare_parts(bounds: Rect, panels: [Rect]) -> List<Rect> {
  claim every part in result {
    every x: Int {
      every y: Int {
        if part.has_point(x, y) { not has_point(panels, x, y) }
      }
    }
  }

  var face = List<Rect>()
  for done, panel in panels {
    invariant every i in 0..done {
      every x: Int {
        every y: Int {
          if is_beside(panels, panels[i], x, y) { face.any(part => part.has_point(x, y)) }
        }
      }
    }

    face.append(parts_beside(panels, panel))
  }

  openings.all(bounds, unit, face)
}

fn parts_beside(panels: [Rect], panel: Rect) -> List<Rect> {
  claim every x: Int {
    every y: Int {
      if is_beside(panels, panel, x, y) { result.any(part => part.has_point(x, y)) }
    }
  }

  hemmed_in(panels, panel).map(part => leveled(part, largest_step(panel), panels))
}

const unit = Extent { width: 1, height: 1 }

// Returns the parts that `is_hemmed_in` is true of. A square is known by its bottom right corner,
// so `stopped` is the corners of those that meet a panel, and `free` is those of the others.
fn hemmed_in(panels: [Rect], panel: Rect) -> List<Rect> {
  claim every x: Int {
    every y: Int {
      if is_hemmed_in(panels, panel, x, y) { result.any(part => part.has_point(x, y)) }
    }
  }

  gap = widest_gap(panel)
  (x, y) = (max(panel.x - gap, 0), max(panel.y - gap, 0))
  corners = Rect { x, y, width: panel.right() + 2 * gap - x, height: panel.bottom() + 2 * gap - y }
  stopped = panels
    .filter(other => stretched(other, gap).overlaps(corners) and widest_gap(other) >= gap)
    .map(other => stretched(other, gap))

  free = openings.all(corners, unit, stopped)
  square = Extent { width: gap + 1, height: gap + 1 }
  solid = openings.all(corners, square, free)

  prove every at_x: Int {
    every at_y: Int {
      if is_hemmed_in(panels, panel, at_x, at_y) {
        solid.any(it => it.has_point(at_x, at_y) and it.has_point(at_x + gap, at_y + gap))
      }
    }
  } by {
    if is_hemmed_in(panels, panel, at_x, at_y) {
      place = Rect { x: at_x, y: at_y, width: gap + 1, height: gap + 1 }
      prove every it in free { not it.overlaps(place) } by {
        if it.overlaps(place) {
          prove is_stopped(panels, max(it.x, at_x), max(it.y, at_y), gap)
        }
      }
    }
  }

  solid.map(part => stretched(part, -gap))
}

fn stretched(area: Rect, by: Int) -> Rect {
  Rect { ..area, width: area.width + by, height: area.height + by }
}

// Brings each side of `part` out to be level with any of `panels` that's within a `step` of it.
fn leveled(part: Rect, step: Int, panels: [Rect]) -> Rect {
  claim result.contains(part)
  claim every it in panels {
    (part.x - it.x > step or result.x <= it.x)
      and (part.y - it.y > step or result.y <= it.y)
      and (it.right() - part.right() > step or it.right() <= result.right())
      and (it.bottom() - part.bottom() > step or it.bottom() <= result.bottom())
  }

  var (left, top, right, bottom) = (part.x, part.y, part.right(), part.bottom())
  for it in panels {
    if part.x - it.x <= step { left = min(left, it.x) }
    if part.y - it.y <= step { top = min(top, it.y) }
    if it.right() - part.right() <= step { right = max(right, it.right()) }
    if it.bottom() - part.bottom() <= step { bottom = max(bottom, it.bottom()) }
  }

  Rect { x: left, y: top, width: right - left, height: bottom - top }
}
