// Looks for a hidden window that could be shown after all. The planner goes on until there's none,
// so however its search goes, a window is hidden only for want of room.
import ./effort { Effort }
import ./layout { Placement }
import ./rect { Rect }
import ./scene { Priority, Window }
import ./space { Space }
import ./surface { Surface }

// A place for the window at position `at`. Only windows that give way to it are there.
pub data Vacancy { at: Size, spot: Rect }

// Whether the window at position `at` could take `spot`, by pushing aside only windows of a lower
// priority, or later ones of its own. A normal window pushes nothing aside.
pub spec fn could_take(placements: [Placement], at: Int, spot: Rect) -> Bool {
  placements.get(at) is some(own)
    and own.window.may_have(spot.extent())
    and every other_at, other in placements {
      if other.area is some(area) and area.overlaps(spot) {
        match (own.window.priority, other.window.priority) {
          (:critical, :important | :normal) | (:important, :normal) => true
          (:critical, :critical) | (:important, :important) => at < other_at
          else => false
        }
      }
    }
}

spec fn has_no_place(surface: Surface, working: Space, placements: [Placement], at: Int) -> Bool {
  every spot: Rect {
    not (working.is_free(spot) and surface.shows(spot) and could_take(placements, at, spot))
  }
}

// Whether no hidden window has a vacancy.
pub spec fn is_none_left(surface: Surface, working: Space, placements: [Placement]) -> Bool {
  every at, placement in placements {
    if placement.area is none { has_no_place(surface, working, placements, at) }
  }
}

// Returns a vacancy for the hidden window that matters most, of those that have one.
pub fn find(surface: Surface, working: Space, placements: [Placement]) -> Vacancy? {
  claim if succeeds and result is none { is_none_left(surface, working, placements) }

  find_for(:critical, surface, working, placements)
    else find_for(:important, surface, working, placements)
    else find_for(:normal, surface, working, placements)
}

fn find_for(
  priority: Priority,
  surface: Surface,
  working: Space,
  placements: [Placement],
) -> Vacancy? {
  claim if succeeds and result is none {
    every at, placement in placements {
      if placement.area is none and placement.window.priority == priority {
        has_no_place(surface, working, placements, at)
      }
    }
  }

  for at, placement in placements {
    if placement.area is not none or placement.window.priority != priority { continue }
    if spot_for(surface, working, placements, at) is some(spot) { return Vacancy { at, spot } }
  }

  none
}

fn spot_for(surface: Surface, working: Space, placements: [Placement], at: Size) -> Rect? {
  require at < placements.size

  claim if succeeds and result is none { has_no_place(surface, working, placements, at) }

  window = placements[at].window
  Effort.spend(working.rooms.size)
  var space = working.for_at_least(window.min_size)
  space.remove_all(areas_kept_from(placements, at))
  spot_in(space, surface, window)
}

// Returns the areas of the windows that don't give way to the one at position `at`.
pub fn areas_kept_from(placements: [Placement], at: Size) -> List<Rect> {
  require at < placements.size

  claim every spot: Rect {
    if could_take(placements, at, spot) {
      every area in result { not area.overlaps(spot) }
    }
  }

  priority = placements[at].window.priority
  var kept = List<Rect>()
  for other_at, other in placements {
    area = other.area else continue
    is_later_peer = priority is not :normal and other.window.priority == priority and other_at > at
    if not (priority.outranks(other.window.priority) or is_later_peer) { kept.push(area) }
  }

  kept
}

// Returns the nearest place for a window at its smallest, where it pushes the least aside.
fn spot_in(space: Space, surface: Surface, window: Window) -> Rect? {
  claim every spot: Rect {
    if succeeds and window.may_have(spot.extent()) and space.is_free(spot) and surface.shows(spot) {
      result is not none
    }
  }

  size = window.smallest_size()
  Effort.spend(space.rooms.size * surface.search_steps())
  space.rooms
    .filter(room => size.fits_in(room.extent()) and surface.shows(room))
    .map(room => surface.place_in(room, size, window.area))
    .min_by(spot => spot.squared_distance(window.area))
}
