// Looks for a hidden window that could be shown after all. The planner goes on until there's none,
// so however its search goes, a window is hidden only for want of room.
import ./layout { Placement }
import ./rect { Rect }
import ./scene { Priority, Window, smallest_minimum }
import ./space { Space }
import ./surface { Surface }

// A place for the window at position `at`. Only windows of a lower priority are in the way.
pub data Vacancy { at: Size, spot: Rect }

// Whether `window` could take `spot`, with only windows of a lower priority to push aside.
pub spec fn could_take(window: Window, spot: Rect, placements: [Placement]) -> Bool {
  window.may_have(spot.extent()) and every other in placements {
    if other.area is some(area) and area.overlaps(spot) {
      (window.priority, other.window.priority) is (:critical, :important | :normal)
        | (:important, :normal)
    }
  }
}

spec fn has_no_place(window: Window, surface: Surface, placements: [Placement]) -> Bool {
  every spot: Rect {
    not (surface.working.is_free(spot)
      and surface.shows(spot)
      and could_take(window, spot, placements))
  }
}

// Returns a vacancy for the hidden window that matters most, of those that have one.
pub fn find(surface: Surface, placements: [Placement]) -> Vacancy? {
  claim if result is none {
    every placement in placements {
      if placement.area is none { has_no_place(placement.window, surface, placements) }
    }
  }

  find_for(:critical, surface, placements)
    else find_for(:important, surface, placements)
    else find_for(:normal, surface, placements)
}

fn find_for(priority: Priority, surface: Surface, placements: [Placement]) -> Vacancy? {
  claim if result is none {
    every placement in placements {
      if placement.area is none and placement.window.priority == priority {
        has_no_place(placement.window, surface, placements)
      }
    }
  }

  hidden = placements.filter(it => it.area is none and it.window.priority == priority)
  if hidden.is_empty() { return none }

  var space = surface.working.for_at_least(smallest_minimum(hidden.map(it => it.window)))
  space.remove_all(areas_kept_from(priority, placements))
  for at, placement in placements {
    if placement.area is not none or placement.window.priority != priority { continue }
    if spot_in(space, surface, placement.window) is some(spot) { return Vacancy { at, spot } }
  }

  none
}

// Returns the areas of the windows that one of this priority may not push aside.
fn areas_kept_from(priority: Priority, placements: [Placement]) -> List<Rect> {
  placements.filter(it => not priority.outranks(it.window.priority)).filter_map(it => it.area)
}

// Returns the nearest place for a window at its smallest, where it pushes the least aside.
fn spot_in(space: Space, surface: Surface, window: Window) -> Rect? {
  claim every spot: Rect {
    if window.may_have(spot.extent()) and space.is_free(spot) and surface.shows(spot) {
      result is not none
    }
  }

  size = window.size_covering(window.min_size)
  space.rooms
    .filter(room => size.fits_in(room.extent()) and surface.shows(room))
    .map(room => surface.place_in(room, size, window.area))
    .min_by(spot => spot.squared_distance(window.area))
}
