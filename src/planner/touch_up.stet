// Second thoughts about a finished plan, which may move or hide windows that it placed. The quick
// plan and the fair plan both use these. They spend no `Effort`, so they can't fail.
part of planner

// Moves each buried window to a panel that has empty glass for it, which may leave room for others.
fn bring_into_sight(surface: Surface, edit placements: List<Placement>) {
  proved require every at in 0..placements.size { is_shown_if_possible(surface, placements, at) }

  claim placements.map(it => it.window) == (old placements).map(it => it.window)
  claim every at in 0..placements.size { is_shown_if_possible(surface, placements, at) }

  while move_the_buried(surface, edit placements) {
    while move_the_buried(surface, edit placements) {}
    show_the_hidden(surface, edit placements)
  }
}

// Returns whether any was moved. A protected one takes a normal one's place if it has to.
fn move_the_buried(surface: Surface, edit placements: List<Placement>) -> Bool {
  claim placements.map(it => it.window) == (old placements).map(it => it.window)
  claim result or placements == old placements

  var has_moved = false
  for at in 0..placements.size {
    window = placements[at].window
    area = placements[at].area else continue
    if not is_buried(surface, window, area) { continue }

    others = placements.filter(it => it.area != area)
    kept = others.filter(it => window.priority is :normal or it.window.priority is not :normal)
    spot = surface.place_on_one_panel(area.extent(), window.area, others.filter_map(it => it.area))
      else surface.place_on_one_panel(area.extent(), window.area, kept.filter_map(it => it.area))
      else continue
    push_in(edit placements, at, spot)
    has_moved = true
  }

  has_moved
}

// Shows each hidden window that has a place. It pushes aside those that give way to it only if it
// has to, and they're then placed in their turn. Each such step favors a higher one, so this ends.
fn show_the_hidden(surface: Surface, edit placements: List<Placement>) {
  claim placements.map(it => it.window) == (old placements).map(it => it.window)
  claim every at in 0..placements.size { is_shown_if_possible(surface, placements, at) }

  keep_those_in_sight(surface, edit placements, :important)
  keep_those_in_sight(surface, edit placements, :normal)
  var has_changed = true
  while has_changed {
    has_changed = false
    for at in 0..placements.size {
      push_in(edit placements, at, place_for_hidden(surface, placements, at) else continue)
      has_changed = true
    }
  }
}

// Puts a window at `spot`, and hides any that were there.
fn push_in(edit placements: List<Placement>, at: Size, spot: Rect) {
  claim placements.map(it => it.window) == (old placements).map(it => it.window)

  for edit other in placements {
    if other.area is some(area) and area.overlaps(spot) { other.area = none }
  }

  placements[at].area = spot
}

fn place_for_hidden(surface: Surface, placements: [Placement], at: Size) -> Rect? {
  require at < placements.size

  claim if result is none { is_shown_if_possible(surface, placements, at) }

  if placements[at].area is not none { return none }
  window = placements[at].window
  kept = vacancy.areas_kept_from(placements, at)
  least = try surface.nearest_place(window.smallest_size(), window.area, kept)
  large_place(surface, window, least, placements.filter_map(it => it.area)) else least
}
