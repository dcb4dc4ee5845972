// A plainer plan, for when the careful one is too much work. It never lists the wall's rooms or
// goes back on a choice, so each window costs a dozen short searches and at most one full one.
part of planner

// `reserved` has a place for each protected window that could be given one, so that the first
// windows don't take all the room.
fn quick_plan(surface: Surface, windows: [Window], take reserved: List<Rect?>) -> List<Placement> {
  claim result.map(placement => placement.window) == windows
  claim every at in 0..result.size { is_shown_if_possible(surface, result, at) }

  // Windows that can return to their own places do so first, before another grows into one.
  for at in by_rank(windows, protected) {
    own = reserved[at].take()
    reserved[at] = if is_open(surface, windows[at].area, areas_of(reserved)) {
      windows[at].area
    } else {
      own
    }
  }

  var placements = windows.map(window => Placement { window, area: none })
  place_by_priority(surface, edit placements, edit reserved, :critical)
  place_by_priority(surface, edit placements, edit reserved, :important)
  keep_those_in_sight(surface, edit placements, :important)
  keep_those_in_sight(surface, edit placements, :normal)
  place_by_priority(surface, edit placements, edit reserved, :normal)
  placements
}

// Whether the window at position `at` is shown, or else is hidden for want of room.
spec fn is_shown_if_possible(surface: Surface, placements: [Placement], at: Int) -> Bool {
  placements.get(at)?.area is not none or every spot: Rect {
    not (surface.is_clear(spot)
      and surface.shows(spot)
      and vacancy.could_take(placements, at, spot))
  }
}

// Whether `after` is `before`, but for some hidden windows that have been placed.
spec fn only_adds(before: [Placement], after: [Placement]) -> Bool {
  after.size == before.size and every at, was in before {
    after[at].window == was.window and (was.area is none or after[at].area == was.area)
  }
}

// Places each hidden window of this priority. It takes another's reserved place only if it has to.
fn place_by_priority(
  surface: Surface,
  edit placements: List<Placement>,
  edit reserved: List<Rect?>,
  priority: Priority,
) {
  claim only_adds(old placements, placements)
  claim every at, placement in placements {
    if placement.window.priority == priority { is_shown_if_possible(surface, placements, at) }
  }

  for at in 0..placements.size {
    window = placements[at].window
    if window.priority != priority or placements[at].area is not none { continue }

    own = reserved[at].take()
    taken = vacancy.areas_kept_from(placements, at)
    placements[at].area = large_place(surface, window, own, taken + areas_of(reserved))
      else surface.nearest_place(window.smallest_size(), window.area, taken)
  }
}

fn keep_those_in_sight(surface: Surface, edit placements: List<Placement>, priority: Priority) {
  claim only_adds(old placements, placements)

  for at in 0..placements.size {
    if placements[at].window.priority == priority
        and placements[at].area is none
        and may_stay(surface, placements, at) {
      placements[at].area = placements[at].window.area
    }
  }
}

// Moves each buried window to a panel that has empty glass for it, which may leave room for others.
fn bring_into_sight(surface: Surface, edit placements: List<Placement>) {
  proved require every at in 0..placements.size { is_shown_if_possible(surface, placements, at) }

  claim placements.map(it => it.window) == (old placements).map(it => it.window)
  claim every at in 0..placements.size { is_shown_if_possible(surface, placements, at) }

  while move_the_buried(surface, edit placements) {
    while move_the_buried(surface, edit placements) {}
    show_the_hidden(surface, edit placements)
  }
}

// Returns whether any was moved. A protected one takes a normal one's place if it has to.
fn move_the_buried(surface: Surface, edit placements: List<Placement>) -> Bool {
  claim placements.map(it => it.window) == (old placements).map(it => it.window)
  claim result or placements == old placements

  var has_moved = false
  for at in 0..placements.size {
    window = placements[at].window
    area = placements[at].area else continue
    if not is_buried(surface, window, area) { continue }

    others = placements.filter(it => it.area != area)
    kept = others.filter(it => window.priority is :normal or it.window.priority is not :normal)
    spot = surface.place_on_one_panel(area.extent(), window.area, others.filter_map(it => it.area))
      else surface.place_on_one_panel(area.extent(), window.area, kept.filter_map(it => it.area))
      else continue
    push_in(edit placements, at, spot)
    has_moved = true
  }

  has_moved
}

// Shows each hidden window that has a place. It pushes aside those that give way to it only if it
// has to, and they're then placed in their turn. Each such step favors a higher one, so this ends.
fn show_the_hidden(surface: Surface, edit placements: List<Placement>) {
  claim placements.map(it => it.window) == (old placements).map(it => it.window)
  claim every at in 0..placements.size { is_shown_if_possible(surface, placements, at) }

  keep_those_in_sight(surface, edit placements, :important)
  keep_those_in_sight(surface, edit placements, :normal)
  var has_changed = true
  while has_changed {
    has_changed = false
    for at in 0..placements.size {
      push_in(edit placements, at, place_for_hidden(surface, placements, at) else continue)
      has_changed = true
    }
  }
}

// Puts a window at `spot`, and hides any that were there.
fn push_in(edit placements: List<Placement>, at: Size, spot: Rect) {
  claim placements.map(it => it.window) == (old placements).map(it => it.window)

  for edit other in placements {
    if other.area is some(area) and area.overlaps(spot) { other.area = none }
  }

  placements[at].area = spot
}

fn place_for_hidden(surface: Surface, placements: [Placement], at: Size) -> Rect? {
  require at < placements.size

  claim if result is none { is_shown_if_possible(surface, placements, at) }

  if placements[at].area is not none { return none }
  window = placements[at].window
  kept = vacancy.areas_kept_from(placements, at)
  least = try surface.nearest_place(window.smallest_size(), window.area, kept)
  large_place(surface, window, least, placements.filter_map(it => it.area)) else least
}

// Returns a large place for a window, which may be the one that was reserved for it.
fn large_place(surface: Surface, window: Window, reserved: Rect?, taken: [Rect]) -> Rect? {
  home = window.area
  if is_open(surface, home, taken) { return home }
  if surface.easy_place(home.extent(), home, taken) is some(spot) { return spot }

  var best = if reserved is some(spot) and is_clear_of(spot, taken) {
    spot
  } else {
    try surface.easy_place(window.smallest_size(), home, taken)
  }

  // This narrows down the length of its longer side.
  var too_long = max(home.width, home.height)
  for _ in 0..6 {
    side = (max(best.width, best.height) * too_long).isqrt()
    size =
      window.size_within(Extent { width: side, height: side }) else panic("`best` is no larger")
    if surface.easy_place(size, home, taken) is some(spot) { best = spot } else { too_long = side }
  }

  best
}

// Returns the places that the first method to fit every protected window gives them, or else those
// of the one that fits the windows that matter most.
fn best_reservations(panels: [Panel], surface: Surface, windows: [Window]) -> List<Rect?> {
  ranked = by_rank(windows, protected)
  var best = List<Rect?>.filled(windows.size, none)
  for method in Method.all {
    reserved = reservations(surface, windows, method)
    if ranked.all(at => reserved[at] is not none) { return reserved }
    if ranked.map(at => reserved[at] is not none) > ranked.map(at => best[at] is not none) {
      best = reserved
    }
  }

  packed_reservations(panels, surface, windows, protected) else best
}

// A small wall's packing is little work, whatever its normal windows have cost the careful plan.
fn packed_reservations(
  panels: [Panel],
  surface: Surface,
  windows: [Window],
  priorities: [Priority],
) -> List<Rect?>? {
  if panels.size > packing.max_panels { return none }
  with Effort = Allowance { steps: max_steps } {
    draft = try packed_draft(surface, surface.working_space(), windows, priorities)
    draft.placements.map(placement => placement.area)
  } catch TooMuchWork {} {
    none
  }
}

fn reservations(surface: Surface, windows: [Window], method: Method) -> List<Rect?> {
  var reserved = List<Rect?>.filled(windows.size, none)
  for priority in protected {
    tier = by_rank(windows, [priority])
    for at in tier {
      size = starting_size(windows[at], method)
      corner = Rect { ..windows[at].area, width: size.width, height: size.height }
      if method is not :packed and is_open(surface, corner, areas_of(reserved)) {
        reserved[at] = corner
      }
    }

    for at in tier.filter(at => reserved[at] is none) {
      near = if method is :packed { top_left } else { windows[at].area }
      reserved[at] =
        surface.easy_place(starting_size(windows[at], method), near, areas_of(reserved))
    }
  }

  reserved
}

fn is_open(surface: Surface, area: Rect, taken: [Rect]) -> Bool {
  is_clear_of(area, taken) and surface.is_clear(area) and surface.shows(area)
}

fn areas_of(reserved: [Rect?]) -> List<Rect> { reserved.filter_map(area => area) }
