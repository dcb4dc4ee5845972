// A plainer plan, for when the careful one is too much work. It reserves places for the protected
// windows, places all of the windows in one pass, and touches that up.
part of planner

fn quick_plan(site: Site, windows: [Window]) -> List<Placement> {
  claim result.map(placement => placement.window) == windows
  claim wastes_no_room(site.panels, site.dead, result)

  var plan = one_pass(site.surface, windows, best_reservations(site, windows))

  // The critical windows may all fit if they're packed by themselves.
  if hides_critical(plan) and packed_reservations(site, windows, [:critical]) is some(reserved) {
    plan = one_pass(site.surface, windows, reserved)
  }

  bring_into_sight(site.surface, edit plan)
  plan
}

// This never lists the wall's rooms or goes back on a choice, so each window costs a dozen short
// searches and at most one full one. `reserved` has a place for each protected window that could be
// given one, so that the first windows don't take all the room.
fn one_pass(surface: Surface, windows: [Window], take reserved: List<Rect?>) -> List<Placement> {
  claim result.map(placement => placement.window) == windows
  claim every at in 0..result.size { is_shown_if_possible(surface, result, at) }

  // Windows that can return to their own places do so first, before another grows into one.
  for at in by_rank(windows, protected) {
    own = reserved[at].take()
    reserved[at] = if is_open(surface, windows[at].area, areas_of(reserved)) {
      windows[at].area
    } else {
      own
    }
  }

  var placements = windows.map(window => Placement { window, area: none })
  place_by_priority(surface, edit placements, edit reserved, :critical)
  place_by_priority(surface, edit placements, edit reserved, :important)
  keep_those_in_sight(surface, edit placements, :important)
  keep_those_in_sight(surface, edit placements, :normal)
  place_by_priority(surface, edit placements, edit reserved, :normal)
  placements
}

// Places each hidden window of this priority. It takes another's reserved place only if it has to.
fn place_by_priority(
  surface: Surface,
  edit placements: List<Placement>,
  edit reserved: List<Rect?>,
  priority: Priority,
) {
  claim only_adds(old placements, placements)
  claim every at, placement in placements {
    if placement.window.priority == priority { is_shown_if_possible(surface, placements, at) }
  }

  for at in 0..placements.size {
    window = placements[at].window
    if window.priority != priority or placements[at].area is not none { continue }

    own = reserved[at].take()
    taken = vacancy.areas_kept_from(placements, at)
    placements[at].area = large_place(surface, window, own, taken + areas_of(reserved))
      else surface.nearest_place(window.smallest_size(), window.area, taken)
  }
}

// Returns the places that the first method to fit every protected window gives them, or else those
// of the one that fits the windows that matter most.
fn best_reservations(site: Site, windows: [Window]) -> List<Rect?> {
  ranked = by_rank(windows, protected)
  var best = List<Rect?>.filled(windows.size, none)
  for method in Method.all {
    reserved = reservations(site.surface, windows, method)
    if ranked.all(at => reserved[at] is not none) { return reserved }
    if ranked.map(at => reserved[at] is not none) > ranked.map(at => best[at] is not none) {
      best = reserved
    }
  }

  packed_reservations(site, windows, protected) else best
}

// A small wall's packing is little work, whatever its normal windows have cost the careful plan.
fn packed_reservations(site: Site, windows: [Window], priorities: [Priority]) -> List<Rect?>? {
  if site.panels.size > packing.max_panels { return none }
  with Effort = Allowance { steps: max_steps } {
    draft = try packed_draft(site.surface, site.surface.working_space(), windows, priorities)
    draft.placements.map(placement => placement.area)
  } catch TooMuchWork {} {
    none
  }
}

fn reservations(surface: Surface, windows: [Window], method: Method) -> List<Rect?> {
  var reserved = List<Rect?>.filled(windows.size, none)
  for priority in protected {
    tier = by_rank(windows, [priority])
    for at in tier {
      size = starting_size(windows[at], method)
      corner = Rect { ..windows[at].area, width: size.width, height: size.height }
      if method is not :packed and is_open(surface, corner, areas_of(reserved)) {
        reserved[at] = corner
      }
    }

    for at in tier.filter(at => reserved[at] is none) {
      near = if method is :packed { top_left } else { windows[at].area }
      reserved[at] =
        surface.easy_place(starting_size(windows[at], method), near, areas_of(reserved))
    }
  }

  reserved
}

fn areas_of(reserved: [Rect?]) -> List<Rect> { reserved.filter_map(area => area) }
