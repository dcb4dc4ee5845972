// A plan steers windows around the places of lesser ones, and can't tell what that will cost them
// later on. So if one has lost anything, the scene is planned again without the lesser ones, just
// as if it had never had them. If that does better, they get what it leaves.
part of planner

// The lesser windows are the normal ones, or in a scene with none, the important ones that ended up
// hidden.
fn fair_plan(site: Site, windows: [Window]) -> List<Placement> {
  claim result.map(placement => placement.window) == windows
  claim wastes_no_room(site.panels, site.dead, result)

  decreases windows.size

  together = joint_plan(site, windows)
  has_normal = windows.any(window => window.priority is :normal)
  favored: List<Priority> = if has_normal { protected } else { [:critical] }
  others = List.filled_by(windows.size, at => at).filter(at => match windows[at].priority {
    :critical => true
    :important => has_normal or together[at].area is not none
    :normal => false
  })

  is_ideal = together.all(it => not favored.has(it.window.priority) or is_whole(site.surface, it))
  if is_ideal or others.size == windows.size { return together }

  rest = others.map(at => windows[at])

  // allow(deep-input): `rest` has no normal window, so this goes one level deep.
  replanned = if has_normal { fair_plan(site, rest) } else { joint_plan(site, rest) }
  var apart = windows.map(window => Placement { window, area: none })
  for i, at in others { apart[at].area = replanned[i].area }
  if is_as_good(site.surface, favored, together, apart) { return together }

  if resumed(site, apart) is some(plan) and is_as_good(site.surface, favored, plan, apart) {
    return plan
  }

  show_the_hidden(site.surface, edit apart)
  bring_into_sight(site.surface, edit apart)
  apart
}

// Goes on from these placements, unless that's too much work. Windows that were moved step aside
// for the hidden ones where they can, and those then get what's left.
fn resumed(site: Site, placements: [Placement]) -> List<Placement>? {
  claim if result is some(plan) {
    plan.map(it => it.window) == placements.map(it => it.window)
      and wastes_no_room(site.panels, site.dead, plan)
  }

  working = try site.working
  with Effort = Allowance { steps: site.steps / 2 } {
    var draft = Draft(site.surface, working, placements.map(it => it.window), :on_glass)
    for at, placement in placements { draft.put(at, placement.area else continue) }
    finish(site.surface, working, draft)
  } catch TooMuchWork {} {
    none
  }
}

// Whether no plan could do better for this window.
fn is_whole(surface: Surface, placement: Placement) -> Bool {
  area = placement.area else return false
  area.extent() == placement.window.area.extent()
    and surface.is_clear(area)
    and not is_buried(surface, placement.window, area)
}

// Whether `plan` has each window of these priorities that `rival` shows, as large and as well lit.
fn is_as_good(
  surface: Surface,
  priorities: [Priority],
  plan: [Placement],
  rival: [Placement],
) -> Bool {
  for at, placement in rival {
    if not priorities.has(placement.window.priority) { continue }
    wanted = placement.area else continue
    area = plan[at].area else return false
    if not wanted.extent().fits_in(area.extent()) { return false }
    if surface.is_clear(wanted) and not surface.is_clear(area) { return false }
    if is_buried(surface, placement.window, area)
        and not is_buried(surface, placement.window, wanted) {
      return false
    }
  }

  true
}
