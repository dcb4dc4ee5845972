// A plan steers windows around the places of lesser ones, and can't tell what that will cost them
// later on. So if one has lost anything, the scene is planned again without the lesser ones, just
// as if it had never had them. If that does better, they get what it leaves.
part of planner

// Normal windows cost the protected ones nothing.
fn fair_plan(site: Site, windows: [Window]) -> List<Placement> {
  claim result.map(placement => placement.window) == windows
  claim wastes_no_room(site.panels, site.dead, result)

  kept = positions_where(windows, window => window.priority is not :normal)
  if kept.size == windows.size { return fair_to_critical(site, windows) }

  together = joint_plan(site, windows)
  if are_whole(site.surface, protected, together) { return together }
  replanned = fair_to_critical(site, kept.map(at => windows[at]))
  better_plan(site, protected, together, with_the_rest_hidden(windows, kept, replanned))
}

// Important windows that end up hidden cost the critical ones nothing. None of these is normal.
fn fair_to_critical(site: Site, windows: [Window]) -> List<Placement> {
  claim result.map(placement => placement.window) == windows
  claim wastes_no_room(site.panels, site.dead, result)

  together = joint_plan(site, windows)
  kept = positions_where(together, it => it.window.priority is :critical or it.area is not none)
  if kept.size == windows.size or are_whole(site.surface, [:critical], together) { return together }
  replanned = joint_plan(site, kept.map(at => windows[at]))
  better_plan(site, [:critical], together, with_the_rest_hidden(windows, kept, replanned))
}

// Turns a plan of just the windows at the positions in `kept` into one of them all.
fn with_the_rest_hidden(windows: [Window], kept: [Size], plan: [Placement]) -> List<Placement> {
  claim result.map(placement => placement.window) == windows

  var placements = windows.map(window => Placement { window, area: none })
  for i, at in kept { placements[at].area = plan[i].area }
  placements
}

// Returns `together`, unless the favored windows do better in `apart`, which hides the lesser ones.
// Those then get what it leaves.
fn better_plan(
  site: Site,
  favored: [Priority],
  take together: List<Placement>,
  take apart: List<Placement>,
) -> List<Placement> {
  proved require apart.map(it => it.window) == together.map(it => it.window)
  proved require wastes_no_room(site.panels, site.dead, together)

  claim result.map(it => it.window) == (old together).map(it => it.window)
  claim wastes_no_room(site.panels, site.dead, result)

  if is_as_good(site.surface, favored, together, apart) { return together }
  if resumed(site, apart) is some(plan) and is_as_good(site.surface, favored, plan, apart) {
    return plan
  }

  show_the_hidden(site.surface, edit apart)
  bring_into_sight(site.surface, edit apart)
  apart
}

// Goes on from these placements, unless that's too much work. Windows that were moved step aside
// for the hidden ones where they can, and those then get what's left.
fn resumed(site: Site, placements: [Placement]) -> List<Placement>? {
  claim if result is some(plan) {
    plan.map(it => it.window) == placements.map(it => it.window)
      and wastes_no_room(site.panels, site.dead, plan)
  }

  working = try site.working
  with Effort = Allowance { steps: site.steps / 2 } {
    var draft = Draft(site.surface, working, placements.map(it => it.window), :on_glass)
    for at, placement in placements { draft.put(at, placement.area else continue) }
    finish(site.surface, working, draft)
  } catch TooMuchWork {} {
    none
  }
}

// Whether no plan could do better for the windows of these priorities.
fn are_whole(surface: Surface, priorities: [Priority], plan: [Placement]) -> Bool {
  plan.all(it => not priorities.has(it.window.priority) or is_whole(surface, it))
}

fn is_whole(surface: Surface, placement: Placement) -> Bool {
  area = placement.area else return false
  area.extent() == placement.window.area.extent()
    and surface.is_clear(area)
    and not is_buried(surface, placement.window, area)
}

// Whether `plan` has each window of these priorities that `rival` shows, as large and as well lit.
fn is_as_good(
  surface: Surface,
  priorities: [Priority],
  plan: [Placement],
  rival: [Placement],
) -> Bool {
  for at, placement in rival {
    if not priorities.has(placement.window.priority) { continue }
    wanted = placement.area else continue
    area = plan[at].area else return false
    if not wanted.extent().fits_in(area.extent()) { return false }
    if surface.is_clear(wanted) and not surface.is_clear(area) { return false }
    if is_buried(surface, placement.window, area)
        and not is_buried(surface, placement.window, wanted) {
      return false
    }
  }

  true
}
