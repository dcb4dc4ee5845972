// Rearranges a scene's windows around a wall's dead panels. The result depends only on the panels,
// which of them are dead, and the windows, so a wall that recovers goes back to how it was.
//
// - `fair_plan` makes one or more joint plans, so that lesser windows cost the others nothing.
// - `joint_plan` is `careful_plan`, or `quick_plan` if that's too much work.
// - touch_up.stet mends a plan afterwards, without listing the wall's rooms.
part planner/fair_plan, planner/careful_plan, planner/draft
part planner/quick_plan, planner/touch_up, planner/common

import ./effort { Allowance, Effort, TooMuchWork }
import ./layout { Layout, Placement, hides_critical }
import ./openings { is_clear_of }
import ./packing
import ./panel { Panel }
import ./rect { Extent, Rect }
import ./scene { Priority, Window }
import ./space { Space }
import ./surface { Edges, Surface, is_usable }
import ./vacancy { Vacancy }

// A careful plan gets about 150 ms, and `fair_plan` may spend four times that on a scene. A panel's
// death plans two scenes, and the current one again if it ends an automatic hold. All of that has
// to fit in the CPU time that main.stet allows a change.
const max_steps = 100_000_000

// `dead` is the outlines of the dead panels.
pub fn arrange(panels: [Panel], dead: [Rect], windows: [Window], steps: Int = max_steps) -> Layout {
  claim result.dead == dead
  claim result.windows() == windows
  claim hides_only_for_want_of_room(panels, result)

  placements = fair_plan(Site(panels, dead, steps), windows)
  Layout.checked(dead, placements) else panic("the planner keeps the rules of a layout")
}

// What every plan for one wall starts from. Each careful plan may take `steps`. `working` is none
// if just listing its rooms would take an eighth of that, since there are too many to plan with.
type Site { panels: List<Panel>, dead: List<Rect>, steps: Int, surface: Surface, working: Space? }
  claim every area: Rect {
    if is_usable(@panels, @dead, area) {
      @surface.is_clear(area)
        and @surface.shows(area)
        and (@working is not some(working) or working.is_free(area))
    }
  }

fn Site.new(panels: [Panel], dead: [Rect], steps: Int) -> Site {
  surface = Surface(panels, dead)
  working = with Effort = Allowance { steps: steps / 8 } {
    some(surface.working_space())
  } catch TooMuchWork {} {
    none
  }

  Site { panels, dead, steps, surface, working }
}

// Plans all of these windows together, carefully if that isn't too much work.
fn joint_plan(site: Site, windows: [Window]) -> List<Placement> {
  claim result.map(placement => placement.window) == windows
  claim wastes_no_room(site.panels, site.dead, result)

  careful_plan(site, windows) else quick_plan(site, windows)
}

// Whether each hidden window would have no place, even without the windows that give way to it.
pub spec fn hides_only_for_want_of_room(panels: [Panel], layout: Layout) -> Bool {
  wastes_no_room(panels, layout.dead, layout.placements)
}

spec fn wastes_no_room(panels: [Panel], dead: [Rect], placements: [Placement]) -> Bool {
  every at, placement in placements {
    if placement.area is none {
      every spot: Rect {
        not (is_usable(panels, dead, spot) and vacancy.could_take(placements, at, spot))
      }
    }
  }
}

// Whether the window at position `at` is shown, or else is hidden for want of room.
spec fn is_shown_if_possible(surface: Surface, placements: [Placement], at: Int) -> Bool {
  placements.get(at)?.area is not none or every spot: Rect {
    not (surface.is_clear(spot)
      and surface.shows(spot)
      and vacancy.could_take(placements, at, spot))
  }
}
