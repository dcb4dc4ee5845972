// The careful plan tries several drafts, keeps the one that shows the most, and lets its windows
// grow. Each step spends `Effort`, and may fail for want of it.
part of planner

// Returns none if it's too much work.
fn careful_plan(site: Site, windows: [Window]) -> List<Placement>? {
  claim if result is some(plan) {
    plan.map(it => it.window) == windows and wastes_no_room(site.panels, site.dead, plan)
  }

  working = try site.working
  with Effort = Allowance { steps: site.steps } {
    usual_or_packed(site.panels, site.surface, working, windows)
  } catch TooMuchWork {} {
    none
  }
}

// If a small wall's usual plan leaves a protected window out, this tries every packing.
fn usual_or_packed(
  panels: [Panel],
  surface: Surface,
  working: Space,
  windows: [Window],
) -> List<Placement> {
  usual = finish(surface, working, best_draft(surface, working, windows))
  if panels.size > packing.max_panels
      or not usual.any(placement => is_left_out(surface, placement)) {
    return usual
  }

  if packed_draft(surface, working, windows, protected) is some(draft) {
    return finish(surface, working, draft)
  }

  if not hides_critical(usual) { return usual }
  finish(surface, working, packed_draft(surface, working, windows, [:critical]) else return usual)
}

fn finish(surface: Surface, working: Space, take draft: Draft) -> List<Placement> {
  claim if succeeds {
    result.map(placement => placement.window) == (old draft).windows()
  }

  claim if succeeds { vacancy.is_none_left(surface, working, result) }

  // Each round shows one more window, at the cost only of lesser ones, so this ends. One is usual.
  loop {
    draft.grow()
    var finished = copy draft
    finished.place_the_rest()
    draft.fill(vacancy.find(surface, working, finished.placements) else return finished.placements)
  }
}

// Whether a protected window is hidden, or isn't wholly on working panels.
fn is_left_out(surface: Surface, placement: Placement) -> Bool {
  protected.has(placement.window.priority)
    and not (placement.area is some(area) and surface.is_clear(area))
}

// Returns the first draft that shows every protected window, or else the one that shows those that
// matter most.
fn best_draft(surface: Surface, working: Space, windows: [Window]) -> Draft {
  claim if succeeds { result.windows() == windows }

  ranked = by_rank(windows, protected)
  var best = Draft(surface, working, windows, :on_glass)
  for edges in Edges.all {
    for method in Method.all {
      var draft = Draft(surface, working, windows, edges)
      for priority in protected { draft.place_tier(priority, method) }
      if not draft.which_are_shown(ranked).has(false) { return draft }
      if draft.which_are_shown(ranked) > best.which_are_shown(ranked) { best = draft }
    }
  }

  // A window that could go elsewhere may be in the only place that would hold a later one.
  left_out = protected.flat_map(priority => best.waiting(priority))
  orders = [ranked, left_out + ranked.filter(at => not left_out.has(at))]
  for edges in Edges.all {
    for order in orders {
      for packing in Packing.all {
        var draft = Draft(surface, working, windows, edges)
        for at in order { draft.pack(at, packing) }
        if draft.which_are_shown(ranked) > best.which_are_shown(ranked) { best = draft }
      }
    }
  }

  best
}

// Returns a draft with every window of these priorities at its smallest, if they're few and can all
// fit. Any other important ones get what's left, before the first grow into it.
fn packed_draft(
  surface: Surface,
  working: Space,
  windows: [Window],
  priorities: [Priority],
) -> Draft? {
  claim if succeeds and result is some(draft) { draft.windows() == windows }

  ranked = by_rank(windows, priorities)
  if ranked.size > packing.max_windows { return none }
  sizes = ranked.map(at => windows[at].smallest_size())
  for edges in Edges.all {
    var draft = Draft(surface, working, windows, edges)
    places = packing.find(surface, draft.free, edges, sizes) else continue
    for i, at in ranked { draft.put(at, places[i]) }
    draft.place_tier(:important, :minimum_size)
    return draft
  }

  none
}
