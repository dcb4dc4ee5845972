// Rearranges a scene's windows around a wall's dead panels. The result depends only on the panels,
// which of them are dead, and the windows, so a wall that recovers goes back to how it was.
part fair_plan, quick_plan

import ./effort { Allowance, Effort, TooMuchWork }
import ./layout { Layout, Placement, hides_critical }
import ./openings { is_clear_of }
import ./packing
import ./panel { Panel }
import ./rect { Extent, Rect }
import ./scene { Priority, Window }
import ./space { Space }
import ./surface { Edges, Surface, is_usable }
import ./vacancy { Vacancy }

// A careful plan gets about 150 ms, and `fair_plan` may spend four times that on a scene. A panel's
// death plans two scenes, and the current one again if it ends an automatic hold. All of that has
// to fit in the CPU time that main.stet allows a change.
const max_steps = 100_000_000

// `dead` is the outlines of the dead panels.
pub fn arrange(panels: [Panel], dead: [Rect], windows: [Window], steps: Int = max_steps) -> Layout {
  claim result.dead == dead
  claim result.windows() == windows
  claim hides_only_for_want_of_room(panels, result)

  placements = fair_plan(Site(panels, dead, steps), windows)
  Layout.checked(dead, placements) else panic("the planner keeps the rules of a layout")
}

// What every plan for one wall starts from. Each careful plan may take `steps`. `working` is none
// if just listing its rooms would take an eighth of that, since there are too many to plan with.
type Site { panels: List<Panel>, dead: List<Rect>, steps: Int, surface: Surface, working: Space? }
  claim every area: Rect {
    if is_usable(@panels, @dead, area) {
      @surface.is_clear(area)
        and @surface.shows(area)
        and (@working is not some(working) or working.is_free(area))
    }
  }

fn Site.new(panels: [Panel], dead: [Rect], steps: Int) -> Site {
  surface = Surface(panels, dead)
  working = with Effort = Allowance { steps: steps / 8 } {
    some(surface.working_space())
  } catch TooMuchWork {} {
    none
  }

  Site { panels, dead, steps, surface, working }
}

// Plans all of these windows together, carefully if that isn't too much work.
fn joint_plan(site: Site, windows: [Window]) -> List<Placement> {
  claim result.map(placement => placement.window) == windows
  claim wastes_no_room(site.panels, site.dead, result)

  Site { panels, dead: _, steps, surface, working } = site
  with Effort = Allowance { steps } {
    careful_plan(panels, surface, working else fail TooMuchWork {}, windows)
  } catch TooMuchWork {} {
    var quick = quick_plan(surface, windows, best_reservations(panels, surface, windows))
    if hides_critical(quick)
        and packed_reservations(panels, surface, windows, [:critical]) is some(reserved) {
      quick = quick_plan(surface, windows, reserved)
    }

    bring_into_sight(surface, edit quick)
    quick
  }
}

fn careful_plan(
  panels: [Panel],
  surface: Surface,
  working: Space,
  windows: [Window],
) -> List<Placement> {
  usual = finish(surface, working, best_draft(surface, working, windows))
  if panels.size > packing.max_panels
      or not usual.any(placement => is_left_out(surface, placement)) {
    return usual
  }

  if packed_draft(surface, working, windows, protected) is some(draft) {
    return finish(surface, working, draft)
  }

  if not hides_critical(usual) { return usual }
  finish(surface, working, packed_draft(surface, working, windows, [:critical]) else return usual)
}

fn finish(surface: Surface, working: Space, take draft: Draft) -> List<Placement> {
  claim if succeeds {
    result.map(placement => placement.window) == (old draft).windows()
  }

  claim if succeeds { vacancy.is_none_left(surface, working, result) }

  // Each round shows one more window, at the cost only of lesser ones, so this ends. One is usual.
  loop {
    draft.grow()
    var finished = copy draft
    finished.place_the_rest()
    draft.fill(vacancy.find(surface, working, finished.placements) else return finished.placements)
  }
}

// Whether a protected window is hidden, or isn't wholly on working panels.
fn is_left_out(surface: Surface, placement: Placement) -> Bool {
  protected.has(placement.window.priority)
    and not (placement.area is some(area) and surface.is_clear(area))
}

// Whether a window that's put at `area` would be mostly behind frames or in gaps, though that isn't
// how it was arranged.
fn is_buried(surface: Surface, window: Window, area: Rect) -> Bool {
  area != window.area and surface.hides_most_of(area)
}

// Whether each hidden window would have no place, even without the windows that give way to it.
pub spec fn hides_only_for_want_of_room(panels: [Panel], layout: Layout) -> Bool {
  wastes_no_room(panels, layout.dead, layout.placements)
}

spec fn wastes_no_room(panels: [Panel], dead: [Rect], placements: [Placement]) -> Bool {
  every at, placement in placements {
    if placement.area is none {
      every spot: Rect {
        not (is_usable(panels, dead, spot) and vacancy.could_take(placements, at, spot))
      }
    }
  }
}

// The priorities that are kept off dead panels, highest first.
const protected: List<Priority> = [:critical, :important]

// Returns the positions of the windows of these priorities, by priority and then in scene order.
fn by_rank(windows: [Window], priorities: [Priority]) -> List<Size> {
  priorities.flat_map(priority => positions_where(windows, it => it.priority == priority))
}

fn positions_where<T>(items: [T], is_wanted: fn(T) -> Bool) -> List<Size> {
  var found = List<Size>()
  for at, item in items {
    if is_wanted(item) { found.push(at) }
  }

  found
}

// Ways to fit the protected windows in, from the least upsetting to the most. They start out at
// full size, at half size or at their minimum, where they were arranged if they can. The last way
// packs them together at their minimum.
type Method = full_size | half_size | minimum_size | packed

// Whether windows are packed from the top of the wall, or from its left.
type Packing = in_rows | in_columns

const top_left = Rect { x: 0, y: 0, width: 1, height: 1 }

// Returns the first draft that shows every protected window, or else the one that shows those that
// matter most.
fn best_draft(surface: Surface, working: Space, windows: [Window]) -> Draft {
  claim if succeeds { result.windows() == windows }

  ranked = by_rank(windows, protected)
  var best = Draft(surface, working, windows, :on_glass)
  for edges in Edges.all {
    for method in Method.all {
      var draft = Draft(surface, working, windows, edges)
      for priority in protected { draft.place_tier(priority, method) }
      if not draft.which_are_shown(ranked).has(false) { return draft }
      if draft.which_are_shown(ranked) > best.which_are_shown(ranked) { best = draft }
    }
  }

  // A window that could go elsewhere may be in the only place that would hold a later one.
  left_out = protected.flat_map(priority => best.waiting(priority))
  orders = [ranked, left_out + ranked.filter(at => not left_out.has(at))]
  for edges in Edges.all {
    for order in orders {
      for packing in Packing.all {
        var draft = Draft(surface, working, windows, edges)
        for at in order { draft.pack(at, packing) }
        if draft.which_are_shown(ranked) > best.which_are_shown(ranked) { best = draft }
      }
    }
  }

  best
}

// Returns a draft with every window of these priorities at its smallest, if they're few and can all
// fit. Any other important ones get what's left, before the first grow into it.
fn packed_draft(
  surface: Surface,
  working: Space,
  windows: [Window],
  priorities: [Priority],
) -> Draft? {
  claim if succeeds and result is some(draft) { draft.windows() == windows }

  ranked = by_rank(windows, priorities)
  if ranked.size > packing.max_windows { return none }
  sizes = ranked.map(at => windows[at].smallest_size())
  for edges in Edges.all {
    var draft = Draft(surface, working, windows, edges)
    places = packing.find(surface, draft.free, edges, sizes) else continue
    for i, at in ranked { draft.put(at, places[i]) }
    draft.place_tier(:important, :minimum_size)
    return draft
  }

  none
}

// A layout in the making. `free` is the `usable` part of the wall, less the windows that have been
// placed.
type Draft {
  surface: read Surface,
  edges: Edges,
  placements: List<Placement>,
  usable: Space,
  free: Space,
}
  claim every method { @windows() == (old self).windows() }

spec fn Draft.windows(self) -> [Window] { @placements.map(placement => placement.window) }

fn Draft.new(surface: Surface, working: Space, windows: [Window], edges: Edges) -> Draft {
  placements = windows.map(window => Placement { window, area: none })
  smallest = Extent {
    width: windows.map(window => window.min_size.width).min() else 1,
    height: windows.map(window => window.min_size.height).min() else 1,
  }

  usable = working.for_at_least(smallest)
  Draft { surface, edges, placements, usable, free: usable }
}

fn Draft.which_are_shown(self, positions: [Size]) -> List<Bool> {
  positions.map(at => @placements[at].area is not none)
}

fn Draft.put(edit self, at: Size, area: Rect) {
  @placements[at].area = area
  @free.remove(area)
}

// Puts a window at `area`, unless it would be buried there and one panel could show it whole.
fn Draft.put_in_sight(edit self, at: Size, area: Rect) {
  window = @placements[at].window
  if not is_buried(@surface, window, area) { return @put(at, area) }

  Effort.spend(4 * @surface.search_steps() * @placements.size)
  taken = @placements.filter_map(it => it.area)
  homes = Priority.all
    .flat_map(priority => @waiting(priority))
    .filter(other => other != at)
    .map(other => @placements[other].window.area)

  spot = @surface.place_on_one_panel(area.extent(), window.area, taken + homes)
    else @surface.place_on_one_panel(area.extent(), window.area, taken)
    else area
  @put(at, spot)
}

// The only new rooms are those that take in some of the window's area.
fn Draft.lift(edit self, at: Size) {
  vacated = @placements[at].area.take() else panic("only a window that's placed is lifted")
  var opened = @usable.around(vacated)
  for placement in @placements {
    opened.remove(placement.area else continue)
    opened = opened.around(vacated)
  }

  @free.add(opened)
}

// Returns the positions of the windows of this priority.
fn Draft.tier(self, priority: Priority) -> List<Size> {
  positions_where(@placements, placement => placement.window.priority == priority)
}

fn Draft.waiting(self, priority: Priority) -> List<Size> {
  @tier(priority).filter(at => @placements[at].area is none)
}

fn Draft.can_take(self, area: Rect) -> Bool {
  Effort.spend(@free.rooms.size + @surface.search_steps())
  @free.is_free(area) and @surface.shows(area)
}

fn Draft.place_tier(edit self, priority: Priority, method: Method) {
  if method is :packed {
    for at in @waiting(priority) { @pack(at, :in_rows) }
    return
  }

  // Windows that can stay go first, so that one dead panel doesn't set them all moving.
  for at in @waiting(priority) {
    window = @placements[at].window
    size = starting_size(window, method)
    corner = Rect { ..window.area, width: size.width, height: size.height }
    if @can_take(corner) { @put(at, corner) }
  }

  for at in @waiting(priority) {
    @put(at, @best_spot(at, starting_size(@placements[at].window, method)) else continue)
  }
}

// Puts a window at its minimum size, as near to the top left as it will go.
fn Draft.pack(edit self, at: Size, packing: Packing) {
  window = @placements[at].window
  found = @first_spot(@free, window, window.smallest_size(), top_left, spot => {
    if packing is :in_rows { (spot.y, spot.x) } else { (spot.x, spot.y) }
  })

  if found is some(spot) { @put(at, spot) }
}

// Gives windows back the room that turned out not to be needed. One that moves may leave room for
// another. After the first round, a window moves only to grow, to come into sight or to go home, so
// this ends.
fn Draft.grow(edit self) {
  var least_gain = 0
  loop {
    before = @placements.map(placement => placement.area)
    for priority in protected { @grow_tier(priority, least_gain) }
    if @placements.map(placement => placement.area) == before { return }
    least_gain = 1
  }
}

// Windows that can return to their own places do so first, before another grows into one.
fn Draft.grow_tier(edit self, priority: Priority, least_gain: Int) {
  for may_go_elsewhere in [false, true] {
    for at in @tier(priority) {
      area = @placements[at].area else continue
      window = copy @placements[at].window
      if area == window.area { continue }

      @lift(at)
      if @can_take(window.area) {
        @put(at, window.area)
      } else if may_go_elsewhere
          and @best_spot(at, window.area.extent()) is some(spot)
          and spot.size() - area.size() >= least_gain {
        @put_in_sight(at, spot)
      } else if may_go_elsewhere {
        @put_in_sight(at, area)
      } else {
        @put(at, area)
      }
    }
  }
}

// Moving one window can open a place for another that had none. The windows that give way to it
// start again from their minimums.
fn Draft.fill(edit self, found: Vacancy) {
  for at in 0..@placements.size {
    if @placements[at].area is some(area) and area.overlaps(found.spot) { @lift(at) }
  }

  @put(found.at, found.spot)
  for priority in protected { @place_tier(priority, :minimum_size) }
}

// Gives what's left to the normal windows, and to any others that found no room.
fn Draft.place_the_rest(edit self) {
  for priority in protected { @relocate_waiting(priority) }
  for at in @waiting(:important) + @waiting(:normal) { @keep_if_in_sight(at) }
  @relocate_waiting(:normal)
}

fn Draft.relocate_waiting(edit self, priority: Priority) {
  for edges in Edges.all {
    @edges = edges
    for at in @waiting(priority) {
      @put_in_sight(at, @best_spot(at, @placements[at].window.area.extent()) else continue)
    }
  }
}

fn Draft.keep_if_in_sight(edit self, at: Size) {
  if may_stay(@surface, @placements, at) { @put(at, @placements[at].window.area) }
}

// A window may stay where it was arranged, even across dead panels, if nothing has taken its place.
fn may_stay(surface: Surface, placements: [Placement], at: Size) -> Bool {
  home = placements[at].window.area
  is_taken = placements.any(other => other.area is some(area) and area.overlaps(home))
  surface.shows(home) and not is_taken
}

// Returns where a window can be largest, up to `limit`. Between places that are as good, it prefers
// one that takes no room from the windows still waiting, or failing that from the higher ones.
fn Draft.best_spot(self, at: Size, limit: Extent) -> Rect? {
  window = @placements[at].window
  var best = try @largest_spot(@free, window, limit)
  var unwanted = @free.for_at_least(best.extent()), homes = List<Rect>()
  for priority in Priority.all {
    for other in @waiting(priority) {
      if other != at { homes.push(@placements[other].window.area) }
    }

    // Most of those are nowhere near, so this takes out just the ones that are in the way.
    var spot = best
    while homes.find_where(home => home.overlaps(spot)) is some(in_the_way) {
      unwanted.remove(homes.swap_remove(in_the_way))
      spot = @largest_spot(unwanted, window, limit) else return best
      if spot.size() < best.size() { return best }
    }

    best = spot
  }

  best
}

// Of the largest places for a window in `space`, returns the nearest to its own.
fn Draft.largest_spot(self, space: Space, window: Window, limit: Extent) -> Rect? {
  home = window.area
  @first_spot(space, window, limit, home, spot => (-spot.size(), spot.squared_distance(home)))
}

// Each room that a window fits in offers it one place. This returns the one with the lowest `rank`.
fn Draft.first_spot(
  self,
  space: Space,
  window: Window,
  limit: Extent,
  near: Rect,
  rank: fn(Rect) -> (Int, Int),
) -> Rect? {
  Effort.spend(200 + 20 * space.rooms.size)
  var first: Rect? = none
  for whole in space.rooms {
    // Trimming a room looks at every panel, so skip one that wouldn't win even with its frames.
    at_most = window.size_within(whole.extent().at_most(limit)) else continue
    if first is some(rival) and rank(whole.nearest(at_most, near)) >= rank(rival) { continue }

    Effort.spend(4 * @surface.search_steps())
    trimmed = @surface.trimmed(whole) else continue
    room = if @edges is :on_glass { trimmed } else { whole }
    size = window.size_within(room.extent().at_most(limit)) else continue
    spot = @surface.place_in(room, size, near)
    if first is not some(rival) or rank(spot) < rank(rival) { first = spot }
  }

  first
}

fn starting_size(window: Window, method: Method) -> Extent {
  (full, least) = (window.area.extent(), window.min_size)
  match method {
    :full_size => full
    :half_size => window.size_covering(Extent {
      width: max(full.width / 2, least.width),
      height: max(full.height / 2, least.height),
    })
    :minimum_size | :packed => window.smallest_size()
  }
}
