// The careful plan's moves. A draft knows all of the wall's free rooms, so it can pick the best.
part of planner

// A layout in the making. `free` is the `usable` part of the wall, less the windows that have been
// placed.
type Draft {
  surface: read Surface,
  edges: Edges,
  placements: List<Placement>,
  usable: Space,
  free: Space,
}
  claim every method { @windows() == (old self).windows() }

spec fn Draft.windows(self) -> [Window] { @placements.map(placement => placement.window) }

fn Draft.new(surface: Surface, working: Space, windows: [Window], edges: Edges) -> Draft {
  placements = windows.map(window => Placement { window, area: none })
  smallest = Extent {
    width: windows.map(window => window.min_size.width).min() else 1,
    height: windows.map(window => window.min_size.height).min() else 1,
  }

  usable = working.for_at_least(smallest)
  Draft { surface, edges, placements, usable, free: usable }
}

fn Draft.which_are_shown(self, positions: [Size]) -> List<Bool> {
  positions.map(at => @placements[at].area is not none)
}

fn Draft.put(edit self, at: Size, area: Rect) {
  @placements[at].area = area
  @free.remove(area)
}

// Puts a window at `area`, unless it would be buried there and one panel could show it whole.
fn Draft.put_in_sight(edit self, at: Size, area: Rect) {
  window = @placements[at].window
  if not is_buried(@surface, window, area) { return @put(at, area) }

  Effort.spend(4 * @surface.search_steps() * @placements.size)
  taken = @placements.filter_map(it => it.area)
  homes = Priority.all
    .flat_map(priority => @waiting(priority))
    .filter(other => other != at)
    .map(other => @placements[other].window.area)

  spot = @surface.place_on_one_panel(area.extent(), window.area, taken + homes)
    else @surface.place_on_one_panel(area.extent(), window.area, taken)
    else area
  @put(at, spot)
}

// The only new rooms are those that take in some of the window's area.
fn Draft.lift(edit self, at: Size) {
  vacated = @placements[at].area.take() else panic("only a window that's placed is lifted")
  var opened = @usable.around(vacated)
  for placement in @placements {
    opened.remove(placement.area else continue)
    opened = opened.around(vacated)
  }

  @free.add(opened)
}

// Returns the positions of the windows of this priority.
fn Draft.tier(self, priority: Priority) -> List<Size> {
  positions_where(@placements, placement => placement.window.priority == priority)
}

fn Draft.waiting(self, priority: Priority) -> List<Size> {
  @tier(priority).filter(at => @placements[at].area is none)
}

fn Draft.can_take(self, area: Rect) -> Bool {
  Effort.spend(@free.rooms.size + @surface.search_steps())
  @free.is_free(area) and @surface.shows(area)
}

fn Draft.place_tier(edit self, priority: Priority, method: Method) {
  if method is :packed {
    for at in @waiting(priority) { @pack(at, :in_rows) }
    return
  }

  // Windows that can stay go first, so that one dead panel doesn't set them all moving.
  for at in @waiting(priority) {
    window = @placements[at].window
    size = starting_size(window, method)
    corner = Rect { ..window.area, width: size.width, height: size.height }
    if @can_take(corner) { @put(at, corner) }
  }

  for at in @waiting(priority) {
    @put(at, @best_spot(at, starting_size(@placements[at].window, method)) else continue)
  }
}

// Whether windows are packed from the top of the wall, or from its left.
type Packing = in_rows | in_columns

// Puts a window at its minimum size, as near to the top left as it will go.
fn Draft.pack(edit self, at: Size, packing: Packing) {
  window = @placements[at].window
  found = @first_spot(@free, window, window.smallest_size(), top_left, spot => {
    if packing is :in_rows { (spot.y, spot.x) } else { (spot.x, spot.y) }
  })

  if found is some(spot) { @put(at, spot) }
}

// Gives windows back the room that turned out not to be needed. One that moves may leave room for
// another. After the first round, a window moves only to grow, to come into sight or to go home, so
// this ends.
fn Draft.grow(edit self) {
  var least_gain = 0
  loop {
    before = @placements.map(placement => placement.area)
    for priority in protected { @grow_tier(priority, least_gain) }
    if @placements.map(placement => placement.area) == before { return }
    least_gain = 1
  }
}

// Windows that can return to their own places do so first, before another grows into one.
fn Draft.grow_tier(edit self, priority: Priority, least_gain: Int) {
  for may_go_elsewhere in [false, true] {
    for at in @tier(priority) {
      area = @placements[at].area else continue
      window = copy @placements[at].window
      if area == window.area { continue }

      @lift(at)
      if @can_take(window.area) {
        @put(at, window.area)
      } else if may_go_elsewhere
          and @best_spot(at, window.area.extent()) is some(spot)
          and spot.size() - area.size() >= least_gain {
        @put_in_sight(at, spot)
      } else if may_go_elsewhere {
        @put_in_sight(at, area)
      } else {
        @put(at, area)
      }
    }
  }
}

// Moving one window can open a place for another that had none. The windows that give way to it
// start again from their minimums.
fn Draft.fill(edit self, found: Vacancy) {
  for at in 0..@placements.size {
    if @placements[at].area is some(area) and area.overlaps(found.spot) { @lift(at) }
  }

  @put(found.at, found.spot)
  for priority in protected { @place_tier(priority, :minimum_size) }
}

// Gives what's left to the normal windows, and to any others that found no room.
fn Draft.place_the_rest(edit self) {
  for priority in protected { @relocate_waiting(priority) }
  for at in @waiting(:important) + @waiting(:normal) { @keep_if_in_sight(at) }
  @relocate_waiting(:normal)
}

fn Draft.relocate_waiting(edit self, priority: Priority) {
  for edges in Edges.all {
    @edges = edges
    for at in @waiting(priority) {
      @put_in_sight(at, @best_spot(at, @placements[at].window.area.extent()) else continue)
    }
  }
}

fn Draft.keep_if_in_sight(edit self, at: Size) {
  if may_stay(@surface, @placements, at) { @put(at, @placements[at].window.area) }
}

// Returns where a window can be largest, up to `limit`. Between places that are as good, it prefers
// one that takes no room from the windows still waiting, or failing that from the higher ones.
fn Draft.best_spot(self, at: Size, limit: Extent) -> Rect? {
  window = @placements[at].window
  var best = try @largest_spot(@free, window, limit)
  var unwanted = @free.for_at_least(best.extent()), homes = List<Rect>()
  for priority in Priority.all {
    for other in @waiting(priority) {
      if other != at { homes.push(@placements[other].window.area) }
    }

    // Most of those are nowhere near, so this takes out just the ones that are in the way.
    var spot = best
    while homes.find_where(home => home.overlaps(spot)) is some(in_the_way) {
      unwanted.remove(homes.swap_remove(in_the_way))
      spot = @largest_spot(unwanted, window, limit) else return best
      if spot.size() < best.size() { return best }
    }

    best = spot
  }

  best
}

// Of the largest places for a window in `space`, returns the nearest to its own.
fn Draft.largest_spot(self, space: Space, window: Window, limit: Extent) -> Rect? {
  home = window.area
  @first_spot(space, window, limit, home, spot => (-spot.size(), spot.squared_distance(home)))
}

// Each room that a window fits in offers it one place. This returns the one with the lowest `rank`.
fn Draft.first_spot(
  self,
  space: Space,
  window: Window,
  limit: Extent,
  near: Rect,
  rank: fn(Rect) -> (Int, Int),
) -> Rect? {
  Effort.spend(200 + 20 * space.rooms.size)
  var first: Rect? = none
  for whole in space.rooms {
    // Trimming a room looks at every panel, so skip one that wouldn't win even with its frames.
    at_most = window.size_within(whole.extent().at_most(limit)) else continue
    if first is some(rival) and rank(whole.nearest(at_most, near)) >= rank(rival) { continue }

    Effort.spend(4 * @surface.search_steps())
    trimmed = @surface.trimmed(whole) else continue
    room = if @edges is :on_glass { trimmed } else { whole }
    size = window.size_within(room.extent().at_most(limit)) else continue
    spot = @surface.place_in(room, size, near)
    if first is not some(rival) or rank(spot) < rank(rival) { first = spot }
  }

  first
}
