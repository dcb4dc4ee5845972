// Rearranges a scene's windows around a wall's dead panels. The result depends only on the panels,
// which of them are dead, and the windows, so a wall that recovers goes back to how it was.
import ./layout { Layout, Placement }
import ./panel { Panel }
import ./rect { Extent, Rect }
import ./scene { Priority, Window }
import ./space { Space }
import ./surface { Surface }

// `dead` is the outlines of the dead panels.
pub fn arrange(panels: [Panel], dead: [Rect], windows: [Window]) -> Layout {
  claim result.dead == dead

  surface = Surface(panels, dead)
  var draft = Draft(surface, windows)
  for priority in protected { draft.place_tier(priority) }
  draft.place_the_rest()
  Layout.checked(dead, draft.placements) else panic("the planner keeps the rules of a layout")
}

// The priorities that are kept off dead panels, highest first.
const protected: List<Priority> = [:critical, :important]

// A layout in the making. `free` is the working surface, less the windows that have been placed.
type Draft { surface: read Surface, placements: List<Placement>, free: Space }

fn Draft.new(surface: Surface, windows: [Window]) -> Draft {
  placements = windows.map(window => Placement { window, area: none })
  Draft { surface, placements, free: surface.working }
}

fn Draft.put(edit self, at: Size, area: Rect) {
  @placements[at].area = area
  @free.remove(area)
}

// Returns the positions of the windows of this priority that have no place yet.
fn Draft.waiting(self, priority: Priority) -> List<Size> {
  var found = List<Size>()
  for at, placement in @placements {
    if placement.window.priority == priority and placement.area is none { found.push(at) }
  }

  found
}

// Windows that can stay go first, so that one dead panel doesn't set them all moving.
fn Draft.place_tier(edit self, priority: Priority) {
  for at in @waiting(priority) {
    home = @placements[at].window.area
    if @free.is_free(home) and @surface.shows(home) { @put(at, home) }
  }

  for at in @waiting(priority) { @relocate(at) }
}

// Gives what's left to the normal windows, and to any others that found no room.
fn Draft.place_the_rest(edit self) {
  for at in @waiting(:important) { @keep_if_in_sight(at) }
  for at in @waiting(:normal) { @keep_if_in_sight(at) }
  for at in @waiting(:normal) { @relocate(at) }
}

// Leaves a window where it was arranged, even across dead panels, if nothing has taken its place.
fn Draft.keep_if_in_sight(edit self, at: Size) {
  home = @placements[at].window.area
  is_taken = @placements.any(other => other.area is some(area) and area.overlaps(home))
  if @surface.shows(home) and not is_taken { @put(at, home) }
}

// Puts a window wherever it can be largest. Between places that are as good, it prefers one that no
// other window is waiting for, and then one that only normal windows are.
fn Draft.relocate(edit self, at: Size) {
  window = @placements[at].window
  var best = @best_spot(@free, window) else return
  var unwanted = copy @free
  for priority in Priority.all {
    others = @waiting(priority).filter(other => other != at)
    if others.is_empty() { continue }
    for other in others { unwanted.remove(@placements[other].window.area) }
    spot = @best_spot(unwanted, window) else break
    if spot.size() < best.size() { break }
    best = spot
  }

  @put(at, best)
}

// Returns the largest place for a window in `space`, and of those the nearest to its own.
fn Draft.best_spot(self, space: Space, window: Window) -> Rect? {
  spots = space.rooms.filter_map(whole_room => {
    if not window.min_size.fits_in(whole_room.extent()) { return none }
    room = try @surface.trimmed(whole_room)
    @surface.place_in(room, try size_within(window, room.extent()), window.area)
  })

  spots.min_by(spot => (-spot.size(), spot.squared_distance(window.area)))
}

// Returns the largest size within `limit` that keeps a window's shape, to the nearest wall unit
// below, or none if that's under its minimum.
fn size_within(window: Window, limit: Extent) -> Extent? {
  claim if result is some(size) {
    window.min_size.fits_in(size) and size.fits_in(limit) and size.fits_in(window.area.extent())
  }

  full = window.area.extent()
  if full.fits_in(limit) { return full }

  (width, height) = if limit.width * full.height <= limit.height * full.width {
    (limit.width, limit.width * full.height / full.width)
  } else {
    (limit.height * full.width / full.height, limit.height)
  }

  if width < window.min_size.width or height < window.min_size.height { return none }
  Extent { width, height }
}
