// The terms and the steps that more than one plan uses.
part of planner

// The priorities that are kept off dead panels, highest first.
const protected: List<Priority> = [:critical, :important]

// Returns the positions of the windows of these priorities, by priority and then in scene order.
fn by_rank(windows: [Window], priorities: [Priority]) -> List<Size> {
  priorities.flat_map(priority => positions_where(windows, it => it.priority == priority))
}

fn positions_where<T>(items: [T], is_wanted: fn(T) -> Bool) -> List<Size> {
  var found = List<Size>()
  for at, item in items {
    if is_wanted(item) { found.push(at) }
  }

  found
}

// Ways to fit the protected windows in, from the least upsetting to the most. They start out at
// full size, at half size or at their minimum, where they were arranged if they can. The last way
// packs them together at their minimum.
type Method = full_size | half_size | minimum_size | packed

const top_left = Rect { x: 0, y: 0, width: 1, height: 1 }

fn starting_size(window: Window, method: Method) -> Extent {
  (full, least) = (window.area.extent(), window.min_size)
  match method {
    :full_size => full
    :half_size => window.size_covering(Extent {
      width: max(full.width / 2, least.width),
      height: max(full.height / 2, least.height),
    })
    :minimum_size | :packed => window.smallest_size()
  }
}

// Whether a window that's put at `area` would be mostly behind frames or in gaps, though that isn't
// how it was arranged.
fn is_buried(surface: Surface, window: Window, area: Rect) -> Bool {
  area != window.area and surface.hides_most_of(area)
}

// A window may stay where it was arranged, even across dead panels, if nothing has taken its place.
fn may_stay(surface: Surface, placements: [Placement], at: Size) -> Bool {
  home = placements[at].window.area
  is_taken = placements.any(other => other.area is some(area) and area.overlaps(home))
  surface.shows(home) and not is_taken
}

fn keep_those_in_sight(surface: Surface, edit placements: List<Placement>, priority: Priority) {
  claim only_adds(old placements, placements)

  for at in 0..placements.size {
    if placements[at].window.priority == priority
        and placements[at].area is none
        and may_stay(surface, placements, at) {
      placements[at].area = placements[at].window.area
    }
  }
}

// Whether `after` is `before`, but for some hidden windows that have been placed.
spec fn only_adds(before: [Placement], after: [Placement]) -> Bool {
  after.size == before.size and every at, was in before {
    after[at].window == was.window and (was.area is none or after[at].area == was.area)
  }
}

// Returns a large place for a window, which may be the one that's `known` to suit it.
fn large_place(surface: Surface, window: Window, known: Rect?, taken: [Rect]) -> Rect? {
  home = window.area
  if is_open(surface, home, taken) { return home }
  if surface.easy_place(home.extent(), home, taken) is some(spot) { return spot }

  var best = if known is some(spot) and is_clear_of(spot, taken) {
    spot
  } else {
    try surface.easy_place(window.smallest_size(), home, taken)
  }

  // This narrows down the length of its longer side.
  var too_long = max(home.width, home.height)
  for _ in 0..6 {
    side = (max(best.width, best.height) * too_long).isqrt()
    size =
      window.size_within(Extent { width: side, height: side }) else panic("`best` is no larger")
    if surface.easy_place(size, home, taken) is some(spot) { best = spot } else { too_long = side }
  }

  best
}

fn is_open(surface: Surface, area: Rect, taken: [Rect]) -> Bool {
  is_clear_of(area, taken) and surface.is_clear(area) and surface.shows(area)
}
