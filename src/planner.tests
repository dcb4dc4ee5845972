import random
import tasks
import ./panel { Frame }
import ./rect { rect_at }
import ./scene { Picture }

// Panels of 100 by 100, frame included, row by row.
fn grid(columns: Int, rows: Int, frame_width: Int = 0) -> List<Panel> {
  frame = Frame { top: frame_width, right: frame_width, bottom: frame_width, left: frame_width }
  side = 100 - 2 * frame_width
  List.filled_by(columns * rows, i => {
    Panel {
      id: "p{i}",
      x: i % columns * 100,
      y: i / columns * 100,
      width: side,
      height: side,
      frame,
    }
  })
}

// A window that may shrink to `least` percent of its width and its height.
fn window(priority: Priority, area: Rect, least: Int = 50) -> Window {
  Window {
    id: "w",
    picture: Picture { source: "map", width: 1000, height: 1000 },
    priority,
    area,
    min_size: Extent {
      width: (area.width * least).ceil_div(100),
      height: (area.height * least).ceil_div(100),
    },
  }
}

fn cell(column: Int, row: Int = 0) -> Rect { rect_at(100 * column, 100 * row, 100, 100) }

fn areas(panels: [Panel], dead: [Rect], windows: [Window], steps: Int = max_steps) -> List<Rect?> {
  arrange(panels, dead, windows, steps).placements.map(placement => placement.area)
}

// With no steps to spend, a wall gets the quick plan.
fn either_plan() -> Int { each(max_steps, 0) }

test "a critical window moves to an empty panel, though a nearer one has only a normal window" {
  windows = [window(:critical, cell(0)), window(:normal, cell(1)), window(:normal, cell(3))]
  expect areas(grid(4, 1), [cell(0)], windows) == [some(cell(2)), some(cell(1)), some(cell(3))]
}

test "a critical window takes the place of a normal one before that of an important one" {
  windows = [window(:critical, cell(0)), window(:important, cell(1)), window(:normal, cell(2))]
  expect areas(grid(3, 1), [cell(0)], windows) == [some(cell(2)), some(cell(1)), none]
}

test "a window keeps its shape as it shrinks, and its edges stay on the glass" {
  windows = [window(:critical, rect_at(0, 0, 200, 100), least: 40)]
  expect areas(grid(2, 1, frame_width: 5), [cell(0)], windows) == [some(rect_at(105, 5, 90, 45))]
}

test "with no room to move, a critical window is hidden and any other stays" {
  whole = rect_at(0, 0, 200, 100)
  expect areas(grid(2, 1), [cell(0)], [window(:critical, whole, least: 51)]) == [none]
  expect areas(grid(2, 1), [cell(0)], [window(:important, whole, least: 51)]) == [some(whole)]
  expect areas(grid(2, 1), [cell(0)], [window(:normal, whole)]) == [some(whole)]
}

test "a normal window that's pushed aside shrinks into what's left" {
  windows = [window(:normal, rect_at(100, 0, 200, 100)), window(:critical, cell(0))]
  expect areas(grid(3, 1), [cell(0)], windows) == [some(rect_at(200, 0, 100, 50)), some(cell(1))]
}

test "everything is hidden on a wall that's all dead" {
  expect areas(grid(1, 1), [cell(0)], [window(each(Priority.all), cell(0))]) == [none]
}

test "two critical windows share the last panel, though one of them could have kept it" {
  windows = [window(:critical, cell(0)), window(:critical, cell(1))]
  placed = areas(grid(2, 1), [cell(each(0, 1))], windows)
  expect placed.all(area => area?.extent() == Extent { width: 50, height: 50 })
}

test "shrunk windows leave their spare room in one piece, for a normal window to use" {
  windows = [window(:critical, cell(0)), window(:normal, cell(1)), window(:important, cell(2))]
  expect areas(grid(3, 1), [cell(0), cell(2)], windows).all(area => area is not none)
}

test "a critical window shrinks for an important one, and never for a normal one" {
  critical = window(:critical, cell(1), least: 70)
  shared_panel = areas(grid(2, 1), [cell(0)], [window(:important, cell(0), least: 30), critical])
  expect shared_panel.map(area => area?.width) == [some(30), some(70)]

  expect areas(grid(2, 1), [cell(0)], [window(:normal, cell(0), least: 1), critical])
    == [none, some(cell(1))]
}

test "on a full wall, only one neighbor makes room" {
  windows = List.filled_by(16, i => window(:critical, cell(i % 4, i / 4), least: 25))
  placements = arrange(grid(4, 4), [cell(1, 1)], windows).placements
  expect placements.all(placement => placement.area is some(area) and area.width >= 50)
  expect placements.count(placement => placement.area != placement.window.area) == 2
}

test "windows shrink for each other, though their minimums don't have their shape" {
  min_size = Extent { width: 50, height: 1 }
  windows =
    [0, 100].map(x => Window { ..window(:critical, rect_at(x, 0, 100, each(99, 100))), min_size })
  expect areas(grid(2, 1), [cell(each(0, 1))], windows).all(area => area is not none)
}

test "windows that can't shrink are packed together to make room" {
  windows = [50, 175, 300].map(x => window(:critical, rect_at(x, 0, 100, 100), least: 100))
  expect areas(grid(4, 1), [cell(3)], windows) == [some(cell(0)), some(cell(1)), some(cell(2))]
}

test "a small window steps aside, if it's in the only place where a large one fits" {
  large = window(each(Priority.critical, Priority.important), rect_at(200, 0, 200, 100), least: 100)
  expect areas(grid(4, 1), [cell(2)], [window(:critical, cell(0)), large])
    == [some(cell(3)), some(rect_at(0, 0, 200, 100))]
}

// Packing in rows puts the strip across the square's only place, and the strip then goes home.
test "a critical window isn't hidden while an important one takes the room that's left" {
  windows = [
    window(:critical, rect_at(50, 0, 100, 50), least: 100),
    window(:important, rect_at(0, 0, 25, 75), least: 100),
    window(:critical, rect_at(150, 75, 150, 25), least: 100),
    window(:critical, rect_at(175, 0, 75, 75), least: 100),
  ]

  placed = areas(grid(3, 1), [cell(0)], windows)
  expect placed[3] == rect_at(100, 0, 75, 75) and placed[1] == rect_at(275, 0, 25, 75)
}

test "a window doesn't stay shrunk once a later one has moved out of its way" {
  windows = [
    window(:important, rect_at(184, 103, 162, 154), least: 70),
    window(:normal, rect_at(41, 63, 126, 51)),
    window(:important, rect_at(52, 179, 95, 117), least: 25),
  ]

  placed = areas(grid(4, 3), [cell(0), cell(2), cell(2, 2)], windows)
  expect [0, 2].all(i => placed[i]?.extent() == windows[i].area.extent())
}

test "a window goes behind the frames before it's hidden" {
  windows = [window(each(Priority.all), cell(0), least: 100)]
  expect areas(grid(2, 1, frame_width: 5), [cell(0)], windows) == [some(cell(1))]
}

test "between equals that can't both be shown, the one that's listed first is" {
  windows = [window(:critical, cell(0), least: 100), window(:critical, cell(1), least: 100)]
  expect areas(grid(2, 1), [cell(each(0, 1))], windows).map(area => area is none) == [false, true]
}

// Generated walls are 4 by 3. Their windows are on a grid of 25, so they often share an edge.
type Fate = working | also_working | dead | missing
type Column = Int where 0 <= it <= 15
type Row = Int where 0 <= it <= 11
type Span = Int where 1 <= it <= 8
type Percent = Int where 1 <= it <= 100
data Wish { priority: Priority, x: Column, y: Row, width: Span, height: Span, least: Percent }

fn windows_for(wishes: [Wish]) -> List<Window> {
  var windows = List<Window>()
  for wish in wishes {
    width = min(wish.width, 16 - wish.x)
    height = min(wish.height, 12 - wish.y)
    area = rect_at(25 * wish.x, 25 * wish.y, 25 * width, 25 * height)
    if windows.any(other => other.area.overlaps(area)) { continue }
    windows.push(window(wish.priority, area, wish.least))
  }

  windows
}

fn panels_where(fates: [Fate; 12], test_fate: fn(Fate) -> Bool) -> List<Panel> {
  var found = List<Panel>()
  for i, panel in grid(4, 3, frame_width: 4) {
    if test_fate(fates[i]) { found.push(panel) }
  }

  found
}

test "a healthy wall shows a scene just as it was arranged" (wishes: List<Wish>) {
  windows = windows_for(wishes)
  expect areas(grid(4, 3, frame_width: 4), [], windows, either_plan())
    == windows.map(window => some(window.area))
}

test "whichever panels are dead or missing, what's shown can be seen" (
  fates: [Fate; 12],
  wishes: List<Wish>,
) {
  panels = panels_where(fates, fate => fate is not :missing)
  if panels.is_empty() { return }
  dead = panels_where(fates, fate => fate is :dead).map(panel => panel.outline())
  dark = panels_where(fates, fate => fate is :dead | :missing).map(panel => panel.outline())
  working = panels_where(fates, fate => fate is :working | :also_working)
  windows = windows_for(wishes)

  placements = arrange(panels, dead, windows, either_plan()).placements
  expect placements.map(placement => placement.window) == windows
  for placement in placements {
    area = placement.area else continue
    home = placement.window.area
    expect working.any(panel => panel.glass().overlaps(area))
    if placement.window.priority is :critical or area != home {
      expect rect_at(0, 0, 400, 300).contains(area)
        and not dark.any(outline => outline.overlaps(area))
    }

    skew = (area.width * home.height - area.height * home.width).abs()
    expect skew < max(home.width, home.height)
  }
}

// This tries every place on the grid of 25, for the smallest square that the window allows.
test "the first critical window is hidden only if no working area could hold it" (
  fates: [Fate; 12],
  wishes: List<Wish>,
  side: Span,
  least: Span,
) {
  dead = panels_where(fates, fate => fate is :dead | :missing).map(panel => panel.outline())
  length = 25 * min(side, least)
  first = Window {
    ..window(:critical, rect_at(0, 0, 25 * side, 25 * side)),
    min_size: Extent { width: length, height: 1 },
  }

  others = windows_for(wishes).filter(other => not other.area.overlaps(first.area))
  var could_fit = false
  for x in 0..=400 - length by 25 {
    for y in 0..=300 - length by 25 {
      if not dead.any(outline => outline.overlaps(rect_at(x, y, length, length))) {
        could_fit = true
      }
    }
  }

  placed = areas(grid(4, 3, frame_width: 4), dead, [first] + others, either_plan())
  expect (placed[0] is not none) == could_fit
}

test "the other windows never cost the first critical one its place" (
  fates: [Fate; 12],
  wishes: List<Wish>,
) {
  dead = panels_where(fates, fate => fate is :dead).map(panel => panel.outline())
  windows = windows_for(wishes)
  together = arrange(grid(4, 3), dead, windows).placements
  first = together.first_where(placement => placement.window.priority is :critical) else return
  alone = arrange(grid(4, 3), dead, [first.window]).placements[0]
  expect (first.area is none) == (alone.area is none)
}

// Every place on a grid of 50 where a window of this size would be clear of dead panels.
fn places_for(size: Extent, dead: [Rect]) -> List<Rect> {
  var places = List<Rect>()
  for x in 0..=400 - size.width by 50 {
    for y in 0..=300 - size.height by 50 { places.push(rect_at(x, y, size.width, size.height)) }
  }

  places.filter(place => not dead.any(outline => outline.overlaps(place)))
}

test "two windows that matter are both on working panels, if there's any way for them to be" {
  var rng = random.new(1)
  for _ in 0..10_000 {
    dead = List.filled_by(rng.below(7), _ => cell(rng.below(4), rng.below(3)))
    pair = List.filled_by(2, _ => {
      (width, height) = (1 + rng.below(6), 1 + rng.below(5))
      area = rect_at(50 * rng.below(9 - width), 50 * rng.below(7 - height), 50 * width, 50 * height)
      window(protected[rng.below(2)], area, least: 100)
    })

    if pair[0].area.overlaps(pair[1].area) { continue }
    places = pair.map(it => places_for(it.min_size, dead))
    could_fit = places[0].any(one => places[1].any(other => not one.overlaps(other)))
    placed = areas(grid(4, 3, frame_width: 4), dead, pair)
    expect placed.all(it => it is some(area) and not dead.any(outline => outline.overlaps(area)))
      == could_fit
  }
}

// A wall of up to 16 panels, which is small enough to look at a unit at a time. `dark` is its dead
// panels, and every bare square that's too large for a gap, even if it sticks out from the wall.
data SmallWall { panels: List<Panel>, dead: List<Rect>, bounds: Rect, dark: List<Rect> }

// Half of these are even grids. The others have panels of mixed sizes, frames, gaps and holes.
fn SmallWall.new(edit rng: random.Rng) -> SmallWall {
  columns = 2 + rng.below(4)
  play = if rng.below(2) == 0 { 1 } else { 3 }
  panels = List.filled_by(columns * (1 + rng.below(16 / columns)), i => {
    (left, top, edge) = (rng.below(play), rng.below(play), rng.below(play))
    Panel {
      id: "p{i}",
      x: i % columns * 7 + left,
      y: i / columns * 7 + top,
      width: 7 - left - 2 * edge,
      height: 7 - top - 2 * edge,
      frame: Frame { top: edge, right: edge, bottom: edge, left: edge },
    }
  })

  outlines = panels.map(panel => panel.outline())
  dead = outlines.filter(_ => rng.below(5) == 0)
  bounds = rect.bounds_of(outlines) else panic("there are panels")
  var dark = copy dead
  for x in bounds.x..=bounds.right() {
    for y in bounds.y..=bounds.bottom() {
      // Every panel is 5 to 7 units across, so 2 is over a quarter, and no step is small enough.
      square = rect_at(max(x - 1, 0), max(y - 1, 0), min(x + 1, 2), min(y + 1, 2))
      if not outlines.any(outline => outline.overlaps(square)) { dark.push(square) }
    }
  }

  SmallWall { panels, dead, bounds, dark }
}

fn SmallWall.can_show(self, area: Rect) -> Bool {
  @bounds.contains(area)
    and not @dark.any(place => place.overlaps(area))
    and @panels.any(panel => panel.glass().overlaps(area))
}

// Returns up to four places that can all be used at once. Most are grown until they're a tight fit.
fn SmallWall.tight_packing(self, edit rng: random.Rng) -> List<Rect> {
  var places = List<Rect>()
  for _ in 0..12 {
    seed = rect_at(rng.below(@bounds.right()), rng.below(@bounds.bottom()), 1, 1)
    if places.size < 4 and @can_show(seed) and not places.has(seed) { places.push(seed) }
  }

  for i in 0..places.size {
    for _ in 0..[0, 20, 60, 120][rng.below(4)] {
      Rect { x, y, width, height } = places[i]
      larger = match rng.below(4) {
        0 if x > 0 => rect_at(x - 1, y, width + 1, height)
        1 if y > 0 => rect_at(x, y - 1, width, height + 1)
        2 => rect_at(x, y, width + 1, height)
        else => rect_at(x, y, width, height + 1)
      }

      if @can_show(larger) and places.count(it => it.overlaps(larger)) == 1 { places[i] = larger }
    }
  }

  places
}

// The windows are cut from a packing, so they're known to fit, and then arranged anywhere else.
fn expect_all_are_packed(seed: Int, steps: Int) {
  var rng = random.new(seed), windows = List<Window>()
  wall = SmallWall(edit rng)
  var places = wall.tight_packing(edit rng)
  rng.shuffle(edit places)
  for place in places + [rect_at(0, 0, 3, 3), rect_at(0, 0, 5, 2)] {
    priority = if windows.size < places.size { protected[rng.below(2)] } else { :normal }
    scale = 1 + rng.below(2)
    var area = rect_at(rng.below(20), rng.below(20), scale * place.width, scale * place.height)
    while windows.any(other => other.area.overlaps(area)) { area.y += 1 }
    windows.push(Window { ..window(priority, area), min_size: place.extent() })
  }

  placed = areas(wall.panels, wall.dead, windows, steps)
  expect placed[..places.size].all(it => it is some(area) and wall.can_show(area))
}

test "on a small wall, up to four windows that matter are all shown if they can all fit" (
  seed: Int,
) {
  expect_all_are_packed(seed, either_plan())
}

test "no packing is missed on 10,000 small walls" {
  set_time_limit(2m)
  steps = either_plan()
  for seed in 0..10_000 { expect_all_are_packed(seed, steps) }
}

// The critical windows are cut from a packing too, but come among many others that may not fit.
fn expect_critical_ones_are_packed(seed: Int, steps: Int, others: Int? = none) {
  var rng = random.new(seed), windows = List<Window>()
  wall = SmallWall(edit rng)
  var wanted = wall.tight_packing(edit rng).map(place => (Priority.critical, place.extent()))
  for _ in 0..(others else [1, 2, 5, 12][rng.below(4)]) {
    size = Extent { width: 1 + rng.below(12), height: 1 + rng.below(12) }
    wanted.push((if rng.below(4) == 0 { :normal } else { :important }, size))
  }

  rng.shuffle(edit wanted)
  for (priority, min_size) in wanted {
    scale = 1 + rng.below(2)
    var area =
      rect_at(rng.below(20), rng.below(20), scale * min_size.width, scale * min_size.height)
    while windows.any(other => other.area.overlaps(area)) { area.y += 1 }
    windows.push(Window { ..window(priority, area), min_size })
  }

  for placement in arrange(wall.panels, wall.dead, windows, steps).placements {
    if placement.window.priority is :critical {
      expect placement.area is some(area) and wall.can_show(area)
    }
  }
}

test "on a small wall, up to four critical windows are shown if they can fit by themselves" (
  seed: Int,
) {
  expect_critical_ones_are_packed(seed, either_plan())
}

test "no packing of the critical windows is missed on 5,000 small walls" {
  set_time_limit(2m)
  steps = either_plan()
  for seed in 0..5_000 { expect_critical_ones_are_packed(seed, steps) }
}

test "the critical windows are packed in good time among sixty others" {
  set_time_limit(2m)
  (steps, limits) = (either_plan(), tasks.Limits { cpu: :total(250ms) })
  for seed in 0..300 {
    tasks.isolated(limits: limits, () => expect_critical_ones_are_packed(seed, steps, others: 60))
  }
}

test "critical windows that are packed by themselves still shrink for the important ones" {
  windows = [
    window(:critical, cell(1, 1), least: 50),
    window(:critical, rect_at(0, 0, 300, 100), least: 100),
    window(:critical, rect_at(0, 200, 300, 100), least: 100),
    window(:important, cell(0, 1), least: 100),
    window(:important, cell(2, 1), least: 50),
  ]

  expect areas(grid(3, 3), [cell(0, 2)], windows, either_plan()).all(area => area is not none)
}

test "critical windows that are all shown aren't packed for an important one that has no room" {
  windows = [
    window(:critical, rect_at(125, 25, 50, 50)),
    window(:important, rect_at(0, 100, 300, 100), least: 100),
  ]

  expect areas(grid(3, 2), [cell(0), cell(1, 1)], windows, either_plan())
    == windows.map(it => some(it.area))
}

// Generated lists are mostly short, so this fills a wall with windows of any shape and minimum.
fn crowd(edit rng: random.Rng) -> List<Window> {
  var windows = List<Window>()
  for _ in 0..40 {
    (width, height) = (30 + rng.below(150), 30 + rng.below(150))
    area = rect_at(rng.below(401 - width), rng.below(301 - height), width, height)
    if windows.any(other => other.area.overlaps(area)) { continue }
    min_size = Extent { width: 1 + rng.below(width), height: 1 + rng.below(height) }
    windows.push(Window { ..window(Priority.all[rng.below(3)], area), min_size })
  }

  windows
}

// A grid of up to 24 panels, of which some are dead, and a scene that fills much of it.
data Room { panels: List<Panel>, dead: List<Rect>, windows: List<Window> }

fn Room.new(seed: Int) -> Room {
  var rng = random.new(seed), windows = List<Window>()
  (columns, rows, step) = (2 + rng.below(5), 1 + rng.below(4), [25, 50, 100][rng.below(3)])
  (across, down) = (columns * 100 / step, rows * 100 / step)
  for _ in 0..4 + rng.below(20) {
    (width, height) = (1 + rng.below(across / 2 + 1), 1 + rng.below(min(down, 200 / step)))
    (x, y) = (rng.below(across - width + 1), rng.below(down - height + 1))
    area = rect_at(step * x, step * y, step * width, step * height)
    if windows.any(other => other.area.overlaps(area)) { continue }
    windows.push(window(Priority.all[rng.below(3)], area, [25, 50, 100][rng.below(3)]))
  }

  panels = grid(columns, rows, frame_width: [0, 4, 20][rng.below(3)])
  dead = panels.filter(_ => rng.below(4) == 0).map(panel => panel.outline())
  Room { panels, dead, windows }
}

// Expects each window of these priorities to be shown, and as large, wherever it would be if the
// scene lacked the lesser ones.
fn Room.expect_no_loss(self, priorities: [Priority], steps: Int, is_lesser: fn(Placement) -> Bool) {
  others = arrange(@panels, @dead, @windows, steps).placements.filter(it => not is_lesser(it))
  for i, without in areas(@panels, @dead, others.map(it => it.window), steps) {
    if priorities.has(others[i].window.priority) and without is some(wanted) {
      expect others[i].area is some(area) and wanted.extent().fits_in(area.extent())
    }
  }
}

// With this many steps, some of a room's plans are careful and others are quick.
fn any_plan() -> Int { each(max_steps, 60_000, 0) }

test "normal windows never cost the others their places or their sizes" {
  set_time_limit(2m)
  steps = any_plan()
  for seed in 0..10_000 {
    Room(seed).expect_no_loss(protected, steps, it => it.window.priority is :normal)
  }

  for seed in 0..2_000 {
    Room.with_tickers(seed).expect_no_loss(protected, steps, it => it.window.priority is :normal)
  }
}

test "important windows that end up hidden never cost a critical one its place or its size" {
  set_time_limit(2m)
  steps = any_plan()
  for seed in 0..10_000 {
    Room(seed).expect_no_loss([:critical], steps, it => {
      it.window.priority is :important and it.area is none
    })
  }
}

// The first two windows need planning without the normal ones, and that moves the third onto the
// last.
test "a normal window keeps its place, though another had to give up its own" {
  windows = [
    window(:important, rect_at(0, 0, 200, 100), least: 100),
    window(:critical, cell(2)),
    window(:critical, rect_at(500, 100, 100, 50), least: 100),
    window(:normal, cell(3), least: 100),
    window(:normal, rect_at(600, 100, 100, 50), least: 100),
  ]

  panels =
    grid(4, 1) + [5, 6, 7].map(x => Panel { id: "q", x: 100 * x, y: 100, width: 100, height: 50 })
  placed = areas(panels, [cell(0), windows[2].area], windows)
  expect [0, 1, 2].all(i => placed[i]?.extent() == windows[i].area.extent())
  expect placed[3] is none and placed[4] == windows[4].area
}

test "lifting a window leaves the rooms that there'd be if it had never been placed" (seed: Int)
    with Effort = Allowance { steps: max_steps } {
  var rng = random.new(seed)
  windows = crowd(edit rng)
  lifted = rng.below(windows.size)
  dead = [cell(rng.below(4), rng.below(3))]
  surface = Surface(grid(4, 3), dead)
  working = surface.working_space()
  var draft = Draft(surface, working, windows, :on_glass)
  var without = Draft(surface, working, windows, :on_glass)
  for i, window in windows {
    draft.put(i, window.area)
    if i != lifted { without.put(i, window.area) }
  }

  draft.lift(lifted)
  expect draft.free.rooms.size == without.free.rooms.size
  expect without.free.rooms.all(room => draft.free.rooms.has(room))
}

// Scales a window up from nothing, a unit of its longer side at a time, until it's large enough.
fn smallest(window: Window) -> Extent {
  (full, least) = (window.area, window.min_size)
  longer = max(full.width, full.height)
  for step in 1..=longer {
    (width, height) = (full.width * step / longer, full.height * step / longer)
    if width >= least.width and height >= least.height { return Extent { width, height } }
  }

  panic("a window's minimum fits in its area")
}

// A free place can be slid up and to the left until it meets something, so this tries just those.
fn has_room(
  size: Extent,
  obstacles: [Rect],
  working: [Panel],
  bounds: Rect = Rect { x: 0, y: 0, width: 400, height: 300 },
) -> Bool {
  for x in [bounds.x] + obstacles.map(it => it.right()) {
    for y in [bounds.y] + obstacles.map(it => it.bottom()) {
      spot = rect_at(x, y, size.width, size.height)
      if bounds.contains(spot)
          and not obstacles.any(it => it.overlaps(spot))
          and working.any(panel => panel.glass().overlaps(spot)) {
        return true
      }
    }
  }

  false
}

fn expect_nobody_is_overlooked(seed: Int, steps: Int = max_steps) {
  var rng = random.new(seed)
  var fates = [Fate.working; 12]
  for edit fate in fates { fate = Fate.all[rng.below(4)] }
  panels = panels_where(fates, fate => fate is not :missing)
  if panels.is_empty() { return }
  dead = panels_where(fates, fate => fate is :dead).map(panel => panel.outline())
  dark = panels_where(fates, fate => fate is :dead | :missing).map(panel => panel.outline())
  working = panels_where(fates, fate => fate is :working | :also_working)

  placements = arrange(panels, dead, crowd(edit rng), steps).placements
  for position, placement in placements {
    window = placement.window
    if placement.area is some(area) {
      if window.priority is :normal or not dark.any(it => it.overlaps(area)) { continue }
    }

    // A hidden window that isn't normal also comes before the later ones of its own priority.
    has_first_pick = placement.area is none and window.priority is not :normal
    peers = if has_first_pick { placements[..position] } else { placements[..] }
    rivals = placements.filter(other => Int(other.window.priority) < Int(window.priority))
      + peers.filter(other => other != placement and other.window.priority == window.priority)

    expect not has_room(smallest(window), dark + rivals.filter_map(other => other.area), working)
  }
}

test "no window is hidden, nor an important one left in the dark, while a lower one has its room" (
  seed: Int,
) {
  expect_nobody_is_overlooked(seed, either_plan())
}

test "nobody is overlooked in 3,000 crowds, or in those that once failed" {
  for seed in 0..3_000 { expect_nobody_is_overlooked(seed) }
  for seed in [13898, 14609, 17485, 18345, 28076] { expect_nobody_is_overlooked(seed) }

  // In these, a place opens up only after every packing has been tried.
  for seed in [26250, 39473, 48958, 70715] { expect_nobody_is_overlooked(seed) }
}

test "the quick plan overlooks nobody in 3,000 crowds" {
  for seed in 0..3_000 { expect_nobody_is_overlooked(seed, steps: 0) }
}

// Up to 16 panels with wide frames and gaps, and a scene with many thin windows.
fn Room.with_tickers(seed: Int) -> Room {
  var rng = random.new(seed), windows = List<Window>()
  (columns, rows, gap) = (1 + rng.below(4), 1 + rng.below(4), rng.below(26))
  panels = grid(columns, rows, frame_width: rng.below(20))
    .map(it => Panel { ..it, x: it.x + it.x / 100 * gap, y: it.y + it.y / 100 * gap })

  for _ in 0..4 + rng.below(40) {
    [width, height] =
      List.filled_by(2, _ => 2 + rng.below([20, 110][rng.below(2)])) else panic("there are two")
    area = rect_at(rng.below(100 * columns), rng.below(100 * rows), width, height)
    if windows.any(other => other.area.overlaps(area)) { continue }
    windows.push(window(Priority.all[rng.below(3)], area, [25, 50, 100][rng.below(3)]))
  }

  dead = panels.filter(_ => rng.below(3) == 0).map(panel => panel.outline())
  Room { panels, dead, windows }
}

// A moved or shrunk window may be mostly out of sight only if no panel has empty glass for it. A
// normal window doesn't keep a higher one from that.
fn Room.expect_all_can_be_read(self, steps: Int) {
  working = @panels.filter(panel => not @dead.has(panel.outline()))
  placements = arrange(@panels, @dead, @windows, steps).placements
  for placement in placements {
    area = placement.area else continue
    drawn = working.sum(panel => panel.glass().intersection(area)?.size() else 0)
    if area == placement.window.area or 2 * drawn >= area.size() { continue }

    taken = placements
      .filter(
        it => it != placement
          and (it.window.priority is not :normal or placement.window.priority is :normal)
      )
      .filter_map(it => it.area)

    for panel in working {
      expect not has_room(
        area.extent(),
        taken.filter(it => it.overlaps(panel.glass())),
        working,
        panel.glass(),
      )
    }
  }
}

test "no window is put mostly out of sight while a panel could show it whole" {
  set_time_limit(2m)
  steps = any_plan()
  for seed in 0..3_000 { Room.with_tickers(seed).expect_all_can_be_read(steps) }
}

// A row of panels with gaps that may be spanned. Each ends somewhere short of y 300, and the bare
// wall below it is outside, but for a step of up to a fiftieth of its shortest side.
test "no window is put off a ragged edge, however shallow the notch is" {
  steps = either_plan()
  for seed in 0..2_000 {
    var rng = random.new(seed)
    (gap, depth) = (rng.below(26), [3, 12, 40, 200][rng.below(4)])
    panels = List.filled_by(4, i => Panel {
      id: "p",
      x: i * (100 + gap),
      y: 0,
      width: 100,
      height: 300 - rng.below(depth),
    })

    outside = panels.map(panel => rect_at(panel.x, panel.height + 2, 100, 400))
    dead = panels.filter(_ => rng.below(4) == 0).map(panel => panel.outline())
    windows = windows_for(List.filled_by(8, _ => Wish {
      priority: Priority.all[rng.below(3)],
      x: rng.below(16),
      y: 8 + rng.below(4),
      width: 1 + rng.below(8),
      height: 1 + rng.below(4),
      least: 1 + rng.below(100),
    }))

    for placement in arrange(panels, dead, windows, steps).placements {
      area = placement.area else continue
      if placement.window.priority is :critical or area != placement.window.area {
        expect not outside.any(place => place.overlaps(area))
      }
    }
  }
}

test "in the quick plan too, just one neighbor makes room on a full wall" {
  windows = List.filled_by(16, i => window(:critical, cell(i % 4, i / 4), least: 25))
  placed = areas(grid(4, 4), [cell(1, 1)], windows, steps: 0)
  expect placed.all(it => it is some(area) and area.width >= 50)
  expect windows.count(window => placed.has(window.area)) == 14
}

test "the quick plan packs no windows that could all stay where they are" {
  windows = [
    window(:critical, rect_at(0, 25, 25, 25), least: 1),
    window(:critical, rect_at(0, 0, 25, 25), least: 81),
  ]
  expect areas(grid(4, 3, frame_width: 4), [], windows, steps: 0)
    == windows.map(it => some(it.area))
}

test "the quick plan gives a window nearly all the room that there is" {
  windows = [window(:critical, rect_at(0, 0, 400, 400), least: 1), window(:normal, cell(4))]
  placed = areas(grid(5, 4), [cell(0), cell(4, 3)], windows, steps: 0)
  expect placed[0] is some(area) and 280 <= area.width <= 300
}

// These panels have no frames, since a window may also shrink to keep its edges off those.
test "only a dead panel or another window that matters keeps one from its place or its size" {
  var rng = random.new(1)
  for _ in 0..3_000 {
    dead = List.filled_by(rng.below(5), _ => cell(rng.below(4), rng.below(3)))
    placements = arrange(grid(4, 3), dead, crowd(edit rng)).placements
    mattering = placements.filter(placement => placement.window.priority is not :normal)
    for placement in placements {
      home = placement.window.area
      if placement.area == home { continue }

      rivals = mattering.filter(other => other != placement).filter_map(other => other.area)
      if placement.window.priority is :normal {
        expect rivals.any(it => it.overlaps(home))
          or grid(4, 3).all(panel => dead.has(panel.outline()) or not panel.glass().overlaps(home))
      } else {
        expect (dead + rivals).any(it => it.overlaps(home))
        expect placement.area?.extent() == home.extent()
          or not has_room(home.extent(), dead + rivals, grid(4, 3))
      }
    }
  }
}

// Odd sizes and mixed panels are where rounding would show. `arrange` panics if it breaks a rule.
test "any windows can be arranged on any panels" (
  offered: List<(Panel, Bool)>,
  wanted: List<Window>,
) {
  var panels = List<Panel>(), dead = List<Rect>(), windows = List<Window>()
  for (panel, is_dead) in offered {
    if panels.any(other => other.outline().overlaps(panel.outline())) { continue }
    panels.push(panel)
    if is_dead { dead.push(panel.outline()) }
  }

  for window in wanted {
    if not windows.any(other => other.area.overlaps(window.area)) { windows.push(window) }
  }

  if not panels.is_empty() { _ = arrange(panels, dead, windows, either_plan()) }
}

// Arranges 64 windows on 256 panels that hang unevenly, which leaves many free rectangles.
fn arrange_the_largest(seed: Int) {
  var rng = random.new(seed), windows = List<Window>()
  (play, percent_dead) = (1 + rng.below(120), 1 + rng.below(30))
  panels = List.filled_by(256, i => Panel {
    id: "p{i}",
    x: i % 16 * (1000 + play) + rng.below(play),
    y: i / 16 * (1000 + play) + rng.below(play),
    width: 1000,
    height: 1000,
  })

  while windows.size < 64 {
    (width, height) = (50 + rng.below(3000), 50 + rng.below(3000))
    area = rect_at(rng.below(16_000 - width), rng.below(16_000 - height), width, height)
    if windows.any(other => other.area.overlaps(area)) { continue }
    least = if rng.below(4) == 0 { 100 } else { 1 }
    windows.push(window(protected[rng.below(2)], area, least))
  }

  var dead = panels.map(panel => panel.outline())
  rng.shuffle(edit dead)
  _ = arrange(panels, dead[..256 * percent_dead / 100], windows)
}

// A panel's death rearranges two scenes, and every check-in waits for that.
test "the largest scene is arranged on the largest wall in good time" {
  seed = each(0..20)
  tasks.isolated(limits: tasks.Limits { cpu: :total(250ms) }, () => arrange_the_largest(seed))
}

// Walls of 256 panels that have as many free rectangles, or as many holes, as could be contrived.
type Shape = staircase | diamond | hourglass | two_diagonals | comb | sloping_grid | scattered

fn outlines_of(shape: Shape, edit rng: random.Rng) -> List<Rect> {
  (long, columns) = (8_000 + rng.below(60_000), 1 << rng.below(9))
  (play, slope) = (1 + rng.below(300), rng.below(8))
  List.filled_by(256, i => {
    from_middle = (i - 128).abs()
    match shape {
      :staircase => rect_at(100 * i, 100 * i, long, 100)
      :diamond => rect_at(100 * from_middle, 100 * i, 26_000 - 200 * from_middle, 100)
      :hourglass => rect_at(12_800 - 100 * from_middle, 100 * i, 400 + 200 * from_middle, 100)
      :two_diagonals => rect_at(100 * (255 - i), 100 * i + i / 128 * long, 100, 100)
      :comb if i < 128 => rect_at(0, 200 * i, 10_000 + i, 100)
      :comb => rect_at(200 * i, i, 100, 25_600)
      :sloping_grid => {
        (column, row) = (i % columns, i / columns)
        rect_at(
          column * (1000 + play) + row * slope + rng.below(play),
          row * (1000 + play) + column * slope + rng.below(play),
          1000,
          1000,
        )
      }
      :scattered => {
        (x, y) = (i % 16 * 2000 + rng.below(1000), i / 16 * 2000 + rng.below(1000))
        rect_at(x, y, 50 + rng.below(950), 50 + rng.below(950))
      }
    }
  })
}

// Returns such a wall, which may be mirrored, turned on its side or listed in any order.
fn odd_wall(shape: Shape, edit rng: random.Rng) -> List<Panel> {
  var outlines = outlines_of(shape, edit rng)
  if rng.below(2) == 0 {
    outlines = outlines.map(it => Rect { ..it, x: 400_000 - it.right() })
  }

  if rng.below(2) == 0 {
    outlines = outlines.map(it => rect_at(it.y, it.x, it.height, it.width))
  }

  if rng.below(2) == 0 { rng.shuffle(edit outlines) }
  outlines.map(it => Panel { id: "p", x: it.x, y: it.y, width: it.width, height: it.height })
}

// Divides `bounds` into 64 windows, from upright strips to flat ones.
fn full_scene(bounds: Rect, edit rng: random.Rng) -> List<Window> {
  columns = 1 << rng.below(7)
  (width, height) = (bounds.width / columns, bounds.height * columns / 64)
  (priorities, least) = (1 + rng.below(3), [0, 0, 5, 30][rng.below(4)])
  List.filled_by(64, i => {
    area = rect_at(bounds.x + i % columns * width, bounds.y + i / columns * height, width, height)
    min_size = Extent { width: max(1, width * least / 100), height: max(1, height * least / 100) }
    Window { ..window(Priority.all[rng.below(priorities)], area), min_size }
  })
}

// A test counts this work as about six times what the built program takes. test/run.stet has the
// real limit, which main.stet sets.
fn expect_in_good_time(shape: Shape, seed: Int) {
  var rng = random.new(seed)
  panels = odd_wall(shape, edit rng)
  outlines = panels.map(panel => panel.outline())
  percent_dead = [0, 1, 10, 50][rng.below(4)]
  dead = outlines.filter(_ => rng.below(100) < percent_dead)
  windows = full_scene(rect.bounds_of(outlines) else panic("there are panels"), edit rng)

  // The quick plan is timed by itself too, since any wall might come to need it.
  (steps, limit) = each((max_steps, 2s), (0, 350ms))
  limits = tasks.Limits { cpu: :total(limit) }
  _ = tasks.isolated(limits: limits, () => arrange(panels, dead, windows, steps))
}

test "any scene is arranged in good time on a wall of any shape" (shape: Shape, seed: Int) {
  set_time_limit(2m)
  expect_in_good_time(shape, seed)
}

test "each shape of wall is arranged in good time" {
  set_time_limit(2m)
  expect_in_good_time(each(Shape.all), each(0..6))
}
