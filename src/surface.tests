import random
import ./effort { Allowance, Effort }
import ./panel { Frame }
import ./rect { rect_at }

with Effort = Allowance { steps: 1_000_000_000 }

// A panel of 100 by 100, with a frame of 5.
fn panel_at(x: Int, y: Int) -> Panel {
  frame = Frame { top: 5, right: 5, bottom: 5, left: 5 }
  Panel { id: "a", x, y, width: 90, height: 90, frame }
}

test "a window may span a mounting gap, but not a hole" {
  expect Surface([panel_at(0, 0), panel_at(125, 0)], []).working_space().rooms
    == [rect_at(0, 0, 225, 100)]
  expect Surface([panel_at(0, 0), panel_at(126, 0)], []).working_space().rooms
    == [rect_at(0, 0, 100, 100), rect_at(126, 0, 100, 100)]
}

test "a missing corner is as unusable as a dead one" {
  three = [panel_at(0, 0), panel_at(100, 0), panel_at(0, 100)]
  corner = panel_at(100, 100)
  dead = List.filled(each(0, 1), corner.outline())
  panels = three.map(it => it) + dead.map(_ => corner)
  surface = Surface(panels, dead)
  expect surface.working_space().rooms == [rect_at(0, 0, 100, 200), rect_at(0, 0, 200, 100)]
  expect not surface.shows(corner.outline())
  expect surface.trimmed(rect_at(0, 0, 200, 100)) == rect_at(5, 5, 190, 90)
}

test "a tiny window isn't put behind a frame" {
  surface = Surface([panel_at(0, 0), panel_at(100, 0)], [])
  placed =
    surface.place_in(rect_at(0, 0, 200, 100), Extent { width: 4, height: 4 }, rect_at(98, 50, 4, 4))
  expect surface.shows(placed)
}

test "an area is clear just if one of the wall's rooms contains it" (seed: Int) {
  var rng = random.new(seed)
  panels =
    List.filled_by(9, i => panel_at(i % 3 * 140 + rng.below(40), i / 3 * 140 + rng.below(40)))
  dead = panels.filter(_ => rng.below(9) == 0).map(panel => panel.outline())
  surface = Surface(panels, dead)
  working = surface.working_space()
  for _ in 0..200 {
    area = rect_at(rng.below(420), rng.below(420), 1 + rng.below(150), 1 + rng.below(30))
    expect surface.is_clear(area) == working.is_free(area)
  }
}

fn bare_panel(outline: Rect) -> Panel {
  Panel { id: "a", x: outline.x, y: outline.y, width: outline.width, height: outline.height }
}

// Returns these panels with up to `count` more, of any shape, wherever they fit.
fn with_more(take panels: List<Panel>, count: Int, edit rng: random.Rng) -> List<Panel> {
  for _ in 0..count {
    outline = rect_at(rng.below(600), rng.below(600), 1 + rng.below(200), 1 + rng.below(200))
    if not panels.any(it => it.outline().overlaps(outline)) { panels.push(bare_panel(outline)) }
  }

  panels
}

test "a gap may be spanned just if it's at most a quarter of the shortest side beside it" {
  var rng = random.new(1)
  for _ in 0..3_000 {
    (left, gap) = (rect_at(100, 100, 20 + rng.below(200), 200), 1 + rng.below(60))
    right = rect_at(left.right() + gap, 100, 20 + rng.below(200), 200)
    between = rect_at(left.right(), 100, gap, 200)
    others = with_more([], 6, edit rng).filter(it => it.y > 400)
    surface = Surface([bare_panel(left), bare_panel(right)] + others, [])
    expect surface.is_clear(between) == (4 * gap <= min(min(left.width, right.width), 200))
  }
}

// Nine panels of 100 by 100, with gaps of up to 25. Each hangs up to 2 from its place on the grid.
fn uneven_grid(edit rng: random.Rng) -> List<Panel> {
  pitch = 102 + rng.below(22)
  List.filled_by(
    9,
    i => panel_at(100 + i % 3 * pitch + rng.below(3), 100 + i / 3 * pitch + rng.below(3)),
  )
}

test "a window may fill a wall that has small steps, whatever else is hung near it" {
  var rng = random.new(1)
  for _ in 0..3_000 {
    panels = uneven_grid(edit rng)
    whole = rect.bounds_of(panels.map(panel => panel.outline())) else panic("there are panels")
    expect Surface(with_more(panels, rng.below(20), edit rng), []).is_clear(whole)
  }
}

test "hanging another panel never takes a place from a window" {
  var rng = random.new(1)
  for _ in 0..1_000 {
    panels = with_more([panel_at(300, 300)], 30, edit rng)
    after = Surface(with_more(panels, 5, edit rng), [])
    expect Surface(panels, []).working_space().rooms.all(room => after.is_clear(room))
  }
}
