import random
import ./effort { Allowance, Effort }
import ./panel { Frame }

with Effort = Allowance { steps: 1_000_000 }

fn at(x: Int, y: Int, width: Int, height: Int) -> Rect { Rect { x, y, width, height } }

// A panel of 100 by 100, with a frame of 5.
fn panel_at(x: Int, y: Int) -> Panel {
  frame = Frame { top: 5, right: 5, bottom: 5, left: 5 }
  Panel { id: "a", x, y, width: 90, height: 90, frame }
}

test "a window may span a mounting gap, but not a hole" {
  expect working_space([panel_at(0, 0), panel_at(125, 0)], []).rooms == [at(0, 0, 225, 100)]
  expect working_space([panel_at(0, 0), panel_at(126, 0)], []).rooms
    == [at(0, 0, 100, 100), at(126, 0, 100, 100)]
}

test "a missing corner is as unusable as a dead one" {
  three = [panel_at(0, 0), panel_at(100, 0), panel_at(0, 100)]
  corner = panel_at(100, 100)
  dead = List.filled(each(0, 1), corner.outline())
  panels = three.map(it => it) + dead.map(_ => corner)
  surface = Surface(panels, dead)
  expect working_space(panels, dead).rooms == [at(0, 0, 100, 200), at(0, 0, 200, 100)]
  expect not surface.shows(corner.outline())
  expect surface.trimmed(at(0, 0, 200, 100)) == at(5, 5, 190, 90)
}

test "a tiny window isn't put behind a frame" {
  surface = Surface([panel_at(0, 0), panel_at(100, 0)], [])
  placed = surface.place_in(at(0, 0, 200, 100), Extent { width: 4, height: 4 }, at(98, 50, 4, 4))
  expect surface.shows(placed)
}

test "an area is clear just if one of the wall's rooms contains it" (seed: Int) {
  var rng = random.new(seed)
  panels =
    List.filled_by(9, i => panel_at(i % 3 * 140 + rng.below(40), i / 3 * 140 + rng.below(40)))
  dead = panels.filter(_ => rng.below(9) == 0).map(panel => panel.outline())
  (surface, working) = (Surface(panels, dead), working_space(panels, dead))
  for _ in 0..200 {
    area = at(rng.below(420), rng.below(420), 1 + rng.below(150), 1 + rng.below(30))
    expect surface.is_clear(area) == working.is_free(area)
  }
}
