// Frames, gaps, holes, and steps in the wall's edge.
import server/scenarios { TestClient }
import ../panel { Panel }
import ../rect { Extent, Rect }
import ../scene { Window }
import ../setup { Setup }
import ../main { with_server }
import ./calls { fail_in_turn, outcomes, set_up_again, shown, tiles, wall_showing }
import ./samples { exact, flexible, hd_cells, hd_grid, hd_panels, normal }

// How many of a window's pixels these players are told to draw.
fn pixels_drawn(players: [TestClient], id: Str) -> Int {
  players
    .flat_map(player => tiles(player))
    .filter(tile => tile.window == id)
    .sum(tile => tile.crop.size())
}

test "a window isn't moved behind frames or into a gap while a panel is empty" with scenarios {
  (pitch, edge, rows) = each((1160, 40, 90), (1300, 10, 200))
  with_server(() => {
    windows = [
      exact("map", edge, pitch + edge, 1920, 1070),
      exact("ticker", edge, edge, 1920, rows),
    ]
    players = wall_showing(hd_panels([(0, 0), (0, pitch), (0, 2 * pitch)], edge), windows)
    fail_in_turn(players, [0])
    expect outcomes() == ["as_arranged", "moved"]
    expect pixels_drawn(players[2..], "ticker") == 1920 * rows
  })
}

// Two panels in a column, and an upright one beside them that ends 240 short of their foot.
fn wall_with_a_short_side() -> Setup {
  var setup = hd_panels([(0, 0), (0, 1080), (1920, 0)])
  setup.panels[2].rotation = 90
  setup
}

test "a critical window that hangs off the wall's edge is moved onto it" with scenarios {
  with_server(() => {
    ticker = Window {
      ..exact("ticker", 0, 1960, 3000, 200),
      min_size: Extent { width: 1500, height: 100 },
    }

    players = wall_showing(wall_with_a_short_side(), [ticker])
    expect outcomes() == ["moved"] and pixels_drawn(players, "ticker") == 3000 * 200
  })
}

test "a normal window that hangs off the wall's edge is reported" with scenarios {
  with_server(() => {
    news = normal(exact("news", 1900, 1960, 1100, 200))
    _ = wall_showing(wall_with_a_short_side(), [news])
    expect outcomes() == ["obscured"]
  })
}

test "a window isn't moved into a notch in the wall's edge" with scenarios {
  with_server(() => {
    var setup = hd_grid(3, 1)
    for seat in [0, 2] { setup.panels[seat].height = 1200 }
    players = wall_showing(setup, [exact("ticker", 3840, 1070, 1920, 130)])
    fail_in_turn(players, [2])
    expect outcomes() == ["moved"] and pixels_drawn(players[..2], "ticker") == 1920 * 130
  })
}

test "a small step in the wall's edge doesn't disturb a window" with scenarios {
  with_server(() => {
    _ = wall_showing(hd_panels([(0, 0), (1920, 20)]), [exact("map", 0, 0, 3840, 1100)])
    expect outcomes() == ["as_arranged"]
  })
}

test "a step in the wall's edge may be up to a fiftieth of a panel's shortest side" with scenarios {
  (step, outcome) = each((21, "as_arranged"), (22, "hidden"))
  with_server(() => {
    _ = wall_showing(hd_panels([(0, 0), (1920, step)]), [exact("map", 0, 0, 3840, 1080 + step)])
    expect outcomes() == [outcome]
  })
}

test "gaps that cross may be up to a quarter of a panel's shortest side" with scenarios {
  (gap, outcome) = each((270, "as_arranged"), (271, "hidden"))
  with_server(() => {
    (x, y) = (1920 + gap, 1080 + gap)
    map = exact("map", 0, 0, 3840 + gap, 2160 + gap)
    _ = wall_showing(hd_panels([(0, 0), (x, 0), (0, y), (x, y)]), [map])
    expect outcomes() == [outcome]
  })
}

test "a dead thin panel hides a window, and its place is a gap once it's taken down"
    with scenarios {
  with_server(() => {
    var setup = hd_panels([(0, 0), (0, 1080), (0, 1180)])
    setup.panels[1].height = 100
    players = wall_showing(setup, [exact("map", 0, 0, 1920, 2260)])
    fail_in_turn(players, [1])
    expect outcomes() == ["hidden"]

    set_up_again(Setup { ..setup, panels: [setup.panels[0], setup.panels[2]] })
    expect outcomes() == ["as_arranged"]
    expect tiles(players[0]).map(tile => tile.crop) == [hd_cells(0, 0)]
    expect tiles(players[2]).map(tile => tile.crop) == [Rect { ..hd_cells(0, 0), y: 1180 }]
  })
}

// These panels, with a thin strip below them.
fn wall_with_a_strip(corners: [(Int, Int)]) -> Setup {
  strip = Panel { id: "strip", x: 0, y: 2220, width: 3870, height: 100 }
  Setup { ..hd_grid(1, 1), panels: hd_panels(corners).panels + [strip] }
}

test "a thin panel doesn't turn the gaps between the others into holes" with scenarios {
  with_server(() => {
    setup = wall_with_a_strip([(0, 0), (1950, 0), (0, 1110), (1950, 1110)])
    map = flexible("map", Rect { x: 0, y: 0, width: 3870, height: 2190 }, 2400, 1350)
    _ = wall_showing(setup, [map])
    expect outcomes() == ["as_arranged"]
  })
}

test "the place of a missing panel is a hole" with scenarios {
  with_server(() => {
    map = flexible("map", Rect { x: 0, y: 0, width: 3870, height: 2190 }, 960, 540)
    _ = wall_showing(wall_with_a_strip([(0, 0), (1950, 0), (0, 1110)]), [map])
    expect outcomes() == ["shrunk"]
    expect shown()[0] is some(area)
      and not area.overlaps(Rect { x: 1950, y: 1110, width: 1920, height: 1080 })
  })
}
