// The walls and windows that several topics' tests use.
import json
import ../panel { Frame, Panel }
import ../rect { Extent, Rect }
import ../scene { Picture, Priority, Scene, Window }
import ../setup { Setup }

// Three panels in a row. Each is 200 by 100, with 180 by 80 of glass inside a frame of 10.
pub fn row_of_three(silence_seconds: Int = 10) -> Setup {
  frame = Frame { top: 10, right: 10, bottom: 10, left: 10 }
  a = Panel { id: "a", x: 0, y: 0, width: 180, height: 80, frame }
  Setup {
    panels: [a, Panel { ..a, id: "b", x: 200 }, Panel { ..a, id: "c", x: 400 }],
    silence_seconds,
  }
}

pub fn row_with_d_for_b() -> Setup {
  var setup = row_of_three()
  setup.panels[1].id = "d"
  setup
}

// Full HD panels with no frames, edge to edge and row by row. They're named a, b, c and so on.
pub fn hd_grid(columns: Int, rows: Int, silence_seconds: Int = 3600) -> Setup {
  panels = List.filled_by(columns * rows, i => Panel {
    id: "{Char(u8('a' + i))}",
    x: i % columns * 1920,
    y: i / columns * 1080,
    width: 1920,
    height: 1080,
  })

  Setup { panels, silence_seconds }
}

pub fn hd_cells(column: Int, row: Int, across: Int = 1, down: Int = 1) -> Rect {
  Rect { x: 1920 * column, y: 1080 * row, width: 1920 * across, height: 1080 * down }
}

// Full HD panels with their top left corners at these places, and frames of this width all round.
pub fn hd_panels(corners: [(Int, Int)], edge: Int = 0) -> Setup {
  var setup = hd_grid(corners.size, 1)
  for i, (x, y) in corners {
    border = Frame { top: edge, right: edge, bottom: edge, left: edge }
    setup.panels[i] = Panel { ..setup.panels[i], x, y, frame: border }
  }

  setup
}

// A window that fills the glass of a panel in `row_of_three`, and may shrink to half its size.
pub fn window_on(column: Int, id: Str, priority: Priority) -> Window {
  Window {
    id,
    picture: Picture { source: "https://dashboards.example/{id}", width: 1800, height: 800 },
    priority,
    area: Rect { x: 200 * column + 10, y: 10, width: 180, height: 80 },
    min_size: Extent { width: 90, height: 40 },
  }
}

// This has ten pixels for each wall unit, and lies across the glass of a and b in `row_of_three`.
pub fn wide_alarms() -> Window {
  Window {
    id: "alarms",
    picture: Picture { source: "alarms", width: 3800, height: 800 },
    priority: :critical,
    area: Rect { x: 10, y: 10, width: 380, height: 80 },
    min_size: Extent { width: 95, height: 20 },
  }
}

// A critical window that can't shrink.
pub fn rigid(id: Str, area: Rect) -> Window {
  Window { ..window_on(0, id, :critical), area, min_size: area.extent() }
}

// A critical window that may shrink to this size.
pub fn flexible(id: Str, area: Rect, width: Int, height: Int) -> Window {
  Window { ..rigid(id, area), min_size: Extent { width, height } }
}

// A critical window that can't shrink, whose picture has a pixel for each unit of its area.
pub fn exact(id: Str, x: Int, y: Int, width: Int, height: Int) -> Window {
  Window {
    ..rigid(id, Rect { x, y, width, height }),
    picture: Picture { source: "map", width, height },
  }
}

pub fn important(window: Window) -> Window { Window { ..window, priority: :important } }
pub fn normal(window: Window) -> Window { Window { ..window, priority: :normal } }

pub fn alarms_and_map() -> List<Window> {
  [rigid("alarms", hd_cells(0, 0)), rigid("map", hd_cells(1, 0))]
}

// These fill a 3 by 3 wall, and can't all fit on eight of its panels.
pub fn five_windows() -> List<Window> {
  [
    rigid("clock", hd_cells(1, 1)),
    rigid("alarms", hd_cells(0, 0, across: 3)),
    rigid("line", hd_cells(0, 2, across: 3)),
    important(rigid("x", hd_cells(0, 1))),
    important(rigid("y", hd_cells(2, 1))),
  ]
}

pub fn scene_of(windows: [Window]) -> Text { json.encode(Scene { windows }) }
