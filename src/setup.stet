// All that an installer says about a wall.
import error
import json { Json }
import ./panel { Panel }
import ./rect

pub type Panels = List<Panel> where 1 <= it.size <= 256, "must have 1 to 256 panels"
pub type SilenceSeconds = Int where 2 <= it <= 3_600
pub type SettleSeconds = Int where 0 <= it <= 3_600

// A panel is dead once its player hasn't checked in for `silence_seconds`. One that dies three
// times within `settle_seconds` is held automatically, unless that's 0.
pub data Setup is Json {
  panels: Panels,
  silence_seconds: SilenceSeconds = 10,
  settle_seconds: SettleSeconds = 0,
}

pub fn Setup.allowed_silence(self) -> Duration { Duration.from_seconds(@silence_seconds) }

pub fn Setup.has_panel(self, id: Str) -> Bool { @panels.any(panel => panel.id == id) }

// Whether the panels could all hang on one wall, and be told apart.
pub spec fn Setup.is_buildable(self) -> Bool {
  every later in 0..@panels.size {
    every earlier in 0..later {
      @panels[earlier].id != @panels[later].id
        and not @panels[earlier].outline().overlaps(@panels[later].outline())
    }
  }
}

pub fn Setup.check_panels(self) {
  claim succeeds == @is_buildable()

  if rect.find_clash(@panels, (a, b) => a.id == b.id) is some((first, second)) {
    fail error.new(422, "panels[{first}] and panels[{second}] have one id", code: "duplicate_id")
  }

  outlines = @panels.map(panel => panel.outline())
  if rect.find_clash(outlines, (a, b) => a.overlaps(b)) is some((first, second)) {
    fail error.new(422, "panels[{first}] and panels[{second}] overlap", code: "overlap")
  }
}

test "frames may touch, but not overlap" {
  first = Panel { id: "a", x: 0, y: 0, width: 16, height: 9, frame: panel.Frame { right: 2 } }
  Setup { panels: [first, Panel { ..first, id: "b", x: 18 }] }.check_panels()
  expect Setup { panels: [first, Panel { ..first, id: "b", x: 17 }] }.check_panels() fails
}
