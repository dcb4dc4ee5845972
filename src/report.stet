// What operators are told about a wall.
import json { Json }
import ./hardware { Hardware, Health }
import ./layout { Outcome, Placement }
import ./name { Name }
import ./rect { Rect }
import ./scene { Priority }
import ./setup { Setup }
import ./surface { Surface }
import ./wall { Cue, Showing, Wall }

pub data WallReport {
  id: Text,
  setup: Setup,
  health: Map<Name, Health>,
  current: SceneReport?,
  next: CueReport?,
}

pub data SceneReport { scene: Text, revision: Int, windows: List<WindowReport> }

pub data CueReport {
  scene: Text,
  revision: Int,
  switch_at: Moment?,
  waiting_for: List<Name>,
  windows: List<WindowReport>,
}

// `dead_panels` is those that lie under the place where the window was arranged.
pub data WindowReport {
  id: Text,
  priority: Priority,
  outcome: Outcome,
  arranged: Rect,
  shown: Rect?,
  dead_panels: List<Name>,
}

pub WallReport is Json { writes_null = true }
pub CueReport is Json { writes_null = true }
pub WindowReport is Json { writes_null = true }

pub fn of_wall(id: Str, wall: Wall) -> WallReport {
  hardware = wall.hardware
  WallReport {
    id,
    setup: hardware.setup,
    health: Map.of(hardware.setup.panels, panel => (panel.id, hardware.health_of(panel.id))),
    current: wall.current.map(showing => SceneReport {
      scene: showing.scene_id,
      revision: showing.revision,
      windows: of_windows(hardware, showing),
    }),
    next: wall.next.map(cue => of_cue(wall, cue)),
  }
}

fn of_cue(of: Wall, cue: Cue) -> CueReport {
  CueReport {
    scene: cue.showing.scene_id,
    revision: cue.showing.revision,
    switch_at: cue.switch_at,
    waiting_for: wall.awaited(of.hardware, of.current, cue.showing, cue.ready)
      .map(panel => panel.id),
    windows: of_windows(of.hardware, cue.showing),
  }
}

fn of_windows(hardware: Hardware, showing: Showing) -> List<WindowReport> {
  surface = Surface(hardware.setup.panels, showing.layout.dead)
  dead = hardware.setup.panels.filter(panel => not hardware.is_working(panel.id))
  showing.layout.placements.map(placement => {
    window = placement.window
    WindowReport {
      id: window.id,
      priority: window.priority,
      outcome: placement.outcome(surface.working.is_free(window.area)),
      arranged: window.area,
      shown: placement.area,
      dead_panels: dead
        .filter(panel => panel.outline().overlaps(window.area))
        .map(panel => panel.id),
    }
  })
}
