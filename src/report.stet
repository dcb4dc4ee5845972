// What operators are told about a wall.
import json { Json }
import ./hardware { Hardware, Health, Hold }
import ./layout { Outcome, Placement }
import ./name { Name }
import ./rect { Rect }
import ./scene { Priority }
import ./setup { Setup }
import ./surface { Surface }
import ./wall { Cue, Showing, Wall }

pub data WallReport {
  id: Text,
  setup: Setup,
  health: Map<Name, Health>,
  holds: Map<Text, Hold>,
  current: SceneReport?,
  next: CueReport?,
}

pub data SceneReport { scene: Text, revision: Int, windows: List<WindowReport> }

pub data CueReport {
  scene: Text,
  revision: Int,
  at: Moment?,
  switch_at: Moment?,
  waiting_for: List<Name>,
  windows: List<WindowReport>,
}

// `dead_panels` is those that lie under the place where the window was arranged.
pub data WindowReport {
  id: Text,
  priority: Priority,
  outcome: Outcome,
  arranged: Rect,
  shown: Rect?,
  dead_panels: List<Name>,
}

pub WallReport is Json { writes_null = true }
pub CueReport is Json { writes_null = true }
pub WindowReport is Json { writes_null = true }

pub fn of_wall(id: Str, wall: Wall) -> WallReport {
  claim every panel in wall.hardware.setup.panels {
    result.health.get(panel.id) == wall.hardware.health_of(panel.id)
  }

  claim result.holds == wall.hardware.holds
  claim (result.current is none) == (wall.current is none)
  claim (result.next is none) == (wall.next is none)
  claim if wall.current is some(showing) and result.current is some(told) {
    told.scene == showing.scene_id
      and told.revision == showing.revision
      and tells_of_all(told.windows, showing, wall.hardware)
  }

  claim if wall.next is some(cue) and result.next is some(told) {
    told.scene == cue.showing.scene_id
      and told.revision == cue.showing.revision
      and told.at == cue.at
      and told.switch_at == cue.switch_at
      and tells_of_all(told.windows, cue.showing, wall.hardware)
  }

  hardware = wall.hardware
  WallReport {
    id,
    setup: hardware.setup,
    health: Map.of(hardware.setup.panels, panel => (panel.id, hardware.health_of(panel.id))),
    holds: hardware.holds,
    current: wall.current.map(showing => SceneReport {
      scene: showing.scene_id,
      revision: showing.revision,
      windows: of_windows(hardware, showing),
    }),
    next: wall.next.map(cue => of_cue(wall, cue)),
  }
}

fn of_cue(of: Wall, cue: Cue) -> CueReport {
  proved require of.next == cue

  CueReport {
    scene: cue.showing.scene_id,
    revision: cue.showing.revision,
    at: cue.at,
    switch_at: cue.switch_at,
    waiting_for: wall.awaited(of.hardware, of.current, cue.showing, cue.ready)
      .map(panel => panel.id),
    windows: of_windows(of.hardware, cue.showing),
  }
}

fn of_windows(hardware: Hardware, showing: Showing) -> List<WindowReport> {
  proved require showing.layout.dead == hardware.dead_outlines()

  claim tells_of_all(result, showing, hardware)

  surface = Surface(hardware.setup.panels, showing.layout.dead)
  dead = hardware.setup.panels.filter(panel => not hardware.is_in_service(panel.id))
  showing.layout.placements.map(placement => {
    window = placement.window
    WindowReport {
      id: window.id,
      priority: window.priority,
      outcome: placement.outcome(surface.is_clear(window.area)),
      arranged: window.area,
      shown: placement.area,
      dead_panels: dead
        .filter(panel => panel.outline().overlaps(window.area))
        .map(panel => panel.id),
    }
  })
}

spec fn tells_of_all(reports: [WindowReport], showing: Showing, hardware: Hardware) -> Bool {
  reports.size == showing.layout.placements.size
    and every at, placement in showing.layout.placements {
      tells_of(reports[at], placement, hardware)
    }
}

spec fn tells_of(report: WindowReport, placement: Placement, hardware: Hardware) -> Bool {
  window = placement.window
  is_truthful = match report.outcome {
    :hidden => placement.area is none
    :shrunk => placement.area is some(area) and area.extent() != window.area.extent()
    :moved =>
      placement.area is some(area) and area.extent() == window.area.extent() and area != window.area
    :obscured => placement.area == window.area
    :as_arranged => placement.area == window.area and every panel in hardware.setup.panels {
      if panel.outline().overlaps(window.area) {
        hardware.health.get(panel.id) == :working and not hardware.holds.has(panel.id)
      }
    }
  }

  is_truthful
    and report.id == window.id
    and report.priority == window.priority
    and report.arranged == window.area
    and report.shown == placement.area
}
