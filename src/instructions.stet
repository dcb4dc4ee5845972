// What a player is told each time that it checks in.
import json { Json }
import ./crop
import ./panel { Panel }
import ./rect { Extent, Rect }
import ./scene { Picture }
import ./wall { Showing, Wall }

// `now` is the service's clock, which `switch_at` goes by.
pub data Instructions { now: Moment, wall: Text, panel: Text, current: Current?, next: Next? }
pub data Current { scene: Text, revision: Int, tiles: List<Tile> }
pub data Next { scene: Text, revision: Int, is_ready: Bool, switch_at: Moment?, tiles: List<Tile> }

// The part of one window that's on this panel. `crop.Cut` explains the last three fields.
pub data Tile { window: Text, picture: Picture, crop: Rect, target: Rect, rotation: Int }

pub Instructions is Json { writes_null = true }
pub Next is Json { writes_null = true }

pub fn for_panel(wall_id: Str, wall: Wall, panel_id: Str, now: Moment) -> Instructions {
  panel = wall.hardware.setup.panels.first_where(panel => panel.id == panel_id)
    else panic("a key is removed with its panel")

  Instructions {
    now,
    wall: wall_id,
    panel: panel_id,
    current: wall.current.map(showing => Current {
      scene: showing.scene_id,
      revision: showing.revision,
      tiles: tiles_for(panel, showing),
    }),
    next: wall.next.map(cue => Next {
      scene: cue.showing.scene_id,
      revision: cue.showing.revision,
      is_ready: cue.ready.has(panel_id),
      switch_at: cue.switch_at,
      tiles: tiles_for(panel, cue.showing),
    }),
  }
}

fn tiles_for(panel: Panel, showing: Showing) -> List<Tile> {
  showing.layout.placements.filter_map(placement => {
    picture = placement.window.picture
    pixels = Extent { width: picture.width, height: picture.height }
    cut = try crop.cut_for(panel, pixels, try placement.area)
    Tile {
      window: placement.window.id,
      picture,
      crop: cut.crop,
      target: cut.target,
      rotation: cut.rotation,
    }
  })
}
