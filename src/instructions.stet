// What a player is told each time that it checks in.
import json { Json }
import ./crop
import ./layout { Placement }
import ./panel { Panel }
import ./rect { Rect }
import ./scene { Picture }
import ./wall { Showing, Wall }

// `now` is the service's clock, which `switch_at` goes by.
pub data Instructions {
  now: Moment,
  wall: Text,
  panel: Text,
  held: Bool,
  current: Current?,
  next: Next?,
}

pub data Current { scene: Text, revision: Int, tiles: List<Tile> }
pub data Next { scene: Text, revision: Int, is_ready: Bool, switch_at: Moment?, tiles: List<Tile> }

// The part of one window that's on this panel. `crop.Cut` explains the last three fields.
pub data Tile { window: Text, picture: Picture, crop: Rect, target: Rect, rotation: Int }

pub Instructions is Json { writes_null = true }
pub Next is Json { writes_null = true }

pub fn for_panel(wall_id: Str, wall: Wall, panel_id: Str, now: Moment) -> Instructions {
  claim result.now == now and result.wall == wall_id and result.panel == panel_id
  claim result.held == wall.hardware.holds.has(panel_id)
  claim if result.held {
    result.tiles(false).is_empty() and result.tiles(true).is_empty()
  }

  claim result.current?.scene == wall.current?.scene_id
  claim result.next?.scene == wall.next?.showing.scene_id
  claim (result.current is none) == (wall.current is none)
  claim (result.next is none) == (wall.next is none)
  claim if wall.current is some(showing) and result.current is some(told) {
    told.revision == showing.revision and every panel in wall.hardware.setup.panels {
      if panel.id == panel_id and not result.held {
        draws(told.tiles, panel, showing.layout.placements)
      }
    }
  }

  claim if wall.next is some(cue) and result.next is some(told) {
    told.revision == cue.showing.revision
      and told.switch_at == cue.switch_at
      and told.is_ready == cue.ready.has(panel_id)
      and every panel in wall.hardware.setup.panels {
        if panel.id == panel_id and not result.held {
          draws(told.tiles, panel, cue.showing.layout.placements)
        }
      }
  }

  panel = wall.hardware.setup.panels.first_where(panel => panel.id == panel_id)
    else panic("a key is removed with its panel")

  held = wall.hardware.is_held(panel_id)
  Instructions {
    now,
    wall: wall_id,
    panel: panel_id,
    held,
    current: wall.current.map(showing => Current {
      scene: showing.scene_id,
      revision: showing.revision,
      tiles: if held { [] } else { tiles_for(panel, showing) },
    }),
    next: wall.next.map(cue => Next {
      scene: cue.showing.scene_id,
      revision: cue.showing.revision,
      is_ready: cue.ready.has(panel_id),
      switch_at: cue.switch_at,
      tiles: if held { [] } else { tiles_for(panel, cue.showing) },
    }),
  }
}

fn tiles_for(panel: Panel, showing: Showing) -> List<Tile> {
  proved require scene.has_distinct_ids(showing.windows())

  claim draws(result, panel, showing.layout.placements)

  showing.layout.placements.filter_map(placement => tile_for(panel, placement))
}

fn tile_for(panel: Panel, placement: Placement) -> Tile? {
  claim if result is some(tile) { is_tile_of(tile, panel, placement) }
  claim every x: Int, y: Int {
    if is_on(panel, placement, x, y) { result is not none }
  }

  picture = placement.window.picture
  cut = try crop.cut_for(panel, picture.extent(), try placement.area)
  Tile {
    window: placement.window.id,
    picture,
    crop: cut.crop,
    target: cut.target,
    rotation: cut.rotation,
  }
}

// Whether these are just the tiles that `panel` should draw: one for each window that has a pixel
// on it, and no others.
spec fn draws(tiles: [Tile], panel: Panel, placements: [Placement]) -> Bool {
  (every tile in tiles {
    any placement in placements { is_tile_of(tile, panel, placement) }
  })
    and (every placement in placements {
      every x: Int, y: Int {
        if is_on(panel, placement, x, y) {
          any tile in tiles { is_tile_of(tile, panel, placement) }
        }
      }
    })
    and every later in 0..tiles.size {
      every earlier in 0..later { tiles[earlier].window != tiles[later].window }
    }
}

spec fn is_tile_of(tile: Tile, panel: Panel, placement: Placement) -> Bool {
  placement.area is some(area)
    and tile.window == placement.window.id
    and tile.picture == placement.window.picture
    and crop.is_upright(panel, tile.rotation)
    and (every x: Int, y: Int { tile.crop.has_point(x, y) == is_on(panel, placement, x, y) })
    and every x: Int, y: Int {
      tile.target.has_point(x, y) == crop.lights_up(panel, area, x, y)
    }
}

// Whether a window is shown with its picture's pixel (x, y) centered on this panel's glass.
spec fn is_on(panel: Panel, placement: Placement, x: Int, y: Int) -> Bool {
  placement.area is some(area)
    and crop.is_over(panel.glass(), placement.window.picture.extent(), area, x, y)
}

// The rest restates all that from the room's side, for any wall that could be saved.

spec fn has_pixel(tiles: [Tile], window_id: Str, x: Int, y: Int) -> Bool {
  any tile in tiles { tile.window == window_id and tile.crop.has_point(x, y) }
}

spec fn Instructions.tiles(self, is_next: Bool) -> [Tile] {
  if is_next { @next?.tiles else [] } else { @current?.tiles else [] }
}

spec fn shown(wall: Wall, is_next: Bool) -> [Placement] {
  if is_next {
    wall.next?.showing.layout.placements else []
  } else {
    wall.current?.layout.placements else []
  }
}

pub proof fn no_pixel_is_sent_to_two_players(
  wall: Wall,
  is_next: Bool,
  a: Panel,
  b: Panel,
  window_id: Str,
  x: Int,
  y: Int,
  now: Moment,
) {
  require wall.hardware.setup.panels.has(a) and wall.hardware.setup.panels.has(b) and a != b

  claim not (has_pixel(for_panel("", wall, a.id, now).tiles(is_next), window_id, x, y)
    and has_pixel(for_panel("", wall, b.id, now).tiles(is_next), window_id, x, y))

  a_sent_pixel_is_on_glass(wall, is_next, a, window_id, x, y, now)
  a_sent_pixel_is_on_glass(wall, is_next, b, window_id, x, y, now)
  prove not a.glass().overlaps(b.glass())
  prove every one in shown(wall, is_next) {
    every other in shown(wall, is_next) {
      if one.window.id == other.window.id { one == other }
    }
  }

  prove every placement in shown(wall, is_next) {
    not (is_on(a, placement, x, y) and is_on(b, placement, x, y))
  }
}

proof fn a_sent_pixel_is_on_glass(
  wall: Wall,
  is_next: Bool,
  panel: Panel,
  window_id: Str,
  x: Int,
  y: Int,
  now: Moment,
) {
  require wall.hardware.setup.panels.has(panel)

  claim if has_pixel(for_panel("", wall, panel.id, now).tiles(is_next), window_id, x, y) {
    shown(wall, is_next)
      .any(placement => placement.window.id == window_id and is_on(panel, placement, x, y))
  }
}

pub proof fn no_pixel_on_glass_is_left_out(
  wall: Wall,
  is_next: Bool,
  panel: Panel,
  placement: Placement,
  x: Int,
  y: Int,
  now: Moment,
) {
  require wall.hardware.setup.panels.has(panel) and not wall.hardware.holds.has(panel.id)
  require shown(wall, is_next).has(placement)
  require is_on(panel, placement, x, y)

  claim has_pixel(for_panel("", wall, panel.id, now).tiles(is_next), placement.window.id, x, y)
}
