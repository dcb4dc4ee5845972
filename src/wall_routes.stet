// The routes that set up a wall and show how it's doing.
import json { Json }
import server/http { Request, Response }
import server/verbs { Verbs }
import ./access { Installer }
import ./name { Name }
import ./panel { Panel, Panels }
import ./state { database }
import ./wall { Wall }

pub fn add_routes(edit router: http.Router<Text>) { router.write("PUT /walls/:wall_id", put_wall) }

data WallBody is Json { panels: Panels }
data WallView is Json { id: Text, panels: List<Panel> }

fn put_wall(by: Installer, request: Request, wall_id: Name, body: WallBody) -> Response {
  panel.check_panels(body.panels)
  database.write(request, by.caller, (state, _) => {
    status: u16 = if state.walls.has(wall_id) { 200 } else { 201 }
    state.walls.put(wall_id, Wall(body.panels))
    http.json_of(status, WallView { id: wall_id, panels: body.panels })
  })
}
