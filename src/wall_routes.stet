// The routes that set up a wall and show how it's doing.
import error
import json { Json }
import server/http { Request, Response }
import server/verbs { Verbs }
import ./access { Installer, Operator }
import ./name { Name }
import ./panel { Panel, Panels }
import ./state { database }
import ./wall { Wall }

pub fn add_routes(edit router: http.Router<Text>) {
  router.read("GET /walls", list_walls)
  router.read("GET /walls/:wall_id", show_wall)
  router.write("PUT /walls/:wall_id", put_wall)
  router.write("DELETE /walls/:wall_id", delete_wall)
}

data WallList is Json { walls: List<Text> }
data WallBody is Json { panels: Panels }
data WallView is Json { id: Text, panels: List<Panel> }

fn list_walls(_: Operator, request: Request) -> WallList {
  database.read(request, state => WallList { walls: state.walls.all().keys() })
}

fn show_wall(_: Operator, request: Request, wall_id: Name) -> WallView {
  database.read(request, state => {
    WallView { id: wall_id, panels: error.found(state.walls.get(wall_id)).panels }
  })
}

fn put_wall(by: Installer, request: Request, wall_id: Name, body: WallBody) -> Response {
  panel.check_panels(body.panels)
  database.write(request, by.caller, (state, _) => {
    status: u16 = if state.walls.has(wall_id) { 200 } else { 201 }
    state.walls.put(wall_id, Wall(body.panels))
    http.json_of(status, WallView { id: wall_id, panels: body.panels })
  })
}

fn delete_wall(by: Installer, request: Request, wall_id: Name) -> Response {
  database.write(request, by.caller, (state, _) => {
    state.check_wall_exists(wall_id)
    state.remove_wall(wall_id)
    http.empty(204)
  })
}
