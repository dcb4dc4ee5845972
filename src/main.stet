// Video Wall Tile Director: tells each player behind a wall of screens what to draw. README.md has
// the API, and NOTES.md has the rules that must always hold.
import cores
import settings
import system
import tasks
import server/config
import server/http
import server/saved_state
import ./access
import ./arrivals { Arrivals, Reception }
import ./hold_routes
import ./player_routes
import ./scene_routes
import ./state { database }
import ./switch_routes
import ./timers
import ./wall_routes

fn add_routes(edit router: http.Router<Text>) {
  wall_routes.add_routes(edit router)
  scene_routes.add_routes(edit router)
  switch_routes.add_routes(edit router)
  hold_routes.add_routes(edit router)
  player_routes.add_routes(edit router)
  timers.watch(edit router)
  router.health("/healthz", () => true)
}

fn main() {
  system.private_file_modes()  // so that this machine's other users can't read what it saves
  host = settings.host("HOST") else "127.0.0.1"
  port = settings.port("PORT") else 8080
  staff = access.StaffTokens.from_env()
  http_config = http.Config {
    max_body: 1 << 20,
    cpu: 5s,  // for the planner, on the most intricate walls
    logged_params: ["wall_id", "scene_id", "panel_id"],
  }

  // Check the settings first, since opening the data may upgrade it, and that can't be undone.
  http_config.validate(host)
  core_count = config.core_count(port)
  with saved_state.Store = database.open(), Arrivals = Reception(core_count) {
    timers.restart_deadlines_and_waits()
    cores.each(core_count, core => {
      tasks.cancel_when(
        () => http.serve(
          host,
          port,
          http_config,
          request => access.sign_in(staff, request),
          http.coded_errors,
          add_routes,
          store: database.upkeep(),
        ),
        () => arrivals.answer_roll_calls(core),
      )
    })
  }
}
