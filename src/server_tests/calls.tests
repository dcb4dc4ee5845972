// The callers and the requests that several topics' tests use. The wall is "ops" unless it's named.
import json
import server/scenarios { Reply, TestClient, as_user, wait }
import ../instructions { Instructions, Tile }
import ../rect { Rect }
import ../report { WallReport }
import ../scene { Window }
import ../setup { Setup }
import ./samples { hd_cells, hd_grid, rigid, scene_of }

fn with_token(name: Str) -> TestClient {
  as_user(name).with_header("authorization", "Bearer {name}-token-0123456789")
}

pub fn installer() -> TestClient { with_token("installer") }
pub fn operator() -> TestClient { with_token("operator") }

pub fn put_wall(setup: Setup, wall_id: Str = "ops", by: TestClient = installer()) -> Reply {
  by.put("/walls/{wall_id}", json.encode(setup))
}

pub fn set_up_again(setup: Setup) { expect put_wall(setup).status() == 200 }

pub fn get_wall() -> Reply { operator().get("/walls/ops") }

pub fn wall_report() -> WallReport { json.decode<WallReport>(get_wall().body) }

pub fn outcomes() -> List<Text> {
  reply = get_wall()
  List.filled_by(
    reply.int_at("current.windows.size"),
    i => reply.text_at("current.windows.{i}.outcome"),
  )
}

pub fn shown() -> List<Rect?> {
  wall_report().current?.windows.map(window => window.shown) else []
}

pub fn new_player(panel_id: Str, wall_id: Str = "ops") -> TestClient {
  key = installer().post("/walls/{wall_id}/panels/{panel_id}/key", "").text_at("key")
  as_user(panel_id).with_header("authorization", "Bearer {key}")
}

pub fn check_in(player: TestClient, health: Str = "working") -> Reply {
  player.post("/player/check-in", json.object().put("health", health).finish())
}

pub fn told(player: TestClient, health: Str = "working") -> Instructions {
  json.decode<Instructions>(check_in(player, health).body)
}

pub fn tiles(player: TestClient, health: Str = "working") -> List<Tile> {
  told(player, health).current?.tiles else panic("a scene is showing")
}

// Has the players at these positions report failure, one after another.
pub fn fail_in_turn(players: [TestClient], seats: [Int]) {
  for seat in seats { expect check_in(players[seat], "failed").status() == 200 }
}

// Sets up a wall, and returns its players, who have each checked in.
pub fn working_players(setup: Setup) -> List<TestClient> {
  expect put_wall(setup).status() == 201
  players = setup.panels.map(panel => new_player(panel.id))
  for player in players { expect check_in(player).status() == 200 }
  players
}

pub fn working_pair(setup: Setup) -> (TestClient, TestClient) {
  [a, b] = working_players(setup) else panic("there are two")
  (a, b)
}

pub fn working_trio(setup: Setup) -> (TestClient, TestClient, TestClient) {
  [a, b, c] = working_players(setup) else panic("there are three")
  (a, b, c)
}

// Saves a scene and cues it, and returns its revision.
pub fn cue(scene_id: Str, windows: [Window]) -> Int {
  expect operator().put("/walls/ops/scenes/{scene_id}", scene_of(windows)).status() == 201
  cued = operator().post("/walls/ops/cue", json.object().put("scene", scene_id).finish())
  expect cued.status() == 202
  cued.int_at("next.revision")
}

pub fn cue_at(scene_id: Str, at: Moment?, wall_id: Str = "ops") -> Reply {
  operator()
    .post("/walls/{wall_id}/cue", json.object().put("scene", scene_id).put("at", at).finish())
}

pub fn ready(player: TestClient, revision: Int) -> Reply {
  player.post("/player/ready", json.object().put("revision", revision).finish())
}

pub fn show(players: [TestClient], scene_id: Str, windows: [Window]) {
  revision = cue(scene_id, windows)
  for player in players { expect ready(player, revision).status() == 204 }
  wait(3.1s)  // The report shows a switch once it has been saved.
  expect get_wall().text_at("current.scene") == scene_id
}

// Shows a scene on a new wall whose panels all work, and returns its players.
pub fn wall_showing(setup: Setup, windows: [Window]) -> List<TestClient> {
  players = working_players(setup)
  show(players, "day", windows)
  players
}

// Sets up two panels with a critical window on the first, and returns their players.
pub fn pair_with_alarms(setup: Setup = hd_grid(2, 1)) -> (TestClient, TestClient) {
  (a, b) = working_pair(Setup { ..setup, silence_seconds: 3600 })
  show([a, b], "day", [rigid("alarms", hd_cells(0, 0))])
  set_up_again(setup)
  (a, b)
}

pub fn hold(panel_id: Str, body: Str = `{"reason": "cracked"}`) -> Reply {
  operator().put("/walls/ops/panels/{panel_id}/hold", body)
}

pub const forced = `{"reason": "cracked", "force": true}`
pub const previewed = `{"reason": "cracked", "preview": true}`

pub fn release(panel_id: Str) -> Reply { operator().delete("/walls/ops/panels/{panel_id}/hold") }

// `five_windows` is on a 3 by 3 wall whose bottom left panel is dead.
pub fn expect_just_y_is_hidden() {
  [clock, alarms, line, x, y] = shown() else panic("there are five windows")
  expect [0, 1].all(row => [alarms, line].has(hd_cells(0, row, across: 3)))
  expect [1, 2].all(column => [clock, x].has(hd_cells(column, 2)))
  expect y is none
}
